// The stored data, and the rules that every change to it has to follow. access.stet says who may
// see what.
part access

import error
import unicode
import server/saved_state { Tx }
import server/store
import ./count_table
import ./roles { Reviewer, Role }
import ./rows { Threshold }
import ./screening { Screening }

// A name goes into a download's header, so it's kept to characters that are safe there.
pub type FileName = Text
  where 1 <= it.size <= 100 and it.bytes.all(byte => name_bytes.has(byte)),
    "must be 1 to 100 letters, digits, dots, dashes or underscores"

const name_bytes = ascii_set_where(c => c is 'a'..='z' | 'A'..='Z' | '0'..='9' | '.' | '-' | '_')

pub type Reason = Text
  where it.char_count() <= 4_000 and it.chars.any(c => unicode.is_letter(c)),
    "must be words, of up to 4,000 characters"

pub type Status = waiting | refused

// A decision records what the file was judged by, so that its evidence can be shown again later.
pub data Decision { reviewer: Text, decided_at: Moment, reason: Reason?, threshold: Threshold }

// `text` is private, so that only access.stet can hand it out. It's frozen so that looking a file
// up doesn't copy it.
pub type File {
  pub readonly owner: Text,
  pub readonly name: FileName,
  pub readonly uploaded_at: Moment,
  pub readonly findings_at_upload: Size,
  pub readonly decision: Decision? = none,
  text: Frozen<Text>,
}

pub File is store.Row

pub fn File.status(self) -> Status {
  if @decision is none { :waiting } else { :refused }
}

// The tables are private, so a route reaches a file only through this module's functions.
pub type State { pub threshold: Threshold = 10, files: store.Table<Text, File> = store.Table() }

pub State is store.Tables

pub const database = saved_state.Database<State>.new()

pub State is saved_state.Stored {
  keeps_members = true

  // This runs after every change. If a rule is broken, nothing is saved.
  fn rules(before: State, after: State, edit tx: Tx) {
    State { threshold, files } = after

    is_chair = tx.role >= Role.chair.rank
    tx.guard_rule("only the chair sets the threshold", is_chair or threshold == before.threshold)

    is_untouched = files.all_changes(before.files, (_, old_file, new_file) => {
      earlier = old_file else return true
      earlier.decision is none
        and new_file is some(later)
        and earlier == File { ..later, decision: none }
    })

    tx.guard_rule("a file is never edited or removed, and a decision is final", is_untouched)

    is_own = files.all_changes(before.files, (_, old_file, new_file) => {
      old_file is not none or (new_file?.owner == tx.user_id and tx.role >= Role.researcher.rank)
    })

    tx.guard_rule("a file belongs to the researcher who uploaded it", is_own)

    is_reviewed = files.all_changes(before.files, (_, _, new_file) => {
      file = new_file else return true
      decision = file.decision else return true
      decision.reviewer == tx.user_id and tx.role >= Role.reviewer.rank and file.owner != tx.user_id
    })

    tx.guard_rule("a decision is a reviewer's, on someone else's file", is_reviewed)
  }
}

// Checks a file that hasn't been saved yet, and returns how many findings it has.
pub fn State.count_findings(self, text: Str) -> Size {
  Screening(Frozen.of(count_table.parse(text)), @threshold).findings.total
}

// Puts a file in quarantine, and returns its id.
pub fn State.add_file(
  edit self,
  edit tx: Tx,
  name: FileName,
  text: Frozen<Text>,
  findings_at_upload: Size,
) -> Text {
  if tx.role < Role.researcher.rank { fail error.forbidden() }
  id = tx.new_id()
  @files.insert(id, File { owner: tx.user_id, name, uploaded_at: tx.now, findings_at_upload, text })
  id
}

pub fn State.refuse(edit self, tx: Tx, id: Str, reason: Reason) {
  var file = @file_to_decide(tx, id)
  file.decision = Decision {
    reviewer: tx.user_id,
    decided_at: tx.now,
    reason,
    threshold: @threshold,
  }

  @files.put(id, file)
}

fn State.file_to_decide(self, tx: Tx, id: Str) -> File {
  if tx.role < Role.reviewer.rank { fail error.forbidden() }
  file = @file_to_review(tx.user_id, id)
  if file.decision is not none {
    fail error.conflict("the file is already {file.status()}", code: "already_decided")
  }

  file
}
