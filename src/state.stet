// The stored data, and the rules that every change to it has to follow. access.stet says who may
// see what.
part access

import error
import server/saved_state { Tx }
import server/store
import ./count_table
import ./roles { Reviewer, Role }
import ./rows { Threshold }
import ./screening { Screening }

// A name goes into a download's header, so it's kept to characters that are safe there.
pub type FileName = Text
  where 1 <= it.size <= 100 and it.bytes.all(byte => name_bytes.has(byte)),
    "must be 1 to 100 letters, digits, dots, dashes or underscores"

const name_bytes = ascii_set_where(c => c is 'a'..='z' | 'A'..='Z' | '0'..='9' | '.' | '-' | '_')

// `text` is private, so that only access.stet can hand it out. It's frozen so that looking a file
// up doesn't copy it.
pub type File {
  pub readonly owner: Text,
  pub readonly name: FileName,
  pub readonly uploaded_at: Moment,
  pub readonly findings_at_upload: Size,
  text: Frozen<Text>,
}

pub File is store.Row

// The tables are private, so a route reaches a file only through this module's functions.
pub type State { pub threshold: Threshold = 10, files: store.Table<Text, File> = store.Table() }

pub State is store.Tables

pub const database = saved_state.Database<State>.new()

pub State is saved_state.Stored {
  keeps_members = true

  // This runs after every change. If a rule is broken, nothing is saved.
  fn rules(before: State, after: State, edit tx: Tx) {
    State { threshold, files } = after

    is_chair = tx.role >= Role.chair.rank
    tx.guard_rule("only the chair sets the threshold", is_chair or threshold == before.threshold)

    tx.guard_rule("a file is never edited or removed", files.all_old_rows(before.files, _ => false))

    is_own = files.all_new_values(before.files, file => file.owner, owner => owner == tx.user_id)
    tx.guard_rule("a file belongs to whoever uploaded it", is_own)
  }
}

// Checks a file that hasn't been saved yet, and returns how many findings it has.
pub fn State.count_findings(self, text: Str) -> Size {
  Screening(Frozen.of(count_table.parse(text)), @threshold).findings.total
}

// Puts a file in quarantine, and returns its id.
pub fn State.add_file(
  edit self,
  edit tx: Tx,
  name: FileName,
  text: Frozen<Text>,
  findings_at_upload: Size,
) -> Text {
  id = tx.new_id()
  @files.insert(id, File { owner: tx.user_id, name, uploaded_at: tx.now, findings_at_upload, text })
  id
}
