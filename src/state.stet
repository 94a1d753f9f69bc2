// The store's tables, and the operations that change them. records.stet has what's in the tables,
// store_rules.stet what no change may do, and access.stet who may see what. checking.stet checks a
// file against the releases.
part access, audit, checking, copies, records, store_rules

import error
import json { Json }
import sha256
import server/saved_state { Tx }
import server/store
import ./count_table
import ./findings { Finding }
import ./paging { Paging }
import ./roles { Researcher, Reviewer, Role }
import ./rows { Threshold }
import ./screening {
  Checks, Screening, Summary, Table, finding_count, is_safe, no_findings_means_safe,
  summary_stands_for_findings,
}
import ./wording { FileName, NewReason, StoredReason, has_visible_letter }

// The tables are private, so a route reaches a file only through this module's functions.
pub type State {
  pub readonly threshold: Threshold = 10,
  files: store.Table<Text, File, store.InMemory, FileIndexes> = store.Table(),
  releases: store.Table<Int, Release> = store.Table(),  // numbered from 1
}

pub State is store.Tables

pub const database = saved_state.Database<State>.new()

pub fn State.set_threshold(edit self, tx: Tx, threshold: Threshold) {
  if tx.role < Role.chair.rank { fail error.forbidden() }
  @threshold = threshold
}

// ## Uploads

// Files are kept in memory, so one researcher mustn't be able to fill it without a reviewer's help.
const max_waiting_files = 100

// Puts a file in quarantine. `text` has to be a table that `count_table.parse` accepts.
pub fn State.add_file(edit self, edit tx: Tx, name: FileName, text: Frozen<Text>) -> Upload {
  claim if succeeds {
    @files.row(result.file_id) is some(file)
      and file.text == text
      and file.name == name
      and file.decision is none
      and result.threshold == @threshold
  }

  if tx.role < Role.researcher.rank { fail error.forbidden() }
  if @files.count_by(it => it.waiting_owner, tx.user_id) >= max_waiting_files {
    fail error.conflict(
      "you already have {max_waiting_files} files waiting",
      code: "too_many_waiting",
    )
  }

  id = tx.new_id()
  @files.insert(id, File { owner: tx.user_id, name, uploaded_at: tx.now, text })
  Upload { file_id: id, threshold: @threshold }
}

// How many findings a file has by itself, or none if it's no longer waiting.
pub fn State.count_findings(self, upload: Upload) -> Size? {
  claim if @files.row(upload.file_id) is some(file)
      and file.decision is none
      and count_table.try_parse(file.text.value) is some(rows) {
    result == finding_count(rows, [], upload.threshold, :with_remainders)
  }

  file = @files.get(upload.file_id) else panic("a file is never removed")
  if file.decision is not none { return none }
  rows = count_table.try_parse(file.text.value) else panic("a file is read before it's saved")
  Screening(Frozen.of(rows), upload.threshold).findings.total
}

// Saves that count, unless the file has been decided in the meantime.
pub fn State.record_findings(edit self, id: Str, findings: Size) {
  file = @files.get(id) else panic("a file is never removed")
  if file.decision is none and not file.is_counted() {
    @files.put(id, File { ..file, findings_alone: findings })
  }
}

// ## Decisions

pub fn State.refuse(edit self, tx: Tx, id: Str, reason: NewReason) {
  claim succeeds
    == (tx.role >= Role.reviewer.rank
      and (old @files).row(id) is some(waiting)
      and waiting.decision is none
      and waiting.owner != tx.user_id)
  claim if succeeds {
    @files.row(id)?.decision is some(recorded)
      and recorded.verdict is :refused
      and recorded.reason == reason
  }

  file = @file_to_decide(tx, id)
  @files.put(id, File { ..file, decision: @decision(tx, :refused, reason) })
}

// `review` was made just before this change, since no check may run while other writers wait. It's
// refused if the threshold or the releases have changed in between.
// `seen` is the evidence that the reviewer gave `reason` for.
pub fn State.release(edit self, tx: Tx, review: Review, reason: NewReason?, seen: Summary?) {
  spec rows = review.screening.rows
  spec is_flagged = not is_safe(rows.value, (old self).history(), old @threshold, :with_remainders)

  // A flagged file leaves only with a reason, which is recorded with the summary it was given for.
  claim if succeeds {
    @files.row(review.id)?.decision is some(recorded)
      and recorded.reason == reason
      and recorded.verdict is :released(findings)
      and (findings > 0) == is_flagged
      and (not is_flagged
        or (reason is not none
          and seen is some(summary)
          and summary.findings == findings
          and summary.threshold == @threshold))
  }

  // The decision says what the file was judged by, which is how things stand in this change.
  claim if succeeds {
    @files.row(review.id)?.decision is some(recorded)
      and recorded.threshold == old @threshold
      and recorded.earlier_releases == (old @releases).size()
      and recorded.verdict is :released(findings)
      and findings
        == finding_count(rows.value, (old self).history(), old @threshold, :with_remainders)
  }

  // Its rows count against every later file.
  claim if succeeds { @releases.row(@releases.size())?.rows == rows }

  // A safe file isn't held back.
  claim if tx.role >= Role.reviewer.rank
      and (old @files).row(review.id) is some(waiting)
      and waiting.decision is none
      and waiting.owner != tx.user_id
      and review.screening.threshold == @threshold
      and review.screening.releases == (old self).history()
      and not is_flagged {
    succeeds
  }

  file = @file_to_decide(tx, review.id)
  if file.text != review.file.text { panic("a file is never edited") }
  screening = review.screening
  if screening.checks != :with_remainders { panic("a waiting file gets every check") }
  if screening.threshold != @threshold or screening.releases != @released_tables() {
    fail evidence_changed()
  }

  if screening.is_flagged() {
    if reason is none {
      fail error.conflict(
        "the file is flagged, so releasing it takes a reason",
        code: "reason_required",
      )
    }

    if seen != screening.summary() { fail evidence_changed() }
  }

  decision = @decision(tx, :released(screening.findings.total), reason)
  @files.put(review.id, File { ..file, decision })
  @releases.insert(@releases.size() + 1, Release { file_id: review.id, rows: screening.rows })
}

fn evidence_changed() -> error.Error {
  error.conflict(
    "look at the evidence as it is now, and send its summary as seen",
    code: "evidence_changed",
  )
}

fn State.decision(self, tx: Tx, verdict: Verdict, reason: StoredReason?) -> Decision {
  Decision {
    verdict,
    reviewer: tx.user_id,
    decided_at: tx.now,
    reason,
    threshold: @threshold,
    earlier_releases: @releases.size(),
    checks: :with_remainders,
  }
}

fn State.file_to_decide(self, tx: Tx, id: Str) -> File {
  if tx.role < Role.reviewer.rank { fail error.forbidden() }
  file = @file_to_review(tx.user_id, id)
  if file.decision is not none {
    fail error.conflict("the file is already {file.status()}", code: "already_decided")
  }

  file
}
