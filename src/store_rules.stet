// The rules that every change to the store has to follow. They're checked after every change, and
// proved for every route, even one that's added later. audit.stet says what follows from them.
//
// Each rule has its own `keeps_rule` and `proved require`. Behind a shared helper, neither a failed
// proof nor `stet review` could say which rule it's about.
part of state

pub State is saved_state.Stored {
  keeps_members = true
  keeps_jobs = true

  fn rules(before: State, after: State, edit tx: Tx) {
    only_chair_sets_threshold(before, after, edit tx)

    file_belongs_to_uploader(before, after, edit tx)
    upload_is_never_edited(before, after, edit tx)
    file_is_counted_once(before, after, edit tx)
    new_file_has_no_findings_at_upload(before, after, edit tx)

    decision_is_final(before, after, edit tx)
    decision_is_by_another_reviewer(before, after, edit tx)
    decision_has_reason_if_needed(before, after, edit tx)
    new_reason_shows(before, after, edit tx)
    decision_records_its_basis(before, after, edit tx)
    decision_uses_every_check(before, after, edit tx)

    released_file_is_next_release(before, after, edit tx)
    new_release_is_in_turn(before, after, edit tx)
    release_is_never_forgotten(before, after, edit tx)

    // Checking these would mean running the checks again while other writers wait, so they're only
    // proved. package.stet lets no route skip the proofs.
    if not tx.skips_proof {
      proved require releases_are_judged(before, after)
      proved require if before.is_numbered() { is_next_state(before, after) }

      // Those two are all that it takes to keep the record sound.
      proof stays_sound(before, after)
    }
  }
}

// ## The threshold

fn only_chair_sets_threshold(before: State, after: State, edit tx: Tx) {
  holds = tx.role >= Role.chair.rank or after.threshold == before.threshold
  is_kept = tx.keeps_rule("only the chair sets the threshold", holds)
  proved require is_kept
}

// ## Files

fn file_belongs_to_uploader(before: State, after: State, edit tx: Tx) {
  holds = after.files.all_changes(before.files, (_, old_file, new_file) => {
    old_file is not none or (new_file?.owner == tx.user_id and tx.role >= Role.researcher.rank)
  })

  is_kept = tx.keeps_rule("a file belongs to the researcher who uploaded it", holds)
  proved require is_kept
}

// Only a file's count and its decision come after its upload, and each has a rule of its own.
fn upload_is_never_edited(before: State, after: State, edit tx: Tx) {
  holds = after.files.all_changes(before.files, (_, old_file, new_file) => {
    earlier = old_file else return true
    new_file is some(later) and later.as_uploaded() == earlier.as_uploaded()
  })

  is_kept = tx.keeps_rule("an upload is never edited or removed", holds)
  proved require is_kept
}

fn File.as_uploaded(self) -> File { File { ..self, findings_alone: none, decision: none } }

// `findings_alone` may be filled in, but only if the file has no count yet.
fn file_is_counted_once(before: State, after: State, edit tx: Tx) {
  holds = after.files.all_changes(before.files, (_, old_file, new_file) => {
    earlier = old_file else return true
    not earlier.is_counted() or new_file?.findings_alone == earlier.findings_alone
  })

  is_kept = tx.keeps_rule("a file is counted only once", holds)
  proved require is_kept
}

// Earlier versions' data: only a file that they counted has this.
fn new_file_has_no_findings_at_upload(before: State, after: State, edit tx: Tx) {
  holds = after.files.all_changes(before.files, (_, old_file, new_file) => {
    old_file is not none or new_file?.findings_at_upload is none
  })

  is_kept = tx.keeps_rule("a new file has no findings_at_upload", holds)
  proved require is_kept
}

// ## Decisions

// A decided file never changes, so any decision that the rules below see is a new one.
fn decision_is_final(before: State, after: State, edit tx: Tx) {
  holds = after.files.all_changes(before.files, (_, old_file, _) => old_file?.decision is none)
  is_kept = tx.keeps_rule("a decision is final", holds)
  proved require is_kept
}

fn decision_is_by_another_reviewer(before: State, after: State, edit tx: Tx) {
  holds = after.files.all_changes(before.files, (_, _, new_file) => {
    file = new_file else return true
    decision = file.decision else return true
    decision.reviewer == tx.user_id and tx.role >= Role.reviewer.rank and file.owner != tx.user_id
  })

  is_kept = tx.keeps_rule("a decision is a reviewer's, on someone else's file", holds)
  proved require is_kept
}

fn decision_has_reason_if_needed(before: State, after: State, edit tx: Tx) {
  holds = after.files.all_changes(before.files, (_, _, new_file) => {
    decision = new_file?.decision else return true
    decision.verdict is :released(0) or decision.reason is not none
  })

  is_kept = tx.keeps_rule("only the release of an unflagged file needs no reason", holds)
  proved require is_kept
}

fn new_reason_shows(before: State, after: State, edit tx: Tx) {
  holds = after.files.all_changes(before.files, (_, _, new_file) => {
    reason = new_file?.decision?.reason else return true
    has_visible_letter(reason)
  })

  is_kept = tx.keeps_rule("a new reason has a letter that shows", holds)
  proved require is_kept
}

fn decision_records_its_basis(before: State, after: State, edit tx: Tx) {
  holds = after.files.all_changes(before.files, (_, _, new_file) => {
    decision = new_file?.decision else return true
    decision.threshold == before.threshold and decision.earlier_releases == before.releases.size()
  })

  is_kept = tx.keeps_rule("a decision records the threshold and the releases of its time", holds)
  proved require is_kept
}

fn decision_uses_every_check(before: State, after: State, edit tx: Tx) {
  holds = after.files.all_changes(before.files, (_, _, new_file) => {
    new_file?.decision?.checks != :without_remainders
  })

  is_kept = tx.keeps_rule("a new decision is made by every check", holds)
  proved require is_kept
}

// ## Releases

fn released_file_is_next_release(before: State, after: State, edit tx: Tx) {
  holds = after.files.all_changes(before.files, (id, _, new_file) => {
    new_file?.status() != :released or after.releases.get(before.releases.size() + 1)?.file_id == id
  })

  is_kept = tx.keeps_rule("a released file becomes the next release", holds)
  proved require is_kept
}

fn new_release_is_in_turn(before: State, after: State, edit tx: Tx) {
  holds = after.releases.all_changes(before.releases, (number, _, new_release) => {
    release = new_release else return true
    number == before.releases.size() + 1
      and before.files.get(release.file_id)?.status() == :waiting
      and after.files.get(release.file_id)?.status() == :released
  })

  is_kept = tx.keeps_rule("a new release is the next, and its file leaves with it", holds)
  proved require is_kept
}

fn release_is_never_forgotten(before: State, after: State, edit tx: Tx) {
  holds = after.releases.all_old_rows(before.releases, _ => false)
  is_kept = tx.keeps_rule("a release is never forgotten", holds)
  proved require is_kept
}

// Whenever a file is released, the rows that are kept for later checks are those in its text, and
// its verdict has the true count of their findings, by every earlier release and the threshold.
spec fn releases_are_judged(before: State, after: State) -> Bool {
  every id: Text {
    if before.files.row(id)?.decision is none
        and after.files.row(id) is some(file)
        and file.decision?.verdict is :released(findings) {
      after.releases.row(before.releases.size() + 1) is some(release)
        and file.has_rows(release.rows)
        and findings
          == finding_count(release.rows.value, before.history(), before.threshold, :with_remainders)
    }
  }
}
