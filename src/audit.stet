// What's true of the stored data at all times, and what that means for the people in the census.
// Nothing here runs. `State.rules` has every route prove that it keeps the record sound.
part of state

// The releases are numbered from 1 with no gaps, and each decision agrees with them.
spec fn State.is_sound(self) -> Bool {
  @is_numbered() and every id: Text {
    if @files.row(id) is some(file) and file.decision is some(decision) {
      @agrees_with(id, file, decision)
    }
  }
}

spec fn State.is_numbered(self) -> Bool {
  every number: Int {
    (@releases.row(number) is not none) == (1 <= number <= @releases.size())
  }
}

spec fn State.agrees_with(self, id: Text, file: File, decision: Decision) -> Bool {
  earlier = decision.earlier_releases
  earlier <= @history().size
    and if decision.verdict is :released(findings) {
      @releases.row(earlier + 1) is some(release)
        and release.file_id == id
        and file.has_rows(release.rows)
        and findings == finding_count(
          release.rows.value,
          @history()[..earlier],
          decision.threshold,
          decision.checks,
        )
        and (findings == 0 or decision.reason is not none)
    }
}

pub proof fn new_state_is_sound() { claim State {}.is_sound() }

// ## The harm that must never happen

// The decision by which a file has left, if it has.
spec fn State.exit_of(self, id: Text) -> Decision? {
  decision = try @files.row(id)?.decision
  if decision.verdict is :released(_) { decision } else { none }
}

spec fn State.is_read_as(self, id: Text, rows: Table) -> Bool {
  @files.row(id) is some(file) and file.has_rows(rows)
}

// A file that has left with no reason exposes no small group, by the threshold and the checks of
// its time: not by itself, and not together with any file that left before it.
pub proof fn nothing_leaves_unexplained(state: State, id: Text, exit: Decision, rows: Table) {
  require state.is_sound(), state.exit_of(id) == exit, state.is_read_as(id, rows)
  require exit.reason is none
  claim is_safe(rows.value, [], exit.threshold, exit.checks)
  claim every other_id: Text {
    every other_rows: Table {
      if state.exit_of(other_id) is some(other)
          and other.earlier_releases < exit.earlier_releases
          and state.is_read_as(other_id, other_rows) {
        is_safe(rows.value, [other_rows], exit.threshold, exit.checks)
      }
    }
  }

  history_is_by_number(state)
  release = state.releases.row(exit.earlier_releases + 1) else return
  no_findings_means_safe(
    release.rows.value,
    state.history()[..exit.earlier_releases],
    exit.threshold,
    exit.checks,
  )
}

// Of two files that have left, one left before the other, so the claim above covers every pair.
pub proof fn releases_never_tie(state: State, id: Text, other_id: Text) {
  require state.is_sound(), id != other_id
  claim if state.exit_of(id) is some(exit) and state.exit_of(other_id) is some(other) {
    exit.earlier_releases != other.earlier_releases
  }
}

// ## The evidence that's shown

// However much has happened since, a released file's evidence has as many findings as it left with.
pub proof fn evidence_matches_verdict(
  state: State,
  by: Reviewer,
  id: Str,
  skip: Size,
  limit: Size,
) {
  require state.is_sound()
  claim if state.review(by, id, skip, limit) returns review
      and review.file.decision?.verdict is :released(findings) {
    review.screening.findings.total == findings
  }
}

// If a waiting file's summary is the same as when a reviewer looked, so are its findings.
pub proof fn reason_is_for_what_was_seen(
  then: State,
  now: State,
  by: Reviewer,
  id: Str,
  skip: Size,
  limit: Size,
) {
  require then.history().is_prefix_of(now.history()),
    identical(then.files.row(id)?.text, now.files.row(id)?.text),
    then.files.row(id)?.decision is none
  claim if then.review(by, id, skip, limit) returns seen
      and now.review(by, id) returns judged
      and judged.file.decision is none
      and judged.screening.summary() == seen.screening.summary() {
    every finding: Finding {
      judged.screening.findings.all.has(finding) == seen.screening.findings.all.has(finding)
    }
  }

  if then.review(by, id, skip, limit) returns seen
      and now.review(by, id) returns judged
      and judged.file.decision is none
      and judged.screening.summary() == seen.screening.summary() {
    summary_stands_for_findings(seen.screening, judged.screening)
  }
}

// ## Why every change keeps the record sound

// In a state that's numbered, a release's place in the history is its number.
proof fn history_is_by_number(state: State) {
  require state.is_numbered()
  claim state.history().size == state.releases.size()
  claim every at in 0..state.releases.size() {
    state.releases.row(at + 1) is some(release)
      and identical(release.rows, state.history()[at])
      and release.file_id == state.history_ids()[at]
  }

  // The numbers rise from 1 and end at the list's size, which pins each one down from both sides.
  entries = state.releases.entries()
  prove every at in 0..entries.size { entries[at].0 >= at + 1 }
  prove every back in 0..entries.size { entries[entries.size - 1 - back].0 <= entries.size - back }
}

// What the rules let one change do to the files and the releases.
spec fn is_next_state(before: State, after: State) -> Bool {
  last = before.releases.size()
  after.releases.size() == last + Int(after.releases.row(last + 1) is not none)
    and every number: Int {
      number == last + 1 or identical(after.releases.row(number), before.releases.row(number))
    }
    and every id: Text {
      if before.files.row(id)?.decision is not none {
        identical(after.files.row(id), before.files.row(id))
      } else if after.files.row(id)?.decision is some(decision) {
        decision.threshold == before.threshold
          and decision.earlier_releases == last
          and decision.checks == :with_remainders
          and (decision.verdict is :released(0) or decision.reason is not none)
          and (decision.verdict is :refused or after.releases.row(last + 1)?.file_id == id)
      }
    }
}

pub proof fn stays_sound(before: State, after: State) {
  require releases_are_judged(before, after)
  require if before.is_numbered() { is_next_state(before, after) }
  claim if before.is_sound() {
    after.is_sound() and before.history().is_prefix_of(after.history())
  }

  if not before.is_sound() { return }
  history_is_by_number(before)
  history_is_by_number(after)
  prove before.history().is_prefix_of(after.history())
}
