// What's true of the stored data at all times, and what that means for the people in the census.
// Nothing here runs. `State.rules` has every route prove that it keeps the record sound.
part of state

// The releases are numbered from 1 with no gaps, and each decision agrees with them.
spec fn State.is_sound(self) -> Bool {
  @is_numbered() and every id: Text {
    if @files.row(id) is some(file) and file.decision is some(decision) {
      @agrees_with(id, file, decision)
    }
  }
}

spec fn State.is_numbered(self) -> Bool {
  every number: Int {
    (@releases.row(number) is not none) == (1 <= number <= @releases.size())
  }
}

spec fn State.agrees_with(self, id: Text, file: File, decision: Decision) -> Bool {
  earlier = decision.earlier_releases
  earlier <= @history().size
    and if decision.verdict is :released(findings) {
      @releases.row(earlier + 1) is some(release)
        and release.file_id == id
        and file.has_rows(release.rows)
        and findings == finding_count(release.rows.value, @history()[..earlier], decision.threshold)
        and (findings == 0 or decision.reason is not none)
    }
}

pub proof fn new_state_is_sound() { claim State {}.is_sound() }

// In a state that's numbered, a release's place in the history is its number.
proof fn history_is_by_number(state: State) {
  require state.is_numbered()
  claim state.history().size == state.releases.size()
  claim every at in 0..state.releases.size() {
    state.releases.row(at + 1) is some(release)
      and identical(release.rows, state.history()[at])
      and release.file_id == state.history_ids()[at]
  }

  entries = state.releases.entries()
  prove every at in 0..entries.size { entries[at].0 >= at + 1 }
  prove every back in 0..entries.size { entries[entries.size - 1 - back].0 <= entries.size - back }
  prove every at in 0..entries.size { entries[at].0 == at + 1 }
}

// What the rules let one change do to the files and the releases.
spec fn is_next_state(before: State, after: State) -> Bool {
  last = before.releases.size()
  after.releases.size() == last + Int(after.releases.row(last + 1) is not none)
    and every number: Int {
      number == last + 1 or identical(after.releases.row(number), before.releases.row(number))
    }
    and every id: Text {
      if before.files.row(id)?.decision is not none {
        identical(after.files.row(id), before.files.row(id))
      } else if after.files.row(id)?.decision is some(decision) {
        decision.threshold == before.threshold
          and decision.earlier_releases == last
          and (decision.verdict is :released(0) or decision.reason is not none)
          and (decision.verdict is :refused or after.releases.row(last + 1)?.file_id == id)
      }
    }
}

pub proof fn stays_sound(before: State, after: State) {
  require releases_are_judged(before, after)
  require if before.is_numbered() { is_next_state(before, after) }
  claim if before.is_sound() {
    after.is_sound() and before.history().is_prefix_of(after.history())
  }

  if not before.is_sound() { return }
  history_is_by_number(before)
  history_is_by_number(after)
  prove before.history().is_prefix_of(after.history())
  prove every n in 0..=before.history().size {
    identical(after.history()[..n], before.history()[..n])
  }
}
