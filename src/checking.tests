fn review_of(state: State, id: Str) -> Review {
  file = state.files.get(id) else panic("the file was just added")
  screening = Screening(Frozen.of(count_table.parse(file.text.value)), state.threshold)
  Review { id, file, screening, table_ids: [id] }
}

test "a review that has missed a release is refused until it has caught up" {
  var state = State {}
  var ann = saved_state.fake_tx("ann", Moment.epoch(), Role.researcher.rank)
  rex = saved_state.fake_tx("rex", Moment.epoch(), Role.reviewer.rank)
  header = "areas,age_from,age_to,count\n"
  first = state.add_file(edit ann, "t.csv", Frozen.of("{header}A,0,15,50")).file_id
  is_flagged = each(false, true)
  text = "{header}A,0,16,{if is_flagged { 53 } else { 73 }}"
  second = state.add_file(edit ann, "t.csv", Frozen.of(text)).file_id
  stale = review_of(state, second)
  state.release(rex, review_of(state, first), none, none)
  expect state.release(rex, stale, none, none) fails error.Error { code: "evidence_changed", .. }

  latest = state.caught_up(stale)
  if is_flagged {
    expect state.release(rex, latest, none, none) fails error.Error { code: "reason_required", .. }
  } else {
    state.release(rex, latest, none, none)
  }
}
