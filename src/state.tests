test "a file is counted alone, by the threshold at its upload, and only while it's waiting" {
  var state = State {}
  var ann = saved_state.fake_tx("ann", Moment.epoch(), Role.researcher.rank)
  header = "areas,age_from,age_to,count\n"
  earlier = Frozen.of(count_table.parse("{header}A,0,15,50"))
  state.releases.put(1, Release { file_id: "first", rows: earlier })
  upload = state.add_file(edit ann, "t.csv", Frozen.of("{header}A,0,16,53\nB,0,,15\nC,0,,9"))

  state.releases.put(2, Release { file_id: "second", rows: earlier })
  state.threshold = 20
  expect state.count_findings(upload) == 1

  state.refuse(
    saved_state.fake_tx("rex", Moment.epoch(), Role.reviewer.rank),
    upload.file_id,
    "No.",
  )
  expect state.count_findings(upload) is none
  state.record_findings(upload.file_id, 1)
  expect state.files.get(upload.file_id)?.findings_alone is none
}

fn review_of(state: State, id: Str) -> Review {
  file = state.files.get(id) else panic("the file was just added")
  screening = Screening(Frozen.of(count_table.parse(file.text.value)), state.threshold)
  Review { id, file, screening, table_ids: [id] }
}

test "a review that has missed a release is refused until it has caught up" {
  var state = State {}
  var ann = saved_state.fake_tx("ann", Moment.epoch(), Role.researcher.rank)
  rex = saved_state.fake_tx("rex", Moment.epoch(), Role.reviewer.rank)
  header = "areas,age_from,age_to,count\n"
  first = state.add_file(edit ann, "t.csv", Frozen.of("{header}A,0,15,50")).file_id
  is_flagged = each(false, true)
  text = "{header}A,0,16,{if is_flagged { 53 } else { 73 }}"
  second = state.add_file(edit ann, "t.csv", Frozen.of(text)).file_id
  stale = review_of(state, second)
  state.release(rex, review_of(state, first), none, none)
  expect state.release(rex, stale, none, none) fails error.Error { code: "evidence_changed", .. }

  latest = state.caught_up(stale)
  if is_flagged {
    expect state.release(rex, latest, none, none) fails error.Error { code: "reason_required", .. }
  } else {
    state.release(rex, latest, none, none)
  }
}
