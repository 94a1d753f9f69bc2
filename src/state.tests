test "a file is counted alone, by the threshold at its upload, and only while it's waiting" {
  var state = State {}
  var ann = saved_state.fake_tx("ann", Moment.epoch(), Role.researcher.rank)
  header = "areas,age_from,age_to,count\n"
  earlier = Frozen.of(count_table.parse("{header}A,0,15,50"))
  state.releases.put(1, Release { file_id: "first", rows: earlier })
  upload = state.add_file(edit ann, "t.csv", Frozen.of("{header}A,0,16,53\nB,0,,15\nC,0,,9"))

  state.releases.put(2, Release { file_id: "second", rows: earlier })
  state.threshold = 20
  expect state.count_findings(upload) == 1

  state.refuse(
    saved_state.fake_tx("rex", Moment.epoch(), Role.reviewer.rank),
    upload.file_id,
    "No.",
  )
  expect state.count_findings(upload) is none
  state.record_findings(upload.file_id, 1)
  expect state.files.get(upload.file_id)?.findings_alone is none
}
