// These tests break each rule in `State.rules` on purpose. The routes never do, so nothing else
// would notice if a rule were weakened or removed.

fn file_of(owner: Str) -> File {
  File {
    owner,
    name: "t.csv",
    uploaded_at: Moment.epoch(),
    findings_at_upload: 0,
    text: Frozen.of("text"),
  }
}

// Returns whether the rules let `user_id` make this edit, when Ann has the waiting file "f".
fn is_allowed(user_id: Str, role: Role, make_edit: fn(edit State)) -> Bool {
  var before = State {}
  before.files.put("f", file_of("ann"))
  var after = copy before, tx = saved_state.fake_tx(user_id, Moment.epoch(), role.rank)
  make_edit(edit after)
  saved_state.run_rules(before, after, edit tx)
  tx.broken_rule is none
}

test "a file is never edited or removed" {
  expect not is_allowed("ann", :researcher, state => state.files.remove("f"))
  edited = File { ..file_of("ann"), text: Frozen.of("other") }
  expect not is_allowed("ann", :researcher, state => state.files.put("f", edited))
}

test "a file belongs to whoever uploaded it" {
  expect is_allowed("bo", :researcher, state => state.files.put("g", file_of("bo")))
  expect not is_allowed("bo", :researcher, state => state.files.put("g", file_of("ann")))
}

test "only the chair sets the threshold" {
  expect is_allowed("cy", :chair, state => { state.threshold = 2 })
  expect not is_allowed("rex", :reviewer, state => { state.threshold = 2 })
}
