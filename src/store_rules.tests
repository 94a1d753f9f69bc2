// These tests break each rule in `State.rules` on purpose. The routes never do, so nothing else
// would notice if a rule were weakened or removed. `releases_are_judged` never runs, so these files
// need no real rows.

fn file_of(owner: Str) -> File {
  File {
    owner,
    name: "t.csv",
    uploaded_at: Moment.epoch(),
    findings_alone: 0,
    text: Frozen.of("text"),
  }
}

fn counted_earlier() -> File {
  File { ..file_of("ann"), findings_at_upload: 0, findings_alone: none }
}

fn decision_by(reviewer: Str, verdict: Verdict, reason: StoredReason?) -> Decision {
  Decision {
    verdict,
    reviewer,
    decided_at: Moment.epoch(),
    reason,
    threshold: 10,
    earlier_releases: 1,
    checks: :with_remainders,
  }
}

fn release_of(file_id: Str) -> Release { Release { file_id, rows: Frozen.of([]) } }

fn refused_by(reviewer: Str) -> File {
  decision = decision_by(reviewer, :refused, "No.")
  File { ..file_of("ann"), decision }
}

fn released_by(reviewer: Str, findings: Size, reason: StoredReason?) -> File {
  File { ..file_of("ann"), decision: decision_by(reviewer, :released(findings), reason) }
}

// Returns whether the rules let `user_id` make this edit, when Ann's file "f" is waiting, her file
// "old" has been refused, her file "first" has been released, and her file "early" is waiting with
// an earlier version's count.
fn is_allowed(user_id: Str, role: Role, make_edit: fn(edit State)) -> Bool {
  var before = State {}
  before.files.put("f", file_of("ann"))
  before.files.put("old", refused_by("rex"))
  before.files.put("first", released_by("rex", 0, none))
  before.files.put("early", counted_earlier())
  before.releases.put(1, release_of("first"))
  var after = copy before, tx = saved_state.fake_tx(user_id, Moment.epoch(), role.rank)
  make_edit(edit after)
  saved_state.run_rules(before, after, edit tx)
  tx.broken_rule is none
}

test "an upload is never edited or removed, and a decision is final" {
  expect not is_allowed("ann", :researcher, state => state.files.remove("f"))
  edited = File { ..each(file_of("ann"), refused_by("rex")), text: Frozen.of("other") }
  expect not is_allowed("rex", :reviewer, state => state.files.put("f", edited))
  expect not is_allowed("cy", :chair, state => state.files.put("old", file_of("ann")))
  expect not is_allowed("cy", :chair, state => state.files.put("old", refused_by("cy")))
}

test "a file's count is never changed once it has one" {
  count = each(none, some(1))
  recounted = File { ..file_of("ann"), findings_alone: count }
  expect not is_allowed("", :applicant, state => state.files.put("f", recounted))
  early = File { ..counted_earlier(), findings_at_upload: count }
  expect not is_allowed("", :applicant, state => state.files.put("early", early))
}

test "no file gains a findings_at_upload, and one that has it gets no findings_alone" {
  both = File { ..counted_earlier(), findings_alone: 0 }
  expect not is_allowed("", :applicant, state => state.files.put(each("f", "early"), both))
  expect not is_allowed("ann", :researcher, state => state.files.put("g", counted_earlier()))
}

test "a file belongs to the researcher who uploaded it" {
  expect is_allowed("bo", :researcher, state => state.files.put("g", file_of("bo")))
  expect not is_allowed("bo", :applicant, state => state.files.put("g", file_of("bo")))
  expect not is_allowed("bo", :researcher, state => state.files.put("g", file_of("ann")))
}

test "a decision is a reviewer's, on someone else's file" {
  expect is_allowed("rex", :reviewer, state => state.files.put("f", refused_by("rex")))
  expect not is_allowed("rex", :reviewer, state => state.files.put("f", refused_by("cy")))
  expect not is_allowed("bo", :researcher, state => state.files.put("f", refused_by("bo")))
  expect not is_allowed("ann", :chair, state => state.files.put("f", refused_by("ann")))
}

test "only the chair sets the threshold" {
  expect is_allowed("cy", :chair, state => { state.threshold = 2 })
  expect not is_allowed("rex", :reviewer, state => { state.threshold = 2 })
}

fn may_release(findings: Size, reason: StoredReason?, listed_id: Str) -> Bool {
  is_allowed("rex", :reviewer, state => {
    state.files.put("f", released_by("rex", findings, reason))
    state.releases.put(2, release_of(listed_id))
  })
}

test "only the release of an unflagged file needs no reason" {
  expect may_release(0, none, "f") and may_release(1, "Fine.", "f")
  expect not may_release(1, none, "f")
}

test "a new reason has a letter that shows" {
  blank: StoredReason = each("\u{3164}", "\u{115f} 12")
  refused = File { ..file_of("ann"), decision: decision_by("rex", :refused, blank) }
  expect not is_allowed("rex", :reviewer, state => state.files.put("f", refused))
  expect not may_release(each(0, 1), blank, "f")
}

test "a released file becomes the next release, which is never forgotten" {
  expect not may_release(0, none, "old")
  expect not is_allowed("cy", :chair, state => state.releases.remove(1))
  expect not is_allowed("cy", :chair, state => state.releases.put(1, release_of("other")))
}

test "a decision records the threshold and the releases of its time" {
  right = decision_by("rex", :refused, "No.")
  decision = each(
    Decision { ..right, threshold: each(9, 11) },
    Decision { ..right, earlier_releases: each(0, 2) },
  )
  file = File { ..file_of("ann"), decision }
  expect not is_allowed("rex", :reviewer, state => state.files.put("f", file))
}

test "a new decision is made by every check" {
  decision = Decision { ..decision_by("rex", :refused, "No."), checks: :without_remainders }
  file = File { ..file_of("ann"), decision }
  expect not is_allowed("rex", :reviewer, state => state.files.put("f", file))
}

test "a new release is the next, and its file leaves with it" {
  id = each("f", "old", "first", "nothing")
  expect not is_allowed("cy", :chair, state => state.releases.put(2, release_of(id)))
  expect not is_allowed("rex", :reviewer, state => {
    state.files.put("f", released_by("rex", 0, none))
    state.releases.put(2, release_of("f"))
    state.releases.put(each(0, 3), release_of("f"))
  })
}

test "a file isn't released without becoming a release" {
  file = released_by("rex", 0, none)
  expect not is_allowed("rex", :reviewer, state => state.files.put("f", file))
}
