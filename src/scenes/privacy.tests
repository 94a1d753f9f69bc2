// What a researcher can't find out. Each scene runs in two worlds that differ by a secret, and the
// outsiders have to get the same replies in both.
import server/scenarios { TestClient, anonymous }
import server/two_worlds
import ./helpers { Fate, decide, release, researcher, reviewer, submit, upload, with_server }

with scenarios

// ## What the checks found

// Ann is meant to be told when she sends her own bytes again, so the scene makes the outsiders'
// uploads itself. She sends the same rows with a blank line, and the others send the very bytes.
fn check_flag_is_hidden(flagged: Str, unflagged: Str) {
  two_worlds.run(with_server, except: ["POST /files"], scene: worlds => {
    (ann, bo) = (researcher("ann"), researcher("bo"))
    uploaded = worlds.secretly_either(
      owner: reviewer("rex"),
      outsiders: [ann, bo, anonymous()],
      () => upload(ann, flagged),
      () => upload(ann, unflagged),
    )
    for outsider in [ann, bo, anonymous()] { _ = release(outsider, uploaded.text_at("id")) }
    for rows in [flagged, unflagged] {
      _ = (upload(ann, "{rows}\n"), upload(bo, rows), upload(anonymous(), rows))
    }
  })
}

test "no researcher can tell whether a waiting file is flagged" {
  check_flag_is_hidden("A,0,15,50 / A,0,16,53", "A,0,15,50 / A,0,16,73")
}

test "no researcher can tell whether a waiting file has a remainder" {
  check_flag_is_hidden("A,0,49,300 / A,50,94,200 / A,0,,503", "A,0,49,300 / A,50,94,200 / A,0,,523")
}

// ## Other people's files

// Bo uploads files that are flagged if Ann has had "A,0,16,53" released. One meets each fate.
fn probe(bo: TestClient, rex: TestClient) {
  for fate in Fate.all { _ = decide(rex, submit(bo, "A,0,15,50"), fate) }
}

test "no researcher can tell what's in someone else's file, whatever became of it" {
  set_time_limit(120s)
  fate = each(Fate.all)
  two_worlds.run(with_server, worlds => {
    (ann, bo, rex) = (researcher("ann"), researcher("bo"), reviewer("rex"))
    _ = submit(bo, "A;B,0,16,55")
    uploaded = worlds.secretly_either(
      owner: rex,
      outsiders: [bo, anonymous()],
      () => upload(ann, "A,0,16,53"),
      () => upload(ann, "A,0,16,73 / B,0,,4"),
    )
    _ = decide(rex, uploaded.text_at("id"), fate)
    probe(bo, rex)
  })
}

test "no researcher can tell what became of someone else's file" {
  set_time_limit(120s)
  (fate, other_fate) = each(
    (Fate.let_out, Fate.turned_down),
    (Fate.let_out, Fate.left_waiting),
    (Fate.turned_down, Fate.left_waiting),
  )
  two_worlds.run(with_server, worlds => {
    (ann, bo, rex) = (researcher("ann"), researcher("bo"), reviewer("rex"))
    id = submit(ann, "A,0,16,53")
    _ = worlds.secretly_either(
      owner: ann,
      outsiders: [bo, anonymous()],
      () => decide(rex, id, fate),
      () => decide(rex, id, other_fate),
    )
    probe(bo, rex)
  })
}

test "no researcher can tell that someone else has a file" {
  set_time_limit(120s)
  fate = each(Fate.all)
  two_worlds.run(with_server, worlds => {
    (ann, bo, rex) = (researcher("ann"), researcher("bo"), reviewer("rex"))
    _ = worlds.secretly(owner: ann, outsiders: [bo, anonymous()], () => {
      uploaded = upload(ann, "A,0,16,53")
      _ = decide(rex, uploaded.text_at("id"), fate)
      uploaded
    })

    probe(bo, rex)
  })
}

test "no researcher can find what's in someone else's file by uploading a guess" {
  set_time_limit(120s)
  fate = each(Fate.all)
  two_worlds.run(with_server, worlds => {
    (ann, bo, rex) = (researcher("ann"), researcher("bo"), reviewer("rex"))
    _ = submit(bo, "A,0,15,3")
    uploaded = worlds.secretly_either(
      owner: rex,
      outsiders: [bo, anonymous()],
      () => upload(ann, "A,0,15,3"),
      () => upload(ann, "A,0,15,4"),
    )
    _ = decide(rex, uploaded.text_at("id"), fate)
    _ = decide(rex, submit(bo, "A,0,15,3"), :let_out)
    _ = decide(rex, submit(bo, "A,0,15,4"), :turned_down)
  })
}
