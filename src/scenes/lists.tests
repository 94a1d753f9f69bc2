// A researcher's list of files, and the reviewers' queue.
import server/scenarios
import ./helpers { findings_alone, release, researcher, reviewer, submit, with_server }

with scenarios

test "a researcher's list has their own files, newest first" {
  with_server(() => {
    ann = researcher("ann")
    ids = [submit(ann, "A,0,,70"), submit(researcher("bo"), "A,0,,70"), submit(ann, "A,0,,70")]
    first = ann.get("/files?limit=1")
    expect first.text_at("files.0.id") == ids[2]
    rest = ann.get("/files?from={first.text_at("next")}")
    expect rest.int_at("files.size") == 1 and rest.text_at("files.0.id") == ids[0]
  })
}

test "a reviewer's queue has other people's waiting files, oldest first" {
  with_server(() => {
    (ann, rex) = (researcher("ann"), reviewer("rex"))
    _ = submit(rex, "A,0,,70")
    ids = [submit(ann, "A,0,,70"), submit(ann, "B,0,,7"), submit(ann, "C,0,,70")]
    expect release(rex, ids[0]).status() == 204

    _ = findings_alone(rex, ids[1])
    queue = rex.get("/reviews")
    expect queue.int_at("files.size") == 2 and queue.text_at("files.0.id") == ids[1]
    expect queue.int_at("files.0.findings_alone") == 1
    expect rex.get("/reviews?status=released").text_at("files.0.id") == ids[0]
    expect rex.get("/reviews?status=refused").int_at("files.size") == 0
    expect ann.get("/reviews").status() == 403
  })
}

test "the queue's next page skips no file when an earlier one is released, and has 1 to 1,000" {
  with_server(() => {
    (ann, rex) = (researcher("ann"), reviewer("rex"))
    ids = ["A,0,15,40", "B,0,15,40", "C,0,15,40"].map(rows => submit(ann, rows))
    first = rex.get("/reviews?limit=2")
    expect first.int_at("files.size") == 2
    expect first.text_at("files.0.id") == ids[0] and first.text_at("files.1.id") == ids[1]

    expect release(rex, ids[0]).status() == 204
    rest = rex.get("/reviews?limit=2&from={first.text_at("next")}")
    expect rest.int_at("files.size") == 1 and rest.text_at("files.0.id") == ids[2]
    expect not rest.contains(`"next"`)

    expect rex.get("/reviews?limit=1000").status() == 200
    for limit in [0, 1001] { expect rex.get("/reviews?limit={limit}").status() == 400 }
  })
}
