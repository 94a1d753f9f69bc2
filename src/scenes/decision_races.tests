// Decisions that race each other, or that a crash or a bad disk interrupts.
import tasks
import server/scenarios { power_loss, start }
import ./helpers {
  log_in, refuse, release, researcher, reviewer, set_threshold, submit, with_server,
}

with scenarios

test "when two files that clash are released at once, only one leaves" {
  with_server(() => {
    (ann, reviewers) = (researcher("ann"), [reviewer("rex"), reviewer("sue")])
    ids = [submit(ann, "A,0,15,50"), submit(ann, "A,0,16,53"), submit(ann, "Z,0,,50")]
    replies = simulate(only: [], () => tasks.map_index(3, i => release(reviewers[i % 2], ids[i])))
    expect replies[..2].count(reply => reply.status() == 204) == 1
    expect replies[..2].count(reply => reply.contains("reason_required")) == 1
    expect replies[2].status() == 204
  })
}

test "unflagged files that are released at once all leave, and count against later ones" {
  with_server(() => {
    (ann, rex) = (researcher("ann"), reviewer("rex"))
    ids = ["A,0,15,50", "A,0,16,70", "A,0,17,90"].map(rows => submit(ann, rows))
    replies = simulate(only: [], () => tasks.map(ids, id => release(rex, id)))
    expect replies.all(reply => reply.status() == 204)
    expect rex.get("/reviews/{submit(ann, "A,0,18,53 / A,0,18,73 / A,0,18,93")}")
        .int_at("summary.findings")
      == 3
  })
}

test "when a file is released and refused at once, the answer that succeeded stands" {
  with_server(() => {
    (ann, rex, sue) = (researcher("ann"), reviewer("rex"), reviewer("sue"))
    id = submit(ann, "A,0,15,50")
    statuses = simulate(
      only: [],
      () => tasks.map_index(
        2,
        i => (if i == 0 { release(rex, id) } else { refuse(sue, id) }).status(),
      ),
    )
    expect statuses.has(204) and statuses.has(409)
    expect (ann.get("/files/{id}/download").status() == 200) == (statuses[0] == 204)
  })
}

test "a file is never released by a threshold that has just been replaced" {
  with_server(() => {
    (rex, chair) = (reviewer("rex"), log_in("chair"))
    id = submit(researcher("ann"), "A,0,15,15")
    replies = simulate(only: [], () => tasks.map_index(2, i => if i == 0 {
      release(rex, id)
    } else {
      set_threshold(chair, 20)
    }))

    summary = rex.get("/reviews/{id}").json_at("summary")
    if replies[0].status() == 204 {
      expect summary == `{"threshold":10,"findings":0}`
    } else {
      expect replies[0].status() == 409 and summary == `{"threshold":20,"findings":1}`
    }
  })
}

// This runs many times, with a crash, a power loss, a full disk or a failed sync at each write.
test "whatever fails, a release that was acknowledged stands, and blocks the file that clashes" {
  with_server(() => {
    (ann, rex) = (researcher("ann"), reviewer("rex"))
    ids = [submit(ann, "A,0,15,50"), submit(ann, "A,0,16,53")]
    clients = ids.map(id => rex.with_header("idempotency-key", id))
    replies = simulate(() => tasks.map_index(2, i => release(clients[i], ids[i])))

    // A reviewer who got no reply can't tell what happened, and so tries again.
    retries = [0, 1].map(i => release(clients[i], ids[i]).status())
    expect retries.has(204) and retries.has(409)
    power_loss()
    start([])
    for i, id in ids {
      if replies[i].end is :status(204) { expect retries[i] == 204 }
      expect (ann.get("/files/{id}/download").status() == 200) == (retries[i] == 204)
      expect rex.get("/reviews/{id}").int_at("summary.findings")
        == if retries[i] == 204 { 0 } else { 1 }
    }
  })
}
