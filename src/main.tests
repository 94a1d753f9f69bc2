// These tests run the real server on a simulated network, disk and clock.
import tasks
import server/access_test { Customer }
import server/request_search
import server/scenarios { as_user, power_loss, start }
import ./scenes/helpers {
  change_password, csv_of, explained_by, findings_alone, log_in, refuse, release, researcher,
  reviewer, set_threshold, submit, with_reason, with_server,
}

with scenarios

// ## Refusing

test "a refusal is final, and is recorded with its reason and its evidence" {
  with_server(() => {
    (id, rex) = (submit(researcher("ann"), "A,0,,7"), reviewer("rex"))
    for blank in ["", " ", "\u{200b}", "."] { expect refuse(rex, id, blank).status() == 400 }
    expect refuse(rex, id).status() == 204
    expect refuse(rex, id, "Another reason.").text_at("error") == "already_decided"

    _ = set_threshold(log_in("chair"), 5)
    review = rex.get("/reviews/{id}")
    expect review.text_at("file.status") == "refused"
    expect review.text_at("file.decision.reviewer") == "rex"
    expect review.text_at("file.decision.reason") == "Too fine."
    expect review.json_at("summary") == `{"threshold":10,"findings":1}`
  })
}

test "only another reviewer can refuse a file" {
  with_server(() => {
    rex = reviewer("rex")
    id = submit(rex, "A,0,,70")
    expect refuse(rex, id).text_at("error") == "own_file"
    expect refuse(researcher("ann"), id).status() == 403
  })
}

// ## Releasing

test "an unflagged file is released once, by another reviewer" {
  with_server(() => {
    (rex, sue) = (reviewer("rex"), reviewer("sue"))
    id = submit(rex, "A,0,15,50 / A,0,16,60")
    expect release(rex, id).text_at("error") == "own_file"
    expect release(researcher("ann"), id).status() == 403
    expect release(sue, id).status() == 204
    expect release(sue, id).text_at("error") == "already_decided"
    expect refuse(sue, id).text_at("error") == "already_decided"
  })
}

test "a flagged file is released only with a reason, which is recorded" {
  with_server(() => {
    (id, rex) = (submit(researcher("ann"), "A,0,,7"), reviewer("rex"))
    expect release(rex, id).text_at("error") == "reason_required"
    expect release(rex, id, `{"reason":" ","seen":{"threshold":10,"findings":1}}`).status() == 400
    expect release(rex, id, `{"reason":"I haven't looked."}`).text_at("error") == "evidence_changed"
    expect release(rex, id, with_reason(rex, id)).status() == 204

    review = rex.get("/reviews/{id}")
    expect review.text_at("file.status") == "released" and review.int_at("findings.size") == 1
    expect review.text_at("file.decision.reason") == "Agreed by the board."
  })
}

test "two waiting files can't slip past each other, in either order" {
  with_server(() => {
    rex = reviewer("rex")
    ids = [submit(researcher("ann"), "A,0,15,50"), submit(researcher("bo"), "A;B,0,15,53")]
    at = each(0, 1)
    (first, second) = (ids[at], ids[1 - at])
    expect rex.get("/reviews/{second}").int_at("summary.findings") == 0
    expect release(rex, first).status() == 204
    expect release(rex, second).text_at("error") == "reason_required"

    review = rex.get("/reviews/{second}")
    expect findings_alone(rex, second) == 0 and review.int_at("findings.0.people") == 3
    expect review.text_at("findings.0.inner.file") == ids[0]
    expect review.text_at("findings.0.outer.file") == ids[1]

    // The first file's record keeps the evidence that it was released on.
    expect release(rex, second, with_reason(rex, second)).status() == 204
    expect rex.get("/reviews/{first}").int_at("summary.findings") == 0
    expect rex.get("/reviews/{second}").int_at("summary.findings") == 1
  })
}

test "a reason doesn't cover findings that came after it was written" {
  with_server(() => {
    (ann, rex) = (researcher("ann"), reviewer("rex"))
    id = submit(ann, "Z,0,,7 / A,0,15,50")
    stale = with_reason(rex, id)
    expect release(rex, submit(ann, "A,0,16,51")).status() == 204
    expect release(rex, id, stale).text_at("error") == "evidence_changed"

    // There's one finding again, but it's a different one.
    _ = set_threshold(log_in("chair"), 5)
    expect release(rex, id, stale).text_at("error") == "evidence_changed"
    expect release(rex, id, with_reason(rex, id)).status() == 204
  })
}

test "a reason needs a letter that shows, in any script" {
  with_server(() => {
    (ann, rex) = (researcher("ann"), reviewer("rex"))
    (id, unflagged) = (submit(ann, "Q,0,1,3"), submit(ann, "Z,0,1,50"))
    for blank in ["\u{3164}", "\u{115f}", "\u{1160}", "\u{ffa0}", "\u{3164} 12"] {
      body = explained_by(blank)
      for reply in [release(rex, id, body), refuse(rex, id, blank), release(rex, unflagged, body)] {
        expect reply.status() == 400 and reply.text_at("error") == "bad_request"
      }
    }

    download = ann.get("/files/{id}/download")
    expect download.status() == 409 and download.text_at("error") == "not_released"

    expect release(log_in("chair"), id, explained_by("理由")).status() == 204
    expect ann.get("/files/{id}/download").body == csv_of("Q,0,1,3")
    expect ann.get("/files/{id}").text_at("reason") == "理由"
  })
}

// ## Taking a file out

test "a file leaves only once it's released, untouched, and only for its researcher" {
  with_server(() => {
    (ann, rex) = (researcher("ann"), reviewer("rex"))
    text = "\u{feff}areas,age_from,age_to,count\r\n\"b; a\",0,,050\n\r\nC,0,15,70"
    id = ann.post("/files?name=wards.csv", text, :text).text_at("id")
    expect ann.get("/files/{id}").text_at("status") == "waiting"
    expect ann.get("/files/{id}/download").text_at("error") == "not_released"

    expect release(rex, id).status() == 204
    expect ann.get("/files/{id}").text_at("status") == "released"
    download = ann.get("/files/{id}/download")
    expect download.bytes() == text.bytes
      and download.header("content-disposition").contains("wards.csv")
    for other in [researcher("bo"), rex] {
      expect other.get("/files/{id}").status() == 404
      expect other.get("/files/{id}/download").status() == 404
    }
  })
}

test "a refused file never leaves, and its researcher is told why" {
  with_server(() => {
    (ann, rex) = (researcher("ann"), reviewer("rex"))
    id = submit(ann, "A,0,,70")
    expect refuse(rex, id).status() == 204
    expect release(rex, id).text_at("error") == "already_decided"
    expect ann.get("/files/{id}").text_at("reason") == "Too fine."
    expect ann.get("/files/{id}/download").text_at("error") == "not_released"
  })
}

// ## Races and failures

test "when two files that clash are released at once, only one leaves" {
  with_server(() => {
    (ann, reviewers) = (researcher("ann"), [reviewer("rex"), reviewer("sue")])
    ids = [submit(ann, "A,0,15,50"), submit(ann, "A,0,16,53"), submit(ann, "Z,0,,50")]
    replies = simulate(only: [], () => tasks.map_index(3, i => release(reviewers[i % 2], ids[i])))
    expect replies[..2].count(reply => reply.status() == 204) == 1
    expect replies[..2].count(reply => reply.contains("reason_required")) == 1
    expect replies[2].status() == 204
  })
}

test "unflagged files that are released at once all leave, and count against later ones" {
  with_server(() => {
    (ann, rex) = (researcher("ann"), reviewer("rex"))
    ids = ["A,0,15,50", "A,0,16,70", "A,0,17,90"].map(rows => submit(ann, rows))
    replies = simulate(only: [], () => tasks.map(ids, id => release(rex, id)))
    expect replies.all(reply => reply.status() == 204)
    expect rex.get("/reviews/{submit(ann, "A,0,18,53 / A,0,18,73 / A,0,18,93")}")
        .int_at("summary.findings")
      == 3
  })
}

test "when a file is released and refused at once, the answer that succeeded stands" {
  with_server(() => {
    (ann, rex, sue) = (researcher("ann"), reviewer("rex"), reviewer("sue"))
    id = submit(ann, "A,0,15,50")
    statuses = simulate(
      only: [],
      () => tasks.map_index(
        2,
        i => (if i == 0 { release(rex, id) } else { refuse(sue, id) }).status(),
      ),
    )
    expect statuses.has(204) and statuses.has(409)
    expect (ann.get("/files/{id}/download").status() == 200) == (statuses[0] == 204)
  })
}

test "a file is never released by a threshold that has just been replaced" {
  with_server(() => {
    (rex, chair) = (reviewer("rex"), log_in("chair"))
    id = submit(researcher("ann"), "A,0,15,15")
    replies = simulate(only: [], () => tasks.map_index(2, i => if i == 0 {
      release(rex, id)
    } else {
      set_threshold(chair, 20)
    }))

    summary = rex.get("/reviews/{id}").json_at("summary")
    if replies[0].status() == 204 {
      expect summary == `{"threshold":10,"findings":0}`
    } else {
      expect replies[0].status() == 409 and summary == `{"threshold":20,"findings":1}`
    }
  })
}

// This runs many times, with a crash, a power loss, a full disk or a failed sync at each write.
test "whatever fails, a release that was acknowledged stands, and blocks the file that clashes" {
  with_server(() => {
    (ann, rex) = (researcher("ann"), reviewer("rex"))
    ids = [submit(ann, "A,0,15,50"), submit(ann, "A,0,16,53")]
    clients = ids.map(id => rex.with_header("idempotency-key", id))
    replies = simulate(() => tasks.map_index(2, i => release(clients[i], ids[i])))

    // A reviewer who got no reply can't tell what happened, and so tries again.
    retries = [0, 1].map(i => release(clients[i], ids[i]).status())
    expect retries.has(204) and retries.has(409)
    power_loss()
    start([])
    for i, id in ids {
      if replies[i].end is :status(204) { expect retries[i] == 204 }
      expect (ann.get("/files/{id}/download").status() == 200) == (retries[i] == 204)
      expect rex.get("/reviews/{id}").int_at("summary.findings")
        == if retries[i] == 204 { 0 } else { 1 }
    }
  })
}

// ## Every route

// One researcher, who has a file in each state, and the board.
fn set_up_customer(name: Str) -> Customer {
  renewed = change_password(researcher(name), "{name} password", "{name} password")
  (owner, rex, chair) =
    (as_user(name).with_login(renewed), reviewer("reviewer{name}"), log_in("chair"))
  ids = ["A,0,15,50", "A,0,16,53", "A,0,17,7", "A,0,18,55"].map(rows => {
    submit(owner, rows.replace("A", name), "{name}.csv")
  })

  _ = release(rex, ids[0])
  _ = release(rex, ids[1], with_reason(rex, ids[1]))
  _ = refuse(rex, ids[2])
  spare = log_in(name)
  Customer {
    people: [owner],
    staff: [chair, rex],
    staff_only: ["/reviews/*", "/members/*", "PUT /threshold"],
    leavers: [(spare, spare.new_request("POST", "/logout", ""))],
  }
}

test "each route keeps researchers apart" {
  set_time_limit(5m)
  access_test.run(with_server, set_up_customer)
}

test "no sequence of requests breaks a rule" (seed: request_search.Seed) {
  request_search.run(with_server, seed, set_up_customer)
}
