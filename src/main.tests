// These tests run the real server on a simulated network, disk and clock.
import tasks
import server/access_test { Customer }
import server/request_search
import server/scenarios { anonymous, as_user, power_loss, start, wait }
import ./scenes/helpers {
  change_password, csv_of, explained_by, findings_alone, log_in, refuse, release, researcher,
  reviewer, set_threshold, submit, upload, with_reason, with_server,
}

with scenarios

// ## Uploading

test "a file is saved once for each idempotency key" {
  with_server(() => {
    ann = researcher("ann").with_header("idempotency-key", "k")
    first = upload(ann, "A,0,15,40")
    expect first.status() == 201 and first.text_at("name") == "table.csv"
    again = upload(ann, "A,0,15,40")
    expect again.text_at("id") == first.text_at("id") and not again.contains("same_as")
  })
}

test "an upload needs an account, a plain name and text" {
  with_server(() => {
    ann = researcher("ann")
    expect upload(anonymous(), "A,0,15,40").status() == 401
    expect upload(ann, "A,0,15,40", "a%2Fb").status() == 400
    expect ann.call_with_bytes("POST", "/files", [0xff]).status() == 400
  })
}

test "a file that isn't a count table is refused, with the line at fault" {
  with_server(() => {
    refused = upload(researcher("ann"), "A,0,15,40 / A,16,,few")
    expect refused.status() == 400 and refused.text_at("error") == "bad_table"
    expect refused.text_at("message") == "line 3: count must be a whole number from 0"
  })
}

test "a file may have 1 MiB" {
  with_server(() => {
    (ann, text) = (researcher("ann"), csv_of("A,0,15,40"))
    expect ann.post("/files", text.pad_end(1 << 20, '\n'), :text).status() == 201
    expect ann.post("/files", text.pad_end((1 << 20) + 1, '\n'), :text).status() == 413
  })
}

// ## The evidence

test "a reviewer sees each finding with its rows, and the file itself" {
  with_server(() => {
    rows = "A,0,15,50 / b;a,0,15,53 / C,85,,9"
    (id, rex) = (submit(researcher("ann"), rows), reviewer("rex"))
    review = rex.get("/reviews/{id}")
    expect review.text_at("file.researcher") == "ann" and findings_alone(rex, id) == 2
    expect review.json_at("summary") == `{"threshold":10,"findings":2}`
    expect review.json_at("findings").replace(id, "ID")
      == `[{"kind":"small_count","people":9,`
        + `"row":{"file":"ID","line":4,"areas":["C"],"age_from":85,"age_to":120,"count":9}},`
        + `{"kind":"small_difference","people":3,`
        + `"outer":{"file":"ID","line":3,"areas":["A","B"],"age_from":0,"age_to":15,"count":53},`
        + `"inner":{"file":"ID","line":2,"areas":["A"],"age_from":0,"age_to":15,"count":50}}]`
    expect rex.get("/reviews/{id}/file").body == csv_of(rows)
  })
}

test "the evidence comes a page at a time, and follows the threshold" {
  with_server(() => {
    (id, rex) = (submit(researcher("ann"), "A,0,,1 / B,0,,2 / C,0,,3"), reviewer("rex"))
    first = rex.get("/reviews/{id}?limit=2")
    expect first.int_at("findings.size") == 2 and first.int_at("summary.findings") == 3
    last = rex.get("/reviews/{id}?limit=2&from={first.int_at("next")}")
    expect last.int_at("findings.0.people") == 3 and not last.contains("next")

    _ = set_threshold(log_in("chair"), 2)
    expect rex.get("/reviews/{id}").int_at("summary.findings") == 1
  })
}

test "a page of very wide rows ends early, and the next one goes on from there" {
  with_server(() => {
    codes = List.filled_by(10_000, i => "{i.zero_pad(60)}")
    inner = codes[..6].map(code => "{code},0,,50").join(" / ")
    (id, rex) = (submit(researcher("ann"), "{codes.join(";")},0,,53 / {inner}"), reviewer("rex"))
    first = rex.get("/reviews/{id}")
    expect first.int_at("findings.size") == 4 and first.int_at("next") == 4
    expect rex.get("/reviews/{id}?from=4").int_at("findings.size") == 2
  })
}

test "a page of remainders with many parts ends early, and splits none of them" {
  with_server(() => {
    codes = List.filled_by(5_000, i => "{i.zero_pad(4)}")
    totals = "{codes.join(";")},0,,250003 / ".repeat(6)
    id = submit(researcher("ann"), totals + codes.map(code => "{code},0,,50").join(" / "))
    rex = reviewer("rex")
    (first, rest) = (rex.get("/reviews/{id}"), rex.get("/reviews/{id}?from=4"))
    expect first.int_at("findings.size") == 4 and first.int_at("next") == 4
    expect first.int_at("findings.3.parts.size") == 5_000
    expect rest.int_at("findings.size") == 2 and not rest.contains(`"next"`)
    expect rest.int_at("findings.0.total.line") == 6
  })
}

test "nobody sees the evidence on their own file, and a researcher sees none" {
  with_server(() => {
    rex = reviewer("rex")
    id = submit(rex, "A,0,,1")
    for path in ["/reviews/{id}", "/reviews/{id}/file"] { expect rex.get(path).status() == 403 }
    expect researcher("ann").get("/reviews/{id}").status() == 403
    expect rex.get("/reviews/nothing").status() == 404
  })
}

// ## Refusing

test "a refusal is final, and is recorded with its reason and its evidence" {
  with_server(() => {
    (id, rex) = (submit(researcher("ann"), "A,0,,7"), reviewer("rex"))
    for blank in ["", " ", "\u{200b}", "."] { expect refuse(rex, id, blank).status() == 400 }
    expect refuse(rex, id).status() == 204
    expect refuse(rex, id, "Another reason.").text_at("error") == "already_decided"

    _ = set_threshold(log_in("chair"), 5)
    review = rex.get("/reviews/{id}")
    expect review.text_at("file.status") == "refused"
    expect review.text_at("file.decision.reviewer") == "rex"
    expect review.text_at("file.decision.reason") == "Too fine."
    expect review.json_at("summary") == `{"threshold":10,"findings":1}`
  })
}

test "only another reviewer can refuse a file" {
  with_server(() => {
    rex = reviewer("rex")
    id = submit(rex, "A,0,,70")
    expect refuse(rex, id).text_at("error") == "own_file"
    expect refuse(researcher("ann"), id).status() == 403
  })
}

// ## Releasing

test "an unflagged file is released once, by another reviewer" {
  with_server(() => {
    (rex, sue) = (reviewer("rex"), reviewer("sue"))
    id = submit(rex, "A,0,15,50 / A,0,16,60")
    expect release(rex, id).text_at("error") == "own_file"
    expect release(researcher("ann"), id).status() == 403
    expect release(sue, id).status() == 204
    expect release(sue, id).text_at("error") == "already_decided"
    expect refuse(sue, id).text_at("error") == "already_decided"
  })
}

test "a flagged file is released only with a reason, which is recorded" {
  with_server(() => {
    (id, rex) = (submit(researcher("ann"), "A,0,,7"), reviewer("rex"))
    expect release(rex, id).text_at("error") == "reason_required"
    expect release(rex, id, `{"reason":" ","seen":{"threshold":10,"findings":1}}`).status() == 400
    expect release(rex, id, `{"reason":"I haven't looked."}`).text_at("error") == "evidence_changed"
    expect release(rex, id, with_reason(rex, id)).status() == 204

    review = rex.get("/reviews/{id}")
    expect review.text_at("file.status") == "released" and review.int_at("findings.size") == 1
    expect review.text_at("file.decision.reason") == "Agreed by the board."
  })
}

test "two waiting files can't slip past each other, in either order" {
  with_server(() => {
    rex = reviewer("rex")
    ids = [submit(researcher("ann"), "A,0,15,50"), submit(researcher("bo"), "A;B,0,15,53")]
    at = each(0, 1)
    (first, second) = (ids[at], ids[1 - at])
    expect rex.get("/reviews/{second}").int_at("summary.findings") == 0
    expect release(rex, first).status() == 204
    expect release(rex, second).text_at("error") == "reason_required"

    review = rex.get("/reviews/{second}")
    expect findings_alone(rex, second) == 0 and review.int_at("findings.0.people") == 3
    expect review.text_at("findings.0.inner.file") == ids[0]
    expect review.text_at("findings.0.outer.file") == ids[1]

    // The first file's record keeps the evidence that it was released on.
    expect release(rex, second, with_reason(rex, second)).status() == 204
    expect rex.get("/reviews/{first}").int_at("summary.findings") == 0
    expect rex.get("/reviews/{second}").int_at("summary.findings") == 1
  })
}

test "an upload is checked against released files, and not against refused ones" {
  with_server(() => {
    (ann, rex) = (researcher("ann"), reviewer("rex"))
    expect refuse(rex, submit(ann, "A,0,15,50")).status() == 204
    expect release(rex, submit(ann, "A,0,16,52")).status() == 204
    expect rex.get("/reviews/{submit(ann, "A,0,17,54")}").int_at("summary.findings") == 1
  })
}

test "the count after an upload covers the file alone, and only reviewers see it" {
  with_server(() => {
    (ann, rex) = (researcher("ann"), reviewer("rex"))
    expect release(rex, submit(researcher("bo"), "S,0,15,5"), explained_by("Fine.")).status() == 204
    for alone, rows in ["S,0,16,12", "S,0,16,12 / T,0,15,4"] {
      uploaded = upload(ann, rows)
      id = uploaded.text_at("id")
      expect findings_alone(rex, id) == alone
      (queue, review) = (rex.get("/reviews"), rex.get("/reviews/{id}"))
      expect queue.int_at("files.{alone}.findings_alone") == alone
      expect not queue.contains("findings_at_upload") and not review.contains("findings_at_upload")
      expect review.json_at("summary") == `{"threshold":10,"findings":` + "{alone + 1}}"

      refused = release(rex, id)
      expect refused.status() == 409 and refused.text_at("error") == "reason_required"
      for reply in [uploaded, ann.get("/files"), ann.get("/files/{id}")] {
        expect not reply.contains("findings")
      }
    }
  })
}

test "a reason doesn't cover findings that came after it was written" {
  with_server(() => {
    (ann, rex) = (researcher("ann"), reviewer("rex"))
    id = submit(ann, "Z,0,,7 / A,0,15,50")
    stale = with_reason(rex, id)
    expect release(rex, submit(ann, "A,0,16,51")).status() == 204
    expect release(rex, id, stale).text_at("error") == "evidence_changed"

    // There's one finding again, but it's a different one.
    _ = set_threshold(log_in("chair"), 5)
    expect release(rex, id, stale).text_at("error") == "evidence_changed"
    expect release(rex, id, with_reason(rex, id)).status() == 204
  })
}

test "a reason needs a letter that shows, in any script" {
  with_server(() => {
    (ann, rex) = (researcher("ann"), reviewer("rex"))
    (id, unflagged) = (submit(ann, "Q,0,1,3"), submit(ann, "Z,0,1,50"))
    for blank in ["\u{3164}", "\u{115f}", "\u{1160}", "\u{ffa0}", "\u{3164} 12"] {
      body = explained_by(blank)
      for reply in [release(rex, id, body), refuse(rex, id, blank), release(rex, unflagged, body)] {
        expect reply.status() == 400 and reply.text_at("error") == "bad_request"
      }
    }

    download = ann.get("/files/{id}/download")
    expect download.status() == 409 and download.text_at("error") == "not_released"

    expect release(log_in("chair"), id, explained_by("理由")).status() == 204
    expect ann.get("/files/{id}/download").body == csv_of("Q,0,1,3")
    expect ann.get("/files/{id}").text_at("reason") == "理由"
  })
}

// ## Taking a file out

test "a file leaves only once it's released, untouched, and only for its researcher" {
  with_server(() => {
    (ann, rex) = (researcher("ann"), reviewer("rex"))
    text = "\u{feff}areas,age_from,age_to,count\r\n\"b; a\",0,,050\n\r\nC,0,15,70"
    id = ann.post("/files?name=wards.csv", text, :text).text_at("id")
    expect ann.get("/files/{id}").text_at("status") == "waiting"
    expect ann.get("/files/{id}/download").text_at("error") == "not_released"

    expect release(rex, id).status() == 204
    expect ann.get("/files/{id}").text_at("status") == "released"
    download = ann.get("/files/{id}/download")
    expect download.bytes() == text.bytes
      and download.header("content-disposition").contains("wards.csv")
    for other in [researcher("bo"), rex] {
      expect other.get("/files/{id}").status() == 404
      expect other.get("/files/{id}/download").status() == 404
    }
  })
}

test "a refused file never leaves, and its researcher is told why" {
  with_server(() => {
    (ann, rex) = (researcher("ann"), reviewer("rex"))
    id = submit(ann, "A,0,,70")
    expect refuse(rex, id).status() == 204
    expect release(rex, id).text_at("error") == "already_decided"
    expect ann.get("/files/{id}").text_at("reason") == "Too fine."
    expect ann.get("/files/{id}/download").text_at("error") == "not_released"
  })
}

// ## Lists

test "a researcher's list has their own files, newest first" {
  with_server(() => {
    ann = researcher("ann")
    ids = [submit(ann, "A,0,,70"), submit(researcher("bo"), "A,0,,70"), submit(ann, "A,0,,70")]
    first = ann.get("/files?limit=1")
    expect first.text_at("files.0.id") == ids[2]
    rest = ann.get("/files?from={first.text_at("next")}")
    expect rest.int_at("files.size") == 1 and rest.text_at("files.0.id") == ids[0]
  })
}

test "a reviewer's queue has other people's waiting files, oldest first" {
  with_server(() => {
    (ann, rex) = (researcher("ann"), reviewer("rex"))
    _ = submit(rex, "A,0,,70")
    ids = [submit(ann, "A,0,,70"), submit(ann, "B,0,,7"), submit(ann, "C,0,,70")]
    expect release(rex, ids[0]).status() == 204

    _ = findings_alone(rex, ids[1])
    queue = rex.get("/reviews")
    expect queue.int_at("files.size") == 2 and queue.text_at("files.0.id") == ids[1]
    expect queue.int_at("files.0.findings_alone") == 1
    expect rex.get("/reviews?status=released").text_at("files.0.id") == ids[0]
    expect rex.get("/reviews?status=refused").int_at("files.size") == 0
    expect ann.get("/reviews").status() == 403
  })
}

test "a researcher may have 100 files waiting" {
  with_server(() => {
    ann = researcher("ann")
    ids = List.filled_by(100, _ => submit(ann, "A,0,,70"))
    expect upload(ann, "A,0,,70").text_at("error") == "too_many_waiting"
    expect upload(researcher("bo"), "A,0,,70").status() == 201
    expect refuse(reviewer("rex"), ids[0]).status() == 204
    expect upload(ann, "A,0,,70").status() == 201
  })
}

// ## Races and failures

test "when two files that clash are released at once, only one leaves" {
  with_server(() => {
    (ann, reviewers) = (researcher("ann"), [reviewer("rex"), reviewer("sue")])
    ids = [submit(ann, "A,0,15,50"), submit(ann, "A,0,16,53"), submit(ann, "Z,0,,50")]
    replies = simulate(only: [], () => tasks.map_index(3, i => release(reviewers[i % 2], ids[i])))
    expect replies[..2].count(reply => reply.status() == 204) == 1
    expect replies[..2].count(reply => reply.contains("reason_required")) == 1
    expect replies[2].status() == 204
  })
}

test "unflagged files that are released at once all leave, and count against later ones" {
  with_server(() => {
    (ann, rex) = (researcher("ann"), reviewer("rex"))
    ids = ["A,0,15,50", "A,0,16,70", "A,0,17,90"].map(rows => submit(ann, rows))
    replies = simulate(only: [], () => tasks.map(ids, id => release(rex, id)))
    expect replies.all(reply => reply.status() == 204)
    expect rex.get("/reviews/{submit(ann, "A,0,18,53 / A,0,18,73 / A,0,18,93")}")
        .int_at("summary.findings")
      == 3
  })
}

test "when a file is released and refused at once, the answer that succeeded stands" {
  with_server(() => {
    (ann, rex, sue) = (researcher("ann"), reviewer("rex"), reviewer("sue"))
    id = submit(ann, "A,0,15,50")
    statuses = simulate(
      only: [],
      () => tasks.map_index(
        2,
        i => (if i == 0 { release(rex, id) } else { refuse(sue, id) }).status(),
      ),
    )
    expect statuses.has(204) and statuses.has(409)
    expect (ann.get("/files/{id}/download").status() == 200) == (statuses[0] == 204)
  })
}

test "a file is never released by a threshold that has just been replaced" {
  with_server(() => {
    (rex, chair) = (reviewer("rex"), log_in("chair"))
    id = submit(researcher("ann"), "A,0,15,15")
    replies = simulate(only: [], () => tasks.map_index(2, i => if i == 0 {
      release(rex, id)
    } else {
      set_threshold(chair, 20)
    }))

    summary = rex.get("/reviews/{id}").json_at("summary")
    if replies[0].status() == 204 {
      expect summary == `{"threshold":10,"findings":0}`
    } else {
      expect replies[0].status() == 409 and summary == `{"threshold":20,"findings":1}`
    }
  })
}

// This runs many times, with a crash, a power loss, a full disk or a failed sync at each write.
test "whatever fails, a release that was acknowledged stands, and blocks the file that clashes" {
  with_server(() => {
    (ann, rex) = (researcher("ann"), reviewer("rex"))
    ids = [submit(ann, "A,0,15,50"), submit(ann, "A,0,16,53")]
    clients = ids.map(id => rex.with_header("idempotency-key", id))
    replies = simulate(() => tasks.map_index(2, i => release(clients[i], ids[i])))

    // A reviewer who got no reply can't tell what happened, and so tries again.
    retries = [0, 1].map(i => release(clients[i], ids[i]).status())
    expect retries.has(204) and retries.has(409)
    power_loss()
    start([])
    for i, id in ids {
      if replies[i].end is :status(204) { expect retries[i] == 204 }
      expect (ann.get("/files/{id}/download").status() == 200) == (retries[i] == 204)
      expect rex.get("/reviews/{id}").int_at("summary.findings")
        == if retries[i] == 204 { 0 } else { 1 }
    }
  })
}

test "whatever fails, an upload that was saved has its findings counted" {
  with_server(() => {
    (ann, rex) = (researcher("ann"), reviewer("rex"))
    client = ann.with_header("idempotency-key", "k")
    _ = simulate(() => {
      _ = upload(client, "A,0,,7")
      wait(1s)
    })

    expect findings_alone(rex, submit(client, "A,0,,7")) == 1
  })
}

// These faults stop the server at nearly every write.
test "an upload has its findings counted, however many tries are cut short by a restart" {
  with_server(() => {
    (ann, rex) = (researcher("ann"), reviewer("rex"))
    client = ann.with_header("idempotency-key", "k")
    faults = "random_fault(step, 1), random_fault(step, 2), random_fault(step, 3), "
      + "order(4083029824), dice(752322)"
    _ = simulate(replay: faults, () => {
      _ = upload(client, "A,0,,7")
      wait(1s)
    })

    expect findings_alone(rex, submit(client, "A,0,,7")) == 1
  })
}

// ## Every route

// One researcher, who has a file in each state, and the board.
fn set_up_customer(name: Str) -> Customer {
  renewed = change_password(researcher(name), "{name} password", "{name} password")
  (owner, rex, chair) =
    (as_user(name).with_login(renewed), reviewer("reviewer{name}"), log_in("chair"))
  ids = ["A,0,15,50", "A,0,16,53", "A,0,17,7", "A,0,18,55"].map(rows => {
    submit(owner, rows.replace("A", name), "{name}.csv")
  })

  _ = release(rex, ids[0])
  _ = release(rex, ids[1], with_reason(rex, ids[1]))
  _ = refuse(rex, ids[2])
  spare = log_in(name)
  Customer {
    people: [owner],
    staff: [chair, rex],
    staff_only: ["/reviews/*", "/members/*", "PUT /threshold"],
    leavers: [(spare, spare.new_request("POST", "/logout", ""))],
  }
}

test "each route keeps researchers apart" {
  set_time_limit(5m)
  access_test.run(with_server, set_up_customer)
}

test "no sequence of requests breaks a rule" (seed: request_search.Seed) {
  request_search.run(with_server, seed, set_up_customer)
}
