// Refusing a file, releasing it and taking it out.
import server/scenarios
import ./helpers {
  csv_of, explained_by, findings_alone, log_in, refuse, release, researcher, reviewer,
  set_threshold, submit, with_reason, with_server,
}

with scenarios

// ## Refusing

test "a refusal is final, and is recorded with its reason and its evidence" {
  with_server(() => {
    (id, rex) = (submit(researcher("ann"), "A,0,,7"), reviewer("rex"))
    for blank in ["", " ", "\u{200b}", "."] { expect refuse(rex, id, blank).status() == 400 }
    expect refuse(rex, id).status() == 204
    expect refuse(rex, id, "Another reason.").text_at("error") == "already_decided"

    _ = set_threshold(log_in("chair"), 5)
    review = rex.get("/reviews/{id}")
    expect review.text_at("file.status") == "refused"
    expect review.text_at("file.decision.reviewer") == "rex"
    expect review.text_at("file.decision.reason") == "Too fine."
    expect review.json_at("summary") == `{"threshold":10,"findings":1}`
  })
}

test "only another reviewer can refuse a file" {
  with_server(() => {
    rex = reviewer("rex")
    id = submit(rex, "A,0,,70")
    expect refuse(rex, id).text_at("error") == "own_file"
    expect refuse(researcher("ann"), id).status() == 403
  })
}

test "a reason may have 4,000 characters, however many bytes they take" {
  with_server(() => {
    (ann, rex) = (researcher("ann"), reviewer("rex"))
    (id, longest) = (submit(ann, "A,0,15,40"), "\u{e9}".repeat(4_000))
    expect refuse(rex, id, "{longest}\u{e9}").status() == 400
    expect ann.get("/files/{id}").text_at("status") == "waiting"
    expect refuse(rex, id, longest).status() == 204
    expect ann.get("/files/{id}").text_at("reason") == longest
  })
}

// ## Releasing

test "an unflagged file is released once, by another reviewer" {
  with_server(() => {
    (rex, sue) = (reviewer("rex"), reviewer("sue"))
    id = submit(rex, "A,0,15,50 / A,0,16,60")
    expect release(rex, id).text_at("error") == "own_file"
    expect release(researcher("ann"), id).status() == 403
    expect release(sue, id).status() == 204
    expect release(sue, id).text_at("error") == "already_decided"
    expect refuse(sue, id).text_at("error") == "already_decided"
  })
}

// Each of these gives away three 16-year-olds. README.md lists them under what isn't caught.
test "two codes for one place, rows that add up and bands that share a year aren't flagged" {
  with_server(() => {
    (ann, rex) = (researcher("ann"), reviewer("rex"))
    for rows in [
      "01,0,15,250 / 1,0,16,253",
      "G,0,9,100 / G,10,16,153 / G,0,15,250",
      "F,0,16,253 / F,16,,750 / F,0,,1000",
    ] {
      expect release(rex, submit(ann, rows)).status() == 204
    }
  })
}

test "a flagged file is released only with a reason, which is recorded" {
  with_server(() => {
    (id, rex) = (submit(researcher("ann"), "A,0,,7"), reviewer("rex"))
    expect release(rex, id).text_at("error") == "reason_required"
    expect release(rex, id, `{"reason":" ","seen":{"threshold":10,"findings":1}}`).status() == 400
    expect release(rex, id, `{"reason":"I haven't looked."}`).text_at("error") == "evidence_changed"
    expect release(rex, id, with_reason(rex, id)).status() == 204

    review = rex.get("/reviews/{id}")
    expect review.text_at("file.status") == "released" and review.int_at("findings.size") == 1
    expect review.text_at("file.decision.reason") == "Agreed by the board."
  })
}

test "two waiting files can't slip past each other, in either order" {
  with_server(() => {
    rex = reviewer("rex")
    ids = [submit(researcher("ann"), "A,0,15,50"), submit(researcher("bo"), "A;B,0,15,53")]
    at = each(0, 1)
    (first, second) = (ids[at], ids[1 - at])
    expect rex.get("/reviews/{second}").int_at("summary.findings") == 0
    expect release(rex, first).status() == 204
    expect release(rex, second).text_at("error") == "reason_required"

    review = rex.get("/reviews/{second}")
    expect findings_alone(rex, second) == 0 and review.int_at("findings.0.people") == 3
    expect review.text_at("findings.0.inner.file") == ids[0]
    expect review.text_at("findings.0.outer.file") == ids[1]

    // The first file's record keeps the evidence that it was released on.
    expect release(rex, second, with_reason(rex, second)).status() == 204
    expect rex.get("/reviews/{first}").int_at("summary.findings") == 0
    expect rex.get("/reviews/{second}").int_at("summary.findings") == 1
  })
}

test "a reason doesn't cover findings that came after it was written" {
  with_server(() => {
    (ann, rex) = (researcher("ann"), reviewer("rex"))
    id = submit(ann, "Z,0,,7 / A,0,15,50")
    stale = with_reason(rex, id)
    expect release(rex, submit(ann, "A,0,16,51")).status() == 204
    expect release(rex, id, stale).text_at("error") == "evidence_changed"

    // There's one finding again, but it's a different one.
    _ = set_threshold(log_in("chair"), 5)
    expect release(rex, id, stale).text_at("error") == "evidence_changed"
    expect release(rex, id, with_reason(rex, id)).status() == 204
  })
}

test "a file that a new threshold no longer flags is released whatever was seen, with its reason" {
  with_server(() => {
    (ann, rex, chair) = (researcher("ann"), reviewer("rex"), log_in("chair"))
    id = submit(ann, "A,0,15,7")
    expect findings_alone(rex, id) == 1
    expect set_threshold(chair, 5).status() == 200
    expect findings_alone(rex, id) == 1
    summary = `{"threshold":5,"findings":0}`
    expect rex.get("/reviews/{id}").json_at("summary") == summary

    expect release(rex, id, explained_by("Fine.", threshold: 10, findings: 1)).status() == 204
    expect ann.get("/files/{id}").text_at("reason") == "Fine."
    expect rex.get("/reviews/{id}").json_at("summary") == summary
    expect set_threshold(chair, 10).status() == 200
    expect rex.get("/reviews/{id}").json_at("summary") == summary
  })
}

test "a reason needs a letter that shows, in any script" {
  with_server(() => {
    (ann, rex) = (researcher("ann"), reviewer("rex"))
    (id, unflagged) = (submit(ann, "Q,0,1,3"), submit(ann, "Z,0,1,50"))
    for blank in ["\u{3164}", "\u{115f}", "\u{1160}", "\u{ffa0}", "\u{3164} 12"] {
      body = explained_by(blank)
      for reply in [release(rex, id, body), refuse(rex, id, blank), release(rex, unflagged, body)] {
        expect reply.status() == 400 and reply.text_at("error") == "bad_request"
      }
    }

    download = ann.get("/files/{id}/download")
    expect download.status() == 409 and download.text_at("error") == "not_released"

    expect release(log_in("chair"), id, explained_by("理由")).status() == 204
    expect ann.get("/files/{id}/download").body == csv_of("Q,0,1,3")
    expect ann.get("/files/{id}").text_at("reason") == "理由"
  })
}

// ## Taking a file out

test "a file leaves only once it's released, untouched, and only for its researcher" {
  with_server(() => {
    (ann, rex) = (researcher("ann"), reviewer("rex"))
    text = "\u{feff}areas,age_from,age_to,count\r\n\"b; a\",0,,050\n\r\nC,0,15,70"
    id = ann.post("/files?name=wards.csv", text, :text).text_at("id")
    expect ann.get("/files/{id}").text_at("status") == "waiting"
    expect ann.get("/files/{id}/download").text_at("error") == "not_released"

    expect release(rex, id).status() == 204
    expect ann.get("/files/{id}").text_at("status") == "released"
    download = ann.get("/files/{id}/download")
    expect download.bytes() == text.bytes
      and download.header("content-disposition").contains("wards.csv")
    for other in [researcher("bo"), rex] {
      expect other.get("/files/{id}").status() == 404
      expect other.get("/files/{id}/download").status() == 404
    }
  })
}

test "a refused file never leaves, and its researcher is told why" {
  with_server(() => {
    (ann, rex) = (researcher("ann"), reviewer("rex"))
    id = submit(ann, "A,0,,70")
    expect refuse(rex, id).status() == 204
    expect release(rex, id).text_at("error") == "already_decided"
    expect ann.get("/files/{id}").text_at("reason") == "Too fine."
    expect ann.get("/files/{id}/download").text_at("error") == "not_released"
  })
}
