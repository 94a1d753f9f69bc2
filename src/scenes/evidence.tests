// What a reviewer is shown of a file. totals.tests has more on remainders.
import server/scenarios
import ./helpers {
  csv_of, findings_alone, log_in, refuse, release, researcher, reviewer, set_threshold, submit,
  with_server,
}

with scenarios

test "a reviewer sees each finding with its rows, and the file itself" {
  with_server(() => {
    rows = "A,0,15,50 / b;a,0,15,53 / C,85,,9"
    (id, rex) = (submit(researcher("ann"), rows), reviewer("rex"))
    review = rex.get("/reviews/{id}")
    expect review.text_at("file.researcher") == "ann" and findings_alone(rex, id) == 2
    expect review.json_at("summary") == `{"threshold":10,"findings":2}`
    expect review.json_at("findings").replace(id, "ID")
      == `[{"kind":"small_count","people":9,`
        + `"row":{"file":"ID","line":4,"areas":["C"],"age_from":85,"age_to":120,"count":9}},`
        + `{"kind":"small_difference","people":3,`
        + `"outer":{"file":"ID","line":3,"areas":["A","B"],"age_from":0,"age_to":15,"count":53},`
        + `"inner":{"file":"ID","line":2,"areas":["A"],"age_from":0,"age_to":15,"count":50}}]`
    expect rex.get("/reviews/{id}/file").body == csv_of(rows)
  })
}

test "the evidence comes a page at a time, and follows the threshold" {
  with_server(() => {
    (id, rex) = (submit(researcher("ann"), "A,0,,1 / B,0,,2 / C,0,,3"), reviewer("rex"))
    first = rex.get("/reviews/{id}?limit=2")
    expect first.int_at("findings.size") == 2 and first.int_at("summary.findings") == 3
    last = rex.get("/reviews/{id}?limit=2&from={first.int_at("next")}")
    expect last.int_at("findings.0.people") == 3 and not last.contains("next")

    _ = set_threshold(log_in("chair"), 2)
    expect rex.get("/reviews/{id}").int_at("summary.findings") == 1
  })
}

test "a file's evidence covers the released files, and not the refused ones" {
  with_server(() => {
    (ann, rex) = (researcher("ann"), reviewer("rex"))
    expect refuse(rex, submit(ann, "A,0,15,50")).status() == 204
    expect release(rex, submit(ann, "A,0,16,52")).status() == 204
    expect rex.get("/reviews/{submit(ann, "A,0,17,54")}").int_at("summary.findings") == 1
  })
}

test "a page of very wide rows ends early, and the next one goes on from there" {
  with_server(() => {
    codes = List.filled_by(10_000, i => "{i.zero_pad(60)}")
    inner = codes[..6].map(code => "{code},0,,50").join(" / ")
    (id, rex) = (submit(researcher("ann"), "{codes.join(";")},0,,53 / {inner}"), reviewer("rex"))
    first = rex.get("/reviews/{id}")
    expect first.int_at("findings.size") == 4 and first.int_at("next") == 4
    expect rex.get("/reviews/{id}?from=4").int_at("findings.size") == 2
  })
}

test "a page of remainders with many parts ends early, and splits none of them" {
  with_server(() => {
    codes = List.filled_by(5_000, i => "{i.zero_pad(4)}")
    totals = "{codes.join(";")},0,,250003 / ".repeat(6)
    id = submit(researcher("ann"), totals + codes.map(code => "{code},0,,50").join(" / "))
    rex = reviewer("rex")
    (first, rest) = (rex.get("/reviews/{id}"), rex.get("/reviews/{id}?from=4"))
    expect first.int_at("findings.size") == 4 and first.int_at("next") == 4
    expect first.int_at("findings.3.parts.size") == 5_000
    expect rest.int_at("findings.size") == 2 and not rest.contains(`"next"`)
    expect rest.int_at("findings.0.total.line") == 6
  })
}

test "nobody sees the evidence on their own file, and a researcher sees none" {
  with_server(() => {
    rex = reviewer("rex")
    id = submit(rex, "A,0,,1")
    for path in ["/reviews/{id}", "/reviews/{id}/file"] { expect rex.get(path).status() == 403 }
    expect researcher("ann").get("/reviews/{id}").status() == 403
    expect rex.get("/reviews/nothing").status() == 404
  })
}
