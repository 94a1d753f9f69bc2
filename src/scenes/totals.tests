// Totals whose parts leave a small group.
import tasks
import server/scenarios
import ./helpers {
  Desk, error_of, evidence_shown, explained_by, findings_alone, log_in, release, researcher,
  reviewer, set_threshold, submit, with_desk, with_reason, with_server,
}

with scenarios

// Leaves the file's own id out of its places, so that line 4 is `:4`.
fn Desk.findings(self, id: Str) -> List<Text> {
  evidence_shown(@rex, id).findings.map(finding => finding.replace(id, ""))
}

fn Desk.check(self, rows: Str) -> List<Text> { @findings(submit(@ann, rows)) }

fn Desk.let_out(self, rows: Str) -> Text {
  id = submit(@ann, rows)
  expect release(@rex, id).status() == 204
  id
}

fn left(areas: Str, ages: Str) -> Text {
  `{"areas":["` + areas.replace(";", `","`) + `"],"ages":[` + ages + "]}"
}

const bands = "A,0,49,300 / A,50,94,200"

// ## In one file

test "a total whose parts leave a small group is flagged, and leaves only with a reason" {
  with_desk(desk => {
    id = submit(desk.ann, "{bands} / A,0,,503")
    expect desk.findings(id) == ["3 by age: :4 less :2 :3 {left("A", "[95,120]")}"]
    expect findings_alone(desk.rex, id) == 1
    expect error_of(release(desk.rex, id)) == "reason_required"
  })
}

test "a reviewer sees a remainder with its total, its parts and whom they leave" {
  with_server(() => {
    id = submit(researcher("ann"), "A,0,49,300 / A,50,94,200 / A,0,,503")
    expect reviewer("rex").get("/reviews/{id}").json_at("findings").replace(id, "ID")
      == `[{"kind":"small_remainder","people":3,"by":"age",`
        + `"total":{"file":"ID","line":4,"areas":["A"],"age_from":0,"age_to":120,"count":503},`
        + `"parts":[{"file":"ID","line":2,"areas":["A"],"age_from":0,"age_to":49,"count":300},`
        + `{"file":"ID","line":3,"areas":["A"],"age_from":50,"age_to":94,"count":200}],`
        + `"left":{"areas":["A"],"ages":[[95,120]]}}]`
  })
}

test "a remainder is flagged from 1 to just under the threshold, even if no age is left" {
  with_desk(desk => {
    expect desk.check("{bands} / A,0,,509") == ["9 by age: :4 less :2 :3 {left("A", "[95,120]")}"]
    for total in [510, 500, 499] { expect desk.check("{bands} / A,0,,{total}") == [] }
    expect desk.check("A,0,49,300 / A,50,,200 / A,0,,502")
      == ["2 by age: :4 less :2 :3 {left("A", "")}"]
  })
}

test "a total is checked both by age and by area" {
  with_desk(desk => {
    by_area = "B1,0,15,40 / B2,0,15,60 / B3;B4,0,15,70"
    expect desk.check("B1;B2;B3,0,15,104 / {by_area} / B1;B2;B3,0,4,30 / B1;B2;B3,5,14,72") == [
      "2 by age: :2 less :7 :6 {left("B1;B2;B3", "[15,15]")}",
      "4 by area: :2 less :4 :3 {left("B3", "[0,15]")}",
    ]
  })
}

test "just one choice of parts is tried: the largest first, with no overlap and no empty row" {
  with_desk(desk => {
    young = "C,5,15,100 / C,16,64,600 / C,5,64,700"
    expect desk.check("C,0,,1006 / {young} / C,65,94,300 / C,60,89,290 / C,95,99,0")
      == ["6 by age: :2 less :5 :6 {left("C", "[0,4],[95,120]")}"]
    expect desk.check("C,0,,305 / C,0,49,200 / C,50,89,100 / C,50,94,100")
      == ["5 by age: :2 less :3 :4 {left("C", "[90,120]")}"]
    expect desk.check("C,0,,103 / C,0,49,100 / C,50,94,0") == [":2 less :3"]
    expect desk.check("C,0,,503 / C,0,49,300 / C,50,94,200 / C,0,60,350") == []
  })
}

// ## With other files

test "a total and its parts are flagged across a file and one release, but not two" {
  with_desk(desk => {
    (d, e) = (desk.let_out("D,0,,503"), desk.let_out("E,0,,503 / E,0,49,300"))
    _ = (desk.let_out("F,0,,503"), desk.let_out("F,0,49,300"))
    g = desk.let_out("G,0,49,300 / G,50,94,200")
    expect desk.check("D,0,49,300 / D,50,94,200")
      == ["3 by age: {d}:2 less :2 :3 {left("D", "[95,120]")}"]
    expect desk.check("E,50,94,200") == ["3 by age: {e}:2 less :2 {e}:3 {left("E", "[95,120]")}"]
    expect desk.check("F,50,94,200") == []
    expect desk.check("G,0,17,110 / G,18,66,290 / G,0,,503")
      == ["3 by age: :4 less {g}:2 {g}:3 {left("G", "[95,120]")}"]
  })
}

test "a waiting total can't slip past its parts" {
  with_desk(desk => {
    (parts, total) = (submit(desk.ann, "H,0,49,300 / H,50,94,200"), submit(desk.ann, "H,0,,503"))
    expect desk.findings(parts) == [] and desk.findings(total) == []
    stale = with_reason(desk.rex, total)
    expect release(desk.rex, parts).status() == 204
    expect error_of(release(desk.rex, total)) == "reason_required"
    expect error_of(release(desk.rex, total, stale)) == "evidence_changed"
    expect release(desk.rex, total, explained_by("Agreed.")).status() == 204
  })
}

test "when a total and its parts are released at once, only one file leaves" {
  with_server(() => {
    (ann, reviewers) = (researcher("ann"), [reviewer("rex"), reviewer("sue")])
    ids = [submit(ann, "A,0,49,300 / A,50,94,200"), submit(ann, "A,0,,503")]
    replies = simulate(only: [], () => tasks.map_index(2, i => release(reviewers[i], ids[i])))
    expect replies.map(reply => error_of(reply)).sorted() == ["", "reason_required"]
  })
}

test "a new threshold applies to a waiting file's remainders, and not to a decided one's" {
  with_desk(desk => {
    waiting = submit(desk.ann, "{bands} / A,0,,503")
    (parts, total) = (desk.let_out("H,0,49,300 / H,50,94,200"), submit(desk.ann, "H,0,,503"))
    expect release(desk.rex, total, explained_by("Agreed.")).status() == 204

    _ = set_threshold(log_in("chair"), 3)
    expect desk.findings(waiting) == [] and desk.findings(parts) == []
    expect desk.findings(total) == ["3 by age: :2 less {parts}:2 {parts}:3 {left("H", "[95,120]")}"]

    _ = set_threshold(log_in("chair"), 10)
    expect desk.findings(waiting) == ["3 by age: :4 less :2 :3 {left("A", "[95,120]")}"]
  })
}

test "a released remainder is held against a copy of its file, and not against other rows" {
  with_desk(desk => {
    id = submit(desk.ann, "{bands} / A,0,,503")
    expect release(desk.rex, id, with_reason(desk.rex, id)).status() == 204
    expect desk.check("Z,0,,50") == []
    expected = [":4 less :2 :3", ":4 less {id}:2 {id}:3", "{id}:4 less :2 :3"]
    expect desk.check("{bands} / A,0,,503").sorted()
      == expected.map(rows => "3 by age: {rows} {left("A", "[95,120]")}").sorted()
  })
}
