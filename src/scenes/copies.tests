// A file's `same_as`, which hints that it has been sent before.
import json
import tasks
import server/scenarios { Reply, TestClient, kill, power_loss, start }
import ../roles { Role }
import ./helpers {
  Desk, Fate, Slot, admit, csv_of, decide, error_of, evidence_shown, id_of, refuse, release,
  researcher, reviewer, submit, upload, with_desk, with_reason, with_server,
}

with scenarios

fn hint(id: Str, name: Str, status: Str) -> Text {
  json.object().put("id", id).put("name", name).put("status", status).finish()
}

// A file's `same_as`, or "" if that's left out.
fn hint_in(file: Str) -> Text {
  if file.contains(`"same_as"`) { json.parse(file).at("same_as").json() } else { "" }
}

fn hint_in_list(list: Reply, id: Str) -> Text {
  for at in 0..list.int_at("files.size") {
    if list.text_at("files.{at}.id") == id { return hint_in(list.json_at("files.{at}")) }
  }

  panic("the file isn't listed")
}

// What the file's owner is told, which has to be the same in their list.
fn own_hint(owner: TestClient, id: Str) -> Text {
  shown = hint_in(owner.get("/files/{id}").body)
  expect hint_in_list(owner.get("/files"), id) == shown
  shown
}

// What a reviewer is told, which has to be the same in their list.
fn board_hint(rex: TestClient, id: Str) -> Text {
  review = rex.get("/reviews/{id}")
  shown = hint_in(review.json_at("file"))
  expect hint_in_list(rex.get("/reviews?status={review.text_at("file.status")}"), id) == shown
  shown
}

// While Ann is the only researcher, she and Rex are told the same.
fn Desk.hint(self, id: Str) -> Text {
  shown = own_hint(@ann, id)
  expect board_hint(@rex, id) == shown
  shown
}

// The upload has to have this hint on every route. Returns its id.
fn Desk.check_hint(self, uploaded: Reply, expected: Str) -> Text {
  id = id_of(uploaded)
  expect hint_in(uploaded.body) == expected and @hint(id) == expected
  id
}

fn Desk.all_hints(self) -> List<Text> {
  list = @ann.get("/files")
  List.filled_by(list.int_at("files.size"), at => @hint(list.text_at("files.{at}.id")))
}

fn Desk.check_hints_outlast_a_kill(self, files: Int) {
  hints = @all_hints()
  kill()
  start([])
  expect hints.size == files and @all_hints() == hints
}

test "a copy names the latest upload before it with the same bytes, and that file's status now" {
  with_desk(desk => {
    rows = "A,0,15,250"
    one = desk.check_hint(upload(desk.ann, rows, "one.csv"), "")
    two = desk.check_hint(upload(desk.ann, rows, "two.csv"), hint(one, "one.csv", "waiting"))
    expect two != one and desk.hint(one) == ""

    expect refuse(desk.rex, one).status() == 204
    expect desk.ann.get("/files/{two}").text_at("status") == "waiting"
    expect desk.hint(two) == hint(one, "one.csv", "refused")
    expect evidence_shown(desk.rex, two).findings == []
    expect release(desk.rex, two).status() == 204
    expect desk.hint(two) == hint(one, "one.csv", "refused")

    three = desk.check_hint(upload(desk.ann, rows, "three.csv"), hint(two, "two.csv", "released"))
    expect desk.ann.get("/files/{three}").text_at("status") == "waiting"
    download = desk.ann.get("/files/{three}/download")
    expect download.status() == 409 and download.text_at("error") == "not_released"
    desk.check_hints_outlast_a_kill(files: 3)
  })
}

test "a file that differs in any byte isn't a copy" {
  with_desk(desk => {
    first = csv_of("A,0,15,250")
    _ = submit(desk.ann, "A,0,15,250", "one.csv")
    near: List<Text> = [
      csv_of("a,0,15,250"),
      first.replace("\n", "\r\n"),
      first.trim_suffix("\n"),
      csv_of("A,0,15,260"),
    ]
    for text in near {
      _ = desk.check_hint(desk.ann.post("/files?name=one.csv", text, :text), "")
    }

    desk.check_hints_outlast_a_kill(files: 5)
  })
}

test "a copy of a flagged file that was released needs a reason of its own" {
  with_desk(desk => {
    first = desk.check_hint(upload(desk.ann, "B,0,15,3", "b.csv"), "")
    expect release(desk.rex, first, with_reason(desk.rex, first)).status() == 204
    again = desk.check_hint(upload(desk.ann, "B,0,15,3", "b.csv"), hint(first, "b.csv", "released"))
    expect desk.rex.get("/reviews/{again}").json_at("summary") == `{"threshold":10,"findings":1}`
    refused = release(desk.rex, again)
    expect refused.status() == 409 and refused.text_at("error") == "reason_required"
    desk.check_hints_outlast_a_kill(files: 2)
  })
}

test "a repeated upload gets its first reply, though its file and its copy have been decided since" {
  with_desk(desk => {
    (rows, with_key) = ("A,0,15,40", desk.ann.with_header("idempotency-key", "k"))
    (first, uploaded) = (submit(desk.ann, rows), upload(with_key, rows))
    second = id_of(uploaded)
    for id in [first, second] { expect refuse(desk.rex, id).status() == 204 }

    repeated = upload(with_key, rows)
    expect repeated.status() == 201 and repeated.body == uploaded.body
    expect repeated.text_at("status") == "waiting"
    expect hint_in(repeated.body) == hint(first, "table.csv", "waiting")
    for id in [first, second] {
      expect desk.ann.get("/files/{id}").text_at("status") == "refused"
    }

    expect desk.hint(second) == hint(first, "table.csv", "refused")
    expect desk.ann.get("/files").int_at("files.size") == 2
  })
}

// Each upload has to name the one that was saved just before it.
fn check_chain(desk: Desk, replies: [Reply]) {
  var expected = ""
  for reply in replies.sorted_by(it => it.text_at("id")) {
    expected = hint(desk.check_hint(reply, expected), "c.csv", "waiting")
  }
}

test "ten copies that are sent at once form one chain" {
  set_time_limit(120s)
  with_desk(desk => {
    rows = "C,0,15,40"
    at_once = simulate(only: [], () => tasks.map_index(10, _ => upload(desk.ann, rows, "c.csv")))
    check_chain(desk, at_once)
    desk.check_hints_outlast_a_kill(files: 10)
  })
}

// The scene above is too long to be run in many orders.
test "copies that are sent at once form one chain" {
  with_desk(desk => {
    rows = "C,0,15,40"
    at_once = simulate(only: [], () => tasks.map_index(3, _ => upload(desk.ann, rows, "c.csv")))
    check_chain(desk, at_once)
  })
}

test "a reviewer is told of the latest copy, whoever sent it" {
  with_server(() => {
    (ann, bo, rex) = (researcher("ann"), researcher("bo"), reviewer("rex"))
    ids = [ann, bo, rex, ann].map(client => submit(client, "A,0,15,40", "t.csv"))
    expect refuse(rex, ids[0]).status() == 204
    expect board_hint(rex, ids[0]) == ""
    expect board_hint(rex, ids[1]) == hint(ids[0], "t.csv", "refused")
    expect board_hint(rex, ids[3]) == hint(ids[2], "t.csv", "waiting")
  })
}

test "a researcher is told of their own latest copy, and never of someone else's" {
  with_server(() => {
    (ann, bo) = (researcher("ann"), admit("bo", each(Role.researcher, Role.reviewer)).0)
    rows = "A,0,15,3"
    first = submit(ann, rows, "first.csv")
    guess = upload(bo, rows, "guess.csv")
    expect hint_in(guess.body) == "" and own_hint(bo, id_of(guess)) == ""

    again = upload(ann, rows, "again.csv")
    expect hint_in(again.body) == hint(first, "first.csv", "waiting")
    expect refuse(reviewer("rex"), first).status() == 204
    expect own_hint(ann, id_of(again)) == hint(first, "first.csv", "refused")
    expect own_hint(ann, first) == ""
  })
}

// ## Against a model

type Sender = Int where 0 <= it <= 1
type CopyStep = send(Sender, is_flagged: Bool) | judge(Slot, Fate) | restart
type CopySteps = List<CopyStep> where it.size <= 10

data Sent { id: Text, name: Text, sender: Sender, is_flagged: Bool, status: Text = "waiting" }

// There are just two texts, so `is_flagged` says which one a file has.
fn model_hint(earlier: [Sent], is_flagged: Bool) -> Text {
  latest = earlier.last_where(file => file.is_flagged == is_flagged) else return ""
  hint(latest.id, latest.name, latest.status)
}

fn Sent.judge(edit self, rex: TestClient, fate: Fate) {
  if @status != "waiting" or fate == :left_waiting { return }
  if @is_flagged { expect error_of(release(rex, @id)) == "reason_required" }
  expect decide(rex, @id, fate).status() == 204
  @status = if fate == :let_out { "released" } else { "refused" }
}

test "the hints agree with a model that looks at every earlier upload" (steps: CopySteps) {
  set_time_limit(120s)
  with_server(() => {
    (senders, rex) = ([researcher("ann"), researcher("bo")], reviewer("rex"))
    var files = List<Sent>()
    for step in steps {
      match step {
        :send(sender, is_flagged) => {
          (name, rows) = ("{files.size}.csv", if is_flagged { "A,0,,3" } else { "B,0,,30" })
          reply = upload(senders[sender], rows, name)
          own = files.filter(file => file.sender == sender)
          expect hint_in(reply.body) == model_hint(own, is_flagged)
          files.push(Sent { id: id_of(reply), name, sender, is_flagged })
        }
        :judge(slot, fate) => if slot < files.size { files[slot].judge(rex, fate) }
        :restart => {
          power_loss()
          start([])
        }
      }

      for at, file in files {
        (owner, own) = (senders[file.sender], files[..at].filter(it => it.sender == file.sender))
        expect owner.get("/files/{file.id}").text_at("status") == file.status
        expect own_hint(owner, file.id) == model_hint(own, file.is_flagged)
        expect board_hint(rex, file.id) == model_hint(files[..at], file.is_flagged)
      }
    }
  })
}
