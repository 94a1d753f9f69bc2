// What the scenes share. A scene runs the real server on a simulated network, disk and clock.
import json
import server/scenarios { Reply, TestClient, anonymous, as_user, becomes_true }
import ../main
import ../roles { Role }

pub fn with_server(scene: fn()) {
  scenarios.run(main.main, settings: ["CHAIR_NAME=chair", "CHAIR_PASSWORD=chair password"], scene)
}

// The error's code, or "" for a 204.
pub fn error_of(reply: Reply) -> Text {
  if reply.status() == 204 { "" } else { reply.text_at("error") }
}

// ## Members

// `path` is /join or /login. Ann's usual password is "ann password", and so on.
pub fn send_login(path: Str, name: Str, password: Str? = none) -> Reply {
  body = json.object().put("name", name).put("password", password else "{name} password")
  anonymous().post(path, body.finish())
}

pub fn log_in(name: Str) -> TestClient { as_user(name).with_login(send_login("/login", name)) }

pub fn change_password(client: TestClient, old_password: Str, new_password: Str) -> Reply {
  body = json.object().put("old_password", old_password).put("new_password", new_password)
  client.put("/password", body.finish())
}

pub fn set_role(client: TestClient, id: Str, role: Role) -> Reply {
  client.put("/members/{id}/role", json.object().put("role", role.name).finish())
}

// Returns a new member's client and id.
pub fn admit(name: Str, role: Role) -> (TestClient, Text) {
  joined = send_login("/join", name)
  id = joined.text_at("id")
  expect set_role(log_in("chair"), id, role).status() == 204
  (as_user(name).with_login(joined), id)
}

pub fn researcher(name: Str) -> TestClient { admit(name, :researcher).0 }
pub fn reviewer(name: Str) -> TestClient { admit(name, :reviewer).0 }

// Ann uploads files, and Rex reviews them.
pub data Desk { ann: TestClient, rex: TestClient }

pub fn with_desk(scene: fn(Desk)) {
  with_server(() => scene(Desk { ann: researcher("ann"), rex: reviewer("rex") }))
}

// The highest role whose routes let this client in, or none if its token doesn't work.
pub fn access_of(client: TestClient) -> Role? {
  match ["/threshold", "/reviews", "/members"].map(path => client.get(path).status()) {
    [401, 401, 401] => none
    [403, 403, 403] => Role.applicant
    [200, 403, 403] => Role.researcher
    [200, 200, 403] => Role.reviewer
    [200, 200, 200] => Role.chair
    else => panic("no role has that access")
  }
}

// ## The board

pub fn start_with_chair(name: Str) {
  scenarios.start(["CHAIR_NAME={name}", "CHAIR_PASSWORD={name} password"])
}

// Each member's name and role, in the order that they joined.
pub fn roster(chair: TestClient) -> Text {
  reply = chair.get("/members")
  List
    .filled_by(reply.int_at("members.size"), at => {
      "{reply.text_at("members.{at}.name")}: {reply.text_at("members.{at}.role")}"
    })
    .join(", ")
}

pub fn set_threshold(client: TestClient, threshold: Int) -> Reply {
  client.put("/threshold", json.object().put("threshold", threshold).finish())
}

// ## Uploads

// In every scene, ` / ` stands between a table's rows.
pub fn csv_of(rows: Str) -> Text { "areas,age_from,age_to,count\n{rows.replace(" / ", "\n")}\n" }

pub fn upload(client: TestClient, rows: Str, name: Str? = none) -> Reply {
  path = if name is some(given) { "/files?name={given}" } else { "/files" }
  client.post(path, csv_of(rows), :text)
}

// The id of an upload that has to have been accepted.
pub fn id_of(uploaded: Reply) -> Text {
  expect uploaded.status() == 201
  uploaded.text_at("id")
}

pub fn submit(client: TestClient, rows: Str, name: Str? = none) -> Text {
  id_of(upload(client, rows, name))
}

// ## Evidence

// Waits until the file's findings have been counted.
pub fn findings_alone(client: TestClient, id: Str) -> Int {
  expect becomes_true(15m, () => client.get("/reviews/{id}").contains("findings_alone"))
  client.get("/reviews/{id}").int_at("file.findings_alone")
}

fn place_at(reply: Reply, path: Str) -> Text {
  "{reply.text_at("{path}.file")}:{reply.int_at("{path}.line")}"
}

fn finding_at(reply: Reply, path: Str) -> Text {
  match reply.text_at("{path}.kind") {
    "small_count" => place_at(reply, "{path}.row")
    "small_difference" => "{place_at(reply, "{path}.outer")} less {place_at(reply, "{path}.inner")}"
    "small_remainder" => {
      parts = List.filled_by(
        reply.int_at("{path}.parts.size"),
        at => place_at(reply, "{path}.parts.{at}"),
      )
      "{reply.int_at("{path}.people")} by {reply.text_at("{path}.by")}: "
        + "{place_at(reply, "{path}.total")} less {parts.join(" ")} {reply.json_at("{path}.left")}"
    }
    else => panic("there's no such kind of finding")
  }
}

// A finding is written as the file and the line of each of its rows, and whom a remainder leaves.
pub data Evidence { threshold: Int, findings: List<Text> }

pub fn evidence_shown(client: TestClient, id: Str) -> Evidence {
  reply = client.get("/reviews/{id}?limit=1000")
  findings =
    List.filled_by(reply.int_at("summary.findings"), at => finding_at(reply, "findings.{at}"))
  Evidence { threshold: reply.int_at("summary.threshold"), findings: findings.sorted() }
}

// ## Decisions

pub fn refuse(client: TestClient, id: Str, reason: Str = "Too fine.") -> Reply {
  client.post("/reviews/{id}/refuse", json.object().put("reason", reason).finish())
}

pub fn release(client: TestClient, id: Str, body: Str = "\{}") -> Reply {
  client.post("/reviews/{id}/release", body)
}

// The body of a release that gives a reason for this summary.
pub fn explained_by(reason: Str, threshold: Int = 10, findings: Int = 1) -> Text {
  seen = json.object().put("threshold", threshold).put("findings", findings)
  json.object().put("reason", reason).object("seen", seen).finish()
}

// The body of a release that gives a reason for the file's evidence as it is now.
pub fn with_reason(client: TestClient, id: Str) -> Text {
  `{"reason":"Agreed by the board.","seen":` + client.get("/reviews/{id}").json_at("summary") + "}"
}

// Which file a generated step is about. There are few, so that steps often name the same one.
pub type Slot = Int where 0 <= it <= 3

pub type Fate = left_waiting | let_out | turned_down

pub fn decide(client: TestClient, id: Str, fate: Fate) -> Reply {
  match fate {
    :left_waiting => client.get("/reviews/{id}")
    :let_out => release(client, id, with_reason(client, id))
    :turned_down => refuse(client, id)
  }
}
