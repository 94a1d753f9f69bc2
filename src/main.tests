// These tests run the real server on a simulated network, disk and clock.
import json
import server/scenarios { Reply, TestClient, anonymous, as_user }

with scenarios

fn with_server(scenario: fn()) {
  scenarios.run(main, settings: ["CHAIR_NAME=chair", "CHAIR_PASSWORD=chair password"], scenario)
}

fn send_login(path: Str, name: Str) -> Reply {
  anonymous().post(path, "name={name}&password={name}+password", :form)
}

fn log_in(name: Str) -> TestClient { as_user(name).with_login(send_login("/login", name)) }

fn set_role(client: TestClient, id: Str, role: Role) -> Reply {
  client.put("/members/{id}/role", json.object().put("role", role.name).finish())
}

// Returns a new member's client and id.
fn admit(name: Str, role: Role) -> (TestClient, Text) {
  joined = send_login("/join", name)
  id = joined.text_at("id")
  expect set_role(log_in("chair"), id, role).status() == 204
  (as_user(name).with_login(joined), id)
}

fn researcher(name: Str) -> TestClient { admit(name, :researcher).0 }
fn reviewer(name: Str) -> TestClient { admit(name, :reviewer).0 }

fn csv_of(rows: Str) -> Text { "areas,age_from,age_to,count\n{rows}\n" }

fn upload(client: TestClient, rows: Str) -> Reply { client.post("/files", csv_of(rows), :text) }

// ## Roles

test "a member can upload only while the chair has them admitted" {
  with_server(() => {
    ((ann, id), chair) = (admit("ann", :applicant), log_in("chair"))
    expect upload(ann, "A,0,15,40").status() == 403
    expect set_role(chair, id, :researcher).status() == 204
    expect chair.get("/members").text_at("members.1.role") == "researcher"
    expect upload(ann, "A,0,15,40").status() == 201
    expect set_role(chair, id, :applicant).status() == 204
    expect upload(ann, "A,0,15,40").status() == 403
  })
}

test "only the chair sees members and gives roles, and can't add a chair" {
  with_server(() => {
    ((rex, _), (_, id)) = (admit("rex", :reviewer), admit("ann", :researcher))
    expect rex.get("/members").status() == 403
    expect set_role(rex, id, :reviewer).status() == 403
    expect set_role(log_in("chair"), id, :chair).status() == 403
    expect set_role(log_in("chair"), "nobody", :reviewer).status() == 404
  })
}

fn set_threshold(client: TestClient, threshold: Int) -> Reply {
  client.put("/threshold", json.object().put("threshold", threshold).finish())
}

test "the threshold is 10 until the chair changes it, and can't be turned off" {
  with_server(() => {
    (ann, rex, chair) = (researcher("ann"), reviewer("rex"), log_in("chair"))
    expect set_threshold(rex, 5).status() == 403
    expect set_threshold(chair, 1).status() == 400
    expect ann.get("/threshold").int_at("threshold") == 10
    expect set_threshold(chair, 5).status() == 200
    expect ann.get("/threshold").int_at("threshold") == 5
  })
}

// ## Uploading

test "a file is saved once for each idempotency key" {
  with_server(() => {
    ann = researcher("ann").with_header("idempotency-key", "k")
    first = upload(ann, "A,0,15,40")
    expect first.status() == 201 and first.text_at("name") == "table.csv"
    expect upload(ann, "A,0,15,40").text_at("id") == first.text_at("id")
  })
}

test "an upload needs an account, a plain name and text" {
  with_server(() => {
    ann = researcher("ann")
    expect upload(anonymous(), "A,0,15,40").status() == 401
    expect ann.post("/files?name=a%2Fb", csv_of("A,0,15,40"), :text).status() == 400
    expect ann.call_with_bytes("POST", "/files", [0xff]).status() == 400
  })
}

test "a file that isn't a count table is refused, with the line at fault" {
  with_server(() => {
    refused = upload(researcher("ann"), "A,0,15,40\nA,16,,few")
    expect refused.status() == 400 and refused.text_at("error") == "bad_table"
    expect refused.text_at("message") == "line 3: count must be a whole number from 0"
  })
}
