// These tests run the real server on a simulated network, disk and clock.
import server/scenarios { Reply, TestClient, anonymous, as_user }

with scenarios

fn with_server(scenario: fn()) { scenarios.run(main, scenario) }

fn sign_up(name: Str) -> TestClient {
  as_user(name).with_login(anonymous().post("/join", "name={name}&password={name}+password", :form))
}

fn csv_of(rows: Str) -> Text { "areas,age_from,age_to,count\n{rows}\n" }

fn upload(client: TestClient, rows: Str) -> Reply { client.post("/files", csv_of(rows), :text) }

// ## Uploading

test "a file is saved once for each idempotency key" {
  with_server(() => {
    ann = sign_up("ann").with_header("idempotency-key", "k")
    first = upload(ann, "A,0,15,40")
    expect first.status() == 201 and first.text_at("name") == "table.csv"
    expect upload(ann, "A,0,15,40").text_at("id") == first.text_at("id")
  })
}

test "an upload needs an account, a plain name and text" {
  with_server(() => {
    ann = sign_up("ann")
    expect upload(anonymous(), "A,0,15,40").status() == 401
    expect ann.post("/files?name=a%2Fb", csv_of("A,0,15,40"), :text).status() == 400
    expect ann.call_with_bytes("POST", "/files", [0xff]).status() == 400
  })
}
