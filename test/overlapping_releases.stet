// Rex sends the releases of large tables at once, while Bo goes on uploading.
import json { Json }
import tasks
import web
import ./helpers/server { Members, header, upload, with_new_server }

data File is Json { findings_alone: Int? }
data FileList is Json { files: List<File> }
data OwnFile is Json { status: Text }
data Refusal is Json { error: Text }

// Every age range of the area R, with 1,000 people for each year.
fn every_range() -> Text {
  var text: Text = header
  for from in 0..=120 {
    for to in from..=120 { text += "R,{from},{to},{1_000 * (to - from + 1)}\n" }
  }

  text
}

fn upload_counted(ann: web.Client, rex: web.Client, tables: [Text]) -> List<Text> {
  ids = tables.map(table => upload(ann, table))
  for _ in 0..600 {
    queue = rex.get_json<FileList>("/reviews?limit=1000").files
    if queue.all(file => file.findings_alone is not none) { return ids }
    _ = tasks.sleep(100ms)
  }

  panic("a file wasn't counted")
}

// Returns the status, and the error's code if there is one.
fn post(client: web.Client, path: Url, body: web.Body) -> Text {
  :response(reply) = client.send(path, web.Request { method: "POST", body }) else return "no reply"
  if reply.status < 400 { return "{reply.status}" }
  "{reply.status} {json.try_decode<Refusal>(reply.body.utf8_lossy())?.error else "with no code"}"
}

fn release(rex: web.Client, id: Str) -> Text { post(rex, "/reviews/{id}/release", :json("\{}")) }

// Bo uploads one row every 50 ms until he's canceled. Even once he has 100 files waiting, each
// upload takes its turn at the store.
fn slowest_upload(bo: web.Client) -> Duration {
  var slowest = 0s, sent = 0
  while not tasks.is_canceled() {
    started = Clock.monotonic()
    answer =
      tasks.uncanceled(90s, () => post(bo, "/files", :bytes("text/csv", "{header}B,0,1,30".bytes)))
    slowest = max(slowest, Clock.monotonic() - started)
    if answer != if sent < 100 { "201" } else { "409 too_many_waiting" } {
      panic("Bo got {answer}")
    }

    sent += 1
    _ = tasks.sleep(50ms)
  }

  slowest
}

// Releases the tables at once, and returns how long Bo's slowest upload took.
fn race(members: Members, tables: [Text], expected: List<Text>) -> Duration {
  Members { ann, bo, rex } = members
  ids = upload_counted(ann, rex, tables)
  (slowest, answers) =
    tasks.race(() => slowest_upload(bo), () => tasks.map(ids, id => release(rex, id)))
  if answers.sorted() != expected { panic("the releases got {answers}") }
  for at, id in ids {
    status = ann.get_json<OwnFile>("/files/{id}").status
    if status != if answers[at] == "204" { "released" } else { "waiting" } {
      panic("a file that got {answers[at]} is {status}")
    }
  }

  slowest
}

// A busy machine can hold Bo up in any one try, but a check would in all three.
fn check_race(tables: [Text], expected: List<Text>) {
  var times = List<Duration>()
  for _ in 0..3 {
    slowest = with_new_server(members => race(members, tables, expected))
    if slowest < 250ms { return }
    times.push(slowest)
  }

  panic("Bo's slowest uploads took {times}")
}

// A large file is released while small ones follow each other without a pause.
fn check_not_starved(members: Members, table: Str) {
  Members { ann, bo, rex } = members
  id = upload(ann, table)
  var sent = 0
  (_, answer) = tasks.race(
    () => while not tasks.is_canceled() {
      small = tasks.uncanceled(
        90s,
        () => release(rex, upload(bo, "{header}R,0,{sent % 120},0")),
      ) catch _ {
        "no file"
      }

      if small != "204" { panic("a small file got {small}") }
      sent += 1
    },
    () => release(rex, id),
  )

  if answer != "204" {
    panic("the large file got {answer}, among {sent} small ones")
  }
}

fn main() {
  table = every_range()
  check_race([table, table], ["204", "204"])
  check_race(["{table}X,0,15,250\n", "{table}X,0,16,253\n"], ["204", "409 reason_required"])
  check_race(List.filled(6, table), List.filled(6, Text("204")))
  with_new_server(members => check_not_starved(members, table))
}
