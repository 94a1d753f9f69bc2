// Rex sends the releases of large tables at once, while Bo goes on uploading.
import tasks
import web
import ./helpers/api { counted_queue, own_file, try_post, try_release, upload }
import ./helpers/server { Members, with_new_server }
import ./helpers/tables { every_range_table, header }

// Bo uploads one row every 50 ms until he's canceled. Even once he has 100 files waiting, each
// upload takes its turn at the store.
fn slowest_upload(bo: web.Client) -> Duration {
  var slowest = 0s, sent = 0
  while not tasks.is_canceled() {
    started = Clock.monotonic()
    answer = tasks.uncanceled(
      90s,
      () => try_post(bo, "/files", :bytes("text/csv", "{header}B,0,1,30".bytes)),
    )
    slowest = max(slowest, Clock.monotonic() - started)
    if answer != if sent < 100 { "201" } else { "409 too_many_waiting" } {
      panic("Bo got {answer}")
    }

    sent += 1
    _ = tasks.sleep(50ms)
  }

  slowest
}

// Releases the tables at once, and returns how long Bo's slowest upload took.
fn race(members: Members, tables: [Text], expected: List<Text>) -> Duration {
  Members { ann, bo, rex } = members
  ids = tables.map(table => upload(ann, table))
  if counted_queue(rex).any(file => file.findings_alone is none) { panic("a count is missing") }
  (slowest, answers) =
    tasks.race(() => slowest_upload(bo), () => tasks.map(ids, id => try_release(rex, id)))
  if answers.sorted() != expected { panic("the releases got {answers}") }
  for at, id in ids {
    status = own_file(ann, id).status
    if status != if answers[at] == "204" { "released" } else { "waiting" } {
      panic("a file that got {answers[at]} is {status}")
    }
  }

  slowest
}

// A busy machine can hold Bo up in any one try, but a check would in all three.
fn check_race(tables: [Text], expected: List<Text>) {
  var times = List<Duration>()
  for _ in 0..3 {
    slowest = with_new_server(members => race(members, tables, expected))
    if slowest < 250ms { return }
    times.push(slowest)
  }

  panic("Bo's slowest uploads took {times}")
}

// A large file is released while small ones follow each other without a pause.
fn check_not_starved(members: Members, table: Str) {
  Members { ann, bo, rex } = members
  id = upload(ann, table)
  var sent = 0
  (_, answer) = tasks.race(
    () => while not tasks.is_canceled() {
      small = tasks.uncanceled(
        90s,
        () => try_release(rex, upload(bo, "{header}R,0,{sent % 120},0")),
      ) catch _ {
        "no file"
      }

      if small != "204" { panic("a small file got {small}") }
      sent += 1
    },
    () => try_release(rex, id),
  )

  if answer != "204" {
    panic("the large file got {answer}, among {sent} small ones")
  }
}

fn main() {
  table = every_range_table(years => 1_000 * years)
  check_race([table, table], ["204", "204"])
  check_race(["{table}X,0,15,250\n", "{table}X,0,16,253\n"], ["204", "409 reason_required"])
  check_race(List.filled(6, table), List.filled(6, Text("204")))
  with_new_server(members => check_not_starved(members, table))
}
