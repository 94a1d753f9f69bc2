// The researcher's routes. They show nothing that the checks have found, since that would carry the
// small groups out past the board.
part privacy

import error
import json { Json }
import tasks
import server/http { Created, Reply, Request, Response }
import server/saved_state
import server/verbs { Verbs }
import ./count_table
import ./paging { Paging }
import ./roles { Researcher }
import ./state { database, File, SameAs, State, Status }
import ./upload_count
import ./wording { FileName }

const max_file_bytes = 1 << 20

pub fn add_routes(edit router: http.Router<Text>) {
  // These queue for the helper threads, which the checks may be using.
  claim never uses Request.compute
  claim never uses saved_state.Database.read

  router.read("GET /files", list)
  router.read("GET /files/:id", show)
  router.read("GET /files/:id/download", download)
  router.with(http.Options { max_body: max_file_bytes, time_limit: 60s }, group => {
    group.write("POST /files", upload)
  })
}

// Runs long work in time slices, so that it waits for no helper thread, and holds nobody up.
fn on_this_core<R: Copy + Owned>(work: concurrent fn() -> R fails error.Error) -> R {
  tasks.isolated_yielding(tasks.Limits {}, forever, work) catch tasks.StopReport(report) {
    fail error.unavailable("the work was stopped: {report.reason}")
  }
}

data FileView is Json {
  id: Text,
  name: Text,
  uploaded_at: Moment,
  status: Status,
  decided_at: Moment?,
  reason: Text?,
  same_as: SameAs?,
}

fn file_view(id: Str, file: File, same_as: SameAs?) -> FileView {
  FileView {
    id,
    name: file.name,
    uploaded_at: file.uploaded_at,
    status: file.status(),
    decided_at: file.decision?.decided_at,
    reason: file.decision?.reason,
    same_as,
  }
}

data Named is http.Query { name: FileName = "table.csv" }

fn upload(by: Researcher, request: Request, named: Named, body: http.Body) -> Response {
  text: Text =
    body.bytes.utf8() else fail error.bad_request("the file isn't UTF-8", code: "bad_table")
  _ = on_this_core(() => count_table.parse(text).size)  // This refuses a bad table.
  database.write(request, by.caller, (state, tx) => {
    added = state.add_file(edit tx, named.name, Frozen.of(text))
    upload_count.schedule(edit tx, added)
    Created(show_reply(state, by, added.file_id)).respond()
  })
}

data FileList is Json { files: List<FileView>, next: Text? }

fn list(by: Researcher, paging: Paging) -> FileList {
  state = database.state()
  on_this_core(() => {
    page = state.own_files(by, paging)
    files = page.items.map(((id, file)) => file_view(id, file, state.own_same_as(by, id)))
    FileList { files, next: page.next }
  })
}

// privacy.stet has a proof about these two replies, so keep their logic out of the handlers.
fn show(by: Researcher, id: Str) -> FileView { show_reply(database.state(), by, id) }
fn download(by: Researcher, id: Str) -> Response { download_reply(database.state(), by, id) }

fn show_reply(state: State, by: Researcher, id: Str) -> FileView {
  file_view(id, state.own_file(by, id), state.own_same_as(by, id))
}

fn download_reply(state: State, by: Researcher, id: Str) -> Response {
  text = state.text_to_take_out(by, id)
  http.user_file_download("text/csv", state.own_file(by, id).name, copy text.value.bytes)
}
