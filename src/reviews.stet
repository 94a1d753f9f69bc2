// The reviewer's routes.
import json { Json }
import server/http { Request, Response }
import server/members { Members }
import server/verbs { Verbs }
import ./evidence { FindingView }
import ./paging { PageSize, Paging }
import ./roles { Reviewer }
import ./screening { Summary }
import ./state { database, File, NewReason, Status }

pub fn add_routes(edit router: http.Router<Text>) {
  router.read("GET /reviews", list)
  router.read("GET /reviews/:id/file", show_file)
  router.write("POST /reviews/:id/refuse", refuse)

  // These run the checks.
  router.with(http.Options { time_limit: 60s }, group => {
    group.read("GET /reviews/:id", show)
    group.write("POST /reviews/:id/release", release)
  })
}

data DecisionView { reviewer: Text, decided_at: Moment, reason: Text? }

data FileView is Json {
  id: Text,
  name: Text,
  researcher: Text,
  uploaded_at: Moment,
  findings_at_upload: Size?,
  status: Status,
  decision: DecisionView?,
}

fn file_view(people: Members, id: Str, file: File) -> FileView {
  FileView {
    id,
    name: file.name,
    researcher: name_of(people, file.owner),
    uploaded_at: file.uploaded_at,
    findings_at_upload: file.findings_at_upload,
    status: file.status(),
    decision: file.decision.map(decision => DecisionView {
      reviewer: name_of(people, decision.reviewer),
      decided_at: decision.decided_at,
      reason: decision.reason,
    }),
  }
}

fn name_of(people: Members, id: Str) -> Text {
  people.get(id)?.name else panic("no account is ever removed")
}

data Filter is http.Query { status: Status = :waiting }
data FileList is Json { files: List<FileView>, next: Text? }

fn list(by: Reviewer, request: Request, filter: Filter, paging: Paging) -> FileList {
  page = database.read(request, state => state.files_to_review(by, filter.status, paging))
  people = database.members()
  FileList { files: page.items.map(((id, file)) => file_view(people, id, file)), next: page.next }
}

data FindingsPage is http.Query { from: Size = 0, limit: PageSize = 100 }

data ReviewView is Json {
  file: FileView,
  summary: Summary,
  findings: List<FindingView>,
  next: Int?,
}

fn show(by: Reviewer, request: Request, id: Str, wanted: FindingsPage) -> ReviewView {
  review = database.read(request, state => state.review(by, id, wanted.from, wanted.limit))
  (findings, next) = request.compute(() => evidence.page_of(review))
  summary = review.screening.summary()
  ReviewView { file: file_view(database.members(), id, review.file), summary, findings, next }
}

fn show_file(by: Reviewer, id: Str) -> Response {
  text = database.state().text_to_review(by, id)
  http.user_file_download("text/csv", "quarantined.csv", copy text.value.bytes)
}

data Refusal is Json { reason: NewReason }

fn refuse(by: Reviewer, request: Request, id: Str, refusal: Refusal) -> Response {
  database.write(request, by.caller, (state, tx) => {
    state.refuse(tx, id, refusal.reason)
    http.empty(204)
  })
}

// An unflagged file needs neither field. `seen` is the summary that came with the evidence.
data Approval is Json { reason: NewReason?, seen: Summary? }

fn release(by: Reviewer, request: Request, id: Str, approval: Approval) -> Response {
  review = database.read(request, state => state.review(by, id))
  database.write(request, by.caller, (state, tx) => {
    state.release(tx, review, approval.reason, approval.seen)
    http.empty(204)
  })
}
