// The reviewer's routes.
import error
import json { Json }
import semaphore
import tasks
import server/http { Request, Response }
import server/members { Members }
import server/verbs { Verbs }
import ./evidence { FindingView }
import ./paging { PageSize, Paging }
import ./roles { Reviewer }
import ./screening { Summary }
import ./state { database, File, Review, SameAs, Status }
import ./wording { NewReason }

pub fn add_routes(edit router: http.Router<Text>) {
  router.read("GET /reviews", list)
  router.read("GET /reviews/:id/file", show_file)
  router.write("POST /reviews/:id/refuse", refuse)

  // These run the checks.
  router.with(http.Options { time_limit: 60s }, group => {
    group.read("GET /reviews/:id", show)
    group.write("POST /reviews/:id/release", release)
  })
}

data DecisionView { reviewer: Text, decided_at: Moment, reason: Text? }

data FileView is Json {
  id: Text,
  name: Text,
  researcher: Text,
  uploaded_at: Moment,
  findings_at_upload: Size?,
  findings_alone: Size?,
  status: Status,
  decision: DecisionView?,
  same_as: SameAs?,
}

fn file_view(people: Members, id: Str, file: File, same_as: SameAs?) -> FileView {
  FileView {
    id,
    name: file.name,
    researcher: name_of(people, file.owner),
    uploaded_at: file.uploaded_at,
    findings_at_upload: file.findings_at_upload,
    findings_alone: file.findings_alone,
    status: file.status(),
    decision: file.decision.map(decision => DecisionView {
      reviewer: name_of(people, decision.reviewer),
      decided_at: decision.decided_at,
      reason: decision.reason,
    }),
    same_as,
  }
}

fn name_of(people: Members, id: Str) -> Text {
  people.get(id)?.name else panic("no account is ever removed")
}

data Filter is http.Query { status: Status = :waiting }
data FileList is Json { files: List<FileView>, next: Text? }

fn list(by: Reviewer, request: Request, filter: Filter, paging: Paging) -> FileList {
  (found, next) = database.read(request, state => {
    page = state.files_to_review(by, filter.status, paging)
    (page.items.map(((id, file)) => (id, file, state.same_as_to_review(by, id))), page.next)
  })

  people = database.members()
  files = found.map(((id, file, same_as)) => file_view(people, id, file, same_as))
  FileList { files, next }
}

data FindingsPage is http.Query { from: Size = 0, limit: PageSize = 100 }

data ReviewView is Json {
  file: FileView,
  summary: Summary,
  findings: List<FindingView>,
  next: Int?,
}

fn show(by: Reviewer, request: Request, id: Str, wanted: FindingsPage) -> ReviewView {
  (review, same_as) = database.read(request, state => {
    (state.review(by, id, wanted.from, wanted.limit), state.same_as_to_review(by, id))
  })

  (findings, next) = request.compute(() => evidence.page_of(review))
  summary = review.screening.summary()
  file = file_view(database.members(), id, review.file, same_as)
  ReviewView { file, summary, findings, next }
}

fn show_file(by: Reviewer, id: Str) -> Response {
  text = database.state().text_to_review(by, id)
  http.user_file_download("text/csv", "quarantined.csv", copy text.value.bytes)
}

data Refusal is Json { reason: NewReason }

fn refuse(by: Reviewer, request: Request, id: Str, refusal: Refusal) -> Response {
  database.write(request, by.caller, (state, tx) => {
    state.refuse(tx, id, refusal.reason)
    http.empty(204)
  })
}

// An unflagged file needs neither field. `seen` is the summary that came with the evidence.
data Approval is Json { reason: NewReason?, seen: Summary? }

fn release(by: Reviewer, request: Request, id: Str, approval: Approval) -> Response {
  checked = database.read(request, state => state.review(by, id))
  wait_for_turn(request, checked, kept_up => {
    latest = check_new_releases(request, kept_up)
    database.write(request, by.caller, (state, tx) => {
      state.release(tx, latest, approval.reason, approval.seen)
      http.empty(204)
    })
  })
}

fn check_new_releases(request: Request, review: Review) -> Review {
  database.read(request, state => state.caught_up(review))
}

// ## Taking turns

// A release holds this from its last check until it's saved, so that no other comes in between.
pub locked port ReleaseTurn = semaphore.Semaphore

const keep_up_every = 100ms

// Calls `finish` once it's this release's turn. Until then, the review keeps up with the releases
// that go first, so that little is left to check while the others wait for this one.
fn wait_for_turn(
  request: Request,
  take review: Review,
  finish: fn(Review) -> Response fails error.Error,
) -> Response {
  loop {
    if try_in_turn(() => finish(review)) is some(response) { return response }
    review = check_new_releases(request, review)
  }
}

// Returns none, without calling `finish`, if the turn hasn't come within `keep_up_every`.
fn try_in_turn(finish: fn() -> Response fails error.Error) -> Response? {
  semaphore.with_permit(ReleaseTurn, keep_up_every, finish) catch tasks.CancelReason(_) {
    // This usually means only that the wait has timed out. But the request's own deadline looks the
    // same, so ask whether the request is over.
    if tasks.is_canceled() { fail error.unavailable() }
    return none
  }
}
