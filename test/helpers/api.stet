// The requests that the scripts send, and the parts of the replies that they read.
import json { Json }
import tasks
import web

pub data SameAs is Json { id: Text, name: Text, status: Text }

// Only a researcher's reply has `reason`, and only a reviewer's has the counts.
pub data File is Json {
  id: Text,
  name: Text,
  status: Text,
  same_as: SameAs?,
  reason: Text?,
  findings_alone: Int?,
  findings_at_upload: Int?,
}

pub data Row is Json { file: Text }
pub data Finding is Json { kind: Text, people: Int, parts: List<Row> = [] }
pub data Summary is Json { threshold: Int, findings: Int }
pub data Review is Json { file: File, summary: Summary, findings: List<Finding> }

data FileList is Json { files: List<File> }
data Approval is Json { reason: Text, seen: Summary }
data Refusal is Json { error: Text }

// Returns the status, and the error's code if there is one.
pub fn try_post(client: web.Client, path: Url, body: web.Body) -> Text {
  :response(reply) = client.send(path, web.Request { method: "POST", body }) else return "no reply"
  if reply.status < 400 { return "{reply.status}" }
  "{reply.status} {json.try_decode<Refusal>(reply.body.utf8_lossy())?.error else "with no code"}"
}

// ## Researchers

pub fn upload(owner: web.Client, text: Str) -> Text {
  reply = owner.post("/files", :bytes("text/csv", text.bytes))
  json.decode<File>(reply.body).id
}

pub fn own_file(owner: web.Client, id: Str) -> File { owner.get_json<File>("/files/{id}") }
pub fn own_files(owner: web.Client) -> List<File> { owner.get_json<FileList>("/files").files }

pub fn check_download(owner: web.Client, id: Str, text: Str) {
  if owner.get("/files/{id}/download").body != text.bytes { panic("the file has changed") }
}

// ## Reviewers

// Waits until every waiting file has been counted, and returns them. The queue's list runs no
// check.
pub fn counted_queue(rex: web.Client) -> List<File> {
  started = Clock.monotonic()
  while Clock.monotonic() - started < 60s {
    queue = rex.get_json<FileList>("/reviews?limit=1000").files
    if queue.all(file => (file.findings_alone else file.findings_at_upload) is not none) {
      return queue
    }

    _ = tasks.sleep(20ms)
  }

  panic("a file wasn't counted")
}

// The file has to have just this many findings.
pub fn review(rex: web.Client, id: Str, findings: Int, limit: Int = 100) -> Review {
  shown = rex.get_json<Review>("/reviews/{id}?limit={limit}")
  if shown.summary.findings != findings {
    panic("{shown.file.name} has {shown.summary.findings} findings, and not {findings}")
  }

  shown
}

// Gives no reason, and returns the answer as `try_post` does.
pub fn try_release(rex: web.Client, id: Str) -> Text {
  try_post(rex, "/reviews/{id}/release", :json("\{}"))
}

pub fn release(rex: web.Client, id: Str) {
  answer = try_release(rex, id)
  if answer != "204" { panic("the release got {answer}") }
}

// Reads the largest page of the evidence first, which has to have just this many findings in all.
pub fn release_with_reason(rex: web.Client, id: Str, findings: Int) {
  approval = Approval { reason: "It's a test.", seen: review(rex, id, findings, 1_000).summary }
  _ = rex.post("/reviews/{id}/release", :json(json.encode(approval)))
}
