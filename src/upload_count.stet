// Counts a new file's findings, for the reviewers' queue, once its upload has been answered. That
// covers the file alone, since its researcher could otherwise tell from the server's load what's in
// other people's releases.
import cores
import error
import tasks
import server/http
import server/jobs
import server/saved_state { Tx }
import ./state { database, State, Upload }

data Uploads {}

Uploads is jobs.Queue {
  name = "uploads"  // Jobs are saved under this name.
  Value = Upload
}

// Researchers take turns, so one's slow files don't hold up another's. A count gets as long as a
// reviewer's request does, and one that's too slow for that will be too slow again. The limit
// is a time, since a number of tries would count those that a restart cuts short.
const options = jobs.Options {
  max_concurrent: 4,
  max_concurrent_per_owner: 1,
  limits: tasks.Limits { cpu: :total(60s) },
  give_up: :after(2m),
}

// Call this in the change that adds the file.
pub inline fn schedule(edit tx: Tx, upload: Upload) { Uploads {}.add(edit tx, tx.user_id, upload) }

pub fn run_in_background(edit router: http.Router<Text>) {
  router.background(() => Uploads {}.run(database, :exact, count, save, options))
}

fn count(job: jobs.Job<Upload>) -> Size? {
  state = database.state()
  cores.compute(() => state.count_findings(job.value))
    else fail error.other("the count was stopped")
}

fn save(edit state: State, edit _tx: Tx, upload: Upload, findings: Size?) {
  if findings is some(found) { state.record_findings(upload.file_id, found) }
}
