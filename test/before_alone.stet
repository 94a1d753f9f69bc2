// Opens before_alone/, which the version at commit 085b12b wrote. Bo's S,0,15,5 was released, and
// Ann's S,0,16,12 was counted as having one finding. The server was killed before it had counted
// her S,0,17,13.
import json { Json }
import tasks
import web
import ./helpers/server { log_in, start, stop, unpack }

data File is Json { findings_at_upload: Int? = none, findings_alone: Int? = none }
data FileList is Json { files: List<File> }

const saved = embed "before_alone/"

fn counted_files(rex: web.Client) -> List<File> {
  for _ in 0..600 {
    files = rex.get_json<FileList>("/reviews").files
    if not files.has(File {}) { return files }
    _ = tasks.sleep(100ms)
  }

  panic("a file wasn't counted")
}

fn main() {
  unpack(saved)
  server = start(none)
  files = counted_files(log_in("rex"))
  if files != [File { findings_at_upload: 1 }, File { findings_alone: 0 }] {
    panic("the counts are {files}")
  }

  stop(server)
}
