// Opens before_alone/, which the version at commit 085b12b wrote. Bo's S,0,15,5 was released, and
// Ann's S,0,16,12 was counted as having one finding. The server was killed before it had counted
// her S,0,17,13.
import json
import ./helpers/api { counted_queue }
import ./helpers/server { log_in, start, stop, unpack }

const saved = embed "before_alone/"

fn main() {
  unpack(saved)
  server = start(none)
  files = counted_queue(log_in("rex"))
  counts = files.map(file => (file.findings_at_upload, file.findings_alone))
  if counts != [(some(1), none), (none, some(0))] { panic("the files are {json.encode(files)}") }
  stop(server)
}
