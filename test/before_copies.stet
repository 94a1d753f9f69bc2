// Opens before_copies/, which the version at commit 799168a wrote. Ann uploaded old.csv, Rex
// refused it, and she uploaded the same bytes as again.csv.
import json
import web
import ./helpers/api { SameAs, own_file, own_files, review, upload }
import ./helpers/server { log_in, start, stop, unpack }
import ./helpers/tables { header }

const saved = embed "before_copies/"

fn check_hint(ann: web.Client, rex: web.Client, id: Str, expected: SameAs?) {
  for file in [own_file(ann, id), review(rex, id, findings: 0).file] {
    if file.same_as != expected { panic("the hint is wrong in {json.encode(file)}") }
  }
}

fn main() {
  unpack(saved)
  server = start(none)
  (ann, rex) = (log_in("ann"), log_in("rex"))
  [again, first] = own_files(ann) else panic("she doesn't have two files")
  third = upload(ann, "{header}D,0,15,40\n")
  check_hint(ann, rex, first.id, none)
  check_hint(ann, rex, again.id, SameAs { id: first.id, name: "old.csv", status: "refused" })
  check_hint(ann, rex, third, SameAs { id: again.id, name: "again.csv", status: "waiting" })
  stop(server)
}
