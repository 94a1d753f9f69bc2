// Opens before_copies/, which the version at commit 799168a wrote. Ann uploaded old.csv, Rex
// refused it, and she uploaded the same bytes as again.csv.
import json { Json }
import web
import ./helpers/server { header, log_in, start, stop, unpack, upload }

data SameAs is Json { id: Text, name: Text, status: Text }
data File is Json { id: Text, same_as: SameAs? }
data FileList is Json { files: List<File> }
data Review is Json { file: File }

const saved = embed "before_copies/"

fn check_hint(ann: web.Client, rex: web.Client, id: Str, expected: SameAs?) {
  for file in [ann.get_json<File>("/files/{id}"), rex.get_json<Review>("/reviews/{id}").file] {
    if file.same_as != expected { panic("the hint is wrong in {json.encode(file)}") }
  }
}

fn main() {
  unpack(saved)
  server = start(none)
  (ann, rex) = (log_in("ann"), log_in("rex"))
  [again, first] = ann.get_json<FileList>("/files").files else panic("she doesn't have two files")
  third = upload(ann, "{header}D,0,15,40\n")
  check_hint(ann, rex, first.id, none)
  check_hint(ann, rex, again.id, SameAs { id: first.id, name: "old.csv", status: "refused" })
  check_hint(ann, rex, third, SameAs { id: again.id, name: "again.csv", status: "waiting" })
  stop(server)
}
