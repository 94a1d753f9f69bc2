// Opens before_remainders/, which the version at commit ffa5c85 wrote. Ann's files P, Q and R each
// have a total of 503 with parts of 300 and 200, in the area of that name. P was released with no
// reason, Q was refused and R is waiting. S1 and then S2 were released, with such a total in one
// and its parts in the other. S2 also has a small count.
import web
import ./helpers/api { Review, check_download, own_files, review, try_release, upload }
import ./helpers/server { kill, log_in, start, stop, unpack }
import ./helpers/tables { header }

const saved = embed "before_remainders/"

fn id_of(ann: web.Client, name: Str) -> Text {
  own_files(ann).first_where(file => file.name == name)?.id else panic("{name} is missing")
}

// The file must have just these kinds of finding.
fn check_kinds(rex: web.Client, id: Str, kinds: List<Text>) -> Review {
  shown = review(rex, id, findings: kinds.size)
  if shown.findings.map(finding => finding.kind) != kinds {
    panic("{shown.file.name} has the findings {shown.findings}")
  }

  shown
}

fn check_decided(ann: web.Client, rex: web.Client) {
  for name in ["P", "Q", "S1"] { _ = check_kinds(rex, id_of(ann, name), []) }
  _ = check_kinds(rex, id_of(ann, "S2"), ["small_count"])
  check_download(ann, id_of(ann, "P"), "{header}P,0,49,300\nP,50,94,200\nP,0,,503\n")
}

fn check_waiting(rex: web.Client, id: Str) {
  if check_kinds(rex, id, ["small_remainder"]).file.findings_at_upload != 0 {
    panic("R was recounted")
  }

  if try_release(rex, id) != "409 reason_required" { panic("R didn't need a reason") }
}

fn check_new_files(ann: web.Client, rex: web.Client) {
  parts = check_kinds(rex, upload(ann, "{header}P,0,,503"), ["small_remainder"]).findings[0].parts
  if parts.map(part => part.file) != [id_of(ann, "P"), id_of(ann, "P")] {
    panic("the parts aren't P's")
  }

  _ = check_kinds(rex, upload(ann, "{header}Q,0,,503"), [])
}

fn main() {
  unpack(saved)
  var server = start(none)
  (ann, rex) = (log_in("ann"), log_in("rex"))
  waiting = id_of(ann, "R")
  check_decided(ann, rex)
  check_waiting(rex, waiting)
  check_new_files(ann, rex)

  // Old and new decisions each keep their own checks, through a restart.
  _ = rex.post("/reviews/{waiting}/refuse", :json(`{"reason":"Too fine."}`))
  kill(server)
  server = start(none)
  check_decided(ann, rex)
  _ = check_kinds(rex, waiting, ["small_remainder"])
  stop(server)
}
