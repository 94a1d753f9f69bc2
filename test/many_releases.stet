// A table of wards by age band is released 100 times, and then comes with one total changed.
import ./helpers/api { release, review, upload }
import ./helpers/server { Members, admit_members, start, stop }
import ./helpers/tables { header }
import ./helpers/timing { promptly }

// The 18 bands have `in_each` people, and are followed by their total.
fn by_band(areas: Str, in_each: Int, total: Int) -> Text {
  bands = List.filled_by(17, i => "{areas},{5 * i},{5 * i + 4},{in_each}\n").join("")
  "{bands}{areas},85,,{in_each}\n{areas},0,,{total}\n"
}

fn ward_table(first_total: Int) -> Text {
  wards = List.filled_by(200, i => "E05{i.zero_pad(6)}")
  rows = List.filled_by(200, i => by_band(wards[i], 50, if i == 0 { first_total } else { 900 }))
  header + rows.join("") + by_band(wards.join(";"), 10_000, 180_000)
}

fn main() {
  server = start("chair")
  Members { ann, rex, .. } = admit_members()
  safe = ward_table(900)
  for _ in 0..100 { release(rex, upload(ann, safe)) }

  id = upload(ann, ward_table(903))
  promptly(() => _ = review(rex, id, findings: 201))

  found = review(rex, id, findings: 201, limit: 1_000).findings
  counts = ["small_difference", "small_remainder"].map(kind => {
    found.count(finding => finding.kind == kind and finding.people == 3)
  })

  if counts != [100, 101] { panic("just {counts} of the findings are right") }
  stop(server)
}
