// Twelve wide tables with no findings are released, and then files of one row are checked.
import ./helpers/api { release, review, upload }
import ./helpers/server { Members, admit_members, start, stop }
import ./helpers/tables { header }
import ./helpers/timing { promptly }

// Each table's 5,000 totals have V and 30 codes of its own. Its other rows are all but inside them.
fn wide_table(number: Int, is_varied: Bool) -> Text {
  codes = List.filled_by(30, i => (30 * number + i).to_radix(36, 2))
  (all, most) = (codes.join(";"), codes[..29].join(";"))
  totals = List.filled_by(5_000, i => "V;{all},0,,{if is_varied { 9000 + 20 * i } else { 9000 }}\n")
  others = List.filled_by(5_000, i => {
    "{most};{if is_varied { "z{i}" } else { "zz" }},0,,{100 + 20 * (i % 50)}\n"
  })

  header + totals.join("") + others.join("")
}

fn check_twelve(is_varied: Bool, findings: Int) {
  folder = "data{findings}"
  var server = start("chair", folder)
  Members { ann, bo, rex } = admit_members()
  for number in 0..12 { release(rex, upload(ann, wide_table(number, is_varied))) }
  stop(server)
  server = start("chair", folder)

  safe = upload(bo, "{header}V,0,,5000\n")
  promptly(() => _ = review(rex, safe, findings: 0))
  promptly(() => release(rex, safe))
  flagged = upload(bo, "{header}V,0,,8995\n")
  promptly(() => _ = review(rex, flagged, findings))
  stop(server)
}

fn main() {
  check_twelve(is_varied: false, findings: 60_000)
  check_twelve(is_varied: true, findings: 12)
}
