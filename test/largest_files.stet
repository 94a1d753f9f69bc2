// The largest files that the limits allow, in several shapes, are each checked and released.
import web
import ./helpers/api { check_download, own_file, release_with_reason, upload }
import ./helpers/server { Members, admit_members, kill, start, stop }
import ./helpers/tables { every_range_table, header, max_rows }

const max_bytes = 1 << 20

// The most rows and bytes that a file may have. Each row is for an area of its own.
fn largest_table(count: Int) -> Text {
  lines = List.filled_by(max_rows, i => "E{i.zero_pad(8)},0,15,{count}".pad_end(103) + "\n")
  (header + lines.join("")).pad_end(max_bytes, '\n')
}

// Every row is for the same people, with one of ten counts, so 45 million pairs are flagged.
fn most_flagged_table() -> Text {
  header + List.filled_by(max_rows, i => "X,0,15,{100 + i % 10}\n").join("")
}

// One row has 150,000 areas, and 5,000 others are just inside it.
fn widest_table() -> Text {
  codes = List.filled_by(150_000, i => "W{i.to_radix(36, 4)}")
  header + "{codes.join(";")},0,15,105\n" + codes[..5_000].map(code => "{code},0,15,100\n").join("")
}

// A total of 9,000 areas comes 20 times, each with the same 9,000 parts.
fn most_parts_table() -> Text {
  codes = List.filled_by(9_000, i => "P{i.to_radix(36, 3)}")
  totals = "{codes.join(";")},0,15,450003\n".repeat(20)
  header + totals + codes.map(code => "{code},0,15,50\n").join("")
}

// A copy of the largest file is found, and one that differs in just one byte at the end isn't a
// copy.
fn check_largest_copies(ann: web.Client, largest: Str, id: Str) {
  copies = [largest[..max_bytes - 2] + "\r\n", Text(largest)].map(text => upload(ann, text))
  named = copies.map(it => own_file(ann, it).same_as?.id else "")
  if named != ["", id] { panic("the largest copies name {named}") }
}

fn main() {
  var server = start("chair")
  Members { ann, rex, .. } = admit_members()
  largest = largest_table(50)
  (first, second) = (upload(ann, largest), upload(ann, largest_table(53)))
  release_with_reason(rex, first, findings: 0)

  // The release is really on the disk, and counts against the file that was waiting.
  kill(server)
  server = start("chair")
  check_download(ann, first, largest)
  release_with_reason(rex, second, findings: max_rows)
  check_largest_copies(ann, largest, first)

  release_with_reason(rex, upload(ann, most_flagged_table()), findings: 45_000_000)
  release_with_reason(rex, upload(ann, widest_table()), findings: 5_000)
  release_with_reason(rex, upload(ann, most_parts_table()), findings: 20)

  // Each range that's over a year long has 3 people more than its two parts.
  every_range = every_range_table(years => 100 * years + 3 * (years - 1))
  release_with_reason(rex, upload(ann, every_range), findings: 7_260)
  release_with_reason(rex, upload(ann, every_range), findings: 3 * 7_260)
  stop(server)
}
