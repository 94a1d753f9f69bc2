// Draws tables whose thousands of totals are for just a few groups of people. Releasing one may add
// only about as much to the check of a one-row file as it takes to read the table.
import random
import ./helpers/api { release, review, upload }
import ./helpers/server { Members, with_new_server }
import ./helpers/tables { header }
import ./helpers/timing { best_time_of }

// Returns the table, and a row that's a part of its totals. Every count is a multiple of 20, so
// nothing is flagged. The table's other rows are candidates, or are but for one area.
fn draw(edit rng: random.Rng, number: Int, is_by_age: Bool) -> (Text, Text) {
  width = rng.between(20, 28)
  codes = List.filled_by(width, i => (30 * number + i).to_radix(36, 2))
  (groups, strangers, counts) = (rng.between(1, 8), rng.between(0, 3), rng.between(1, 5_000))
  var lines = List<Text>()
  for _ in 0..5_000 {
    (group, count) = (rng.below(groups), 9_000 + 20 * rng.below(counts))
    lines.push("{codes.join(";")},0,{if is_by_age { 120 - group } else { 120 }},{count}\n")
    if not is_by_age { lines[lines.size - 1].insert(0, "y{group};") }

    var areas = copy codes
    if rng.below(4) < strangers or strangers == 3 { areas[width - 1] = "z{rng.below(counts)}" }
    ages = if is_by_age { "{rng.between(1, 50)},{rng.between(50, 99)}" } else { "0," }
    lines.push("{areas[if is_by_age { 0 } else { 1 }..].join(";")},{ages},{20 * rng.below(50)}\n")
  }

  rng.shuffle(edit lines)
  part = if is_by_age { "{codes.join(";")},0,0,2000\n" } else { "{codes[0]},0,,2000\n" }
  (header + lines.join(""), header + part)
}

fn main() {
  seed = Random.below(1 << 32)
  var rng = random.new(seed)
  for number in 0..6 {
    (table, row) = draw(edit rng, number, is_by_age: number % 2 == 1)
    with_new_server(members => {
      Members { ann, rex, .. } = members
      id = upload(ann, row)
      reading = best_time_of(() => _ = upload(ann, table + "bad") catch _ { "" })
      release(rex, upload(ann, table))
      checking = best_time_of(() => _ = review(rex, id, findings: 0))
      if checking > reading * 10 + 500ms {
        panic("table {number} of seed {seed} is read in {reading}, and adds {checking} to a check")
      }
    })
  }
}
