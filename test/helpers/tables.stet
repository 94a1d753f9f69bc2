// What the scripts' tables share.

pub const header = "areas,age_from,age_to,count\n"
pub const max_rows = 10_000

// All 7,381 age ranges of the area R. `people` gives the count for a range of that many years.
pub fn every_range_table(people: fn(Int) -> Int) -> Text {
  var text: Text = header
  for from in 0..=120 {
    for to in from..=120 { text += "R,{from},{to},{people(to - from + 1)}\n" }
  }

  text
}
