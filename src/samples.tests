// Generated rows, and a slow model of the spec that calls none of the program's checks.
import ./remainders { Axis, Left }
import ./rows { Row }

type AreaBits = Int where 1 <= it <= 15
type Small = Int where 0 <= it <= 3
type People = Int where 0 <= it <= 12

// There are few areas, ages and counts, so that rows often nest and differ by little.
pub data Sample { areas: AreaBits, first_age: Small, more_ages: Small, count: People }

pub fn rows_of(samples: [Sample]) -> List<Row> {
  var table = List<Row>()
  for at, sample in samples {
    areas = [0, 1, 2, 3].filter(bit => (sample.areas >> bit) % 2 == 1).map(bit => "A{bit}")
    age_to = sample.first_age + sample.more_ages
    table.push(Row { line: at + 2, areas, age_from: sample.first_age, age_to, count: sample.count })
  }

  table
}

fn cells(row: Row) -> List<(Text, Int)> {
  var all = List<(Text, Int)>()
  for area in row.areas {
    for age in row.age_from..=row.age_to { all.push((area, age)) }
  }

  all
}

pub fn model_reveals(outer: Row, inner: Row, threshold: Int) -> Bool {
  outer_cells = cells(outer)
  cells(inner).all(cell => outer_cells.has(cell)) and 1 <= outer.count - inner.count < threshold
}

// Rows that mostly differ in just their ages or just their areas, with counts that nearly add up,
// so that many of them are totals.
pub fn family_of(samples: [Sample], by: Axis) -> List<Row> {
  var table = rows_of(samples)
  for at, row in copy table {
    is_odd_one = row.count == 12
    alike = match by {
      _ if is_odd_one => row
      :age => Row { ..row, areas: ["A0", "A1"], age_from: row.age_from / 2 * 2 }
      :area => Row { ..row, age_from: 0, age_to: 1 }
    }

    table[at] = Row { ..alike, count: cells(alike).size - 1 + row.count % 4 }
  }

  table
}

// A row, and the number of its file.
pub type Filed = (Int, Row)

fn model_is_candidate(total: Row, by: Axis, row: Row) -> Bool {
  (all, some_of) = (cells(total), cells(row))
  is_alike = match by {
    :age => row.areas == total.areas
    :area => (row.age_from, row.age_to) == (total.age_from, total.age_to)
  }

  row.count != 0 and is_alike and some_of.size < all.size and some_of.all(cell => all.has(cell))
}

// Goes through the candidates of each of `files` in turn.
pub fn model_parts(total: Row, by: Axis, files: [(Int, List<Row>)]) -> List<Filed> {
  var parts = List<Filed>(), covered = List<(Text, Int)>()
  for (file, rows) in files {
    var waiting = rows.filter(row => model_is_candidate(total, by, row))
    while waiting.find_min_by(row => (-row.count, row.line)) is some(at) {
      row = waiting.remove(at)
      if cells(row).any(cell => covered.has(cell)) { continue }
      covered += cells(row)
      parts.push((file, row))
    }
  }

  parts
}

// The parts, if they leave a small group and at least one is from the first of `files`.
pub fn model_remainder(
  total: Row,
  by: Axis,
  files: [(Int, List<Row>)],
  threshold: Int,
) -> List<Filed>? {
  parts = model_parts(total, by, files)
  people = total.count - parts.sum(part => part.1.count)
  is_found = parts.size >= 2 and 1 <= people < threshold and parts.any(part => part.0 == files[0].0)
  if is_found { parts } else { none }
}

pub fn model_left(total: Row, by: Axis, parts: [Filed]) -> Left {
  covered = parts.flat_map(part => cells(part.1))
  left = cells(total).filter(cell => not covered.has(cell))
  is_left = List.filled_by(122, age => left.any(cell => cell.1 == age))
  var starts = List<Int>(), ends = List<Int>()
  for age in 0..=120 {
    if is_left[age] and (age == 0 or not is_left[age - 1]) { starts.push(age) }
    if is_left[age] and not is_left[age + 1] { ends.push(age) }
  }

  match by {
    :age => Left {
      areas: total.areas,
      ages: List.filled_by(starts.size, i => (starts[i], ends[i])),
    }
    :area => Left {
      areas: total.areas.filter(area => left.any(cell => cell.0 == area)),
      ages: [(total.age_from, total.age_to)],
    }
  }
}
