// Generated rows, and a slow model of the spec that calls none of the program's checks.
import ./rows { Row }

type AreaBits = Int where 1 <= it <= 15
type Small = Int where 0 <= it <= 3
type People = Int where 0 <= it <= 12

// There are few areas, ages and counts, so that rows often nest and differ by little.
pub data Sample { areas: AreaBits, first_age: Small, more_ages: Small, count: People }

pub fn rows_of(samples: [Sample]) -> List<Row> {
  var table = List<Row>()
  for at, sample in samples {
    areas = [0, 1, 2, 3].filter(bit => (sample.areas >> bit) % 2 == 1).map(bit => "A{bit}")
    age_to = sample.first_age + sample.more_ages
    table.push(Row { line: at + 2, areas, age_from: sample.first_age, age_to, count: sample.count })
  }

  table
}

fn cells(row: Row) -> List<(Text, Int)> {
  var all = List<(Text, Int)>()
  for area in row.areas {
    for age in row.age_from..=row.age_to { all.push((area, age)) }
  }

  all
}

pub fn model_reveals(outer: Row, inner: Row, threshold: Int) -> Bool {
  outer_cells = cells(outer)
  cells(inner).all(cell => outer_cells.has(cell)) and 1 <= outer.count - inner.count < threshold
}
