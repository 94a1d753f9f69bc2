fn row(areas: Str, age_from: Age, age_to: Age, count: Count) -> Row {
  Row { line: 2, areas: areas.split(';').map(area => Text(area)), age_from, age_to, count }
}

test "a count is small from 1 to just under the threshold" {
  expect [0, 1, 9, 10].map(count => row("A", 0, 9, count).is_small(10))
    == [false, true, true, false]
}

test "a difference is small from 1 to just under the threshold" {
  inner = row("A", 0, 15, 50)
  expect row("A", 0, 16, each(51, 59)).reveals_with(inner, 10)
  expect not row("A", 0, 16, each(0, 47, 50, 60, Int.max_value())).reveals_with(inner, 10)
}

test "a row may be nested by its areas, its ages, both or neither" {
  outer = row("A;C;E", 16, 64, 53)
  expect outer.reveals_with(
    row(each("A", "C;E", "A;E", "A;C;E"), each(16, 17), each(63, 64), 50),
    10,
  )
}

test "rows that only overlap aren't nested" {
  outer = row("B;D", 16, 64, 53)
  expect not outer.reveals_with(row(each("A;B", "B;C", "D;E", "B;C;D", "BB"), 16, 64, 50), 10)
  expect not outer.reveals_with(row("B", 15, 64, 50), 10)
  expect not outer.reveals_with(row("B", 16, 65, 50), 10)
}
