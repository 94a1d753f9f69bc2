import ./samples { Sample, model_reveals, rows_of }

test "it finds what trying every row finds, and each row once" (
  table: List<Sample>,
  other: Sample,
) {
  (index, row) = (RowIndex(rows_of(table)), rows_of([other])[0])
  var outer = List<Size>(), inner = List<Size>()
  for at, own in index.rows {
    if model_reveals(own, row, 5) { outer.push(at) }
    if model_reveals(row, own, 5) { inner.push(at) }
  }

  expect index.outer_rows(row, 5).sorted() == outer
  expect index.inner_rows(row, 5).sorted() == inner
}
