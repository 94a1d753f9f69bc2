import ./count_table
import ./remainders { Axis }
import ./samples { Sample, family_of, model_remainder, model_reveals, rows_of }

fn table_of(lines: Str) -> Table {
  Frozen.of(count_table.parse("areas,age_from,age_to,count\n{lines}"))
}

fn findings_of(own: Table, releases: [Table], threshold: Threshold) -> List<Finding> {
  var screening = Screening(own, threshold, limit: 1_000_000)
  screening.catch_up(releases)
  screening.findings.page
}

fn pair(outer: (Size, Size), inner: (Size, Size)) -> Finding {
  :small_difference(Place { table: outer.0, at: outer.1 }, Place { table: inner.0, at: inner.1 })
}

test "a file's own small counts and differences are flagged" {
  own = table_of("A,0,15,50\nA;B,0,15,53\nC,0,,9\nD,0,,0")
  expect findings_of(own, [], 10) == [:small_count(2), pair((0, 1), (0, 0))]
}

test "a release's row may be the outer or the inner one" {
  releases = [table_of("A,0,14,48"), table_of("Z,0,,99\nA,0,16,51")]
  expect findings_of(table_of("A,0,15,50"), releases, 10)
    == [pair((0, 0), (1, 0)), pair((2, 1), (0, 0))]
}

test "what earlier releases expose by themselves isn't held against a file" {
  releases = [table_of("A,0,14,48\nB,0,,2"), table_of("A,0,16,51")]
  expect findings_of(table_of("C,0,15,50"), releases, 10) == []
}

test "two counts for the same people are flagged once, unless they agree" {
  own = table_of("A,0,15,50\nA,0,15,50\nB,0,15,50\nB,0,15,51")
  expect findings_of(own, [], 10) == [pair((0, 3), (0, 2))]
}

test "the earlier checks flag no remainder, and all else as before" {
  own = table_of("A,0,49,300\nA,50,94,200\nA,0,,503\nA,0,49,301\nB,0,,2")
  var screening = Screening(own, 10, limit: 100, checks: :without_remainders)
  screening.catch_up([table_of("A,0,49,300\nA,50,94,200\nA,0,,503")])
  expect screening.findings.page == [:small_count(4), pair((0, 3), (0, 0)), pair((0, 3), (1, 0))]
}

// Tries every pair of rows and every total, where `tables[0]` is the file.
fn model_findings(tables: [Table], threshold: Int) -> List<Finding> {
  var found = List<Finding>(), placed = List<(Place, Row)>()
  for table, rows in tables {
    for at, row in rows.value { placed.push((Place { table, at }, row)) }
  }

  for (outer, outer_row) in placed {
    if outer.table == 0 and 1 <= outer_row.count < threshold { found.push(:small_count(outer.at)) }
    for (inner, inner_row) in placed {
      if (outer.table == 0 or inner.table == 0) and model_reveals(outer_row, inner_row, threshold) {
        found.push(:small_difference(outer, inner))
      }
    }

    for other in 0..tables.size {
      if outer.table != 0 and other != 0 { continue }
      var files: List<(Int, List<Row>)> = [(other, tables[other].value)]
      if other != outer.table { files.push((outer.table, tables[outer.table].value)) }
      for by in Axis.all {
        if model_remainder(outer_row, by, files, threshold) is not none {
          found.push(:small_remainder(outer, by, other))
        }
      }
    }
  }

  found
}

test "it flags what trying every pair does, and each only once" (
  own: List<Sample>,
  first: List<Sample>,
  second: List<Sample>,
) {
  tables = [Frozen.of(rows_of(own)), Frozen.of(rows_of(first)), Frozen.of(rows_of(second))]
  (found, expected) = (findings_of(tables[0], tables[1..], 5), model_findings(tables, 5))
  expect found.size == expected.size and expected.all(finding => found.has(finding))
}

test "it flags the remainders that trying every total does, and each only once" (
  samples: [List<Sample>; 3],
  family: Axis,
) {
  tables = samples.map(sample => Frozen.of(family_of(sample, family)))
  (found, expected) = (findings_of(tables[0], tables[1..], 5), model_findings(tables, 5))
  expect found.size == expected.size and Set.of(found) == Set.of(expected)
}

test "a page is part of the whole list, however the releases arrive" (
  own: List<Sample>,
  other: List<Sample>,
) {
  (table, release) = (Frozen.of(rows_of(own)), Frozen.of(rows_of(other)))
  whole = findings_of(table, [release, release], 5)
  var screening = Screening(table, 5, skip: 2, limit: 3)
  screening.catch_up([release])
  screening.catch_up([release, release])
  expect screening.findings.total == whole.size
  expect screening.findings.page == whole[min(2, whole.size)..].first_items(3)
}
