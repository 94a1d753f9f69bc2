// Finds the rows of one table that reveal a small group together with a given row, without trying
// them all. It relies on one fact: the outer row of a nested pair has the inner row's first area.
import ./rows { Row, Threshold, areas_are_distinct, inner_count, is_revealing, outer_count }

// Positions in `rows`, by area.
type Positions = Map<Text, List<Size>>

pub type RowIndex { pub readonly rows: List<Row>, by_area: Positions, by_first_area: Positions }
  claim are_under(@by_area, @rows.size) and are_under(@by_first_area, @rows.size)
  claim every at in 0..@rows.size { is_listed(@by_first_area, @rows[at].areas[0], at) }
  claim every at in 0..@rows.size {
    every area in @rows[at].areas { is_listed(@by_area, area, at) }
  }
  // These two keep a search from finding a row twice.
  claim has_no_repeats(@by_area) and has_no_repeats(@by_first_area)
  claim are_first_areas(@by_first_area, @rows)

spec fn is_listed(positions: Positions, area: Text, at: Int) -> Bool {
  positions.get(area) is some(listed) and any other in listed { other == at }
}

spec fn are_under(positions: Positions, size: Int) -> Bool {
  every _, listed in positions {
    every at in listed { at < size }
  }
}

spec fn has_no_repeats(positions: Positions) -> Bool {
  every _, listed in positions { listed.all_distinct(at => at) }
}

spec fn are_first_areas(positions: Positions, rows: [Row]) -> Bool {
  every area, listed in positions {
    every at in listed { at < rows.size and rows[at].areas[0] == area }
  }
}

pub fn RowIndex.new(take rows: List<Row>) -> RowIndex {
  claim result.rows == old rows

  var by_area = Positions(), by_first_area = Positions()
  for at, row in rows {
    invariant are_under(by_area, at) and are_under(by_first_area, at)
    invariant are_first_areas(by_first_area, rows)

    list_under(edit by_area, row.areas, at)
    list_under(edit by_first_area, row.areas[..1], at)
  }

  RowIndex { rows, by_area, by_first_area }
}

fn list_under(edit positions: Positions, areas: [Text], at: Size) {
  proved require are_under(positions, at) and has_no_repeats(positions)
  proved require areas.all_distinct(area => area)
  claim are_under(positions, at + 1) and has_no_repeats(positions)
  claim every area: Text {
    every other: Int {
      is_listed(positions, area, other)
        == (is_listed(old positions, area, other) or (other == at and areas.has(area)))
    }
  }

  for done, area in areas {
    invariant are_under(positions, at + 1) and has_no_repeats(positions)
    invariant every i in done..areas.size { not is_listed(positions, areas[i], at) }

    positions.get_or_insert(area, []).push(at)
  }
}

// The positions of the rows from which `inner` can be subtracted to leave a small group.
pub fn RowIndex.outer_rows(self, inner: Row, threshold: Threshold) -> List<Size> {
  claim every at in result { at < @rows.size }
  claim every at in 0..@rows.size { result.has(at) == is_revealing(@rows[at], inner, threshold) }
  claim result.all_distinct(at => at)
  claim result.size == outer_count(@rows, inner, threshold) by {
    one_for_each(result, @rows, row => is_revealing(row, inner, threshold))
  }

  candidates = @by_area.get(inner.areas[0]) else return []
  candidates.filter(at => @rows[at].reveals_with(inner, threshold))
}

// The positions of the rows that can be subtracted from `outer` to leave a small group.
pub fn RowIndex.inner_rows(self, outer: Row, threshold: Threshold) -> List<Size> {
  claim every at in result { at < @rows.size }
  claim every at in 0..@rows.size { result.has(at) == is_revealing(outer, @rows[at], threshold) }
  claim result.all_distinct(at => at)
  claim result.size == inner_count(@rows, outer, threshold) by {
    one_for_each(result, @rows, row => is_revealing(outer, row, threshold))
  }

  proof areas_are_distinct(outer)
  var found = List<Size>()
  for done, area in outer.areas {
    invariant found.all_distinct(at => at)
    invariant every at in found {
      at < @rows.size and outer.areas[..done].has(@rows[at].areas[0])
    }

    invariant every at in found {
      at < @rows.size and is_revealing(outer, @rows[at], threshold)
    }

    invariant every at in 0..@rows.size {
      if is_revealing(outer, @rows[at], threshold) and outer.areas[..done].has(@rows[at].areas[0]) {
        found.has(at)
      }
    }

    candidates = @by_first_area.get(area) else continue
    found.append(candidates.filter(at => outer.reveals_with(@rows[at], threshold)))
  }

  found
}

// A list that has the position of each matching row once is as long as there are such rows.
proof fn one_for_each(found: [Size], rows: [Row], matches: fn(Row) -> Bool) {
  require found.all_distinct(at => at), every at in found { at < rows.size }
  require every at in 0..rows.size { found.has(at) == matches(rows[at]) }
  claim found.size == rows.count(matches)
  decreases rows.size

  if rows.size == 0 { return }
  last = rows.size - 1
  rest = if found.find_where(at => at == last) is some(i) { found.without(i) } else { found }
  one_for_each(rest, rows[..last], matches)
}
