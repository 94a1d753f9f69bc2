// Finds a total's candidates in one table, without trying every row. It relies on one fact: a
// candidate's first area is one of the total's, and by age it's the total's first.
import ./remainders {
  Axis, has_fewer_areas_for_ages, goes_before, is_candidate, is_in_order, is_shortlist,
  put_in_order,
}
import ./rows { Row, areas_are_distinct }

// Each list has positions in `rows`, in the order that candidates are gone through.
pub type CandidateIndex { pub readonly rows: [Row], by_first_area: Map<Text, List<Size>> }
  claim every area, listed in @by_first_area {
    is_in_order(listed, @rows)
      and every at in listed { at < @rows.size and @rows[at].areas[0] == area }
  }
  claim every at in 0..@rows.size { is_listed(@by_first_area, @rows[at].areas[0], at) }

spec fn is_listed(positions: Map<Text, List<Size>>, area: Text, at: Int) -> Bool {
  positions.get(area) is some(listed) and any other in listed { other == at }
}

pub fn CandidateIndex.new(rows: [Row]) -> CandidateIndex {
  claim result.rows == rows

  var order = List.filled_by(rows.size, at => Size(at)), by_first_area = Map<Text, List<Size>>()
  put_in_order(edit order, rows)
  prove every at in 0..rows.size { order.has(at) }
  for done, at in order {
    invariant every area, listed in by_first_area {
      is_in_order(listed, rows) and every i in listed { i < rows.size and rows[i].areas[0] == area }
    }

    invariant every _, listed in by_first_area {
      every i in listed {
        every later in done..order.size { goes_before(rows, i, order[later]) }
      }
    }

    invariant every i in 0..done { is_listed(by_first_area, rows[order[i]].areas[0], order[i]) }

    by_first_area.get_or_insert(rows[at].areas[0], []).push(at)
  }

  CandidateIndex { rows, by_first_area }
}

// The positions of the total's candidates, in order, with some other rows among them. Comparing
// areas is slow, so that's left for the few rows that overlap no part. It's inline so that the
// list by age isn't copied for every total.
pub inline fn CandidateIndex.shortlist(self, total: Row, by: Axis) -> List<Size> {
  claim is_shortlist(result, total, by, @rows)

  if by == :age { return @by_first_area.get(total.areas[0]) else [] }

  var found = List<Size>()
  if total.areas.size == 1 { return found }
  proof areas_are_distinct(total)
  for done, area in total.areas {
    invariant found.all_distinct(at => at)
    invariant every at in found {
      at < @rows.size and total.areas[..done].has(@rows[at].areas[0])
    }

    invariant every at in 0..@rows.size {
      if is_candidate(total, by, @rows[at]) and total.areas[..done].has(@rows[at].areas[0]) {
        found.has(at)
      }
    }

    listed = @by_first_area.get(area) else continue
    found.append(listed.filter(at => has_fewer_areas_for_ages(total, @rows[at])))
  }

  put_in_order(edit found, @rows)
  found
}
