// Finds a total's candidates in one table, without trying every row. It relies on one fact: a
// candidate's first area is one of the total's, and by age it's the total's first.
import ./remainders {
  Axis, Subtraction, has_fewer_areas_for_ages, leaves_small_group, put_in_order,
}
import ./rows { Row, Threshold }

// Each list has positions in `rows`, in the order that candidates are gone through.
pub type CandidateIndex { pub readonly rows: [Row], by_first_area: Map<Text, List<Size>> }

pub fn CandidateIndex.new(rows: [Row]) -> CandidateIndex {
  var order = List.filled_by(rows.size, at => Size(at)), by_first_area = Map<Text, List<Size>>()
  put_in_order(edit order, rows)
  for at in order { by_first_area.get_or_insert(rows[at].areas[0], []).push(at) }
  CandidateIndex { rows, by_first_area }
}

// The positions of the total's candidates, in order, with some other rows among them. Comparing
// areas is slow, so that's left for the few rows that overlap no part.
fn CandidateIndex.shortlist(self, total: Row, by: Axis) -> List<Size> {
  if by == :age { return @by_first_area.get(total.areas[0]) else [] }

  var found = List<Size>()
  if total.areas.size == 1 { return found }
  for area in total.areas {
    listed = @by_first_area.get(area) else continue
    found.append(listed.filter(at => has_fewer_areas_for_ages(total, @rows[at])))
  }

  put_in_order(edit found, @rows)
  found
}

pub fn has_small_remainder(
  total: Row,
  by: Axis,
  other: CandidateIndex,
  own: CandidateIndex,
  threshold: Threshold,
) -> Bool {
  claim result == leaves_small_group(total, by, other.rows, own.rows, threshold)

  shortlist = other.shortlist(total, by)
  if shortlist.is_empty() { return false }
  var subtraction = Subtraction(total, by)
  _ = subtraction.take_parts(other.rows, shortlist)
  if subtraction.part_count == 0 or subtraction.people >= total.count { return false }
  _ = subtraction.take_parts(own.rows, own.shortlist(total, by))
  subtraction.leaves_few(threshold)
}
