// Says which totals leave a small group. A total's parts don't depend on its count, so their sum is
// remembered for other totals that cover the same people.
import ./candidate_index { CandidateIndex }
import ./remainders { Axis, Subtraction, is_shortlist, leaves_small_group, parts_from, parts_of }
import ./rows { Row, Threshold }

// What a search for a total's parts found.
type PartSum =
  | people(i128)
  | too_few_parts  // There aren't two, or none is from the other table.
  | nobody_left    // The search stopped, since the parts so far have the total's whole count.

spec fn is_part_sum(sum: PartSum, total: Row, by: Axis, other: [Row], own: [Row]) -> Bool {
  parts = parts_of(total, by, other, own)
  are_enough = parts.size >= 2 and parts_from(total, by, other, []).size >= 1
  match sum {
    :people(people) => are_enough and people == parts.sum(row => row.count)
    :too_few_parts => not are_enough
    :nobody_left => parts.sum(row => row.count) >= total.count
  }
}

// A total's areas and its first and last ages, and the way that it's checked.
type Cover = ([Text], Int, Int, Axis)

fn cover_of(total: Row, by: Axis) -> Cover { (total.areas, total.age_from, total.age_to, by) }

// Checks the totals of the table `own` with `other`.
pub type TotalChecker {
  pub readonly other: read CandidateIndex,
  pub readonly own: read CandidateIndex,
  sums: Map<Cover, PartSum> = Map(),
}
  claim every total: Row {
    every by: Axis {
      if @sums.get(cover_of(total, by)) is some(sum) {
        is_part_sum(sum, total, by, @other.rows, @own.rows)
      }
    }
  }

pub fn TotalChecker.new(other: CandidateIndex, own: CandidateIndex) -> TotalChecker {
  claim result.other.rows == other.rows and result.own.rows == own.rows

  TotalChecker { other, own }
}

pub fn TotalChecker.has_small_remainder(
  edit self,
  total: Row,
  by: Axis,
  threshold: Threshold,
) -> Bool {
  from total
  claim result == leaves_small_group(total, by, @other.rows, @own.rows, threshold)
  claim @other.rows == old @other.rows and @own.rows == old @own.rows

  shortlist = @other.shortlist(total, by)
  if shortlist.is_empty() { return false }

  // Comparing areas is what's slow, so a total with just one isn't worth remembering.
  sum = if total.areas.size > 1 {
    @recall_or_add_up(total, by, shortlist)
  } else {
    @add_up(total, by, shortlist)
  }

  sum is :people(people) and 0 < total.count - people < threshold
}

fn TotalChecker.recall_or_add_up(edit self, total: Row, by: Axis, shortlist: [Size]) -> PartSum {
  from total
  proved require is_shortlist(shortlist, total, by, @other.rows)
  claim is_part_sum(result, total, by, @other.rows, @own.rows)
  claim @other.rows == old @other.rows and @own.rows == old @own.rows

  cover = cover_of(total, by)
  if @sums.get(cover) is some(known) { return known }
  sum = @add_up(total, by, shortlist)

  // `nobody_left` depends on this total's count, so it may not be true of another's.
  if sum is not :nobody_left { @sums[cover] = sum }
  sum
}

// `shortlist` is the total's in `other`.
inline fn TotalChecker.add_up(self, total: Row, by: Axis, shortlist: [Size]) -> PartSum {
  proved require is_shortlist(shortlist, total, by, @other.rows)
  claim is_part_sum(result, total, by, @other.rows, @own.rows)

  var subtraction = Subtraction(total, by)
  _ = subtraction.take_parts(@other.rows, shortlist)

  // More parts could only add to the sum, so a table that adds up is spared the second search.
  if subtraction.people >= total.count { return :nobody_left }
  if subtraction.part_count == 0 { return :too_few_parts }

  _ = subtraction.take_parts(@own.rows, @own.shortlist(total, by))
  if subtraction.part_count >= 2 { :people(subtraction.people) } else { :too_few_parts }
}
