import ./rows { Age, Count }
import ./samples { Sample, family_of, model_remainder }

test "it finds the remainders that a model of people does, with another file or alone" (
  first: List<Sample>,
  second: List<Sample>,
  family: Axis,
) {
  (other, own) = (family_of(first, family), family_of(second, family))
  (other_index, own_index) = (CandidateIndex(other), CandidateIndex(own))
  var with_other = TotalChecker(other_index, own_index), alone = TotalChecker(own_index, own_index)
  for by in Axis.all {
    for total in own {
      expect with_other.has_small_remainder(total, by, 4)
        == (model_remainder(total, by, [(1, other), (0, own)], 4) is not none)
      expect alone.has_small_remainder(total, by, 4)
        == (model_remainder(total, by, [(0, own)], 4) is not none)
    }
  }
}

fn row(age_from: Age, age_to: Age, count: Count) -> Row {
  Row { line: 2, areas: ["A", "B"], age_from, age_to, count }
}

test "a remainder with another file needs a part from that file" {
  own = [row(0, 120, 503), row(0, 49, 300), row(50, 94, 200)]
  (count, is_found) = each((200, true), (0, false))
  other = [row(0, 120, 503), row(50, 94, count)]
  (other_index, own_index) = (CandidateIndex(other), CandidateIndex(own))
  var checker = TotalChecker(other_index, own_index)
  expect checker.has_small_remainder(own[0], :age, 10) == is_found
}

test "totals for the same people are each judged by their own count, in any order" {
  parts = [row(0, 49, 300), row(50, 94, 200)]
  index = CandidateIndex(parts)
  totals = List.filled_by(3, _ => row(0, 120, each(250, 500, 503, 510)))
  var checker = TotalChecker(index, index)
  for total in totals {
    expect checker.has_small_remainder(total, :age, 10) == (total.count == 503)
    expect not checker.has_small_remainder(total, :area, 10)
  }
}
