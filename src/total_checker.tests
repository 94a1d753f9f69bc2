import ./remainders { table_of }
import ./rows { Age, Count }
import ./samples { Sample, family_of, model_remainder }

test "it finds the remainders that a model of people does, with another file or alone" (
  first: List<Sample>,
  second: List<Sample>,
  family: Axis,
) {
  (other, own) = (family_of(first, family), family_of(second, family))
  (other_index, own_index) = (CandidateIndex(other), CandidateIndex(own))
  var with_other = TotalChecker(other_index, own_index), alone = TotalChecker(own_index, own_index)
  for by in Axis.all {
    for total in own {
      expect with_other.has_small_remainder(total, by, 4)
        == (model_remainder(total, by, [(1, other), (0, own)], 4) is not none)
      expect alone.has_small_remainder(total, by, 4)
        == (model_remainder(total, by, [(0, own)], 4) is not none)
    }
  }
}

// Whether the first row has a small remainder by age. It's tried with A as one area and as two,
// since only the second is remembered.
fn is_flagged(lines: Str) -> Bool {
  rows = table_of(lines.replace("A", each("A", "A;B")))
  index = CandidateIndex(rows)
  var checker = TotalChecker(index, index)
  checker.has_small_remainder(rows[0], :age, 10)
}

test "a remainder is small from 1 to just under the threshold, and takes two parts" {
  expect is_flagged("A,0,,{each(501, 509)} / A,0,49,300 / A,50,{each("94", "")},200")
  expect not is_flagged("A,0,,{each(0, 499, 500, 510)} / A,0,49,300 / A,50,94,200")
  expect not is_flagged("A,0,,503 / A,0,49,500")
}

test "the largest counts don't overflow" {
  most = Int.max_value()
  expect is_flagged("A,0,,{most} / A,0,49,{most - 4} / A,50,94,1")
  expect not is_flagged("A,0,,1 / A,0,49,{most} / A,50,94,{most}")
}

fn row(age_from: Age, age_to: Age, count: Count) -> Row {
  Row { line: 2, areas: ["A", "B"], age_from, age_to, count }
}

test "a remainder with another file needs a part from that file" {
  own = [row(0, 120, 503), row(0, 49, 300), row(50, 94, 200)]
  (count, is_found) = each((200, true), (0, false))
  other = [row(0, 120, 503), row(50, 94, count)]
  (other_index, own_index) = (CandidateIndex(other), CandidateIndex(own))
  var checker = TotalChecker(other_index, own_index)
  expect checker.has_small_remainder(own[0], :age, 10) == is_found
}

test "totals for the same people are each judged by their own count, in any order" {
  parts = [row(0, 49, 300), row(50, 94, 200)]
  index = CandidateIndex(parts)
  totals = List.filled_by(3, _ => row(0, 120, each(250, 500, 503, 510)))
  var checker = TotalChecker(index, index)
  for total in totals {
    expect checker.has_small_remainder(total, :age, 10) == (total.count == 503)
    expect not checker.has_small_remainder(total, :area, 10)
  }
}
