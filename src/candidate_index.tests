import ./rows { Age, Count }
import ./samples { Sample, family_of, model_remainder }

test "it finds the remainders that a model of people does, with another file or alone" (
  first: List<Sample>,
  second: List<Sample>,
  family: Axis,
) {
  (other, own) = (family_of(first, family), family_of(second, family))
  (other_index, own_index) = (CandidateIndex(other), CandidateIndex(own))
  for by in Axis.all {
    for total in own {
      expect has_small_remainder(total, by, other_index, own_index, 4)
        == (model_remainder(total, by, [(1, other), (0, own)], 4) is not none)
      expect has_small_remainder(total, by, own_index, own_index, 4)
        == (model_remainder(total, by, [(0, own)], 4) is not none)
    }
  }
}

fn row(age_from: Age, age_to: Age, count: Count) -> Row {
  Row { line: 2, areas: ["A"], age_from, age_to, count }
}

test "a remainder with another file needs a part from that file" {
  own = [row(0, 120, 503), row(0, 49, 300), row(50, 94, 200)]
  (count, is_found) = each((200, true), (0, false))
  other = [row(0, 120, 503), row(50, 94, count)]
  expect has_small_remainder(own[0], :age, CandidateIndex(other), CandidateIndex(own), 10)
    == is_found
}
