import ./count_table
import ./samples { Sample, family_of, model_left, model_parts }

// ` / ` stands between the rows.
pub fn table_of(lines: Str) -> List<Row> {
  count_table.parse("areas,age_from,age_to,count\n{lines.replace(" / ", "\n")}")
}

// These take the other rows from the first.
fn part_lines(lines: Str, by: Axis) -> List<Size> {
  rows = table_of(lines)
  remainder = remainder_of(rows[0], by, rows, rows)
  (remainder.other_parts + remainder.own_parts).map(at => rows[at].line)
}

fn left_by(lines: Str, by: Axis) -> Left {
  rows = table_of(lines)
  remainder_of(rows[0], by, rows, rows).left
}

test "by age, a candidate has the same areas, a narrower range and someone in it" {
  other = each("A;B,5,64,9", "A;B,4,20,9", "A;B,20,65,9", "A,5,20,9", "A;B;C,5,20,9", "A;B,5,20,0")
  expect part_lines("A;B,5,64,99 / {other} / b;a,5,63,1", :age) == [4]
}

test "by area, a candidate has the same range, just some of the areas and someone in it" {
  other = each("A;B;C,5,64,9", "A;D,5,64,9", "A,5,63,9", "A,4,64,9", "A,5,64,0")
  expect part_lines("A;B;C,5,64,99 / {other} / A;C,5,64,1", :area) == [4]
}

test "parts are taken from the largest down, with ties in line order, unless they overlap" {
  expect part_lines("A,0,,99 / A,0,9,5 / A,10,20,7 / A,20,30,7 / A,21,,6", :age) == [4, 6, 3]
  expect part_lines("A;B;C;D,0,,99 / D,0,,5 / A;C,0,,7 / B;C,0,,7 / B,0,,6", :area) == [4, 6, 3]
}

test "what's left is in order, in runs that are as long as possible" {
  expect left_by("A;B,0,,99 / A;B,60,119,9 / A;B,1,9,8 / A;B,10,50,7", :age)
    == Left { areas: ["A", "B"], ages: [(0, 0), (51, 59), (120, 120)] }
  expect left_by("D;C;B;A,5,9,99 / C,5,9,9 / A,5,9,8", :area)
    == Left { areas: ["B", "D"], ages: [(5, 9)] }
  expect left_by("A;B,5,9,99 / B,5,9,9 / A,5,9,8", :area) == Left { areas: [], ages: [(5, 9)] }
}

test "it takes the parts that a model of people does, and leaves the same" (
  first: List<Sample>,
  second: List<Sample>,
  by: Axis,
) {
  (other, own) = (family_of(first, by), family_of(second, by))
  for total in own {
    remainder = remainder_of(total, by, other, own)
    parts = model_parts(total, by, [(0, other), (1, own)])
    expect remainder.other_parts.map(at => (0, other[at]))
        + remainder.own_parts.map(at => (1, own[at]))
      == parts
    expect remainder.left == model_left(total, by, parts)
  }
}
