import ./samples { Sample, rows_of }

const header = "areas,age_from,age_to,count\n"

fn refusal(text: Str) -> Text {
  _ = parse(text) catch e { return e.public_message() }
  "accepted"
}

test "each row has its line, areas, ages and count" {
  expect parse("{header}E1;E2,0,15,40\n\nE3,85,,0") == [
    Row { line: 2, areas: ["E1", "E2"], age_from: 0, age_to: 15, count: 40 },
    Row { line: 4, areas: ["E3"], age_from: 85, age_to: 120, count: 0 },
  ]
}

test "a set of areas is the same however it's spelled" {
  cell = each("A;B", "B;A", "b;a", " A ; B ", "A;B;a", `"B;A"`)
  expect parse("{header}{cell},0,0,1")[0].areas == ["A", "B"]
}

test "a spreadsheet's byte-order mark and line endings are accepted" {
  expect parse("\u{feff}areas,age_from,age_to,count\r\nA,0,9,12\r\n")[0].count == 12
}

test "a table needs its header and a row" {
  text = each("", "A,0,9,12\n", "areas,age_to,age_from,count\nA,0,9,12\n")
  expect refusal(text) == "line 1: the header must be areas,age_from,age_to,count"
  expect refusal(header).ends_with("the table has no rows")
}

test "nothing that the checks wouldn't cover gets in" {
  expect refusal("areas,age_from,age_to,count,women\nA,0,9,12,3\n").starts_with("line 1: ")
  bad_row = each("A,0,9,12,3", "A,0,9", "# 3 women", `A,0,9,"12`)
  expect refusal("{header}A,0,9,12\n{bad_row}\n").starts_with("line 3: ")
}

test "a bad cell is named" {
  areas = each("", "A;", "A B", "É", "=A1", "A".repeat(65))
  expect refusal("{header}{areas},0,9,12").starts_with("line 2: areas must be")
  expect refusal("{header}A,{each("", "-1", "121")},,12").starts_with("line 2: age_from must be")
  expect refusal("{header}A,0,{each("121", "85+")},12").starts_with("line 2: age_to must be")
  expect refusal("{header}A,10,9,12") == "line 2: age_from can't be over age_to"
}

test "a count is a whole number that fits" {
  count = each("", "-3", "+3", "3.0", "1e1", "<10", "9223372036854775808")
  expect refusal("{header}A,0,9,{count}").starts_with("line 2: count must be")
}

test "a table has at most 10,000 rows" {
  expect parse(header + "A,0,9,12\n".repeat(10_000)).size == 10_000
  expect refusal(header + "A,0,9,12\n".repeat(10_001)) == "line 10002: a table may have 10000 rows"
}

test "any row reads back as it was written" (area: u8, age_from: Age, age_to: Age, count: Count) {
  if age_from > age_to { return }
  expected = Row { line: 2, areas: ["A", "B{area}"], age_from, age_to, count }
  expect parse("{header}b{area};A,{age_from},{age_to},{count}\n") == [expected]
}

test "no text makes it panic" (text: Text) { _ = refusal(header + text) }

// ## Files of many rows

type Spelling = plain | lower_case | spaced | quoted | repeated_area
data Line { sample: Sample, spelling: Spelling, is_after_blank: Bool, ends_in_cr_lf: Bool }
type Lines = List<Line> where it.size > 0

fn spell(row: Row, spelling: Spelling) -> Text {
  cells: List<Text> = [row.areas.join(";"), "{row.age_from}", "{row.age_to}", "{row.count}"]
  match spelling {
    :plain => cells.join(",")
    :lower_case => cells.join(",").lower_ascii()
    :spaced => cells.map(cell => " {cell.replace(";", " ; ")}\t").join(",")
    :quoted => cells.map(cell => "\"{cell}\"").join(",")
    :repeated_area => "{row.areas.reversed().join(";")};{cells.join(",")}"
  }
}

// Returns the text of a file, and the rows that it has.
fn file_of(lines: [Line]) -> (Text, List<Row>) {
  var text: Text = header, written = List<Row>(), number = 1
  for at, row in rows_of(lines.map(line => line.sample)) {
    line = lines[at]
    ending = if line.ends_in_cr_lf { "\r\n" } else { "\n" }
    if line.is_after_blank { text.add(ending) }
    text.add(spell(row, line.spelling) + ending)
    number += 1 + Int(line.is_after_blank)
    written.push(Row { ..row, line: number })
  }

  (text, written)
}

test "every line of a file is read, in order, however it's spelled" (lines: Lines) {
  (text, written) = file_of(lines)
  expect parse(text) == written
  expect parse(text.trim_end()) == written
}

test "a bad line is refused wherever it is" (before: Lines, after: Lines) {
  (start, written) = file_of(before)
  bad_line = each("A,0,9,12,3", "A,0,9", "# 3 women", " ", ",,,", "\rA,0,9,3", header.trim())
  text = "{start}{bad_line}\n{file_of(after).0.trim_prefix(header)}"
  expect refusal(text).starts_with("line {written[written.size - 1].line + 1}: ")
}

test "each of 10,000 different rows is read" {
  written = List.filled_by(10_000, at => {
    Row { line: at + 2, areas: ["E{at}"], age_from: at % 50, age_to: 50 + at % 71, count: at }
  })

  expect parse(header + written.map(row => spell(row, :plain)).join("\n")) == written
}
