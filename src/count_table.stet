// Reads a count table from CSV. The file leaves untouched, so anything that the checks wouldn't
// cover, such as an extra column, is refused and not skipped.
part table_format

import csv
import error
import ./rows { Age, Count, Row, oldest_age }

pub const max_rows = 10_000

const columns: List<Text> = ["areas", "age_from", "age_to", "count"]
const max_code_size = 64
const code_bytes = ascii_set_where(c => c is 'A'..='Z' | '0'..='9' | '-' | '_')

// Fails with 400 and the line at fault. The message is logged, so it never quotes the file.
pub fn parse(text: Str) -> List<Row> {
  // No line and no cell goes unread, so the checks cover all that leaves.
  claim if succeeds {
    is_table_of(text.bytes, result) and 1 <= result.size <= 10_000
  }

  var reader = csv.reader(text, ','), table = List<Row>()
  reader.max_cells = columns.size
  if not next_line(edit reader) or reader.row != columns {
    fail bad_table(reader.line, "the header must be areas,age_from,age_to,count")
  }

  spec lines = lines_of(text.bytes)
  while next_line(edit reader) {
    invariant not reader.is_exact() and reader.separator_byte() == ','
    invariant is_csv(text.bytes) == csv.is_table(reader.remaining(), ',', 4)
    invariant table.size < lines.size and table.size <= max_rows and is_header(lines[0])
    invariant lines[table.size + 1..] == csv.table_of(reader.remaining(), ',')
    invariant every at, row in table { is_line_of(lines[at + 1], row) }

    if table.size == max_rows {
      fail bad_table(reader.line, "a table may have {max_rows} rows")
    }

    table.push(parse_row(reader.row, reader.line))
  }

  if table.is_empty() { fail bad_table(reader.line, "the table has no rows") }
  table
}

// Claims use this one, since it has a value for every text.
pub fn try_parse(text: Str) -> List<Row>? {
  claim if result is some(rows) { is_table_of(text.bytes, rows) }

  parse(text) catch _ { return none }
}

fn next_line(edit reader: csv.Reader) -> Bool {
  reader.next() catch e { fail bad_table(e.line, e.kind.message()) }
}

fn parse_row(cells: [Text], line: Size) -> Row {
  claim if succeeds { is_line_of(cells.map(cell => cell.bytes), result) }

  [areas_cell, from_cell, to_cell, count_cell] =
    cells else fail bad_table(line, "a row must have 4 cells")
  areas = parse_areas(areas_cell) else fail bad_table(
    line,
    "areas must be codes of 1 to {max_code_size} letters, digits, - or _, with ; between them",
  )

  age_from = parse_age(from_cell) else fail bad_table(line, "age_from must be 0 to {oldest_age}")
  age_to: Age = if to_cell.is_blank() {
    oldest_age
  } else {
    parse_age(to_cell) else fail bad_table(line, "age_to must be 0 to {oldest_age}, or blank")
  }

  if age_from > age_to { fail bad_table(line, "age_from can't be over age_to") }
  count = parse_count(count_cell) else fail bad_table(line, "count must be a whole number from 0")
  Row { line, areas, age_from, age_to, count }
}

// Case, order, repeats and spaces don't matter, or a pair could be hidden by spelling it two ways.
fn parse_areas(cell: Str) -> List<Text>? {
  claim if result is some(areas) { names_areas(cell.bytes, areas) }

  var areas = cell.split(';').map(code => code.trim().upper_ascii())
  if areas.is_empty() or not areas.all(code => is_area_code(code)) { return none }
  spec codes = cell.bytes.parts(';')
  spec written = areas
  prove written.size == codes.size and every i in 0..codes.size { is_code_of(codes[i], written[i]) }
  areas.sort()
  areas.dedup()

  // Sorting and dropping repeats adds no area, and loses none.
  prove every area in areas { written.has(area) } and every area in written { areas.has(area) }
  areas
}

fn is_area_code(code: Str) -> Bool {
  1 <= code.size <= max_code_size and code.bytes.all(byte => code_bytes.has(byte))
}

fn parse_age(cell: Str) -> Age? {
  claim every age: Age { (result == age) == spells(cell.bytes, age) }

  Age.of(try cell.trim().to_u64())
}

fn parse_count(cell: Str) -> Count? {
  claim every count: Count { (result == count) == spells(cell.bytes, count) }

  Count.of(try cell.trim().to_u64())
}

fn bad_table(line: Size, problem: error.Sentence) -> error.Error {
  error.bad_request("line {line}: {problem}", code: "bad_table")
}
