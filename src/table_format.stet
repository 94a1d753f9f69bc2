// What a table's text says. Only claims use this, and it calls none of the code that reads one.
part of count_table

// The cells of each line that isn't blank, as the csv library defines them.
spec fn lines_of(text: [u8]) -> List<List<List<u8>>> {
  csv.table_of(csv.without_bom(text, true), ',')
}

// `lines_of` may stop short of the end of a text that isn't CSV, so this has to be claimed too.
spec fn is_csv(text: [u8]) -> Bool { csv.is_table(csv.without_bom(text, true), ',', 4) }

// The text is a header, and then one line for each row, which says what that row does.
spec fn is_table_of(text: [u8], rows: [Row]) -> Bool {
  lines = lines_of(text)
  is_csv(text)
    and lines.size == rows.size + 1
    and is_header(lines[0])
    and every at, row in rows { is_line_of(lines[at + 1], row) }
}

spec fn is_header(cells: [List<u8>]) -> Bool {
  cells.size == 4
    and cells[0] == "areas"
    and cells[1] == "age_from"
    and cells[2] == "age_to"
    and cells[3] == "count"
}

spec fn is_line_of(cells: [List<u8>], row: Row) -> Bool {
  cells.size == 4
    and names_areas(cells[0], row.areas)
    and spells(cells[1], row.age_from)
    and (spells(cells[2], row.age_to) or (is_blank(cells[2]) and row.age_to == 120))
    and spells(cells[3], row.count)
}

spec fn names_areas(cell: [u8], areas: [Text]) -> Bool {
  codes = cell.parts(';')
  has_each_code = every code in codes {
    any area in areas { is_code_of(code, area) }
  }

  has_no_other = every area in areas {
    any code in codes { is_code_of(code, area) }
  }

  has_each_code and has_no_other
}

spec fn is_code_of(code: [u8], area: [u8]) -> Bool {
  bare = code.trim()
  area.size == bare.size and every i in 0..bare.size { area[i] == bare[i].upper_ascii() }
}

spec fn spells(cell: [u8], number: Int) -> Bool {
  digits = cell.trim()
  digits.size > 0
    and every byte in digits { '0' <= byte <= '9' }
    and value_of_digits(digits, 10) == number
}

spec fn is_blank(cell: [u8]) -> Bool {
  every char in utf8_chars(cell) { is_blank_char(char) }
}
