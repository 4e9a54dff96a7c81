// Reads the CSV files that people keep, and says where their mistakes are.
import csv
import unicode
import ./spelling { looks_blank, looks_like_ditto, name_key }

pub data Mistake { file: Text, line: Int, message: Text }

Mistake is Shown {
  fn text(self) -> Text { "{@file}:{@line}: {@message}" }
}

// The failure of a whole file. It has a mistake for each bad row, so that one run shows them all.
pub data Invalid { mistakes: List<Mistake> }

// The failure of one row, which `Sheet.read_into` turns into a Mistake.
pub data BadRow { message: Text }

// The columns' names, indexed so that a cell is found as quickly in a wide sheet as in a narrow
// one.
type Header { names: List<Text>, positions: Map<Text, Size> }
  claim every name, at in @positions { at < @names.size and @names[at] == name }

pub type Row {
  header: read Header,
  typed: [Text],
  cells: List<Text>,  // `typed`, trimmed and with every kind of space made plain
}

pub type Sheet { file: Str, pub readonly text: Str, header: Header, header_line: Int }

const list_separators = ascii_set(" ,;")

pub fn Sheet.new(file: Str, text: Str, required_columns: [Text]) -> Sheet {
  claim if succeeds { result.text == text }

  var reader = csv.reader(text, ',')
  _ = reader.next() catch e { fail Invalid { mistakes: [csv_mistake(file, e)] } }
  header = read_header(reader.row, required_columns) catch e {
    fail Invalid { mistakes: [Mistake { file, line: reader.line, message: e.message }] }
  }

  Sheet { file, text, header, header_line: reader.line }
}

pub fn Sheet.columns(self) -> [Text] { @header.names }

pub fn Sheet.bad_header(self, message: Str) -> Invalid {
  Invalid { mistakes: [Mistake { file: @file, line: @header_line, message }] }
}

fn read_header(cells: [Text], required_columns: [Text]) -> Header {
  columns = cells.map(cell => clean(cell))
  var seen = Set<Text>()
  for column in columns {
    if looks_blank(column) { fail BadRow { message: "a column has no name" } }
    if not seen.add(name_key(column)) {
      fail BadRow { message: "there are two columns named {column}" }
    }
  }

  for column in required_columns {
    if not columns.has(column) { fail BadRow { message: "there's no column named {column}" } }
  }

  for cell in cells { check_cell_not_joined(cell, "a column's name") }
  var positions = Map<Text, Size>()
  for at, column in columns { positions[column] = at }
  Header { names: columns, positions }
}

// How many rows below the header have something in them.
pub spec fn row_count(text: Str) -> Int { rows_left(csv.without_bom(text, true), true) }

spec fn rows_left(text: [u8], has_header: Bool) -> Int {
  rows = csv.table_of(text, ',')
  below = if has_header and rows.size > 0 { rows[1..] } else { rows }
  below.count(cells => is_filled(cells))
}

spec fn is_filled(cells: [List<u8>]) -> Bool {
  any cell in cells {
    any char in utf8_chars(cell) { not is_blank_char(char) }
  }
}

pub fn Sheet.each_row(self, visit: fn(Row) fails BadRow) {
  // The one loop over the rows is in `read_into`, which has to be given a list: its claim that no
  // row is lost counts that list's items.
  var unused = List<()>()
  @read_into(edit unused, visit)
}

// As `each_row`, but refuses joined rows in every column, even one that `visit` doesn't read.
pub fn Sheet.each_unjoined_row(self, visit: fn(Row) fails BadRow) {
  @each_row(row => {
    for column in @columns() { row.check_not_joined(column) }
    visit(row)
  })
}

// Adds an item for each row that isn't blank. It carries on past a bad row, and fails at the end.
pub fn Sheet.read_into<T: Owned>(self, edit found: List<T>, read_row: fn(Row) -> T fails BadRow) {
  claim if succeeds { found.size == old found.size + row_count(@text) }

  var reader = csv.reader(@text, ','), mistakes = List<Mistake>(), is_header = true
  loop {
    invariant reader.separator_byte() == ',' and not reader.is_exact()
    invariant not mistakes.is_empty()
      or found.size + rows_left(reader.remaining(), is_header) == old found.size + row_count(@text)

    spec unread = reader.remaining()
    has_row = reader.next() catch e {
      mistakes.push(csv_mistake(@file, e))
      break
    }

    if not has_row { break }
    spec cells = csv.table_of(unread, ',')[0]
    prove csv.table_of(unread, ',') == [cells] + csv.table_of(reader.remaining(), ',')
    prove cells.size == reader.row.size
      and every at in 0..cells.size { cells[at] == reader.row[at].bytes }
    prove reader.row.all(cell => cell.is_blank()) == not is_filled(cells)
    prove rows_left(unread, is_header)
      == Int(not is_header and is_filled(cells)) + rows_left(reader.remaining(), false)
    if replace(edit is_header, false) or reader.row.all(cell => cell.is_blank()) { continue }
    found.push(read_row(@row(reader.row))) catch e {
      mistakes.push(Mistake { file: @file, line: reader.line, message: e.message })
    }
  }

  if not mistakes.is_empty() { fail Invalid { mistakes } }
}

fn Sheet.row(self, cells: [Text]) -> Row {
  if cells.size != @columns().size {
    fail BadRow { message: "expected {@columns().size} cells, but found {cells.size}" }
  }

  Row { header: @header, typed: cells, cells: cells.map(cell => clean(cell)) }
}

fn csv_mistake(file: Str, error: csv.ParseError) -> Mistake {
  Mistake { file, line: error.line, message: "{error.kind.message()}" }
}

// Cells end up in reports, so none may hold a character that could disguise what's printed.
fn clean(cell: Str) -> Text {
  var cleaned = ""
  for char in unicode.trim(cell).chars {
    if char.is_space() {
      cleaned.push(' ')
    } else if char.is_unsafe_to_print() {
      fail BadRow { message: "a cell has a control character" }
    } else {
      cleaned.push_char(char)
    }
  }

  cleaned
}

// A quote that's typed in two rows, as ditto marks are, makes one cell of all that's between them,
// which would lose a row.
fn check_cell_not_joined(typed: Str, label: Str) {
  if typed.has('\n') and typed.has(',') {
    fail BadRow {
      message: "{label} has a line break and a comma, as if a stray quote had joined two rows",
    }
  }
}

fn Row.position(self, column: Str) -> Size {
  @header.positions.get(column) else panic("Sheet.new requires the column")
}

fn Row.cell(self, column: Str) -> Str { @cells[@position(column)] }

// The row has this text under the column with this name.
pub spec fn Row.says(self, column: Str, text: Str) -> Bool {
  any at, name in @header.names { name == column and at < @cells.size and @cells[at] == text }
}

// As `says`, but only the cell's padding is left out.
pub spec fn Row.says_exactly(self, column: Str, text: Str) -> Bool {
  any at, name in @header.names {
    name == column and at < @typed.size and unicode.trim(@typed[at]) == text
  }
}

fn Row.check_not_joined(self, column: Str) {
  check_cell_not_joined(@typed[@position(column)], column)
}

// The readers below are named for what they refuse. They also refuse a cell that looks like two
// joined rows, except for the `multiline` ones, whose cells may rightly have a line break and a
// comma. Use those only where what's read is then parsed or looked up, which joined rows fail.

pub fn Row.nonblank_text(self, column: Str) -> Text {
  claim if succeeds { @says(column, result) }

  @check_not_joined(column)
  @nonblank_multiline_text(column)
}

pub fn Row.nonblank_nonditto_text(self, column: Str) -> Text {
  claim if succeeds { result == @nonblank_text(column) }

  text = @nonblank_text(column)
  if looks_like_ditto(text) {
    fail BadRow { message: "{column} is a ditto mark, so write its value out" }
  }

  text
}

pub fn Row.nonblank_multiline_text(self, column: Str) -> Text {
  claim if succeeds { @says(column, result) and not result.is_empty() }

  cell = @cell(column)
  if looks_blank(cell) { fail blank(column) }
  cell
}

// A path keeps its spaces as they were typed, since another kind would name another file.
pub fn Row.nonblank_one_line_path(self, column: Str) -> Text {
  claim if succeeds { @says_exactly(column, result) }

  _ = @nonblank_multiline_text(column)
  path = unicode.trim(@typed[@position(column)])
  if path.chars.any(char => char.is_unsafe_to_print()) {
    fail BadRow { message: "{column} has a tab or a line break" }
  }

  path
}

pub fn Row.nonblank_list(self, column: Str) -> List<Text> {
  claim if succeeds { result == @multiline_list(column) and not result.is_empty() }

  @check_not_joined(column)
  names = @multiline_list(column)
  if names.is_empty() { fail blank(column) }
  names
}

pub fn Row.multiline_list(self, column: Str) -> List<Text> {
  var names = List<Text>()
  for name in @cell(column).split_in(list_separators) {
    if not name.is_empty() { names.push(name) }
  }

  names
}

// The list is empty if the sheet leaves the column out.
pub fn Row.optional_multiline_list(self, column: Str) -> List<Text> {
  if @header.positions.has(column) { @multiline_list(column) } else { [] }
}

// A list would take such a name for several.
pub fn has_list_separator(name: Str) -> Bool { name.find_in(list_separators) is not none }

fn blank(column: Str) -> BadRow { BadRow { message: "{column} is blank" } }
