// Splits the file, which is CSV with a header, into rows and cells, and checks its quotes.
import csv
import unicode
import ./entry { Mistake }
import ./row { Column, Row }

fn csv_mistake(line: Int, kind: csv.ErrorKind) -> Mistake {
  Mistake { line, message: "{kind.message()}" }
}

fn column_positions(names: [Text], line: Int) -> List<Int?> {
  Column.all.map(column => {
    if names.count(name => name == column.name) > 1 { fail csv_mistake(line, :duplicate_column) }
    position = names.find(column.name)
    if position is none and column.is_required() {
      header = Column.all.filter(each => each.is_required()).map(each => each.name).join(",")
      fail Mistake { line, message: "there's no {column.name} column; the header needs {header}" }
    }

    position
  })
}

// Moves to the next row that has anything in it. A spreadsheet saves a blank line as empty cells.
fn next_filled_row(edit reader: csv.Reader) -> Bool {
  while reader.next() {
    if reader.row.any(cell => not unicode.trim(cell).is_empty()) { return true }
  }

  false
}

// This doesn't use `csv.named_reader`, which would take a blank row for the header or for a short
// row, and would refuse a repeated name among the columns that are ignored.
fn split_rows(text: Str) -> List<Row> {
  // The reader refuses spaces around a quoted cell, so `csv.repair` takes them out first. A file
  // with no quote has none of those, and is spared the time and the copy.
  leniency = csv.Leniency { trim_around_quotes: true }
  strict = if text.has('"') { csv.repair(text, ',', leniency) } else { text }
  var reader = csv.reader(strict, ','), rows = List<Row>()
  (names, header_line) = if next_filled_row(edit reader) {
    (reader.row.map(name => unicode.trim(name).lower_ascii()), reader.line)
  } else {
    ([], 1)
  }

  positions = column_positions(names, header_line)
  while next_filled_row(edit reader) {
    if reader.row.size != names.size { fail csv_mistake(reader.line, :wrong_cell_count) }
    row = Row {
      line: reader.line,
      cells: positions.map(position => {
        Text(if position is some(at) { unicode.trim(reader.row[at]) } else { "" })
      }),
    }

    if row.cells.any(cell => not cell.is_empty()) { rows.push(row) }
  }

  rows
}

// Whether each line break, LF or CR, has an even number of quotes before it, and so is in no cell.
pub spec fn are_line_breaks_unquoted(text: [u8]) -> Bool {
  every at, byte in text {
    if byte == '\n' or byte == '\r' { text[..at].count(each => each == '"') % 2 == 0 }
  }
}

// Returns where the first line break inside quotes is. A doubled quote closes and reopens them.
fn find_quoted_line_break(text: [u8]) -> Int? {
  claim if result is some(at) { 0 <= at < text.size and text[at] is '\n' | '\r' }
  claim if result is none { are_line_breaks_unquoted(text) }

  var is_quoted = false
  for at, byte in text {
    invariant is_quoted == (text[..at].count(each => each == '"') % 2 == 1)

    if byte == '"' { is_quoted = not is_quoted }
    if is_quoted and byte is '\n' | '\r' { return at }
  }

  none
}

// Two stray quotes, such as ditto marks, make valid CSV with whole rows hidden inside one cell, and
// a file can't show whether that was meant. So no cell may hold a line break. If one does, this
// fails with the file's first fault.
fn refuse_quoted_line_break(text: Str) {
  claim if succeeds { are_line_breaks_unquoted(text) }

  at = find_quoted_line_break(text) else return

  // Cut off there, the file ends inside that cell. Any other fault in it comes first.
  _ = split_rows(text[..at]) catch csv.ParseError { kind: :unclosed_quote, .. } { [] }
  line = text[..at].count("\n") + 1
  if not text[at..].has('"') { fail csv_mistake(line, :unclosed_quote) }
  message = "a quoted cell has a line break; remove the stray quote, or put the cell on one line"
  fail Mistake { line, message }
}

// Returns the rows below the header that aren't blank, or fails with the first fault in the CSV.
pub fn read_rows(text: Str) -> List<Row> {
  claim if succeeds { are_line_breaks_unquoted(text) }
  claim if succeeds { split_rows(text) returns rows and rows == result }

  {
    refuse_quoted_line_break(text)
    split_rows(text)
  } catch csv.ParseError(error) {
    fail csv_mistake(error.line, error.kind)
  }
}
