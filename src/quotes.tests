// Tries quotes, both stray and proper, on generated files that have a column of notes.
import sim
import ./entry { Mistake }
import ./register

const width = 7

type Position = Int where 0 <= it < width

// How a quote or a line break is typed in a cell.
type Slip = ditto | before | after_space | after | two_lines | two_lines_unclosed

type Ending = usual | blank_line | cr_alone

// One row of the file. Its slip is in the file's usual column for them, unless it has its own, and
// its note can have another.
data Line {
  is_revision: Bool,
  slip: Slip?,
  own_column: Position?,
  note_slip: Slip?,
  ending: Ending,
}

type Lines = List<Line> where it.size <= 6

data Layout { rotation: Position, has_crlf: Bool }

// Joins the cells, starting from any one of them, so that each column is tried in each place.
fn Layout.row(self, cells: [Text]) -> Text {
  (cells[@rotation..] + cells[..@rotation]).join(",") + if @has_crlf { "\r\n" } else { "\n" }
}

fn Layout.header(self, note: Str = "note") -> Text {
  @row(["asset", "date", "life", "cost", "salvage", "rate", note])
}

// The first line is always an asset, and the revisions are all of that one.
fn cells_of(index: Int, is_revision: Bool, note: Str) -> List<Text> {
  date = "{2024 + index}-01-01"
  if is_revision and index > 0 { return ["A0", date, "20", "", "", "", note] }
  ["A{index}", date, "10", "100", "0", "40%", note]
}

fn Slip.typed_in(self, cell: Str) -> Text {
  match self {
    :ditto => `"`
    :before => "\"{cell}"
    :after_space => " \"{cell}"
    :after => "{cell}\""
    :two_lines => "\"{cell}\nmore\""
    :two_lines_unclosed => "\"{cell}\nmore"
  }
}

fn rows_followed(file: Str) -> Int { register.read(file).sum(entry => 1 + entry.revisions.size) }

test "wherever stray quotes fall, a file is refused or every line of it is followed" (
  layout: Layout,
  header_slip: Slip?,
  lines: Lines,
  column: Position,
) {
  var file = layout.header(header_slip?.typed_in("note") else "note")
  for index, line in lines {
    var cells = cells_of(index, line.is_revision, line.note_slip?.typed_in("used") else "used")
    at = line.own_column else column
    if line.slip is some(slip) { cells[at] = slip.typed_in(cells[at]) }
    row = layout.row(cells)
    file.add(match line.ending {
      :usual => row
      :blank_line => "{row}\n"
      :cr_alone => "{row.trim_end()}\r"
    })
  }

  followed = rows_followed(file) catch _ {
    expect file.has('"') or lines.any(line => line.ending is :cr_alone)
    return
  }

  expect followed == lines.size
  expect 1 + followed == file.split_in(ascii_set("\r\n")).count(line => not line.is_empty())
}

table Piece | text: Str {
  word      | "x"
  space     | " "
  comma     | ","
  quote     | `"`
  lf        | "\n"
  cr        | "\r"
}

fn text_of(pieces: [Piece]) -> Text { pieces.map(piece => piece.text).join("") }

fn quoted(cell: Str) -> Text { `"` + cell.replace(`"`, `""`) + `"` }

fn refusal_at(line: Int) -> register.BadFile {
  message = "a quoted cell has a line break; remove the stray quote, or put the cell on one line"
  register.BadFile { mistakes: [Mistake { line, message }] }
}

// The cell is in any column of the first line or a later one, and anything at all comes after it.
test "a cell with a line break is reported where it begins, before any later fault" (
  layout: Layout,
  inside: (List<Piece>, List<Piece>),
  rest: List<Piece>,
) {
  good_rows = [0, 1].map(index => layout.row(cells_of(index, false, quoted("27\", used"))))
  rows = [layout.header(), good_rows[0], "\n", layout.row(List.filled(width, "")), good_rows[1]]
  at = Sim.below(rows.size + 1)
  cells_before = sim.one_of([",", "x,", `"x,""", `]).repeat(Sim.below(width))
  cell = quoted(text_of(inside.0) + sim.one_of(["\n", "\r", "\r\n"]) + text_of(inside.1))
  file = rows[..at].join("") + cells_before + cell + text_of(rest)
  expect register.read(file) fails refusal_at(at + 1)
}

test "a quoted note is accepted on one line, even with commas, dates and quotes" {
  layout = Layout { rotation: each(0..width), has_crlf: each(false, true) }
  note = each(
    `""`,
    "27\"\"\nwide",
    "bought used\n2024-01-01",
    "came with:\ndock, mouse, keys, cable, bag, stand, charger\nand a, b, c, d, e, f, g",
    "Oil change, 2024-05-01, 120\n".repeat(9),
    "Acme, Inc., 5 Main St, Springfield, paid, 2024-01-01, by check",
  )

  rows = [0, 1, 2].map(index => layout.row(cells_of(index, index == 1, "\"{note}\"")))
  file = layout.header() + rows.join("")
  if note.has('\n') { expect register.read(file) fails refusal_at(2) }
  expect rows_followed(file.replace(note, note.replace("\n", " "))) == 3
}
