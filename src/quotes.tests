// Tries quotes, both stray and proper, on generated files that have a column of notes.
import ./register

const width = 7

type Position = Int where 0 <= it < width

// How a stray quote is typed in a cell.
type Slip = ditto | before | after_space | after

// One line of the file. Its slip is in the file's usual column for them, unless it has its own.
data Line { is_revision: Bool, slip: Slip?, own_column: Position?, has_blank_after: Bool }

type Lines = List<Line> where it.size <= 6

data Layout { rotation: Position, has_crlf: Bool }

// Joins the cells, starting from any one of them, so that each column is tried in each place.
fn Layout.row(self, cells: [Text]) -> Text {
  (cells[@rotation..] + cells[..@rotation]).join(",") + if @has_crlf { "\r\n" } else { "\n" }
}

fn Layout.header(self) -> Text {
  @row(["asset", "date", "life", "cost", "salvage", "rate", "note"])
}

// The first line is always an asset, and the revisions are all of that one.
fn cells_of(index: Int, is_revision: Bool, note: Str) -> List<Text> {
  date = "{2024 + index}-01-01"
  if is_revision and index > 0 { return ["A0", date, "20", "", "", "", note] }
  ["A{index}", date, "10", "100", "0", "40%", note]
}

fn Slip.typed_in(self, cell: Str) -> Text {
  match self {
    :ditto => `"`
    :before => "\"{cell}"
    :after_space => " \"{cell}"
    :after => "{cell}\""
  }
}

fn rows_followed(file: Str) -> Int { register.read(file).sum(entry => 1 + entry.revisions.size) }

test "wherever stray quotes fall, a file is refused or every line of it is followed" (
  layout: Layout,
  lines: Lines,
  column: Position,
) {
  var file = layout.header()
  for index, line in lines {
    var cells = cells_of(index, line.is_revision, "used")
    at = line.own_column else column
    if line.slip is some(slip) { cells[at] = slip.typed_in(cells[at]) }
    file.add(layout.row(cells))
    if line.has_blank_after { file.add("\n") }
  }

  followed = rows_followed(file) catch _ {
    expect lines.any(line => line.slip is not none)
    return
  }

  expect followed == lines.size
}

test "a quoted note is accepted, even with line breaks, commas, dates and quotes" {
  layout = Layout { rotation: each(0..width), has_crlf: each(false, true) }
  note = each(
    `""`,
    "27\"\"\nwide",
    "bought used\n2024-01-01",
    "came with:\ndock, mouse, keys, cable, bag, stand, charger\nand a, b, c, d, e, f, g",
    "Oil change, 2024-05-01, 120\n".repeat(9),
    "Acme, Inc., 5 Main St, Springfield, paid, 2024-01-01, by check",
  )

  rows = [0, 1, 2].map(index => layout.row(cells_of(index, index == 1, "\"{note}\"")))
  expect rows_followed(layout.header() + rows.join("")) == 3
}
