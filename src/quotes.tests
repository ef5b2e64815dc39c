// Tests quotes, both stray and proper: first in files that are written out, then through the
// command, and last in generated files.
import sim
import server/scenarios { CommandResult }
import ./main { failed, printed, run }
import ./register { header, mistakes_in, read, van_row }

const noted_header = "asset,date,life,cost,salvage,rate,note\n"

fn line_break_at(line: Int) -> Text {
  "{line}: a quoted cell has a line break; remove the stray quote, or put the cell on one line"
}

test "spaces around a quoted cell are ignored" {
  expect read(header + ` "Van" ,2024-07-15,5, "100",0,40%`) == read(header + van_row)
}

test "a quote that isn't closed is reported, and doesn't swallow the rows after it" {
  row = "Desk,2024-07-15,5,100,0," + each(`"40%`, ` "40%`) + "\n"
  expect mistakes_in(header + row + van_row) == ["2: a quote isn't closed"]
}

test "ditto marks don't hide the asset between them" {
  rows = """
    Van,2024-07-15,5,30000,3000,40%,bought new
    Desk,2024-07-15,5,800,0,40%,"
    Press,2024-07-15,5,9000,0,40%,"
    """
  expect mistakes_in(noted_header + rows) == [line_break_at(3)]
}

test "a quote that an inch mark closes doesn't hide a revision or an asset" {
  rows = each(
    `Van,2024-07-15,5,100,0,40%, "old` + "\n" + `Van,2025-01-01,2,,,,cracked 27"`,
    `"Van, blue",2024-07-15,5,100,0,40%,"old` + "\n" + `TV,2025-01-01,2,900,0,40%,27"`,
    `"Van, blue,2024-07-15,5,100,0,40%,` + "\n" + `TV 27",2025-01-01,2,900,0,40%,`,
  )

  expect mistakes_in(noted_header + rows) == [line_break_at(2)]
}

test "a stray quote in the header doesn't hide the first asset" {
  file = """
    asset,date,life,cost,salvage,rate,"note
    TV,2025-01-01,2,900,0,40%,27"
    Van,2024-07-15,5,100,0,40%,
    """
  expect mistakes_in(file) == [line_break_at(1)]
}

test "a note that looks like a row is refused, unless it's on one line" {
  row = "Van,2024-07-15,5,100,0,40%,\"replaces\nCart,2019-01-01,5,50,0,40%,sold\""
  expect mistakes_in(noted_header + row) == [line_break_at(2)]
  expect mistakes_in(noted_header + row.replace("\n", " ")).is_empty()
}

test "a line break is refused in a name, and in a row that's otherwise blank" {
  row = each(
    "\"Van\nblue\",2024-07-15,5,100,0,40%,",
    "Van,2024-07-15,5,100,0,\"40%\r\",",
    ",,,,,,\"a\nnote\"",
    ",,,,,,\"\r\n\"",
    "\"\n\"",
  )

  expect mistakes_in(noted_header + row) == [line_break_at(2)]
}

test "a fault in the CSV before a line break is reported in its place, but a bad value isn't" {
  noted = "Desk,2024-07-15,5,800,0,40%,\"oak\nused\"\n"
  expect mistakes_in("asset,note\n" + noted)
    == ["1: there's no date column; the header needs asset,date,life,cost,salvage,rate"]
  expect mistakes_in(noted_header + van_row + noted)
    == ["2: a row has a different number of cells than the header"]
  expect mistakes_in(noted_header + "TV,2025-01-01,2,900,0,40%,27\"\n" + noted)
    == ["2: an unquoted cell contains a quote"]
  expect mistakes_in(noted_header + "TV,soon,2,900,0,40%,\n" + noted + noted) == [line_break_at(3)]
}

fn refused_at(line: Int) -> CommandResult { failed(1, ["line {line_break_at(line)}"]) }

test "a missing quote and an inch mark don't give one asset another's figures" with scenarios {
  input = """
    asset,description,date,life,cost,salvage,rate
    Van,"White
    long wheelbase,2024-07-15,5,30000,3000,40%
    Monitor,Dell 27",2026-01-01,3,300,0,40%

    """
  expect run("--year 2026 -", input) == refused_at(2)
}

test "ditto marks don't hide an asset or a sale" with scenarios {
  press = """
    asset,description,date,life,cost,salvage,rate,supplier
    Desk,Oak,2024-03-01,5,800,0,40%,Acme
    Chair,"Black
    with arms",2024-03-01,5,200,0,40%,"
    Press,Hydraulic,2024-03-01,10,50000,0,20%,"
    Van,White,2024-07-15,5,30000,3000,40%,Ford

    """
  sale = """
    asset,date,life,cost,salvage,rate,proceeds,notes
    Van,2024-07-15,5,30000,3000,40%,,"
    Van,2026-9-20,,,,,9000,"

    """
  after_cr = "asset,date,life,cost,salvage,rate,notes\n"
    + "Desk,2024-03-01,5,800,0,40%,\"\rPress,2024-03-01,10,50000,0,20%,\"\n"
    + "Van,2024-07-15,5,30000,3000,40%,\n"
  expect run("--year 2026 -", press) == refused_at(3)
  expect run("--year 2026 -", sale) == refused_at(2)
  expect run("-", after_cr) == refused_at(2)
}

test "a quote in the header doesn't hide every asset" with scenarios {
  input = """
    asset,date,life,cost,salvage,rate,"notes
    Van,2024-07-15,5,30000,3000,40%,
    Monitor 27",2026-01-01,3,300,0,40%,

    """
  expect run("-", input) == refused_at(1)
}

test "a note of two lines is refused, even if it's properly quoted" with scenarios {
  input = "asset,date,life,cost,salvage,rate,notes\r\nDesk,2024-03-01,5,800,0,40%,Oak\r\n\r\n"
    + "Van,2024-07-15,5,30000,3000,40%,\"White\nlong wheelbase\"\r\n"
  expect run("-", input) == refused_at(4)
}

test "a short row is reported ahead of a later line break, and a bad date isn't" with scenarios {
  input = """
    asset,date,life,cost,salvage,rate,note
    TV,soon,2,900,0,40%,
    Van,2024-07-15,5,100,0,40%
    Desk,2024-07-15,5,800,0,40%,"oak
    used"

    """
  message = "line 3: a row has a different number of cells than the header"
  expect run("--year 2026 -", input) == failed(1, [message])
}

test "a note whose quote has no other after it is reported as not closed" with scenarios {
  input = """
    asset,date,life,cost,salvage,rate,note
    Desk,2024-07-15,5,800,0,40%,"oak
    Van,2024-07-15,5,100,0,40%,

    """
  message = "line 2: a quote isn't closed"
  expect run("-", input) == failed(1, [message])
}

test "quoted cells on one line can have commas and doubled quotes" with scenarios {
  input = [
    `asset,date,life,cost,salvage,rate,"notes, if any"`,
    `Van,2024-07-15,5,30000,3000,40%,"Serviced 2025-01-02, oil, filter, tyres, brakes, wipers, lamps"`,
    `"Monitor 27""",2026-01-01,3,300,0,40%,""""`,
    `Press,2024-03-01,10,50000,0,20%,""""`,
  ].join("\r\n")
  stdout = """
    Year 2026
    Asset          Opening   Added  Depreciation  Disposed    Closing  Proceeds  Gain
    Van          14,400.00    0.00      5,760.00      0.00   8,640.00      0.00  0.00
    Monitor 27"       0.00  300.00        120.00      0.00     180.00      0.00  0.00
    Press        33,333.34    0.00      6,666.67      0.00  26,666.67      0.00  0.00
    Total        47,733.34  300.00     12,546.67      0.00  35,486.67      0.00  0.00

    Account                     Opening      Added  Disposed    Closing
    Cost                      80,000.00     300.00      0.00  80,300.00
    Accumulated depreciation  32,266.66  12,546.67      0.00  44,813.33

    """
  expect run("--year 2026 -", input) == printed(stdout)
}

// The generated files have the six columns that are needed, and one of notes.
const width = 7

type Position = Int where 0 <= it < width

// How a quote or a line break is typed in a cell.
type Slip = ditto | before | after_space | after | two_lines | two_lines_unclosed

type Ending = usual | blank_line | cr_alone

// One row of the file. Its slip is in the file's usual column for them, unless it has its own, and
// its note can have another.
data Line {
  is_revision: Bool,
  slip: Slip?,
  own_column: Position?,
  note_slip: Slip?,
  ending: Ending,
}

type Lines = List<Line> where it.size <= 6

data Layout { rotation: Position, has_crlf: Bool }

// Joins the cells, starting from any one of them, so that each column is tried in each place.
fn Layout.row(self, cells: [Text]) -> Text {
  (cells[@rotation..] + cells[..@rotation]).join(",") + if @has_crlf { "\r\n" } else { "\n" }
}

fn Layout.header(self, note: Str = "note") -> Text {
  @row(["asset", "date", "life", "cost", "salvage", "rate", note])
}

// The first line is always an asset, and the revisions are all of that one.
fn cells_of(index: Int, is_revision: Bool, note: Str) -> List<Text> {
  date = "{2024 + index}-01-01"
  if is_revision and index > 0 { return ["A0", date, "20", "", "", "", note] }
  ["A{index}", date, "10", "100", "0", "40%", note]
}

fn Slip.typed_in(self, cell: Str) -> Text {
  match self {
    :ditto => `"`
    :before => "\"{cell}"
    :after_space => " \"{cell}"
    :after => "{cell}\""
    :two_lines => "\"{cell}\nmore\""
    :two_lines_unclosed => "\"{cell}\nmore"
  }
}

fn rows_followed(file: Str) -> Int { read(file).sum(entry => 1 + entry.revisions.size) }

test "wherever stray quotes fall, a file is refused or every line of it is followed" (
  layout: Layout,
  header_slip: Slip?,
  lines: Lines,
  column: Position,
) {
  var file = layout.header(header_slip?.typed_in("note") else "note")
  for index, line in lines {
    var cells = cells_of(index, line.is_revision, line.note_slip?.typed_in("used") else "used")
    at = line.own_column else column
    if line.slip is some(slip) { cells[at] = slip.typed_in(cells[at]) }
    row = layout.row(cells)
    file.add(match line.ending {
      :usual => row
      :blank_line => "{row}\n"
      :cr_alone => "{row.trim_end()}\r"
    })
  }

  followed = rows_followed(file) catch _ {
    expect file.has('"') or lines.any(line => line.ending is :cr_alone)
    return
  }

  expect followed == lines.size
  expect 1 + followed == file.split_in(ascii_set("\r\n")).count(line => not line.is_empty())
}

table Piece | text: Str {
  word      | "x"
  space     | " "
  comma     | ","
  quote     | `"`
  lf        | "\n"
  cr        | "\r"
}

fn text_of(pieces: [Piece]) -> Text { pieces.map(piece => piece.text).join("") }

fn quoted(cell: Str) -> Text { `"` + cell.replace(`"`, `""`) + `"` }

// The cell is in any column of the first line or a later one, and anything at all comes after it.
test "a cell with a line break is reported where it begins, before any later fault" (
  layout: Layout,
  inside: (List<Piece>, List<Piece>),
  rest: List<Piece>,
) {
  good_rows = [0, 1].map(index => layout.row(cells_of(index, false, quoted("27\", used"))))
  rows = [layout.header(), good_rows[0], "\n", layout.row(List.filled(width, "")), good_rows[1]]
  at = Sim.below(rows.size + 1)
  cells_before = sim.one_of([",", "x,", `"x,""", `]).repeat(Sim.below(width))
  cell = quoted(text_of(inside.0) + sim.one_of(["\n", "\r", "\r\n"]) + text_of(inside.1))
  file = rows[..at].join("") + cells_before + cell + text_of(rest)
  expect mistakes_in(file) == [line_break_at(at + 1)]
}

// Three rows, one of them a revision, that each have this note between quotes.
fn Layout.file_with_note(self, note: Str) -> Text {
  rows = [0, 1, 2].map(index => @row(cells_of(index, index == 1, quoted(note))))
  @header() + rows.join("")
}

fn each_layout() -> Layout {
  Layout { rotation: each(0..width), has_crlf: each(false, true) }
}

const notes: List<Text> = [
  `"`,
  `27" wide`,
  "bought used 2024-01-01",
  "Acme, Inc., 5 Main St, Springfield",
  "A9,2024-01-01,10,100,0,40%,used",
]

test "a quoted note is accepted on one line, even with commas, dates and quotes" {
  expect rows_followed(each_layout().file_with_note(each(notes))) == 3
}

test "a quoted note of several lines is refused in any column" {
  note = List.filled(each(2, 10), each(notes)).join("\n")
  expect mistakes_in(each_layout().file_with_note(note)) == [line_break_at(2)]
}
