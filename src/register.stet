// Reads the file of assets, which is CSV with a header row. A row that has no cost, salvage or rate
// revises the life of the asset that it names, or disposes of it.
part revision_proofs, closed_years

import csv
import time
import unicode
import ./cells
import ./entry { Disposal, Entry, Mistake, Revision }
import ./money { Amount }

// The failure for a file that can't be used. Its mistakes are in the file's order.
pub data BadFile { mistakes: List<Mistake> }

table Column | expected: Str {
  asset      | "a name"
  date       | "a date such as 2024-07-01"
  life       | "whole months above 0, written as 5 or 2.5 (years) or 40m"
  cost       | "an amount such as 1200 or 1200.50"
  salvage    | "an amount such as 0 or 150.50"
  rate       | "a percentage such as 40% or 33.33%"
  proceeds   | "an amount such as 900.50, or 0 if it was scrapped"
}

fn Column.is_required(self) -> Bool { self is not :proceeds }

// `cells` has one for each Column, in that order. It's empty for a column that the file leaves out.
pub type Row { line: Int, cells: List<Text> } where cells.size == Column.all.size

fn Row.cell(self, column: Column) -> Str { @cells[Int(column)] }

fn Row.mistake(self, message: Str) -> Mistake { Mistake { line: @line, message } }

fn Row.bad_cell(self, column: Column) -> Mistake {
  found = if @cell(column).is_empty() { "is empty" } else { "is \"{@cell(column)}\"" }
  @mistake("{column.name} {found}, but should be {column.expected}")
}

fn Row.name(self) -> Str {
  if @cell(:asset).is_empty() { fail @bad_cell(:asset) }
  @cell(:asset)
}

fn Row.date(self) -> time.Date { cells.read_date(@cell(:date)) else fail @bad_cell(:date) }

fn Row.months(self) -> Int { cells.read_life(@cell(:life)) else fail @bad_cell(:life) }

fn Row.amount(self, column: Column) -> Amount {
  cells.read_amount(@cell(column)) else fail @bad_cell(column)
}

type Kind = asset | revision | disposal

fn Row.kind(self) -> Kind {
  claim (result is not :asset)
    == (@cell(:cost) == "" and @cell(:salvage) == "" and @cell(:rate) == "")
  claim (result is :disposal)
    == (result is not :asset and @cell(:life) == "" and @cell(:proceeds) != "")

  if not (@cell(:cost).is_empty() and @cell(:salvage).is_empty() and @cell(:rate).is_empty()) {
    return :asset
  }

  if @cell(:life).is_empty() and not @cell(:proceeds).is_empty() { :disposal } else { :revision }
}

fn Row.refuse_proceeds(self) {
  if not @cell(:proceeds).is_empty() {
    fail @mistake(
      "only a disposal has proceeds, and its row leaves life, cost, salvage and rate empty"
    )
  }
}

// Whether an entry has the name and the figures that are written in the row.
spec fn Row.gives_entry(self, entry: Entry) -> Bool {
  entry.name == @cell(:asset)
    and not entry.name.is_empty()
    and cells.read_date(@cell(:date)) == entry.start
    and cells.read_life(@cell(:life)) == entry.original_months
    and cells.read_amount(@cell(:cost)) == entry.asset.cost
    and cells.read_amount(@cell(:salvage)) == entry.asset.salvage
    and cells.read_rate(@cell(:rate)) == entry.asset.rate
    and @cell(:proceeds) == ""
}

fn Row.entry(self) -> Entry {
  claim if succeeds {
    @gives_entry(result) and result.revisions.is_empty() and result.disposal is none
  }

  @refuse_proceeds()
  name = @name()
  start = @date()
  months = @months()
  cost = @amount(:cost)
  salvage = @amount(:salvage)
  rate = cells.read_rate(@cell(:rate)) else fail @bad_cell(:rate)
  Entry(name, @line, start, months, cost, salvage, rate)
}

// Whether the row is a revision, with this one's name, date and life.
spec fn Row.gives_revision(self, revision: Revision) -> Bool {
  @kind() is :revision
    and revision.name == @cell(:asset)
    and cells.read_date(@cell(:date)) == revision.date
    and cells.read_life(@cell(:life)) == revision.months
    and @cell(:proceeds) == ""
}

fn Row.revision(self) -> Revision {
  require @kind() is :revision
  claim if succeeds { @gives_revision(result) }

  @refuse_proceeds()
  Revision { name: @name(), line: @line, date: @date(), months: @months() }
}

// Whether the row is a disposal, with this one's name, date and proceeds.
spec fn Row.gives_disposal(self, disposal: Disposal) -> Bool {
  @kind() is :disposal
    and disposal.name == @cell(:asset)
    and cells.read_date(@cell(:date)) == disposal.date
    and cells.read_amount(@cell(:proceeds)) == disposal.proceeds
}

fn Row.disposal(self) -> Disposal {
  require @kind() is :disposal
  claim if succeeds { @gives_disposal(result) }

  Disposal { name: @name(), line: @line, date: @date(), proceeds: @amount(:proceeds) }
}

fn csv_mistake(line: Int, kind: csv.ErrorKind) -> Mistake {
  Mistake { line, message: "{kind.message()}" }
}

fn column_positions(names: [Text], line: Int) -> List<Int?> {
  Column.all.map(column => {
    if names.count(name => name == column.name) > 1 { fail csv_mistake(line, :duplicate_column) }
    position = names.find(column.name)
    if position is none and column.is_required() {
      header = Column.all.filter(each => each.is_required()).map(each => each.name).join(",")
      fail Mistake { line, message: "there's no {column.name} column; the header needs {header}" }
    }

    position
  })
}

// Moves to the next row that has anything in it. A spreadsheet saves a blank line as empty cells.
fn next_filled_row(edit reader: csv.Reader) -> Bool {
  while reader.next() {
    if reader.row.any(cell => not unicode.trim(cell).is_empty()) { return true }
  }

  false
}

// This doesn't use `csv.named_reader`, which would take a blank row for the header or for a short
// row, and would refuse a repeated name among the columns that are ignored.
fn read_rows(text: Str) -> List<Row> {
  leniency = csv.Leniency { trim_around_quotes: true }
  strict = if text.has('"') { csv.repair(text, ',', leniency) } else { text }
  var reader = csv.reader(strict, ','), rows = List<Row>()
  (names, header_line) = if next_filled_row(edit reader) {
    (reader.row.map(name => unicode.trim(name).lower_ascii()), reader.line)
  } else {
    ([], 1)
  }

  positions = column_positions(names, header_line)
  while next_filled_row(edit reader) {
    if reader.row.size != names.size { fail csv_mistake(reader.line, :wrong_cell_count) }
    row = Row {
      line: reader.line,
      cells: positions.map(position => {
        Text(if position is some(at) { unicode.trim(reader.row[at]) } else { "" })
      }),
    }

    if row.cells.any(cell => not cell.is_empty()) { rows.push(row) }
  }

  rows
}

// Whether each line break, LF or CR, has an even number of quotes before it, and so is in no cell.
spec fn are_line_breaks_unquoted(text: [u8]) -> Bool {
  every at, byte in text {
    if byte == '\n' or byte == '\r' { text[..at].count(each => each == '"') % 2 == 0 }
  }
}

// Returns where the first line break inside quotes is. A doubled quote closes and reopens them.
fn find_quoted_line_break(text: [u8]) -> Int? {
  claim if result is some(at) { 0 <= at < text.size and text[at] is '\n' | '\r' }
  claim if result is none { are_line_breaks_unquoted(text) }

  var is_quoted = false
  for at, byte in text {
    invariant is_quoted == (text[..at].count(each => each == '"') % 2 == 1)

    if byte == '"' { is_quoted = not is_quoted }
    if is_quoted and byte is '\n' | '\r' { return at }
  }

  none
}

// Two stray quotes, such as ditto marks, make valid CSV with whole rows hidden inside one cell, and
// a file can't show whether that was meant. So no cell may hold a line break. If one does, this
// fails with the file's first fault.
fn refuse_quoted_line_break(text: Str) {
  claim if succeeds { are_line_breaks_unquoted(text) }

  at = find_quoted_line_break(text) else return

  // Cut off there, the file ends inside that cell. Any other fault in it comes first.
  _ = read_rows(text[..at]) catch csv.ParseError { kind: :unclosed_quote, .. } { [] }
  line = text[..at].count("\n") + 1
  if not text[at..].has('"') { fail csv_mistake(line, :unclosed_quote) }
  message = "a quoted cell has a line break; remove the stray quote, or put the cell on one line"
  fail Mistake { line, message }
}

// What the rows say, before the revisions and disposals are matched to their assets.
type Listing { entries: Map<Text, Entry>, revisions: List<Revision>, disposals: List<Disposal> }

fn add_asset(edit entries: Map<Text, Entry>, row: Row) {
  entry = row.entry()
  if entries.get(entry.name) is some(first) {
    hint = "to revise its life, leave cost, salvage and rate empty"
    fail row.mistake("\"{entry.name}\" is already an asset, on line {first.line}; {hint}")
  }

  entries[entry.name] = entry
}

// Whether there's one entry for each asset's row, in the same order.
spec fn are_listed(rows: [Row], entries: [Entry]) -> Bool {
  assets = rows.filter(row => row.kind() is :asset)
  entries.size == assets.size and every i, row in assets { row.gives_entry(entries[i]) }
}

spec fn are_revisions_of(rows: [Row], revisions: [Revision]) -> Bool {
  (every revision in revisions {
    any row in rows { row.gives_revision(revision) }
  })
    and every row in rows {
      if row.kind() is :revision {
        any revision in revisions { row.gives_revision(revision) }
      }
    }
}

spec fn are_disposals_of(rows: [Row], disposals: [Disposal]) -> Bool {
  (every disposal in disposals {
    any row in rows { row.gives_disposal(disposal) }
  })
    and every row in rows {
      if row.kind() is :disposal {
        any disposal in disposals { row.gives_disposal(disposal) }
      }
    }
}

// Fails with every bad row.
fn listing_of(rows: [Row]) -> Listing {
  claim if succeeds { are_listed(rows, result.entries.values()) }
  claim if succeeds { are_revisions_of(rows, result.revisions) }
  claim if succeeds { are_disposals_of(rows, result.disposals) }
  claim if succeeds {
    every name, entry in result.entries {
      entry.name == name and entry.revisions.is_empty() and entry.disposal is none
    }
  }

  var entries = Map<Text, Entry>(), revisions = List<Revision>(), disposals = List<Disposal>()
  var mistakes = List<Mistake>()
  for at, row in rows {
    invariant if mistakes.is_empty() { are_listed(rows[..at], entries.values()) }
    invariant if mistakes.is_empty() { are_revisions_of(rows[..at], revisions) }
    invariant if mistakes.is_empty() { are_disposals_of(rows[..at], disposals) }

    {
      match row.kind() {
        :asset => add_asset(edit entries, row)
        :revision => revisions.push(row.revision())
        :disposal => disposals.push(row.disposal())
      }
    } catch mistake {
      mistakes.push(mistake)
    }
  }

  if not mistakes.is_empty() { fail BadFile { mistakes } }
  Listing { entries, revisions, disposals }
}

fn no_such_asset(name: Str) -> Text { "no row gives a cost, salvage and rate for \"{name}\"" }

fn add_disposal(edit entries: Map<Text, Entry>, disposal: Disposal) {
  proved require every name, entry in entries { entry.name == name and entry.revisions.is_empty() }

  edit entry = entries.get(disposal.name) else fail disposal.mistake(no_such_asset(disposal.name))
  entry.dispose(disposal)
}

// Whether the same assets are in the same order, with the same figures.
spec fn have_same_terms(now: [Entry], was: [Entry]) -> Bool {
  now.size == was.size and every i, entry in now { entry.has_same_terms(was[i]) }
}

// Gives each disposal to the asset that it names, and returns all that can't be followed.
fn add_disposals(edit entries: Map<Text, Entry>, disposals: [Disposal]) -> List<Mistake> {
  proved require every name, entry in entries {
    entry.name == name and entry.revisions.is_empty() and entry.disposal is none
  }

  claim have_same_terms(entries.values(), (old entries).values())
  claim every name, entry in entries {
    entry.name == name
      and entry.revisions.is_empty()
      and if entry.disposal is some(disposal) { disposals.has(disposal) }
  }

  claim if result.is_empty() {
    every disposal in disposals {
      any entry in entries.values() { entry.disposal == disposal }
    }
  }

  var mistakes = List<Mistake>()
  by_date = disposals.sorted_by(disposal => disposal.date)
  for at, disposal in by_date {
    invariant every name, entry in entries {
      entry.name == name
        and entry.revisions.is_empty()
        and if entry.disposal is some(done) { by_date[..at].has(done) }
    }

    invariant if mistakes.is_empty() {
      every done in by_date[..at] {
        entries.get(done.name) is some(entry) and entry.disposal == done
      }
    }

    add_disposal(edit entries, disposal) catch mistake { mistakes.push(mistake) }
  }

  mistakes
}

fn add_revision(edit entries: Map<Text, Entry>, revision: Revision) {
  proved require every name, entry in entries {
    entry.name == name and every earlier in entry.revisions { earlier.date <= revision.date }
  }

  edit entry = entries.get(revision.name) else fail revision.mistake(no_such_asset(revision.name))
  entry.revise(revision)
}

// Gives each revision to the asset that it names, and returns all that can't be followed.
fn add_revisions(edit entries: Map<Text, Entry>, revisions: [Revision]) -> List<Mistake> {
  proved require every name, entry in entries { entry.name == name and entry.revisions.is_empty() }
  spec unrevised = (old entries).values()
  claim have_same_terms(entries.values(), unrevised)
  claim every i, entry in entries.values() { entry.disposal == unrevised[i].disposal }
  claim every name, entry in entries {
    entry.name == name and every revision in entry.revisions { revisions.has(revision) }
  }

  claim if result.is_empty() {
    every revision in revisions {
      any entry in entries.values() { entry.revisions.has(revision) }
    }
  }

  var mistakes = List<Mistake>()
  by_date = revisions.sorted_by(revision => revision.date)
  for at, revision in by_date {
    invariant every name, entry in entries {
      entry.name == name and every done in entry.revisions { by_date[..at].has(done) }
    }

    invariant if mistakes.is_empty() {
      every done in by_date[..at] {
        entries.get(done.name) is some(entry) and entry.revisions.has(done)
      }
    }

    add_revision(edit entries, revision) catch mistake { mistakes.push(mistake) }
  }

  mistakes
}

// Gives each revision and disposal to its asset, or fails with all that can't be followed.
fn matched(
  take entries: Map<Text, Entry>,
  revisions: [Revision],
  disposals: [Disposal],
) -> List<Entry> {
  proved require every name, entry in entries {
    entry.name == name and entry.revisions.is_empty() and entry.disposal is none
  }

  claim if succeeds { have_same_terms(result, (old entries).values()) }
  claim if succeeds {
    every entry in result {
      (every revision in entry.revisions { revisions.has(revision) })
        and if entry.disposal is some(disposal) { disposals.has(disposal) }
    }
  }

  claim if succeeds {
    (every revision in revisions {
      any entry in result { entry.revisions.has(revision) }
    })
      and every disposal in disposals {
        any entry in result { entry.disposal == disposal }
      }
  }

  var mistakes = add_disposals(edit entries, disposals)
  mistakes += add_revisions(edit entries, revisions)
  if not mistakes.is_empty() {
    fail BadFile { mistakes: mistakes.sorted_by(each => each.line) }
  }

  entries.values()
}

// Whether the entries say all that the rows say, and nothing else. An entry can only hold a
// revision or a disposal that has its name.
spec fn are_entries_of(rows: [Row], entries: [Entry]) -> Bool {
  are_listed(rows, entries)
    and (every j in 0..entries.size {
      every i in 0..j { entries[i].name != entries[j].name }
    })
    and (every entry in entries {
      every revision in entry.revisions {
        any row in rows { row.gives_revision(revision) }
      }
    })
    and (every entry in entries {
      if entry.disposal is some(disposal) {
        any row in rows { row.gives_disposal(disposal) }
      }
    })
    and (every row in rows {
      if row.kind() is :revision {
        any entry in entries {
          any revision in entry.revisions { row.gives_revision(revision) }
        }
      }
    })
    and every row in rows {
      if row.kind() is :disposal {
        any entry in entries {
          entry.disposal is some(disposal) and row.gives_disposal(disposal)
        }
      }
    }
}

// Returns the assets in the file's order, or fails with BadFile.
pub fn read(text: Str) -> List<Entry> {
  // No quote joins two lines into one row.
  claim if succeeds { are_line_breaks_unquoted(text) }
  claim if succeeds {
    read_rows(text) returns rows and are_entries_of(rows, result)
  }

  rows = {
    refuse_quoted_line_break(text)
    read_rows(text)
  } catch e {
    mistake = match e {
      Mistake(mistake) => mistake
      csv.ParseError(error) => csv_mistake(error.line, error.kind)
    }

    fail BadFile { mistakes: [mistake] }
  }

  // Bad rows are reported first and alone, or the revisions of an asset with a bad row would be
  // reported as having no asset.
  Listing { entries, revisions, disposals } = take listing_of(rows)
  matched(entries, revisions, disposals)
}
