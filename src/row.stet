// Reads one row of the file. It gives an asset, unless it has no cost, salvage or rate. Then it
// revises the life of the asset that it names, or disposes of it.
import time
import ./cells
import ./entry { Disposal, Entry, Mistake, Revision }
import ./money { Amount }

pub table Column | expected: Str {
  asset          | "a name"
  date           | "a date such as 2024-07-01"
  life           | "whole months above 0, written as 5 or 2.5 (years) or 40m"
  cost           | "an amount such as 1200 or 1200.50"
  salvage        | "an amount such as 0 or 150.50"
  rate           | "a percentage such as 40% or 33.33%"
  proceeds       | "an amount such as 900.50, or 0 if it was scrapped"
}

pub fn Column.is_required(self) -> Bool { self is not :proceeds }

// `cells` has one for each Column, in that order. It's empty for a column that the file leaves out.
pub data Row { line: Int, cells: List<Text> } where cells.size == Column.all.size

pub fn Row.cell(self, column: Column) -> Str { @cells[Int(column)] }

pub fn Row.mistake(self, message: Str) -> Mistake { Mistake { line: @line, message } }

fn Row.bad_cell(self, column: Column) -> Mistake {
  found = if @cell(column).is_empty() { "is empty" } else { "is \"{@cell(column)}\"" }
  @mistake("{column.name} {found}, but should be {column.expected}")
}

fn Row.name(self) -> Str {
  if @cell(:asset).is_empty() { fail @bad_cell(:asset) }
  @cell(:asset)
}

fn Row.date(self) -> time.Date { cells.read_date(@cell(:date)) else fail @bad_cell(:date) }

fn Row.months(self) -> Int { cells.read_life(@cell(:life)) else fail @bad_cell(:life) }

fn Row.amount(self, column: Column) -> Amount {
  cells.read_amount(@cell(column)) else fail @bad_cell(column)
}

pub type Kind = asset | revision | disposal

pub fn Row.kind(self) -> Kind {
  claim (result is not :asset)
    == (@cell(:cost) == "" and @cell(:salvage) == "" and @cell(:rate) == "")
  claim (result is :disposal)
    == (result is not :asset and @cell(:life) == "" and @cell(:proceeds) != "")

  if not (@cell(:cost).is_empty() and @cell(:salvage).is_empty() and @cell(:rate).is_empty()) {
    return :asset
  }

  if @cell(:life).is_empty() and not @cell(:proceeds).is_empty() { :disposal } else { :revision }
}

fn Row.refuse_proceeds(self) {
  if not @cell(:proceeds).is_empty() {
    fail @mistake(
      "only a disposal has proceeds, and its row leaves life, cost, salvage and rate empty"
    )
  }
}

// Whether an entry has the name and the figures that are written in the row.
pub spec fn Row.gives_entry(self, entry: Entry) -> Bool {
  entry.name == @cell(:asset)
    and not entry.name.is_empty()
    and cells.read_date(@cell(:date)) == entry.start
    and cells.read_life(@cell(:life)) == entry.original_months
    and cells.read_amount(@cell(:cost)) == entry.asset.cost
    and cells.read_amount(@cell(:salvage)) == entry.asset.salvage
    and cells.read_rate(@cell(:rate)) == entry.asset.rate
    and @cell(:proceeds) == ""
}

pub fn Row.entry(self) -> Entry {
  claim if succeeds {
    @gives_entry(result) and result.revisions.is_empty() and result.disposal is none
  }

  @refuse_proceeds()
  name = @name()
  start = @date()
  months = @months()
  cost = @amount(:cost)
  salvage = @amount(:salvage)
  rate = cells.read_rate(@cell(:rate)) else fail @bad_cell(:rate)
  Entry(name, @line, start, months, cost, salvage, rate)
}

// Whether the row is a revision, with this one's name, date and life.
pub spec fn Row.gives_revision(self, revision: Revision) -> Bool {
  @kind() is :revision
    and revision.name == @cell(:asset)
    and cells.read_date(@cell(:date)) == revision.date
    and cells.read_life(@cell(:life)) == revision.months
    and @cell(:proceeds) == ""
}

pub fn Row.revision(self) -> Revision {
  require @kind() is :revision
  claim if succeeds { @gives_revision(result) }

  @refuse_proceeds()
  Revision { name: @name(), line: @line, date: @date(), months: @months() }
}

// Whether the row is a disposal, with this one's name, date and proceeds.
pub spec fn Row.gives_disposal(self, disposal: Disposal) -> Bool {
  @kind() is :disposal
    and disposal.name == @cell(:asset)
    and cells.read_date(@cell(:date)) == disposal.date
    and cells.read_amount(@cell(:proceeds)) == disposal.proceeds
}

pub fn Row.disposal(self) -> Disposal {
  require @kind() is :disposal
  claim if succeeds { @gives_disposal(result) }

  Disposal { name: @name(), line: @line, date: @date(), proceeds: @amount(:proceeds) }
}
