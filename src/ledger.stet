// Closes a year: what happened in it to each asset, and to the two accounts that hold them all.
part ledger_rules, ledger_proofs

import time
import ./entry { Entry }
import ./money { Amount, Money, Precision }
import ./schedule

// How a value on the books moved in a year. One asset's is in Money. A total is in cents, as an
// i128, since it can be more than Money holds.
pub data Figures<T> {
  opening: T,
  added: T,
  depreciation: T,
  disposed: T,
  closing: T,
  proceeds: T,
  gain: T,
}

pub data Account<T> { opening: T, added: T, disposed: T, closing: T }

// One asset's row of the report, with its share of each account.
pub data ReportRow {
  name: Text,
  figures: Figures<Money>,
  cost: Account<Money>,
  accumulated: Account<Money>,
}

pub data Books {
  year: time.Year,
  precision: Precision,
  rows: List<ReportRow>,
  total: Figures<i128>,
  cost: Account<i128>,
  accumulated: Account<i128>,
}

// An asset stays on the books after its life has ended, until it's disposed of.
fn is_on_books(entry: Entry, year: time.Year) -> Bool {
  claim result == is_reported(entry, year)

  is_gone = entry.disposal is some(disposal) and disposal.date.year < year
  entry.start.year <= year and not is_gone
}

// Returns none unless the asset is disposed of in `year`.
fn proceeds_in(entry: Entry, year: time.Year) -> Amount? {
  if entry.disposal is some(disposal) and disposal.date.year == year {
    disposal.proceeds
  } else {
    none
  }
}

// Depreciation, the year's and the accumulated, is the difference between the rounded cost and
// values, and a gain is that between the rounded proceeds and value. If either were rounded on its
// own, the row or the account might not balance.
fn row_for(entry: Entry, year: time.Year, precision: Precision) -> ReportRow {
  require is_on_books(entry, year)
  claim is_row_of(result, entry, year, precision)
  claim result.figures.depreciation >= 0

  // To the cent, the depreciation is the schedule's for that year. It's nothing if there's no line.
  claim every line in schedule.build(entry.asset) {
    if line.year == year and precision is :cents {
      result.figures.depreciation == line.depreciation
    }
  }

  claim result.figures.depreciation == 0
    or any line in schedule.build(entry.asset) { line.year == year }

  asset = entry.asset
  lines = schedule.build(asset)
  age = year - entry.start.year
  cost = precision.round(asset.cost)
  value_before = precision.round(schedule.value_after(asset, lines.first_items(age)))
  value_left = precision.round(schedule.value_after(asset, lines.first_items(age + 1)))
  depreciation = value_before - value_left
  proof schedule.first_lines_are_before(year, lines, min(age, lines.size))
  proof schedule.first_lines_are_before(year + 1, lines, min(age + 1, lines.size))

  is_new = age == 0
  sold_for = proceeds_in(entry, year)
  is_disposed = sold_for is not none
  added: Money = if is_new { cost } else { 0 }
  disposed: Money = if is_disposed { value_left } else { 0 }
  proceeds: Money = if sold_for is some(amount) { precision.round(amount) } else { 0 }

  // A disposal takes out all that the year would have closed with.
  ReportRow {
    name: entry.name,
    figures: Figures {
      opening: if is_new { 0 } else { value_before },
      added,
      depreciation,
      disposed,
      closing: if is_disposed { 0 } else { value_left },
      proceeds,
      gain: proceeds - disposed,
    },
    cost: Account {
      opening: if is_new { 0 } else { cost },
      added,
      disposed: if is_disposed { cost } else { 0 },
      closing: if is_disposed { 0 } else { cost },
    },
    accumulated: Account {
      opening: cost - value_before,
      added: depreciation,
      disposed: if is_disposed { cost - value_left } else { 0 },
      closing: if is_disposed { 0 } else { cost - value_left },
    },
  }
}

fn total_of(rows: [ReportRow], amount: fn(ReportRow) -> Money) -> i128 {
  rows.sum(row => i128(amount(row).units))
}

fn account_of(rows: [ReportRow], share: fn(ReportRow) -> Account<Money>) -> Account<i128> {
  Account {
    opening: total_of(rows, row => share(row).opening),
    added: total_of(rows, row => share(row).added),
    disposed: total_of(rows, row => share(row).disposed),
    closing: total_of(rows, row => share(row).closing),
  }
}

// Returns a row for each asset that's on the books in `year`, in the same order, and their totals.
pub fn close(entries: [Entry], year: time.Year, precision: Precision) -> Books {
  claim result.year == year and result.precision == precision
  claim are_rows_of(result.rows, entries, year, precision)
  claim result.has_exact_totals()
  claim every row in result.rows { row.figures.depreciation >= 0 }

  // The report balances exactly, at either precision.
  claim every row in result.rows { row.is_balanced() }
  claim result.is_balanced()

  // It opens and closes with what's held at each end of the year.
  claim result.total.opening == entries.sum(entry => value_held(entry, year, precision))
  claim result.total.closing == entries.sum(entry => value_held(entry, year + 1, precision))
  claim result.cost.opening == entries.sum(entry => cost_held(entry, year, precision))
  claim result.cost.closing == entries.sum(entry => cost_held(entry, year + 1, precision))

  var rows = List<ReportRow>()
  for at, entry in entries {
    invariant are_rows_of(rows, entries[..at], year, precision)
    invariant every row in rows { row.is_balanced() }
    invariant rows.sum(row => row.figures.opening.units)
      == entries[..at].sum(each => value_held(each, year, precision))
    invariant rows.sum(row => row.figures.closing.units)
      == entries[..at].sum(each => value_held(each, year + 1, precision))
    invariant rows.sum(row => row.cost.opening.units)
      == entries[..at].sum(each => cost_held(each, year, precision))
    invariant rows.sum(row => row.cost.closing.units)
      == entries[..at].sum(each => cost_held(each, year + 1, precision))

    if is_on_books(entry, year) { rows.push(row_for(entry, year, precision)) }
  }

  total = Figures {
    opening: total_of(rows, row => row.figures.opening),
    added: total_of(rows, row => row.figures.added),
    depreciation: total_of(rows, row => row.figures.depreciation),
    disposed: total_of(rows, row => row.figures.disposed),
    closing: total_of(rows, row => row.figures.closing),
    proceeds: total_of(rows, row => row.figures.proceeds),
    gain: total_of(rows, row => row.figures.gain),
  }

  cost = account_of(rows, row => row.cost)
  accumulated = account_of(rows, row => row.accumulated)
  books = Books { year, precision, rows, total, cost, accumulated }
  proof sums_balance(books.rows)
  books
}
