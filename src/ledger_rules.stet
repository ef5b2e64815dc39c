// Says what a year's books have to hold, for the claims in ledger.stet. The program doesn't call
// this code. Its amounts are in cents.
part of ledger

import ./schedule { Asset }

// The value that the schedule leaves after all of its lines before `year`.
spec fn value_entering(asset: Asset, year: Int) -> Int {
  (schedule.lines_before(year, schedule.build(asset)).last()?.value_left else asset.cost).units
}

spec fn is_disposed_before(entry: Entry, year: Int) -> Bool {
  entry.disposal is some(disposal) and disposal.date.year < year
}

// Whether the asset started by the year's end, and wasn't disposed of in an earlier year.
spec fn is_listed(entry: Entry, year: Int) -> Bool {
  entry.start.year <= year and not is_disposed_before(entry, year)
}

spec fn listed_in(entries: [Entry], year: Int) -> [Entry] {
  entries.filter(entry => is_listed(entry, year))
}

// Whether the asset is brought into `year` from the year before.
spec fn is_held(entry: Entry, year: Int) -> Bool {
  entry.start.year < year and not is_disposed_before(entry, year)
}

spec fn value_held(entry: Entry, year: Int, precision: Precision) -> Int {
  if is_held(entry, year) { precision.nearest(value_entering(entry.asset, year)) } else { 0 }
}

spec fn cost_held(entry: Entry, year: Int, precision: Precision) -> Int {
  if is_held(entry, year) { precision.nearest(entry.asset.cost.units) } else { 0 }
}

// Whether each of a row's figures is the one for this asset and year.
spec fn is_row_of(row: Row, entry: Entry, year: Int, precision: Precision) -> Bool {
  Row { name, figures, cost, accumulated } = row
  whole_cost = precision.nearest(entry.asset.cost.units)
  left = precision.nearest(value_entering(entry.asset, year + 1))
  is_disposal_right = if entry.disposal is some(disposal) and disposal.date.year == year {
    figures.disposed.units == left
      and figures.proceeds.units == precision.nearest(disposal.proceeds.units)
      and figures.gain.units == precision.nearest(disposal.proceeds.units) - left
      and cost.disposed.units == whole_cost
      and accumulated.disposed.units == whole_cost - left
  } else {
    figures.disposed == 0
      and figures.proceeds == 0
      and figures.gain == 0
      and cost.disposed == 0
      and accumulated.disposed == 0
  }

  name == entry.name
    and is_disposal_right
    and figures.opening.units == value_held(entry, year, precision)
    and figures.added.units == (if entry.start.year == year { whole_cost } else { 0 })
    and figures.depreciation.units == precision.nearest(value_entering(entry.asset, year)) - left
    and figures.closing.units == value_held(entry, year + 1, precision)
    and cost.opening.units == cost_held(entry, year, precision)
    and cost.added == figures.added
    and cost.closing.units == cost_held(entry, year + 1, precision)
    and accumulated.opening.units
      == cost_held(entry, year, precision) - value_held(entry, year, precision)
    and accumulated.added == figures.depreciation
    and accumulated.closing.units
      == cost_held(entry, year + 1, precision) - value_held(entry, year + 1, precision)
}

// Whether there's one row for each asset that's listed, in the same order.
spec fn are_rows_of(rows: [Row], entries: [Entry], year: Int, precision: Precision) -> Bool {
  listed = listed_in(entries, year)
  rows.size == listed.size and every i, row in rows { is_row_of(row, listed[i], year, precision) }
}

spec fn Books.has_exact_totals(self) -> Bool {
  @total.opening == @rows.sum(row => row.figures.opening.units)
    and @total.added == @rows.sum(row => row.figures.added.units)
    and @total.depreciation == @rows.sum(row => row.figures.depreciation.units)
    and @total.disposed == @rows.sum(row => row.figures.disposed.units)
    and @total.closing == @rows.sum(row => row.figures.closing.units)
    and @total.proceeds == @rows.sum(row => row.figures.proceeds.units)
    and @total.gain == @rows.sum(row => row.figures.gain.units)
    and @cost.opening == @rows.sum(row => row.cost.opening.units)
    and @cost.added == @rows.sum(row => row.cost.added.units)
    and @cost.disposed == @rows.sum(row => row.cost.disposed.units)
    and @cost.closing == @rows.sum(row => row.cost.closing.units)
    and @accumulated.opening == @rows.sum(row => row.accumulated.opening.units)
    and @accumulated.added == @rows.sum(row => row.accumulated.added.units)
    and @accumulated.disposed == @rows.sum(row => row.accumulated.disposed.units)
    and @accumulated.closing == @rows.sum(row => row.accumulated.closing.units)
}

spec fn Row.is_balanced(self) -> Bool {
  @figures.opening + @figures.added - @figures.depreciation - @figures.disposed == @figures.closing
    and @figures.proceeds - @figures.disposed == @figures.gain
    and @cost.opening + @cost.added - @cost.disposed == @cost.closing
    and @accumulated.opening + @accumulated.added - @accumulated.disposed == @accumulated.closing
    and @cost.opening - @accumulated.opening == @figures.opening
    and @cost.closing - @accumulated.closing == @figures.closing
}

spec fn Books.is_balanced(self) -> Bool {
  @total.opening + @total.added - @total.depreciation - @total.disposed == @total.closing
    and @total.proceeds - @total.disposed == @total.gain
    and @cost.opening + @cost.added - @cost.disposed == @cost.closing
    and @accumulated.opening + @accumulated.added - @accumulated.disposed == @accumulated.closing
    and @cost.opening - @accumulated.opening == @total.opening
    and @cost.closing - @accumulated.closing == @total.closing
}

proof fn sums_balance(rows: [Row]) {
  require every row in rows { row.is_balanced() }
  claim rows.sum(row => row.figures.opening.units)
      + rows.sum(row => row.figures.added.units)
      - rows.sum(row => row.figures.depreciation.units)
      - rows.sum(row => row.figures.disposed.units)
    == rows.sum(row => row.figures.closing.units)
  claim rows.sum(row => row.figures.proceeds.units) - rows.sum(row => row.figures.disposed.units)
    == rows.sum(row => row.figures.gain.units)
  claim rows.sum(row => row.cost.opening.units)
      + rows.sum(row => row.cost.added.units)
      - rows.sum(row => row.cost.disposed.units)
    == rows.sum(row => row.cost.closing.units)
  claim rows.sum(row => row.accumulated.opening.units)
      + rows.sum(row => row.accumulated.added.units)
      - rows.sum(row => row.accumulated.disposed.units)
    == rows.sum(row => row.accumulated.closing.units)
  claim rows.sum(row => row.cost.opening.units) - rows.sum(row => row.accumulated.opening.units)
    == rows.sum(row => row.figures.opening.units)
  claim rows.sum(row => row.cost.closing.units) - rows.sum(row => row.accumulated.closing.units)
    == rows.sum(row => row.figures.closing.units)

  if not rows.is_empty() { sums_balance(rows[..rows.size - 1]) }
}

pub proof fn year_opens_as_the_last_closed(
  entries: [Entry],
  year: time.Year,
  precision: Precision,
) {
  require year < 9999
  claim close(entries, year + 1, precision).total.opening
    == close(entries, year, precision).total.closing
  claim close(entries, year + 1, precision).cost.opening
    == close(entries, year, precision).cost.closing
  claim close(entries, year + 1, precision).accumulated.opening
    == close(entries, year, precision).accumulated.closing
}

// Whether `other` has the entry's disposal too, if that's before `year`.
pub spec fn has_same_disposal(other: Entry, entry: Entry, year: Int) -> Bool {
  if entry.disposal is some(disposal) and disposal.date.year < year {
    other.disposal is some(held)
      and held.date == disposal.date
      and held.proceeds == disposal.proceeds
  }
}

// Whether two entries agree on all that the books for `year` are made from.
pub spec fn are_alike_in(a: Entry, b: Entry, year: Int) -> Bool {
  a.has_same_terms(b)
    and value_entering(a.asset, year) == value_entering(b.asset, year)
    and value_entering(a.asset, year + 1) == value_entering(b.asset, year + 1)
    and has_same_disposal(a, b, year + 1)
    and has_same_disposal(b, a, year + 1)
}

pub spec fn are_all_alike_in(a: [Entry], b: [Entry], year: Int) -> Bool {
  a.size == b.size and every i, entry in a { are_alike_in(entry, b[i], year) }
}

pub spec fn started_by(entries: [Entry], year: Int) -> [Entry] {
  entries.filter(entry => entry.start.year <= year)
}

pub proof fn alike_assets_close_alike(
  a: [Entry],
  b: [Entry],
  year: time.Year,
  precision: Precision,
) {
  require are_all_alike_in(started_by(a, year), started_by(b, year), year)
  claim close(a, year, precision) == close(b, year, precision)

  listed_have_started(a, year)
  listed_have_started(b, year)
  alike_assets_are_listed_alike(started_by(a, year), started_by(b, year), year)
  prove close(a, year, precision).rows == close(b, year, precision).rows
}

proof fn listed_have_started(entries: [Entry], year: Int) {
  claim listed_in(started_by(entries, year), year) == listed_in(entries, year)

  if not entries.is_empty() { listed_have_started(entries[..entries.size - 1], year) }
}

proof fn alike_assets_are_listed_alike(a: [Entry], b: [Entry], year: Int) {
  require are_all_alike_in(a, b, year)
  claim are_all_alike_in(listed_in(a, year), listed_in(b, year), year)

  if not a.is_empty() {
    alike_assets_are_listed_alike(a[..a.size - 1], b[..b.size - 1], year)
  }
}
