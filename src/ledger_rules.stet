// Says what a year's books have to hold, for the claims in ledger.stet. The program doesn't call
// this code. Its amounts are in cents.
part of ledger

import ./schedule { Asset }

// The value that the schedule leaves after all of its lines before `year`.
spec fn value_entering(asset: Asset, year: Int) -> Int {
  (schedule.lines_before(year, schedule.build(asset)).last()?.value_left else asset.cost).units
}

spec fn is_disposed_before(entry: Entry, year: Int) -> Bool {
  entry.disposal is some(disposal) and disposal.date.year < year
}

// Whether the asset started by the year's end, and wasn't disposed of in an earlier year.
spec fn is_reported(entry: Entry, year: Int) -> Bool {
  entry.start.year <= year and not is_disposed_before(entry, year)
}

spec fn reported_in(entries: [Entry], year: Int) -> [Entry] {
  entries.filter(entry => is_reported(entry, year))
}

// Whether the asset is brought into `year` from the year before.
spec fn is_held(entry: Entry, year: Int) -> Bool {
  entry.start.year < year and not is_disposed_before(entry, year)
}

spec fn value_held(entry: Entry, year: Int, precision: Precision) -> Int {
  if is_held(entry, year) { precision.nearest(value_entering(entry.asset, year)) } else { 0 }
}

spec fn cost_held(entry: Entry, year: Int, precision: Precision) -> Int {
  if is_held(entry, year) { precision.nearest(entry.asset.cost.units) } else { 0 }
}

// Whether each of a row's figures is the one for this asset and year.
spec fn is_row_of(row: ReportRow, entry: Entry, year: Int, precision: Precision) -> Bool {
  ReportRow { name, figures, cost, accumulated } = row
  asset_cost = precision.nearest(entry.asset.cost.units)
  left = precision.nearest(value_entering(entry.asset, year + 1))
  is_disposal_right = if entry.disposal is some(disposal) and disposal.date.year == year {
    figures.disposed.units == left
      and figures.proceeds.units == precision.nearest(disposal.proceeds.units)
      and figures.gain.units == precision.nearest(disposal.proceeds.units) - left
      and cost.disposed.units == asset_cost
      and accumulated.disposed.units == asset_cost - left
  } else {
    figures.disposed == 0
      and figures.proceeds == 0
      and figures.gain == 0
      and cost.disposed == 0
      and accumulated.disposed == 0
  }

  name == entry.name
    and is_disposal_right
    and figures.opening.units == value_held(entry, year, precision)
    and figures.added.units == (if entry.start.year == year { asset_cost } else { 0 })
    and figures.depreciation.units == precision.nearest(value_entering(entry.asset, year)) - left
    and figures.closing.units == value_held(entry, year + 1, precision)
    and cost.opening.units == cost_held(entry, year, precision)
    and cost.added == figures.added
    and cost.closing.units == cost_held(entry, year + 1, precision)
    and accumulated.opening.units
      == cost_held(entry, year, precision) - value_held(entry, year, precision)
    and accumulated.added == figures.depreciation
    and accumulated.closing.units
      == cost_held(entry, year + 1, precision) - value_held(entry, year + 1, precision)
}

// Whether there's one row for each asset that's reported, in the same order.
spec fn are_rows_of(rows: [ReportRow], entries: [Entry], year: Int, precision: Precision) -> Bool {
  reported = reported_in(entries, year)
  rows.size == reported.size
    and every i, row in rows { is_row_of(row, reported[i], year, precision) }
}

spec fn Books.has_exact_totals(self) -> Bool {
  @total.opening == @rows.sum(row => row.figures.opening.units)
    and @total.added == @rows.sum(row => row.figures.added.units)
    and @total.depreciation == @rows.sum(row => row.figures.depreciation.units)
    and @total.disposed == @rows.sum(row => row.figures.disposed.units)
    and @total.closing == @rows.sum(row => row.figures.closing.units)
    and @total.proceeds == @rows.sum(row => row.figures.proceeds.units)
    and @total.gain == @rows.sum(row => row.figures.gain.units)
    and @cost.opening == @rows.sum(row => row.cost.opening.units)
    and @cost.added == @rows.sum(row => row.cost.added.units)
    and @cost.disposed == @rows.sum(row => row.cost.disposed.units)
    and @cost.closing == @rows.sum(row => row.cost.closing.units)
    and @accumulated.opening == @rows.sum(row => row.accumulated.opening.units)
    and @accumulated.added == @rows.sum(row => row.accumulated.added.units)
    and @accumulated.disposed == @rows.sum(row => row.accumulated.disposed.units)
    and @accumulated.closing == @rows.sum(row => row.accumulated.closing.units)
}

spec fn ReportRow.is_balanced(self) -> Bool {
  @figures.opening + @figures.added - @figures.depreciation - @figures.disposed == @figures.closing
    and @figures.proceeds - @figures.disposed == @figures.gain
    and @cost.opening + @cost.added - @cost.disposed == @cost.closing
    and @accumulated.opening + @accumulated.added - @accumulated.disposed == @accumulated.closing
    and @cost.opening - @accumulated.opening == @figures.opening
    and @cost.closing - @accumulated.closing == @figures.closing
}

spec fn Books.is_balanced(self) -> Bool {
  @total.opening + @total.added - @total.depreciation - @total.disposed == @total.closing
    and @total.proceeds - @total.disposed == @total.gain
    and @cost.opening + @cost.added - @cost.disposed == @cost.closing
    and @accumulated.opening + @accumulated.added - @accumulated.disposed == @accumulated.closing
    and @cost.opening - @accumulated.opening == @total.opening
    and @cost.closing - @accumulated.closing == @total.closing
}
