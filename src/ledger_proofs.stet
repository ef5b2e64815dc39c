// Proves that the totals balance, and how two sets of books compare: from one year to the next, in
// whole units and to the cent, and for assets that only differ later. The program doesn't call this
// code.
part of ledger

import ./life { year_past_calendar }

proof fn sums_balance(rows: [ReportRow]) {
  require every row in rows { row.is_balanced() }
  claim rows.sum(row => row.figures.opening.units)
      + rows.sum(row => row.figures.added.units)
      - rows.sum(row => row.figures.depreciation.units)
      - rows.sum(row => row.figures.disposed.units)
    == rows.sum(row => row.figures.closing.units)
  claim rows.sum(row => row.figures.proceeds.units) - rows.sum(row => row.figures.disposed.units)
    == rows.sum(row => row.figures.gain.units)
  claim rows.sum(row => row.cost.opening.units)
      + rows.sum(row => row.cost.added.units)
      - rows.sum(row => row.cost.disposed.units)
    == rows.sum(row => row.cost.closing.units)
  claim rows.sum(row => row.accumulated.opening.units)
      + rows.sum(row => row.accumulated.added.units)
      - rows.sum(row => row.accumulated.disposed.units)
    == rows.sum(row => row.accumulated.closing.units)
  claim rows.sum(row => row.cost.opening.units) - rows.sum(row => row.accumulated.opening.units)
    == rows.sum(row => row.figures.opening.units)
  claim rows.sum(row => row.cost.closing.units) - rows.sum(row => row.accumulated.closing.units)
    == rows.sum(row => row.figures.closing.units)

  if not rows.is_empty() { sums_balance(rows[..rows.size - 1]) }
}

pub proof fn year_opens_as_the_last_closed(
  entries: [Entry],
  year: time.Year,
  precision: Precision,
) {
  require year + 1 < year_past_calendar
  claim close(entries, year + 1, precision).total.opening
    == close(entries, year, precision).total.closing
  claim close(entries, year + 1, precision).cost.opening
    == close(entries, year, precision).cost.closing
  claim close(entries, year + 1, precision).accumulated.opening
    == close(entries, year, precision).accumulated.closing
}

// Whether an amount has no cents for the report to drop, and is less than a unit off.
spec fn is_near(shown: Money, exact: Money) -> Bool {
  shown.units % 100 == 0 and -100 < shown.units - exact.units < 100
}

// Whether it's also the nearest, with a half going up.
spec fn is_nearest(shown: Money, exact: Money) -> Bool {
  is_near(shown, exact) and -50 < shown.units - exact.units <= 50
}

spec fn each_amount(
  shown: Account<Money>,
  exact: Account<Money>,
  holds: fn(Money, Money) -> Bool,
) -> Bool {
  holds(shown.opening, exact.opening)
    and holds(shown.added, exact.added)
    and holds(shown.disposed, exact.disposed)
    and holds(shown.closing, exact.closing)
}

// Whether the row is the same asset's, with every amount but depreciation and the gain at its
// nearest unit. Those two are less than a unit off, and depreciation is never negative.
spec fn ReportRow.is_rounded_from(self, exact: ReportRow) -> Bool {
  @name == exact.name
    and is_nearest(@figures.opening, exact.figures.opening)
    and is_nearest(@figures.added, exact.figures.added)
    and is_nearest(@figures.disposed, exact.figures.disposed)
    and is_nearest(@figures.closing, exact.figures.closing)
    and is_nearest(@figures.proceeds, exact.figures.proceeds)
    and is_near(@figures.gain, exact.figures.gain)
    and each_amount(@cost, exact.cost, is_nearest)
    and @figures.depreciation >= 0
    and is_near(@figures.depreciation, exact.figures.depreciation)
    and each_amount(@accumulated, exact.accumulated, is_near)
}

// Every row balances too, so its depreciation is the nearest unit whenever that would balance.
pub proof fn whole_units_stay_close(entries: [Entry], year: time.Year) {
  spec shown = close(entries, year, :whole).rows
  spec exact = close(entries, year, :cents).rows
  claim shown.size == exact.size
  claim every i, row in shown { row.is_rounded_from(exact[i]) }
}

// Whether `other` has the entry's disposal too, if that's before `year`.
pub spec fn has_same_disposal(other: Entry, entry: Entry, year: Int) -> Bool {
  if entry.disposal is some(disposal) and disposal.date.year < year {
    other.disposal is some(held)
      and held.date == disposal.date
      and held.proceeds == disposal.proceeds
  }
}

// Whether two entries agree on all that the books for `year` are made from.
pub spec fn are_alike_in(a: Entry, b: Entry, year: Int) -> Bool {
  a.has_same_terms(b)
    and value_entering(a.asset, year) == value_entering(b.asset, year)
    and value_entering(a.asset, year + 1) == value_entering(b.asset, year + 1)
    and has_same_disposal(a, b, year + 1)
    and has_same_disposal(b, a, year + 1)
}

pub spec fn are_all_alike_in(a: [Entry], b: [Entry], year: Int) -> Bool {
  a.size == b.size and every i, entry in a { are_alike_in(entry, b[i], year) }
}

pub spec fn started_by(entries: [Entry], year: Int) -> [Entry] {
  entries.filter(entry => entry.start.year <= year)
}

// The books for a year depend only on the assets that have started, and on what they did until
// then.
pub proof fn alike_assets_close_alike(
  a: [Entry],
  b: [Entry],
  year: time.Year,
  precision: Precision,
) {
  require are_all_alike_in(started_by(a, year), started_by(b, year), year)
  claim close(a, year, precision) == close(b, year, precision)

  reported_have_started(a, year)
  reported_have_started(b, year)
  alike_assets_are_reported_alike(started_by(a, year), started_by(b, year), year)
  prove close(a, year, precision).rows == close(b, year, precision).rows
}

proof fn reported_have_started(entries: [Entry], year: Int) {
  claim reported_in(started_by(entries, year), year) == reported_in(entries, year)

  if not entries.is_empty() { reported_have_started(entries[..entries.size - 1], year) }
}

proof fn alike_assets_are_reported_alike(a: [Entry], b: [Entry], year: Int) {
  require are_all_alike_in(a, b, year)
  claim are_all_alike_in(reported_in(a, year), reported_in(b, year), year)

  if not a.is_empty() {
    alike_assets_are_reported_alike(a[..a.size - 1], b[..b.size - 1], year)
  }
}
