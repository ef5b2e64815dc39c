// Proves how the books in whole units compare with the books to the cent. The program doesn't call
// this code.
part of ledger

// Whether an amount has no cents for the report to drop, and is less than a unit off.
spec fn is_near(shown: Money, exact: Money) -> Bool {
  shown.units % 100 == 0 and -100 < shown.units - exact.units < 100
}

// Whether it's also the nearest, with a half going up.
spec fn is_nearest(shown: Money, exact: Money) -> Bool {
  is_near(shown, exact) and -50 < shown.units - exact.units <= 50
}

spec fn each_amount(
  shown: Account<Money>,
  exact: Account<Money>,
  holds: fn(Money, Money) -> Bool,
) -> Bool {
  holds(shown.opening, exact.opening)
    and holds(shown.added, exact.added)
    and holds(shown.disposed, exact.disposed)
    and holds(shown.closing, exact.closing)
}

// Whether the row is the same asset's, with every amount but depreciation and the gain at its
// nearest unit. Those two are less than a unit off, and depreciation is never negative.
spec fn Row.is_rounded_from(self, exact: Row) -> Bool {
  @name == exact.name
    and is_nearest(@figures.opening, exact.figures.opening)
    and is_nearest(@figures.added, exact.figures.added)
    and is_nearest(@figures.disposed, exact.figures.disposed)
    and is_nearest(@figures.closing, exact.figures.closing)
    and is_nearest(@figures.proceeds, exact.figures.proceeds)
    and is_near(@figures.gain, exact.figures.gain)
    and each_amount(@cost, exact.cost, is_nearest)
    and @figures.depreciation >= 0
    and is_near(@figures.depreciation, exact.figures.depreciation)
    and each_amount(@accumulated, exact.accumulated, is_near)
}

// Every row balances too, so its depreciation is the nearest unit whenever that would balance.
pub proof fn whole_units_stay_close(entries: [Entry], year: time.Year) {
  spec shown = close(entries, year, :whole).rows
  spec exact = close(entries, year, :cents).rows
  claim shown.size == exact.size
  claim every i, row in shown { row.is_rounded_from(exact[i]) }
}
