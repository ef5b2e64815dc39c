// An asset's useful life, counted in whole months.
import time

// A month, counted from January of year 0. Dates stop at year 9999, so the highest value is only
// ever the end of a span. Every span includes its first month and leaves out its end.
pub type Month = Int where 0 <= it <= 120_000

pub fn month_of(date: time.Date) -> Month { date.year * 12 + date.month - 1 }

pub data Life { start: Month, end: Month } where start < end

// Returns the life that begins with the whole of the date's month, or none if it would be empty
// or outlast the calendar.
pub fn Life.starting(date: time.Date, months: Int) -> Life? {
  start = month_of(date)
  end = try Month.of(try start.checked_add(months))
  if start < end { Life { start, end } } else { none }
}

pub fn Life.first_year(self) -> time.Year { @start / 12 }
pub fn Life.last_year(self) -> time.Year { (@end - 1) / 12 }

pub data Span { from: Month, to: Month } where from < to <= from + 12

pub fn Span.months(self) -> Int { @to - @from }

// Returns the months of `year` in which the asset is in service.
pub fn Life.span_in(self, year: time.Year) -> Span {
  require @first_year() <= year <= @last_year()

  Span { from: max(@start, year * 12), to: min(@end, year * 12 + 12) }
}
