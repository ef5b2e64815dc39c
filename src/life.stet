// An asset's useful life, counted in whole months.
import time

const calendar_end = 10_000 * 12  // Dates stop at year 9999.

// The first year past the calendar's end, for claims. The code doesn't use it, so that they check
// `calendar_end` too.
pub const year_past_calendar = 10_000

// A month, counted from January of year 0. A life or a span leaves out the month that's its end.
pub type Month = Int where 0 <= it <= calendar_end

pub fn month_of(date: time.Date) -> Month { date.year * 12 + date.month - 1 }

// From one month on, the life is expected to last until `end`.
data Estimate { from: Month, end: Month } where from < end

// The first estimate is the original life, and each later one is a revision.
pub type Life { estimates: List<Estimate> } where not estimates.is_empty()
  // Revisions are in order, and each comes while the life before it is still running.
  claim every i in 0..@estimates.size {
    every j in i..@estimates.size { @estimates[i].from <= @estimates[j].from }
  }
  claim every i in 1..@estimates.size { @estimates[i].from < @estimates[i - 1].end }

// Why a life can't be given or revised.
pub table Refusal | message: Str {
  past_calendar   | "the life runs past the year 9999"
  already_ended   | "the asset's life ended before this month, so it can't be revised"
  ends_too_soon   | "the new life, counted from the asset's start, ends before this month"
}

fn month_after(start: Month, months: Int) -> Month {
  require months > 0

  if months > calendar_end - start { fail Refusal.past_calendar }
  start + months
}

// Returns the life that begins with the whole of the date's month.
pub fn Life.starting(date: time.Date, months: Int) -> Life {
  require months > 0
  spec first = date.year * 12 + date.month - 1
  claim succeeds == (first + months <= year_past_calendar * 12)
  claim if succeeds { result.start() == first and result.end() == first + months }
  claim if succeeds {
    every month in first..first + months { result.expected_end(month) == first + months }
  }

  start = month_of(date)
  Life { estimates: [Estimate { from: start, end: month_after(start, months) }] }
}

pub fn Life.start(self) -> Month { @estimates[0].from }

fn Life.latest(self) -> Estimate { @estimates[@estimates.size - 1] }

// The end after all of the revisions.
pub fn Life.end(self) -> Month { @latest().end }

spec fn last_end_by(estimates: [Estimate], month: Int) -> Int {
  last = estimates.last() else return 0
  if last.from <= month { last.end } else { last_end_by(estimates[..estimates.size - 1], month) }
}

// The end given by the last estimate that was made in `month` or before it.
pub spec fn Life.expected_end(self, month: Int) -> Int { last_end_by(@estimates, month) }

// The end that was expected in `month`, before any later revision.
pub fn Life.end_as_of(self, month: Month) -> Month {
  require @start() <= month
  claim result == @expected_end(month)
  claim if month < @end() { month < result }
  claim if month >= @end() - 1 { result == @end() }

  at = @estimates.partition_point(estimate => estimate.from <= month) - 1
  @estimates[at].end
}

// Revisions have to be made in order of date.
pub fn Life.is_in_order(self, date: time.Date) -> Bool { month_of(date) >= @latest().from }

// Makes the whole life `months` long, from the date's month on.
pub fn Life.revise(edit self, date: time.Date, months: Int) {
  require months > 0 and @is_in_order(date)
  spec first = date.year * 12 + date.month - 1
  spec new_end = (old @start()) + months
  claim succeeds == (first < (old self).end() and first < new_end <= year_past_calendar * 12)
  claim if fails { self == old self } else { @start() == (old self).start() and @end() == new_end }
  claim if succeeds {
    every month: Int {
      @expected_end(month) == if month < first { (old self).expected_end(month) } else { new_end }
    }
  }

  from = month_of(date)
  if from >= @end() { fail Refusal.already_ended }
  end = month_after(@start(), months)
  if end <= from { fail Refusal.ends_too_soon }
  @estimates.push(Estimate { from, end })
}

pub fn Life.first_year(self) -> time.Year {
  claim result * 12 <= @start() < result * 12 + 12

  @start() / 12
}

pub fn Life.last_year(self) -> time.Year {
  claim result * 12 < @end() <= result * 12 + 12

  (@end() - 1) / 12
}

pub data Span { from: Month, to: Month } where from < to <= from + 12

pub fn Span.months(self) -> Int { @to - @from }

// Returns the months of `year` in which the asset is in service.
pub fn Life.span_in(self, year: time.Year) -> Span {
  require @first_year() <= year <= @last_year()

  Span { from: max(@start(), year * 12), to: min(@end(), year * 12 + 12) }
}
