import ./helpers { date }

fn months_by_year(life: Life) -> List<(Int, Int)> {
  var months = List<(Int, Int)>()
  for year in life.first_year()..=life.last_year() {
    months.push((year, life.span_in(year).months()))
  }

  months
}

test "the starting month counts in full, whatever the day" {
  life = Life.starting(date(each("2024-10-01", "2024-10-31")), 24)
  expect months_by_year(life) == [(2024, 3), (2025, 12), (2026, 9)]
}

test "a life that ends in December doesn't reach the next year" {
  life = Life.starting(date("2024-01-15"), 12)
  expect months_by_year(life) == [(2024, 12)]
}

test "a life ends within the calendar" {
  expect Life.starting(date("9999-12-31"), 1).last_year() == 9999
  expect Life.starting(date("9999-12-31"), each(2, Int.max_value())) fails :past_calendar
}

test "a revision counts from the start, and applies from its own month" {
  var life = Life.starting(date("2024-10-01"), 24)
  life.revise(date("2025-06-30"), 40)
  expect months_by_year(life) == [(2024, 3), (2025, 12), (2026, 12), (2027, 12), (2028, 1)]
  expect life.end_as_of(month_of(date("2025-05-31"))) == life.start() + 24
  expect life.end_as_of(month_of(date("2025-06-01"))) == life.start() + 40
}

test "a revision's month has to be in both the old life and the new one" {
  var life = Life.starting(date("2024-01-01"), 24)
  expect life.revise(date("2026-01-01"), 60) fails :already_ended
  expect life.revise(date("2025-12-31"), 23) fails :ends_too_soon
  expect life.revise(date("2025-12-31"), 100_000) fails :past_calendar
  life.revise(date("2025-12-31"), 24)
}
