fn date(text: Str) -> time.Date { time.Date.read(text) else panic("not a date") }

fn months_by_year(life: Life) -> List<(Int, Int)> {
  var months = List<(Int, Int)>()
  for year in life.first_year()..=life.last_year() {
    months.push((year, life.span_in(year).months()))
  }

  months
}

test "the starting month counts in full, whatever the day" {
  life = Life.starting(date(each("2024-10-01", "2024-10-31")), 24) else panic("a valid life")
  expect months_by_year(life) == [(2024, 3), (2025, 12), (2026, 9)]
}

test "a life that ends in December doesn't reach the next year" {
  life = Life.starting(date("2024-01-15"), 12) else panic("a valid life")
  expect months_by_year(life) == [(2024, 12)]
}

test "a life has at least one month, and ends within the calendar" {
  expect Life.starting(date("9999-12-31"), 1) is not none
  expect Life.starting(date("9999-12-31"), each(-1, 0, 2, Int.max_value())) is none
}
