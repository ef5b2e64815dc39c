// Compares the printed schedule with a plain model of README.md's rules. The model walks the
// calendar a month at a time, and shares no code with the program.
import ./register
import ./report

// Two of these add up to nearly the largest amount.
type Cents = Int where 0 <= it <= 4_600_000_000_000_000_000
type MonthIndex = Int where 0 <= it <= 59
type Months = Int where 1 <= it <= 72
type EarlyDay = Int where 1 <= it <= 8  // This leaves a day in any month for each of 20 revisions.
type WholePercent = Int where 0 <= it <= 250
type Digit = Int where 0 <= it <= 9
type Decimals = List<Digit> where it.size <= 10

// A revision comes `after` months after the one before it, and leaves `left` months of life.
data Change { after: MonthIndex, left: Months, day: EarlyDay = 1 }

// One asset. Its rate is `percent`, a point and `decimals`.
data Case {
  salvage: Cents,
  above_salvage: Cents,
  percent: WholePercent,
  decimals: Decimals = [],
  start: MonthIndex,
  start_day: EarlyDay = 1,
  life: Months,
  changes: List<Change> = [],
  prefers_years: Bool = false,  // Its rows give a life in years wherever that's exact.
  drops_zeros: Bool = false,    // Its row has 12.5 for 12.50, and 12 for 12.00.
}

// Months are counted from January 2020.
data Revised { month: Int, day: Int, life: Int }

// Places each revision inside the life that's running, so that the file is valid.
fn revisions_of(case: Case) -> List<Revised> {
  var revisions = List<Revised>(), month: Int = case.start, end = case.start + case.life
  var free_day: Int = case.start_day
  for change in case.changes.first_items(20) {
    after = change.after % (end - month)
    day = if after == 0 { free_day } else { change.day }
    month += after
    end = month + change.left
    free_day = day + 1
    revisions.push(Revised { month, day, life: end - case.start })
  }

  revisions
}

fn date_text(month: Int, day: Int) -> Text {
  "{2020 + month / 12}-{(month % 12 + 1).zero_pad(2)}-{day.zero_pad(2)}"
}

fn number_text(whole: Int, decimals: Str) -> Text {
  if decimals.is_empty() { "{whole}" } else { "{whole}.{decimals}" }
}

fn trim_zeros(digits: Str) -> Text {
  if digits.strip_suffix("0") is some(rest) { trim_zeros(rest) } else { digits }
}

fn Case.decimals_text(self) -> Text { @decimals.map(digit => "{digit}").join("") }

fn Case.amount_cell(self, cents: Int) -> Text {
  decimals = (cents % 100).zero_pad(2)
  number_text(cents / 100, if @drops_zeros { trim_zeros(decimals) } else { decimals })
}

fn Case.life_cell(self, months: Int) -> Text {
  if not @prefers_years or months % 3 != 0 { return "{months}m" }
  number_text(months / 12, ["", "25", "5", "75"][months % 12 / 3])
}

// The revisions come first and newest first, since the order of rows shouldn't matter.
fn file_of(case: Case, revisions: [Revised]) -> Text {
  var file = "asset,date,life,cost,salvage,rate\n"
  for revised in reverse revisions {
    file.add("A,{date_text(revised.month, revised.day)},{case.life_cell(revised.life)},,,\n")
  }

  amounts = "{case.amount_cell(case.salvage + case.above_salvage)},{case.amount_cell(case.salvage)}"
  terms = "{amounts},{number_text(case.percent, case.decimals_text())}%"
  file + "A,{date_text(case.start, case.start_day)},{case.life_cell(case.life)},{terms}\n"
}

// Returns the lines that are printed, without the spaces that line up the columns.
fn printed(file: Str) -> List<Text> {
  [entry] = register.read(file) else panic("one asset")
  report.section(entry).lines().map(line => line.words().list().join(" "))
}

fn printed_years(file: Str) -> List<Text> { printed(file).filter(line => line.starts_with("2")) }

fn grouped(number: Int) -> Text {
  if number < 1000 { "{number}" } else { "{grouped(number / 1000)},{(number % 1000).zero_pad(3)}" }
}

fn dollars(cents: Int) -> Text { "{grouped(cents / 100)}.{(cents % 100).zero_pad(2)}" }

fn life_words(months: Int) -> Text {
  (count, unit) = if months % 12 == 0 { (months / 12, "year") } else { (months, "month") }
  if count == 1 { "1 {unit}" } else { "{grouped(count)} {unit}s" }
}

fn nearest(numerator: i128, denominator: i128) -> i128 {
  numerator / denominator + if numerator % denominator * 2 >= denominator { 1 } else { 0 }
}

// The rate's share of `value` for some months, before it's stopped at salvage.
fn Case.at_rate(self, value: Int, months: Int) -> i128 {
  var numerator = i128(@percent), denominator: i128 = 100
  for digit in @decimals {
    (numerator, denominator) = (numerator * 10 + digit, denominator * 10)
  }

  nearest(numerator * value * months, denominator * 12)
}

fn expected_years(case: Case, revisions: [Revised]) -> List<Text> {
  var lines = List<Text>(), value = case.salvage + case.above_salvage, has_switched = false
  var month: Int = case.start, end = case.start + case.life
  while month < end {
    // For each month of this year in service, the end that's expected then.
    year = month / 12
    var ends = List<(Int, Int)>()
    while month / 12 == year and month < end {
      for revised in revisions {
        if revised.month == month { end = case.start + revised.life }
      }

      ends.push((month, end))
      month += 1
    }

    var straight = 0
    for run in ends.chunks_by(pair => pair.1) {
      (first, run_end) = run[0]
      straight += Int(nearest(i128(value - case.salvage - straight) * run.size, run_end - first))
    }

    declining = Int(min(case.at_rate(value, ends.size), i128(value - case.salvage)))
    if straight > declining { has_switched = true }
    amount = if has_switched { straight } else { declining }
    value -= amount
    method = if has_switched { "straight line" } else { "declining balance" }
    lines.push("{2020 + year} {ends.size} {method} {dollars(amount)} {dollars(value)}")
  }

  lines
}

fn expected(case: Case, revisions: [Revised]) -> List<Text> {
  rate = number_text(case.percent, trim_zeros(case.decimals_text()))
  cost = case.salvage + case.above_salvage
  var lines: List<Text> = [
    "A",
    "Cost {dollars(cost)}, salvage {dollars(case.salvage)}, rate {rate}%",
    "Life of {life_words(case.life)} from {date_text(case.start, case.start_day)}",
  ]
  for revised in revisions {
    date = date_text(revised.month, revised.day)
    lines.push("Revised to {life_words(revised.life)} in all on {date}")
  }

  lines.push("Year Months Method Depreciation Value left")
  lines + expected_years(case, revisions)
}

fn expect_as_modeled(case: Case) {
  revisions = revisions_of(case)
  expect printed(file_of(case, revisions)) == expected(case, revisions)
}

test "the printed schedule matches the model" (case: Case) { expect_as_modeled(case) }

// The cost is so large that the rate's tenth decimal place moves the cents.
test "a rate with any number of decimal places, and a life in years, match the model" {
  decimals: List<Digit> = [5, 0, 1, 4, 2, 8, 5, 7, 1, 4]
  case = Case {
    salvage: 1050,
    above_salvage: 987_654_321_012_345_678,
    percent: each(0, 66),
    decimals: decimals[..each(0..=10)],
    start: 4,
    life: each(3, 60, 63, 66, 69),
    changes: [Change { after: 18, left: 15 }],
    prefers_years: true,
    drops_zeros: true,
  }

  expect_as_modeled(case)
}

test "adding a revision to the file leaves the earlier years as they were printed" (case: Case) {
  revisions = revisions_of(case)
  for index, revised in revisions {
    earlier = revised.month / 12 - case.start / 12
    before = printed_years(file_of(case, revisions[..index]))
    expect printed_years(file_of(case, revisions))[..earlier] == before[..earlier]
  }
}

test "a few cents match the model, where rounding and ties matter most" {
  case = Case {
    salvage: each(0, 7),
    above_salvage: each(0, 1, 2, 5, 13),
    percent: each(0, 40, 50, 200),
    start: each(0, 6, 11),
    life: each(1, 13, 48),
    changes: [Change { after: 8, left: each(1, 30) }],
  }

  expect_as_modeled(case)
}
