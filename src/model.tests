// Compares what's printed with a plain model of README.md's rules. The model walks the
// calendar a month at a time, and shares no code with the program.
import random
import sim
import ./ledger
import ./money { Precision }
import ./register
import ./report

// Two of these add up to nearly the largest amount.
type Cents = Int where 0 <= it <= 4_600_000_000_000_000_000
type MonthIndex = Int where 0 <= it <= 59
type Months = Int where 1 <= it <= 72
type EarlyDay = Int where 1 <= it <= 8  // This leaves a day in any month for each of 20 revisions.
type WholePercent = Int where 0 <= it <= 250
type Digit = Int where 0 <= it <= 9
type Decimals = List<Digit> where it.size <= 10

// A revision comes `after` months after the one before it, and leaves `left` months of life.
data Change { after: MonthIndex, left: Months, day: EarlyDay = 1 }

// A disposal comes `after` months after the start or the last revision, which may be past the life.
data Sale { after: MonthIndex, day: EarlyDay = 1, proceeds: Cents }

// One asset. Its rate is `percent`, a point and `decimals`.
data Case {
  salvage: Cents,
  above_salvage: Cents,
  percent: WholePercent,
  decimals: Decimals = [],
  start: MonthIndex,
  start_day: EarlyDay = 1,
  life: Months,
  changes: List<Change> = [],
  sale: Sale? = none,
  prefers_years: Bool = false,  // Its rows give a life in years wherever that's exact.
  drops_zeros: Bool = false,    // Its row has 12.5 for 12.50, and 12 for 12.00.
}

// Months are counted from January 2020.
data Revised { month: Int, day: Int, life: Int }

// Places each revision inside the life that's running, so that the file is valid.
fn revisions_of(case: Case) -> List<Revised> {
  var revisions = List<Revised>(), month: Int = case.start, end = case.start + case.life
  var free_day: Int = case.start_day
  for change in case.changes.first_items(20) {
    after = change.after % (end - month)
    day = if after == 0 { free_day } else { change.day }
    month += after
    end = month + change.left
    free_day = day + 1
    revisions.push(Revised { month, day, life: end - case.start })
  }

  revisions
}

data Disposed { month: Int, day: Int, proceeds: Int }

fn disposal_of(case: Case, revisions: [Revised]) -> Disposed? {
  sale = try case.sale
  (month, free_day) = if revisions.last() is some(last) {
    (last.month, last.day + 1)
  } else {
    (case.start, case.start_day)
  }

  day = if sale.after == 0 { free_day } else { sale.day }
  Disposed { month: month + sale.after, day, proceeds: sale.proceeds }
}

fn date_text(month: Int, day: Int) -> Text {
  "{2020 + month / 12}-{(month % 12 + 1).zero_pad(2)}-{day.zero_pad(2)}"
}

fn number_text(whole: Int, decimals: Str) -> Text {
  if decimals.is_empty() { "{whole}" } else { "{whole}.{decimals}" }
}

fn trim_zeros(digits: Str) -> Text {
  if digits.strip_suffix("0") is some(rest) { trim_zeros(rest) } else { digits }
}

fn Case.decimals_text(self) -> Text { @decimals.map(digit => "{digit}").join("") }

fn Case.amount_cell(self, cents: Int) -> Text {
  decimals = (cents % 100).zero_pad(2)
  number_text(cents / 100, if @drops_zeros { trim_zeros(decimals) } else { decimals })
}

fn Case.life_cell(self, months: Int) -> Text {
  if not @prefers_years or months % 3 != 0 { return "{months}m" }
  number_text(months / 12, ["", "25", "5", "75"][months % 12 / 3])
}

// An asset as the file has it.
data Listed { name: Text, case: Case, revisions: List<Revised>, disposal: Disposed? }

// A careless match would mix these up, and they aren't in alphabetical order.
const names: List<Text> = ["van", "Van", "Van b", "Desk"]

type Cases = List<Case> where 1 <= it.size <= names.size

fn listed(cases: [Case]) -> List<Listed> {
  List.filled_by(cases.size, at => {
    revisions = revisions_of(cases[at])
    Listed {
      name: names[at],
      case: cases[at],
      revisions,
      disposal: disposal_of(cases[at], revisions),
    }
  })
}

fn Listed.row(self) -> Text {
  cost = @case.amount_cell(@case.salvage + @case.above_salvage)
  rate = number_text(@case.percent, @case.decimals_text())
  terms = "{@case.life_cell(@case.life)},{cost},{@case.amount_cell(@case.salvage)},{rate}%"
  "{@name},{date_text(@case.start, @case.start_day)},{terms}"
}

// The assets' rows are in order, and the seed scatters the other rows anywhere among them.
// There's a proceeds column only if it's needed.
fn file_of(assets: [Listed], seed: u64) -> Text {
  has_proceeds = assets.any(asset => asset.disposal is not none)
  (last_heading, last_cell) = if has_proceeds { (",proceeds", ",") } else { ("", "") }
  var rows = assets.map(asset => "{asset.row()}{last_cell}\n"), rng = random.new(seed)
  for asset in assets {
    for revised in asset.revisions {
      cells = "{date_text(revised.month, revised.day)},{asset.case.life_cell(revised.life)}"
      rows.insert(rng.below(rows.size + 1), "{asset.name},{cells},,,{last_cell}\n")
    }

    if asset.disposal is some(disposed) {
      cells =
        "{date_text(disposed.month, disposed.day)},,,,,{asset.case.amount_cell(disposed.proceeds)}"
      rows.insert(rng.below(rows.size + 1), "{asset.name},{cells}\n")
    }
  }

  "asset,date,life,cost,salvage,rate{last_heading}\n" + rows.join("")
}

// Returns the lines that are printed for each asset, without the spaces that line up the columns.
fn printed(file: Str) -> List<List<Text>> {
  register.read(file).map(entry => {
    report.section(entry).lines().map(line => line.words().list().join(" "))
  })
}

fn grouped(number: i128) -> Text {
  if number < 1000 {
    "{number}"
  } else {
    "{grouped(number / 1000)},{Int(number % 1000).zero_pad(3)}"
  }
}

fn dollars(cents: i128) -> Text {
  if cents < 0 { return "-{dollars(-cents)}" }
  "{grouped(cents / 100)}.{Int(cents % 100).zero_pad(2)}"
}

fn life_words(months: Int) -> Text {
  (count, unit) = if months % 12 == 0 { (months / 12, "year") } else { (months, "month") }
  if count == 1 { "1 {unit}" } else { "{grouped(count)} {unit}s" }
}

fn nearest(numerator: i128, denominator: i128) -> i128 {
  numerator / denominator + if numerator % denominator * 2 >= denominator { 1 } else { 0 }
}

// The rate's share of `value` for some months, before it's stopped at salvage.
fn Case.at_rate(self, value: Int, months: Int) -> i128 {
  var numerator = i128(@percent), denominator: i128 = 100
  for digit in @decimals {
    (numerator, denominator) = (numerator * 10 + digit, denominator * 10)
  }

  nearest(numerator * value * months, denominator * 12)
}

fn Listed.cost(self) -> Int { @case.salvage + @case.above_salvage }

fn Listed.is_gone_in(self, month: Int) -> Bool {
  @disposal is some(disposed) and disposed.month <= month
}

// One year of a schedule, in cents.
data Worked { year: Int, months: Int, method: Text, amount: Int, value: Int }

fn expected_years(asset: Listed) -> List<Worked> {
  Listed { case, revisions, .. } = asset
  var years = List<Worked>(), value = asset.cost(), has_switched = false
  var month: Int = case.start, end = case.start + case.life
  while month < end and not asset.is_gone_in(month) {
    // For each month of this year in service, the end that's expected then.
    year = month / 12
    var ends = List<(Int, Int)>()
    while month / 12 == year and month < end and not asset.is_gone_in(month) {
      for revised in revisions {
        if revised.month == month { end = case.start + revised.life }
      }

      ends.push((month, end))
      month += 1
    }

    var straight = 0
    for run in ends.chunks_by(pair => pair.1) {
      (first, run_end) = run[0]
      straight += Int(nearest(i128(value - case.salvage - straight) * run.size, run_end - first))
    }

    declining = Int(min(case.at_rate(value, ends.size), i128(value - case.salvage)))
    if straight > declining { has_switched = true }
    amount = if has_switched { straight } else { declining }
    value -= amount
    method = if has_switched { "straight line" } else { "declining balance" }
    years.push(Worked { year: 2020 + year, months: ends.size, method, amount, value })
  }

  years
}

fn outcome(gain: Int) -> Text {
  if gain == 0 { return "no gain or loss" }
  if gain > 0 { "a gain of {dollars(gain)}" } else { "a loss of {dollars(-gain)}" }
}

fn expected(asset: Listed) -> List<Text> {
  Listed { name, case, revisions, disposal } = asset
  rate = number_text(case.percent, trim_zeros(case.decimals_text()))
  cost = asset.cost()
  var lines: List<Text> = [
    name,
    "Cost {dollars(cost)}, salvage {dollars(case.salvage)}, rate {rate}%",
    "Life of {life_words(case.life)} from {date_text(case.start, case.start_day)}",
  ]
  for revised in revisions {
    date = date_text(revised.month, revised.day)
    lines.push("Revised to {life_words(revised.life)} in all on {date}")
  }

  lines.push("Year Months Method Depreciation Value left")
  years = expected_years(asset)
  for Worked { year, months, method, amount, value } in years {
    lines.push("{year} {months} {method} {dollars(amount)} {dollars(value)}")
  }

  if disposal is some(Disposed { month, day, proceeds }) {
    gain = proceeds - (cost - years.sum(year => year.amount))
    lines.push("Disposed of on {date_text(month, day)} for {dollars(proceeds)}, {outcome(gain)}")
  }

  lines
}

fn expect_as_modeled(cases: [Case], seed: u64 = 0) {
  assets = listed(cases)
  expect printed(file_of(assets, seed)) == assets.map(asset => expected(asset))
}

// The model works out each asset alone, so a revision that reached another one would show.
test "the printed schedules match the model" (cases: Cases, seed: u64) {
  expect_as_modeled(cases, seed)
}

test "assets that are revised on the same days each follow their own revisions" (seed: u64) {
  cases = [6, 12, 30, 50].map(left => Case {
    salvage: 100,
    above_salvage: 1_000_000,
    percent: 30,
    start: 3,
    life: 48,
    changes: [Change { after: 14, left }, Change { after: 5, left }],
  })

  expect_as_modeled(cases, seed)
}

// The cost is so large that the rate's tenth decimal place moves the cents.
test "a rate with any number of decimal places, and a life in years, match the model" {
  decimals: List<Digit> = [5, 0, 1, 4, 2, 8, 5, 7, 1, 4]
  case = Case {
    salvage: 1050,
    above_salvage: 987_654_321_012_345_678,
    percent: each(0, 66),
    decimals: decimals[..each(0..=10)],
    start: 4,
    life: each(3, 60, 63, 66, 69),
    changes: [Change { after: 18, left: 15 }],
    prefers_years: true,
    drops_zeros: true,
  }

  expect_as_modeled([case])
}

// Whether each revision comes while the life before it is still running.
fn Listed.is_valid(self) -> Bool {
  var end = @case.start + @case.life
  for revised in @revisions {
    if revised.month >= end { return false }
    end = @case.start + revised.life
  }

  true
}

fn years_before(year: Int, lines: [Text]) -> List<Text> {
  lines.filter(line => line.cut(' ').0.to_int() is some(shown) and shown < year)
}

// Leaves each revision out in turn, both alone and with all that follow it.
test "adding a revision changes no earlier year and no other asset" (cases: Cases, seed: u64) {
  assets = listed(cases)
  after = printed(file_of(assets, seed))
  at = Sim.below(assets.size)
  for index, revised in assets[at].revisions {
    for end in [index + 1, assets[at].revisions.size] {
      var fewer = copy assets
      fewer[at].revisions.remove_range(index, end)
      if not fewer[at].is_valid() {
        expect printed(file_of(fewer, seed)) fails register.BadFile { .. }
        continue
      }

      before = printed(file_of(fewer, seed))
      year = 2020 + revised.month / 12
      expect years_before(year, after[at]).size == revised.month / 12 - cases[at].start / 12
      expect years_before(year, after[at]) == years_before(year, before[at])
      expect after[..at] == before[..at] and after[at + 1..] == before[at + 1..]
    }
  }
}

test "adding a disposal changes no earlier year and no other asset" (cases: Cases, seed: u64) {
  assets = listed(cases)
  after = printed(file_of(assets, seed))
  for at, asset in assets {
    disposed = asset.disposal else continue
    var fewer = copy assets
    fewer[at].disposal = none
    before = printed(file_of(fewer, seed))
    year = 2020 + disposed.month / 12
    expect years_before(year, after[at]) == years_before(year, before[at])
    expect after[..at] == before[..at] and after[at + 1..] == before[at + 1..]
  }
}

test "a disposal in any month of a revised life, or after it, matches the model" {
  case = Case {
    salvage: 5000,
    above_salvage: 1_000_001,
    percent: each(0, 45),
    start: each(0, 11),
    life: 30,
    changes: each([], [Change { after: 14, left: 3 }], [Change { after: 14, left: 25 }]),
    sale: Sale { after: each(0..=32), proceeds: 5000 },
  }

  expect_as_modeled([case])
}

test "a few cents match the model, where rounding and ties matter most" {
  case = Case {
    salvage: each(0, 7),
    above_salvage: each(0, 1, 2, 5, 13),
    percent: each(0, 40, 50, 200),
    start: each(0, 6, 11),
    life: each(1, 13, 48),
    changes: [Change { after: 8, left: each(1, 30) }],
  }

  expect_as_modeled([case])
}

fn printed_report(file: Str, year: Int, precision: Precision) -> List<Text> {
  text = report.year_report(ledger.close(register.read(file), year, precision))
  text.lines().map(line => line.words().list().join(" "))
}

fn amounts_line(name: Str, amounts: [i128], precision: Precision) -> Text {
  shown = amounts.map(cents => {
    if precision is :whole { Text(dollars(cents).trim_suffix(".00")) } else { dollars(cents) }
  })

  "{name} {shown.join(" ")}"
}

// The amounts in an asset's row of a year report, or in its total, in cents.
data Amounts {
  opening: i128 = 0,
  added: i128 = 0,
  depreciation: i128 = 0,
  disposed: i128 = 0,
  closing: i128 = 0,
  proceeds: i128 = 0,
  gain: i128 = 0,
}

fn Amounts.add(edit self, row: Amounts) {
  @opening += row.opening
  @added += row.added
  @depreciation += row.depreciation
  @disposed += row.disposed
  @closing += row.closing
  @proceeds += row.proceeds
  @gain += row.gain
}

fn Amounts.line(self, name: Str, precision: Precision) -> Text {
  columns = [@opening, @added, @depreciation, @disposed, @closing, @proceeds, @gain]
  amounts_line(name, columns, precision)
}

fn nearest_unit(cents: i128) -> i128 { nearest(cents, 100) * 100 }

// Rounds each amount of a row but the gain, which is the proceeds less the disposed value as shown.
// If the row then doesn't balance, depreciation is rounded the other way.
fn whole_row(exact: Amounts) -> Amounts {
  var row = Amounts {
    opening: nearest_unit(exact.opening),
    added: nearest_unit(exact.added),
    depreciation: nearest_unit(exact.depreciation),
    disposed: nearest_unit(exact.disposed),
    closing: nearest_unit(exact.closing),
    proceeds: nearest_unit(exact.proceeds),
  }

  row.gain = row.proceeds - row.disposed
  if row.opening + row.added - row.depreciation - row.disposed != row.closing {
    row.depreciation += if row.depreciation > exact.depreciation { -100 } else { 100 }
  }

  row
}

// Keeps the books from 2020 on, as a bookkeeper would: each year starts from the balances that the
// last one left, and posts its purchases, depreciation and disposals. Returns each year's report.
fn expected_reports(assets: [Listed], count: Int, precision: Precision) -> List<List<Text>> {
  schedules = assets.map(asset => expected_years(asset))
  var reports = List<List<Text>>(), values: List<Int?> = assets.map(_ => none)
  var cost: i128 = 0, accumulated: i128 = 0

  // What has been posted to the two accounts for each asset.
  var bought = assets.map(_ => i128(0)), written_off = assets.map(_ => i128(0))
  for year in 2020..2020 + count {
    var lines: List<Text> = [
      "Year {year}",
      "Asset Opening Added Depreciation Disposed Closing Proceeds Gain",
    ]
    var total = Amounts {}, cost_out: i128 = 0, accumulated_out: i128 = 0
    for at, asset in assets {
      is_new = 2020 + asset.case.start / 12 == year
      if values[at] is none and not is_new { continue }
      opening = values[at] else 0
      added = if is_new { asset.cost() } else { 0 }
      depreciation = schedules[at].filter(each => each.year == year).sum(each => each.amount)
      left = opening + added - depreciation
      var row = Amounts { opening, added, depreciation, closing: left }
      values[at] = left
      if asset.disposal is some(disposed) and 2020 + disposed.month / 12 == year {
        proceeds = disposed.proceeds
        row = Amounts { ..row, disposed: left, closing: 0, proceeds, gain: proceeds - left }
        values[at] = none
      }

      if precision is :whole { row = whole_row(row) }
      bought[at] += row.added
      written_off[at] += row.depreciation
      if values[at] is none {
        cost_out += bought[at]
        accumulated_out += written_off[at]
      }

      total.add(row)
      lines.push(row.line(asset.name, precision))
    }

    lines += [total.line("Total", precision), "", "Account Opening Added Disposed Closing"]
    lines.push(post("Cost", edit cost, total.added, cost_out, precision))
    lines.push(
      post(
        "Accumulated depreciation",
        edit accumulated,
        total.depreciation,
        accumulated_out,
        precision,
      )
    )
    reports.push(lines)
  }

  reports
}

// Moves an account's balance on by a year, and returns its line.
fn post(name: Str, edit balance: i128, added: i128, disposed: i128, precision: Precision) -> Text {
  opening = balance
  balance += added - disposed
  amounts_line(name, [opening, added, disposed, balance], precision)
}

const years_reported = 15

fn expect_reports_as_modeled(cases: [Case], seed: u64, precision: Precision) {
  assets = listed(cases)
  file = file_of(assets, seed)
  for age, lines in expected_reports(assets, years_reported, precision) {
    expect printed_report(file, 2020 + age, precision) == lines
  }
}

test "each year's report matches books that are carried forward" (cases: Cases, seed: u64) {
  expect_reports_as_modeled(cases, seed, :cents)
}

test "each year's report in whole units matches those books" (cases: Cases, seed: u64) {
  expect_reports_as_modeled(cases, seed, :whole)
}

test "amounts at or near half a unit match the model in whole units" {
  case = Case {
    salvage: each(0, 49, 50),
    above_salvage: each(1, 50, 100, 149, 300),
    percent: each(0, 50),
    start: 0,
    life: 24,
    sale: Sale { after: each(0, 18, 30), proceeds: each(0, 49, 150) },
  }

  expect_reports_as_modeled([case], 0, :whole)
}

// Every row of the model's files has its date second, and the header's isn't a date.
fn is_dated_after(year: Int, row: Str) -> Bool {
  date = row.split(',').get(1) else panic("a row has a date")
  date.cut('-').0.to_int() is some(dated) and dated > year
}

test "the rows that are dated after a year don't change its report" (cases: Cases, seed: u64) {
  file = file_of(listed(cases), seed)
  year = 2019 + Sim.below(years_reported)
  until_then = file.lines().filter(row => not is_dated_after(year, row)).join("\n")
  for precision in Precision.all {
    expect report.year_report(ledger.close(register.read(file), year, precision))
      == report.year_report(ledger.close(register.read(until_then), year, precision))
  }
}
