// Compares the printed schedule with a plain model of README.md's rules. The model walks the
// calendar a month at a time, and shares no code with the program.
import ./register
import ./report

type Cents = Int where 0 <= it <= 100_000_000
type MonthIndex = Int where 0 <= it <= 59
type Months = Int where 1 <= it <= 72
type WholePercent = Int where 0 <= it <= 250

// A revision comes `after` months after the one before it, and leaves `left` months of life.
data Change { after: MonthIndex, left: Months }

data Case {
  salvage: Cents,
  above_salvage: Cents,
  percent: WholePercent,
  start: MonthIndex,
  life: Months,
  changes: List<Change>,
}

// Months are counted from January 2020.
data Revised { month: Int, life: Int }

// Places each revision inside the life that's running, so that the file is valid.
fn revisions_of(case: Case) -> List<Revised> {
  var revisions = List<Revised>(), month: Int = case.start, end = case.start + case.life
  for change in case.changes.first_items(20) {
    month += change.after % (end - month)
    end = month + change.left
    revisions.push(Revised { month, life: end - case.start })
  }

  revisions
}

fn dollars(cents: Int) -> Text { "{cents / 100}.{(cents % 100).zero_pad(2)}" }

fn date_text(month: Int, day: Int) -> Text {
  "{2020 + month / 12}-{(month % 12 + 1).zero_pad(2)}-{day.zero_pad(2)}"
}

// The revisions come first and newest first, since the order of rows shouldn't matter.
fn file_of(case: Case, revisions: [Revised]) -> Text {
  var file = "asset,date,life,cost,salvage,rate\n"
  for index, revised in reverse revisions {
    file.add("A,{date_text(revised.month, index + 1)},{revised.life}m,,,\n")
  }

  terms = "{dollars(case.salvage + case.above_salvage)},{dollars(case.salvage)},{case.percent}%"
  file + "A,{date_text(case.start, 1)},{case.life}m,{terms}\n"
}

fn printed_years(file: Str) -> List<Text> {
  [entry] = register.read(file) else panic("one asset")
  years = report.section(entry).lines().filter(line => line.starts_with("2"))
  years.map(line => line.replace(",", "").words().list().join(" "))
}

fn nearest(numerator: Int, denominator: Int) -> Int {
  numerator / denominator + if numerator % denominator * 2 >= denominator { 1 } else { 0 }
}

fn expected_years(case: Case, revisions: [Revised]) -> List<Text> {
  var lines = List<Text>(), value = case.salvage + case.above_salvage, has_switched = false
  var month: Int = case.start, end = case.start + case.life
  while month < end {
    // For each month of this year in service, the end that's expected then.
    year = month / 12
    var ends = List<(Int, Int)>()
    while month / 12 == year and month < end {
      for revised in revisions {
        if revised.month == month { end = case.start + revised.life }
      }

      ends.push((month, end))
      month += 1
    }

    var straight = 0
    for run in ends.chunks_by(pair => pair.1) {
      (first, run_end) = run[0]
      straight += nearest((value - case.salvage - straight) * run.size, run_end - first)
    }

    declining = min(nearest(value * case.percent * ends.size, 1200), value - case.salvage)
    if straight > declining { has_switched = true }
    amount = if has_switched { straight } else { declining }
    value -= amount
    method = if has_switched { "straight line" } else { "declining balance" }
    lines.push("{2020 + year} {ends.size} {method} {dollars(amount)} {dollars(value)}")
  }

  lines
}

test "the printed schedule matches the model" (case: Case) {
  revisions = revisions_of(case)
  expect printed_years(file_of(case, revisions)) == expected_years(case, revisions)
}

test "adding a revision to the file leaves the earlier years as they were printed" (case: Case) {
  revisions = revisions_of(case)
  for index, revised in revisions {
    earlier = revised.month / 12 - case.start / 12
    before = printed_years(file_of(case, revisions[..index]))
    expect printed_years(file_of(case, revisions))[..earlier] == before[..earlier]
  }
}

test "a few cents match the model, where rounding and ties matter most" {
  case = Case {
    salvage: each(0, 7),
    above_salvage: each(0, 1, 2, 5, 13),
    percent: each(0, 40, 50, 200),
    start: each(0, 6, 11),
    life: each(1, 13, 48),
    changes: [Change { after: 8, left: each(1, 30) }],
  }

  revisions = revisions_of(case)
  expect printed_years(file_of(case, revisions)) == expected_years(case, revisions)
}
