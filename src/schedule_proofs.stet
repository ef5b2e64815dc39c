// Proves how two schedules compare: a revised life or a disposal never changes earlier years. The
// program doesn't call this code.
part of schedule

import ./life { month_of }

pub spec fn lines_before(year: Int, lines: [Line]) -> [Line] {
  lines.filter(line => line.year < year)
}

// What's expected of a life from `year` on has no effect on the lines before it. Nor has a disposal
// in that year or later.
pub proof fn later_years_are_ignored(a: Asset, b: Asset, year: Int) {
  require a.cost == b.cost and a.salvage == b.salvage and a.rate == b.rate
  require a.life.start() == b.life.start() and year <= year_past_calendar
  require a.kept_until(year * 12) == b.kept_until(year * 12)
  require every month in a.life.start()..year * 12 {
    a.life.expected_end(month) == b.life.expected_end(month)
  }

  claim lines_before(year, build(a)) == lines_before(year, build(b))

  a_lines = build(a)
  b_lines = build(b)
  count = max(0, min(year - a.life.first_year(), a_lines.size))
  if year > a.life.first_year() {
    prove a.life.end_as_of(year * 12 - 1) == b.life.end_as_of(year * 12 - 1)

    // So either both lives reach `year`, or they end in the same month.
    prove min(a.life.end(), year * 12) == min(b.life.end(), year * 12)
    first_lines_agree(a, b, a_lines, b_lines, count)
  }

  first_lines_are_before(year, a_lines, count)
  first_lines_are_before(year, b_lines, count)
}

pub proof fn first_lines_are_before(year: Int, lines: [Line], count: Int) {
  require 0 <= count <= lines.size and every i, line in lines { (line.year < year) == (i < count) }
  claim lines_before(year, lines) == lines[..count]
}

// Two assets that expect the same ends and are kept as long, throughout their first `count` years,
// have the same lines for those years.
proof fn first_lines_agree(a: Asset, b: Asset, a_lines: [Line], b_lines: [Line], count: Int) {
  require a.cost == b.cost and a.salvage == b.salvage and a.rate == b.rate
  require a.life.start() == b.life.start()
  require are_right(a, a_lines) and are_right(b, b_lines)
  require 0 <= count <= min(a_lines.size, b_lines.size)
  require count <= a.years_in_service()
  require a.kept_until((a.life.first_year() + count) * 12)
    == b.kept_until((a.life.first_year() + count) * 12)
  require a.life.end() == b.life.end()
    or (a.life.first_year() + count) * 12 <= min(a.life.end(), b.life.end())
  require every month in a.life.start()..(a.life.first_year() + count) * 12 {
    a.life.expected_end(month) == b.life.expected_end(month)
  }

  claim every i in 0..count { a_lines[i] == b_lines[i] }
  decreases count

  if count > 0 {
    first_lines_agree(a, b, a_lines, b_lines, count - 1)
    year = a.life.first_year() + count - 1
    cents = opening_value(a, a_lines, count - 1).units - a.salvage.units
    from = max(a.life.start(), year * 12)
    to = min(a.life.end(), a.kept_until(year * 12 + 12))
    methods.later_months_are_ignored(cents, a.life, b.life, from, to)
  }
}

// `later_years_are_ignored` says that a revision leaves the earlier lines the same. This adds that
// none of them is missing: with or without a revision that's accepted, the schedule has every year
// before the revision's. It has that year too, unless the asset is disposed of.
pub proof fn schedule_reaches_a_revision(asset: Asset, date: time.Date, months: Int) {
  require months > 0 and asset.life.is_in_order(date)

  // An Entry refuses a revision that's after its disposal.
  require if asset.disposal_month is some(month) { month_of(date) <= month }
  claim if with_revision(asset, date, months) is some(revised) {
    earlier = date.year - asset.life.first_year()
    lines = min(build(asset).size, build(revised).size)
    0 <= earlier <= lines and if asset.disposal_month is none { earlier < lines }
  }
}

// Returns none if the revision is refused.
fn with_revision(take asset: Asset, date: time.Date, months: Int) -> Asset? {
  require months > 0 and asset.life.is_in_order(date)

  asset.life.revise(date, months) catch _ { return none }
  asset
}
