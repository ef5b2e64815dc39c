// Proves that a revised life never changes earlier years. The program doesn't call this code.
part of schedule

// For any asset, revised before or not, and any revision that's accepted, both schedules have
// every year before the revision's, and those lines are the same.
pub fn revision_keeps_earlier_years(asset: Asset, date: time.Date, months: Int) -> ProofOnly<Bool> {
  require months > 0 and asset.life.is_in_order(date)
  claim succeeds and result

  var life = copy asset.life
  life.revise(date, months) catch _ { return proof_only(true) }
  revised = Asset { ..asset, life }

  before = build(asset)
  after = build(revised)
  earlier = date.year - asset.life.first_year()
  proof first_lines_agree(asset, revised, before, after, earlier)
  proof_only(
    0 <= earlier < min(before.size, after.size) and every i in 0..earlier { before[i] == after[i] },
  )
}

// Two assets that expect the same ends throughout their first `count` years have the same lines
// for those years.
proof fn first_lines_agree(a: Asset, b: Asset, a_lines: [Line], b_lines: [Line], count: Int) {
  require a.cost == b.cost and a.salvage == b.salvage and a.rate == b.rate
  require a.life.start() == b.life.start()
  require are_right(a, a_lines) and are_right(b, b_lines)
  require 0 <= count <= min(a_lines.size, b_lines.size)
  require (a.life.first_year() + count) * 12 <= min(a.life.end(), b.life.end())
  require every month in 0..(a.life.first_year() + count) * 12 {
    a.life.expected_end(month) == b.life.expected_end(month)
  }

  claim every i in 0..count { a_lines[i] == b_lines[i] }
  decreases count

  if count > 0 {
    first_lines_agree(a, b, a_lines, b_lines, count - 1)
    year = a.life.first_year() + count - 1
    cents = opening_value(a, a_lines, count - 1).units - a.salvage.units
    from = max(a.life.start(), year * 12)
    methods.later_months_are_ignored(cents, a.life, b.life, from, year * 12 + 12)
  }
}
