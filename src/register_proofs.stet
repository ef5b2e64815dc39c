// Proves how two accepted files compare. The two results come first: an added row changes only its
// own asset's later years, and rows that are dated after a year never change its books. Both rest
// on `later_rows_are_ignored`. The program doesn't call this code.
part of register

import time
import ./cells
import ./entry { Disposal, Revision, are_in_order, months_as_of }
import ./ledger { are_alike_in, has_same_disposal, started_by }
import ./life { month_of, year_past_calendar }
import ./money { Precision }
import ./schedule { build, later_years_are_ignored, lines_before }

// Whether one of the rows has these cells, on any line.
spec fn has_row(rows: [Row], wanted: [Text]) -> Bool {
  any row in rows { row.cells == wanted }
}

spec fn is_dated_before(row: Row, year: Int) -> Bool {
  cells.read_date(row.cell(:date)) is some(date) and date.year < year
}

// Two files have the same rows, in any order, except that the second has one more, such as a
// revision or a disposal. It can be dated before, between or after the others. If both files are
// accepted, every other asset has the same schedule in both, and the one that the row names has the
// same lines before the row's year.
pub proof fn row_changes_only_its_own_later_years(
  before: [Row],
  after: [Row],
  added: Row,
  date: time.Date,
  was_entries: [Entry],
  now_entries: [Entry],
  was: Entry,
  now: Entry,
) {
  require cells.read_date(added.cell(:date)) == date
  require every row in before { has_row(after, row.cells) }
  require every row in after { has_row(before, row.cells) or row.cells == added.cells }

  // `read` claims this of every file that it accepts.
  require are_entries_of(before, was_entries) and are_entries_of(after, now_entries)
  require was_entries.has(was) and now_entries.has(now) and was.name == now.name

  claim if now.name == added.cell(:asset) {
    lines_before(date.year, build(now.asset)) == lines_before(date.year, build(was.asset))
  } else {
    build(now.asset) == build(was.asset)
      and has_same_disposal(now, was, year_past_calendar)
      and has_same_disposal(was, now, year_past_calendar)
  }

  // The two agree until this year.
  until = if now.name == added.cell(:asset) { date.year } else { year_past_calendar }
  terms_carry_over(before, was_entries, was, after, now_entries, now)
  later_rows_are_ignored(before, was_entries, was, after, now_entries, now, until)
}

// The rows that are dated in `year` or before it, in the file's order but without their lines.
spec fn rows_until(rows: [Row], year: Int) -> [Row] {
  rows.filter(row => is_dated_before(row, year + 1)).map(row => Row { ..row, line: 0 })
}

// Two accepted files that differ only in rows that are dated after `year` have the same books for
// that year, whether those rows are assets, revisions or disposals.
pub proof fn later_rows_never_change_a_year(
  a_rows: [Row],
  a_entries: [Entry],
  b_rows: [Row],
  b_entries: [Entry],
  year: time.Year,
  precision: Precision,
) {
  require are_entries_of(a_rows, a_entries) and are_entries_of(b_rows, b_entries)
  require rows_until(a_rows, year) == rows_until(b_rows, year)
  claim ledger.close(a_entries, year, precision) == ledger.close(b_entries, year, precision)

  a = started_by(a_entries, year)
  b = started_by(b_entries, year)
  started_come_from_earlier_rows(a_rows, a_entries, year)
  started_come_from_earlier_rows(b_rows, b_entries, year)
  earlier_rows_are_shared(a_rows, b_rows, year)
  earlier_rows_are_shared(b_rows, a_rows, year)
  prove every i in 0..a.size { are_alike_in(a[i], b[i], year) } by {
    later_rows_are_ignored(a_rows, a_entries, a[i], b_rows, b_entries, b[i], year)
    later_rows_are_ignored(a_rows, a_entries, a[i], b_rows, b_entries, b[i], year + 1)
  }

  ledger.alike_assets_close_alike(a_entries, b_entries, year, precision)
}

// Whether `others` has each of the rows that name this asset and are dated before `year`.
spec fn has_earlier_rows(others: [Row], rows: [Row], name: Str, year: Int) -> Bool {
  every row in rows {
    if row.cell(:asset) == name and is_dated_before(row, year) { has_row(others, row.cells) }
  }
}

// What happens to an asset before `year` depends only on its own rows that are dated before then.
proof fn later_rows_are_ignored(
  a_rows: [Row],
  a_entries: [Entry],
  a: Entry,
  b_rows: [Row],
  b_entries: [Entry],
  b: Entry,
  year: Int,
) {
  require are_entries_of(a_rows, a_entries) and a_entries.has(a)
  require are_entries_of(b_rows, b_entries) and b_entries.has(b)
  require b.has_same_terms(a) and year <= year_past_calendar
  require has_earlier_rows(b_rows, a_rows, a.name, year)
  require has_earlier_rows(a_rows, b_rows, a.name, year)
  claim lines_before(year, build(a.asset)) == lines_before(year, build(b.asset))
  claim has_same_disposal(a, b, year) and has_same_disposal(b, a, year)

  earlier_rows_carry_over(a_rows, a_entries, a, b_rows, b_entries, b, year)
  earlier_rows_carry_over(b_rows, b_entries, b, a_rows, a_entries, a, year)
  prove every month in month_of(a.start)..year * 12 {
    a.asset.life.expected_end(month) == b.asset.life.expected_end(month)
  } by {
    later_revisions_are_ignored(a.original_months, a.revisions, b.revisions, month)
  }

  later_years_are_ignored(a.asset, b.asset, year)
}

// An asset has its revisions and its disposal from before `year` in any file that has their rows.
proof fn earlier_rows_carry_over(
  rows: [Row],
  entries: [Entry],
  was: Entry,
  other_rows: [Row],
  other_entries: [Entry],
  now: Entry,
  year: Int,
) {
  require are_entries_of(rows, entries) and entries.has(was)
  require are_entries_of(other_rows, other_entries) and other_entries.has(now)
  require was.name == now.name and has_earlier_rows(other_rows, rows, was.name, year)
  claim every each in was.revisions {
    if each.date.year < year { has_revision(now.revisions, each) }
  }

  claim has_same_disposal(now, was, year)

  prove every each in was.revisions {
    if each.date.year < year { has_revision(now.revisions, each) }
  } by {
    row = rows.first_where(row => row.gives_revision(each)) else never
    revision_is_held(other_rows, other_entries, now, row, each)
  }

  if was.disposal is some(disposal) and disposal.date.year < year {
    row = rows.first_where(row => row.gives_disposal(disposal)) else never
    disposal_is_held(other_rows, other_entries, now, row, disposal)
  }
}

// An asset has the same terms in any file that has all of its file's rows.
proof fn terms_carry_over(
  rows: [Row],
  entries: [Entry],
  was: Entry,
  more_rows: [Row],
  more_entries: [Entry],
  now: Entry,
) {
  require are_entries_of(rows, entries) and entries.has(was)
  require are_entries_of(more_rows, more_entries) and more_entries.has(now)
  require was.name == now.name
  require every row in rows { has_row(more_rows, row.cells) }
  claim now.has_same_terms(was)

  at = entries.find(was) else never
  row = rows.filter(row => row.kind() is :asset)[at]
  prove rows.has(row) and row.gives_entry(was)
  same = more_rows.first_where(each => each.cells == row.cells) else never
  same_at = more_rows.filter(each => each.kind() is :asset).find(same) else never
  prove same.gives_entry(more_entries[same_at])
}

// Whether one of the revisions has this one's date and life, on any line.
spec fn has_revision(revisions: [Revision], wanted: Revision) -> Bool {
  any each in revisions { each.date == wanted.date and each.months == wanted.months }
}

// A revision that's in the file is held by the entry with its name.
proof fn revision_is_held(
  rows: [Row],
  entries: [Entry],
  named: Entry,
  row: Row,
  revision: Revision,
) {
  require are_entries_of(rows, entries) and entries.has(named) and named.name == revision.name
  require has_row(rows, row.cells) and row.gives_revision(revision)
  claim has_revision(named.revisions, revision)
}

// A disposal that's in the file is held by the entry with its name.
proof fn disposal_is_held(
  rows: [Row],
  entries: [Entry],
  named: Entry,
  row: Row,
  disposal: Disposal,
) {
  require are_entries_of(rows, entries) and entries.has(named) and named.name == disposal.name
  require has_row(rows, row.cells) and row.gives_disposal(disposal)
  claim named.disposal is some(held)
    and held.date == disposal.date
    and held.proceeds == disposal.proceeds
}

// The life in a month depends only on which revisions are dated in that month or before it.
proof fn later_revisions_are_ignored(original: Int, a: [Revision], b: [Revision], month: Int) {
  require are_in_order(a) and are_in_order(b)
  require every each in a {
    if month_of(each.date) <= month { has_revision(b, each) }
  }

  require every each in b {
    if month_of(each.date) <= month { has_revision(a, each) }
  }

  claim months_as_of(original, a, month) == months_as_of(original, b, month)
  decreases a.size + b.size

  if a.last() is some(last) and month_of(last.date) > month {
    later_revisions_are_ignored(original, a[..a.size - 1], b, month)
  } else if b.last() is some(last) and month_of(last.date) > month {
    later_revisions_are_ignored(original, a, b[..b.size - 1], month)
  }
}

proof fn earlier_rows_are_shared(rows: [Row], others: [Row], year: Int) {
  require rows_until(rows, year) == rows_until(others, year)
  claim every row in rows {
    if is_dated_before(row, year + 1) { has_row(others, row.cells) }
  }

  prove every row in rows {
    if is_dated_before(row, year + 1) { has_row(others, row.cells) }
  } by {
    at = rows.filter(each => is_dated_before(each, year + 1)).find(row) else never
    same = others.filter(each => is_dated_before(each, year + 1))[at]
    prove same.cells == row.cells and others.has(same)
  }
}

// The assets that have started by `year` are the ones that the rows until then list.
proof fn started_come_from_earlier_rows(rows: [Row], entries: [Entry], year: Int) {
  require are_assets_of(rows, entries)
  claim are_assets_of(rows_until(rows, year), started_by(entries, year))

  if rows.last() is some(last) {
    earlier = if last.kind() is :asset { entries[..entries.size - 1] } else { entries }
    started_come_from_earlier_rows(rows[..rows.size - 1], earlier, year)
  }
}
