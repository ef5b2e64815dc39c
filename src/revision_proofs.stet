// Proves what adding a revision to a file can change. The program doesn't call this code.
part of register

import ./entry { are_in_order, months_as_of }
import ./life { month_of }
import ./schedule { build, later_years_are_ignored, lines_before }

// Whether one of the rows has these cells, on any line.
spec fn has_row(rows: [Row], wanted: [Text]) -> Bool {
  any row in rows { row.cells == wanted }
}

// Two files have the same rows, in any order, except that the second also has a revision. It can be
// dated before, between or after the others. If both files are accepted, every other asset has the
// same schedule in both, and the revised one has the same lines before the revision's year.
pub proof fn revision_changes_only_its_own_later_years(
  before: [Row],
  after: [Row],
  added: Row,
  revision: Revision,
  was_entries: [Entry],
  now_entries: [Entry],
  was: Entry,
  now: Entry,
) {
  require added.gives_revision(revision)
  require every row in before { has_row(after, row.cells) }
  require every row in after { has_row(before, row.cells) or row.cells == added.cells }

  // `read` claims this of every file that it accepts.
  require are_entries_of(before, was_entries) and are_entries_of(after, now_entries)
  require was_entries.has(was) and now_entries.has(now) and was.name == now.name

  spec year = revision.date.year
  claim if now.name == revision.name {
    lines_before(year, build(now.asset)) == lines_before(year, build(was.asset))
  } else {
    build(now.asset) == build(was.asset)
  }

  // The two agree until this year, which for another asset is past the end of the calendar.
  until = if now.name == revision.name { year } else { 10_000 }
  terms_carry_over(before, was_entries, was, after, now_entries, now)
  prove every each in was.revisions { has_revision(now.revisions, each) } by {
    row = before.first_where(row => row.gives_revision(each)) else never
    revision_is_held(after, now_entries, now, row, each)
  }

  prove every each in now.revisions {
    if each.date.year < until { has_revision(was.revisions, each) }
  } by {
    row = after.first_where(row => row.gives_revision(each)) else never

    // Such a revision isn't the added one, so its row is in the first file too.
    revision_is_held(before, was_entries, was, row, each)
  }

  if was.disposal is some(disposal) {
    row = before.first_where(row => row.gives_disposal(disposal)) else never
    disposal_is_held(after, now_entries, now, row, disposal)
  }

  if now.disposal is some(disposal) {
    row = after.first_where(row => row.gives_disposal(disposal)) else never
    disposal_is_held(before, was_entries, was, row, disposal)
  }

  prove every month in month_of(now.start)..until * 12 {
    now.asset.life.expected_end(month) == was.asset.life.expected_end(month)
  } by {
    later_revisions_are_ignored(now.original_months, now.revisions, was.revisions, month)
  }

  later_years_are_ignored(now.asset, was.asset, until)
}

// An asset has the same terms in a file that has all of another file's rows.
proof fn terms_carry_over(
  rows: [Row],
  entries: [Entry],
  was: Entry,
  more_rows: [Row],
  more_entries: [Entry],
  now: Entry,
) {
  require are_entries_of(rows, entries) and entries.has(was)
  require are_entries_of(more_rows, more_entries) and more_entries.has(now)
  require was.name == now.name and every row in rows { has_row(more_rows, row.cells) }
  claim now.has_same_terms(was)

  at = entries.find(was) else never
  row = rows.filter(row => row.kind() is :asset)[at]
  prove rows.has(row) and row.gives_entry(was)
  same = more_rows.first_where(each => each.cells == row.cells) else never
  same_at = more_rows.filter(each => each.kind() is :asset).find(same) else never
  prove same.gives_entry(more_entries[same_at])
}

// Whether one of the revisions has this one's date and life, on any line.
spec fn has_revision(revisions: [Revision], wanted: Revision) -> Bool {
  any each in revisions { each.date == wanted.date and each.months == wanted.months }
}

// A revision that's in the file is held by the entry with its name.
proof fn revision_is_held(
  rows: [Row],
  entries: [Entry],
  named: Entry,
  row: Row,
  revision: Revision,
) {
  require are_entries_of(rows, entries) and entries.has(named) and named.name == revision.name
  require has_row(rows, row.cells) and row.gives_revision(revision)
  claim has_revision(named.revisions, revision)

  same = rows.first_where(each => each.cells == row.cells) else never
  prove same.gives_revision(revision)
}

// A disposal that's in the file is held by the entry with its name.
proof fn disposal_is_held(
  rows: [Row],
  entries: [Entry],
  named: Entry,
  row: Row,
  disposal: Disposal,
) {
  require are_entries_of(rows, entries) and entries.has(named) and named.name == disposal.name
  require has_row(rows, row.cells) and row.gives_disposal(disposal)
  claim named.disposal is some(held)
    and held.date == disposal.date
    and held.proceeds == disposal.proceeds

  same = rows.first_where(each => each.cells == row.cells) else never
  prove same.gives_disposal(disposal)
}

// The life in a month depends only on which revisions are dated in that month or before it.
proof fn later_revisions_are_ignored(original: Int, a: [Revision], b: [Revision], month: Int) {
  require are_in_order(a) and are_in_order(b)
  require every each in a {
    if month_of(each.date) <= month { has_revision(b, each) }
  }

  require every each in b {
    if month_of(each.date) <= month { has_revision(a, each) }
  }

  claim months_as_of(original, a, month) == months_as_of(original, b, month)
  decreases a.size + b.size

  if a.last() is some(last) and month_of(last.date) > month {
    later_revisions_are_ignored(original, a[..a.size - 1], b, month)
  } else if b.last() is some(last) and month_of(last.date) > month {
    later_revisions_are_ignored(original, a, b[..b.size - 1], month)
  }
}
