// Proves that rows which are dated after a year never change its books. The program doesn't call
// this code.
part of register

import ./ledger { are_alike_in, started_by }
import ./money { Precision }

// The rows that are dated in `year` or before it, in the file's order but without their lines.
spec fn rows_until(rows: [Row], year: Int) -> [Row] {
  rows.filter(row => is_dated_before(row, year + 1)).map(row => Row { ..row, line: 0 })
}

// Two accepted files that differ only in rows that are dated after `year` have the same books for
// that year, whether those rows are assets, revisions or disposals.
pub proof fn later_rows_never_change_a_year(
  a_rows: [Row],
  a_entries: [Entry],
  b_rows: [Row],
  b_entries: [Entry],
  year: time.Year,
  precision: Precision,
) {
  require are_entries_of(a_rows, a_entries) and are_entries_of(b_rows, b_entries)
  require rows_until(a_rows, year) == rows_until(b_rows, year)
  claim ledger.close(a_entries, year, precision) == ledger.close(b_entries, year, precision)

  a = started_by(a_entries, year)
  b = started_by(b_entries, year)
  started_are_listed(a_rows, a_entries, year)
  started_are_listed(b_rows, b_entries, year)
  earlier_rows_are_shared(a_rows, b_rows, year)
  earlier_rows_are_shared(b_rows, a_rows, year)
  prove every i in 0..a.size { are_alike_in(a[i], b[i], year) } by {
    later_rows_are_ignored(a_rows, a_entries, a[i], b_rows, b_entries, b[i], year)
    later_rows_are_ignored(a_rows, a_entries, a[i], b_rows, b_entries, b[i], year + 1)
  }

  ledger.alike_assets_close_alike(a_entries, b_entries, year, precision)
}

proof fn earlier_rows_are_shared(rows: [Row], others: [Row], year: Int) {
  require rows_until(rows, year) == rows_until(others, year)
  claim every row in rows {
    if is_dated_before(row, year + 1) { has_row(others, row.cells) }
  }

  prove every row in rows {
    if is_dated_before(row, year + 1) { has_row(others, row.cells) }
  } by {
    at = rows.filter(each => is_dated_before(each, year + 1)).find(row) else never
    same = others.filter(each => is_dated_before(each, year + 1))[at]
    prove same.cells == row.cells and others.has(same)
  }
}

// The assets that have started by `year` are the ones that the rows until then list.
proof fn started_are_listed(rows: [Row], entries: [Entry], year: Int) {
  require are_listed(rows, entries)
  claim are_listed(rows_until(rows, year), started_by(entries, year))

  if rows.last() is some(last) {
    earlier = if last.kind() is :asset { entries[..entries.size - 1] } else { entries }
    started_are_listed(rows[..rows.size - 1], earlier, year)
  }
}
