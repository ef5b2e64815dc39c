# Notes

## Open questions about the spec
- **Is a revised life the whole life, or what's left of it?** It's taken as the whole life, counted
  from the asset's start, so the `life` column means the same on every row.
- **Can a schedule switch back?** After a life is lengthened, declining balance may again write off
  more. The spec speaks of one switch, so the schedule stays on straight line.
- **What if a revised life is already over on its date?** Honoring it would change earlier months,
  and writing off the rest at once could hide a slip, so the file is refused.
- **Which year is meant?** The calendar year. There's no setting for another fiscal year.
- **May a cell have line breaks?** Yes, since spreadsheets write them in notes. So stray quotes are
  found by the rule below, which can miss a hidden row that's also short of cells or has a bad date.
  Refusing every line break would close that gap, and would refuse such notes.
- **Is a row a mistake if only its ignored columns are filled?** It's skipped with no message, as a
  comment or a subtotal. So is an asset whose whole line was pasted into one such cell.

## Rules that must always hold
1. Every schedule ends exactly at salvage value, to the cent, in the year that the life ends.
2. The value left never dips below salvage, and never goes up.
3. The books add up: each year's value left is the year before's less its depreciation.
4. The switch comes in the first year that straight line writes off more, with both methods
   compared over the same months.
5. A revised life never changes earlier years or another asset, even if it's dated before a revision
   that's already in the file.
6. A file with a mistake in it gives no schedules, so nobody books from a partial report.

## Other rules
- Assets are printed in the file's order. A file with only a header prints nothing, and succeeds.
- An asset that reaches salvage early still has a line, of 0.00, for each remaining year.
- A revision can be anywhere in the file. Revisions apply in order of date, so the later of two in
  one month wins. Two for one asset on the same day are refused, as is one before the start date.
- If a revision ends the life before a later revision's month, it's the later one that's reported.
- Names match exactly, including case. Headings ignore case. Spaces around a cell are ignored, and
  so are blank rows, even above the header. Any other row needs as many cells as the header. Only
  the columns that are ignored can share a name.
- Only plain spaces and tabs can be outside a cell's quotes. Lines end in LF or CR LF, not CR alone.
- A quoted cell can have line breaks, unless it seems to hide a row, as two ditto marks (`"`) would.
  The file is refused if such a cell has a date between commas or line breaks, and two or more of
  its row's lines each have the commas for a whole row.
- A number can't have a sign, an exponent, a currency or thousands separators. An amount has at most
  2 decimal places and is at most 92233720368547758.07. A rate has at most 10, not counting zeros
  at its end, and can be anything from 0% to 922337203.6854775807%.
- A life has to end by December 9999.
- Mistakes are reported in rounds: the first fault in the CSV or its header, or else one for every
  bad row, or else every revision that can't be followed.
- Control characters in a name are shown as U+FFFD.
