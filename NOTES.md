# Notes

## Open questions about the spec
None.

## Rules that must always hold
1. Every schedule ends exactly at salvage value, to the cent, in the year that the life ends, unless
   a disposal takes away months of its life.
2. The value left never dips below salvage, and never goes up.
3. The books add up: each year's value left is the year before's less its depreciation.
4. The switch comes in the first year that straight line writes off more, with both methods
   compared over the same months in service.
5. A revised life never changes earlier years or another asset, even if it's dated before a revision
   that's already in the file. Nor does a disposal.
6. A file with a mistake in it gives no schedules and no year report, so nobody books from a partial
   report.
7. A year report balances to the cent. In every asset's row and the total, opening plus added, less
   depreciation and disposed, is closing. Cost less accumulated depreciation is the total value, at
   opening and closing. Each year opens with the totals that the last one closed with. With
   `--whole`, all of that holds of the whole units that are shown.
8. If the file is still accepted, a row dated after a year never changes that year's report.
9. Nothing is rounded to whole units without `--whole`. It never changes which files are accepted,
   or which assets a report lists.
10. With `--whole`, no amount in an asset's row is off by a whole unit or more.
11. In a file that's accepted, every line is a row of its own. No quote can hide a row, or give its
    figures to another asset.
12. In every year report, to the cent or in whole units, the gain in each row and the total is the
    proceeds less the disposed value, as shown.

## Other rules
- Assets are printed in the file's order. A file with only a header has no schedules, and succeeds.
- An asset that reaches salvage early still has a line, of 0.00, for each remaining year in service.
- A revision can be anywhere in the file. Revisions apply in order of date, so the later of two in
  one month wins. Two for one asset on the same day are refused, as is one before the start date.
- If a revision ends the life before a later revision's month, it's the later one that's reported.
- An asset can be disposed of on the day that it starts. A revision earlier in the disposal's month
  is accepted and shown, but changes no figure.
- Of two disposals, the later by date is the second, or on one day the one further down the file.
  Its message names the other's line too.
- An asset may be named `Total`. In a year report, the real total is the table's last row.
- Proceeds of 0 count as proceeds, so they're a mistake on an asset's row or a revision's. So is a
  row with nothing but proceeds. A row with only an asset and a date is reported as lacking a life.
- `--year` takes any year from 0000 to 9999.
- Names match exactly, including case. Headings ignore case. Spaces around a cell are ignored, and
  so are blank rows, even above the header. Any other row needs as many cells as the header. Only
  the columns that are ignored can share a name.
- Only plain spaces and tabs can be outside a cell's quotes. Lines end in LF or CR LF, not CR alone.
- A quote with no other after it is reported as not closed, and a CR outside quotes as lacking its
  LF. Any other line break in a cell is reported as that, ahead of any later fault in its row.
- A number can't have a sign, an exponent, a currency or thousands separators. An amount has at most
  2 decimal places and is at most 92233720368547758.07. A rate has at most 10, not counting zeros
  at its end, and can be anything from 0% to 922337203.6854775807%.
- A life has to end by December 9999.
- Mistakes are reported in rounds: the first fault in the CSV or its header, or else one for every
  bad row, or else every revision and disposal that can't be followed. A disposal that's refused
  doesn't count against the asset's other rows.
- Control characters in a name are shown as U+FFFD.
