# Notes

## Open questions about the spec
None.

## Rules that must always hold
1. Every schedule ends exactly at salvage value, to the cent, in the year that the life ends, unless
   a disposal takes away months of its life.
2. Each year's value left is the year before's less its depreciation. It never goes up, and never
   dips below salvage.
3. The switch comes in the first year that straight line writes off more, with both methods
   compared over the same months in service.
4. If the file is still accepted, no row changes the report of a year before its own. A revision or
   a disposal changes no earlier year of its asset's schedule, and no other asset, even if it's
   dated before a revision that's already in the file.
5. A file with a mistake in it gives no schedules and no year report, so nobody books from a partial
   report.
6. In a file that's accepted, every line is a row of its own. No quote can hide a row, or give its
   figures to another asset.
7. A year report balances exactly as it's shown, to the cent or in whole units. In every asset's row
   and the total, opening plus added, less depreciation and disposed, is closing, and the gain is
   the proceeds less the disposed value. Cost less accumulated depreciation is the total value, at
   opening and closing. Each year opens with the totals that the last one closed with.
8. Only `--whole` rounds to whole units, and it leaves every amount in an asset's row less than a
   unit off. It never changes which files are accepted, or which assets a report lists.

## Other rules
**The file**
- Names match exactly, including case. Headings ignore case. Spaces around a cell are ignored, and
  so are blank rows, even above the header. Any other row needs as many cells as the header. Only
  the columns that are ignored can share a name.
- Only plain spaces and tabs can be outside a cell's quotes. Lines end in LF or CR LF, not CR alone.
- A number can't have a sign, an exponent, a currency or thousands separators. An amount has at most
  2 decimal places and is at most 92233720368547758.07. A rate has at most 10, not counting zeros
  at its end, and can be anything from 0% to 922337203.6854775807%.
- A life has to end by December 9999.
- Revisions apply in order of date, so the later of two in one month wins. Two for one asset on the
  same day are refused, as is one before the start date.
- An asset can be disposed of on the day that it starts. A revision earlier in the disposal's month
  is accepted and shown, but changes no figure.
- Proceeds of 0 count as proceeds, so they're a mistake on an asset's row or a revision's. So is a
  row with nothing but proceeds.

**Messages**
- Mistakes are reported in rounds: the first fault in the CSV or its header, or else one for every
  bad row, or else every revision and disposal that can't be followed.
- A line break in a cell is reported ahead of any later fault in its row. But a quote with no other
  after it is reported as not closed, and a CR outside quotes as lacking its LF.
- A row with only an asset and a date is reported as lacking a life.
- If a revision ends the life before a later revision's month, it's the later one that's reported.
- Of two disposals, the later by date is the second, or on one day the one further down the file.
  Its message names the other's line too. A disposal that's refused doesn't count against the
  asset's other rows.

**The output and the options**
- A file with only a header has no schedules, and succeeds.
- An asset that reaches salvage early still has a line, of 0.00, for each remaining year in service.
- An asset may be named `Total`. In a year report, the real total is the table's last row.
- Control characters in a name are shown as U+FFFD.
- `--year` takes any year from 0000 to 9999. If it's given twice, the last one counts.
