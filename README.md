# depreciate

Prints a depreciation schedule for each asset in a file, in the file's order. A schedule starts with
declining balance, switches to straight line when that writes off more, and ends exactly at salvage
value. It also records disposals, and prints a report for closing a year, to the cent or in whole
units.

## Running it
Build it with `stet build`, which writes tmp/main. Save this as assets.csv:

    asset,date,life,cost,salvage,rate
    Van,2024-07-15,5,30000,3000,40%
    Van,2026-04-01,3,,,

`tmp/main assets.csv` then prints this. Give `-` as the file to read standard input.

    Van
    Cost 30,000.00, salvage 3,000.00, rate 40%
    Life of 5 years from 2024-07-15
    Revised to 3 years in all on 2026-04-01
    Year  Months  Method             Depreciation  Value left
    2024       6  declining balance      6,000.00   24,000.00
    2025      12  declining balance      9,600.00   14,400.00
    2026      12  straight line          7,165.72    7,234.28
    2027       6  straight line          4,234.28    3,000.00

If the file has mistakes, it prints no schedules or report, says what's wrong and on which lines,
and exits with 1. It exits with 2 for a wrong command line or a file that can't be read, and with 3
if the output, even that of `--help`, couldn't all be written. A closed pipe, as with `| head`, ends
it quietly with 141.

## The file
It's UTF-8 CSV, separated by commas. The columns can be in any order, and others are ignored.

| Column | Holds |
|-|-|
| asset | A name that no other asset has |
| date | The day that it starts, as 2024-07-15 |
| life | Years (`5`, `2.5`) or months (`40m`). It has to come to whole months |
| cost, salvage | Amounts such as `1200` or `1200.50`. Salvage can't be more than the cost |
| rate | The yearly rate with its % sign, as `40%` or `33.33%` |
| proceeds | Only for a disposal: what it was sold for, or `0` if scrapped. The column is optional |

A row with a life but no cost, salvage or rate **revises** the named asset's life from its date on.
Its life is the new whole life, counted from the asset's start. An asset can have any number of
revisions, anywhere in the file. Each one's month has to be within both the life until then and the
new life.

**No cell may hold a line break,** LF or CR, even if it's properly quoted, since stray quotes could
hide a row that way. That goes for the header, the ignored columns and rows that are otherwise
blank, so a spreadsheet's note of several lines is refused too. The message names the line where the
first such cell begins. Remove the stray quote, or put the cell on one line. A quoted cell on one
line can have commas and doubled quotes.

Some slips get no message:
- **A row with only ignored columns filled is skipped.**
- **A slip that leaves a valid row is read as written.** If the file is cut short inside its last
  cell, proceeds of 9000 can be read as 90. In a row that's also a cell short, `9,000` is read as
  two cells, 9 and 000.

## Disposals
A row with only an asset, a date and proceeds **disposes** of that asset. It can be anywhere in the
file. Here the van is sold:

    asset,date,life,cost,salvage,rate,proceeds
    Van,2024-07-15,5,30000,3000,40%,
    Van,2026-10-20,,,,,9000
    Laptop,2026-03-05,3,1800,0,50%,

Its schedule stops with September 2026, at a value of 10,080.00. The gain is the proceeds less the
value left, and is shown under the table:

    Disposed of on 2026-10-20 for 9,000.00, a loss of 1,080.00

An asset whose life has ended stays on the books, at salvage, until it's disposed of. These are
mistakes: proceeds on any other row, a disposal of an unknown asset or before its start, a second
disposal, and a revision that's dated on or after its asset's disposal.

## Closing a year
`tmp/main --year 2026 assets.csv` prints that year's report in place of the schedules. The year has
to be four digits, and the whole file is still checked. For the file above, it prints:

    Year 2026
    Asset     Opening     Added  Depreciation   Disposed   Closing  Proceeds       Gain
    Van     14,400.00      0.00      4,320.00  10,080.00      0.00  9,000.00  -1,080.00
    Laptop       0.00  1,800.00        750.00       0.00  1,050.00      0.00       0.00
    Total   14,400.00  1,800.00      5,070.00  10,080.00  1,050.00  9,000.00  -1,080.00

    Account                     Opening     Added   Disposed   Closing
    Cost                      30,000.00  1,800.00  30,000.00  1,800.00
    Accumulated depreciation  15,600.00  5,070.00  19,920.00    750.00

There's a row for each asset that started by the year's end and wasn't disposed of in an earlier
year, in the file's order. Where nothing applies, a column has 0.00.

| Column | Holds |
|-|-|
| Opening | The value left from the year before |
| Added | The cost, in the year that the asset starts |
| Depreciation | That year's, from its schedule |
| Disposed | The value left at a disposal that year |
| Closing | The value still on the books |
| Proceeds, Gain | Those of a disposal that year. A loss has a minus sign |

The second table has the two ledger accounts. The year's depreciation is added to the second, and a
disposal takes out the asset's whole cost and all its depreciation. Totals are exact, however large.

## Whole units
`tmp/main --year 2026 --whole assets.csv` prints the same report in whole currency units, for
accounts and tax returns. The options can come in either order, but `--whole` without `--year` is a
wrong command line. The file can still have cents, and depreciation is still worked out to the cent.

    Year 2026
    Asset   Opening  Added  Depreciation  Disposed  Closing  Proceeds    Gain
    Van      14,400      0         4,320    10,080        0     9,000  -1,080
    Laptop        0  1,800           750         0    1,050         0       0
    Total    14,400  1,800         5,070    10,080    1,050     9,000  -1,080

    Account                   Opening  Added  Disposed  Closing
    Cost                       30,000  1,800    30,000    1,800
    Accumulated depreciation   15,600  5,070    19,920      750

- Each asset's amounts, apart from its gain, are rounded to the nearest unit, with a half going up.
- The total and the two accounts add up the assets' rounded amounts. Three assets that cost 100.40
  each make 300.
- **The report still balances.** Where the nearest unit wouldn't, an asset's depreciation is rounded
  the other way. If 100.40 loses 20.80 and closes at 79.60, the row shows 100, 20 and 80. Likewise,
  its accumulated depreciation is its rounded cost less its rounded value.
- A gain or loss is the proceeds less the disposed value, as they're shown, so it needn't be the
  nearest unit. A value of 1,000.00 that's sold for 849.50 shows 1,000, 850 and -150.

## How it counts
- **Years** are calendar years, and partial years are counted in whole months. The month of a start
  or a revision counts in full, whatever the day. The month of a disposal doesn't count, and a year
  with no months in service has no line.
- **Declining balance** is the year's opening value × the rate × months in service ÷ 12, but it
  stops at salvage.
- **Straight line** is what's left above salvage × months in service ÷ months of life left. In a
  year with a revision, the months before it take their share of the old life, and what remains is
  spread over the new one. A disposal doesn't shorten the life that it's spread over.
- **The switch** comes in the first year, even the very first, in which straight line is at least a
  cent more over the months in service. A year has one method, and a schedule never switches back.
- **Rounding** is to the nearest cent, with a half going up. Each year starts from the rounded value
  left, so later years absorb the difference, and the life's last year takes exactly what's above
  salvage.

## What's proved
**Schedules.** For every asset, with any revisions and disposal that are accepted:
- The schedule has one line for each year with a month in service. It never dips below salvage and
  never goes up. It ends exactly at salvage, unless a disposal takes away months of the life.
- Each value left is the one before less that year's depreciation, and the depreciation adds up to
  cost less the last value left.
- Each year's months, method and amount follow "How it counts", so the switch comes in the first
  year that straight line writes off more over the same months.

**Year reports.** For every year and any assets, these hold of the figures, to the cent or in whole
units, before they're laid out:
- The assets that are listed, their order and their figures follow "Closing a year", and any
  rounding follows "Whole units". The total and the two accounts add up those figures exactly.
- In every row and the total, opening plus added, less depreciation and disposed, is closing, and
  the gain is the proceeds less the disposed value. Each account balances too, and cost less
  accumulated depreciation is the total value at both ends.
- Each year's total and accounts open with what the year before closed with.
- In whole units, the same assets are listed as to the cent. An asset's depreciation and gain are
  less than a unit off, and its row's other amounts are the nearest unit. Depreciation is never
  negative. The total and the two accounts add up every asset's rounding, so they can be many units
  off.

**Quotes.** In a file that's accepted, no line break, LF or CR, is inside quotes: each has an even
number of quotes before it.

**Files.** These proofs start from the file's rows, once they've been split into cells. For every
file that's accepted:
- Each asset's row gives one asset, in the file's order, with a name of its own and the date, life,
  cost, salvage and rate that are written there. Dates and the digits of numbers are read by Stet's
  library, whose own proofs are relied on.
- Every revision goes to the asset that it names, and to no other. In each month, an asset's life is
  the one from its latest revision so far, by date and not by its place in the file.
- Every disposal goes to the asset that it names, with the date and proceeds that are written there,
  and no other row has proceeds. It isn't before the asset's start, and is after all its revisions.
- Adding a revision or a disposal changes no earlier year and no other asset's schedule, if the file
  is still accepted. That holds whether it's dated before, between or after the other revisions, and
  however the rows are ordered.
- Adding, changing or removing rows that are dated after a year leaves all of that year's report
  figures the same, if the file is still accepted.

**The command.**
- No schedule or report is printed until the whole file has been accepted.
- It exits with 1 if the file is refused, and with 0 or 3 if it's accepted.
- For an accepted file, 0 means that all the output was printed with no failure reported. With
  `--year`, that's the year's report: in whole units with `--whole`, and otherwise to the cent.
  Without `--year`, it's each asset's schedule, once and in order.
- When help is asked for, it exits with 0 if that was printed with no failure reported, and
  otherwise with 3.
- Nothing can overflow or panic, whatever is in the file. It can still run out of memory, since it
  holds the whole file.

## What's only tested
- That it reads the file that the command line names.
- Splitting the CSV into rows and cells: making a row of each line, finding the columns, and leaving
  out spaces and blank rows.
- That a file with no mistakes is accepted. The rules for accepting one asset, revision or disposal
  are proved, but not that a whole file gets through.
- That a second disposal is refused even if it repeats the first exactly.
- The text of a schedule or a year report: its headings, its figures and its columns, and the gain
  or loss that's shown under a schedule.
- Reading the four digits of `--year`, and refusing `--whole` without it.
- That it exits with 3 only when the output really couldn't be written.
- The help's text, the words and line numbers of messages, exit codes 2 and 141, and that a full
  disk is reported.

Printed schedules and year reports are compared with worked examples, and with a separate plain
model on generated files. Those have up to four assets with their revisions and disposals scattered
among them, rates with up to ten decimal places, and lives in years or months. Other generated files
have stray quotes and line breaks in their headers and rows. Scripts in test/ run the built program
on large files, the longest life and a full disk.
