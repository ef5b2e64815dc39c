# depreciate

`depreciate` is a command for bookkeepers. It reads a CSV file of assets, and prints a depreciation
schedule for each one, in the file's order. A schedule shows what's written off each year and what
value is left. It starts with declining balance, switches to straight line when that writes off
more, and ends exactly at salvage value, which is the asset's worth at the end of its life.

The file can also revise an asset's life or record its disposal, and the command can print a report
for closing a year, to the cent or in whole units.

## Running it
Build it with `stet build`, which writes tmp/main. Save this as assets.csv:

    asset,date,life,cost,salvage,rate
    Van,2024-07-15,5,30000,3000,40%
    Van,2026-04-01,3,,,

`tmp/main assets.csv` then prints this. Give `-` as the file to read standard input.

    Van
    Cost 30,000.00, salvage 3,000.00, rate 40%
    Life of 5 years from 2024-07-15
    Revised to 3 years in all on 2026-04-01
    Year  Months  Method             Depreciation  Value left
    2024       6  declining balance      6,000.00   24,000.00
    2025      12  declining balance      9,600.00   14,400.00
    2026      12  straight line          7,165.72    7,234.28
    2027       6  straight line          4,234.28    3,000.00

If the file has mistakes, it prints no schedules or report, says what's wrong and on which lines,
and exits with 1. It exits with 2 for a wrong command line or a file that can't be read, and with 3
if the output, even that of `--help`, couldn't all be written. A closed pipe, as with `| head`, ends
it quietly with 141.

## The file
The file is UTF-8 CSV, separated by commas. The columns can be in any order, and others are ignored.

| Column | Holds |
|-|-|
| asset | A name that no other asset has |
| date | The day that it starts, as 2024-07-15 |
| life | Years (`5`, `2.5`) or months (`40m`). It has to come to whole months |
| cost, salvage | Amounts such as `1200` or `1200.50`. Salvage can't be more than the cost |
| rate | The yearly rate with its % sign, as `40%` or `33.33%` |
| proceeds | Only for a disposal: what it was sold for, or `0` if scrapped. The column is optional |

A row with a life but no cost, salvage or rate **revises** the named asset's life from its date on.
Its life is the new whole life, counted from the asset's start. An asset can have any number of
revisions, anywhere in the file. Each one's month has to be within both the life until then and the
new life.

**No cell may hold a line break,** LF or CR, even if it's properly quoted, since stray quotes could
hide a row that way. That goes for the header, the ignored columns and rows that are otherwise
blank, so a spreadsheet's note of several lines is refused too. The message names the line where the
first such cell begins. Remove the stray quote, or put the cell on one line. A quoted cell on one
line can have commas and doubled quotes.

Some slips get no message:
- **A row with only ignored columns filled is skipped.**
- **A slip that leaves a valid row is read as written.** If the file is cut short inside its last
  cell, proceeds of 9000 can be read as 90. In a row that's also a cell short, `9,000` is read as
  two cells, 9 and 000.

## Disposals
A row with only an asset, a date and proceeds **disposes** of that asset. It can be anywhere in the
file. To sell the van, save this as sold.csv:

    asset,date,life,cost,salvage,rate,proceeds
    Van,2024-07-15,5,30000,3000,40%,
    Van,2026-10-20,,,,,9000
    Laptop,2026-03-05,3,1800,0,50%,

`tmp/main sold.csv` stops the van's schedule with September 2026, at a value of 10,080.00. The gain
is the proceeds less the value left, and is shown under the table:

    Disposed of on 2026-10-20 for 9,000.00, a loss of 1,080.00

An asset whose life has ended stays on the books, at salvage, until it's disposed of. These are
mistakes: proceeds on any other row, a disposal of an unknown asset or before its start, a second
disposal, and a revision that's dated on or after its asset's disposal.

## Closing a year
`tmp/main --year 2026 sold.csv` prints that year's report in place of the schedules. The year has
to be four digits, and the whole file is still checked. For the file above, it prints:

    Year 2026
    Asset     Opening     Added  Depreciation   Disposed   Closing  Proceeds       Gain
    Van     14,400.00      0.00      4,320.00  10,080.00      0.00  9,000.00  -1,080.00
    Laptop       0.00  1,800.00        750.00       0.00  1,050.00      0.00       0.00
    Total   14,400.00  1,800.00      5,070.00  10,080.00  1,050.00  9,000.00  -1,080.00

    Account                     Opening     Added   Disposed   Closing
    Cost                      30,000.00  1,800.00  30,000.00  1,800.00
    Accumulated depreciation  15,600.00  5,070.00  19,920.00    750.00

There's a row for each asset that started by the year's end and wasn't disposed of in an earlier
year, in the file's order. Where nothing applies, a column has 0.00.

| Column | Holds |
|-|-|
| Opening | The value left from the year before |
| Added | The cost, in the year that the asset starts |
| Depreciation | That year's, from its schedule |
| Disposed | The value left at a disposal that year |
| Closing | The value still on the books |
| Proceeds, Gain | Those of a disposal that year. A loss has a minus sign |

The second table has the two ledger accounts. The year's depreciation is added to the second, and a
disposal takes out the asset's whole cost and all its depreciation. Totals are exact, however large.

## Whole units
`tmp/main --year 2026 --whole sold.csv` prints the same report in whole currency units, for
accounts and tax returns. The options can come in either order, but `--whole` without `--year` is a
wrong command line. The file can still have cents, and depreciation is still worked out to the cent.

    Year 2026
    Asset   Opening  Added  Depreciation  Disposed  Closing  Proceeds    Gain
    Van      14,400      0         4,320    10,080        0     9,000  -1,080
    Laptop        0  1,800           750         0    1,050         0       0
    Total    14,400  1,800         5,070    10,080    1,050     9,000  -1,080

    Account                   Opening  Added  Disposed  Closing
    Cost                       30,000  1,800    30,000    1,800
    Accumulated depreciation   15,600  5,070    19,920      750

- Each asset's amounts, apart from its gain, are rounded to the nearest unit, with a half going up.
- The total and the two accounts add up the assets' rounded amounts. Three assets that cost 100.40
  each make 300.
- **The report still balances.** Where the nearest unit wouldn't, an asset's depreciation is rounded
  the other way. If 100.40 loses 20.80 and closes at 79.60, the row shows 100, 20 and 80. Likewise,
  its accumulated depreciation is its rounded cost less its rounded value.
- A gain or loss is the proceeds less the disposed value, as they're shown, so it needn't be the
  nearest unit. A value of 1,000.00 that's sold for 849.50 shows 1,000, 850 and -150.

## How it counts
- **Years** are calendar years, and partial years are counted in whole months. The month of a start
  or a revision counts in full, whatever the day. The month of a disposal doesn't count, and a year
  with no months in service has no line.
- **Declining balance** is the year's opening value × the rate × months in service ÷ 12, but it
  stops at salvage.
- **Straight line** is what's left above salvage × months in service ÷ months of life left. In a
  year with a revision, the months before it take their share of the old life, and what remains is
  spread over the new one. A disposal doesn't shorten the life that it's spread over.
- **The switch** comes in the first year, even the very first, in which straight line is at least a
  cent more over the months in service. A year has one method, and a schedule never switches back.
- **Rounding** is to the nearest cent, with a half going up. Each year starts from the rounded value
  left, so later years absorb the difference, and the life's last year takes exactly what's above
  salvage.

## What's proved
The proofs are about the figures. They start from the file's rows, once those have been split into
cells, and end before the figures are laid out as text. For every file that's accepted:
- **The assets are as written.** Each asset's row gives one asset, in order, and each revision and
  disposal goes to just the asset that it names. No line break is inside quotes. Dates and digits
  are read by Stet's library, whose own proofs are relied on.
- **Each schedule follows "How it counts",** including the year of the switch. Each value left is
  the one before less that year's depreciation, and it never rises or dips below salvage. It ends
  exactly at salvage, unless a disposal takes away months of the life.
- **Each year report follows "Closing a year" and "Whole units".** Its rows, total and accounts
  balance exactly, and it opens with the totals that the year before closed with. In whole units, an
  asset's amounts are less than a unit off, but the totals can be many units off.
- **The past stays as it was,** if the changed file is accepted too. Adding a revision or a disposal
  changes no earlier year and no other asset's schedule. Rows that are dated after a year don't
  change that year's report.

It's also proved that no schedule or report is printed until the whole file is accepted, and that a
refused file gives exit code 1. Exit code 0 means that all that was asked for was printed, with no
failure reported. `stet release` proves that no input can make the program overflow or panic, though
it can run out of memory, since it holds the whole file.

## What's only tested
- Reading the command line and the file that it names, and splitting that into rows and cells, are
  only tested.
- It's only tested that a whole file with no mistakes is accepted, and that a second disposal is
  refused even if it repeats the first exactly.
- All the text is only tested: the headings, figures and columns of schedules and reports, the gain
  or loss under a schedule, the messages with their line numbers, and the help.
- So are exit codes 2 and 141, that a full disk is reported, and that 3 is given only when output
  was really lost.

The tests compare the output with worked examples, and with a separate plain model on generated
files. Scripts in test/ run the built program on large files and a full disk. To check a change, run
`stet prove --thorough` and then `stet test --thorough --scripts`.
