# depreciate

Prints a depreciation schedule for each asset in a file. A schedule starts with declining balance,
switches to straight line when that writes off more, and ends exactly at salvage value.

## Running it
Build it with `stet build`, which writes tmp/main. Save this as assets.csv:

    asset,date,life,cost,salvage,rate
    Van,2024-07-15,5,30000,3000,40%
    Van,2026-04-01,3,,,

`tmp/main assets.csv` then prints this. Give `-` as the file to read standard input.

    Van
    Cost 30,000.00, salvage 3,000.00, rate 40%
    Life of 5 years from 2024-07-15
    Revised to 3 years in all on 2026-04-01
    Year  Months  Method             Depreciation  Value left
    2024       6  declining balance      6,000.00   24,000.00
    2025      12  declining balance      9,600.00   14,400.00
    2026      12  straight line          7,165.72    7,234.28
    2027       6  straight line          4,234.28    3,000.00

If the file has mistakes, it prints no schedules, says what's wrong and on which lines, and exits
with 1. It exits with 2 for a wrong command line or a file that can't be read, and with 3 if the
schedules couldn't all be written. A closed pipe, as with `| head`, ends it quietly with 141.

## The file
It's UTF-8 CSV, separated by commas. The columns can be in any order, and others are ignored.

| Column | Holds |
|-|-|
| asset | A name that no other asset has |
| date | The day that it starts, as 2024-07-15 |
| life | Years (`5`, `2.5`) or months (`40m`). It has to come to whole months |
| cost, salvage | Amounts such as `1200` or `1200.50`. Salvage can't be more than the cost |
| rate | The yearly rate with its % sign, as `40%` or `33.33%` |

A row that leaves cost, salvage and rate empty **revises** the named asset's life from its date on.
Its life is the new whole life, counted from the asset's start. An asset can have any number of
revisions. Each one's month has to be within both the life until then and the new life.

## How it counts
- **Years** are calendar years, and partial years are counted in whole months. The month of a start
  or a revision counts in full, whatever the day.
- **Declining balance** is the year's opening value × the rate × months in service ÷ 12, but it
  stops at salvage.
- **Straight line** is what's left above salvage × months in service ÷ months of life left. In a
  year with a revision, the months before it take their share of the old life, and what remains is
  spread over the new one.
- **The switch** comes in the first year, even the very first, in which straight line is at least a
  cent more. A year has one method, and a schedule never switches back.
- **Rounding** is to the nearest cent, with a half going up. Each year starts from the rounded value
  left, so later years absorb the difference, and the last takes exactly what's above salvage.

## What's proved
**Schedules.** For every asset and every set of revisions that's accepted:
- The schedule has one line for each year of the life. It ends exactly at salvage, never dips below
  it and never goes up.
- Each value left is the one before less that year's depreciation, and the depreciation adds up to
  cost less salvage.
- Each year's months, method and amount follow "How it counts", so the switch comes in the first
  year that straight line writes off more over the same months.

**Files.** These proofs start from the file's rows, once they've been split into cells. For every
file that's accepted:
- Each asset's row gives one asset, in the file's order, with a name of its own and the date, life,
  cost, salvage and rate that are written there. Dates and the digits of numbers are read by Stet's
  library, whose own proofs are relied on.
- Every revision goes to the asset that it names, and to no other. In each month, an asset's life is
  the one from its latest revision so far, by date and not by its place in the file.
- If the file is still accepted with one more revision, that asset's lines for the years before the
  revision's stay the same, and so does every other asset's whole schedule. That holds whether it's
  dated before, between or after the other revisions, and however the rows are ordered.

**The command.**
- No schedule is printed until the whole file has been accepted. Then each asset's section is printed
  once, in order.
- It exits with 1 if the file is refused. Once the file is accepted, it exits with 3 if printing
  reports a failure, and otherwise with 0.
- Nothing can overflow or panic, whatever is in the file. It can still run out of memory, since it
  holds the whole file.

## What's only tested
- Splitting the CSV into rows and cells: finding the columns, leaving out spaces and blank rows, and
  refusing stray quotes that would hide a row.
- That a file with no mistakes is accepted. The rules for accepting one asset or one revision are
  proved, but not that a whole file gets through.
- The text of a section: its heading, its figures and its columns.
- The words and line numbers of messages, exit codes 2 and 141, and that a full disk is reported.

Printed schedules are compared with worked examples, and with a separate plain model on generated
files. Those have up to four assets with their revisions scattered among them, rates with up to ten
decimal places, and lives in years or months. Other generated files have stray quotes in their
rows. Scripts in test/ run the built program on a large file, the longest life and a full disk.
