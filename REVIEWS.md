# Reviews

## 2027-01-06, at e0387dd (after `--whole`)
One bug, which takes an unlikely file. No wrong figure turned up for any row that was read.

### Bug: a stray quote in the header can hide every asset
Run `tmp/main --year 2026` on this file, which has a stray quote in its header and an inch mark in
its last row:

    asset,date,life,cost,salvage,rate,"notes
    Van,2024-07-15,5,30000,3000,40%,
    Monitor 27",2026-01-01,3,300,0,40%,

- **Right answer:** refuse the file and exit with 1, as it does if the inch mark is in the notes
  column. README.md and NOTES.md's rule 6 promise no partial report, and the only exception that's
  given is that stray quotes can hide a *malformed* row. The van's row is well formed.
- **What it did:** printed a report with no assets and totals of 0.00, with no message, and exited
  with 0. Without `--year`, it printed nothing and exited with 0.

The last review's closing note mentioned this case, but neither README.md nor NOTES.md warns of it.

### For the owner to decide
Each of these is as README.md or NOTES.md says, but could hurt a user.
1. **In whole units, the total gain needn't be the proceeds less the disposed value,** and the gap
   grows with the number of assets. For 1,000 assets worth 100.40 that are each sold for 200.60, the
   total shows 100,000 disposed, proceeds of 201,000 and a gain of 100,000. A journal entry that's
   copied from that is 1,000 out. This is NOTES.md's second open question.
2. **In whole units, depreciation isn't always the nearest unit,** though the ticket asks for that,
   because the report has to balance. For 1,000 assets that go from 100.40 to 79.60, it totals
   20,000. It's 20,800.00 to the cent, and the ticket's rounding would give 21,000. This is
   NOTES.md's first open question.
3. **Ditto marks can hide a disposal with a mistyped date.** With `"` as the note on both the van's
   row and the next, `Van,2026-9-20,,,,,9000,"`, the van stays on the books at 8,640.00, with no
   message. A revision that's short of cells is lost in the same way. You accepted this gap earlier.
4. **An asset whose whole line is pasted into a notes cell is skipped** with no message, if the rest
   of that row is empty. You accepted this too.

### Noticed, but not counted as bugs
- A file that's cut short inside its last cell is accepted, so proceeds of 9000 can be read as 90.
  Such a file is still valid CSV.
- `--help` to a full disk still exits with 101 and a message, where README.md gives 3 for lost
  output.

### What was tried
- 40,000 random assets against a separate model in exact fractions: every schedule, and the reports
  for 19 years, to the cent and in whole units. They had half units, the largest amounts and rates,
  revisions and disposals in a life's first and last months, and shuffled rows and columns. All
  matched, and so did the 16 given cases.
- The edges of each kind of cell and of the options, byte-order marks, line ends, UTF-16, stray
  quotes, odd names, the line numbers in messages, and the same file twice over.
- A link, a pipe, a file replaced while in use, the program's own output as input, and a full disk.
- A million assets with `--whole` (3.4 s and 823 MB), 300,000 bad rows, 16,000 columns, and a note
  of two million lines.

## 2027-01-06, at 3f70776 (a second look at the same code)
One new bug, which takes a hand-edited file. The header bug above is still there.

### Bug: next to a cell of two lines, stray quotes hide a well-formed row
Run `tmp/main --year 2026` on each of these files. In the first, the chair has a properly quoted
description of two lines, and the chair and the press have ditto marks for their supplier:

    asset,description,date,life,cost,salvage,rate,supplier
    Desk,Oak,2024-03-01,5,800,0,40%,Acme
    Chair,"Black
    with arms",2024-03-01,5,200,0,40%,"
    Press,Hydraulic,2024-03-01,10,50000,0,20%,"
    Van,White,2024-07-15,5,30000,3000,40%,Ford

In the second, a description lacks its closing quote, and the next row's has an inch mark:

    asset,description,date,life,cost,salvage,rate
    Van,"White
    long wheelbase,2024-07-15,5,30000,3000,40%
    Monitor,Dell 27",2026-01-01,3,300,0,40%

- **Right answer:** refuse each file and exit with 1, as it does if the description is on one line.
  README.md allows line breaks in a cell, and warns only that stray quotes can hide a *malformed*
  row. The press's row and the monitor's have all their cells and good dates. These files slip past
  the test that NOTES.md describes, but its rule 6 promises no partial report.
- **What it did:** exited with 0 and no message, and printed a report that balances. The first
  leaves out the press, so cost closes at 31,000.00 and not 81,000.00. The second leaves out the
  monitor and **gives its figures to the van**, which is shown as added in 2026 for 300.00. Its
  schedule has those figures too. Ditto marks hide a well-formed disposal in the same way.

### For the owner to decide
1. **A good file can be refused for a stray quote that it doesn't have.** A last column with this
   note, quoted as a spreadsheet would save it, is said to hide a row. NOTES.md's rule allows that,
   and the message does offer the way out, which is to put the cell on one line.

       Van,2024-07-15,5,30000,3000,40%,"Serviced
       2025-01-02, oil, filter, tyres, brakes, wipers, lamps"

### Noticed, but not counted as bugs
- A thousands separator gets through if its row is also a cell short. Under a header that ends in
  `proceeds,notes`, `Van,2026-10-20,,,,,9,000` is a sale for 9.00. That's valid CSV.
- Ditto marks also hide a row if the line before it ends in CR alone, in a file that otherwise has LF.
- If `--year` is given twice, the last one wins with no message.

### What was tried
- 20,000 random files against a separate model of which revisions and disposals are refused, with
  ties, unknown assets, quoted names and notes, blank rows, spaces and both line ends. The 14,417
  that were refused named the right lines. The rest printed the same as a plain copy of their rows.
- 30,000 files with stray quotes below the header. Of the 15,000 with no cell of two lines, none
  lost a row. Of the 15,000 that could have such cells, 177 did, which is the bug above.
- Half a million revisions of one asset in reverse order, 50,000 lives of 999 years, a million blank
  rows, and cells with millions of spaces, quotes or digits. None took over 3 s.
- Non-blocking pipes, a limit on the output's size, closed streams, a folder, odd file names,
  repeated options, and names with wide, combining or right-to-left characters.
