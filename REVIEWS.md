# Reviews

## 2027-01-06, at e0387dd (after `--whole`)
One bug, which takes an unlikely file. No wrong figure turned up for any row that was read.

### Bug: a stray quote in the header can hide every asset
Run `tmp/main --year 2026` on this file, which has a stray quote in its header and an inch mark in
its last row:

    asset,date,life,cost,salvage,rate,"notes
    Van,2024-07-15,5,30000,3000,40%,
    Monitor 27",2026-01-01,3,300,0,40%,

- **Right answer:** refuse the file and exit with 1, as it does if the inch mark is in the notes
  column. README.md and NOTES.md's rule 6 promise no partial report, and the only exception that's
  given is that stray quotes can hide a *malformed* row. The van's row is well formed.
- **What it did:** printed a report with no assets and totals of 0.00, with no message, and exited
  with 0. Without `--year`, it printed nothing and exited with 0.

The last review's closing note mentioned this case, but neither README.md nor NOTES.md warns of it.

### For the owner to decide
Each of these is as README.md or NOTES.md says, but could hurt a user.
1. **In whole units, the total gain needn't be the proceeds less the disposed value,** and the gap
   grows with the number of assets. For 1,000 assets worth 100.40 that are each sold for 200.60, the
   total shows 100,000 disposed, proceeds of 201,000 and a gain of 100,000. A journal entry that's
   copied from that is 1,000 out. This is NOTES.md's second open question.
2. **In whole units, depreciation isn't always the nearest unit,** though the ticket asks for that,
   because the report has to balance. For 1,000 assets that go from 100.40 to 79.60, it totals
   20,000. It's 20,800.00 to the cent, and the ticket's rounding would give 21,000. This is
   NOTES.md's first open question.
3. **Ditto marks can hide a disposal with a mistyped date.** With `"` as the note on both the van's
   row and the next, `Van,2026-9-20,,,,,9000,"`, the van stays on the books at 8,640.00, with no
   message. A revision that's short of cells is lost in the same way. You accepted this gap earlier.
4. **An asset whose whole line is pasted into a notes cell is skipped** with no message, if the rest
   of that row is empty. You accepted this too.

### Noticed, but not counted as bugs
- A file that's cut short inside its last cell is accepted, so proceeds of 9000 can be read as 90.
  Such a file is still valid CSV.
- `--help` to a full disk still exits with 101 and a message, where README.md gives 3 for lost
  output.

### What was tried
- 40,000 random assets against a separate model in exact fractions: every schedule, and the reports
  for 19 years, to the cent and in whole units. They had half units, the largest amounts and rates,
  revisions and disposals in a life's first and last months, and shuffled rows and columns. All
  matched, and so did the 16 given cases.
- The edges of each kind of cell and of the options, byte-order marks, line ends, UTF-16, stray
  quotes, odd names, the line numbers in messages, and the same file twice over.
- A link, a pipe, a file replaced while in use, the program's own output as input, and a full disk.
- A million assets with `--whole` (3.4 s and 823 MB), 300,000 bad rows, 16,000 columns, and a note
  of two million lines.
