// Lays out a schedule or a year report for a person to read.
import printf
import unicode
import ./money { Amount, Precision }
import ./entry { Disposal, Entry }
import ./ledger { Account, Books, Figures }
import ./schedule

// Writes an amount that has been rounded to `precision`. It takes cents, since a total may be more
// than Money holds.
fn amount_text(cents: i128, precision: Precision = :cents) -> Text {
  var text = (cents / 100).abs().text().with_commas()
  if cents < 0 { text.insert(0, "-") }
  if precision is :cents {
    text.push('.')
    text.add_padded(Int(cents % 100).abs(), 2)
  }

  text
}

fn life_text(months: Int) -> Text {
  if months % 12 == 0 {
    (months / 12).with_noun("year", "years")
  } else {
    months.with_noun("month", "months")
  }
}

fn heading(entry: Entry) -> Text {
  asset = entry.asset
  cost = amount_text(asset.cost.units)
  salvage = amount_text(asset.salvage.units)
  rate = asset.rate.text().without_trailing_zeros()
  var text = "{printf.replace_control_chars(entry.name)}\n"
  text.add("Cost {cost}, salvage {salvage}, rate {rate}%\n")
  text.add("Life of {life_text(entry.original_months)} from {entry.start}\n")
  for revision in entry.revisions {
    text.add("Revised to {life_text(revision.months)} in all on {revision.date}\n")
  }

  text
}

fn disposal_text(disposal: Disposal, value_left: Amount) -> Text {
  gain = disposal.gain(value_left)
  outcome: Text = if gain > 0 {
    "a gain of {amount_text(gain.units)}"
  } else if gain < 0 {
    "a loss of {amount_text(-gain.units)}"
  } else {
    "no gain or loss"
  }

  "Disposed of on {disposal.date} for {amount_text(disposal.proceeds.units)}, {outcome}\n"
}

// Returns the asset's terms, a table with a row for each year, and then any disposal.
pub fn section(entry: Entry) -> Text {
  var rows: List<List<Text>> = [["Year", "Months", "Method", "Depreciation", "Value left"]]
  lines = schedule.build(entry.asset)
  for line in lines {
    rows.push([
      line.year.zero_pad(4),
      "{line.months}",
      line.method.title,
      amount_text(line.depreciation.units),
      amount_text(line.value_left.units),
    ])
  }

  var text = heading(entry) + unicode.format_table(rows, [:left, :right, :left, :right, :right])
  if entry.disposal is some(disposal) {
    text.add(disposal_text(disposal, schedule.value_after(entry.asset, lines)))
  }

  text
}

fn figure_columns<T: Copy>(figures: Figures<T>) -> [T; 7] {
  Figures { opening, added, depreciation, disposed, closing, proceeds, gain } = figures
  [opening, added, depreciation, disposed, closing, proceeds, gain]
}

fn account_columns(account: Account<i128>) -> [i128; 4] {
  [account.opening, account.added, account.disposed, account.closing]
}

fn amount_cells(name: Str, amounts: [i128], precision: Precision) -> List<Text> {
  [Text(name)] + amounts.map(cents => amount_text(cents, precision))
}

// Lays out a row of headings, and rows that each have a name on the left and then amounts.
fn amounts_table(rows: [List<Text>]) -> Text {
  require not rows.is_empty() and not rows[0].is_empty()

  var alignments = List.filled(rows[0].size, unicode.Align.right)
  alignments[0] = :left
  unicode.format_table(rows, alignments)
}

// Returns the year, a table of the assets with their total, and a table of the two accounts.
pub fn year_report(books: Books) -> Text {
  precision = books.precision
  var assets: List<List<Text>> = [
    ["Asset", "Opening", "Added", "Depreciation", "Disposed", "Closing", "Proceeds", "Gain"],
  ]
  for row in books.rows {
    amounts = figure_columns(row.figures).map(amount => i128(amount.units))
    assets.push(amount_cells(printf.replace_control_chars(row.name), amounts, precision))
  }

  assets.push(amount_cells("Total", figure_columns(books.total), precision))
  accounts: List<List<Text>> = [
    ["Account", "Opening", "Added", "Disposed", "Closing"],
    amount_cells("Cost", account_columns(books.cost), precision),
    amount_cells("Accumulated depreciation", account_columns(books.accumulated), precision),
  ]

  "Year {books.year.zero_pad(4)}\n{amounts_table(assets)}\n{amounts_table(accounts)}"
}
