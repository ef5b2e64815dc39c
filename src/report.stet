// Lays out a schedule or a year report for a person to read.
import printf
import unicode
import ./money { Amount, Money, Precision }
import ./entry { Disposal, Entry }
import ./ledger { Account, Books, Figures }
import ./schedule

fn money_text(amount: Money) -> Text { amount.text().with_commas() }

// Writes a total, which may be more than Money holds, in the same way.
fn cents_text(cents: i128) -> Text {
  sign = if cents < 0 { "-" } else { "" }
  "{sign}{(cents / 100).abs()}.{Int(cents % 100).abs().zero_pad(2)}".with_commas()
}

// Writes an amount of a year report, which is in cents and has been rounded to `precision`.
fn figure_text(cents: i128, precision: Precision) -> Text {
  match precision {
    :cents => cents_text(cents)
    :whole => "{cents / 100}".with_commas()
  }
}

fn life_text(months: Int) -> Text {
  if months % 12 == 0 {
    (months / 12).with_noun("year", "years")
  } else {
    months.with_noun("month", "months")
  }
}

fn heading(entry: Entry) -> Text {
  asset = entry.asset
  rate = asset.rate.text().without_trailing_zeros()
  var text = "{printf.replace_control_chars(entry.name)}\n"
  text.add("Cost {money_text(asset.cost)}, salvage {money_text(asset.salvage)}, rate {rate}%\n")
  text.add("Life of {life_text(entry.original_months)} from {entry.start}\n")
  for revision in entry.revisions {
    text.add("Revised to {life_text(revision.months)} in all on {revision.date}\n")
  }

  text
}

fn disposal_text(disposal: Disposal, value_left: Amount) -> Text {
  gain = disposal.gain(value_left)
  outcome: Text = if gain > 0 {
    "a gain of {money_text(gain)}"
  } else if gain < 0 {
    "a loss of {money_text(-gain)}"
  } else {
    "no gain or loss"
  }

  "Disposed of on {disposal.date} for {money_text(disposal.proceeds)}, {outcome}\n"
}

// Returns the asset's terms, a table with a row for each year, and then any disposal.
pub fn section(entry: Entry) -> Text {
  var rows: List<List<Text>> = [["Year", "Months", "Method", "Depreciation", "Value left"]]
  lines = schedule.build(entry.asset)
  for line in lines {
    rows.push([
      line.year.zero_pad(4),
      "{line.months}",
      line.method.title,
      money_text(line.depreciation),
      money_text(line.value_left),
    ])
  }

  var text = heading(entry) + unicode.format_table(rows, [:left, :right, :left, :right, :right])
  if entry.disposal is some(disposal) {
    text.add(disposal_text(disposal, schedule.value_after(entry.asset, lines)))
  }

  text
}

fn figure_cells<T: Copy>(name: Str, figures: Figures<T>, text: fn(T) -> Text) -> List<Text> {
  Figures { opening, added, depreciation, disposed, closing, proceeds, gain } = figures
  [Text(name)] + [opening, added, depreciation, disposed, closing, proceeds, gain].map(text)
}

fn account_cells(name: Str, account: Account<i128>, precision: Precision) -> List<Text> {
  Account { opening, added, disposed, closing } = account
  [Text(name)] + [opening, added, disposed, closing].map(cents => figure_text(cents, precision))
}

// Lays out rows that each have a name and then amounts.
fn amounts_table(rows: [List<Text>]) -> Text {
  unicode.format_table(rows, [:left, :right, :right, :right, :right, :right, :right, :right])
}

// Returns the year, a table of the assets with their total, and a table of the two accounts.
pub fn year_report(books: Books) -> Text {
  precision = books.precision
  var assets: List<List<Text>> = [
    ["Asset", "Opening", "Added", "Depreciation", "Disposed", "Closing", "Proceeds", "Gain"],
  ]
  for row in books.rows {
    name = printf.replace_control_chars(row.name)
    assets.push(figure_cells(name, row.figures, amount => figure_text(amount.units, precision)))
  }

  assets.push(figure_cells("Total", books.total, cents => figure_text(cents, precision)))
  accounts: List<List<Text>> = [
    ["Account", "Opening", "Added", "Disposed", "Closing"],
    account_cells("Cost", books.cost, precision),
    account_cells("Accumulated depreciation", books.accumulated, precision),
  ]

  "Year {books.year.zero_pad(4)}\n{amounts_table(assets)}\n{amounts_table(accounts)}"
}
