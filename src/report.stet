// Lays out a schedule for a person to read.
import printf
import unicode
import ./money { Money }
import ./entry { Entry }
import ./schedule

fn money_text(amount: Money) -> Text { amount.text().with_commas() }

fn life_text(months: Int) -> Text {
  if months % 12 == 0 {
    (months / 12).with_noun("year", "years")
  } else {
    months.with_noun("month", "months")
  }
}

fn heading(entry: Entry) -> Text {
  asset = entry.asset
  rate = asset.rate.text().without_trailing_zeros()
  var text = "{printf.replace_control_chars(entry.name)}\n"
  text.add("Cost {money_text(asset.cost)}, salvage {money_text(asset.salvage)}, rate {rate}%\n")
  text.add("Life of {life_text(entry.original_months)} from {entry.start}\n")
  for revision in entry.revisions {
    text.add("Revised to {life_text(revision.months)} in all on {revision.date}\n")
  }

  text
}

// Returns the asset's terms, and then a table with a row for each year.
pub fn section(entry: Entry) -> Text {
  var rows: List<List<Text>> = [["Year", "Months", "Method", "Depreciation", "Value left"]]
  for line in schedule.build(entry.asset) {
    rows.push([
      line.year.zero_pad(4),
      "{line.months}",
      line.method.title,
      money_text(line.depreciation),
      money_text(line.value_left),
    ])
  }

  heading(entry) + unicode.format_table(rows, [:left, :right, :left, :right, :right])
}
