// Lays out a schedule for a person to read.
import printf
import unicode
import ./money { Amount, Money }
import ./entry { Disposal, Entry }
import ./schedule

fn money_text(amount: Money) -> Text { amount.text().with_commas() }

fn life_text(months: Int) -> Text {
  if months % 12 == 0 {
    (months / 12).with_noun("year", "years")
  } else {
    months.with_noun("month", "months")
  }
}

fn heading(entry: Entry) -> Text {
  asset = entry.asset
  rate = asset.rate.text().without_trailing_zeros()
  var text = "{printf.replace_control_chars(entry.name)}\n"
  text.add("Cost {money_text(asset.cost)}, salvage {money_text(asset.salvage)}, rate {rate}%\n")
  text.add("Life of {life_text(entry.original_months)} from {entry.start}\n")
  for revision in entry.revisions {
    text.add("Revised to {life_text(revision.months)} in all on {revision.date}\n")
  }

  text
}

fn disposal_text(disposal: Disposal, value_left: Amount) -> Text {
  gain = disposal.gain(value_left)
  outcome: Text = if gain > 0 {
    "a gain of {money_text(gain)}"
  } else if gain < 0 {
    "a loss of {money_text(-gain)}"
  } else {
    "no gain or loss"
  }

  "Disposed of on {disposal.date} for {money_text(disposal.proceeds)}, {outcome}\n"
}

// Returns the asset's terms, a table with a row for each year, and then any disposal.
pub fn section(entry: Entry) -> Text {
  var rows: List<List<Text>> = [["Year", "Months", "Method", "Depreciation", "Value left"]]
  lines = schedule.build(entry.asset)
  for line in lines {
    rows.push([
      line.year.zero_pad(4),
      "{line.months}",
      line.method.title,
      money_text(line.depreciation),
      money_text(line.value_left),
    ])
  }

  var text = heading(entry) + unicode.format_table(rows, [:left, :right, :left, :right, :right])
  if entry.disposal is some(disposal) {
    text.add(disposal_text(disposal, schedule.value_after(entry.asset, lines)))
  }

  text
}
