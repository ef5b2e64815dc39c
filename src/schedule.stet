// Builds an asset's schedule, a year at a time.
part earlier_years

import time
import ./life { Life }
import ./methods
import ./money { Amount, Rate }

pub data Asset { cost: Amount, salvage: Amount, rate: Rate, life: Life } where salvage <= cost

pub table Method    | title: Str {
  declining_balance | "declining balance"
  straight_line     | "straight line"
}

// One year of a schedule. `months` is how many of its months the asset was in service.
pub data Line {
  year: time.Year,
  months: Int,
  method: Method,
  depreciation: Amount,
  value_left: Amount,
}

// Whether a line is right for a year that opens with `value`. Both methods are worked out for the
// same months. The line is on straight line if the year before was, or if that writes off more.
spec fn is_right(asset: Asset, line: Line, value: Amount, method_so_far: Method) -> Bool {
  from = max(asset.life.start(), line.year * 12)
  to = min(asset.life.end(), line.year * 12 + 12)
  declining = methods.declining_cents(value.units, asset.salvage.units, asset.rate, to - from)
  straight = methods.straight_cents(value.units - asset.salvage.units, asset.life, from, to)
  is_straight = line.method is :straight_line

  line.months == to - from
    and is_straight == (method_so_far is :straight_line or straight > declining)
    and line.depreciation.units == (if is_straight { straight } else { declining })
    and line.value_left.units == value.units - line.depreciation.units
}

// Works out a year from the value and the method that it opens with.
fn line_for(asset: Asset, year: time.Year, value: Amount, method_so_far: Method) -> Line {
  require asset.life.first_year() <= year <= asset.life.last_year()
  require asset.salvage <= value
  claim result.year == year and is_right(asset, result, value, method_so_far)
  claim asset.salvage <= result.value_left == value - result.depreciation
  claim if year == asset.life.last_year() { result.value_left == asset.salvage }

  span = asset.life.span_in(year)
  declining = methods.declining_balance(value, asset.salvage, asset.rate, span)
  straight = methods.straight_line(value - asset.salvage, asset.life, span)

  // The last year needs no adjustment. Straight line then takes all that's above salvage, so
  // whichever method is used writes off exactly that.
  is_straight = method_so_far is :straight_line or straight > declining
  depreciation = if is_straight { straight } else { declining }
  Line {
    year,
    months: span.months(),
    method: if is_straight { :straight_line } else { :declining_balance },
    depreciation,
    value_left: value - depreciation,
  }
}

// The value with which the line at `index` opens.
spec fn opening_value(asset: Asset, lines: [Line], index: Int) -> Amount {
  if 0 < index <= lines.size { lines[index - 1].value_left } else { asset.cost }
}

// The method with which the line at `index` opens.
spec fn opening_method(lines: [Line], index: Int) -> Method {
  if 0 < index <= lines.size { lines[index - 1].method } else { :declining_balance }
}

spec fn are_right(asset: Asset, lines: [Line]) -> Bool {
  every i, line in lines {
    line.year == asset.life.first_year() + i
      and is_right(asset, line, opening_value(asset, lines, i), opening_method(lines, i))
  }
}

// Returns a line for every year of the asset's life.
pub fn build(asset: Asset) -> List<Line> {
  claim never panics

  // Each year has its line, with the right method and amount.
  claim result.size == asset.life.last_year() - asset.life.first_year() + 1
  claim are_right(asset, result)

  // The schedule ends exactly at salvage, and never dips below it.
  claim result.last() is some(last) and last.value_left == asset.salvage
  claim every line in result { line.value_left >= asset.salvage }

  // The books add up, year by year and in total.
  claim every i, line in result {
    line.depreciation >= 0
      and line.value_left == opening_value(asset, result, i) - line.depreciation
  }

  claim result.sum(line => line.depreciation.units) == asset.cost.units - asset.salvage.units

  var lines = List<Line>(), value = asset.cost, method = Method.declining_balance
  for year in asset.life.first_year()..=asset.life.last_year() {
    invariant lines.size == year - asset.life.first_year()
    invariant are_right(asset, lines) and method == opening_method(lines, lines.size)
    invariant value == opening_value(asset, lines, lines.size) and value >= asset.salvage
    invariant lines.sum(line => line.depreciation.units) == asset.cost.units - value.units

    line = line_for(asset, year, value, method)
    (value, method) = (line.value_left, line.method)
    lines.push(line)
  }

  lines
}
