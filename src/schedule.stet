// Builds an asset's schedule, a year at a time.
part schedule_proofs

import time
import ./life { Life, Month, Span, year_past_calendar }
import ./methods
import ./money { Amount, Rate }

// A disposal is kept apart from the life, which straight line still spreads over in full.
pub data Asset {
  cost: Amount,
  salvage: Amount,
  rate: Rate,
  life: Life,
  disposal_month: Month? = none,
} where salvage <= cost

// The first month that's out of service: the end of the life, or a disposal's month if it's sooner.
pub fn Asset.service_end(self) -> Month {
  if @disposal_month is some(month) { min(month, @life.end()) } else { @life.end() }
}

// The month of the asset's disposal, or `limit` if there's none before that.
pub spec fn Asset.kept_until(self, limit: Int) -> Int {
  if @disposal_month is some(month) { min(month, limit) } else { limit }
}

// How many years have a month in service.
fn Asset.years_in_service(self) -> Int {
  claim result >= 0
  claim every year in @life.first_year()..=year_past_calendar {
    (year < @life.first_year() + result) == (max(@life.start(), year * 12) < @service_end())
  }

  if @service_end() <= @life.start() { 0 } else { @service_end().ceil_div(12) - @life.first_year() }
}

pub table Method    | title: Str {
  declining_balance | "declining balance"
  straight_line     | "straight line"
}

// One year of a schedule. `months` is how many of its months the asset was in service.
pub data Line {
  year: time.Year,
  months: Int,
  method: Method,
  depreciation: Amount,
  value_left: Amount,
}

// Whether a line is right for a year that opens with `value`. Both methods are worked out for the
// same months. The line is on straight line if the year before was, or if that writes off more.
spec fn is_right(asset: Asset, line: Line, value: Amount, method_so_far: Method) -> Bool {
  from = max(asset.life.start(), line.year * 12)
  life_to = min(asset.life.end(), line.year * 12 + 12)
  to = if asset.disposal_month is some(month) { min(month, life_to) } else { life_to }
  declining = methods.declining_cents(value.units, asset.salvage.units, asset.rate, to - from)
  straight = methods.straight_cents(value.units - asset.salvage.units, asset.life, from, to)
  is_straight = line.method is :straight_line

  line.months == to - from
    and is_straight == (method_so_far is :straight_line or straight > declining)
    and line.depreciation.units == (if is_straight { straight } else { declining })
    and line.value_left.units == value.units - line.depreciation.units
}

// Works out a year from the value and the method that it opens with.
fn line_for(asset: Asset, year: time.Year, value: Amount, method_so_far: Method) -> Line {
  require asset.life.first_year() <= year < asset.life.first_year() + asset.years_in_service()
  require asset.salvage <= value
  claim result.year == year and is_right(asset, result, value, method_so_far)
  claim asset.salvage <= result.value_left == value - result.depreciation
  claim if year == asset.life.last_year() and asset.service_end() == asset.life.end() {
    result.value_left == asset.salvage
  }

  in_life = asset.life.span_in(year)
  span = Span { from: in_life.from, to: min(in_life.to, asset.service_end()) }
  declining = methods.declining_balance(value, asset.salvage, asset.rate, span)
  straight = methods.straight_line(value - asset.salvage, asset.life, span)

  // The life's last year needs no adjustment. Straight line then takes all that's above salvage, so
  // whichever method is used writes off exactly that.
  is_straight = method_so_far is :straight_line or straight > declining
  depreciation = if is_straight { straight } else { declining }
  Line {
    year,
    months: span.months(),
    method: if is_straight { :straight_line } else { :declining_balance },
    depreciation,
    value_left: value - depreciation,
  }
}

// The value with which the line at `index` opens.
spec fn opening_value(asset: Asset, lines: [Line], index: Int) -> Amount {
  if 0 < index <= lines.size { lines[index - 1].value_left } else { asset.cost }
}

// The method with which the line at `index` opens.
spec fn opening_method(lines: [Line], index: Int) -> Method {
  if 0 < index <= lines.size { lines[index - 1].method } else { :declining_balance }
}

// The value that's left after these lines of the asset's schedule.
pub fn value_after(asset: Asset, lines: [Line]) -> Amount {
  lines.last()?.value_left else asset.cost
}

spec fn are_right(asset: Asset, lines: [Line]) -> Bool {
  every i, line in lines {
    line.year == asset.life.first_year() + i
      and is_right(asset, line, opening_value(asset, lines, i), opening_method(lines, i))
  }
}

// Returns a line for every year in which the asset is in service.
pub fn build(asset: Asset) -> List<Line> {
  claim never panics

  // Each year has its line, with the right method and amount.
  claim result.size == asset.years_in_service()
  claim are_right(asset, result)

  // No month is lost before the life ends or the asset is disposed of, and none is counted after.
  claim every line in result { line.months > 0 }
  claim result.sum(line => line.months)
    == max(0, asset.kept_until(asset.life.end()) - asset.life.start())

  // The schedule ends exactly at salvage, unless a disposal takes away months of the life. It never
  // dips below salvage.
  claim (asset.disposal_month is some(month) and month < asset.life.end())
    or (result.last() is some(last) and last.value_left == asset.salvage)
  claim every line in result { line.value_left >= asset.salvage }

  // The books add up, year by year and in total.
  claim every i, line in result {
    line.depreciation >= 0
      and line.value_left == opening_value(asset, result, i) - line.depreciation
  }

  claim result.sum(line => line.depreciation.units)
    == asset.cost.units - opening_value(asset, result, result.size).units

  var lines = List<Line>(), value = asset.cost, method = Method.declining_balance
  for year in asset.life.first_year()..asset.life.first_year() + asset.years_in_service() {
    invariant lines.sum(line => line.months)
      == max(0, min(asset.service_end(), year * 12) - asset.life.start())
    invariant are_right(asset, lines) and method == opening_method(lines, lines.size)
    invariant value == opening_value(asset, lines, lines.size) and value >= asset.salvage

    line = line_for(asset, year, value, method)
    (value, method) = (line.value_left, line.method)
    lines.push(line)
  }

  lines
}
