// Builds an asset's schedule, a year at a time.
import time
import ./life { Life }
import ./methods
import ./money { Amount, Rate }

pub data Asset { cost: Amount, salvage: Amount, rate: Rate, life: Life } where salvage <= cost

pub table Method    | title: Str {
  declining_balance | "declining balance"
  straight_line     | "straight line"
}

// One year of a schedule. `months` is how many of its months the asset was in service.
pub data Line {
  year: time.Year,
  months: Int,
  method: Method,
  depreciation: Amount,
  value_left: Amount,
}

// Works out a year from the value and the method that it opens with.
fn line_for(asset: Asset, year: time.Year, value: Amount, method_so_far: Method) -> Line {
  require asset.life.first_year() <= year <= asset.life.last_year()
  require asset.salvage <= value

  span = asset.life.span_in(year)
  declining = methods.declining_balance(value, asset.salvage, asset.rate, span)
  straight = methods.straight_line(value - asset.salvage, asset.life, span)

  // The last year needs no adjustment. Straight line then takes all that's above salvage, so
  // whichever method is used writes off exactly that.
  is_straight = method_so_far is :straight_line or straight > declining
  depreciation = if is_straight { straight } else { declining }
  Line {
    year,
    months: span.months(),
    method: if is_straight { :straight_line } else { :declining_balance },
    depreciation,
    value_left: value - depreciation,
  }
}

// Returns a line for every year of the asset's life.
pub fn build(asset: Asset) -> List<Line> {
  var lines = List<Line>(), value = asset.cost, method = Method.declining_balance
  for year in asset.life.first_year()..=asset.life.last_year() {
    line = line_for(asset, year, value, method)
    (value, method) = (line.value_left, line.method)
    lines.push(line)
  }

  lines
}
