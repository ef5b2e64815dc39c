// What each method would write off in one year. Both take the same span of months, so that their
// answers can be compared.
import ./life { Life, Span }
import ./money { Amount, Rate, share }

// A rate's units times a number of months is this much when the whole value is written off.
const whole_value = 12 * Rate(100).units

// Writes off the rate times the value, but stops at salvage.
pub fn declining_balance(value: Amount, salvage: Amount, rate: Rate, span: Span) -> Amount {
  require salvage <= value

  is_whole_value = rate.units >= whole_value.ceil_div(span.months())
  amount = if is_whole_value {
    value
  } else {
    share(value, rate.units * span.months(), whole_value)
  }

  min(amount, value - salvage)
}

// Spreads what's left above salvage evenly over the rest of the life.
pub fn straight_line(above_salvage: Amount, life: Life, span: Span) -> Amount {
  require span.to <= life.end

  share(above_salvage, span.months(), life.end - span.from)
}
