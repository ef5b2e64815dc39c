// What each method would write off in one year. Both take the same span of months, so that their
// answers can be compared.
import ./life { Life, Span }
import ./money { Amount, Rate, share }

// A rate's units times a number of months is this much when the whole value is written off.
const whole_value = 12 * Rate(100).units

// Writes off the rate times the value, but stops at salvage.
pub fn declining_balance(value: Amount, salvage: Amount, rate: Rate, span: Span) -> Amount {
  require salvage <= value

  is_whole_value = rate.units >= whole_value.ceil_div(span.months())
  amount = if is_whole_value {
    value
  } else {
    share(value, rate.units * span.months(), whole_value)
  }

  min(amount, value - salvage)
}

// Spreads what's left above salvage evenly over the rest of the life. Where a revision moves the
// end, the months before it keep their share of the old life, and the rest is spread afresh.
pub fn straight_line(above_salvage: Amount, life: Life, span: Span) -> Amount {
  require life.start() <= span.from and span.to <= life.end()
  claim result <= above_salvage
  claim if span.to == life.end() { result == above_salvage }

  var left = above_salvage, since = span.from
  for month in span.from + 1..span.to {
    invariant span.from <= since < month and left <= above_salvage
    invariant life.end_as_of(since) == life.end_as_of(month - 1)

    end = life.end_as_of(since)
    if life.end_as_of(month) != end {
      left -= share(left, month - since, end - since)
      since = month
    }
  }

  left -= share(left, span.to - since, life.end_as_of(since) - since)
  above_salvage - left
}
