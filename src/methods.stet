// What each method would write off in one year. Both take the same span of months, so that their
// answers can be compared.
import ./life { Life, Span }
import ./money { Amount, Rate, rounded, share }

// A rate's units times a number of months is this much when the whole value is written off.
const whole_value = 12 * Rate(100).units

// Declining balance in cents. A rate has ten decimal places, and is a percentage for 12 months.
pub spec fn declining_cents(value: Int, salvage: Int, rate: Rate, months: Int) -> Int {
  min(rounded(value * rate.units * months, 10_000_000_000 * 100 * 12), value - salvage)
}

// Writes off the rate times the value, but stops at salvage.
pub fn declining_balance(value: Amount, salvage: Amount, rate: Rate, span: Span) -> Amount {
  require salvage <= value
  claim result.units == declining_cents(value.units, salvage.units, rate, span.to - span.from)

  is_whole_value = rate.units >= whole_value.ceil_div(span.months())
  amount = if is_whole_value {
    value
  } else {
    share(value, rate.units * span.months(), whole_value)
  }

  min(amount, value - salvage)
}

// Straight line in cents, for the months `since..to`, of which `since..month` are known to expect
// the same end. Each run of such months takes its share of the months left until that end.
spec fn spread(cents: Int, life: Life, since: Int, month: Int, to: Int) -> Int {
  decreases to - month

  end = life.expected_end(since)
  if month < to and life.expected_end(month) == end {
    return spread(cents, life, since, month + 1, to)
  }

  run = rounded(cents * (month - since), end - since)
  if month < to { run + spread(cents - run, life, month, month + 1, to) } else { run }
}

pub spec fn straight_cents(above_salvage: Int, life: Life, from: Int, to: Int) -> Int {
  spread(above_salvage, life, from, from + 1, to)
}

// Straight line depends only on what was expected during its own months.
pub proof fn later_months_are_ignored(cents: Int, a: Life, b: Life, from: Int, to: Int) {
  require from < to
  require every month in from..to { a.expected_end(month) == b.expected_end(month) }
  claim straight_cents(cents, a, from, to) == straight_cents(cents, b, from, to)

  spreads_agree(cents, a, b, from, from + 1, to)
}

proof fn spreads_agree(cents: Int, a: Life, b: Life, since: Int, month: Int, to: Int) {
  require since < to and since < month
  require every each in since..to { a.expected_end(each) == b.expected_end(each) }
  claim spread(cents, a, since, month, to) == spread(cents, b, since, month, to)
  decreases to - month

  if month < to {
    spreads_agree(cents, a, b, since, month + 1, to)
    run = rounded(cents * (month - since), a.expected_end(since) - since)
    spreads_agree(cents - run, a, b, month, month + 1, to)
  }
}

// Spreads what's left above salvage evenly over the rest of the life. Where a revision moves the
// end, the months before it keep their share of the old life, and the rest is spread afresh.
pub fn straight_line(above_salvage: Amount, life: Life, span: Span) -> Amount {
  require life.start() <= span.from and span.to <= life.end()
  claim result.units == straight_cents(above_salvage.units, life, span.from, span.to)
  claim result <= above_salvage
  claim if span.to == life.end() { result == above_salvage }

  var left = above_salvage, since = span.from
  for month in span.from + 1..span.to {
    invariant life.end_as_of(since) == life.end_as_of(month - 1)
    invariant straight_cents(above_salvage.units, life, span.from, span.to)
      == above_salvage.units - left.units + spread(left.units, life, since, month, span.to)

    end = life.end_as_of(since)
    if life.end_as_of(month) != end {
      left -= share(left, month - since, end - since)
      since = month
    }
  }

  left -= share(left, span.to - since, life.end_as_of(since) - since)
  above_salvage - left
}
