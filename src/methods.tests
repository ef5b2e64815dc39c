import ./helpers { date }

const year = Span { from: 0, to: 12 }
const quarter = Span { from: 9, to: 12 }

test "declining balance takes the rate of the whole value, for the months in service" {
  expect declining_balance(1000, 100, 40, year) == 400
  expect declining_balance(1000, 100, 40, quarter) == 100
  expect declining_balance(1000, 100, 200, quarter) == 500
  expect declining_balance(1000, 100, 0, year) == 0
}

test "declining balance stops at salvage" {
  expect declining_balance(1000, 700, 40, year) == 300
  expect declining_balance(1000, 100, each(400, 900_000_000), quarter) == 900
}

test "straight line takes an even share of the months that are left" {
  expect straight_line(900, Life.starting(date("0000-01-01"), 36), year) == 300
  expect straight_line(900, Life.starting(date("0000-10-01"), 36), quarter) == 75
  expect straight_line(900, Life.starting(date("0000-01-01"), 12), quarter) == 900
}

test "straight line changes pace in the month of a revision" {
  var life = Life.starting(date("0000-01-01"), 36)
  life.revise(date("0000-07-01"), 18)
  expect straight_line(900, life, year) == 525  // 6/36 of 900, and then 6/12 of 750
}
