test "an amount is digits, with at most two decimal places" {
  expect read_amount("1200") == 1200
  expect read_amount("0.5") == 0.50
  expect read_amount("92233720368547758.07") == Money.units(Int.max_value())
  expect read_amount(each("", ".", "-1", "+1", "1e3", "1,200", "$5", "1.005", "1.500", "1.2.3"))
    is none
  expect read_amount("92233720368547758.08") is none
}

test "every amount reads back as it's printed" (amount: Amount) {
  expect read_amount("{amount}") == amount
}

test "a rate is a percentage" {
  expect read_rate(each("40%", "40 %", "40.00%")) == 40
  expect read_rate("28.5714285714%") == 28.5714285714
  expect read_rate("200%") == 200
  expect read_rate(each("", "%", "40", "0.4", "-5%", "4e1%", "40%%")) is none
}

test "a life is a whole number of months, written in years or months" {
  expect read_life(each("5", "5.0", "60m")) == 60
  expect read_life("27.5") == 330
  expect read_life("0.25") == 3
  expect read_life(each("", "m", "0", "0m", "-1", "-1m", "2.1", "1.5m", "1e1", "five")) is none
  expect read_life("9999999999999999999m") is none
}

test "a date has to exist, and is written year first" {
  expect read_date("2024-02-29") == time.Date.of(2024, 2, 29)
  expect read_date(each("", "2023-02-29", "01/02/2024", "2024-2-1")) is none
}
