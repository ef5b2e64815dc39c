// Reads the values in an asset file's cells. Nothing is rounded or guessed: a cell that could mean
// two things is refused.
import time
import ./money { Amount, Money, Percent, Rate }

// Leaves out the signs and exponents that a Decimal would accept. A spreadsheet that saves a large
// number as 1.2E+11 has already dropped some of its digits.
fn is_plain_number(text: Str) -> Bool { text.bytes.all(byte => byte.is_digit() or byte == '.') }

spec fn is_digits_and_point(text: [u8]) -> Bool {
  every byte in text { '0' <= byte <= '9' or byte == '.' }
}

pub fn read_date(text: Str) -> time.Date? {
  claim every date: time.Date { (result == date) == (text == date.text()) }

  time.Date.parse(text)
}

// Refuses a third decimal place even if it's 0, since 1.500 often means fifteen hundred.
pub fn read_amount(text: Str) -> Amount? {
  claim if result is some(amount) { is_digits_and_point(text) and Money.read(text) == amount }
  claim if result is not none and text.find('.') is some(point) { text.size - (point + 1) <= 2 }
  claim every amount: Amount {
    if text == amount.text() { result == amount }
  }

  (_, cents) = text.cut('.')
  if not is_plain_number(text) or (cents is some(digits) and digits.size > 2) { return none }
  Amount.of(try Money.read(text))
}

// Needs the % sign, since a bare 0.4 could be 40% or 0.4%.
pub fn read_rate(text: Str) -> Rate? {
  claim if result is some(rate) {
    text.strip_suffix("%") is some(number)
      and is_digits_and_point(number.trim_end())
      and Percent.read(number.trim_end()) == rate
  }

  claim every rate: Rate {
    if text == rate.text() + "%" { result == rate }
  }

  number = (try text.strip_suffix("%")).trim_end()
  if not is_plain_number(number) { return none }
  Rate.of(try Percent.read(number))
}

// Every whole number of months that years can spell exactly is a multiple of 0.25.
type Years = Decimal(2)

// Reads a life in years, as in 5 or 2.5, or in months, as in 40m, and returns its months.
pub fn read_life(text: Str) -> Int? {
  claim if result is some(months) {
    months > 0
      and if text.strip_suffix("m") is some(digits) {
        is_digits_and_point(digits) and months == value_of_digits(digits, 10)
      } else {
        is_digits_and_point(text)
          and Years.read(text) is some(years)
          and months * 100 == years.units * 12
      }
  }

  claim every months: Int {
    if months > 0 and text == "{months}m" { result == months }
  }

  claim every years: Years {
    if years > 0 and years.units * 12 % 100 == 0 and text == years.text() { result is not none }
  }

  months = if text.strip_suffix("m") is some(digits) {
    try Int.of(try digits.parse_digits(10))
  } else {
    if not is_plain_number(text) { return none }
    years = try Years.read(text)
    if years % 0.25 != 0 { return none }
    years.units / 25 * 3
  }

  if months > 0 { months } else { none }
}
