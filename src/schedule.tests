import ./helpers { date }
import ./life { month_of }
import ./money { Money }

fn asset(cost: Amount, salvage: Amount, rate: Rate, start: Str, months: Int) -> Asset {
  Asset { cost, salvage, rate, life: Life.starting(date(start), months) }
}

// Lists each year's depreciation, with a * on those by straight line.
fn write_offs(asset: Asset) -> Text {
  marked = build(asset).map(line => {
    if line.method is :straight_line { "{line.depreciation}*" } else { "{line.depreciation}" }
  })

  marked.join(" ")
}

test "the textbook case switches in the fourth year" {
  expect write_offs(asset(10_000, 0, 40, "2024-01-01", 60))
    == "4000.00 2400.00 1440.00 1080.00* 1080.00*"
}

// The US tax tables give 20%, 32%, 19.2%, 11.52%, 11.52% and 5.76% for five-year property. The two
// methods tie in the fourth year, which isn't yet a reason to switch.
test "half a year at each end matches the published five-year table" {
  expect write_offs(asset(10_000, 0, 40, "2024-07-01", 60))
    == "2000.00 3200.00 1920.00 1152.00 1152.00* 576.00*"
}

// A whole year of straight line, 240.00, would beat one month of declining balance.
test "a short first year compares both methods over the same months" {
  expect build(asset(1200, 0, 40, "2024-12-01", 60))[0] == Line {
    year: 2024,
    months: 1,
    method: :declining_balance,
    depreciation: 40,
    value_left: 1160,
  }
}

test "a low rate switches in the first year, and later years absorb the rounding" {
  expect write_offs(asset(100, 0, 10, "2024-01-01", 36)) == "33.33* 33.34* 33.33*"
}

test "a high salvage is reached early, and nothing more is written off" {
  expect write_offs(asset(1000, 500, 40, "2024-01-01", 48)) == "400.00 100.00 0.00 0.00"
  expect write_offs(asset(1000, 1000, 40, "2024-01-01", 24)) == "0.00 0.00"
}

test "a life inside one year is written off in that year" {
  expect write_offs(asset(1000, 100, 40, "2024-03-31", 4)) == "900.00*"
}

test "the largest cost, rate and life end at salvage" {
  lines = build(
    asset(Money.units(Int.max_value()), 0.01, each(0, 0.01, 900_000_000), "0000-01-01", 120_000)
  )

  expect lines.size == 10_000 and lines[9999].value_left == 0.01
}

fn revised(take original: Asset, on: Str, months: Int) -> Asset {
  original.life.revise(date(on), months)
  original
}

test "a shorter life brings the switch forward" {
  expect write_offs(revised(asset(10_000, 0, 40, "2024-01-01", 60), "2025-01-01", 36))
    == "4000.00 3000.00* 3000.00*"
}

test "a longer life puts the switch off" {
  expect write_offs(revised(asset(10_000, 0, 40, "2024-01-01", 60), "2027-01-01", 72))
    == "4000.00 2400.00 1440.00 864.00 648.00* 648.00*"
}

// In 2028, declining balance would write off 432.00.
test "a life that's lengthened after the switch stays on straight line" {
  expect write_offs(revised(asset(10_000, 0, 40, "2024-01-01", 60), "2028-01-01", 96))
    == "4000.00 2400.00 1440.00 1080.00* 270.00* 270.00* 270.00* 270.00*"
}

test "a life that's cut to its revision's month writes off the rest then" {
  lines = build(revised(asset(10_000, 500, 40, "2024-01-01", 60), "2025-03-10", 15))
  expect lines.map(line => (line.months, line.value_left)) == [(12, 6000), (3, 500)]
}

test "a revision to the same life doesn't move a cent" (cost: Amount, rate: Rate) {
  original = asset(cost, 0, rate, "2024-02-01", 37)
  expect build(revised(original, "2025-06-01", 37)) == build(original)
}

fn disposed(original: Asset, on: Str) -> Asset {
  Asset { ..original, disposal_month: month_of(date(on)) }
}

test "depreciation stops with the month before a disposal's, whatever the day" {
  van = disposed(asset(30_000, 3000, 40, "2024-07-15", 60), each("2026-10-01", "2026-10-31"))
  expect build(van).map(line => line.months) == [6, 12, 9]
  expect write_offs(van) == "6000.00 9600.00 4320.00"
}

test "a year with no months in service has no line" {
  saw = asset(1000, 0, 50, each("2024-01-01", "2024-03-05"), 48)
  expect build(disposed(saw, "2025-01-31")).map(line => line.year) == [2024]
  expect build(Asset { ..saw, disposal_month: saw.life.start() }).is_empty()
}

test "a disposal doesn't shorten the life that straight line spreads over" {
  expect write_offs(disposed(asset(120, 0, 0, "2025-01-01", 12), "2025-12-31")) == "110.00*"
}

// Over the whole of 2025, the shorter life has straight line write off 6,000.00. Before December,
// it would only take 11/48 of that.
test "a year that's cut short compares both methods over its months in service" {
  press = revised(asset(10_000, 0, 40, "2024-01-01", 60), "2025-12-01", 24)
  expect write_offs(press) == "4000.00 6000.00*"
  expect write_offs(disposed(press, "2025-12-02")) == "4000.00 2200.00"
}

test "a disposal after the life has ended changes nothing" {
  drill = asset(500, 50, 20, "2023-03-01", 18)
  expect build(disposed(drill, each("2024-09-01", "2025-06-01", "9999-12-31"))) == build(drill)
}
