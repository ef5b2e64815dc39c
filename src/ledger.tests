import ./register

fn books(rows: Str, year: time.Year, precision: Precision = :cents) -> Books {
  close(register.read("asset,date,life,cost,salvage,rate,proceeds\n{rows}"), year, precision)
}

// Lists the only asset's opening, added, depreciation, disposed, closing, proceeds and gain.
fn figures(rows: Str, year: time.Year, precision: Precision = :cents) -> List<Money> {
  [row] = books(rows, year, precision).rows else panic("one asset")
  Figures { opening, added, depreciation, disposed, closing, proceeds, gain } = row.figures
  [opening, added, depreciation, disposed, closing, proceeds, gain]
}

const van = "Van,2024-07-15,5,30000,3000,40%,\n"
const sold_van = van + "Van,2026-10-20,,,,,9000\n"

test "an asset is on the books from the year that it starts to the year of its disposal" {
  expect books(sold_van, each(0, 2023, 2027, 9999)).rows.is_empty()
  expect figures(sold_van, 2024) == [0, 30_000, 6000, 0, 24_000, 0, 0]
  expect figures(sold_van, 2025) == [24_000, 0, 9600, 0, 14_400, 0, 0]
  expect figures(sold_van, 2026) == [14_400, 0, 4320, 10_080, 0, 9000, -1080]
}

test "an asset whose life has ended stays at salvage until it's disposed of" {
  expect figures(van, each(2030, 9999)) == [3000, 0, 0, 0, 3000, 0, 0]
  expect figures(van + "Van,2040-06-01,,,,,3050", 2040) == [3000, 0, 0, 3000, 0, 3050, 50]
}

test "a disposal in January belongs to its own year, which has no depreciation" {
  rows = van + "Van,2026-01-01,,,,,0"
  expect books(rows, 2025) == books(van, 2025)
  expect figures(rows, 2026) == [14_400, 0, 0, 14_400, 0, 0, -14_400]
}

test "an asset that comes and goes in one year is added and disposed of" {
  expect figures(van + "Van,2024-07-15,,,,,29000", 2024) == [0, 30_000, 0, 30_000, 0, 29_000, -1000]
  expect figures(van + "Van,2024-09-01,,,,,29000", 2024)
    == [0, 30_000, 2000, 28_000, 0, 29_000, 1000]
}

test "a disposal takes the whole cost and all its depreciation out of the accounts" {
  closed = books(sold_van + "Desk,2026-01-01,2,10,0,0%,", 2026)
  expect closed.cost
    == Account { opening: 30_000_00, added: 10_00, disposed: 30_000_00, closing: 10_00 }
  expect closed.accumulated
    == Account { opening: 15_600_00, added: 4325_00, disposed: 19_920_00, closing: 5_00 }
}

test "totals are exact beyond the largest amount, and below the largest loss" {
  rows = ["A", "B", "C"].map(name => {
    "{name},2026-01-01,1,92233720368547758.07,0,0%,\n{name},2026-01-01,,,,,0\n"
  })

  total = books(rows.join(""), 2026).total
  expect total.added == 3 * i128(Int.max_value()) and total.gain == -total.added
}

// To the cent, it goes from 100.40 to 79.60, 58.80 and 38.00, by 20.80 a year.
const stool = "Stool,2026-01-01,3,100.40,38,0%,\n"

test "in whole units, depreciation gives way only where the nearest wouldn't balance" {
  expect figures(stool, 2026, :whole) == [0, 100, 20, 0, 80, 0, 0]
  expect figures(stool, 2027, :whole) == [80, 0, 21, 0, 59, 0, 0]
  expect figures(stool, 2028, :whole) == [59, 0, 21, 0, 38, 0, 0]
  expect figures(stool + "Stool,2027-01-01,,,,,0", 2027, :whole) == [80, 0, 0, 80, 0, 0, -80]
  expect figures("Pin,2026-01-01,1,0.50,0.49,0%,", 2026, :whole) == [0, 1, 1, 0, 0, 0, 0]
}

test "in whole units, cost less accumulated depreciation is still the value" {
  expect books(stool, 2026, :whole).accumulated
    == Account { opening: 0, added: 20_00, disposed: 0, closing: 20_00 }

  // Half a year takes it to 69.20, with 31.20 written off in all.
  sold = books(stool + "Stool,2027-07-01,,,,,0", 2027, :whole)
  expect sold.total.depreciation == 11_00 and sold.total.disposed == 69_00
  expect sold.cost == Account { opening: 100_00, added: 0, disposed: 100_00, closing: 0 }
  expect sold.accumulated == Account { opening: 20_00, added: 11_00, disposed: 31_00, closing: 0 }
}

test "in whole units, a gain or a loss is the rounded proceeds less the rounded value" {
  expect figures(stool + "Stool,2026-01-01,,,,,200.60", 2026, :whole)
    == [0, 100, 0, 100, 0, 201, 101]
  expect figures(stool + "Stool,2030-01-01,,,,,7.50", 2030, :whole) == [38, 0, 0, 38, 0, 8, -30]
}
