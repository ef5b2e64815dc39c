import ./life { Life }
import ./schedule { Asset }

pub const header = "asset,date,life,cost,salvage,rate\n"

// Lists each mistake as "line: message".
pub fn mistakes_in(text: Str) -> List<Text> {
  _ = read(text) catch e {
    return e.mistakes.map(mistake => "{mistake.line}: {mistake.message}")
  }

  []
}

test "a row gives an asset" {
  [van] = read(header + "Van,2024-07-15,5,30000,3000.50,40%\n") else panic("one asset")
  life = Life.starting(van.start, 60)
  expect van.name == "Van" and "{van.start}" == "2024-07-15"
  expect van.asset == Asset { cost: 30_000, salvage: 3000.50, rate: 40, life }
}

test "a spreadsheet's file is read, with its columns in any order" {
  saved = "\u{feff}Rate, Salvage,Cost,Note,Life,Date,Asset\r\n"
    + "40%, 0 ,100,new,5,2024-07-15,\"Van, blue\"\r\n,,,,,,\r\n"
  expect read(saved) == read(header + "\"Van, blue\",2024-07-15,5,100,0,40%")
}

test "the header needs every column" {
  expect mistakes_in("asset,date,life,cost,rate\n")
    == ["1: there's no salvage column; the header needs asset,date,life,cost,salvage,rate"]
  expect mistakes_in("")
    == ["1: there's no asset column; the header needs asset,date,life,cost,salvage,rate"]
  expect read(header).is_empty()
}

pub const van_row = "Van,2024-07-15,5,100,0,40%\n"

test "a blank row is ignored, however it's written and even above the header" {
  blank = each("\n", "  \n", "\t\r\n", ",,\n", ",,,,,\n", " ,,,,,,,\n")
  expect read(blank + header + blank + van_row + blank).map(entry => entry.line) == [4]
  expect mistakes_in(blank + "asset,date,life,cost,rate\n")
    == ["2: there's no salvage column; the header needs asset,date,life,cost,salvage,rate"]
}

test "other columns are ignored even if they share a name, but a needed one can't be repeated" {
  expect read("note,Note,asset,date,life,cost,salvage,rate\na,b," + van_row)
    == read(header + van_row)
  expect mistakes_in(each("cost,", " Cost,") + header + "5," + van_row)
    == ["1: two columns have the same name"]
}

test "a row that's cut short isn't taken for a revision" {
  expect mistakes_in(header + van_row + "Van,2025-01-01,4\n")
    == ["3: a row has a different number of cells than the header"]
}

test "a comma in an amount doesn't shift the cells" {
  expect mistakes_in(header + "Van,2024-07-15,5,30,000,0,40%\n")
    == ["2: a row has a different number of cells than the header"]
}

test "every bad row is reported, with its line" {
  rows = """
    Van,2024-07-15,5,100,0,40%

    ,2024-07-15,5,100,0,40%
    A,2024-02-30,5,100,0,40%
    B,2024-07-15,0,100,0,40%
    C,2024-07-15,8000,100,0,40%
    D,2024-07-15,5,-100,0,40%
    E,2024-07-15,5,100,,40%
    F,2024-07-15,5,100,0,0.4
    G,2024-07-15,5,100,100.01,40%
    Van,2025-01-01,5,100,0,40%
    """
  expect mistakes_in(header + rows) == [
    "4: asset is empty, but should be a name",
    `5: date is "2024-02-30", but should be a date such as 2024-07-01`,
    `6: life is "0", but should be whole months above 0, written as 5 or 2.5 (years) or 40m`,
    "7: the life runs past the year 9999",
    `8: cost is "-100", but should be an amount such as 1200 or 1200.50`,
    "9: salvage is empty, but should be an amount such as 0 or 150.50",
    `10: rate is "0.4", but should be a percentage such as 40% or 33.33%`,
    "11: salvage, 100.01, is more than the cost, 100.00",
    `12: "Van" is already an asset, on line 2; to revise its life, leave cost, salvage and rate empty`,
  ]
}

test "revisions apply in order of date, wherever they are in the file" {
  rows = "Van,2025-03-20,4,,,\nVan,2024-07-15,5,100,0,40%\nVan,2025-03-05,7,,,\n"
  [van] = read(header + rows) else panic("one asset")
  expect van.revisions.map(revision => revision.line) == [4, 2]
  expect van.asset.life.end() - van.asset.life.start() == 48
}

test "a revision that can't be followed is reported" {
  rows = """
    Van,2024-07-15,5,100,0,40%
    van,2025-01-01,4,,,
    Van,2029-07-01,9,,,
    Van,2024-07-14,4,,,
    Van,2026-07-01,2,,,
    Van,2025-01-01,5,,,
    Van,2025-01-01,6,,,
    Van,2026-01-01,8000,,,
    """
  expect mistakes_in(header + rows) == [
    `3: no row gives a cost, salvage and rate for "van"`,
    "4: the asset's life ended before this month, so it can't be revised",
    "5: the revision is dated before the asset's start, 2024-07-15",
    "6: the new life, counted from the asset's start, ends before this month",
    "8: line 7 already revises this asset on 2025-01-01",
    "9: the life runs past the year 9999",
  ]
}

test "a backdated revision that ends the life before a later one is refused" {
  rows = "Van,2024-07-15,5,100,0,40%\nVan,2027-03-01,4,,,\n"
  expect mistakes_in(header + rows + "Van,2026-01-01,33m,,,\n").is_empty()
  expect mistakes_in(header + rows + "Van,2026-01-01,32m,,,\n")
    == ["3: the asset's life ended before this month, so it can't be revised"]
}

test "a row that gives only some of the terms isn't taken for a revision" {
  row = each("Van,2025-01-01,4,100,,", "Van,2025-01-01,4,,0,", "Van,2025-01-01,4,,,50%")
  expect mistakes_in(header + "Van,2024-07-15,5,100,0,40%\n" + row).size == 1
}

test "a bad asset's revisions aren't blamed for it" {
  expect mistakes_in(header + "Van,2024-07-15,5,1,2,40%\nVan,2025-01-01,4,,,\n")
    == ["2: salvage, 2.00, is more than the cost, 1.00"]
}

const proceeds_header = "asset,date,life,cost,salvage,rate,proceeds\n"
const kept_van = "Van,2024-07-15,5,100,0,40%,\n"

test "a file can have one proceeds column, or none" {
  expect read(proceeds_header + kept_van) == read(header + van_row)
  expect mistakes_in("Proceeds," + proceeds_header) == ["1: two columns have the same name"]
}

test "proceeds belong only on a row with an asset, a date and nothing else" {
  row = each(
    "Desk,2024-07-15,5,30000,3000,40%,9000",
    "Desk,2024-07-15,5,30000,3000,40%,0",
    "Van,2025-01-01,4,,,,50",
    "Van,2025-01-01,,100,,,50",
    "Van,2025-01-01,,,0,,50",
    "Van,2025-01-01,,,,40%,50",
  )

  expect mistakes_in(proceeds_header + kept_van + row)
    == ["3: only a disposal has proceeds, and its row leaves life, cost, salvage and rate empty"]
}

test "every bad disposal's row is reported" {
  rows = """
    ,,,,,,50
    Van,,,,,,50
    Van,2025-01-01,,,,,-50
    Van,2025-01-01,,,,,
    """
  expect mistakes_in(proceeds_header + kept_van + rows) == [
    "3: asset is empty, but should be a name",
    "4: date is empty, but should be a date such as 2024-07-01",
    `5: proceeds is "-50", but should be an amount such as 900.50, or 0 if it was scrapped`,
    "6: life is empty, but should be whole months above 0, written as 5 or 2.5 (years) or 40m",
  ]
}

test "disposals that can't be followed are reported along with such revisions" {
  rows = """
    Van,2026-10-20,6,,,,
    van,2026-01-01,,,,,50
    Van,2027-01-01,,,,,50
    Van,2024-07-14,,,,,50
    Van,2026-10-20,,,,,50
    Van,2026-10-20,,,,,50
    Van,2026-10-19,6,,,,
    Van,2026-10-21,6,,,,
    """
  late = "the revision isn't dated before the asset's disposal, 2026-10-20, on line 7"
  expect mistakes_in(proceeds_header + kept_van + rows) == [
    "3: {late}",
    `4: no row gives a cost, salvage and rate for "van"`,
    "5: line 7 already disposes of this asset, on 2026-10-20",
    "6: the disposal is dated before the asset's start, 2024-07-15",
    "8: line 7 already disposes of this asset, on 2026-10-20",
    "10: {late}",
  ]
}

test "a disposal is matched before a revision, even from the other end of the calendar" {
  rows = "A,0000-01-01,1,1,0,0%,\nA,0000-01-01,2,,,,\nA,9999-12-31,,,,,0\n"
  expect mistakes_in(proceeds_header + rows).is_empty()
}
