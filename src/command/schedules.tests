// Runs the command for its schedules, and compares them with worked examples.
import server/scenarios
import ../main { assets, header, printed, run }

with scenarios

const schedules = """
  Van
  Cost 30,000.00, salvage 3,000.00, rate 40%
  Life of 5 years from 2024-07-15
  Year  Months  Method             Depreciation  Value left
  2024       6  declining balance      6,000.00   24,000.00
  2025      12  declining balance      9,600.00   14,400.00
  2026      12  declining balance      5,760.00    8,640.00
  2027      12  declining balance      3,456.00    5,184.00
  2028      12  declining balance      2,073.60    3,110.40
  2029       6  declining balance        110.40    3,000.00

  Laptop
  Cost 1,800.50, salvage 0.00, rate 62.5%
  Life of 18 months from 2025-03-01
  Year  Months  Method         Depreciation  Value left
  2025      10  straight line      1,000.28      800.22
  2026       8  straight line        800.22        0.00

  """

test "prints each asset's schedule, from a file or standard input" {
  expect run("assets.csv") == printed(schedules)
  expect run("-", assets) == printed(schedules)
  expect run("-", header) == printed("")
}

test "a revised life is shown, and changes the schedule from its year on" {
  stdout = """
    Van
    Cost 30,000.00, salvage 3,000.00, rate 40%
    Life of 5 years from 2024-07-15
    Revised to 3 years in all on 2026-04-01
    Year  Months  Method             Depreciation  Value left
    2024       6  declining balance      6,000.00   24,000.00
    2025      12  declining balance      9,600.00   14,400.00
    2026      12  straight line          7,165.72    7,234.28
    2027       6  straight line          4,234.28    3,000.00

    """
  input = header + "Van,2024-07-15,5,30000,3000,40%\nVan,2026-04-01,3,,,\n"
  expect run("-", input) == printed(stdout)
}

// In 2026, straight line takes 3/42 of 11,400.00, and then 9/15 of what remains. In 2027, it takes
// 2/6 of 4,234.28, and then 10/16 of what remains.
test "a backdated revision leaves earlier years and other assets alone" {
  van = """
    Van
    Cost 30,000.00, salvage 3,000.00, rate 40%
    Life of 5 years from 2024-07-15
    Revised to 3 years in all on 2026-04-01
    Revised to 4 years in all on 2027-03-01
    Year  Months  Method             Depreciation  Value left
    2024       6  declining balance      6,000.00   24,000.00
    2025      12  declining balance      9,600.00   14,400.00
    2026      12  straight line          7,165.72    7,234.28
    2027      12  straight line          3,175.71    4,058.57
    2028       6  straight line          1,058.57    3,000.00

    """
  laptop = schedules.cut_text("\n\n").1 else panic("two schedules")
  input = assets + "Van,2027-03-01,4,,,\nVan,2026-04-01,3,,,\n"
  expect run("-", input) == printed("{van}\n{laptop}")
}

test "a disposal ends the schedule, and its gain or loss is shown" {
  input = """
    asset,date,life,cost,salvage,rate,proceeds
    Van,2026-10-20,,,,,9000
    Van,2024-07-15,5,30000,3000,40%,
    Press,2025-01-10,10,12000,0,20%,
    Press,2026-04-01,4,,,,
    Press,2026-09-30,,,,,8000
    Drill,2023-01-01,1,500,50,100%,
    Drill,2025-06-01,,,,,0

    """
  stdout = """
    Van
    Cost 30,000.00, salvage 3,000.00, rate 40%
    Life of 5 years from 2024-07-15
    Year  Months  Method             Depreciation  Value left
    2024       6  declining balance      6,000.00   24,000.00
    2025      12  declining balance      9,600.00   14,400.00
    2026       9  declining balance      4,320.00   10,080.00
    Disposed of on 2026-10-20 for 9,000.00, a loss of 1,080.00

    Press
    Cost 12,000.00, salvage 0.00, rate 20%
    Life of 10 years from 2025-01-10
    Revised to 4 years in all on 2026-04-01
    Year  Months  Method             Depreciation  Value left
    2025      12  declining balance      2,400.00    9,600.00
    2026       8  straight line          1,680.81    7,919.19
    Disposed of on 2026-09-30 for 8,000.00, a gain of 80.81

    Drill
    Cost 500.00, salvage 50.00, rate 100%
    Life of 1 year from 2023-01-01
    Year  Months  Method             Depreciation  Value left
    2023      12  declining balance        450.00       50.00
    Disposed of on 2025-06-01 for 0.00, a loss of 50.00

    """
  expect run("-", input) == printed(stdout)
}

test "a disposal can leave a year or a whole schedule with no line" {
  input = """
    Proceeds,asset,date,life,cost,salvage,rate
    ,Saw,2024-01-01,4,1000,0,50%
    500,Saw,2025-01-31,,,,
    ,Phone,2026-03-05,2,800,0,100%
    750.50,Phone,2026-03-05,,,,
    ,Lamp,2025-01-01,1,120,0,0%
    0,Lamp,2025-12-31,,,,

    """
  stdout = """
    Saw
    Cost 1,000.00, salvage 0.00, rate 50%
    Life of 4 years from 2024-01-01
    Year  Months  Method             Depreciation  Value left
    2024      12  declining balance        500.00      500.00
    Disposed of on 2025-01-31 for 500.00, no gain or loss

    Phone
    Cost 800.00, salvage 0.00, rate 100%
    Life of 2 years from 2026-03-05
    Year  Months  Method  Depreciation  Value left
    Disposed of on 2026-03-05 for 750.50, a loss of 49.50

    Lamp
    Cost 120.00, salvage 0.00, rate 0%
    Life of 1 year from 2025-01-01
    Year  Months  Method         Depreciation  Value left
    2025      11  straight line        110.00       10.00
    Disposed of on 2025-12-31 for 0.00, a loss of 10.00

    """
  expect run("-", input) == printed(stdout)
}
