// Runs the command for its schedules, and compares them with worked examples.
import server/scenarios
import ../main { assets, header, printed, run }

with scenarios

const schedules = """
  Van
  Cost 30,000.00, salvage 3,000.00, rate 40%
  Life of 5 years from 2024-07-15
  Year  Months  Method             Depreciation  Value left
  2024       6  declining balance      6,000.00   24,000.00
  2025      12  declining balance      9,600.00   14,400.00
  2026      12  declining balance      5,760.00    8,640.00
  2027      12  declining balance      3,456.00    5,184.00
  2028      12  declining balance      2,073.60    3,110.40
  2029       6  declining balance        110.40    3,000.00

  Laptop
  Cost 1,800.50, salvage 0.00, rate 62.5%
  Life of 18 months from 2025-03-01
  Year  Months  Method         Depreciation  Value left
  2025      10  straight line      1,000.28      800.22
  2026       8  straight line        800.22        0.00

  """

test "prints each asset's schedule, from a file or standard input" {
  expect run("assets.csv") == printed(schedules)
  expect run("-", assets) == printed(schedules)
  expect run("-", header) == printed("")
}

test "a tie doesn't switch, and years after salvage is reached still have their lines" {
  input = """
    asset,date,life,cost,salvage,rate
    Lathe,2024-07-01,5,10000,0,40%
    Safe,2024-01-31,4,1000,500,40%
    Tablet,2025-11-30,14m,999.99,0.5,33.3300%

    """
  stdout = """
    Lathe
    Cost 10,000.00, salvage 0.00, rate 40%
    Life of 5 years from 2024-07-01
    Year  Months  Method             Depreciation  Value left
    2024       6  declining balance      2,000.00    8,000.00
    2025      12  declining balance      3,200.00    4,800.00
    2026      12  declining balance      1,920.00    2,880.00
    2027      12  declining balance      1,152.00    1,728.00
    2028      12  straight line          1,152.00      576.00
    2029       6  straight line            576.00        0.00

    Safe
    Cost 1,000.00, salvage 500.00, rate 40%
    Life of 4 years from 2024-01-31
    Year  Months  Method             Depreciation  Value left
    2024      12  declining balance        400.00      600.00
    2025      12  declining balance        100.00      500.00
    2026      12  declining balance          0.00      500.00
    2027      12  declining balance          0.00      500.00

    Tablet
    Cost 999.99, salvage 0.50, rate 33.33%
    Life of 14 months from 2025-11-30
    Year  Months  Method         Depreciation  Value left
    2025       2  straight line        142.78      857.21
    2026      12  straight line        856.71        0.50

    """
  expect run("-", input) == printed(stdout)
}

test "a spreadsheet's file is read, with its blank rows, spaces and other columns" {
  input = "\u{feff},,\r\nNote, RATE ,Salvage,Cost,note,Life,Date,Asset\r\nGround floor,,,,,,,\r\n"
    + "new,50 %, 100 ,1600,x,2.5,2025-01-10, \"Desk, oak\" \r\n,,,,,,,\r\n"
  stdout = """
    Desk, oak
    Cost 1,600.00, salvage 100.00, rate 50%
    Life of 30 months from 2025-01-10
    Year  Months  Method             Depreciation  Value left
    2025      12  declining balance        800.00      800.00
    2026      12  straight line            466.67      333.33
    2027       6  straight line            233.33      100.00

    """
  expect run("-", input) == printed(stdout)
}

test "a revised life is shown, and changes the schedule from its year on" {
  stdout = """
    Van
    Cost 30,000.00, salvage 3,000.00, rate 40%
    Life of 5 years from 2024-07-15
    Revised to 3 years in all on 2026-04-01
    Year  Months  Method             Depreciation  Value left
    2024       6  declining balance      6,000.00   24,000.00
    2025      12  declining balance      9,600.00   14,400.00
    2026      12  straight line          7,165.72    7,234.28
    2027       6  straight line          4,234.28    3,000.00

    """
  input = header + "Van,2024-07-15,5,30000,3000,40%\nVan,2026-04-01,3,,,\n"
  expect run("-", input) == printed(stdout)
}

// In 2026, straight line takes 3/42 of 11,400.00, and then 9/15 of what remains. In 2027, it takes
// 2/6 of 4,234.28, and then 10/16 of what remains.
test "a backdated revision leaves earlier years and other assets alone" {
  van = """
    Van
    Cost 30,000.00, salvage 3,000.00, rate 40%
    Life of 5 years from 2024-07-15
    Revised to 3 years in all on 2026-04-01
    Revised to 4 years in all on 2027-03-01
    Year  Months  Method             Depreciation  Value left
    2024       6  declining balance      6,000.00   24,000.00
    2025      12  declining balance      9,600.00   14,400.00
    2026      12  straight line          7,165.72    7,234.28
    2027      12  straight line          3,175.71    4,058.57
    2028       6  straight line          1,058.57    3,000.00

    """
  laptop = schedules.cut_text("\n\n").1 else panic("two schedules")
  input = assets + "Van,2027-03-01,4,,,\nVan,2026-04-01,3,,,\n"
  expect run("-", input) == printed("{van}\n{laptop}")
}

test "a longer life doesn't switch back, and the later of two revisions in a month wins" {
  input = """
    asset,date,life,cost,salvage,rate
    Press,2028-01-01,8,,,
    Press,2024-01-01,5,10000,0,40%
    Van,2024-07-15,5,30000,3000,40%
    Van,2027-03-01,4,,,
    Van,2026-04-20,3,,,
    Van,2026-04-02,6,,,

    """
  stdout = """
    Press
    Cost 10,000.00, salvage 0.00, rate 40%
    Life of 5 years from 2024-01-01
    Revised to 8 years in all on 2028-01-01
    Year  Months  Method             Depreciation  Value left
    2024      12  declining balance      4,000.00    6,000.00
    2025      12  declining balance      2,400.00    3,600.00
    2026      12  declining balance      1,440.00    2,160.00
    2027      12  straight line          1,080.00    1,080.00
    2028      12  straight line            270.00      810.00
    2029      12  straight line            270.00      540.00
    2030      12  straight line            270.00      270.00
    2031      12  straight line            270.00        0.00

    Van
    Cost 30,000.00, salvage 3,000.00, rate 40%
    Life of 5 years from 2024-07-15
    Revised to 6 years in all on 2026-04-02
    Revised to 3 years in all on 2026-04-20
    Revised to 4 years in all on 2027-03-01
    Year  Months  Method             Depreciation  Value left
    2024       6  declining balance      6,000.00   24,000.00
    2025      12  declining balance      9,600.00   14,400.00
    2026      12  straight line          7,165.72    7,234.28
    2027      12  straight line          3,175.71    4,058.57
    2028       6  straight line          1,058.57    3,000.00

    """
  expect run("-", input) == printed(stdout)
}

test "a disposal ends the schedule, and its gain or loss is shown" {
  input = """
    asset,date,life,cost,salvage,rate,proceeds
    Van,2026-10-20,,,,,9000
    Van,2024-07-15,5,30000,3000,40%,
    Press,2025-01-10,10,12000,0,20%,
    Press,2026-04-01,4,,,,
    Press,2026-09-30,,,,,8000
    Drill,2023-01-01,1,500,50,100%,
    Drill,2025-06-01,,,,,0

    """
  stdout = """
    Van
    Cost 30,000.00, salvage 3,000.00, rate 40%
    Life of 5 years from 2024-07-15
    Year  Months  Method             Depreciation  Value left
    2024       6  declining balance      6,000.00   24,000.00
    2025      12  declining balance      9,600.00   14,400.00
    2026       9  declining balance      4,320.00   10,080.00
    Disposed of on 2026-10-20 for 9,000.00, a loss of 1,080.00

    Press
    Cost 12,000.00, salvage 0.00, rate 20%
    Life of 10 years from 2025-01-10
    Revised to 4 years in all on 2026-04-01
    Year  Months  Method             Depreciation  Value left
    2025      12  declining balance      2,400.00    9,600.00
    2026       8  straight line          1,680.81    7,919.19
    Disposed of on 2026-09-30 for 8,000.00, a gain of 80.81

    Drill
    Cost 500.00, salvage 50.00, rate 100%
    Life of 1 year from 2023-01-01
    Year  Months  Method             Depreciation  Value left
    2023      12  declining balance        450.00       50.00
    Disposed of on 2025-06-01 for 0.00, a loss of 50.00

    """
  expect run("-", input) == printed(stdout)
}

test "a disposal can leave a year or a whole schedule with no line" {
  input = """
    Proceeds,asset,date,life,cost,salvage,rate
    ,Saw,2024-01-01,4,1000,0,50%
    500,Saw,2025-01-31,,,,
    ,Phone,2026-03-05,2,800,0,100%
    750.50,Phone,2026-03-05,,,,
    ,Lamp,2025-01-01,1,120,0,0%
    0,Lamp,2025-12-31,,,,

    """
  stdout = """
    Saw
    Cost 1,000.00, salvage 0.00, rate 50%
    Life of 4 years from 2024-01-01
    Year  Months  Method             Depreciation  Value left
    2024      12  declining balance        500.00      500.00
    Disposed of on 2025-01-31 for 500.00, no gain or loss

    Phone
    Cost 800.00, salvage 0.00, rate 100%
    Life of 2 years from 2026-03-05
    Year  Months  Method  Depreciation  Value left
    Disposed of on 2026-03-05 for 750.50, a loss of 49.50

    Lamp
    Cost 120.00, salvage 0.00, rate 0%
    Life of 1 year from 2025-01-01
    Year  Months  Method         Depreciation  Value left
    2025      11  straight line        110.00       10.00
    Disposed of on 2025-12-31 for 0.00, a loss of 10.00

    """
  expect run("-", input) == printed(stdout)
}

test "a name can't forge a line or control the terminal" {
  input = header + "\"A\u{b}2024\u{1b}[2J\",2024-01-01,1,1,0,0%\n"
  shown = "A\u{fffd}2024\u{fffd}[2J"
  expect run("-", input).stdout.lines()[0] == shown
  expect run("--year 2024 -", input).stdout.lines()[2].starts_with("{shown}  ")
}
