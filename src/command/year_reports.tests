// Runs the command with --year, and compares its reports with worked examples.
import server/scenarios
import ../main { header, printed, run }

with scenarios

const books = """
  asset,date,life,cost,salvage,rate,proceeds
  Van,2026-10-20,,,,,9000
  Van,2024-07-15,5,30000,3000,40%,
  Press,2025-01-10,10,12000,0,20%,
  Press,2026-04-01,4,,,,
  Press,2027-07-31,,,,,4000
  Desk,2020-01-01,2,1000,100,50%,
  Laptop,2026-03-05,3,1800,0,50%,
  Drill,2023-01-01,1,500,50,100%,
  Drill,2025-06-01,,,,,0
  Crane,2027-02-01,10,60000,6000,20%,

  """

test "a year report is printed in place of the schedules, and the next one opens where it closed" {
  first = """
    Year 2026
    Asset     Opening     Added  Depreciation   Disposed   Closing  Proceeds       Gain
    Van     14,400.00      0.00      4,320.00  10,080.00      0.00  9,000.00  -1,080.00
    Press    9,600.00      0.00      2,812.12       0.00  6,787.88      0.00       0.00
    Desk       100.00      0.00          0.00       0.00    100.00      0.00       0.00
    Laptop       0.00  1,800.00        750.00       0.00  1,050.00      0.00       0.00
    Total   24,100.00  1,800.00      7,882.12  10,080.00  7,937.88  9,000.00  -1,080.00

    Account                     Opening     Added   Disposed    Closing
    Cost                      43,000.00  1,800.00  30,000.00  14,800.00
    Accumulated depreciation  18,900.00  7,882.12  19,920.00   6,862.12

    """
  next = """
    Year 2027
    Asset    Opening      Added  Depreciation  Disposed    Closing  Proceeds       Gain
    Press   6,787.88       0.00      1,696.97  5,090.91       0.00  4,000.00  -1,090.91
    Desk      100.00       0.00          0.00      0.00     100.00      0.00       0.00
    Laptop  1,050.00       0.00        525.00      0.00     525.00      0.00       0.00
    Crane       0.00  60,000.00     11,000.00      0.00  49,000.00      0.00       0.00
    Total   7,937.88  60,000.00     13,221.97  5,090.91  49,625.00  4,000.00  -1,090.91

    Account                     Opening      Added   Disposed    Closing
    Cost                      14,800.00  60,000.00  12,000.00  62,800.00
    Accumulated depreciation   6,862.12  13,221.97   6,909.09  13,175.00

    """
  expect run("--year 2026 -", books) == printed(first)
  expect run("--year 2027 -", books) == printed(next)
}

test "a year's totals are printed exactly, beyond the largest amount" {
  input = """
    asset,date,life,cost,salvage,rate
    A,2026-01-01,1,92233720368547758.07,0,0%
    B,2026-01-01,1,92233720368547758.07,0.07,0%

    """
  stdout = """
    Year 2026
    Asset  Opening                       Added                Depreciation  Disposed  Closing  Proceeds  Gain
    A         0.00   92,233,720,368,547,758.07   92,233,720,368,547,758.07      0.00     0.00      0.00  0.00
    B         0.00   92,233,720,368,547,758.07   92,233,720,368,547,758.00      0.00     0.07      0.00  0.00
    Total     0.00  184,467,440,737,095,516.14  184,467,440,737,095,516.07      0.00     0.07      0.00  0.00

    Account                   Opening                       Added  Disposed                     Closing
    Cost                         0.00  184,467,440,737,095,516.14      0.00  184,467,440,737,095,516.14
    Accumulated depreciation     0.00  184,467,440,737,095,516.07      0.00  184,467,440,737,095,516.07

    """
  expect run("--year 2026 -", input) == printed(stdout)
}

test "a year with no assets still has its total and its accounts" {
  tables = """
    Asset  Opening  Added  Depreciation  Disposed  Closing  Proceeds  Gain
    Total     0.00   0.00          0.00      0.00     0.00      0.00  0.00

    Account                   Opening  Added  Disposed  Closing
    Cost                         0.00   0.00      0.00     0.00
    Accumulated depreciation     0.00   0.00      0.00     0.00

    """
  expect run("--year 0000 assets.csv") == printed("Year 0000\n{tables}")
  expect run("--year 9999 -", header) == printed("Year 9999\n{tables}")
}

test "the last --year counts, and an asset may be named Total" {
  input = """
    asset,date,life,cost,salvage,rate
    Total,2025-01-01,4,1000,0,50%
    total,2026-12-31,1,120,0,0%

    """
  stdout = """
    Year 2026
    Asset  Opening   Added  Depreciation  Disposed  Closing  Proceeds  Gain
    Total   500.00    0.00        250.00      0.00   250.00      0.00  0.00
    total     0.00  120.00         10.00      0.00   110.00      0.00  0.00
    Total   500.00  120.00        260.00      0.00   360.00      0.00  0.00

    Account                    Opening   Added  Disposed   Closing
    Cost                      1,000.00  120.00      0.00  1,120.00
    Accumulated depreciation    500.00  260.00      0.00    760.00

    """
  expect run("--year 2025 --year 2026 -", input) == printed(stdout)
}
