// Runs the command with --year and --whole, and compares its reports with worked examples.
import server/scenarios
import ../main { printed, run }

with scenarios

test "--whole prints the year report in whole units" {
  input = """
    asset,date,life,cost,salvage,rate,proceeds
    Van,2024-07-15,5,30000,3000,40%,
    Van,2026-04-01,3,,,,
    Laptop,2026-03-05,3,1799.99,0,50%,
    Desk,2019-01-10,5,640.25,50.25,40%,

    """
  stdout = """
    Year 2026
    Asset   Opening  Added  Depreciation  Disposed  Closing  Proceeds  Gain
    Van      14,400      0         7,166         0    7,234         0     0
    Laptop        0  1,800           750         0    1,050         0     0
    Desk         50      0             0         0       50         0     0
    Total    14,450  1,800         7,916         0    8,334         0     0

    Account                   Opening  Added  Disposed  Closing
    Cost                       30,640  1,800         0   32,440
    Accumulated depreciation   16,190  7,916         0   24,106

    """
  expect run("--year 2026 --whole -", input) == printed(stdout)
}

test "a half goes up, and --whole can come first" {
  input = """
    asset,date,life,cost,salvage,rate
    Press,2026-01-01,10,1002.50,0,20%
    Lathe,2026-01-01,10,2000.49,0,20%
    Pen,2026-01-01,2,0.40,0,50%

    """
  stdout = """
    Year 2026
    Asset  Opening  Added  Depreciation  Disposed  Closing  Proceeds  Gain
    Press        0  1,003           201         0      802         0     0
    Lathe        0  2,000           400         0    1,600         0     0
    Pen          0      0             0         0        0         0     0
    Total        0  3,003           601         0    2,402         0     0

    Account                   Opening  Added  Disposed  Closing
    Cost                            0  3,003         0    3,003
    Accumulated depreciation        0    601         0      601

    """
  expect run("--whole --year 2026 -", input) == printed(stdout)
}

test "whole totals add up the assets' rounded amounts" {
  input = """
    asset,date,life,cost,salvage,rate
    Chair 1,2026-01-05,10,100.40,0,20%
    Chair 2,2026-01-05,10,100.40,0,20%
    Chair 3,2026-01-05,10,100.40,0,20%

    """
  stdout = """
    Year 2026
    Asset    Opening  Added  Depreciation  Disposed  Closing  Proceeds  Gain
    Chair 1        0    100            20         0       80         0     0
    Chair 2        0    100            20         0       80         0     0
    Chair 3        0    100            20         0       80         0     0
    Total          0    300            60         0      240         0     0

    Account                   Opening  Added  Disposed  Closing
    Cost                            0    300         0      300
    Accumulated depreciation        0     60         0       60

    """
  expect run("--year 2026 --whole -", input) == printed(stdout)
}

// The depreciation is 20.80, but 100 less 21 wouldn't be 80.
test "a report in whole units still balances" {
  input = """
    asset,date,life,cost,salvage,rate
    Stool,2026-01-01,3,100.40,38,0%

    """
  stdout = """
    Year 2026
    Asset  Opening  Added  Depreciation  Disposed  Closing  Proceeds  Gain
    Stool        0    100            20         0       80         0     0
    Total        0    100            20         0       80         0     0

    Account                   Opening  Added  Disposed  Closing
    Cost                            0    100         0      100
    Accumulated depreciation        0     20         0       20

    """
  expect run("--year 2026 --whole -", input) == printed(stdout)
}

test "a whole gain is the proceeds less the disposed value, as they're shown" {
  input = """
    asset,date,life,cost,salvage,rate,proceeds
    Lamp,2026-03-01,5,100.40,0,40%,
    Lamp,2026-03-20,,,,,200.60
    Truck,2020-01-01,5,20000,1000,40%,
    Truck,2026-05-10,,,,,849.50
    Desk,2019-01-10,5,640,50.50,40%,
    Desk,2026-02-01,,,,,50.49
    Chair,2026-01-05,10,100.40,0,20.72%,

    """
  stdout = """
    Year 2026
    Asset  Opening  Added  Depreciation  Disposed  Closing  Proceeds  Gain
    Lamp         0    100             0       100        0       201   101
    Truck    1,000      0             0     1,000        0       850  -150
    Desk        51      0             0        51        0        50    -1
    Chair        0    100            20         0       80         0     0
    Total    1,051    200            20     1,151       80     1,101   -50

    Account                   Opening  Added  Disposed  Closing
    Cost                       20,640    200    20,740      100
    Accumulated depreciation   19,589     20    19,589       20

    """
  expect run("--year 2026 --whole -", input) == printed(stdout)
}

test "a whole loss has a minus sign, and 0 has none" {
  input = """
    asset,date,life,cost,salvage,rate,proceeds
    Truck,2020-01-01,5,20000.50,1000.50,40%,
    Truck,2026-05-10,,,,,900
    Trailer,2020-01-01,5,5000.30,500.30,40%,
    Trailer,2026-06-01,,,,,500
    Van,2024-07-15,5,30000,3000,40%,
    Van,2026-10-20,,,,,12000.75

    """
  stdout = """
    Year 2026
    Asset    Opening  Added  Depreciation  Disposed  Closing  Proceeds   Gain
    Truck      1,001      0             0     1,001        0       900   -101
    Trailer      500      0             0       500        0       500      0
    Van       14,400      0         4,320    10,080        0    12,001  1,921
    Total     15,901      0         4,320    11,581        0    13,401  1,820

    Account                   Opening  Added  Disposed  Closing
    Cost                       55,001      0    55,001        0
    Accumulated depreciation   39,100  4,320    43,420        0

    """
  expect run("--year 2026 --whole -", input) == printed(stdout)
}

test "a year with no assets has whole zeros" {
  input = """
    asset,date,life,cost,salvage,rate
    Van,2024-07-15,5,30000,3000,40%

    """
  stdout = """
    Year 2023
    Asset  Opening  Added  Depreciation  Disposed  Closing  Proceeds  Gain
    Total        0      0             0         0        0         0     0

    Account                   Opening  Added  Disposed  Closing
    Cost                            0      0         0        0
    Accumulated depreciation        0      0         0        0

    """
  expect run("--year 2023 --whole -", input) == printed(stdout)
}

test "whole totals are exact beyond the largest amount" {
  input = """
    asset,date,life,cost,salvage,rate
    Dam,2026-01-01,1,92233720368547758.07,0,100%
    Port,2026-01-01,1,92233720368547758.07,0,100%

    """
  stdout = """
    Year 2026
    Asset  Opening                    Added             Depreciation  Disposed  Closing  Proceeds  Gain
    Dam          0   92,233,720,368,547,758   92,233,720,368,547,758         0        0         0     0
    Port         0   92,233,720,368,547,758   92,233,720,368,547,758         0        0         0     0
    Total        0  184,467,440,737,095,516  184,467,440,737,095,516         0        0         0     0

    Account                   Opening                    Added  Disposed                  Closing
    Cost                            0  184,467,440,737,095,516         0  184,467,440,737,095,516
    Accumulated depreciation        0  184,467,440,737,095,516         0  184,467,440,737,095,516

    """
  expect run("--year 2026 --whole -", input) == printed(stdout)
}
