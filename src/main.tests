// These tests run the real main on a simulated machine.
import system { FakeDisk, FakeEnv, FakeLog, FakeStdout }
import server/scenarios { CommandResult, run_command, start_command }

const header = "asset,date,life,cost,salvage,rate\n"
const assets = header + "Van,2024-07-15,5,30000,3000,40%\nLaptop,2025-03-01,18m,1800.50,0,62.5%\n"

const schedules = """
  Van
  Cost 30,000.00, salvage 3,000.00, rate 40%
  Life of 5 years from 2024-07-15
  Year  Months  Method             Depreciation  Value left
  2024       6  declining balance      6,000.00   24,000.00
  2025      12  declining balance      9,600.00   14,400.00
  2026      12  declining balance      5,760.00    8,640.00
  2027      12  declining balance      3,456.00    5,184.00
  2028      12  declining balance      2,073.60    3,110.40
  2029       6  declining balance        110.40    3,000.00

  Laptop
  Cost 1,800.50, salvage 0.00, rate 62.5%
  Life of 18 months from 2025-03-01
  Year  Months  Method         Depreciation  Value left
  2025      10  straight line      1,000.28      800.22
  2026       8  straight line        800.22        0.00

  """

fn with_machine(scene: fn()) {
  scenarios.run(main, autostart: false, files: [("assets.csv", assets)], scene)
}

// Runs the command once, on a new machine that has assets.csv.
pub fn run(arguments: Str, input: [u8] = []) -> CommandResult {
  var outcome: CommandResult? = none
  with_machine(() => { outcome = run_command(arguments, input) })
  outcome else panic("the command didn't run")
}

// A run that succeeds, and prints just this.
pub fn printed(stdout: Str) -> CommandResult { CommandResult { stdout } }

// A run that prints only these messages, on standard error.
pub fn failed(exit_code: Int, messages: [Str]) -> CommandResult {
  CommandResult { exit_code, stderr: messages.map(message => "depreciate: {message}\n").join("") }
}

test "prints each asset's schedule, from a file or standard input" with scenarios {
  expect run("assets.csv") == printed(schedules)
  expect run("-", assets) == printed(schedules)
  expect run("-", header) == printed("")
}

test "a revised life is shown, and changes the schedule from its year on" with scenarios {
  stdout = """
    Van
    Cost 30,000.00, salvage 3,000.00, rate 40%
    Life of 5 years from 2024-07-15
    Revised to 3 years in all on 2026-04-01
    Year  Months  Method             Depreciation  Value left
    2024       6  declining balance      6,000.00   24,000.00
    2025      12  declining balance      9,600.00   14,400.00
    2026      12  straight line          7,165.72    7,234.28
    2027       6  straight line          4,234.28    3,000.00

    """
  input = header + "Van,2024-07-15,5,30000,3000,40%\nVan,2026-04-01,3,,,\n"
  expect run("-", input) == printed(stdout)
}

// In 2026, straight line takes 3/42 of 11,400.00, and then 9/15 of what remains. In 2027, it takes
// 2/6 of 4,234.28, and then 10/16 of what remains.
test "a backdated revision leaves earlier years and other assets alone" with scenarios {
  van = """
    Van
    Cost 30,000.00, salvage 3,000.00, rate 40%
    Life of 5 years from 2024-07-15
    Revised to 3 years in all on 2026-04-01
    Revised to 4 years in all on 2027-03-01
    Year  Months  Method             Depreciation  Value left
    2024       6  declining balance      6,000.00   24,000.00
    2025      12  declining balance      9,600.00   14,400.00
    2026      12  straight line          7,165.72    7,234.28
    2027      12  straight line          3,175.71    4,058.57
    2028       6  straight line          1,058.57    3,000.00

    """
  laptop = schedules.cut_text("\n\n").1 else panic("two schedules")
  input = assets + "Van,2027-03-01,4,,,\nVan,2026-04-01,3,,,\n"
  expect run("-", input) == printed("{van}\n{laptop}")
}

test "a disposal ends the schedule, and its gain or loss is shown" with scenarios {
  input = """
    asset,date,life,cost,salvage,rate,proceeds
    Van,2026-10-20,,,,,9000
    Van,2024-07-15,5,30000,3000,40%,
    Press,2025-01-10,10,12000,0,20%,
    Press,2026-04-01,4,,,,
    Press,2026-09-30,,,,,8000
    Drill,2023-01-01,1,500,50,100%,
    Drill,2025-06-01,,,,,0

    """
  stdout = """
    Van
    Cost 30,000.00, salvage 3,000.00, rate 40%
    Life of 5 years from 2024-07-15
    Year  Months  Method             Depreciation  Value left
    2024       6  declining balance      6,000.00   24,000.00
    2025      12  declining balance      9,600.00   14,400.00
    2026       9  declining balance      4,320.00   10,080.00
    Disposed of on 2026-10-20 for 9,000.00, a loss of 1,080.00

    Press
    Cost 12,000.00, salvage 0.00, rate 20%
    Life of 10 years from 2025-01-10
    Revised to 4 years in all on 2026-04-01
    Year  Months  Method             Depreciation  Value left
    2025      12  declining balance      2,400.00    9,600.00
    2026       8  straight line          1,680.81    7,919.19
    Disposed of on 2026-09-30 for 8,000.00, a gain of 80.81

    Drill
    Cost 500.00, salvage 50.00, rate 100%
    Life of 1 year from 2023-01-01
    Year  Months  Method             Depreciation  Value left
    2023      12  declining balance        450.00       50.00
    Disposed of on 2025-06-01 for 0.00, a loss of 50.00

    """
  expect run("-", input) == printed(stdout)
}

test "a disposal can leave a year or a whole schedule with no line" with scenarios {
  input = """
    Proceeds,asset,date,life,cost,salvage,rate
    ,Saw,2024-01-01,4,1000,0,50%
    500,Saw,2025-01-31,,,,
    ,Phone,2026-03-05,2,800,0,100%
    750.50,Phone,2026-03-05,,,,
    ,Lamp,2025-01-01,1,120,0,0%
    0,Lamp,2025-12-31,,,,

    """
  stdout = """
    Saw
    Cost 1,000.00, salvage 0.00, rate 50%
    Life of 4 years from 2024-01-01
    Year  Months  Method             Depreciation  Value left
    2024      12  declining balance        500.00      500.00
    Disposed of on 2025-01-31 for 500.00, no gain or loss

    Phone
    Cost 800.00, salvage 0.00, rate 100%
    Life of 2 years from 2026-03-05
    Year  Months  Method  Depreciation  Value left
    Disposed of on 2026-03-05 for 750.50, a loss of 49.50

    Lamp
    Cost 120.00, salvage 0.00, rate 0%
    Life of 1 year from 2025-01-01
    Year  Months  Method         Depreciation  Value left
    2025      11  straight line        110.00       10.00
    Disposed of on 2025-12-31 for 0.00, a loss of 10.00

    """
  expect run("-", input) == printed(stdout)
}

const books = """
  asset,date,life,cost,salvage,rate,proceeds
  Van,2026-10-20,,,,,9000
  Van,2024-07-15,5,30000,3000,40%,
  Press,2025-01-10,10,12000,0,20%,
  Press,2026-04-01,4,,,,
  Press,2027-07-31,,,,,4000
  Desk,2020-01-01,2,1000,100,50%,
  Laptop,2026-03-05,3,1800,0,50%,
  Drill,2023-01-01,1,500,50,100%,
  Drill,2025-06-01,,,,,0
  Crane,2027-02-01,10,60000,6000,20%,

  """

test "a year report is printed in place of the schedules, and the next one opens where it closed"
    with scenarios {
  first = """
    Year 2026
    Asset     Opening     Added  Depreciation   Disposed   Closing  Proceeds       Gain
    Van     14,400.00      0.00      4,320.00  10,080.00      0.00  9,000.00  -1,080.00
    Press    9,600.00      0.00      2,812.12       0.00  6,787.88      0.00       0.00
    Desk       100.00      0.00          0.00       0.00    100.00      0.00       0.00
    Laptop       0.00  1,800.00        750.00       0.00  1,050.00      0.00       0.00
    Total   24,100.00  1,800.00      7,882.12  10,080.00  7,937.88  9,000.00  -1,080.00

    Account                     Opening     Added   Disposed    Closing
    Cost                      43,000.00  1,800.00  30,000.00  14,800.00
    Accumulated depreciation  18,900.00  7,882.12  19,920.00   6,862.12

    """
  next = """
    Year 2027
    Asset    Opening      Added  Depreciation  Disposed    Closing  Proceeds       Gain
    Press   6,787.88       0.00      1,696.97  5,090.91       0.00  4,000.00  -1,090.91
    Desk      100.00       0.00          0.00      0.00     100.00      0.00       0.00
    Laptop  1,050.00       0.00        525.00      0.00     525.00      0.00       0.00
    Crane       0.00  60,000.00     11,000.00      0.00  49,000.00      0.00       0.00
    Total   7,937.88  60,000.00     13,221.97  5,090.91  49,625.00  4,000.00  -1,090.91

    Account                     Opening      Added   Disposed    Closing
    Cost                      14,800.00  60,000.00  12,000.00  62,800.00
    Accumulated depreciation   6,862.12  13,221.97   6,909.09  13,175.00

    """
  expect run("--year 2026 -", books) == printed(first)
  expect run("--year 2027 -", books) == printed(next)
}

test "a year's totals are printed exactly, beyond the largest amount" with scenarios {
  input = """
    asset,date,life,cost,salvage,rate
    A,2026-01-01,1,92233720368547758.07,0,0%
    B,2026-01-01,1,92233720368547758.07,0.07,0%

    """
  stdout = """
    Year 2026
    Asset  Opening                       Added                Depreciation  Disposed  Closing  Proceeds  Gain
    A         0.00   92,233,720,368,547,758.07   92,233,720,368,547,758.07      0.00     0.00      0.00  0.00
    B         0.00   92,233,720,368,547,758.07   92,233,720,368,547,758.00      0.00     0.07      0.00  0.00
    Total     0.00  184,467,440,737,095,516.14  184,467,440,737,095,516.07      0.00     0.07      0.00  0.00

    Account                   Opening                       Added  Disposed                     Closing
    Cost                         0.00  184,467,440,737,095,516.14      0.00  184,467,440,737,095,516.14
    Accumulated depreciation     0.00  184,467,440,737,095,516.07      0.00  184,467,440,737,095,516.07

    """
  expect run("--year 2026 -", input) == printed(stdout)
}

test "a year with no assets still has its total and its accounts" with scenarios {
  tables = """
    Asset  Opening  Added  Depreciation  Disposed  Closing  Proceeds  Gain
    Total     0.00   0.00          0.00      0.00     0.00      0.00  0.00

    Account                   Opening  Added  Disposed  Closing
    Cost                         0.00   0.00      0.00     0.00
    Accumulated depreciation     0.00   0.00      0.00     0.00

    """
  expect run("--year 0000 assets.csv") == printed("Year 0000\n{tables}")
  expect run("--year 9999 -", header) == printed("Year 9999\n{tables}")
}

test "--whole prints the year report in whole units" with scenarios {
  input = """
    asset,date,life,cost,salvage,rate,proceeds
    Van,2024-07-15,5,30000,3000,40%,
    Van,2026-04-01,3,,,,
    Laptop,2026-03-05,3,1799.99,0,50%,
    Desk,2019-01-10,5,640.25,50.25,40%,

    """
  stdout = """
    Year 2026
    Asset   Opening  Added  Depreciation  Disposed  Closing  Proceeds  Gain
    Van      14,400      0         7,166         0    7,234         0     0
    Laptop        0  1,800           750         0    1,050         0     0
    Desk         50      0             0         0       50         0     0
    Total    14,450  1,800         7,916         0    8,334         0     0

    Account                   Opening  Added  Disposed  Closing
    Cost                       30,640  1,800         0   32,440
    Accumulated depreciation   16,190  7,916         0   24,106

    """
  expect run("--year 2026 --whole -", input) == printed(stdout)
}

test "a half goes up, and --whole can come first" with scenarios {
  input = """
    asset,date,life,cost,salvage,rate
    Press,2026-01-01,10,1002.50,0,20%
    Lathe,2026-01-01,10,2000.49,0,20%
    Pen,2026-01-01,2,0.40,0,50%

    """
  stdout = """
    Year 2026
    Asset  Opening  Added  Depreciation  Disposed  Closing  Proceeds  Gain
    Press        0  1,003           201         0      802         0     0
    Lathe        0  2,000           400         0    1,600         0     0
    Pen          0      0             0         0        0         0     0
    Total        0  3,003           601         0    2,402         0     0

    Account                   Opening  Added  Disposed  Closing
    Cost                            0  3,003         0    3,003
    Accumulated depreciation        0    601         0      601

    """
  expect run("--whole --year 2026 -", input) == printed(stdout)
}

test "whole totals add up the assets' rounded amounts" with scenarios {
  input = """
    asset,date,life,cost,salvage,rate
    Chair 1,2026-01-05,10,100.40,0,20%
    Chair 2,2026-01-05,10,100.40,0,20%
    Chair 3,2026-01-05,10,100.40,0,20%

    """
  stdout = """
    Year 2026
    Asset    Opening  Added  Depreciation  Disposed  Closing  Proceeds  Gain
    Chair 1        0    100            20         0       80         0     0
    Chair 2        0    100            20         0       80         0     0
    Chair 3        0    100            20         0       80         0     0
    Total          0    300            60         0      240         0     0

    Account                   Opening  Added  Disposed  Closing
    Cost                            0    300         0      300
    Accumulated depreciation        0     60         0       60

    """
  expect run("--year 2026 --whole -", input) == printed(stdout)
}

test "a whole gain is the proceeds less the disposed value, as they're shown" with scenarios {
  input = """
    asset,date,life,cost,salvage,rate,proceeds
    Lamp,2026-03-01,5,100.40,0,40%,
    Lamp,2026-03-20,,,,,200.60
    Truck,2020-01-01,5,20000,1000,40%,
    Truck,2026-05-10,,,,,849.50
    Desk,2019-01-10,5,640,50.50,40%,
    Desk,2026-02-01,,,,,50.49
    Chair,2026-01-05,10,100.40,0,20.72%,

    """
  stdout = """
    Year 2026
    Asset  Opening  Added  Depreciation  Disposed  Closing  Proceeds  Gain
    Lamp         0    100             0       100        0       201   101
    Truck    1,000      0             0     1,000        0       850  -150
    Desk        51      0             0        51        0        50    -1
    Chair        0    100            20         0       80         0     0
    Total    1,051    200            20     1,151       80     1,101   -50

    Account                   Opening  Added  Disposed  Closing
    Cost                       20,640    200    20,740      100
    Accumulated depreciation   19,589     20    19,589       20

    """
  expect run("--year 2026 --whole -", input) == printed(stdout)
}

test "a whole loss has a minus sign, and 0 has none" with scenarios {
  input = """
    asset,date,life,cost,salvage,rate,proceeds
    Truck,2020-01-01,5,20000.50,1000.50,40%,
    Truck,2026-05-10,,,,,900
    Trailer,2020-01-01,5,5000.30,500.30,40%,
    Trailer,2026-06-01,,,,,500
    Van,2024-07-15,5,30000,3000,40%,
    Van,2026-10-20,,,,,12000.75

    """
  stdout = """
    Year 2026
    Asset    Opening  Added  Depreciation  Disposed  Closing  Proceeds   Gain
    Truck      1,001      0             0     1,001        0       900   -101
    Trailer      500      0             0       500        0       500      0
    Van       14,400      0         4,320    10,080        0    12,001  1,921
    Total     15,901      0         4,320    11,581        0    13,401  1,820

    Account                   Opening  Added  Disposed  Closing
    Cost                       55,001      0    55,001        0
    Accumulated depreciation   39,100  4,320    43,420        0

    """
  expect run("--year 2026 --whole -", input) == printed(stdout)
}

test "a year with no assets has whole zeros" with scenarios {
  input = """
    asset,date,life,cost,salvage,rate
    Van,2024-07-15,5,30000,3000,40%

    """
  stdout = """
    Year 2023
    Asset  Opening  Added  Depreciation  Disposed  Closing  Proceeds  Gain
    Total        0      0             0         0        0         0     0

    Account                   Opening  Added  Disposed  Closing
    Cost                            0      0         0        0
    Accumulated depreciation        0      0         0        0

    """
  expect run("--year 2023 --whole -", input) == printed(stdout)
}

test "whole totals are exact beyond the largest amount" with scenarios {
  input = """
    asset,date,life,cost,salvage,rate
    Dam,2026-01-01,1,92233720368547758.07,0,100%
    Port,2026-01-01,1,92233720368547758.07,0,100%

    """
  stdout = """
    Year 2026
    Asset  Opening                    Added             Depreciation  Disposed  Closing  Proceeds  Gain
    Dam          0   92,233,720,368,547,758   92,233,720,368,547,758         0        0         0     0
    Port         0   92,233,720,368,547,758   92,233,720,368,547,758         0        0         0     0
    Total        0  184,467,440,737,095,516  184,467,440,737,095,516         0        0         0     0

    Account                   Opening                    Added  Disposed                  Closing
    Cost                            0  184,467,440,737,095,516         0  184,467,440,737,095,516
    Accumulated depreciation        0  184,467,440,737,095,516         0  184,467,440,737,095,516

    """
  expect run("--year 2026 --whole -", input) == printed(stdout)
}

// The depreciation is 20.80, but 100 less 21 wouldn't be 80.
test "a report in whole units still balances" with scenarios {
  input = """
    asset,date,life,cost,salvage,rate
    Stool,2026-01-01,3,100.40,38,0%

    """
  stdout = """
    Year 2026
    Asset  Opening  Added  Depreciation  Disposed  Closing  Proceeds  Gain
    Stool        0    100            20         0       80         0     0
    Total        0    100            20         0       80         0     0

    Account                   Opening  Added  Disposed  Closing
    Cost                            0    100         0      100
    Accumulated depreciation        0     20         0       20

    """
  expect run("--year 2026 --whole -", input) == printed(stdout)
}

test "--whole without --year is a wrong command line, whatever the file" with scenarios {
  message = "--whole needs --year (see --help)"
  expect run("--whole assets.csv") == failed(2, [message])
  expect run("--whole missing.csv") == failed(2, [message])
}

test "--whole doesn't round away a mistake in the file" with scenarios {
  input = header + "Van,2024-07-15,5,30000,3000,40%\nSafe,2027-02-01,5,800.20,800.40,40%\n"
  message = "line 3: salvage, 800.40, is more than the cost, 800.20"
  expect run("--year 2026 --whole -", input) == failed(1, [message])
}

test "a year that isn't four digits is a wrong command line" with scenarios {
  message = "--year must be four digits, such as 2026 (see --help)"
  for year in ["26", "02026", "+026", "-026", "20.6", "2_26", "20x6", "２０２６", ""] {
    expect run("--year={year} assets.csv") == failed(2, [message])
  }
}

test "a mistake in a later year stops an earlier year's report" with scenarios {
  input = """
    asset,date,life,cost,salvage,rate,proceeds
    Van,2024-07-15,5,30000,3000,40%,
    Van,2026-10-20,,,,,9000
    Van,2026-10-20,6,,,,

    """
  message = "line 4: the revision isn't dated before the asset's disposal, 2026-10-20, on line 3"
  expect run("--year 2024 -", input) == failed(1, [message])
}

test "a file with a mistake gives no schedules, even for its good rows" with scenarios {
  input = assets + "Desk,2024-01-01,5,1,2,40%\n,2024-01-01,5,1,0,40%\n"
  expect run("-", input) == failed(1, [
    "line 4: salvage, 2.00, is more than the cost, 1.00",
    "line 5: asset is empty, but should be a name",
  ])
}

fn refused_for_line_break(line: Int) -> CommandResult {
  advice = "remove the stray quote, or put the cell on one line"
  failed(1, ["line {line}: a quoted cell has a line break; {advice}"])
}

test "a missing quote and an inch mark don't give one asset another's figures" with scenarios {
  input = """
    asset,description,date,life,cost,salvage,rate
    Van,"White
    long wheelbase,2024-07-15,5,30000,3000,40%
    Monitor,Dell 27",2026-01-01,3,300,0,40%

    """
  expect run("--year 2026 -", input) == refused_for_line_break(2)
}

test "ditto marks don't hide an asset or a sale" with scenarios {
  press = """
    asset,description,date,life,cost,salvage,rate,supplier
    Desk,Oak,2024-03-01,5,800,0,40%,Acme
    Chair,"Black
    with arms",2024-03-01,5,200,0,40%,"
    Press,Hydraulic,2024-03-01,10,50000,0,20%,"
    Van,White,2024-07-15,5,30000,3000,40%,Ford

    """
  sale = """
    asset,date,life,cost,salvage,rate,proceeds,notes
    Van,2024-07-15,5,30000,3000,40%,,"
    Van,2026-9-20,,,,,9000,"

    """
  after_cr = "asset,date,life,cost,salvage,rate,notes\n"
    + "Desk,2024-03-01,5,800,0,40%,\"\rPress,2024-03-01,10,50000,0,20%,\"\n"
    + "Van,2024-07-15,5,30000,3000,40%,\n"
  expect run("--year 2026 -", press) == refused_for_line_break(3)
  expect run("--year 2026 -", sale) == refused_for_line_break(2)
  expect run("-", after_cr) == refused_for_line_break(2)
}

test "a quote in the header doesn't hide every asset" with scenarios {
  input = """
    asset,date,life,cost,salvage,rate,"notes
    Van,2024-07-15,5,30000,3000,40%,
    Monitor 27",2026-01-01,3,300,0,40%,

    """
  expect run("-", input) == refused_for_line_break(1)
}

test "a note of two lines is refused, even if it's properly quoted" with scenarios {
  input = "asset,date,life,cost,salvage,rate,notes\r\nDesk,2024-03-01,5,800,0,40%,Oak\r\n\r\n"
    + "Van,2024-07-15,5,30000,3000,40%,\"White\nlong wheelbase\"\r\n"
  expect run("-", input) == refused_for_line_break(4)
}

test "quoted cells on one line can have commas and doubled quotes" with scenarios {
  input = [
    `asset,date,life,cost,salvage,rate,"notes, if any"`,
    `Van,2024-07-15,5,30000,3000,40%,"Serviced 2025-01-02, oil, filter, tyres, brakes, wipers, lamps"`,
    `"Monitor 27""",2026-01-01,3,300,0,40%,""""`,
    `Press,2024-03-01,10,50000,0,20%,""""`,
  ].join("\r\n")
  stdout = """
    Year 2026
    Asset          Opening   Added  Depreciation  Disposed    Closing  Proceeds  Gain
    Van          14,400.00    0.00      5,760.00      0.00   8,640.00      0.00  0.00
    Monitor 27"       0.00  300.00        120.00      0.00     180.00      0.00  0.00
    Press        33,333.34    0.00      6,666.67      0.00  26,666.67      0.00  0.00
    Total        47,733.34  300.00     12,546.67      0.00  35,486.67      0.00  0.00

    Account                     Opening      Added  Disposed    Closing
    Cost                      80,000.00     300.00      0.00  80,300.00
    Accumulated depreciation  32,266.66  12,546.67      0.00  44,813.33

    """
  expect run("--year 2026 -", input) == printed(stdout)
}

test "a file that can't be read, or isn't text, is reported" with scenarios {
  expect run("x") == failed(2, [`"x": no such file or folder`])
  expect run("-", [0xff]) == failed(1, ["the file isn't UTF-8; save it as CSV UTF-8"])
}

test "the file is required, and the help shows its layout" with scenarios {
  expect run("").exit_code == 2
  help = run("--help").stdout
  expect help.contains(header)
    and help.contains("proceeds column")
    and help.contains("--year YYYY")
    and help.contains("Add --whole")
}

test "help that can be written exits with 0, even beside a file" with scenarios {
  help = run("--help").stdout
  expect help.starts_with("usage: depreciate [options] FILE\n") and help.ends_with("--help\n")
  for arguments in ["--help", "-h", "--year 2026 assets.csv -h"] {
    expect run(arguments) == printed(help)
  }
}

test "a name can't forge a line or control the terminal" with scenarios {
  input = header + "\"A\u{b}2024\u{1b}[2J\",2024-01-01,1,1,0,0%\n"
  shown = "A\u{fffd}2024\u{fffd}[2J"
  expect run("-", input).stdout.lines()[0] == shown
  expect run("--year 2024 -", input).stdout.lines()[2].starts_with("{shown}  ")
}

test "a reader that goes away ends the tool with 141" with scenarios {
  with_machine(() => {
    for arguments in ["assets.csv", "--help"] {
      process = start_command(arguments)
      process.close_output()
      expect process.wait_for_exit(1m) == 141
    }
  })
}

fn disk_with_assets() -> FakeDisk {
  var disk = FakeDisk.new()
  disk.files["assets.csv"] = copy assets.bytes
  disk
}

// A scenario's output can't be made to fail, so this calls main with fakes.
test "output that couldn't be written is reported, and the tool exits with 3"
    with Env = FakeEnv { arguments: ["assets.csv"] },
      Fs, Disk, FileInfo, FileControl = disk_with_assets(),
      Stdout, Console = FakeStdout.new(),
      Log = FakeLog.new() {
  Stdout.flush.answer_next(:failed(:full))
  expect main() == 3
  expect Log.lines == [`depreciate: the output is incomplete: "standard output": the disk is full`]
}
