// Tests the command line and the exit codes, by running the real main on a simulated machine. The
// tests in command/ share its helpers.
import system { FakeDisk, FakeEnv, FakeLog, FakeStdout }
import server/scenarios { CommandResult, run_command, start_command }

pub const header = "asset,date,life,cost,salvage,rate\n"

pub const assets =
  header + "Van,2024-07-15,5,30000,3000,40%\nLaptop,2025-03-01,18m,1800.50,0,62.5%\n"

fn with_machine(scene: fn()) {
  scenarios.run(main, autostart: false, files: [("assets.csv", assets)], scene)
}

// Runs the command once, on a new machine that has assets.csv.
pub fn run(arguments: Str, input: [u8] = []) -> CommandResult {
  var outcome: CommandResult? = none
  with_machine(() => { outcome = run_command(arguments, input) })
  outcome else panic("the command didn't run")
}

// A run that succeeds, and prints just this.
pub fn printed(stdout: Str) -> CommandResult { CommandResult { stdout } }

// A run that prints only these messages, on standard error.
pub fn failed(exit_code: Int, messages: [Str]) -> CommandResult {
  CommandResult { exit_code, stderr: messages.map(message => "depreciate: {message}\n").join("") }
}

test "--whole without --year is a wrong command line, whatever the file" with scenarios {
  message = "--whole needs --year (see --help)"
  expect run("--whole assets.csv") == failed(2, [message])
  expect run("--whole missing.csv") == failed(2, [message])
}

test "a year that isn't four digits is a wrong command line" with scenarios {
  message = "--year must be four digits, such as 2026 (see --help)"
  for year in ["26", "02026", "+026", "-026", "20.6", "2_26", "20x6", "２０２６", ""] {
    expect run("--year={year} assets.csv") == failed(2, [message])
  }
}

fn refused_for_line_break(line: Int) -> CommandResult {
  advice = "remove the stray quote, or put the cell on one line"
  failed(1, ["line {line}: a quoted cell has a line break; {advice}"])
}

test "a missing quote and an inch mark don't give one asset another's figures" with scenarios {
  input = """
    asset,description,date,life,cost,salvage,rate
    Van,"White
    long wheelbase,2024-07-15,5,30000,3000,40%
    Monitor,Dell 27",2026-01-01,3,300,0,40%

    """
  expect run("--year 2026 -", input) == refused_for_line_break(2)
}

test "ditto marks don't hide an asset or a sale" with scenarios {
  press = """
    asset,description,date,life,cost,salvage,rate,supplier
    Desk,Oak,2024-03-01,5,800,0,40%,Acme
    Chair,"Black
    with arms",2024-03-01,5,200,0,40%,"
    Press,Hydraulic,2024-03-01,10,50000,0,20%,"
    Van,White,2024-07-15,5,30000,3000,40%,Ford

    """
  sale = """
    asset,date,life,cost,salvage,rate,proceeds,notes
    Van,2024-07-15,5,30000,3000,40%,,"
    Van,2026-9-20,,,,,9000,"

    """
  after_cr = "asset,date,life,cost,salvage,rate,notes\n"
    + "Desk,2024-03-01,5,800,0,40%,\"\rPress,2024-03-01,10,50000,0,20%,\"\n"
    + "Van,2024-07-15,5,30000,3000,40%,\n"
  expect run("--year 2026 -", press) == refused_for_line_break(3)
  expect run("--year 2026 -", sale) == refused_for_line_break(2)
  expect run("-", after_cr) == refused_for_line_break(2)
}

test "a quote in the header doesn't hide every asset" with scenarios {
  input = """
    asset,date,life,cost,salvage,rate,"notes
    Van,2024-07-15,5,30000,3000,40%,
    Monitor 27",2026-01-01,3,300,0,40%,

    """
  expect run("-", input) == refused_for_line_break(1)
}

test "a note of two lines is refused, even if it's properly quoted" with scenarios {
  input = "asset,date,life,cost,salvage,rate,notes\r\nDesk,2024-03-01,5,800,0,40%,Oak\r\n\r\n"
    + "Van,2024-07-15,5,30000,3000,40%,\"White\nlong wheelbase\"\r\n"
  expect run("-", input) == refused_for_line_break(4)
}

test "quoted cells on one line can have commas and doubled quotes" with scenarios {
  input = [
    `asset,date,life,cost,salvage,rate,"notes, if any"`,
    `Van,2024-07-15,5,30000,3000,40%,"Serviced 2025-01-02, oil, filter, tyres, brakes, wipers, lamps"`,
    `"Monitor 27""",2026-01-01,3,300,0,40%,""""`,
    `Press,2024-03-01,10,50000,0,20%,""""`,
  ].join("\r\n")
  stdout = """
    Year 2026
    Asset          Opening   Added  Depreciation  Disposed    Closing  Proceeds  Gain
    Van          14,400.00    0.00      5,760.00      0.00   8,640.00      0.00  0.00
    Monitor 27"       0.00  300.00        120.00      0.00     180.00      0.00  0.00
    Press        33,333.34    0.00      6,666.67      0.00  26,666.67      0.00  0.00
    Total        47,733.34  300.00     12,546.67      0.00  35,486.67      0.00  0.00

    Account                     Opening      Added  Disposed    Closing
    Cost                      80,000.00     300.00      0.00  80,300.00
    Accumulated depreciation  32,266.66  12,546.67      0.00  44,813.33

    """
  expect run("--year 2026 -", input) == printed(stdout)
}

test "the file is required, and the help shows its layout" with scenarios {
  expect run("").exit_code == 2
  help = run("--help").stdout
  expect help.contains(header)
    and help.contains("proceeds column")
    and help.contains("--year YYYY")
    and help.contains("Add --whole")
}

test "help that can be written exits with 0, even beside a file" with scenarios {
  help = run("--help").stdout
  expect help.starts_with("usage: depreciate [options] FILE\n") and help.ends_with("--help\n")
  for arguments in ["--help", "-h", "--year 2026 assets.csv -h"] {
    expect run(arguments) == printed(help)
  }
}

test "a name can't forge a line or control the terminal" with scenarios {
  input = header + "\"A\u{b}2024\u{1b}[2J\",2024-01-01,1,1,0,0%\n"
  shown = "A\u{fffd}2024\u{fffd}[2J"
  expect run("-", input).stdout.lines()[0] == shown
  expect run("--year 2024 -", input).stdout.lines()[2].starts_with("{shown}  ")
}

test "a reader that goes away ends the tool with 141" with scenarios {
  with_machine(() => {
    for arguments in ["assets.csv", "--help"] {
      process = start_command(arguments)
      process.close_output()
      expect process.wait_for_exit(1m) == 141
    }
  })
}

fn disk_with_assets() -> FakeDisk {
  var disk = FakeDisk.new()
  disk.files["assets.csv"] = copy assets.bytes
  disk
}

// A scenario's output can't be made to fail, so this calls main with fakes.
test "output that couldn't be written is reported, and the tool exits with 3"
    with Env = FakeEnv { arguments: ["assets.csv"] },
      Fs, Disk, FileInfo, FileControl = disk_with_assets(),
      Stdout, Console = FakeStdout.new(),
      Log = FakeLog.new() {
  Stdout.flush.answer_next(:failed(:full))
  expect main() == 3
  expect Log.lines == [`depreciate: the output is incomplete: "standard output": the disk is full`]
}
