// Tests the command line and the exit codes, by running the real main on a simulated machine. The
// tests in command/ share its helpers.
import system { FakeDisk, FakeEnv, FakeLog, FakeStdout }
import server/scenarios { CommandResult, run_command, start_command }

pub const header = "asset,date,life,cost,salvage,rate\n"

pub const assets =
  header + "Van,2024-07-15,5,30000,3000,40%\nLaptop,2025-03-01,18m,1800.50,0,62.5%\n"

fn with_machine(scene: fn()) {
  scenarios.run(main, autostart: false, files: [("assets.csv", assets)], scene)
}

// Runs the command once, on a new machine that has assets.csv.
pub fn run(arguments: Str, input: [u8] = []) -> CommandResult {
  var outcome: CommandResult? = none
  with_machine(() => { outcome = run_command(arguments, input) })
  outcome else panic("the command didn't run")
}

// A run that succeeds, and prints just this.
pub fn printed(stdout: Str) -> CommandResult { CommandResult { stdout } }

// A run that prints only these messages, on standard error.
pub fn failed(exit_code: Int, messages: [Str]) -> CommandResult {
  CommandResult { exit_code, stderr: messages.map(message => "depreciate: {message}\n").join("") }
}

test "--whole without --year is a wrong command line, whatever the file" with scenarios {
  message = "--whole needs --year (see --help)"
  expect run("--whole assets.csv") == failed(2, [message])
  expect run("--whole missing.csv") == failed(2, [message])
}

test "a year that isn't four digits is a wrong command line" with scenarios {
  message = "--year must be four digits, such as 2026 (see --help)"
  for year in ["26", "02026", "+026", "-026", "20.6", "2_26", "20x6", "２０２６", ""] {
    expect run("--year={year} assets.csv") == failed(2, [message])
  }
}

test "the file is required, and the help shows its layout" with scenarios {
  expect run("").exit_code == 2
  help = run("--help").stdout
  expect help.contains(header)
    and help.contains("proceeds column")
    and help.contains("--year YYYY")
    and help.contains("Add --whole")
}

test "help that can be written exits with 0, even beside a file" with scenarios {
  help = run("--help").stdout
  expect help.starts_with("usage: depreciate [options] FILE\n") and help.ends_with("--help\n")
  for arguments in ["--help", "-h", "--year 2026 assets.csv -h"] {
    expect run(arguments) == printed(help)
  }
}

test "a reader that goes away ends the tool with 141" with scenarios {
  with_machine(() => {
    for arguments in ["assets.csv", "--help"] {
      process = start_command(arguments)
      process.close_output()
      expect process.wait_for_exit(1m) == 141
    }
  })
}

fn disk_with_assets() -> FakeDisk {
  var disk = FakeDisk.new()
  disk.files["assets.csv"] = copy assets.bytes
  disk
}

// A scenario's output can't be made to fail, so this calls main with fakes.
test "output that couldn't be written is reported, and the tool exits with 3"
    with Env = FakeEnv { arguments: ["assets.csv"] },
      Fs, Disk, FileInfo, FileControl = disk_with_assets(),
      Stdout, Console = FakeStdout.new(),
      Log = FakeLog.new() {
  Stdout.flush.answer_next(:failed(:full))
  expect main() == 3
  expect Log.lines == [`depreciate: the output is incomplete: "standard output": the disk is full`]
}
