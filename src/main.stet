// The command. It checks the whole file before it prints any schedule or year report.
must not panic

import cli
import io
import system
import tasks
import time
import ./entry { Entry }
import ./ledger
import ./money { Precision }
import ./register
import ./report

// Prints a depreciation schedule for each asset in a CSV file, such as this one:
//
//   asset,date,life,cost,salvage,rate
//   Van,2024-07-15,5,30000,3000,40%
//   Van,2026-04-01,3,,,
//
// A life is in years (5, 2.5) or months (40m). A row with no cost, salvage or rate revises the
// asset's whole life, counted from its start, from that date on.
//
// To record that an asset was sold or scrapped, add a proceeds column, and a row with only the
// asset, the date and the proceeds (0 if scrapped). Depreciation stops with the month before, and
// the gain or loss is shown under the schedule.
//
// To close a year, give --year. The report has each asset's opening value, additions, depreciation,
// disposal and closing value, their totals, and the cost and accumulated depreciation accounts.
//
// Add --whole for that report in whole currency units. Each asset's amounts are rounded to the
// nearest, and then added up. Where that wouldn't balance, depreciation is rounded the other way.
// A gain or loss is the proceeds less the disposed value, as they're shown.
data Options {
  file: cli.FileOrDash,  // the assets, or - for standard input
  year: FourDigits?,     // print that year's report in place of the schedules
  whole: Bool,           // show that report in whole units, with no cents
} where year is not none or not whole, "--whole needs --year"

Options is cli.Cli { file as "FILE", year as "--year YYYY" }

// A year on the command line. A plain number would let 26 through, and give an empty report.
data FourDigits { year: time.Year }

FourDigits is Shown {
  fn text(self) -> Text { @year.zero_pad(4) }
}

FourDigits is FromText {
  misfit = "must be four digits, such as 2026"

  fn read(text: Str) -> FourDigits? {
    if text.size != 4 { return none }
    FourDigits { year: try time.Year.of(try text.parse_digits(10)) }
  }
}

const exit_bad_file = 1
const exit_unreadable = 2
const exit_output_lost = 3

// Prints the message on standard error, with any control characters escaped, and returns the code.
fn complain(exit_code: u8, message: Str) -> u8 {
  io.report(exit_code, "depreciate: {system.unquoted_line(message)}")
}

fn complain_of_lost_output(error: io.Error) -> u8 {
  complain(exit_output_lost, "the output is incomplete: {error.text()}")
}

fn print_schedules(entries: [Entry]) {
  // Every asset's section is printed once and in order, with a blank line between them.
  claim if succeeds {
    io.printed() == range_list(0, entries.size).flat_map(index => {
      (if index > 0 { "\n".bytes } else { "".bytes }) + report.section(entries[index]).bytes
    })
  }

  io.with_stdout(
    print => for index, entry in entries {
      if index > 0 { print("\n") }
      print(report.section(entry))
    }
  )
}

fn print_year(entries: [Entry], year: time.Year, precision: Precision) {
  claim if succeeds {
    io.printed() == report.year_report(ledger.close(entries, year, precision)).bytes
  }

  io.with_stdout(print => print(report.year_report(ledger.close(entries, year, precision))))
}

fn print_help(lines: [LogLine]) {
  claim if succeeds {
    io.printed() == lines.flat_map(line => line.unquoted().bytes + ['\n'])
  }

  io.with_stdout(print => for line in lines { print(line.unquoted() + "\n") })
}

fn main() -> u8 {
  // Nothing but the help is printed until the whole file has been accepted.
  claim never uses Stdout except [print_schedules, print_year, print_help, cli.read, cli.report]
  claim before print_schedules(entries) {
    last register.read returned accepted and accepted == entries
  }

  claim before print_year(entries, _, _) {
    last register.read returned accepted and accepted == entries
  }

  // The command line chooses what is printed, for which year and how finely.
  claim before print_schedules(_) {
    last cli.read<Options> returned options and options.year is none
  }

  claim before print_year(_, year, precision) {
    last cli.read<Options> returned options
      and options.year?.year == year
      and options.whole == (precision is :whole)
  }

  claim before print_help(_) { cli.read<Options> failed cli.Error { reason: :help, .. } }

  claim print_schedules.calls.size + print_year.calls.size + print_help.calls.size <= 1

  // The text that's checked is all that was read, and 1 means that something is wrong with it.
  claim before register.read(text) {
    last io.Reader.read_all returned input and input == text.bytes
  }

  claim after io.Reader.read_all(_, _) returned _ { register.read called or result == 1 }
  claim if result == 1 {
    register.read failed or (last io.Reader.read_all returned input and input.utf8() is none)
  }

  // Nothing ends the program behind main's back, or prints in a way that can't report a failure.
  claim tasks.Exit.quit never called
  claim Console.print never called and Console.line never called

  // The exit code says what happened.
  claim if register.read failed { result == 1 }
  claim if register.read returned _ {
    result == if print_schedules returned _ or print_year returned _ { 0 } else { 3 }
  }

  claim if result == 0 {
    print_schedules returned _ or print_year returned _ or print_help returned _
  }

  claim if cli.read<Options> failed cli.Error { reason: :help, .. } {
    result == if print_help returned _ { 0 } else { 3 }
  }

  options = cli.read<Options>("depreciate", prints_help: false) catch e {
    if e.reason is not :help { return cli.report(e) }
    print_help(e.help) catch lost { return complain_of_lost_output(lost) }
    return 0
  }

  input = io.reader_or_stdin(options.file.path()).read_all() catch e {
    return complain(exit_unreadable, "{e}")
  }

  text =
    input.utf8() else return complain(exit_bad_file, "the file isn't UTF-8; save it as CSV UTF-8")
  entries = register.read(text) catch e {
    for mistake in e.mistakes {
      _ = complain(exit_bad_file, "line {mistake.line}: {mistake.message}")
    }

    return exit_bad_file
  }

  {
    if options.year is some(chosen) {
      print_year(entries, chosen.year, if options.whole { :whole } else { :cents })
    } else {
      print_schedules(entries)
    }
  } catch e {
    return complain_of_lost_output(e)
  }

  0
}
