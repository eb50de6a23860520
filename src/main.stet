// leave [OPTIONS] HANDBOOK
import cli
import io
import system
import time { Date }
import ./calendar
import ./handbook
import ./ledger { Breach }
import ./report
import ./review { Review }
import ./wording { Mistake }

type Horizon = Date where calendar.is_supported(it), "must be in the years 1000 to 9000"

// Calculates paid leave under a handbook's rules, and checks its worked examples.
data Options {
  file: cli.FileOrDash,  // the rules and sample careers, or - for standard input
  through: Horizon?,     // follow each career to this date
  grants: Bool,          // list what became of each grant
}

Options is cli.Cli { file as "HANDBOOK", through as "--through DATE" }

fn run(options: Options) -> u8 {
  bytes = io.reader_or_stdin(options.file.path()).read_all()
  text = bytes.utf8() else fail Mistake { message: "the handbook has to be plain text, in UTF-8" }
  findings = Review(handbook.parse(text), options.through)
  io.with_stdout(add => add(report.write(findings, options.grants))) catch e {
    return complain(3, "the report is incomplete: {e.unquoted()}")
  }

  if findings.has_faults() { 1 } else { 0 }
}

fn complain(exit_code: u8, message: Str) -> u8 {
  io.report(exit_code, "leave: {system.unquoted_line(message)}")
}

fn main() -> u8 {
  options = cli.read<Options>("leave") catch e { return cli.report(e) }
  run(options) catch failure {
    match failure {
      io.Error(e) => complain(2, "{e.unquoted()}")
      Mistake(e) =>
        complain(2, if e.line is some(line) { "line {line}: {e.message}" } else { e.message })
      Breach(e) => complain(3, "the calculation failed its own check, which is a bug: {e.message}")
    }
  }
}
