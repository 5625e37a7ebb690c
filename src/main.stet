// tiltcheck JOB PATH
import cli
import io
import system
import ./job
import ./report
import ./study
import ./toolpath
import ./words { Mistake }

// Converts a cutting path into a tilting table's axis positions, and finds where to clamp the part.
// Exits with 0 if a setup fits, 1 if none does, 2 for bad input, and 3 if output was lost.
data Options {
  job: cli.File,   // the machine, its tools and the clamping spots
  path: cli.File,  // a line of X Y Z I J K for each move
}

Options is cli.Cli { job as "JOB", path as "PATH" }

// Each holds the message for the user.
type Failure = bad_input(Text) | write_failed(Text)

fn read_file<T: Owned>(file: cli.File, parse: fn([u8]) -> T fails Mistake) -> T {
  bytes = io.reader(file.path()).read_all() catch e { fail Failure.bad_input("{e.unquoted()}") }
  parse(bytes) catch e {
    place = if e.line is some(line) { "{file}:{line}" } else { "{file}" }
    fail Failure.bad_input("{place}: {e.message}")
  }
}

// Returns whether a setup fits.
fn run(options: Options) -> Bool {
  sheet = read_file(options.job, bytes => job.parse(bytes))
  moves = read_file(options.path, bytes => toolpath.parse(bytes, sheet.tool_lengths))
  findings = study.run(sheet, moves, study.all_setups(sheet))
  io.write_stdout(report.text(sheet, moves, findings)) catch e {
    fail Failure.write_failed("the report is incomplete: {e.unquoted()}")
  }

  findings.recommendation is not none
}

fn report_error(exit_code: u8, message: Str) -> u8 {
  io.report(exit_code, "tiltcheck: {system.unquoted_line(message)}")
}

fn main() -> u8 {
  options = cli.read<Options>("tiltcheck") catch e { return cli.report(e) }
  fits = run(options) catch failure {
    return match failure {
      :bad_input(message) => report_error(2, message)
      :write_failed(message) => report_error(3, message)
    }
  }

  if fits { 0 } else { 1 }
}
