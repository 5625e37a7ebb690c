// tiltcheck JOB PATH [--out FILE] [--spot NAME] [--tilt WAY]
import cli
import io
import system
import ./choice { Plan }
import ./convert { Setup }
import ./job { Job }
import ./lean { Way }
import ./positions
import ./report
import ./study
import ./toolpath { Move }
import ./words { Mistake }

// Converts a cutting path into a tilting table's axis positions, and finds where to clamp the part.
// Exits with 0 if a setup fits, 1 if none does, 2 for bad input, and 3 if output was lost.
data Options {
  job: cli.File,   // the machine, its tools and the clamping spots
  path: cli.File,  // a line of X Y Z I J K for each move
  out: cli.File?,  // write the recommended setup's axis positions here, as CSV
  spot: Text?,     // only consider this spot
  tilt: Way?,      // only consider this way of tilting
}

Options is cli.Cli {
  job as "JOB", path as "PATH", out as "-o --out FILE", spot as "--spot NAME", tilt as "--tilt WAY"
}

// Each holds the message for the user.
type Failure = bad_input(Text) | write_failed(Text)

fn parse_file<T: Owned>(file: cli.File, parse: fn([u8]) -> T fails Mistake) -> T {
  bytes = io.reader(file.path()).read_all() catch e { fail Failure.bad_input("{e.unquoted()}") }
  parse(bytes) catch e {
    place = if e.line is some(line) { "{file}:{line}" } else { "{file}" }
    fail Failure.bad_input("{place}: {e.message}")
  }
}

fn wanted_setups(sheet: Job, options: Options) -> List<Setup> {
  var setups = study.all_setups(sheet)
  if options.tilt is some(way) { setups.retain(setup => setup.way == way) }
  if options.spot is some(name) {
    setups.retain(setup => setup.spot.name == name)
    if setups.is_empty() {
      fail Failure.bad_input("{options.job}: there's no spot {name}")
    }
  }

  setups
}

fn refuse_to_overwrite_input(options: Options) {
  out = options.out else return
  for input in [options.job, options.path] {
    is_input = io.is_same_file(out.path(), input.path()) catch e {
      fail Failure.bad_input("{e.unquoted()}")
    }

    if is_input { fail Failure.bad_input("--out would overwrite {input}") }
  }
}

fn save_positions(out: Path, sheet: Job, moves: [Move], plan: Plan) {
  io.save_or_print(out, add => positions.write(sheet.machine, moves, plan, add)) catch e {
    fail Failure.write_failed("the positions weren't saved: {e.unquoted()}")
  }
}

// Returns whether a setup fits.
fn run(options: Options) -> Bool {
  refuse_to_overwrite_input(options)
  sheet = parse_file(options.job, bytes => job.parse(bytes))
  setups = wanted_setups(sheet, options)
  moves = parse_file(options.path, bytes => toolpath.parse(bytes, sheet.tool_lengths))
  findings = study.run(sheet, moves, setups)

  // The positions go first, so that a report cut short by `head` can't leave an older file in
  // place.
  if options.out is some(out) {
    if findings.recommendation is some(chosen) {
      save_positions(out.path(), sheet, moves, chosen.plan)
    } else {
      io.print_error("tiltcheck: {out} wasn't written, since no setup fits")
    }
  }

  io.with_stdout(add => add(report.text(sheet, moves, findings))) catch e {
    fail Failure.write_failed("the report is incomplete: {e.unquoted()}")
  }

  findings.recommendation is not none
}

fn report_error(exit_code: u8, message: Str) -> u8 {
  io.report(exit_code, "tiltcheck: {system.unquoted_line(message)}")
}

fn main() -> u8 {
  options = cli.read<Options>("tiltcheck") catch e { return cli.report(e) }
  fits = run(options) catch failure {
    return match failure {
      :bad_input(message) => report_error(2, message)
      :write_failed(message) => report_error(3, message)
    }
  }

  if fits { 0 } else { 1 }
}
