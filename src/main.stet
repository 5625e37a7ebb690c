// tiltcheck JOB PATH [--apt] [--out FILE] [--spot NAME] [--tilt WAY] [--wrap]
import cli
import io
import system
import ./audit
import ./choice { Plan }
import ./convert { Converter, Setup }
import ./job { Job }
import ./lean { Way }
import ./notation { Notation, first_overrun }
import ./path_file
import ./positions
import ./report
import ./study
import ./words { Mistake }

// Converts a cutting path into a tilting table's axis positions, and finds where to clamp the part.
// Exits with 0 if a setup fits, 1 if none does, 2 for bad input, and 3 if output was lost.
data Options {
  job: cli.File,   // the machine, its tools and the clamping spots
  path: cli.File,  // a line of X Y Z I J K for each move
  apt: Bool,       // read PATH as APT instead
  out: cli.File?,  // write the recommended setup's axis positions here, as CSV
  spot: Text?,     // only consider this spot
  tilt: Way?,      // only consider this way of tilting
  wrap: Bool,      // write C from 0 to 359.9999, in the CSV and the list of swings
}

Options is cli.Cli {
  job as "JOB", path as "PATH", out as "-o --out FILE", spot as "--spot NAME", tilt as "--tilt WAY"
}

// Each holds the message for the user.
type Failure = bad_input(Text) | write_failed(Text)

fn read_input<T: Owned>(file: cli.File, read: fn(take io.File) -> T fails Mistake | io.Error) -> T {
  read(io.open(file.path())) catch e {
    fail Failure.bad_input(match e {
      io.Error(error) => "{error.unquoted()}"
      Mistake(mistake) => {
        place = if mistake.line is some(line) { "{file}:{line}" } else { "{file}" }
        "{place}: {mistake.message}"
      }
    })
  }
}

fn wanted_setups(sheet: Job, options: Options) -> List<Setup> {
  var setups = study.all_setups(sheet)
  if options.tilt is some(way) { setups.retain(setup => setup.way == way) }
  if options.spot is some(name) {
    setups.retain(setup => setup.spot.name == name)
    if setups.is_empty() {
      fail Failure.bad_input("{options.job}: there's no spot {name}")
    }
  }

  setups
}

fn refuse_to_overwrite_input(options: Options) {
  out = options.out else return
  for input in [options.job, options.path] {
    is_input = io.is_same_file(out.path(), input.path()) catch e {
      fail Failure.bad_input("{e.unquoted()}")
    }

    if is_input { fail Failure.bad_input("--out would overwrite {input}") }
  }
}

// Positions that would leave C's travel are never saved. A report alone only needs a warning.
fn check_wrapping(options: Options, converter: Converter, way: Way) {
  overrun = first_overrun(converter, way) else return
  if options.out is some(out) {
    fail Failure.bad_input("{out} wasn't written: {report.overrun_text(overrun)}")
  }

  io.print_error("tiltcheck: {report.overrun_text(overrun)}")
}

fn save_positions(out: Path, converter: Converter, plan: Plan, notation: Notation) {
  proved require audit.fits(converter, plan.setup)
  proved require notation.is_safe(converter, plan.setup.way)

  positions.save(out, converter, plan.setup, notation) catch e {
    fail Failure.write_failed("the positions weren't saved: {e.unquoted()}")
  }
}

// Returns whether a setup fits.
fn run(options: Options) -> Bool {
  // Only the recommended setup's positions are saved, and the answer is the study's.
  claim before positions.save(_, _, saved, _) {
    any study.run(_, _, _) returned found {
      found.recommendation is some(best) and identical(best.plan.setup, saved)
    }
  }

  claim if succeeds {
    any study.run(_, _, _) returned found { result == (found.recommendation is not none) }
  }

  refuse_to_overwrite_input(options)
  sheet = read_input(options.job, (take file) => job.parse(file.into_reader().read_all()))
  setups = wanted_setups(sheet, options)
  path = read_input(options.path, (take file) => {
    if options.apt { path_file.read_apt(file, sheet) } else { path_file.read(file, sheet) }
  })

  converter = Converter.new(sheet.machine, path)
  findings = study.run(sheet, converter, setups)
  notation: Notation = if options.wrap { :wrapped } else { :wound }
  if options.wrap and findings.recommendation is some(chosen) {
    check_wrapping(options, converter, chosen.plan.setup.way)
  }

  // The positions go first, so that a report cut short by `head` can't leave an older file in
  // place.
  if options.out is some(out) {
    if findings.recommendation is some(chosen) {
      save_positions(out.path(), converter, chosen.plan, notation)
    } else {
      io.print_error("tiltcheck: {out} wasn't written, since no setup fits")
    }
  }

  io.with_stdout(add => add(report.text(sheet, findings, notation))) catch e {
    fail Failure.write_failed("the report is incomplete: {e.unquoted()}")
  }

  findings.recommendation is not none
}

fn report_error(exit_code: u8, message: Str) -> u8 {
  io.report(exit_code, "tiltcheck: {system.unquoted_line(message)}")
}

fn main() -> u8 {
  options = cli.read<Options>("tiltcheck") catch e { return cli.report(e) }
  fits = run(options) catch failure {
    return match failure {
      :bad_input(message) => report_error(2, message)
      :write_failed(message) => report_error(3, message)
    }
  }

  if fits { 0 } else { 1 }
}
