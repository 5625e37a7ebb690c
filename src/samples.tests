// Machines and paths that several modules' tests use.
import vectors { Vec3, vec3 }
import ./apt { AptReader }
import ./axes { Pose, Poses, Span, Travel }
import ./convert { Converter, Setup }
import ./extent { Extent }
import ./job { Job, Machine, TiltAxis }
import ./packed { batch_size }
import ./plain { Move }
import ./plain_reader { PlainReader }
import ./slides { Unpacked }
import ./toolpath { Joiner, Toolpath }
import ./words { Mistake }

pub table Ending | text: Str {
  lf             | "\n"
  cr_lf          | "\r\n"
  cr_cr_lf       | "\r\r\n"
  cr             | "\r"
}

// Takes whole units or degrees.
pub fn span(low: Int, high: Int) -> Span {
  Span { low: i32(low * 10_000), high: i32(high * 10_000) }
}

// Its two axes don't meet, so that a pivot that's left out shows.
pub fn machine(tilt_axis: TiltAxis) -> Machine {
  Machine {
    tilt_axis,
    tilt_pivot: vec3(1.0, 2.0, -300.0),
    turn_pivot: vec3(4.0, 8.0, -320.0),
    travel: Travel {
      x: span(-250, 250),
      y: span(-200, 200),
      z: span(-400, 0),
      tilt: span(-120, 60),
      turn: span(-200, 200),
    },
  }
}

pub fn move(tip: Vec3<F64>, direction: Vec3<F64>) -> Move {
  Move { tip, direction: direction.normalize_or_zero(), tool_length: 100.0, line: 1 }
}

pub fn job_with(on: Machine, tool_lengths: Map<Text, F64>) -> Job {
  Job { machine: on, tool_lengths, spots: [], max_swing: 300_000 }
}

// Reads a path file as one piece.
pub fn parse(file: [u8], job: Job) -> Toolpath {
  var reader = PlainReader.new(0), joiner = Joiner.new(job)
  reader.read(job, file)
  joiner.add(reader.finish(job))
  joiner.finish(job.machine)
}

pub fn parse_apt(file: [u8], job: Job) -> Toolpath {
  var reader = AptReader.new(job), joiner = Joiner.new(job)
  reader.read(job, file, true)
  joiner.add(reader.finish(job, Extent.of(file, 0)))
  joiner.finish(job.machine)
}

// Writes why a file was refused, as "LINE: MESSAGE". Line 0 is the file as a whole.
pub fn refusal_text(mistake: Mistake) -> Text { "{mistake.line else 0}: {mistake.message}" }

// All that's kept of a move. Its angles are for positive tilt on an endless table.
pub data Kept { tip: Vec3<F64>, tilt: i32, turn: Int, tool_length: F64, line: Int }

pub fn kept_moves(path: Toolpath) -> List<Kept> {
  var kept = List<Kept>(), tips = [[0.0; batch_size]; 3]
  var tilts = [i32(0); batch_size], turns = [i32(0); batch_size]
  for batch in path.batches {
    expect batch.start == kept.size
    batch.unpack_tips(edit tips)
    batch.unpack(:tilt, edit tilts)
    batch.unpack(:turn, edit turns)
    for at in 0..batch.size {
      kept.push(Kept {
        tip: vec3(tips[0][at], tips[1][at], tips[2][at]),
        tilt: tilts[at],
        turn: batch.course + turns[at],
        tool_length: batch.tool_lengths.at(at),
        line: batch.line(at),
      })
    }
  }

  expect path.size == kept.size
  kept
}

// Writes the moves out in full, and reads them back.
pub fn converter(on: Machine, moves: [Move]) -> Converter {
  var tools = Map<Text, F64>(), file = ""
  for at, move in moves {
    if at == 0 or move.tool_length != moves[at - 1].tool_length {
      tools["{at}"] = move.tool_length
      file.add("tool {at}\n")
    }

    for v in [move.tip, move.direction] { file.add("{v.x} {v.y} {v.z} ") }
    file.add("\n")
  }

  Converter.new(on, parse(file, job_with(on, tools)) catch e { panic("{e.message}") })
}

pub fn poses(from: Converter, setup: Setup) -> List<Pose> {
  var unpacked = Unpacked.new(), converted = Poses {}, all = List<Pose>()
  for n, batch in from.path.batches {
    from.convert(n, from.placement(setup), edit unpacked, edit converted)
    for at in 0..batch.size { all.push(converted.at(at)) }
  }

  all
}
