// How C is written: as far as it has wound, or wrapped to within one turn.
import ./axes { Poses, Span, full_turn, half_turn }
import ./convert { Converter }
import ./lean { Way }

pub type Notation = wound | wrapped

// Returns what's written for a position of C.
pub inline fn Notation.written(self, turn: Int) -> Int {
  match self {
    :wound => turn
    :wrapped => turn.floor_mod(full_turn)
  }
}

// Leaves a batch's poses as they're to be written.
pub fn Notation.apply(self, edit poses: Poses) {
  if self is :wound { return }
  for edit turn in poses.turn { turn = @written(turn) }
}

// How wrapping would take C out of its travel. Either the C that's written is `beyond` it, or C
// `unwinds` there, and a control that takes the short way would carry on past the limit.
pub type Cause = beyond(written: Int) | unwinds(from: Int, to: Int)

// `at` is the move's index in the path.
pub data Overrun { at: Int, line: Int, cause: Cause }

// Returns the first move whose C can't be wrapped.
pub fn first_overrun(converter: Converter, way: Way) -> Overrun? {
  travel = try converter.machine.travel.turn
  var before = converter.angles(0, way).turn[0]
  for n, batch in converter.path.batches {
    poses = converter.angles(n, way)
    for at in 0..batch.size {
      if overrun_cause(travel, before, poses.turn[at]) is some(cause) {
        return Overrun { at: batch.start + at, line: batch.line(at), cause }
      }

      before = poses.turn[at]
    }
  }

  none
}

fn overrun_cause(travel: Span, from: Int, to: Int) -> Cause? {
  written = Notation.wrapped.written(to)
  if not travel.has(written) { return :beyond(written) }
  if (to - from).abs() > half_turn { return :unwinds(from, to) }
  none
}
