// How C is written: as far as it has wound, or wrapped to within one turn.
import ./axes { Pose, Poses, full_turn, half_turn }
import ./batch { Batch }
import ./convert { Converter }
import ./lean { Way }
import ./packed { batch_size }
import ./toolpath

pub type Notation = wound | wrapped

// Returns what's written for a position of C.
pub inline fn Notation.written(self, turn: Int) -> Int {
  claim if self is :wound { result == turn } else { 0 <= result <= 3_599_999 }

  // The table faces the same way.
  claim (result - turn).floor_mod(3_600_000) == 0

  match self {
    :wound => turn
    :wrapped => turn.floor_mod(full_turn)
  }
}

// Leaves a batch's poses as they're to be written.
pub fn Notation.apply(self, edit poses: Poses) {
  claim every at in 0..batch_size {
    poses.at(at) == Pose { ..(old poses).at(at), turn: @written((old poses).turn[at]) }
  }

  if self is :wound { return }
  for edit turn in poses.turn { turn = @written(turn) }
}

// How wrapping would take C out of its travel. The C that's written is `beyond` it, or C `unwinds`
// there and the control wouldn't, or the control is in another winding and `runs_past` a limit.
pub type Cause = beyond(written: Int) | unwinds(from: Int, to: Int) | runs_past(reached: Int)

// `at` is the move's index in the path.
pub data Overrun { at: Int, line: Int, cause: Cause }

// Where C is after a move, on a control that's given wrapped positions. It starts at the first as
// it's written, and takes the short way. Half a turn is up if the next that's written is higher.
spec fn control_turn(converter: Converter, way: Way, move: Int) -> Int {
  to = converter.turn(way, move).floor_mod(3_600_000)
  if move <= 0 { return to }

  from = converter.turn(way, move - 1).floor_mod(3_600_000)
  up = (to - from).floor_mod(3_600_000)
  goes_up = up < 1_800_000 or (up == 1_800_000 and to > from)
  control_turn(converter, way, move - 1) + if goes_up { up } else { up - 3_600_000 }
}

// Says that a move's wrapped C is within any limits, that C doesn't unwind to get there, and that
// the control stays within them too.
spec fn can_wrap(converter: Converter, way: Way, move: Int) -> Bool {
  (from, to) = (converter.turn(way, max(move - 1, 0)), converter.turn(way, move))
  if converter.machine.travel.turn is some(span) {
    span.low <= to.floor_mod(3_600_000) <= span.high
      and -1_800_000 <= to - from <= 1_800_000
      and span.low <= control_turn(converter, way, move) <= span.high
  } else {
    true
  }
}

// Says that writing C this way can't take a setup that fits out of its travel.
pub spec fn Notation.is_safe(self, converter: Converter, way: Way) -> Bool {
  self is :wound or every move in 0..converter.path.size { can_wrap(converter, way, move) }
}

// Returns the first move whose C can't be wrapped.
pub fn first_overrun(converter: Converter, way: Way) -> Overrun? {
  claim (result is none) == Notation.wrapped.is_safe(converter, way)
  claim if result is some(found) {
    0 <= found.at < converter.path.size
      and found.line == converter.path.line(found.at)
      and not can_wrap(converter, way, found.at)
      and every earlier in 0..found.at { can_wrap(converter, way, earlier) }
  }

  travel = try converter.machine.travel.turn
  proof toolpath.has_moves(converter.path, 0)
  var before = converter.angles(0, way).turn[0]
  var written = Notation.wrapped.written(before), control = written
  for n, batch in converter.path.batches {
    spec done = converter.path.moves_before(n)

    invariant before == converter.turn(way, max(done - 1, 0))
    invariant written == before.floor_mod(full_turn)
    invariant control == control_turn(converter, way, max(done - 1, 0))
    invariant every move in 0..done { can_wrap(converter, way, move) }

    proof toolpath.has_moves(converter.path, n)
    poses = converter.angles(n, way)
    for at in 0..batch.size {
      invariant before == converter.turn(way, max(batch.start + at - 1, 0))
      invariant written == before.floor_mod(full_turn)
      invariant control == control_turn(converter, way, max(batch.start + at - 1, 0))
      invariant every move in 0..batch.start + at { can_wrap(converter, way, move) }

      turn = poses.turn[at]
      next = wrapped_after(written, turn - before)
      if not travel.has(next) { return overrun(batch, at, :beyond(next)) }

      // Only half a turn can go another way on the control than it did in the check.
      if (turn - before).abs() < half_turn {
        control += turn - before
      } else if (turn - before).abs() == half_turn {
        control += next - written
      } else {
        return overrun(batch, at, :unwinds(before, turn))
      }

      prove control == control_turn(converter, way, batch.start + at)
      if not travel.has(control) { return overrun(batch, at, :runs_past(control)) }
      (before, written) = (turn, next)
    }
  }

  none
}

// Returns a wrapped C after a step. Most steps need no division.
fn wrapped_after(written: Int, step: Int) -> Int {
  turn = written + step
  if 0 <= turn < full_turn { turn } else { Notation.wrapped.written(turn) }
}

fn overrun(batch: Batch, at: Int, cause: Cause) -> Overrun {
  Overrun { at: batch.start + at, line: batch.line(at), cause }
}
