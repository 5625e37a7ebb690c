// Converts axis positions back into a cutter's position and direction, to check the conversion.
//
// Vector code estimates the drift of every move, with the same sines as the conversion. Where an
// estimate is too rough to say what should be reported, plain code decides, with the library's.
import vectors { Vec3, vec3 }
import ./axes { Pose, Poses, Turn, counts_per_unit, full_turn }
import ./batch { Batch }
import ./convert { Setup }
import ./extremes
import ./job { Machine, Spot }
import ./lean { Angles, Directions, Way }
import ./packed { Column, batch_size }
import ./runs { Runs }
import ./slides { Frame, Frames, Placement, Unpacked }
import ./trig

// How far from the path some poses put the cutter, in units of length and in degrees.
pub data Drift { tip: F64, direction: F64 }

// Rounding three slides by half a count moves the tip by at most 0.000087, and rounding two angles
// turns the cutter by at most 0.000071 degrees. Straightening it along C turns it by up to 0.00009.
pub const tolerance = Drift { tip: 0.0001, direction: 0.0001 }

pub fn Drift.is_tolerable(self) -> Bool {
  @tip <= tolerance.tip and @direction <= tolerance.direction
}

pub fn Drift.worst(self, other: Drift) -> Drift {
  Drift { tip: max(@tip, other.tip), direction: max(@direction, other.direction) }
}

// A right-handed rotation about a unit vector.
data Rotation { axis: Vec3<F64>, sine: F64, cosine: F64 }

fn Rotation.new(axis: Vec3<F64>, counts: Int) -> Rotation {
  radians = in_units(counts % full_turn).to_radians()
  Rotation { axis, sine: radians.sin(), cosine: radians.cos() }
}

fn Rotation.apply(self, v: Vec3<F64>) -> Vec3<F64> {
  along = @axis.scale(@axis.dot(v))
  along + (v - along).scale(@cosine) + @axis.cross(v).scale(@sine)
}

// The way back divides for itself, so that it can't share a mistake with `batch.exact_units`. The
// last bit matters here too, since it can decide a figure in the report.
fn in_units(counts: Int) -> F64 { F64(counts) / F64(counts_per_unit) }

const up = vec3(0.0, 0.0, 1.0)

// Returns the table's tilt and its turn.
fn rotations(machine: Machine, pose: Pose) -> (Rotation, Rotation) {
  tilt_axis = if machine.tilt_axis is :a { vec3(1.0, 0.0, 0.0) } else { vec3(0.0, 1.0, 0.0) }
  (Rotation.new(tilt_axis, pose.tilt), Rotation.new(up, pose.turn))
}

fn tip_drift(machine: Machine, spot: Spot, moves: Unpacked, poses: Poses, at: Int) -> F64 {
  pose = poses.at(at)
  (tilt, turn) = rotations(machine, pose)
  on_machine =
    vec3(in_units(pose.x), in_units(pose.y), in_units(pose.z) - moves.frames.tool_length[at])
  on_cradle = machine.tilt_pivot + tilt.apply(on_machine - machine.tilt_pivot)
  on_part = turn.apply(on_cradle - machine.turn_pivot) - spot.offset
  tip = vec3(moves.frames.tips[0][at], moves.frames.tips[1][at], moves.frames.tips[2][at])
  (on_part - machine.tilt_axis.from_b_table(tip)).length()
}

// For a small angle, the distance between two unit vectors is the angle in radians.
fn direction_drift(machine: Machine, direction: Vec3<F64>, pose: Pose) -> F64 {
  (tilt, turn) = rotations(machine, pose)
  wanted = lean.unit(machine.tilt_axis.from_b_table(direction))
  (turn.apply(tilt.apply(up)) - wanted).length().to_degrees()
}

// Takes in the drift of a batch's poses.
pub fn Drift.include(
  edit self,
  machine: Machine,
  setup: Setup,
  batch: Batch,
  moves: Unpacked,
  poses: Poses,
) {
  claim if @is_tolerable() {
    (old self).is_tolerable() and batch.direction_drift <= tolerance.direction
  }

  claim every at in 0..batch_size {
    if @is_tolerable() {
      not misses_by(
        Placement.new(machine, setup.spot, setup.way),
        moves.frames.at(at),
        poses.slides(at),
        tolerance.tip,
      )
    }
  }

  estimate = estimate_tip_drift(Placement.new(machine, setup.spot, setup.way), moves.frames, poses)
  @tip = refined(@tip, estimate, tip_error, () => {
    var worst = 0.0
    for at in 0..batch.size {
      worst = max(worst, tip_drift(machine, setup.spot, moves, poses, at))
    }

    worst
  })

  @direction = refined(@direction, batch.direction_drift, direction_error, () => {
    directions =
      batch.directions else panic("a batch keeps its directions if its estimate is rough")
    worst_direction_drift(machine, directions.value, poses, batch.size)
  })

  // Plain code only settles a figure's last place. It can't pass what an estimate doesn't.
  estimates = Drift { tip: estimate, direction: batch.direction_drift }
  if not estimates.is_tolerable() { self = @worst(estimates) }
  if not has_measured_angles(poses, setup.way, batch, moves) { @direction = F64.infinity() }
}

// Returns the worst drift so far, after a batch.
inline fn refined(so_far: F64, estimate: F64, error: F64, plain_drift: fn() -> F64) -> F64 {
  could_matter = millionths(estimate + error) > millionths(so_far)
  max(so_far, if could_matter and is_rough(estimate, error) { plain_drift() } else { estimate })
}

fn worst_direction_drift(
  machine: Machine,
  directions: Runs<Vec3<F64>>,
  poses: Poses,
  size: Int,
) -> F64 {
  // The tilt follows from the direction, so a move can only differ by that or by C.
  var worst = 0.0
  var before: (Vec3<F64>, Int)? = none
  for at in 0..size {
    direction = directions.at(at)
    if before == (direction, poses.turn[at]) { continue }
    before = (direction, poses.turn[at])
    worst = max(worst, direction_drift(machine, direction, poses.at(at)))
  }

  worst
}

// Returns the square of how far some slides put the tip from a move's, by undoing the tilt and then
// the turn.
inline fn squared_miss(placement: Placement, frame: Frame, counts: [i32; 3]) -> F64 {
  Placement { sign, spot, tilt_pivot, turn_pivot, .. } = placement
  on_machine = vec3(F64(counts[0]), F64(counts[1]), F64(counts[2]))
  nose = placement.tilt_axis.as_b_table(on_machine).scale(1.0 / F64(counts_per_unit)) - tilt_pivot
  (above, across) = turned(nose.z - frame.tool_length, nose.x, sign * frame.tilt.0, frame.tilt.1)
  on_table = vec3(across, nose.y, above) - (turn_pivot - tilt_pivot)
  (x, y) = turned(on_table.x, on_table.y, frame.heading.0, frame.heading.1)
  (vec3(sign * x, sign * y, on_table.z) - spot - frame.tip).length_squared()
}

// Says that converting some slides back misses a move's tip by more than this.
pub spec fn misses_by(placement: Placement, frame: Frame, counts: [i32; 3], length: F64) -> Bool {
  opaque

  squared_miss(placement, frame, counts).sqrt() > length
}

simd fn estimate_tip_drift(placement: Placement, frames: Frames<batch_size>, poses: Poses) -> F64 {
  claim every at in 0..batch_size {
    if result <= tolerance.tip {
      not misses_by(placement, frames.at(at), poses.slides(at), tolerance.tip)
    }
  }

  extremes
    .highest(at => squared_miss(placement, frames.at(at), [poses.x[at], poses.y[at], poses.z[at]]))
    .sqrt()
}

// The directions were converted back as they were read. That holds for the poses too if they have
// the angles that were measured then, apart from the way of tilting and whole turns of C.
simd fn has_measured_angles(poses: Poses, way: Way, batch: Batch, moves: Unpacked) -> Bool {
  facing = Int(batch.first_heading) + way.turn_offset
  first = Turn(poses.turn[0])
  var wrong: u32 = 0, unwound: u64 = 0
  for at in 0..batch_size {
    wrong |= if poses.tilt[at] != way.sign * moves.tilts[at] { 1 } else { 0 }
  }

  for at in 0..batch_size {
    unwound |= if poses.turn[at] != first + moves.turns[at] { 1 } else { 0 }
  }

  // Unless C unwinds in the batch, its first move speaks for the rest.
  for at in 0..if unwound == 0 { 1 } else { batch_size } {
    if (poses.turn[at] - moves.turns[at] - facing) % full_turn != 0 { return false }
  }

  wrong == 0
}

// Turns a direction as the table would, and returns the square of how far that leaves it from
// straight up, in radians. Each angle has its sine and its cosine.
inline fn squared_lean(direction: Vec3<F64>, tilt: (F64, F64), heading: (F64, F64)) -> F64 {
  (outward, aside) = turned(direction.x, direction.y, -heading.0, heading.1)
  (upward, across) = turned(direction.z, outward, -tilt.0, tilt.1)
  if upward > 0.0 { across.mul_add(across, aside * aside) / (upward * upward) } else { 1.0 }
}

// Says that some table angles miss a direction by more than the tolerance.
pub spec fn misses_direction(direction: Vec3<F64>, tilt: i32, heading: i32) -> Bool {
  opaque

  squared_lean(direction, trig.sine_and_cosine(tilt), trig.sine_and_cosine(heading))
      .sqrt()
      .to_degrees()
    > 0.0001
}

// Estimates the worst drift of a batch's directions, which is the same for every setup.
pub simd fn estimate_direction_drift(
  directions: Directions,
  angles: Angles,
  edit scratch: [Column<F64>; 4],
) -> F64 {
  claim every at in 0..batch_size {
    if result <= tolerance.direction {
      not misses_direction(lean.direction_at(directions, at), angles.tilts[at], angles.headings[at])
    }
  }

  trig.sines_and_cosines(angles.tilts, 0, edit scratch[0], edit scratch[1])
  trig.sines_and_cosines(angles.headings, 0, edit scratch[2], edit scratch[3])
  worst_square = extremes.highest(
    at => squared_lean(
      lean.direction_at(directions, at),
      (scratch[0][at], scratch[1][at]),
      (scratch[2][at], scratch[3][at]),
    )
  )
  prove every at in 0..batch_size {
    if worst_square.sqrt().to_degrees() <= tolerance.direction {
      not misses_direction(lean.direction_at(directions, at), angles.tilts[at], angles.headings[at])
    }
  } by {
    (tilt, heading) =
      (trig.sine_and_cosine(angles.tilts[at]), trig.sine_and_cosine(angles.headings[at]))
    less_is_tolerable(squared_lean(lean.direction_at(directions, at), tilt, heading), worst_square)
  }

  worst_square.sqrt().to_degrees()
}

proof fn less_is_tolerable(square: F64, worst: F64) {
  require square.is_nan() or square <= worst
  claim if worst.sqrt().to_degrees() <= 0.0001 { not (square.sqrt().to_degrees() > 0.0001) }
}

// What the report gives for a drift. It rounds up, so that "within" is true.
pub fn millionths(drift: F64) -> F64 { (drift * 1e6).ceil() }

// An estimate is within about 1e-10 of the plain code's answer at the largest lengths, and 1e-13
// degrees. These allow far more.
const tip_error = 1e-8
const direction_error = 1e-11

// Says whether the plain code might report another figure than this estimate's.
fn is_rough(estimate: F64, error: F64) -> Bool {
  millionths(estimate - error) != millionths(estimate + error)
}

pub fn is_direction_rough(estimate: F64) -> Bool { is_rough(estimate, direction_error) }

// Turns a point in a plane, from its first axis toward its second.
inline fn turned(u: F64, v: F64, sine: F64, cosine: F64) -> (F64, F64) {
  (u.mul_add(cosine, -v * sine), u.mul_add(sine, v * cosine))
}
