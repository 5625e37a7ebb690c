// Converts axis positions back into a cutter's position and direction, to check the conversion.
//
// This is meant to be plain. It uses the library's sines, and none of the conversion's geometry.
import vectors { Vec3, vec3 }
import ./axes { Pose, Poses, counts_per_unit, full_turn }
import ./batch { Batch }
import ./convert { Setup }
import ./extremes
import ./job { Machine, Spot }
import ./lean { Angles, Directions, Way }
import ./packed { batch_size }
import ./slides { Unpacked }
import ./trig

// How far from the path some poses put the cutter, in units of length and in degrees.
pub data Drift { tip: F64, direction: F64 }

// Rounding three slides by half a count moves the tip by at most 0.000087, and rounding two angles
// turns the cutter by at most 0.000071 degrees.
pub const tolerance = Drift { tip: 0.0001, direction: 0.0001 }

pub fn Drift.is_tolerable(self) -> Bool {
  @tip <= tolerance.tip and @direction <= tolerance.direction
}

pub fn Drift.worst(self, other: Drift) -> Drift {
  Drift { tip: max(@tip, other.tip), direction: max(@direction, other.direction) }
}

// A right-handed rotation about a unit vector.
data Rotation { axis: Vec3<F64>, sine: F64, cosine: F64 }

fn Rotation.new(axis: Vec3<F64>, counts: Int) -> Rotation {
  radians = in_units(counts % full_turn).to_radians()
  Rotation { axis, sine: radians.sin(), cosine: radians.cos() }
}

fn Rotation.apply(self, v: Vec3<F64>) -> Vec3<F64> {
  along = @axis.scale(@axis.dot(v))
  along + (v - along).scale(@cosine) + @axis.cross(v).scale(@sine)
}

fn in_units(counts: Int) -> F64 { F64(counts) / F64(counts_per_unit) }

const up = vec3(0.0, 0.0, 1.0)

// Returns the table's tilt and its turn.
fn rotations(machine: Machine, pose: Pose) -> (Rotation, Rotation) {
  tilt_axis = if machine.tilt_axis is :a { vec3(1.0, 0.0, 0.0) } else { vec3(0.0, 1.0, 0.0) }
  (Rotation.new(tilt_axis, pose.tilt), Rotation.new(up, pose.turn))
}

fn tip_drift(machine: Machine, spot: Spot, moves: Unpacked, poses: Poses, at: Int) -> F64 {
  pose = poses.at(at)
  (tilt, turn) = rotations(machine, pose)
  on_machine =
    vec3(in_units(pose.x), in_units(pose.y), in_units(pose.z) - moves.frames.tool_length[at])
  on_cradle = machine.tilt_pivot + tilt.apply(on_machine - machine.tilt_pivot)
  on_part = turn.apply(on_cradle - machine.turn_pivot) - spot.offset
  tip = vec3(moves.frames.tips[0][at], moves.frames.tips[1][at], moves.frames.tips[2][at])
  (on_part - machine.tilt_axis.from_b_table(tip)).length()
}

// For a small angle, the distance between two unit vectors is the angle in radians.
fn direction_drift(machine: Machine, direction: Vec3<F64>, pose: Pose) -> F64 {
  (tilt, turn) = rotations(machine, pose)
  wanted = lean.unit(machine.tilt_axis.from_b_table(direction))
  (turn.apply(tilt.apply(up)) - wanted).length().to_degrees()
}

// Takes in the drift of a batch's poses.
pub fn Drift.include(
  edit self,
  machine: Machine,
  setup: Setup,
  batch: Batch,
  moves: Unpacked,
  poses: Poses,
) {
  for at in 0..batch.size {
    @tip = max(@tip, tip_drift(machine, setup.spot, moves, poses, at))
  }

  if not has_measured_angles(poses, setup.way, batch, moves) { @direction = F64.infinity() }

  directions = batch.directions else {
    @direction = max(@direction, batch.direction_drift)
    return
  }

  var before: (Vec3<F64>, Int)? = none
  for at in 0..batch.size {
    direction = directions.value.at(at)
    if before == (direction, poses.turn[at]) { continue }
    before = (direction, poses.turn[at])
    @direction = max(@direction, direction_drift(machine, direction, poses.at(at)))
  }
}

// The directions were converted back as they were read. That holds for the poses too if they have
// the angles that were measured then, apart from the way of tilting and whole turns of C.
simd fn has_measured_angles(poses: Poses, way: Way, batch: Batch, moves: Unpacked) -> Bool {
  facing = Int(batch.first_heading) + way.turn_offset
  var wrong: u32 = 0, unwound: u64 = 0
  for at in 0..batch_size {
    wrong |= if poses.tilt[at] != way.sign * moves.tilts[at] { 1 } else { 0 }
  }

  for at in 0..batch_size {
    unwound |= if poses.turn[at] != poses.turn[0] + moves.turns[at] { 1 } else { 0 }
  }

  // Unless C unwinds in the batch, its first move speaks for the rest.
  for at in 0..if unwound == 0 { 1 } else { batch_size } {
    if (poses.turn[at] - moves.turns[at] - facing) % full_turn != 0 { return false }
  }

  wrong == 0
}

// Estimates the worst drift of a batch's directions, which is the same for every setup. It turns
// each one as the table would, and sees how far that leaves it from straight up.
pub simd fn estimate_direction_drift(directions: Directions, angles: Angles) -> F64 {
  extremes
    .highest(at => {
      (x, y, z) = (directions[0][at], directions[1][at], directions[2][at])
      (tilt_sine, tilt_cosine) = trig.sine_and_cosine(F64(angles.tilts[at]))
      (heading_sine, heading_cosine) = trig.sine_and_cosine(F64(angles.headings[at]))
      (outward, aside) = turned(x, y, -heading_sine, heading_cosine)
      (upward, across) = turned(z, outward, -tilt_sine, tilt_cosine)
      if upward > 0.0 { across.mul_add(across, aside * aside) / (upward * upward) } else { 1.0 }
    })
    .sqrt()
    .to_degrees()
}

// What the report gives for a drift. It rounds up, so that "within" is true.
pub fn millionths(drift: F64) -> F64 { (drift * 1e6).ceil() }

// An estimate is within about 1e-13 degrees of the plain code's answer, and this allows far more.
const direction_error = 1e-11

// Says whether the plain code might report another figure than this estimate's.
pub fn is_direction_rough(estimate: F64) -> Bool {
  millionths(estimate - direction_error) != millionths(estimate + direction_error)
}

// Turns a point in a plane, from its first axis toward its second.
inline fn turned(u: F64, v: F64, sine: F64, cosine: F64) -> (F64, F64) {
  (u.mul_add(cosine, -v * sine), u.mul_add(sine, v * cosine))
}
