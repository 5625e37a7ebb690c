// Converts axis positions back into a cutter's position and direction, to check the conversion.
//
// This is meant to be plain. It uses the library's sines, and none of the conversion's geometry.
import parallel
import vectors { Vec3, vec3 }
import ./axes { Pose, counts_per_unit, full_turn }
import ./job { Machine, Spot }
import ./toolpath { Move }

// How far from the path some poses put the cutter, in units of length and in degrees.
pub data Drift { tip: F64, direction: F64 }

// Rounding three slides by half a count moves the tip by at most 0.000087, and rounding two angles
// turns the cutter by at most 0.000071 degrees.
pub const tolerance = Drift { tip: 0.0001, direction: 0.0001 }

pub fn Drift.is_tolerable(self) -> Bool {
  @tip <= tolerance.tip and @direction <= tolerance.direction
}

fn Drift.worst(self, other: Drift) -> Drift {
  Drift { tip: max(@tip, other.tip), direction: max(@direction, other.direction) }
}

// A right-handed rotation about a unit vector.
data Rotation { axis: Vec3<F64>, sine: F64, cosine: F64 }

fn Rotation.new(axis: Vec3<F64>, counts: Int) -> Rotation {
  radians = in_units(counts % full_turn).to_radians()
  Rotation { axis, sine: radians.sin(), cosine: radians.cos() }
}

fn Rotation.apply(self, v: Vec3<F64>) -> Vec3<F64> {
  along = @axis.scale(@axis.dot(v))
  along + (v - along).scale(@cosine) + @axis.cross(v).scale(@sine)
}

fn in_units(counts: Int) -> F64 { F64(counts) / F64(counts_per_unit) }

const up = vec3(0.0, 0.0, 1.0)

fn drift_of(machine: Machine, spot: Spot, move: Move, pose: Pose) -> Drift {
  tilt_axis = if machine.tilt_axis is :a { vec3(1.0, 0.0, 0.0) } else { vec3(0.0, 1.0, 0.0) }
  tilt = Rotation.new(tilt_axis, pose.tilt)
  turn = Rotation.new(up, pose.turn)

  on_machine = vec3(in_units(pose.x), in_units(pose.y), in_units(pose.z) - move.tool_length)
  on_cradle = machine.tilt_pivot + tilt.apply(on_machine - machine.tilt_pivot)
  on_part = turn.apply(on_cradle - machine.turn_pivot) - spot.offset

  // For a small angle, the distance between two unit vectors is the angle in radians.
  Drift {
    tip: (on_part - move.tip).length(),
    direction: (turn.apply(tilt.apply(up)) - move.direction).length().to_degrees(),
  }
}

pub fn worst_drift(machine: Machine, spot: Spot, moves: [Move], poses: [Pose]) -> Drift {
  require poses.size == moves.size

  parallel.fold(
    moves.size,
    32,
    Drift { tip: 0.0, direction: 0.0 },
    (edit worst, at) => {
      worst = worst.worst(drift_of(machine, spot, moves[at], poses[at]))
    },
    (edit worst, take part) => { worst = worst.worst(part) },
  )
}
