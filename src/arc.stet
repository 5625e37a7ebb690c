// Cuts an arc into steps of about a degree. All lengths are in the job's unit.
import math { pi, tau }
import vectors { Vec3 }
import ./decimals
import ./units { Conversion }
import ./words { BadLine }

// `axis` is a unit vector through `center`, which an arc turns right-handed about.
pub data Circle { center: Vec3<F64>, axis: Vec3<F64>, radius: F64 }

// These three are in the path's unit.
const radius_tolerance = 0.01
const full_turn_tolerance = 0.0005
const doubtful_gap = 0.002

// More than floats lose at the largest lengths, and far less than a path can mean. Without it their
// last bits would decide for an end that's just on a tolerance, or just on the axis.
pub const noise = 1e-9

// An end of an arc: its height along the axis, and the way out to it from there.
data End { height: F64, outward: Vec3<F64>, distance: F64 }

fn Circle.end(self, point: Vec3<F64>, which: Str, conversion: Conversion) -> End {
  height = @axis.dot(point - @center)
  outward = point - @center - @axis.scale(height)
  distance = outward.length()
  if (distance - @radius).abs() > conversion.apply(radius_tolerance) + noise {
    fail BadLine { message: "the arc's {which} is more than {radius_tolerance} off its radius" }
  }

  if distance <= noise { fail BadLine { message: "the arc's {which} is on its axis" } }
  End { height, outward, distance }
}

// Passes on the tip at the end of each step. `conversion` is from the path's unit.
pub fn Circle.each_step<E>(
  self,
  from: Vec3<F64>,
  to: Vec3<F64>,
  conversion: Conversion,
  step: fn(Vec3<F64>) fails E,
) {
  (start, end) = (@end(from, "start", conversion), @end(to, "end", conversion))
  outward = start.outward.scale(1.0 / start.distance)
  onward = @axis.cross(outward)
  gap = (end.outward - start.outward).length()
  sweep = if gap <= conversion.apply(full_turn_tolerance) + noise {
    tau
  } else {
    angle_to(end.outward.dot(outward), end.outward.dot(onward))
  }

  if sweep < pi and gap <= conversion.apply(doubtful_gap) + noise {
    message = "the arc's ends are so close that it could be a full turn or a tiny arc"
    fail BadLine { message }
  }

  count = max(sweep.to_degrees().round().to_int(0, 360) else panic("an arc is at most a turn"), 1)
  for n in 1..count {
    done = F64(n) / F64(count)
    height = start.height + (end.height - start.height) * done
    distance = start.distance + (end.distance - start.distance) * done
    around = outward.scale((sweep * done).cos()) + onward.scale((sweep * done).sin())
    step((@center + @axis.scale(height) + around.scale(distance)).map(decimals.tidied))
  }

  step(to)
}

// Returns radians from 0 up to a turn. Noise can't make a whole turn out of none.
fn angle_to(outward: F64, onward: F64) -> F64 {
  angle = (if onward.abs() <= noise { 0.0 } else { onward }).atan2(outward)
  if angle < 0.0 { angle + tau } else { angle }
}
