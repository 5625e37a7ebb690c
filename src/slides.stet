// Works out X, Y and Z in vector lanes, for a batch of moves at a time.
//
// The slides are worked out from the table's angles as they were rounded, so that rounding an angle
// doesn't move the cutter's tip, however far the part is from the pivots.
import vectors { Vec3, vec3 }
import ./axes { Pose, Reach, Span, counts_per_unit }
import ./job { Machine, Spot, TiltAxis }
import ./lean { Way }
import ./toolpath { Move }
import ./trig

// A batch takes 16 KB, so it stays in the fastest cache while each setup goes over it.
pub const batch_size = 256

type Column = [F64; batch_size]

// What's the same about some moves in every setup, in a B table's coordinates.
pub type Batch {
  x: Column = [0.0; batch_size],
  y: Column = [0.0; batch_size],
  z: Column = [0.0; batch_size],
  tool_length: Column = [0.0; batch_size],
  tilt_sine: Column = [0.0; batch_size],
  tilt_cosine: Column = [0.0; batch_size],
  heading_sine: Column = [0.0; batch_size],
  heading_cosine: Column = [0.0; batch_size],
}

// A short batch is filled out with copies of its last move, so that every lane holds a real one.
pub simd fn Batch.of(moves: [Move], tilts: [i32], headings: [i32], tilt_axis: TiltAxis) -> Batch {
  require 1 <= moves.size <= batch_size, tilts.size == moves.size, headings.size == moves.size

  var batch = Batch {}, tilt = [0.0; batch_size], heading = [0.0; batch_size]
  for at in 0..batch_size {
    from = min(at, moves.size - 1)
    tip = tilt_axis.as_b_table(moves[from].tip)
    (batch.x[at], batch.y[at], batch.z[at]) = (tip.x, tip.y, tip.z)
    batch.tool_length[at] = moves[from].tool_length
    (tilt[at], heading[at]) = (F64(tilts[from]), F64(headings[from]))
  }

  for at in 0..batch_size {
    (batch.tilt_sine[at], batch.tilt_cosine[at]) = trig.sine_and_cosine(tilt[at])
    (batch.heading_sine[at], batch.heading_cosine[at]) = trig.sine_and_cosine(heading[at])
  }

  batch
}

// What's the same about a setup in every move, in a B table's coordinates.
pub type Placement {
  pub readonly way: Way,
  tilt_axis: TiltAxis,
  sign: F64,
  spot: Vec3<F64>,
  tilt_pivot: Vec3<F64>,
  turn_pivot: Vec3<F64>,
}

pub fn Placement.new(machine: Machine, spot: Spot, way: Way) -> Placement {
  Placement {
    way,
    tilt_axis: machine.tilt_axis,
    sign: F64(way.sign),
    spot: machine.tilt_axis.as_b_table(spot.offset),
    tilt_pivot: machine.tilt_axis.as_b_table(machine.tilt_pivot),
    turn_pivot: machine.tilt_axis.as_b_table(machine.turn_pivot),
  }
}

// Returns where the spindle's nose has to be. An axis's angle is how far the cutter turns as the
// part sees it, so the table itself turns the other way.
inline fn Batch.nose(self, at: Int, placement: Placement) -> Vec3<F64> {
  require 0 <= at < batch_size

  Placement { sign, spot, tilt_pivot, turn_pivot, .. } = placement

  // Turn the tip about C. Negative tilt's extra half turn negates the result.
  (x, y) = (@x[at] + spot.x, @y[at] + spot.y)
  turned_x = x.mul_add(@heading_cosine[at], y * @heading_sine[at])
  turned_y = y.mul_add(@heading_cosine[at], -x * @heading_sine[at])

  // Measure it from the tilt pivot, and tilt it about B.
  across = sign.mul_add(turned_x, turn_pivot.x - tilt_pivot.x)
  above = @z[at] + (spot.z + turn_pivot.z - tilt_pivot.z)
  (sine, cosine) = (sign * @tilt_sine[at], @tilt_cosine[at])
  vec3(
    across.mul_add(cosine, above.mul_add(-sine, tilt_pivot.x)),
    sign.mul_add(turned_y, turn_pivot.y),
    across.mul_add(sine, above.mul_add(cosine, tilt_pivot.z + @tool_length[at])),
  )
}

inline fn Placement.in_counts(self, nose: Vec3<F64>) -> [i32; 3] {
  counts = @tilt_axis.from_b_table(nose).scale(F64(counts_per_unit))
  [trig.nearest_count(counts.x), trig.nearest_count(counts.y), trig.nearest_count(counts.z)]
}

// Sets the three slides in a pose for each of the batch's moves.
pub simd fn Batch.place(self, placement: Placement, edit poses: [Pose]) {
  require poses.size <= batch_size

  var xs = [i32(0); batch_size], ys = [i32(0); batch_size], zs = [i32(0); batch_size]
  for at in 0..batch_size {
    counts = placement.in_counts(@nose(at, placement))
    (xs[at], ys[at], zs[at]) = (counts[0], counts[1], counts[2])
  }

  for at, edit pose in poses { (pose.x, pose.y, pose.z) = (xs[at], ys[at], zs[at]) }
}

const lanes = 4

// Returns the extremes of what `place` would give. Rounding keeps numbers in order, so only the
// extremes have to be rounded, and nothing is stored.
pub simd fn Batch.reach(self, placement: Placement) -> Reach {
  var lows = [[F64.infinity(); lanes]; 3], highs = [[-F64.infinity(); lanes]; 3]
  for start in 0..batch_size by lanes {
    var noses = [[0.0; lanes]; 3]
    for k in 0..lanes {
      nose = @nose(start + k, placement)
      (noses[0][k], noses[1][k], noses[2][k]) = (nose.x, nose.y, nose.z)
    }

    for slide in 0..3 {
      for k in 0..lanes {
        lows[slide][k] = lower(noses[slide][k], lows[slide][k])
        highs[slide][k] = higher(noses[slide][k], highs[slide][k])
      }
    }
  }

  // On an A table one slide is negated, so either corner may have its low end.
  near = placement.in_counts(vec3(lowest(lows[0]), lowest(lows[1]), lowest(lows[2])))
  far = placement.in_counts(vec3(highest(highs[0]), highest(highs[1]), highest(highs[2])))
  Reach { x: between(near[0], far[0]), y: between(near[1], far[1]), z: between(near[2], far[2]) }
}

// Each is one instruction, unlike `min` and `max`, which also look for NaNs.
inline fn lower(a: F64, b: F64) -> F64 {
  if a < b { a } else { b }
}

inline fn higher(a: F64, b: F64) -> F64 {
  if a > b { a } else { b }
}

inline fn lowest(row: [F64; lanes]) -> F64 { lower(lower(row[0], row[1]), lower(row[2], row[3])) }

inline fn highest(row: [F64; lanes]) -> F64 {
  higher(higher(row[0], row[1]), higher(row[2], row[3]))
}

inline fn between(a: i32, b: i32) -> Span { Span { low: min(a, b), high: max(a, b) } }
