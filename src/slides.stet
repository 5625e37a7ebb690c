// Works out X, Y and Z in vector lanes, for a batch of moves at a time.
//
// The slides are worked out from the table's angles as they were rounded, so that rounding an angle
// doesn't move the cutter's tip, however far the part is from the pivots.
import vectors { Vec3, vec3 }
import ./axes { Poses, Reach, Span, counts_per_unit, full_turn }
import ./batch { Batch, Tips }
import ./job { Machine, Spot, TiltAxis }
import ./lean { Way }
import ./packed { Column, batch_size }
import ./trig

// What's the same about a batch's moves in every setup, in a B table's coordinates. It takes 18 KB,
// so it stays in the fastest cache while each setup goes over it.
pub type Unpacked {
  pub readonly tips: Tips = [[0.0; batch_size]; 3],
  pub readonly tool_length: Column<F64> = [0.0; batch_size],
  pub readonly tilt_sine: Column<F64> = [0.0; batch_size],
  pub readonly tilt_cosine: Column<F64> = [0.0; batch_size],
  pub readonly heading_sine: Column<F64> = [0.0; batch_size],
  pub readonly heading_cosine: Column<F64> = [0.0; batch_size],
  pub readonly tilts: Column<i32> = [0; batch_size],
  pub readonly turns: Column<i32> = [0; batch_size],
}

pub fn Unpacked.new() -> Unpacked { Unpacked {} }

pub simd fn Unpacked.load(edit self, batch: Batch) {
  batch.unpack_tips(edit @tips)
  batch.unpack(:tilt, edit @tilts)
  batch.unpack(:turn, edit @turns)
  batch.tool_lengths.fill(0, edit @tool_length)
  for at in 0..batch_size {
    (@tilt_sine[at], @tilt_cosine[at]) = trig.sine_and_cosine(F64(@tilts[at]))
  }

  for at in 0..batch_size {
    turn = F64(batch.first_heading) + F64(@turns[at])
    heading = turn.mul_add(1.0 / F64(full_turn), 0.5).floor().mul_add(-F64(full_turn), turn)
    (@heading_sine[at], @heading_cosine[at]) = trig.sine_and_cosine(heading)
  }
}

// What's the same about a setup in every move, in a B table's coordinates.
pub type Placement {
  pub readonly way: Way,
  pub readonly tilt_axis: TiltAxis,
  pub readonly sign: F64,
  pub readonly spot: Vec3<F64>,
  pub readonly tilt_pivot: Vec3<F64>,
  pub readonly turn_pivot: Vec3<F64>,
}

pub fn Placement.new(machine: Machine, spot: Spot, way: Way) -> Placement {
  Placement {
    way,
    tilt_axis: machine.tilt_axis,
    sign: F64(way.sign),
    spot: machine.tilt_axis.as_b_table(spot.offset),
    tilt_pivot: machine.tilt_axis.as_b_table(machine.tilt_pivot),
    turn_pivot: machine.tilt_axis.as_b_table(machine.turn_pivot),
  }
}

// Returns where the spindle's nose has to be. An axis's angle is how far the cutter turns as the
// part sees it, so the table itself turns the other way.
inline fn Unpacked.nose(self, at: Int, placement: Placement) -> Vec3<F64> {
  require 0 <= at < batch_size

  Placement { sign, spot, tilt_pivot, turn_pivot, .. } = placement

  // Turn the tip about C. Negative tilt's extra half turn negates the result.
  (x, y) = (@tips[0][at] + spot.x, @tips[1][at] + spot.y)
  turned_x = x.mul_add(@heading_cosine[at], y * @heading_sine[at])
  turned_y = y.mul_add(@heading_cosine[at], -x * @heading_sine[at])

  // Measure it from the tilt pivot, and tilt it about B.
  across = sign.mul_add(turned_x, turn_pivot.x - tilt_pivot.x)
  above = @tips[2][at] + (spot.z + turn_pivot.z - tilt_pivot.z)
  (sine, cosine) = (sign * @tilt_sine[at], @tilt_cosine[at])
  vec3(
    across.mul_add(cosine, above.mul_add(-sine, tilt_pivot.x)),
    sign.mul_add(turned_y, turn_pivot.y),
    across.mul_add(sine, above.mul_add(cosine, tilt_pivot.z + @tool_length[at])),
  )
}

inline fn Placement.in_counts(self, nose: Vec3<F64>) -> [i32; 3] {
  counts = @tilt_axis.from_b_table(nose).scale(F64(counts_per_unit))
  [trig.nearest_count(counts.x), trig.nearest_count(counts.y), trig.nearest_count(counts.z)]
}

// Sets the three slides for each of the batch's moves.
pub simd fn Unpacked.place(self, placement: Placement, edit poses: Poses) {
  for at in 0..batch_size {
    counts = placement.in_counts(@nose(at, placement))
    (poses.x[at], poses.y[at], poses.z[at]) = (counts[0], counts[1], counts[2])
  }
}

const lanes = 4

// Returns the extremes of what `place` would give. Rounding keeps numbers in order, so only the
// extremes have to be rounded, and nothing is stored.
pub simd fn Unpacked.reach(self, placement: Placement) -> Reach {
  var lows = [[F64.infinity(); lanes]; 3], highs = [[-F64.infinity(); lanes]; 3]
  for start in 0..batch_size by lanes {
    var noses = [[0.0; lanes]; 3]
    for k in 0..lanes {
      nose = @nose(start + k, placement)
      (noses[0][k], noses[1][k], noses[2][k]) = (nose.x, nose.y, nose.z)
    }

    for slide in 0..3 {
      for k in 0..lanes {
        lows[slide][k] = lower(noses[slide][k], lows[slide][k])
        highs[slide][k] = higher(noses[slide][k], highs[slide][k])
      }
    }
  }

  // On an A table one slide is negated, so either corner may have its low end.
  near = placement.in_counts(vec3(lowest(lows[0]), lowest(lows[1]), lowest(lows[2])))
  far = placement.in_counts(vec3(highest(highs[0]), highest(highs[1]), highest(highs[2])))
  Reach { x: between(near[0], far[0]), y: between(near[1], far[1]), z: between(near[2], far[2]) }
}

// Each is one instruction, unlike `min` and `max`, which also look for NaNs.
inline fn lower(a: F64, b: F64) -> F64 {
  if a < b { a } else { b }
}

inline fn higher(a: F64, b: F64) -> F64 {
  if a > b { a } else { b }
}

inline fn lowest(row: [F64; lanes]) -> F64 { lower(lower(row[0], row[1]), lower(row[2], row[3])) }

inline fn highest(row: [F64; lanes]) -> F64 {
  higher(higher(row[0], row[1]), higher(row[2], row[3]))
}

inline fn between(a: i32, b: i32) -> Span { Span { low: min(a, b), high: max(a, b) } }
