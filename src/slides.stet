// Works out X, Y and Z in vector lanes, for a batch of moves at a time.
//
// The slides are worked out from the table's angles as they were rounded, so that rounding an angle
// doesn't move the cutter's tip, however far the part is from the pivots.
import vectors { Vec3, vec3 }
import ./axes { Poses, counts_per_unit }
import ./batch { Batch }
import ./extremes { InBatch }
import ./job { Machine, Spot, TiltAxis }
import ./lean { Way }
import ./packed { Column, batch_size }
import ./parking { Aside }
import ./trig

// What's the same about some moves in every setup, in a B table's coordinates.
pub type Frames<n> {
  pub readonly tips: [[F64; n]; 3] = [[0.0; n]; 3],
  pub readonly tool_length: [F64; n] = [0.0; n],
  pub readonly tilt_sine: [F64; n] = [0.0; n],
  pub readonly tilt_cosine: [F64; n] = [0.0; n],
  pub readonly heading_sine: [F64; n] = [0.0; n],
  pub readonly heading_cosine: [F64; n] = [0.0; n],
}

// The same, for one move. Each angle has its sine and its cosine.
pub data Frame { tip: Vec3<F64>, tool_length: F64, tilt: (F64, F64), heading: (F64, F64) }

pub inline fn Frames.at<n>(self, at: Int) -> Frame {
  require 0 <= at < n

  Frame {
    tip: vec3(@tips[0][at], @tips[1][at], @tips[2][at]),
    tool_length: @tool_length[at],
    tilt: (@tilt_sine[at], @tilt_cosine[at]),
    heading: (@heading_sine[at], @heading_cosine[at]),
  }
}

// `aside` is how far C is parked from the move's heading.
pub spec fn frame_of(batch: Batch, at: InBatch, aside: Aside) -> Frame {
  opaque

  Frame {
    tip: vec3(batch.tip(0, at), batch.tip(1, at), batch.tip(2, at)),
    tool_length: batch.tool_lengths.value(at),
    tilt: trig.sine_and_cosine(batch.tilt(at)),
    heading: trig.sine_and_cosine(batch.turn(at) + aside + batch.first_heading),
  }
}

pub fn Frames.new<n>() -> Frames<n> { Frames {} }

// Takes every `spacing`th move of a batch.
pub inline fn Frames.sample<n>(edit self, all: Frames<batch_size>, spacing: Int) {
  for at in 0..n {
    from = at * spacing
    for axis in 0..3 { @tips[axis][at] = all.tips[axis][from] }
    @tool_length[at] = all.tool_length[from]
    (@tilt_sine[at], @tilt_cosine[at]) = (all.tilt_sine[from], all.tilt_cosine[from])
    (@heading_sine[at], @heading_cosine[at]) = (all.heading_sine[from], all.heading_cosine[from])
  }
}

// Returns a batch's first and last moves, with their tips rounded to counts and without their
// tools.
pub inline fn ends_of(batch: Batch) -> Frames<2> {
  var ends = Frames<2> {}
  for axis, outline in [batch.outline(:x), batch.outline(:y), batch.outline(:z)] {
    per_count = 1.0 / F64(counts_per_unit)
    ends.tips[axis] = [F64(outline.first) * per_count, F64(outline.last) * per_count]
  }

  (tilt, turn) = (batch.outline(:tilt), batch.outline(:turn))
  base = batch.first_heading
  angles: [i32; 4] = [tilt.first, tilt.last, base + turn.first, base + turn.last]
  var sines = [0.0; 4], cosines = [0.0; 4]
  for k in 0..4 { (sines[k], cosines[k]) = trig.sine_and_cosine(angles[k]) }

  (ends.tilt_sine, ends.tilt_cosine) = ([sines[0], sines[1]], [cosines[0], cosines[1]])
  (ends.heading_sine, ends.heading_cosine) = ([sines[2], sines[3]], [cosines[2], cosines[3]])
  ends
}

// A batch takes 18 KB like this, so it stays in the fastest cache while each setup goes over it.
pub type Unpacked {
  pub readonly frames: Frames<batch_size> = Frames {},
  pub readonly tilts: Column<i32> = [0; batch_size],
  pub readonly turns: Column<i32> = [0; batch_size],
}

pub fn Unpacked.new() -> Unpacked { Unpacked {} }

pub simd fn Unpacked.load(edit self, batch: Batch) {
  claim every at in 0..batch_size { identical(@frames.at(at), frame_of(batch, at, 0)) }
  claim every at in 0..batch_size {
    @tilts[at] == batch.tilt(at) and @turns[at] == batch.turn(at)
  }

  batch.unpack_tips(edit @frames.tips)
  batch.unpack(:tilt, edit @tilts)
  batch.unpack(:turn, edit @turns)
  batch.tool_lengths.fill(edit @frames.tool_length)
  trig.sines_and_cosines(@tilts, 0, edit @frames.tilt_sine, edit @frames.tilt_cosine)
  trig.sines_and_cosines(
    @turns,
    batch.first_heading,
    edit @frames.heading_sine,
    edit @frames.heading_cosine,
  )
}

pub spec fn Unpacked.is_loaded_from(self, batch: Batch) -> Bool {
  every at in 0..batch_size {
    identical(@frames.at(at), frame_of(batch, at, 0)) and @turns[at] == batch.turn(at)
  }
}

// Adds `aside` to the heading of the first `count` moves of the batch that was just loaded.
pub fn Unpacked.turn_aside(edit self, batch: Batch, count: Int, aside: Aside) {
  require count <= batch_size
  proved require @is_loaded_from(batch)
  claim every at in 0..batch_size {
    identical(@frames.at(at), frame_of(batch, at, if at < count { aside } else { 0 }))
  }

  for at in 0..count {
    invariant every n in 0..at { identical(@frames.at(n), frame_of(batch, n, aside)) }
    invariant every n in at..batch_size {
      identical(@frames.at(n), frame_of(batch, n, 0)) and @turns[n] == batch.turn(n)
    }

    @turns[at] += aside
    (@frames.heading_sine[at], @frames.heading_cosine[at]) =
      trig.sine_and_cosine(@turns[at] + batch.first_heading)
  }
}

// What's the same about a setup in every move, in a B table's coordinates.
pub type Placement {
  pub readonly way: Way,
  pub readonly tilt_axis: TiltAxis,
  pub readonly sign: F64,
  pub readonly spot: Vec3<F64>,
  pub readonly tilt_pivot: Vec3<F64>,
  pub readonly turn_pivot: Vec3<F64>,
}

pub fn Placement.new(machine: Machine, spot: Spot, way: Way) -> Placement {
  Placement {
    way,
    tilt_axis: machine.tilt_axis,
    sign: F64(way.sign),
    spot: machine.tilt_axis.as_b_table(spot.offset),
    tilt_pivot: machine.tilt_axis.as_b_table(machine.tilt_pivot),
    turn_pivot: machine.tilt_axis.as_b_table(machine.turn_pivot),
  }
}

// Returns where the spindle's nose has to be. An axis's angle is how far the cutter turns as the
// part sees it, so the table itself turns the other way.
pub inline fn Frame.nose(self, placement: Placement) -> Vec3<F64> {
  Placement { sign, spot, tilt_pivot, turn_pivot, .. } = placement

  // Turn the tip about C. Negative tilt's extra half turn negates the result.
  (x, y) = (@tip.x + spot.x, @tip.y + spot.y)
  (heading_sine, heading_cosine) = @heading
  turned_x = x.mul_add(heading_cosine, y * heading_sine)
  turned_y = y.mul_add(heading_cosine, -x * heading_sine)

  // Measure it from the tilt pivot, and tilt it about B.
  across = sign.mul_add(turned_x, turn_pivot.x - tilt_pivot.x)
  above = @tip.z + (spot.z + turn_pivot.z - tilt_pivot.z)
  (sine, cosine) = (sign * @tilt.0, @tilt.1)
  vec3(
    across.mul_add(cosine, above.mul_add(-sine, tilt_pivot.x)),
    sign.mul_add(turned_y, turn_pivot.y),
    across.mul_add(sine, above.mul_add(cosine, tilt_pivot.z + @tool_length)),
  )
}

inline fn Placement.in_counts(self, nose: Vec3<F64>) -> [i32; 3] {
  counts = @tilt_axis.from_b_table(nose).scale(F64(counts_per_unit))
  [trig.nearest_count(counts.x), trig.nearest_count(counts.y), trig.nearest_count(counts.z)]
}

// X, Y and Z, in counts.
pub spec fn Frame.slides(self, placement: Placement) -> [i32; 3] {
  opaque

  placement.in_counts(@nose(placement))
}

// Sets the three slides for each of the batch's moves.
pub simd fn Unpacked.place(self, placement: Placement, edit poses: Poses) {
  claim every at in 0..batch_size { poses.slides(at) == @frames.at(at).slides(placement) }

  for at in 0..batch_size {
    counts = placement.in_counts(@frames.at(at).nose(placement))
    (poses.x[at], poses.y[at], poses.z[at]) = (counts[0], counts[1], counts[2])
  }
}
