// Turns each cutter direction into the table angles that point it up at the spindle.
//
// `is_along_c` decides which directions count as along the C axis. `Angles.measure` gives just
// those a tilt of exactly 0 or half a turn, so code that only has a tilt can ask `is_tilt_along_c`.
import vectors { Vec3, vec3 }
import ./axes { Span, full_turn, half_turn }
import ./extremes { InBatch, higher, f64_lanes, lower }
import ./packed { Column, Count, batch_size, count_of }
import ./trig

// The two ways of tilting. Negating the tilt and adding half a turn to C gives the same direction.
pub table Way | sign: i32 | turn_offset: i32 {
  positive    | 1         | 0
  negative    | -1        | half_turn
}

// I, J and K for each move of a batch, in a B table's coordinates. Each direction has been through
// `in_range`.
pub type Directions = [Column<F64>; 3]

// Scales a huge or a tiny direction so that its squares are in range. It stops far enough from 1
// that the direction's `unit` doesn't change, even in its last bit.
pub fn in_range(direction: Vec3<F64>) -> Vec3<F64> {
  largest = direction.max_abs_component()
  if largest > 1e120 { return in_range(direction.scale(F64.ldexp(1.0, -200))) }
  if largest < 1e-100 { direction.scale(F64.ldexp(1.0, 700)) } else { direction }
}

pub inline fn unit(given: Vec3<F64>) -> Vec3<F64> {
  largest = given.max_abs_component()
  scaled = vec3(given.x / largest, given.y / largest, given.z / largest)
  scaled.scale(1.0 / scaled.length())
}

// The square of the tangent of 0.00009 degrees. It's a few bits over, so that a direction that's
// just on that angle is within it.
const axis_slope_squared = 0.00009.to_radians().tan().powi(2) * (1.0 + 1e-14)

// Says whether a direction is within 0.00009 degrees of straight up or down. It has been through
// `in_range`.
inline fn is_along_c(direction: Vec3<F64>) -> Bool {
  Vec3 { x, y, z } = direction
  x * x + y * y <= axis_slope_squared * (z * z)
}

// Says the same of a move that has been measured. Such a move is called free, since any heading
// would do for it, and the measured one is only noise.
pub fn is_tilt_along_c(tilt: i32) -> Bool { (tilt == 0) | (tilt == half_turn) }

pub fn is_upright(direction: Vec3<F64>) -> Bool { direction.z > 0.0 and is_along_c(direction) }

// The table's angles for each move, in counts, for positive tilt. A tilt is from 0 to half a turn.
// A heading is C with its whole turns left out, so it's up to half a turn either way.
pub type Angles {
  pub tilts: Column<Count> = [0; batch_size],
  pub headings: Column<Count> = [0; batch_size],
}

// A direction's tilt and heading, each to the nearest count.
spec fn counts_of(direction: Vec3<F64>) -> (Count, Count) {
  opaque

  (tilt, heading) = angles_of(direction)
  (count_of((tilt + 0.5).floor()), count_of((heading + 0.5).floor()))
}

pub spec fn Angles.at(self, at: InBatch) -> (Count, Count) { (@tilts[at], @headings[at]) }

// The angles that a move gets for its direction, which is made a unit vector first if `as_unit`.
pub spec fn measured(direction: Vec3<F64>, as_unit: Bool) -> (Count, Count) {
  (tilt, heading) = counts_of(if as_unit { unit(direction) } else { direction })
  (straightened(tilt, direction), heading)
}

// The angles are those of the unit directions. Making those is slow, and moves an angle by only
// about 1e-9 counts, so it's left out unless that could change a count.
pub simd fn Angles.measure(edit self, directions: Directions) {
  claim (every at in 0..batch_size { @at(at) == measured(direction_at(directions, at), false) })
    or every at in 0..batch_size { @at(at) == measured(direction_at(directions, at), true) }

  if @round(at => direction_at(directions, at)) {
    _ = @round(at => unit(direction_at(directions, at)))
  }

  @straighten(directions)
}

pub inline fn direction_at(directions: Directions, at: InBatch) -> Vec3<F64> {
  vec3(directions[0][at], directions[1][at], directions[2][at])
}

// Returns whether any angle is in doubt. A heading of exactly -180 degrees is, since the unit
// direction may lose the tiny number that gave it its sign.
inline fn Angles.round(edit self, direction_of: fn(InBatch) -> Vec3<F64>) -> Bool {
  claim every at in 0..batch_size { @at(at) == counts_of(direction_of(at)) }

  var furthest = [0.0; f64_lanes], lowest = [0.0; f64_lanes]
  for start in 0..batch_size by f64_lanes {
    invariant every at in 0..start { @at(at) == counts_of(direction_of(at)) }

    for k in 0..f64_lanes {
      (tilt, heading) = angles_of(direction_of(start + k))
      (whole_tilt, whole_heading) = ((tilt + 0.5).floor(), (heading + 0.5).floor())
      (@tilts[start + k], @headings[start + k]) = (count_of(whole_tilt), count_of(whole_heading))
      rounding = higher((tilt - whole_tilt).abs(), (heading - whole_heading).abs())
      furthest[k] = higher(rounding, furthest[k])
      lowest[k] = lower(heading, lowest[k])
    }
  }

  furthest.any(distance => distance > 0.499_999) or lowest.has(-F64(half_turn))
}

inline fn angles_of(direction: Vec3<F64>) -> (F64, F64) {
  Vec3 { x, y, z } = direction
  (trig.angle_of(z, (x * x + y * y).sqrt()), trig.angle_of(x, y))
}

// Returns a direction's tilt, without the one count that rounding can give a move along C.
inline fn straightened(tilt: Count, direction: Vec3<F64>) -> Count {
  on_axis: Count = if tilt == 1 { 0 } else { half_turn }
  if is_next_to_axis(tilt) & is_along_c(direction) { on_axis } else { tilt }
}

fn is_next_to_axis(tilt: i32) -> Bool { (tilt == 1) | (tilt == half_turn - 1) }

// Few batches have such a tilt, so this is quicker than asking while they're measured.
inline fn Angles.straighten(edit self, directions: Directions) {
  claim @headings == old @headings
  claim every at in 0..batch_size {
    @tilts[at] == straightened((old @tilts)[at], direction_at(directions, at))
  }

  var near: u32 = 0
  for at in 0..batch_size {
    near |= if is_next_to_axis(@tilts[at]) { 1 } else { 0 }
  }

  if near == 0 { return }
  for at in 0..batch_size {
    @tilts[at] = straightened(@tilts[at], direction_at(directions, at))
  }
}

// Keeps the table from turning for moves that don't need it to. Returns how many of those come
// first. They get the heading of the move after them, until the batch before is known.
pub inline fn Angles.hold_free_headings(edit self) -> Int {
  claim @tilts == old @tilts and 0 <= result <= batch_size
  claim every at in 0..result {
    is_tilt_along_c(@tilts[at]) and @headings[at] == @headings[0]
  }

  claim result == batch_size or not is_tilt_along_c(@tilts[result])
  claim every at in 0..batch_size {
    is_tilt_along_c(@tilts[at]) or @headings[at] == (old @headings)[at]
  }

  claim every at in 1..batch_size {
    if is_tilt_along_c(@tilts[at]) { @headings[at] == @headings[at - 1] }
  }

  var free: u32 = 0
  for at in 0..batch_size {
    invariant if free == 0 {
      every n in 0..at { not is_tilt_along_c(@tilts[n]) }
    }

    free |= if is_tilt_along_c(@tilts[at]) { 1 } else { 0 }
  }

  if free == 0 { return 0 }

  leading = @tilts.find_where(tilt => not is_tilt_along_c(tilt)) else batch_size
  var held = @headings[min(leading, batch_size - 1)]
  spec first = held
  for at, tilt in @tilts {
    invariant held == if at == 0 { first } else { @headings[at - 1] }

    if is_tilt_along_c(tilt) { @headings[at] = held } else { held = @headings[at] }
  }

  leading
}

// The heading of a path that never tilts.
pub fn resting_heading(travel: Span?) -> i32 {
  turn = Int(if travel is some(span) { i32(0).clamp(span.low, span.high) } else { 0 })
  i32((turn + half_turn).floor_mod(full_turn) - half_turn)
}
