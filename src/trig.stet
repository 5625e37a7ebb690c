// Trigonometry for vector loops. Nothing here calls a library or skips work, so a loop that inlines
// it can run a point in each lane. Angles are in counts.
import math { pi }
import ./axes { faces_alike, half_turn }
import ./packed { Column, Count, batch_size }

const counts_per_radian = F64(half_turn) / pi
const right_angle = i32(half_turn / 2)
const quarter_turn = F64(right_angle)
const tan_eighth_pi = 0.41421356237309503

// Taylor series in the square of the argument. Each is cut off where its next term is below 2e-11
// for the arc tangent, up to tan(pi/8), and below 2e-15 for the others, up to pi/4.
const arc_tangent_terms = reciprocals([1, -3, 5, -7, 9, -11, 13, -15, 17, -19, 21, -23])
const sine_terms = reciprocals([1, -6, 120, -5040, 362880, -39916800, 6227020800, -1307674368000])
const cosine_terms = reciprocals([1, -2, 24, -720, 40320, -3628800, 479001600, -87178291200])

fn reciprocals<n>(divisors: [Int; n]) -> [F64; n] {
  var terms = [0.0; n]
  for k, divisor in divisors { terms[k] = 1.0 / F64(divisor) }
  terms
}

inline fn series<n>(terms: [F64; n], square: F64) -> F64 {
  var sum = terms[n - 1]
  for k in reverse 0..n - 1 { sum = sum.mul_add(square, terms[k]) }
  sum
}

// Returns the angle from the x axis to the point, up to half a turn either way, or 0 for the
// origin.
pub inline fn angle_of(x: F64, y: F64) -> F64 {
  is_steep = y.abs() > x.abs()
  short = if is_steep { x.abs() } else { y.abs() }
  long = if is_steep { y.abs() } else { x.abs() }

  // Past 22.5 degrees, measure from the diagonal, so that the series converges quickly.
  is_near_diagonal = short > tan_eighth_pi * long
  rise = if is_near_diagonal { short - long } else { short }
  run = if is_near_diagonal { short + long } else { long }
  slope = rise / (if run == 0.0 { 1.0 } else { run })
  base = if is_near_diagonal { quarter_turn / 2.0 } else { 0.0 }
  in_octant = (slope * series(arc_tangent_terms, slope * slope)).mul_add(counts_per_radian, base)

  in_quadrant = if is_steep { quarter_turn - in_octant } else { in_octant }
  in_half = if x < 0.0 { F64(half_turn) - in_quadrant } else { in_quadrant }
  if y < 0.0 { -in_half } else { in_half }
}

// Takes an angle of up to a billion counts either way. Right angles give exact answers.
pub inline fn sine_and_cosine(angle: i32) -> (F64, F64) {
  quarters = nearest_quarter(angle)
  turned_by(quarters, near_zero(angle -% quarters *% right_angle))
}

// Whole turns make no difference, so a test that goes once round has tried every angle.
pub proof fn turns_are_ignored(a: i32, b: i32) {
  require a.abs() <= 1_000_000_000, b.abs() <= 1_000_000_000, faces_alike(a, b)
  claim identical(sine_and_cosine(a), sine_and_cosine(b))

  prove nearest_quarter(a) & 3 == nearest_quarter(b) & 3
}

inline fn nearest_quarter(angle: i32) -> i32 {
  claim if angle.abs() <= 1_000_000_000 {
    -right_angle / 2 <= angle - result * right_angle < right_angle / 2
  }

  (angle +% right_angle / 2).floor_div(right_angle)
}

inline fn near_zero(angle: i32) -> (F64, F64) {
  // Turning by these stretches nothing, so turning back undoes it.
  claim if angle.abs() <= right_angle / 2 {
    (result.0 * result.0 + result.1 * result.1 - 1.0).abs() <= 1e-12
  }

  radians = F64(angle) * (1.0 / counts_per_radian)
  (radians * series(sine_terms, radians * radians), series(cosine_terms, radians * radians))
}

// Returns the sine and the cosine of an angle that's some quarter turns further on.
inline fn turned_by(quarters: i32, before: (F64, F64)) -> (F64, F64) {
  (sine, cosine) = before
  sign = if quarters & 2 == 0 { 1.0 } else { -1.0 }
  if quarters & 1 == 1 { (sign * cosine, -sign * sine) } else { (sign * sine, sign * cosine) }
}

// Takes each angle plus `base`. That's half the work if they're all nearest to the same quarter
// turn, as they usually are.
pub simd fn sines_and_cosines(
  angles: [i32],
  base: Count,
  edit sines: Column<F64>,
  edit cosines: Column<F64>,
) {
  require angles.size == batch_size
  proved require every angle in angles { angle.abs() <= 500_000_000 }
  claim every at in 0..batch_size {
    identical((sines[at], cosines[at]), sine_and_cosine(angles[at] + base))
  }

  var low = i32.max_value(), high = i32.min_value()
  for at, angle in angles {
    invariant every n in 0..at { low <= angles[n] <= high }
    invariant at == 0 or (low.abs() <= 500_000_000 and high.abs() <= 500_000_000)
    invariant at > 0 or (low, high) == (i32.max_value(), i32.min_value())

    (low, high) = (min(low, angle), max(high, angle))
  }

  quarters = nearest_quarter(low + base)
  shift = base - quarters * right_angle
  if quarters != nearest_quarter(high + base) {
    fill(angles, edit sines, edit cosines, angle => sine_and_cosine(angle +% base))
    return
  }

  // Each angle is between those two, so it has the same nearest quarter.
  prove every angle in angles { nearest_quarter(angle + base) == quarters }
  fill(angles, edit sines, edit cosines, angle => turned_by(quarters, near_zero(angle +% shift)))
}

inline fn fill(
  angles: [i32],
  edit sines: Column<F64>,
  edit cosines: Column<F64>,
  of: fn(i32) -> (F64, F64),
) {
  require angles.size == batch_size
  claim every at in 0..batch_size { identical((sines[at], cosines[at]), of(angles[at])) }

  for start in 0..batch_size by 16 {
    for k in 0..16 {
      (sines[start + k], cosines[start + k]) = of(angles[start + k])
    }
  }
}

// Rounds to the nearest count. The clamp is only there because it's the conversion that vectorizes:
// no angle comes near it, and `words.max_length` keeps every slide under half of it.
pub inline fn nearest_count(counts: F64) -> i32 {
  i32((counts + 0.5).floor().to_int_clamped(-2_000_000_000, 2_000_000_000))
}
