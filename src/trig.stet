// Trigonometry for vector loops. Nothing here calls a library or skips work, so a loop that inlines
// it can run a point in each lane. Angles are in counts.
import math { pi }
import ./axes { full_turn, half_turn }
import ./packed { Column, batch_size }

const counts_per_radian = F64(half_turn) / pi
const quarter_turn = F64(half_turn) / 2.0
const tan_eighth_pi = 0.41421356237309503

// Taylor series in the square of the argument. Each is cut off where its next term is below 2e-11
// for the arc tangent, up to tan(pi/8), and below 2e-15 for the others, up to pi/4.
const arc_tangent_terms = reciprocals([1, -3, 5, -7, 9, -11, 13, -15, 17, -19, 21, -23])
const sine_terms = reciprocals([1, -6, 120, -5040, 362880, -39916800, 6227020800, -1307674368000])
const cosine_terms = reciprocals([1, -2, 24, -720, 40320, -3628800, 479001600, -87178291200])

fn reciprocals<n>(divisors: [Int; n]) -> [F64; n] {
  var terms = [0.0; n]
  for k, divisor in divisors { terms[k] = 1.0 / F64(divisor) }
  terms
}

inline fn series<n>(terms: [F64; n], square: F64) -> F64 {
  var sum = terms[n - 1]
  for k in reverse 0..n - 1 { sum = sum.mul_add(square, terms[k]) }
  sum
}

// Returns the angle from the x axis to the point, up to half a turn either way, or 0 for the
// origin.
pub inline fn angle_of(x: F64, y: F64) -> F64 {
  is_steep = y.abs() > x.abs()
  short = if is_steep { x.abs() } else { y.abs() }
  long = if is_steep { y.abs() } else { x.abs() }

  // Past 22.5 degrees, measure from the diagonal, so that the series converges quickly.
  is_near_diagonal = short > tan_eighth_pi * long
  rise = if is_near_diagonal { short - long } else { short }
  run = if is_near_diagonal { short + long } else { long }
  slope = rise / (if run == 0.0 { 1.0 } else { run })
  base = if is_near_diagonal { quarter_turn / 2.0 } else { 0.0 }
  in_octant = (slope * series(arc_tangent_terms, slope * slope)).mul_add(counts_per_radian, base)

  in_quadrant = if is_steep { quarter_turn - in_octant } else { in_octant }
  in_half = if x < 0.0 { F64(half_turn) - in_quadrant } else { in_quadrant }
  if y < 0.0 { -in_half } else { in_half }
}

// Takes an angle of up to half a turn either way. Right angles give exact answers.
pub inline fn sine_and_cosine(angle: F64) -> (F64, F64) {
  (quarters, rest) = in_quarters(angle)
  (sine, cosine) = near_zero(rest)
  is_odd = quarters.abs() == 1.0
  sign = if quarters == 0.0 { 1.0 } else { -1.0 }
  (
    if is_odd { quarters * cosine } else { sign * sine },
    if is_odd { -quarters * sine } else { sign * cosine },
  )
}

// Returns the nearest number of quarter turns, from -2 to 2, and the counts that are left over.
inline fn in_quarters(angle: F64) -> (F64, F64) {
  quarters = angle.mul_add(1.0 / quarter_turn, 0.5).floor()
  (quarters, quarters.mul_add(-quarter_turn, angle))
}

inline fn near_zero(angle: F64) -> (F64, F64) {
  radians = angle * (1.0 / counts_per_radian)
  (radians * series(sine_terms, radians * radians), series(cosine_terms, radians * radians))
}

pub inline fn without_turns(angle: F64) -> F64 {
  angle.mul_add(1.0 / F64(full_turn), 0.5).floor().mul_add(-F64(full_turn), angle)
}

// Gives exactly what `sine_and_cosine` would for each angle plus `base`, less its whole turns. That
// takes half the work if they're all nearest to the same quarter turn, as they usually are.
pub simd fn sines_and_cosines(
  angles: [i32],
  base: i32,
  edit sines: Column<F64>,
  edit cosines: Column<F64>,
) {
  require angles.size == batch_size

  var low = i32.max_value(), high = i32.min_value()
  for angle in angles { (low, high) = (min(low, angle), max(high, angle)) }
  (quarters, low_rest) = in_quarters(without_turns(F64(low) + F64(base)))
  (_, high_rest) = in_quarters(without_turns(F64(high) + F64(base)))
  shift = low_rest - F64(low)
  if shift != high_rest - F64(high) {
    fill(
      angles,
      edit sines,
      edit cosines,
      angle => sine_and_cosine(without_turns(angle + F64(base))),
    )
  } else if quarters.abs() == 1.0 {
    fill(angles, edit sines, edit cosines, angle => {
      (sine, cosine) = near_zero(angle + shift)
      (quarters * cosine, -quarters * sine)
    })
  } else {
    sign = if quarters == 0.0 { 1.0 } else { -1.0 }
    fill(angles, edit sines, edit cosines, angle => {
      (sine, cosine) = near_zero(angle + shift)
      (sign * sine, sign * cosine)
    })
  }
}

inline fn fill(
  angles: [i32],
  edit sines: Column<F64>,
  edit cosines: Column<F64>,
  of: fn(F64) -> (F64, F64),
) {
  require angles.size == batch_size

  for start in 0..batch_size by 16 {
    for k in 0..16 {
      (sines[start + k], cosines[start + k]) = of(F64(angles[start + k]))
    }
  }
}

// Rounds to the nearest count. The clamp is only there because it's the conversion that vectorizes:
// no angle comes near it, and `words.max_length` keeps every slide under half of it.
pub inline fn nearest_count(counts: F64) -> i32 {
  i32((counts + 0.5).floor().to_int_clamped(-2_000_000_000, 2_000_000_000))
}
