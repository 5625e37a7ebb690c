// The lowest and highest of some floats, in vector lanes. None of them may be a NaN.
import ./packed { batch_size }

// How many F64s fill a 512-bit vector.
pub const f64_lanes = 8

pub type InBatch = Int where 0 <= it < batch_size

// Each is one instruction, unlike `min` and `max`, which also look for NaNs.
pub inline fn lower(a: F64, b: F64) -> F64 {
  if a < b { a } else { b }
}

pub inline fn higher(a: F64, b: F64) -> F64 {
  if a > b { a } else { b }
}

// Covers the moves of a batch in `start..end`, and may go on to the next multiple of `f64_lanes`.
pub inline fn between(start: Int, end: Int, value_at: fn(InBatch) -> F64) -> (F64, F64) {
  require 0 <= start < end <= batch_size
  claim every at in start..end { value_at(at).is_nan() or value_at(at) <= result.1 }

  var lows = [F64.infinity(); f64_lanes], highs = [-F64.infinity(); f64_lanes]
  for row in start / f64_lanes..end.ceil_div(f64_lanes) {
    invariant every k in 0..f64_lanes { not highs[k].is_nan() }
    invariant every at in start..row * f64_lanes { not (value_at(at) > highs[at % f64_lanes]) }

    var values = [0.0; f64_lanes]
    for k in 0..f64_lanes { values[k] = value_at(row * f64_lanes + k) }
    for k in 0..f64_lanes { lows[k] = lower(values[k], lows[k]) }
    for k in 0..f64_lanes { highs[k] = higher(values[k], highs[k]) }
  }

  for k in 0..f64_lanes / 2 {
    (lows[k], highs[k]) = (lower(lows[k], lows[k + 4]), higher(highs[k], highs[k + 4]))
  }

  (
    lower(lower(lows[0], lows[1]), lower(lows[2], lows[3])),
    higher(higher(highs[0], highs[1]), higher(highs[2], highs[3])),
  )
}

// Covers the same moves as `between`.
pub inline fn any_above(start: Int, end: Int, limit: F64, value_at: fn(InBatch) -> F64) -> Bool {
  require 0 <= start < end <= batch_size

  var highs = [limit; f64_lanes]
  for row in start / f64_lanes..end.ceil_div(f64_lanes) {
    for k in 0..f64_lanes { highs[k] = higher(value_at(row * f64_lanes + k), highs[k]) }
  }

  var above: u8 = 0
  for k in 0..f64_lanes {
    above |= if highs[k] > limit { u8(1) << k } else { 0 }
  }

  above != 0
}

pub inline fn highest(value_at: fn(InBatch) -> F64) -> F64 { between(0, batch_size, value_at).1 }

test "an extreme is found in any lane" {
  odd = each(0..batch_size)
  expect between(odd, odd + 1, at => if at == odd { -5.0 } else { 1.0 }) == (-5.0, 1.0)
  expect any_above(odd, odd + 1, 1.0, at => if at == odd { 2.0 } else { 1.0 })
  expect not any_above(0, batch_size, 1.0, _ => 1.0)
  expect highest(at => if at == odd { -1.0 } else { -2.0 }) == -1.0
}
