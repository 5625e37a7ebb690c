// Turns a number's digits into the float that reading its text would give.

// Returns `digits / power`, for up to 100 million and a power of ten up to that, of either sign.
// The first product may be off in its last bit, and adding back what it leaves over gives exactly
// the quotient, in a fraction of a division's time.
pub inline fn shifted(digits: F64, power: F64, reciprocal: F64) -> F64 {
  estimate = digits * reciprocal
  (-estimate).mul_add(power, digits).mul_add(reciprocal, estimate)
}

// Takes a length that has been worked out from others, and removes what floats added to it on the
// way. So 6 times 25.4 is the float that reading 152.4 gives, and not the one below it.
pub fn tidied(length: F64) -> F64 {
  decimal = (length * 1e9).round_half_even() / 1e9
  if (decimal - length).abs() <= 1e-11 { decimal } else { length }
}

test "a shifted number is exactly the quotient" (seed: u32) {
  for places in 0..=8 {
    power = F64(Int(10).pow(places))
    for n in 0..100 {
      digits = F64((Int(seed) + n * 1_000_003) % 100_000_001)
      expect shifted(digits, power, 1.0 / power) == digits / power
      expect shifted(digits, -power, -1.0 / power) == -digits / power
    }
  }
}
