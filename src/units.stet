// Converts an APT path's lengths to the job's unit.
import ./decimals

pub table Unit | apt_word: Str {
  mm           | "MM"
  inch         | "INCHES"
}

pub type Conversion = unchanged | to_mm | to_inches

pub table conversion(from: Unit, to: Unit) -> Conversion {
  :inch | :mm   => :to_mm
  :mm   | :inch => :to_inches
  _     | _     => :unchanged
}

const mm_per_inch = 25.4

pub fn Conversion.apply(self, length: F64) -> F64 {
  match self {
    :unchanged => length
    :to_mm => decimals.tidied(length * mm_per_inch)
    :to_inches => decimals.tidied(length / mm_per_inch)
  }
}

test "a length converts to just what writing it in the other unit would give" (seed: i32) {
  for count in Int(seed) / 3..Int(seed) / 3 + 100 {
    (inches, mm) = (F64(count) / 1e5, F64(count * 254) / 1e6)
    expect Conversion.to_inches.apply(mm) == inches
    if mm.abs() <= 10_000.0 { expect Conversion.to_mm.apply(inches) == mm }
  }
}
