// Stores columns of counts in a few bits each, and gives them back exactly.
//
// What's stored is each count's bend, which is how much its step differs from the step before. On a
// smooth path that's little more than the noise of rounding.

pub const batch_size = 256

// Leaves room for any bend in 32 bits.
pub type Count = i32 where -500_000_000 <= it <= 500_000_000

// Takes an angle or a tip's coordinate that has been rounded. The clamp is only there because it's
// the conversion that vectorizes, and neither comes near it.
pub inline fn count_of(whole: F64) -> Count { i32(whole.to_int_clamped(-500_000_000, 500_000_000)) }

// A number for each move of a batch.
pub type Column<T> = [T; batch_size]

const lanes = 16

// Holds one bit for each move, though the bits of one bend are together in one lane.
type Row = [u16; lanes]

// What's known of a column without unpacking it. No count is further than `stray` from the straight
// line between the first and the last.
pub type Outline {
  pub readonly first: Count = 0,
  pub readonly last: Count = 0,
  pub readonly stray: i32 = 0,
  second: Count = 0,
  least_bend: i32 = 0,
  most_bend: i32 = 0,
}

// No count is below this, though none may be as low.
pub fn Outline.floor(self) -> Int { Int(min(@first, @last)) - @stray }

pub fn Outline.ceiling(self) -> Int { Int(max(@first, @last)) + @stray }

pub fn Outline.max_bend(self) -> Int { max(-Int(@least_bend), Int(@most_bend)) }

// No step is longer than this. Each is within half a batch of bends of the average step.
pub fn Outline.max_step(self) -> Int {
  (Int(@last) - @first).abs().ceil_div(batch_size - 1) + @max_bend() * (batch_size / 2)
}

// How many bits each bend takes, which is also how many rows the column takes.
fn Outline.width(self) -> Int { (Int(@most_bend) - @least_bend).bit_width() }

pub type Packed<n> { pub readonly outlines: [Outline; n], rows: List<Row> }

pub simd fn Packed.of<n>(columns: [Column<Count>; n]) -> Packed<n> {
  var outlines = [Outline {}; n], size = 0
  for which in 0..n {
    outlines[which] = outline_of(columns[which])
    size += outlines[which].width()
  }

  var rows = List.filled(size, [u16(0); lanes]), start = 0
  for which in 0..n {
    width = outlines[which].width()
    write_bends(columns[which], outlines[which].least_bend, edit rows[start..start + width])
    start += width
  }

  Packed { outlines, rows }
}

inline fn bend(column: Column<Count>, at: Int) -> i32 {
  require 2 <= at < batch_size

  (column[at] - column[at - 1]) - (column[at - 1] - column[at - 2])
}

// Returns the bends from `start` on. The first two counts have none, and get the third's.
inline fn bends_from(column: Column<Count>, start: Int) -> [i32; lanes] {
  require start == 0 or 2 <= start <= batch_size - lanes

  var bends = [i32(0); lanes], later = [i32(0); lanes]
  if start == 0 {
    for k in 0..lanes { later[k] = bend(column, k + 2) }
    for k in 0..lanes { bends[k] = later[max(k - 2, 0)] }
  } else {
    for k in 0..lanes { bends[k] = bend(column, start + k) }
  }

  bends
}

inline fn outline_of(column: Column<Count>) -> Outline {
  var least = bends_from(column, 0), most = copy least
  for start in lanes..batch_size by lanes {
    bends = bends_from(column, start)
    for k in 0..lanes {
      (least[k], most[k]) = (min(least[k], bends[k]), max(most[k], bends[k]))
    }
  }

  var least_bend = i32.max_value(), most_bend = i32.min_value()
  for k in 0..lanes { least_bend = min(least_bend, least[k]) }
  for k in 0..lanes { most_bend = max(most_bend, most[k]) }
  Outline {
    first: column[0],
    last: column[batch_size - 1],
    stray: stray_of(column),
    second: column[1],
    least_bend,
    most_bend,
  }
}

inline fn stray_of(column: Column<Count>) -> i32 {
  rise = F32(column[batch_size - 1] - column[0])
  slope = rise * (1.0 / F32(batch_size - 1))
  var furthest = [F32(0); lanes]
  for start in 0..batch_size by lanes {
    for k in 0..lanes {
      off = (F32(column[start + k] - column[0]) - slope * (F32(start) + F32(k))).abs()
      furthest[k] = if off > furthest[k] { off } else { furthest[k] }
    }
  }

  // Floats that aren't negative are in the same order as their bits.
  var bits: u32 = 0
  for k in 0..lanes { bits = max(bits, furthest[k].bits()) }

  // The millionths cover what an F32 rounds away.
  stray = F64(F32.from_bits(bits))
  i32((stray + 1e-6 * (stray + F64(rise.abs()))).ceil().to_int() else panic("counts are finite"))
}

// From here on the sums are modulo 2^32, which loses nothing, since each count fits in 32 bits.
// A lane has room for 16 bits at a time, so wider bends take a second round for the rest.
inline fn write_bends(column: Column<Count>, least: i32, edit rows: [Row]) {
  require rows.size <= 32

  for low_bit in 0..rows.size by 16 {
    width = min(rows.size - low_bit, 16)
    var waiting = [u32(0); lanes]
    for n in 0..batch_size / lanes {
      bends = bends_from(column, n * lanes)
      (row, shift) = (low_bit + n * width / 16, n * width % 16)
      for k in 0..lanes {
        waiting[k] |= ((u32.wrap(bends[k] -% least) >> low_bit) & 0xffff) <<% shift
      }

      if shift + width >= 16 {
        for k in 0..lanes { rows[row][k] = u16.wrap(waiting[k]) }
        for k in 0..lanes { waiting[k] >>= 16 }
      }
    }
  }
}

// Returns the `n`th row's worth of numbers, which are as wide as there are rows.
inline fn read_bits(rows: [Row], n: Int) -> [u32; lanes] {
  require 1 <= rows.size <= 16, 0 <= n < 16

  (row, shift) = (n * rows.size / 16, n * rows.size % 16)
  next = min(row + 1, rows.size - 1)
  var bits = [u32(0); lanes]
  for k in 0..lanes {
    both = u32(rows[row][k]) | (u32(rows[next][k]) << 16)
    bits[k] = (both >> shift) & ((u32(1) << rows.size) - 1)
  }

  bits
}

// Replaces each lane with the sum of it, the lanes before it and the last lane of `before`.
inline fn running_sums(row: [i32; lanes], before: [i32; lanes]) -> [i32; lanes] {
  var a = [i32(0); lanes], b = [i32(0); lanes]
  for k in 0..lanes {
    a[k] = row[k] +% (if k >= 1 { row[k - 1] } else { 0 })
  }

  for k in 0..lanes {
    b[k] = a[k] +% (if k >= 2 { a[k - 2] } else { 0 })
  }

  for k in 0..lanes {
    a[k] = b[k] +% (if k >= 4 { b[k - 4] } else { 0 })
  }

  for k in 0..lanes {
    b[k] = a[k] +% (if k >= 8 { a[k - 8] } else { 0 })
  }

  for k in 0..lanes { b[k] +%= before[lanes - 1] }
  b
}

pub simd fn Packed.unpack<n>(self, which: Int, edit column: Column<i32>) {
  require 0 <= which < n

  outline = @outlines[which]
  start = @outlines[..which].sum(earlier => earlier.width())
  rows = @rows[start..start + outline.width()]
  (low_rows, high_rows) = (rows.first_items(16), rows[min(rows.size, 16)..].first_items(16))
  var steps = [i32(0); lanes], counts = [i32(0); lanes]
  for row in 0..batch_size / lanes {
    var bends = [outline.least_bend; lanes]
    if not low_rows.is_empty() {
      bits = read_bits(low_rows, row)
      for k in 0..lanes { bends[k] +%= i32.wrap(bits[k]) }
    }

    if not high_rows.is_empty() {
      bits = read_bits(high_rows, row)
      for k in 0..lanes { bends[k] +%= i32.wrap(bits[k] <<% 16) }
    }

    if row == 0 {
      // These two bends lead from a standstill at 0 to the first two counts.
      second = outline.second -% outline.first -% outline.first
      for k in 0..lanes {
        bends[k] = if k == 0 { outline.first } else if k == 1 { second } else { bends[k] }
      }
    }

    steps = running_sums(bends, steps)
    counts = running_sums(steps, counts)
    for k in 0..lanes { column[row * lanes + k] = counts[k] }
  }
}
