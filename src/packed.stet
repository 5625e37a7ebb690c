// Stores columns of counts in a few bits each, and gives them back exactly.
//
// What's stored is each count's bend, which is how much its step differs from the step before. On a
// smooth path that's little more than the noise of rounding.
part proofs/outline, proofs/packing

pub const batch_size = 256

// Leaves room for any bend in 32 bits.
pub type Count = i32 where -500_000_000 <= it <= 500_000_000

// Takes an angle or a tip's coordinate that has been rounded. The clamp is only there because it's
// the conversion that vectorizes, and neither comes near it.
pub inline fn count_of(whole: F64) -> Count { i32(whole.to_int_clamped(-500_000_000, 500_000_000)) }

// A number for each move of a batch.
pub type Column<T> = [T; batch_size]

// How many counts fill a 512-bit vector.
const lanes = 16

// Holds one bit for each move. Each lane has the bends of 16 moves in a row, one after another, so
// that adding them up again is nearly all done a row at a time.
type BitRow = [u16; lanes]

// What's known of a column without unpacking it. No count is further than `stray` from the straight
// line between the first and the last.
pub type Outline {
  pub readonly first: Count = 0,
  pub readonly last: Count = 0,
  pub readonly stray: i32 = 0,
  second: Count = 0,
  least_bend: i32 = 0,
  most_bend: i32 = 0,
} where least_bend <= most_bend

// No count is below this, though none may be as low.
pub fn Outline.floor(self) -> Int { Int(min(@first, @last)) - @stray }

pub fn Outline.ceiling(self) -> Int { Int(max(@first, @last)) + @stray }

pub fn Outline.max_bend(self) -> Int { max(-Int(@least_bend), Int(@most_bend)) }

// No step is longer than this. Each is within half a batch of bends of the average step.
pub fn Outline.max_step(self) -> Int {
  (Int(@last) - @first).abs().ceil_div(batch_size - 1) + @max_bend() * (batch_size / 2)
}

spec fn bend_at(column: Column<Count>, at: Int) -> Int {
  if 2 <= at < batch_size { column[at] - 2 * column[at - 1] + column[at - 2] } else { 0 }
}

// Says that a column keeps within all that the outline tells of it.
pub spec fn Outline.is_of(self, column: Column<Count>) -> Bool {
  @first == column[0]
    and @last == column[batch_size - 1]
    and (every at in 0..batch_size { @floor() <= column[at] <= @ceiling() })
    and (every at in 1..batch_size { (column[at] - column[at - 1]).abs() <= @max_step() })
}

spec fn Outline.has_bends_of(self, column: Column<Count>) -> Bool {
  @second == column[1]
    and every at in 2..batch_size { @least_bend <= bend_at(column, at) <= @most_bend }
}

// How many bits each bend takes, which is also how many rows the column takes.
fn Outline.width(self) -> Int { (Int(@most_bend) - @least_bend).bit_width() }

// Only proofs have `columns`, which are the counts that were packed.
pub type Packed<n> {
  pub readonly outlines: [Outline; n],
  rows: List<BitRow>,
  pub readonly columns: ProofOnly<[Column<Count>; n]>,
}
  claim every which in 0..n { @outlines[which].is_of(@columns[which]) }
  claim every which in 0..n { is_packed(@rows, @outlines, which, @columns[which]) }

pub simd fn Packed.of<n>(columns: [Column<Count>; n]) -> Packed<n> {
  claim result.columns == columns

  var outlines = [Outline {}; n], size = 0
  for which in 0..n {
    outlines[which] = outline_of(columns[which])
    size += outlines[which].width()
  }

  var rows = List.filled(size, [u16(0); lanes]), start = 0
  for which in 0..n {
    invariant start == rows_before(outlines, which)

    outline = outlines[which]
    write_bends(columns[which], outline, edit rows[start..start + outline.width()])

    start += outline.width()
  }

  Packed { outlines, rows, columns: proof_only(columns) }
}

inline fn bend(column: Column<Count>, at: Int) -> i32 {
  require 2 <= at < batch_size

  (column[at] - column[at - 1]) - (column[at - 1] - column[at - 2])
}

// Returns the bends from `start` on. The first two counts have none, and get the third's.
inline fn bends_from(column: Column<Count>, start: Int) -> [i32; lanes] {
  require start == 0 or 2 <= start <= batch_size - lanes
  claim every k in 0..lanes { result[k] == bend_at(column, max(start + k, 2)) }

  var bends = [i32(0); lanes], later = [i32(0); lanes]
  if start == 0 {
    for k in 0..lanes { later[k] = bend(column, k + 2) }
    for k in 0..lanes { bends[k] = later[max(k - 2, 0)] }
  } else {
    for k in 0..lanes { bends[k] = bend(column, start + k) }
  }

  bends
}

inline fn outline_of(column: Column<Count>) -> Outline {
  claim result.is_of(column) and result.has_bends_of(column)

  (least_bend, most_bend) = bend_range(column)
  outline = Outline {
    first: column[0],
    last: column[batch_size - 1],
    stray: stray_of(column),
    second: column[1],
    least_bend,
    most_bend,
  }

  proof stays_between_ends(column, outline.stray)
  proof steps_are_near_average(column, outline.max_bend())
  outline
}

// Returns the least and the most.
inline fn bend_range(column: Column<Count>) -> (i32, i32) {
  claim every at in 2..batch_size { result.0 <= bend_at(column, at) <= result.1 }

  var least = bends_from(column, 0), most = copy least
  for start in lanes..batch_size by lanes {
    invariant every at in 2..start { least[at % lanes] <= bend_at(column, at) <= most[at % lanes] }

    bends = bends_from(column, start)
    spec (was_least, was_most) = (least, most)
    for k in 0..lanes {
      invariant every j in 0..lanes { least[j] <= was_least[j] and most[j] >= was_most[j] }
      invariant every j in 0..k { least[j] <= bends[j] <= most[j] }

      (least[k], most[k]) = (min(least[k], bends[k]), max(most[k], bends[k]))
    }
  }

  var least_bend = i32.max_value(), most_bend = i32.min_value()
  for k in 0..lanes {
    invariant every j in 0..k { least_bend <= least[j] }

    least_bend = min(least_bend, least[k])
  }

  for k in 0..lanes {
    invariant every j in 0..k { most_bend >= most[j] }

    most_bend = max(most_bend, most[k])
  }

  (least_bend, most_bend)
}

inline fn stray_of(column: Column<Count>) -> i32 {
  claim every at in 0..batch_size { is_near_line(column, at, result) }

  var furthest = [F32(0); lanes]
  for row in 0..lanes {
    invariant every j in 0..lanes { 0.0 <= furthest[j] <= 3e9 and furthest[j].bits() < 1 << 31 }
    invariant every at in 0..row * lanes { off_line(column, at) <= furthest[at % lanes] }

    for k in 0..lanes {
      off = off_line(column, row * lanes + k)
      furthest[k] = if off > furthest[k] { off } else { furthest[k] }
    }
  }

  stray = largest(furthest)
  counts = with_rounding(stray, F32(column[batch_size - 1] - column[0]))
  prove every at in 0..batch_size { is_near_line(column, at, counts) } by {
    rounding_is_covered(column, at, stray, counts)
  }

  counts
}

// Estimates how far a count is from the straight line between the first and the last.
inline fn off_line(column: Column<Count>, at: Int) -> F32 {
  require 0 <= at < batch_size
  claim 0.0 <= result <= 3e9 and result.bits() < 1 << 31

  slope = F32(column[batch_size - 1] - column[0]) * (1.0 / F32(batch_size - 1))
  (F32(column[at] - column[0]) - slope * F32(i32(at))).abs()
}

// Floats that aren't negative are in the same order as their bits.
inline fn largest(values: [F32; lanes]) -> F32 {
  proved require every value in values { 0.0 <= value <= 3e9 and value.bits() < 1 << 31 }
  claim every value in values { value <= result }
  claim result <= 3e9

  var bits: u32 = 0
  for k in 0..lanes {
    invariant bits <= F32(3e9).bits() and every j in 0..k { values[j].bits() <= bits }

    bits = max(bits, values[k].bits())
  }

  F32.from_bits(bits)
}

// The millionths cover what an F32 rounds away.
inline fn with_rounding(stray: F32, rise: F32) -> i32 {
  proved require 0.0 <= stray <= 3e9, rise.abs() <= 2e9
  claim F64(result) >= F64(stray) + 1e-6 * (F64(stray) + F64(rise.abs()))

  enough = F64(stray) + 1e-6 * (F64(stray) + F64(rise.abs()))
  i32(enough.ceil().to_int() else panic("counts are finite"))
}

type Shift = Int where 0 <= it < 16
type Square = [[i32; lanes]; lanes]

inline fn transposed(square: Square) -> Square {
  claim every n in 0..lanes {
    every k in 0..lanes { result[n][k] == square[k][n] }
  }

  var flipped = [[i32(0); lanes]; lanes]
  for n in 0..lanes {
    for k in 0..lanes { flipped[n][k] = square[k][n] }
  }

  flipped
}

// From here on the sums are modulo 2^32, which loses nothing, since each count fits in 32 bits.
// What's stored is how far each bend is above the least, and 0 for the first two counts.
inline fn write_bends(column: Column<Count>, outline: Outline, edit rows: [BitRow]) {
  require rows.size <= 32
  proved require outline.has_bends_of(column), rows.size == outline.width()
  claim holds_bends(rows, outline, column)

  // A lane has room for 16 bits at a time, so wider bends take a second round for the rest.
  square = transposed(excesses(column, outline))
  width = rows.size
  if width > 0 { write_bits(square, 0, edit rows[..min(width, 16)]) }
  if width > 16 { write_bits(square, 16, edit rows[16..]) }
}

inline fn excesses(column: Column<Count>, outline: Outline) -> Square {
  claim every n in 0..lanes {
    every k in 0..lanes {
      result[n][k] == i32.wrap(excess(column, outline, n * lanes + k))
    }
  }

  var in_order = [[i32(0); lanes]; lanes]
  for n in 0..lanes {
    bends = bends_from(column, n * lanes)
    for k in 0..lanes {
      in_order[n][k] = if n == 0 and k < 2 { 0 } else { bends[k] -% outline.least_bend }
    }
  }

  in_order
}

inline fn half_of(number: i32, low_bit: Int) -> u32 {
  require 0 <= low_bit <= 16

  (u32.wrap(number) >> low_bit) & 0xffff
}

// Writes numbers that are as wide as there are rows, from `low_bit` of each of the square's.
inline fn write_bits(square: Square, low_bit: Int, edit rows: [BitRow]) {
  require 1 <= rows.size <= 16, 0 <= low_bit <= 16
  proved require every n in 0..lanes {
    every k in 0..lanes { half_of(square[n][k], low_bit) < 1 << rows.size }
  }

  claim every n in 0..lanes {
    every k in 0..lanes { number_in(rows, n, k) == half_of(square[n][k], low_bit) }
  }

  var waiting = [u32(0); lanes], row = 0, filled = 0
  for n in 0..lanes {
    invariant 16 * row + filled == n * rows.size and 0 <= filled < 16 and 0 <= row <= n
    invariant every k in 0..lanes { waiting[k] < 1 << filled }
    invariant every m in 0..n {
      every k in 0..lanes {
        number_so_far(rows, row, waiting[k], m, k) == half_of(square[m][k], low_bit)
      }
    }

    spec was = waiting
    for k in 0..lanes { waiting[k] |= half_of(square[n][k], low_bit) <<% filled }
    prove every k in 0..lanes { waiting[k] < 1 << (filled + rows.size) } by {
      appending(was[k], half_of(square[n][k], low_bit), filled, rows.size)
    }

    prove every m in 0..n + 1 {
      every k in 0..lanes {
        number_so_far(rows, row, waiting[k], m, k) == half_of(square[m][k], low_bit)
      }
    } by {
      appending_keeps(rows, row, filled, was[k], half_of(square[n][k], low_bit), n, m, k)
    }

    filled += rows.size
    if filled >= 16 {
      spec (was_rows, full) = (rows, waiting)
      for k in 0..lanes { rows[row][k] = u16.wrap(waiting[k]) }
      for k in 0..lanes { waiting[k] >>= 16 }
      prove every m in 0..n + 1 {
        every k in 0..lanes {
          number_so_far(rows, row + 1, waiting[k], m, k) == half_of(square[m][k], low_bit)
        }
      } by {
        flushing_keeps(was_rows, rows, row, full[k], m, k)
      }

      (row, filled) = (row + 1, filled - 16)
    }
  }
}

// Adds numbers that are as wide as there are rows, at `low_bit` of each of the square's.
inline fn add_bits(rows: [BitRow], low_bit: Int, edit square: Square) {
  require 1 <= rows.size <= 16, 0 <= low_bit <= 16
  claim every n in 0..lanes {
    every k in 0..lanes {
      square[n][k] == (old square)[n][k] +% i32.wrap(number_in(rows, n, k) <<% low_bit)
    }
  }

  var waiting = [u32(0); lanes], row = 0, filled = 0
  for n in 0..lanes {
    invariant 16 * row - filled == n * rows.size and 0 <= filled < 16 and 0 <= row <= n
    invariant every k in 0..lanes { waiting[k] == word(rows, row - 1, k) >> (16 - filled) }
    invariant every m in 0..n {
      every k in 0..lanes {
        square[m][k] == (old square)[m][k] +% i32.wrap(number_in(rows, m, k) <<% low_bit)
      }
    }

    invariant every m in n..lanes { square[m] == (old square)[m] }

    spec (was_row, was_filled) = (row, filled)
    if filled < rows.size {
      (next, shift) = (rows[row], Shift(filled))
      for k in 0..lanes { waiting[k] |= u32(next[k]) <<% shift }
      (row, filled) = (row + 1, filled + 16)
    }

    prove every k in 0..lanes {
      waiting[k] & ((u32(1) << rows.size) - 1) == number_in(rows, n, k)
        and waiting[k] >> rows.size == word(rows, row - 1, k) >> (16 - filled + rows.size)
    } by {
      reading(rows, was_row, was_filled, n, k)
    }

    for k in 0..lanes {
      square[n][k] +%= i32.wrap((waiting[k] & ((u32(1) << rows.size) - 1)) <<% low_bit)
    }

    for k in 0..lanes { waiting[k] >>= rows.size }
    filled -= rows.size
  }
}

// Returns `start` in the first lane, and in each other that plus all the lanes before it.
inline fn sums_before(row: [i32; lanes], start: i32) -> [i32; lanes] {
  claim result[0] == start
  claim every k in 1..lanes { result[k] == result[k - 1] +% row[k - 1] }

  var a = [i32(0); lanes], b = [i32(0); lanes]
  for k in 0..lanes {
    a[k] = row[k] +% (if k >= 1 { row[k - 1] } else { 0 })
  }

  for k in 0..lanes {
    b[k] = a[k] +% (if k >= 2 { a[k - 2] } else { 0 })
  }

  for k in 0..lanes {
    a[k] = b[k] +% (if k >= 4 { b[k - 4] } else { 0 })
  }

  for k in 0..lanes {
    b[k] = a[k] +% (if k >= 8 { a[k - 8] } else { 0 })
  }

  for k in 0..lanes { a[k] = b[k] -% row[k] +% start }
  a
}

pub simd fn Packed.unpack<n>(self, which: Int, edit column: Column<i32>) {
  require 0 <= which < n
  claim every at in 0..batch_size { column[at] == @columns[which][at] }

  outline = @outlines[which]
  var start = 0
  for earlier in 0..n {
    invariant start == rows_before(@outlines, min(earlier, which))

    start += if earlier < which { @outlines[earlier].width() } else { 0 }
  }

  counts: ProofOnly<Column<Count>> = proof_only(@columns[which])
  var square = read_bends(@rows[start..start + outline.width()], outline, counts)
  add_up(edit square, outline, counts)
  in_order = transposed(square)
  for row in 0..lanes {
    for k in 0..lanes { column[row * lanes + k] = in_order[row][k] }
  }
}

inline fn read_bends(rows: [BitRow], outline: Outline, column: ProofOnly<Column<Count>>) -> Square {
  proved require holds_bends(rows, outline, column), rows.size <= 32
  claim has_bends(result, outline, column)

  var square = [[outline.least_bend; lanes]; lanes]
  if rows.size > 0 { add_bits(rows.first_items(16), 0, edit square) }
  if rows.size > 16 { add_bits(rows[16..].first_items(16), 16, edit square) }
  square
}

inline fn plus(a: [i32; lanes], b: [i32; lanes]) -> [i32; lanes] {
  claim every k in 0..lanes { result[k] == a[k] +% b[k] }

  var sums = a
  for k in 0..lanes { sums[k] +%= b[k] }
  sums
}

// Turns the bends into counts.
inline fn add_up(edit square: Square, outline: Outline, column: ProofOnly<Column<Count>>) {
  proved require has_bends(square, outline, column)
  proved require outline.first == column[0] and outline.second == column[1]
  claim every n in 0..lanes {
    every k in 0..lanes { square[n][k] == column[k * lanes + n] }
  }

  // Add up each lane's bends as if it began at a standstill.
  var steps = [i32(0); lanes], counts = [i32(0); lanes]
  for row in 0..lanes {
    invariant every k in 0..lanes {
      steps[k] == i32.wrap(
        step_to(column, outline, k * lanes + row - 1) - step_to(column, outline, k * lanes - 1)
      )
    }

    invariant every k in 0..lanes {
      counts[k] == i32.wrap(from_standstill(column, outline, k, row))
    }

    invariant every n in 0..row {
      every k in 0..lanes {
        square[n][k] == i32.wrap(from_standstill(column, outline, k, n + 1))
      }
    }

    for k in 0..lanes { steps[k] +%= square[row][k] }
    for k in 0..lanes { counts[k] +%= steps[k] }
    square[row] = counts
  }

  // Then give it the step and the count that the lanes before it lead up to.
  first_step = outline.second -% outline.first -% outline.least_bend
  steps = sums_before(steps, first_step -% outline.least_bend)
  prove every k in 0..lanes {
    steps[k] == i32.wrap(step_to(column, outline, k * lanes - 1))
  }

  for k in 0..lanes { counts[k] +%= steps[k] *% lanes }
  prove every k in 0..lanes {
    counts[k] == i32.wrap(
      count_at(column, outline, k * lanes + 15) - count_at(column, outline, k * lanes - 1)
    )
  }

  counts = sums_before(counts, outline.first -% first_step)
  prove every k in 0..lanes {
    counts[k] == i32.wrap(count_at(column, outline, k * lanes - 1))
  }

  for row in 0..lanes {
    invariant every k in 0..lanes {
      counts[k] == i32.wrap(
        count_at(column, outline, k * lanes - 1) + row * step_to(column, outline, k * lanes - 1)
      )
    }

    invariant every n in 0..row {
      every k in 0..lanes { square[n][k] == column[k * lanes + n] }
    }

    counts = plus(counts, steps)
    prove every k in 0..lanes { square[row][k] +% counts[k] == column[k * lanes + row] } by {
      before = k * lanes - 1
      lead = count_at(column, outline, before) + (row + 1) * step_to(column, outline, before)
      prove counts[k] == i32.wrap(lead)
      wrapped_sum(from_standstill(column, outline, k, row + 1), lead)
    }

    square[row] = plus(square[row], counts)
  }
}
