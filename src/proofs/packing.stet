// Says what packed rows hold, and shows that the counts come back from them.
part of packed

spec fn rows_before(outlines: [Outline], which: Int) -> Int {
  decreases which
  claim result >= 0

  if which <= 0 or which > outlines.size { return 0 }
  rows_before(outlines, which - 1) + outlines[which - 1].width()
}

spec fn is_packed(rows: [BitRow], outlines: [Outline], which: Int, column: Column<Count>) -> Bool {
  (start, end) = (rows_before(outlines, which), rows_before(outlines, which + 1))
  0 <= which < outlines.size
    and start <= end <= rows.size
    and end - start <= 32
    and outlines[which].second == column[1]
    and holds_bends(rows[start..end], outlines[which], column)
}

spec fn excess(column: Column<Count>, outline: Outline, at: Int) -> Int {
  if at < 2 { 0 } else { bend_at(column, at) - outline.least_bend }
}

spec fn holds_bends(rows: [BitRow], outline: Outline, column: Column<Count>) -> Bool {
  opaque
  every n in 0..lanes {
    every k in 0..lanes {
      number_in(rows[..min(rows.size, 16)], n, k)
          + 65536 * number_in(rows[min(rows.size, 16)..], n, k)
        == excess(column, outline, k * lanes + n)
    }
  }
}

spec fn word(rows: [BitRow], row: Int, k: Int) -> u32 {
  if 0 <= row < rows.size and 0 <= k < lanes { u32(rows[row][k]) } else { 0 }
}

spec fn bits_in(low: u32, high: u32, shift: Int, width: Int) -> u32 {
  opaque

  claim result < 65536

  if 0 <= shift < 16 and 1 <= width <= 16 {
    ((low | (high <<% 16)) >> shift) & ((u32(1) << width) - 1)
  } else {
    0
  }
}

// A lane's nth number.
spec fn number_in(rows: [BitRow], n: Int, k: Int) -> u32 {
  at = n * rows.size
  bits_in(word(rows, at / 16, k), word(rows, at / 16 + 1, k), at % 16, rows.size)
}

spec fn word_so_far(rows: [BitRow], done: Int, waiting: u32, row: Int, k: Int) -> u32 {
  if row < done {
    word(rows, row, k)
  } else if row == done {
    waiting & 0xffff
  } else if row == done + 1 {
    waiting >> 16
  } else {
    0
  }
}

// The same, while only `done` rows are written and the next bits are waiting.
spec fn number_so_far(rows: [BitRow], done: Int, waiting: u32, n: Int, k: Int) -> u32 {
  at = n * rows.size
  bits_in(
    word_so_far(rows, done, waiting, at / 16, k),
    word_so_far(rows, done, waiting, at / 16 + 1, k),
    at % 16,
    rows.size,
  )
}

proof fn appending(waiting: u32, number: u32, filled: Int, width: Int) {
  require 0 <= filled < 16, 1 <= width <= 16, waiting < 1 << filled, number < 1 << width

  spec next = waiting | (number <<% filled)
  claim next < 1 << (filled + width)
  claim bits_in(next & 0xffff, next >> 16, filled, width) == number
}

proof fn earlier_bits_stay(
  low: u32,
  waiting: u32,
  number: u32,
  filled: Int,
  shift: Int,
  width: Int,
) {
  require 0 <= filled < 16, 1 <= width <= 16, 0 <= shift < 16

  spec next = waiting | (number <<% filled)
  claim if shift + width <= filled {
    bits_in(next & 0xffff, next >> 16, shift, width)
      == bits_in(waiting & 0xffff, waiting >> 16, shift, width)
  }

  claim if shift + width <= 16 + filled {
    bits_in(low, next & 0xffff, shift, width) == bits_in(low, waiting & 0xffff, shift, width)
  }
}

proof fn appending_keeps(
  rows: [BitRow],
  row: Int,
  filled: Int,
  waiting: u32,
  number: u32,
  n: Int,
  m: Int,
  k: Int,
) {
  require 0 <= filled < 16, 1 <= rows.size <= 16, waiting < 1 << filled, number < 1 << rows.size
  require 0 <= m <= n < lanes, 16 * row + filled == n * rows.size
  claim number_so_far(rows, row, waiting | (number <<% filled), m, k)
    == if m == n { number } else { number_so_far(rows, row, waiting, m, k) }

  if m == n {
    appending(waiting, number, filled, rows.size)
  } else {
    earlier_bits_stay(
      word(rows, row - 1, k),
      waiting,
      number,
      filled,
      m * rows.size % 16,
      rows.size,
    )
  }
}

proof fn flushing_keeps(before: [BitRow], after: [BitRow], row: Int, waiting: u32, m: Int, k: Int) {
  require before.size == after.size, 0 <= row < after.size, 0 <= k < lanes
  require after[row][k] == u16.wrap(waiting), every r in 0..row { after[r] == before[r] }
  claim number_so_far(after, row + 1, waiting >> 16, m, k)
    == number_so_far(before, row, waiting, m, k)
}

proof fn reading_bits(last: u32, next: u32, after: u32, filled: Int, width: Int) {
  require last < 65536, next < 65536, 0 <= filled < 16, 1 <= width <= 16

  spec waiting = if filled < width {
    (last >> (16 - filled)) | (next <<% filled)
  } else {
    last >> (16 - filled)
  }

  claim waiting & ((u32(1) << width) - 1)
    == if filled == 0 {
      bits_in(next, after, 0, width)
    } else {
      bits_in(last, next, 16 - filled, width)
    }

  claim waiting >> width
    == if filled < width { next >> (width - filled) } else { last >> (16 - filled + width) }
}

proof fn reading(rows: [BitRow], row: Int, filled: Int, n: Int, k: Int) {
  require 1 <= rows.size <= 16, 0 <= filled < 16, 0 <= n < lanes, 16 * row - filled == n * rows.size

  spec (last, next, width) = (word(rows, row - 1, k), word(rows, row, k), rows.size)
  spec waiting = if filled < width {
    (last >> (16 - filled)) | (next <<% filled)
  } else {
    last >> (16 - filled)
  }

  claim waiting & ((u32(1) << width) - 1) == number_in(rows, n, k)
  claim waiting >> width
    == if filled < width { next >> (width - filled) } else { last >> (16 - filled + width) }

  reading_bits(last, next, word(rows, row + 1, k), filled, width)
}

// The counts go back two more moves, with the least bend, so that the first two have bends.
spec fn count_at(column: Column<Count>, outline: Outline, at: Int) -> Int {
  step = column[1] - column[0]
  if 0 <= at < batch_size { return column[at] }
  if at == -1 {
    column[0] - step + outline.least_bend
  } else {
    column[0] - 2 * step + 3 * outline.least_bend
  }
}

spec fn step_to(column: Column<Count>, outline: Outline, at: Int) -> Int {
  count_at(column, outline, at) - count_at(column, outline, at - 1)
}

spec fn from_standstill(column: Column<Count>, outline: Outline, k: Int, moves: Int) -> Int {
  before = k * lanes - 1
  count_at(column, outline, before + moves)
    - count_at(column, outline, before)
    - moves * step_to(column, outline, before)
}

spec fn has_bends(square: Square, outline: Outline, column: Column<Count>) -> Bool {
  every n in 0..lanes {
    every k in 0..lanes {
      square[n][k] == i32.wrap(
        step_to(column, outline, k * lanes + n) - step_to(column, outline, k * lanes + n - 1)
      )
    }
  }
}

proof fn wrapped_sum(a: Int, b: Int) { claim i32.wrap(a) +% i32.wrap(b) == i32.wrap(a + b) }
