// Shows that a column keeps within its outline.
part of packed

// Says that a count is within `stray` of the straight line between the first and the last.
spec fn is_near_line(column: Column<Count>, at: Int, stray: Int) -> Bool {
  0 <= at < batch_size
    and (255 * (column[at] - column[0]) - at * (column[255] - column[0])).abs() <= 255 * stray
}

proof fn rounding_is_covered(column: Column<Count>, at: Int, stray: F32, counts: i32) {
  require 0 <= at < batch_size, off_line(column, at) <= stray <= 3e9
  require F64(counts)
    >= F64(stray) + 1e-6 * (F64(stray) + F64(F32(i32(column[255] - column[0])).abs()))
  claim is_near_line(column, at, counts)

  (gone, rise) = (i32(column[at] - column[0]), i32(column[255] - column[0]))
  on_line = F32(rise) * (1.0 / F32(255)) * F32(i32(at))
  line_is_close(rise, at, on_line)
  distance_is_close(gone, on_line, off_line(column, at))
  errors_add_up(gone, rise, at * rise, on_line, off_line(column, at), stray, counts)
}

spec fn is_close_to_line(on_line: F32, line: Int, rise: i32) -> Bool {
  (255.0 * F64(on_line) - F64(line)).abs() <= 255.0 * 4e-7 * F64(rise).abs() + 1e-9
}

spec fn covers_distance(off: F32, gone: i32, on_line: F32) -> Bool {
  (F64(gone) - F64(on_line)).abs() <= F64(off) * (1.0 + 2e-7) + 1e-7 * F64(on_line).abs() + 1e-9
}

proof fn line_is_close(rise: i32, at: Int, on_line: F32) {
  require 0 <= at < batch_size, rise.abs() <= 1_000_000_000
  require on_line == F32(rise) * (1.0 / F32(255)) * F32(i32(at))
  claim is_close_to_line(on_line, at * rise, rise)
  claim on_line.abs() <= 2e9 and (at * rise).abs() <= 255 * Int(rise).abs()
}

proof fn distance_is_close(gone: i32, on_line: F32, off: F32) {
  require gone.abs() <= 1_000_000_000, on_line.abs() <= 2e9, off == (F32(gone) - on_line).abs()
  claim covers_distance(off, gone, on_line)
}

proof fn errors_add_up(
  gone: i32,
  rise: i32,
  line: Int,
  on_line: F32,
  off: F32,
  stray: F32,
  counts: i32,
) {
  require gone.abs() <= 1_000_000_000,
    rise.abs() <= 1_000_000_000,
    line.abs() <= 255 * Int(rise).abs(),
    on_line.abs() <= 2e9
  require is_close_to_line(on_line, line, rise), covers_distance(off, gone, on_line)
  require 0.0 <= off <= stray <= 3e9
  require F64(counts) >= F64(stray) + 1e-6 * (F64(stray) + F64(F32(rise).abs()))
  claim (255 * gone - line).abs() <= 255 * counts
}

proof fn stays_between_ends(column: Column<Count>, stray: Int) {
  require every at in 0..batch_size { is_near_line(column, at, stray) }
  claim every at in 0..batch_size {
    min(column[0], column[255]) - stray <= column[at] <= max(column[0], column[255]) + stray
  }
}

spec fn bends_at_most(column: Column<Count>, most: Int) -> Bool {
  every at in 2..batch_size { -most <= bend_at(column, at) <= most }
}

// A step can only change by a bend for each move, which limits how far the later counts can get.
proof fn steps_after(column: Column<Count>, most: Int, at: Int, to: Int) {
  require bends_at_most(column, most), 1 <= at <= to < batch_size
  decreases to - at

  spec step = column[at] - column[at - 1]
  claim (column[to] - column[to - 1] - step).abs() <= (to - at) * most
  claim 2 * (column[to] - column[at] - (to - at) * step).abs() <= (to - at) * (to - at + 1) * most

  if to > at { steps_after(column, most, at, to - 1) }
}

// The same, for the earlier counts.
proof fn steps_before(column: Column<Count>, most: Int, at: Int, from: Int) {
  require bends_at_most(column, most), 1 <= from <= at < batch_size
  decreases at - from

  spec step = column[at] - column[at - 1]
  claim (column[from] - column[from - 1] - step).abs() <= (at - from) * most
  claim 2 * (column[at] - column[from - 1] - (at - from + 1) * step).abs()
    <= (at - from) * (at - from + 1) * most

  if from < at { steps_before(column, most, at, from + 1) }
}

proof fn step_is_near_average(column: Column<Count>, most: Int, at: Int) {
  require bends_at_most(column, most), 1 <= at < batch_size
  claim 255 * (column[at] - column[at - 1]).abs()
    <= (column[255] - column[0]).abs() + 255 * 128 * most

  steps_after(column, most, at, 255)
  steps_before(column, most, at, 1)
}

proof fn steps_are_near_average(column: Column<Count>, most: Int) {
  require bends_at_most(column, most)
  claim every at in 1..batch_size {
    (column[at] - column[at - 1]).abs()
      <= (column[255] - column[0]).abs().ceil_div(255) + 128 * most
  } by {
    step_is_near_average(column, most, at)
  }
}
