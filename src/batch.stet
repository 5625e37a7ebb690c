// Up to 256 moves of the path, packed with their table angles, in a B table's coordinates.
//
// A short batch is filled out with copies of its last move, so that every lane holds a real one.
import vectors { Vec3, vec3 }
import ./axes { counts_per_unit, faces_alike, half_turn }
import ./decimals
import ./extremes { InBatch, f64_lanes }
import ./job { TiltAxis }
import ./lean { Angles, Directions, is_tilt_along_c }
import ./packed { Column, Count, Outline, Packed, batch_size }
import ./round_trip
import ./runs { Runs, is_same }
import ./winding

// A move as either reader gives it: X, Y, Z, I, J and K, and two lanes that aren't used.
pub type Row = [F64; 8]

pub fn row_of(tip: Vec3<F64>, direction: Vec3<F64>) -> Row {
  [tip.x, tip.y, tip.z, direction.x, direction.y, direction.z, 0.0, 0.0]
}

// Some moves as they were read. Each direction has been through `lean.in_range`. `skipped_lines`
// counts the lines since the first move that aren't moves, less the moves that share a line with
// the one before. `start` counts the moves before them in their piece.
pub data Moves {
  start: Int = 0,
  size: Int = 0,
  rows: Column<Row> = [[0.0; 8]; batch_size],
  first_line: Int = 0,
  skipped_lines: Runs<Int> = Runs.of(0),
  tool_lengths: Runs<F64> = Runs.of(0.0),
}

// `tilt` is for positive tilt, and `turn` is how far C has gone since the batch's first move.
pub type Field = x | y | z | tilt | turn

pub type Tips = [Column<F64>; 3]
pub type Coordinate = Int where 0 <= it < 3

// - `start`: the first move's index in the path.
// - `course`: C at the first move, for positive tilt on an endless table.
// - `free_moves`: how many moves at the start leave C wherever the batch before had it.
// - `exact_tips`: only kept if a tip isn't a whole number of counts.
// - `directions`: only kept if `direction_drift` is too rough to report.
// Only proofs have the `rows` that it was made from, and the `headings` that were measured then.
pub type Batch {
  pub readonly start: Int,
  pub readonly size: Int,
  pub readonly course: Int = 0,
  pub readonly first_heading: Count,
  pub readonly last_heading: Count,
  pub readonly free_moves: Int,
  counts: Packed<5>,
  exact_tips: Box<Tips>?,
  pub readonly first_line: Int,
  pub readonly skipped_lines: Runs<Int>,
  pub readonly tool_lengths: Runs<F64>,
  pub readonly direction_drift: F64,
  pub readonly directions: Box<Runs<Vec3<F64>>>?,
  pub readonly rows: ProofOnly<Column<Row>>,
  pub readonly tilt_axis: ProofOnly<TiltAxis>,
  pub readonly headings: ProofOnly<Column<Count>>,
}
  claim 1 <= @size <= batch_size

  // Packing has changed no tip and no angle.
  claim every at in 0..@size {
    every axis in 0..3 {
      is_same(@tip(axis, at), tip_in(@rows[at], @tilt_axis).component(axis))
    }
  }
  claim every at in 0..@size {
    are_measured_from(@rows[at], @tilt_axis, (@tilt(at), @headings[at]))
  }

  // Every direction has been converted back.
  claim if @direction_drift <= 0.0001 {
    every at in 0..@size { @comes_back(at) }
  }

  // C faces each move's heading, unless any heading would do.
  claim every at in 0..batch_size {
    is_tilt_along_c(@tilt(at)) or faces_alike(@first_heading + @turn(at), @headings[at])
  }
  claim @turn(0) == 0 and faces_alike(@first_heading + @turn(batch_size - 1), @last_heading)
  claim 0 <= @free_moves < @size or @free_moves == batch_size
  claim every at in 0..@free_moves { is_tilt_along_c(@tilt(at)) and @turn(at) == 0 }

  // It stays put if any would.
  claim @free_moves == batch_size or not is_tilt_along_c(@tilt(@free_moves))
  claim every at in 1..batch_size {
    if is_tilt_along_c(@tilt(at)) { @turn(at) == @turn(at - 1) }
  }

  // The angles that fill out a short batch are its last move's.
  claim @tilt(batch_size - 1) == @tilt(@size - 1) and @turn(batch_size - 1) == @turn(@size - 1)

spec fn tip_in(row: Row, tilt_axis: TiltAxis) -> Vec3<F64> {
  tilt_axis.as_b_table(vec3(row[0], row[1], row[2]))
}

spec fn direction_in(row: Row, tilt_axis: TiltAxis) -> Vec3<F64> {
  tilt_axis.as_b_table(vec3(row[3], row[4], row[5]))
}

// Says that a move's angles, as they were measured, give its direction to within the tolerance.
pub spec fn Batch.comes_back(self, at: InBatch) -> Bool {
  not round_trip.misses_direction(direction_in(@rows[at], @tilt_axis), @tilt(at), @headings[at])
}

// Says that some angles are a row's, measured from its direction as it's given or as a unit vector.
spec fn are_measured_from(row: Row, tilt_axis: TiltAxis, angles: (Count, Count)) -> Bool {
  opaque

  direction = direction_in(row, tilt_axis)
  angles == lean.measured(direction, false) or angles == lean.measured(direction, true)
}

pub spec fn Batch.line_of(self, at: Int) -> Int { @first_line + at + @skipped_lines.value(at) }

// A coordinate of a move's tip, as the batch keeps it.
pub spec fn Batch.tip(self, axis: Coordinate, at: InBatch) -> F64 {
  if @exact_tips is some(exact) {
    exact.value[axis][at]
  } else {
    exact_units(F64(@counts.columns[axis][at]))
  }
}

pub spec fn Batch.column(self, field: Field) -> Column<Count> { @counts.columns[Int(field)] }

pub spec fn Batch.tilt(self, at: InBatch) -> Count { @column(:tilt)[at] }

pub spec fn Batch.turn(self, at: InBatch) -> Count { @column(:turn)[at] }

// Room to work in, which is kept from one batch to the next so that it needn't be cleared.
pub data Scratch {
  tips: Tips = [[0.0; batch_size]; 3],
  directions: Directions = [[0.0; batch_size]; 3],
  sines: [Column<F64>; 4] = [[0.0; batch_size]; 4],
  counts: [Column<Count>; 5] = [[0; batch_size]; 5],
  angles: Angles = Angles {},
}

// Takes the moves, and leaves none.
pub simd fn Batch.of(edit moves: Moves, tilt_axis: TiltAxis, edit scratch: Scratch) -> Batch {
  require 1 <= moves.size <= batch_size
  claim result.size == old moves.size and moves.size == 0
  claim result.start == old moves.start and moves.start == result.start + result.size
  claim result.tilt_axis == tilt_axis and result.first_line == old moves.first_line
  claim identical(result.skipped_lines, old moves.skipped_lines)
  claim identical(result.tool_lengths, old moves.tool_lengths)
  claim every at in 0..result.size { identical(result.rows[at], (old moves).rows[at]) }

  last = moves.rows[moves.size - 1]
  moves.rows[moves.size..].fill(last)
  edit tips = scratch.tips
  edit directions = scratch.directions
  into_columns(moves.rows, tilt_axis, edit tips, edit directions)

  edit counts = scratch.counts
  edit angles = scratch.angles
  are_whole = count_tips(tips, edit counts[..3])
  angles.measure(directions)
  spec measured = angles
  prove every at in moves.size..batch_size { measured.at(at) == measured.at(moves.size - 1) }

  direction_drift = round_trip.estimate_direction_drift(directions, angles, edit scratch.sines)
  free_moves = angles.hold_free_headings()
  counts[Int(Field.tilt)] = angles.tilts
  winding.follow(angles.headings, edit counts[Int(Field.turn)])

  prove every at in moves.size..batch_size { angles.headings[at] == angles.headings[at - 1] }
  prove every at in moves.size - 1..batch_size { counts[4][at] == counts[4][moves.size - 1] }
  prove every at in 0..free_moves { counts[4][at] == 0 }

  start = moves.start
  moves.start += moves.size
  Batch {
    start,
    size: replace(edit moves.size, 0),
    first_heading: angles.headings[0],
    last_heading: angles.headings[batch_size - 1],
    free_moves,
    counts: Packed.of(counts),
    exact_tips: if are_whole { none } else { Box.of(tips) },
    first_line: moves.first_line,
    skipped_lines: replace(edit moves.skipped_lines, Runs.of(0)),
    tool_lengths: replace(edit moves.tool_lengths, Runs.of(0.0)),
    direction_drift,
    directions: if round_trip.is_direction_rough(direction_drift) {
      Box.of(runs_of(directions))
    } else {
      none
    },
    rows: proof_only(moves.rows),
    tilt_axis: proof_only(tilt_axis),
    headings: proof_only(measured.headings),
  }
}

inline fn into_columns(
  rows: Column<Row>,
  tilt_axis: TiltAxis,
  edit tips: Tips,
  edit directions: Directions,
) {
  claim every at in 0..batch_size { has_vector(tips, at, rows[at], 0, tilt_axis) }
  claim every at in 0..batch_size { has_vector(directions, at, rows[at], 3, tilt_axis) }

  for start in 0..batch_size by f64_lanes {
    numbers = transposed(rows, start)
    for k in 0..f64_lanes {
      invariant every at in 0..start + k { has_vector(tips, at, rows[at], 0, tilt_axis) }

      tip = tilt_axis.as_b_table(vec3(numbers[0][k], numbers[1][k], numbers[2][k]))
      (tips[0][start + k], tips[1][start + k], tips[2][start + k]) = (tip.x, tip.y, tip.z)
    }

    for k in 0..f64_lanes {
      invariant every at in 0..start + k { has_vector(directions, at, rows[at], 3, tilt_axis) }

      toward = tilt_axis.as_b_table(vec3(numbers[3][k], numbers[4][k], numbers[5][k]))
      (directions[0][start + k], directions[1][start + k], directions[2][start + k]) =
        (toward.x, toward.y, toward.z)
    }
  }
}

// Says that some columns have a row's three numbers from `first` on, in a B table's coordinates.
spec fn has_vector(
  columns: [Column<F64>; 3],
  at: InBatch,
  row: Row,
  first: Int,
  tilt_axis: TiltAxis,
) -> Bool {
  require 0 <= first <= 3

  v = tilt_axis.as_b_table(vec3(row[first], row[first + 1], row[first + 2]))
  identical(columns[0][at], v.x)
    and identical(columns[1][at], v.y)
    and identical(columns[2][at], v.z)
}

inline fn transposed(rows: Column<Row>, start: Int) -> [[F64; f64_lanes]; 6] {
  require 0 <= start <= batch_size - f64_lanes
  claim every n in 0..6 {
    every k in 0..f64_lanes { identical(result[n][k], rows[start + k][n]) }
  }

  var numbers = [[0.0; f64_lanes]; 6]
  for n in 0..6 {
    for k in 0..f64_lanes { numbers[n][k] = rows[start + k][n] }
  }

  numbers
}

// Rounds the tips to counts, and returns whether that lost nothing.
inline fn count_tips(tips: Tips, edit counts: [Column<Count>]) -> Bool {
  require counts.size == 3
  claim if result {
    every axis in 0..3 {
      every at in 0..batch_size { exact_units(F64(counts[axis][at])) == tips[axis][at] }
    }
  }

  count_column(tips[0], edit counts[0])
    & count_column(tips[1], edit counts[1])
    & count_column(tips[2], edit counts[2])
}

inline fn count_column(tips: Column<F64>, edit counts: Column<Count>) -> Bool {
  claim if result {
    every at in 0..batch_size { exact_units(F64(counts[at])) == tips[at] }
  }

  var lost: u64 = 0
  for at in 0..batch_size {
    count = packed.count_of((tips[at] * F64(counts_per_unit)).round_half_even())
    counts[at] = count
    lost |= if exact_units(F64(count)) == tips[at] { 0 } else { 1 }
  }

  lost == 0
}

// Gives just the float that reading a tip's four decimal places does. That matters, since a tip is
// only kept as a count if this gives it back to the last bit.
inline fn exact_units(count: F64) -> F64 {
  decimals.shifted(count, F64(counts_per_unit), 1.0 / F64(counts_per_unit))
}

fn runs_of(directions: Directions) -> Runs<Vec3<F64>> {
  var all = Runs.of(Vec3<F64>.zero())
  for at in 0..batch_size { all.set_from(at, lean.direction_at(directions, at)) }

  all
}

pub spec fn Batch.has_rows_of(self, other: Batch) -> Bool {
  @size == other.size
    and identical(@rows, other.rows)
    and identical(@skipped_lines, other.skipped_lines)
}

// Counts from the start of the file, which has this many lines and moves before the batch's piece.
pub fn Batch.add_earlier(edit self, lines: Int, moves: Int) {
  claim @first_line == old @first_line + lines and @start == old @start + moves
  claim @has_rows_of(old self) and identical(@tool_lengths, old @tool_lengths)

  (@first_line, @start) = (@first_line + lines, @start + moves)
}

pub fn Batch.set_tool(edit self, length: F64) {
  claim every at: Int { identical(@tool_lengths.value(at), length) }
  claim @start == old @start and @first_line == old @first_line and @has_rows_of(old self)

  @tool_lengths = Runs.of(length)
}

// Puts the batch after some moves that left C at `course`, and facing `heading`.
pub fn Batch.follow_on(edit self, course: Int, heading: Count) {
  claim if faces_alike(course, heading) { faces_alike(@course, @first_heading) }
  claim if @free_moves > 0 { @course == course }
  claim @start == old @start and @first_line == old @first_line and @has_rows_of(old self)
  claim identical(@tool_lengths, old @tool_lengths)

  @point_free_moves(heading)
  @course = course + winding.short_step(heading, @first_heading)
}

// Gives the free moves at the batch's start this heading. The moves after them keep theirs, so C
// turns at the first of those.
pub fn Batch.point_free_moves(edit self, heading: Count) {
  if @free_moves == batch_size {
    (@first_heading, @last_heading) = (heading, heading)
  } else if @free_moves > 0 and @first_heading != heading {
    @counts = with_delayed_turn(@counts, @free_moves, winding.short_step(heading, @first_heading))
    @first_heading = heading
  }
}

// Makes C take this step after the free moves.
fn with_delayed_turn(counts: Packed<5>, free_moves: Int, step: Int) -> Packed<5> {
  spec turn = Int(Field.turn)
  claim every which in 0..turn { result.columns[which] == counts.columns[which] }
  claim every at in 0..batch_size {
    result.columns[turn][at] == counts.columns[turn][at] + if at >= free_moves { step } else { 0 }
  }

  var columns: [Column<Count>; 5] = [[0; batch_size]; 5], column = [i32(0); batch_size]
  for which in 0..5 {
    counts.unpack(which, edit column)
    for at, count in column { columns[which][at] = count }
  }

  edit turns = columns[Int(Field.turn)]
  for at in 0..batch_size {
    turns[at] = i32(turns[at] + if at >= free_moves { step } else { 0 })
  }

  Packed.of(columns)
}

pub fn Batch.end(self) -> Int { @start + @size }

pub fn Batch.last_course(self) -> Int { @course + @outline(:turn).last }

pub fn Batch.line(self, at: Int) -> Int { @first_line + at + @skipped_lines.at(at) }

pub fn Batch.outline(self, field: Field) -> Outline {
  claim result.is_of(@column(field))

  @counts.outlines[Int(field)]
}

pub fn Batch.unpack(self, field: Field, edit column: Column<i32>) {
  claim every at in 0..batch_size { column[at] == @column(field)[at] }

  @counts.unpack(Int(field), edit column)
}

// Gives the tips just as they were read.
pub simd fn Batch.unpack_tips(self, edit tips: Tips) {
  claim every axis in 0..3 {
    every at in 0..batch_size { identical(tips[axis][at], @tip(axis, at)) }
  }

  if @exact_tips is some(exact) {
    tips = exact.value
    return
  }

  var counts = [i32(0); batch_size]
  for n in 0..3 {
    @counts.unpack(n, edit counts)
    for at in 0..batch_size { tips[n][at] = exact_units(F64(counts[at])) }
  }
}
