// Up to 256 moves of the path, packed with their table angles, in a B table's coordinates.
//
// A short batch is filled out with copies of its last move, so that every lane holds a real one.
import vectors { Vec3, vec3 }
import ./axes { counts_per_unit, half_turn }
import ./decimals
import ./extremes { higher, lanes }
import ./job { TiltAxis }
import ./layout { Row }
import ./lean { Angles, Directions }
import ./packed { Column, Count, Outline, Packed, batch_size }
import ./round_trip
import ./runs { Runs }
import ./winding

// Some moves as they were read. Each direction has been through `lean.in_range`. `skipped_lines`
// counts the lines since the first move that aren't moves.
pub data Moves {
  size: Int = 0,
  rows: Column<Row> = [[0.0; 8]; batch_size],
  first_line: Int = 0,
  skipped_lines: Runs<Int> = Runs.of(0),
  tool_lengths: Runs<F64> = Runs.of(0.0),
}

// `tilt` is for positive tilt, and `turn` is how far C has gone since the batch's first move.
pub type Field = x | y | z | tilt | turn

pub type Tips = [Column<F64>; 3]

// - `start`: the first move's index in the path.
// - `course`: C at the first move, for positive tilt on an endless table.
// - `free_moves`: how many moves at the start leave C wherever the batch before had it.
// - `exact_tips`: only kept if a tip isn't a whole number of counts.
// - `directions`: only kept if `direction_drift` is too rough to report.
pub type Batch {
  pub readonly start: Int = 0,
  pub readonly size: Int,
  pub readonly course: Int = 0,
  pub readonly first_heading: i32,
  pub readonly last_heading: i32,
  pub readonly free_moves: Int,
  counts: Packed<5>,
  exact_tips: Box<Tips>?,
  pub first_line: Int,
  pub readonly skipped_lines: Runs<Int>,
  pub tool_lengths: Runs<F64>,
  pub readonly direction_drift: F64,
  pub readonly directions: Box<Runs<Vec3<F64>>>?,
}

// Room to work in, which is kept from one batch to the next so that it needn't be cleared.
pub data Scratch {
  tips: Tips = [[0.0; batch_size]; 3],
  directions: Directions = [[0.0; batch_size]; 3],
  sines: [Column<F64>; 4] = [[0.0; batch_size]; 4],
  counts: [Column<Count>; 5] = [[0; batch_size]; 5],
  angles: Angles = Angles {},
}

// Takes the moves, and leaves none.
pub simd fn Batch.of(edit moves: Moves, tilt_axis: TiltAxis, edit scratch: Scratch) -> Batch {
  require 1 <= moves.size <= batch_size

  last = moves.rows[moves.size - 1]
  moves.rows[moves.size..].fill(last)
  edit tips = scratch.tips
  edit directions = scratch.directions
  into_columns(moves.rows, tilt_axis, edit tips, edit directions)

  edit counts = scratch.counts
  edit angles = scratch.angles
  are_whole = count_tips(tips, edit counts[..3])
  angles.measure(directions)
  direction_drift = round_trip.estimate_direction_drift(directions, angles, edit scratch.sines)
  free_moves = angles.hold_free_headings()
  counts[Int(Field.tilt)] = angles.tilts
  winding.follow(angles.headings, edit counts[Int(Field.turn)])

  Batch {
    size: replace(edit moves.size, 0),
    first_heading: angles.headings[0],
    last_heading: angles.headings[batch_size - 1],
    free_moves,
    counts: Packed.of(counts),
    exact_tips: if are_whole { none } else { Box.of(tips) },
    first_line: moves.first_line,
    skipped_lines: replace(edit moves.skipped_lines, Runs.of(0)),
    tool_lengths: replace(edit moves.tool_lengths, Runs.of(0.0)),
    direction_drift,
    directions: if round_trip.is_direction_rough(direction_drift) {
      Box.of(runs_of(directions))
    } else {
      none
    },
  }
}

inline fn into_columns(
  rows: Column<Row>,
  tilt_axis: TiltAxis,
  edit tips: Tips,
  edit directions: Directions,
) {
  for start in 0..batch_size by lanes {
    var numbers = [[0.0; lanes]; 6]
    for n in 0..6 {
      for k in 0..lanes { numbers[n][k] = rows[start + k][n] }
    }

    for k in 0..lanes {
      tip = tilt_axis.as_b_table(vec3(numbers[0][k], numbers[1][k], numbers[2][k]))
      (tips[0][start + k], tips[1][start + k], tips[2][start + k]) = (tip.x, tip.y, tip.z)
    }

    for k in 0..lanes {
      toward = tilt_axis.as_b_table(vec3(numbers[3][k], numbers[4][k], numbers[5][k]))
      (directions[0][start + k], directions[1][start + k], directions[2][start + k]) =
        (toward.x, toward.y, toward.z)
    }
  }
}

// Rounds the tips to counts, and returns whether that lost nothing.
inline fn count_tips(tips: Tips, edit counts: [Column<Count>]) -> Bool {
  require counts.size == 3

  var lost = [0.0; lanes]
  for n in 0..3 {
    for start in 0..batch_size by lanes {
      for k in 0..lanes {
        tip = tips[n][start + k]
        count = (tip * F64(counts_per_unit)).round_half_even()
        counts[n][start + k] = packed.count_of(count)
        lost[k] = higher((in_units(count) - tip).abs(), lost[k])
      }
    }
  }

  lost.all(amount => amount == 0.0)
}

inline fn in_units(count: F64) -> F64 {
  decimals.shifted(count, F64(counts_per_unit), 1.0 / F64(counts_per_unit))
}

fn runs_of(directions: Directions) -> Runs<Vec3<F64>> {
  var all = Runs.of(Vec3<F64>.zero())
  for at in 0..batch_size { all.set_from(at, lean.direction_at(directions, at)) }

  all
}

// Puts the batch after some moves that left C at `course`, and facing `heading`.
pub fn Batch.follow_on(edit self, start: Int, course: Int, heading: i32) {
  if @free_moves == batch_size {
    (@first_heading, @last_heading) = (heading, heading)
  } else if @free_moves > 0 and @first_heading != heading {
    @delay_turn(winding.short_step(heading, @first_heading))
    @first_heading = heading
  }

  (@start, @course) = (start, course + winding.short_step(heading, @first_heading))
}

// Makes C take this step after the free moves.
fn Batch.delay_turn(edit self, step: Int) {
  var columns: [Column<Count>; 5] = [[0; batch_size]; 5], column = [i32(0); batch_size]
  for field in Field.all {
    @unpack(field, edit column)
    for at, count in column {
      columns[Int(field)][at] =
        i32(count + if field is :turn and at >= @free_moves { step } else { 0 })
    }
  }

  @counts = Packed.of(columns)
}

pub fn Batch.end(self) -> Int { @start + @size }

pub fn Batch.last_course(self) -> Int { @course + @outline(:turn).last }

pub fn Batch.line(self, at: Int) -> Int { @first_line + at + @skipped_lines.at(at) }

pub fn Batch.outline(self, field: Field) -> Outline { @counts.outlines[Int(field)] }

pub fn Batch.unpack(self, field: Field, edit column: Column<i32>) {
  @counts.unpack(Int(field), edit column)
}

// Gives the tips just as they were read.
pub simd fn Batch.unpack_tips(self, edit tips: Tips) {
  if @exact_tips is some(exact) {
    tips = exact.value
    return
  }

  var counts = [i32(0); batch_size]
  for n in 0..3 {
    @counts.unpack(n, edit counts)
    for at in 0..batch_size { tips[n][at] = in_units(F64(counts[at])) }
  }
}
