// Turns each cutter direction into the table angles that point it up at the spindle.
import ./axes { Span, full_turn, half_turn }
import ./job { Machine, TiltAxis }
import ./toolpath { Move }
import ./trig

// The two ways of tilting. Negating the tilt and adding half a turn to C gives the same direction.
pub table Way | sign: i32 | turn_offset: i32 {
  positive    | 1         | 0
  negative    | -1        | half_turn
}

// The table's angles for each move, in counts, for positive tilt. A tilt is from 0 to half a turn.
// A heading is C with its whole turns left out, so it's up to half a turn either way.
pub data Leans { tilts: List<i32>, headings: List<i32> } where tilts.size == headings.size

const batch_size = 256

pub fn of_moves(moves: [Move], machine: Machine) -> Leans {
  var tilts = List.filled(moves.size, i32(0)), headings = List.filled(moves.size, i32(0))
  for start in 0..moves.size by batch_size {
    end = min(start + batch_size, moves.size)
    measure(moves[start..end], machine.tilt_axis, edit tilts[start..end], edit headings[start..end])
  }

  hold_free_headings(tilts, edit headings, resting_heading(machine.travel.turn))
  Leans { tilts, headings }
}

simd fn measure(moves: [Move], tilt_axis: TiltAxis, edit tilts: [i32], edit headings: [i32]) {
  require moves.size <= batch_size, tilts.size == moves.size, headings.size == moves.size

  var xs = [0.0; batch_size], ys = [0.0; batch_size], zs = [0.0; batch_size]
  for at, move in moves {
    direction = tilt_axis.as_b_table(move.direction)
    (xs[at], ys[at], zs[at]) = (direction.x, direction.y, direction.z)
  }

  for at in 0..moves.size {
    sideways = (xs[at] * xs[at] + ys[at] * ys[at]).sqrt()
    tilts[at] = trig.nearest_count(trig.angle_of(zs[at], sideways))
    headings[at] = trig.nearest_count(trig.angle_of(xs[at], ys[at]))
  }
}

// With the cutter along the C axis any heading would do, and the measured one is only noise.
fn is_heading_free(tilt: i32) -> Bool { tilt == 0 or tilt == half_turn }

// The heading of a path that never tilts.
fn resting_heading(travel: Span?) -> i32 {
  turn = Int(if travel is some(span) { i32(0).clamp(span.low, span.high) } else { 0 })
  i32((turn + half_turn).floor_mod(full_turn) - half_turn)
}

// Keeps the table from turning for moves that don't need it to.
fn hold_free_headings(tilts: [i32], edit headings: [i32], resting: i32) {
  require tilts.size == headings.size

  first_tilted = tilts.find_where(tilt => not is_heading_free(tilt))
  var held = if first_tilted is some(at) { headings[at] } else { resting }
  for at, tilt in tilts {
    if is_heading_free(tilt) { headings[at] = held } else { held = headings[at] }
  }
}
