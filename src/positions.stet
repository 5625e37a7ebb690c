// Writes a plan's axis positions as CSV.
import parallel
import ./axes { Axis }
import ./choice { Plan }
import ./job { Machine }
import ./toolpath { Move }

// The cores format a few pieces at a time, so that the whole file is never in memory.
const rows_per_piece = 2048
const rows_per_round = 32 * rows_per_piece

pub fn write<E>(machine: Machine, moves: [Move], plan: Plan, add: fn([u8]) fails E) {
  add("move,line,X,Y,Z,{machine.letter(:tilt)},C\n")
  for start in 0..moves.size by rows_per_round {
    end = min(start + rows_per_round, moves.size)
    pieces = parallel.filled_by((end - start).ceil_div(rows_per_piece), n => {
      first = start + n * rows_per_piece
      rows(moves, plan, first, min(first + rows_per_piece, end))
    })

    for piece in pieces { add(piece) }
  }
}

fn rows(moves: [Move], plan: Plan, start: Int, end: Int) -> List<u8> {
  var out = List<u8>()
  for at in start..end {
    out.extend_number(at + 1, 10)
    out.push(',')
    out.extend_number(moves[at].line, 10)
    for axis in Axis.all {
      out.push(',')
      axes.add_counts(edit out, plan.poses[at].at(axis))
    }

    out.push('\n')
  }

  out
}
