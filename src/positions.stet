// Writes a setup's axis positions as CSV.
import parallel
import ./axes { Axis, Poses }
import ./batch { Batch }
import ./convert { Converter, Setup }
import ./slides { Placement, Unpacked }

// The cores format a few pieces at a time, so that the whole file is never in memory.
const batches_per_piece = 8
const pieces_per_round = 32

pub fn write<E>(converter: Converter, setup: Setup, add: fn([u8]) fails E) {
  add("move,line,X,Y,Z,{converter.machine.letter(:tilt)},C\n")
  placement = converter.placement(setup)
  for round in converter.path.batches.chunks(pieces_per_round * batches_per_piece) {
    pieces = round.chunks(batches_per_piece).list()
    for text in parallel.map(pieces, piece => rows(converter, placement, piece)) { add(text) }
  }
}

fn rows(converter: Converter, placement: Placement, batches: [Batch]) -> List<u8> {
  var out = List<u8>(), unpacked = Unpacked.new(), poses = Poses {}
  for batch in batches {
    converter.convert(batch, placement, edit unpacked, edit poses)
    for at in 0..batch.size {
      out.extend_number(batch.start + at + 1, 10)
      out.push(',')
      out.extend_number(batch.line(at), 10)
      for axis in Axis.all {
        out.push(',')
        axes.add_counts(edit out, poses.at(at).at(axis))
      }

      out.push('\n')
    }
  }

  out
}
