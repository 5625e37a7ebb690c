// Proves what README.md says of C, under "Proved".
//
// Nothing calls these two lemmas, because they're results and not steps toward another. Keep them:
// `stet prove` checks them anyway, and no other claim says this of the positions that are written.
part of convert

// Every move's C faces its heading, or half a turn from it for negative tilt. If it's the first to
// be beyond C's travel, the move really needs that heading, and no winding of it is in travel.
pub proof fn winds_well(converter: Converter, way: Way, move: Int) {
  require 0 <= move < converter.path.size

  spec turn = converter.turn(way, move)
  claim lean.is_tilt_along_c(converter.path.tilt(move))
    or faces_alike(turn, converter.path.heading(move) + way.turn_offset)
  claim if converter.machine.travel.turn is some(span)
      and every earlier in 0..move { span.low <= converter.turn(way, earlier) <= span.high } {
    every turns: Int {
      if lean.is_tilt_along_c(converter.path.tilt(move))
          or span.low <= turn + turns * full_turn <= span.high {
        span.low <= turn <= span.high
      }
    }
  }
}

// The slides are worked out, and converted back, for the C that's written.
pub proof fn slides_follow_turn(converter: Converter, way: Way, move: Int) {
  require 0 <= move < converter.path.size

  spec facing = i32((converter.turn(way, move) - way.turn_offset).floor_mod(full_turn))
  claim identical(converter.frame(way, move).heading, trig.sine_and_cosine(facing))

  batch = converter.path.batches[converter.path.batch_of(move)]
  aside = converter.windings[Int(way)].parking.aside_at(move)
  toolpath.has_moves(converter.path, converter.path.batch_of(move))
  trig.turns_are_ignored(
    batch.turn(converter.path.lane_of(move)) + aside + batch.first_heading,
    facing,
  )
}
