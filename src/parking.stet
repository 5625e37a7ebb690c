// Parks C for a path that starts along the C axis, if C can't face the way that it would start.
//
// Those first moves could face any way, so they wait at the nearer end of C's travel. That depends
// on the way of tilting, and both ways share the path's batches, so parking is never stored in
// them. `wind` gives C its positions. The slides have to follow, either by `Parking.apply` for one
// batch, or by `Parking.apply_to_all` for a copy of them all.
import ./axes { Span, half_turn }
import ./batch { Batch }
import ./lean { is_tilt_along_c }
import ./packed { batch_size }
import ./runs { Runs }
import ./slides { Unpacked, frame_of }
import ./toolpath { Toolpath }
import ./winding { Winding, all_face, can_face, is_wound_within }

pub type Aside = i32 where -half_turn <= it <= half_turn

// The path's first `moves` wait `aside` counts on from their heading. Most paths park none.
pub data Parking { moves: Size = 0, aside: Aside = 0 }

pub spec fn Parking.aside_at(self, move: Int) -> Aside {
  if move < @moves { @aside } else { 0 }
}

// `start` is the C that the path would start at, which no winding brings into travel.
pub fn wind(path: Toolpath, start: Int, travel: Span) -> Winding {
  proved require not can_face(travel, start)
  claim all_face(result.shifts, start - path.batches[0].course, result.parking)
  claim every move in 0..result.parking.moves { is_tilt_along_c(path.tilt(move)) }
  claim is_wound_within(path, result.shifts, travel)

  parking = Parking {
    moves: path.free_moves(),
    aside: i32(start.clamp(travel.low, travel.high) - start),
  }

  shift = start - path.batches[0].course
  var shifts = Runs.of(shift + parking.aside)
  shifts.set_from(parking.moves, shift)

  proof toolpath.has_moves(path, 0)

  // The first move that needs its heading is beyond the travel.
  prove parking.moves == path.size
    or path.course(parking.moves) + shifts.value(parking.moves) == start
  Winding { shifts, parking }
}

// Turns any parked moves aside, in a batch that was just unpacked.
pub fn Parking.apply(self, batch: Batch, edit unpacked: Unpacked) {
  proved require unpacked.is_loaded_from(batch)
  claim every at in 0..batch.size {
    identical(unpacked.frames.at(at), frame_of(batch, at, @aside_at(batch.start + at)))
  }

  // The copies that fill out a short batch are parked if its last move is.
  count = if @moves >= batch.end() { batch_size } else { @moves - batch.start }
  unpacked.turn_aside(batch, count, @aside)
}

// Returns a path's batches with the parked moves facing where they wait. It's for the survey, which
// judges most batches by their outlines without unpacking them. Their courses are left as they
// were, so they're only good for working out the slides.
pub fn Parking.apply_to_all(self, take batches: List<Batch>) -> List<Batch> {
  // The parked moves are the free ones at the start, which all have the path's first heading.
  heading = batches[0].first_heading + @aside
  for edit batch in batches {
    if batch.start < @moves { batch.point_free_moves(heading) }
  }

  batches
}
