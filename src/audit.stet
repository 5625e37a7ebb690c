// Says what makes a verdict true, and checks verdicts against the positions themselves.
//
// The survey skips most moves by bounds that aren't proved. Nothing here relies on those.
import ./axes { Poses, SlideIndex }
import ./convert { Converter, Setup }
import ./packed { batch_size }
import ./round_trip
import ./slides
import ./survey { Verdict }
import ./toolpath

// How far a slide is from its nearer limit at one move.
pub spec fn room_at(converter: Converter, setup: Setup, move: Int, slide: SlideIndex) -> Int {
  converter.machine.travel.slide(slide)
    .room_at(converter.slides(converter.placement(setup), move)[slide])
}

// Says that a move is within all five limits.
pub spec fn is_in_travel(converter: Converter, setup: Setup, move: Int) -> Bool {
  room_at(converter, setup, move, 0) >= 0
    and room_at(converter, setup, move, 1) >= 0
    and room_at(converter, setup, move, 2) >= 0
    and axes.has_angles(
      converter.machine.travel,
      converter.tilt(setup.way, move),
      converter.turn(setup.way, move),
    )
}

pub spec fn fits(converter: Converter, setup: Setup) -> Bool {
  every move in 0..converter.path.size { is_in_travel(converter, setup, move) }
}

// Says that each move in `from..to` converts back to within the tolerance. Its direction was
// converted back as its batch was read.
pub spec fn come_back(converter: Converter, setup: Setup, from: Int, to: Int) -> Bool {
  every move in from..to { comes_back(converter, setup, move) }
}

pub spec fn comes_back(converter: Converter, setup: Setup, move: Int) -> Bool {
  opaque

  (batch, placement) =
    (converter.path.batches[converter.path.batch_of(move)], converter.placement(setup))
  frame = slides.frame_of(batch, converter.path.lane_of(move))
  not round_trip.misses_by(placement, frame, converter.slides(placement, move), 0.0001)
    and batch.direction_drift <= 0.0001
}

// Says that no move in `from..to` leaves less room than the verdict gives, or offends before the
// move that it names.
pub spec fn misses_nothing(converter: Converter, verdict: Verdict, from: Int, to: Int) -> Bool {
  every move in from..to { is_allowed_for(converter, verdict, move) }
}

pub spec fn is_allowed_for(converter: Converter, verdict: Verdict, move: Int) -> Bool {
  opaque

  (every slide in 0..3 {
    verdict.rooms[slide] <= room_at(converter, verdict.setup, move, slide)
  })
    and ((verdict.offence is some(offence) and offence.at <= move)
      or is_in_travel(converter, verdict.setup, move))
}

// Says that these are the poses of the nth batch.
pub spec fn are_poses(converter: Converter, setup: Setup, n: Int, poses: Poses) -> Bool {
  0 <= n < converter.path.batches.size
    and every move in converter.path.moves_before(n)..converter.path.moves_before(n + 1) {
      at = move - converter.path.moves_before(n)
      0 <= at < batch_size and converter.is_pose(converter.placement(setup), move, poses.at(at))
    }
}

// Returns the least room that a slide has in the nth batch.
fn room_in(converter: Converter, _setup: Setup, n: Int, poses: Poses, slide: SlideIndex) -> Int {
  proved require are_poses(converter, _setup, n, poses)
  spec from = converter.path.moves_before(n)
  spec to = converter.path.moves_before(n + 1)
  claim every move in from..to { result <= room_at(converter, _setup, move, slide) }
  claim any move in from..to { result == room_at(converter, _setup, move, slide) }

  proof toolpath.has_moves(converter.path, n)
  (span, positions) =
    (converter.machine.travel.slide(slide), poses.slide(slide)[..converter.path.batches[n].size])
  prove every at, position in positions {
    span.room_at(position) == room_at(converter, _setup, from + at, slide)
  }

  prove every move in from..to {
    span.room_at(positions[move - from]) == room_at(converter, _setup, move, slide)
  }

  span.least_room(positions)
}

// Returns whether the nth batch's poses bear out a verdict.
pub fn agrees(converter: Converter, verdict: Verdict, n: Int, poses: Poses) -> Bool {
  proved require are_poses(converter, verdict.setup, n, poses)
  claim if result {
    misses_nothing(
      converter,
      verdict,
      converter.path.moves_before(n),
      converter.path.moves_before(n + 1),
    )
  }

  proof toolpath.has_moves(converter.path, n)
  (batch, travel) = (converter.path.batches[n], converter.machine.travel)
  for slide in 0..3 {
    invariant every done in 0..slide {
      every move in batch.start..batch.start + batch.size {
        verdict.rooms[done] <= room_at(converter, verdict.setup, move, done)
      }
    }

    if room_in(converter, verdict.setup, n, poses, slide) < verdict.rooms[slide] { return false }
  }

  prove every move in batch.start..batch.start + batch.size {
    axes.is_within(poses.at(move - batch.start), travel)
      == is_in_travel(converter, verdict.setup, move)
  }

  passed = (verdict.offence?.at else batch.end()) - batch.start
  if passed >= batch.size { return travel.allows_all(poses) }
  for at in 0..passed {
    invariant every move in batch.start..batch.start + at {
      is_in_travel(converter, verdict.setup, move)
    }

    if not travel.allows(poses.at(at)) { return false }
  }

  true
}
