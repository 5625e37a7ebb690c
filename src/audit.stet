// Says what makes a verdict true, and checks verdicts against the positions themselves.
//
// The survey skips most moves by bounds that aren't proved. Nothing here relies on those.
import parallel
import ./axes { Poses, SlideIndex }
import ./convert { Converter, Setup }
import ./packed { batch_size }
import ./parts { Part }
import ./round_trip { Drift }
import ./slides { Unpacked }
import ./survey { Offence, Tally, Verdict }
import ./toolpath

// How far a slide is from its nearer limit at one move.
pub spec fn room_at(converter: Converter, setup: Setup, move: Int, slide: SlideIndex) -> Int {
  converter.machine.travel.slide(slide)
    .room_at(converter.slides(converter.placement(setup), move)[slide])
}

// Says that a move is within all five limits.
pub spec fn is_in_travel(converter: Converter, setup: Setup, move: Int) -> Bool {
  room_at(converter, setup, move, 0) >= 0
    and room_at(converter, setup, move, 1) >= 0
    and room_at(converter, setup, move, 2) >= 0
    and axes.angles_in_travel(
      converter.machine.travel,
      converter.tilt(setup.way, move),
      converter.turn(setup.way, move),
    )
}

pub spec fn fits(converter: Converter, setup: Setup) -> Bool {
  every move in 0..converter.path.size { is_in_travel(converter, setup, move) }
}

// Says that each move in `from..to` converts back to within the tolerance.
pub spec fn come_back(converter: Converter, setup: Setup, from: Int, to: Int) -> Bool {
  every move in from..to { comes_back(converter, setup, move) }
}

pub spec fn comes_back(converter: Converter, setup: Setup, move: Int) -> Bool {
  opaque

  (batch, placement) =
    (converter.path.batches[converter.path.batch_of(move)], converter.placement(setup))
  frame = converter.frame(setup.way, move)
  not round_trip.misses_by(placement, frame, converter.slides(placement, move), 0.0001)
    and batch.comes_back(converter.path.lane_of(move))
}

// Says that what a verdict finds wrong is real: a move leaves each slide just that much room, and a
// move that it names is its batch's first beyond a limit. No angle is beyond its travel before
// that.
pub spec fn is_shown(converter: Converter, verdict: Verdict) -> Bool {
  (every slide in 0..3 {
    is_reached(converter, verdict.setup, slide, verdict.rooms[slide])
  })
    and (if verdict.offence is some(offence) {
      is_real(converter, verdict.setup, offence)
    } else {
      true
    })
    and every move in 0..(verdict.offence?.at else converter.path.size) {
      axes.angles_in_travel(
        converter.machine.travel,
        converter.tilt(verdict.setup.way, move),
        converter.turn(verdict.setup.way, move),
      )
    }
}

pub spec fn is_reached(converter: Converter, setup: Setup, slide: SlideIndex, room: Int) -> Bool {
  any move in 0..converter.path.size { room_at(converter, setup, move, slide) == room }
}

pub spec fn is_real(converter: Converter, setup: Setup, offence: Offence) -> Bool {
  0 <= offence.at < converter.path.size
    and not is_in_travel(converter, setup, offence.at)
    and (every move in converter.path.moves_before(
      converter.path.batch_of(offence.at)
    )..offence.at {
      is_in_travel(converter, setup, move)
    })
    and offence.line == converter.path.line(offence.at)
    and converter.is_pose(converter.placement(setup), offence.at, offence.pose)
}

// Says that no move in `from..to` leaves less room than the verdict gives, or offends before the
// move that it names.
pub spec fn misses_nothing(converter: Converter, verdict: Verdict, from: Int, to: Int) -> Bool {
  every move in from..to { is_allowed_for(converter, verdict, move) }
}

pub spec fn is_allowed_for(converter: Converter, verdict: Verdict, move: Int) -> Bool {
  opaque

  (every slide in 0..3 {
    verdict.rooms[slide] <= room_at(converter, verdict.setup, move, slide)
  })
    and ((verdict.offence is some(offence) and offence.at <= move)
      or is_in_travel(converter, verdict.setup, move))
}

// Says that these are the poses of the nth batch.
pub spec fn are_poses(converter: Converter, setup: Setup, n: Int, poses: Poses) -> Bool {
  0 <= n < converter.path.batches.size
    and every move in converter.path.moves_before(n)..converter.path.moves_before(n + 1) {
      at = move - converter.path.moves_before(n)
      0 <= at < batch_size and converter.is_pose(converter.placement(setup), move, poses.at(at))
    }
}

// Returns the least room that a slide has in the nth batch.
fn room_in(converter: Converter, _setup: Setup, n: Int, poses: Poses, slide: SlideIndex) -> Int {
  proved require are_poses(converter, _setup, n, poses)
  spec from = converter.path.moves_before(n)
  spec to = converter.path.moves_before(n + 1)
  claim every move in from..to { result <= room_at(converter, _setup, move, slide) }
  claim any move in from..to { result == room_at(converter, _setup, move, slide) }

  (span, positions) =
    (converter.machine.travel.slide(slide), poses.slide(slide)[..converter.path.batches[n].size])

  span.least_room(positions)
}

// Returns whether the nth batch's poses bear out a verdict.
fn agrees(converter: Converter, verdict: Verdict, n: Int, poses: Poses) -> Bool {
  proved require are_poses(converter, verdict.setup, n, poses)
  claim if result {
    misses_nothing(
      converter,
      verdict,
      converter.path.moves_before(n),
      converter.path.moves_before(n + 1),
    )
  }

  proof toolpath.has_moves(converter.path, n)
  (batch, travel) = (converter.path.batches[n], converter.machine.travel)
  for slide in 0..3 {
    invariant every done in 0..slide {
      every move in batch.start..batch.start + batch.size {
        verdict.rooms[done] <= room_at(converter, verdict.setup, move, done)
      }
    }

    if room_in(converter, verdict.setup, n, poses, slide) < verdict.rooms[slide] { return false }
  }

  prove every move in batch.start..batch.start + batch.size {
    axes.is_within(poses.at(move - batch.start), travel)
      == is_in_travel(converter, verdict.setup, move)
  }

  passed = (verdict.offence?.at else batch.end()) - batch.start
  if passed >= batch.size { return travel.allows_all(poses) }
  for at in 0..passed {
    invariant every move in batch.start..batch.start + at {
      is_in_travel(converter, verdict.setup, move)
    }

    if not travel.allows(poses.at(at)) { return false }
  }

  true
}

fn poses_of(converter: Converter, setup: Setup, n: Int) -> Poses {
  require 0 <= n < converter.path.batches.size
  claim are_poses(converter, setup, n, result)

  var unpacked = Unpacked.new(), poses = Poses {}
  converter.convert(n, converter.placement(setup), edit unpacked, edit poses)
  poses
}

// Converts the batches that the survey points to, and panics unless they show what it says.
// `bad_angles` is the first batch with a table angle beyond its travel.
pub fn verdict_of(converter: Converter, setup: Setup, tally: Tally, bad_angles: Int?) -> Verdict {
  proved require every n in 0..(bad_angles else converter.path.batches.size) {
    converter.are_angles_within(n, setup.way)
  }

  claim identical(result.setup, setup) and is_shown(converter, result)

  for slide in 0..3 {
    n = tally.tightest[slide]
    if room_in(converter, setup, n, poses_of(converter, setup, n), slide) != tally.rooms[slide] {
      panic("the survey found a room that no move leaves")
    }

    proof toolpath.has_moves(converter.path, n)
  }

  count = converter.path.batches.size
  first_bad = min(tally.first_bad, bad_angles else count)

  Verdict {
    setup,
    rooms: tally.rooms,
    offence: if first_bad < count { offence_in(converter, setup, first_bad) } else { none },
  }
}

fn offence_in(converter: Converter, setup: Setup, n: Int) -> Offence {
  require 0 <= n < converter.path.batches.size
  claim is_real(converter, setup, result)

  proof toolpath.has_moves(converter.path, n)
  (batch, poses) = (converter.path.batches[n], poses_of(converter, setup, n))
  listed = List.filled_by(batch.size, at => poses.at(at))
  prove every move in batch.start..batch.start + batch.size {
    axes.is_within(listed[move - batch.start], converter.machine.travel)
      == is_in_travel(converter, setup, move)
  }

  at = converter.machine.travel.first_beyond(listed)
    else panic("a batch's extremes are beyond a limit, so one of its moves is")
  Offence { at: batch.start + at, line: batch.line(at), pose: poses.at(at) }
}

// How much a full check covers. Converting back takes longer, and only a recommended setup needs
// it.
pub type Depth = limits_only | with_round_trip

// Converts the whole path, and returns none unless that bears out a verdict. Otherwise it returns
// the worst drift, which is 0 if nothing was converted back.
pub fn check_in_full(converter: Converter, verdict: Verdict, depth: Depth) -> Drift? {
  claim if result is some(drift) {
    passes(converter, verdict, depth, drift, 0, converter.path.size)
  }

  var drift = Drift { tip: 0.0, direction: 0.0 }
  all = parts.split(converter.path)
  for n, found in parallel.map(all, part => check_part(converter, verdict, depth, part)) {
    invariant passes(converter, verdict, depth, drift, 0, parts.moves_before(all, n))

    drift = drift.worst(try found)
  }

  drift
}

// Says what a full check that found this drift has shown about the moves in `from..to`.
pub spec fn passes(
  converter: Converter,
  verdict: Verdict,
  depth: Depth,
  drift: Drift,
  from: Int,
  to: Int,
) -> Bool {
  misses_nothing(converter, verdict, from, to)
    and (depth is :limits_only
      or not drift.is_tolerable()
      or come_back(converter, verdict.setup, from, to))
}

fn check_part(converter: Converter, verdict: Verdict, depth: Depth, part: Part) -> Drift? {
  proved require part.is_in(converter.path)
  claim if result is some(drift) { passes(converter, verdict, depth, drift, part.from, part.to) }

  placement = converter.placement(verdict.setup)
  var drift = Drift { tip: 0.0, direction: 0.0 }, unpacked = Unpacked.new(), poses = Poses {}
  for n in part.first_batch..part.end_batch {
    invariant passes(converter, verdict, depth, drift, part.from, converter.path.moves_before(n))

    proof toolpath.has_moves(converter.path, n)
    converter.convert(n, placement, edit unpacked, edit poses)
    if not agrees(converter, verdict, n, poses) { return none }
    if depth is :limits_only { continue }

    batch = converter.path.batches[n]
    drift.include(converter.machine, verdict.setup, batch, unpacked, poses)
    prove every move in batch.start..batch.start + batch.size {
      if drift.is_tolerable() { comes_back(converter, verdict.setup, move) }
    } by {
      at = move - batch.start
      prove poses.slides(at) == converter.slides(placement, move)
    }
  }

  drift
}

// Returns whether the whole path bears out a verdict, without converting it back.
pub fn agrees_in_full(converter: Converter, verdict: Verdict) -> Bool {
  claim if result { misses_nothing(converter, verdict, 0, converter.path.size) }

  check_in_full(converter, verdict, :limits_only) is not none
}
