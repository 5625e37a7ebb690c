// Judges every setup against the machine's travel, in one pass over the path.
import parallel
import ./axes { Pose, Reach }
import ./convert { Converter, Setup }
import ./lean { Way }
import ./slides { Placement, batch_size }

// The first move that's beyond a limit, by its index in the path.
pub data Offence { at: Int, pose: Pose }

// `reach` covers the whole path, even after an offence.
pub data Verdict { setup: Setup, reach: Reach, offence: Offence? }

// What a stretch of the path showed about one setup. A batch is named by its first move's index.
data Tally { reach: Reach, first_bad_batch: Int? }

// Adds what the next stretch of the path showed. The list is empty until there has been one.
fn add_stretch(edit tallies: List<Tally>, take later: List<Tally>) {
  if tallies.is_empty() {
    tallies = later
    return
  }

  for at, next in later {
    tallies[at] = Tally {
      reach: tallies[at].reach.joined(next.reach),
      first_bad_batch: tallies[at].first_bad_batch else next.first_bad_batch,
    }
  }
}

pub fn judge(converter: Converter, setups: [Setup]) -> List<Verdict> {
  require converter.moves.size > 0

  placements = setups.map(setup => Placement.new(converter.machine, setup.spot, setup.way))
  tallies = parallel.fold(
    converter.moves.size.ceil_div(batch_size),
    32,
    List<Tally>(),
    (edit so_far, n) => add_stretch(
      edit so_far,
      tally_batch(converter, n * batch_size, placements),
    ),
    (edit so_far, take part) => add_stretch(edit so_far, part),
  )

  List.filled_by(setups.size, at => Verdict {
    setup: setups[at],
    reach: tallies[at].reach,
    offence: tallies[at].first_bad_batch.map(start => offence_in(converter, setups[at], start)),
  })
}

fn batch_end(converter: Converter, start: Int) -> Int {
  min(start + batch_size, converter.moves.size)
}

fn tally_batch(converter: Converter, start: Int, placements: [Placement]) -> List<Tally> {
  end = batch_end(converter, start)
  batch = converter.batch(start, end)
  angles_fit = Way.all.map(way => do_angles_fit(converter, way, start, end))
  placements.map(placement => {
    reach = batch.reach(placement)
    fits = angles_fit[Int(placement.way)] and converter.machine.travel.room(reach) >= 0
    Tally { reach, first_bad_batch: if fits { none } else { start } }
  })
}

fn do_angles_fit(converter: Converter, way: Way, start: Int, end: Int) -> Bool {
  for at in start..end {
    if not converter.machine.travel.allows_angles(
      converter.tilt(way, at),
      converter.turn(way, at),
    ) {
      return false
    }
  }

  true
}

fn offence_in(converter: Converter, setup: Setup, start: Int) -> Offence {
  poses = converter.poses(setup, start, batch_end(converter, start))
  at = converter.machine.travel.first_beyond(poses)
    else panic("a batch's extremes are beyond a limit, so one of its moves is")
  Offence { at: start + at, pose: poses[at] }
}
