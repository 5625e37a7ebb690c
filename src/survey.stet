// Judges every setup against the machine's travel, in one pass over the path.
import parallel
import ./axes { Pose, Poses, Reach }
import ./batch { Batch }
import ./convert { Converter, Setup }
import ./lean { Way }
import ./slides { Placement, Unpacked }

// The first move that's beyond a limit, by its index in the path.
pub data Offence { at: Int, line: Int, pose: Pose }

// `reach` covers the whole path, even after an offence.
pub data Verdict { setup: Setup, reach: Reach, offence: Offence? }

// What a stretch of the path showed about one setup.
data Tally { reach: Reach, first_bad_batch: Int? }

// Adds what the next stretch of the path showed. The list is empty until there has been one.
fn add_stretch(edit tallies: List<Tally>, take later: List<Tally>) {
  if tallies.is_empty() {
    tallies = later
    return
  }

  for at, next in later {
    tallies[at] = Tally {
      reach: tallies[at].reach.joined(next.reach),
      first_bad_batch: tallies[at].first_bad_batch else next.first_bad_batch,
    }
  }
}

pub fn judge(converter: Converter, setups: [Setup]) -> List<Verdict> {
  placements = setups.map(setup => converter.placement(setup))
  tallies = parallel.fold(
    converter.path.batches.size,
    32,
    List<Tally>(),
    (edit so_far, n) => add_stretch(edit so_far, tally_batch(converter, n, placements)),
    (edit so_far, take part) => add_stretch(edit so_far, part),
  )

  bad_angles = Way.all.map(way => converter.first_bad_angles(way))
  List.filled_by(setups.size, at => {
    bad = [tallies[at].first_bad_batch, bad_angles[Int(setups[at].way)]].filter_map(n => n).min()
    Verdict {
      setup: setups[at],
      reach: tallies[at].reach,
      offence: bad.map(n => offence_in(converter, placements[at], converter.path.batches[n])),
    }
  })
}

fn tally_batch(converter: Converter, n: Int, placements: [Placement]) -> List<Tally> {
  var unpacked = Unpacked.new()
  unpacked.load(converter.path.batches[n])
  placements.map(placement => {
    reach = unpacked.reach(placement)
    Tally {
      reach,
      first_bad_batch: if converter.machine.travel.room(reach) >= 0 { none } else { n },
    }
  })
}

fn offence_in(converter: Converter, placement: Placement, batch: Batch) -> Offence {
  var unpacked = Unpacked.new(), poses = Poses {}
  converter.convert(batch, placement, edit unpacked, edit poses)
  at = converter.machine.travel.first_beyond(List.filled_by(batch.size, n => poses.at(n)))
    else panic("a batch's extremes are beyond a limit, so one of its moves is")
  Offence { at: batch.start + at, line: batch.line(at), pose: poses.at(at) }
}
