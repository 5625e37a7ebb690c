// Converts a path into all five axis positions, for any setup.
import parallel
import ./axes { Pose }
import ./job { Machine, Spot }
import ./lean { Leans, Way }
import ./slides { Batch, Placement, batch_size }
import ./swings
import ./toolpath { Move }
import ./winding

// One spot and one way of tilting, for the whole path.
pub data Setup { spot: Spot, way: Way }

// A path with its table angles, which don't depend on the spot. `turns` has C for each way.
pub type Converter {
  pub readonly machine: Machine,
  pub readonly moves: [Move],
  leans: Leans,
  turns: List<List<Int>>,
}

pub fn Converter.new(machine: Machine, moves: [Move]) -> Converter {
  leans = lean.of_moves(moves, machine)
  turns =
    parallel.map(Way.all, way => winding.wind(leans.headings, way.turn_offset, machine.travel.turn))
  Converter { machine, moves, leans, turns }
}

pub fn Converter.tilt(self, way: Way, at: Int) -> i32 { way.sign * @leans.tilts[at] }

pub fn Converter.turn(self, way: Way, at: Int) -> Int { @turns[Int(way)][at] }

// Returns the index of each abrupt move. Negating every tilt wouldn't change which they are.
pub fn Converter.swings(self, way: Way, max_swing: Int) -> List<Int> {
  swings.find(@leans.tilts, @turns[Int(way)], max_swing)
}

pub fn Converter.batch(self, start: Int, end: Int) -> Batch {
  Batch.of(
    @moves[start..end],
    @leans.tilts[start..end],
    @leans.headings[start..end],
    @machine.tilt_axis,
  )
}

// Returns the poses for the moves in `start..end`.
pub fn Converter.poses(self, setup: Setup, start: Int, end: Int) -> List<Pose> {
  placement = Placement.new(@machine, setup.spot, setup.way)
  var poses = parallel.filled_by(end - start, n => {
    Pose { x: 0, y: 0, z: 0, tilt: @tilt(setup.way, start + n), turn: @turn(setup.way, start + n) }
  })

  poses.parallel_chunks(batch_size, (first, edit chunk) => {
    @batch(start + first, start + first + chunk.size).place(placement, edit chunk)
  })

  poses
}
