// Converts a path into all five axis positions, a batch at a time, for any setup.
import parallel
import ./axes { Poses, Turn }
import ./batch { Batch }
import ./job { Machine, Spot }
import ./lean { Way }
import ./packed { Column, batch_size }
import ./runs { Runs }
import ./slides { Placement, Unpacked }
import ./swings
import ./toolpath { Toolpath }
import ./winding

// One spot and one way of tilting, for the whole path.
pub data Setup { spot: Spot, way: Way }

// A path with C's winding for each way, which doesn't depend on the spot.
pub type Converter {
  pub readonly machine: Machine,
  pub readonly path: Toolpath,
  shifts: List<Runs<Int>>,
}

pub fn Converter.new(machine: Machine, take path: Toolpath) -> Converter {
  shifts = parallel.map(Way.all, way => winding.shifts(path, way.turn_offset, machine.travel.turn))
  Converter { machine, path, shifts }
}

pub fn Converter.placement(self, setup: Setup) -> Placement {
  Placement.new(@machine, setup.spot, setup.way)
}

// Gives the poses of a batch, and leaves it in `unpacked`.
pub fn Converter.convert(
  self,
  batch: Batch,
  placement: Placement,
  edit unpacked: Unpacked,
  edit poses: Poses,
) {
  unpacked.load(batch)
  unpacked.place(placement, edit poses)
  @set_angles(batch, placement.way, unpacked.tilts, unpacked.turns, edit poses)
}

simd fn Converter.set_angles(
  self,
  batch: Batch,
  way: Way,
  tilts: Column<i32>,
  turns: Column<i32>,
  edit poses: Poses,
) {
  shifts = @shifts[Int(way)]
  first = Turn(batch.course + shifts.at(batch.start))
  for at in 0..batch_size { poses.tilt[at] = way.sign * tilts[at] }
  for at in 0..batch_size { poses.turn[at] = first + turns[at] }
  if shifts.is_steady(batch.start, batch.end()) { return }

  for at in 0..batch_size {
    poses.turn[at] = batch.course + turns[at] + shifts.at(batch.start + min(at, batch.size - 1))
  }
}

// Returns a batch's poses, with every slide at 0.
fn Converter.angles(self, batch: Batch, way: Way) -> Poses {
  var tilts = [i32(0); batch_size], turns = [i32(0); batch_size], poses = Poses {}
  batch.unpack(:tilt, edit tilts)
  batch.unpack(:turn, edit turns)
  @set_angles(batch, way, tilts, turns, edit poses)
  poses
}

// Returns the index of the first batch that has a table angle beyond its travel, for each way.
pub fn Converter.first_bad_angles(self) -> List<Int?> {
  Way.all.map(way => parallel.find_where(@path.batches, batch => not @do_angles_fit(batch, way)))
}

fn Converter.do_angles_fit(self, batch: Batch, way: Way) -> Bool {
  (travel, shifts) = (@machine.travel, @shifts[Int(way)])
  (tilt, turn) = (batch.outline(:tilt), batch.outline(:turn))
  base = batch.course + shifts.at(batch.start)
  if shifts.is_steady(batch.start, batch.end())
      and travel.allows_angles(way.sign * tilt.floor(), base + turn.floor())
      and travel.allows_angles(way.sign * tilt.ceiling(), base + turn.ceiling()) {
    return true
  }

  poses = @angles(batch, way)
  for at in 0..batch.size {
    if not travel.allows_angles(poses.tilt[at], poses.turn[at]) { return false }
  }

  true
}

// An abrupt move, by its index in the path, with the angles before and after it.
pub data Swing { at: Int, line: Int, tilts: (i32, i32), turns: (Int, Int) }

pub fn Converter.swings(self, way: Way, max_swing: Int) -> List<Swing> {
  parallel.fold(
    @path.batches.size,
    32,
    List<Swing>(),
    (edit found, n) => @add_swings(n, way, max_swing, edit found),
    (edit found, take later) => found.append(later),
  )
}

fn Converter.add_swings(self, n: Int, way: Way, max_swing: Int, edit found: List<Swing>) {
  (batch, shifts) = (@path.batches[n], @shifts[Int(way)])
  (tilt, turn) = (batch.outline(:tilt), batch.outline(:turn))

  // The move before the batch. The path's first move has none, and stands in for it.
  (tilt_before, course_before, before) = if n == 0 {
    (tilt.first, batch.course, 0)
  } else {
    (@path.batches[n - 1].outline(:tilt).last, @path.batches[n - 1].last_course(), batch.start - 1)
  }

  entry = max((Int(tilt.first) - tilt_before).abs(), (batch.course - course_before).abs())
  longest = max(entry, max(tilt.max_step(), turn.max_step()))
  if longest <= max_swing and shifts.is_steady(before, batch.end()) { return }

  poses = @angles(batch, way)
  var tilts: List<i32> = [way.sign * tilt_before]
  var turns: List<Int> = [course_before + shifts.at(before)]
  tilts.extend(poses.tilt[..batch.size])
  turns.extend(poses.turn[..batch.size])
  for at in swings.find(tilts, turns, max_swing) {
    found.push(Swing {
      at: batch.start + at - 1,
      line: batch.line(at - 1),
      tilts: (tilts[at - 1], tilts[at]),
      turns: (turns[at - 1], turns[at]),
    })
  }
}
