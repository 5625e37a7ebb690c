// Converts a path into all five axis positions, a batch at a time, for any setup.
part path_swings, proofs/c_axis

import parallel
import ./axes { Pose, Poses, Turn, faces_alike, full_turn }
import ./job { Machine, Spot }
import ./lean { Way }
import ./packed { Column, batch_size }
import ./parts { Part }
import ./slides { Frame, Placement, Unpacked }
import ./swings
import ./toolpath { Toolpath }
import ./trig
import ./winding { Winding }

// One spot and one way of tilting, for the whole path.
pub data Setup { spot: Spot, way: Way }

// A path with C's winding for each way, which doesn't depend on the spot.
pub type Converter {
  pub readonly machine: Machine,
  pub readonly path: Toolpath,
  pub readonly windings: List<Winding>,
}
  claim @windings.size == 2
  claim every way: Way {
    Winding { shifts, parking } = @windings[Int(way)]
    winding.all_face(shifts, way.turn_offset, parking)
      and every move in 0..parking.moves { lean.is_tilt_along_c(@path.tilt(move)) }
  }
  claim every way: Way {
    if @machine.travel.turn is some(span) {
      winding.is_wound_within(@path, @windings[Int(way)].shifts, span)
    }
  }

pub fn Converter.new(machine: Machine, take path: Toolpath) -> Converter {
  claim identical(result.machine, machine) and identical(result.path, old path)

  windings = parallel.map(Way.all, way => Winding.new(path, way.turn_offset, machine.travel.turn))
  Converter { machine, path, windings }
}

pub spec fn Converter.frame(self, way: Way, move: Int) -> Frame {
  aside = @windings[Int(way)].parking.aside_at(move)
  slides.frame_of(@path.batches[@path.batch_of(move)], @path.lane_of(move), aside)
}

// Claims about the whole path are in terms of these three, which give the positions at any move.
pub spec fn Converter.slides(self, placement: Placement, move: Int) -> [i32; 3] {
  @frame(placement.way, move).slides(placement)
}

pub spec fn Converter.tilt(self, way: Way, move: Int) -> Int { way.sign * @path.tilt(move) }

pub spec fn Converter.turn(self, way: Way, move: Int) -> Int {
  @path.course(move) + @windings[Int(way)].shifts.value(move)
}

pub spec fn Converter.is_pose(self, placement: Placement, move: Int, pose: Pose) -> Bool {
  [pose.x, pose.y, pose.z] == @slides(placement, move)
    and pose.tilt == @tilt(placement.way, move)
    and pose.turn == @turn(placement.way, move)
}

pub fn Converter.placement(self, setup: Setup) -> Placement {
  Placement.new(@machine, setup.spot, setup.way)
}

// Gives the poses of the nth batch, and leaves it in `unpacked`.
pub fn Converter.convert(
  self,
  n: Int,
  placement: Placement,
  edit unpacked: Unpacked,
  edit poses: Poses,
) {
  require 0 <= n < @path.batches.size
  spec start = @path.batches[n].start
  claim every move in start..start + @path.batches[n].size {
    @is_pose(placement, move, poses.at(move - start))
  }

  claim every move in start..start + @path.batches[n].size {
    identical(unpacked.frames.at(move - start), @frame(placement.way, move))
  }

  proof toolpath.has_moves(@path, n)
  batch = @path.batches[n]
  unpacked.load(batch)
  @set_angles(n, placement.way, unpacked.tilts, unpacked.turns, edit poses)

  // This comes after the angles, since the winding's shifts already have the parking in them.
  @windings[Int(placement.way)].parking.apply(batch, edit unpacked)
  unpacked.place(placement, edit poses)
}

// Says that some poses have the tilt and the C of each move of the nth batch.
pub spec fn Converter.are_angles_of(self, n: Int, way: Way, poses: Poses) -> Bool {
  require 0 <= n < @path.batches.size

  start = @path.batches[n].start
  every move in start..start + @path.batches[n].size {
    poses.tilt[move - start] == @tilt(way, move) and poses.turn[move - start] == @turn(way, move)
  }
}

simd fn Converter.set_angles(
  self,
  n: Int,
  way: Way,
  tilts: Column<i32>,
  turns: Column<i32>,
  edit poses: Poses,
) {
  require 0 <= n < @path.batches.size
  proved require every at in 0..batch_size {
    tilts[at] == @path.batches[n].tilt(at) and turns[at] == @path.batches[n].turn(at)
  }

  claim @are_angles_of(n, way, poses)
  claim poses.x == old poses.x and poses.y == old poses.y and poses.z == old poses.z

  proof toolpath.has_moves(@path, n)
  (batch, shifts) = (@path.batches[n], @windings[Int(way)].shifts)
  first = Turn(batch.course + shifts.at(batch.start))
  for at in 0..batch_size { poses.tilt[at] = way.sign * tilts[at] }
  for at in 0..batch_size { poses.turn[at] = first + turns[at] }
  if shifts.is_steady(batch.start, batch.end()) { return }

  for at in 0..batch_size {
    poses.turn[at] = batch.course + turns[at] + shifts.at(batch.start + min(at, batch.size - 1))
  }
}

// Returns the nth batch's poses, with every slide at 0.
pub fn Converter.angles(self, n: Int, way: Way) -> Poses {
  require 0 <= n < @path.batches.size
  claim @are_angles_of(n, way, result)

  var tilts = [i32(0); batch_size], turns = [i32(0); batch_size], poses = Poses {}
  @path.batches[n].unpack(:tilt, edit tilts)
  @path.batches[n].unpack(:turn, edit turns)
  @set_angles(n, way, tilts, turns, edit poses)
  poses
}

// Returns the index of the first batch that has a table angle beyond its travel, for each way.
pub fn Converter.first_bad_angles(self) -> List<Int?> {
  claim result.size == 2
  claim every way: Way {
    every n in 0..(result[Int(way)] else @path.batches.size) { @are_angles_within(n, way) }
  }

  indexes = List.filled_by(@path.batches.size, n => n)
  Way.all.map(way => parallel.find_where(indexes, n => not @do_angles_fit(n, way)))
}

// Says that both table angles are within travel at each move of the nth batch.
pub spec fn Converter.are_angles_within(self, n: Int, way: Way) -> Bool {
  0 <= n < @path.batches.size
    and every move in @path.batches[n].start..@path.batches[n].start + @path.batches[n].size {
      axes.angles_in_travel(@machine.travel, @tilt(way, move), @turn(way, move))
    }
}

fn Converter.do_angles_fit(self, n: Int, way: Way) -> Bool {
  require 0 <= n < @path.batches.size
  claim result == @are_angles_within(n, way)

  proof toolpath.has_moves(@path, n)
  (batch, travel, shifts) = (@path.batches[n], @machine.travel, @windings[Int(way)].shifts)
  (tilt, turn) = (batch.outline(:tilt), batch.outline(:turn))
  base = batch.course + shifts.at(batch.start)
  if shifts.is_steady(batch.start, batch.end())
      and travel.allows_angles(way.sign * tilt.floor(), base + turn.floor())
      and travel.allows_angles(way.sign * tilt.ceiling(), base + turn.ceiling()) {
    return true
  }

  poses = @angles(n, way)
  for at in 0..batch.size {
    if not travel.allows_angles(poses.tilt[at], poses.turn[at]) { return false }
  }

  true
}
