import math { pi }
import random
import vectors { Vec3, vec3 }
import ./job { Machine, TiltAxis }
import ./plain
import ./samples

fn in_degrees(machine: Machine, directions: [Vec3<F64>]) -> List<(F64, F64)> {
  moves = directions.map(direction => samples.move(Vec3.zero(), direction))
  path = samples.converter(machine, moves).path
  samples.kept_moves(path).map(move => (F64(move.tilt) / 1e4, F64(move.turn) / 1e4))
}

fn angles(tilt_axis: TiltAxis, i: F64, j: F64, k: F64) -> (F64, F64) {
  in_degrees(samples.machine(tilt_axis), [vec3(i, j, k)])[0]
}

// By ISO 841, a positive A leans the cutter toward the part's -Y, and a positive B toward its +X.
test "the angles have the standard signs" {
  expect angles(:a, 0.0, -1.0, 1.0) == (45.0, 0.0)
  expect angles(:a, 1.0, 0.0, 0.0) == (90.0, 90.0)
  expect angles(:a, 1.0, 1.0, 1.0) == (54.7356, 135.0)
  expect angles(:b, 1.0, 0.0, 1.0) == (45.0, 0.0)
  expect angles(:b, 0.0, -1.0, -1.0) == (135.0, -90.0)
  expect angles(:b, 0.0, 0.0, -1.0) == (180.0, 0.0)
}

test "C stays put while the cutter is upright, and starts where it's first needed" {
  nearly_up = vec3(-1e-9, 1e-9, 1.0)
  path = [nearly_up, vec3(0.0, 1.0, 1.0), nearly_up, vec3(1.0, 0.0, 0.0), vec3(0.0, 1e-9, -1.0)]
  expect in_degrees(samples.machine(:b), path)
    == [(0.0, 90.0), (45.0, 90.0), (0.0, 90.0), (90.0, 0.0), (180.0, 0.0)]
}

test "a path that never tilts rests as near to C 0 as it can" {
  var machine = samples.machine(:a)
  machine.travel.turn = samples.span(200, 250)
  expect in_degrees(machine, [vec3(0.0, 0.0, 1.0)]) == [(0.0, -160.0)]
}

test "every move of a long path is measured" {
  path = List.filled_by(700, at => {
    radians = (F64(at + 1) / 4.0).to_radians()
    vec3(0.0, radians.sin(), radians.cos())
  })

  expect in_degrees(samples.machine(:b), path)
    == List.filled_by(700, at => (F64(at + 1) / 4.0, 90.0))
}

fn expect_plain_angles(direction: Vec3<F64>) {
  var angles = Angles {}
  Vec3 { x, y, z } = in_range(direction)
  directions = [[x; batch_size], [y; batch_size], [z; batch_size]]
  angles.measure(directions)
  move = plain.Move { tip: Vec3.zero(), direction, tool_length: 0.0, line: 1 }
  expect plain.leans([move], samples.machine(:b)) == [(angles.tilts[9], angles.headings[9])]
}

test "an angle at a tie rounds as the unit direction's does" (seed: u32) {
  var rng = random.new(seed)
  for _ in 0..10 {
    (near, far) = ((F64(rng.below(50_000)) + 0.5) * pi / 1_800_000.0, 1.0 + rng.float())
    length = 0.1 + rng.float()
    for (tilt, heading) in [(near, far), (far, near)] {
      direction = vec3(tilt.sin() * heading.cos(), tilt.sin() * heading.sin(), tilt.cos())
      expect_plain_angles(direction.scale(length))
    }
  }
}

test "a direction that's huge, or tiny, or both has the unit direction's angles" {
  size = each(1e-320, 1e-120, 1.0, 1e10, 1e130, 1e308)
  expect_plain_angles(vec3(-size, each(-5e-324, -1e-200, -1e-16, 0.0), size))
}

// Returns a direction of any length and heading that's this far from straight up, or from straight
// down if `k` is -1.
fn off_axis(edit rng: random.Rng, degrees: F64, k: F64) -> Vec3<F64> {
  (tilt, heading) = (degrees.to_radians(), 2.0 * pi * rng.float())
  vec3(tilt.sin() * heading.cos(), tilt.sin() * heading.sin(), k * tilt.cos())
    .scale([1.0, 25.4, 1e-99, 1e-290, 1e119, 1e300][rng.below(6)])
}

fn kept(tilt_axis: TiltAxis, directions: [Vec3<F64>]) -> List<samples.Kept> {
  sheet = samples.job_with(samples.machine(tilt_axis), Map.of_pairs([("1", 100.0)]))
  file = directions.map(v => "0 0 0 {v.x} {v.y} {v.z}\n").join("")
  samples.kept_moves(samples.parse(file, sheet))
}

test "no angle of a path changes if moves along C are up to 0.00009 degrees off it" (
  seed: u32,
  tilt_axis: TiltAxis,
) {
  var rng = random.new(seed), exact = List<Vec3<F64>>(), rounded = List<Vec3<F64>>()
  rarity = [2, 200][rng.below(2)]
  for _ in 0..=rng.below(600) {
    k = [1.0, -1.0][rng.below(2)]
    if rng.below(rarity) == 0 {
      tilted = off_axis(edit rng, 30.0, k)
      exact.push(tilted)
      rounded.push(tilted)
    } else {
      degrees = 0.00009 * [1.0, rng.float()][rng.below(2)]
      exact.push(vec3(0.0, 0.0, k))
      rounded.push(off_axis(edit rng, degrees, k))
    }
  }

  expect kept(tilt_axis, rounded) == kept(tilt_axis, exact)
}

test "a move over 0.00009 degrees off the C axis stays tilted" (seed: u32, tilt_axis: TiltAxis) {
  var rng = random.new(seed)
  path = [1.0, -1.0].map(k => off_axis(edit rng, 0.000_090_000_001, k))
  expect kept(tilt_axis, path).map(move => move.tilt) == [1, 1_799_999]
}

test "a measured tilt is along C just when its direction is" (seed: u32) {
  var rng = random.new(seed), directions = [[0.0; batch_size]; 3], angles = Angles {}
  for at in 0..batch_size {
    (degrees, k) = ([0.00009, 0.0003 * rng.float()][rng.below(2)], [1.0, -1.0][rng.below(2)])
    Vec3 { x, y, z } = in_range(off_axis(edit rng, degrees, k))
    (directions[0][at], directions[1][at], directions[2][at]) = (x, y, z)
  }

  angles.measure(directions)
  for at, tilt in angles.tilts {
    expect is_tilt_along_c(tilt) == is_along_c(direction_at(directions, at))
  }
}
