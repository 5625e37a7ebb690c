import random
import ./job { TiltAxis }
import ./plain { Move }
import ./samples

// Favors the ends of the range and the numbers near 0, where a conversion is likeliest to slip.
fn awkward(edit rng: random.Rng, size: F64) -> F64 {
  sign = if rng.below(2) == 0 { size } else { -size }
  match rng.below(6) {
    0 => 0.0
    1 => sign
    2 => sign * rng.float() * 2e-6
    else => sign * rng.float()
  }
}

fn awkward_vector(edit rng: random.Rng, size: F64) -> Vec3<F64> {
  vec3(awkward(edit rng, size), awkward(edit rng, size), awkward(edit rng, size))
}

// Converts the moves, lets `spoil` change each batch's poses, and converts those back.
fn worst_drift(machine: Machine, setup: Setup, moves: [Move], spoil: fn(edit Poses)) -> Drift {
  converter = samples.converter(machine, moves)
  var drift = Drift { tip: 0.0, direction: 0.0 }, unpacked = Unpacked.new(), poses = Poses {}
  for n, batch in converter.path.batches {
    converter.convert(n, converter.placement(setup), edit unpacked, edit poses)
    spoil(edit poses)
    drift.include(machine, setup, batch, unpacked, poses)
  }

  drift
}

fn worst_plain_tip_drift(machine: Machine, setup: Setup, moves: [Move]) -> F64 {
  converter = samples.converter(machine, moves)
  var worst = 0.0, unpacked = Unpacked.new(), poses = Poses {}
  for n, batch in converter.path.batches {
    converter.convert(n, converter.placement(setup), edit unpacked, edit poses)
    for at in 0..batch.size {
      worst = max(worst, tip_drift(machine, setup.spot, unpacked, poses, at))
    }
  }

  worst
}

test "converting back gives the path, up to the largest lengths allowed" (
  seed: u32,
  tilt_axis: TiltAxis,
  way: Way,
  is_endless: Bool,
) {
  var rng = random.new(seed), machine = samples.machine(tilt_axis), moves = List<Move>()
  machine.tilt_pivot = awkward_vector(edit rng, 10_000.0)
  machine.turn_pivot = awkward_vector(edit rng, 10_000.0)
  if is_endless { machine.travel.turn = none }
  spot = Spot { name: "far", offset: awkward_vector(edit rng, 10_000.0) }
  for line in 1..=300 {
    moves.push(Move {
      tip: awkward_vector(edit rng, 10_000.0),
      direction: awkward_vector(edit rng, 1.0).normalize() else up,
      tool_length: awkward(edit rng, 10_000.0).abs(),
      line,
    })
  }

  drift = worst_drift(machine, Setup { spot, way }, moves, (edit _) => {})
  expect drift.tip <= 0.000087 and drift.direction <= 0.00009

  tilted = moves.filter(move => move.direction.cross(up).length().to_degrees() > 0.00009)
  expect worst_drift(machine, Setup { spot, way }, tilted, (edit _) => {}).direction <= 0.000071

  poses = samples.poses(samples.converter(machine, moves), Setup { spot, way })
  expect (millionths(drift.tip), millionths(drift.direction))
    == plain.drift(moves, poses, machine, spot)
  expect (drift.tip - worst_plain_tip_drift(machine, Setup { spot, way }, moves)).abs()
    < tip_error / 10.0
}

test "a pose that's two counts off on any axis is noticed" {
  machine = samples.machine(:a)
  spot = Spot { name: "middle", offset: Vec3.zero() }
  moves = List.filled(40, samples.move(Vec3.zero(), vec3(1.0, 0.0, 0.0)))
  setup = Setup { spot, way: :positive }
  expect worst_drift(machine, setup, moves, (edit _) => {}).is_tolerable()

  (at, axis) = (each(0, 17, 39), each(axes.Axis.all))
  drift = worst_drift(machine, setup, moves, (edit poses) => match axis {
    :x => poses.x[at] += 2
    :y => poses.y[at] += 2
    :z => poses.z[at] += 2
    :tilt => poses.tilt[at] += 2
    :turn => poses.turn[at] += 2
  })

  expect not drift.is_tolerable()
}

test "a direction's drift is estimated closely, and a wrong angle is noticed" (seed: u32) {
  var rng = random.new(seed), angles = Angles {}, scratch = [[0.0; 256]; 4]
  direction = vec3(0.5 + rng.float(), rng.float() - 0.5, rng.float() - 0.5)
  directions = [[direction.x; 256], [direction.y; 256], [direction.z; 256]]
  angles.measure(directions)

  pose = Pose { x: 0, y: 0, z: 0, tilt: angles.tilts[0], turn: angles.headings[0] }
  drift = direction_drift(samples.machine(:b), direction, pose)
  expect (estimate_direction_drift(directions, angles, edit scratch) - drift).abs() < 1e-12

  at = rng.below(256)
  match rng.below(3) {
    0 => angles.tilts[at] += 2
    1 => angles.headings[at] += 3
    else => angles.tilts[at] += 1_800_000
  }

  expect estimate_direction_drift(directions, angles, edit scratch) > tolerance.direction
}
