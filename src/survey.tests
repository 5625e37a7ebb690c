import random
import vectors { Vec3, vec3 }
import ./axes { Axis, Span }
import ./job { Spot, TiltAxis }
import ./samples

fn span_of(poses: [Pose], axis: Axis) -> Span {
  positions = poses.map(pose => i32(pose.at(axis))).sorted()
  Span { low: positions[0], high: positions[positions.size - 1] }
}

// Converts the whole path, and looks at each axis of each move in turn.
fn plain_verdict(converter: Converter, setup: Setup) -> Verdict {
  poses = samples.poses(converter, setup)
  reach = Reach { x: span_of(poses, :x), y: span_of(poses, :y), z: span_of(poses, :z) }
  for at, pose in poses {
    for axis in Axis.all {
      limits = converter.machine.travel.of(axis) else continue
      if pose.at(axis) < limits.low or pose.at(axis) > limits.high {
        return Verdict { setup, reach, offence: Offence { at, line: at + 2, pose } }
      }
    }
  }

  Verdict { setup, reach, offence: none }
}

const middle = Spot { name: "middle", offset: Vec3.zero() }

type MoveCount = Int where 1 <= it <= 800

test "the survey agrees with looking at every pose" (
  seed: u32,
  count: MoveCount,
  tilt_axis: TiltAxis,
  has_narrow_turn: Bool,
) {
  // The path spreads as it goes, so that setups meet their limits at different places.
  var rng = random.new(seed), machine = samples.machine(tilt_axis)
  if has_narrow_turn { machine.travel.turn = samples.span(-179, 179) }
  moves = List.filled_by(count, n => {
    tip = vec3(rng.float() - 0.5, rng.float() - 0.5, rng.float()).scale(F64(n) / 4.0)
    samples.move(tip, vec3(rng.float() - 0.5, rng.float() - 0.5, 1.0 - F64(n) / 700.0))
  })

  spots = [middle, Spot { name: "edge", offset: vec3(150.0, -40.0, 30.0) }]
  setups = spots.flat_map(spot => Way.all.map(way => Setup { spot, way }))

  converter = samples.converter(machine, moves)
  expect judge(converter, setups) == setups.map(setup => plain_verdict(converter, setup))
}

test "one count beyond a limit is found at the edge of any batch, and a touch is allowed" {
  at = each(0, 255, 256, 8447, 8448, 9000)
  var moves = List.filled(9001, samples.move(vec3(246.0, 0.0, 0.0), vec3(0.0, 0.0, 1.0)))
  machine = samples.machine(:a)
  setups = [Setup { spot: middle, way: :positive }]
  touching = judge(samples.converter(machine, moves), setups)[0]
  expect touching.offence is none and machine.travel.room(touching.reach) == 0

  moves[9000].tip.x = 300.0
  moves[at].tip.x = 246.0001
  offence = judge(samples.converter(machine, moves), setups)[0].offence
  expect offence?.at == at and offence?.pose.x == 2_500_001
}
