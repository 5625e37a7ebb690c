import random
import vectors { Vec3, vec3 }
import ./job { Spot, TiltAxis }
import ./lean { Way }
import ./plain
import ./samples

// Converts the whole path, and looks at each axis of each move in turn.
fn plain_verdict(converter: Converter, setup: Setup) -> Verdict {
  poses = samples.poses(converter, setup)
  travel = converter.machine.travel
  offence =
    plain.first_offence(poses, travel).map(at => Offence { at, line: at + 2, pose: poses[at] })
  Verdict { setup, rooms: plain.rooms(poses, travel), offence }
}

const middle = Spot { name: "middle", offset: Vec3.zero() }

type MoveCount = Int where 1 <= it <= 800

test "the survey agrees with looking at every pose" (
  seed: u32,
  count: MoveCount,
  tilt_axis: TiltAxis,
  has_narrow_turn: Bool,
) {
  // The path spreads as it goes, so that setups meet their limits at different places.
  var rng = random.new(seed), machine = samples.machine(tilt_axis)
  if has_narrow_turn { machine.travel.turn = samples.span(-179, 179) }
  moves = List.filled_by(count, n => {
    tip = vec3(rng.float() - 0.5, rng.float() - 0.5, rng.float()).scale(F64(n) / 4.0)
    samples.move(tip, vec3(rng.float() - 0.5, rng.float() - 0.5, 1.0 - F64(n) / 700.0))
  })

  spots = [middle, Spot { name: "edge", offset: vec3(150.0, -40.0, 30.0) }]
  setups = spots.flat_map(spot => Way.all.map(way => Setup { spot, way }))

  converter = samples.converter(machine, moves)
  expect judge(converter, setups) == setups.map(setup => plain_verdict(converter, setup))
}

test "one count beyond a limit is found at the edge of any batch, and a touch is allowed" {
  at = each(0, 255, 256, 8447, 8448, 9000)
  var moves = List.filled(9001, samples.move(vec3(246.0, 0.0, 0.0), vec3(0.0, 0.0, 1.0)))
  machine = samples.machine(:a)
  setups = [Setup { spot: middle, way: :positive }]
  touching = judge(samples.converter(machine, moves), setups)[0]
  expect touching.offence is none and touching.room() == 0

  moves[9000].tip.x = 300.0
  moves[at].tip.x = 246.0001
  offence = judge(samples.converter(machine, moves), setups)[0].offence
  expect offence?.at == at and offence?.pose.x == 2_500_001
}

type Twist = Int where -20 <= it <= 20

test "on a long smooth path, the batches that it skips hide nothing" (
  seed: u32,
  tilt_axis: TiltAxis,
  twist: Twist,
) {
  // A dent of a few counts in a path that repeats itself is the hardest thing to see.
  var rng = random.new(seed), machine = samples.machine(tilt_axis)
  machine.travel.turn = none
  (lean, sway, dent) = (rng.float(), rng.float() / 4.0, rng.below(3600))
  moves = List.filled_by(3600, n => {
    (around, tilt) = (F64(n * twist) / 4000.0, lean + sway * (F64(n) / 300.0).sin())
    direction = vec3(tilt.sin() * around.cos(), tilt.sin() * around.sin(), tilt.cos())
    samples.move(direction.scale(if n == dent { 60.001 } else { 60.0 }), direction)
  })

  converter = samples.converter(machine, moves)
  setups = List.filled_by(18, n => {
    offset = vec3(rng.float() - 0.5, rng.float() - 0.5, rng.float() / 4.0).scale(F64(n * 20))
    Setup { spot: Spot { name: "{n}", offset }, way: Way.all[n % 2] }
  })

  expect judge(converter, setups) == setups.map(setup => plain_verdict(converter, setup))
}
