import random
import vectors { Vec3, vec3 }
import ./generated
import ./job { Spot, TiltAxis }
import ./lean { Way }
import ./plain
import ./samples

// Converts the whole path, and looks at each axis of each move in turn.
fn plain_verdict(converter: Converter, setup: Setup) -> Verdict {
  poses = samples.poses(converter, setup)
  travel = converter.machine.travel
  offence =
    plain.first_offence(poses, travel).map(at => Offence { at, line: at + 2, pose: poses[at] })
  Verdict { setup, rooms: plain.rooms(poses, travel), offence }
}

const middle = Spot { name: "middle", offset: Vec3.zero() }

type MoveCount = Int where 1 <= it <= 800

test "the survey agrees with looking at every pose" (
  seed: u32,
  count: MoveCount,
  tilt_axis: TiltAxis,
  has_narrow_turn: Bool,
) {
  // The path spreads as it goes, so that setups meet their limits at different places.
  var rng = random.new(seed), machine = samples.machine(tilt_axis)
  if has_narrow_turn { machine.travel.turn = samples.span(-179, 179) }
  moves = List.filled_by(count, n => {
    tip = vec3(rng.float() - 0.5, rng.float() - 0.5, rng.float()).scale(F64(n) / 4.0)
    samples.move(tip, vec3(rng.float() - 0.5, rng.float() - 0.5, 1.0 - F64(n) / 700.0))
  })

  spots = [middle, Spot { name: "edge", offset: vec3(150.0, -40.0, 30.0) }]
  setups = spots.flat_map(spot => Way.all.map(way => Setup { spot, way }))

  converter = samples.converter(machine, moves)
  expect judge(converter, setups) == setups.map(setup => plain_verdict(converter, setup))
}

test "one count beyond a limit is found at the edge of any batch, and a touch is allowed" {
  at = each(0, 255, 256, 8447, 8448, 9000)
  var moves = List.filled(9001, samples.move(vec3(246.0, 0.0, 0.0), vec3(0.0, 0.0, 1.0)))
  machine = samples.machine(:a)
  setups = [Setup { spot: middle, way: :positive }]
  touching = judge(samples.converter(machine, moves), setups)[0]
  expect touching.offence is none and touching.room() == 0

  moves[9000].tip.x = 300.0
  moves[at].tip.x = 246.0001
  offence = judge(samples.converter(machine, moves), setups)[0].offence
  expect offence?.at == at and offence?.pose.x == 2_500_001
}

test "the first offence and the least room may be in different cores' tasks" {
  // A task of the last sweep has 65,536 moves, and no sample of the path has any of these.
  (first, worst) = each((65_535, 131_071), (65_536, 131_072), (300, 65_535), (131_071, 131_072))
  var file = ""
  for n in 0..140_000 {
    file.add(if n == first { "246.0001" } else if n == worst { "247" } else { "0" })
    file.add(" 0 0 0 0 1\n")
  }

  machine = samples.machine(:a)
  path = samples.parse(file, samples.job_with(machine, Map.of_pairs([("1", 100.0)])))
  verdict = judge(Converter.new(machine, path), [Setup { spot: middle, way: :positive }])[0]
  expect verdict.offence?.at == first and verdict.rooms == [-10_000, 1_920_000, 1_800_000]
}

type Twist = Int where -20 <= it <= 20

test "on a long smooth path, the batches that the survey skips hide nothing" (
  seed: u32,
  tilt_axis: TiltAxis,
  twist: Twist,
) {
  // A dent of a few counts in a path that repeats itself is the hardest thing to see.
  var rng = random.new(seed), machine = samples.machine(tilt_axis)
  machine.travel.turn = none
  (lean, sway, dent) = (rng.float(), rng.float() / 4.0, rng.below(3600))
  moves = List.filled_by(3600, n => {
    (around, tilt) = (F64(n * twist) / 4000.0, lean + sway * (F64(n) / 300.0).sin())
    direction = vec3(tilt.sin() * around.cos(), tilt.sin() * around.sin(), tilt.cos())
    samples.move(direction.scale(if n == dent { 60.001 } else { 60.0 }), direction)
  })

  converter = samples.converter(machine, moves)
  setups = List.filled_by(18, n => {
    offset = vec3(rng.float() - 0.5, rng.float() - 0.5, rng.float() / 4.0).scale(F64(n * 20))
    Setup { spot: Spot { name: "{n}", offset }, way: Way.all[n % 2] }
  })

  expect judge(converter, setups) == setups.map(setup => plain_verdict(converter, setup))
}

// Returns what a sweep makes of a path of one batch, given what was known before it.
fn swept(converter: Converter, machine: Machine, setup: Setup, known: Tally) -> Tally {
  placements = [converter.placement(setup)]
  var sweep = Sweep.new(machine, placements, [known])
  sweep.run(converter.path.batches, 0, 1, 1)
  sweep.tallies[0]
}

// The travel is this much wider than what the poses use. It's wider still at one end of each slide,
// so that either end may decide.
fn fitted(edit rng: random.Rng, machine: Machine, poses: [Pose], room: Int) -> Machine {
  [x, y, z] = [axes.Axis.x, :y, :z].map(axis => {
    used = poses.map(pose => pose.at(axis))
    (low, high) = ((used.min() else 0) - room, (used.max() else 0) + room)
    extra = [10, 1_000_000, 1_000_000_000][rng.below(3)]
    if rng.below(2) == 0 {
      Span { low: i32(low - extra), high: i32(high) }
    } else {
      Span { low: i32(low), high: i32(high + extra) }
    }
  }) else panic("there are three slides")

  Machine { ..machine, travel: axes.Travel { ..machine.travel, x, y, z } }
}

test "no batch is passed over if it matters by one count" {
  set_time_limit(120s)
  var rng = random.new(2)
  for _ in 0..3000 {
    size = [0.001, 1.0, 100.0, 5000.0][rng.below(4)]
    converter = generated.any_arc(edit rng, size)
    spot = Spot { name: "any", offset: generated.sparse_point(edit rng, size) }
    setup = Setup { spot, way: Way.all[rng.below(2)] }
    poses = samples.poses(converter, setup)

    // It leaves each slide one count less room than the batches before it did.
    room = rng.below(1_000_000)
    roomy = fitted(edit rng, converter.machine, poses, room)
    expect swept(converter, roomy, setup, Tally { rooms: [room + 1; 3], first_bad: 1 })
      == Tally { rooms: [room; 3], first_bad: 1 }

    // One slide passes its limit by one count, and a later batch is known to be far worse.
    tight = fitted(edit rng, converter.machine, poses, -1).travel
    for travel in [
      axes.Travel { ..roomy.travel, x: tight.x },
      axes.Travel { ..roomy.travel, y: tight.y },
      axes.Travel { ..roomy.travel, z: tight.z },
    ] {
      known = Tally { rooms: [-100_000_000; 3], first_bad: 1 }
      expect swept(converter, Machine { ..roomy, travel }, setup, known)
        == Tally { ..known, first_bad: 0 }
    }
  }
}
