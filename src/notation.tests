import random
import vectors { Vec3, vec3 }
import ./convert { Setup }
import ./job { Spot }
import ./plain
import ./samples

fn wrapped_text(turn: Int) -> Text { axes.counts_text(Notation.wrapped.written(turn)) }

test wrapped_text {
  -900_000       => "270.0000"
  7_255_000      => "5.5000"
  -1             => "359.9999"
  3_599_999      => "359.9999"
  0              => "0.0000"
  3_600_000      => "0.0000"
  -7_200_000     => "0.0000"
  11_458_253_611 => "305.3611"
}

// Every angle is a multiple of 45 degrees, so half turns and positions on a limit are common.
test "the first move that can't be wrapped is the plain version's" (seed: u32, way: Way) {
  var rng = random.new(seed), machine = samples.machine(:b), moves = List<plain.Move>()
  machine.travel.turn = samples.span(-45 * rng.below(12), 45 * (5 + rng.below(8)))
  for _ in 0..=rng.below(8) {
    heading = F64(45 * rng.below(8)).to_radians()
    move = samples.move(Vec3.zero(), vec3(heading.cos(), heading.sin(), 1.0))
    moves.grow_by([1, 1, 1, 255][rng.below(4)], move)
  }

  setup = Setup { spot: Spot { name: "middle", offset: Vec3.zero() }, way }
  converter = samples.converter(machine, moves)
  expect first_overrun(converter, way)?.at
    == plain.first_overrun(samples.poses(converter, setup), machine.travel)
}
