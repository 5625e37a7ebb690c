import sim
import tasks
import vectors { Vec3, vec3 }
import ./job { Spot }
import ./samples

const setup = Setup { spot: Spot { name: "middle", offset: Vec3.zero() }, way: :positive }

// X is one count beyond its limit at move 300, and a whole unit beyond at move 600.
fn two_bumps() -> Converter {
  var moves = List.filled(700, samples.move(Vec3.zero(), vec3(0.0, 0.0, 1.0)))
  (moves[300].tip.x, moves[600].tip.x) = (246.0001, 247.0)
  samples.converter(samples.machine(:a), moves)
}

const true_tally = Tally {
  rooms: [-10_000, 1_920_000, 1_800_000],
  tightest: [2, 0, 0],
  first_bad: 1,
}

test "a verdict needs a move for each of its rooms, and one for its offence" {
  converter = two_bumps()
  expect verdict_of(converter, setup, true_tally, none).offence?.at == 300

  var tally = true_tally
  match each(0..3) {
    0 => tally.rooms[each(0..3)] += each(-1, 1)
    1 => tally.tightest[0] = 1
    else => tally.first_bad = 0
  }

  sim.allow_panics(1)
  expect tasks.isolated(() => verdict_of(converter, setup, tally, none)) fails tasks.StopReport {
    ..,
  }
}

test "the full check finds an earlier offence, a missed one, or a tighter move" {
  converter = two_bumps()
  verdict = verdict_of(converter, setup, true_tally, none)
  expect agrees_in_full(converter, verdict)

  // Only the full check can tell that these are wrong.
  for tally in [
    Tally { ..true_tally, first_bad: 2 },
    Tally { ..true_tally, first_bad: 3 },
    Tally { ..true_tally, rooms: [-1, 1_920_000, 1_800_000], tightest: [1, 0, 0] },
  ] {
    expect not agrees_in_full(converter, verdict_of(converter, setup, tally, none))
  }

  offence = verdict.offence else panic("it's rejected")
  expect not agrees_in_full(converter, Verdict {
    ..verdict,
    offence: Offence { ..offence, at: 301 },
  })
}
