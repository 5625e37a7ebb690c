import sim
import tasks
import vectors { Vec3, vec3 }
import ./axes { Pose }
import ./job { Spot }
import ./lean { Way }
import ./samples
import ./survey { Offence }

const middle = Spot { name: "middle", offset: Vec3.zero() }

// A setup that fits, with this much room on X, Y and Z.
fn fitting(x: Int, y: Int, z: Int, way: Way = :positive) -> Verdict {
  Verdict { setup: Setup { spot: middle, way }, rooms: [x, y, z], offence: none }
}

fn rejected() -> Verdict {
  pose = Pose { x: 0, y: 0, z: 0, tilt: 1_800_000, turn: 0 }
  Verdict { ..fitting(99, 99, 99), offence: Offence { at: 0, line: 1, pose } }
}

test "the tightest slide decides, among the setups that fit" {
  expect best([fitting(90, 90, 9), rejected(), fitting(10, 10, 10)], [0, 0]) == 2
  expect best([rejected(), fitting(0, 0, 0)], [0, 0]) == 1
  expect best([rejected()], [0, 0]) is none
}

test "a tie goes to the other slides, then to fewer swings, then to the first" {
  expect best([fitting(5, 10, 90), fitting(11, 5, 11)], [0, 0]) == 1
  expect best([fitting(5, 10, 11), fitting(12, 5, 10, :negative)], [0, 9]) == 1
  expect best([fitting(5, 6, 7), fitting(7, 6, 5, :negative)], [2, 1]) == 1
  expect best([fitting(5, 6, 7), fitting(7, 6, 5, :negative)], [1, 1]) == 0
}

test "there's no plan for a setup that doesn't fit" {
  moves = [0.0, 247.0].map(x => samples.move(vec3(x, 0.0, 0.0), vec3(0.0, 0.0, 1.0)))
  converter = samples.converter(samples.machine(:a), moves)
  expect Plan.checked(converter, fitting(0, 0, 0, :negative)).setup.way == :negative

  sim.allow_panics(1)
  expect tasks.isolated(
    () => Plan.checked(converter, fitting(-99_999, 0, 0))
  ) fails tasks.StopReport { .. }
}

test "there's no plan for a setup that has less room than its verdict says" {
  moves = [0.0, 200.0].map(x => samples.move(vec3(x, 0.0, 0.0), vec3(0.0, 0.0, 1.0)))
  converter = samples.converter(samples.machine(:a), moves)
  var verdict = fitting(460_000, 1_920_000, 1_800_000)
  expect Plan.checked(converter, verdict).setup == verdict.setup

  verdict.rooms[each(0..3)] += 1
  sim.allow_panics(1)
  expect tasks.isolated(() => Plan.checked(converter, verdict)) fails tasks.StopReport { .. }
}
