import random
import ./plain
import ./samples { span }

// Returns C for each move, in degrees.
fn in_degrees(headings: [Int], offset: Int, travel: Span?) -> List<Int> {
  lines = headings.map(heading => {
    radians = F64(heading).to_radians()
    "0 0 0 {radians.cos()} {radians.sin()} 0\n"
  })

  path =
    samples.parse(lines.join(""), samples.job_with(samples.machine(:b), Map.of_pairs([("1", 0.0)])))
  shifts = Winding.new(path, i32(offset * 10_000), travel).shifts
  moves = samples.kept_moves(path)
  List.filled_by(moves.size, at => (moves[at].turn + shifts.at(at)) / 10_000)
}

test "an endless table always takes the short way" {
  expect in_degrees([90, 170, -110, 0, 120], 0, none) == [90, 170, 250, 360, 480]
  expect in_degrees([90, 170, -110], 180, none) == [-90, -10, 70]
}

test "C starts where the whole path fits, and no further out than it needs to" {
  expect in_degrees([90, 170, -110, 0, 120], 0, span(-360, 360)) == [-270, -190, -110, 0, 120]
  expect in_degrees([90, 170, -110], 0, span(-9999, 9999)) == [90, 170, 250]
}

test "C unwinds at the end of its travel, far enough to last" {
  expect in_degrees([0, 120, -120, 0], 0, span(-200, 200)) == [0, 120, -120, 0]
  expect in_degrees([0, 120, -120, 0, 120, -120, 0, 120, -120, 0, 120, -120], 0, span(-360, 360))
    == [-360, -240, -120, 0, 120, 240, 360, -240, -120, 0, 120, 240]
}

test "a heading that's out of reach is put as near to the travel as it gets" {
  expect in_degrees([0, 100], 0, span(0, 90)) == [0, 100]
  expect in_degrees([0, 90, -100], 0, span(0, 90)) == [0, 90, -100]
  expect in_degrees([-170], 0, span(0, 90)) == [190]
}

test "rocking by half turns doesn't wind C up" {
  expect in_degrees([0, 180, 0, 180, 0, 180], 0, span(-360, 360)) == [0, 180, 0, 180, 0, 180]
}

test "half a turn goes the way that needs no unwinding later" {
  expect in_degrees([0, 180, -170, -150], 0, span(-200, 200)) == [0, -180, -170, -150]
}

type Step = Int where -4 <= it <= 4
type Reach = Int where 4 <= it <= 20
type Steps = List<Step> where 1 <= it.size <= 40

test "C unwinds no more often than it has to" (steps: Steps, below: Reach, above: Reach) {
  // Coarse steps make ties with the limits common, and those of 45 degrees make half turns too.
  size = each(40, 45)
  headings = steps.map(step => step * size)
  (low, high) = (-below * size, above * size)
  turns = in_degrees(headings, 0, span(low, high))
  expect turns.all(turn => low <= turn <= high)

  // Tries every winding of every move, and keeps the fewest unwindings that lead to each.
  var best = List<(Int, Int)>()
  for heading in headings {
    windings = List.filled_by(9, n => heading + (n - 4) * 360).filter(turn => low <= turn <= high)
    best = windings.map(turn => {
      (turn, best.map(((from, count)) => count + Int((turn - from).abs() > 180)).min() else 0)
    })
  }

  unwindings = List.filled_by(turns.size - 1, at => Int((turns[at + 1] - turns[at]).abs() > 180))
  expect best.map(((_, count)) => count).min() == unwindings.sum()
}

test "up to the first move that's out of reach, C is in travel and is wound as the plain version winds it" (
  seed: u32,
  is_negative: Bool,
) {
  var rng = random.new(seed), heading = rng.below(360), step = 0
  headings = List.filled_by(1 + rng.below(900), _ => {
    if rng.below(100) == 0 { step = rng.below(7) - 3 }
    heading += if rng.below(300) == 0 { rng.below(360) } else { step }
    (heading + 179).floor_mod(360) - 179
  })

  (low, offset) = (rng.below(900) - 700, if is_negative { 180 } else { 0 })
  high = low + 300 + rng.below(900)
  wanted = plain.wind(headings.map(h => i32(h * 10_000)), i32(offset * 10_000), span(low, high))
  for at, turn in in_degrees(headings, offset, span(low, high)) {
    expect turn * 10_000 == wanted[at] and (turn - headings[at] - offset) % 360 == 0
    if not (low <= turn <= high) {
      expect low + (turn - low).floor_mod(360) > high
      break
    }
  }
}
