import ./samples { span }

fn in_degrees(headings: [Int], offset: Int, travel: Span?) -> List<Int> {
  wind(headings.map(h => i32(h * 10_000)), i32(offset * 10_000), travel).map(turn => turn / 10_000)
}

test "an endless table always takes the short way" {
  expect in_degrees([90, 170, -110, 0, 120], 0, none) == [90, 170, 250, 360, 480]
  expect in_degrees([90, 170, -110], 180, none) == [-90, -10, 70]
}

test "C starts where the whole path fits, and no further out than it needs to" {
  expect in_degrees([90, 170, -110, 0, 120], 0, span(-360, 360)) == [-270, -190, -110, 0, 120]
  expect in_degrees([90, 170, -110], 0, span(-9999, 9999)) == [90, 170, 250]
}

test "C unwinds at the end of its travel, far enough to last" {
  expect in_degrees([0, 120, -120, 0], 0, span(-200, 200)) == [0, 120, -120, 0]
  expect in_degrees([0, 120, -120, 0, 120, -120, 0, 120, -120, 0, 120, -120], 0, span(-360, 360))
    == [-360, -240, -120, 0, 120, 240, 360, -240, -120, 0, 120, 240]
}

test "a heading that's out of reach is put as near to the travel as it gets" {
  expect in_degrees([0, 100, -100, 10], 0, span(0, 90)) == [0, 100, -100, 10]
  expect in_degrees([-170], 0, span(0, 90)) == [190]
}

test "rocking by half turns doesn't wind C up" {
  expect in_degrees([0, 180, 0, 180, 0, 180], 0, span(-360, 360)) == [0, 180, 0, 180, 0, 180]
}

// Steps of 40 degrees make ties with the limits common, and exact half turns impossible.
type Step = Int where -4 <= it <= 4
type Reach = Int where 4 <= it <= 20
type Steps = List<Step> where 1 <= it.size <= 40

test "C unwinds no more often than it has to" (steps: Steps, below: Reach, above: Reach) {
  headings = steps.map(step => step * 40)
  (low, high) = (-below * 40, above * 40)
  turns = in_degrees(headings, 0, span(low, high))
  expect turns.all(turn => low <= turn <= high)

  // Tries every winding of every move, and keeps the fewest unwindings that lead to each.
  var best = List<(Int, Int)>()
  for heading in headings {
    windings = List.filled_by(9, n => heading + (n - 4) * 360).filter(turn => low <= turn <= high)
    best = windings.map(turn => {
      (turn, best.map(((from, count)) => count + Int((turn - from).abs() > 180)).min() else 0)
    })
  }

  unwindings = List.filled_by(turns.size - 1, at => Int((turns[at + 1] - turns[at]).abs() > 180))
  expect best.map(((_, count)) => count).min() == unwindings.sum()
}
