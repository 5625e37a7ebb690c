// Finds the moves where the table swings abruptly.

pub spec fn is_jump(from: Int, to: Int, most: Int) -> Bool { to - from > most or from - to > most }

spec fn swings_at(tilts: [i32], turns: [Int], max_swing: Int, at: Int) -> Bool {
  1 <= at < tilts.size
    and at < turns.size
    and (is_jump(tilts[at - 1], tilts[at], max_swing)
      or is_jump(turns[at - 1], turns[at], max_swing))
}

// Returns the index of each move that changes a table angle by more than `max_swing` counts.
pub fn find(tilts: [i32], turns: [Int], max_swing: Int) -> List<Int> {
  require tilts.size == turns.size

  claim every at in result { swings_at(tilts, turns, max_swing, at) }
  claim every at in 1..tilts.size {
    if swings_at(tilts, turns, max_swing, at) { result.has(at) }
  }

  // They're in order, and none is there twice.
  claim every later in 0..result.size {
    every earlier in 0..later { result[earlier] < result[later] }
  }

  var found = List<Int>()
  for at in 1..tilts.size {
    tilted = (Int(tilts[at]) - tilts[at - 1]).abs()
    turned = (turns[at] - turns[at - 1]).abs()
    if max(tilted, turned) > max_swing { found.push(at) }
  }

  found
}

test "a swing is more than the limit, on either axis and in either direction" {
  expect find([0, 30, 61, 30, 30, 30, 30], [500, 470, 470, 470, 501, 470, 470], 30) == [2, 3, 4, 5]
  expect find([90], [180], 0) == []
}
