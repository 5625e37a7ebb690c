// A value for each move, where it seldom changes.

// Each change has the index of the first move that it applies to.
pub type Runs<T> { pub readonly first: T, pub readonly changes: List<(Int, T)> }
  claim every change in @changes { change.0 > 0 }
  claim every later in 0..@changes.size {
    every earlier in 0..later { @changes[earlier].0 < @changes[later].0 }
  }

// Unlike `==` it holds of a NaN, and unlike `identical` it holds of 0 and -0.
pub spec fn is_same<T: Equal>(a: T, b: T) -> Bool { identical(a, b) or a == b }

// The value of the last change that's at or before a move.
pub spec fn Runs.value<T: Plain>(self, at: Int) -> T {
  opaque

  value_among(@first, @changes, at)
}

spec fn value_among<T: Plain>(first: T, changes: [(Int, T)], at: Int) -> T {
  (from, value) = changes.last() else return first
  if from <= at { value } else { value_among(first, changes[..changes.size - 1], at) }
}

// Changes that come after a move make no difference to it.
proof fn later_changes_wait<T: Plain>(first: T, changes: [(Int, T)], passed: Int, at: Int) {
  require 0 <= passed <= changes.size, every n in passed..changes.size { changes[n].0 > at }
  decreases changes.size
  claim identical(value_among(first, changes, at), value_among(first, changes[..passed], at))

  if passed < changes.size {
    later_changes_wait(first, changes[..changes.size - 1], passed, at)
  }
}

pub fn Runs.of<T: Plain>(first: T) -> Runs<T> {
  claim every at: Int { identical(result.value(at), first) }

  Runs { first, changes: [] }
}

// Sets the value from `at` on.
pub fn Runs.set_from<T: Plain + Equal>(edit self, at: Int, value: T) {
  require at >= 0
  claim every n: Int {
    if n >= at { is_same(@value(n), value) }
  }

  claim every n in 0..at { identical(@value(n), (old self).value(n)) }

  while @changes.last() is some((from, _)) and from >= at { _ = @changes.pop() }

  if at == 0 {
    @first = value
  } else if value != (@changes.last()?.1 else @first) {
    @changes.push((at, value))
  }
}

fn Runs.changes_up_to<T: Plain>(self, at: Int) -> Int {
  claim 0 <= result <= @changes.size
  claim every n, change in @changes { (n < result) == (change.0 <= at) }

  @changes.partition_point(change => change.0 <= at)
}

pub fn Runs.at<T: Plain>(self, at: Int) -> T {
  claim identical(result, @value(at))

  passed = @changes_up_to(at)
  proof later_changes_wait(@first, @changes, passed, at)
  if passed == 0 { @first } else { @changes[passed - 1].1 }
}

// Says whether the value is the same all through `start..end`.
pub fn Runs.is_steady<T: Plain>(self, start: Int, end: Int) -> Bool {
  claim if result {
    every at in start..end { identical(@value(at), @value(start)) }
  }

  @changes_up_to(start) == @changes_up_to(end - 1)
}

pub inline fn Runs.fill<T: Plain>(self, edit values: [T]) {
  claim every at, value in values { identical(value, @value(at)) }

  var start = 0, value = @first
  for (at, next) in @changes {
    values[start..at].fill(value)
    (start, value) = (at, next)
  }

  values[start..].fill(value)
}

test "runs give what a list would" (changes: List<(Bool, Bool)>) {
  var runs = Runs.of(false), list = List.filled(changes.size + 1, false), at = 0
  for (moves_on, value) in changes {
    at += Int(moves_on)
    runs.set_from(at, value)
    list[at..].fill(value)
  }

  var filled = List.filled(list.size, true)
  runs.fill(edit filled)
  expect filled == list and List.filled_by(list.size, n => runs.at(n)) == list

  (start, end) = (at / 4, at - at / 4 + 1)
  expect runs.is_steady(start, end) == list[start..end].all(value => value == list[start])
}
