// A value for each move, where it seldom changes.

// Each change has the index of the first move that it applies to.
pub type Runs<T> { pub readonly first: T, pub readonly changes: List<(Int, T)> }

pub fn Runs.of<T: Plain>(first: T) -> Runs<T> { Runs { first, changes: [] } }

// Sets the value from `at` on, which mustn't be before an earlier change.
pub fn Runs.set_from<T: Plain + Equal>(edit self, at: Int, value: T) {
  if @changes.last()?.0 == at { _ = @changes.pop() }
  if at == 0 {
    @first = value
  } else if value != (@changes.last()?.1 else @first) {
    @changes.push((at, value))
  }
}

fn Runs.changes_up_to<T: Plain>(self, at: Int) -> Int {
  @changes.partition_point(change => change.0 <= at)
}

pub fn Runs.at<T: Plain>(self, at: Int) -> T {
  passed = @changes_up_to(at)
  if passed == 0 { @first } else { @changes[passed - 1].1 }
}

// Says whether the value is the same all through `start..end`.
pub fn Runs.is_steady<T: Plain>(self, start: Int, end: Int) -> Bool {
  @changes_up_to(start) == @changes_up_to(end - 1)
}

pub inline fn Runs.fill<T: Plain>(self, edit values: [T]) {
  var start = 0, value = @first
  for (at, next) in @changes {
    values[start..at].fill(value)
    (start, value) = (at, next)
  }

  values[start..].fill(value)
}

test "it gives what a list would" (changes: List<(Bool, Bool)>) {
  var runs = Runs.of(false), list = List.filled(changes.size + 1, false), at = 0
  for (moves_on, value) in changes {
    at += Int(moves_on)
    runs.set_from(at, value)
    list[at..].fill(value)
  }

  var filled = List.filled(list.size, true)
  runs.fill(edit filled)
  expect filled == list and List.filled_by(list.size, n => runs.at(n)) == list

  (start, end) = (at / 4, at - at / 4 + 1)
  expect runs.is_steady(start, end) == list[start..end].all(value => value == list[start])
}
