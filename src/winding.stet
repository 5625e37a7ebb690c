// Chooses the whole turns that make each heading a position of the C axis.
import ./axes { Span, faces_alike, full_turn, half_turn }
import ./packed { Column, Count, batch_size }
import ./runs { Runs }
import ./toolpath { Toolpath }

// Leaves an exact half turn as it is, so that a path that rocks to and fro doesn't wind C up.
fn within_half_turn(angle: Int) -> Int {
  claim faces_alike(result, angle) and -half_turn <= result <= half_turn

  if -half_turn <= angle <= half_turn { return angle }
  (angle + half_turn).floor_mod(full_turn) - half_turn
}

pub fn short_step(from: i32, to: i32) -> Int {
  claim faces_alike(from + result, to) and -half_turn <= result <= half_turn
  claim if from == to { result == 0 }

  within_half_turn(Int(to) - from)
}

// Gives how far C has gone since the first heading, if it takes the short way to each.
pub inline fn follow(headings: Column<Count>, edit turns: Column<Count>) {
  claim turns[0] == 0
  claim every at in 0..batch_size { faces_alike(headings[0] + turns[at], headings[at]) }
  claim every at in 1..batch_size {
    if headings[at] == headings[at - 1] { turns[at] == turns[at - 1] }
  }

  var crossings: u32 = 0
  for at in 1..batch_size {
    crossings |= if (headings[at] - headings[at - 1]).abs() > half_turn { 1 } else { 0 }
  }

  if crossings == 0 {
    for at in 0..batch_size { turns[at] = headings[at] - headings[0] }
    return
  }

  var turn = 0
  for at in 0..batch_size {
    invariant turn == if at == 0 { 0 } else { turns[at - 1] }
    invariant at == 0 or turns[0] == 0

    turn += short_step(headings[max(at - 1, 0)], headings[at])
    turns[at] = i32(turn)
  }
}

// Returns the fewest and the most whole turns that, added to `angle`, put it in travel.
fn turns_that_fit(angle: Int, travel: Span) -> (Int, Int) {
  claim every turns: Int {
    (result.0 <= turns <= result.1) == (travel.low <= angle + turns * full_turn <= travel.high)
  }

  (-(angle - travel.low).floor_div(full_turn), (travel.high - angle).floor_div(full_turn))
}

// Says whether the table can face this way without leaving its travel.
pub spec fn can_face(travel: Span, angle: Int) -> Bool {
  travel.low + (angle - travel.low).floor_mod(full_turn) <= travel.high
}

// Says that the first of the path's moves to be beyond C's travel, if there is one, is beyond it in
// any winding.
pub spec fn is_wound_within(path: Toolpath, shifts: Runs<Int>, travel: Span) -> Bool {
  every move in 0..path.size {
    turn = path.course(move) + shifts.value(move)
    if are_within(path, shifts, travel, move) and can_face(travel, turn) {
      travel.low <= turn <= travel.high
    }
  }
}

// Says that C is within its travel for the moves before `end`.
pub spec fn are_within(path: Toolpath, shifts: Runs<Int>, travel: Span, end: Int) -> Bool {
  every move in 0..end {
    travel.low <= path.course(move) + shifts.value(move) <= travel.high
  }
}

pub spec fn all_face(shifts: Runs<Int>, offset: Int) -> Bool {
  every move: Int { move < 0 or faces_alike(shifts.value(move), offset) }
}

// Returns what to add to each move's course to get C, which faces `offset` counts on from the
// move's heading. It stops at the first move that no winding can reach, since that rejects the way.
pub fn shifts(path: Toolpath, offset: i32, travel: Span?) -> Runs<Int> {
  claim all_face(result, offset)
  claim if travel is some(span) { is_wound_within(path, result, span) }

  first = path.batches[0].course
  var found = Runs.of(within_half_turn(first + offset) - first)
  span = travel else return found

  proof toolpath.has_moves(path, 0)
  var leg = Leg.new(0, first, found.first, span), turns = [i32(0); batch_size]
  if leg.fewest > leg.most {
    leg.give_up(first, edit found)
    return found
  }

  for n, batch in path.batches {
    spec done = if n == 0 { 0 } else { path.batches[n - 1].start + path.batches[n - 1].size }

    invariant leg.travel == span and faces_alike(leg.shift, offset) and all_face(found, offset)
    invariant leg.lasts(path, done) and are_within(path, found, span, leg.start)

    proof toolpath.has_moves(path, n)
    outline = batch.outline(:turn)
    if leg.covers(batch.course + outline.floor()) and leg.covers(batch.course + outline.ceiling()) {
      continue
    }

    batch.unpack(:turn, edit turns)
    for at in 0..batch.size {
      invariant leg.travel == span and faces_alike(leg.shift, offset) and all_face(found, offset)
      invariant leg.lasts(path, batch.start + at) and are_within(path, found, span, leg.start)

      course = batch.course + turns[at]
      prove course == path.course(batch.start + at)
      if leg.covers(course) or leg.extend(course) { continue }

      found.set_from(leg.start, leg.best_shift())
      leg = Leg.new(batch.start + at, course, leg.best_shift(), span)
      if leg.fewest > leg.most {
        leg.give_up(course, edit found)
        prove not can_face(span, path.course(leg.start) + found.value(leg.start))
        return found
      }
    }
  }

  found.set_from(leg.start, leg.best_shift())
  found
}

// Some moves that C follows without unwinding. They're all in travel with any number of whole turns
// from `fewest` to `most`, on top of the `shift` that the leg before had.
data Leg { start: Int, shift: Int, fewest: Int, most: Int, travel: Span }

// Says that the leg has some windings, and that all of them have its moves before `end` in travel.
spec fn Leg.lasts(self, path: Toolpath, end: Int) -> Bool {
  0 <= @start <= end and @fewest <= @most and every move in @start..end { @has(path.course(move)) }
}

spec fn Leg.has(self, course: Int) -> Bool {
  course + @shift + @fewest * full_turn >= @travel.low
    and course + @shift + @most * full_turn <= @travel.high
}

fn Leg.new(start: Int, course: Int, shift: Int, travel: Span) -> Leg {
  claim (result.fewest <= result.most) == can_face(travel, course + shift)
  claim result.has(course) and (result.start, result.shift, result.travel) == (start, shift, travel)

  (fewest, most) = turns_that_fit(course + shift, travel)
  Leg { start, shift, fewest, most, travel }
}

// Says whether the leg has any windings, and all of them have this course in travel.
fn Leg.covers(self, course: Int) -> Bool {
  @fewest <= @most
    and course + @shift + @fewest * full_turn >= @travel.low
    and course + @shift + @most * full_turn <= @travel.high
}

// Keeps only the windings that can go on to this course. If there are none, it returns false.
fn Leg.extend(edit self, course: Int) -> Bool {
  (needed, allowed) = turns_that_fit(course + @shift, @travel)
  if max(@fewest, needed) > min(@most, allowed) { return false }
  (@fewest, @most) = (max(@fewest, needed), min(@most, allowed))
  true
}

fn Leg.best_shift(self) -> Int {
  claim faces_alike(result, @shift)
  claim @shift + @fewest * full_turn <= result <= @shift + @most * full_turn

  @shift + Int(0).clamp(@fewest, @most) * full_turn
}

// Puts the leg's first move, which no winding reaches, as near to the travel as it gets.
fn Leg.give_up(self, course: Int, edit found: Runs<Int>) {
  claim every move: Int {
    if move >= @start { faces_alike(found.value(move), @shift) }
  }

  claim every move in 0..@start { found.value(move) == (old found).value(move) }

  middle = (Int(@travel.low) + @travel.high) / 2
  found.set_from(@start, middle + within_half_turn(course + @shift - middle) - course)
}
