// Chooses the whole turns that make each heading a position of the C axis.
import ./axes { Span, faces_alike, full_turn, half_turn }
import ./lean { is_tilt_along_c }
import ./packed { Column, Count, batch_size }
import ./parking { Parking }
import ./runs { Runs }
import ./toolpath { Toolpath }

// Leaves an exact half turn as it is, so that a path that rocks to and fro doesn't wind C up.
fn within_half_turn(angle: Int) -> Int {
  claim faces_alike(result, angle) and -half_turn <= result <= half_turn

  if -half_turn <= angle <= half_turn { return angle }
  (angle + half_turn).floor_mod(full_turn) - half_turn
}

pub fn short_step(from: i32, to: i32) -> Int {
  claim faces_alike(from + result, to) and -half_turn <= result <= half_turn
  claim if from == to { result == 0 }

  within_half_turn(Int(to) - from)
}

// Gives how far C has gone since the first heading, if it takes the short way to each.
pub inline fn follow(headings: Column<Count>, edit turns: Column<Count>) {
  claim turns[0] == 0
  claim every at in 0..batch_size { faces_alike(headings[0] + turns[at], headings[at]) }
  claim every at in 1..batch_size {
    if headings[at] == headings[at - 1] { turns[at] == turns[at - 1] }
  }

  var crossings: u32 = 0
  for at in 1..batch_size {
    crossings |= if (headings[at] - headings[at - 1]).abs() > half_turn { 1 } else { 0 }
  }

  if crossings == 0 {
    for at in 0..batch_size { turns[at] = headings[at] - headings[0] }
    return
  }

  var turn = 0
  for at in 0..batch_size {
    invariant turn == if at == 0 { 0 } else { turns[at - 1] }
    invariant at == 0 or turns[0] == 0

    turn += short_step(headings[max(at - 1, 0)], headings[at])
    turns[at] = i32(turn)
  }
}

// Returns the fewest and the most whole turns that, added to `angle`, put it in travel.
fn turns_that_fit(angle: Int, travel: Span) -> (Int, Int) {
  claim every turns: Int {
    (result.0 <= turns <= result.1) == (travel.low <= angle + turns * full_turn <= travel.high)
  }

  (-(angle - travel.low).floor_div(full_turn), (travel.high - angle).floor_div(full_turn))
}

// Says whether the table can face this way without leaving its travel.
pub spec fn can_face(travel: Span, angle: Int) -> Bool {
  travel.low + (angle - travel.low).floor_mod(full_turn) <= travel.high
}

// Says that the first of the path's moves to be beyond C's travel, if there is one, needs its
// heading and is beyond it in any winding.
pub spec fn is_wound_within(path: Toolpath, shifts: Runs<Int>, travel: Span) -> Bool {
  every move in 0..path.size {
    turn = path.course(move) + shifts.value(move)
    if are_within(path, shifts, travel, move)
        and (is_tilt_along_c(path.tilt(move)) or can_face(travel, turn)) {
      travel.low <= turn <= travel.high
    }
  }
}

// Says that C is within its travel for the moves before `end`.
pub spec fn are_within(path: Toolpath, shifts: Runs<Int>, travel: Span, end: Int) -> Bool {
  every move in 0..end {
    travel.low <= path.course(move) + shifts.value(move) <= travel.high
  }
}

// `shifts` has what to add to each move's course to get C, which includes any parking.
pub data Winding { shifts: Runs<Int>, parking: Parking = Parking {} }

pub spec fn all_face(shifts: Runs<Int>, offset: Int, parking: Parking) -> Bool {
  every move: Int {
    move < 0 or faces_alike(shifts.value(move), offset + parking.aside_at(move))
  }
}

// Makes C face `offset` counts on from each move's heading. It stops at the first move that no
// winding can reach, since that rejects the way.
pub fn Winding.new(path: Toolpath, offset: i32, travel: Span?) -> Winding {
  claim all_face(result.shifts, offset, result.parking)
  claim every move in 0..result.parking.moves { is_tilt_along_c(path.tilt(move)) }
  claim if travel is some(span) { is_wound_within(path, result.shifts, span) }

  first = path.batches[0].course
  base = within_half_turn(first + offset) - first
  span = travel else return Winding { shifts: Runs.of(base) }

  var (legs, stuck_at) = legs_of(path, base, span)
  if legs.is_empty() {
    return parking.wind(path, nearest_winding(first + base, span), span)
  }

  look_ahead(edit legs)
  var found = Runs.of(base), turns = 0
  for n, leg in legs {
    invariant all_face(found, offset, Parking {})
      and are_within(path, found, span, end_of(legs[..n]))

    turns = turns.clamp(leg.fewest, leg.most)
    found.set_from(leg.start, base + turns * full_turn)
  }

  if stuck_at is some(course) {
    spec stuck = end_of(legs)
    prove if stuck < path.size and is_tilt_along_c(path.tilt(stuck)) {
      course == path.course(stuck - 1)
    } by {
      toolpath.stays_put(path, stuck)
    }

    turn = nearest_winding(course + base + turns * full_turn, span)
    found.set_from(legs.last()?.end else 0, turn - course)
  }

  Winding { shifts: found }
}

// Returns the winding of an angle that's nearest to the middle of the travel.
fn nearest_winding(angle: Int, travel: Span) -> Int {
  claim faces_alike(result, angle)

  middle = (Int(travel.low) + travel.high) / 2
  middle + within_half_turn(angle - middle)
}

// The moves in `start..end`, between which C has no choice to make. They're all in travel with any
// number of whole turns from `fewest` to `most`. If the step to the first is exactly half a turn,
// going the other way is just as short, and adds `other_way` turns. Otherwise that's 0, and C
// unwinds.
data Leg { start: Int, end: Int, fewest: Int, most: Int, other_way: Int = 0 }

spec fn end_of(legs: [Leg]) -> Int {
  if legs.size == 0 { 0 } else { legs[legs.size - 1].end }
}

// Says that the leg has some windings, and that all of them have its moves in travel.
spec fn Leg.lasts(self, path: Toolpath, base: Int, travel: Span) -> Bool {
  0 <= @start <= @end and @fewest <= @most and every move in @start..@end {
    path.course(move) + base + @fewest * full_turn >= travel.low
      and path.course(move) + base + @most * full_turn <= travel.high
  }
}

// Says that some legs last from the path's start, with no gap.
spec fn all_last(legs: [Leg], path: Toolpath, base: Int, travel: Span) -> Bool {
  every n, leg in legs {
    leg.start == (if n == 0 { 0 } else { legs[n - 1].end }) and leg.lasts(path, base, travel)
  }
}

// Splits the path into legs, with `base` added to each course. If it comes to a move that no
// winding reaches, it stops and returns that move's course too.
fn legs_of(path: Toolpath, base: Int, travel: Span) -> (List<Leg>, Int?) {
  claim all_last(result.0, path, base, travel)
  claim if result.1 is some(course) {
    course == path.course(end_of(result.0)) and not can_face(travel, course + base)
  } else {
    end_of(result.0) == path.size
  }

  var legs = List<Leg>(), before = path.batches[0].course, turns = [i32(0); batch_size]
  var leg = Leg.new(0, before + base, travel) else return (legs, before)
  for n, batch in path.batches {
    invariant all_last(legs, path, base, travel) and leg.start == end_of(legs)
    invariant leg.lasts(path, base, travel) and leg.end == path.moves_before(n)

    proof toolpath.has_moves(path, n)
    outline = batch.outline(:turn)
    if max((batch.course - before).abs(), outline.max_step()) < half_turn
        and leg.covers(batch.course + base + outline.floor(), travel)
        and leg.covers(batch.course + base + outline.ceiling(), travel) {
      (leg.end, before) = (batch.end(), batch.last_course())
      continue
    }

    batch.unpack(:turn, edit turns)
    for at in 0..batch.size {
      invariant all_last(legs, path, base, travel) and leg.start == end_of(legs)
      invariant leg.lasts(path, base, travel) and leg.end == batch.start + at

      course = batch.course + turns[at]
      prove course == path.course(batch.start + at)
      is_half_turn = (course - before).abs() == half_turn
      if is_half_turn or not leg.covers(course + base, travel) {
        var next = Leg.new(leg.end, course + base, travel) else return (legs + [leg], course)
        if is_half_turn { next.follow_half_turn(leg, (before - course).sign()) }
        if is_half_turn or not leg.narrow(next.fewest, next.most) {
          legs.push(replace(edit leg, next))
        }
      }

      (leg.end, before) = (leg.end + 1, course)
    }
  }

  (legs + [leg], none)
}

// Leaves each leg only the windings from which C can take the half turns after it.
fn look_ahead(edit legs: [Leg]) {
  claim every n, leg in legs { leg.is_part_of((old legs)[n]) }

  for n in reverse 1..legs.size {
    Leg { fewest, most, other_way, .. } = legs[n]
    if other_way == 0 { continue }
    if not legs[n - 1].narrow(fewest - max(other_way, 0), most - min(other_way, 0)) {
      panic("a leg only has windings that the one before it leads to")
    }
  }
}

// Returns a leg that can start at this angle, and has no moves yet.
fn Leg.new(start: Int, angle: Int, travel: Span) -> Leg? {
  claim (result is not none) == can_face(travel, angle)
  claim if result is some(leg) {
    leg.start == start
      and leg.end == start
      and leg.fewest <= leg.most
      and angle + leg.fewest * full_turn >= travel.low
      and angle + leg.most * full_turn <= travel.high
  }

  (fewest, most) = turns_that_fit(angle, travel)
  if fewest <= most { Leg { start, end: start, fewest, most } } else { none }
}

// Says whether all of the leg's windings have this angle in travel.
fn Leg.covers(self, angle: Int, travel: Span) -> Bool {
  angle + @fewest * full_turn >= travel.low and angle + @most * full_turn <= travel.high
}

// Says that it has the same moves as another leg, and some of its windings.
spec fn Leg.is_part_of(self, whole: Leg) -> Bool {
  @start == whole.start
    and @end == whole.end
    and whole.fewest <= @fewest
    and @most <= whole.most
    and (whole.fewest <= whole.most) == (@fewest <= @most)
}

// Keeps only these windings. If that would leave none, it keeps them all and returns false.
fn Leg.narrow(edit self, fewest: Int, most: Int) -> Bool {
  if max(@fewest, fewest) > min(@most, most) { return false }
  (@fewest, @most) = (max(@fewest, fewest), min(@most, most))
  true
}

// Keeps only the windings that half a turn either way leads to, unless C has to unwind.
fn Leg.follow_half_turn(edit self, before: Leg, other_way: Int) {
  if @narrow(before.fewest + min(other_way, 0), before.most + max(other_way, 0)) {
    @other_way = other_way
  }
}
