// The whole job done the plain way: one move after another, for one setup at a time, with every
// number kept. The program has to give exactly these answers.
import vectors { Vec3, vec3 }
import ./axes { Axis, Pose, Span, Travel, full_turn, half_turn }
import ./convert { Setup }
import ./job { Machine, Spot }
import ./trig
import ./words { BadLine, Mistake }

// `direction` is as the file gives it, so it may have any length.
pub data Move { tip: Vec3<F64>, direction: Vec3<F64>, tool_length: F64, line: Int }

pub fn parse(file: [u8], tool_lengths: Map<Text, F64>) -> List<Move> {
  var moves = List<Move>(), line = 0

  // If the job has only one tool, the path needn't name it.
  var tool_length: F64? = if tool_lengths.size == 1 { tool_lengths.values()[0] } else { none }
  for text in words.without_byte_order_mark(file).split('\n') {
    line += 1
    {
      match words.split(text) {
        [] => {}
        ["tool", name] => {
          tool_length = tool_lengths.get(name)
            else fail BadLine { message: "the job file has no tool {name}" }
        }
        [x, y, z, i, j, k] => moves.push(Move {
          tip: words.point(x, y, z),
          direction: read_direction(i, j, k),
          tool_length: tool_length else fail BadLine { message: "expected 'tool NAME' first" },
          line,
        })
        else => fail BadLine { message: "expected 'X Y Z I J K' or 'tool NAME'" }
      }
    } catch e {
      fail Mistake { line, message: e.message }
    }
  }

  if moves.is_empty() { fail Mistake { line: none, message: "there are no moves" } }
  moves
}

fn read_direction(i: Str, j: Str, k: Str) -> Vec3<F64> {
  given = vec3(words.number(i), words.number(j), words.number(k))
  if given.max_abs_component() == 0.0 { fail BadLine { message: "the direction is 0 0 0" } }
  given
}

pub fn unit(given: Vec3<F64>) -> Vec3<F64> {
  largest = given.max_abs_component()
  scaled = vec3(given.x / largest, given.y / largest, given.z / largest)
  scaled.scale(1.0 / scaled.length())
}

// Returns each move's tilt and heading, for positive tilt.
pub fn leans(moves: [Move], machine: Machine) -> List<(i32, i32)> {
  var angles = moves.map(move => {
    Vec3 { x, y, z } = machine.tilt_axis.as_b_table(unit(move.direction))
    across = (x * x + y * y).sqrt()
    is_along_c = across.atan2(z.abs()).to_degrees() <= 0.00009
    tilt = trig.nearest_count(trig.angle_of(z, if is_along_c { 0.0 } else { across }))
    (tilt, trig.nearest_count(trig.angle_of(x, y)))
  })

  resting = Int(if machine.travel.turn is some(c) { i32(0).clamp(c.low, c.high) } else { 0 })
  var held = angles.first_where(((tilt, _)) => 0 < tilt < half_turn)?.1
    else i32((resting + half_turn).floor_mod(full_turn) - half_turn)
  for edit angle in angles {
    if 0 < angle.0 < half_turn { held = angle.1 } else { angle.1 = held }
  }

  angles
}

fn short_way(angle: Int) -> Int {
  if angle.abs() <= half_turn {
    angle
  } else {
    (angle + half_turn).floor_mod(full_turn) - half_turn
  }
}

// Returns C for each move.
pub fn wind(headings: [i32], offset: i32, travel: Span?) -> List<Int> {
  choices = travel.map(span => windings(headings, offset, span))
  var turns = List<Int>(), turn = short_way(Int(headings[0]) + offset)
  for at, heading in headings {
    if at > 0 { turn += short_way(Int(heading) - headings[at - 1]) }
    if travel is some(span) and choices is some(all) {
      // The best needs no unwinding now, then lasts longest, and then is nearest.
      best = all[at].min_by(((to, lasts)) => {
        (at > 0 and (to - turns[at - 1]).abs() > half_turn, -lasts, (to - turn).abs())
      })

      middle = (Int(span.low) + span.high) / 2
      turn = best?.0 else (middle + short_way(turn - middle))
    }

    turns.push(turn)
  }

  turns
}

// Returns each move's every C that's in travel, with how many more moves can follow it before C has
// to unwind.
fn windings(headings: [i32], offset: i32, travel: Span) -> List<List<(Int, Int)>> {
  var all = List.filled(headings.size + 1, List<(Int, Int)>())
  for at, heading in reverse headings {
    lowest = travel.low + (Int(heading) + offset - travel.low).floor_mod(full_turn)
    for turn in lowest..=Int(travel.high) by full_turn {
      onward = all[at + 1].filter(((to, _)) => (to - turn).abs() <= half_turn)
      all[at].push((turn, onward.map(((_, lasts)) => lasts + 1).max() else 0))
    }
  }

  all
}

pub fn poses(moves: [Move], machine: Machine, setup: Setup) -> List<Pose> {
  var angles = leans(moves, machine)
  var turns = wind(angles.map(angle => angle.1), setup.way.turn_offset, machine.travel.turn)

  // Until the cutter tilts, C goes no further than its travel.
  for at, edit angle in angles {
    span = machine.travel.turn else break
    if 0 < angle.0 < half_turn { break }
    turns[at] = turns[at].clamp(span.low, span.high)
    angle.1 = i32(short_way(turns[at] - setup.way.turn_offset))
  }

  List.filled_by(moves.size, at => {
    (tilt, heading) = angles[at]
    counts = nose(moves[at], tilt, heading, machine, setup).scale(10_000.0)
    Pose {
      x: trig.nearest_count(counts.x),
      y: trig.nearest_count(counts.y),
      z: trig.nearest_count(counts.z),
      tilt: setup.way.sign * tilt,
      turn: turns[at],
    }
  })
}

// The order of these operations decides which way a position rounds at a tie.
fn nose(move: Move, tilt: i32, heading: i32, machine: Machine, setup: Setup) -> Vec3<F64> {
  tip = machine.tilt_axis.as_b_table(move.tip)
  spot = machine.tilt_axis.as_b_table(setup.spot.offset)
  tilt_pivot = machine.tilt_axis.as_b_table(machine.tilt_pivot)
  turn_pivot = machine.tilt_axis.as_b_table(machine.turn_pivot)
  (tilt_sine, cosine) = trig.sine_and_cosine(tilt)
  (heading_sine, heading_cosine) = trig.sine_and_cosine(heading)

  (x, y, sign) = (tip.x + spot.x, tip.y + spot.y, F64(setup.way.sign))
  across = sign.mul_add(x.mul_add(heading_cosine, y * heading_sine), turn_pivot.x - tilt_pivot.x)
  above = tip.z + (spot.z + turn_pivot.z - tilt_pivot.z)
  sine = sign * tilt_sine
  machine.tilt_axis.from_b_table(
    vec3(
      across.mul_add(cosine, above.mul_add(-sine, tilt_pivot.x)),
      sign.mul_add(y.mul_add(heading_cosine, -x * heading_sine), turn_pivot.y),
      across.mul_add(sine, above.mul_add(cosine, tilt_pivot.z + move.tool_length)),
    )
  )
}

pub fn rooms(all: [Pose], travel: Travel) -> [Int; 3] {
  var least = [Int.max_value(); 3]
  for pose in all {
    for n, limits in [travel.x, travel.y, travel.z] {
      position = pose.at(Axis.all[n])
      least[n] = min(least[n], min(position - limits.low, limits.high - position))
    }
  }

  least
}

pub fn first_offence(all: [Pose], travel: Travel) -> Int? {
  all.find_where(pose => Axis.all.any(axis => {
    travel.of(axis) is some(limits) and (pose.at(axis) < limits.low or pose.at(axis) > limits.high)
  }))
}

pub fn swings(all: [Pose], max_swing: Int) -> List<Int> {
  List.filled_by(all.size - 1, n => n + 1).filter(at => {
    [Axis.tilt, :turn].any(axis => (all[at].at(axis) - all[at - 1].at(axis)).abs() > max_swing)
  })
}

fn rotated(v: Vec3<F64>, axis: Vec3<F64>, counts: Int) -> Vec3<F64> {
  radians = (F64(counts % full_turn) / 1e4).to_radians()
  along = axis.scale(axis.dot(v))
  along + (v - along).scale(radians.cos()) + axis.cross(v).scale(radians.sin())
}

// Returns the worst drift of the tip and of the direction, in millionths and rounded up.
pub fn drift(moves: [Move], all: [Pose], machine: Machine, spot: Spot) -> (F64, F64) {
  up = vec3(0.0, 0.0, 1.0)
  tilt_axis = if machine.tilt_axis is :a { vec3(1.0, 0.0, 0.0) } else { vec3(0.0, 1.0, 0.0) }
  var tip = 0.0, direction = 0.0
  for at, pose in all {
    move = moves[at]
    on_machine = vec3(F64(pose.x) / 1e4, F64(pose.y) / 1e4, F64(pose.z) / 1e4 - move.tool_length)
    on_cradle = machine.tilt_pivot + rotated(on_machine - machine.tilt_pivot, tilt_axis, pose.tilt)
    on_part = rotated(on_cradle - machine.turn_pivot, up, pose.turn) - spot.offset
    pointing = rotated(rotated(up, tilt_axis, pose.tilt), up, pose.turn)
    tip = max(tip, (on_part - move.tip).length())
    direction = max(direction, (pointing - unit(move.direction)).length().to_degrees())
  }

  ((tip * 1e6).ceil(), (direction * 1e6).ceil())
}

// Adds or takes away whole turns, until C is from 0.0000 to 359.9999.
pub fn wrapped(pose: Pose) -> Pose {
  var turn = pose.turn
  while turn < 0 { turn += 3_600_000 }
  while turn > 3_599_999 { turn -= 3_600_000 }
  Pose { ..pose, turn }
}

// Follows the wrapped rows as a control would, by the short way. Returns the first that's beyond
// C's travel, or that C has to unwind for, or that takes the control past a limit.
pub fn first_overrun(all: [Pose], travel: Travel) -> Int? {
  limits = try travel.turn
  var control = wrapped(all[0]).turn
  for at, pose in all {
    (before, written) = (all[max(at - 1, 0)], wrapped(pose).turn)
    if written < limits.low or written > limits.high { return at }

    ahead = written - wrapped(before).turn
    steps = [ahead - full_turn, ahead, ahead + full_turn]
    if steps.any(step => step.abs() < (pose.turn - before.turn).abs()) { return at }

    control += steps.min_by(step => (step.abs(), (step > 0) != (ahead > 0)))
      else panic("there are three")
    if control < limits.low or control > limits.high { return at }
  }

  none
}

pub fn csv(moves: [Move], all: [Pose], machine: Machine) -> Text {
  var text = "move,line,X,Y,Z,{machine.letter(:tilt)},C\n"
  for at, pose in all {
    cells = Axis.all.map(axis => axes.counts_text(pose.at(axis)))
    text.add("{at + 1},{moves[at].line},{cells.join(",")}\n")
  }

  text
}
