const span = Span { low: -10, high: 20 }
const travel = Travel { x: span, y: span, z: span, tilt: span, turn: span }
const home = Pose { x: 0, y: 0, z: 0, tilt: 0, turn: 0 }

fn moved(axis: Axis, to: i32) -> Pose {
  match axis {
    :x => Pose { ..home, x: to }
    :y => Pose { ..home, y: to }
    :z => Pose { ..home, z: to }
    :tilt => Pose { ..home, tilt: to }
    :turn => Pose { ..home, turn: to }
  }
}

test "each axis may touch its limits, and not pass them" {
  axis = each(Axis.all)
  expect moved(axis, 7).at(axis) == 7
  expect travel.first_beyond([moved(axis, -10), moved(axis, 20)]) is none
  expect travel.first_beyond([home, moved(axis, each(-11, 21)), moved(:x, 99)]) == 1
}

test "an endless rotary table has no limit" {
  expect Travel { ..travel, turn: none }.allows(Pose { ..home, turn: 1 << 40 })
}

test counts_text {
  0       => "0.0000"
  -1      => "-0.0001"
  1234567 => "123.4567"
}

test read_counts {
  "-12.5"    => -125_000
  "+3"       => 30_000
  "0.000100" => 1
  "0.00001"  => none
  "ten"      => none
}

test "both writers agree, and what they write reads back" (large: i32, small: i16) {
  counts = each(Int(large) * 1001, Int(small))
  var out = copy "x".bytes
  add_counts(edit out, counts)
  expect out == "x{counts_text(counts)}".bytes
  expect read_counts(counts_text(counts)) == counts
}

test "a batch is refused if any one pose passes any limit" {
  (axis, at) = (each(Axis.all), each(0, 100, 255))
  for position in [-11, -10, 20, 21] {
    var poses = Poses {}
    Pose { x, y, z, tilt, turn } = moved(axis, i32(position))
    (poses.x[at], poses.y[at], poses.z[at], poses.tilt[at], poses.turn[at]) = (x, y, z, tilt, turn)
    expect travel.allows_all(poses) == (-10 <= position <= 20)
  }
}
