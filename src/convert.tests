import vectors { Vec3, vec3 }
import ./axes
import ./job { TiltAxis }
import ./samples

// Converts the tip (10, 20, 30) with the part at (100, 0, 50), which is (110, 20, 80) from the C
// pivot. That is at (4, 8, -320), the tilt pivot is at (1, 2, -300), and the tool is 100 long.
fn converted(tilt_axis: TiltAxis, way: Way, i: Int, j: Int, k: Int) -> Text {
  moves = [samples.move(vec3(10.0, 20.0, 30.0), vec3(F64(i), F64(j), F64(k)))]
  setup = Setup { spot: Spot { name: "vise", offset: vec3(100.0, 0.0, 50.0) }, way }
  pose = samples.poses(samples.converter(samples.machine(tilt_axis), moves), setup)[0]
  axes.Axis.all.map(axis => "{F64(pose.at(axis)) / 1e4}").join(" ")
}

// These were worked out by hand.
test converted {
  :a, :positive, 0, 0, 1  => "114 28 -140 0 0"
  :a, :negative, 0, 0, 1  => "-106 -12 -140 0 180"
  :a, :positive, 0, -1, 0 => "114 62 -226 90 0"
  :a, :negative, 0, 1, 0  => "114 -58 -174 -90 0"
  :a, :positive, 1, 0, 0  => "24 62 -96 90 90"
  :a, :negative, 1, 0, 0  => "-16 -58 -84 -90 -90"
  :b, :positive, 1, 0, 0  => "-59 28 -87 90 0"
  :b, :negative, 1, 0, 0  => "61 -12 -93 -90 180"
  :b, :positive, 0, 1, 0  => "-59 -102 -177 90 90"
}

test "a move's pose doesn't depend on where its batch starts" {
  moves = List.filled_by(600, n => {
    samples.move(vec3(F64(n), 1.0, 2.0), vec3(F64(n).cos(), F64(n).sin(), 1.0))
  })

  var machine = samples.machine(:a)
  machine.travel.turn = samples.span(-180, 180)
  setup = Setup { spot: Spot { name: "middle", offset: Vec3.zero() }, way: :negative }
  poses = samples.poses(samples.converter(machine, moves), setup)
  start = each(1, 100, 255)
  expect samples.poses(samples.converter(machine, moves[start..]), setup) == poses[start..]
}

test "passing close by upright swings C, and so does unwinding it" {
  directions = [(0.1, 0.001), (0.0, 0.001), (-0.1, 0.001), (-0.1, -0.03), (-0.1, -0.06)]
  moves = directions.map(((i, j)) => samples.move(Vec3.zero(), vec3(i, j, 1.0)))
  var machine = samples.machine(:b)
  machine.travel.turn = samples.span(-10, 350)
  converter = samples.converter(machine, moves)
  expect converter.swings(:positive, 300_000).map(swing => swing.at) == [1, 2]

  // This way C goes from 181 to 270, and would then pass 350.
  expect converter.swings(:negative, 1_000_000).map(swing => swing.at) == [2]
}

test "a swing of one count too many is listed once, on either side of a batch's end" {
  // The first tool line ends a short batch, and move 65,380 starts another core's part.
  (at, line) = each((1, 2), (99, 100), (100, 102), (355, 357), (356, 358), (65_380, 65_382))
  (way, is_tilted) = (each(Way.all), each(true, false))
  (before, after) =
    ("0 0 0 1 0 1\n", if is_tilted { "0 0 0 1 0 0\n" } else { "0 0 0 1 1 1.41421356\n" })
  var file = ""
  for n in 0..at + 300 {
    if n == 100 { file.add("tool 1\n") }
    file.add(if n < at { before } else { after })
  }

  var machine = samples.machine(:b)
  machine.travel.turn = none
  path = samples.parse(file, samples.job_with(machine, Map.of_pairs([("1", 0.0)])))
  converter = Converter.new(machine, path)
  expect converter.swings(way, 449_999).map(swing => (swing.at, swing.line)) == [(at, line)]
  expect converter.swings(way, 450_000).is_empty()
}
