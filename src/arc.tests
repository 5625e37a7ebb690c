import random
import vectors { vec3 }
import ./generated

fn steps(circle: Circle, from: Vec3<F64>, to: Vec3<F64>) -> List<Vec3<F64>> {
  var all = List<Vec3<F64>>()
  circle.each_step(from, to, :unchanged, tip => all.push(tip))
  all
}

const level = Circle { center: vec3(0.0, 0.0, 0.0), axis: vec3(0.0, 0.0, 1.0), radius: 25.0 }

fn on_level(degrees: F64) -> Vec3<F64> {
  vec3(25.0 * degrees.to_radians().cos(), 25.0 * degrees.to_radians().sin(), 0.0)
}

fn step_count(degrees: F64) -> Int { steps(level, on_level(0.0), on_level(degrees)).size }

test step_count {
  0.0    => 360
  0.001  => 360
  0.002  => fails BadLine { .. }
  0.005  => 1
  1.49   => 1
  1.51   => 2
  180.0  => 180
  -90.0  => 270
  -0.6   => 359
  -0.002 => 360
}

test "height and distance change evenly, and the last step is the end itself" {
  end = vec3(25.0, 0.0, -8.0)
  helix = steps(level, vec3(25.0004, 0.0, 0.0), end)
  expect [helix[89], helix[179], helix[269], helix[359]]
    == [vec3(0.0, 25.0003, -2.0), vec3(-25.0002, 0.0, -4.0), vec3(0.0, -25.0001, -6.0), end]
}

test "an end that's just on a tolerance is within it" {
  radius = F64(each(1..200))
  circle = Circle { ..level, radius }
  expect steps(circle, vec3(radius - 0.01, 0.0, 0.0), vec3(0.0, radius + 0.01, 0.0)).size == 90
  expect steps(circle, vec3(radius, 0.0, 0.0), vec3(radius + 0.0005, 0.0, 3.0)).size == 360
  expect steps(circle, vec3(radius, 0.0, 0.0), vec3(radius + 0.00051, 0.0, 3.0)) fails BadLine {
    ..,
  }

  expect steps(circle, vec3(radius, 0.0, 0.0), vec3(radius + 0.002, 0.0, 3.0)) fails BadLine { .. }
  expect steps(circle, vec3(radius, 0.0, 0.0), vec3(radius + 0.00201, 0.0, 3.0)).size == 1
}

test "half a turn isn't in doubt, however small it is" {
  tiny = Circle { ..level, radius: 0.0008 }
  expect steps(tiny, vec3(0.0008, 0.0, 0.0), vec3(-0.0008, 0.0, 0.0)).size == 180
  expect steps(tiny, vec3(0.0008, 0.0, 0.0), vec3(-0.0008, 0.000001, 0.0)) fails BadLine { .. }
}

fn any_circle(edit rng: random.Rng) -> (Circle, Vec3<F64>) {
  axis = generated.sparse_point(edit rng, 1.0).normalize() else vec3(0.0, 0.0, -1.0)
  center = generated.sparse_point(edit rng, 5000.0)
  outward = axis.unit_perpendicular() else panic("the axis is a unit vector")
  (Circle { center, axis, radius: 1.0 + 4000.0 * rng.float().powi(4) }, outward)
}

test "about any axis, an end at the start's own angle makes no turn" (seed: u32) {
  var rng = random.new(seed)
  (circle, outward) = any_circle(edit rng)
  from = circle.center + outward.scale(circle.radius)
  to = from + outward.scale(0.005) + circle.axis.scale(7.0)
  expect steps(circle, from, to) == [to]
}

test "about any axis, the steps turn right-handed, and bulge as README.md says" (seed: u32) {
  var rng = random.new(seed)
  (circle, outward) = any_circle(edit rng)
  angle = (0.115 + 359.785 * rng.float().powi(3)).to_radians()
  from = circle.center + outward.scale(circle.radius)
  around = outward.scale(angle.cos()) + circle.axis.cross(outward).scale(angle.sin())
  var last = from
  for tip in steps(circle, from, circle.center + around.scale(circle.radius)) {
    (before, after) = (last - circle.center, tip - circle.center)
    expect (after.length() - circle.radius).abs() < 1e-8
    expect before.cross(after).dot(circle.axis) > 0.0
    expect circle.radius - before.mix(after, 0.5).length() < 0.000086 * circle.radius
    last = tip
  }
}

test "a circle that misses its start by up to 0.002 goes right round, or is refused" (
  seed: u32,
  conversion: Conversion,
) {
  var rng = random.new(seed), furthest = 0.0
  (circle, outward) = any_circle(edit rng)
  (gap, bearing) = (0.003 * rng.float(), tau * rng.float())
  miss = outward.scale(bearing.cos()) + circle.axis.cross(outward).scale(bearing.sin())
  from = circle.center + outward.scale(circle.radius)
  to = from + miss.scale(conversion.apply(gap)) + circle.axis.scale(F64(rng.below(3)))
  is_refused = {
    circle.each_step(from, to, conversion, tip => {
      furthest = max(furthest, (from - tip).dot(outward))
    })

    false
  } catch _ {
    true
  }

  if gap <= 0.002 { expect is_refused or furthest > 1.9 * circle.radius }

  // There's no doubt about one that closes, or stops short, or has gone well past.
  if gap <= 0.0005 or bearing > pi or gap > 0.002 { expect not is_refused }
}
