// Makes up whole jobs and paths. A path is a few passes, each with its own shape and style.
import math { pi }
import random { Rng }
import vectors { Vec3, vec3 }
import ./convert { Converter }
import ./job { Job, TiltAxis }
import ./plain { Move }
import ./samples

fn between(edit rng: Rng, low: F64, high: F64) -> F64 { low + (high - low) * rng.float() }

// Round numbers make ties, and drifts that are nothing but the noise of floats.
fn coordinate(edit rng: Rng, size: F64) -> Text {
  between(edit rng, -size, size).to_fixed([0, 0, 2, 5][rng.below(4)])
}

fn point(edit rng: Rng, size: F64) -> Text {
  "{coordinate(edit rng, size)} {coordinate(edit rng, size)} {coordinate(edit rng, size)}"
}

pub fn any_job(edit rng: Rng, spots: Int) -> Job {
  letter = ["A", "B"][rng.below(2)]
  turn = ["endless", "endless", "-400 400", "-200 200", "30 390", "-170 170"][rng.below(6)]
  slide = [150, 220, 400][rng.below(3)]
  var text = """
    travel X -{slide} {slide + 10}
    travel Y -{slide} {slide - 10}
    travel Z -{slide} {slide + 100}
    travel {letter} {["-180 180", "-180 180", "-110 70", "-30 110"][rng.below(4)]}
    travel C {turn}
    pivot {letter} {point(edit rng, 30.0)}
    pivot C {point(edit rng, 30.0)}
    tool 0 80
    tool 1 140.25
    tool 2 33.33335
    swing {["30", "30", "1", "200"][rng.below(4)]}

    """
  for n in 0..spots { text.add("spot s{n} {point(edit rng, 100.0)}\n") }
  job.parse(text) catch e { panic("{e.message}") }
}

type Shape = spiral | weave | upright | nearly_upright | square | halfway | scatter

fn toward(tilt: F64, heading: F64) -> Vec3<F64> {
  vec3(tilt.sin() * heading.cos(), tilt.sin() * heading.sin(), tilt.cos())
}

// Returns the tip and the direction, at `phase` radians into a pass.
fn along(edit rng: Rng, shape: Shape, tilt: F64, phase: F64) -> (Vec3<F64>, Vec3<F64>) {
  circle = vec3(60.0 * phase.cos(), 40.0 * phase.sin(), 10.0)
  match shape {
    :spiral => (toward(tilt, phase).scale(60.0), toward(tilt + phase / 100.0, phase))
    :weave => (circle, toward(tilt * (3.0 * phase).sin().abs(), 4.0 * phase.sin()))
    :upright => (circle, vec3(0.0, 0.0, 1.0))
    :nearly_upright => (circle, toward(tilt * 2e-6 * rng.float(), 7.0 * rng.float()))
    :square => {
      sides = [vec3(1.0, 0.0, 0.0), vec3(-1.0, 0.0, 0.0), vec3(0.0, 1.0, 1.0), vec3(0.0, 0.0, -1.0)]
      (circle.map(v => v.round()), sides[(phase.abs() * 9.0).to_int_clamped() % 4])
    }
    // Both angles are half way between two counts.
    :halfway => {
      count = pi / 1_800_000.0
      (
        circle,
        toward(((tilt / count).floor() + 0.5) * count, ((phase / count).floor() + 0.5) * count),
      )
    }
    :scatter => (circle.scale(rng.float()), toward(tilt * rng.float(), 7.0 * rng.float()))
  }
}

type Style = usual | inches | trimmed | full | padded | huge

fn written(style: Style, tip: Vec3<F64>, direction: Vec3<F64>) -> Text {
  [0, 1, 2, 3, 4, 5]
    .map(n => {
      number = if n < 3 { tip.component(n) } else { direction.component(n - 3) }
      usual = number.to_fixed(if n < 3 { 4 } else { 7 })
      match style {
        :usual => usual
        :inches => number.to_fixed(5)
        :trimmed => "{number.round_to(if n < 3 { 1 } else { 3 })}"
        :full => "{number}"
        :padded => if n == 5 { "\t{usual}\r" } else { usual.pad_start(8) }
        :huge => if n < 3 { usual } else { "{usual}e300" }
      }
    })
    .join(" ")
}

pub fn any_path(edit rng: Rng, most_per_pass: Int) -> Text {
  var text = ""
  for pass in 0..=rng.below(3) {
    if pass == 0 or rng.below(2) == 0 { text.add("tool {rng.below(3)}\n") }
    shape = if rng.below(3) == 0 { Shape.spiral } else { Shape.all[rng.below(Shape.all.size)] }
    style = if rng.below(3) == 0 { Style.usual } else { Style.all[rng.below(Style.all.size)] }
    (tilt, start) = (between(edit rng, 0.0, 1.5), between(edit rng, -pi, pi))
    step = between(edit rng, -1.0, 1.0) * [0.001, 0.01, 0.1][rng.below(3)]
    for n in 0..=rng.below(most_per_pass) {
      if rng.below(200) == 0 { text.add(["\n", "# A note.\n", "tool 1\n"][rng.below(3)]) }
      (tip, direction) = along(edit rng, shape, tilt, start + step * F64(n))
      text.add("{written(style, tip, direction)}\n")
    }
  }

  text
}

// Returns a number for each move of a batch, which changes by up to `most`. Most stay still, since
// a bound is tightest when only its own causes are at work.
fn any_motion(edit rng: Rng, start: F64, most: F64) -> List<F64> {
  (kind, odd) = (rng.below(12), 1 + rng.below(254))
  size = between(edit rng, -most, most) * [1.0, 0.1, 0.001][rng.below(3)]
  List.filled_by(256, at => {
    done = F64(at) / 255.0
    start
      + size * match kind {
        0 | 1 | 2 | 3 => done - 0.5
        4 => (done - F64(odd) / 255.0).powi(2)
        5 => F64(Int(at == odd))
        else => 0.0
      }
  })
}

// Each coordinate is often 0, so that the others are all that there is.
pub fn sparse_point(edit rng: Rng, size: F64) -> Vec3<F64> {
  Vec3<F64>.zero().map(_ => if rng.below(2) == 0 { 0.0 } else { between(edit rng, -size, size) })
}

// Returns a machine, and a batch of moves that are meant to press on the survey's bounds. `size`
// may be up to 5,000.
pub fn any_arc(edit rng: Rng, size: F64) -> Converter {
  var machine = samples.machine(TiltAxis.all[rng.below(2)])
  (machine.tilt_pivot, machine.turn_pivot) =
    (sparse_point(edit rng, size), sparse_point(edit rng, size))
  middle = sparse_point(edit rng, size)
  tips = [middle.x, middle.y, middle.z].map(start => any_motion(edit rng, start, size))

  // Near a right angle, some slide is near the top of its arc.
  tilts = any_motion(edit rng, [0.26, pi / 2.0, 1.0][rng.below(3)], 0.5)
  headings = any_motion(edit rng, F64(rng.below(8)) * pi / 4.0, 1.0)
  tools = if rng.below(4) == 0 {
    any_motion(edit rng, 100.0, 100.0)
  } else {
    List.filled(256, 100.0)
  }

  is_whole = rng.below(2) == 0
  moves = List.filled_by(256, at => {
    tip = vec3(tips[0][at], tips[1][at], tips[2][at])
    Move {
      tip: if is_whole { tip.map(v => v.round_to(4)) } else { tip },
      direction: toward(tilts[at], headings[at]),
      tool_length: tools[at],
      line: at,
    }
  })

  samples.converter(machine, moves)
}
