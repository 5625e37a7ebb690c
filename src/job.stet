// The job file, which describes the machine, its tools and the spots where the part could go.
import vectors { Vec3, vec3 }
import ./apt_record { Kind }
import ./axes { Axis, Span, Travel, counts_per_unit, half_turn }
import ./units { Unit }
import ./words { BadLine, Mistake }

// The table tilts about X, which is called A, or about Y, which is called B.
pub table TiltAxis | letter: Str {
  a                | "A"
  b                | "B"
}

// An A table is a B table that stands a quarter turn round, so the geometry is only written for B.
pub inline fn TiltAxis.as_b_table(self, v: Vec3<F64>) -> Vec3<F64> {
  if self is :a { vec3(-v.y, v.x, v.z) } else { v }
}

pub inline fn TiltAxis.from_b_table(self, v: Vec3<F64>) -> Vec3<F64> {
  if self is :a { vec3(v.y, -v.x, v.z) } else { v }
}

// Each pivot is a point on that axis, in machine coordinates, with both table angles at 0.
pub data Machine {
  tilt_axis: TiltAxis,
  tilt_pivot: Vec3<F64>,
  turn_pivot: Vec3<F64>,
  travel: Travel,
}

pub fn Machine.letter(self, axis: Axis) -> Str {
  match axis {
    :x => "X"
    :y => "Y"
    :z => "Z"
    :tilt => @tilt_axis.letter
    :turn => "C"
  }
}

// `offset` leads from the C pivot to the part's zero, with both table angles at 0.
pub data Spot { name: Text, offset: Vec3<F64> }

// A move is abrupt if a table angle changes by more than `max_swing` counts. Only an APT path uses
// `unit` and the `ignored` words.
pub data Job {
  machine: Machine,
  tool_lengths: Map<Text, F64>,
  spots: List<Spot>,
  max_swing: Int,
  unit: Unit? = none,
  ignored: List<Text> = [],
}

pub fn Job.tool_length(self, name: Str) -> F64 {
  @tool_lengths.get(name) else fail BadLine { message: "the job file has no tool {name}" }
}

// If the job has only one tool, the path needn't name it.
pub fn Job.only_tool(self) -> F64? {
  if @tool_lengths.size == 1 { @tool_lengths.values()[0] } else { none }
}

const default_max_swing = 30 * counts_per_unit

// The furthest that a limit may be from 0, in units or degrees, so that its counts fit in 32 bits.
const max_limit = 200_000

// What the lines so far have said.
type Draft {
  tilt_axis: TiltAxis? = none,
  travel: Map<Axis, Span?> = Map(),
  pivots: Map<Axis, Vec3<F64>> = Map(),
  tool_lengths: Map<Text, F64> = Map(),
  spots: Map<Text, Vec3<F64>> = Map(),
  max_swing: Int? = none,
  unit: Unit? = none,
  ignored: List<Text> = [],
}

pub fn parse(file: [u8]) -> Job {
  var draft = Draft {}, line_number = 0
  for line in words.without_byte_order_mark(file).split('\n') {
    line_number += 1
    draft.add(words.split(line)) catch e { fail Mistake { line: line_number, message: e.message } }
  }

  draft.finish()
}

fn Draft.add(edit self, line: [Str]) {
  match line {
    [] => {}
    ["travel", "C", "endless"] => put_once(edit @travel, :turn, none, "travel C")
    ["travel", letter, low, high] => {
      axis = @axis(letter)
      put_once(edit @travel, axis, read_span(axis, low, high), "travel {letter}")
    }
    ["pivot", letter, x, y, z] => {
      axis = @axis(letter)
      if axis is not :tilt | :turn { fail BadLine { message: "only A, B and C have a pivot" } }
      put_once(edit @pivots, axis, words.point(x, y, z), "pivot {letter}")
    }
    ["tool", name, length] => put_once(edit @tool_lengths, name, read_tool(length), "tool {name}")
    ["spot", name, x, y, z] => {
      if name.chars.any(c => c.is_unsafe_to_print()) {
        fail BadLine { message: "a spot's name can't have a control character" }
      }

      put_once(edit @spots, name, words.point(x, y, z), "spot {name}")
    }
    ["swing", degrees] => {
      if @max_swing is not none { fail BadLine { message: "swing is given twice" } }
      @max_swing = read_swing(degrees)
    }
    ["units", name] => {
      if @unit is not none { fail BadLine { message: "units is given twice" } }
      @unit = Unit.from_name(name) else fail BadLine { message: "expected {usage("units")}" }
    }
    ["ignore", word] => @ignored.push(read_ignored(word))
    [first, ..] => fail BadLine { message: "expected {usage(first)}" }
  }
}

table usage(first_word: Str) -> Str {
  "travel" => "'travel AXIS LOW HIGH' or 'travel C endless'"
  "pivot"  => "'pivot AXIS X Y Z'"
  "tool"   => "'tool NAME LENGTH'"
  "spot"   => "'spot NAME X Y Z'"
  "swing"  => "'swing DEGREES'"
  "units"  => "'units mm' or 'units inch'"
  "ignore" => "'ignore WORD'"
  else     => "travel, pivot, tool, spot, swing, units or ignore"
}

fn put_once<K: Key, V: Plain>(edit map: Map<K, V>, take key: K, take value: V, what: Str) {
  if map.has(key) { fail BadLine { message: "{what} is given twice" } }
  map.put(key, value)
}

// Returns the axis with this letter. The first mention of A or B says which one the table has.
fn Draft.axis(edit self, letter: Str) -> Axis {
  match letter {
    "X" => :x
    "Y" => :y
    "Z" => :z
    "C" => :turn
    "A" | "B" => {
      named: TiltAxis = if letter == "A" { :a } else { :b }
      if @tilt_axis is some(known) and known != named {
        fail BadLine { message: "the table tilts on A or on B, and not on both" }
      }

      @tilt_axis = named
      :tilt
    }
    else => fail BadLine { message: "'{letter}' isn't X, Y, Z, A, B or C" }
  }
}

fn read_exact(word: Str) -> Int {
  axes.read_counts(word)
    else fail BadLine { message: "'{word}' isn't a number with at most 4 decimal places" }
}

fn read_limit(axis: Axis, word: Str) -> i32 {
  furthest = if axis is :tilt { half_turn } else { max_limit * counts_per_unit }
  counts = read_exact(word)
  if not (-furthest <= counts <= furthest) {
    fail BadLine { message: "{word} is beyond ±{furthest / counts_per_unit}" }
  }

  i32(counts)
}

fn read_span(axis: Axis, low_word: Str, high_word: Str) -> Span {
  low = read_limit(axis, low_word)
  high = read_limit(axis, high_word)
  if low > high {
    fail BadLine { message: "the low limit is above the high one" }
  }

  Span { low, high }
}

fn read_tool(word: Str) -> F64 {
  length = words.length(word)
  if length < 0.0 {
    fail BadLine { message: "a tool's length can't be negative" }
  }

  length
}

fn read_swing(word: Str) -> Int {
  counts = read_exact(word)
  if counts < 0 { fail BadLine { message: "a swing can't be negative" } }
  counts
}

fn read_ignored(word: Str) -> Text {
  if word.has('/') {
    fail BadLine { message: "expected just the record's word, without a '/'" }
  }

  if not apt_record.can_be_skipped(Kind.of(word)) {
    fail BadLine { message: "{word} can't be ignored, since it's read" }
  }

  word
}

fn missing(what: Str) -> Mistake { Mistake { line: none, message: "there's no {what} line" } }

fn Draft.limited(self, axis: Axis, letter: Str) -> Span {
  some(some(span)) = @travel.get(axis) else fail missing("'travel {letter}'")
  span
}

fn Draft.finish(self) -> Job {
  tilt_axis = @tilt_axis else fail missing("'travel A' or 'travel B'")
  machine = Machine {
    tilt_axis,
    tilt_pivot: @pivots.get(:tilt) else fail missing("'pivot {tilt_axis.letter}'"),
    turn_pivot: @pivots.get(:turn) else fail missing("'pivot C'"),
    travel: Travel {
      x: @limited(:x, "X"),
      y: @limited(:y, "Y"),
      z: @limited(:z, "Z"),
      tilt: @limited(:tilt, tilt_axis.letter),
      turn: @travel.get(:turn) else fail missing("'travel C'"),
    },
  }

  if @tool_lengths.is_empty() { fail missing("'tool'") }
  if @spots.is_empty() { fail missing("'spot'") }

  Job {
    machine,
    tool_lengths: @tool_lengths,
    spots: @spots.map((name, offset) => Spot { name, offset }),
    max_swing: @max_swing else default_max_swing,
    unit: @unit,
    ignored: @ignored,
  }
}
