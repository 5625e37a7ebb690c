// The machine's five axes, their positions and their travel.
//
// A position is a whole number of counts, as on a machine's control. That makes each comparison
// with a limit exact, and what's judged is just what's printed.
import ./packed { Column, batch_size }

// A count is 0.0001 of the unit of length on a slide, and 0.0001 degrees on a table axis.
pub const counts_per_unit = 10_000
pub const half_turn = 180 * counts_per_unit
pub const full_turn = 360 * counts_per_unit

// Says that two angles differ by whole turns, or not at all.
pub spec fn faces_alike(a: Int, b: Int) -> Bool { (a - b).floor_mod(full_turn) == 0 }

pub type Axis = x | y | z | tilt | turn

// 0, 1 or 2, for X, Y or Z.
pub type SlideIndex = Int where 0 <= it < 3

// A position of C. It goes at most half a turn in a move, so no file has enough moves to leave
// this.
pub type Turn = Int where -(1 << 62) <= it <= 1 << 62

// Where the five axes are at the end of one move. An endless rotary table may wind a long way.
pub data Pose { x: i32, y: i32, z: i32, tilt: i32, turn: Int }

pub fn Pose.at(self, axis: Axis) -> Int {
  match axis {
    :x => @x
    :y => @y
    :z => @z
    :tilt => @tilt
    :turn => @turn
  }
}

// The poses of a batch. A short one is filled out with copies of its last.
pub data Poses {
  x: Column<i32> = [0; batch_size],
  y: Column<i32> = [0; batch_size],
  z: Column<i32> = [0; batch_size],
  tilt: Column<i32> = [0; batch_size],
  turn: Column<Int> = [0; batch_size],
}

pub inline fn Poses.at(self, at: Int) -> Pose {
  require 0 <= at < batch_size

  Pose { x: @x[at], y: @y[at], z: @z[at], tilt: @tilt[at], turn: @turn[at] }
}

pub fn Poses.slide(self, n: SlideIndex) -> [i32] {
  if n == 0 { @x } else if n == 1 { @y } else { @z }
}

pub spec fn Poses.slides(self, at: Int) -> [i32; 3] {
  require 0 <= at < batch_size

  [@x[at], @y[at], @z[at]]
}

// The positions from `low` to `high`, with both ends.
pub data Span { low: i32, high: i32 } where low <= high

pub fn Span.has(self, position: Int) -> Bool { @low <= position <= @high }

// Returns how close `used` comes to the nearer end, which is less than 0 if it passes that end.
pub fn Span.room_around(self, used: Span) -> Int {
  claim every gap: Int {
    (gap <= result) == (@low + gap <= used.low and used.high + gap <= @high)
  }

  min(Int(used.low) - @low, Int(@high) - used.high)
}

// How far a position is from the nearer end, which is less than 0 if it's beyond that end.
pub spec fn Span.room_at(self, position: Int) -> Int { min(position - @low, @high - position) }

// Returns the least room that any of some positions leaves.
pub simd fn Span.least_room(self, positions: [i32]) -> Int {
  require positions.size > 0
  claim every position in positions { result <= @room_at(position) }
  claim any position in positions { result == @room_at(position) }

  var low = positions[0], high = positions[0]
  for position in positions { (low, high) = (min(low, position), max(high, position)) }

  @room_around(Span { low, high })
}

// `turn` is none for a rotary table that turns without end.
pub data Travel { x: Span, y: Span, z: Span, tilt: Span, turn: Span? }

pub fn Travel.of(self, axis: Axis) -> Span? {
  match axis {
    :x => @x
    :y => @y
    :z => @z
    :tilt => @tilt
    :turn => @turn
  }
}

pub fn Travel.slide(self, n: SlideIndex) -> Span { [@x, @y, @z][n] }

// Says that a pose is within all five limits, without the help of the code that tests it.
pub spec fn is_within(pose: Pose, travel: Travel) -> Bool {
  travel.x.low <= pose.x <= travel.x.high
    and travel.y.low <= pose.y <= travel.y.high
    and travel.z.low <= pose.z <= travel.z.high
    and angles_in_travel(travel, pose.tilt, pose.turn)
}

pub spec fn angles_in_travel(travel: Travel, tilt: Int, turn: Int) -> Bool {
  travel.tilt.low <= tilt <= travel.tilt.high
    and (if travel.turn is some(span) { span.low <= turn <= span.high } else { true })
}

pub fn Travel.allows(self, pose: Pose) -> Bool {
  claim result == is_within(pose, self)

  @x.has(pose.x) and @y.has(pose.y) and @z.has(pose.z) and @allows_angles(pose.tilt, pose.turn)
}

pub fn Travel.allows_angles(self, tilt: Int, turn: Int) -> Bool {
  @tilt.has(tilt) and (if @turn is some(span) { span.has(turn) } else { true })
}

pub simd fn Travel.allows_all(self, poses: Poses) -> Bool {
  claim result == every at in 0..batch_size { is_within(poses.at(at), self) }

  has_all(@x, poses.x)
    and has_all(@y, poses.y)
    and has_all(@z, poses.z)
    and has_all(@tilt, poses.tilt)
    and (if @turn is some(span) { poses.turn.all(turn => span.has(turn)) } else { true })
}

inline fn has_all(span: Span, positions: Column<i32>) -> Bool {
  claim result == every position in positions { span.low <= position <= span.high }

  var low = positions[0], high = positions[0]
  for position in positions { (low, high) = (min(low, position), max(high, position)) }
  span.low <= low and high <= span.high
}

// Returns the index of the first pose that's beyond a limit.
pub fn Travel.first_beyond(self, poses: [Pose]) -> Int? {
  claim (result is none) == every pose in poses { is_within(pose, self) }
  claim if result is some(at) {
    0 <= at < poses.size
      and not is_within(poses[at], self)
      and every earlier in 0..at { is_within(poses[earlier], self) }
  }

  poses.find_where(pose => not @allows(pose))
}

type FourPlaces = Decimal(4)

// Writes counts as a length or as degrees, such as -12.5000.
pub fn counts_text(counts: Int) -> Text { FourPlaces.units(counts).text() }

// Adds what `counts_text` returns, without allocating.
pub inline fn add_counts(edit out: List<u8>, counts: Int) {
  if counts < 0 { out.push('-') }
  out.extend_number(counts.abs() / counts_per_unit, 10)

  // The leading 1 keeps the fraction's zeros, and then gives way to the point.
  out.extend_number(counts_per_unit + counts.abs() % counts_per_unit, 10)
  out[out.size - 5] = '.'
}

// Reads a length or an angle as counts. Returns none unless it's a whole number of them.
pub fn read_counts(text: Str) -> Int? { (try FourPlaces.read(text)).units }
