// Judges every setup against the machine's travel.
//
// Few moves matter to a slide: only those that leave it less room than any seen so far, and the
// first that's beyond its travel. So each batch goes through three looks, each closer than the
// last:
// 1. Its two ends and its outlines, for 16 setups at once, without unpacking it.
// 2. Every 17th move, for each slide that the first look couldn't clear.
// 3. The exact positions, around the moves that the second couldn't clear.
import masks
import parallel
import ./audit
import ./axes { Pose, Span, counts_per_unit }
import ./batch { Batch }
import ./convert { Converter, Setup }
import ./extremes
import ./job { Machine }
import ./lean { Way }
import ./packed { batch_size }
import ./slack { Slack }
import ./slides { Frames, Placement, Unpacked }
import ./trig

// The first move that's beyond a limit, by its index in the path.
pub data Offence { at: Int, line: Int, pose: Pose }

// `rooms` says how close X, Y and Z come to their nearer limits, over the whole path and even after
// an offence. A slide that passes one has less than 0.
pub data Verdict { setup: Setup, rooms: [Int; 3], offence: Offence? }

pub fn Verdict.room(self) -> Int { min(@rooms[0], min(@rooms[1], @rooms[2])) }

// What some batches have shown about one setup. `first_bad` is the index of the first that has an
// offence, or else the number of batches. `tightest` has the batch where each room was found.
pub data Tally {
  rooms: [Int; 3] = [Int.max_value(); 3],
  tightest: [Int; 3] = [0; 3],
  first_bad: Int,
}

fn Tally.add(edit self, other: Tally) {
  for axis in 0..3 {
    if other.rooms[axis] < @rooms[axis] {
      (@rooms[axis], @tightest[axis]) = (other.rooms[axis], other.tightest[axis])
    }
  }

  @first_bad = min(@first_bad, other.first_bad)
}

// Sweeps over samples of the path find nearly the least room, which lets the last sweep clear
// nearly every batch. The strides are primes so as not to keep step with a path's laps.
const strides = [4093, 251, 13, 1]

// A core sweeps this many of the sampled batches at a time, so the stride sets how far it gets.
const samples_per_task = 256

pub fn judge(converter: Converter, setups: [Setup]) -> List<Verdict> {
  claim result.size == setups.size
  claim every at, verdict in result {
    identical(verdict.setup, setups[at]) and audit.is_shown(converter, verdict)
  }

  bad_angles = converter.first_bad_angles()
  var tallies = sweep_all(converter, converter.path.batches, setups, bad_angles)

  // A way that parks C doesn't share the other's headings, so it takes a sweep of its own.
  for way in Way.all {
    parking = converter.windings[Int(way)].parking
    if parking.moves == 0 { continue }

    own = sweep_all(
      converter,
      parking.apply_to_all(copy converter.path.batches),
      setups,
      bad_angles,
    )
    for at, setup in setups {
      if setup.way == way { tallies[at] = own[at] }
    }
  }

  parallel.filled_by(
    setups.size,
    at => audit.verdict_of(converter, setups[at], tallies[at], bad_angles[Int(setups[at].way)]),
  )
}

// `bad_angles` has the first batch with a table angle beyond its travel, for each way.
fn sweep_all(
  converter: Converter,
  batches: [Batch],
  setups: [Setup],
  bad_angles: [Int?],
) -> List<Tally> {
  placements = setups.map(setup => converter.placement(setup))
  var tallies =
    setups.map(setup => Tally { first_bad: bad_angles[Int(setup.way)] else batches.size })
  for stride in strides {
    if stride > batches.size { continue }

    known = Sweep.new(converter.machine, placements, tallies)
    length = stride * samples_per_task
    tallies = parallel.fold(
      batches.size.ceil_div(length),
      64,
      tallies,
      (edit so_far, task) => {
        var sweep = copy known
        sweep.run(batches, task * length, min((task + 1) * length, batches.size), stride)
        for at, tally in sweep.tallies { so_far[at].add(tally) }
      },
      (edit so_far, take later) => for at, tally in later { so_far[at].add(tally) },
    )
  }

  tallies
}

// One of a B table's slides. It's the machine's slide number `axis`, times `sign`. `middle` and
// `half` describe its travel in units.
data Slide { axis: Int, sign: F64, travel: Span, middle: F64, half: F64 }

fn slides_of(machine: Machine) -> [Slide; 3] {
  travel = machine.travel
  (x, y, z) =
    (Slide.new(0, 1.0, travel.x), Slide.new(1, 1.0, travel.y), Slide.new(2, 1.0, travel.z))
  if machine.tilt_axis is :a { [Slide.new(1, -1.0, travel.y), x, z] } else { [x, y, z] }
}

fn Slide.new(axis: Int, sign: F64, travel: Span) -> Slide {
  (low, high) = (rough_units(travel.low), rough_units(travel.high))
  Slide { axis, sign, travel, middle: sign * (low + high) / 2.0, half: (high - low) / 2.0 }
}

// Multiplying is quicker than dividing, but may be off in the last bit. That will do for the bounds
// here, which leave a hundredth of a count to spare, and not for a position.
fn rough_units(counts: Int) -> F64 { F64(counts) * (1.0 / F64(counts_per_unit)) }

inline fn Slide.reach(self, position: F64) -> F64 { (position - @middle).abs() }

// A position that reaches no further than this from the middle leaves this much room, once it's
// rounded.
inline fn Slide.reach_for(self, room: Int) -> F64 {
  @half - rough_units(room) + 0.49 / F64(counts_per_unit)
}

// Returns the room that's left by positions from `low` to `high`. Rounding keeps numbers in order,
// so only those two have to be rounded.
inline fn Slide.room(self, low: F64, high: F64) -> Int {
  a = trig.nearest_count(@sign * low * F64(counts_per_unit))
  b = trig.nearest_count(@sign * high * F64(counts_per_unit))
  @travel.room_around(Span { low: min(a, b), high: max(a, b) })
}

const group_size = 16

type PerSetup = [F32; group_size]

// A lane for each of 16 setups. `reached` is how far each slide is known to go from the middle of
// its travel. A spare lane has reached so far that it never needs a closer look.
data Group {
  sign: PerSetup = [0.0; group_size],
  x: PerSetup = [0.0; group_size],
  y: PerSetup = [0.0; group_size],
  above: PerSetup = [0.0; group_size],
  radius: PerSetup = [0.0; group_size],
  arm: PerSetup = [0.0; group_size],
  reached: [PerSetup; 3] = [[F32.infinity(); group_size]; 3],
  first_bad: [i32; group_size] = [0; group_size],
}

// `scale` is at least any sum of the job's lengths that the first look works with.
type Sweep {
  slides: [Slide; 3],
  placements: [Placement],
  groups: List<Group>,
  tallies: List<Tally>,
  scale: F64,
}

fn Sweep.new(machine: Machine, placements: [Placement], tallies: [Tally]) -> Sweep {
  slides = slides_of(machine)
  var groups = List.filled(placements.size.ceil_div(group_size), Group {}), longest_arm = 0.0
  for at, placement in placements {
    (k, spot, pivots) =
      (at % group_size, placement.spot, placement.turn_pivot - placement.tilt_pivot)
    (radius, above) = (spot.xy().length(), spot.z + pivots.z)
    arm = radius + above.abs() + pivots.x.abs()
    longest_arm = max(longest_arm, arm)

    edit group = groups[at / group_size]
    (group.sign[k], group.x[k], group.y[k]) = (F32(placement.sign), F32(spot.x), F32(spot.y))
    (group.above[k], group.radius[k], group.arm[k]) = (F32(above), F32(radius), F32(arm))
    group.first_bad[k] = i32(tallies[at].first_bad)
    for n, slide in slides {
      group.reached[n][k] = F32(slide.reach_for(tallies[at].rooms[slide.axis]))
    }
  }

  pivots = machine.tilt_pivot.length() + machine.turn_pivot.length()
  scale = longest_arm + pivots + slides.sum(slide => slide.middle.abs())
  Sweep { slides, placements, groups, tallies: copy tallies, scale }
}

const node_count = 16
const node_spacing = (batch_size - 1) / (node_count - 1)

simd fn Sweep.run(edit self, batches: [Batch], start: Int, end: Int, stride: Int) {
  var unpacked = Unpacked.new(), nodes = Frames<node_count>.new()
  var doubts = List.filled(@groups.size, [u16(0); 3])
  for n in start..end by stride {
    batch = batches[n]
    if not @glance(batch, i32(n), edit doubts) { continue }

    unpacked.load(batch)
    nodes.sample(unpacked.frames, node_spacing)
    near = slack.within(batch, node_spacing)
    @look_closer(0, doubts, n, nodes, near[0], unpacked.frames)
    @look_closer(1, doubts, n, nodes, near[1], unpacked.frames)
    @look_closer(2, doubts, n, nodes, near[2], unpacked.frames)
  }
}

// An F32 is good to 6e-8 of its size, and the first look takes about a dozen steps.
const rounding_share = 2e-6

// The first look. Sets a bit for each slide of each setup that the batch may matter to, and returns
// whether there are any.
inline fn Sweep.glance(self, batch: Batch, index: i32, edit doubts: [[u16; 3]]) -> Bool {
  require doubts.size == @groups.size

  ends = slides.ends_of(batch)
  Placement { tilt_pivot, turn_pivot, .. } = @placements[0]
  far = slack.across(batch)
  size = @scale + batch.tool_lengths.first + ends.tips.sum(pair => pair[0].abs() + pair[1].abs())
  var fixed = [F32(0); 3], per_radius = [F32(0); 3], per_arm = [F32(0); 3]
  for n, bound in far {
    fixed[n] = F32(bound.fixed + rounding_share * (size + bound.fixed))
    per_radius[n] = F32(bound.per_radius * (1.0 + rounding_share))
    per_arm[n] = F32(bound.per_arm * (1.0 + rounding_share))
  }

  // Each slide is measured from the middle of its travel.
  aside = F32(turn_pivot.x - tilt_pivot.x)
  base_x = F32(tilt_pivot.x - @slides[0].middle)
  base_y = F32(turn_pivot.y - @slides[1].middle)
  base_z = F32(tilt_pivot.z + batch.tool_lengths.first - @slides[2].middle)

  var any: u16 = 0
  for at, group in @groups {
    var reach = [[F32(0); group_size]; 3]
    for end in 0..2 {
      (tilt_sine, cosine) = (F32(ends.tilt_sine[end]), F32(ends.tilt_cosine[end]))
      (heading_sine, heading_cosine) = (F32(ends.heading_sine[end]), F32(ends.heading_cosine[end]))
      for k in 0..group_size {
        (x, y, sign) =
          (F32(ends.tips[0][end]) + group.x[k], F32(ends.tips[1][end]) + group.y[k], group.sign[k])
        across = sign.mul_add(x.mul_add(heading_cosine, y * heading_sine), aside)
        (above, sine) = (F32(ends.tips[2][end]) + group.above[k], sign * tilt_sine)
        nose = [
          across.mul_add(cosine, above.mul_add(-sine, base_x)).abs(),
          sign.mul_add(y.mul_add(heading_cosine, -x * heading_sine), base_y).abs(),
          across.mul_add(sine, above.mul_add(cosine, base_z)).abs(),
        ]

        for n in 0..3 {
          reach[n][k] = if end == 1 and reach[n][k] > nose[n] { reach[n][k] } else { nose[n] }
        }
      }
    }

    for n in 0..3 {
      half = F32(@slides[n].half)
      doubts[at][n] = masks.bitmask_x16(k => {
        margin = group.arm[k].mul_add(per_arm[n], group.radius[k].mul_add(per_radius[n], fixed[n]))
        reached = group.reached[n][k]
        harmless = if (index < group.first_bad[k]) & (half < reached) { half } else { reached }
        reach[n][k] + margin > harmless
      })

      any |= doubts[at][n]
    }
  }

  any != 0
}

// The second and third looks, for one slide.
inline fn Sweep.look_closer(
  edit self,
  n: Int,
  doubts: [[u16; 3]],
  index: Int,
  nodes: Frames<node_count>,
  near: Slack,
  frames: Frames<batch_size>,
) {
  slide = @slides[n]
  for at, edit group in @groups {
    var left = u64(doubts[at][n])
    while left != 0 {
      k = masks.first_set_bit(left)
      left = masks.clear_first_set_bit(left)
      placement = @placements[at * group_size + k]

      edit tally = @tallies[at * group_size + k]
      known = tally.rooms[slide.axis]
      harmless = slide.reach_for(if index < tally.first_bad { max(known, 0) } else { known })
      margin = near.for_spot(F64(group.radius[k]), F64(group.arm[k])) * (1.0 + rounding_share)
      doubtful = masks.bitmask_x16(
        node => slide.reach(nodes.at(node).nose(placement).component(n)) > harmless - margin
      )
      if doubtful == 0 { continue }

      from = max(doubtful.trailing_zeros() - 1, 0) * node_spacing
      to = min(doubtful.bit_width() * node_spacing + 1, batch_size)
      if not extremes.any_above(
        from,
        to,
        harmless,
        move => slide.reach(frames.at(move).nose(placement).component(n)),
      ) {
        continue
      }

      (low, high) = extremes.between(from, to, move => frames.at(move).nose(placement).component(n))
      room = slide.room(low, high)
      if room < known {
        (tally.rooms[slide.axis], tally.tightest[slide.axis]) = (room, index)
        group.reached[n][k] = F32(slide.reach_for(room))
      }

      if room < 0 and index < tally.first_bad {
        (tally.first_bad, group.first_bad[k]) = (index, i32(index))
      }
    }
  }
}
