// Bounds how far a slide can go between two moves, beyond where it is at either of them.
//
// Picture the tip and both angles going in a straight line from one move to the other. The nose
// then follows a curve, which bows from its chord by at most an eighth of its second derivative.
// The real moves stray from that straight line, and each stray adds its own length or arc.
import math { pi }
import vectors { Vec3, vec3 }
import ./axes { counts_per_unit, half_turn }
import ./batch { Batch, Field }
import ./packed { Outline }

const units_per_count = 1.0 / F64(counts_per_unit)
const radians_per_count = pi / F64(half_turn)

// A batch's outlines have its tips rounded to counts.
const tip_rounding = 2.0 * units_per_count

// The slack for a spot is `fixed`, plus `per_radius` times its distance from the C axis, plus
// `per_arm` times the furthest that it gets from the tilt axis.
pub data Slack { fixed: F64, per_radius: F64, per_arm: F64 }

pub inline fn Slack.for_spot(self, radius: F64, arm: F64) -> F64 {
  @fixed + @per_radius * radius + @per_arm * arm
}

// For each of a B table's slides, between a batch's first move and its last.
pub inline fn across(batch: Batch) -> [Slack; 3] {
  slack_of(batch, outline => F64(outline.last) - F64(outline.first), outline => F64(outline.stray))
}

// Between any two of its moves that are `steps` apart.
pub inline fn within(batch: Batch, steps: Int) -> [Slack; 3] {
  slack_of(
    batch,
    outline => F64(outline.max_step() * steps),
    outline => F64(outline.max_bend() * steps * steps) / 8.0,
  )
}

// `change` and `stray` give counts.
inline fn slack_of(
  batch: Batch,
  change: fn(Outline) -> F64,
  stray: fn(Outline) -> F64,
) -> [Slack; 3] {
  (tilt, turn) = (batch.outline(:tilt), batch.outline(:turn))
  (tilted, turned) =
    (change(tilt).abs() * radians_per_count, change(turn).abs() * radians_per_count)
  (moved, strayed) = (for_tip(batch, change), for_tip(batch, stray))

  // The tip is away from the part's zero, and so adds to both of the spot's distances.
  furthest = for_tip(batch, outline => F64(max(-outline.floor(), outline.ceiling()) + 1))
  radius = furthest.xy().length()

  // Y is along the tilt axis, so only C moves it.
  by_turning = stray(turn) * radians_per_count + turned * turned / 8.0
  y = Slack {
    fixed: radius * by_turning
      + strayed.xy().length()
      + moved.xy().length() * turned / 4.0
      + tip_rounding,
    per_radius: by_turning,
    per_arm: 0.0,
  }

  per_radius = by_turning + turned * tilted / 4.0
  per_arm = stray(tilt) * radians_per_count + tilted * tilted / 8.0
  swung = radius * per_radius + (radius + furthest.z) * per_arm
  fixed = swung + strayed.length() + moved.length() * (tilted + turned) / 4.0 + tip_rounding
  [
    Slack { fixed, per_radius, per_arm },
    y,
    Slack { fixed: fixed + spread_of_tools(batch), per_radius, per_arm },
  ]
}

inline fn for_tip(batch: Batch, counts: fn(Outline) -> F64) -> Vec3<F64> {
  vec3(counts(batch.outline(:x)), counts(batch.outline(:y)), counts(batch.outline(:z)))
    .scale(units_per_count)
}

inline fn spread_of_tools(batch: Batch) -> F64 {
  var shortest = batch.tool_lengths.first, longest = batch.tool_lengths.first
  for (_, length) in batch.tool_lengths.changes {
    (shortest, longest) = (min(shortest, length), max(longest, length))
  }

  longest - shortest
}
