# Notes

## Open questions
SPEC.md doesn't settle these. Each has the answer that the program uses today.

- **Which machines?** A table that tilts about X (A) or Y (B) and carries a rotary table (C), under
  a vertical spindle. Signs follow ISO 841. A control that counts an axis the other way needs that
  axis's limits negated and swapped, and its positions negated.
- **May a path change its way of tilting partway?** No. A setup is one spot and one way for the
  whole path, so a path that only fits by changing ways is rejected.
- **What is "room"?** The least distance between any slide and an end of its travel, over the whole
  path. The two angles must fit, but don't count, since moving the part doesn't change them.
- **What is "abruptly"?** Either table angle changes by more than a set angle in one move, however
  long the move is, and even across a tool change. A swing is a warning, and rejects nothing.
- **Should the motion between points be checked?** SPEC.md speaks of the supplied points, so it
  isn't. A slide can go further during a swing than it does at either end.
- **May the part be clamped turned?** No. A spot only shifts it.
- **Should another C be tried while the cutter is upright?** No, only the one that's given below. So
  a setup can be rejected for a slide, where turning the table would have brought the move in reach.
- **Should C unwind early, at a move that's abrupt anyway?** No. It waits until it would leave its
  travel, which may be in the middle of a smooth cut, and adds a swing there.
- **Should a large job check every setup in full?** No, just the recommended one. For the others the
  first offending move rests on the survey. Checking them all takes about 50 times as long.
- **How is a path known to be whole?** It isn't, since the format has no end mark. One that was cut
  short before the run, or by a pipe's writer dying, passes if its last line can be read.

## Rules that must always hold
1. The setup that I'm told to use keeps every point of my path within all five travel limits.
2. When a setup is rejected, the move that's named is beyond a limit, and no earlier move is.
3. The axis positions put the cutter where my path says, within 0.0001 in length and 0.0001 degrees.
4. If any setup fits, one is recommended, and no other that fits has more room.
5. I'm told of every move where the table swings abruptly, and of no other.
6. A line that can't be understood stops the check. No part of my path is skipped or guessed.

## Other rules
- A position exactly on a limit is within it. What's judged is the position as it's written, rounded
  to four places.
- Setups with equal room are ranked by their next tightest slide, then by the third, then by fewer
  swings. After that the spot that's listed first wins, and positive tilt before negative.
- While the cutter is along the C axis, any C would do, so C stays where it was. A path that begins
  that way starts at the C of its first tilted move. One that never tilts runs at C 0, or the nearest
  C in travel, and its "negative" setup is half a turn from there. If C can't reach where it would
  start, those first moves wait at the nearer end of its travel.
- C takes the short way to each move. If that would leave its travel, it unwinds by whole turns. At
  the start and at each unwinding it takes the winding that lasts longest, and of those the nearest.
  Exactly half a turn is as short either way, so it also goes the way that lasts longest.
- If no winding of a move's C is in travel, the one nearest to the travel is reported.
- A path file whose size or modification time changes while it's read is refused, as bad input.
- Lines end with LF or CR LF. A lone CR counts as a blank, but a comment that goes on after one is
  refused, since it could hide other lines.
