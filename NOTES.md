# Notes

## Rules that must always hold
- The setup that I'm told to use keeps every point of my path within all five travel limits.
- When a setup is rejected, the move that's named is beyond a limit, and no earlier move is.
- The axis positions put the cutter where my path says, within 0.0001 in length and 0.0001 degrees.
  `--wrap` changes neither its place on the part nor its direction.
- Saved wrapped positions keep my control within C's limits.
- If any setup fits, one is recommended, and no other that fits has more room.
- I'm told of every move where the table swings abruptly, and of no other.
- A line that can't be understood stops the check. No part of my path is guessed, and none is skipped
  unless README.md lists it or I said to ignore it.
- An APT path gets the same answer as a plain path of the same moves, apart from line numbers.

## Other rules
- A control that counts an axis against ISO 841 needs that axis's limits negated and swapped, and
  its positions negated.
- A path that only fits by changing its way of tilting is rejected. A spot only shifts the part, and
  never turns it.
- A setup's room is the least of its three slides' rooms. The two angles must fit, but don't count.
- A swing is judged by one move, however long that is, and even across a tool change. It's a warning,
  and rejects nothing.
- A position exactly on a limit is within it. What's judged is the position as it's written, rounded
  to four places.
- Setups with equal room are ranked by their next tightest slide, then by the third, then by fewer
  swings. After that the spot that's listed first wins, and positive tilt before negative.
- A path that begins along the C axis starts at the C of its first tilted move. One that never tilts
  runs at C 0, or the nearest C in travel, and its "negative" setup is half a turn from there. If C
  can't reach where it would start, those first moves wait at the nearer end of its travel. No other
  C is tried for a move along the axis, even if it would bring a slide within reach.
- C takes the short way to each move. If that would leave its travel, it unwinds by whole turns. At
  the start and at each unwinding it takes the winding that lasts longest, and of those the nearest.
  Exactly half a turn is as short either way, so it also goes the way that lasts longest. It never
  unwinds early, so it may do so in the middle of a smooth cut.
- If no winding of a move's C is in travel, the one nearest to the travel is reported.
- Lines end with LF or CR LF. A lone CR counts as a blank, but a comment that goes on after one is
  refused, since it could hide other lines.
- A plain path has no end mark, so one that was cut short passes if its last line can be read.

### APT
- What's skipped or ignored in a record is refused too if it goes on after a lone CR.
- A continued line is joined to the very next one with nothing between them, so a `$` may split a
  number. If that next line is empty or only a comment, the record ends there.
- Free text can't begin with a letter, a digit or `_` that touches its word, so `PARTNO7` is refused.
- A `PARTNO` or `PPRINT` whose word is split by a `$` has values, and no free text.
- A tool's name has to match the job's exactly, so `LOADTL/01` isn't `tool 1`. One with a letter and
  then `/`, as in `tool A/2`, can't be loaded.
- A cycle stays on across a tool change, and may still be on at `FINI`. An arc after a hole starts
  from the hole's last move, which is above its top.
- An end at the same angle as the arc's start, but over 0.002 from it, makes one step and no turn.
- An arc is blamed for any record that may not come before its `GOTO`, and for a step beyond 10,000.
  A `GOTO` that can't be read is blamed itself, and so is a record that may hide another.
- A direction that counts as along C is still taken as it's given for a hole's tips, and for whether
  an arc changes the cutter's direction. So an arc from `0,0,1` to `.000001,0,1` is refused.
- A length that's worked out is taken as the decimal that it stands for, so 6 inches is just 152.4.
  An arc that's exactly on a tolerance is within it.
- The limit of 10,000 covers an arc's center and radius, and a cycle's depth and clearance. So a
  nearly flat arc with a far center is refused, though its steps would be within the limit.
- `ignore` takes its word in either case. It may repeat a word, or name one that's skipped anyway.
