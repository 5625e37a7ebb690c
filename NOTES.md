# Notes

## Open questions
- **Is `MULTAX/OFF` with more values, such as `MULTAX/OFF,1`, still `MULTAX/OFF`?** Today it's "any
  other `MULTAX`", so a `GOTO/x,y,z` after it keeps the last tilt.

## Rules that must always hold
1. The setup that I'm told to use keeps every point of my path within all five travel limits.
2. When a setup is rejected, the move that's named is beyond a limit, and no earlier move is.
3. The axis positions put the cutter where my path says, within 0.0001 in length and 0.0001 degrees.
4. If any setup fits, one is recommended, and no other that fits has more room.
5. I'm told of every move where the table swings abruptly, and of no other.
6. A line that can't be understood stops the check. No part of my path is skipped or guessed.
7. An APT path gets the same answer as a plain path of the same moves, apart from line numbers.
8. No part of my APT path is skipped or guessed, unless README.md lists it or I said to ignore it.
9. Reading APT costs plain paths nothing: they keep their answers and their speed.
10. With `--wrap`, each row puts the cutter at the same place on the part, and in the same direction,
    as without it.
11. `--wrap` costs other runs nothing: they keep their answers and their speed.
12. Saved wrapped positions keep my control within C's limits.

## Other rules
- A control that counts an axis against ISO 841 needs that axis's limits negated and swapped, and
  its positions negated.
- A setup is one spot and one way of tilting for the whole path, so a path that only fits by changing
  ways is rejected. A spot only shifts the part, and never turns it.
- Room is the least distance between any slide and an end of its travel, over the whole path. The two
  angles must fit, but don't count.
- A swing is judged by one move, however long that is, and even across a tool change. It's a warning,
  and rejects nothing.
- A position exactly on a limit is within it. What's judged is the position as it's written, rounded
  to four places.
- Setups with equal room are ranked by their next tightest slide, then by the third, then by fewer
  swings. After that the spot that's listed first wins, and positive tilt before negative.
- While the cutter is along the C axis, any C would do, so C stays where it was. A path that begins
  that way starts at the C of its first tilted move. One that never tilts runs at C 0, or the nearest
  C in travel, and its "negative" setup is half a turn from there. If C can't reach where it would
  start, those first moves wait at the nearer end of its travel. No other C is tried, even if it
  would bring a slide within reach.
- C takes the short way to each move. If that would leave its travel, it unwinds by whole turns. At
  the start and at each unwinding it takes the winding that lasts longest, and of those the nearest.
  Exactly half a turn is as short either way, so it also goes the way that lasts longest. It never
  unwinds early, so it may do so in the middle of a smooth cut.
- If no winding of a move's C is in travel, the one nearest to the travel is reported.
- `--wrap` never changes which setup is chosen. If that one's C can't be wrapped, no CSV is saved,
  even if the other way of tilting could be.
- A path file whose size or modification time changes while it's read is refused, as bad input.
- Lines end with LF or CR LF. A lone CR counts as a blank, but a comment that goes on after one is
  refused, since it could hide other lines.
- A plain path has no end mark, so one that was cut short passes if its last line can be read. An
  APT path has `FINI`.

### APT
- What's skipped or ignored in a record is refused too if it goes on after a lone CR.
- A continued line is joined to the very next one with nothing between them, so a `$` may split a
  number. If that next line is empty or only a comment, the record ends there.
- Free text can't begin with a letter, a digit or `_` that touches its word, so `PARTNO7` is refused.
- A `PARTNO` or `PPRINT` whose word is split by a `$` has values, and no free text.
- A tool's name has to match the job's exactly, so `LOADTL/01` isn't `tool 1`. One with a letter and
  then `/`, as in `tool A/2`, can't be loaded.
- A cycle stays on across a tool change, and may still be on at `FINI`. An arc after a hole starts
  from the hole's last move, which is above its top.
- An end at the same angle as the arc's start, but over 0.002 from it, makes one step and no turn.
- An arc is blamed for any record before its `GOTO` that isn't skipped, and for a step beyond 10,000.
  A `GOTO` that can't be read is blamed itself, and so is a record that may hide another.
- A direction that counts as along C is still taken as it's given for a hole's tips, and for whether
  an arc changes the cutter's direction. So an arc from `0,0,1` to `.000001,0,1` is refused.
- A length that's worked out is taken as the decimal that it stands for, so 6 inches is just 152.4.
  An arc that's exactly on a tolerance is within it.
- The limit of 10,000 covers an arc's center and radius, and a cycle's depth and clearance. So a
  nearly flat arc with a far center is refused, though its steps would be within the limit.
- `ignore` takes its word in either case. It may repeat a word, or name one that's skipped anyway.
