# tiltcheck

Converts a cutting path into the five axis positions of a mill with a tilting rotary table, for each
clamping spot and both ways of tilting. It recommends the setup with the most room, names the first
offending move of each one that doesn't fit, and lists the moves where the table swings abruptly.

    stet release -o out/tiltcheck
    out/tiltcheck example/bracket.job example/bracket.path

```text
Clamp the part at center, and use negative tilt.
Every path point is within travel, and the slides have 79.9500 to spare.
Converted back, the tip is within 0.000018 of the path (tolerance 0.0001),
and the direction within 0.000012 degrees (tolerance 0.0001).

Spot    Tilt        X room    Y room    Z room  Verdict
center  positive  190.0000  159.9500   80.0500  rejected at move 7 (line 14): A 90.0000 is above 35.0000
center  negative  190.0000  159.9500   79.9500  recommended
riser   positive  190.0000   90.0000   80.0500  rejected at move 7 (line 14): A 90.0000 is above 35.0000
riser   negative  190.0000   90.0000   79.9500  fits
vise    positive   80.0000  155.0000  -29.9500  rejected at move 7 (line 14): Z 29.9500 is above 0.0000, A 90.0000 is above 35.0000
vise    negative   80.0000  155.0000  -30.0500  rejected at move 7 (line 14): Z 30.0500 is above 0.0000

Swings of more than 30.0000 degrees in one move: 1
  move 7 (line 14): A -30.0000 to -90.0000, C 180.0000 to 270.0000
```

`--out FILE` saves the recommended setup's positions as CSV, with a row for each move. If nothing
fits, the file is left as it was. `--spot NAME` and `--tilt positive|negative` narrow the choice:

    out/tiltcheck example/bracket.job example/bracket.path --spot riser --out riser.csv

The exit code is 0 if a setup fits, 1 if none does, 2 for bad input and 3 if output was lost.
It checks travel at the path's points. It knows nothing of collisions, or of the motion in between.

## The two files
Both are lines of words, and `#` starts a comment. Use one unit of length throughout, such as
millimeters or inches. Angles are in degrees. A coordinate or a tool's length may be up to 10,000.

| In the job file | Means |
|-|-|
| `travel AXIS LOW HIGH` | The limits of X, Y, Z, C, and either A or B, to at most four decimal places. A tilt's are within ±180, and the others' within ±200,000. |
| `travel C endless` | The rotary table has no limits. |
| `pivot AXIS X Y Z` | A point on C, and one on A or B, in machine coordinates with both angles at 0. For C, use the center of the table's face. |
| `tool NAME LENGTH` | A tool's length, from the spindle's nose to its tip. |
| `spot NAME X Y Z` | Where the part's zero could be, measured from the C pivot with both angles at 0. |
| `swing DEGREES` | The most that a table angle may change in one move without being listed. It's 30 if left out. |

| In the path file | Means |
|-|-|
| `tool NAME` | The tool for the moves that follow. It can be left out if the job has only one. |
| `X Y Z I J K` | A move: the cutter's tip in the part's coordinates, and the direction from the tip toward the spindle, of any length. |

## The machine
The spindle points down, and X, Y and Z are the position of its nose. The table tilts about X (A) or
Y (B), and carries the rotary axis C. Signs follow ISO 841: an angle is the right-handed turn of the
cutter as the part sees it. So at C 0, a positive A leans the cutter toward the part's -Y, and a
positive B toward its +X. **Check that your control agrees.** Negative tilt reaches the same
direction with C half a turn round. [NOTES.md](NOTES.md) has the finer rules.

Positions have four decimal places. Converting them back gives the path to within **0.0001** in
length and **0.0001 degrees**.

## How sure it is
Proved:
- Given some axis positions, the limit check passes them only if all are within all five limits, and
  otherwise finds the first that isn't.
- Given each setup's verdict and reach, one is chosen whenever any fits, and none that fits has more
  room. Working out the verdict and the reach is only tested, and so are the tie-breaks.
- Given the table's angles, every move that swings by more than the limit is found, and no other.
- Winding C by whole turns never changes the way that it faces, and never leaves it beyond its travel
  if another winding is within it. That it unwinds as seldom as possible is only tested.

Checked on every run, which stops with a panic and recommends nothing if either fails:
- Every position of the recommended setup goes through the proved limit check.
- Each is converted back by separate, plain code, and is within the tolerance.

Only tested: reading the files, the vector code's positions for the other setups, and the text of the
report and the CSV. A rejected setup's move comes from the proved check, but finding the batch of 256
moves that it's in is only tested. The tests compare these with plain versions, with cases that were
worked by hand, and with a separate model of the table in test/model.py.

## Speed
On four cores with AVX2, five million moves (a 277 MB file) take under a second and 600 MB of memory
at three spots, and about four seconds at a thousand. src/lean.stet and src/slides.stet have the
vector code, and src/study.stet shows how the steps fit together.
