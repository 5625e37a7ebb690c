# tiltcheck

Converts a cutting path into the five axis positions of a mill with a tilting rotary table, for each
clamping spot and both ways of tilting. It recommends the setup with the most room, names the first
offending move of each one that doesn't fit, and lists the moves where the table swings abruptly.

    stet release -o out/tiltcheck
    out/tiltcheck example/bracket.job example/bracket.path

```text
Clamp the part at center, and use negative tilt.
Every path point is within travel, and the slides have 79.9500 to spare.
Converted back, the tip is within 0.000018 of the path (tolerance 0.0001),
and the direction within 0.000012 degrees (tolerance 0.0001).

Spot    Tilt        X room    Y room    Z room  Verdict
center  positive  190.0000  159.9500   80.0500  rejected at move 7 (line 14): A 90.0000 is above 35.0000
center  negative  190.0000  159.9500   79.9500  recommended
riser   positive  190.0000   90.0000   80.0500  rejected at move 7 (line 14): A 90.0000 is above 35.0000
riser   negative  190.0000   90.0000   79.9500  fits
vise    positive   80.0000  155.0000  -29.9500  rejected at move 7 (line 14): Z 29.9500 is above 0.0000, A 90.0000 is above 35.0000
vise    negative   80.0000  155.0000  -30.0500  rejected at move 7 (line 14): Z 30.0500 is above 0.0000

Swings of more than 30.0000 degrees in one move: 1
  move 7 (line 14): A -30.0000 to -90.0000, C 180.0000 to 270.0000
```

`--out FILE` saves the recommended setup's positions as CSV, with a row for each move. If nothing
fits, the file is left as it was. `--spot NAME` and `--tilt positive|negative` narrow the choice:

    out/tiltcheck example/bracket.job example/bracket.path --spot riser --out riser.csv

The exit code is 0 if a setup fits, 1 if none does, 2 for bad input and 3 if output was lost.
It checks travel at the path's points. It knows nothing of collisions, or of the motion in between.

## The two files
Both are lines of words, and `#` starts a comment. Use one unit of length throughout, such as
millimeters or inches. Angles are in degrees. A coordinate or a tool's length may be up to 10,000.

| In the job file | Means |
|-|-|
| `travel AXIS LOW HIGH` | The limits of X, Y, Z, C, and either A or B, to at most four decimal places. A tilt's are within ±180, and the others' within ±200,000. |
| `travel C endless` | The rotary table has no limits. |
| `pivot AXIS X Y Z` | A point on C, and one on A or B, in machine coordinates with both angles at 0. For C, use the center of the table's face. |
| `tool NAME LENGTH` | A tool's length, from the spindle's nose to its tip. |
| `spot NAME X Y Z` | Where the part's zero could be, measured from the C pivot with both angles at 0. |
| `swing DEGREES` | The most that a table angle may change in one move without being listed. It's 30 if left out. |

| In the path file | Means |
|-|-|
| `tool NAME` | The tool for the moves that follow. It can be left out if the job has only one. |
| `X Y Z I J K` | A move: the cutter's tip in the part's coordinates, and the direction from the tip toward the spindle, of any length. |

## The machine
The spindle points down, and X, Y and Z are the position of its nose. The table tilts about X (A) or
Y (B), and carries the rotary axis C. Signs follow ISO 841: an angle is the right-handed turn of the
cutter as the part sees it. So at C 0, a positive A leans the cutter toward the part's -Y, and a
positive B toward its +X. **Check that your control agrees.** Negative tilt reaches the same
direction with C half a turn round. [NOTES.md](NOTES.md) has the finer rules.

Positions have four decimal places. Converting them back gives the path to within **0.0001** in
length and **0.0001 degrees**.

## How sure it is
Proved:
- Given some axis positions, the limit checks pass them only if all are within all five limits, and
  pass them whenever they are. Otherwise the one for rejected setups finds the first that isn't.
- Given the ends of what a slide uses, its room is the distance to the nearer limit.
- Given each setup's verdict and rooms, one is chosen whenever any fits, and none that fits has more
  room. Working out the verdict and the rooms is only tested, and so are the tie-breaks.
- Given the table's angles for some moves, each that swings by more than the limit is found, and no
  other. Picking the batches of moves that could have a swing is only tested.
- Given an angle of C, just those windings of it that are within travel are counted as fitting.
  Choosing among them along the path is only tested: that C is never left beyond its travel if
  another winding is within it, and that it unwinds as seldom as possible.

Checked on every run, which stops with a panic and recommends nothing if any of these fails:
- Every position of the recommended setup goes through the proved limit check.
- Each is converted back, and is within the tolerance. That's done by separate vector code, which
  shares the conversion's sines and its stored copy of the path.
- Winding C by whole turns hasn't changed the way that it faces at any of them.

Only tested: reading the files, packing the path, the sines, the bounds that let the survey skip most
moves, the vector code's positions, and the text of the report and the CSV. A rejected setup's move
comes from the proved check, but finding the batch of 256 moves that it's in is only tested. The
tests compare these with a plain version of the whole job in src/plain.tests, with cases that were
worked by hand, and with a separate model of the table in test/model.py.

## Speed
slow/load.py times a finishing path of 20 million moves (a 1.1 GB file) at 256 spots. On four cores
with AVX-512, and with the file in the system's cache, that takes 0.2 to 0.3 s and 60 MB of memory.
With `--out` it takes 0.6 to 0.9 s, most of which goes to writing 1.3 GB.
With only AVX2 the check takes about 1.4 times as long.

The path is read once, and kept in about three bytes a move. Other paths give the same answers, at
more cost:
- Numbers with an exponent or over eight digits, and lines with a comment, are slower to read.
- Tips with more than four decimal places take 24 more bytes a move.
- A path that jumps about packs less well, and has all of its moves tried at every spot. Two million
  random moves take 0.7 s.

| In src/ | Does |
|-|-|
| path_file, piece, layout | Read the file on all cores, a whole line at a time |
| lean, batch, packed, toolpath | Measure the table's angles, and pack the moves in batches of 256 |
| winding, slides, convert | Turn a batch into axis positions |
| survey, slack | Judge every setup, looking closely only at the moves that could matter |
| choice, round_trip | Choose a setup, and check all of its positions |
| report, positions, csv_rows | Write the report and the CSV |
