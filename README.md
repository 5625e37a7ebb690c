# tiltcheck

tiltcheck tells you where to clamp a part on a five-axis mill with a tilting rotary table, so that
the cut stays within the machine's travel. You give it a job file, which describes the machine, its
tools and the spots where the part could go, and a path file, which lists the cutter's moves. It
works out all five axis positions for every move, and recommends the setup with the most room. It can
save that setup's positions as CSV.

**It only checks travel at the path's points.** It knows nothing of collisions, or of the motion in
between. [How sure it is](#how-sure-it-is) says what is proved and what is only tested.

## An example
The job file example/bracket.job gives each axis's limits, the table's pivots, two tools with their
lengths, and three spots to try.

```text
# A small trunnion mill, in millimeters.
travel X -250 250
travel Y -200 200
travel Z -400 0
travel A -120 35
travel C -360 360
pivot A 0 0 -330
pivot C 0 0.05 -380

tool face 95
tool drill 180

spot center 0 0 60
spot riser 0 0 140
spot vise 110 0 75
```

The path file example/bracket.path has a line for each move, with the cutter's tip and its direction.

```text
# X Y Z  I J K
tool face
# The top.
-60 -40 50   0 0 1
 60 -40 50   0 0 1
 60  40 50   0 0 1
-60  40 50   0 0 1
# A bevel along the front edge, at 30 degrees.
-60 -40 45   0 -0.5 0.866025
 60 -40 45   0 -0.5 0.866025

tool drill
# A hole in the right side.
 70 0 20   1 0 0
 45 0 20   1 0 0
 70 0 20   1 0 0
```

From the top of this project, build the program and run it on those two files.

```sh
stet release -o out/tiltcheck
out/tiltcheck example/bracket.job example/bracket.path --out out/bracket.csv
```

It prints this report.

```text
Clamp the part at center, and use negative tilt.
Every path point is within travel, and the slides have 79.9500 to spare.
Converted back, the tip is within 0.000018 of the path (tolerance 0.0001),
and the direction within 0.000012 degrees (tolerance 0.0001).

Spot    Tilt        X room    Y room    Z room  Verdict
center  positive  190.0000  159.9500   80.0500  rejected at move 7 (line 14): A 90.0000 is above 35.0000
center  negative  190.0000  159.9500   79.9500  recommended
riser   positive  190.0000   90.0000   80.0500  rejected at move 7 (line 14): A 90.0000 is above 35.0000
riser   negative  190.0000   90.0000   79.9500  fits
vise    positive   80.0000  155.0000  -29.9500  rejected at move 7 (line 14): Z 29.9500 is above 0.0000, A 90.0000 is above 35.0000
vise    negative   80.0000  155.0000  -30.0500  rejected at move 7 (line 14): Z 30.0500 is above 0.0000

Swings of more than 30.0000 degrees in one move: 1
  move 7 (line 14): A -30.0000 to -90.0000, C 180.0000 to 270.0000
```

The report has a row for each *setup*, which is one spot and one way of tilting for the whole path.
The table can reach a direction by tilting either way, so each spot makes two setups. The *slides*
are X, Y and Z. A slide's *room* is the closest that it comes to an end of its travel, and is negative
if it passes one. A rejected setup names the first move that's beyond a limit. The *swings* are the
moves where the recommended setup turns the table abruptly.

The file out/bracket.csv has the recommended setup's positions, with a row for each move. It begins
like this.

```text
move,line,X,Y,Z,A,C
1,4,60.0000,40.0500,-175.0000,0.0000,180.0000
2,5,-60.0000,40.0500,-175.0000,0.0000,180.0000
3,6,-60.0000,-39.9500,-175.0000,0.0000,180.0000
4,7,60.0000,-39.9500,-175.0000,0.0000,180.0000
5,9,60.0000,7.1843,-167.3436,-30.0000,180.0000
```

## The job file and the path file
Both are lines of words, and `#` starts a comment. Use one unit of length throughout, such as
millimeters or inches. Angles are in degrees. A coordinate or a tool's length may be up to 10,000.

| In the job file | Means |
|-|-|
| `travel AXIS LOW HIGH` | The limits of X, Y, Z, C, and either A or B, to at most four decimal places. A tilt's are within ±180, and the others' within ±200,000. |
| `travel C endless` | The rotary table has no limits. |
| `pivot AXIS X Y Z` | A point on C, and one on A or B, in machine coordinates with both angles at 0. For C, use the center of the table's face. |
| `tool NAME LENGTH` | A tool's length, from the spindle's nose to its tip. |
| `spot NAME X Y Z` | Where the part's zero could be, measured from the C pivot with both angles at 0. |
| `swing DEGREES` | The most that a table angle may change in one move without being listed. It's 30 if left out. |
| `units mm` or `units inch` | The job's unit. It's only needed for an APT path that has `UNITS`. |
| `ignore WORD` | One more APT record to skip. It's refused for a record that's read, such as `GOTO`, apart from `MULTAX`. |

| In the path file | Means |
|-|-|
| `tool NAME` | The tool for the moves that follow. It can be left out if the job has only one. |
| `X Y Z I J K` | A move: the cutter's tip in the part's coordinates, and the direction from the tip toward the spindle. That needn't be a unit vector, but one of its numbers has to reach 1e-310. |

A path file whose size or modification time changes while it's read is refused as bad input.

## Options and exit codes
    tiltcheck JOB PATH [--out FILE] [--spot NAME] [--tilt WAY] [--apt] [--wrap]

| Option | What it does |
|-|-|
| `--out FILE` | It saves the recommended setup's positions as CSV. If nothing fits, the file is left as it was. |
| `--spot NAME` | It tries only that spot. |
| `--tilt positive`, `--tilt negative` | It tries only that way of tilting. |
| `--apt` | It reads the path as [APT](#apt-paths), as a CAM program writes it. |
| `--wrap` | It [writes C from 0 up to 360](#wrapping-c). |

Any of the options can be used together, but take care with these two cases:
- **Only the last of a repeated option counts.** So `--spot center --spot riser` tries only riser.
- **`--out FILE > FILE` loses the report.** The file gets the CSV, and nothing warns you.

The exit code is 0 if a setup fits, 1 if none does, 2 for bad input and 3 if output was lost.
It's 141 if the report's reader stops early, as `head` does.

## The machine
The spindle points down, and X, Y and Z are the position of its nose. The table tilts about X (A) or
Y (B), and carries the rotary axis C. Signs follow ISO 841: an angle is the right-handed turn of the
cutter as the part sees it. So at C 0, a positive A leans the cutter toward the part's -Y, and a
positive B toward its +X. **Check that your control agrees.** Negative tilt reaches the same
direction with C half a turn round. [NOTES.md](NOTES.md) has the finer rules.

In either kind of path, **a direction within 0.00009 degrees of straight up or down counts as along
the C axis.** It gets the tilt and the C of a move that's exactly along it, so C stays put. That
covers `-0.000001 0.000001 1`, but `0.000002 0 1` stays tilted, and may turn the table. The report's
"within" figures are still measured against the direction that you gave.

Positions have four decimal places. Converting them back gives the path to within **0.0001** in
length and **0.0001 degrees**.

## APT paths
With `--apt`, the path file is read as APT records.

    out/tiltcheck mill.job part.apt --apt

A record is a word, then perhaps `/` and values between commas. Blanks around these don't matter,
nor does the case of APT's own words. `$$` starts a comment. A line that ends in `$`, before any
comment, continues on the next. `PARTNO` and `PPRINT` are followed by free text, and never continue.
Numbers, line ends and limits are as in a plain path. The limit of 10,000 applies after converting,
to every length that's given and every move that's worked out.

| Record | Means |
|-|-|
| `GOTO/x,y,z,i,j,k` | A move. |
| `GOTO/x,y,z` | A move with the last direction, even across a tool change. At first that's 0,0,1. |
| `MULTAX/OFF` | Until any other `MULTAX`, a `GOTO/x,y,z` is refused unless the last direction is upright. With more values, as in `MULTAX/OFF,1`, it counts as any other `MULTAX`. |
| `LOADTL/n`, `LOAD/TOOL,n` | The same as `tool n`. Further values are ignored. |
| `UNITS/MM`, `UNITS/INCHES` | The unit of the lengths after it, which are converted to the job's. It's refused if the job has no `units` line. A path starts in the job's unit. |
| `CIRCLE/x,y,z,i,j,k,r` | The next `GOTO` is an arc from the last move. Further numbers are ignored, and a word is refused. |
| `CYCLE/DRILL,DEPTH,d,CLEAR,c` | Each `GOTO` is the top of a hole, until `CYCLE/OFF` or another cycle. `DEEP`, `TAP`, `BORE` and `REAM` do as `DRILL` does. |
| `FINI` | The end. A path without it is refused, and so is any record after it. |
| `PARTNO`, `PPRINT`, `MACHIN`, `CUTTER`, `FEDRAT`, `RAPID`, `SPINDL`, `COOLNT`, `END`, any other `MULTAX` | Skipped. |

Every other record is refused, unless the job has `ignore` and its word. **Ignoring a record can
hide motion.** If it moves the cutter, or shifts the moves after it as `TRANS` does, the check is of
a path that the machine won't follow, and a setup that's said to fit may not.

An ignored record can't have free text. So even with `ignore INSERT`, `INSERT G0 X5` is refused,
while `INSERT/G0 X5` is skipped.

**One record can swallow another,** as a stray `$` after `FEDRAT/100,` does the next `GOTO`. So a
record is refused if its values, once its lines are joined, have a letter from A to Z in either case
and then `/`, with or without blanks between. That includes skipped and ignored records, ignored
values, and harmless ones such as `FEDRAT/100,MM/MIN`. Comments and the free text of `PARTNO` and
`PPRINT` aren't values. A slash after anything else doesn't count, so with `ignore INSERT`,
`INSERT/(1/2 ENDMILL)` is skipped. A swallowed record that has no slash, such as `RAPID`, isn't noticed.

**After `MULTAX/OFF`,** upright means within 0.00009 degrees of 0,0,1, so straight down isn't. The
refusal names the `GOTO`'s line, even for an arc or a hole. A `GOTO` with its own direction is read
as usual, however it's tilted. `MULTAX` never changes the direction itself, and may come between a
`CIRCLE` and its `GOTO`. With `ignore MULTAX` it's simply skipped, and the last tilt is kept.

**An arc** turns right-handed about i,j,k, around an axis through x,y,z. It becomes as many equal
steps as it has degrees, rounded to the nearest, and at least one. Each step is a move, and the last
is the `GOTO`'s own point. Height along the axis and distance from it change evenly. Ends within
0.0005 of each other, seen along the axis, make a full turn. An arc is refused if either end is more
than 0.01 off its radius, or is on its axis. Both tolerances are in the path's unit. It's also
refused if it has no move before it, changes the cutter's direction, or has anything but skipped
records before its `GOTO`. A direction that's rounded differently at the arc's two ends counts as
changed, so an arc from `0,-.5,.866025` to `0,-.5,.866` is refused.

**A circle that just misses its start** could be a full turn or a tiny arc. So an arc that would make
less than half a turn is refused if its ends, seen along the axis, are over 0.0005 and at most 0.002
apart, in the path's unit. One that stops just short of a full turn is followed as usual. A circle
that overshoots its start by more than 0.002 is taken for a tiny arc, and the rest isn't checked.

Only the steps are checked, and **an arc bulges between them by up to 0.000086 of its radius.** That's
0.0086 at a radius of 100, for the longest step, of 1.5 degrees. A long arc's steps are close to one
degree, where it's 0.000038 of the radius. Leave at least that much room.

**A hole** is three moves along its direction: c above its top, d below, and c above. A cycle's pairs
come in any order, each once. Those that begin `MMPM`, `IPM`, `MMPR`, `IPR`, `DWELL` or `STEP` are
ignored. Any others are refused, and so are a missing or negative d or c, and a `CIRCLE` or `UNITS`
during a cycle.

Moves are numbered in order, including steps and holes. In the report and the CSV, each has the line
where its `GOTO` starts. A refusal exits with 2, and names the file and the line where the record
starts. For a bad arc, that's its `CIRCLE`.

## Wrapping C
`--wrap` is for a control that wants C from 0 up to 360, and finds the short way round by itself. It
adds or takes away whole turns, so that each C in the CSV and in the list of swings is from 0.0000 to
359.9999. So -90 is written as 270.0000, and 725.5 as 5.5000. The other columns and the rest of the
report don't change, including which moves are swings and the C that a rejection names. It also
works without `--out`.

**If C has limits, not every path can be wrapped.** The control is taken to start at the first C as
it's written, and to take the short way to each next one. For exactly half a turn, it goes up if the
next written C is higher, and else down. A move can fail in three ways:
- Its wrapped C is beyond a limit, as 270 is with `travel C -200 200`.
- C has to unwind there, and the control wouldn't.
- The control would pass a limit. With `travel C -360 360`, C -1 and then 1 is written as 359 and 1,
  which takes it to 361. Exactly on a limit is within it.

`--wrap` names the first move that fails in any of them, on standard error. With `--out` it exits
with 2, and leaves the file as it was. Without `--out` it's a warning, and you still get the report.
**Another control may take half a turn the other way,** or start in another winding, as it would by
taking the short way to the first C. The check says nothing about such a control.

**If `--wrap` refuses the chosen setup, the other `--tilt` may still work.** `--wrap` never changes
which setup is chosen, so you have to try that yourself.

## How sure it is
A rule that's proved holds for every input, and `stet prove` checks the proof. Some other rules are
checked each time that the program runs, and the rest are only tested on samples.

The proofs and checks are about the numbers inside the program. That those are what your files say,
and what the report and the CSV then show, is [only tested](#only-tested).

### Proved
- **Lines.** Each line of a plain file is read once, if the file doesn't change meanwhile. A line is
  only skipped if it has no words before its comment. Each move keeps its order, its line number and
  the tool that was named last.
- **APT records.** A record is refused unless its word is one of those above, or the job ignores it.
  It's also refused if its values have a letter and then `/`. Telling values from free text is only
  tested.
- **APT moves.** A `GOTO` that isn't refused adds at least one move to the path, and each is within
  the limit of 10,000. No path is accepted without `FINI`, or with a record after it. A hole is three
  moves, an arc is from 1 to 360, and no arc is left waiting for its `GOTO`. That a `CYCLE` makes
  holes and a `CIRCLE` makes an arc is only tested.
- **Stored moves.** The path is compressed in memory, and that changes no tip and no angle.
- **C.** At each tilted move, C is the angle that was worked out from the cutter's direction, give or
  take whole turns. The slides are worked out for the C that each move gets. C stays within its
  travel up to the first move that needs an angle which no whole turns can bring within it. These are
  the lemmas `winds_well` and `slides_follow_turn`, in src/proofs/c_axis.stet.
- **Angles.** Neither table angle is beyond its travel in a setup that's said to fit, or before the
  move that a rejection names.
- **Swings.** The list has each move that changes a table angle by more than the limit, once and in
  order, with its line and its angles. It has no other move.
- **Choosing.** If any setup is found to fit, one of those is chosen, and none of them shows more
  room.
- **Wrapping.** A wrapped C is from 0 to 359.9999, and whole turns from the C that was checked.
  Wrapping changes no other axis. If C has limits, wrapped positions are only saved if each C is
  within them as it's written, no step of C was over half a turn, and the control that's described
  above stays within them at every move. The search for a move that breaks this finds the first, or
  none if there's none.

### Checked on every run
If one of these fails, the run panics and recommends nothing. It's proved that a run which finishes
has passed them.
- The recommended setup has every move within all five limits, and its rooms are exact. No other
  setup's positions are ever saved.
- Each of its moves converts back to within the tolerance. That can't catch a mistake in what the
  way there and the way back share: the sines, the spot, the pivots, the tool's length, and the rules
  for an A table and for negative tilt. Nor can it catch a result that isn't a number.
- A rejected setup's move really is beyond a limit.
- No setup has more room than it shows.
- So of the setups that are tried, one is recommended if any fits, and none that fits has more room.
- **In a small job,** every setup gets the whole check of its limits and rooms. So a rejected one's
  move is the very first, and one that "fits" does. A job is small if its moves, times one less than
  its setups, come to at most two million. Each spot makes two setups, so with three spots that's
  400,000 moves. To check any one setup of a larger job, name it with `--spot` and `--tilt`.

A plain file is read in parts, on several cores. That the parts meet at the ends of lines and cover
all of it is checked on each run too.

### Only tested
These hold in every test, but aren't proved.
- **Large jobs.** In a job that isn't small, the setups that aren't recommended don't get the whole
  check. Tests show that no slide passes a limit before the named move, or at all in one that "fits",
  and that no move leaves less room than is shown.
- **Reading.** The job file, the options and each line of the path are read as described above, and a
  path from a pipe is read whole. APT lines are joined into the right records, which give the right
  points, directions, tools, units, steps and holes. The right `GOTO`s are refused after `MULTAX/OFF`.
- **Geometry.** The angles, sines and formulas are those of a real table, and the slides are rounded
  to the nearest 0.0001. A direction counts as along the C axis just if it's within 0.00009 degrees.
- **C's route.** C starts where NOTES.md says, takes the short way, stays put when it can and unwinds
  as seldom as possible.
- **Setups.** Every spot is tried with both ways of tilting, and ties are broken as NOTES.md says.
- **Writing.** The report and the CSV show the positions that were checked, wrapped or not.
- **Good input** is never refused, never panics, and never gives a result that isn't a number.
- **An APT path** gets the answer of a plain path with the same moves.

The tests compare the program with a plain version of the whole job in src/plain.tests, with cases
that were worked by hand, and with separate models in test/model.py and test/apt_model.py.
test/wrap.py compares `--wrap` with wrapping the column afterward.

## Speed
slow/load.py times a finishing path of 20 million moves (a 1.1 GB file) at 256 spots. On four cores
with AVX-512, and with the file in the system's cache, that takes 0.2 to 0.3 s and 60 MB of memory.
With `--out` it takes 0.6 to 0.9 s, most of which goes to writing 1.3 GB.
With only AVX2 the check takes about 1.4 times as long.

The path is read once, and kept in about three bytes a move. Other paths give the same answers, at
more cost:
- Numbers with an exponent or over eight digits, and lines with a comment, are slower to read.
- Tips with more than four decimal places take 24 more bytes a move.
- A path that jumps about packs less well, and has all of its moves tried at every spot. Two million
  random moves take 0.7 s.
- A path that starts upright, where C can't reach its first heading, takes about twice the time and
  memory.

An APT path is read on one core. Five million `GOTO`s take 0.7 s, and three million holes 0.5 s. Each
step of an arc takes about 45 bytes, so a million quarter circles, which are 90 million moves, take
5 s and 4 GB.

## Where the code is
`stet test --scripts` runs the tests, and `stet prove` checks the proofs. A module's tests are in the
.tests file beside it. Those of the whole command are in src/main.tests, src/main_apt.tests and
src/main_wrap.tests, and the scripts in test/ run the built program.

| In src/ | What they do |
|-|-|
| main, study | Read the options, and put the steps together |
| job, words | Read the job file, and the words and lengths that the files share |
| path_file, extent, lines | Read the path file in chunks, a plain one on all cores, and cut those into lines |
| plain_reader, layout | Read a plain file's lines, most of them in vector lanes |
| apt, apt_record | Join an APT file's lines into records, and take those apart |
| apt_motion, arc, cycle, units | Work out the moves that each record makes |
| piece, lean, batch, packed, toolpath | Measure the table's angles, and pack the moves in batches of 256 |
| winding, parking, slides, convert | Turn a batch into axis positions |
| parts | Split the path for the cores to share |
| swings, path_swings | Find the abrupt moves |
| survey, slack | Judge every setup, looking closely only at the moves that could matter |
| audit | Say what makes a verdict true, and check each against its positions |
| choice, round_trip | Choose a setup, and check all of its positions |
| report, positions, csv_rows, notation | Write the report and the CSV |
| transcript, proofs/ | Hold the definitions and lemmas that are only for proofs |
