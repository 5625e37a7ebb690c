# Reviews

## 2027-01-08, at c06d313
**No bug found.**

### What was tried
- 31,000 random jobs against a separate model: rooms, first offending moves, the choice, the CSV,
  swings, unwindings and `--wrap`, from a file, from a pipe and as APT. They had limits within 0.0001
  of the path, lengths up to 9,999, exact half turns, and upright and upside-down moves. One C
  differed by 0.0001 degrees, at a near tie in rounding, and both answers are within the tolerance.
- 6,000 arcs and as many holes, about any axis, in both units, with records split by `$`. All 1.2
  million moves converted back to within 0.000087.
- Odd numbers, line ends and records, text that looks like a record, and one file inside another.
- A path that's cut, rewritten or renamed over during a run. `--out` to an input, through links, to
  pipes and to a full disk, and a run that's killed while saving. The CSV piped back in.
- 600 verdicts of large jobs, each against that setup checked alone. All agreed.
- Five million swings or tool changes, 20,000 spots and a 300 MB line each took under 3 s. A million
  quarter circles at 256 spots took 12 s and 4 GB.

### Gaps for the owner to decide
Each follows the rules in README.md or NOTES.md, so none is a bug, but each could hurt. The worst is
first. They use this job, and ` | ` stands for a line break.

    travel X -250 250 | travel Y -200 200 | travel Z -400 0 | travel B -120 120 | travel C endless
    pivot B 0 0 -330 | pivot C 0 0 -330 | tool 1 100 | spot s 0 0 0

1. **`--wrap` can save a path that takes C past a limit, with no warning.** With `travel C 0 360`,
   `0 0 0 1 0 1 | 0 0 0 1 -.1 1` is checked at C 360.0000 and 354.2894. It's saved as 0.0000 and
   354.2894, with exit 0 and no swing. A control that starts at the 0 that's written has to run to
   -5.7106, or swing 354 degrees in the cut. The same path starting at C 0.0006 is refused for just
   that. This is NOTES.md's third open question. Should it be refused too?
2. **A full circle that just fails to close isn't checked at all.**
   `GOTO/0,0,0 | CIRCLE/150,0,0,0,0,1,150 | GOTO/0.001,0,0 | FINI` makes one step, and fits with 170
   to spare. Ending at `0,0,0` or at `0.001,0.0001,0`, it's 50 beyond X's travel. Should so doubtful
   an arc be refused?
3. **A skipped record can swallow a move.** `GOTO/0,0,0 | FEDRAT/100,$ | GOTO/900,0,0 | FINI` fits,
   since the stray `$` makes the second `GOTO` part of `FEDRAT`. So does a path with
   `FEDRAT/100;GOTO/900,0,0` on one line. Should `GOTO/` in a skipped record's values be refused?
4. **`--wrap` refuses a job that has an equally good setup which can be wrapped.** With
   `travel C -200 200`, `0 0 0 0 -1 1` and `--wrap --out` exits with 2. Adding `--tilt negative` saves
   it with the same room, but the message doesn't suggest that.

The owner has already settled these, and they behave as described:
- A plain path that's cut inside its last number passes. `0 0 0 0 -0.5 0.866025` cut to `0.8` gives
  B 32.0054 for 30.
- `ignore GODLTA` hides `GODLTA/0,0,900`, and `LOADTL/1,LENGTH,400` is checked at the job's 100.
- `0 220 0 0 0 1` gets "No setup fits", though it's within travel at C 90.

## 2027-01-08, at 414f327
**No bug found.** This review looked where the one above didn't.

### What was tried
- Where the path is split up: 5,000 jobs against a separate model, with upright stretches, half
  turns, tool changes and spikes on and around the edges of batches, pieces and chunks. They were read
  from a file, from a pipe and as APT, on one to four cores. C always unwound as seldom as it could.
- 30,000 smooth paths at up to 150 spots, made to slip between the moves that the survey looks at.
  The full check of each setup never disagreed.
- 20,000 files of like lines, over half with a damaged byte, each against the same file with a
  comment on every line, which takes the slow reader. Answers and refusals were the same.
- The report's two "within" figures, worked out again from 16,000 CSVs. They held, with directions
  from 1e-305 to 1e308 long and barely off the C axis.
- The release build, and 300 runs of it under valgrind, which has no AVX-512.
- C wound to ±270 million degrees, with and without `--wrap`, and 4.4 billion lines in one file.
- Repeated options, odd file names, closed and non-blocking streams, and the largest `swing`.
- Four shapes of 20 million moves at 1,000 spots took 5 to 22 s. The slowest listed 20 million swings.
- Without `--wrap`, slow/load.py's job gives the same bytes as before the ticket, in the same time.

### Gaps for the owner to decide
None breaks a rule in README.md or NOTES.md. The worst is first, and they use the job above.

1. **`MULTAX/OFF` is skipped, so the cutter stays tilted after it.** With
   `MULTAX/ON | GOTO/0,0,0,1,0,0 | MULTAX/OFF | GOTO/0,0,240 | FINI`, the second move is checked and
   saved at B 90, and fits with 10 to spare. If CAM meant an upright move there, Z is 10 above its
   travel. Should a `GOTO/x,y,z` after `MULTAX/OFF` be refused while the last direction is tilted?
2. **Rounding in an upright direction's sixth decimal place turns the table.** In
   `0 0 0 1 0 1 | 100 0 0 -0.000001 0 1`, the second move gets B 0.0001 and C 180, which is listed as
   a swing. With `travel C -100 100` the answer is "No setup fits". Yet B 0 and C 0 would be within
   0.00006 degrees of that direction, and with `0` for `-0.000001` the job fits with 150 to spare.
   Should C stay put whenever that's within the tolerance?
3. **The first gap above doesn't need a path that starts on a limit.** With `travel C -360 360`, as in
   the example job, `0 0 0 1 -.1 1 | 0 0 0 1 .1 1 | 0 0 0 0 1 1` and `--wrap` saves C 354.2894, 5.7106
   and 90.0000, with no warning. It was checked from -5.7106. A control that starts at the 354.2894
   that's written, and takes the short way, is sent to 450.
4. **Only the last `--spot` counts.** With `spot far 900 0 0` added, `0 0 0 0 0 1` and
   `--spot s --spot far` says "No setup fits", though s does. Should a second `--spot` be refused?
5. **`--out FILE > FILE` loses the report,** and exits with 0. The CSV is whole.
