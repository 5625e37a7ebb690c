// These tests run the real main on a simulated machine. Those of APT paths are in main_apt.tests,
// and those of --wrap in main_wrap.tests. The helpers that all three files use come first.
import sim
import server/scenarios {
  CommandResult, check_all_or_nothing, read_file, run_command, start_command, write_file,
}

const bracket_job: [u8] = embed "../example/bracket.job"
const bracket_path: [u8] = embed "../example/bracket.path"
const bracket_report: [u8] = embed "../example/bracket.txt"

pub fn with_tool(scene: fn()) {
  scenarios.run(
    main,
    autostart: false,
    files: [("job", bracket_job), ("path", bracket_path)],
    scene,
  )
}

pub fn refused(message: Str) -> CommandResult {
  CommandResult { exit_code: 2, stderr: "tiltcheck: {message}\n" }
}

// The parts of a job file that tests vary. Each is what follows its line's first words.
pub data Mill {
  x: Text = "-250 250",
  y: Text = "-200 200",
  z: Text = "-400 0",
  tilt_axis: Text = "B",
  tilt: Text = "-35 120",
  c: Text = "endless",
  tilt_pivot: Text = "0 0 -330",
  c_pivot: Text = "0 0.05 -380",
  tools: List<Text> = ["1 95"],
  spots: List<Text> = ["center 0 0 60"],
  more_lines: Text = "",
}

fn Mill.job(self) -> Text {
  """
    travel X {@x}
    travel Y {@y}
    travel Z {@z}
    travel {@tilt_axis} {@tilt}
    travel C {@c}
    pivot {@tilt_axis} {@tilt_pivot}
    pivot C {@c_pivot}
    {@tools.map(tool => "tool {tool}").join("\n")}
    {@spots.map(spot => "spot {spot}").join("\n")}
    {@more_lines}
    """
}

// The example's machine.
pub const trunnion = Mill { tilt_axis: "A", tilt: "-120 35", c: "-360 360" }

// Both pivots and the part's zero are at one point.
pub const centered = Mill { c_pivot: "0 0 -330", tools: ["1 100"], spots: ["center 0 0 0"] }

pub const narrow = Mill {
  x: "-100 100",
  y: "-100 100",
  z: "0 100",
  tilt: "0 90",
  c: "-90 90",
  tilt_pivot: "0 0 0",
  c_pivot: "0 0 0",
  tools: ["1 10"],
  spots: ["here 0 0 0"],
}

// Writes the files "job" and "path", and runs the tool on them.
pub fn run_on(mill: Mill, path: Str, options: Str = "") -> CommandResult {
  write_file("job", mill.job())
  write_file("path", path)
  run_command("job path {options}".trim())
}

// Changes the path before each of a run's file operations in turn, and returns each run's result.
pub fn runs_with_change(before: Str, after: Str, command: Str = "job path") -> List<CommandResult> {
  var results = List<CommandResult>()
  loop {
    write_file("path", before)
    (result, change) = sim.pause_at_file_operation(
      results.size + 1,
      1m,
      () => run_command(command),
      _ => write_file("path", after),
    )

    if change is none { return results }
    results.push(result)
  }
}

// It's longer than a chunk, so the lines on either side of it are read at different times.
pub const long_comment = "{"#".repeat(270_000)}\n"

const readme: [u8] = embed "../README.md"

test "README.md's example runs as it's shown" with scenarios {
  with_tool(() => {
    report = run_command("job path --out o.csv").stdout
    first_rows = (read_file("o.csv") else "").lines()[..6].join("\n") + "\n"
    for shown in [bracket_job, bracket_path, report.bytes, first_rows.bytes] {
      expect readme.contains(concat(["```text\n", shown, "```\n"]))
    }
  })
}

test "the bracket's report" with scenarios {
  with_tool(() => {
    expect run_command("job path") == CommandResult { stdout: bracket_report.utf8_lossy() }
  })
}

test "when nothing fits, each setup names its first offending move" with scenarios {
  with_tool(() => {
    path = "0 0 0 1 0 1\n\n0 0 0 -1 1 0\n0 500 0 1 0 1\n"
    expect run_on(narrow, path) == CommandResult {
      exit_code: 1,
      stdout: """
        No setup fits.

        Spot  Tilt        X room     Y room   Z room  Verdict
        here  positive  100.0000  -400.0000  10.0000  rejected at move 2 (line 3): C 135.0000 is above 90.0000
        here  negative  100.0000  -400.0000  10.0000  rejected at move 1 (line 1): B -45.0000 is below 0.0000, C 180.0000 is above 90.0000

        """,
    }
  })
}

test "a position on a limit is within it, and one count past isn't" with scenarios {
  with_tool(() => {
    mill = Mill { ..trunnion, tools: ["1 100"], spots: ["touch 50 0 60", "past 50.0001 0 60"] }
    path = "10 20 30 0 -1 2\n200 20 30 0 -1 2\n"
    expect run_on(mill, path) == CommandResult {
      stdout: """
        Clamp the part at touch, and use negative tilt.
        Every path point is within travel, and the slides have 0.0000 to spare.
        Converted back, the tip is within 0.000048 of the path (tolerance 0.0001),
        and the direction within 0.000049 degrees (tolerance 0.0001).

        Spot   Tilt       X room    Y room    Z room  Verdict
        touch  positive   0.0000  164.1782  196.8104  fits
        touch  negative   0.0000  164.2676  196.8551  recommended
        past   positive  -0.0001  164.1782  196.8104  rejected at move 2 (line 2): X 250.0001 is above 250.0000
        past   negative  -0.0001  164.2676  196.8551  rejected at move 2 (line 2): X -250.0001 is below -250.0000

        Swings of more than 30.0000 degrees in one move: 0

        """,
    }
  })
}

test "a tie goes to the first spot, and an unwinding is listed as a swing" with scenarios {
  with_tool(() => {
    mill = Mill {
      c: "-200 200",
      tools: ["face 95", "drill 150"],
      spots: ["first 0 0 60", "second 0 0 60"],
      more_lines: "swing 100",
    }

    path = """
      # Round the part.
      tool face
      20 10 30 1 0 1
      20 10 30 -1 0 1
      20 10 30 -3 -1 3

      tool drill
      20 10 30 0 -1 1
      20 10 30 1 1 1  # past C 0
      20 10 30 -3 1 3
      20 10 30 -1 -1 1

      """
    expect run_on(mill, path) == CommandResult {
      stdout: """
        Clamp the part at first, and use positive tilt.
        Every path point is within travel, and the slides have 139.5855 to spare.
        Converted back, the tip is within 0.000054 of the path (tolerance 0.0001),
        and the direction within 0.000041 degrees (tolerance 0.0001).

        Spot    Tilt        X room    Y room    Z room  Verdict
        first   positive  205.0927  179.9500  139.5855  recommended
        first   negative  205.0927  180.0500  139.5855  rejected at move 1 (line 3): B -45.0000 is below -35.0000
        second  positive  205.0927  179.9500  139.5855  fits
        second  negative  205.0927  180.0500  139.5855  rejected at move 1 (line 3): B -45.0000 is below -35.0000

        Swings of more than 100.0000 degrees in one move: 4
          move 2 (line 4): B 45.0000 to 45.0000, C 0.0000 to -180.0000
          move 5 (line 9): B 45.0000 to 54.7356, C -90.0000 to 45.0000
          move 6 (line 10): B 54.7356 to 46.5085, C 45.0000 to 161.5651
          move 7 (line 11): B 46.5085 to 54.7356, C 161.5651 to -135.0000

        """,
    }
  })
}

test "upright moves aren't blamed for a later one that C can't reach" with scenarios {
  with_tool(() => {
    path = "0 0 0 0 0 1\n30 0 0 0 0 1\n0 0 0 -1 1 0\n"
    expect run_on(narrow, path, "--tilt positive").stdout.lines()[3]
      == "here  positive  100.0000  70.0000  10.0000  rejected at move 3 (line 3): C 135.0000 is above 90.0000"
  })
}

test "upright moves that wait at C's limit are judged there" with scenarios {
  with_tool(() => {
    mill = Mill { tilt: "-120 120", c: "-90 90", tools: ["1 100"] }
    path = "30 5 10 0 0 1\n60 25 10 0 0 1\n20 10 30 -1 1 1\n"
    expect run_on(mill, path) == CommandResult {
      stdout: """
        Clamp the part at center, and use negative tilt.
        Every path point is within travel, and the slides have 139.8459 to spare.
        Converted back, the tip is within 0.000049 of the path (tolerance 0.0001),
        and the direction within 0.000011 degrees (tolerance 0.0001).

        Spot    Tilt        X room    Y room    Z room  Verdict
        center  positive  213.2577  140.0500  187.3205  rejected at move 3 (line 3): C 135.0000 is above 90.0000
        center  negative  213.2577  139.8459  187.3205  recommended

        Swings of more than 30.0000 degrees in one move: 1
          move 3 (line 3): B 0.0000 to -54.7356, C -45.0000 to -45.0000

        """,
    }
  })
}

test "a path that never tilts is turned as far toward half a turn as C goes" with scenarios {
  with_tool(() => {
    mill = Mill { ..narrow, c: "-10 90" }
    path = "30 0 0 0 0 1\n"
    expect run_on(mill, path, "--tilt negative -o o.csv").exit_code == 0
    expect read_file("o.csv") == "move,line,X,Y,Z,B,C\n1,1,0.0000,-30.0000,10.0000,0.0000,90.0000\n"
  })
}

test "rounding in an upright direction doesn't spin the table" with scenarios {
  with_tool(() => {
    mill = Mill { ..centered, c: "-100 100" }
    path = """
      20 10 30 1 0 1
      100 0 0 -0.000001 0 1
      100 20 0 -0.000001 0.000001 1
      30 40 0 0 0.000002 1
      """
    result = run_on(mill, path)
    expect result == CommandResult {
      stdout: """
        Clamp the part at center, and use positive tilt.
        Every path point is within travel, and the slides have 150.0000 to spare.
        Converted back, the tip is within 0.000051 of the path (tolerance 0.0001),
        and the direction within 0.000082 degrees (tolerance 0.0001).

        Spot    Tilt        X room    Y room    Z room  Verdict
        center  positive  150.0000  170.0000  170.0000  recommended
        center  negative  150.0000  170.0000  170.0000  rejected at move 1 (line 1): B -45.0000 is below -35.0000, C 180.0000 is above 100.0000

        Swings of more than 30.0000 degrees in one move: 2
          move 2 (line 2): B 45.0000 to 0.0000, C 0.0000 to 0.0000
          move 4 (line 4): B 0.0000 to 0.0001, C 0.0000 to 90.0000

        """,
    }

    records = "GOTO/{path.replace(" ", ",").replace("\n", "\nGOTO/")}\nFINI"
    expect run_on(mill, records, "--apt") == result
  })
}

test "C stays put for a move that's nearly straight down" with scenarios {
  with_tool(() => {
    mill = Mill { tilt: "-180 180", c: "-100 100", tools: ["1 100"] }
    path = "20 10 30 1 1 1\n20 10 30 -0.000001 0.000001 -1\n20 10 30 0 0 1\n"
    expect run_on(mill, path) == CommandResult {
      stdout: """
        Clamp the part at center, and use positive tilt.
        Every path point is within travel, and the slides have 130.0000 to spare.
        Converted back, the tip is within 0.000040 of the path (tolerance 0.0001),
        and the direction within 0.000082 degrees (tolerance 0.0001).

        Spot    Tilt        X room    Y room    Z room  Verdict
        center  positive  228.7868  192.9789  130.0000  recommended
        center  negative  228.7868  192.8789  130.0000  rejected at move 1 (line 1): C -135.0000 is below -100.0000

        Swings of more than 30.0000 degrees in one move: 2
          move 2 (line 2): B 54.7356 to 180.0000, C 45.0000 to 45.0000
          move 3 (line 3): B 180.0000 to 0.0000, C 45.0000 to 45.0000

        """,
    }
  })
}

test "bad input is named by its file and line, and nothing is recommended" with scenarios {
  with_tool(() => {
    write_file("cut", "tool face\n0 0 0 0 0 1\n0 0 0 0")
    write_file("empty", "")
    expect run_command("job cut") == refused("cut:3: expected 'X Y Z I J K' or 'tool NAME'")
    expect run_command("job empty") == refused("empty: there are no moves")
    expect run_command("path job") == refused("path:2: expected 'tool NAME LENGTH'")
    expect run_command("job gone") == refused("gone: no such file or folder")
    expect run_command("job").exit_code == 2
    expect run_command("--help").stdout.contains("usage")
    expect run_command("--help").stdout.contains("--wrap")
  })
}

test "a move that lacks a number is refused, and the good moves aren't judged" with scenarios {
  with_tool(() => {
    path = "20 10 30 0 0 1\n# The far side.\n900 10 30 0 0\n20 10 30 0 0 1\n"
    expect run_on(Mill { tools: ["1 100"] }, path)
      == refused("path:3: expected 'X Y Z I J K' or 'tool NAME'")
  })
}

test "a report that nobody gets isn't a success" with scenarios {
  with_tool(() => {
    process = start_command("job path")
    process.close_output()
    expect process.wait_for_exit(1m) == 141
  })
}

test "--out gets the positions of the setup that's recommended" with scenarios {
  with_tool(() => {
    write_file("path", "tool face\n1 2 3 0 0 1\n# Tilt.\n1 2 3 0 -1 0\n")
    report = run_command("job path --out o.csv --spot riser").stdout
    expect report.starts_with("Clamp the part at riser, and use negative tilt.")
    expect not report.contains("center")
    expect read_file("o.csv") == """
      move,line,X,Y,Z,A,C
      1,2,-1.0000,-1.9500,-142.0000,0.0000,180.0000
      2,4,-1.0000,-93.0000,-236.9500,-90.0000,180.0000

      """
  })
}

test "no positions are written for a setup that doesn't fit, or over an input" with scenarios {
  with_tool(() => {
    result = run_command("job path --tilt positive -o o.csv")
    expect result.exit_code == 1 and not result.stdout.contains("negative")
    expect result.stderr == "tiltcheck: o.csv wasn't written, since no setup fits\n"
    expect read_file("o.csv") is none

    expect run_command("job path -o ./path") == refused("--out would overwrite path")
    expect run_command("job path -o job") == refused("--out would overwrite job")
    expect run_command("job path --spot moon") == refused("job: there's no spot moon")
    expect run_command("job path -o nowhere/o.csv").exit_code == 3
  })
}

test "whatever fails, the positions are never half written" with scenarios {
  with_tool(() => {
    write_file("o.csv", "older")
    check_all_or_nothing("job path -o o.csv")
  })
}

test "a comment can't hide the moves after a lone carriage return" with scenarios {
  with_tool(() => {
    write_file("path", "tool face\n0 0 0 0 0 1\n# The far side.\r900 0 0 0 0 1\r")
    expect run_command("job path") == refused("path:3: a line has to end with LF or CR LF, not CR")
  })
}

test "a path that's rewritten at the same size isn't mixed with the one before" with scenarios {
  with_tool(() => {
    results = runs_with_change(long_path(0, 900), long_path(900, 0))
    expect results.size > 0 and results.all(result => result.exit_code != 0)
  })
}

// Its first move decides the room on X, and its last the room on Y.
fn long_path(x: Int, y: Int) -> Text {
  "tool face\n{x.zero_pad(3)} 0 0 0 0 1\n{long_comment}0 {y.zero_pad(3)} 0 0 0 1\n"
}

test "whenever the path changes, it gets one version's answer or is refused" with scenarios {
  versions: List<Text> = [long_path(10, 10), long_path(20, 20), long_path(30, 3000), ""]
  (from, to) = (each(0..4), each(0..4))
  with_tool(() => {
    answers = [from, to].map(n => {
      write_file("path", versions[n])
      run_command("job path")
    })

    for result in runs_with_change(versions[from], versions[to]) {
      expect answers.has(result) or (result.exit_code == 2 and result.stdout == "")
    }
  })
}
