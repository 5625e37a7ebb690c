// These tests run the real main on a simulated machine.
import sim
import server/scenarios {
  CommandResult, check_all_or_nothing, read_file, run_command, start_command, write_file,
}

const bracket_job: [u8] = embed "../example/bracket.job"
const bracket_path: [u8] = embed "../example/bracket.path"
const bracket_report: [u8] = embed "../example/bracket.txt"

fn with_tool(scene: fn()) {
  scenarios.run(
    main,
    autostart: false,
    files: [("job", bracket_job), ("path", bracket_path)],
    scene,
  )
}

fn refused(message: Str) -> CommandResult {
  CommandResult { exit_code: 2, stderr: "tiltcheck: {message}\n" }
}

test "the bracket's report" with scenarios {
  with_tool(() => {
    expect run_command("job path") == CommandResult { stdout: bracket_report.utf8_lossy() }
  })
}

const narrow_job = """
  travel X -100 100
  travel Y -100 100
  travel Z 0 100
  travel B 0 90
  travel C -90 90
  pivot B 0 0 0
  pivot C 0 0 0
  tool 1 10
  spot here 0 0 0
  """

test "when nothing fits, each setup names its first offending move" with scenarios {
  with_tool(() => {
    write_file("job", narrow_job)
    write_file("path", "0 0 0 1 0 1\n\n0 0 0 -1 1 0\n0 500 0 1 0 1\n")
    expect run_command("job path") == CommandResult {
      exit_code: 1,
      stdout: """
        No setup fits.

        Spot  Tilt        X room     Y room   Z room  Verdict
        here  positive  100.0000  -400.0000  10.0000  rejected at move 2 (line 3): C 135.0000 is above 90.0000
        here  negative  100.0000  -400.0000  10.0000  rejected at move 1 (line 1): B -45.0000 is below 0.0000, C 180.0000 is above 90.0000

        """,
    }
  })
}

test "upright moves aren't blamed for a later one that C can't reach" with scenarios {
  with_tool(() => {
    write_file("job", narrow_job)
    write_file("path", "0 0 0 0 0 1\n30 0 0 0 0 1\n0 0 0 -1 1 0\n")
    expect run_command("job path --tilt positive").stdout.lines()[3]
      == "here  positive  100.0000  70.0000  10.0000  rejected at move 3 (line 3): C 135.0000 is above 90.0000"
  })
}

test "a path that never tilts is turned as far toward half a turn as C goes" with scenarios {
  with_tool(() => {
    write_file("job", narrow_job.replace("C -90 90", "C -10 90"))
    write_file("path", "30 0 0 0 0 1\n")
    expect run_command("job path --tilt negative -o o.csv").exit_code == 0
    expect read_file("o.csv") == "move,line,X,Y,Z,B,C\n1,1,0.0000,-30.0000,10.0000,0.0000,90.0000\n"
  })
}

test "bad input is named by its file and line, and nothing is recommended" with scenarios {
  with_tool(() => {
    write_file("cut", "tool face\n0 0 0 0 0 1\n0 0 0 0")
    write_file("empty", "")
    expect run_command("job cut") == refused("cut:3: expected 'X Y Z I J K' or 'tool NAME'")
    expect run_command("job empty") == refused("empty: there are no moves")
    expect run_command("path job") == refused("path:2: expected 'tool NAME LENGTH'")
    expect run_command("job gone") == refused("gone: no such file or folder")
    expect run_command("job").exit_code == 2
    expect run_command("--help").stdout.contains("usage")
    expect run_command("--help").stdout.contains("--wrap")
  })
}

test "a report that nobody gets isn't a success" with scenarios {
  with_tool(() => {
    process = start_command("job path")
    process.close_output()
    expect process.wait_for_exit(1m) == 141
  })
}

test "--out gets the positions of the setup that's recommended" with scenarios {
  with_tool(() => {
    write_file("path", "tool face\n1 2 3 0 0 1\n# Tilt.\n1 2 3 0 -1 0\n")
    report = run_command("job path --out o.csv --spot riser").stdout
    expect report.starts_with("Clamp the part at riser, and use negative tilt.")
    expect not report.contains("center")
    expect read_file("o.csv") == """
      move,line,X,Y,Z,A,C
      1,2,-1.0000,-1.9500,-142.0000,0.0000,180.0000
      2,4,-1.0000,-93.0000,-236.9500,-90.0000,180.0000

      """
  })
}

test "no positions are written for a setup that doesn't fit, or over an input" with scenarios {
  with_tool(() => {
    result = run_command("job path --tilt positive -o o.csv")
    expect result.exit_code == 1 and not result.stdout.contains("negative")
    expect result.stderr == "tiltcheck: o.csv wasn't written, since no setup fits\n"
    expect read_file("o.csv") is none

    expect run_command("job path -o ./path") == refused("--out would overwrite path")
    expect run_command("job path -o job") == refused("--out would overwrite job")
    expect run_command("job path --spot moon") == refused("job: there's no spot moon")
    expect run_command("job path -o nowhere/o.csv").exit_code == 3
  })
}

test "whatever fails, the positions are never half written" with scenarios {
  with_tool(() => {
    write_file("o.csv", "older")
    check_all_or_nothing("job path -o o.csv")
  })
}

test "a comment can't hide the moves after a lone carriage return" with scenarios {
  with_tool(() => {
    write_file("path", "tool face\n0 0 0 0 0 1\n# The far side.\r900 0 0 0 0 1\r")
    expect run_command("job path") == refused("path:3: a line has to end with LF or CR LF, not CR")
  })
}

// Changes the path before each of a run's file operations in turn, and returns each run's result.
fn runs_with_change(before: Str, after: Str, command: Str = "job path") -> List<CommandResult> {
  var results = List<CommandResult>()
  loop {
    write_file("path", before)
    (result, change) = sim.pause_at_file_operation(
      results.size + 1,
      1m,
      () => run_command(command),
      _ => write_file("path", after),
    )

    if change is none { return results }
    results.push(result)
  }
}

// It's longer than a chunk, so the lines on either side of it are read at different times.
const long_comment = "{"#".repeat(270_000)}\n"

test "a path that's rewritten at the same size isn't mixed with the one before" with scenarios {
  with_tool(() => {
    results = runs_with_change(long_path(0, 900), long_path(900, 0))
    expect results.size > 0 and results.all(result => result.exit_code != 0)
  })
}

// Its first move decides the room on X, and its last the room on Y.
fn long_path(x: Int, y: Int) -> Text {
  "tool face\n{x.zero_pad(3)} 0 0 0 0 1\n{long_comment}0 {y.zero_pad(3)} 0 0 0 1\n"
}

test "whenever the path changes, it gets one version's answer or is refused" with scenarios {
  versions: List<Text> = [long_path(10, 10), long_path(20, 20), long_path(30, 3000), ""]
  (from, to) = (each(0..4), each(0..4))
  with_tool(() => {
    answers = [from, to].map(n => {
      write_file("path", versions[n])
      run_command("job path")
    })

    for result in runs_with_change(versions[from], versions[to]) {
      expect answers.has(result) or (result.exit_code == 2 and result.stdout == "")
    }
  })
}

const trunnion = """
  travel X -250 250
  travel Y -200 200
  travel Z -400 0
  travel A -120 35
  travel C -360 360
  pivot A 0 0 -330
  pivot C 0 0.05 -380
  """

test "an APT path is read as CAM writes it" with scenarios {
  with_tool(() => {
    write_file(
      "job",
      """
        {trunnion}
        tool 1 95
        tool 2 180
        spot center 0 0 60
        spot vise 110 0 75
        """,
    )
    write_file(
      "apt",
      """
        $$ A bracket.
        PARTNO BRACKET, REV B/2
        MULTAX/ON
        LOADTL/1
        SPINDL / RPM, 8000, CLW
        RAPID
        GOTO/-60.,-40.,50.
        PPRINT THE BEVEL COSTS 5 $
        goto / 60, 40, 50
        FEDRAT/MMPM,900
        GOTO/-60,-40,45, $  $$ the bevel
             0,-.5,.866025
        LOAD/TOOL,2,ADJUST,2
        GOTO/60,-40,45
        GOTO/70,0,20,$
        1,0,0
        GOTO/45,0,20
        END
        FINI

        """,
    )
    expect run_command("job apt --apt") == CommandResult {
      stdout: """
        Clamp the part at center, and use negative tilt.
        Every path point is within travel, and the slides have 79.9500 to spare.
        Converted back, the tip is within 0.000018 of the path (tolerance 0.0001),
        and the direction within 0.000012 degrees (tolerance 0.0001).

        Spot    Tilt        X room    Y room    Z room  Verdict
        center  positive  190.0000  159.9500   80.0500  rejected at move 5 (line 15): A 90.0000 is above 35.0000
        center  negative  190.0000  159.9500   79.9500  recommended
        vise    positive   80.0000  155.0000  -29.9500  rejected at move 5 (line 15): Z 29.9500 is above 0.0000, A 90.0000 is above 35.0000
        vise    negative   80.0000  155.0000  -30.0500  rejected at move 5 (line 15): Z 30.0500 is above 0.0000

        Swings of more than 30.0000 degrees in one move: 1
          move 5 (line 15): A -30.0000 to -90.0000, C 180.0000 to 270.0000

        """,
    }
  })
}

fn run_apt(path: Str) -> CommandResult {
  write_file("job", "{trunnion}\ntool 1 95\nspot center 0 0 60\n")
  write_file("apt", path)
  run_command("job apt --apt")
}

test "an APT path is refused without FINI, or with a record that isn't known" with scenarios {
  with_tool(() => {
    expect run_apt("LOADTL/1\nGOTO/0,0,50\nGOTO/10,0,50\nEND\n")
      == refused("apt: FINI is missing, so the path may have been cut short")
    expect run_apt("GOTO/0,0,50\n$$ The second part.\nTRANS/400,$\n0,0\nGOTO/0,0,50\nFINI\n")
      == refused("apt:3: 'TRANS' isn't a known record")
  })
}

test "an arc's bulge can reject a spot" with scenarios {
  with_tool(() => {
    write_file(
      "job",
      """
        {trunnion}
        tool 1 95
        spot center 0 0 60
        spot back 0 60 60
        """,
    )
    write_file(
      "apt",
      """
        GOTO/150,0,10
        CIRCLE/0,0,10,0,0,1,150,0.01,0.5,12,0
        FEDRAT/MMPM,600
        GOTO/-150,0,10
        GOTO/-60,0,30,0,-0.5,0.866025
        FINI

        """,
    )
    expect run_command("job apt --apt") == CommandResult {
      stdout: """
        Clamp the part at center, and use negative tilt.
        Every path point is within travel, and the slides have 50.0500 to spare.
        Converted back, the tip is within 0.000065 of the path (tolerance 0.0001),
        and the direction within 0.000012 degrees (tolerance 0.0001).

        Spot    Tilt        X room    Y room    Z room  Verdict
        center  positive  100.0000   49.9500  185.0000  fits
        center  negative  100.0000   50.0500  185.0000  recommended
        back    positive  100.0000  -10.0500  169.6160  rejected at move 70 (line 4): Y 200.0871 is above 200.0000
        back    negative  100.0000   -9.9500  169.6660  rejected at move 71 (line 4): Y -200.9039 is below -200.0000

        Swings of more than 30.0000 degrees in one move: 0

        """,
    }
  })
}

test "a helix makes a full turn, about any axis" with scenarios {
  with_tool(() => {
    write_file(
      "job",
      """
        travel X -250 30
        travel Y -200 200
        travel Z -400 0
        travel B -35 120
        travel C -360 360
        pivot B 0 0 -330
        pivot C 0 0.05 -380
        tool 1 95
        spot center 0 0 60
        """,
    )
    write_file(
      "apt",
      """
        $$ One turn of a helix into the right side, then a quarter turn back.
        GOTO/70,25,20,1,0,0
        CIRCLE/70,0,20,-2,0,0,25
        GOTO/61,25,20
        CIRCLE/61,0,20,1,0,0,25
        GOTO/61,0,45,1,0,0
        GOTO/61,0,-90
        FINI

        """,
    )
    expect run_command("job apt --apt") == CommandResult {
      exit_code: 1,
      stdout: """
        No setup fits.

        Spot    Tilt        X room    Y room    Z room  Verdict
        center  positive  -50.0000  174.9500  165.0000  rejected at move 452 (line 7): X 80.0000 is above 30.0000
        center  negative  -25.0000  174.9500  165.0000  rejected at move 1 (line 2): B -90.0000 is below -35.0000

        """,
    }
  })
}

test "an arc that ends off its radius is refused" with scenarios {
  with_tool(() => {
    expect run_apt("GOTO/40,0,10\nCIRCLE/0,0,10,0,0,1,40\nGOTO/0,40.02,10\nFINI\n")
      == refused("apt:2: the arc's end is more than 0.01 off its radius")
  })
}

test "the bottom of a hole can reject a spot" with scenarios {
  with_tool(() => {
    write_file(
      "job",
      """
        travel X -250 250
        travel Y -200 200
        travel Z -215 0
        travel A -120 35
        travel C -360 360
        pivot A 0 0 -330
        pivot C 0 0.05 -380
        tool 7 120
        spot low 0 0 30
        spot riser 0 0 90
        """,
    )
    write_file(
      "apt",
      """
        LOADTL/7
        CYCLE/DRILL,DEPTH,20,MMPM,150,CLEAR,3
        GOTO/30,20,50
        GOTO/-30,20,50
        CYCLE/DEEP,CLEAR,5,STEP,8,DEPTH,45
        GOTO/0,-40,40,0,-5,12
        CYCLE/OFF
        GOTO/0,-60,90
        FINI

        """,
    )
    expect run_command("job apt --apt") == CommandResult {
      stdout: """
        Clamp the part at riser, and use negative tilt.
        Every path point is within travel, and the slides have 49.2500 to spare.
        Converted back, the tip is within 0.000047 of the path (tolerance 0.0001),
        and the direction within 0.000036 degrees (tolerance 0.0001).

        Spot   Tilt        X room    Y room   Z room  Verdict
        low    positive  220.0000  170.8154  -6.1731  rejected at move 8 (line 6): Z -221.1731 is below -215.0000
        low    negative  220.0000  170.7231  -6.1346  rejected at move 8 (line 6): Z -221.1346 is below -215.0000
        riser  positive  220.0000  179.9500  49.2115  fits
        riser  negative  220.0000  180.0500  49.2500  recommended

        Swings of more than 30.0000 degrees in one move: 0

        """,
    }
  })
}

test "arcs and holes in inches are checked in a job in millimeters" with scenarios {
  with_tool(() => {
    write_file(
      "job",
      """
        {trunnion}
        units mm
        ignore PAINT
        tool 1 95
        spot center 0 0 60
        spot vise 110 0 75
        """,
    )
    write_file(
      "apt",
      """
        UNITS/INCHES
        PAINT/COLOR,186
        GOTO/0,-6,1
        CIRCLE/0,0,1,0,0,1,6
        GOTO/0,6,1
        CYCLE/TAP,DEPTH,1.5,CLEAR,0.1,IPR,0.05
        GOTO/2,-1,1,0,-5,12
        CYCLE/OFF
        UNITS/MM
        GOTO/20,-40,100
        FINI

        """,
    )
    expect run_command("job apt --apt") == CommandResult {
      stdout: """
        Clamp the part at center, and use positive tilt.
        Every path point is within travel, and the slides have 47.5500 to spare.
        Converted back, the tip is within 0.000066 of the path (tolerance 0.0001),
        and the direction within 0.000036 degrees (tolerance 0.0001).

        Spot    Tilt        X room   Y room    Z room  Verdict
        center  positive   97.6000  47.5500  118.0962  recommended
        center  negative   97.6000  47.5500  118.0577  fits
        vise    positive  -12.4000  47.5500  104.2500  rejected at move 68 (line 5): X 250.2849 is above 250.0000
        vise    negative  -12.4000  47.5500  104.2115  rejected at move 68 (line 5): X -250.2849 is below -250.0000

        Swings of more than 30.0000 degrees in one move: 0

        """,
    }
  })
}

test "an APT path that's rewritten isn't mixed with the one before" with scenarios {
  [before, after] = [(0, 900), (900, 0)].map(((x, y)) => {
    "LOADTL/face\nGOTO/{x.zero_pad(3)},0,0\n$${long_comment}GOTO/0,{y.zero_pad(3)},0\nFINI\n"
  }) else panic("there are two")

  with_tool(() => {
    results = runs_with_change(before, after, "job path --apt")
    expect results.any(result => result.exit_code == 2)
    expect results.all(result => result.exit_code != 0)
  })
}

const endless_job = """
  travel X -250 250
  travel Y -200 200
  travel Z -400 0
  travel B -35 120
  travel C endless
  pivot B 0 0 -330
  pivot C 0 0.05 -380
  tool 1 95
  spot center 0 0 60
  """

test "--wrap takes whole turns away from the swings' C" with scenarios {
  with_tool(() => {
    write_file("job", endless_job)
    write_file(
      "path",
      """
        20 10 30 1.000000000 0.000000000 1
        20 10 30 -0.500000000 0.866025404 1
        20 10 30 -0.500000000 -0.866025404 1
        20 10 30 1.000000000 0.000000000 1
        20 10 30 -0.500000000 0.866025404 1
        20 10 30 -0.500000000 -0.866025404 1
        20 10 30 0.995396198 0.095845753 1
        """,
    )
    expect run_command("job path --wrap") == CommandResult {
      stdout: """
        Clamp the part at center, and use positive tilt.
        Every path point is within travel, and the slides have 177.7295 to spare.
        Converted back, the tip is within 0.000058 of the path (tolerance 0.0001),
        and the direction within 0.000001 degrees (tolerance 0.0001).

        Spot    Tilt        X room    Y room    Z room  Verdict
        center  positive  208.5209  177.7295  180.0895  recommended
        center  negative  208.5209  177.6295  180.0895  rejected at move 1 (line 1): B -45.0000 is below -35.0000

        Swings of more than 30.0000 degrees in one move: 6
          move 2 (line 2): B 45.0000 to 45.0000, C 0.0000 to 120.0000
          move 3 (line 3): B 45.0000 to 45.0000, C 120.0000 to 240.0000
          move 4 (line 4): B 45.0000 to 45.0000, C 240.0000 to 0.0000
          move 5 (line 5): B 45.0000 to 45.0000, C 0.0000 to 120.0000
          move 6 (line 6): B 45.0000 to 45.0000, C 120.0000 to 240.0000
          move 7 (line 7): B 45.0000 to 45.0000, C 240.0000 to 5.5000

        """,
    }
  })
}

fn last_column(file: Str) -> Text {
  (read_file(file) else "").lines().map(row => "{row.cut_last(',').1 else ""}").join(" ")
}

test "--wrap adds whole turns to a negative C, in the swings and the CSV" with scenarios {
  with_tool(() => {
    write_file("job", endless_job)
    write_file(
      "path",
      """
        20 10 30 1.000000000 0.000000000 1
        20 10 30 0.000000000 -1.000000000 1
        20 10 30 -1.000000000 0.000000000 1
        20 10 30 0.000000000 1.000000000 1
        20 10 30 1.000000000 0.000000000 1
        20 10 30 0.000000000 -1.000000000 1
        """,
    )
    expect run_command("job path --wrap --out part.csv") == CommandResult {
      stdout: """
        Clamp the part at center, and use positive tilt.
        Every path point is within travel, and the slides have 179.1421 to spare.
        Converted back, the tip is within 0.000040 of the path (tolerance 0.0001),
        and the direction within 0.000001 degrees (tolerance 0.0001).

        Spot    Tilt        X room    Y room    Z room  Verdict
        center  positive  207.5736  179.9500  179.1421  recommended
        center  negative  207.5736  179.9500  179.1421  rejected at move 1 (line 1): B -45.0000 is below -35.0000

        Swings of more than 30.0000 degrees in one move: 5
          move 2 (line 2): B 45.0000 to 45.0000, C 0.0000 to 270.0000
          move 3 (line 3): B 45.0000 to 45.0000, C 270.0000 to 180.0000
          move 4 (line 4): B 45.0000 to 45.0000, C 180.0000 to 90.0000
          move 5 (line 5): B 45.0000 to 45.0000, C 90.0000 to 0.0000
          move 6 (line 6): B 45.0000 to 45.0000, C 0.0000 to 270.0000

        """,
    }

    expect last_column("part.csv") == "C 0.0000 270.0000 180.0000 90.0000 0.0000 270.0000"
  })
}

test "--wrap writes one count below 0 as 359.9999" with scenarios {
  with_tool(() => {
    write_file("job", "{endless_job}\nswing 0")
    write_file(
      "path",
      """
        20 10 30 1.000000000 0.000001745 1
        20 10 30 1.000000000 0.000000000 1
        20 10 30 1.000000000 -0.000001745 1
        """,
    )
    expect run_command("job path --wrap") == CommandResult {
      stdout: """
        Clamp the part at center, and use positive tilt.
        Every path point is within travel, and the slides have 189.9500 to spare.
        Converted back, the tip is within 0.000060 of the path (tolerance 0.0001),
        and the direction within 0.000001 degrees (tolerance 0.0001).

        Spot    Tilt        X room    Y room    Z room  Verdict
        center  positive  235.8579  189.9500  192.5736  recommended
        center  negative  235.8579  190.0500  192.5736  rejected at move 1 (line 1): B -45.0000 is below -35.0000

        Swings of more than 0.0000 degrees in one move: 2
          move 2 (line 2): B 45.0000 to 45.0000, C 0.0001 to 0.0000
          move 3 (line 3): B 45.0000 to 45.0000, C 0.0000 to 359.9999

        """,
    }
  })
}

test "with --wrap, a small step across 0 is still no swing" with scenarios {
  with_tool(() => {
    write_file("job", endless_job)
    write_file(
      "path",
      """
        20 10 30 0.939692621 -0.342020143 1
        20 10 30 0.996194698 -0.087155743 1
        20 10 30 0.984807753 0.173648178 1
        20 10 30 0.906307787 0.422618262 1
        20 10 30 0.866025404 -0.500000000 1
        """,
    )
    expect run_command("job path --wrap") == CommandResult {
      stdout: """
        Clamp the part at center, and use positive tilt.
        Every path point is within travel, and the slides have 181.2897 to spare.
        Converted back, the tip is within 0.000065 of the path (tolerance 0.0001),
        and the direction within 0.000001 degrees (tolerance 0.0001).

        Spot    Tilt        X room    Y room    Z room  Verdict
        center  positive  230.4276  181.2897  190.9102  recommended
        center  negative  230.4276  181.3897  190.9102  rejected at move 1 (line 1): B -45.0000 is below -35.0000

        Swings of more than 30.0000 degrees in one move: 1
          move 5 (line 5): B 45.0000 to 45.0000, C 25.0000 to 330.0000

        """,
    }
  })
}

test "--wrap works with the other options, and leaves a negative tilt alone" with scenarios {
  with_tool(() => {
    a_table = endless_job.replace("B -35 120", "A -120 35").replace("pivot B", "pivot A")
    write_file("job", a_table + "\nspot riser 0 0 140")
    write_file(
      "path",
      """
        LOADTL/1
        GOTO/0,-40,45,0,-1,1
        GOTO/60,0,45,1,0,1
        CYCLE/DRILL,DEPTH,10,CLEAR,5
        GOTO/0,40,20,0,1,0
        GOTO/-60,0,20,-1,0,0
        CYCLE/OFF
        FINI
        """,
    )
    expect run_command("job path --wrap --apt --spot riser --tilt negative") == CommandResult {
      stdout: """
        Clamp the part at riser, and use negative tilt.
        Every path point is within travel, and the slides have 90.0000 to spare.
        Converted back, the tip is within 0.000052 of the path (tolerance 0.0001),
        and the direction within 0.000001 degrees (tolerance 0.0001).

        Spot   Tilt        X room   Y room   Z room  Verdict
        riser  negative  250.0000  90.0000  97.0788  recommended

        Swings of more than 30.0000 degrees in one move: 3
          move 2 (line 3): A -45.0000 to -45.0000, C 180.0000 to 270.0000
          move 3 (line 5): A -45.0000 to -90.0000, C 270.0000 to 0.0000
          move 6 (line 6): A -90.0000 to -90.0000, C 0.0000 to 90.0000

        """,
    }
  })
}

test "--wrap works on a C that has limits" with scenarios {
  with_tool(() => {
    write_file("job", endless_job.replace("endless", "-360 360"))
    write_file(
      "path",
      """
        20 10 30 -0.500000000 -0.866025404 1
        20 10 30 0.258819045 -0.965925826 1
        20 10 30 0.866025404 -0.500000000 1
        """,
    )
    expect run_command("job path --wrap") == CommandResult {
      stdout: """
        Clamp the part at center, and use positive tilt.
        Every path point is within travel, and the slides have 178.0433 to spare.
        Converted back, the tip is within 0.000065 of the path (tolerance 0.0001),
        and the direction within 0.000001 degrees (tolerance 0.0001).

        Spot    Tilt        X room    Y room    Z room  Verdict
        center  positive  208.5209  178.0433  180.0895  recommended
        center  negative  208.5209  178.1433  180.0895  rejected at move 1 (line 1): B -45.0000 is below -35.0000

        Swings of more than 30.0000 degrees in one move: 2
          move 2 (line 2): B 45.0000 to 45.0000, C 240.0000 to 285.0000
          move 3 (line 3): B 45.0000 to 45.0000, C 285.0000 to 330.0000

        """,
    }
  })
}

test "--wrap changes nothing when no setup fits" with scenarios {
  with_tool(() => {
    write_file("job", endless_job.replace("B -35 120", "B -35 40"))
    write_file(
      "path",
      """
        20 10 30 0.000000000 -1.000000000 1
        20 10 30 -1.000000000 0.000000000 1
        """,
    )
    expect run_command("job path --wrap") == CommandResult {
      exit_code: 1,
      stdout: """
        No setup fits.

        Spot    Tilt        X room    Y room    Z room  Verdict
        center  positive  207.5736  179.9500  179.1421  rejected at move 1 (line 1): B 45.0000 is above 40.0000
        center  negative  207.5736  180.0500  179.1421  rejected at move 1 (line 1): B -45.0000 is below -35.0000

        """,
    }
  })
}

test "--wrap leaves a rejection's C as it was judged" with scenarios {
  with_tool(() => {
    write_file("job", narrow_job)
    write_file("path", "0 0 0 -1 -1 1\n")
    result = run_command("job path --wrap")
    expect result.stdout.contains("C -135.0000 is below -90.0000")
    expect result == run_command("job path")
  })
}

// Writes a job with this travel of C, and a path that faces each of the headings in turn.
fn write_headings(travel: Str, headings: [Int]) {
  write_file("job", endless_job.replace("endless", travel))
  angles = headings.map(degrees => F64(degrees).to_radians())
  write_file("path", angles.map(angle => "20 10 30 {angle.cos()} {angle.sin()} 1\n").join(""))
}

test "--wrap saves no positions that would take C out of its travel" with scenarios {
  cases: List<(Text, List<Int>, Text)> = [
    ("-200 200", [10, -90], "move 2 (line 2), where it's written as 270.0000"),
    ("30 390", [350, 370], "move 2 (line 2), where it's written as 10.0000"),
    ("-90 -10", [-45], "move 1 (line 1), where it's written as 315.0000"),
    (
      "0 360",
      [340, 350, 10],
      "move 3 (line 3), where it has to go the long way, from 350.0000 to 10.0000",
    ),
    ("0 360", [0, -6], "move 2 (line 2), where the short way takes it to -6.0000"),
    ("-200 270", [0, -90, 90], "move 3 (line 3), where the short way takes it to -270.0000"),
    ("-360 540", [-10, 10, 190], "move 3 (line 3), where the short way takes it to 550.0000"),
  ]

  with_tool(
    () => for (travel, headings, place) in cases {
      write_headings(travel, headings)
      write_file("o.csv", "older")
      message = "with --wrap, C would leave its travel at {place}"
      expect run_command("job path --wrap -o o.csv") == refused("o.csv wasn't written: {message}")
      expect read_file("o.csv") == "older"

      alone = run_command("job path --wrap")
      expect alone.exit_code == 0 and alone.stdout.starts_with("Clamp the part at center")
      expect alone.stderr == "tiltcheck: {message}\n"

      wound = run_command("job path -o o.csv")
      expect wound.exit_code == 0 and wound.stderr == ""
    }
  )
}

test "--wrap saves a C that's just on a limit, or just half a turn on" with scenarios {
  with_tool(() => {
    write_headings("-270 270", [0, -90, 90])
    expect run_command("job path --wrap -o o.csv").exit_code == 0
    expect last_column("o.csv") == "C 0.0000 270.0000 90.0000"
  })
}

// A job with this travel of C, whose two pivots are at one point.
fn mill_job(travel: Str) -> Text {
  endless_job
    .replace("endless", travel)
    .replace("0 0.05 -380", "0 0 -330")
    .replace("tool 1 95", "tool 1 100")
    .replace("0 0 60", "0 0 0")
}

test "--wrap is judged from the first C as it's written" with scenarios {
  with_tool(() => {
    write_file("job", mill_job("-360 360"))
    write_file("path", "20 10 30 0.999847695 -0.017452406 1\n20 10 30 0.999847695 0.017452406 1\n")
    message = "with --wrap, C would leave its travel at move 2 (line 2), "
      + "where the short way takes it to 361.0000"
    expect run_command("job path --wrap -o o.csv") == refused("o.csv wasn't written: {message}")
    expect read_file("o.csv") is none

    alone = run_command("job path --wrap")
    expect alone.exit_code == 0 and alone.stderr == "tiltcheck: {message}\n"
  })
}

test "--wrap saves a path that the control runs in another winding, within travel" with scenarios {
  with_tool(() => {
    write_file("job", mill_job("-360 360"))
    write_file(
      "path",
      """
        20 10 30 0.984807753 -0.173648178 1
        20 10 30 1.000000000 0.000000000 1
        20 10 30 0.000000000 -1.000000000 1
        20 10 30 0.000000000 1.000000000 1
        20 10 30 -0.173648178 0.984807753 1
        """,
    )
    expect run_command("job path --wrap -o o.csv") == CommandResult {
      stdout: """
        Clamp the part at center, and use positive tilt.
        Every path point is within travel, and the slides have 178.5674 to spare.
        Converted back, the tip is within 0.000051 of the path (tolerance 0.0001),
        and the direction within 0.000001 degrees (tolerance 0.0001).

        Spot    Tilt        X room    Y room    Z room  Verdict
        center  positive  221.7157  178.5674  184.1421  recommended
        center  negative  221.7157  178.5674  184.1421  rejected at move 1 (line 1): B -45.0000 is below -35.0000

        Swings of more than 30.0000 degrees in one move: 2
          move 3 (line 3): B 45.0000 to 45.0000, C 0.0000 to 270.0000
          move 4 (line 4): B 45.0000 to 45.0000, C 270.0000 to 90.0000

        """,
    }

    expect last_column("o.csv") == "C 350.0000 0.0000 270.0000 90.0000 100.0000"
  })
}

fn run_on_mill(records: Str) -> CommandResult {
  write_file("job", mill_job("endless"))
  write_file("apt", records)
  run_command("job apt --apt")
}

test "a tilted direction isn't kept after MULTAX/OFF" with scenarios {
  with_tool(() => {
    expect run_on_mill("MULTAX/ON\nGOTO/0,0,0,1,0,0\nMULTAX/OFF\nGOTO/0,0,240\nFINI\n") == refused(
      "apt:4: after MULTAX/OFF, this GOTO needs a direction, since the last isn't upright"
    )
  })
}

test "one record can't swallow another" with scenarios {
  cases = [
    ("GOTO/0,0,0\nFEDRAT/100,$\nGOTO/900,0,0", "2: 'FEDRAT'"),
    ("GOTO/0,0,0\nFEDRAT/100;GOTO/900,0,0", "2: 'FEDRAT'"),
    ("PARTNO LEFT/RIGHT\nGOTO/0,0,0\nLOADTL/1,$\ntrans / 900,0,0\nGOTO/0,0,0", "3: 'LOADTL'"),
  ]

  with_tool(
    () => for (records, blamed) in cases {
      expect run_on_mill("{records}\nFINI\n") == refused(
        "apt:{blamed} may hide another record, since its values have a letter and then '/'"
      )
    }
  )
}

test "a circle that just misses its start is refused" with scenarios {
  with_tool(() => {
    expect run_on_mill("GOTO/0,0,0\nCIRCLE/150,0,0,0,0,1,150\nGOTO/0.001,0,0\nFINI\n")
      == refused("apt:2: the arc's ends are so close that it could be a full turn or a tiny arc")
  })
}

test "a path that comes near each doubtful case is still checked" with scenarios {
  with_tool(() => {
    write_file("job", mill_job("endless") + "\nignore INSERT")
    write_file(
      "apt",
      """
        PPRINT GOTO/900,0,0
        INSERT/(1/2 ENDMILL)
        MULTAX/OFF
        GOTO/0,0,20
        MULTAX
        GOTO/0,0,0,1,0,1
        GOTO/10,0,0
        MULTAX/OFF
        GOTO/0,0.003,0,0,0,1
        FEDRAT/MMPM,$
        100 $$ MM/MIN
        CIRCLE/150,0,0,0,0,1,150
        GOTO/0,0,0
        CIRCLE/150,0,0,0,0,1,150
        GOTO/0,0.001,0
        FINI
        """,
    )
    expect run_command("job apt --apt") == CommandResult {
      exit_code: 1,
      stdout: """
        No setup fits.

        Spot    Tilt        X room   Y room    Z room  Verdict
        center  positive  -50.0000  50.0000  170.0000  rejected at move 137 (line 15): X 250.3693 is above 250.0000
        center  negative  -50.0000  50.0000  170.0000  rejected at move 2 (line 6): B -45.0000 is below -35.0000

        """,
    }
  })
}

test "rounding in an upright direction doesn't spin the table" with scenarios {
  with_tool(() => {
    write_file("job", mill_job("-100 100"))
    path = """
      20 10 30 1 0 1
      100 0 0 -0.000001 0 1
      100 20 0 -0.000001 0.000001 1
      30 40 0 0 0.000002 1
      """
    write_file("path", path)
    result = run_command("job path")
    expect result == CommandResult {
      stdout: """
        Clamp the part at center, and use positive tilt.
        Every path point is within travel, and the slides have 150.0000 to spare.
        Converted back, the tip is within 0.000051 of the path (tolerance 0.0001),
        and the direction within 0.000082 degrees (tolerance 0.0001).

        Spot    Tilt        X room    Y room    Z room  Verdict
        center  positive  150.0000  170.0000  170.0000  recommended
        center  negative  150.0000  170.0000  170.0000  rejected at move 1 (line 1): B -45.0000 is below -35.0000, C 180.0000 is above 100.0000

        Swings of more than 30.0000 degrees in one move: 2
          move 2 (line 2): B 45.0000 to 0.0000, C 0.0000 to 0.0000
          move 4 (line 4): B 0.0000 to 0.0001, C 0.0000 to 90.0000

        """,
    }

    write_file("apt", "GOTO/{path.replace(" ", ",").replace("\n", "\nGOTO/")}\nFINI")
    expect run_command("job apt --apt") == result
  })
}
