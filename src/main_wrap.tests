// These tests run the real main with --wrap.
import server/scenarios { CommandResult, read_file, write_file }
import ./main { Mill, centered, narrow, refused, run_on, trunnion, with_tool }

test "--wrap takes whole turns away from the swings' C" with scenarios {
  with_tool(() => {
    path = """
      20 10 30 1.000000000 0.000000000 1
      20 10 30 -0.500000000 0.866025404 1
      20 10 30 -0.500000000 -0.866025404 1
      20 10 30 1.000000000 0.000000000 1
      20 10 30 -0.500000000 0.866025404 1
      20 10 30 -0.500000000 -0.866025404 1
      20 10 30 0.995396198 0.095845753 1
      """
    expect run_on(Mill {}, path, "--wrap") == CommandResult {
      stdout: """
        Clamp the part at center, and use positive tilt.
        Every path point is within travel, and the slides have 177.7295 to spare.
        Converted back, the tip is within 0.000058 of the path (tolerance 0.0001),
        and the direction within 0.000001 degrees (tolerance 0.0001).

        Spot    Tilt        X room    Y room    Z room  Verdict
        center  positive  208.5209  177.7295  180.0895  recommended
        center  negative  208.5209  177.6295  180.0895  rejected at move 1 (line 1): B -45.0000 is below -35.0000

        Swings of more than 30.0000 degrees in one move: 6
          move 2 (line 2): B 45.0000 to 45.0000, C 0.0000 to 120.0000
          move 3 (line 3): B 45.0000 to 45.0000, C 120.0000 to 240.0000
          move 4 (line 4): B 45.0000 to 45.0000, C 240.0000 to 0.0000
          move 5 (line 5): B 45.0000 to 45.0000, C 0.0000 to 120.0000
          move 6 (line 6): B 45.0000 to 45.0000, C 120.0000 to 240.0000
          move 7 (line 7): B 45.0000 to 45.0000, C 240.0000 to 5.5000

        """,
    }
  })
}

fn last_column(file: Str) -> Text {
  (read_file(file) else "").lines().map(row => "{row.cut_last(',').1 else ""}").join(" ")
}

test "--wrap adds whole turns to a negative C, in the swings and the CSV" with scenarios {
  with_tool(() => {
    path = """
      20 10 30 1.000000000 0.000000000 1
      20 10 30 0.000000000 -1.000000000 1
      20 10 30 -1.000000000 0.000000000 1
      20 10 30 0.000000000 1.000000000 1
      20 10 30 1.000000000 0.000000000 1
      20 10 30 0.000000000 -1.000000000 1
      """
    expect run_on(Mill {}, path, "--wrap --out part.csv") == CommandResult {
      stdout: """
        Clamp the part at center, and use positive tilt.
        Every path point is within travel, and the slides have 179.1421 to spare.
        Converted back, the tip is within 0.000040 of the path (tolerance 0.0001),
        and the direction within 0.000001 degrees (tolerance 0.0001).

        Spot    Tilt        X room    Y room    Z room  Verdict
        center  positive  207.5736  179.9500  179.1421  recommended
        center  negative  207.5736  179.9500  179.1421  rejected at move 1 (line 1): B -45.0000 is below -35.0000

        Swings of more than 30.0000 degrees in one move: 5
          move 2 (line 2): B 45.0000 to 45.0000, C 0.0000 to 270.0000
          move 3 (line 3): B 45.0000 to 45.0000, C 270.0000 to 180.0000
          move 4 (line 4): B 45.0000 to 45.0000, C 180.0000 to 90.0000
          move 5 (line 5): B 45.0000 to 45.0000, C 90.0000 to 0.0000
          move 6 (line 6): B 45.0000 to 45.0000, C 0.0000 to 270.0000

        """,
    }

    expect last_column("part.csv") == "C 0.0000 270.0000 180.0000 90.0000 0.0000 270.0000"
  })
}

test "--wrap writes one count below 0 as 359.9999" with scenarios {
  with_tool(() => {
    mill = Mill { more_lines: "swing 0" }
    path = """
      20 10 30 1.000000000 0.000001745 1
      20 10 30 1.000000000 0.000000000 1
      20 10 30 1.000000000 -0.000001745 1
      """
    expect run_on(mill, path, "--wrap") == CommandResult {
      stdout: """
        Clamp the part at center, and use positive tilt.
        Every path point is within travel, and the slides have 189.9500 to spare.
        Converted back, the tip is within 0.000060 of the path (tolerance 0.0001),
        and the direction within 0.000001 degrees (tolerance 0.0001).

        Spot    Tilt        X room    Y room    Z room  Verdict
        center  positive  235.8579  189.9500  192.5736  recommended
        center  negative  235.8579  190.0500  192.5736  rejected at move 1 (line 1): B -45.0000 is below -35.0000

        Swings of more than 0.0000 degrees in one move: 2
          move 2 (line 2): B 45.0000 to 45.0000, C 0.0001 to 0.0000
          move 3 (line 3): B 45.0000 to 45.0000, C 0.0000 to 359.9999

        """,
    }
  })
}

test "with --wrap, a small step across 0 is still no swing" with scenarios {
  with_tool(() => {
    path = """
      20 10 30 0.939692621 -0.342020143 1
      20 10 30 0.996194698 -0.087155743 1
      20 10 30 0.984807753 0.173648178 1
      20 10 30 0.906307787 0.422618262 1
      20 10 30 0.866025404 -0.500000000 1
      """
    expect run_on(Mill {}, path, "--wrap") == CommandResult {
      stdout: """
        Clamp the part at center, and use positive tilt.
        Every path point is within travel, and the slides have 181.2897 to spare.
        Converted back, the tip is within 0.000065 of the path (tolerance 0.0001),
        and the direction within 0.000001 degrees (tolerance 0.0001).

        Spot    Tilt        X room    Y room    Z room  Verdict
        center  positive  230.4276  181.2897  190.9102  recommended
        center  negative  230.4276  181.3897  190.9102  rejected at move 1 (line 1): B -45.0000 is below -35.0000

        Swings of more than 30.0000 degrees in one move: 1
          move 5 (line 5): B 45.0000 to 45.0000, C 25.0000 to 330.0000

        """,
    }
  })
}

test "--wrap works with the other options, and leaves a negative tilt alone" with scenarios {
  with_tool(() => {
    mill = Mill { ..trunnion, c: "endless", spots: ["center 0 0 60", "riser 0 0 140"] }
    path = """
      LOADTL/1
      GOTO/0,-40,45,0,-1,1
      GOTO/60,0,45,1,0,1
      CYCLE/DRILL,DEPTH,10,CLEAR,5
      GOTO/0,40,20,0,1,0
      GOTO/-60,0,20,-1,0,0
      CYCLE/OFF
      FINI
      """
    expect run_on(mill, path, "--wrap --apt --spot riser --tilt negative") == CommandResult {
      stdout: """
        Clamp the part at riser, and use negative tilt.
        Every path point is within travel, and the slides have 90.0000 to spare.
        Converted back, the tip is within 0.000052 of the path (tolerance 0.0001),
        and the direction within 0.000001 degrees (tolerance 0.0001).

        Spot   Tilt        X room   Y room   Z room  Verdict
        riser  negative  250.0000  90.0000  97.0788  recommended

        Swings of more than 30.0000 degrees in one move: 3
          move 2 (line 3): A -45.0000 to -45.0000, C 180.0000 to 270.0000
          move 3 (line 5): A -45.0000 to -90.0000, C 270.0000 to 0.0000
          move 6 (line 6): A -90.0000 to -90.0000, C 0.0000 to 90.0000

        """,
    }
  })
}

test "--wrap works on a C that has limits" with scenarios {
  with_tool(() => {
    mill = Mill { c: "-360 360" }
    path = """
      20 10 30 -0.500000000 -0.866025404 1
      20 10 30 0.258819045 -0.965925826 1
      20 10 30 0.866025404 -0.500000000 1
      """
    expect run_on(mill, path, "--wrap") == CommandResult {
      stdout: """
        Clamp the part at center, and use positive tilt.
        Every path point is within travel, and the slides have 178.0433 to spare.
        Converted back, the tip is within 0.000065 of the path (tolerance 0.0001),
        and the direction within 0.000001 degrees (tolerance 0.0001).

        Spot    Tilt        X room    Y room    Z room  Verdict
        center  positive  208.5209  178.0433  180.0895  recommended
        center  negative  208.5209  178.1433  180.0895  rejected at move 1 (line 1): B -45.0000 is below -35.0000

        Swings of more than 30.0000 degrees in one move: 2
          move 2 (line 2): B 45.0000 to 45.0000, C 240.0000 to 285.0000
          move 3 (line 3): B 45.0000 to 45.0000, C 285.0000 to 330.0000

        """,
    }
  })
}

test "--wrap changes nothing when no setup fits" with scenarios {
  with_tool(() => {
    mill = Mill { tilt: "-35 40" }
    path = """
      20 10 30 0.000000000 -1.000000000 1
      20 10 30 -1.000000000 0.000000000 1
      """
    expect run_on(mill, path, "--wrap") == CommandResult {
      exit_code: 1,
      stdout: """
        No setup fits.

        Spot    Tilt        X room    Y room    Z room  Verdict
        center  positive  207.5736  179.9500  179.1421  rejected at move 1 (line 1): B 45.0000 is above 40.0000
        center  negative  207.5736  180.0500  179.1421  rejected at move 1 (line 1): B -45.0000 is below -35.0000

        """,
    }
  })
}

test "--wrap leaves a rejection's C as it was judged" with scenarios {
  with_tool(() => {
    path = "0 0 0 -1 -1 1\n"
    result = run_on(narrow, path, "--wrap")
    expect result.stdout.contains("C -135.0000 is below -90.0000")
    expect result == run_on(narrow, path)
  })
}

// Returns a path that faces each of the headings in turn.
fn facing(headings: [Int]) -> Text {
  angles = headings.map(degrees => F64(degrees).to_radians())
  angles.map(angle => "20 10 30 {angle.cos()} {angle.sin()} 1\n").join("")
}

test "--wrap saves no positions that would take C out of its travel" with scenarios {
  cases: List<(Text, List<Int>, Text)> = [
    ("-200 200", [10, -90], "move 2 (line 2), where it's written as 270.0000"),
    ("30 390", [350, 370], "move 2 (line 2), where it's written as 10.0000"),
    ("-90 -10", [-45], "move 1 (line 1), where it's written as 315.0000"),
    (
      "0 360",
      [340, 350, 10],
      "move 3 (line 3), where it has to go the long way, from 350.0000 to 10.0000",
    ),
    ("0 360", [0, -6], "move 2 (line 2), where the short way takes it to -6.0000"),
    ("-200 270", [0, -90, 90], "move 3 (line 3), where the short way takes it to -270.0000"),
    ("-360 540", [-10, 10, 190], "move 3 (line 3), where the short way takes it to 550.0000"),
  ]

  with_tool(
    () => for (travel, headings, place) in cases {
      (mill, path) = (Mill { c: travel }, facing(headings))
      write_file("o.csv", "older")
      message = "with --wrap, C would leave its travel at {place}"
      expect run_on(mill, path, "--wrap -o o.csv") == refused("o.csv wasn't written: {message}")
      expect read_file("o.csv") == "older"

      alone = run_on(mill, path, "--wrap")
      expect alone.exit_code == 0 and alone.stdout.starts_with("Clamp the part at center")
      expect alone.stderr == "tiltcheck: {message}\n"

      wound = run_on(mill, path, "-o o.csv")
      expect wound.exit_code == 0 and wound.stderr == ""
    }
  )
}

test "--wrap saves a C that's just on a limit, or just half a turn on" with scenarios {
  with_tool(() => {
    expect run_on(Mill { c: "-270 270" }, facing([0, -90, 90]), "--wrap -o o.csv").exit_code == 0
    expect last_column("o.csv") == "C 0.0000 270.0000 90.0000"
  })
}

test "--wrap is judged from the first C as it's written" with scenarios {
  with_tool(() => {
    mill = Mill { ..centered, c: "-360 360" }
    path = "20 10 30 0.999847695 -0.017452406 1\n20 10 30 0.999847695 0.017452406 1\n"
    message = "with --wrap, C would leave its travel at move 2 (line 2), "
      + "where the short way takes it to 361.0000"
    expect run_on(mill, path, "--wrap -o o.csv") == refused("o.csv wasn't written: {message}")
    expect read_file("o.csv") is none

    alone = run_on(mill, path, "--wrap")
    expect alone.exit_code == 0 and alone.stderr == "tiltcheck: {message}\n"
  })
}

test "--wrap saves a path that the control runs in another winding, within travel" with scenarios {
  with_tool(() => {
    mill = Mill { ..centered, c: "-360 360" }
    path = """
      20 10 30 0.984807753 -0.173648178 1
      20 10 30 1.000000000 0.000000000 1
      20 10 30 0.000000000 -1.000000000 1
      20 10 30 0.000000000 1.000000000 1
      20 10 30 -0.173648178 0.984807753 1
      """
    expect run_on(mill, path, "--wrap -o o.csv") == CommandResult {
      stdout: """
        Clamp the part at center, and use positive tilt.
        Every path point is within travel, and the slides have 178.5674 to spare.
        Converted back, the tip is within 0.000051 of the path (tolerance 0.0001),
        and the direction within 0.000001 degrees (tolerance 0.0001).

        Spot    Tilt        X room    Y room    Z room  Verdict
        center  positive  221.7157  178.5674  184.1421  recommended
        center  negative  221.7157  178.5674  184.1421  rejected at move 1 (line 1): B -45.0000 is below -35.0000

        Swings of more than 30.0000 degrees in one move: 2
          move 3 (line 3): B 45.0000 to 45.0000, C 0.0000 to 270.0000
          move 4 (line 4): B 45.0000 to 45.0000, C 270.0000 to 90.0000

        """,
    }

    expect last_column("o.csv") == "C 350.0000 0.0000 270.0000 90.0000 100.0000"
  })
}

test "without --out, --wrap only warns, and it's about the last --spot" with scenarios {
  with_tool(() => {
    mill = Mill { c: "-200 200", tools: ["1 100"], spots: ["center 0 0 60", "riser 0 0 140"] }
    path = "20 10 30 1 0 1\n20 10 30 0 -1 1\n"
    expect run_on(mill, path, "--spot center --spot riser --wrap") == CommandResult {
      stdout: """
        Clamp the part at riser, and use positive tilt.
        Every path point is within travel, and the slides have 131.0051 to spare.
        Converted back, the tip is within 0.000054 of the path (tolerance 0.0001),
        and the direction within 0.000001 degrees (tolerance 0.0001).

        Spot   Tilt        X room    Y room    Z room  Verdict
        riser  positive  158.0761  179.9500  131.0051  recommended
        riser  negative  158.0761  180.0500  131.0051  rejected at move 1 (line 1): B -45.0000 is below -35.0000

        Swings of more than 30.0000 degrees in one move: 1
          move 2 (line 2): B 45.0000 to 45.0000, C 0.0000 to 270.0000

        """,
      stderr: "tiltcheck: with --wrap, C would leave its travel at move 2 (line 2), "
        + "where it's written as 270.0000\n",
    }
  })
}
