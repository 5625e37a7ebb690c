// These tests run the real main on APT paths.
import server/scenarios { CommandResult }
import ./main {
  Mill, centered, long_comment, refused, run_on, runs_with_change, trunnion, with_tool,
}

fn run_apt(mill: Mill, records: Str) -> CommandResult { run_on(mill, records, "--apt") }

test "an APT path is read as CAM writes it" with scenarios {
  with_tool(() => {
    mill = Mill { ..trunnion, tools: ["1 95", "2 180"], spots: ["center 0 0 60", "vise 110 0 75"] }
    path = """
      $$ A bracket.
      PARTNO BRACKET, REV B/2
      MULTAX/ON
      LOADTL/1
      SPINDL / RPM, 8000, CLW
      RAPID
      GOTO/-60.,-40.,50.
      PPRINT THE BEVEL COSTS 5 $
      goto / 60, 40, 50
      FEDRAT/MMPM,900
      GOTO/-60,-40,45, $  $$ the bevel
           0,-.5,.866025
      LOAD/TOOL,2,ADJUST,2
      GOTO/60,-40,45
      GOTO/70,0,20,$
      1,0,0
      GOTO/45,0,20
      END
      FINI

      """
    expect run_apt(mill, path) == CommandResult {
      stdout: """
        Clamp the part at center, and use negative tilt.
        Every path point is within travel, and the slides have 79.9500 to spare.
        Converted back, the tip is within 0.000018 of the path (tolerance 0.0001),
        and the direction within 0.000012 degrees (tolerance 0.0001).

        Spot    Tilt        X room    Y room    Z room  Verdict
        center  positive  190.0000  159.9500   80.0500  rejected at move 5 (line 15): A 90.0000 is above 35.0000
        center  negative  190.0000  159.9500   79.9500  recommended
        vise    positive   80.0000  155.0000  -29.9500  rejected at move 5 (line 15): Z 29.9500 is above 0.0000, A 90.0000 is above 35.0000
        vise    negative   80.0000  155.0000  -30.0500  rejected at move 5 (line 15): Z 30.0500 is above 0.0000

        Swings of more than 30.0000 degrees in one move: 1
          move 5 (line 15): A -30.0000 to -90.0000, C 180.0000 to 270.0000

        """,
    }
  })
}

test "an APT path is refused without FINI, or with a record that isn't known" with scenarios {
  with_tool(() => {
    expect run_apt(trunnion, "LOADTL/1\nGOTO/0,0,50\nGOTO/10,0,50\nEND\n")
      == refused("path: FINI is missing, so the path may have been cut short")
    expect run_apt(
      trunnion,
      "GOTO/0,0,50\n$$ The second part.\nTRANS/400,$\n0,0\nGOTO/0,0,50\nFINI\n",
    ) == refused("path:3: 'TRANS' isn't a known record")
  })
}

test "an arc's bulge can reject a spot" with scenarios {
  with_tool(() => {
    mill = Mill { ..trunnion, spots: ["center 0 0 60", "back 0 60 60"] }
    path = """
      GOTO/150,0,10
      CIRCLE/0,0,10,0,0,1,150,0.01,0.5,12,0
      FEDRAT/MMPM,600
      GOTO/-150,0,10
      GOTO/-60,0,30,0,-0.5,0.866025
      FINI

      """
    expect run_apt(mill, path) == CommandResult {
      stdout: """
        Clamp the part at center, and use negative tilt.
        Every path point is within travel, and the slides have 50.0500 to spare.
        Converted back, the tip is within 0.000065 of the path (tolerance 0.0001),
        and the direction within 0.000012 degrees (tolerance 0.0001).

        Spot    Tilt        X room    Y room    Z room  Verdict
        center  positive  100.0000   49.9500  185.0000  fits
        center  negative  100.0000   50.0500  185.0000  recommended
        back    positive  100.0000  -10.0500  169.6160  rejected at move 70 (line 4): Y 200.0871 is above 200.0000
        back    negative  100.0000   -9.9500  169.6660  rejected at move 71 (line 4): Y -200.9039 is below -200.0000

        Swings of more than 30.0000 degrees in one move: 0

        """,
    }
  })
}

test "a helix makes a full turn, about any axis" with scenarios {
  with_tool(() => {
    mill = Mill { x: "-250 30", c: "-360 360" }
    path = """
      $$ One turn of a helix into the right side, then a quarter turn back.
      GOTO/70,25,20,1,0,0
      CIRCLE/70,0,20,-2,0,0,25
      GOTO/61,25,20
      CIRCLE/61,0,20,1,0,0,25
      GOTO/61,0,45,1,0,0
      GOTO/61,0,-90
      FINI

      """
    expect run_apt(mill, path) == CommandResult {
      exit_code: 1,
      stdout: """
        No setup fits.

        Spot    Tilt        X room    Y room    Z room  Verdict
        center  positive  -50.0000  174.9500  165.0000  rejected at move 452 (line 7): X 80.0000 is above 30.0000
        center  negative  -25.0000  174.9500  165.0000  rejected at move 1 (line 2): B -90.0000 is below -35.0000

        """,
    }
  })
}

test "an arc that ends off its radius is refused" with scenarios {
  with_tool(() => {
    expect run_apt(trunnion, "GOTO/40,0,10\nCIRCLE/0,0,10,0,0,1,40\nGOTO/0,40.02,10\nFINI\n")
      == refused("path:2: the arc's end is more than 0.01 off its radius")
  })
}

test "the bottom of a hole can reject a spot" with scenarios {
  with_tool(() => {
    mill = Mill { ..trunnion, z: "-215 0", tools: ["7 120"], spots: ["low 0 0 30", "riser 0 0 90"] }
    path = """
      LOADTL/7
      CYCLE/DRILL,DEPTH,20,MMPM,150,CLEAR,3
      GOTO/30,20,50
      GOTO/-30,20,50
      CYCLE/DEEP,CLEAR,5,STEP,8,DEPTH,45
      GOTO/0,-40,40,0,-5,12
      CYCLE/OFF
      GOTO/0,-60,90
      FINI

      """
    expect run_apt(mill, path) == CommandResult {
      stdout: """
        Clamp the part at riser, and use negative tilt.
        Every path point is within travel, and the slides have 49.2500 to spare.
        Converted back, the tip is within 0.000047 of the path (tolerance 0.0001),
        and the direction within 0.000036 degrees (tolerance 0.0001).

        Spot   Tilt        X room    Y room   Z room  Verdict
        low    positive  220.0000  170.8154  -6.1731  rejected at move 8 (line 6): Z -221.1731 is below -215.0000
        low    negative  220.0000  170.7231  -6.1346  rejected at move 8 (line 6): Z -221.1346 is below -215.0000
        riser  positive  220.0000  179.9500  49.2115  fits
        riser  negative  220.0000  180.0500  49.2500  recommended

        Swings of more than 30.0000 degrees in one move: 0

        """,
    }
  })
}

test "arcs and holes in inches are checked in a job in millimeters" with scenarios {
  with_tool(() => {
    mill = Mill {
      ..trunnion,
      spots: ["center 0 0 60", "vise 110 0 75"],
      more_lines: "units mm\nignore PAINT",
    }

    path = """
      UNITS/INCHES
      PAINT/COLOR,186
      GOTO/0,-6,1
      CIRCLE/0,0,1,0,0,1,6
      GOTO/0,6,1
      CYCLE/TAP,DEPTH,1.5,CLEAR,0.1,IPR,0.05
      GOTO/2,-1,1,0,-5,12
      CYCLE/OFF
      UNITS/MM
      GOTO/20,-40,100
      FINI

      """
    expect run_apt(mill, path) == CommandResult {
      stdout: """
        Clamp the part at center, and use positive tilt.
        Every path point is within travel, and the slides have 47.5500 to spare.
        Converted back, the tip is within 0.000066 of the path (tolerance 0.0001),
        and the direction within 0.000036 degrees (tolerance 0.0001).

        Spot    Tilt        X room   Y room    Z room  Verdict
        center  positive   97.6000  47.5500  118.0962  recommended
        center  negative   97.6000  47.5500  118.0577  fits
        vise    positive  -12.4000  47.5500  104.2500  rejected at move 68 (line 5): X 250.2849 is above 250.0000
        vise    negative  -12.4000  47.5500  104.2115  rejected at move 68 (line 5): X -250.2849 is below -250.0000

        Swings of more than 30.0000 degrees in one move: 0

        """,
    }
  })
}

test "an APT path that's rewritten isn't mixed with the one before" with scenarios {
  [before, after] = [(0, 900), (900, 0)].map(((x, y)) => {
    "LOADTL/face\nGOTO/{x.zero_pad(3)},0,0\n$${long_comment}GOTO/0,{y.zero_pad(3)},0\nFINI\n"
  }) else panic("there are two")

  with_tool(() => {
    results = runs_with_change(before, after, "job path --apt")
    expect results.any(result => result.exit_code == 2)
    expect results.all(result => result.exit_code != 0)
  })
}

test "a tilted direction isn't kept after MULTAX/OFF" with scenarios {
  with_tool(() => {
    expect run_apt(centered, "MULTAX/ON\nGOTO/0,0,0,1,0,0\nMULTAX/OFF\nGOTO/0,0,240\nFINI\n")
      == refused(
        "path:4: after MULTAX/OFF, this GOTO needs a direction, since the last isn't upright"
      )
  })
}

test "MULTAX/OFF with more values is any other MULTAX" with scenarios {
  with_tool(() => {
    mill = Mill { tools: ["1 100"] }
    path = "MULTAX/OFF\nGOTO/20,10,30,1,0,1\nMULTAX/OFF,1\nGOTO/20,10,140\nFINI\n"
    expect run_apt(mill, path) == CommandResult {
      stdout: """
        Clamp the part at center, and use positive tilt.
        Every path point is within travel, and the slides have 109.7918 to spare.
        Converted back, the tip is within 0.000051 of the path (tolerance 0.0001),
        and the direction within 0.000001 degrees (tolerance 0.0001).

        Spot    Tilt        X room    Y room    Z room  Verdict
        center  positive  158.0761  189.9500  109.7918  recommended
        center  negative  158.0761  190.0500  109.7918  rejected at move 1 (line 2): B -45.0000 is below -35.0000

        Swings of more than 30.0000 degrees in one move: 0

        """,
    }
  })
}

test "with MULTAX ignored, a hole keeps the last tilt" with scenarios {
  with_tool(() => {
    mill = Mill { tools: ["1 100"], more_lines: "ignore multax" }
    path = """
      GOTO/20,10,30,0,1,1
      MULTAX/OFF
      CYCLE/DRILL,DEPTH,10,CLEAR,5
      GOTO/20,10,140
      FINI

      """
    expect run_apt(mill, path) == CommandResult {
      stdout: """
        Clamp the part at center, and use positive tilt.
        Every path point is within travel, and the slides have 111.8629 to spare.
        Converted back, the tip is within 0.000052 of the path (tolerance 0.0001),
        and the direction within 0.000001 degrees (tolerance 0.0001).

        Spot    Tilt        X room    Y room    Z room  Verdict
        center  positive  151.0051  180.0500  111.8629  recommended
        center  negative  151.0051  179.9500  111.8629  rejected at move 1 (line 1): B -45.0000 is below -35.0000

        Swings of more than 30.0000 degrees in one move: 0

        """,
    }
  })
}

test "one record can't swallow another" with scenarios {
  cases = [
    ("GOTO/0,0,0\nFEDRAT/100,$\nGOTO/900,0,0", "2: 'FEDRAT'"),
    ("GOTO/0,0,0\nFEDRAT/100;GOTO/900,0,0", "2: 'FEDRAT'"),
    ("PARTNO LEFT/RIGHT\nGOTO/0,0,0\nLOADTL/1,$\ntrans / 900,0,0\nGOTO/0,0,0", "3: 'LOADTL'"),
  ]

  with_tool(
    () => for (records, blamed) in cases {
      expect run_apt(centered, "{records}\nFINI\n") == refused(
        "path:{blamed} may hide another record, since its values have a letter and then '/'"
      )
    }
  )
}

test "a circle that just misses its start is refused" with scenarios {
  with_tool(() => {
    expect run_apt(centered, "GOTO/0,0,0\nCIRCLE/150,0,0,0,0,1,150\nGOTO/0.001,0,0\nFINI\n")
      == refused("path:2: the arc's ends are so close that it could be a full turn or a tiny arc")
  })
}

test "a path that comes near each doubtful case is still checked" with scenarios {
  with_tool(() => {
    mill = Mill { ..centered, more_lines: "ignore INSERT" }
    path = """
      PPRINT GOTO/900,0,0
      INSERT/(1/2 ENDMILL)
      MULTAX/OFF
      GOTO/0,0,20
      MULTAX
      GOTO/0,0,0,1,0,1
      GOTO/10,0,0
      MULTAX/OFF
      GOTO/0,0.003,0,0,0,1
      FEDRAT/MMPM,$
      100 $$ MM/MIN
      CIRCLE/150,0,0,0,0,1,150
      GOTO/0,0,0
      CIRCLE/150,0,0,0,0,1,150
      GOTO/0,0.001,0
      FINI
      """
    expect run_apt(mill, path) == CommandResult {
      exit_code: 1,
      stdout: """
        No setup fits.

        Spot    Tilt        X room   Y room    Z room  Verdict
        center  positive  -50.0000  50.0000  170.0000  rejected at move 137 (line 15): X 250.3693 is above 250.0000
        center  negative  -50.0000  50.0000  170.0000  rejected at move 2 (line 6): B -45.0000 is below -35.0000

        """,
    }
  })
}
