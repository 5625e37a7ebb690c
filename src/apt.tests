import ./job
import ./samples { Kept, refusal_text }

const sample_job = """
  travel X -250 250
  travel Y -200 200
  travel Z -400 0
  travel B -120 120
  travel C endless
  pivot B 0 0 -330
  pivot C 0 0 -380
  tool 1 100
  tool Drill 80
  spot center 0 0 60
  """

fn sheet(more_lines: Str = "") -> Job {
  job.parse("{sample_job}\n{more_lines}") catch e { panic("{e.message}") }
}

fn moves(file: [u8], on: Job = sheet()) -> List<Kept> {
  samples.kept_moves(samples.parse_apt(file, on))
}

fn without_lines(all: [Kept]) -> List<Kept> { all.map(move => Kept { ..move, line: 0 }) }

// Says whether some records have just the moves of some plain lines.
fn is_same_path(records: Str, plain: Str, on: Job = sheet()) -> Bool {
  without_lines(moves("LOADTL/1\n{records}\nFINI", on))
    == without_lines(samples.kept_moves(samples.parse("tool 1\n{plain}", on)))
}

fn refusal(file: [u8], on: Job = sheet()) -> Text {
  _ = samples.parse_apt(file, on) catch e { return refusal_text(e) }
  "none"
}

// The records start on line 3, after a move to 10,0,0.
fn complaint(records: Str, on: Job = sheet()) -> Text {
  refusal("LOADTL/1\nGOTO/10,0,0\n{records}\nFINI\n", on)
}

test "a GOTO keeps the last direction, even across a tool change" {
  expect is_same_path(
    "GOTO/1,2,3\nGOTO/4.,-.5,+6e1,0,3,4\nLOAD/TOOL,Drill,ADJUST,2\nGOTO/7,8,9\nLOADTL/1,5\nGOTO/0,0,0",
    "1 2 3 0 0 1\n4 -0.5 60 0 3 4\ntool Drill\n7 8 9 0 3 4\ntool 1\n0 0 0 0 3 4",
  )
}

test "each move has the line where its GOTO starts" {
  file = """
    \u{feff}PARTNO/A $
    loadtl / 1 $$ costs $
    GOTO/1,2,3\r

    $
    GOTO/1,$ $$ more
      2,$\r
      3
    PPRINT $$ GOTO/9,9,9 $
    GOTO/1,2,3 $

    GOTO/1,2,3
    FINI
    $$ That's all.
    """
  expect moves(file).map(move => move.line) == [3, 6, 10, 12]
}

test "what's listed is skipped, in any case or encoding" {
  word = each(
    "PARTNO",
    "PPRINT",
    "MACHIN",
    "MULTAX",
    "CUTTER",
    "FEDRAT",
    "RAPID",
    "SPINDL",
    "COOLNT",
    "END",
  )
  record = concat([each(word, word.lower_ascii()), each("", "/", " / A,,1 "), " $$ ", [0xb0]])
  expect moves(concat(["LOADTL/1\n", record, "\nMACHIN/", [0xe4], "\nGOTO/1,2,3\nFINI"])).size == 1
}

test "a record that can't be read is refused where it starts" {
  for (records, wanted) in [
    ("TRANS/400,$\n0,0", "3: 'TRANS' isn't a known record"),
    ("1 2 3 0 0 1", "3: '1 2 3 0 0 1' isn't a known record"),
    ("END-OF-PATH", "3: 'END-OF-PATH' isn't a known record"),
    ("PPRINTER/1", "3: 'PPRINTER' isn't a known record"),
    ("RAPID $\nGOTO/1,2,3", "3: 'RAPID GOTO' isn't a known record"),
    ("/1,2,3", "3: '' isn't a known record"),
    ("GOTO", "3: expected 'GOTO/x,y,z' or 'GOTO/x,y,z,i,j,k'"),
    ("GOTO/1,2,3,4", "3: expected 'GOTO/x,y,z' or 'GOTO/x,y,z,i,j,k'"),
    ("GOTO/1,2,3,0,0,1,9", "3: expected 'GOTO/x,y,z' or 'GOTO/x,y,z,i,j,k'"),
    ("GOTO/1,2,3,", "3: '' isn't a number"),
    ("GOTO/1,2 $\n5,3", "3: '2 5' isn't a number"),
    ("GOTO/1,2,$\nPPRINT 3", "3: 'PPRINT 3' isn't a number"),
    ("GOTO/1,2,3 # note", "3: '3 # note' isn't a number"),
    ("GOTO/1,2,nan", "3: 'nan' isn't a number"),
    ("GOTO/1,-10000.1,3", "3: -10000.1 is beyond ±10000"),
    ("GOTO/1,-10000,3", "none"),
    ("GOTO/1,2,3,0,0,0", "3: the direction is 0 0 0"),
    ("GOTO/1,2,3,7e-324,0,0", "3: the direction is too short to measure"),
    ("LOADTL/drill", "3: the job file has no tool drill"),
    ("LOADTL", "3: expected 'LOADTL/n' or 'LOAD/TOOL,n'"),
    ("LOAD/TOOL", "3: expected 'LOADTL/n' or 'LOAD/TOOL,n'"),
    ("LOAD/PALLET,1", "3: expected 'LOAD/TOOL,n'"),
    ("FINI/1", "3: FINI has no values"),
    ("FINI\n\nEND", "5: there's a record after FINI"),
    ("FINI\nPPRINT DONE", "4: there's a record after FINI"),
  ] {
    expect complaint(records) == wanted
  }
}

test refusal {
  ""                               => "0: FINI is missing, so the path may have been cut short"
  "FINI"                           => "0: there are no moves"
  "END\nGOTO/1,2,3\nFINI"          => "2: expected 'LOADTL/n' first"
  "LOADTL/1\nGOTO/1,$\n"           => "2: the path stops partway through a record, so FINI is missing"
  "LOADTL/1\nGOTO/1,"              => "2: '' isn't a number, and FINI is missing"
  "LOADTL/1\nGOTO/1,2,3\nFINI\nA$" => "4: there's a record after FINI"
}

test "a lone CR is a blank, but can't hide a record in text that isn't read" {
  expect complaint("GOTO\r/1,\r2,3\r\r") == "none"

  unread = each("$$ a", "PPRINT a", "PARTNO", "FEDRAT/9", "FEDRAT/9,$", "LOADTL/1,ADJUST,1")
  expect complaint("{unread}\rGOTO/900,0,0") == "3: a line has to end with LF or CR LF, not CR"
}

test "an ignored record can't have free text" {
  on = sheet("ignore INSERT")
  expect complaint("INSERT G0 X5", on) == "3: 'INSERT G0 X5' isn't a known record"
  expect complaint("INSERT/G0 X5", on) == "none"
}

test "the job can have more records skipped, and only those" {
  on = sheet("ignore Paint\nignore END-OF-PATH")
  expect is_same_path("PAINT/COLOR,$\n186\nGOTO/1,2,3\nend-of-path", "1 2 3 0 0 1", on)
  expect complaint("PAINTS/1", on) == "3: 'PAINTS' isn't a known record"
  expect complaint("PAINT GOTO/1,2,3", on) == "3: 'PAINT GOTO' isn't a known record"
  expect complaint("PAINT/1\rGOTO/1,2,3", on) == "3: a line has to end with LF or CR LF, not CR"
  expect complaint("FINI\nPAINT", on) == "4: there's a record after FINI"
}

test "a path starts in the job's unit, and UNITS converts the lengths after it" {
  records = "GOTO/6,0,0\nunits / Inches\nGOTO/6,-.1,254,0,3,4\nUNITS/MM\nGOTO/152.4,0,0"
  expect is_same_path(
    records,
    "6 0 0 0 0 1\n152.4 -2.54 6451.6 0 3 4\n152.4 0 0 0 3 4",
    sheet("units mm"),
  )
  expect is_same_path(records, "6 0 0 0 0 1\n6 -0.1 254 0 3 4\n6 0 0 0 3 4", sheet("units inch"))
}

test "limits apply after converting" {
  (in_mm, in_inches) = (sheet("units mm"), sheet("units inch"))
  beyond = "is beyond ±10000 once it's converted"
  expect complaint("UNITS/INCHES\nGOTO/394,0,0", in_mm) == "4: 394 {beyond}"
  expect complaint("UNITS/INCHES\nGOTO/1e308,0,0", in_mm).ends_with(beyond)
  expect complaint("UNITS/MM\nGOTO/254000,0,0", in_inches) == "none"
  expect complaint("UNITS/MM\nGOTO/254000.001,0,0", in_inches) == "4: 254000.001 {beyond}"
}

test "a unit is never guessed" {
  expect complaint("UNITS/MM") == "3: UNITS needs a 'units' line in the job file"
  expect complaint(each("UNITS", "UNITS/CM", "UNITS/INCH", "UNITS/MM,2"), sheet("units mm"))
    == "3: expected 'UNITS/MM' or 'UNITS/INCHES'"
}

const quarter = "CIRCLE/0,0,0,0,0,1,10"

test "each step of an arc is a move on its GOTO's line, with the cutter's direction" {
  found = moves(
    "LOADTL/1\nGOTO/10,0,0,0,3,4\n{quarter},0.01,5\nRAPID\nPPRINT\nGOTO/0,10,0,0,.6,.8\nGOTO/0,0,0\nFINI"
  )
  expect found.map(move => move.line) == [2] + List.filled(90, 6) + [7]
  expect found.all(move => move.tilt == found[0].tilt and move.turn == found[0].turn)
}

test "a bad arc is refused at its CIRCLE" {
  for (records, wanted) in [
    ("CIRCLE/0,0,0,0,0,1", "3: expected 'CIRCLE/x,y,z,i,j,k,r'"),
    ("{quarter},0.01,CLW\nGOTO/0,10,0", "3: 'CLW' isn't a number"),
    ("CIRCLE/0,0,0,0,0,0,10\nGOTO/0,10,0", "3: the direction is 0 0 0"),
    ("CIRCLE/0,0,10001,0,0,1,10\nGOTO/0,10,0", "3: 10001 is beyond ±10000"),
    (
      "CIRCLE/0,0,0,0,0,1,10.011\nGOTO/0,10.011,0",
      "3: the arc's start is more than 0.01 off its radius",
    ),
    ("CIRCLE/0,0,0,0,0,1,-10\nGOTO/0,10,0", "3: the arc's start is more than 0.01 off its radius"),
    ("{quarter}\nGOTO/0,9.989,0", "3: the arc's end is more than 0.01 off its radius"),
    ("CIRCLE/9.7,-.3,-.3,1,1,1,0\nGOTO/10,0,.005", "3: the arc's start is on its axis"),
    ("CIRCLE/9.995,0,0,0,0,1,.005\nGOTO/9.995,0,1", "3: the arc's end is on its axis"),
    ("{quarter}\nGOTO/0,10,0,0,.00001,1", "3: the arc changes the cutter's direction"),
    ("{quarter}\nGOTO/0,10,0,0,0,-1", "3: the arc changes the cutter's direction"),
    ("CIRCLE/5010,0,0,0,0,1,5000\nGOTO/10,0,0", "3: the arc goes beyond ±10000"),
    ("CIRCLE/5005,0,0,0,0,1,4995\nGOTO/10,0,0", "none"),
    ("{quarter}\nGOTO/0,10", "4: expected 'GOTO/x,y,z' or 'GOTO/x,y,z,i,j,k'"),
  ] {
    expect complaint(records) == wanted
  }

  expect refusal("LOADTL/1\n{quarter}\nGOTO/0,10,0\nFINI") == "2: the arc has no move before it"
}

test "only skipped records may come between a CIRCLE and its GOTO" {
  record = each("LOADTL/1", "LOAD/TOOL,1", "UNITS/MM", quarter, "CYCLE/OFF", "TRANS/1", "FINI")
  expect complaint("{quarter}\nPAINT\n{record}\nGOTO/0,10,0", sheet("units mm\nignore PAINT"))
    == "3: the arc has '{record.cut('/').0}' on line 5, before its GOTO"
}

test "an arc's tolerances are in the path's unit" {
  (in_mm, in_inches) = (sheet("units mm"), sheet("units inch"))
  start = "LOADTL/1\nGOTO/254,0,0\nUNITS/INCHES\n{quarter}"
  expect moves("{start}\nGOTO/0,10.01,0\nFINI", in_mm).size == 91
  expect moves("{start}\nGOTO/10,.0005,0\nFINI", in_mm).size == 361
  expect refusal("{start}\nGOTO/10,{each(".0006", ".002")},0\nFINI", in_mm)
    == "4: the arc's ends are so close that it could be a full turn or a tiny arc"
  expect moves("{start}\nGOTO/10,.0021,0\nFINI", in_mm).size == 2
  expect complaint("UNITS/MM\nCIRCLE/0,0,0,0,0,1,254\nGOTO/0,254.011,0", in_inches)
    == "4: the arc's end is more than 0.01 off its radius"
}

test "an arc is refused if the cutter's direction is rounded differently at its ends" {
  start = "GOTO/10,0,0,0,-.5,.866025\n{quarter}"
  expect complaint("{start}\nGOTO/0,10,0,0,-.5,.866025") == "none"
  expect complaint("{start}\nGOTO/0,10,0,0,-.5,.866") == "4: the arc changes the cutter's direction"
}

const drill = "CYCLE/DRILL,DEPTH,20.3,CLEAR,2"

test "a hole is three moves along its direction" {
  operation = each("DRILL", "deep", "Tap", "BORE", "REAM")
  pairs =
    each("DEPTH,20.3,CLEAR,2", "clear , 2 , MMPM,1,IPM,2,MMPR,3,IPR,4,DWELL,5,STEP,6,$\nDepth,20.3")
  expect is_same_path(
    "CYCLE/{operation},{pairs}\nGOTO/1,2,50.1,0,-30,40\nCYCLE/OFF\nGOTO/1,2,3",
    "1 0.8 51.7 0 -3 4\n1 14.18 33.86 0 -3 4\n1 0.8 51.7 0 -3 4\n1 2 3 0 -3 4",
  )
}

test "a cycle lasts until it's turned off or replaced, even across a tool change" {
  found = moves("""
    CYCLE/OFF
    {drill}
    LOADTL/1
    GOTO/0,0,0
    LOADTL/Drill
    GOTO/0,0,10
    CYCLE/TAP,DEPTH,0,CLEAR,0
    GOTO/0,0,5
    FINI
    """)
  expect found.map(move => move.tip.z) == [2.0, -20.3, 2.0, 12.0, -10.3, 12.0, 5.0, 5.0, 5.0]
  expect found.map(move => move.line) == [4, 4, 4, 6, 6, 6, 8, 8, 8]
}

test "an arc after a hole starts above its top" {
  found = moves("LOADTL/1\n{drill}\nGOTO/10,0,0\nCYCLE/OFF\n{quarter}\nGOTO/0,10,2\nFINI")
  expect found.size == 93 and found[2..].all(move => move.tip.z == 2.0)
}

test "a bad cycle is refused" {
  expected = "3: expected 'CYCLE/OFF', or a cycle of DRILL, DEEP, TAP, BORE or REAM"
  for (records, wanted) in [
    ("CYCLE", expected[..]),
    ("CYCLE/ON", expected),
    ("CYCLE/OFF,1", expected),
    ("CYCLE/FACE,DEPTH,1,CLEAR,1", expected),
    ("CYCLE/DRILL,CLEAR,1", "3: the cycle has no DEPTH"),
    ("{drill}\nCYCLE/DRILL,DEPTH,1", "4: the cycle has no CLEAR"),
    ("CYCLE/DRILL,DEPTH,-1,CLEAR,1", "3: a cycle's DEPTH can't be negative"),
    ("CYCLE/DRILL,DEPTH,1,CLEAR,-.001", "3: a cycle's CLEAR can't be negative"),
    ("CYCLE/DRILL,DEPTH,CLEAR,1", "3: 'CLEAR' isn't a number"),
    ("CYCLE/DRILL,DEPTH,10001,CLEAR,1", "3: 10001 is beyond ±10000"),
    ("{drill},RAPTO,5", "3: 'RAPTO' isn't a known part of a cycle"),
    ("{drill},DEPTH,20.3", "3: 'DEPTH' is given twice"),
    ("{drill},STEP,1,step,1", "3: 'step' is given twice"),
    ("{drill},DWELL", "3: 'DWELL' has no value"),
    ("{drill},DWELL,1\rCYCLE/OFF", "3: a line has to end with LF or CR LF, not CR"),
    ("{drill}\n{quarter}\nGOTO/0,10,0", "4: 'CIRCLE' can't come during a cycle"),
    ("{drill}\nUNITS/MM", "4: 'UNITS' can't come during a cycle"),
    ("{drill}\nGOTO/0,0,-9979.8", "4: the hole goes beyond ±10000"),
    ("{drill}\nGOTO/0,0,-9979.7", "none"),
  ] {
    expect complaint(records, sheet("units mm")) == wanted
  }
}

const needs_direction =
  "after MULTAX/OFF, this GOTO needs a direction, since the last isn't upright"

// Each leaves the tip at 10,0,0. The last three have a GOTO with no direction, on their second
// line.
table Step      | records: Str {
  off           | "MULTAX/OFF"
  spaced_off    | "multax / $\n Off $$ ON"
  on            | "MULTAX/ON"
  bare          | "Multax"
  tool          | "LOADTL/Drill"
  up            | "GOTO/10,0,0,0,0,1"
  nearly_up     | "GOTO/10,0,0,-.000011,.000011,10"
  barely_tilted | "GOTO/10,0,0,0,.00000158,1"
  tilted        | "GOTO/10,0,0,1,0,0"
  down          | "GOTO/10,0,0,0,0,-1"
  move          | "RAPID\nGOTO/10,0,0"
  arc           | "CIRCLE/0,0,0,0,0,1,10\nGOTO/10,0,0"
  hole          | "CYCLE/DRILL,DEPTH,5,CLEAR,0\nGOTO/10,0,0\nCYCLE/OFF"
}

test "a path is refused just where it would keep a tilt with MULTAX off" (steps: List<Step>) {
  var records = "", wanted = "none", is_off = false, is_upright = true
  for step in steps {
    match step {
      :off | :spaced_off => is_off = true
      :on | :bare => is_off = false
      :tool => {}
      :up | :nearly_up => is_upright = true
      :barely_tilted | :tilted | :down => is_upright = false
      :move | :arc | :hole => if is_off and not is_upright and wanted == "none" {
        wanted = "{records.count("\n") + 4}: {needs_direction}"
      }
    }

    records.add("{step.records}\n")
  }

  expect complaint(records) == wanted
  expect complaint(records, sheet("ignore multax")) == "none"
}

fn hides_record(line: Int, word: Str) -> Text {
  "{line}: '{word}' may hide another record, since its values have a letter and then '/'"
}

test "any record is refused if its values have a letter and then a slash" {
  start = each("RAPID/", "MULTAX/OFF", "INSERT/1/2", "LOAD/TOOL,1,", "{drill},DWELL,1", "GOTO/1,2,")
  rest = each("A/", "z \t/1", "Z$\n/", "$ $$ note\na $\n /")
  expect complaint("{start}{rest}", sheet("ignore INSERT")) == hides_record(3, start.cut('/').0)
}

test "a record that may hide another is blamed itself, even inside an arc" {
  expect complaint("{quarter}\nFEDRAT/9,$\nGOTO/0,10,0") == hides_record(4, "FEDRAT")
}

test "comments, free text and other slashes hide nothing" {
  records = each(
    "INSERT/(1/2 ENDMILL)",
    "INSERT//A,/@/[/`/é/",
    "FEDRAT/MMPM,$ $$ A/B\n100 $$ MM/MIN",
    "PARTNO LEFT/RIGHT",
    "PPRINT/GOTO/900,0,0",
    "$\nPPRINT/LEFT/RIGHT",
  )
  expect complaint(records, sheet("ignore INSERT")) == "none"
}

test "text that's continued isn't free" {
  expect complaint("PPR$\nINT/1,$\nGOTO/900,0,0") == hides_record(3, "PPRINT")
}

test "a record that's wrong in two ways gets the earlier refusal" {
  for (records, wanted) in [
    ("FINI\nFEDRAT/MM/MIN", "4: there's a record after FINI"),
    ("TRANS/MM/MIN", hides_record(3, "TRANS")[..]),
    ("{drill}\nUNITS/MM/MIN", hides_record(4, "UNITS")),
    ("{drill}\nUNITS/CM", "4: 'UNITS' can't come during a cycle"),
    ("{quarter}\nTRANS/1", "3: the arc has 'TRANS' on line 4, before its GOTO"),
    ("{quarter}\nMULTAX/OFF\r1", "4: a line has to end with LF or CR LF, not CR"),
  ] {
    expect complaint(records) == wanted
  }
}

test "a FINI that's refused isn't also said to be missing" {
  expect refusal("FINI/1") == "1: FINI has no values"
  expect refusal("LOADTL/1\nGOTO/10,0,0\n{quarter}\nFINI")
    == "3: the arc has 'FINI' on line 4, before its GOTO"
}
