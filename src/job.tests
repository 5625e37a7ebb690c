import vectors { vec3 }
import ./samples { Ending, refusal_text }

const sample = """
  # A small trunnion.
  travel X -250 250.5
  travel Y -200 200
  travel Z -400 0
  travel A -120 30
  travel C -360 360
  pivot A 0 1 -300   # measured in May
  pivot C 2 3 -320
  tool T1 120.5
  spot middle 0 0 50
  spot left -80 0 50
  """

test "a job file is read in full" {
  job = parse(sample)
  expect job.machine == Machine {
    tilt_axis: :a,
    tilt_pivot: vec3(0.0, 1.0, -300.0),
    turn_pivot: vec3(2.0, 3.0, -320.0),
    travel: Travel {
      x: Span { low: -2_500_000, high: 2_505_000 },
      y: Span { low: -2_000_000, high: 2_000_000 },
      z: Span { low: -4_000_000, high: 0 },
      tilt: Span { low: -1_200_000, high: 300_000 },
      turn: Span { low: -3_600_000, high: 3_600_000 },
    },
  }

  expect job.tool_lengths == Map.of_pairs([("T1", 120.5)])
  expect job.spots.map(spot => spot.name) == ["middle", "left"]
  expect job.spots[1].offset == vec3(-80.0, 0.0, 50.0)
  expect job.max_swing == 300_000
}

test "a B table, an endless C and a swing of one's own" {
  job = parse(sample.replace(" A -", " B -").replace("t A", "t B").replace("-360 360", "endless"))
  expect job.machine.letter(:tilt) == "B"
  expect job.machine.travel.turn is none
  expect parse("{sample}\nswing 2.5").max_swing == 25_000
}

test "a file from Windows reads the same" {
  expect parse(concat(["\u{feff}", sample.replace("\n", "\r\n"), " # 90", [0xb0]])) == parse(sample)
}

test "however its lines end, a job is either read in full or refused" {
  lines = ["# Extras.", "spot right 80 0 50 # new", "swing 5"]
  endings = [each(Ending.all), each(Ending.all), each(Ending.all)]
  ended = List.filled_by(3, n => "{lines[n]}{endings[n].text}")
  found = parse("{sample}\n{ended.join("")}") catch _ {
    expect endings.has(:cr)
    return
  }

  expect found == parse("{sample}\n{lines.join("\n")}")
}

fn complaint(file: [u8]) -> Text {
  _ = parse(file) catch e { return refusal_text(e) }
  "none"
}

fn complaint_about(line: Str) -> Text { complaint("{sample}\n{line}") }

test complaint_about {
  "travel X 0 1"       => "12: travel X is given twice"
  "travel C endless"   => "12: travel C is given twice"
  "travel X endless"   => "12: expected 'travel AXIS LOW HIGH' or 'travel C endless'"
  "travel X 1 0"       => "12: the low limit is above the high one"
  "travel X 0 1.00001" => "12: '1.00001' isn't a number with at most 4 decimal places"
  "travel X 0 200001"  => "12: 200001 is beyond ±200000"
  "travel A -181 0"    => "12: -181 is beyond ±180"
  "travel B 0 90"      => "12: the table tilts on A or on B, and not on both"
  "travel W 0 90"      => "12: 'W' isn't X, Y, Z, A, B or C"
  "pivot X 0 0 0"      => "12: only A, B and C have a pivot"
  "pivot C 0 0 0"      => "12: pivot C is given twice"
  "tool T1 5"          => "12: tool T1 is given twice"
  "tool T2 -5"         => "12: a tool's length can't be negative"
  "tool T2 nan"        => "12: 'nan' isn't a number"
  "spot left 0 0 0"    => "12: spot left is given twice"
  "spot far 0 1e5 0"   => "12: 1e5 is beyond ±10000"
  "spot \u{1b} 0 0 0"  => "12: a spot's name can't have a control character"
  "swing -1"           => "12: a swing can't be negative"
  "swing 1\nswing 2"   => "13: swing is given twice"
  "units cm"           => "12: expected 'units mm' or 'units inch'"
  "units mm\nunits mm" => "13: units is given twice"
  "ignore A B"         => "12: expected 'ignore WORD'"
  "ignore PAINT/COLOR" => "12: expected just the record's word, without a '/'"
  "ignore RAPID"       => "none"
  "clamp 1"            => "12: expected travel, pivot, tool, spot, swing, units or ignore"
}

test "nothing that's missing is guessed" {
  start = each(
    "travel X",
    "travel Y",
    "travel Z",
    "travel A",
    "travel C",
    "pivot A",
    "pivot C",
    "tool",
    "spot",
  )
  expect complaint(sample.replace(start, "#")) == "0: there's no '{start}' line"
}

test "a record that's read can't be ignored" {
  word = each("GOTO", "goto", "LOADTL", "Load", "UNITS", "CIRCLE", "CYCLE", "FINI")
  expect complaint_about("ignore {word}") == "12: {word} can't be ignored, since it's read"
}
