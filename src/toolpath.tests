import ./plain

const tools: Map<Text, F64> = Map.of_pairs([("1", 100.0), ("2", 75.5)])
const up = vec3(0.0, 0.0, 1.0)

test "each move has its line, and the tool that was named last" {
  file = "\u{feff}# rough\r\ntool 1\r\n1 2 3 0 0 1\r\n\r\ntool 2\n\t-1.5 +2 3e1  0 0 1 # finish"
  expect parse(file, tools) == [
    Move { tip: vec3(1.0, 2.0, 3.0), direction: up, tool_length: 100.0, line: 3 },
    Move { tip: vec3(-1.5, 2.0, 30.0), direction: up, tool_length: 75.5, line: 6 },
  ]
}

test "a job's only tool needn't be named" {
  expect parse("0 0 0 0 0 1", Map.of_pairs([("drill", 42.0)]))[0].tool_length == 42.0
}

test "a direction may have any length" {
  scale = each("", "e-310", "e300")
  direction = parse("tool 1\n0 0 0 3{scale} 0 -4{scale}", tools)[0].direction
  expect (lean.unit(direction) - vec3(0.6, 0.0, -0.8)).length() < 1e-12
}

fn complaint(file: Str) -> Text {
  _ = parse(file, tools) catch e { return "{e.line else 0}: {e.message}" }
  "none"
}

test complaint {
  ""                          => "0: there are no moves"
  "tool 1\n# nothing"         => "0: there are no moves"
  "0 0 0 0 0 1"               => "1: expected 'tool NAME' first"
  "tool 3"                    => "1: the job file has no tool 3"
  "tool 1\n0 0 0 0 0"         => "2: expected 'X Y Z I J K' or 'tool NAME'"
  "tool 1\n0 0 0 0 0 1 900"   => "2: expected 'X Y Z I J K' or 'tool NAME'"
  "tool 1\n0 0 1,5 0 0 1"     => "2: '1,5' isn't a number"
  "tool 1\n0 0 0 0 0 inf"     => "2: 'inf' isn't a number"
  "tool 1\n0 0 0 0 -0 0"      => "2: the direction is 0 0 0"
  "tool 1\n10000.1 0 0 0 0 1" => "2: 10000.1 is beyond ±10000"
  "tool 1\n10000 0 0 0 0 1"   => "none"
}

fn plain_parse(file: [u8], tool_lengths: Map<Text, F64>) -> List<Move> {
  plain.parse(file, tool_lengths).map(move => Move {
    tip: move.tip,
    direction: lean.in_range(move.direction),
    tool_length: move.tool_length,
    line: move.line,
  })
}

fn outcome(read: fn() -> List<Move> fails Mistake) -> Text {
  "{read() catch e { return "{e.line else 0}: {e.message}" }}"
}

table Line    | text: Str {
  move        | "1.25 -2 3e1 0 1 1"
  indented    | " \t4 5 6 1 0 0\r"
  with_note   | "7 8 9 0 0 -2#note"
  first_tool  | "tool 1"
  second_tool | "  tool 2 # finish"
  note        | "# tool 1"
  blank       | ""
  spaces      | " \t\r\u{c}"
}

table BadText  | text: Str {
  unknown_tool | "tool 3"
  other_word   | "turn 1"
  short        | "1 2 3 4 5"
  long         | "1 2 3 4 5 6 7"
  far          | "1 -10001 3 0 0 1"
  aimless      | "1 2 3 0 0 0"
  vertical_tab | "\u{b}"
}

test "wherever the pieces are cut, the moves and the first mistake are the plain reader's" (
  good: List<Line>,
  bad: List<(u8, BadText)>,
  is_spoiled: Bool,
  starts_with_tool: Bool,
  piece_size: u8,
) {
  var lines = good.map(line => line.text)
  if starts_with_tool { lines.insert(0, "tool 2") }
  if is_spoiled {
    for (at, line) in bad { lines.insert(Int(at) % (lines.size + 1), line.text) }
  }

  file = lines.join("\n")
  expect outcome(() => parse(file, tools, piece_size)) == outcome(() => plain_parse(file, tools))
}

test "a line of any one byte is skipped only if the plain reader skips it" {
  file = concat(["tool 1\n", [u8(each(0..256))], "\n1 2 3 0 0 1"])
  expect outcome(() => parse(file, tools)) == outcome(() => plain_parse(file, tools))
}
