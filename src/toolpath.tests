const tools: Map<Text, F64> = Map.of_pairs([("1", 100.0), ("2", 75.5)])
const up = vec3(0.0, 0.0, 1.0)

test "each move has its line, and the tool that was named last" {
  file = "\u{feff}# rough\r\ntool 1\r\n1 2 3 0 0 1\r\n\r\ntool 2\n\t-1.5 +2 3e1  0 0 1 # finish"
  expect parse(file, tools) == [
    Move { tip: vec3(1.0, 2.0, 3.0), direction: up, tool_length: 100.0, line: 3 },
    Move { tip: vec3(-1.5, 2.0, 30.0), direction: up, tool_length: 75.5, line: 6 },
  ]
}

test "a job's only tool needn't be named" {
  expect parse("0 0 0 0 0 1", Map.of_pairs([("drill", 42.0)]))[0].tool_length == 42.0
}

test "a direction may have any length" {
  scale = each("", "e-310", "e300")
  direction = parse("tool 1\n0 0 0 3{scale} 0 -4{scale}", tools)[0].direction
  expect (direction - vec3(0.6, 0.0, -0.8)).length() < 1e-12
}

fn complaint(file: Str) -> Text {
  _ = parse(file, tools) catch e { return "{e.line else 0}: {e.message}" }
  "none"
}

test complaint {
  ""                          => "0: there are no moves"
  "tool 1\n# nothing"         => "0: there are no moves"
  "0 0 0 0 0 1"               => "1: expected 'tool NAME' first"
  "tool 3"                    => "1: the job file has no tool 3"
  "tool 1\n0 0 0 0 0"         => "2: expected 'X Y Z I J K' or 'tool NAME'"
  "tool 1\n0 0 0 0 0 1 900"   => "2: expected 'X Y Z I J K' or 'tool NAME'"
  "tool 1\n0 0 1,5 0 0 1"     => "2: '1,5' isn't a number"
  "tool 1\n0 0 0 0 0 inf"     => "2: 'inf' isn't a number"
  "tool 1\n0 0 0 0 -0 0"      => "2: the direction is 0 0 0"
  "tool 1\n10000.1 0 0 0 0 1" => "2: 10000.1 is beyond ±10000"
  "tool 1\n10000 0 0 0 0 1"   => "none"
}
