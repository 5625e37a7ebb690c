import random
import system { FakeDisk }
import vectors { Vec3, vec3 }
import ./generated
import ./plain
import ./samples { Ending, Kept, kept_moves, refusal_text }
import ./words

with Fs, Disk, FileInfo, FileControl = FakeDisk.new()

const tools: Map<Text, F64> = Map.of_pairs([("0", 80.0), ("1", 100.0), ("2", 75.5)])

type Source = in_place | in_order
type Outcome = moves(List<Kept>) | mistake(Text)

fn outcome(
  file: [u8],
  source: Source,
  sizes: Sizes = Sizes {},
  known: Map<Text, F64> = tools,
) -> Outcome {
  Fs.files["path"] = copy file
  sheet = samples.job_with(samples.machine(:b), known)
  path = match source {
    :in_place => read(io.open("path"), sheet, sizes)
    :in_order => read_in_order(io.reader("path"), sheet, sizes).finish(sheet.machine)
  } catch words.Mistake(e) {
    return :mistake(refusal_text(e))
  }

  :moves(kept_moves(path))
}

fn plain_outcome(file: [u8]) -> Outcome {
  moves = plain.parse(file, tools) catch e { return :mistake(refusal_text(e)) }
  angles = plain.leans(moves, samples.machine(:b))
  turns = plain.wind(angles.map(angle => angle.1), 0, none)
  :moves(List.filled_by(moves.size, at => {
    plain.Move { tip, tool_length, line, .. } = moves[at]
    Kept { tip, tilt: angles[at].0, turn: turns[at], tool_length, line }
  }))
}

test "each move has its line, and the tool that was named last" {
  file = "\u{feff}# rough\r\ntool 1\r\n1 2 3 0 0 1\r\n\r\ntool 2\n\t-1.5 +2 3e1  0 0 1 # finish"
  expect outcome(file, each(Source.all)) == :moves([
    Kept { tip: vec3(1.0, 2.0, 3.0), tilt: 0, turn: 0, tool_length: 100.0, line: 3 },
    Kept { tip: vec3(-1.5, 2.0, 30.0), tilt: 0, turn: 0, tool_length: 75.5, line: 6 },
  ])
}

test "a job's only tool needn't be named" {
  expect outcome("0 0 0 0 0 1", :in_place, known: Map.of_pairs([("drill", 42.0)]))
    == :moves([Kept { tip: Vec3.zero(), tilt: 0, turn: 0, tool_length: 42.0, line: 1 }])
}

test "a direction may have any length" {
  scale = each("", "e-310", "e300")
  expect outcome("tool 1\n0 0 0 3{scale} 0 -4{scale}", :in_place)
    == :moves([Kept { tip: Vec3.zero(), tilt: 1_431_301, turn: 0, tool_length: 100.0, line: 2 }])
}

test "at every scale, a direction either gets its true angles or is refused" {
  power = each(-330..=310)
  match outcome("tool 1\n0 0 0 7e{power} -3e{power} 2e{power}", :in_place) {
    :moves(moves) => expect moves.map(move => (move.tilt, move.turn)) == [(752856, -231986)]
    :mistake(_) => expect not (-310 <= power <= 307)
  }
}

fn complaint(file: Str) -> Text {
  if outcome(file, :in_place) is :mistake(message) { message } else { "none" }
}

test complaint {
  ""                              => "0: there are no moves"
  "tool 1\n# nothing"             => "0: there are no moves"
  "0 0 0 0 0 1"                   => "1: expected 'tool NAME' first"
  "tool 3"                        => "1: the job file has no tool 3"
  "tool 1\n0 0 0 0 0"             => "2: expected 'X Y Z I J K' or 'tool NAME'"
  "tool 1\n0 0 0 0 0 1 900"       => "2: expected 'X Y Z I J K' or 'tool NAME'"
  "tool 1\n0 0 1,5 0 0 1"         => "2: '1,5' isn't a number"
  "tool 1\n0 0 0 0 0 inf"         => "2: 'inf' isn't a number"
  "tool 1\n0 0 0 0 -0 0"          => "2: the direction is 0 0 0"
  "tool 1\n0 0 0 7e-324 0 1e-323" => "2: the direction is too short to measure"
  "tool 1\n10000.1 0 0 0 0 1"     => "2: 10000.1 is beyond ±10000"
  "tool 1\n10000 0 0 0 0 1"       => "none"
}

table Line    | text: Str {
  move        | "1.25 -2 3e1 0 1 1"
  indented    | " \t4 5 6 1 0 0\r"
  with_note   | "7 8 9 0 0 -2#note"
  first_tool  | "tool 1"
  second_tool | "  tool 2 # finish"
  note        | "# tool 1"
  blank       | ""
  spaces      | " \t\r\u{c}"
}

table BadText  | text: Str {
  unknown_tool | "tool 3"
  other_word   | "turn 1"
  short        | "1 2 3 4 5"
  long         | "1 2 3 4 5 6 7"
  far          | "1 -10001 3 0 0 1"
  aimless      | "1 2 3 0 0 0"
  vertical_tab | "\u{b}"
}

test "wherever the pieces are cut, the moves and the first mistake are the plain version's" (
  good: List<Line>,
  bad: List<(u8, BadText)>,
  is_spoiled: Bool,
  starts_with_tool: Bool,
  piece_size: u8,
  chunk_size: u8,
  source: Source,
) {
  var lines = good.map(line => line.text)
  if starts_with_tool { lines.insert(0, "tool 2") }
  if is_spoiled {
    for (at, line) in bad { lines.insert(Int(at) % (lines.size + 1), line.text) }
  }

  file = lines.join("\n")
  sizes = Sizes { piece: Int(piece_size) + 1, chunk: Int(chunk_size) + 1 }
  expect outcome(file, source, sizes) == plain_outcome(file)
}

fn tips_in(file: Str) -> List<(Vec3<F64>, F64)>? {
  :moves(moves) = outcome(file, :in_place) else return none
  moves.map(move => (move.tip, move.tool_length))
}

test "however its lines end, a path is either read in full or refused" (
  lines: List<(Line, Ending)>,
) {
  start = "tool 1\n0 0 0 0 0 1\n"
  usual = tips_in(start + lines.map(((line, _)) => "{line.text}\n").join(""))
  found = tips_in(start + lines.map(((line, ending)) => "{line.text}{ending.text}").join(""))
  expect usual is not none
  expect found == usual or (found is none and lines.any(((_, ending)) => ending is :cr))
}

test "wherever a long path is cut, its moves are the plain version's" (seed: u32, source: Source) {
  var rng = random.new(seed)
  file = generated.any_path(edit rng, 600)
  sizes = Sizes { piece: 3000 + rng.below(30_000), chunk: 500 + rng.below(5000) }
  expect outcome(file, source, sizes) == plain_outcome(file)
}

test "a line may be longer than many pieces" {
  file = "tool 1\n#{"-".repeat(5000)}\n1 2 3{" ".repeat(3000)}0 1 1\n1 2 3 0 0 1"
  expect outcome(file, each(Source.all), Sizes { piece: 1100, chunk: 10 }) == plain_outcome(file)
}

test "a line of any one byte is skipped only if the plain version skips it" {
  file = concat(["tool 1\n", [u8(each(0..256))], "\n1 2 3 0 0 1\n", " ".repeat(64)])
  expect outcome(file, :in_place) == plain_outcome(file)
}

test "a file that has become shorter isn't taken for the whole path" {
  Fs.files["path"] = copy "tool 1\n1 2 3 0 0 1\n".bytes
  sheet = samples.job_with(samples.machine(:b), tools)
  expect read_in_place(io.open("path"), 40, sheet, Sizes {}) fails io.Error { reason: :busy, .. }
}

test "the start of a file that's still being written isn't taken for the whole path" {
  // What was there at first ends with a whole line, or with one whose last number is cut off.
  Fs.files["path"] = copy "tool 1\n1 2 3 0 0 1\n900 2 3 1 0 15\n".bytes
  sheet = samples.job_with(samples.machine(:b), tools)
  file = io.open("path")
  at_first = io.Stat { ..file.stat(), size: each(0, 19, 32) }
  expect read_unchanged(file, at_first, sheet, Sizes {}) fails io.Error { reason: :busy, .. }
}

const apt_path = """
  \u{feff}PARTNO BRACKET $
  LOADTL/1
  GOTO/1,0,0, $ $$ Tilted.\r
    0,3,4
  CIRCLE/0,0,0,0,0,1,1
  FEDRAT/MMPM,$
    900
  GOTO/0,1,2

  CYCLE/DRILL,DEPTH,5,CLEAR,1
  GOTO/1,2,3
  FINI
  """

fn apt_outcome(file: [u8], chunk: Int = 4096) -> Outcome {
  Fs.files["path"] = copy file
  sheet = samples.job_with(samples.machine(:b), tools)
  path = read_apt(io.open("path"), sheet, Sizes { chunk }) catch words.Mistake(e) {
    return :mistake(refusal_text(e))
  }

  :moves(kept_moves(path))
}

test "an APT record may be cut between chunks" {
  // A Reader fills 4 KB at first, so the comment moves the cut through each byte of the path.
  padding = "$${"-".repeat(4096 - 3 - each(0..apt_path.size))}\n"
  file = padding + apt_path.trim_prefix("\u{feff}")
  expect apt_outcome(file, 1) is :moves(moves) and moves.size == 94
  expect apt_outcome(file, 1) == apt_outcome(file, 1 << 20)
}

test "wherever an APT path is cut short, FINI is said to be missing" {
  file = apt_path.bytes[..each(0..apt_path.size)]
  expect apt_outcome(file) is :mistake(message) and message.contains("FINI is missing")
}

test "a damaged APT path is refused, or has every move within the limit" (changes: List<(u8, u8)>) {
  scraps = [",", "/", "$", "$$", "\n", "\r", "-", "0", "e308", "e-320", "9999", "\u{0}", ""]
  var file = copy apt_path.bytes
  for (place, scrap) in changes.first_items(3) {
    at = Int(place) % file.size
    file = concat([file[..at], scraps[Int(scrap / 2) % scraps.size], file[at + Int(scrap % 2)..]])
  }

  :moves(moves) = apt_outcome(file) else return
  expect moves.all(move => [move.tip.x, move.tip.y, move.tip.z].all(words.is_length))
}
