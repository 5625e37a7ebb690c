// The path file, which has a line for each move and for each change of tool.
import parallel
import vectors { Vec3, vec3 }
import ./batch { Batch }
import ./job { Job, Machine }
import ./layout
import ./lean
import ./packed { batch_size }
import ./piece { Piece }
import ./runs { Runs }
import ./words { BadLine, Mistake }

// `size` counts the moves.
pub type Toolpath { pub readonly batches: List<Batch>, pub readonly size: Int }

// Joins the file's pieces in order, and tells each batch what came before it. The first `linked`
// batches know where C is.
pub type Joiner { batches: List<Batch> = [], linked: Int = 0, lines: Int = 0, tool_length: F64? }

// If the job has only one tool, the path needn't name it.
pub fn Joiner.new(job: Job) -> Joiner {
  Joiner {
    tool_length: if job.tool_lengths.size == 1 { job.tool_lengths.values()[0] } else { none },
  }
}

pub fn Joiner.add(edit self, take next: Piece) {
  for at, edit batch in next.batches {
    batch.first_line += @lines
    if at < next.untooled {
      batch.tool_lengths = Runs.of(@tool_length
        else fail Mistake { line: batch.first_line, message: "expected 'tool NAME' first" })
    }
  }

  if next.mistake is some(mistake) {
    fail Mistake { line: mistake.line.map(line => @lines + line), message: mistake.message }
  }

  @lines += next.lines
  @tool_length = next.last_tool_length else @tool_length

  // A path that begins upright starts at the C of its first tilted move.
  first_heading = if @linked > 0 {
    @batches[0].first_heading
  } else {
    next.batches.first_where(batch => batch.free_moves < batch_size)?.first_heading
  }

  @batches.append(take next.batches)
  if first_heading is some(heading) { @link(heading) }
}

fn Joiner.link(edit self, first_heading: i32) {
  for at in @linked..@batches.size {
    if at == 0 {
      @batches[0].follow_on(0, first_heading, first_heading)
    } else {
      before = @batches[at - 1]
      (start, course, heading) = (before.end(), before.last_course(), before.last_heading)
      @batches[at].follow_on(start, course, heading)
    }
  }

  @linked = @batches.size
}

pub fn Joiner.finish(take self, machine: Machine) -> Toolpath {
  @link(lean.resting_heading(machine.travel.turn))
  last = @batches.last() else fail Mistake { line: none, message: "there are no moves" }
  Toolpath { size: last.end(), batches: take @batches }
}

// Where a move ends, in the part's coordinates. `direction` points from the cutter's tip
// toward the spindle, and `line` is the move's line in the file.
pub data Move { tip: Vec3<F64>, direction: Vec3<F64>, tool_length: F64, line: Int }

const blanks = ascii_set_where(byte => byte.is_space())
const blank_move = Move { tip: Vec3.zero(), direction: Vec3.zero(), tool_length: 0.0, line: 0 }

// Reads the file in pieces, on all cores. A first look at each piece counts its lines and moves, so
// that the second knows its line numbers, its tool and its place in the list.
pub fn parse(file: [u8], tool_lengths: Map<Text, F64>, piece_size: Int = 1 << 18) -> List<Move> {
  pieces = cut_between_lines(words.without_byte_order_mark(file), piece_size)

  // If the job has only one tool, the path needn't name it.
  only_tool: F64? = if tool_lengths.size == 1 { tool_lengths.values()[0] } else { none }
  var starts: List<Place> = [Place { line: 1, move: 0, tool_length: only_tool }]
  for at, summary in parallel.map(pieces, piece => summarize(piece, tool_lengths)) {
    starts.push(Place {
      line: starts[at].line + summary.lines,
      move: starts[at].move + summary.moves,
      tool_length: summary.last_tool_length else starts[at].tool_length,
    })
  }

  var moves = parallel.filled_by(starts[pieces.size].move, _ => blank_move)
  parallel.parts(edit moves, starts.map(start => start.move), (at, edit part) => {
    read_piece(pieces[at], starts[at], tool_lengths, edit part)
  })

  if moves.is_empty() { fail Mistake { line: none, message: "there are no moves" } }
  moves
}

// Drops the line break at each cut.
fn cut_between_lines(file: [u8], piece_size: Int) -> List<[u8]> {
  var pieces = List<[u8]>(), start = 0
  while start < file.size {
    least_end = min(start + piece_size, file.size)
    end = least_end + file[least_end..].find_or_end('\n')
    pieces.push(file[start..end])
    start = end + 1
  }

  pieces
}

data Place { line: Int, move: Int, tool_length: F64? }
data Summary { lines: Int = 0, moves: Int = 0, last_tool_length: F64? = none }

// What a line is, going by how it starts. Both looks have to agree on this.
type LineKind = empty | tool_change | move

inline fn kind_of(line: [u8]) -> LineKind {
  first = line.get(line.skip(0, blanks)) else return :empty
  if first == '#' { :empty } else if first == 't' { :tool_change } else { :move }
}

fn summarize(piece: [u8], tool_lengths: Map<Text, F64>) -> Summary {
  var summary = Summary {}
  for line in piece.split('\n') {
    summary.lines += 1
    match kind_of(line) {
      :empty => {}
      :move => summary.moves += 1
      // `read_piece` reports a bad line, so that the first one in the file is what's named.
      :tool_change => summary.last_tool_length = read_tool_change(line, tool_lengths) catch _ {
        continue
      }
    }
  }

  summary
}

fn read_piece(piece: [u8], start: Place, tool_lengths: Map<Text, F64>, edit moves: [Move]) {
  var line = start.line, tool_length = start.tool_length, count = 0, at: Size = 0
  var rows = [[0.0; 8]; 64]
  while at < piece.size {
    if tool_length is some(length) {
      (usual, next) = layout.read_rows(piece, at, edit rows)
      for row in rows[..usual] {
        direction = vec3(row[3], row[4], row[5])
        moves[count] = Move {
          tip: vec3(row[0], row[1], row[2]),
          direction,
          tool_length: length,
          line,
        }

        (count, line) = (count + 1, line + 1)
      }

      at = next
      if usual > 0 { continue }
    }

    text = piece[at..].cut('\n').0
    at += text.size + 1
    {
      match kind_of(text) {
        :empty => {}
        :tool_change => tool_length = read_tool_change(text, tool_lengths)
        :move => {
          (tip, direction) = read_usual_move(text) else read_any_move(text)
          moves[count] = Move {
            tip,
            direction: usable_direction(direction),
            tool_length: tool_length else fail BadLine { message: "expected 'tool NAME' first" },
            line,
          }

          count += 1
        }
      }
    } catch e {
      fail Mistake { line, message: e.message }
    }

    line += 1
  }
}

fn wrong_shape() -> BadLine { BadLine { message: "expected 'X Y Z I J K' or 'tool NAME'" } }

fn read_tool_change(line: [u8], tool_lengths: Map<Text, F64>) -> F64 {
  ["tool", name] = words.split(line) else fail wrong_shape()
  tool_lengths.get(name) else fail BadLine { message: "the job file has no tool {name}" }
}

fn read_any_move(line: [u8]) -> (Vec3<F64>, Vec3<F64>) {
  [x, y, z, i, j, k] = words.split(line) else fail wrong_shape()
  (words.point(x, y, z), vec3(words.number(i), words.number(j), words.number(k)))
}

// Reads a good line with no comment, without allocating. Returns none for any other.
inline fn read_usual_move(line: [u8]) -> (Vec3<F64>, Vec3<F64>)? {
  var numbers = [0.0; 6], count = 0
  for word in line.words() {
    if count == 6 { return none }
    numbers[count] = try word.to_float()
    count += 1
  }

  tip = vec3(numbers[0], numbers[1], numbers[2])
  if count < 6 or not words.is_length(tip.max_abs_component()) { return none }
  (tip, vec3(numbers[3], numbers[4], numbers[5]))
}

fn usable_direction(given: Vec3<F64>) -> Vec3<F64> {
  if given.max_abs_component() == 0.0 { fail BadLine { message: "the direction is 0 0 0" } }
  lean.in_range(given)
}
