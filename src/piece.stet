// Reads a piece of the path file into batches, knowing nothing of what came before it.
import vectors { Vec3, vec3 }
import ./batch { Batch, Moves, Scratch }
import ./job { Job }
import ./layout { Row }
import ./lean
import ./packed { batch_size }
import ./words { BadLine, Mistake }

// Lines are counted from the start of the piece, and it stops at its first mistake. The first
// `untooled` batches come before any tool line, so they don't have their tool yet.
pub data Piece {
  batches: List<Batch> = [],
  untooled: Int = 0,
  lines: Int = 0,
  last_tool_length: F64? = none,
  mistake: Mistake? = none,
}

// The boxes start on a cache line, which vector loads and stores are faster for.
pub type PieceReader {
  moves: Box<Moves> = Box.of(Moves {}),
  scratch: Box<Scratch> = Box.of(Scratch {}),
  piece: Piece = Piece {},
}

pub fn PieceReader.new() -> PieceReader { PieceReader {} }

// Takes whole lines. Only the file's last line may be without its line break.
pub fn PieceReader.read(edit self, job: Job, text: [u8]) {
  var at: Size = 0
  while at < text.size and @piece.mistake is none {
    (count, next) = layout.read_rows(text, at, edit @moves.value.rows[@moves.value.size..])
    if count > 0 {
      @keep_rows(job, count)
      at = next
      continue
    }

    line = text[at..].cut('\n').0
    at += line.size + 1
    @read_line(job, line) catch e {
      @piece.mistake = Mistake { line: @piece.lines + 1, message: e.message }
    }
  }
}

pub fn PieceReader.finish(edit self, job: Job) -> Piece {
  @end_batch(job)
  replace(edit @piece, Piece {})
}

fn PieceReader.read_line(edit self, job: Job, line: [u8]) {
  row = read_without_allocating(line) else match words.split(line) {
    [x, y, z, i, j, k] => {
      row_of(words.point(x, y, z), vec3(words.number(i), words.number(j), words.number(k)))
    }
    ["tool", name] => {
      length = job.tool_lengths.get(name)
        else fail BadLine { message: "the job file has no tool {name}" }
      if @piece.last_tool_length is none { @end_batch(job) }
      @piece.last_tool_length = length
      @piece.lines += 1
      return
    }
    [] => {
      @piece.lines += 1
      return
    }
    else => fail BadLine { message: "expected 'X Y Z I J K' or 'tool NAME'" }
  }

  @moves.value.rows[@moves.value.size] = row
  @keep_rows(job, 1)
}

// Reads a good move with no comment. Returns none for any other line.
fn read_without_allocating(line: [u8]) -> Row? {
  var numbers = [0.0; 6], count = 0
  for word in line.words() {
    if count == 6 { return none }
    numbers[count] = try word.to_float()
    count += 1
  }

  tip = vec3(numbers[0], numbers[1], numbers[2])
  if count < 6 or not words.is_length(tip.max_abs_component()) { return none }
  row_of(tip, vec3(numbers[3], numbers[4], numbers[5]))
}

fn row_of(tip: Vec3<F64>, given: Vec3<F64>) -> Row {
  if given.max_abs_component() == 0.0 { fail BadLine { message: "the direction is 0 0 0" } }
  direction = lean.in_range(given)
  [tip.x, tip.y, tip.z, direction.x, direction.y, direction.z, 0.0, 0.0]
}

// Makes moves of the next `count` rows, which came from the next `count` lines.
fn PieceReader.keep_rows(edit self, job: Job, count: Int) {
  (at, line) = (@moves.value.size, @piece.lines + 1)
  if at == 0 { @moves.value.first_line = line }
  @moves.value.skipped_lines.set_from(at, line - @moves.value.first_line - at)
  if @piece.last_tool_length is some(length) { @moves.value.tool_lengths.set_from(at, length) }

  @moves.value.size += count
  @piece.lines += count
  if @moves.value.size == batch_size { @end_batch(job) }
}

fn PieceReader.end_batch(edit self, job: Job) {
  if @moves.value.size == 0 { return }
  @piece.batches.push(Batch.of(edit @moves.value, job.machine.tilt_axis, edit @scratch.value))
  if @piece.last_tool_length is none { @piece.untooled += 1 }
}
