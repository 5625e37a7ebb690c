// Reads the lines of a plain path into batches, for one piece of the file.
import vectors { vec3 }
import ./batch { Row, row_of }
import ./extent { Extent }
import ./job { Job }
import ./layout
import ./lines { Lines }
import ./piece { Batcher, Piece }
import ./words { BadLine, Mistake }

pub type PlainReader {
  batcher: Batcher = Batcher.new(),
  mistake: Mistake? = none,
  pub readonly bytes: Extent,
}
  claim @mistake is not none or @batcher.lines == words.lines_in(@bytes.text)

// `from` is where the piece starts in the file.
pub fn PlainReader.new(from: Int) -> PlainReader {
  claim result.bytes.from == from and result.bytes.text == []

  PlainReader { bytes: Extent.empty_at(from) }
}

// Takes the file's next lines. Only its last may be without its line break.
pub fn PlainReader.read(edit self, job: Job, text: [u8]) {
  claim @bytes.from == old @bytes.from and @bytes.text == old @bytes.text + text

  if @mistake is none {
    @mistake = read_lines(edit @batcher, job, text, @bytes.to == 0)
  }

  @bytes.add(Extent.of(text, @bytes.to))
}

pub fn PlainReader.finish(take self, job: Job) -> Piece {
  claim result.bytes == old @bytes

  (take @batcher).into_piece(job, @bytes, @mistake)
}

// Reads lines up to the first mistake, and returns that.
fn read_lines(edit batcher: Batcher, job: Job, text: [u8], starts_file: Bool) -> Mistake? {
  claim result is not none or batcher.lines == old batcher.lines + words.lines_in(text)

  var lines = Lines.new(text, starts_file)
  loop {
    invariant lines.text == text and batcher.lines == old batcher.lines + lines.count

    if read_usual_moves(edit batcher, job, edit lines) > 0 { continue }

    line = lines.next() else return none
    read_line(edit batcher, job, line) catch e {
      return Mistake { line: batcher.lines + 1, message: e.message }
    }
  }
}

// Reads as many lines as it can in vector lanes, up to the end of a batch, and returns how many.
fn read_usual_moves(edit batcher: Batcher, job: Job, edit lines: Lines) -> Size {
  claim lines.text == old lines.text
  claim batcher.lines == old batcher.lines + result and lines.count == old lines.count + result

  (count, next) = layout.read_rows(lines.text, lines.at, edit batcher.spare_rows())
  lines.skip_to(next, count)
  if count > 0 { batcher.keep_rows(job, count) }
  count
}

fn read_line(edit batcher: Batcher, job: Job, line: [u8]) {
  claim batcher.lines == old batcher.lines + if succeeds { 1 } else { 0 }

  // A line is only skipped if it has no words before its comment.
  claim if succeeds and batcher.said.last() is some(:blank) {
    words.split(line) returns parts and parts.is_empty()
  }

  if read_without_allocating(line) is some(row) {
    batcher.add_move(job, row)
    return
  }

  match words.split(line) {
    [x, y, z, i, j, k] => {
      tip = words.point(x, y, z)
      direction = words.direction(vec3(words.number(i), words.number(j), words.number(k)))
      batcher.add_move(job, row_of(tip, direction))
    }
    ["tool", name] => batcher.change_tool(job, job.tool_length(name))
    [] => batcher.skip_line()
    else => fail BadLine { message: "expected 'X Y Z I J K' or 'tool NAME'" }
  }
}

// Reads a good move with no comment. Returns none for any other line.
fn read_without_allocating(line: [u8]) -> Row? {
  var numbers = [0.0; 6], count = 0
  for word in line.words() {
    if count == 6 { return none }
    numbers[count] = try word.to_float()
    count += 1
  }

  tip = vec3(numbers[0], numbers[1], numbers[2])
  if count < 6 or not words.is_length(tip.max_abs_component()) { return none }
  row_of(tip, words.direction(vec3(numbers[3], numbers[4], numbers[5])))
}
