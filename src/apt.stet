// Reads the lines of an APT path into batches. A record's moves belong to the line where it starts.
import ./apt_motion { Motion }
import ./apt_record { Record }
import ./extent { Extent }
import ./job { Job }
import ./piece { Batcher, Piece }
import ./words { BadLine, Mistake, are_lines }

// `held_lines` have begun a record that continues, and `held` is its text so far. The batcher has
// every line before those.
pub type AptReader {
  batcher: Batcher = Batcher.new(),
  motion: Motion,
  held: List<u8> = [],
  held_lines: Size = 0,
  bytes: Extent = Extent.empty_at(0),
}

pub fn AptReader.new(job: Job) -> AptReader { AptReader { motion: Motion.new(job) } }

// Takes the file's next lines. Only its last may be without its line break.
pub fn AptReader.read(take self, job: Job, text: [u8]) -> AptReader {
  var at: Size = 0
  while at < text.size {
    line = text[at..].cut('\n').0
    is_first = @bytes.to == 0 and at == 0
    is_unended = at + line.size == text.size
    start = @batcher.lines + 1
    @read_line(job, if is_first { words.without_byte_order_mark(line) } else { line }) catch e {
      var mistake = match e {
        BadLine(bad) => Mistake { line: start, message: bad.message }
        Mistake(placed) => placed
      }

      // A file that was cut short usually stops partway through a record.
      if is_unended and not @motion.is_finished { mistake.message.add(", and FINI is missing") }
      fail mistake
    }

    if is_unended { break }
    at += line.size + 1
  }

  @bytes.add(Extent.of(text, @bytes.to))
  self
}

pub fn AptReader.finish(take self, job: Job) -> Piece {
  if @held_lines > 0 {
    message = if @motion.is_finished {
      "there's a record after FINI"
    } else {
      "the path stops partway through a record, so FINI is missing"
    }

    fail Mistake { line: @batcher.lines + 1, message }
  }

  if not @motion.is_finished {
    fail Mistake { line: none, message: "FINI is missing, so the path may have been cut short" }
  }

  (take @batcher).into_piece(job, @bytes, none)
}

fn AptReader.read_line(edit self, job: Job, line: [u8]) {
  if @held_lines == 0 and apt_record.with_free_text(line) is some(record) {
    add_record(edit @batcher, edit @motion, job, record)
    return
  }

  (before, comment) = line.cut_bytes("$$")
  if comment is some(rest) { words.pass_over(rest) }

  text = before.trim_end()
  continued = text.strip_suffix("$")
  if @held_lines == 0 and (continued else text).trim().is_empty() {
    @batcher.skip_line()
  } else if continued is some(start) {
    @held.extend(start)
    @held_lines += 1
  } else {
    @held.extend(text)
    add_record(edit @batcher, edit @motion, job, Record.of(@held))
    for _ in 0..@held_lines { @batcher.skip_line() }
    @held.clear()
    @held_lines = 0
  }
}

// Gives the batcher the line where a record starts.
fn add_record(edit batcher: Batcher, edit motion: Motion, job: Job, record: Record) {
  match motion.follow(job, record, batcher.lines + 1) {
    :moves => batcher.add_moves(job, motion.rows)
    :tool(length) => batcher.change_tool(job, length)
    :nothing => batcher.skip_line()
  }
}
