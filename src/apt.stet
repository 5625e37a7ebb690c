// Reads the lines of an APT path into batches. A record's moves belong to the line where it starts.
import ./apt_motion { Motion }
import ./apt_record { Record }
import ./extent { Extent }
import ./job { Job }
import ./lines { Lines }
import ./piece { Batcher, Piece }
import ./transcript { Line }
import ./words { BadLine, Mistake }

// `held_lines` have begun a record that continues, and `held` is its text so far. The batcher has
// every line before those.
pub type AptReader {
  batcher: Batcher = Batcher.new(),
  motion: Motion,
  held: List<u8> = [],
  held_lines: Size = 0,
}

pub spec fn AptReader.lines(self) -> Int { @batcher.lines + @held_lines }

pub fn AptReader.new(job: Job) -> AptReader {
  claim result.lines() == 0

  AptReader { motion: Motion.new(job) }
}

// Takes the file's next lines. Only its last may be without its line break.
pub fn AptReader.read(edit self, job: Job, text: [u8], starts_file: Bool) {
  claim if succeeds { @lines() == (old self).lines() + words.lines_in(text) }

  var lines = Lines.new(text, starts_file)
  while lines.next() is some(line) {
    invariant lines.text == text and @lines() == (old self).lines() + lines.count

    start = @batcher.lines + 1
    @read_line(job, line) catch e {
      var mistake = match e {
        BadLine(bad) => Mistake { line: start, message: bad.message }
        Mistake(placed) => placed
      }

      // A file that was cut short usually stops partway through a record.
      if lines.was_unended() and not @motion.is_finished {
        mistake.message.add(", and FINI is missing")
      }

      fail mistake
    }
  }
}

// `bytes` are those that its lines came from.
pub fn AptReader.finish(take self, job: Job, take bytes: Extent) -> Piece {
  proved require @lines() == words.lines_in(bytes.text)
  claim if succeeds {
    (old self).motion.is_finished and identical(result.said, (old self).batcher.said)
  }

  if @held_lines > 0 {
    message = if @motion.is_finished {
      "there's a record after FINI"
    } else {
      "the path stops partway through a record, so FINI is missing"
    }

    fail Mistake { line: @batcher.lines + 1, message }
  }

  if not @motion.is_finished {
    fail Mistake { line: none, message: "FINI is missing, so the path may have been cut short" }
  }

  (take @batcher).into_piece(job, bytes, none)
}

fn AptReader.read_line(edit self, job: Job, line: [u8]) {
  claim if succeeds { @lines() == (old self).lines() + 1 }

  if @held_lines == 0 and apt_record.with_free_text(line) is some(record) {
    add_record(edit @batcher, edit @motion, job, record)
    return
  }

  (before, comment) = line.cut_bytes("$$")
  if comment is some(rest) { words.pass_over(rest) }

  text = before.trim_end()
  continued = text.strip_suffix("$")
  if @held_lines == 0 and (continued else text).trim().is_empty() {
    @batcher.skip_line()
  } else if continued is some(start) {
    @held.extend(start)
    @held_lines += 1
  } else if @held_lines == 0 {
    // The next branch would do for this too. But nearly every record is on one line, and it's
    // quicker to read it where it is than to copy it to `held`.
    add_record(edit @batcher, edit @motion, job, Record.of(text))
  } else {
    @held.extend(text)
    add_record(edit @batcher, edit @motion, job, Record.of(@held))
    for _ in 0..@held_lines { @batcher.skip_line() }
    @held.clear()
    @held_lines = 0
  }
}

// Gives the batcher the line where a record starts.
fn add_record(edit batcher: Batcher, edit motion: Motion, job: Job, record: Record) {
  claim if succeeds { batcher.lines == old batcher.lines + 1 }

  // A GOTO's moves all go into the path, on that line.
  claim if succeeds and record.word.equals_no_case_ascii("goto") {
    identical(batcher.said, old batcher.said + [Line.moves(motion.rows)])
  }

  match motion.follow(job, record, batcher.lines + 1) {
    :moves => batcher.add_moves(job, motion.rows)
    :tool(length) => batcher.change_tool(job, length)
    :nothing => batcher.skip_line()
  }
}
