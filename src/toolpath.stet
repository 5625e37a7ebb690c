// The whole path, as batches in order.
import ./axes { faces_alike }
import ./batch { Batch }
import ./extent { Extent }
import ./extremes { InBatch }
import ./job { Job, Machine }
import ./lean { is_tilt_along_c }
import ./packed { Count, batch_size }
import ./piece { Piece }
import ./transcript { Entry, Line, end_of, hold_in_order, moves_in, tool_after }
import ./words { Mistake }

// `size` counts the moves. Only proofs have the file's `text`, what each line `said`, and the tool
// that it starts with.
pub type Toolpath {
  pub readonly batches: List<Batch>,
  pub readonly size: Int,
  pub readonly text: ProofOnly<List<u8>>,
  pub readonly said: ProofOnly<List<Line>>,
  pub readonly first_tool: ProofOnly<F64?>,
}
  claim @said.size == words.lines_in(@text)

  // It has each line's moves once and in order, with its number and the tool that was named last.
  claim hold_all(@batches, moves_in(@said, @first_tool))
  claim @batches.size > 0 and are_linked(@batches, @batches.size)
  claim @size == @batches[@batches.size - 1].start + @batches[@batches.size - 1].size

// Says that the first `count` batches number their moves from 0 with no gap or overlap, and that
// each one's course faces its heading. One that could face any way starts where C was left.
spec fn are_linked(batches: [Batch], count: Int) -> Bool {
  0 <= count <= batches.size and every n in 0..count {
    batches[n].start == (if n == 0 { 0 } else { batches[n - 1].start + batches[n - 1].size })
      and faces_alike(batches[n].course, batches[n].first_heading)
      and (n == 0
        or batches[n].free_moves == 0
        or batches[n].course == batches[n - 1].course + batches[n - 1].turn(batch_size - 1))
  }
}

// How many moves the first `n` batches have.
pub spec fn Toolpath.moves_before(self, n: Int) -> Int {
  if n <= 0 { 0 } else if n < @batches.size { @batches[n].start } else { @size }
}

// The index of the batch that has a move.
pub spec fn Toolpath.batch_of(self, move: Int) -> Int {
  opaque

  claim 0 <= result < @batches.size
  claim if 0 <= move < @size { 0 <= move - @batches[result].start < @batches[result].size }

  last_to_start(@batches, @batches.size - 1, move)
}

spec fn last_to_start(batches: [Batch], n: Int, move: Int) -> Int {
  require 0 <= n < batches.size
  decreases n
  claim 0 <= result <= n and (result == 0 or batches[result].start <= move)
  claim every later in result + 1..n + 1 { move < batches[later].start }

  if n == 0 or batches[n].start <= move { n } else { last_to_start(batches, n - 1, move) }
}

// Where a move is in its batch.
pub spec fn Toolpath.lane_of(self, move: Int) -> InBatch {
  (move - @batches[@batch_of(move)].start).clamp(0, batch_size - 1)
}

pub spec fn Toolpath.line(self, move: Int) -> Int {
  @batches[@batch_of(move)].line_of(@lane_of(move))
}

// A move's tilt, and its heading as it was measured, for positive tilt.
pub spec fn Toolpath.tilt(self, move: Int) -> Count {
  @batches[@batch_of(move)].tilt(@lane_of(move))
}

pub spec fn Toolpath.heading(self, move: Int) -> Count {
  @batches[@batch_of(move)].headings[@lane_of(move)]
}

// A move's C, for positive tilt on an endless table.
pub spec fn Toolpath.course(self, move: Int) -> Int {
  opaque

  claim is_tilt_along_c(@tilt(move)) or faces_alike(result, @heading(move))

  batch = @batches[@batch_of(move)]
  batch.course + batch.turn(@lane_of(move))
}

// Each of a batch's moves is in that batch alone.
pub proof fn has_moves(path: Toolpath, n: Int) {
  require 0 <= n < path.batches.size

  spec batch = path.batches[n]
  claim path.moves_before(n) == batch.start and path.moves_before(n + 1) == batch.start + batch.size
  claim 0 <= batch.start and batch.start + batch.size <= path.size
  claim batch.start == if n == 0 { 0 } else { path.batches[n - 1].start + path.batches[n - 1].size }
  claim every move in batch.start..batch.start + batch.size {
    path.batch_of(move) == n
      and path.tilt(move) == batch.tilt(move - batch.start)
      and path.course(move) == batch.course + batch.turn(move - batch.start)
  }

  in_order(path.batches, 0, n)
}

// C doesn't turn for a move that could face any way.
pub proof fn stays_put(path: Toolpath, move: Int) {
  require 1 <= move < path.size, is_tilt_along_c(path.tilt(move))
  claim path.course(move) == path.course(move - 1)

  has_moves(path, path.batch_of(move))
}

// Returns how many moves at the start could face any way. They have the next move's course.
pub fn Toolpath.free_moves(self) -> Int {
  claim result == @size
    or (0 <= result < @size
      and not is_tilt_along_c(@tilt(result))
      and @course(result) == @course(0))
  claim every move in 0..result { is_tilt_along_c(@tilt(move)) and @course(move) == @course(0) }

  for n, batch in @batches {
    invariant every move in 0..@moves_before(n) {
      is_tilt_along_c(@tilt(move)) and @course(move) == @course(0)
    }

    proof has_moves(self, n)
    proof has_moves(self, max(n - 1, 0))
    if batch.free_moves == batch_size { continue }

    var turns = [i32(0); batch_size]
    batch.unpack(:turn, edit turns)
    if batch.course + turns[batch.free_moves] != @batches[0].course {
      panic("a path starts at the C of its first tilted move")
    }

    proof has_moves(self, 0)
    return batch.start + batch.free_moves
  }

  @size
}

pub proof fn starts_rise(path: Toolpath, earlier: Int, later: Int) {
  require 0 <= earlier <= later
  claim 0 <= path.moves_before(earlier) <= path.moves_before(later) <= path.size

  last = path.batches.size - 1
  has_moves(path, min(earlier, last))
}

proof fn in_order(batches: [Batch], earlier: Int, later: Int) {
  require are_linked(batches, batches.size), 0 <= earlier <= later < batches.size
  decreases later
  claim earlier == later or batches[earlier].start + batches[earlier].size <= batches[later].start

  if earlier < later { in_order(batches, earlier, later - 1) }
}

// Joins the file's pieces in order, and tells each batch what came before it. The first `linked`
// batches know where C is.
pub type Joiner {
  batches: List<Batch> = [],
  linked: Int = 0,
  lines: Int = 0,
  tool_length: F64?,
  pub readonly bytes: Extent = Extent.empty_at(0),
  said: ProofOnly<List<Line>> = proof_only([]),
  first_tool: ProofOnly<F64?>,
}
  claim are_linked(@batches, @linked)
  claim @bytes.from == 0 and @lines == words.lines_in(@bytes.text)
  claim @lines == @said.size and identical(@tool_length, tool_after(@said, @first_tool))
  claim hold_all(@batches, moves_in(@said, @first_tool))

spec fn hold_all(batches: [Batch], entries: [Entry]) -> Bool {
  hold_in_order(batches, entries, 0) and end_of(batches) == entries.size
}

pub fn Joiner.new(job: Job) -> Joiner {
  tool_length = job.only_tool()
  Joiner { tool_length, first_tool: proof_only(tool_length) }
}

pub fn Joiner.add(edit self, take next: Piece) {
  require @bytes.leads_to(next.bytes)
  claim if succeeds { @bytes.text == old @bytes.text + (old next).bytes.text }
  claim if succeeds {
    (old next).mistake is none and identical(@said, old @said + (old next).said)
  }

  if next.untooled > 0 and @tool_length is none {
    line = @lines + next.batches[0].first_line
    fail Mistake { line, message: "expected 'tool NAME' first" }
  }

  if next.mistake is some(mistake) {
    fail Mistake { line: mistake.line.map(line => @lines + line), message: mistake.message }
  }

  // A path that begins upright starts at the C of its first tilted move.
  first_heading = if @linked > 0 {
    @batches[0].first_heading
  } else {
    next.batches.first_where(batch => batch.free_moves < batch_size)?.first_heading
  }

  @append(next)
  if first_heading is some(heading) { @link(heading) }
}

fn Joiner.append(edit self, take next: Piece) {
  proved require next.untooled <= 0 or @tool_length is not none
  proved require next.mistake is none
  claim identical(@said, old @said + (old next).said)
  claim @bytes.text == old @bytes.text + (old next).bytes.text

  spec piece = next
  spec entries = moves_in(@said + piece.said, @first_tool)
  proof transcript.lines_join(@said, piece.said, @first_tool)
  (untooled, lines, last_tool_length) = (next.untooled, next.lines, next.last_tool_length)
  moves = @batches.last()?.end() else 0
  @bytes.add(next.bytes)
  var batches = next.into_batches()
  for n, edit batch in batches {
    invariant every done in 0..n {
      batches[done].start == moves + piece.batches[done].start
        and batches[done].size == piece.batches[done].size
        and transcript.holds(batches[done], entries, true)
    }

    invariant every later in n..batches.size { identical(batches[later], piece.batches[later]) }

    batch.add_earlier(@lines, moves)
    if n < untooled and @tool_length is some(length) { batch.set_tool(length) }
    prove transcript.holds(piece.batches[n], moves_in(piece.said, none), n >= untooled)
  }

  @batches.append(batches)
  (@lines, @tool_length) = (@lines + lines, last_tool_length else @tool_length)
  @said = proof_only(@said + piece.said)
}

fn Joiner.link(edit self, first_heading: i32) {
  claim @linked == @batches.size and identical(@said, old @said) and @bytes == old @bytes

  for at in @linked..@batches.size {
    invariant are_linked(@batches, at) and @batches.size == (old @batches).size
    invariant hold_all(@batches, moves_in(@said, @first_tool))

    if at == 0 {
      @batches[0].follow_on(first_heading, first_heading)
    } else {
      (course, heading) = (@batches[at - 1].last_course(), @batches[at - 1].last_heading)
      @batches[at].follow_on(course, heading)
    }
  }

  @linked = @batches.size
}

pub fn Joiner.finish(take self, machine: Machine) -> Toolpath {
  claim if succeeds {
    identical(result.said, old @said) and result.text == old @bytes.text
  }

  @link(lean.resting_heading(machine.travel.turn))
  last = @batches.last() else fail Mistake { line: none, message: "there are no moves" }
  Toolpath {
    size: last.end(),
    batches: take @batches,
    text: @bytes.text,
    said: @said,
    first_tool: @first_tool,
  }
}
