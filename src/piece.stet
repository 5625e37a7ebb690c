// Gathers the moves of a piece of the path file into batches, knowing nothing of what came before
// it. The plain reader and APT's both tell a Batcher what each line says.
import ./batch { Batch, Moves, Row, Scratch }
import ./extent { Extent }
import ./job { Job }
import ./packed { batch_size }
import ./transcript { Entry, Line, end_of, has_tool, hold_in_order, moves_in, tool_after }
import ./words { Mistake }

// Lines and moves are counted from the start of the piece, and it stops at its first mistake. The
// first `untooled` batches come before any tool line, so they don't have their tool yet. Only
// proofs have `said`, which is what each line says.
pub type Piece {
  pub readonly batches: List<Batch> = [],
  pub readonly untooled: Int = 0,
  pub readonly lines: Int = 0,
  pub readonly last_tool_length: F64? = none,
  pub readonly mistake: Mistake? = none,
  pub readonly bytes: Extent = Extent.empty_at(0),
  pub readonly said: ProofOnly<List<Line>> = proof_only([]),
}
  claim @mistake is not none or @lines == words.lines_in(@bytes.text)
  claim @lines == @said.size and identical(@last_tool_length, tool_after(@said, none))
  claim hold_in_order(@batches, moves_in(@said, none), @untooled)
  claim end_of(@batches) == moves_in(@said, none).size

// A piece in which no line starts.
pub fn Piece.empty() -> Piece {
  claim result.bytes.text == [] and result.mistake is none

  Piece {}
}

pub fn Piece.into_batches(take self) -> List<Batch> {
  claim identical(result, (old self).batches)

  take @batches
}

// Gathers moves into batches. The boxes start on a cache line, which vector loads and stores are
// faster for.
pub type Batcher {
  moves: Box<Moves> = Box.of(Moves {}),
  scratch: Box<Scratch> = Box.of(Scratch {}),
  batches: List<Batch> = [],
  untooled: Int = 0,
  pub readonly lines: Int = 0,
  last_tool_length: F64? = none,
  pub readonly said: ProofOnly<List<Line>> = proof_only([]),
}
  claim @lines == @said.size and identical(@last_tool_length, tool_after(@said, none))
  claim hold_in_order(@batches, moves_in(@said, none), @untooled)
  claim @untooled <= @batches.size and (@last_tool_length is not none or @untooled == @batches.size)
  claim @moves.value.start == end_of(@batches)
  claim are_waiting(@moves.value, moves_in(@said, none), @last_tool_length is not none)

// Says that the moves that aren't in a batch yet are the last of the entries.
spec fn are_waiting(moves: Moves, entries: [Entry], is_tooled: Bool) -> Bool {
  0 <= moves.start
    and 0 <= moves.size <= batch_size
    and moves.start + moves.size == entries.size
    and every at in 0..moves.size {
      entry = entries[moves.start + at]
      identical(moves.rows[at], entry.row)
        and moves.first_line + at + moves.skipped_lines.value(at) == entry.line
        and has_tool(entry, moves.tool_lengths.value(at), is_tooled)
    }
}

pub fn Batcher.new() -> Batcher {
  claim result.lines == 0

  Batcher {}
}

// `bytes` are those that its lines came from.
pub fn Batcher.into_piece(
  take self,
  job: Job,
  take bytes: Extent,
  take mistake: Mistake?,
) -> Piece {
  proved require mistake is not none or @lines == words.lines_in(bytes.text)
  claim result.bytes == old bytes and identical(result.said, old @said)

  @end_batch(job)
  Piece {
    batches: take @batches,
    untooled: @untooled,
    lines: @lines,
    last_tool_length: @last_tool_length,
    mistake,
    bytes,
    said: proof_only(@said),
  }
}

// The rows that the batch has left. A reader may write moves straight into them, and then call
// `keep_rows`.
pub inline fn Batcher.spare_rows(self) -> edit [Row] { @moves.value.rows[@moves.value.size..] }

// Takes a line that has one move.
pub fn Batcher.add_move(edit self, job: Job, row: Row) {
  claim @lines == old @lines + 1 and @said.last() is some(:moves(_))

  @moves.value.rows[@moves.value.size] = row
  @keep_rows(job, 1)
}

pub fn Batcher.change_tool(edit self, job: Job, length: F64) {
  claim @lines == old @lines + 1 and @said.last() is some(:tool(_))

  if @last_tool_length is none { @end_batch(job) }
  (@last_tool_length, @lines) = (length, @lines + 1)
  @said = proof_only(@said + [Line.tool(length)])
}

pub fn Batcher.skip_line(edit self) {
  claim @lines == old @lines + 1

  @lines += 1
  @said = proof_only(@said + [Line.blank])
}

// Makes moves of the first `count` spare rows, which came from the next `count` lines.
pub fn Batcher.keep_rows(edit self, job: Job, count: Int) {
  require 1 <= count <= batch_size - @moves.value.size
  claim @lines == old @lines + count and @said.last() is some(:moves(_))

  spec at = @moves.value.size
  count_in(edit @moves.value, count, @lines + 1, @last_tool_length)
  @lines += count
  spec rows = @moves.value.rows[at..at + count]
  proof transcript.more_moves(@said, rows)
  @said = proof_only(@said + rows.map(row => Line.moves([row])))

  if @moves.value.size == batch_size { @end_batch(job) }
}

// Takes a line that has all of these moves.
pub fn Batcher.add_moves(edit self, job: Job, rows: [Row]) {
  claim identical(@said, old @said + [Line.moves(rows)])

  @lines += 1
  @said = proof_only(@said + [Line.moves([])])
  for at, row in rows {
    invariant identical(@said, old @said + [Line.moves(rows[..at])])

    @moves.value.rows[@moves.value.size] = row
    count_in(edit @moves.value, 1, @lines, @last_tool_length)
    @said = proof_only(@said[..@said.size - 1] + [Line.moves(rows[..=at])])
    if @moves.value.size == batch_size { @end_batch(job) }
  }
}

// Gives the next `count` rows their tool, and a line each from `line` on.
inline fn count_in(edit moves: Moves, count: Int, line: Int, tool_length: F64?) {
  at = moves.size
  if at == 0 { moves.first_line = line }
  moves.skipped_lines.set_from(at, line - moves.first_line - at)
  if tool_length is some(length) { moves.tool_lengths.set_from(at, length) }

  moves.size += count
}

fn Batcher.end_batch(edit self, job: Job) {
  claim @moves.value.size == 0 and @lines == old @lines
  claim identical(@last_tool_length, old @last_tool_length) and identical(@said, old @said)

  if @moves.value.size == 0 { return }
  @batches.push(Batch.of(edit @moves.value, job.machine.tilt_axis, edit @scratch.value))
  if @last_tool_length is none { @untooled += 1 }
}
