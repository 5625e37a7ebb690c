// Says which moves some lines have, and what it is for batches to hold just those. Only proofs use
// it.
import ./batch { Batch, Row }
import ./runs { is_same }

// What a line was understood to say. A comment is blank. Only in APT can a line have several moves.
pub spec type Line = moves(List<Row>) | tool(F64) | blank

// `line` counts from 1, and `tool_length` is none if no tool has been named yet.
pub spec data Entry { row: Row, line: Int, tool_length: F64? }

// The tool that was named last, or else `first`.
pub spec fn tool_after(lines: [Line], first: F64?) -> F64? {
  last = lines.last() else return first
  if last is :tool(length) { length } else { tool_after(lines[..lines.size - 1], first) }
}

// An entry for each move of each line, in order.
pub spec fn moves_in(lines: [Line], first_tool: F64?) -> [Entry] {
  last = lines.last() else return []
  before = lines[..lines.size - 1]
  :moves(rows) = last else return moves_in(before, first_tool)
  moves_in(before, first_tool)
    + rows.map(row => Entry { row, line: lines.size, tool_length: tool_after(before, first_tool) })
}

// Says that each of a batch's moves has its entry's numbers and line, and its tool if `is_tooled`.
// If not, the entries have no tool either.
pub spec fn holds(batch: Batch, entries: [Entry], is_tooled: Bool) -> Bool {
  0 <= batch.start and batch.start + batch.size <= entries.size and every at in 0..batch.size {
    entry = entries[batch.start + at]
    identical(batch.rows[at], entry.row)
      and batch.line_of(at) == entry.line
      and has_tool(entry, batch.tool_lengths.value(at), is_tooled)
  }
}

pub spec fn has_tool(entry: Entry, length: F64, is_tooled: Bool) -> Bool {
  if entry.tool_length is some(named) {
    is_tooled and is_same(length, named)
  } else {
    not is_tooled
  }
}

// The number of the move that would come after some batches.
pub spec fn end_of(batches: [Batch]) -> Int {
  if batches.size == 0 {
    0
  } else {
    batches[batches.size - 1].start + batches[batches.size - 1].size
  }
}

// Says that some batches hold the entries from the first on, with no gap or overlap. The first
// `untooled` of them have no tool.
pub spec fn hold_in_order(batches: [Batch], entries: [Entry], untooled: Int) -> Bool {
  every n, batch in batches {
    batch.start == (if n == 0 { 0 } else { batches[n - 1].start + batches[n - 1].size })
      and holds(batch, entries, n >= untooled)
  }
}

// Moves that are added at the end come after the others, and have the same tool.
pub proof fn more_moves(lines: [Line], rows: [Row]) {
  decreases rows.size

  spec longer = lines + rows.map(row => Line.moves([row]))
  spec before = moves_in(lines, none)
  spec after = moves_in(longer, none)
  claim identical(tool_after(longer, none), tool_after(lines, none))
  claim after.size == before.size + rows.size and identical(after[..before.size], before)
  claim every n, row in rows {
    identical(after[before.size + n], Entry {
      row,
      line: lines.size + n + 1,
      tool_length: tool_after(lines, none),
    })
  }

  if rows.size > 0 { more_moves(lines, rows[..rows.size - 1]) }
}

// Lines that were read on their own have the same moves after some others, further down the file
// and with the tool that those left.
pub proof fn lines_join(first: [Line], second: [Line], tool: F64?) {
  decreases second.size

  spec before = moves_in(first, tool)
  spec alone = moves_in(second, none)
  spec all = moves_in(first + second, tool)
  claim identical(
    tool_after(first + second, tool),
    tool_after(second, none) else tool_after(first, tool),
  )
  claim all.size == before.size + alone.size and identical(all[..before.size], before)
  claim every n, entry in alone {
    identical(all[before.size + n], Entry {
      row: entry.row,
      line: first.size + entry.line,
      tool_length: entry.tool_length else tool_after(first, tool),
    })
  }

  if second.size > 0 { lines_join(first, second[..second.size - 1], tool) }
}
