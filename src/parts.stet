// Splits the path into parts, so that each core can take one at a time.
import ./toolpath { Toolpath }

const batches_per_part = 256

// The batches in `first_batch..end_batch`, which have the moves in `from..to`.
pub data Part { first_batch: Int, end_batch: Int, from: Int, to: Int }

pub spec fn Part.is_in(self, path: Toolpath) -> Bool {
  0 <= @first_batch < @end_batch <= path.batches.size
    and @from == path.moves_before(@first_batch)
    and @to == path.moves_before(@end_batch)
    and 0 <= @from <= @to
}

// How many moves the first `n` parts have.
pub spec fn moves_before(parts: [Part], n: Int) -> Int {
  if 0 < n <= parts.size { parts[n - 1].to } else { 0 }
}

pub fn split(path: Toolpath) -> List<Part> {
  // They go from the path's first move to its last, with no gap or overlap.
  claim every n, part in result { part.is_in(path) and part.from == moves_before(result, n) }
  claim moves_before(result, result.size) == path.size

  count = path.batches.size
  List.filled_by(count.ceil_div(batches_per_part), n => {
    part_of(path, n * batches_per_part, min((n + 1) * batches_per_part, count))
  })
}

fn part_of(path: Toolpath, first_batch: Int, end_batch: Int) -> Part {
  require 0 <= first_batch < end_batch <= path.batches.size
  claim result.is_in(path) and result.first_batch == first_batch and result.end_batch == end_batch

  proof toolpath.has_moves(path, end_batch - 1)
  (from, to) = (path.batches[first_batch].start, path.batches[end_batch - 1].end())
  Part { first_batch, end_batch, from, to }
}
