import ./samples

test "the moves of one line share its number, whichever batches they fall in" (counts: List<u8>) {
  sheet = samples.job_with(samples.machine(:b), Map())
  var batcher = Batcher.new(), wanted = List<Int>()
  for n, count in counts {
    batcher.add_moves(sheet, List.filled(Int(count), [1.0, 2.0, 3.0, 0.0, 0.0, 1.0, 0.0, 0.0]))
    wanted.grow_by(Int(count), n + 1)
  }

  piece = batcher.into_piece(sheet, Extent.of("\n".repeat(counts.size), 0), none)
  expect piece.batches.flat_map(batch => List.filled_by(batch.size, at => batch.line(at))) == wanted
}
