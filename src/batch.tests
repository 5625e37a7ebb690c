fn batch_of(rows: [[F64; 6]], tilt_axis: TiltAxis = :b) -> Batch {
  var moves = Moves { size: rows.size }, scratch = Scratch {}
  for at, row in rows { moves.rows[at][..6].copy_from(row) }
  Batch.of(edit moves, tilt_axis, edit scratch)
}

fn Batch.degrees(self, field: Field) -> List<F64> {
  var column = [i32(0); batch_size]
  @unpack(field, edit column)
  column[..@size].map(count => F64(count) / 1e4)
}

test "tips come back exactly, and are only kept as floats if they have more than four places" {
  (z, is_kept) = each((-9999.9999, false), (0.1, false), (0.00001, true), (1e-300, true))
  batch = batch_of([[1.0, 2.0, 3.0, 0.0, 0.0, 1.0], [10_000.0, -0.0003, z, 0.0, 0.0, 1.0]], :a)
  var tips = [[0.0; batch_size]; 3]
  batch.unpack_tips(edit tips)
  expect tips.map(column => copy column[..3])
    == [[-2.0, 0.0003, 0.0003], [1.0, 1e4, 1e4], [3.0, z, z]]
  expect (batch.exact_tips is not none) == is_kept
}

const upright = [0.0, 0.0, 0.0, 0.0, 0.0, 1.0]

test "C takes the short way, from wherever the batch before left it" {
  var batch = batch_of([[0.0, 0.0, 0.0, -1.0, 1.0, 0.0], [0.0, 0.0, 0.0, -1.0, -1.0, 0.0], upright])
  batch.follow_on(2_700_000, -900_000)
  expect batch.course == 1_350_000 and batch.last_heading == -1_350_000
  expect batch.degrees(:turn) == [0.0, 90.0, 90.0] and batch.degrees(:tilt) == [90.0, 90.0, 0.0]
}

test "C stays where the batch before left it until the cutter tilts" {
  var batch = batch_of([upright, upright, [0.0, 0.0, 0.0, -1.0, 1.0, 0.0]])
  batch.follow_on(2_700_000, -900_000)
  expect batch.course == 2_700_000 and batch.degrees(:turn) == [0.0, 0.0, -135.0]

  batch = batch_of([upright, upright])
  batch.follow_on(2_700_000, -900_000)
  expect batch.course == 2_700_000 and batch.last_heading == -900_000
}
