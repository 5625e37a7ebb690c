import random

fn expect_round_trip(columns: [Column<Count>; 3]) {
  stored = Packed.of(columns)
  for which, column in columns {
    var back = [i32(7); batch_size]
    stored.unpack(which, edit back)
    for at in 0..batch_size { expect back[at] == column[at] }
    expect_true_outline(stored.outlines[which], column)
  }
}

fn expect_true_outline(outline: Outline, column: Column<Count>) {
  for at, count in column {
    on_line = Int(outline.first) * (255 - at) + Int(outline.last) * at
    expect (Int(count) * 255 - on_line).abs() <= Int(outline.stray) * 255
    expect outline.floor() <= count <= outline.ceiling()
    if at >= 1 {
      expect (Int(count) - column[at - 1]).abs() <= outline.max_step()
    }

    if at >= 2 { expect Int(bend(column, at)).abs() <= outline.max_bend() }
  }
}

fn column_of(count_at: fn(Int) -> Int) -> Column<Count> {
  var column: Column<Count> = [0; batch_size]
  for at in 0..batch_size { column[at] = i32(count_at(at)) }
  column
}

test "columns of every width come back, and keep within their outlines" (seed: u32) {
  var rng = random.new(seed)
  for bits in 0..=28 {
    noise = column_of(_ => rng.below(1 << bits))
    curve = column_of(at => at * at * 99 - 200_000_000 + rng.below(1 + (1 << bits) / 3))
    expect_round_trip([noise, curve, noise])
  }
}

test "the furthest counts and one that stands out come back, and keep within their outlines" {
  odd = each(0, 1, 2, 15, 16, 17, 255)
  expect_round_trip([
    column_of(at => if at % 2 == 0 { 500_000_000 } else { -500_000_000 }),
    column_of(at => if at == odd { -500_000_000 } else { 500_000_000 }),
    column_of(at => Int(at == odd)),
  ])
}

test "a straight line takes no rows, and a circle takes three bits a move" {
  expect Packed.of([column_of(at => 1000 - 37 * at)]).rows.is_empty()
  circle = column_of(at => (600_000.0 * (F64(at) / 1000.0).cos()).round().to_int_clamped())
  expect Packed.of([circle]).rows.size <= 3
}
