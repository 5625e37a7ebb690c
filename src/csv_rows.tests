import random

fn expect_plain_text(rows: [Cells]) {
  var page = Page.new()
  page.add_rows(rows.last_items(3))
  page.clear()
  page.add_rows(rows[..rows.size / 2])
  page.add_rows(rows[rows.size / 2..])
  lines = rows.map(cells => {
    positions = cells[2..7].map(counts => axes.counts_text(counts))
    "{cells[0]},{cells[1]},{positions.join(",")}\n"
  })

  expect page.text().utf8() == lines.join("")
}

test "a cell may pass any power of ten, or 0, either way" {
  cell = each(0..cell_count)
  for power in 0..=(if 2 <= cell <= 5 { 9 } else { 18 }) {
    for middle in [Int(10).pow(power), 2 * Int(10).pow(power)] {
      for sign in if cell < first_position { [1, 1] } else { [1, -1] } {
        rows = List.filled_by(14, n => {
          var cells = [1, 2, -3, 40_000, 500_000, -6, 7_000_000_000, 0]
          cells[cell] = sign * (middle + 3 - (n - 7).abs())
          if cell < first_position { cells[cell] = cells[cell].abs() }
          cells
        })

        expect_plain_text(rows)
      }
    }
  }
}

test "rows that wander are written as the library would write them" (seed: u32) {
  var rng = random.new(seed), cells = [0; 8]
  for n in 0..cell_count {
    cells[n] = rng.below(Int(10).pow(rng.below(if 2 <= n <= 5 { 10 } else { 19 })))
  }

  stride = Int(10).pow(rng.below(8))
  expect_plain_text(List.filled_by(60, _ => {
    for n in 0..cell_count {
      cells[n] += rng.below(stride + 1) - if n < first_position { 0 } else { stride / 2 + 1 }
    }

    cells
  }))
}

test "every group of four digits comes out right" {
  expect_plain_text(List.filled_by(10_000, n => {
    [low_limit + n * 10_001, low_limit + n * 10_000 + 9999, 0, 0, 0, 0, -low_limit - n * 10_000, 0]
  }))
}
