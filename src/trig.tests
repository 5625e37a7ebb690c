import ./axes { full_turn }

test "the sine and the cosine of every angle that the table can have are the library's" {
  set_time_limit(120s)
  for counts in -half_turn..=half_turn {
    radians = F64(counts) * pi / 1_800_000.0
    (sine, cosine) = sine_and_cosine(i32(counts))
    expect (sine - radians.sin()).abs() < 1e-14 and (cosine - radians.cos()).abs() < 1e-14
  }
}

test "all the way round, an angle is the library's" {
  for counts in -half_turn..=half_turn by 250 {
    radians = F64(counts) * pi / 1_800_000.0
    expect (angle_of(3.0 * radians.cos(), 3.0 * radians.sin()) - F64(counts)).abs() < 1e-4
  }
}

test "right angles are exact" {
  expect sine_and_cosine(0) == (0.0, 1.0)
  expect sine_and_cosine(900_000) == (1.0, 0.0)
  expect sine_and_cosine(-900_000) == (-1.0, 0.0)
  expect sine_and_cosine(1_800_000) == (0.0, -1.0)
  expect sine_and_cosine(-1_800_000) == (0.0, -1.0)
}

test "the origin, tiny numbers and a negative zero have angles" {
  expect angle_of(0.0, 0.0) == 0.0
  expect angle_of(1e-320, 0.0) == 0.0
  expect angle_of(0.0, -1e-320) == -900_000.0
  expect angle_of(-1.0, -0.0) == 1_800_000.0
  expect angle_of(-2.0, 2.0) == 1_350_000.0
}

test nearest_count {
  0.49          => 0
  -0.49         => 0
  -0.51         => -1
  899_999_999.6 => 900_000_000
}

test "a column's sines are exactly those of its angles, on either side of each eighth of a turn" {
  (eighths, base) = (each(-9..=9), i32(each(0, -1_800_000, 77)))
  for (offset, step) in [(0, 1), (0, -1), (1, 1700), (-1, -1700), (-9, 1), (5, 14_400)] {
    angles = List.filled_by(batch_size, at => i32(eighths * 450_000 + offset + at * step - base))
    var sines = [0.0; batch_size], cosines = [0.0; batch_size]
    sines_and_cosines(angles, base, edit sines, edit cosines)
    for at, angle in angles {
      reduced = (Int(angle) + base + half_turn).floor_mod(full_turn) - half_turn
      expect (sines[at], cosines[at]) == sine_and_cosine(i32(reduced))
    }
  }
}
