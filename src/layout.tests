import random

// Returns the moves that are read from the start of the text.
fn moves_in(text: [u8]) -> List<List<F64>> {
  var rows = [[0.0; 8]; 40]
  (count, next) = read_rows(concat([text, " ".repeat(window_size)]), 0, edit rows)
  expect text[..next].count(byte => byte == '\n') == count
  expect next == 0 or text[next - 1] == '\n'
  rows[..count].map(row => copy row[..6])
}

fn numbers_in(line: [u8]) -> List<F64> {
  line.words().map(word => word.to_float() else panic("a word that isn't a number was read"))
}

fn is_read(line: Str) -> Bool {
  moves = moves_in("{line}\n")
  expect moves.all(move => move == numbers_in(line))
  not moves.is_empty()
}

test is_read {
  "-9999.9999 0.0000 12.3456 -0.1234567 0.0000000 1.0000000" => true
  "\t1.  .5 -.25 99999999 .12345678 -0\r" => true
  "10000 0 0 0 0 1"                       => false
  "0 0 0 0 0 0.12345678"                  => false
  "1 2 3 0 -0.0 0"                        => false
  "1 2 3 4 5"                             => false
  "1 2 3 4 5 6 7"                         => false
  "1 2 3 4 5 -"                           => false
  "1 2 3 4 5 ."                           => false
  "1 2 3 4 5 6-"                          => false
  "1 2 3 4 5 1.2.3"                       => false
  "1 2 3 4 5 6 # note"                    => false
}

test "a line may fill the window" {
  expect is_read("1 2 3 4 5 6".pad_start(63))
  expect not is_read("1 2 3 4 5 6".pad_start(64))
}

test "no change of one byte slips past the layout of the line before" {
  good = "-12.5 3 0.25 0 -0.0 10\n"
  at = each(0..good.size)
  for byte in 0..256 {
    var changed = copy good.bytes
    changed[at] = u8(byte)
    moves = moves_in(concat([good, changed]))
    expect moves[0] == numbers_in(good)
    if moves.size > 1 {
      expect moves[1] == numbers_in(changed) and moves[1][3..].any(number => number != 0.0)
    }
  }
}

test "numbers of every shape are read as the library reads them" (seed: u32) {
  var rng = random.new(seed), lines = List<Text>()
  for _ in 0..40 {
    numbers = List.filled_by(6, n => {
      count = 1 + rng.below(if n == 0 { 4 } else { max_digits })
      digits = (1 + rng.below(Int(10).pow(count) - 1)).zero_pad(count)
      whole = rng.below(1 + if n < 3 { min(count, max_whole_digits) } else { count })
      point = if whole == count and rng.below(2) == 0 { "" } else { "." }
      "{["", "-"][rng.below(2)]}{digits[..whole]}{point}{digits[whole..]}"
    })

    lines.push("{numbers.join(" ")}\n")
  }

  expect moves_in(lines.join("")) == lines.map(line => numbers_in(line))
}
