// Reads the usual kind of move, a whole line at a time in vector lanes.
//
// A line nearly always has its signs, points and blanks just where the line before had them. So one
// comparison checks a line against that layout, and one shuffle lines up all of its digits.
import masks
import ./batch { Row }
import ./decimals
import ./words { are_lines }

const window_size = 64
const max_digits = 8

// With no more than this before its point, a coordinate is within `words.max_length`.
const max_whole_digits = 4

const powers = [1.0, 1e1, 1e2, 1e3, 1e4, 1e5, 1e6, 1e7, 1e8]
const reciprocals = [1.0, 1e-1, 1e-2, 1e-3, 1e-4, 1e-5, 1e-6, 1e-7, 1e-8]

type Window = [u8; window_size]

// In a line of this layout, each byte less its `lowest` is at most its `spread`. That leaves each
// digit's value, and 0 for the line's other bytes. `sources` says where to find eight digits for
// each number, and `direction_digits` has a bit for each digit of I, J and K.
type Layout {
  size: Size = 0,
  lowest: Window = [0; window_size],
  spread: Window = [0; window_size],
  sources: Window = [0; window_size],
  direction_digits: u64 = 0,
  divisors: [F64; 8] = [1.0; 8],
  reciprocals: [F64; 8] = [1.0; 8],
}

// Says that a line of this layout ends at its first line break.
spec fn Layout.is_one_line(self) -> Bool {
  1 <= @size <= window_size
    and (@lowest[@size - 1], @spread[@size - 1]) == ('\n', 0)
    and every k in 0..@size - 1 { u8('\n') -% @lowest[k] > @spread[k] }
}

// Reads moves from `text[start..]` until `rows` is full, or a line is anything but six good numbers
// of up to eight digits. Returns how many it read, and where the next line starts. It also leaves
// any line that starts in the last 63 bytes.
pub simd fn read_rows(text: [u8], start: Size, edit rows: [Row]) -> (Size, Size) {
  require start <= text.size

  // It takes whole lines, and one for each row.
  claim result.0 <= rows.size and are_lines(text, start, result.1, result.0)

  var layout = Layout {}, count: Size = 0, at = start
  while count < rows.size and at + window_size <= text.size and layout.learn(window(text, at)) {
    (more, next) = layout.read(text, at, edit rows[count..])
    if more == 0 { break }
    (count, at) = (count + more, next)
  }

  (count, at)
}

inline fn window(text: [u8], at: Size) -> Window {
  require at + window_size <= text.size
  claim every k in 0..window_size { result[k] == text[at + k] }

  var bytes = [u8(0); window_size]
  for k in 0..window_size { bytes[k] = text[at + k] }
  bytes
}

// Reads lines for as long as they have this layout.
inline fn Layout.read(self, text: [u8], start: Size, edit rows: [Row]) -> (Size, Size) {
  proved require @is_one_line(), start <= text.size
  claim result.0 <= rows.size and are_lines(text, start, result.1, result.0)

  var at = start
  for count in 0..rows.size {
    // It has taken a whole line for each row.
    invariant are_lines(text, start, at, count)

    if at + window_size > text.size { return (count, at) }

    // A byte that's below its lowest wraps round, and so is above its spread.
    var values = window(text, at)
    for k in 0..window_size { values[k] -%= @lowest[k] }
    if masks.bitmask_x64(k => values[k] > @spread[k]) != 0 { return (count, at) }

    proof words.one_line(text, at, at + @size)
    if masks.bitmask_x64(k => values[k] != 0) & @direction_digits == 0 { return (count, at) }

    var digits = [u8(0); 64], twos = [i16(0); 32], fours = [u32(0); 16], row = [0.0; 8]
    for k in 0..64 { digits[k] = values[Int(@sources[k] & 63)] }
    for k in 0..32 {
      // The product's high byte is ten times the first digit, plus the second.
      twos[k] = i16(((u16(digits[2 * k]) | (u16(digits[2 * k + 1]) << 8)) *% 0x0a01) >> 8)
    }

    for k in 0..16 {
      fours[k] = u32(i32(twos[2 * k]) * 100 + i32(twos[2 * k + 1]))
    }

    for k in 0..8 {
      eight = u64(fours[2 * k]) * 10_000 + u64(fours[2 * k + 1])
      row[k] = decimals.shifted(exact_float(eight), @divisors[k], @reciprocals[k])
    }

    rows[count] = row
    at += @size
  }

  (rows.size, at)
}

// AVX2 can't convert a 64-bit lane, so this puts the number in the low bits of 2^52.
inline fn exact_float(number: u64) -> F64 {
  F64.from_bits(number | 0x4330_0000_0000_0000) - 4_503_599_627_370_496.0
}

// Takes on the layout of the line at the start of `bytes`. Returns false if it isn't a usual move.
inline fn Layout.learn(edit self, bytes: Window) -> Bool {
  claim if result { @is_one_line() }

  breaks = masks.bitmask_x64(k => bytes[k] == '\n')
  if breaks == 0 { return false }

  end = masks.first_set_bit(breaks)
  prove bytes[end] == '\n' and every k in 0..end { bytes[k] != '\n' }
  line = below(end)
  digits = masks.bitmask_x64(k => bytes[k] -% '0' <= 9) & line
  points = masks.bitmask_x64(k => bytes[k] == '.') & line
  minuses = masks.bitmask_x64(k => bytes[k] == '-') & line
  blanks =
    masks.bitmask_x64(k => (bytes[k] == ' ') | (bytes[k] == '\t') | (bytes[k] == '\r')) & line
  numbers = digits | points | minuses
  var starts = numbers & ~(numbers <<% 1), ends = ~numbers & (numbers <<% 1)
  if numbers | blanks != line or starts.count_ones() != 6 or minuses & ~starts != 0 { return false }

  for n in 0..6 {
    (from, to) = (masks.first_set_bit(starts), masks.first_set_bit(ends))
    (starts, ends) = (masks.clear_first_set_bit(starts), masks.clear_first_set_bit(ends))
    number = below(to) & ~below(from)
    point = points & number
    count = (digits & number).count_ones()
    places = (digits & number & ~(point -% 1)).count_ones()
    if not (1 <= count <= max_digits) or point.count_ones() > 1 { return false }
    if n < 3 and count - places > max_whole_digits { return false }
    if n == 3 { @direction_digits = digits & ~below(from) }

    sign = F64(1 - 2 * Int(minuses & number != 0))
    (@divisors[n], @reciprocals[n]) = (sign * powers[places], sign * reciprocals[places])
    @sources.store_le64(8 * n, sources(to, count, if point == 0 { count } else { places }, end))
  }

  @size = end + 1
  for k in 0..window_size {
    is_digit = bytes[k] -% '0' <= 9
    @lowest[k] = if is_digit { '0' } else { bytes[k] }
    @spread[k] = if u8(k) > u8(end) { 255 } else if is_digit { 9 } else { 0 }
  }

  true
}

inline fn below(bit: Int) -> u64 { (u64(1) << bit) - 1 }

const each_byte: u64 = 0x0101_0101_0101_0101

// Returns a byte for each of eight digits, which says where it is, for a number that ends before
// `to`. Only `last` of its `count` digits come after any point. The line break at `zero` stands in
// for leading zeros.
inline fn sources(to: Int, count: Int, last: Int, zero: Int) -> u64 {
  // The 64 keeps each byte from borrowing, and the shuffle ignores it.
  run = u64(to + 64 - max_digits) * each_byte + 0x0706_0504_0302_0100
  past_point = first_bytes(max_digits - last) & each_byte
  padding = first_bytes(max_digits - count)
  ((run - past_point) & ~padding) | ((u64(zero) * each_byte) & padding)
}

// Shifts twice, since all eight bytes would be a shift of 64.
inline fn first_bytes(count: Int) -> u64 { ~((~u64(0) <<% (4 * count)) <<% (4 * count)) }
