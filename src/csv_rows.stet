// Formats rows of the CSV, a whole row at a time in vector lanes.
//
// A row nearly always has the signs and the numbers of digits that the row before had. So it's that
// row's text, with the last eight digits of each number shuffled into place.
import ./axes { counts_per_unit }

// The move, its line and five positions in counts, and a lane that stays at 0.
pub type Cells = [Int; 8]

const cell_count = 7
const first_position = 2
const low_digits = 8
const low_limit = 100_000_000

// No row is longer, even if its move, its line and its C each fill an Int.
const row_room = 128

// A row has this layout if each of its cells is from `least` to `most`. Each then has the same
// sign, and the same `base` above its low digits. `sources` says which low digit goes in each
// byte, where `text` has a '0'. Its other bytes take a 0 from the spare lane.
type Layout {
  least: Cells = [1; 8],
  most: Cells = [0; 8],
  base: Cells = [0; 8],
  text: [u8; row_room] = [0; row_room],
  sources: [u8; row_room] = [0; row_room],
  size: Int = 0,
}

// Some rows. Their text is the first `size` bytes, and the rest are kept for the next rows.
pub type Page {
  bytes: List<u8> = [],
  size: Size = 0,
  layout: Layout = Layout {},
  plain_row: List<u8> = [],
}

pub fn Page.new() -> Page { Page {} }

pub fn Page.text(self) -> [u8] { @bytes[..@size] }

pub fn Page.clear(edit self) { @size = 0 }

pub fn Page.add_rows(edit self, rows: [Cells]) {
  @bytes.grow_to(@size + rows.size * row_room, 0)
  var at = 0
  while at < rows.size {
    count = @layout.write(rows[at..], edit @bytes[@size..])
    (at, @size) = (at + count, @size + count * @layout.size)
    if at == rows.size { break }

    @plain_row.clear()
    add_plain_row(rows[at], edit @plain_row)
    @bytes[@size..][..@plain_row.size].copy_from(@plain_row)
    @size += @plain_row.size
    if at + 1 < rows.size { @layout.learn(rows[at], @plain_row, rows[at + 1]) }
    at += 1
  }
}

fn add_plain_row(cells: Cells, edit out: List<u8>) {
  for n in 0..cell_count {
    if n < first_position {
      out.extend_number(cells[n], 10)
    } else {
      axes.add_counts(edit out, cells[n])
    }

    out.push(if n + 1 < cell_count { ',' } else { '\n' })
  }
}

inline fn Layout.fits(self, cells: Cells) -> Bool {
  var misfits: u8 = 0
  for k in 0..8 {
    misfits |= if (cells[k] < @least[k]) | (cells[k] > @most[k]) { u8(1) << k } else { 0 }
  }

  misfits == 0
}

// Takes on the layout of a row and its text, unless the next row has another.
fn Layout.learn(edit self, cells: Cells, text: [u8], next: Cells) {
  var least = [0; 8], most = [0; 8], base = [0; 8]
  for n in 0..cell_count {
    size = cells[n].abs()
    base[n] = size - size % low_limit
    var low = 0, limit = if n < first_position { 10 } else { 10 * counts_per_unit }
    while limit <= size and limit < low_limit { (low, limit) = (limit, limit * 10) }
    (from, to) = (max(low, base[n]), base[n] + limit - 1)
    (least[n], most[n]) = if cells[n] < 0 { (-to, -max(from, 1)) } else { (from, to) }
    if not (least[n] <= next[n] <= most[n]) { return }
  }

  (@least, @most, @base, @size) = (least, most, base, text.size)
  var cell = cell_count, digits = 0
  for at, byte in reverse text {
    if byte == '\n' or byte == ',' { (cell, digits) = (cell - 1, 0) }
    is_low = byte.is_digit() and digits < low_digits
    digits += Int(is_low)
    @text[at] = if is_low { '0' } else { byte }
    @sources[at] =
      u8(if is_low { (cell + 1) * low_digits - digits } else { cell_count * low_digits })
  }
}

// Writes rows for as long as they have this layout, and returns how many. It writes past them too.
simd fn Layout.write(self, rows: [Cells], edit out: [u8]) -> Int {
  for count, cells in rows {
    if not @fits(cells) { return count }

    // Each step splits a lane in two. The numbers fit, since the row has this layout.
    var eights = [u64(0); 8], fours = [u32(0); 16], twos = [u16(0); 32], digits = [u8(0); 64]
    for k in 0..8 {
      eights[k] = u64.wrap(max(cells[k], 0 -% cells[k]) -% @base[k])
    }

    for k in 0..8 {
      high = (u64(u32.wrap(eights[k])) * 3_518_437_209) >> 45
      (fours[2 * k], fours[2 * k + 1]) = (u32.wrap(high), u32.wrap(eights[k] -% high * 10_000))
    }

    for k in 0..16 {
      high = (u32(u16.wrap(fours[k])) * 5243) >> 19
      (twos[2 * k], twos[2 * k + 1]) = (u16.wrap(high), u16.wrap(fours[k] -% high * 100))
    }

    for k in 0..32 {
      high = twos[k] / 10
      (digits[2 * k], digits[2 * k + 1]) = (u8.wrap(high), u8.wrap(twos[k] -% high * 10))
    }

    edit row = out[count * @size..][..row_room]
    for k in 0..64 { row[k] = @text[k] | digits[Int(@sources[k] & 63)] }
    if @size > 64 {
      for k in 0..64 {
        row[64 + k] = @text[64 + k] | digits[Int(@sources[64 + k] & 63)]
      }
    }
  }

  rows.size
}
