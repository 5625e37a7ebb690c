// Writes a setup's axis positions as CSV.
import cores
import file_changes { Writer }
import file_details
import io
import parallel
import ./axes { Poses }
import ./batch { Batch }
import ./convert { Converter, Setup }
import ./csv_rows { Cells, Layout }
import ./packed { Column, batch_size }
import ./slides { Unpacked }

// The cores format a few pieces at a time, so that the whole file is never in memory.
const batches_per_piece = 16
const pieces_per_round = 16

// Only an ordinary file can be written by one core while the others go on formatting.
pub fn save(out: Path, converter: Converter, setup: Setup) {
  if is_file_or_missing(out) {
    {
      file_changes.save_by_writer(
        out,
        (edit writer) => write_as_ready(edit writer, converter, setup),
      )
      return
    } catch io.Error { reason: :invalid, .. } {}  // It's in /dev or /sys.
  }

  io.save_or_print(out, add => write(converter, setup, add))
}

fn is_file_or_missing(out: Path) -> Bool {
  // `save_or_print` reports whatever stops this.
  found = file_details.metadata(out, follow: false) catch _ { return false }
  found is none or found?.kind == :file
}

fn write_as_ready(edit writer: Writer, converter: Converter, setup: Setup) {
  writer.add(header(converter))
  batches = converter.path.batches[..]
  writer = cores.fold(
    batches.chunks(batches_per_piece).list(),
    :in_order,
    writer.take(),
    piece => rows(converter, setup, piece),
    (edit file, take text) => file.add(text),
  )
}

pub fn write<E>(converter: Converter, setup: Setup, add: fn([u8]) fails E) {
  add(header(converter))
  for round in converter.path.batches.chunks(pieces_per_round * batches_per_piece) {
    pieces = round.chunks(batches_per_piece).list()
    for text in parallel.map(pieces, piece => rows(converter, setup, piece)) { add(text) }
  }
}

fn header(converter: Converter) -> Text { "move,line,X,Y,Z,{converter.machine.letter(:tilt)},C\n" }

const usual_row_size = 72

fn rows(converter: Converter, setup: Setup, batches: [Batch]) -> List<u8> {
  placement = converter.placement(setup)
  var text = List<u8>(), layout = Layout.new(), cells = [[0; 8]; batch_size]
  var unpacked = Unpacked.new(), poses = Poses {}
  text.reserve(batches.size * batch_size * usual_row_size)
  for batch in batches {
    converter.convert(batch, placement, edit unpacked, edit poses)
    fill_cells(batch, poses, edit cells)
    layout.add_rows(cells[..batch.size], edit text)
  }

  text
}

simd fn fill_cells(batch: Batch, poses: Poses, edit cells: Column<Cells>) {
  var skipped = [0; batch_size]
  batch.skipped_lines.fill(0, edit skipped)
  for start in 0..batch_size by 8 {
    var columns = [[0; 8]; 8]
    for k in 0..8 {
      at = start + k
      (columns[0][k], columns[1][k]) = (batch.start + at + 1, batch.first_line + at + skipped[at])
      (columns[2][k], columns[3][k], columns[4][k]) = (poses.x[at], poses.y[at], poses.z[at])
      (columns[5][k], columns[6][k]) = (poses.tilt[at], poses.turn[at])
    }

    for k in 0..8 {
      for n in 0..8 { cells[start + k][n] = columns[n][k] }
    }
  }
}
