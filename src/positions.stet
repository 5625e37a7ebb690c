// Writes a setup's axis positions as CSV.
import file_changes { Writer }
import file_details
import io
import ./audit
import ./axes { Poses }
import ./batch { Batch }
import ./convert { Converter, Setup }
import ./csv_rows { Cells, Page }
import ./notation { Notation }
import ./packed { Column, batch_size }
import ./slides { Unpacked }

// The cores fill a round of pages at a time, so that the whole file is never in memory.
const batches_per_page = 8
const pages_per_round = 12

// Only an ordinary file can be written by one core while the others go on formatting.
pub fn save(out: Path, converter: Converter, setup: Setup, notation: Notation) {
  proved require audit.fits(converter, setup)
  proved require notation.is_safe(converter, setup.way)

  if is_file_or_missing(out) {
    {
      file_changes.save_by_writer(
        out,
        (edit writer) => write_overlapped(edit writer, converter, setup, notation),
      )
      return
    } catch io.Error { reason: :invalid, .. } {}  // It's in /dev or /sys.
  }

  io.save_or_print(out, add => write_in_turns(converter, setup, notation, add))
}

fn is_file_or_missing(out: Path) -> Bool {
  // `save_or_print` reports whatever stops this.
  found = file_details.metadata(out, follow: false) catch _ { return false }
  found is none or found?.kind == :file
}

// A `cores.fold` would take twice as long here. While other cores run tasks, the bytes aren't sent
// on to the disk as they come, and so they all wait for the sync.
fn write_overlapped(edit writer: Writer, converter: Converter, setup: Setup, notation: Notation) {
  writer.add(header(converter))
  var rounds = List.filled(2, List.filled(pages_per_round, Page.new()))
  _ = rounds.pipeline(
    round_count(converter),
    (round, edit pages) => {
      fill_round(converter, setup, notation, round, edit pages)
      true
    },
    (_, edit pages) => for page in pages { writer.add(page.text()) },
  )
}

fn write_in_turns<E>(
  converter: Converter,
  setup: Setup,
  notation: Notation,
  add: fn([u8]) fails E,
) {
  add(header(converter))
  var pages = List.filled(pages_per_round, Page.new())
  for round in 0..round_count(converter) {
    fill_round(converter, setup, notation, round, edit pages)
    for page in pages { add(page.text()) }
  }
}

fn round_count(converter: Converter) -> Int {
  converter.path.batches.size.ceil_div(pages_per_round * batches_per_page)
}

fn fill_round(
  converter: Converter,
  setup: Setup,
  notation: Notation,
  round: Int,
  edit pages: List<Page>,
) {
  first = round * pages_per_round
  pages.truncate(converter.path.batches.size.ceil_div(batches_per_page) - first)
  pages.parallel_each((n, edit page) => fill_page(converter, setup, notation, first + n, edit page))
}

fn fill_page(converter: Converter, setup: Setup, notation: Notation, number: Int, edit page: Page) {
  (batches, placement) = (converter.path.batches[..], converter.placement(setup))
  var unpacked = Unpacked.new(), poses = Poses {}, cells = [[0; 8]; batch_size]
  page.clear()
  for n in number * batches_per_page..min((number + 1) * batches_per_page, batches.size) {
    converter.convert(n, placement, edit unpacked, edit poses)
    notation.apply(edit poses)
    fill_cells(batches[n], poses, edit cells)
    page.add_rows(cells[..batches[n].size])
  }
}

fn header(converter: Converter) -> Text { "move,line,X,Y,Z,{converter.machine.letter(:tilt)},C\n" }

simd fn fill_cells(batch: Batch, poses: Poses, edit cells: Column<Cells>) {
  var skipped = [0; batch_size]
  batch.skipped_lines.fill(edit skipped)
  for start in 0..batch_size by 8 {
    var columns = [[0; 8]; 8]
    for k in 0..8 {
      at = start + k
      (columns[0][k], columns[1][k]) = (batch.start + at + 1, batch.first_line + at + skipped[at])
      (columns[2][k], columns[3][k], columns[4][k]) = (poses.x[at], poses.y[at], poses.z[at])
      (columns[5][k], columns[6][k]) = (poses.tilt[at], poses.turn[at])
    }

    for k in 0..8 {
      for n in 0..8 { cells[start + k][n] = columns[n][k] }
    }
  }
}
