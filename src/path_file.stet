// Reads the path file on all cores, with only a little of its text in memory at a time.
import cores
import io
import ./job { Job }
import ./piece { Piece, PieceReader }
import ./toolpath { Joiner, Toolpath }
import ./words

// In bytes. A core takes a piece at a time, and reads it in chunks that stay in its cache.
pub data Sizes { piece: Int = 1 << 22, chunk: Int = 1 << 18 } where piece > 0, chunk > 0

pub fn read(take file: io.File, job: Job, sizes: Sizes = Sizes {}) -> Toolpath {
  stat = file.stat()
  joiner = if stat.kind is :file and stat.size > 0 {
    read_in_place(file, stat.size, job, sizes)
  } else {
    read_in_order(file.into_reader(), job, sizes)
  }

  joiner.finish(job.machine)
}

fn read_in_place(file: io.File, size: Int, job: Job, sizes: Sizes) -> Joiner {
  cores.fold(
    List.filled_by(size.ceil_div(sizes.piece), n => n * sizes.piece),
    :in_order,
    Joiner.new(job),
    start => read_piece(file, size, start, job, sizes),
    (edit joiner, take next) => joiner.add(next),
  )
}

// Reads the lines that start in a piece, however far the last of them goes on.
fn read_piece(file: io.File, size: Int, start: Int, job: Job, sizes: Sizes) -> Piece {
  least_end = min(start + sizes.piece, size)
  var at = next_line_start(file, start, least_end)
  if at == least_end { return Piece.empty() }

  end = next_line_start(file, least_end, size)
  var reader = PieceReader.new(), buffer = List.filled(min(sizes.chunk, end - at), u8(0))
  while at < end {
    count = min(buffer.size, end - at)
    read_exactly(file, at, edit buffer[..count])

    // The end of a line that's cut off is read again with the next chunk.
    last = if at + count == end { count - 1 } else { buffer[..count].find_last('\n') }
    if last is some(index) {
      lines = buffer[..=index]
      reader.read(job, if at == 0 { words.without_byte_order_mark(lines) } else { lines })
      at += index + 1
    } else {
      buffer.grow_by(buffer.size, 0)
    }
  }

  reader.finish(job)
}

// Returns where the first line in `from..limit` starts, or else `limit`.
fn next_line_start(file: io.File, from: Int, limit: Int) -> Int {
  if from == 0 { return 0 }

  var bytes = [u8(0); 1024]
  for at in from..limit by 1024 {
    count = min(bytes.size, limit - at)
    read_exactly(file, at - 1, edit bytes[..count])
    if bytes[..count].find('\n') is some(index) { return at + index }
  }

  limit
}

// The file has become shorter if the bytes aren't there.
fn read_exactly(file: io.File, at: Int, edit into: [u8]) {
  if file.read_at(at, edit into) < into.size { fail file.error(:busy) }
}

// A pipe or a device, which one core at a time takes lines from.
type Stream { reader: io.Reader, piece_size: Int, is_at_start: Bool = true }

fn Stream.next(edit self) -> List<u8>? {
  var wanted = @piece_size
  while @reader.fill(wanted) >= wanted and not @reader.buffered().has('\n') { wanted *= 2 }

  held = @reader.buffered()
  if held.is_empty() { return none }

  count = if held.size >= wanted and held.find_last('\n') is some(at) { at + 1 } else { held.size }
  is_first = replace(edit @is_at_start, false)
  lines = copy if is_first { words.without_byte_order_mark(held[..count]) } else { held[..count] }
  @reader.skip(count)
  lines
}

fn read_in_order(take source: io.Reader, job: Job, sizes: Sizes) -> Joiner {
  (joined, _) = cores.fold_stream(
    Stream { reader: source, piece_size: sizes.chunk * 4 },
    Stream.next,
    :in_order,
    Joiner.new(job),
    lines => {
      var reader = PieceReader.new()
      reader.read(job, lines)
      reader.finish(job)
    },
    (edit joiner, take next) => joiner.add(next),
  )

  joined
}
