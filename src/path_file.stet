// Reads the path file, with only a little of its text in memory at a time. A plain one is read on
// all cores.
import cores
import io
import ./apt { AptReader }
import ./extent { Extent }
import ./job { Job }
import ./piece { Piece }
import ./plain_reader { PlainReader }
import ./toolpath { Joiner, Toolpath }
import ./words

// In bytes. A core takes a piece at a time, and reads it in chunks that stay in its cache.
pub data Sizes { piece: Int = 1 << 22, chunk: Int = 1 << 18 } where piece > 0, chunk > 0

pub fn read(file: io.File, job: Job, sizes: Sizes = Sizes {}) -> Toolpath {
  read_unchanged(file, file.stat(), job, sizes).finish(job.machine)
}

// Fails unless the file is still as `stat` found it. Otherwise what was read could be just the
// start of a path, or parts of two.
fn read_unchanged(file: io.File, stat: io.Stat, job: Job, sizes: Sizes) -> Joiner {
  joiner = if stat.kind is :file and stat.size > 0 {
    read_in_place(file, stat.size, job, sizes)
  } else {
    read_in_order(file.reader(), job, sizes)
  }

  refuse_if_changed(file, stat)
  joiner
}

fn refuse_if_changed(file: io.File, stat: io.Stat) {
  if stat.kind is :file and file.stat() != stat { fail file.error(:busy) }
}

// What a record means depends on those before it, so one core reads the whole file as one piece.
pub fn read_apt(file: io.File, job: Job, sizes: Sizes = Sizes {}) -> Toolpath {
  stat = file.stat()
  var stream = Stream { reader: file.reader(), piece_size: sizes.chunk }
  var reader = AptReader.new(job), bytes = Extent.empty_at(0)
  while stream.next() is some((from, lines)) {
    reader.read(job, lines, from == 0)
    bytes.add(Extent.of(lines, from))
  }

  refuse_if_changed(file, stat)
  var joiner = Joiner.new(job)
  joiner.add(reader.finish(job, bytes))
  joiner.finish(job.machine)
}

fn read_in_place(file: io.File, size: Int, job: Job, sizes: Sizes) -> Joiner {
  claim if succeeds { result.bytes.to == size }

  joined = cores.fold(
    List.filled_by(size.ceil_div(sizes.piece), n => n * sizes.piece),
    :in_order,
    Joiner.new(job),
    start => read_piece(file, size, start, job, sizes),
    (edit joiner, take next) => {
      // Two cores can only disagree about where a line starts if the file has changed.
      if not joiner.bytes.leads_to(next.bytes) { fail file.error(:busy) }
      joiner.add(next)
    },
  )

  if joined.bytes.to != size { fail file.error(:busy) }
  joined
}

// Says that a line starts here, or that the file ends.
spec fn is_between_lines(contents: [u8], at: Int) -> Bool {
  at == 0 or at == contents.size or (0 < at < contents.size and contents[at - 1] == '\n')
}

// Says that `at` is the first place in `from..limit` that's between lines, or else is `limit`.
spec fn is_next_start(contents: [u8], from: Int, limit: Int, at: Int) -> Bool {
  from <= at <= limit
    and (at == limit or is_between_lines(contents, at))
    and every earlier in from..at { not is_between_lines(contents, earlier) }
}

// Reads the lines that start in a piece, however far the last of them goes on.
fn read_piece(file: io.File, size: Int, start: Int, job: Job, sizes: Sizes) -> Piece {
  require 0 <= start < size
  spec limit = min(start + sizes.piece, size)
  claim never uses files except [files.read]
  claim every contents: List<u8> {
    if succeeds and io.holds(file.name, contents) and contents.size == size {
      if result.bytes.text.size == 0 {
        is_next_start(contents, start, limit, limit)
      } else {
        is_next_start(contents, start, limit, result.bytes.from)
          and is_next_start(contents, limit, size, result.bytes.to)
          and result.bytes.text == contents[result.bytes.from..result.bytes.to]
      }
    }
  }

  least_end = min(start + sizes.piece, size)
  from = next_line_start(file, start, least_end)
  if from == least_end { return Piece.empty() }

  end = next_line_start(file, least_end, size)
  var reader = PlainReader.new(from), buffer = List.filled(min(sizes.chunk, end - from), u8(0))
  while reader.bytes.to < end {
    invariant reader.bytes.from == from and from <= reader.bytes.to <= end and buffer.size > 0
    invariant every contents: List<u8> {
      if io.holds(file.name, contents) and contents.size == size {
        reader.bytes.text == contents[from..reader.bytes.to]
      }
    }

    at = reader.bytes.to
    count = min(buffer.size, end - at)
    read_exactly(file, at, edit buffer[..count])

    // The end of a line that's cut off is read again with the next chunk.
    last = if at + count == end { count - 1 } else { buffer[..count].find_last('\n') }
    if last is some(index) {
      reader.read(job, buffer[..=index])
    } else {
      buffer.grow_by(buffer.size, 0)
    }
  }

  reader.finish(job)
}

// Returns where the first line in `from..limit` starts, or else `limit`.
fn next_line_start(file: io.File, from: Int, limit: Int) -> Int {
  require 0 <= from <= limit
  claim if succeeds { from <= result <= limit }
  claim every contents: List<u8> {
    if succeeds and io.holds(file.name, contents) and limit <= contents.size {
      is_next_start(contents, from, limit, result)
    }
  }

  if from == 0 { return 0 }

  var bytes = [u8(0); 1024], at = from
  while at < limit {
    invariant every contents: List<u8> {
      if io.holds(file.name, contents) and limit <= contents.size {
        is_next_start(contents, from, at, at)
      }
    }

    count = min(bytes.size, limit - at)
    read_exactly(file, at - 1, edit bytes[..count])
    prove every contents: List<u8> {
      if io.holds(file.name, contents) {
        every n in at..at + count { contents[n - 1] == bytes[n - at] }
      }
    }

    if bytes[..count].find('\n') is some(index) { return at + index }
    at += count
  }

  limit
}

// The file has become shorter if the bytes aren't there.
fn read_exactly(file: io.File, at: Int, edit into: [u8]) {
  require into.size > 0
  claim every contents: List<u8> {
    if succeeds and io.holds(file.name, contents) {
      0 <= at and at + into.size <= contents.size and into == contents[at..at + into.size]
    }
  }

  if file.read_at(at, edit into) < into.size { fail file.error(:busy) }
}

// A pipe, a device or an APT file, which one core at a time takes lines from.
type Stream { reader: io.Reader, piece_size: Int }

// Returns where some lines start, and their text.
fn Stream.next(edit self) -> (Int, List<u8>)? {
  var wanted = @piece_size
  while @reader.fill(wanted) >= wanted and not @reader.buffered().has('\n') { wanted *= 2 }

  held = @reader.buffered()
  if held.is_empty() { return none }

  count = if held.size >= wanted and held.find_last('\n') is some(at) { at + 1 } else { held.size }
  lines = (@reader.position(), copy held[..count])
  @reader.skip(count)
  lines
}

fn read_in_order(take source: io.Reader, job: Job, sizes: Sizes) -> Joiner {
  (joined, stream) = cores.fold_stream(
    Stream { reader: source, piece_size: sizes.chunk * 4 },
    Stream.next,
    :in_order,
    Joiner.new(job),
    ((from, lines)) => {
      var reader = PlainReader.new(from)
      reader.read(job, lines)
      reader.finish(job)
    },
    (edit joiner, take next) => joiner.add(next),
  )

  if joined.bytes.to != stream.reader.position() { panic("some lines of the path weren't joined") }
  joined
}
