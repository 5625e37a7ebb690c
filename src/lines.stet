// Goes through a chunk of the path file a line at a time, for both the plain reader and APT's.
import ./words { are_lines, lines_in }

// `text` is whole lines, but the file's last may be without its line break. The next line starts at
// `at`. Only proofs have `count`, which is how many lines have been taken.
pub type Lines {
  pub readonly text: [u8],
  starts_file: Bool,
  pub readonly at: Size = 0,
  pub readonly count: ProofOnly<Int> = proof_only(0),
}
  claim @at <= @text.size
  claim if @at < @text.size { are_lines(@text, 0, @at, @count) } else { @count == lines_in(@text) }

pub inline fn Lines.new(text: [u8], starts_file: Bool) -> Lines {
  claim result.text == text and result.count == 0

  Lines { text, starts_file }
}

// Returns a line without its LF, and the file's first without any byte order mark.
pub inline fn Lines.next(edit self) -> [u8]? {
  claim @text == old @text
  claim if result is none {
    @count == old @count and @count == lines_in(@text)
  } else {
    @count == old @count + 1
  }

  if @at == @text.size { return none }

  line = @text[@at..].cut('\n').0
  is_first = @starts_file and @at == 0
  @at = min(@at + line.size + 1, @text.size)
  @count = proof_only(@count + 1)
  if is_first { words.without_byte_order_mark(line) } else { line }
}

// Says whether the line that was just taken had no line break.
pub fn Lines.was_unended(self) -> Bool { @at == @text.size and @text.last() is not some('\n') }

// Takes the `count` lines before `end`, which the caller has read from `text` by itself.
pub inline fn Lines.skip_to(edit self, end: Size, count: Size) {
  proved require are_lines(@text, @at, end, count)
  claim @text == old @text and @count == old @count + count

  (@at, @count) = (end, proof_only(@count + count))
}

test "only the file's first line loses a byte order mark, and only its last can be unended" {
  (starts_file, ending) = (each(true, false), each("", "\n"))
  text = "\u{feff}a\r\n\n\u{feff}b{ending}"
  var lines = Lines.new(text, starts_file), found = List<(Text, Bool)>()
  while lines.next() is some(line) { found.push((line.utf8_lossy(), lines.was_unended())) }

  first = if starts_file { "a\r" } else { "\u{feff}a\r" }
  expect found == [(first, false), ("", false), ("\u{feff}b", ending == "")]
}
