// What the job file and the path file share: lines of words, comments and lengths.
import vectors { Vec3, vec3 }
import ./lean

// The largest size of a length in either file. With it no slide can be asked to go beyond 90,000,
// so its counts fit in 32 bits, and floats lose far less than a count on the way there.
pub const max_length = 10_000

// Why a file can't be used. `line` is none if something is missing from the file as a whole.
pub data Mistake { line: Int?, message: Text }

// A mistake on the line that's being read.
pub data BadLine { message: Text }

// Says that some text doesn't stop partway through a line.
pub spec fn ends_a_line(text: [u8]) -> Bool { text.size == 0 or text[text.size - 1] == '\n' }

pub spec fn breaks_in(text: [u8]) -> Int { text.count(byte => byte == '\n') }

// The last line needn't have a line break.
pub spec fn lines_in(text: [u8]) -> Int {
  breaks_in(text) + if ends_a_line(text) { 0 } else { 1 }
}

// Says that `text[start..end]` is this many whole lines.
pub spec fn are_lines(text: [u8], start: Int, end: Int, count: Int) -> Bool {
  0 <= start <= end <= text.size
    and ends_a_line(text[start..end])
    and breaks_in(text[start..end]) == count
}

pub proof fn one_line(text: [u8], start: Int, end: Int) {
  require 0 <= start < end <= text.size, text[end - 1] == '\n'
  require every at in start..end - 1 { text[at] != '\n' }
  claim are_lines(text, start, end, 1)
}

pub fn without_byte_order_mark(file: [u8]) -> [u8] { file.strip_prefix("\u{feff}") else file }

// Returns the words before any comment. The comment may be in any encoding.
pub fn split(line: [u8]) -> List<Str> {
  (before, comment) = line.cut('#')
  if comment is some(rest) { pass_over(rest) }

  text = before.utf8() else fail BadLine { message: "this line isn't UTF-8 text" }
  text.words().list()
}

// Takes text that won't be read. What follows a lone CR looks like another line, and would be
// skipped with it.
pub fn pass_over(text: [u8]) {
  if text.trim_end().has('\r') {
    fail BadLine { message: "a line has to end with LF or CR LF, not CR" }
  }
}

pub fn number(word: Str) -> F64 {
  word.to_float() else fail BadLine { message: "'{word}' isn't a number" }
}

pub fn is_length(value: F64) -> Bool { value.abs() <= F64(max_length) }

pub fn length(word: Str) -> F64 {
  value = number(word)
  if not is_length(value) { fail BadLine { message: "{word} is beyond ±{max_length}" } }
  value
}

pub fn point(x: Str, y: Str, z: Str) -> Vec3<F64> { vec3(length(x), length(y), length(z)) }

// Below this a float keeps too few digits to say which way a direction points.
const shortest_direction = 1e-310

pub fn direction(given: Vec3<F64>) -> Vec3<F64> {
  largest = given.max_abs_component()
  if largest == 0.0 { fail BadLine { message: "the direction is 0 0 0" } }
  if largest < shortest_direction {
    fail BadLine { message: "the direction is too short to measure" }
  }

  lean.in_range(given)
}
