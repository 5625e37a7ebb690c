// What the job file and the path file share: lines of words, comments and lengths.
import vectors { Vec3, vec3 }

// The largest size of a length in either file. With it no slide can be asked to go beyond 90,000,
// so its counts fit in 32 bits, and floats lose far less than a count on the way there.
pub const max_length = 10_000

// Why a file can't be used. `line` is none if something is missing from the file as a whole.
pub data Mistake { line: Int?, message: Text }

// A mistake on the line that's being read.
pub data BadLine { message: Text }

pub fn without_byte_order_mark(file: [u8]) -> [u8] { file.strip_prefix("\u{feff}") else file }

// Returns the words before any comment. The comment may be in any encoding.
pub fn split(line: [u8]) -> List<Str> {
  text = line.cut('#').0.utf8() else fail BadLine { message: "this line isn't UTF-8 text" }
  text.words().list()
}

pub fn number(word: Str) -> F64 {
  word.to_float() else fail BadLine { message: "'{word}' isn't a number" }
}

pub fn is_length(value: F64) -> Bool { value.abs() <= F64(max_length) }

pub fn length(word: Str) -> F64 {
  value = number(word)
  if not is_length(value) { fail BadLine { message: "{word} is beyond ±{max_length}" } }
  value
}

pub fn point(x: Str, y: Str, z: Str) -> Vec3<F64> { vec3(length(x), length(y), length(z)) }
