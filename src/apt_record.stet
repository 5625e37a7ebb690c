// How an APT record is spelled: its word, and the values that follow.
import ./units { Unit }
import ./words { BadLine }

// `values` is all that follows the slash, or else the free text.
pub data Record { word: [u8], values: [u8], is_free_text: Bool = false }

// Takes a record's lines joined together, without their comments or the marks that continue them.
pub fn Record.of(text: [u8]) -> Record {
  (word, values) = text.cut('/')
  Record { word: word.trim(), values: values else [] }
}

// Returns the record on a line that begins with PARTNO or PPRINT.
pub fn with_free_text(line: [u8]) -> Record? {
  text = line.trim_start()
  if text.first() is not some('P' | 'p') { return none }  // This is quicker for most lines.

  word = text.first_items(6)
  if not (word.equals_no_case_ascii("PARTNO") or word.equals_no_case_ascii("PPRINT")) {
    return none
  }

  // It may be just the start of another word.
  if text.get(6) is some(next) and (next.is_letter() or next.is_digit() or next == '_') {
    return none
  }

  Record { word, values: text[6..], is_free_text: true }
}

// Says that some text has a letter and then a slash, with nothing but blanks between.
pub spec fn holds_record(text: [u8]) -> Bool {
  any slash in 0..text.size {
    text[slash] == '/' and any letter in 0..slash {
      text[letter] is 'A'..='Z' | 'a'..='z'
        and every at in letter + 1..slash { text[at].is_space() }
    }
  }
}

// Says whether some values have what looks like the start of another record.
fn may_hide_record(values: [u8]) -> Bool {
  claim result == holds_record(values)

  for at in values.find_or_end('/')..values.size {
    if values[at] == '/' and values[..at].trim_end().last() is some(byte) and byte.is_letter() {
      return true
    }
  }

  false
}

// A stray `$` or a lost line break leaves one record among another's values, where it would be
// passed over.
pub inline fn Record.refuse_if_hiding_another(self) {
  claim if succeeds { @is_free_text or not holds_record(@values) }

  if @is_free_text or not may_hide_record(@values) { return }

  words.pass_over(@values)  // If a lone CR joined the two, that's the better message.
  reason = "its values have a letter and then '/'"
  fail BadLine { message: "{quoted(@word)} may hide another record, since {reason}" }
}

// The records that are read. Each is named by its word.
pub type Kind = goto | loadtl | load | units | circle | cycle | multax | fini

pub fn Kind.of(word: [u8]) -> Kind? {
  Kind.all.first_where(kind => word.equals_no_case_ascii(kind.name))
}

// Takes a word's kind, if it has one. Of the records that are read, only MULTAX may be ignored.
pub fn can_be_skipped(kind: Kind?) -> Bool { kind is none | some(:multax) }

// They're tried in order, so the commonest come first.
const skipped_words = [
  "RAPID", "FEDRAT", "PPRINT", "SPINDL", "COOLNT", "CUTTER", "PARTNO", "MACHIN", "END",
]

// `ignored` has the words that the job adds.
pub fn is_skipped(word: [u8], ignored: [Text]) -> Bool {
  skipped_words.any(skipped => word.equals_no_case_ascii(skipped))
    or ignored.any(skipped => word.equals_no_case_ascii(skipped))
}

// Says whether a value is one of APT's own words.
pub fn is_word(value: [u8], word: Str) -> Bool { value.trim().equals_no_case_ascii(word) }

// Quotes part of a record for a message.
pub fn quoted(text: [u8]) -> Text { "'{text.trim().utf8_lossy()}'" }

pub fn number(value: [u8]) -> F64 {
  value.trim().to_float() else fail BadLine { message: "{quoted(value)} isn't a number" }
}

// Returns a record's first seven numbers, and how many it has in all.
pub fn numbers(values: [u8]) -> ([F64; 7], Int) {
  var first = [0.0; 7], count = 0
  if values.trim().is_empty() { return (first, 0) }

  for value in values.split(',') {
    found = number(value)
    if count < first.size { first[count] = found }
    count += 1
  }

  (first, count)
}

// Takes the values of LOADTL, or those of LOAD from its second on.
pub fn tool_name(values: [u8]) -> Str {
  (name, further) = values.cut(',')
  if further is some(rest) { words.pass_over(rest) }
  if name.trim().is_empty() {
    fail BadLine { message: "expected 'LOADTL/n' or 'LOAD/TOOL,n'" }
  }

  name.trim().utf8() else fail BadLine { message: "this line isn't UTF-8 text" }
}

// Takes the values of LOAD.
pub fn loaded_tool_name(values: [u8]) -> Str {
  (what, rest) = values.cut(',')
  if not is_word(what, "TOOL") { fail BadLine { message: "expected 'LOAD/TOOL,n'" } }

  tool_name(rest else [])
}

// Takes the values of UNITS.
pub fn unit(values: [u8]) -> Unit {
  Unit.all.first_where(named => is_word(values, named.apt_word))
    else fail BadLine { message: "expected 'UNITS/MM' or 'UNITS/INCHES'" }
}

// Takes the values of MULTAX. OFF with further values counts as any other MULTAX.
pub fn turns_multax_off(values: [u8]) -> Bool {
  words.pass_over(values)
  is_word(values, "OFF")
}
