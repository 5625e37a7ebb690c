// A drilling cycle, which makes three moves of each hole.
import vectors { Vec3 }
import ./apt_record { is_word, quoted }
import ./decimals
import ./lean
import ./words { BadLine }

// How far below and above its top a hole's moves go.
pub data Cycle { depth: F64, clearance: F64 }

const operations = ["DRILL", "DEEP", "TAP", "BORE", "REAM"]

// The words that may begin a pair. Only the first two change where the cutter goes.
type Setting = depth | clear | mmpm | ipm | mmpr | ipr | dwell | step

// Takes the values of CYCLE, and returns none if they turn it off. Its lengths are as they're
// given.
pub fn parse(values: [u8]) -> Cycle? {
  if is_word(values, "OFF") { return none }

  var parts = values.split(',')
  if not (parts.next() is some(first) and operations.any(word => is_word(first, word))) {
    fail BadLine { message: "expected 'CYCLE/OFF', or a cycle of DRILL, DEEP, TAP, BORE or REAM" }
  }

  var seen = List<Setting>()
  var depth: F64? = none, clearance: F64? = none
  while parts.next() is some(word) {
    setting = Setting.all.first_where(known => is_word(word, known.name))
      else fail BadLine { message: "{quoted(word)} isn't a known part of a cycle" }
    if seen.has(setting) { fail BadLine { message: "{quoted(word)} is given twice" } }
    seen.push(setting)

    value = parts.next() else []
    if value.trim().is_empty() { fail BadLine { message: "{quoted(word)} has no value" } }
    match setting {
      :depth => depth = apt_record.number(value)
      :clear => clearance = apt_record.number(value)
      :mmpm | :ipm | :mmpr | :ipr | :dwell | :step => words.pass_over(value)
    }
  }

  Cycle { depth: required(depth, "DEPTH"), clearance: required(clearance, "CLEAR") }
}

fn required(given: F64?, word: Str) -> F64 {
  length = given else fail BadLine { message: "the cycle has no {word}" }
  if length < 0.0 {
    fail BadLine { message: "a cycle's {word} can't be negative" }
  }

  length
}

// Returns the tips of a hole's moves. `direction` leads out of it, and may have any length.
pub fn Cycle.hole(self, top: Vec3<F64>, direction: Vec3<F64>) -> [Vec3<F64>; 3] {
  up = lean.unit(direction)
  above = (top + up.scale(@clearance)).map(decimals.tidied)
  [above, (top - up.scale(@depth)).map(decimals.tidied), above]
}
