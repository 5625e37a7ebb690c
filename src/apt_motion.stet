// Follows an APT path one record at a time, and works out the moves that each one makes.
import vectors { Vec3, vec3 }
import ./apt_record { Kind, Record, quoted }
import ./arc { Circle }
import ./cycle { Cycle }
import ./job { Job }
import ./layout { Row, row_of }
import ./lean
import ./units { Conversion }
import ./words { BadLine, Mistake }

// What a record does to the path. A tool is given by its length.
pub type Effect = moves | tool(F64) | nothing

// An arc that's waiting for its GOTO. It's blamed on the `line` of its CIRCLE.
data Arc { circle: Circle, from: Vec3<F64>, line: Int }

// What the records so far have left in force. `rows` has the moves of the latest GOTO.
pub type Motion {
  pub readonly rows: List<Row> = [],
  direction: Vec3<F64> = vec3(0.0, 0.0, 1.0),
  is_multax_off: Bool = false,
  conversion: Conversion = :unchanged,
  arc: Arc? = none,
  cycle: Cycle? = none,
  has_tool: Bool,
  pub readonly is_finished: Bool = false,
}

pub fn Motion.new(job: Job) -> Motion { Motion { has_tool: job.only_tool() is not none } }

spec fn is_among(word: [u8], listed: [Str]) -> Bool {
  any other in listed { word.equals_no_case_ascii(other) }
}

spec fn is_in_limit(row: Row) -> Bool {
  row[0].abs() <= 10_000.0 and row[1].abs() <= 10_000.0 and row[2].abs() <= 10_000.0
}

// `line` is where the record starts.
pub fn Motion.follow(edit self, job: Job, record: Record, line: Int) -> Effect {
  // No record is passed over unless it's listed, or the job says to ignore it.
  claim if succeeds {
    is_among(record.word, ["goto", "loadtl", "load", "units", "circle", "cycle", "fini"])
      or is_among(record.word, ["PARTNO", "PPRINT", "MACHIN", "MULTAX", "CUTTER"])
      or is_among(record.word, ["FEDRAT", "RAPID", "SPINDL", "COOLNT", "END"])
      or job.ignored.any(word => record.word.equals_no_case_ascii(word))
  }

  // Nor is one passed over among another's values.
  claim if succeeds {
    record.is_free_text or not apt_record.holds_record(record.values)
  }

  // Whatever the job ignores, a GOTO makes moves. Each is within the limit of a plain path.
  claim if succeeds and record.word.equals_no_case_ascii("goto") {
    result is :moves and @rows.size >= 1 and every row in @rows { is_in_limit(row) }
  }

  // Only FINI ends the path. It leaves no arc without its GOTO, and nothing can follow it.
  claim if succeeds and @is_finished { record.word.equals_no_case_ascii("fini") and @arc is none }
  claim if old @is_finished { fails }

  if @is_finished { fail BadLine { message: "there's a record after FINI" } }

  if not record.is_free_text and apt_record.may_hide_record(record.values) {
    words.pass_over(record.values)  // If a lone CR joined the two, that's the better message.
    reason = "its values have a letter and then '/'"
    fail BadLine { message: "{quoted(record.word)} may hide another record, since {reason}" }
  }

  kind = Kind.of(record.word)
  if kind is none and apt_record.is_skipped(record.word, job.ignored) {
    words.pass_over(record.values)
    if record.word.equals_no_case_ascii("MULTAX")
        and not apt_record.is_ignored(record.word, job.ignored) {
      @is_multax_off = apt_record.is_word(record.values, "OFF")
    }

    return :nothing
  }

  @is_finished = kind is some(:fini)
  if @arc is some(waiting) and kind is not some(:goto) {
    message = "the arc has {quoted(record.word)} on line {line}, before its GOTO"
    fail Mistake { line: waiting.line, message }
  }

  if @cycle is not none and kind is some(:circle | :units) {
    fail BadLine { message: "{quoted(record.word)} can't come during a cycle" }
  }

  match kind else fail BadLine { message: "{quoted(record.word)} isn't a known record" } {
    :goto => {
      @go_to(record.values)
      return :moves
    }
    :loadtl => return @load(job, apt_record.tool_name(record.values))
    :load => return @load(job, apt_record.loaded_tool_name(record.values))
    :units => {
      to = job.unit else fail BadLine { message: "UNITS needs a 'units' line in the job file" }
      @conversion = units.conversion(apt_record.unit(record.values), to)
    }
    :circle => @start_arc(record.values, line)
    :cycle => {
      @cycle = cycle.parse(record.values).map(given => {
        Cycle { depth: @length(given.depth), clearance: @length(given.clearance) }
      })
    }
    :fini => {
      if not record.values.trim().is_empty() { fail BadLine { message: "FINI has no values" } }
    }
  }

  :nothing
}

fn Motion.load(edit self, job: Job, name: Str) -> Effect {
  length = job.tool_length(name)
  @has_tool = true
  :tool(length)
}

fn Motion.go_to(edit self, values: [u8]) {
  claim if succeeds {
    every row in @rows { is_in_limit(row) }
  }

  // An arc has a step for each of up to 360 degrees, and a hole has three moves.
  claim if succeeds {
    if old @arc is not none {
      1 <= @rows.size <= 360
    } else if @cycle is not none {
      @rows.size == 3
    } else {
      @rows.size == 1
    }
  }

  (numbers, count) = apt_record.numbers(values)
  if count is not 3 | 6 {
    fail BadLine { message: "expected 'GOTO/x,y,z' or 'GOTO/x,y,z,i,j,k'" }
  }

  [x, y, z, i, j, k, _] = numbers
  tip = vec3(@length(x), @length(y), @length(z))
  direction = if count == 6 { words.direction(vec3(i, j, k)) } else { @direction }
  if not @has_tool { fail BadLine { message: "expected 'LOADTL/n' first" } }

  // CAM may have meant either the last direction or an upright one.
  if count == 3 and @is_multax_off and not lean.is_upright(direction) {
    message = "after MULTAX/OFF, this GOTO needs a direction, since the last isn't upright"
    fail BadLine { message }
  }

  @rows.clear()
  if @arc.take() is some(waiting) {
    @add_arc(waiting, tip, direction) catch e {
      fail Mistake { line: waiting.line, message: e.message }
    }
  } else if @cycle is some(drilling) {
    for at in drilling.hole(tip, direction) { add_move(edit @rows, at, direction, "hole") }
  } else {
    @rows.push(row_of(tip, direction))
  }

  @direction = direction
}

fn Motion.start_arc(edit self, values: [u8], line: Int) {
  (numbers, count) = apt_record.numbers(values)
  if count < 7 { fail BadLine { message: "expected 'CIRCLE/x,y,z,i,j,k,r'" } }

  [x, y, z, i, j, k, radius] = numbers
  circle = Circle {
    center: vec3(@length(x), @length(y), @length(z)),
    axis: lean.unit(words.direction(vec3(i, j, k))),
    radius: @length(radius),
  }

  last = @rows.last() else fail BadLine { message: "the arc has no move before it" }
  @arc = Arc { circle, from: vec3(last[0], last[1], last[2]), line }
}

fn Motion.add_arc(edit self, waiting: Arc, to: Vec3<F64>, direction: Vec3<F64>) {
  if (lean.unit(direction) - lean.unit(@direction)).length() > arc.noise {
    fail BadLine { message: "the arc changes the cutter's direction" }
  }

  waiting.circle.each_step(waiting.from, to, @conversion, tip => {
    add_move(edit @rows, tip, direction, "arc")
  })
}

// Adds a move that has been worked out. It has the same limit as one that's written.
fn add_move(edit rows: List<Row>, tip: Vec3<F64>, direction: Vec3<F64>, shape: Str) {
  if not (words.is_length(tip.x) and words.is_length(tip.y) and words.is_length(tip.z)) {
    fail BadLine { message: "the {shape} goes beyond ±{words.max_length}" }
  }

  rows.push(row_of(tip, direction))
}

// Returns one of the path's lengths in the job's unit.
fn Motion.length(self, given: F64) -> F64 {
  length = @conversion.apply(given)
  if not words.is_length(length) {
    when = if @conversion is :unchanged { "" } else { " once it's converted" }
    fail BadLine { message: "{given} is beyond ±{words.max_length}{when}" }
  }

  length
}
