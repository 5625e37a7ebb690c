// Follows an APT path one record at a time, and works out the moves that each one makes.
import vectors { Vec3, vec3 }
import ./apt_record { Kind, Record, quoted }
import ./arc { Circle }
import ./batch { Row, row_of }
import ./cycle { Cycle }
import ./job { Job }
import ./lean
import ./units { Conversion }
import ./words { BadLine, Mistake }

// What a record does to the path. A tool is given by its length.
pub type Effect = moves | tool(F64) | nothing

// An arc that's waiting for its GOTO. It's blamed on the `line` of its CIRCLE.
data Arc { circle: Circle, from: Vec3<F64>, line: Int }

// What the records so far have left in force. `rows` has the moves of the latest GOTO.
pub type Motion {
  pub readonly rows: List<Row> = [],
  direction: Vec3<F64> = vec3(0.0, 0.0, 1.0),
  is_multax_off: Bool = false,
  conversion: Conversion = :unchanged,
  arc: Arc? = none,
  cycle: Cycle? = none,
  has_tool: Bool,
  pub readonly is_finished: Bool = false,
}

pub fn Motion.new(job: Job) -> Motion { Motion { has_tool: job.only_tool() is not none } }

spec fn is_among(word: [u8], listed: [Str]) -> Bool {
  any other in listed { word.equals_no_case_ascii(other) }
}

spec fn is_in_limit(row: Row) -> Bool {
  row[0].abs() <= 10_000.0 and row[1].abs() <= 10_000.0 and row[2].abs() <= 10_000.0
}

// `line` is where the record starts.
pub fn Motion.follow(edit self, job: Job, record: Record, line: Int) -> Effect {
  // No record is passed over unless it's listed, or the job says to ignore it.
  claim if succeeds {
    is_among(record.word, ["goto", "loadtl", "load", "units", "circle", "cycle", "multax", "fini"])
      or is_among(record.word, ["PARTNO", "PPRINT", "MACHIN", "CUTTER"])
      or is_among(record.word, ["FEDRAT", "RAPID", "SPINDL", "COOLNT", "END"])
      or job.ignored.any(word => record.word.equals_no_case_ascii(word))
  }

  // Nor is one passed over among another's values.
  claim if succeeds {
    record.is_free_text or not apt_record.holds_record(record.values)
  }

  // Whatever the job ignores, a GOTO makes moves. Each is within the limit of a plain path.
  claim if succeeds and record.word.equals_no_case_ascii("goto") {
    result is :moves and @rows.size >= 1 and every row in @rows { is_in_limit(row) }
  }

  // Only FINI ends the path. It leaves no arc without its GOTO, and nothing can follow it.
  claim if succeeds and @is_finished { record.word.equals_no_case_ascii("fini") and @arc is none }
  claim if old @is_finished { fails }

  // A record that's wrong in several ways gets the first refusal below. These two come first
  // because they apply to skipped records too.
  if @is_finished { fail BadLine { message: "there's a record after FINI" } }
  record.refuse_if_hiding_another()

  kind = Kind.of(record.word)
  if apt_record.can_be_skipped(kind) and apt_record.is_skipped(record.word, job.ignored) {
    words.pass_over(record.values)
    return :nothing
  }

  // This is set before FINI can be refused, so that it's not also said to be missing.
  @is_finished = kind is some(:fini)

  // An arc is blamed for any record that interrupts it, even one that isn't known.
  @refuse_if_out_of_place(kind, record.word, line)
  known = kind else fail BadLine { message: "{quoted(record.word)} isn't a known record" }
  @carry_out(job, known, record.values, line)
}

inline fn Motion.refuse_if_out_of_place(self, kind: Kind?, word: [u8], line: Int) {
  if @arc is some(waiting) and kind is not some(:goto | :multax) {
    message = "the arc has {quoted(word)} on line {line}, before its GOTO"
    fail Mistake { line: waiting.line, message }
  }

  if @cycle is not none and kind is some(:circle | :units) {
    fail BadLine { message: "{quoted(word)} can't come during a cycle" }
  }
}

// Reads a record's values, and does what they say.
inline fn Motion.carry_out(edit self, job: Job, kind: Kind, values: [u8], line: Int) -> Effect {
  match kind {
    :goto => {
      @go_to(values)
      return :moves
    }
    :loadtl => return @load(job, apt_record.tool_name(values))
    :load => return @load(job, apt_record.loaded_tool_name(values))
    :units => @set_unit(job, values)
    :circle => @start_arc(values, line)
    :cycle => @set_cycle(values)
    :multax => @is_multax_off = apt_record.turns_multax_off(values)
    :fini => if not values.trim().is_empty() { fail BadLine { message: "FINI has no values" } }
  }

  :nothing
}

fn Motion.set_unit(edit self, job: Job, values: [u8]) {
  to = job.unit else fail BadLine { message: "UNITS needs a 'units' line in the job file" }
  @conversion = units.conversion(apt_record.unit(values), to)
}

fn Motion.set_cycle(edit self, values: [u8]) {
  @cycle = cycle.parse(values).map(given => {
    Cycle { depth: @length(given.depth), clearance: @length(given.clearance) }
  })
}

fn Motion.load(edit self, job: Job, name: Str) -> Effect {
  length = job.tool_length(name)
  @has_tool = true
  :tool(length)
}

fn Motion.go_to(edit self, values: [u8]) {
  claim if succeeds {
    every row in @rows { is_in_limit(row) }
  }

  // An arc has a step for each of up to 360 degrees, and a hole has three moves.
  claim if succeeds {
    if old @arc is not none {
      1 <= @rows.size <= 360
    } else if @cycle is not none {
      @rows.size == 3
    } else {
      @rows.size == 1
    }
  }

  (numbers, count) = apt_record.numbers(values)
  if count is not 3 | 6 {
    fail BadLine { message: "expected 'GOTO/x,y,z' or 'GOTO/x,y,z,i,j,k'" }
  }

  [x, y, z, i, j, k, _] = numbers
  tip = vec3(@length(x), @length(y), @length(z))
  direction = if count == 6 { words.direction(vec3(i, j, k)) } else { @direction }
  if not @has_tool { fail BadLine { message: "expected 'LOADTL/n' first" } }

  // CAM may have meant either the last direction or an upright one.
  if count == 3 and @is_multax_off and not lean.is_upright(direction) {
    message = "after MULTAX/OFF, this GOTO needs a direction, since the last isn't upright"
    fail BadLine { message }
  }

  @rows.clear()
  if @arc.take() is some(waiting) {
    @add_arc(waiting, tip, direction) catch e {
      fail Mistake { line: waiting.line, message: e.message }
    }
  } else if @cycle is some(drilling) {
    for at in drilling.hole(tip, direction) { add_move(edit @rows, at, direction, "hole") }
  } else {
    @rows.push(row_of(tip, direction))
  }

  @direction = direction
}

fn Motion.start_arc(edit self, values: [u8], line: Int) {
  (numbers, count) = apt_record.numbers(values)
  if count < 7 { fail BadLine { message: "expected 'CIRCLE/x,y,z,i,j,k,r'" } }

  [x, y, z, i, j, k, radius] = numbers
  circle = Circle {
    center: vec3(@length(x), @length(y), @length(z)),
    axis: lean.unit(words.direction(vec3(i, j, k))),
    radius: @length(radius),
  }

  last = @rows.last() else fail BadLine { message: "the arc has no move before it" }
  @arc = Arc { circle, from: vec3(last[0], last[1], last[2]), line }
}

fn Motion.add_arc(edit self, waiting: Arc, to: Vec3<F64>, direction: Vec3<F64>) {
  if (lean.unit(direction) - lean.unit(@direction)).length() > arc.noise {
    fail BadLine { message: "the arc changes the cutter's direction" }
  }

  waiting.circle.each_step(waiting.from, to, @conversion, tip => {
    add_move(edit @rows, tip, direction, "arc")
  })
}

// Adds a move that has been worked out. It has the same limit as one that's written.
fn add_move(edit rows: List<Row>, tip: Vec3<F64>, direction: Vec3<F64>, shape: Str) {
  if not (words.is_length(tip.x) and words.is_length(tip.y) and words.is_length(tip.z)) {
    fail BadLine { message: "the {shape} goes beyond ±{words.max_length}" }
  }

  rows.push(row_of(tip, direction))
}

// Returns one of the path's lengths in the job's unit.
fn Motion.length(self, given: F64) -> F64 {
  length = @conversion.apply(given)
  if not words.is_length(length) {
    when = if @conversion is :unchanged { "" } else { " once it's converted" }
    fail BadLine { message: "{given} is beyond ±{words.max_length}{when}" }
  }

  length
}
