// Follows an APT path one record at a time, and works out the moves that each one makes.
import vectors { Vec3, vec3 }
import ./apt_record { Kind, Record, quoted }
import ./job { Job }
import ./layout { Row, row_of }
import ./units { Conversion }
import ./words { BadLine }

// What a record does to the path. A tool is given by its length.
pub type Effect = moves | tool(F64) | nothing

// What the records so far have left in force. `rows` has the moves of the latest GOTO.
pub type Motion {
  pub readonly rows: List<Row> = [],
  direction: Vec3<F64> = vec3(0.0, 0.0, 1.0),
  conversion: Conversion = :unchanged,
  has_tool: Bool,
  pub readonly is_finished: Bool = false,
}

pub fn Motion.new(job: Job) -> Motion { Motion { has_tool: job.only_tool() is not none } }

pub fn Motion.follow(edit self, job: Job, record: Record) -> Effect {
  if @is_finished { fail BadLine { message: "there's a record after FINI" } }

  kind = Kind.of(record.word)
  if kind is none and apt_record.is_skipped(record.word, job.ignored) {
    words.pass_over(record.values)
    return :nothing
  }

  match kind else fail BadLine { message: "{quoted(record.word)} isn't a known record" } {
    :goto => {
      @go_to(record.values)
      return :moves
    }
    :loadtl => return @load(job, apt_record.tool_name(record.values))
    :load => return @load(job, apt_record.loaded_tool_name(record.values))
    :units => {
      to = job.unit else fail BadLine { message: "UNITS needs a 'units' line in the job file" }
      @conversion = units.conversion(apt_record.unit(record.values), to)
    }
    :fini => {
      if not record.values.trim().is_empty() { fail BadLine { message: "FINI has no values" } }
      @is_finished = true
    }
  }

  :nothing
}

fn Motion.load(edit self, job: Job, name: Str) -> Effect {
  length = job.tool_length(name)
  @has_tool = true
  :tool(length)
}

fn Motion.go_to(edit self, values: [u8]) {
  (numbers, count) = apt_record.numbers(values)
  if count is not 3 | 6 {
    fail BadLine { message: "expected 'GOTO/x,y,z' or 'GOTO/x,y,z,i,j,k'" }
  }

  [x, y, z, i, j, k] = numbers
  tip = vec3(@length(x), @length(y), @length(z))
  if count == 6 { @direction = words.direction(vec3(i, j, k)) }
  if not @has_tool { fail BadLine { message: "expected 'LOADTL/n' first" } }

  @rows.clear()
  @rows.push(row_of(tip, @direction))
}

// Returns one of the path's lengths in the job's unit.
fn Motion.length(self, given: F64) -> F64 {
  length = @conversion.apply(given)
  if not words.is_length(length) {
    when = if @conversion is :unchanged { "" } else { " once it's converted" }
    fail BadLine { message: "{given} is beyond ±{words.max_length}{when}" }
  }

  length
}
