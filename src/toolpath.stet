// The path file, which has a line for each move and for each change of tool.
import vectors { Vec3, vec3 }
import ./words { BadLine, Mistake }

// Where a move ends, in the part's coordinates. `direction` is a unit vector from the cutter's tip
// toward the spindle, and `line` is the move's line in the file.
pub data Move { tip: Vec3<F64>, direction: Vec3<F64>, tool_length: F64, line: Int }

pub fn parse(file: [u8], tool_lengths: Map<Text, F64>) -> List<Move> {
  var moves = List<Move>(), line = 0

  // If the job has only one tool, the path needn't name it.
  var tool_length: F64? = if tool_lengths.size == 1 { tool_lengths.values()[0] } else { none }
  for text in words.without_byte_order_mark(file).split('\n') {
    line += 1
    {
      match words.split(text) {
        [] => {}
        ["tool", name] => {
          tool_length = tool_lengths.get(name)
            else fail BadLine { message: "the job file has no tool {name}" }
        }
        [x, y, z, i, j, k] => moves.push(Move {
          tip: words.point(x, y, z),
          direction: unit_direction(vec3(words.number(i), words.number(j), words.number(k))),
          tool_length: tool_length else fail BadLine { message: "expected 'tool NAME' first" },
          line,
        })
        else => fail BadLine { message: "expected 'X Y Z I J K' or 'tool NAME'" }
      }
    } catch e {
      fail Mistake { line, message: e.message }
    }
  }

  if moves.is_empty() { fail Mistake { line: none, message: "there are no moves" } }
  moves
}

fn unit_direction(given: Vec3<F64>) -> Vec3<F64> {
  largest = given.max_abs_component()
  if largest == 0.0 { fail BadLine { message: "the direction is 0 0 0" } }

  // Dividing first keeps the squares of a huge or a tiny vector in range.
  scaled = vec3(given.x / largest, given.y / largest, given.z / largest)
  scaled.scale(1.0 / scaled.length())
}
