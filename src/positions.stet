// Writes a plan's axis positions as CSV.
import ./axes { Axis, counts_text }
import ./choice { Plan }
import ./job { Machine }
import ./toolpath { Move }

pub fn write<E>(machine: Machine, moves: [Move], plan: Plan, add: fn([u8]) fails E) {
  add("move,line,X,Y,Z,{machine.letter(:tilt)},C\n")
  for at, pose in plan.poses {
    add("{at + 1},{moves[at].line},{Axis.all.map(axis => counts_text(pose.at(axis))).join(",")}\n")
  }
}
