// How C is written: as far as it has wound, or wrapped to within one turn.
import ./axes { Poses, full_turn }

pub type Notation = wound | wrapped

// Returns what's written for a position of C.
pub inline fn Notation.written(self, turn: Int) -> Int {
  match self {
    :wound => turn
    :wrapped => turn.floor_mod(full_turn)
  }
}

// Leaves a batch's poses as they're to be written.
pub fn Notation.apply(self, edit poses: Poses) {
  if self is :wound { return }
  for edit turn in poses.turn { turn = @written(turn) }
}
