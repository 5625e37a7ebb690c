// Lists the whole path's swings, and only unpacks the batches that could have one.
part of convert

// An abrupt move, by its index in the path, with the angles before and after it.
pub data Swing { at: Int, line: Int, tilts: (i32, i32), turns: (Int, Int) }

pub spec fn Converter.is_abrupt(self, way: Way, max_swing: Int, move: Int) -> Bool {
  move >= 1
    and (swings.is_jump(@tilt(way, move - 1), @tilt(way, move), max_swing)
      or swings.is_jump(@turn(way, move - 1), @turn(way, move), max_swing))
}

// Says that a list has each abrupt move in `from..to` once and in order, with its line and its
// angles, and no other move.
pub spec fn Converter.lists_swings(
  self,
  way: Way,
  max_swing: Int,
  from: Int,
  to: Int,
  list: [Swing],
) -> Bool {
  (every swing in list {
    from <= swing.at < to and @is_abrupt(way, max_swing, swing.at) and @describes(way, swing)
  })
    and (every move in from..to {
      if @is_abrupt(way, max_swing, move) {
        any swing in list { swing.at == move }
      }
    })
    and every later in 0..list.size {
      every earlier in 0..later { list[earlier].at < list[later].at }
    }
}

pub spec fn Converter.describes(self, way: Way, swing: Swing) -> Bool {
  swing.line == @path.line(swing.at)
    and swing.tilts.0 == @tilt(way, swing.at - 1)
    and swing.tilts.1 == @tilt(way, swing.at)
    and swing.turns.0 == @turn(way, swing.at - 1)
    and swing.turns.1 == @turn(way, swing.at)
}

pub fn Converter.swings(self, way: Way, max_swing: Int) -> List<Swing> {
  require max_swing >= 0
  claim @lists_swings(way, max_swing, 0, @path.size, result)

  var found = List<Swing>()
  all = parts.split(@path)
  for n, more in parallel.map(all, part => @swings_in_part(part, way, max_swing)) {
    invariant @lists_swings(way, max_swing, 0, parts.moves_before(all, n), found)

    found.extend(more)
  }

  found
}

fn Converter.swings_in_part(self, part: Part, way: Way, max_swing: Int) -> List<Swing> {
  require max_swing >= 0
  proved require part.is_in(@path)
  claim @lists_swings(way, max_swing, part.from, part.to, result)

  var found = List<Swing>()
  for n in part.first_batch..part.end_batch {
    invariant @lists_swings(way, max_swing, part.from, @path.moves_before(n), found)

    more = if @is_smooth(n, way, max_swing) {
      List<Swing>()
    } else {
      @swings_in_batch(n, way, max_swing)
    }

    proof toolpath.starts_rise(@path, part.first_batch, n)
    found.extend(more)
  }

  found
}

// Returns the tilt and C at the move before a batch. The path's first move has none, and stands in
// for it.
fn Converter.angles_before(self, n: Int, way: Way) -> (i32, Int) {
  require 0 <= n < @path.batches.size
  spec before = max(@path.batches[n].start - 1, 0)
  claim result.0 == @tilt(way, before) and result.1 == @turn(way, before)

  proof toolpath.has_moves(@path, max(n - 1, 0))
  (batch, shifts) = (@path.batches[max(n - 1, 0)], @windings[Int(way)].shifts)
  if n == 0 {
    return (way.sign * batch.outline(:tilt).first, batch.course + shifts.at(0))
  }

  (way.sign * batch.outline(:tilt).last, batch.last_course() + shifts.at(batch.end() - 1))
}

// Tells from its outlines that a batch has no swing, or else returns false.
fn Converter.is_smooth(self, n: Int, way: Way, max_swing: Int) -> Bool {
  require 0 <= n < @path.batches.size
  claim if result {
    every move in @path.moves_before(n)..@path.moves_before(n + 1) {
      not @is_abrupt(way, max_swing, move)
    }
  }

  proof toolpath.has_moves(@path, n)
  (batch, shifts) = (@path.batches[n], @windings[Int(way)].shifts)
  (tilt, turn) = (batch.outline(:tilt), batch.outline(:turn))
  (tilt_before, turn_before) = @angles_before(n, way)
  (Int(way.sign) * tilt.first - tilt_before).abs() <= max_swing
    and (batch.course + shifts.at(batch.start) - turn_before).abs() <= max_swing
    and max(tilt.max_step(), turn.max_step()) <= max_swing
    and shifts.is_steady(batch.start, batch.end())
}

fn Converter.swings_in_batch(self, n: Int, way: Way, max_swing: Int) -> List<Swing> {
  require 0 <= n < @path.batches.size, max_swing >= 0
  claim @lists_swings(way, max_swing, @path.moves_before(n), @path.moves_before(n + 1), result)

  proof toolpath.has_moves(@path, n)
  (batch, poses) = (@path.batches[n], @angles(n, way))
  (tilt_before, turn_before) = @angles_before(n, way)
  var tilts: List<i32> = [tilt_before], turns: List<Int> = [turn_before]
  tilts.extend(poses.tilt[..batch.size])
  turns.extend(poses.turn[..batch.size])

  places = swings.find(tilts, turns, max_swing)
  prove every move in batch.start..batch.start + batch.size {
    @is_abrupt(way, max_swing, move) == places.has(move - batch.start + 1)
  }

  places.map(at => Swing {
    at: batch.start + at - 1,
    line: batch.line(at - 1),
    tilts: (tilts[at - 1], tilts[at]),
    turns: (turns[at - 1], turns[at]),
  })
}
