// Marks the tombstones that are still needed, and has the rest swept away.

import ./anchors { Anchors }
import ./cells { Cell, has_place, is_visible, left_of, letters_in, position_in, swept }
import ./cells as plain
import ./ids { CharId, Place }
import ./sequence { Sequence }
import ./version { Version }

// A visible character, a tombstone whose deletion isn't stable, or one that marks a place.
pub spec fn is_needed(cell: Cell, stable: Version, anchors: Anchors) -> Bool {
  not (cell.state is :deleted(deletion) and stable.has(deletion)) or anchors.is_pinned(cell.id)
}

// What a collection does to a sequence.
pub spec fn is_collected(now: Sequence, was: Sequence, stable: Version, anchors: Anchors) -> Bool {
  // The text is the same, and each of its characters has the same id.
  now.letters() == was.letters()
    // All that was needed is still here, and nothing else is.
    and every cell in was.cells() { now.holds(cell.id) == is_needed(cell, stable, anchors) }
    and every cell in now.cells() {
      any before in was.cells() { before.id == cell.id and before.state == cell.state }
    }
    // Nothing has moved.
    and every cell in now.cells() {
      position_in(now.cells(), cell.id) == position_in(was.cells(), cell.id)
    }
    // The fences are those that proved.stet shows to be enough.
    and any pinned: Set<CharId> { now.cells() == swept(was.cells(), stable, pinned) }
}

// A place has the same cells on its left, but for those that were swept away.
pub spec fn has_kept_place(
  now: Sequence,
  place: Place,
  was: Sequence,
  earlier: Place,
  stable: Version,
) -> Bool {
  left = left_of(was.cells(), earlier)
  has_place(now.cells(), place)
    and letters_in(left_of(now.cells(), place)) == letters_in(left)
    and any pinned: Set<CharId> {
      now.cells() == swept(was.cells(), stable, pinned)
        and left_of(now.cells(), place) == swept(left, stable, pinned)
    }
}

// A horizon has risen to the time of the latest character that was removed, and no further.
pub spec fn has_risen(horizon: Int, earlier: Int, now: Sequence, was: Sequence) -> Bool {
  horizon >= earlier
    and every cell in was.cells() { now.holds(cell.id) or cell.id.time <= horizon }
    and (horizon == earlier
      or any cell in was.cells() { not now.holds(cell.id) and cell.id.time == horizon })
}

// Removes the tombstones that aren't pinned and whose deletions are stable, and returns how many.
pub fn collect(
  edit sequence: Sequence,
  edit horizon: Size,
  stable: Version,
  anchors: Anchors,
  edit place: Place,
) -> Int {
  proved require every id: CharId { not anchors.is_pinned(id) or sequence.holds(id) }
  proved require has_place(sequence.cells(), place)
  claim is_collected(sequence, old sequence, stable, anchors)
  claim has_kept_place(sequence, place, old sequence, old place, stable)
  claim has_risen(horizon, old horizon, sequence, old sequence)
  claim result == old sequence.tombstone_count - sequence.tombstone_count

  spec was = sequence.cells()
  spec left = left_of(was, place)
  pinned = anchors.pinned()
  count = garbage_count(sequence, stable, pinned)
  if count > 0 and sequence.sweep(stable, pinned, edit place) is some(latest) {
    horizon = max(horizon, latest.time)
  }

  proof {
    if count == 0 { plain.sweeps_nothing(was, stable, pinned) }
    plain.sweep_keeps(was, stable, pinned)
    plain.sweep_keeps(left, stable, pinned)
    plain.sweep_moves_nothing(was, stable, pinned)
    plain.latest_garbage_is(was, stable, pinned)
    sequence.counts_add_up()
  }

  count
}

// Returns the number of tombstones that `collect` would remove.
pub fn garbage_count(sequence: Sequence, stable: Version, pinned: Set<CharId>) -> Size {
  proved require every id in pinned { sequence.holds(id) }
  spec cells = sequence.cells()
  claim result == cells.count(cell => cell.is_garbage(stable, pinned))

  var count: Int = sequence.stable_count(stable)
  for id in pinned {
    invariant count == cells.count(
      cell => cell.is_stable(stable) and (_rest.has(cell.id) or not pinned.has(cell.id))
    )

    proof {
      at = cells.find_where(cell => cell.id == id) else 0
      plain.position_is(cells, at)
    }

    if sequence.deletion_of(id) is some(deletion) and stable.has(deletion) { count -= 1 }
  }

  count
}
