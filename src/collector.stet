// Marks the tombstones that are still needed, and has the rest swept away.

import ./anchors { Pin }
import ./sequence { Sequence }
import ./version { Version }

// Removes the tombstones that aren't pinned and whose deletions are stable, and returns how many.
pub fn collect(edit sequence: Sequence, stable: Version, pins: [Pin]) -> Int {
  count = garbage_count(sequence, stable, pins)
  if count > 0 { sequence.sweep(stable, Set.of(pins.map(pin => pin.id))) }
  count
}

// Returns the number of tombstones that `collect` would remove.
pub fn garbage_count(sequence: Sequence, stable: Version, pins: [Pin]) -> Int {
  var count = 0
  sequence.each_tombstone((span, deletion) => if stable.has(deletion) { count += span.length })
  pinned = Set.of(pins.map(pin => pin.id))
  count - pinned.count(id => sequence.deletion_of(id) is some(deletion) and stable.has(deletion))
}
