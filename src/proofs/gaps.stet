// Why fences are enough. Two lists of cells behave alike if they're the same `without` the
// collected characters, and inserting, deleting and sweeping all keep them so.

import ../cells {
  Cell, are_unique, belongs_between, has_id, has_passed, has_place, latest_garbage, left_of,
  letters_in, position_in, swept, with_deleted,
}
import ../cells as plain
import ../ids { CharId, EditId, Place, Span }
import ../version { Version }

pub spec fn is_gone(id: CharId, gone: [CharId]) -> Bool {
  any each in gone { each == id }
}

pub spec fn is_later(id: CharId, gone: [CharId]) -> Bool {
  every each in gone { each < id }
}

spec fn ends_gone(cells: [Cell], gone: [CharId]) -> Bool {
  cells.last() is some(last) and is_gone(last.id, gone)
}

// The other cells, with a fence just where one could matter to an insertion that's later than all
// that's gone.
pub spec fn without(cells: [Cell], gone: [CharId]) -> [Cell] {
  last = cells.last() else return []
  before = cells[..cells.size - 1]
  if is_gone(last.id, gone) { return without(before, gone) }

  is_fence = (last.is_fence or ends_gone(before, gone)) and is_later(last.id, gone)
  without(before, gone) + [Cell { ..last, is_fence }]
}

pub spec fn is_same_place(
  few: [Cell],
  one: Place,
  all: [Cell],
  other: Place,
  gone: [CharId],
) -> Bool {
  without(left_of(few, one), gone) == without(left_of(all, other), gone)
}

pub proof fn keeps_the_rest(cells: [Cell], gone: [CharId]) {
  claim every id: CharId {
    has_id(without(cells, gone), id) == (has_id(cells, id) and not is_gone(id, gone))
  }

  decreases cells.size

  if cells.size > 0 { keeps_the_rest(cells[..cells.size - 1], gone) }
}

proof fn stays_unique(cells: [Cell], gone: [CharId]) {
  require are_unique(cells)
  claim are_unique(without(cells, gone))
  decreases cells.size

  if cells.last() is some(last) {
    before = cells[..cells.size - 1]
    stays_unique(before, gone)
  }
}

pub proof fn shows_alike(cells: [Cell], gone: [CharId]) {
  require every letter in letters_in(cells) { not is_gone(letter.id, gone) }
  claim letters_in(without(cells, gone)) == letters_in(cells)
  decreases cells.size

  if cells.last() is some(last) { shows_alike(cells[..cells.size - 1], gone) }
}

pub proof fn places_alike(cells: [Cell], gone: [CharId], id: CharId) {
  spec kept = without(cells, gone)

  require every letter in letters_in(cells) { not is_gone(letter.id, gone) }
  require has_id(cells, id), not is_gone(id, gone)

  claim position_in(kept, id) == position_in(cells, id)

  decreases cells.size

  before = cells[..cells.size - 1]
  keeps_the_rest(before, gone)
  shows_alike(before, gone)
  if has_id(before, id) { places_alike(before, gone, id) }
}

pub proof fn drops_more(cells: [Cell], fewer: [CharId], gone: [CharId]) {
  require every id in fewer { is_gone(id, gone) }
  claim without(without(cells, fewer), gone) == without(cells, gone)
  claim ends_gone(cells, gone)
    == (ends_gone(cells, fewer) or ends_gone(without(cells, fewer), gone))
  decreases cells.size

  if cells.last() is some(last) {
    before = cells[..cells.size - 1]
    drops_more(before, fewer, gone)
  }
}

pub proof fn sweeps_alike(cells: [Cell], stable: Version, pinned: Set<CharId>, gone: [CharId]) {
  spec kept = swept(cells, stable, pinned)

  require every cell in cells {
    not cell.is_garbage(stable, pinned) or is_gone(cell.id, gone)
  }

  claim without(kept, gone) == without(cells, gone)
  claim ends_gone(cells, gone)
    == (ends_gone(kept, gone) or (cells.last() is some(last) and last.is_garbage(stable, pinned)))
  claim if latest_garbage(cells, stable, pinned) is some(latest) { is_gone(latest, gone) }

  decreases cells.size

  if cells.last() is some(last) {
    before = cells[..cells.size - 1]
    sweeps_alike(before, stable, pinned, gone)
  }
}

pub proof fn deletes_alike(cells: [Cell], spans: [Span], deletion: EditId, gone: [CharId]) {
  spec now = with_deleted(cells, spans, deletion)
  claim without(now, gone) == with_deleted(without(cells, gone), spans, deletion)

  decreases cells.size

  if cells.size > 0 {
    before = cells[..cells.size - 1]
    deletes_alike(before, spans, deletion, gone)
  }
}

// An insertion belongs at `a` in one list and at `b` in the other, and those are the same place.
pub proof fn inserts_alike(
  few: [Cell],
  a: Int,
  all: [Cell],
  b: Int,
  added: [Cell],
  after: CharId?,
  id: CharId,
  gone: [CharId],
) {
  require 0 <= a <= few.size, belongs_between(few[..a], few[a..], after, id)
  require 0 <= b <= all.size, belongs_between(all[..b], all[b..], after, id)
  require without(few, gone) == without(all, gone), are_unique(all), is_later(id, gone)
  require if after is some(neighbor) { not is_gone(neighbor, gone) }
  require every cell in added { not is_gone(cell.id, gone) }
  claim without(few[..a] + added + few[a..], gone) == without(all[..b] + added + all[b..], gone)
  claim without(few[..a], gone) == without(all[..b], gone)

  cuts_alike(few[..a], added, few[a..], after, id, gone)
  cuts_alike(all[..b], added, all[b..], after, id, gone)
  stays_unique(all, gone)
  both = without(all, gone)
  one = without(few[..a], gone).size
  other = without(all[..b], gone).size
  if one < other { stops_once(both, one, other, after, id) }
  if other < one { stops_once(both, other, one, after, id) }
}

proof fn cuts_alike(
  left: [Cell],
  added: [Cell],
  right: [Cell],
  after: CharId?,
  id: CharId,
  gone: [CharId],
) {
  require belongs_between(left, right, after, id), is_later(id, gone)
  require if after is some(neighbor) { not is_gone(neighbor, gone) }
  require every cell in added { not is_gone(cell.id, gone) }
  claim belongs_between(without(left, gone), without(right, gone), after, id)
  claim without(left + right, gone) == without(left, gone) + without(right, gone)
  claim without(left + added + right, gone)
    == without(left, gone) + without(added, gone) + without(right, gone)

  passes_alike(left, after, id, gone)
  stops_alike(right, id, gone)
  joins(left, right, gone)
}

proof fn joins(left: [Cell], right: [Cell], gone: [CharId]) {
  require not ends_gone(left, gone)
  claim without(left + right, gone) == without(left, gone) + without(right, gone)
  decreases right.size

  if right.size > 0 {
    before = right[..right.size - 1]
    joins(left, before, gone)
  }
}

// Nothing that an insertion passes is gone.
proof fn passes_alike(left: [Cell], after: CharId?, id: CharId, gone: [CharId]) {
  require has_passed(left, after, id), is_later(id, gone)
  require if after is some(neighbor) { not is_gone(neighbor, gone) }
  claim has_passed(without(left, gone), after, id) and not ends_gone(left, gone)
  decreases left.size

  if left.last() is some(last) {
    if after != last.id { passes_alike(left[..left.size - 1], after, id, gone) }
  }
}

// If a tombstone stopped an insertion, the next cell that's left does too.
proof fn stops_alike(right: [Cell], id: CharId, gone: [CharId]) {
  require is_later(id, gone), not (right.first() is some(next) and next.outranks(id))
  claim not (without(right, gone).first() is some(next) and next.outranks(id))
  claim right.size == 0 or without(right, gone).size > 0 or ends_gone(right, gone)
  decreases right.size

  if right.size > 0 { stops_alike(right[..right.size - 1], id, gone) }
}

// An insertion belongs in only one place.
proof fn stops_once(cells: [Cell], at: Int, later: Int, after: CharId?, id: CharId) {
  require are_unique(cells), 0 <= at < later <= cells.size
  require belongs_between(cells[..at], cells[at..], after, id)
  claim not has_passed(cells[..later], after, id)
  decreases later

  has_neighbor(cells[..at], after, id)
  if at < later - 1 { stops_once(cells, at, later - 1, after, id) }
}

proof fn has_neighbor(left: [Cell], after: CharId?, id: CharId) {
  require has_passed(left, after, id)
  claim if after is some(neighbor) { has_id(left, neighbor) }
  decreases left.size

  if left.last() is some(last) and after != last.id {
    has_neighbor(left[..left.size - 1], after, id)
  }
}

pub proof fn left_alike(cells: [Cell], gone: [CharId], id: CharId) {
  require has_id(cells, id), not is_gone(id, gone)
  claim without(left_of(cells, :before(id)), gone) == left_of(without(cells, gone), :before(id))
  decreases cells.size

  before = cells[..cells.size - 1]
  keeps_the_rest(before, gone)
  if has_id(before, id) { left_alike(before, gone, id) }
}

pub proof fn deletion_moves_no_place(
  cells: [Cell],
  place: Place,
  spans: [Span],
  deletion: EditId,
  gone: [CharId],
) {
  claim without(left_of(with_deleted(cells, spans, deletion), place), gone)
    == with_deleted(without(left_of(cells, place), gone), spans, deletion)

  prove left_of(with_deleted(cells, spans, deletion), place)
    == with_deleted(left_of(cells, place), spans, deletion)

  deletes_alike(left_of(cells, place), spans, deletion, gone)
}

// An insertion lands on the same side of a place in both lists.
pub proof fn moves_places_alike(
  few: [Cell],
  a: Int,
  one: Place,
  all: [Cell],
  b: Int,
  other: Place,
  added: [Cell],
  after: CharId?,
  id: CharId,
  gone: [CharId],
) {
  require 0 <= a <= few.size, belongs_between(few[..a], few[a..], after, id)
  require 0 <= b <= all.size, belongs_between(all[..b], all[b..], after, id)
  require without(few[..a], gone) == without(all[..b], gone), is_later(id, gone)
  require if after is some(neighbor) { not is_gone(neighbor, gone) }
  require every cell in added {
    not is_gone(cell.id, gone) and not has_id(few, cell.id) and not has_id(all, cell.id)
  }

  require has_place(few, one), has_place(all, other), is_same_place(few, one, all, other, gone)
  claim is_same_place(few[..a] + added + few[a..], one, all[..b] + added + all[b..], other, gone)

  moves_place(few[..a], added, few[a..], one, gone)
  moves_place(all[..b], added, all[b..], other, gone)
}

// An insertion never follows a cell that's gone, so the others say which side of a place it's on.
proof fn moves_place(left: [Cell], added: [Cell], right: [Cell], place: Place, gone: [CharId]) {
  spec was = without(left_of(left + right, place), gone)
  spec cut = without(left, gone).size

  require not ends_gone(left, gone), has_place(left + right, place)
  require every cell in added {
    not is_gone(cell.id, gone) and not has_id(left + right, cell.id)
  }

  claim without(left_of(left + added + right, place), gone)
    == if was.size < cut { was } else { was[..cut] + without(added, gone) + was[cut..] }

  plain.left_of_join(left + added, right, place)
  if place is :before(id) and has_id(left, id) {
    never_shrinks(left[..left.size - 1], left_of(left, place).size, gone)
  } else {
    joins(left, left_of(right, place), gone)
    joins(left + added, left_of(right, place), gone)
  }
}

proof fn never_shrinks(cells: [Cell], count: Int, gone: [CharId]) {
  require 0 <= count <= cells.size
  claim without(cells[..count], gone).size <= without(cells, gone).size
  decreases cells.size

  if count < cells.size { never_shrinks(cells[..cells.size - 1], count, gone) }
}
