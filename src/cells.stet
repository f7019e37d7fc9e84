// What a sequence stands for: a plain list with a cell for each character, and what inserting,
// deleting and sweeping do to it. The sequence's claims are in these terms. Nothing here runs.

import ./ids { CharId, EditId, Place, Span }
import ./version { Version }

// A visible character has its Unicode number, and a tombstone has the edit that deleted it.
pub spec type State = visible(Int) | deleted(EditId)
pub spec data Cell { id: CharId, state: State, is_fence: Bool }

// A visible character. Its position in the text is its index among these.
pub spec data Letter { id: CharId, char: Int }

pub spec fn letters_in(cells: [Cell]) -> [Letter] {
  cells.flat_map(cell => if cell.state is :visible(char) {
    [Letter { id: cell.id, char }]
  } else {
    []
  })
}

pub spec fn chars_of(letters: [Letter]) -> [Int] { letters.map(letter => letter.char) }

pub spec fn has_letter(letters: [Letter], letter: Letter) -> Bool {
  any each in letters { each == letter }
}

pub spec fn has_id(cells: [Cell], id: CharId) -> Bool {
  any cell in cells { cell.id == id }
}

pub spec fn are_unique(cells: [Cell]) -> Bool {
  opaque
  every at, cell in cells {
    every earlier in 0..at { cells[earlier].id != cell.id }
  }
}

// These are the cells of a new text.
pub spec fn spells(cells: [Cell], first: CharId, text: [Int]) -> Bool {
  cells.size == text.size and every at, cell in cells {
    cell.id.author == first.author
      and cell.id.time == first.time + at
      and cell.state == :visible(text[at])
      and not cell.is_fence
  }
}

// Whether a new character that arrives just left of a cell goes on to its right.
pub spec fn Cell.outranks(self, id: CharId) -> Bool { @id > id and not @is_fence }

// A new character belongs between these cells: past its neighbor, and past just those that follow
// and outrank it.
pub spec fn belongs_between(left: [Cell], right: [Cell], after: CharId?, id: CharId) -> Bool {
  has_passed(left, after, id) and not (right.first() is some(next) and next.outranks(id))
}

pub spec fn has_passed(left: [Cell], after: CharId?, id: CharId) -> Bool {
  last = left.last() else return after is none
  after == last.id or (last.outranks(id) and has_passed(left[..left.size - 1], after, id))
}

// The cells once a text has been inserted where it belongs.
pub spec fn is_inserted(
  now: [Cell],
  was: [Cell],
  after: CharId?,
  first: CharId,
  text: [Int],
) -> Bool {
  now.size == was.size + text.size and any at in 0..was.size + 1 {
    added = now[at..at + text.size]
    belongs_between(was[..at], was[at..], after, first)
      and spells(added, first, text)
      and now == was[..at] + added + was[at..]
  }
}

// The letters once a text has been typed at a position.
pub spec fn is_typed(now: [Letter], was: [Letter], position: Int, text: [Int]) -> Bool {
  0 <= position <= was.size
    and now.size == was.size + text.size
    and now[..position] == was[..position]
    and chars_of(now[position..position + text.size]) == text
    and now[position + text.size..] == was[position..]
}

// One that's already deleted keeps its first deletion.
pub spec fn with_deleted(cells: [Cell], spans: [Span], deletion: EditId) -> [Cell] {
  cells.map(cell => if cell.state is :visible(_) and covers(spans, cell.id) {
    Cell { ..cell, state: :deleted(deletion) }
  } else {
    cell
  })
}

pub spec fn covers(spans: [Span], id: CharId) -> Bool {
  any span in spans { span.has(id) }
}

pub spec fn Cell.is_stable(self, stable: Version) -> Bool {
  @state is :deleted(deletion) and stable.has(deletion)
}

// A tombstone that nothing needs.
pub spec fn Cell.is_garbage(self, stable: Version, pinned: Set<CharId>) -> Bool {
  @is_stable(stable) and not pinned.has(@id)
}

// The cells without their garbage. A fence stands in for it, unless the next cell is earlier than
// some of it: every insertion still to come is later than all of it, and so stops there anyway.
pub spec fn swept(cells: [Cell], stable: Version, pinned: Set<CharId>) -> [Cell] {
  last = cells.last() else return []
  before = cells[..cells.size - 1]
  if last.is_garbage(stable, pinned) { return swept(before, stable, pinned) }

  follows_garbage = before.last() is some(previous) and previous.is_garbage(stable, pinned)
  is_early = latest_garbage(before, stable, pinned) is some(latest) and last.id < latest
  is_fence = (last.is_fence or follows_garbage) and not is_early
  swept(before, stable, pinned) + [Cell { ..last, is_fence }]
}

pub spec fn latest_garbage(cells: [Cell], stable: Version, pinned: Set<CharId>) -> CharId? {
  last = cells.last() else return none
  latest = latest_garbage(cells[..cells.size - 1], stable, pinned)
  if last.is_garbage(stable, pinned) { max(latest else last.id, last.id) } else { latest }
}

// The number of visible characters before a cell.
pub spec fn position_in(cells: [Cell], id: CharId) -> Int {
  letters_in(cells[..cells.find_where(cell => cell.id == id) else 0]).size
}

pub spec fn has_place(cells: [Cell], place: Place) -> Bool {
  if place is :before(id) { has_id(cells, id) } else { true }
}

pub spec fn left_of(cells: [Cell], place: Place) -> [Cell] {
  :before(id) = place else return cells
  cells[..cells.find_where(cell => cell.id == id) else cells.size]
}

pub spec fn is_visible(cells: [Cell], id: CharId) -> Bool {
  any cell in cells { cell.id == id and cell.state is :visible(_) }
}

pub proof fn letters_join(left: [Cell], right: [Cell]) {
  claim letters_in(left + right) == letters_in(left) + letters_in(right)
}

// No id is on both sides of a cut, and that's all that joining two lists can spoil.
pub proof fn unique_join(left: [Cell], right: [Cell]) {
  claim are_unique(left + right)
    == (are_unique(left)
      and are_unique(right)
      and every cell in right { not has_id(left, cell.id) })
}

pub proof fn unique_around(left: [Cell], middle: [Cell], right: [Cell]) {
  claim are_unique(left + middle + right)
    == (are_unique(left + right)
      and are_unique(middle)
      and every cell in middle { not has_id(left, cell.id) and not has_id(right, cell.id) })
}

pub proof fn position_is(cells: [Cell], at: Int) {
  require are_unique(cells), 0 <= at < cells.size
  claim position_in(cells, cells[at].id) == letters_in(cells[..at]).size
  claim every other, cell in cells { other == at or cell.id != cells[at].id }
}

pub proof fn left_of_join(left: [Cell], right: [Cell], place: Place) {
  claim left_of(left + right, place)
    == if place is :before(id) and has_id(left, id) {
      left_of(left, place)
    } else {
      left + left_of(right, place)
    }
}

// The letters are the visible cells.
pub proof fn letters_are(cells: [Cell]) {
  claim letters_in(cells).size <= cells.size
  claim every letter in letters_in(cells) {
    any cell in cells { cell.id == letter.id and cell.state == :visible(letter.char) }
  }

  claim every cell in cells {
    if cell.state is :visible(char) { has_letter(letters_in(cells), Letter { id: cell.id, char }) }
  }
}

pub proof fn passes_all(left: [Cell], more: [Cell], after: CharId?, id: CharId) {
  require has_passed(left, after, id), every cell in more { cell.outranks(id) }
  claim has_passed(left + more, after, id)
  decreases more.size

  if more.size > 0 { passes_all(left, more[..more.size - 1], after, id) }
}

// A text that's later than every cell goes straight after its neighbor.
pub proof fn latest_goes_first(
  now: [Cell],
  was: [Cell],
  position: Int,
  after: CharId?,
  first: CharId,
  text: [Int],
) {
  require is_inserted(now, was, after, first, text), are_unique(was)
  require every cell in was { cell.id.time < first.time }
  require 0 <= position <= letters_in(was).size
  require after == if position == 0 { none } else { some(letters_in(was)[position - 1].id) }
  claim is_typed(letters_in(now), letters_in(was), position, text)

  prove every at in 0..was.size + 1 {
    added = now[at..at + text.size]
    if has_passed(was[..at], after, first)
        and spells(added, first, text)
        and now == was[..at] + added + was[at..] {
      is_typed(letters_in(now), letters_in(was), position, text)
    }
  } by {
    added = now[at..at + text.size]
    if at > 0 { counts_through(was, at - 1, position - 1) }
    spelled_letters(added, first, text)
    letters_join(was[..at], was[at..])
  }
}

proof fn counts_through(cells: [Cell], at: Int, position: Int) {
  require are_unique(cells), 0 <= at < cells.size, 0 <= position < letters_in(cells).size
  require cells[at].id == letters_in(cells)[position].id
  claim letters_in(cells[..at + 1]).size == position + 1

  letters_are(cells)
}

proof fn spelled_letters(cells: [Cell], first: CharId, text: [Int]) {
  require spells(cells, first, text)
  claim chars_of(letters_in(cells)) == text
  decreases cells.size

  if cells.size > 0 {
    spelled_letters(cells[..cells.size - 1], first, text[..text.size - 1])
  }
}

// A sweep keeps just the cells that aren't garbage, and leaves the text as it was.
pub proof fn sweep_keeps(cells: [Cell], stable: Version, pinned: Set<CharId>) {
  spec kept = swept(cells, stable, pinned)
  claim letters_in(kept) == letters_in(cells)
  claim kept.size == cells.size - cells.count(cell => cell.is_garbage(stable, pinned))
  claim every cell in kept {
    not cell.is_garbage(stable, pinned)
      and any was in cells { was.id == cell.id and was.state == cell.state }
  }

  claim every was in cells {
    was.is_garbage(stable, pinned)
      or any cell in kept { was.id == cell.id and was.state == cell.state }
  }

  decreases cells.size

  if cells.size > 0 { sweep_keeps(cells[..cells.size - 1], stable, pinned) }
}

pub proof fn latest_garbage_is(cells: [Cell], stable: Version, pinned: Set<CharId>) {
  spec latest = latest_garbage(cells, stable, pinned)
  claim every cell in cells {
    not cell.is_garbage(stable, pinned) or (latest is some(id) and cell.id.time <= id.time)
  }

  claim latest is none
    or any cell in cells { cell.is_garbage(stable, pinned) and latest == cell.id }

  decreases cells.size

  if cells.size > 0 { latest_garbage_is(cells[..cells.size - 1], stable, pinned) }
}

pub proof fn ids_are_apart(cells: [Cell]) {
  require are_unique(cells)
  claim every cell in cells {
    every other in cells { other.id != cell.id or other == cell }
  }
}

pub proof fn letters_are_unique(cells: [Cell]) {
  spec letters = letters_in(cells)

  require are_unique(cells)

  claim every at, letter in letters {
    every earlier in 0..at { letters[earlier].id != letter.id }
  }

  decreases cells.size

  if cells.last() is some(last) {
    before = cells[..cells.size - 1]
    letters_are_unique(before)
  }
}

pub proof fn sweeps_nothing(cells: [Cell], stable: Version, pinned: Set<CharId>) {
  require every cell in cells { not cell.is_garbage(stable, pinned) }
  claim swept(cells, stable, pinned) == cells and latest_garbage(cells, stable, pinned) is none
  decreases cells.size

  if cells.size > 0 { sweeps_nothing(cells[..cells.size - 1], stable, pinned) }
}

pub proof fn position_after_push(cells: [Cell], last: Cell, id: CharId) {
  require has_id(cells + [last], id)
  claim position_in(cells + [last], id)
    == if has_id(cells, id) { position_in(cells, id) } else { letters_in(cells).size }
}

pub proof fn sweep_moves_nothing(cells: [Cell], stable: Version, pinned: Set<CharId>) {
  require are_unique(cells)
  claim every cell in swept(cells, stable, pinned) {
    position_in(swept(cells, stable, pinned), cell.id) == position_in(cells, cell.id)
  } by {
    sweep_leaves(cells, stable, pinned, cell.id)
  }
}

proof fn sweep_leaves(cells: [Cell], stable: Version, pinned: Set<CharId>, id: CharId) {
  spec kept = swept(cells, stable, pinned)

  require are_unique(cells), has_id(kept, id)

  claim position_in(kept, id) == position_in(cells, id)

  decreases cells.size

  before = cells[..cells.size - 1]
  sweep_keeps(before, stable, pinned)
  if has_id(swept(before, stable, pinned), id) { sweep_leaves(before, stable, pinned, id) }
}

// A deletion removes no cell, and hides just the characters that it names.
pub proof fn deletion_keeps(was: [Cell], spans: [Span], deletion: EditId) {
  spec now = with_deleted(was, spans, deletion)
  claim every id: CharId { has_id(now, id) == has_id(was, id) }
  claim every letter in letters_in(now) {
    has_letter(letters_in(was), letter) and not covers(spans, letter.id)
  }

  letters_are(was)
}

pub proof fn deletes_one_more(was: [Cell], spans: [Span], at: Int, deletion: EditId) {
  require 0 <= at < spans.size
  claim with_deleted(with_deleted(was, spans[..at], deletion), [spans[at]], deletion)
    == with_deleted(was, spans[..at + 1], deletion)
}
