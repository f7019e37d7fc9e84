// A copy that collects shows exactly the same text as one that gets the same edits and never does.
//
// This file is only here for that proof, and the package's users can't import it. It calls the real
// code, for two drafts side by side, and the claims on `Twins` hold after any mix of those calls.

import ./src/cells {
  Cell, belongs_between, has_place, is_visible, left_of, letters_in, position_in, spells, swept,
}
import ./src/cells as plain
import ./src/draft { Draft }
import ./src/edits { Change, Edit }
import ./src/ids { CharId, Place, Span }
import ./src/proofs/gaps { is_gone, is_later, is_same_place, without }
import ./src/proofs/gaps
import ./src/version { Version }

pub type Twins {
  collecting: Draft,
  hoarding: Draft,

  // The characters that have been collected.
  gone: ProofOnly<List<CharId>>,

  // Where each would put the text of an undo.
  collecting_place: Place = :end,
  hoarding_place: Place = :end,
}
  // They have the same text, in which each character has the same id.
  claim @collecting.sequence.letters() == @hoarding.sequence.letters()

  // They have the same cursors and comments. `places_agree` adds that those are in the same places.
  claim identical(@collecting.anchors, @hoarding.anchors)
  claim identical(@collecting.clock, @hoarding.clock)

  // They'll put any later insertion in the same place.
  claim without(@collecting.sequence.cells(), @gone) == without(@hoarding.sequence.cells(), @gone)
  claim every id in @gone {
    not @collecting.sequence.holds(id) and @hoarding.clock.has_given(id)
  }
  claim @collecting.sequence.cells().size <= @hoarding.sequence.cells().size

  // And any undo. See `undos_agree`.
  claim has_place(@collecting.sequence.cells(), @collecting_place)
    and has_place(@hoarding.sequence.cells(), @hoarding_place)
  claim is_same_place(
    @collecting.sequence.cells(),
    @collecting_place,
    @hoarding.sequence.cells(),
    @hoarding_place,
    @gone,
  )

  // The horizon is just far enough on to keep out any earlier one.
  claim every id in @gone { id.time <= @collecting.horizon }
  claim @collecting.horizon == @hoarding.horizon
    or any id in @gone { id.time == @collecting.horizon }

pub fn Twins.new(take draft: Draft) -> Twins {
  Twins { collecting: draft, hoarding: draft, gone: proof_only([]) }
}

// An edit takes account of a character's deletion if it doesn't name it, and only adds later ones.
pub spec fn heeds(change: Change, id: CharId) -> Bool {
  not change.names(id)
    and if change is :insert(insertion) { insertion.time > id.time } else { true }
}

// `Document.collect` waits until each edit still to come was made knowing of the deletions that it
// collects. Each of those edits heeds them, whatever its author's copy has done in between.
pub proof fn knowing_is_heeding(deleted: Draft, later: Draft, change: Change, id: CharId) {
  require deleted.has_buried(id), later.follows(deleted), later.could_make(change)
  claim heeds(change, id)
}

// Collecting never makes a copy refuse such an edit.
pub proof fn Twins.heeding_is_enough(self, next: Edit) {
  require @hoarding.can_apply(next), every id in @gone { heeds(next.change, id) }
  claim @collecting.can_apply(next)

  gaps.keeps_the_rest(@collecting.sequence.cells(), @gone)
  gaps.keeps_the_rest(@hoarding.sequence.cells(), @gone)
}

// They stay alike after any edit that neither refuses, whatever its author knew or had forgotten.
pub fn Twins.apply(edit self, next: Edit) {
  proved require @hoarding.can_apply(next) and @collecting.can_apply(next)

  spec few = @collecting.sequence.cells()
  spec all = @hoarding.sequence.cells()
  proof {
    gaps.keeps_the_rest(few, @gone)
    gaps.keeps_the_rest(all, @gone)
    plain.letters_are(few)
  }

  @collecting.apply(next)
  @hoarding.apply(next)
  proof {
    if next.change is :delete(spans) {
      gaps.deletes_alike(few, spans, next.id, @gone)
      gaps.deletes_alike(all, spans, next.id, @gone)
      gaps.deletion_moves_no_place(few, @collecting_place, spans, next.id, @gone)
      gaps.deletion_moves_no_place(all, @hoarding_place, spans, next.id, @gone)
    }

    if next.change is :insert(insertion) {
      first = CharId { time: insertion.time, author: next.id.author }
      text = utf8_chars(insertion.text)
      prove every a in 0..few.size + 1 {
        every b in 0..all.size + 1 {
          one = @collecting.sequence.cells()[a..a + text.size]
          other = @hoarding.sequence.cells()[b..b + text.size]
          if belongs_between(few[..a], few[a..], insertion.after, first)
              and belongs_between(all[..b], all[b..], insertion.after, first)
              and spells(one, first, text)
              and spells(other, first, text) {
            without(few[..a] + one + few[a..], @gone) == without(all[..b] + other + all[b..], @gone)
              and is_same_place(
                few[..a] + one + few[a..],
                @collecting_place,
                all[..b] + other + all[b..],
                @hoarding_place,
                @gone,
              )
          }
        }
      } by {
        added = @collecting.sequence.cells()[a..a + text.size]
        prove added == @hoarding.sequence.cells()[b..b + text.size]
        gaps.inserts_alike(few, a, all, b, added, insertion.after, first, @gone)
        gaps.moves_places_alike(
          few, a, @collecting_place, all, b, @hoarding_place, added, insertion.after, first, @gone,
        )
      }
    }

    prove without(@collecting.sequence.cells(), @gone) == without(@hoarding.sequence.cells(), @gone)
    prove every id in @gone { not @collecting.sequence.holds(id) }
    gaps.shows_alike(@collecting.sequence.cells(), @gone)
    gaps.shows_alike(@hoarding.sequence.cells(), @gone)
  }
}

// Only one collects, whenever it likes.
pub fn Twins.collect(edit self, stable: Version) {
  spec few = @collecting.sequence.cells()
  spec all = @hoarding.sequence.cells()
  spec was_gone = @gone
  spec left = left_of(few, @collecting_place)
  _ = @collecting.collect(stable, edit @collecting_place)
  spec removed = few.filter(cell => not @collecting.sequence.holds(cell.id))
  @gone = proof_only(@gone + removed.map(cell => cell.id))
  proof {
    gaps.drops_more(few, was_gone, @gone)
    gaps.drops_more(all, was_gone, @gone)
    gaps.drops_more(left, was_gone, @gone)
    gaps.drops_more(left_of(all, @hoarding_place), was_gone, @gone)
    prove every pinned: Set<CharId> {
      if @collecting.sequence.cells() == swept(few, stable, pinned) {
        without(@collecting.sequence.cells(), @gone) == without(few, @gone)
          and @collecting.sequence.cells().size <= few.size
          and without(swept(left, stable, pinned), @gone) == without(left, @gone)
      }
    } by {
      plain.sweep_keeps(few, stable, pinned)
      gaps.sweeps_alike(few, stable, pinned, @gone)
      gaps.sweeps_alike(left, stable, pinned, @gone)
    }
  }
}

// Both put an undo's place at a visible character, as `Document.delete` does just before it goes.
pub fn Twins.mark(edit self, position: Int) {
  proved require 0 <= position < @hoarding.sequence.length()

  id = @hoarding.sequence.id_at(position)
  proof {
    plain.letters_are(@collecting.sequence.cells())
    plain.letters_are(@hoarding.sequence.cells())
    gaps.left_alike(@collecting.sequence.cells(), @gone, id)
    gaps.left_alike(@hoarding.sequence.cells(), @gone, id)
  }

  @collecting_place = :before(id)
  @hoarding_place = :before(id)
}

// An undo comes back at the same position in both, though only one is sure to have that character.
pub proof fn Twins.undos_agree(self) {
  spec few = left_of(@collecting.sequence.cells(), @collecting_place)
  spec all = left_of(@hoarding.sequence.cells(), @hoarding_place)
  claim letters_in(few).size == letters_in(all).size

  plain.letters_are(@collecting.sequence.cells())
  plain.letters_join(few, @collecting.sequence.cells()[few.size..])
  plain.letters_join(all, @hoarding.sequence.cells()[all.size..])
  gaps.shows_alike(few, @gone)
  gaps.shows_alike(all, @gone)
}

// Each cursor and comment has the same position in both.
pub proof fn Twins.places_agree(self, id: CharId) {
  spec few = @collecting.sequence.cells()
  spec all = @hoarding.sequence.cells()

  require @hoarding.anchors.is_pinned(id)

  claim position_in(few, id) == position_in(all, id) and is_visible(few, id) == is_visible(all, id)

  plain.letters_are(few)
  plain.letters_are(all)
  gaps.places_alike(few, @gone, id)
  gaps.places_alike(all, @gone, id)
}
