// A copy that collects shows exactly the same text as one that gets the same edits and never does.
//
// This file is only here for that proof, and the package's users can't import it. It calls the real
// code, for two drafts side by side, and the claims on `Twins` hold after any mix of those calls.

import ./src/cells { Cell, belongs_between, is_visible, position_in, spells, swept }
import ./src/cells as plain
import ./src/draft { Draft }
import ./src/edits { Change, Edit }
import ./src/ids { CharId, Place, Span }
import ./src/proofs/gaps { is_gone, is_later, without }
import ./src/proofs/gaps
import ./src/version { Version }

pub type Twins {
  collecting: Draft,
  hoarding: Draft,

  // The characters that have been collected.
  gone: ProofOnly<List<CharId>>,
}
  // They have the same text, in which each character has the same id.
  claim @collecting.sequence.letters() == @hoarding.sequence.letters()

  // They have the same cursors and comments. `places_agree` adds that those are in the same places.
  claim identical(@collecting.anchors, @hoarding.anchors)
  claim identical(@collecting.clock, @hoarding.clock)

  // They'll put any later insertion in the same place.
  claim without(@collecting.sequence.cells(), @gone) == without(@hoarding.sequence.cells(), @gone)
  claim every id in @gone {
    not @collecting.sequence.holds(id) and @hoarding.clock.has_given(id)
  }
  claim @collecting.sequence.cells().size <= @hoarding.sequence.cells().size

  // The horizon is just far enough on to keep out any earlier one.
  claim every id in @gone { id.time <= @collecting.horizon }
  claim @collecting.horizon == @hoarding.horizon
    or any id in @gone { id.time == @collecting.horizon }

pub fn Twins.new(take draft: Draft) -> Twins {
  Twins { collecting: draft, hoarding: draft, gone: proof_only([]) }
}

// An edit takes account of a character's deletion if it doesn't name it, and only adds later ones.
pub spec fn heeds(change: Change, id: CharId) -> Bool {
  not change.names(id)
    and if change is :insert(insertion) { insertion.time > id.time } else { true }
}

// `Document.collect` waits until each edit still to come was made knowing of the deletions that it
// collects. Each of those edits heeds them, whatever its author's copy has done in between.
pub proof fn knowing_is_heeding(deleted: Draft, later: Draft, change: Change, id: CharId) {
  require deleted.has_buried(id), later.follows(deleted), later.could_make(change)
  claim heeds(change, id)
}

// Collecting never makes a copy refuse such an edit.
pub proof fn Twins.heeding_is_enough(self, next: Edit) {
  require @hoarding.can_apply(next), every id in @gone { heeds(next.change, id) }
  claim @collecting.can_apply(next)

  gaps.keeps_the_rest(@collecting.sequence.cells(), @gone)
  gaps.keeps_the_rest(@hoarding.sequence.cells(), @gone)
}

// They stay alike after any edit that neither refuses, whatever its author knew or had forgotten.
pub fn Twins.apply(edit self, next: Edit) {
  proved require @hoarding.can_apply(next) and @collecting.can_apply(next)

  spec few = @collecting.sequence.cells()
  spec all = @hoarding.sequence.cells()
  proof {
    gaps.keeps_the_rest(few, @gone)
    gaps.keeps_the_rest(all, @gone)
    plain.letters_are(few)
  }

  @collecting.apply(next)
  @hoarding.apply(next)
  proof {
    if next.change is :delete(spans) {
      gaps.deletes_alike(few, spans, next.id, @gone)
      gaps.deletes_alike(all, spans, next.id, @gone)
    }

    if next.change is :insert(insertion) {
      first = CharId { time: insertion.time, author: next.id.author }
      text = utf8_chars(insertion.text)
      prove every a in 0..few.size + 1 {
        every b in 0..all.size + 1 {
          one = @collecting.sequence.cells()[a..a + text.size]
          other = @hoarding.sequence.cells()[b..b + text.size]
          if belongs_between(few[..a], few[a..], insertion.after, first)
              and belongs_between(all[..b], all[b..], insertion.after, first)
              and spells(one, first, text)
              and spells(other, first, text) {
            without(few[..a] + one + few[a..], @gone) == without(all[..b] + other + all[b..], @gone)
          }
        }
      } by {
        added = @collecting.sequence.cells()[a..a + text.size]
        prove added == @hoarding.sequence.cells()[b..b + text.size]
        gaps.inserts_alike(few, a, all, b, added, insertion.after, first, @gone)
      }
    }

    prove without(@collecting.sequence.cells(), @gone) == without(@hoarding.sequence.cells(), @gone)
    prove every id in @gone { not @collecting.sequence.holds(id) }
    gaps.shows_alike(@collecting.sequence.cells(), @gone)
    gaps.shows_alike(@hoarding.sequence.cells(), @gone)
  }
}

// Only one collects, whenever it likes.
pub fn Twins.collect(edit self, stable: Version) {
  spec few = @collecting.sequence.cells()
  spec all = @hoarding.sequence.cells()
  spec was_gone = @gone
  var place = Place.end
  _ = @collecting.collect(stable, edit place)
  spec removed = few.filter(cell => not @collecting.sequence.holds(cell.id))
  @gone = proof_only(@gone + removed.map(cell => cell.id))
  proof {
    gaps.drops_more(few, was_gone, @gone)
    gaps.drops_more(all, was_gone, @gone)
    prove every pinned: Set<CharId> {
      if @collecting.sequence.cells() == swept(few, stable, pinned) {
        without(@collecting.sequence.cells(), @gone) == without(few, @gone)
      }
    } by {
      plain.sweep_keeps(few, stable, pinned)
      gaps.sweeps_alike(few, stable, pinned, @gone)
    }
  }
}

// Each cursor and comment has the same position in both.
pub proof fn Twins.places_agree(self, id: CharId) {
  spec few = @collecting.sequence.cells()
  spec all = @hoarding.sequence.cells()

  require @hoarding.anchors.is_pinned(id)

  claim position_in(few, id) == position_in(all, id) and is_visible(few, id) == is_visible(all, id)

  plain.letters_are(few)
  plain.letters_are(all)
  gaps.places_alike(few, @gone, id)
  gaps.places_alike(all, @gone, id)
}
