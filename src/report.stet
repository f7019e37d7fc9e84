// Says why a copy still has its tombstones, and who is holding up their collection.

import ./anchors { PinKind }
import ./collector
import ./draft { Draft }
import ./ids { CharId, Participant }
import ./ledger { Ledger }
import ./sequence { Sequence }
import ./version { Version }

// Each of a copy's tombstones is in exactly one of the three counts.
pub data Report {
  // The next collection will remove these.
  collectible: Int,

  // A late edit could still refer to these.
  awaiting_edits: Int,

  // Only a cursor or a comment needs these.
  pinned: Int,

  // Everyone who is holding up a tombstone, with the largest total first.
  holdups: List<Holdup>,
}

// The tombstones that one participant is holding up, by reason. A tombstone can be held up by
// several participants, or for several reasons, and is counted for each.
pub data Holdup {
  participant: Participant,
  name: Text,

  // They aren't known to have seen the deletion, or the expulsions if it's kept for the expelled.
  unacknowledged: Int,

  // They've seen those, but some edits that they're known to have made, or to have from the
  // expelled, haven't been applied here.
  in_transit: Int,
  cursor: Int,
  comments: Int,
}

fn Holdup.total(self) -> i128 { i128(@unacknowledged) + @in_transit + @cursor + @comments }

pub fn survey(draft: Draft, ledger: Ledger) -> Report {
  sequence = draft.sequence
  stable = ledger.stable()
  backlog = Backlog.new(sequence, stable)
  var pinned_by = Map<(Participant, PinKind), Set<CharId>>()
  for pin in draft.anchors.pins() {
    if sequence.deletion_of(pin.id) is not none {
      pinned_by.get_or_insert((pin.owner, pin.kind), Set()).add(pin.id)
    }
  }

  // Whoever delays writing off the expelled answers for each deletion that isn't among these.
  var seen_by_expelled = copy ledger.applied
  for participant, member in ledger.members {
    if ledger.waits_for(participant) and ledger.expelled.has(participant) {
      seen_by_expelled.keep_common(member.settled)
    }
  }

  var holdups = List<Holdup>()
  for participant, member in ledger.members {
    var unsettled = 0, unacknowledged = 0
    if ledger.remains(participant) {
      var settled = copy member.settled, acknowledged = member.acknowledged()
      if ledger.delays_write_off(participant) { settled.keep_common(seen_by_expelled) }
      if not ledger.has_expulsions_in(acknowledged) { acknowledged.keep_common(seen_by_expelled) }
      unsettled = backlog.count_beyond(settled)
      unacknowledged = backlog.count_beyond(acknowledged)
    }

    holdup = Holdup {
      participant,
      name: member.name,
      unacknowledged,
      in_transit: unsettled - unacknowledged,
      cursor: pinned_by.get((participant, :cursor))?.size else 0,
      comments: pinned_by.get((participant, :comment))?.size else 0,
    }

    if holdup.total() > 0 { holdups.push(holdup) }
  }

  holdups.sort_by(holdup => (-holdup.total(), holdup.name[..], holdup.participant))
  collectible = collector.garbage_count(sequence, stable, draft.anchors.pinned())
  awaiting_edits = backlog.count_beyond(stable)
  pinned = sequence.tombstone_count - collectible - awaiting_edits
  Report { collectible, awaiting_edits, pinned, holdups }
}

// The tombstones whose deletions aren't stable, with running totals, so that each participant's
// share takes a binary search and not a pass over the document.
type Backlog { by_deleter: Map<Participant, List<Tally>> }

// `count` is the number of tombstones in this entry of a deleter's list and all the later ones.
data Tally { edit_number: Int, count: Size }

fn plus(a: Size, b: Size) -> Size {
  Size.of(a + b)
    else panic("no tombstone is tallied twice, and a sequence's count of them is a Size")
}

fn Backlog.new(sequence: Sequence, stable: Version) -> Backlog {
  var by_deleter = Map<Participant, List<Tally>>()
  sequence.each_tombstone((span, deletion) => if not stable.has(deletion) {
    tally = Tally { edit_number: deletion.number, count: span.length }
    by_deleter.get_or_insert(deletion.author, []).push(tally)
  })

  for _, edit tallies in by_deleter {
    tallies.sort_by_int(tally => tally.edit_number)
    for at in reverse 1..tallies.size {
      tallies[at - 1].count = plus(tallies[at - 1].count, tallies[at].count)
    }
  }

  Backlog { by_deleter }
}

// Returns the number of these tombstones whose deletions aren't in a version.
fn Backlog.count_beyond(self, version: Version) -> Size {
  var count: Size = 0
  for deleter, tallies in @by_deleter {
    known = version.count(deleter)
    at = tallies.partition_point(tally => tally.edit_number <= known)
    if at < tallies.size { count = plus(count, tallies[at].count) }
  }

  count
}
