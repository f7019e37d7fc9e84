// What a copy keeps for syncing:
// - the edits that it's holding, until those that they depend on arrive
// - how their authors were invited, if those are strangers, whose invitations haven't arrived
// - the edits that it has applied, and may have to pass on
// - a digest of each author's applied edits, which outlasts the edits themselves

import bytes { Bytes }
import ./digest
import ./digest { Digest }
import ./edits { Edit }
import ./hindsight { Hindsight }
import ./ids { EditId, Invitation, Participant }
import ./ledger { Ledger }
import ./version { Version }

pub type Mailbox {
  held_edits: Map<EditId, Edit> = Map(),

  // The invitations that led to each sender whose edits came before their own invitation did.
  strangers: Map<Participant, List<Invitation>> = Map(),

  // Each author's edits, with consecutive numbers up to the last that was applied.
  history: Map<Participant, List<Edit>> = Map(),

  // The digest of each author's applied edits, including those that have been forgotten.
  digests: Map<Participant, Digest> = Map(),
}
  claim every id, held in @held_edits { held.id == id }

// Saves have the name that this field first had.
pub Mailbox is Bytes { held_edits as "early" }

// Returns the remembered edits of an author.
pub fn Mailbox.edits_by(self, author: Participant) -> [Edit] { @history.get(author) else [] }

pub fn Mailbox.digest(self, author: Participant) -> Digest {
  @digests.get(author) else digest.empty
}

// Returns the digest of an author's first `count` edits, or none if some of those haven't been
// applied or a later one has been forgotten.
pub fn Mailbox.digest_at(self, author: Participant, count: Size, applied: Version) -> Digest? {
  claim (result is not none) == (@forgotten(author, applied) <= count <= applied.count(author))

  later = applied.count(author) - count
  if later == 0 { return @digest(author) }
  edits = @edits_by(author)
  edits.get(edits.size - later)?.previous
}

// Returns true if an edit was made just after those of its author's that have been applied here.
pub fn Mailbox.is_continued_by(self, next: Edit) -> Bool {
  next.previous == @digest(next.id.author)
}

// The history has each author's latest edits, in order and with none missing.
pub spec fn Mailbox.ends_at(self, applied: Version) -> Bool {
  every author: Participant {
    every at, kept in @edits_by(author) {
      kept.id.author == author and kept.id.number == @forgotten(author, applied) + at + 1
    }
  }
}

// The number of an author's edits that have been applied, and are no longer remembered.
pub spec fn Mailbox.forgotten(self, author: Participant, applied: Version) -> Int {
  applied.count(author) - @edits_by(author).size
}

// Returns the edits that have been applied, and are no longer remembered.
pub fn Mailbox.all_forgotten(self, applied: Version) -> Version {
  claim every author: Participant { result.count(author) == max(@forgotten(author, applied), 0) }

  var all = Version.new()
  for author in applied.authors() {
    number = Size.of(applied.count(author) - @edits_by(author).size) else continue
    all.add(EditId { author, number })
  }

  all
}

// Only stable edits have been forgotten, and everyone who isn't gone has those.
pub spec fn Mailbox.can_serve(self, ledger: Ledger) -> Bool {
  @ends_at(ledger.applied) and every id: EditId {
    id.number > @forgotten(id.author, ledger.applied) or ledger.is_stable(id)
  }
}

pub spec fn Mailbox.agrees_with(self, truth: Hindsight) -> Bool {
  every _, held in @held_edits { truth.allows_edit(held) }
    and every author: Participant { @has_made_only(author, truth) }
}

pub spec fn Mailbox.has_made_only(self, author: Participant, truth: Hindsight) -> Bool {
  every kept in @edits_by(author) { truth.allows_edit(kept) }
}

pub spec fn Mailbox.is_holding(self, id: EditId) -> Bool { @held_edits.has(id) }

pub spec fn Mailbox.held(self, id: EditId) -> Edit? { @held_edits.get(id) }

// Each edit by someone else that's being held is waiting for another.
pub spec fn Mailbox.has_none_ready(self, ledger: Ledger) -> Bool {
  every id, held in @held_edits {
    id.author == ledger.me or not ledger.is_ready(id, held.dependencies)
  }
}

// Tests `can_serve`, for a mailbox and a ledger that were read from a save.
pub fn Mailbox.fits(self, ledger: Ledger) -> Bool {
  claim result == @can_serve(ledger)

  @is_unbroken(ledger.applied) and @has_all_beyond(ledger.stable(), ledger.applied)
}

fn Mailbox.is_unbroken(self, applied: Version) -> Bool {
  claim result == @ends_at(applied)

  @history.all((author, edits) => {
    forgotten = applied.count(author) - edits.size
    every at, kept in edits {
      kept.id.author == author and kept.id.number == forgotten + at + 1
    }
  })
}

fn Mailbox.has_all_beyond(self, known: Version, applied: Version) -> Bool {
  claim result == every id: EditId { id.number > @forgotten(id.author, applied) or known.has(id) }

  prove every author: Participant {
    number = max(@forgotten(author, applied), 0)
    known.has(EditId { author, number }) == (@forgotten(author, applied) <= known.count(author))
  }

  applied.authors()
    .all(author => applied.count(author) - @edits_by(author).size <= known.count(author))
}

pub fn Mailbox.new() -> Mailbox { Mailbox {} }

pub fn Mailbox.held_count(self) -> Int { @held_edits.size }

pub fn Mailbox.holds_repetition(self) -> Bool {
  @held_edits.any((_, held) => held.change.repeats_itself())
}

pub fn Mailbox.hold(edit self, take arrived: Edit) { @held_edits.put(arrived.id, arrived) }

pub fn Mailbox.drop_held_by(edit self, author: Participant) {
  claim every id: EditId {
    @held_edits.get(id) == if id.author == author { none } else { (old @held_edits).get(id) }
  }

  @held_edits.retain((id, _) => id.author != author)
}

pub fn Mailbox.meet(edit self, stranger: Participant, invitations: [Invitation]) {
  @strangers[stranger] = copy invitations
}

// Drops each held edit by anyone who has been expelled, or may be their guest. Even one that
// another member passed on has to go, since that member may be the one who has just been expelled.
pub fn Mailbox.drop_outcasts(edit self, ledger: Ledger) {
  claim every id, held in @held_edits {
    not ledger.expelled.has(id.author) and (old @held_edits).get(id) == held
  }

  claim every id, _ in old @held_edits {
    @held_edits.has(id) or ledger.expelled.has(id.author) or not ledger.members.has(id.author)
  }

  @strangers.retain((stranger, invitations) => not ledger.bars(stranger, invitations))
  @held_edits.retain((id, _) => if ledger.members.has(id.author) {
    not ledger.expelled.has(id.author)
  } else {
    @strangers.has(id.author)
  })
}

// Forgets how those who are now members were invited.
pub fn Mailbox.forget_strangers(edit self, ledger: Ledger) {
  @strangers.retain((stranger, _) => not ledger.members.has(stranger))
}

// Removes and returns someone else's edit that can now be applied, if one is being held.
pub fn Mailbox.take_ready(edit self, ledger: Ledger) -> Edit? {
  claim identical(@history, old @history)
  claim @held_edits.size == old @held_edits.size - Int(result is not none)
  claim (result is none) == (old self).has_none_ready(ledger)
  claim every id: EditId {
    @held_edits.get(id) == if result?.id == id { none } else { (old @held_edits).get(id) }
  }

  claim if result is some(next) { (old @held_edits).get(next.id) == next }
  claim if result is some(next) {
    next.id.author != ledger.me and ledger.is_ready(next.id, next.dependencies)
  }

  if @held_edits.is_empty() { return none }

  for author, _ in ledger.members {
    if author == ledger.me { continue }
    id = EditId { author, number: Size.of(ledger.applied.count(author) + 1) else continue }
    if @held_edits.get(id) is some(held) and ledger.is_ready(held.id, held.dependencies) {
      return @held_edits.swap_remove(id)
    }
  }

  none
}

pub fn Mailbox.remember(edit self, take applied: Edit) {
  claim every author: Participant {
    @edits_by(author)
      == (old self).edits_by(author)
        + if author == old applied.id.author { [old applied] } else { [] }
  }

  @digests[applied.id.author] = digest.through(applied)
  @history.get_or_insert(applied.id.author, []).push(applied)
}

// Returns the remembered edits of an author that come after their first `count`.
pub fn Mailbox.edits_after(self, author: Participant, count: Int) -> [Edit] {
  edits = @edits_by(author)
  edits[edits.partition_point(kept => kept.id.number <= count)..]
}

// Returns the remembered edits that aren't in a version.
pub fn Mailbox.edits_beyond(self, version: Version) -> List<Edit> {
  claim every author: Participant {
    every kept in @edits_after(author, version.count(author)) { result.has(kept) }
  }

  claim every sent in result {
    any author: Participant { @edits_by(author).has(sent) }
  }

  var edits = List<Edit>()
  for author, _ in @history {
    invariant every done: Participant {
      _rest.has(done) or every kept in @edits_after(done, version.count(done)) { edits.has(kept) }
    }

    edits.extend(@edits_after(author, version.count(author)))
  }

  edits
}

pub proof fn Mailbox.has_after(self, count: Size, applied: Version, id: EditId) {
  require @ends_at(applied), @forgotten(id.author, applied) < id.number
  require applied.has(id), id.number > count
  claim any kept in @edits_after(id.author, count) { kept.id == id }

  at = id.number - @forgotten(id.author, applied) - 1
  prove @edits_by(id.author)[at].id == id
}

// Drops the stable edits, which everyone has, and frees their memory.
pub fn Mailbox.forget(edit self, stable: Version) {
  claim every truth: Hindsight { not (old self).agrees_with(truth) or @agrees_with(truth) }
  claim every author: Participant {
    @edits_by(author) == (old self).edits_after(author, stable.count(author))
  }

  claim every applied: Version {
    if (old self).ends_at(applied) {
      @ends_at(applied) and every author: Participant {
        @forgotten(author, applied) == max(
          (old self).forgotten(author, applied),
          min(stable.count(author), applied.count(author)),
        )
      }
    }
  }

  for author, edit edits in @history {
    count = edits.partition_point(kept => kept.id.number <= stable.count(author))
    if count == 0 { continue }
    edits.remove_range(0, count)
    edits.shrink_to_fit()
  }

  @held_edits.shrink_to_fit()
}
