// Who takes part in a document, which edits this copy has applied, and which ones each participant
// is known to have.

import bytes { Bytes }
import ./digest { Checkpoint }
import ./ids { EditId, Invitation, Participant }
import ./version { Version }

pub type Member {
  pub readonly name: Text,

  // Every edit of theirs that hasn't been applied here was made knowing of these edits.
  pub readonly settled: Version,

  // What they said they had, in acknowledgements that overtook some of their own edits. Those may
  // have been made before they had it, so it doesn't count for collection until all have arrived.
  pub readonly pending: Version = Version.new(),

  // Their last edit has been applied here.
  pub readonly has_left: Bool = false,
}

pub Member is Bytes

// Returns all the edits that a member is known to have.
pub fn Member.acknowledged(self) -> Version {
  var all = @settled
  all.add_all(@pending)
  all
}

fn Member.has_record(self) -> Bool { not (@settled.is_empty() and @pending.is_empty()) }

// A member's acknowledgements are gone, and nothing else has changed.
spec fn Member.is_trimmed_from(self, earlier: Member) -> Bool {
  @has_left == earlier.has_left
    and @name == earlier.name
    and @settled.is_empty()
    and @pending.is_empty()
}

// All the edits that a participant had at some moment, including their own.
pub data Acknowledgement { participant: Participant, had: Version }

pub type Ledger {
  pub readonly me: Participant,
  pub readonly applied: Version,
  pub readonly members: Map<Participant, Member>,
  pub readonly expelled: Set<Participant> = Set(),

  // The expelled whom this copy hasn't written off yet, each with the edits that expelled them.
  pub readonly expulsions: Map<Participant, List<EditId>> = Map(),
}
  claim @members.has(@me)

  // A copy refuses its own expulsion.
  claim every outcast in @expelled { outcast != @me and @members.has(outcast) }
  claim every outcast, _ in @expulsions { @expelled.has(outcast) }

pub Ledger is Bytes

pub fn Ledger.new(founder: Participant, name: Str) -> Ledger {
  member = Member { name, settled: Version.new() }
  Ledger { me: founder, applied: Version.new(), members: Map.of_pairs([(founder, member)]) }
}

// A member who hasn't acknowledged anything yet.
pub spec fn Ledger.is_newcomer(self, participant: Participant) -> Bool {
  @members.get(participant) is some(member)
    and member.pending.is_empty()
    and not @expelled.has(participant)
}

// Returns the ledger that a participant whom this copy has just invited starts with.
pub fn Ledger.for_newcomer(self, newcomer: Participant) -> Ledger {
  require @members.has(newcomer), not @expelled.has(newcomer)
  claim result.me == newcomer
  claim if @is_settled() and @is_newcomer(newcomer) { result.is_settled() }

  Ledger { ..self, me: newcomer }
}

// Returns each author's latest edit, if it has arrived since this copy made its own last. The list
// is empty while someone types alone.
pub fn Ledger.new_arrivals(self) -> List<EditId> { @applied.beyond(@members[@me].settled) }

// These dependencies leave out nothing that has arrived since this copy's last edit.
pub spec fn Ledger.is_covered_by(self, dependencies: [Checkpoint]) -> Bool {
  every author: Participant {
    @applied.count(author) <= @members[@me].settled.count(author) or any head in dependencies {
      head.author == author and head.count == @applied.count(author)
    }
  }
}

// Returns true if an edit is its author's next, and all that they knew when they made it is here.
pub fn Ledger.is_ready(self, id: EditId, dependencies: [Checkpoint]) -> Bool {
  @members.has(id.author)
    and id.number == @applied.count(id.author) + 1
    and dependencies.all(dependency => @applied.has(dependency.id()))
}

// Records that an edit has been applied. An edit also shows what its author had when they made it.
pub fn Ledger.record(edit self, id: EditId, dependencies: [Checkpoint]) {
  require @members.has(id.author)

  @applied.add(id)
  edit author = @members[id.author]
  author.settled.add(id)
  author.settled.add_each(dependencies)
}

// Adds a participant, whose invitation has to be the edit that was recorded last. They start with a
// copy of all that their inviter had then.
pub fn Ledger.admit(edit self, newcomer: Participant, name: Str, inviter: Participant) {
  require @members.has(inviter), not @members.has(newcomer)

  @members[newcomer] = Member { name, settled: @members[inviter].settled }
}

// Records that the edit that was just applied was its author's last.
pub fn Ledger.retire(edit self, author: Participant) {
  require @members.has(author)

  @members[author].has_left = true
}

// Records that the edit that was just applied expels a member.
pub fn Ledger.expel(edit self, outcast: Participant, expulsion: EditId) {
  require @members.has(outcast), outcast != @me
  claim identical(self, Ledger { ..old self, expelled: @expelled, expulsions: @expulsions })
  claim every other: Participant {
    @expelled.has(other) == (other == outcast or (old @expelled).has(other))
      and @is_written_off(other) == (old self).is_written_off(other)
  }

  claim @is_written_off(outcast) or @awaits(outcast, expulsion)
  claim every other: Participant {
    every id: EditId { not (old self).awaits(other, id) or @awaits(other, id) }
  }

  claim identical(@expelled, old @expelled) or @expelled.size > old @expelled.size

  if @is_written_off(outcast) { return }
  @expelled.add(outcast)
  @expulsions.get_or_insert(outcast, []).push(expulsion)
}

// A member won't be written off until everyone who remains has acknowledged this expulsion of them.
pub spec fn Ledger.awaits(self, outcast: Participant, expulsion: EditId) -> Bool {
  @expulsions.get(outcast) is some(ids) and ids.has(expulsion)
}

// Returns true if a member is expelled, and none of their edits that this copy lacks can ever be
// applied by anyone who remains.
pub fn Ledger.is_written_off(self, participant: Participant) -> Bool {
  @expelled.has(participant) and not @expulsions.has(participant)
}

// Returns true if a member is someone else, who has neither left nor been expelled.
pub fn Ledger.remains(self, participant: Participant) -> Bool {
  require @members.has(participant)

  @waits_for(participant) and not @expelled.has(participant)
}

// Returns true if a version has each expulsion of those who aren't written off yet.
pub fn Ledger.has_expulsions_in(self, had: Version) -> Bool {
  @expulsions.all((_, ids) => ids.all(id => had.has(id)))
}

// Returns true if a remaining member may still take in edits by the expelled, or has some that this
// copy lacks.
pub fn Ledger.delays_write_off(self, participant: Participant) -> Bool {
  require @members.has(participant)

  settled = @members[participant].settled
  @remains(participant)
    and not (@has_expulsions_in(settled)
      and @expulsions.all((outcast, _) => settled.count(outcast) <= @applied.count(outcast)))
}

// Every remaining member has acknowledged all the expulsions, and this copy has every edit by the
// expelled that they had by then.
pub spec fn Ledger.is_sealed(self) -> Bool {
  every participant, member in @members {
    participant == @me
      or member.has_left
      or @expelled.has(participant)
      or every outcast, ids in @expulsions {
        every id in ids { member.settled.has(id) }
          and member.settled.count(outcast) <= @applied.count(outcast)
      }
  }
}

// Whoever was expelled in an earlier state still is, and nothing more has been applied from those
// who were written off then.
pub spec fn Ledger.keeps_out(self, earlier: Ledger) -> Bool {
  every outcast in earlier.expelled {
    @expelled.has(outcast)
      and if earlier.is_written_off(outcast) {
        @is_written_off(outcast) and @applied.count(outcast) == earlier.applied.count(outcast)
      }
  }
}

pub fn Ledger.can_write_off(self) -> Bool {
  claim result == (not @expulsions.is_empty() and @is_sealed())

  not @expulsions.is_empty()
    and not @members.any((participant, _) => @delays_write_off(participant))
}

// Stops waiting for the expelled, unless someone is delaying that. They go all at once, since one
// of them could otherwise pass on another's edits.
pub fn Ledger.write_off(edit self) {
  claim identical(self, Ledger { ..old self, expulsions: @expulsions })
  claim if (old self).is_sealed() {
    @expulsions.is_empty()
  } else {
    identical(@expulsions, old @expulsions)
  }

  if @can_write_off() { @expulsions = Map() }
}

// Returns true if a participant has been expelled, or is treated as if they had, because one of the
// invitations that led to them is an expelled member's and hasn't arrived.
pub fn Ledger.bars(self, participant: Participant, invitations: [Invitation]) -> Bool {
  if @members.has(participant) { return @expelled.has(participant) }

  invitations.any(
    invitation => @expelled.has(invitation.id.author) and not @members.has(invitation.guest)
  )
}

// Drops what those who have left or been written off had acknowledged, since nothing waits for
// them. Each of them would otherwise keep a count for everyone who came before.
pub fn Ledger.forget_gone(edit self) {
  claim @is_trimmed_from(old self)

  // Skipping those whom an earlier collection has dealt with saves looking each of them up.
  gone = @members.filter_map(
    (participant, member) => if member.has_record() and @is_gone(participant) {
      participant
    } else {
      none
    }
  )

  for done, participant in gone {
    invariant every other: Participant { @members.has(other) == (old @members).has(other) }
    invariant every other, was in old @members {
      now = @members[other]
      if gone[..done].has(other) { now.is_trimmed_from(was) } else { identical(now, was) }
    }

    edit member = @members[participant]
    member.settled = Version.new()
    member.pending = Version.new()
  }
}

// The acknowledgements of those whom nothing waits for are gone, and nothing else has changed.
pub spec fn Ledger.is_trimmed_from(self, earlier: Ledger) -> Bool {
  @me == earlier.me
    and identical(@applied, earlier.applied)
    and identical(@expelled, earlier.expelled)
    and identical(@expulsions, earlier.expulsions)
    and every participant, _ in @members { earlier.members.has(participant) }
    and every participant, was in earlier.members {
      @members.get(participant) is some(now)
        and if earlier.is_gone(participant) {
          now.is_trimmed_from(was)
        } else {
          identical(now, was)
        }
    }
}

// Returns this copy's own acknowledgement.
pub fn Ledger.acknowledgement(self) -> Acknowledgement {
  Acknowledgement { participant: @me, had: @applied }
}

// Returns this copy's acknowledgement, and those of each member it waits for. Passing them on lets
// two participants collect without ever being online together.
pub fn Ledger.acknowledgements(self) -> List<Acknowledgement> {
  claim @is_passed_on_by(result) and every passed in result { @can_vouch_for(passed) }

  var all: List<Acknowledgement> = [@acknowledgement()]
  for participant, member in @members {
    if not @waits_for(participant) { continue }

    // These stay apart, or the one that already counts would have to wait with the other.
    all.push(Acknowledgement { participant, had: member.settled })
    if not member.pending.is_empty() {
      all.push(Acknowledgement { participant, had: member.pending })
    }
  }

  all
}

// These have this copy's own acknowledgement, and each one that counts toward its stable edits.
pub spec fn Ledger.is_passed_on_by(self, all: [Acknowledgement]) -> Bool {
  any passed in all {
    passed.participant == @me and identical(passed.had, @applied)
  }
    and every participant, member in @members {
      not @waits_for(participant) or any passed in all {
        passed.participant == participant and identical(passed.had, member.settled)
      }
    }
}

// An acknowledgement says just what this copy has recorded.
pub spec fn Ledger.can_vouch_for(self, passed: Acknowledgement) -> Bool {
  if passed.participant == @me { return identical(passed.had, @applied) }

  member = @members.get(passed.participant) else return false
  identical(passed.had, member.settled) or identical(passed.had, member.pending)
}

// Returns true if an acknowledgement shows that this participant has made or had edits that this
// copy doesn't have.
pub fn Ledger.is_outdated_by(self, heard: Acknowledgement) -> Bool {
  heard.had.count(@me) > @applied.count(@me)
    or (heard.participant == @me and not @applied.has_all(heard.had))
}

// Records an acknowledgement. One that overtook its sender's invitation is dropped, which is
// harmless, since each of their updates has a new one.
pub fn Ledger.acknowledge(edit self, heard: Acknowledgement) {
  claim @has_heard(heard)
  claim every earlier: Acknowledgement { not (old self).has_heard(earlier) or @has_heard(earlier) }
  claim not (old self).is_settled() or @is_settled()

  sender = heard.participant
  if sender == @me { return }

  edit member = @members.get(sender) else return
  if heard.had.count(sender) <= @applied.count(sender) {
    member.settled.add_all(heard.had)
  } else {
    member.pending.add_all(heard.had)
  }
}

// Counts a member's pending acknowledgement, if the edits that it overtook have now arrived.
pub fn Ledger.settle(edit self, participant: Participant) {
  edit member = @members.get(participant) else return
  if member.pending.count(participant) <= @applied.count(participant) {
    member.settled.add_all(member.pending)
    member.pending = Version.new()
  }
}

// Returns true if each acknowledgement that's still pending is waiting for one of its sender's
// edits.
pub fn Ledger.is_settled(self) -> Bool {
  every participant, member in @members {
    member.pending.is_empty()
      or (participant != @me and member.pending.count(participant) > @applied.count(participant))
  }
}

// An acknowledgement has been recorded, and counts unless it overtook one of its sender's edits.
pub spec fn Ledger.has_heard(self, heard: Acknowledgement) -> Bool {
  member = @members.get(heard.participant) else return true
  has_overtaken = heard.had.count(heard.participant) > @applied.count(heard.participant)
  heard.participant == @me or every id: EditId {
    not heard.had.has(id) or member.settled.has(id) or (has_overtaken and member.pending.has(id))
  }
}

// Returns true if no further edit by a member will be applied.
pub fn Ledger.is_gone(self, participant: Participant) -> Bool {
  require @members.has(participant)

  @members[participant].has_left or @is_written_off(participant)
}

// Returns true if an edit by this member could still arrive.
pub fn Ledger.waits_for(self, participant: Participant) -> Bool {
  require @members.has(participant)

  participant != @me and not @is_gone(participant)
}

// This copy has an edit that another participant, who isn't gone, may lack. Someone whose
// invitation hasn't arrived was invited knowing of the stable edits, and so has those.
pub spec fn Ledger.owes(self, peer: Participant, id: EditId) -> Bool {
  if peer == @me or not @applied.has(id) { return false }

  member = @members.get(peer) else return not @is_stable(id)
  not (@is_gone(peer) or member.settled.has(id) or member.pending.has(id))
}

// This copy has an edit, and so does every other member who hasn't left or been written off.
pub spec fn Ledger.is_stable(self, id: EditId) -> Bool {
  @applied.has(id) and every participant, member in @members {
    participant == @me or member.has_left or @is_written_off(participant) or member.settled.has(id)
  }
}

// Returns the stable edits: those that every edit still to come was made knowing of.
pub fn Ledger.stable(self) -> Version {
  claim every id: EditId { result.has(id) == @is_stable(id) }

  var stable = @applied
  for participant, member in @members {
    invariant every id: EditId {
      stable.has(id)
        == (@applied.has(id) and every other, done in @members {
          _rest.has(other) or not @waits_for(other) or done.settled.has(id)
        })
    }

    if @waits_for(participant) { stable.keep_common(member.settled) }
  }

  stable
}
