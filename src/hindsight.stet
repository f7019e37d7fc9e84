// The terms for the rule that a tombstone stays until every edit made without knowledge of its
// deletion has arrived, unless its author has been cut off. Nothing here runs.
//
// No copy can know which edits those are, so the claims hold for every `Hindsight`. Each call of a
// Document keeps it in agreement with the true one, and then `no_edit_is_late` gives the rule.

import ./edits { Edit }
import ./ids { EditId, Invitation, Participant }
import ./ledger { Ledger }
import ./update { Update }
import ./version { Version }

// What someone who saw a document's whole life could say about one deletion.
pub data Hindsight {
  deletion: EditId,

  // Every edit that was ever made without knowledge of the deletion, on any laptop.
  unaware: Version,

  // Those of them that are invitations, in the order that they were made.
  invitations: List<Invitation>,
  founder: Participant,

  // Those whose edits needn't be waited for. See `has_cut_off`.
  outcasts: Set<Participant>,
} where not unaware.has(deletion)

// Whoever made an unaware edit is the founder, or was invited by an earlier one.
pub spec fn Hindsight.is_rooted(self) -> Bool {
  every author: Participant {
    @unaware.count(author) == 0 or @is_among(author, @invitations.size)
  }
    and every at, invitation in @invitations {
      invitation.id.number > 0
        and @unaware.has(invitation.id)
        and @is_among(invitation.id.author, at)
    }
}

spec fn Hindsight.is_among(self, participant: Participant, count: Int) -> Bool {
  participant == @founder
    or any at, invitation in @invitations { at < count and invitation.guest == participant }
}

// A participant who has the deletion has already made all of their unaware edits.
pub spec fn Hindsight.allows(self, participant: Participant, had: Version) -> Bool {
  not had.has(@deletion) or @unaware.count(participant) <= had.count(participant)
}

// An unaware edit doesn't depend on the deletion, nobody edits after leaving, and a guest starts
// with what their inviter knew.
pub spec fn Hindsight.allows_edit(self, made: Edit) -> Bool {
  (not @unaware.has(made.id) or every dependency in made.dependencies {
    dependency.author != @deletion.author or dependency.count < @deletion.number
  })
    and match made.change {
      :invite(_) => @unaware.has(made.id) or @unaware.count(made.invitee()) == 0
      :leave => @unaware.count(made.id.author) <= made.id.number
      else => true
    }
    and every invitation in @invitations {
      invitation.id != made.id or (made.change is :invite(_) and invitation.guest == made.invitee())
    }
}

pub spec fn Hindsight.allows_update(self, update: Update) -> Bool {
  every sent in update.edits { @allows_edit(sent) }
    and every heard in update.acknowledgements { @allows(heard.participant, heard.had) }
}

// The ledger has everyone whose invitation has arrived, and still waits for each member who has an
// unaware edit on its way.
pub spec fn Hindsight.allows_ledger(self, ledger: Ledger) -> Bool {
  ledger.members.has(@founder)
    and every invitation in @invitations {
      not ledger.applied.has(invitation.id) or ledger.members.has(invitation.guest)
    }
    and every participant, member in ledger.members {
      @allows(participant, member.settled)
        and @allows(participant, member.pending)
        and (@unaware.count(participant) <= ledger.applied.count(participant)
          or not (member.has_left or member.settled.has(@deletion)))
    }
}

// The outcasts include everyone who has been written off, and each of their own guests whose
// invitation hasn't arrived. There needn't be any others, so there are none if nobody is expelled.
pub spec fn Hindsight.has_cut_off(self, ledger: Ledger) -> Bool {
  every outcast in ledger.expelled { not ledger.is_written_off(outcast) or @outcasts.has(outcast) }
    and every invitation in @invitations {
      if @outcasts.has(invitation.id.author) and not ledger.applied.has(invitation.id) {
        @outcasts.has(invitation.guest)
      }
    }
}

// An edit has arrived, or needn't.
pub spec fn Hindsight.is_accounted_for(self, id: EditId, ledger: Ledger) -> Bool {
  ledger.applied.has(id) or @outcasts.has(id.author)
}

// Once a deletion is stable, every unaware edit is accounted for, even from guests of guests.
pub proof fn Hindsight.no_edit_is_late(self, ledger: Ledger) {
  require @is_rooted(), @allows_ledger(ledger), @allows(ledger.me, ledger.applied)
  require ledger.is_stable(@deletion), @has_cut_off(ledger)
  claim every id: EditId { not @unaware.has(id) or @is_accounted_for(id, ledger) }

  @invitations_have_arrived(ledger, @invitations.size)
}

proof fn Hindsight.invitations_have_arrived(self, ledger: Ledger, count: Int) {
  require @is_rooted(), @allows_ledger(ledger), @allows(ledger.me, ledger.applied)
  require ledger.is_stable(@deletion), @has_cut_off(ledger), 0 <= count <= @invitations.size
  claim every at in 0..count { @is_accounted_for(@invitations[at].id, ledger) }
  decreases count

  if count > 0 {
    @invitations_have_arrived(ledger, count - 1)

    // The inviter's own invitation came earlier, so the ledger has been waiting for them.
    inviter = @invitations[count - 1].id.author
    prove ledger.members.has(inviter) or @outcasts.has(inviter)
  }
}
