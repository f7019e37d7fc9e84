// How a copy keeps out the expelled, and finds out that it's one of them.

part of tombstones

// Returns the error for an update that shows that one of the two copies is out, or else that
// someone has gone back to an old save.
fn Document.objection_to(self, update: Update) -> MergeError? {
  claim result is not none or @is_in_step_with(update)
  claim result is not none or every passed in update.acknowledgements {
    passed.had.count(@me()) <= @ledger.applied.count(@me())
  }

  claim result is not some(:invalid_edit)
  claim if update.sender() is some(sender) {
    if @ledger.bars(sender.participant, update.invitations()) {
      result == :expelled(sender.participant)
    } else if update.expelled.has(@me()) {
      result == :expelled(@me())
    }
  }

  // With nobody expelled, it's just as if there were no expulsions.
  claim if @ledger.expelled.is_empty() and update.expelled.is_empty() {
    result == @clash_in(update)
  }

  clash = @clash_in(update)
  sender = update.sender() else return clash
  if @bars(sender.participant, update) { return :expelled(sender.participant) }
  if update.expelled.has(@me()) { return :expelled(@me()) }

  for invitation in @invitations {
    if not update.expelled.has(invitation.id.author) { continue }
    if sender.had.has(invitation.id) and not update.rules_out(invitation) { continue }

    // The sender treated this participant as expelled, but the update may just have come late.
    is_late = clash is none
      and not sender.had.has(invitation.id)
      and @ledger.members.get(sender.participant) is some(member)
      and (member.has_left or member.acknowledged().has(invitation.id))
    if not is_late { return :expelled(@me()) }
  }

  clash
}

// Returns true if this copy treats an update's sender as expelled.
fn Document.bars(self, sender: Participant, update: Update) -> Bool {
  not @ledger.expelled.is_empty() and @ledger.bars(sender, update.invitations())
}

// Remembers whose guest the sender of some edits is, if those have to wait for the invitation.
fn Document.note_stranger(edit self, update: Update) {
  claim every id: EditId { @has_received(id) == (old self).has_received(id) }
  claim every id: EditId { @mailbox.held(id) == (old self).mailbox.held(id) }
  claim every truth: Hindsight { not (old self).agrees_with(truth) or @agrees_with(truth) }

  sender = update.sender()?.participant else return
  if not update.edits.is_empty() and not @ledger.members.has(sender) {
    @mailbox.meet(sender, update.invitations())
  }
}

// Drops the held edits of anyone whose expulsion an update is about to bring, so that they don't
// slip in just ahead of it. News may have to wait for those edits, but other updates have their
// own.
fn Document.forestall(edit self, update: Update) {
  claim every truth: Hindsight { not (old self).agrees_with(truth) or @agrees_with(truth) }
  claim every id: EditId {
    not (old self).has_received(id)
      or @has_received(id)
      or (update.expelled.has(id.author) and not @ledger.expelled.has(id.author))
  }

  claim every id: EditId {
    @mailbox.held(id) is none or @mailbox.held(id) == (old self).mailbox.held(id)
  }

  if not update.is_complete() { return }

  for outcast in update.expelled {
    if not @ledger.expelled.has(outcast) { @mailbox.drop_held_by(outcast) }
  }
}
