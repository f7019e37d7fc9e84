// How a copy keeps out the expelled, and finds out that it's one of them.

part of tombstones

// Returns the sender of an update if they're out, or else this participant if they are.
fn Document.outcast_in(self, update: Update) -> Participant? {
  sender = try update.acknowledgements.first()
  if @ledger.bars(sender.participant, update.invitations) { return sender.participant }

  is_out = update.expelled.has(@me())
    or @invitations.any(
      invitation => update.expelled.has(invitation.author) and @lacks(sender, update, invitation)
    )
  if is_out { @me() } else { none }
}

// Returns true if an update's sender lacked an invitation, unless that's known to matter no longer,
// because they've had it since or have left.
fn Document.lacks(self, sender: Acknowledgement, update: Update, invitation: EditId) -> Bool {
  if sender.had.has(invitation) { return update.rules_out(invitation) }

  member = @ledger.members.get(sender.participant) else return true
  not (member.has_left or member.acknowledged().has(invitation))
}

// Remembers whose guest the sender of some edits is, if those have to wait for the invitation.
fn Document.note_stranger(edit self, update: Update) {
  sender = update.acknowledgements.first()?.participant else return
  if not update.edits.is_empty() and not @ledger.members.has(sender) {
    @mailbox.meet(sender, update.invitations)
  }
}

// Drops the held edits of anyone whose expulsion an update is about to bring, so that they don't
// slip in just ahead of it. News may have to wait for those edits, but other updates have their
// own.
fn Document.forestall(edit self, update: Update) {
  if update.is_news { return }

  for outcast in update.expelled {
    if not @ledger.expelled.has(outcast) { @mailbox.drop_held_by(outcast) }
  }
}
