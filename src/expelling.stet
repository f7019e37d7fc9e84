// How a copy keeps out the expelled, and finds out that it's one of them.

part of tombstones

// Returns the sender of an update if they're out, or else this participant if they are.
fn Document.outcast_in(self, update: Update) -> Participant? {
  sender = (try update.acknowledgements.first()).participant
  if @ledger.expelled.has(sender) { return sender }
  if update.expelled.has(@me()) { return @me() }
  none
}

// Drops the held edits of anyone whose expulsion an update is about to bring, so that they don't
// slip in just ahead of it. News may have to wait for those edits, but other updates have their
// own.
fn Document.forestall(edit self, update: Update) {
  if update.is_news { return }

  for outcast in update.expelled {
    if not @ledger.expelled.has(outcast) { @mailbox.drop_held_by(outcast) }
  }
}
