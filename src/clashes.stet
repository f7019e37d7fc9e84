// How a copy finds out from an update that someone has gone back to an old save.
//
// Two copies clash if they've applied different edits in the same place in one author's history.
// Whichever has more of those edits can tell from the other's digest, unless it has forgotten some
// that the other lacks. Then the other refuses instead, since it could never catch up. A leaver
// merges no reply, so their update says where their history ends.

part of tombstones

// Returns the authors whose edits are sure to clash with the sender's, some perhaps more than once.
fn Document.clashing_authors(self, update: Update) -> List<Participant> {
  claim not result.is_empty() or every head in update.heads { not @contradicts(head) }

  var clashing = List<Participant>()
  @compare_heads(update, edit clashing)
  @compare_handover(update, edit clashing)
  @compare_next_edits(update, edit clashing)
  @compare_own_invitations(update, edit clashing)
  @compare_senders_invitations(update, edit clashing)
  clashing
}

// This finds a clash in the edits of an author of whom this copy has at least as many.
fn Document.compare_heads(self, update: Update, edit clashing: List<Participant>) {
  claim not clashing.is_empty() or every head in update.heads { not @contradicts(head) }

  for head in update.heads {
    if @contradicts(head) { clashing.push(head.author) }
  }
}

// Nobody edits after leaving, so a longer history than a leaver's own is another one.
fn Document.compare_handover(self, update: Update, edit clashing: List<Participant>) {
  if update.handover?.last is some(last) and last.count < @ledger.applied.count(last.author) {
    clashing.push(last.author)
  }
}

// If the sender has more of an author's edits, one of them starts where this copy's end.
fn Document.compare_next_edits(self, update: Update, edit clashing: List<Participant>) {
  for sent in update.edits {
    author = sent.id.author
    is_next = sent.id.number == @ledger.applied.count(author) + 1
    if is_next and not @mailbox.is_continued_by(sent) { clashing.push(author) }
  }
}

// If the sender has forgotten an edit that isn't here, it wasn't waiting for this copy. The reason
// may be that it has another edit in the place of an invitation that led here.
fn Document.compare_own_invitations(self, update: Update, edit clashing: List<Participant>) {
  if @ledger.applied.has_all(update.forgotten) { return }

  for invitation in @invitations {
    if update.rules_out(invitation) { clashing.push(invitation.id.author) }
  }
}

// Likewise, this copy may have another edit in the place of an invitation that led to the sender.
fn Document.compare_senders_invitations(self, update: Update, edit clashing: List<Participant>) {
  if not update.is_complete() { return }

  for invitation in update.invitations() {
    is_replaced = @ledger.applied.has(invitation.id) and not @ledger.members.has(invitation.guest)
    if is_replaced { clashing.push(invitation.id.author) }
  }
}

// Returns true if the sender has more of this participant's edits than this copy has. Those here
// may then be in the place of lost ones, even if the update can't show it.
fn Document.may_have_overwritten(self, update: Update) -> Bool {
  update.heads.any(head => head.author == @me() and head.count > @ledger.applied.count(@me()) > 0)
}

// Returns true if an update shows that this participant has made or had edits that aren't here, or
// was taken to have had them.
fn Document.is_outdated_by(self, update: Update) -> Bool {
  update.acknowledgements.any(heard => @ledger.is_outdated_by(heard))
    or update.edits.any(sent => sent.id.author == @me() and not @ledger.applied.has(sent.id))
    or not @ledger.applied.has_all(update.forgotten)
}
