// How a copy tells from an update that its sender is out, or that this copy is.

part of tombstones

// Returns true if this copy treats an update's sender as expelled.
fn Document.bars(self, sender: Participant, update: Update) -> Bool {
  not @ledger.expelled.is_empty() and @ledger.bars(sender, update.invitations())
}

// Returns true if an update's sender treats this participant as expelled, because one of the
// invitations that led here is an expelled member's, and the sender lacks it.
fn Document.is_barred_as_guest(
  self,
  update: Update,
  sender: Acknowledgement,
  has_clash: Bool,
) -> Bool {
  claim not result or not update.expelled.is_empty()

  for invitation in @invitations {
    if not update.expelled.has(invitation.id.author) { continue }
    if sender.had.has(invitation.id) and not update.rules_out(invitation) { continue }

    // The sender lacked it then, but the update may just have come late.
    is_late = not has_clash
      and not sender.had.has(invitation.id)
      and @ledger.members.get(sender.participant) is some(member)
      and (member.has_left or member.acknowledged().has(invitation.id))
    if not is_late { return true }
  }

  false
}

// Remembers whose guest the sender of some edits is, if those have to wait for the invitation.
fn Document.note_stranger(edit self, update: Update) {
  claim every id: EditId { @has_received(id) == (old self).has_received(id) }
  claim every id: EditId { @mailbox.held(id) == (old self).mailbox.held(id) }
  claim every truth: Hindsight { not (old self).agrees_with(truth) or @agrees_with(truth) }

  sender = update.sender()?.participant else return
  if not update.edits.is_empty() and not @ledger.members.has(sender) {
    @mailbox.meet(sender, update.invitations())
  }
}
