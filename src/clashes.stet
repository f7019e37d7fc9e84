// How a copy finds out from an update that someone has gone back to an old save.
//
// Two copies clash if they've applied different edits in the same place in one author's history.
// Whichever has more of those edits can tell from the other's digest, unless it has forgotten some
// that the other lacks. Then the other refuses instead, since it could never catch up.

part of tombstones

// Returns the error for an update that shows that someone has gone back to an old save.
fn Document.objection_to(self, update: Update) -> MergeError? {
  clashing = @clashing_authors(update)
  if clashing.has(@me()) or @may_have_overwritten(update) { return :old_backup }
  if clashing.first() is some(author) { return :diverged(author) }
  if @is_outdated_by(update) { return :old_backup }
  none
}

// Returns the authors whose edits are sure to clash with the sender's, some perhaps more than once.
fn Document.clashing_authors(self, update: Update) -> List<Participant> {
  var authors = List<Participant>()
  for head in update.heads {
    if @contradicts(head) { authors.push(head.author) }
  }

  // If the sender has more of an author's edits, one of them starts where this copy's end.
  for sent in update.edits {
    author = sent.id.author
    is_next = sent.id.number == @ledger.applied.count(author) + 1
    if is_next and not @mailbox.is_continued_by(sent) { authors.push(author) }
  }

  // If it has forgotten that one, it wasn't waiting for this copy. The reason may be that it has
  // another edit in the place of an invitation that led here.
  if not @ledger.applied.has_all(update.forgotten) {
    for invitation in @invitations {
      if update.rules_out(invitation) { authors.push(invitation.author) }
    }
  }

  authors
}

fn Document.contradicts(self, head: Checkpoint) -> Bool {
  @mailbox.digest_at(head.author, head.count, @ledger.applied) is some(own) and own != head.digest
}

// Returns true if the sender has more of this participant's edits than this copy has. Those here
// may then be in the place of lost ones, even if the update can't show it.
fn Document.may_have_overwritten(self, update: Update) -> Bool {
  update.heads.any(head => head.author == @me() and head.count > @ledger.applied.count(@me()) > 0)
}

// Returns true if an update shows that this participant has made or had edits that aren't here, or
// was taken to have had them.
fn Document.is_outdated_by(self, update: Update) -> Bool {
  update.acknowledgements.any(heard => @ledger.is_outdated_by(heard))
    or update.edits.any(sent => sent.id.author == @me() and not @ledger.applied.has(sent.id))
    or not @ledger.applied.has_all(update.forgotten)
}

// Returns the digest of all that's been applied here of an author's edits.
fn Document.head(self, author: Participant) -> Checkpoint {
  Checkpoint { author, count: @ledger.applied.count(author), digest: @mailbox.digest(author) }
}

// Returns the heads of this participant, and of everyone whose edits these directly depend on. All
// the others would add to the cost of sending each keystroke.
fn Document.heads_under(self, edits: [Edit]) -> List<Checkpoint> {
  var authors: List<Participant> = [@me()]
  for made in edits {
    for dependency in made.dependencies { authors.push_unique(dependency.author) }
  }

  authors.map(author => @head(author))
}
