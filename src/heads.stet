// How two copies compare an author's edits without sending them.
//
// A copy's *head* for an author is the count and the digest of all of their edits that it has
// applied. Another copy may share that head, or contradict it. It does neither if it can't tell,
// because it has fewer of those edits, or has forgotten a later one.

part of tombstones

fn Document.head(self, author: Participant) -> Checkpoint {
  Checkpoint { author, count: @ledger.applied.count(author), digest: @mailbox.digest(author) }
}

// Returns true if this copy can tell that it has just the edits that a head stands for.
fn Document.shares(self, head: Checkpoint) -> Bool { @own_digest_for(head) == head.digest }

// Returns true if this copy can tell that it has other edits in their place.
fn Document.contradicts(self, head: Checkpoint) -> Bool {
  @own_digest_for(head) is some(own) and own != head.digest
}

fn Document.own_digest_for(self, head: Checkpoint) -> Digest? {
  @mailbox.digest_at(head.author, head.count, @ledger.applied)
}
