// How a copy makes sure that a deletion or a comment is on the characters that its author selected.
//
// A restore can give new characters the ids of lost ones, so ids alone don't settle that. The edit
// depends on the history of each of its characters' typists, and a copy that has the same histories
// has the same characters.

part of tombstones

// Returns the heads that this participant's next edit depends on.
fn Document.dependencies_of(self, change: Change) -> List<Checkpoint> {
  claim @ledger.is_covered_by(result)
  claim every dependency in result { @ledger.applied.has(dependency.id()) }

  var heads = @ledger.dependencies().map(latest => @head(latest.author))
  for span in change.selection() {
    typist = span.first.author
    if typist != @me() and not heads.any(head => head.author == typist) {
      heads.push(@head(typist))
    }
  }

  heads
}

// Returns the ids of an update's deletions and comments.
fn selections_in(update: Update) -> Set<EditId> {
  claim every sent in update.edits { sent.change.selection().is_empty() or result.has(sent.id) }

  var ids = Set<EditId>()
  for sent in update.edits {
    if not sent.change.selection().is_empty() { ids.add(sent.id) }
  }

  ids
}

// Returns true if the characters that a possible edit selects here are sure to be those that its
// author did. Their own are, since the edit continues their history. Only a restore can make this
// false: any other edit was made knowing of all that has been forgotten here.
fn Document.is_sure_of(self, next: Edit) -> Bool {
  claim result or not next.change.selection().is_empty()

  next.change.selection().all(span => {
    typist = span.first.author
    typist == next.id.author
      or next.dependencies.any(head => head.author == typist and @shares(head))
  })
}

// Returns true if this copy can tell that it has just the edits that a checkpoint stands for.
fn Document.shares(self, head: Checkpoint) -> Bool {
  @mailbox.digest_at(head.author, head.count, @ledger.applied) == head.digest
}
