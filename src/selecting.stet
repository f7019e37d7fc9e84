// How a copy makes sure that a deletion or a comment is on the characters that its author selected.
//
// A restore can give new characters the ids of lost ones, so ids alone don't settle that. The edit
// depends on the history of each of its characters' typists, and a copy that has the same histories
// has the same characters.

part of tombstones

// Returns the heads that this participant's next edit depends on: those of what has arrived since
// their last, which is always applied first, and those of the typists of what it selects.
fn Document.dependencies_of(self, change: Change) -> List<Checkpoint> {
  claim @ledger.is_covered_by(result)
  claim every dependency in result { @ledger.applied.has(dependency.id()) }

  var heads = @ledger.new_arrivals().map(latest => @head(latest.author))
  for span in change.selection() {
    typist = span.first.author
    if typist != @me() and not heads.any(head => head.author == typist) {
      heads.push(@head(typist))
    }
  }

  heads
}

// What an update shows about its deletions and comments.
data Delivery {
  selections: Set<EditId>,

  // Edits that are the same here as for the sender, who has made sure of each of those selections.
  agreed: Version,
}

fn Document.delivery_of(self, update: Update) -> Delivery {
  claim every sent in update.edits {
    sent.change.selection().is_empty() or result.selections.has(sent.id)
  }

  var selections = Set<EditId>(), agreed = Version.new()
  for sent in update.edits {
    if not sent.change.selection().is_empty() { selections.add(sent.id) }
    if @mailbox.is_continued_by(sent) { agreed.add(@head(sent.id.author).id()) }
  }

  if not selections.is_empty() { agreed.add_each(update.heads.filter(head => @shares(head))) }
  Delivery { selections, agreed }
}

// Returns true if the characters that a possible edit selects here are sure to be those that its
// author did. Their own are, since the edit continues their history. Only a restore can make this
// false: any other edit was made knowing of all that has been forgotten here.
fn Document.is_sure_of(self, next: Edit, delivery: Delivery) -> Bool {
  claim result or @doubts(next)

  next.change.selection().all(
    span => span.first.author == next.id.author
      or next.dependencies.any(
        head => head.author == span.first.author
          and (@shares(head)
            or (delivery.agreed.has(head.id()) and delivery.selections.has(next.id)))
      )
  )
}
