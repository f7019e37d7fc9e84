// How edits take effect in a document, whether they're merged or are its participant's own.

part of tombstones

fn Document.next_id(self) -> EditId { @ledger.applied.next_id(@me()) }

fn Document.next_edit(self, take change: Change) -> Edit {
  Edit {
    id: @next_id(),
    previous: @mailbox.digest(@me()),
    dependencies: @dependencies_of(change),
    change,
  }
}

// Makes an edit of this participant's own.
fn Document.make(edit self, take change: Change) {
  proved require not @has_left() and @draft.could_make(change)
  proved require change is not :invite(_) or not @ledger.members.has(@next_edit(change).invitee())
  proved require if change is :expel(member) { @ledger.members.has(member) and member != @me() }
  claim @has_left() == (old change is :leave)
  claim old change is not :invite(_)
    or @ledger.is_newcomer((old self).next_edit(old change).invitee())
  claim @draft.has_commented(old @draft, (old self).next_id(), old change)
  claim @draft.has_inserted(old @draft, @me(), old change)
  claim @ledger.members[@me()].settled.has_all(@ledger.applied)
  claim @ledger.keeps_out(old @ledger)
  claim if old change is :expel(member) {
    @ledger.expelled.has(member)
      and @draft.sequence.cells() == (old self).draft.sequence.cells()
      and identical(@draft.anchors.comments, (old self).draft.anchors.comments)
  } else {
    (old @ledger).can_write_off() or not @ledger.can_write_off()
  }

  claim @me() == (old self).me() and @follows(old self)

  // The edit doesn't say that its author had anything that they didn't.
  claim @mailbox.edits_by(@me()).last() is some(made)
    and every dependency in made.dependencies { (old self).ledger.applied.has(dependency.id()) }
  claim every truth: Hindsight {
    if @mailbox.has_made_only(@me(), truth) {
      (old self).mailbox.has_made_only(@me(), truth)
        and (not (old self).agrees_with(truth) or @agrees_with(truth))
    }
  }

  own = @next_edit(change)
  proof @draft.can_apply_own(own)
  @apply(own)
}

// Every edit takes this path, whoever made it.
fn Document.apply(edit self, take next: Edit) {
  proved require @ledger.is_ready(next.id, next.dependencies) and @mailbox.is_continued_by(next)
  proved require not @ledger.is_gone(next.id.author) and @draft.can_apply(next)
  proved require next.change is not :invite(_) or not @ledger.members.has(next.invitee())
  proved require if next.change is :expel(member) {
    @ledger.members.has(member) and member != @me()
  }

  proved require next.id.author != @me() or @ledger.is_covered_by(next.dependencies)
  claim every truth: Hindsight {
    if (old self).agrees_with(truth) and truth.allows_edit(old next) { @agrees_with(truth) }
  }

  claim @me() == (old self).me() and @follows(old self)
  claim @draft.has_commented(old @draft, old next.id, old next.change)
  claim @draft.has_inserted(old @draft, old next.id.author, old next.change)
  claim old next.change is not :invite(_) or @ledger.is_newcomer((old next).invitee())
  claim @ledger.keeps_out(old @ledger)
  claim identical(@ledger.expelled, old @ledger.expelled)
    or @ledger.expelled.size > old @ledger.expelled.size
  claim if old next.change is :expel(member) {
    @ledger.expelled.has(member)
      and @draft.sequence.cells() == (old self).draft.sequence.cells()
      and identical(@draft.anchors.comments, (old self).draft.anchors.comments)
  } else {
    old next.id.author != @me() or (old @ledger).can_write_off() or not @ledger.can_write_off()
  }

  claim every head: Checkpoint {
    not (old @ledger).applied.has(head.id()) or @shares(head) == (old self).shares(head)
  }

  claim every id: EditId { not (old @ledger).is_stable(id) or @ledger.is_stable(id) }
  claim @mailbox.held_count() == (old self).mailbox.held_count()
  claim @mailbox.edits_by(old next.id.author)
    == (old self).mailbox.edits_by(old next.id.author) + [old next]
  claim @has_left()
    == if old next.id.author == @me() { old next.change is :leave } else { (old self).has_left() }
  claim old next.id.author != @me() or @ledger.members[@me()].settled.has_all(@ledger.applied)

  // An expelled member's cursor is gone for good, even if they moved it before they knew.
  if not (next.change is :set_cursor(_) and @ledger.expelled.has(next.id.author)) {
    @draft.apply(next)
  }

  enter(edit @ledger, next)
  @mailbox.remember(next)
}

// Enters an edit in the ledger.
fn enter(edit ledger: Ledger, next: Edit) {
  spec author = next.id.author
  proved require ledger.is_ready(next.id, next.dependencies), not ledger.is_gone(author)
  proved require next.change is not :invite(_) or not ledger.members.has(next.invitee())
  proved require if next.change is :expel(member) {
    ledger.members.has(member) and member != ledger.me
  }

  proved require author != ledger.me or ledger.is_covered_by(next.dependencies)
  claim ledger.me == old ledger.me and ledger.members.has(author)
  claim every other, _ in old ledger.members { ledger.members.has(other) }
  claim every other: Participant {
    ledger.applied.count(other) == (old ledger).applied.count(other) + Int(other == author)
  }

  claim ledger.members[author].has_left == (next.change is :leave)
  claim author != ledger.me or ledger.members[author].settled.has_all(ledger.applied)
  claim author == ledger.me
    or ledger.members[ledger.me].has_left == old ledger.members[ledger.me].has_left
  claim every id: EditId { not (old ledger).is_stable(id) or ledger.is_stable(id) }
  claim next.change is not :invite(_) or ledger.is_newcomer(next.invitee())
  claim every other: Participant {
    ledger.expelled.has(other) == ((old ledger).expelled.has(other) or next.change == :expel(other))
      and ledger.is_written_off(other) == (old ledger).is_written_off(other)
  }

  claim if next.change is :expel(member) {
    ledger.is_written_off(member) or ledger.awaits(member, next.id)
  }

  claim identical(ledger.expelled, old ledger.expelled)
    or ledger.expelled.size > old ledger.expelled.size
  claim next.change is :expel(_)
    or author != ledger.me
    or (old ledger).can_write_off()
    or not ledger.can_write_off()
  claim not (old ledger).is_settled() or ledger.is_settled()
  claim every truth: Hindsight {
    if truth.allows_ledger(old ledger) and truth.allows_edit(next) { truth.allows_ledger(ledger) }
  }

  ledger.record(next.id, next.dependencies)
  if next.change is :invite(name) { ledger.admit(next.invitee(), name, next.id.author) }
  if next.change is :leave { ledger.retire(next.id.author) }
  if next.change is :expel(member) { ledger.expel(member, next.id) }

  // This comes last, or someone whom the edit invites would be credited with what their inviter
  // only learned afterward.
  if next.id.author != ledger.me { ledger.settle(next.id.author) }
}
