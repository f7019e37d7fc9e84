// The terms in which a Document's claims are stated, and the proofs that span several calls.
// Nothing here runs.

part of tombstones

// The text is what it was earlier, with more at a position. The other characters keep their ids.
spec fn Document.has_typed(self, earlier: Document, position: Int, text: [Int]) -> Bool {
  plain.is_typed(@draft.sequence.letters(), earlier.draft.sequence.letters(), position, text)
}

// No character has changed or come back, and no comment has changed, since an earlier state.
spec fn Document.follows(self, earlier: Document) -> Bool {
  @draft.follows(earlier.draft)
    and every id: EditId {
      not earlier.ledger.applied.has(id) or @ledger.applied.has(id)
    }
    and every id, note in @draft.anchors.comments {
      not earlier.ledger.applied.has(id) or earlier.draft.anchors.comments.get(id) == note
    }
}

// Nothing that this copy has recorded about a deletion is untrue.
spec fn Document.agrees_with(self, truth: Hindsight) -> Bool {
  truth.allows_ledger(@ledger) and @mailbox.agrees_with(truth)
}

// Nor is anything that it says in an update.
spec fn Document.is_truthful(self, update: Update) -> Bool {
  every truth: Hindsight {
    if @agrees_with(truth) and truth.allows(@me(), @ledger.applied) { truth.allows_update(update) }
  }
}

// This participant has made an edit since the last `take_news`, and someone may lack it.
spec fn Document.must_announce(self, id: EditId) -> Bool {
  id.author == @me()
    and id.number > @announced
    and @ledger.applied.has(id)
    and not @ledger.is_stable(id)
}

// An edit has been applied, or is being held.
spec fn Document.has_received(self, id: EditId) -> Bool {
  @ledger.applied.has(id) or @mailbox.is_holding(id)
}

spec fn Document.holds_nothing_by_expelled(self) -> Bool {
  every id: EditId {
    not (@mailbox.is_holding(id) and @ledger.expelled.has(id.author))
  }
}

// Someone has been expelled since an earlier state, and an edit's author is expelled or a stranger.
spec fn Document.has_dropped(self, id: EditId, earlier: Document) -> Bool {
  @ledger.expelled.size > earlier.ledger.expelled.size
    and (@ledger.expelled.has(id.author) or not @ledger.members.has(id.author))
}

// An edit selects someone else's characters, and this copy can't tell that it has the same history
// of theirs.
spec fn Document.doubts(self, made: Edit) -> Bool {
  any span in made.change.selection() {
    span.first.author != made.id.author
      and every head in made.dependencies { head.author != span.first.author or not @shares(head) }
  }
}

// That's so of an edit that was being held in an earlier state, and has nothing left to wait for.
spec fn Document.has_doubted(self, id: EditId, earlier: Document) -> Bool {
  earlier.mailbox.held(id) is some(held)
    and @doubts(held)
    and every head in held.dependencies { @ledger.applied.has(head.id()) }
}

// An update has the digest of each author's edits here, and shows which have been forgotten.
spec fn Document.is_shown_by(self, update: Update, peer: Participant) -> Bool {
  every author: Participant {
    @ledger.applied.count(author) == 0 or any head in update.heads { head == @head(author) }
  }
    and (every author: Participant {
      @mailbox.forgotten(author, @ledger.applied) <= update.forgotten.count(author)
    }
      or any heard in update.acknowledgements {
        heard.participant == peer and every author: Participant {
          @mailbox.forgotten(author, @ledger.applied) <= heard.had.count(author)
        }
      })
}

// This copy has all that an update takes it to have, and no digest that differs from the update's.
spec fn Document.is_in_step_with(self, update: Update) -> Bool {
  every author: Participant {
    update.forgotten.count(author) <= @ledger.applied.count(author)
  }
    and every heard in update.acknowledgements {
      heard.participant != @me()
        or every author: Participant { heard.had.count(author) <= @ledger.applied.count(author) }
    }
    and every head in update.heads {
      if @mailbox.digest_at(head.author, head.count, @ledger.applied) is some(own) {
        own == head.digest
      }
    }
}

// If two copies would each merge the other's `update_for`, then whichever has more of an author's
// edits still has a digest for as many as the other has, and it's the same as the other's.
internal proof fn no_clash_is_missed(
  longer: Document,
  shorter: Document,
  from_longer: Update,
  from_shorter: Update,
  author: Participant,
) {
  spec count = shorter.ledger.applied.count(author)

  require longer.is_shown_by(from_longer, shorter.me()), shorter.is_in_step_with(from_longer)
  require shorter.is_shown_by(from_shorter, longer.me()), longer.is_in_step_with(from_shorter)
  require 0 < count <= longer.ledger.applied.count(author)

  claim longer.mailbox.digest_at(author, count, longer.ledger.applied)
    == shorter.mailbox.digest(author)
}

// Whatever a comment is shown on, it was shown on in each earlier state of the copy that had it,
// and those characters were the same. Any number of calls may come between the two.
pub proof fn comment_never_slips(
  earlier: Document,
  later: Document,
  first: Comment,
  second: Comment,
  at: Int,
) {
  require later.follows(earlier), first.id == second.id
  require earlier.comments().has(first),
    later.comments().has(second),
    comments.is_in(second.ranges, at)
  claim any was, letter in earlier.draft.sequence.letters() {
    comments.is_in(first.ranges, was) and later.draft.sequence.letters().get(at) == letter
  }
}

// Each call follows the state before it, so any number of them do.
pub proof fn following_adds_up(first: Document, second: Document, third: Document) {
  require second.follows(first), third.follows(second)
  claim third.follows(first)
}
