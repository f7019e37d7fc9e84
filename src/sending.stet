// How a copy makes its two kinds of update. src/update.stet says how they differ.

part of tombstones

// Returns an update with the edits that this participant has made since the last call, and their
// acknowledgement, to send to everyone who is online. If it's lost, `update_for` makes up for it.
pub fn Document.take_news(edit self) -> List<u8> {
  claim if Update.decode(result) returns some(update) { @is_truthful(update) }

  // An edit is only left out if everyone has it already.
  claim if Update.decode(result) returns decoded {
    decoded is some(update)
      and any passed in update.acknowledgements { identical(passed, @ledger.acknowledgement()) }
      and every id: EditId {
        if (old self).must_announce(id) {
          any sent in update.edits { sent.id == id }
        }
      }
  }

  edits = copy @mailbox.edits_by(@me()).last_items(@ledger.applied.count(@me()) - @announced)
  prove every id: EditId {
    if @must_announce(id) {
      any sent in edits { sent.id == id }
    }
  } by {
    @mailbox.has_after(@announced, @ledger.applied, id)
  }

  @announced = @ledger.applied.count(@me())
  heads = @heads_under(edits)
  Update.news(@origin(), edits, heads).encode()
}

// Returns an update with every edit applied here, whoever made it, that a peer isn't known to have,
// and with the acknowledgements of everyone whom this copy is waiting for.
pub fn Document.update_for(self, peer: Participant) -> List<u8> {
  claim if Update.decode(result) returns some(update) { @is_truthful(update) }

  // A peer who isn't gone is sent each edit that they may lack.
  claim if Update.decode(result) returns decoded {
    decoded is some(update) and every id: EditId {
      if @ledger.owes(peer, id) {
        any sent in update.edits { sent.id == id }
      }
    }
  }

  // The peer needn't wait for anything that this copy has stopped waiting for.
  claim if Update.decode(result) returns some(update) {
    @ledger.is_passed_on_by(update.acknowledgements)
  }

  // It has all that `no_clash_is_missed` needs.
  claim if Update.decode(result) returns some(update) { @is_shown_by(update, peer) }

  // A leaver says what the peer has to end up with. See `merge`.
  claim if @has_left() and Update.decode(result) returns some(update) {
    update.handover == Handover { peer, last: @head(@me()) }
  }

  known = @ledger.members.get(peer).map(member => member.acknowledged()) else Version.new()
  edits = @mailbox.edits_beyond(known)
  prove every id: EditId {
    if @ledger.owes(peer, id) {
      any sent in edits { sent.id == id }
    }
  } by {
    @mailbox.has_after(known.count(id.author), @ledger.applied, id)
  }

  is_awaited = @ledger.members.has(peer) and @ledger.waits_for(peer)
  prove every author: Participant {
    not is_awaited
      or @mailbox.forgotten(author, @ledger.applied) <= @ledger.members[peer].settled.count(author)
  } by {
    number = max(@mailbox.forgotten(author, @ledger.applied), 0)
    prove @ledger.is_stable(EditId { author, number })
  }

  Update.complete(
    @origin(),
    edits,
    heads: @ledger.applied.authors().map(author => @head(author)),
    forgotten: if is_awaited { Version.new() } else { @mailbox.all_forgotten(@ledger.applied) },
    handover: if @has_left() { Handover { peer, last: @head(@me()) } } else { none },
  ).encode()
}

fn Document.origin(self) -> Origin {
  Origin { document: @key_hash, ledger: @ledger, invitations: @invitations }
}

// Returns the heads of this participant, and of everyone whose edits these directly depend on. All
// the others would add to the cost of sending each keystroke.
fn Document.heads_under(self, edits: [Edit]) -> List<Checkpoint> {
  var heads: List<Checkpoint> = [@head(@me())]
  for made in edits {
    for dependency in made.dependencies {
      author = dependency.author
      if not heads.any(head => head.author == author) { heads.push(@head(author)) }
    }
  }

  heads
}
