// Why `merge` refuses an update, and what it drops.
//
// It refuses a whole update, and changes nothing, for the first of these that's so:
// 1. This copy has left, or the update is damaged or is for another document.
// 2. One of the two copies is out, or else someone has gone back to an old save (`objection_to`).
// 3. An edit names a character twice.
//
// Otherwise it holds the update's edits, and applies each one that's ready. If it then finds a
// `Fault`, it keeps what it has applied, but takes none of the acknowledgements.
//
// Unless another with the same id replaces it, a held edit is only dropped:
// - before any are applied, if the update brings its author's expulsion (`drop_before_expulsion`)
// - when its turn comes, if it's impossible or its selection is in doubt (`apply_ready`)
// - after a new expulsion, if its author is expelled or may be their guest (`drop_outcasts`)

part of tombstones

// Why an update was refused. Only after `invalid_edit` may some of its other edits have been
// merged, and the edit at fault may be one that was being held from an earlier update.
// `diverged` gives another participant, whose edits differ between this copy and the sender's.
// `expelled` gives the sender if they're out, and otherwise this copy's own participant.
pub type MergeError =
  | damaged
  | other_document
  | expelled(Participant)
  | old_backup
  | diverged(Participant)
  | has_left
  | invalid_edit

pub MergeError is Shown {
  fn text(self) -> Text {
    match self {
      :damaged => "the update is damaged"
      :other_document => "the update is for another document"
      :expelled(outcast) => "participant {u64(outcast)} has been expelled"
      :old_backup => "others have seen a newer state of this copy, so it's an old backup"
      :diverged(author) =>
        "the sender has different edits by participant {u64(author)}, who went back to an old save"
      :has_left => "this participant has left the document"
      :invalid_edit => "the update has an edit that doesn't fit this copy"
    }
  }
}

// What can go wrong once an update's edits are being applied. The caller gets `invalid_edit`.
type Fault =
  // No correct copy could have made an edit, unless it had gone back to an old save.
  | impossible_edit

  // A deletion or a comment in the update may not be on the characters that its author selected.
  | doubtful_selection

  // A leaver's edits couldn't all be applied.
  | missed_handover

// Merges an update from another copy. Updates may come in any order, and more than once. An edit
// that comes before one that it depends on is held until that arrives.
pub fn Document.merge(edit self, update: [u8]) fails MergeError {
  claim count_is_full never called
  claim terminates

  // Truthful updates never make a copy too hasty about a deletion, in whatever order they come.
  claim if Update.decode(update) returns some(heard) {
    every truth: Hindsight {
      if (old self).agrees_with(truth) and truth.allows_update(heard) { @agrees_with(truth) }
    }
  }

  // Nor is it too slow. Each edit is applied unless it's waiting for another, and each
  // acknowledgement is recorded. What everyone has acknowledged is then stable.
  claim if succeeds and Update.decode(update) returns some(heard) {
    @mailbox.has_none_ready(@ledger)
      and every sent in heard.edits { @has_received(sent.id) or @has_dropped(sent.id, old self) }
      and every acknowledgement in heard.acknowledgements { @ledger.has_heard(acknowledgement) }
  }

  claim if Update.decode(update) returns some(heard) {
    every id: EditId {
      not (old self).has_received(id)
        or @has_received(id)
        or @has_dropped(id, old self)
        or @has_doubted(id, old self)
        or (heard.expelled.has(id.author) and not (old @ledger).expelled.has(id.author))
        or fails :invalid_edit
    }
  }

  claim every id: EditId { not (old @ledger).is_stable(id) or @ledger.is_stable(id) }

  // Nothing is merged from the expelled, or by a copy that's told that it's one. See
  // `objection_to`.
  claim if Update.decode(update) returns some(heard) {
    if not (old self).has_left()
        and heard.document == @key_hash
        and (old self).objection_to(heard) is some(error) {
      fails MergeError(given) and given == error
    }
  }

  // No edit by the expelled is still held after an expulsion.
  claim @ledger.expelled.size == old @ledger.expelled.size or @holds_nothing_by_expelled()

  // Copies that clash can't both merge each other's updates. See `no_clash_is_missed`.
  claim if succeeds and Update.decode(update) returns some(heard) {
    (old self).is_in_step_with(heard)
  }

  // Nothing is merged from an update in which anyone has an edit that this participant has lost.
  claim if succeeds and Update.decode(update) returns some(heard) {
    every passed in heard.acknowledgements {
      passed.had.count(@me()) <= (old @ledger).applied.count(@me())
    }
  }

  // Whoever hears a leaver with no error has as many of their edits as they do, with the same
  // digest.
  claim if succeeds and Update.decode(update) returns some(heard) {
    if heard.handover is some(Handover { peer, last }) and peer == @me() {
      @ledger.applied.count(last.author) == last.count
        and @mailbox.digest(last.author) == last.digest
    }
  }

  // Nothing is merged from an update with a deletion or a comment that names a character twice.
  claim if Update.decode(update) returns some(heard) {
    every sent in heard.edits {
      ids.names_each_once(sent.change.selection()) or (fails and identical(self, old self))
    }
  }

  // An update is only refused for the reason that's given, and then nothing has changed.
  claim if Update.decode(update) returns some(heard) {
    if not (old self).has_left()
        and heard.document == @key_hash
        and (old self).objection_to(heard) is none {
      succeeds or fails :invalid_edit
    }
  }

  claim if fails and not fails :invalid_edit { identical(self, old self) }

  // The others don't keep edits for someone who has left, so this copy could never catch up.
  if @has_left() { fail :has_left }

  received = Update.decode(update) else fail :damaged
  if received.document != @key_hash { fail :other_document }
  if @objection_to(received) is some(error) { fail error }
  if received.edits.any(sent => sent.change.repeats_itself()) { fail :invalid_edit }

  @drop_before_expulsion(received)
  @note_stranger(received)
  delivery = @delivery_of(received)
  @hold_new(take received.edits)

  expelled_count = @ledger.expelled.size
  fault = @apply_ready(delivery) else @fault_in_handover(received.handover)
  if @ledger.expelled.size > expelled_count { @mailbox.drop_outcasts(@ledger) }
  if fault is none { @hear(received.acknowledgements) }
  @ledger.write_off()
  if fault is not none { fail :invalid_edit }
}

// Returns the error for an update that shows that one of the two copies is out, or else that
// someone has gone back to an old save.
fn Document.objection_to(self, update: Update) -> MergeError? {
  claim result is not none or @is_in_step_with(update)
  claim result is not none or every passed in update.acknowledgements {
    passed.had.count(@me()) <= @ledger.applied.count(@me())
  }

  claim result is not some(:invalid_edit)
  claim if update.acknowledgements.first() is some(sender) {
    if @ledger.bars(sender.participant, update.invitations()) {
      result == :expelled(sender.participant)
    } else if update.expelled.has(@me()) {
      result == :expelled(@me())
    }
  }

  // With nobody expelled, it's just as if there were no expulsions.
  claim if @ledger.expelled.is_empty() and update.expelled.is_empty() {
    result == @clash_in(update)
  }

  clash = @clash_in(update)
  sender = update.sender() else return clash
  if @bars(sender.participant, update) { return :expelled(sender.participant) }
  if update.expelled.has(@me()) { return :expelled(@me()) }
  if @is_barred_as_guest(update, sender, has_clash: clash is not none) { return :expelled(@me()) }
  clash
}

// Returns the error for an update that shows that someone has gone back to an old save. A clash in
// this participant's own edits comes first, then a leaver's, and then anyone else's.
fn Document.clash_in(self, update: Update) -> MergeError? {
  claim result is not none or @is_in_step_with(update)
  claim result is not none or every passed in update.acknowledgements {
    passed.had.count(@me()) <= @ledger.applied.count(@me())
  }

  claim result is none
    or result is some(:old_backup)
    or (result is some(:diverged(author)) and author != @me())

  clashing = @clashing_authors(update)
  if clashing.has(@me()) or @may_have_overwritten(update) { return :old_backup }
  if update.handover?.last.author is some(leaver) and clashing.has(leaver) {
    return :diverged(leaver)
  }

  if clashing.first() is some(author) { return :diverged(author) }
  if @is_outdated_by(update) { return :old_backup }
  none
}

// Drops the held edits of anyone whose expulsion an update is about to bring, so that they don't
// slip in just ahead of it. A complete update has those that the expulsion depends on, but news may
// have to wait for the ones that are held.
fn Document.drop_before_expulsion(edit self, update: Update) {
  claim every truth: Hindsight { not (old self).agrees_with(truth) or @agrees_with(truth) }
  claim every id: EditId {
    not (old self).has_received(id)
      or @has_received(id)
      or (update.expelled.has(id.author) and not @ledger.expelled.has(id.author))
  }

  claim every id: EditId {
    @mailbox.held(id) is none or @mailbox.held(id) == (old self).mailbox.held(id)
  }

  if not update.is_complete() { return }

  for outcast in update.expelled {
    if not @ledger.expelled.has(outcast) { @mailbox.drop_held_by(outcast) }
  }
}

fn Document.hold_new(edit self, take edits: List<Edit>) {
  claim every sent in old edits { @has_received(sent.id) }
  claim every id: EditId { not (old self).has_received(id) or @has_received(id) }
  claim every id: EditId {
    @ledger.applied.has(id)
      or any sent in old edits { sent.id == id and @mailbox.held(id) == sent }
      or (@mailbox.held(id) == (old self).mailbox.held(id)
        and every sent in old edits { sent.id != id })
  }

  claim every truth: Hindsight {
    if (old self).agrees_with(truth) and every sent in old edits { truth.allows_edit(sent) } {
      @agrees_with(truth)
    }
  }

  for arrived in take edits {
    if not @ledger.applied.has(arrived.id) { @mailbox.hold(arrived) }
  }
}

// Applies each held edit that's ready. It drops an impossible one, and stops there. It drops one
// whose selection is in doubt and goes on, and that's only a fault if the update delivered it.
fn Document.apply_ready(edit self, delivery: Delivery) -> Fault? {
  claim @follows(old self) and @ledger.keeps_out(old @ledger)
  claim identical(@ledger.expelled, old @ledger.expelled)
    or @ledger.expelled.size > old @ledger.expelled.size
  claim if result is none {
    @mailbox.has_none_ready(@ledger) and every id: EditId {
      not (old self).has_received(id)
        or @has_received(id)
        or (@has_doubted(id, old self) and not delivery.selections.has(id))
    }
  }

  claim every id: EditId { not (old @ledger).is_stable(id) or @ledger.is_stable(id) }
  claim every truth: Hindsight {
    if (old self).agrees_with(truth) { @agrees_with(truth) }
  }

  var fault: Fault? = none
  while @mailbox.take_ready(@ledger) is some(next) {
    invariant @follows(old self) and @ledger.keeps_out(old @ledger)
    invariant identical(@ledger.expelled, old @ledger.expelled)
      or @ledger.expelled.size > old @ledger.expelled.size
    invariant every id: EditId {
      @mailbox.held(id) is none or @mailbox.held(id) == (old self).mailbox.held(id)
    }

    invariant every id: EditId {
      fault is not none
        or not (old self).has_received(id)
        or @has_received(id)
        or (@has_doubted(id, old self) and not delivery.selections.has(id))
    }

    invariant every id: EditId { not (old @ledger).is_stable(id) or @ledger.is_stable(id) }
    invariant every truth: Hindsight {
      if (old self).agrees_with(truth) { @agrees_with(truth) }
    }

    decreases @mailbox.held_count()

    if not @is_possible(next) { return :impossible_edit }
    if @is_sure_of(next, delivery) {
      @apply(next)
    } else if delivery.selections.has(next.id) {
      fault = :doubtful_selection
    }
  }

  fault
}

// Returns true if an edit whose dependencies are all here could have been made by a correct copy
// that had never gone back to an old save.
fn Document.is_possible(self, next: Edit) -> Bool {
  require @ledger.members.has(next.id.author)

  if @ledger.is_gone(next.id.author) or not @mailbox.is_continued_by(next) { return false }
  if next.change is :invite(_) and @ledger.members.has(next.invitee()) { return false }
  if next.change is :expel(member)
      and (member == @me() or member == next.id.author or not @ledger.members.has(member)) {
    return false
  }

  @draft.allows(next)
}

// A copy that was meant to get all of a leaver's edits has to have applied just those. They can be
// held up for good by a clash in someone else's.
fn Document.fault_in_handover(self, handover: Handover?) -> Fault? {
  is_missed =
    handover is some(Handover { peer, last }) and peer == @me() and @head(last.author) != last
  if is_missed { :missed_handover } else { none }
}

fn Document.hear(edit self, acknowledgements: [Acknowledgement]) {
  claim every heard in acknowledgements { @ledger.has_heard(heard) }
  claim every id: EditId { not (old @ledger).is_stable(id) or @ledger.is_stable(id) }
  claim identical(@ledger.applied, old @ledger.applied) and @me() == (old self).me()
  claim identical(@ledger.expelled, old @ledger.expelled)
  claim identical(@ledger.expulsions, old @ledger.expulsions)
  claim every other: Participant {
    @ledger.members.has(other) == (old @ledger).members.has(other)
  }

  claim every truth: Hindsight {
    if (old self).agrees_with(truth)
        and every heard in acknowledgements { truth.allows(heard.participant, heard.had) } {
      @agrees_with(truth)
    }
  }

  for heard in acknowledgements { @ledger.acknowledge(heard) }
}
