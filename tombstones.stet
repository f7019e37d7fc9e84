// Collaboratively edited text that removes its deleted characters once no late edit, cursor or
// comment can refer to them.
//
// Positions and lengths count Unicode characters, and not bytes.
//
// The public calls are here, except those that sync: `take_news` and `update_for` are in
// src/sending.stet, and `merge` is in src/merging.stet. The claims' terms are in
// src/proofs/document.stet.

pub module

// `merge` and `load` take bytes from outside, so every index, sum and lookup has to be proved.
must only panic explicitly

part src/applying, src/clashes, src/expelling, src/heads, src/merging, src/rescue
part src/selecting, src/sending, src/proofs/document

import xxh
import ./src/anchors { Anchors, Cursor, Note }
import ./src/cells { Letter, chars_of, covers, has_letter, has_place, left_of, letters_in }
import ./src/cells as plain
import ./src/collector
import ./src/comments
import ./src/digest { Checkpoint, Digest }
import ./src/draft { Draft }
import ./src/edits { Change, Edit, Insertion }
import ./src/formats { format }
import ./src/hindsight { Hindsight }
import ./src/ids
import ./src/ids { CharId, EditId, Invitation, Place, Span, count_is_full }
import ./src/ledger { Acknowledgement, Ledger }
import ./src/mailbox { Mailbox }
import ./src/report
import ./src/saved { Saved }
import ./src/sequence { Sequence }
import ./src/update { Handover, Origin, Update }
import ./src/version { Version }

// Identifies one copy of a document. A person with two laptops is two participants.
pub type Participant = ids.Participant

pub type CommentId = ids.EditId
pub type Comment = comments.Comment
pub type Range = comments.Range
pub type Report = report.Report
pub type Holdup = report.Holdup

pub data Member { participant: Participant, name: Text, has_left: Bool, is_expelled: Bool = false }

// One participant's copy of a document. It's unique because two copies that edited as the same
// participant would give different edits the same id.
pub unique type Document {
  key_hash: u64,
  ledger: Ledger,
  mailbox: Mailbox = Mailbox.new(),
  draft: Draft = Draft.new(),

  // The invitations that led from the founder to this participant.
  invitations: List<Invitation> = [],

  // The number of this participant's edits that `take_news` has returned.
  announced: Size = 0,

  // This participant's latest deletion, unless they've undone it. It's neither saved nor sent.
  undoable: Deletion? = none,
}
  // No edit is forgotten while a participant may still need to be sent it.
  claim @mailbox.can_serve(@ledger)

  // A member's acknowledgements all count once the edits that their latest overtook have arrived.
  claim @ledger.is_settled()

  // The expelled are only waited for while a remaining member, whom the report names, delays that.
  claim every pub method { (old @ledger).can_write_off() or not @ledger.can_write_off() }

  // An expulsion can't be undone.
  claim every pub method { @ledger.keeps_out(old @ledger) }

  // A comment has the id of an edit that's been applied, so no later edit can replace it.
  claim every id, _ in @draft.anchors.comments { @ledger.applied.has(id) }

  // Only a member can hold up a tombstone, so the report always has someone to name.
  claim @draft.is_deleted_within(@ledger.applied) and @draft.anchors.belong_to(@ledger)

  // An expelled member's cursor is gone for good.
  claim every owner, _ in @draft.anchors.cursors { not @ledger.expelled.has(owner) }

  // Each edit that this participant goes on to make will be news.
  claim @announced <= @ledger.applied.count(@ledger.me)

  // A deletion that can be undone always has a place to come back to.
  claim if @undoable is some(deletion) { has_place(@draft.sequence.cells(), deletion.place) }

  // Whatever else anyone does makes no difference to what can be undone.
  claim every pub method except [delete, undo, collect] { identical(@undoable, old @undoable) }

  // Comments never slip. See `comment_never_slips`.
  claim every pub method { @follows(old self) }

  // This copy's own edits don't make it too hasty about any deletion. `merge` says the same of
  // other people's.
  claim every pub method except [merge] {
    every truth: Hindsight {
      if (old self).agrees_with(truth) and @mailbox.has_made_only(@me(), truth) {
        @agrees_with(truth)
      }
    }
  }

// The place is that of the first character, or of the next that's left once that's been collected.
// So it pins no tombstone.
data Deletion { text: Text, place: Place }

// Why one of this participant's own edits was refused. A refused edit changes nothing.
pub type EditError =
  | out_of_range
  | nothing_selected
  | no_such_comment
  | no_such_member
  | expelling_self
  | has_left
  | nothing_to_undo

pub EditError is Shown {
  fn text(self) -> Text {
    match self {
      :out_of_range => "the position is outside the text, or the range runs backward"
      :nothing_selected => "a comment has to be on at least one character"
      :no_such_comment => "the comment has been resolved, or hasn't arrived"
      :no_such_member => "that participant's invitation hasn't arrived"
      :expelling_self => "a participant can leave, but can't expel themselves"
      :has_left => "this participant has left the document"
      :nothing_to_undo => "there's no deletion to undo"
    }
  }
}

// The bytes aren't what `save` returned.
pub data DamagedSave {}

pub DamagedSave is Shown {
  fn text(self) -> Text { "the saved document is damaged" }
}

// Two copies don't have the same key.
pub data OtherDocument {}

pub OtherDocument is Shown {
  fn text(self) -> Text { "the copies are of different documents" }
}

// Starts an empty document, with one participant. The key tells this document from all others, so
// use something like a UUID.
pub fn Document.new(key: Str, founder_name: Str) -> Document {
  claim every truth: Hindsight {
    if truth.is_rooted() and truth.founder == result.me() { result.agrees_with(truth) }
  }

  key_hash = xxh.xxh64(key)
  Document { key_hash, ledger: Ledger.new(Participant(key_hash), founder_name) }
}

// Returns all of this copy as bytes. Store them before sending an update or handing over an invited
// copy: others rely on this one never forgetting what it has told them.
pub fn Document.save(self) -> List<u8> {
  Saved {
    format,
    key_hash: @key_hash,
    ledger: @ledger,
    mailbox: @mailbox,
    clock: @draft.clock,
    sequence: @draft.sequence.pack(),
    anchors: @draft.anchors,
    horizon: @draft.horizon,
    invitations: @invitations,
    announced: @announced,
  }.encode()
}

// Restores a copy from its latest save. Only one laptop may go on from it.
pub fn Document.load(saved: [u8]) -> Document fails DamagedSave {
  claim count_is_full never called
  claim terminates
  claim if succeeds { result.undoable is none }

  // Whatever the bytes were, there's room for centuries of editing before a count is full.
  spec plenty = 1 << 54
  claim if succeeds {
    result.draft.has_room(plenty) and every author: Participant {
      result.ledger.applied.count(author) + plenty <= Size.largest()
    }
  }

  state = Saved.decode(saved) else fail DamagedSave {}
  draft = Draft.unpack(
    state.sequence, state.clock, state.anchors, state.horizon, state.ledger.applied,
  ) else fail DamagedSave {}
  Document {
    key_hash: state.key_hash,
    ledger: state.ledger,
    mailbox: state.mailbox,
    draft,
    invitations: state.invitations,
    announced: state.announced,
  }
}

// Adds a participant, and returns their copy. Names are only labels, and needn't differ.
pub fn Document.invite(edit self, name: Str) -> Document fails EditError {
  claim fails == (old self).has_left()
  claim if succeeds {
    result.me() != @me()
      and identical(result.draft, @draft)
      and result.undoable is none
      and every truth: Hindsight { result.agrees_with(truth) == @agrees_with(truth) }
  }

  if @has_left() { fail :has_left }

  // A forged save, or a clash of hashes, can have a member with the newcomer's id already. An edit
  // that resolves no comment passes over that id.
  while @ledger.members.has(@next_edit(:invite(name)).invitee()) {
    invariant @follows(old self) and @ledger.keeps_out(old @ledger)
    invariant (old @ledger).can_write_off() or not @ledger.can_write_off()
    invariant every truth: Hindsight {
      if (old self).agrees_with(truth) and @mailbox.has_made_only(@me(), truth) {
        @agrees_with(truth)
      }
    }

    @make(:resolve(@next_id()))
  }

  invitation = Invitation { id: @next_id(), guest: @next_edit(:invite(name)).invitee() }
  @make(:invite(name))
  Document {
    key_hash: @key_hash,
    ledger: @ledger.for_newcomer(invitation.guest),
    mailbox: @mailbox,
    draft: @draft,
    invitations: @invitations + [invitation],
  }
}

// Gives up editing for good, so that the others stop waiting for this participant once they've had
// an update from them. The copy can still be read and can send updates, but it no longer changes.
// Keep it until a member has merged a new `update_for` from it with no error.
pub fn Document.leave(edit self) {
  if not @has_left() { @make(:leave) }
}

// Puts another member out for good, so that the rest can go on without their laptop. It does
// nothing if they've left or are already expelled.
pub fn Document.expel(edit self, participant: Participant) fails EditError {
  claim fails
    == ((old self).has_left() or participant == @me() or not @ledger.members.has(participant))
  claim if succeeds {
    @ledger.expelled.has(participant) or @ledger.members[participant].has_left
  }

  claim identical(self, old self) or @holds_nothing_by_expelled()

  // It takes back nothing that anyone wrote.
  claim @draft.sequence.cells() == (old self).draft.sequence.cells()
  claim identical(@draft.anchors.comments, (old self).draft.anchors.comments)

  if @has_left() { fail :has_left }
  if participant == @me() { fail :expelling_self }

  member = @ledger.members.get(participant) else fail :no_such_member
  if member.has_left or @ledger.expelled.has(participant) { return }

  @make(:expel(participant))
  @mailbox.drop_outcasts(@ledger)
  @ledger.write_off()
}

pub fn Document.has_left(self) -> Bool { @ledger.members[@me()].has_left }

// Returns everyone whose invitation has reached this copy, and the founder first.
pub fn Document.members(self) -> List<Member> {
  @ledger.members.map((participant, member) => Member {
    participant,
    name: member.name,
    has_left: member.has_left,
    is_expelled: @ledger.expelled.has(participant),
  })
}

// Returns the participant whose copy this is.
pub fn Document.me(self) -> Participant { @ledger.me }

pub fn Document.text(self) -> Text {
  claim utf8_chars(result) == chars_of(@draft.sequence.letters())

  @draft.sequence.text()
}

pub fn Document.length(self) -> Int { @draft.sequence.length() }

// Returns the number of deleted characters that this copy still keeps.
pub fn Document.tombstone_count(self) -> Int { @draft.sequence.tombstone_count }

// Inserts text before the character at a position, or at the end if that's `length()`.
pub fn Document.insert(edit self, position: Int, text: Str) fails EditError {
  claim fails == ((old self).has_left() or not 0 <= position <= (old self).length())
  claim if succeeds { @has_typed(old self, position, utf8_chars(text)) }

  @check_edit(position, position)
  if text.is_empty() { return }
  if not @draft.has_room(text.size) { count_is_full() }

  after = @left_of(position)
  time = @draft.clock.next()
  @make(:insert(Insertion { after, time, text }))
  proof plain.latest_goes_first(
    @draft.sequence.cells(),
    (old self).draft.sequence.cells(),
    position,
    after,
    CharId { time, author: @me() },
    utf8_chars(text),
  )
}

// Deletes the characters from `start` up to, but not including, `end`.
pub fn Document.delete(edit self, start: Int, end: Int) fails EditError {
  spec letters = (old self).draft.sequence.letters()
  claim fails == ((old self).has_left() or not 0 <= start <= end <= (old self).length())
  claim if succeeds and start < end {
    @undoable is some(deletion)
      and utf8_chars(deletion.text) == chars_of(letters[start..end])
      and deletion.place == :before(letters[start].id)
  } else {
    identical(self, old self)
  }

  @check_edit(start, end)
  if start == end { return }

  (spans, text) = @draft.carve_range(start, end)
  @undoable = Deletion { text, place: :before(spans[0].first) }
  @make(:delete(spans))
}

// Types the text of this participant's latest deletion again, where its first character was, and
// returns that position. It works once for each deletion, and only until a restart.
pub fn Document.undo(edit self) -> ignorable Int fails EditError {
  claim if (old self).has_left() {
    fails :has_left
  } else if old @undoable is some(deletion) {
    succeeds
      and result == letters_in(left_of((old self).draft.sequence.cells(), deletion.place)).size
      and @has_typed(old self, result, utf8_chars(deletion.text))
      and @undoable is none
  } else {
    fails :nothing_to_undo
  }

  claim if fails { identical(self, old self) }

  if @has_left() { fail :has_left }

  deletion = @undoable.take() else fail :nothing_to_undo
  position = @draft.sequence.position_of_place(deletion.place)
  @insert(position, deletion.text)
  position
}

// Puts this participant's cursor at a position. It stays just right of the character on its left,
// so typing at the cursor doesn't move it while that's visible. Once that's deleted, what's then
// typed there goes before its tombstone, and so before the cursor.
pub fn Document.move_cursor(edit self, position: Int) fails EditError {
  @check_edit(position, position)
  @make(:set_cursor(Cursor { after: @left_of(position) }))
}

// Removes this participant's cursor, if they have one.
pub fn Document.hide_cursor(edit self) {
  if not @has_left() and @draft.anchors.cursors.has(@me()) { @make(:set_cursor(none)) }
}

// Returns the position of a participant's cursor, or none if they have none.
pub fn Document.cursor(self, participant: Participant) -> Int? { @draft.cursor(participant) }

// Comments on the characters from `start` up to, but not including, `end`.
pub fn Document.add_comment(edit self, start: Int, end: Int, body: Str) -> ignorable CommentId
    fails EditError {
  claim if succeeds {
    @draft.anchors.comments.get(result) is some(note)
      and every at, letter in @draft.sequence.letters() {
        covers(note.spans, letter.id) == (start <= at < end)
      }
  }

  @check_edit(start, end)
  if start == end { fail :nothing_selected }
  proof @draft.sequence.has_unique_letters()

  id = @next_id()
  @make(:comment(Note { spans: @draft.sequence.spans(start, end), body }))
  id
}

// Removes a comment, whoever made it.
pub fn Document.resolve_comment(edit self, id: CommentId) fails EditError {
  if @has_left() { fail :has_left }
  if not @draft.anchors.comments.has(id) { fail :no_such_comment }
  @make(:resolve(id))
}

// Returns the comments that haven't been resolved, in the order of their positions.
pub fn Document.comments(self) -> List<Comment> {
  claim @draft.lists(result)

  @draft.comments()
}

// Returns the number of edits that are being held until earlier ones arrive.
pub fn Document.early_edit_count(self) -> Int { @mailbox.held_count() }

// Removes every tombstone that nothing needs, and returns how many there were. It also drops the
// edits that everyone has, and the acknowledgements that nothing waits for. This takes time in
// proportion to the document, so call it after a sync or before a save, and not for each keystroke.
pub fn Document.collect(edit self) -> ignorable Int {
  spec was = (old self).draft
  claim utf8_chars(@text()) == utf8_chars((old self).text())
  claim every participant: Participant {
    if @cursor(participant) returns now and (old self).cursor(participant) returns before {
      now == before
    }
  }

  claim identical(@draft.anchors, was.anchors) and @ledger.is_trimmed_from(old @ledger)
  claim every id: EditId { @ledger.is_stable(id) == (old @ledger).is_stable(id) }
  claim collector.is_collected(@draft.sequence, was.sequence, (old @ledger).stable(), was.anchors)
  claim result == (old self).tombstone_count() - @tombstone_count()

  // An undo would bring back the same text, at the same place.
  claim if old @undoable is some(earlier) {
    @undoable is some(deletion)
      and deletion.text == earlier.text
      and collector.has_kept_place(
        @draft.sequence,
        deletion.place,
        was.sequence,
        earlier.place,
        (old @ledger).stable(),
      )
  } else {
    @undoable is none
  }

  // A tombstone stays until every edit made without knowledge of its deletion has arrived, other
  // than those of someone who has been written off, or whose invitation is among those.
  claim every truth: Hindsight {
    if truth.is_rooted()
        and truth.has_cut_off(old @ledger)
        and (old self).agrees_with(truth)
        and truth.allows(@me(), @ledger.applied) {
      every cell in was.sequence.cells() {
        if cell.state == :deleted(truth.deletion) and not @draft.sequence.holds(cell.id) {
          every id: EditId {
            not truth.unaware.has(id) or truth.is_accounted_for(id, @ledger)
          }
        }
      }
    }
  } by {
    if truth.is_rooted()
        and truth.has_cut_off(old @ledger)
        and (old self).agrees_with(truth)
        and truth.allows(@me(), @ledger.applied)
        and (old @ledger).is_stable(truth.deletion) {
      truth.no_edit_is_late(old @ledger)
    }
  }

  stable = @ledger.stable()
  @mailbox.forget(stable)
  @mailbox.forget_strangers(@ledger)
  @ledger.forget_gone()

  var place = @undoable?.place else Place.end
  count = @draft.collect(stable, edit place)
  if edit @undoable is some(deletion) { deletion.place = place }
  count
}

// Says why this copy still has its tombstones, and who is holding up their collection.
pub fn Document.report(self) -> Report { report.survey(@draft, @ledger) }

// Returns the text and the open comments that this copy's participant wrote, that it still shows,
// and that a current copy has never had. If their edits may clash between the two, it may list
// more, up to all that they wrote.
pub fn Document.lost_work(self, current: Document) -> LostWork fails OtherDocument {
  if current.key_hash != @key_hash { fail OtherDocument {} }

  count = @shared_count(current)
  LostWork {
    texts: if @typed_after(count) is some(span) { texts_in(@draft.sequence, span) } else { [] },
    comments: @comments().filter(each => each.id.author == @me() and each.id.number > count),
  }
}

fn Document.check_edit(self, start: Int, end: Int) fails EditError {
  if @has_left() { fail :has_left }
  if not 0 <= start <= end <= @length() { fail :out_of_range }
}

fn Document.left_of(self, position: Int) -> CharId? {
  require 0 <= position <= @length()

  if position == 0 { none } else { @draft.sequence.id_at(position - 1) }
}
