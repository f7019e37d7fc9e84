// A document's text, with the cursors and comments on it, and the clock that names its characters.

import ./anchors { Anchors, Note }
import ./cells {
  chars_of, covers, has_id, has_letter, has_place, is_inserted, is_visible, position_in,
  with_deleted,
}
import ./cells as plain
import ./collector
import ./comments
import ./comments { Comment }
import ./edits { Change, Edit, Insertion }
import ./ids { CharId, EditId, Participant, Place, Span, max_saved_count }
import ./lamport { Lamport }
import ./sequence { Packed, Sequence }
import ./version { Version }

pub type Draft {
  pub readonly clock: Lamport,
  pub readonly sequence: Sequence,
  pub readonly anchors: Anchors,

  // The time of the latest character that has been collected. An insertion that's no later might
  // belong on either side of what followed that one, and so can't be placed.
  pub readonly horizon: Size,
}
  // The clock won't give out an id that a character has, or that a comment is on.
  claim @clock.now < Size.largest()
  claim every cell in @sequence.cells() { @clock.has_given(cell.id) }
  claim every _, note in @anchors.comments {
    every span in note.spans { @clock.has_passed(span) }
  }

  // Whatever is typed here can be placed.
  claim @horizon <= @clock.now

  // No cursor or comment has lost the character that marks its place.
  claim every id: CharId { not @anchors.is_pinned(id) or @sequence.holds(id) }

// Each visible character either was there earlier, with the same id, or has an id that's new since.
pub spec fn Draft.follows(self, earlier: Draft) -> Bool {
  every author: Participant { earlier.clock.latest_of(author) <= @clock.latest_of(author) }
    and every letter in @sequence.letters() {
      not earlier.clock.has_given(letter.id) or has_letter(earlier.sequence.letters(), letter)
    }
}

// A character has been here and is no longer visible, so it never will be again.
pub spec fn Draft.has_buried(self, id: CharId) -> Bool {
  @clock.has_given(id) and every letter in @sequence.letters() { letter.id != id }
}

// Each tombstone was made by one of these edits.
pub spec fn Draft.is_deleted_within(self, edits: Version) -> Bool {
  every cell in @sequence.cells() { cell.state is :visible(_) or cell.is_stable(edits) }
}

pub fn Draft.new() -> Draft {
  claim result.anchors.comments.is_empty()

  Draft { clock: Lamport.new(), sequence: Sequence.new(), anchors: Anchors {}, horizon: 0 }
}

// Returns none unless these parts agree with each other, and with the edits that were applied.
pub fn Draft.unpack(
  packed: Packed,
  take clock: Lamport,
  take anchors: Anchors,
  horizon: Size,
  applied: Version,
) -> Draft? {
  claim if result is some(draft) {
    identical(draft.anchors, old anchors) and draft.is_deleted_within(applied)
  }

  if clock.now > max_saved_count or horizon > clock.now { return none }
  if not anchors.comments.all((_, note) => note.spans.all(span => clock.has_passed(span))) {
    return none
  }

  sequence = try Sequence.unpack(packed, clock, applied)
  if sequence.length() + sequence.tombstone_count > max_saved_count { return none }
  if not anchors.pins().all(pin => sequence.has_char(pin.id)) { return none }
  Draft { clock, sequence, anchors, horizon }
}

// Returns true if an edit names only characters that are here, and gives its text new ids that are
// past the horizon.
pub fn Draft.allows(self, next: Edit) -> Bool {
  claim result == @can_apply(next)

  match next.change {
    :insert(Insertion { after, time, text }) => {
      if after is some(neighbor) and not (neighbor.time < time and @sequence.has_char(neighbor)) {
        return false
      }

      not text.is_empty()
        and time > @horizon
        and @clock.allows(CharId { time, author: next.id.author })
        and @has_room(text.size)
    }
    :delete(spans) => spans.all(span => @sequence.has(span))
    :set_cursor(cursor) => if cursor?.after is some(left) { @sequence.has_char(left) } else { true }
    :comment(note) => note.spans.all(span => @sequence.has(span))

    // The comment may be gone already, if two participants resolved it at once.
    :resolve(_) | :invite(_) | :leave | :expel(_) => true
  }
}

pub spec fn Draft.can_apply(self, next: Edit) -> Bool {
  every id: CharId { not next.change.names(id) or @sequence.holds(id) } and match next.change {
    :insert(Insertion { after, time, text }) => text.size > 0
      and if after is some(neighbor) { neighbor.time < time } else { true }
      and time > @horizon
      and @clock.latest_of(next.id.author) < time <= @clock.now + 1
      and max(@clock.now + 1, @sequence.cells().size) + text.size <= Size.largest()
    :delete(spans) => every span in spans { span.length <= Size.largest() - span.first.time }
    :comment(note) => every span in note.spans { span.length <= Size.largest() - span.first.time }
    else => true
  }
}

// What a participant may do themselves: name only characters that they can see, and give new ones a
// time that's later than that of any that they've had.
pub spec fn Draft.could_make(self, change: Change) -> Bool {
  every id: CharId {
    not change.names(id) or any letter in @sequence.letters() { letter.id == id }
  }
    and match change {
      :insert(insertion) => insertion.time == @clock.now + 1
        and insertion.text.size > 0
        and max(insertion.time, @sequence.cells().size) + insertion.text.size <= Size.largest()
      :delete(spans) => every span in spans { span.length <= Size.largest() - span.first.time }
      :comment(note) => every span in note.spans { span.length <= Size.largest() - span.first.time }
      else => true
    }
}

pub proof fn Draft.can_apply_own(self, own: Edit) {
  require @could_make(own.change)
  claim @can_apply(own)

  plain.letters_are(@sequence.cells())
}

// Returns true unless this many more characters would overflow a count.
pub fn Draft.has_room(self, count: Size) -> Bool {
  claim result == (max(@clock.now + 1, @sequence.cells().size) + count <= Size.largest())

  @clock.now + count < Size.largest() and @sequence.has_room(count)
}

// If a change was a comment, it's now here, and the text is as it was.
pub spec fn Draft.has_commented(self, earlier: Draft, id: EditId, change: Change) -> Bool {
  :comment(note) = change else return true
  @anchors.comments.get(id) == note and @sequence.cells() == earlier.sequence.cells()
}

// If a change was an insertion, its text is now where it belongs.
pub spec fn Draft.has_inserted(self, earlier: Draft, author: Participant, change: Change) -> Bool {
  :insert(Insertion { after, time, text }) = change else return true
  is_inserted(
    @sequence.cells(),
    earlier.sequence.cells(),
    after,
    CharId { time, author },
    utf8_chars(text),
  )
}

// Changes the text, a cursor or a comment as an edit says.
pub fn Draft.apply(edit self, next: Edit) {
  proved require @can_apply(next)
  spec was = (old self).sequence.cells()
  claim @follows(old self) and @has_commented(old self, next.id, next.change)
  claim every id: CharId { not has_id(was, id) or @sequence.holds(id) }
  claim match next.change {
    :insert(Insertion { after, time, text }) => is_inserted(
      @sequence.cells(),
      was,
      after,
      CharId { time, author: next.id.author },
      utf8_chars(text),
    )
    :delete(spans) => @sequence.cells() == with_deleted(was, spans, next.id)
      and every id: CharId { not covers(spans, id) or @has_buried(id) }
    else => @sequence.cells() == was
  }

  claim every owner, _ in @anchors.cursors {
    owner == next.id.author or (old @anchors).cursors.has(owner)
  }

  claim if next.change is :expel(member) {
    not @anchors.cursors.has(member) and identical(@anchors.comments, old @anchors.comments)
  }

  claim next.change is :set_cursor(_)
    or every owner, _ in @anchors.cursors { (old @anchors).cursors.has(owner) }

  claim every id, note in @anchors.comments {
    id == next.id or (old @anchors).comments.get(id) == note
  }

  match next.change {
    :insert(insertion) => @insert(insertion, next.id.author)
    :delete(spans) => @delete(spans, next.id)
    else => {
      prove if next.change is :comment(note) {
        every span in note.spans {
          @sequence.holds(span.first) and @sequence.holds(span.first.plus(span.length - 1))
        }
      }

      @anchors.apply(next)
    }
  }
}

fn Draft.insert(edit self, insertion: Insertion, author: Participant) {
  spec first = CharId { time: insertion.time, author }
  proved require insertion.text.size > 0
  proved require if insertion.after is some(neighbor) { @sequence.holds(neighbor) }
  proved require @clock.latest_of(author) < insertion.time <= @clock.now + 1
  proved require max(@clock.now + 1, @sequence.cells().size) + insertion.text.size <= Size.largest()
  claim is_inserted(
    @sequence.cells(),
    (old self).sequence.cells(),
    insertion.after,
    first,
    utf8_chars(insertion.text),
  )
  claim @follows(old self) and identical(@anchors, old @anchors)

  span = Span {
    first: CharId { time: insertion.time, author },
    length: insertion.text.char_count(),
  }

  @sequence.insert(insertion.after, span.first, insertion.text)
  @clock.observe(span)
  proof {
    was = (old self).sequence.cells()
    prove every cell in @sequence.cells() {
      span.has(cell.id) or any before in was { before == cell }
    }

    plain.letters_are(@sequence.cells())
    plain.letters_are(was)
  }
}

fn Draft.delete(edit self, spans: [Span], deletion: EditId) {
  proved require every span in spans { span.length <= Size.largest() - span.first.time }
  proved require every id: CharId { not covers(spans, id) or @sequence.holds(id) }
  spec was = (old self).sequence.cells()
  claim @sequence.cells() == with_deleted(was, spans, deletion)
  claim every id: CharId { not covers(spans, id) or @has_buried(id) }
  claim @follows(old self) and identical(@anchors, old @anchors) and identical(@clock, old @clock)

  for at, span in spans {
    invariant @sequence.cells() == with_deleted(was, spans[..at], deletion)

    @sequence.delete(span, deletion)
    proof plain.deletes_one_more(was, spans, at, deletion)
  }

  proof plain.deletion_keeps(was, spans, deletion)
}

// Splits off characters that are about to be deleted, and returns their ids and their text.
pub fn Draft.carve_range(edit self, start: Int, end: Int) -> (List<Span>, Text) {
  require 0 <= start <= end <= @sequence.length()
  spec letters = (old @sequence).letters()
  claim @sequence.cells() == (old @sequence).cells()
  claim identical(@anchors, old @anchors) and identical(@clock, old @clock)
  claim utf8_chars(result.1) == chars_of(letters[start..end])
  claim start == end
    or (result.0.first()?.first == letters[start].id and @could_make(:delete(result.0)))

  @sequence.carve_range(start, end)
}

// Removes the tombstones that aren't pinned and whose deletions are stable, and returns how many.
// A place that's at one of them moves on to the next character that stays.
pub fn Draft.collect(edit self, stable: Version, edit place: Place) -> Int {
  proved require has_place(@sequence.cells(), place)
  claim collector.is_collected(@sequence, old @sequence, stable, @anchors)
  claim collector.has_kept_place(@sequence, place, old @sequence, old place, stable)
  claim identical(@anchors, old @anchors) and identical(@clock, old @clock)
  claim collector.has_risen(@horizon, old @horizon, @sequence, old @sequence)
  claim result == old @sequence.tombstone_count - @sequence.tombstone_count
  claim every id: CharId {
    not @anchors.is_pinned(id)
      or (position_in(@sequence.cells(), id) == position_in((old self).sequence.cells(), id)
        and is_visible(@sequence.cells(), id) == is_visible((old self).sequence.cells(), id))
  }

  collector.collect(edit @sequence, edit @horizon, stable, @anchors, edit place)
}

// Returns the position of a participant's cursor, or none if they have none.
pub fn Draft.cursor(self, participant: Participant) -> Int? {
  spec cells = @sequence.cells()
  claim (result is not none) == @anchors.cursors.has(participant)
  claim if result is some(position) and @anchors.cursors.get(participant) is some(cursor) {
    position
      == if cursor.after is some(left) {
        position_in(cells, left) + Int(is_visible(cells, left))
      } else {
        0
      }
  }

  left = (try @anchors.cursors.get(participant)).after else return 0
  @sequence.position_of(left) + Int(@sequence.deletion_of(left) is none)
}

// There's one of these for each open comment, and it shows just that comment's characters.
pub spec fn Draft.lists(self, shown: [Comment]) -> Bool {
  shown.size == @anchors.comments.size
    and every id, _ in @anchors.comments {
      any comment in shown { comment.id == id }
    }
    and every comment in shown {
      @anchors.comments.get(comment.id) is some(note) and comments.shows(comment, note, @sequence)
    }
}

// Returns the comments that haven't been resolved, in the order of their positions.
pub fn Draft.comments(self) -> List<Comment> {
  claim @lists(result)

  var placed = List<Comment>()
  for id, note in @anchors.comments {
    invariant placed.size + _rest.size() == @anchors.comments.size
    invariant every done, _ in @anchors.comments {
      _rest.has(done) or any comment in placed { comment.id == done }
    }

    invariant every comment in placed {
      @anchors.comments.get(comment.id) is some(own) and comments.shows(comment, own, @sequence)
    }

    prove @anchors.is_pinned(note.anchor())
    placed.push(comments.place(id, note, @sequence))
  }

  placed.sort_by(comment => (comment.position, comment.id.author, comment.id.number))
  placed
}
