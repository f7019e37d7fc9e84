// What participants attach to characters, and the tombstones that this pins in place.

import ./edits { Edit }
import ./ids { CharId, EditId, Participant, Span }
import ./ledger { Ledger }

// A cursor stays just right of a character, or at the start of the document if `after` is none.
pub data Cursor { after: CharId? }

// A comment is on exactly the characters in its spans, and so can't come to be on any others. Only
// the first is pinned, to keep the comment's place if they're all deleted.
pub data Note { spans: List<Span>, body: Text } where not spans.is_empty()

pub fn Note.anchor(self) -> CharId { @spans[0].first }

// A comment has the id of the edit that made it.
pub data Anchors { cursors: Map<Participant, Cursor> = Map(), comments: Map<EditId, Note> = Map() }

pub type PinKind = cursor | comment

// A character that has to be kept even once it's deleted, since it marks a place.
pub data Pin { id: CharId, owner: Participant, kind: PinKind }

pub spec fn Anchors.is_pinned(self, id: CharId) -> Bool {
  any _, cursor in @cursors { cursor.after == id }
    or any _, note in @comments { note.spans[0].first == id }
}

// Each cursor and comment is a member's.
pub spec fn Anchors.belong_to(self, ledger: Ledger) -> Bool {
  every owner, _ in @cursors { ledger.members.has(owner) }
    and every id, _ in @comments { ledger.members.has(id.author) }
}

pub fn Anchors.pins(self) -> List<Pin> {
  claim every id: CharId {
    @is_pinned(id) == any pin in result { pin.id == id }
  }

  @cursors.filter_map((owner, cursor) => Pin { id: try cursor.after, owner, kind: :cursor })
    + @comments.map((id, note) => Pin { id: note.anchor(), owner: id.author, kind: :comment })
}

pub fn Anchors.pinned(self) -> Set<CharId> {
  claim every id: CharId { result.has(id) == @is_pinned(id) }

  Set.of(@pins().map(pin => pin.id))
}

// Adds, moves or removes a cursor or a comment, if an edit says to.
pub fn Anchors.apply(edit self, next: Edit) {
  claim every id: CharId {
    not @is_pinned(id) or (old self).is_pinned(id) or next.change.names(id)
  }

  claim every owner, _ in @cursors { owner == next.id.author or (old @cursors).has(owner) }
  claim next.change is :set_cursor(_) or every owner, _ in @cursors { (old @cursors).has(owner) }
  claim if next.change is :expel(member) {
    not @cursors.has(member) and identical(@comments, old @comments)
  }

  claim if next.change is :comment(note) { @comments.get(next.id) == note }
  claim every id, note in @comments {
    (id == next.id and next.change == :comment(note)) or (old @comments).get(id) == note
  }

  match next.change {
    :set_cursor(some(cursor)) => @cursors[next.id.author] = cursor
    :set_cursor(none) | :leave => @cursors.swap_remove(next.id.author)
    :expel(member) => @cursors.swap_remove(member)
    :comment(note) => @comments[next.id] = note
    :resolve(id) => @comments.swap_remove(id)
    :insert(_) | :delete(_) | :invite(_) => {}
  }
}
