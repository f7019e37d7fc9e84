// What participants attach to characters, and the tombstones that this pins in place.

import ./ids { CharId, EditId, Participant, Span }

// A cursor stays just right of a character, or at the start of the document if `after` is none.
pub data Cursor { after: CharId? }

// A comment is on exactly the characters in its spans, and so can't come to be on any others. Only
// the first is pinned, to keep the comment's place if they're all deleted.
pub data Note { spans: List<Span>, body: Text } where not spans.is_empty()

pub fn Note.anchor(self) -> CharId { @spans[0].first }

// A comment has the id of the edit that made it.
pub data Anchors { cursors: Map<Participant, Cursor> = Map(), comments: Map<EditId, Note> = Map() }

pub type PinKind = cursor | comment

// A character that has to be kept even once it's deleted, since it marks a place.
pub data Pin { id: CharId, owner: Participant, kind: PinKind }

pub fn Anchors.pins(self) -> List<Pin> {
  @cursors.filter_map((owner, cursor) => Pin { id: try cursor.after, owner, kind: :cursor })
    + @comments.map((id, note) => Pin { id: note.anchor(), owner: id.author, kind: :comment })
}
