// What participants attach to characters, and the tombstones that this pins in place.

import ./ids { CharId, Participant }

// A cursor stays just right of a character, or at the start of the document if `after` is none.
pub data Cursor { after: CharId? }

pub data Anchors { cursors: Map<Participant, Cursor> = Map() }

pub type PinKind = cursor

// A character that has to be kept even once it's deleted, since it marks a place.
pub data Pin { id: CharId, owner: Participant, kind: PinKind }

pub fn Anchors.pins(self) -> List<Pin> {
  @cursors.filter_map((owner, cursor) => Pin { id: try cursor.after, owner, kind: :cursor })
}
