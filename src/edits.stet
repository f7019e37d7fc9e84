// What participants do to a document, in the form that every copy applies.

import xxh
import ./anchors { Cursor, Note }
import ./cells { covers }
import ./digest
import ./digest { Checkpoint, Digest }
import ./ids { CharId, EditId, Participant, Span, are_apart }

pub data Edit {
  id: EditId,

  // The digest of the author's earlier edits.
  previous: Digest,

  // All that the author had applied of some others' edits: those with one that had arrived since
  // their own last, and those who typed the characters that this one selects.
  dependencies: List<Checkpoint>,
  change: Change,
}

// Returns the participant that this edit adds, if it's an invitation. Two people who are offline
// can't agree on a number for their guests, and a restore can use an edit's id again. So it's a
// hash of all of the inviter's edits so far.
pub fn Edit.invitee(self) -> Participant {
  Participant(xxh.xxh64(u64(digest.through(self)).le_bytes(), u64(@id.author)))
}

// An edit only ever names characters that its author could see. Collection depends on that: someone
// who knows of a deletion will never refer to its tombstones.
pub type Change =
  | insert(Insertion)
  | delete(List<Span>)
  | invite(Text)
  | leave
  | expel(Participant)
  | set_cursor(Cursor?)
  | comment(Note)
  | resolve(EditId)

pub spec fn Change.names(self, id: CharId) -> Bool {
  match self {
    :insert(insertion) => insertion.after == id
    :delete(spans) => covers(spans, id)
    :set_cursor(cursor) => cursor?.after == id
    :comment(note) => covers(note.spans, id)
    :invite(_) | :leave | :expel(_) | :resolve(_) => false
  }
}

// Returns the characters that a deletion or a comment is on. Other changes select none.
pub fn Change.selection(self) -> [Span] {
  match self {
    :delete(spans) => spans
    :comment(note) => note.spans
    :insert(_) | :invite(_) | :leave | :expel(_) | :set_cursor(_) | :resolve(_) => []
  }
}

// Returns true if a change names a character twice, which only a forged one does. It could make a
// copy go over all of its text once for every few bytes.
pub fn Change.repeats_itself(self) -> Bool { not are_apart(@selection()) }

// `after` is the character on the left, and `time` is that of the text's first character.
pub data Insertion { after: CharId?, time: Size, text: Text }
