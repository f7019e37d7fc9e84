// What participants do to a document, in the form that every copy applies.

import bytes { Bytes }
import ./anchors { Cursor, Note }
import ./ids { CharId, EditId, Span }
import ./ledger { Acknowledgement }

pub data Edit {
  id: EditId,

  // The latest edits by others that the author had applied since their own last edit.
  dependencies: List<EditId>,
  change: Change,
}

// An edit only ever names characters that its author could see. Collection depends on that: someone
// who knows of a deletion will never refer to its tombstones.
pub type Change =
  | insert(Insertion)
  | delete(List<Span>)
  | invite(Text)
  | leave
  | set_cursor(Cursor?)
  | comment(Note)
  | resolve(EditId)

// `after` is the character on the left, and `time` is that of the text's first character.
pub data Insertion { after: CharId?, time: Size, text: Text }

// What one copy sends to another. `document` is a hash of the document's key.
pub data Update { document: u64, edits: List<Edit>, acknowledgements: List<Acknowledgement> }

pub Update is Bytes
