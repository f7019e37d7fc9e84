// Forges an edit in a real update. This isn't a .tests file, since test/large.stet uses it too.

import ../src/anchors { Note }
import ../src/edits { Edit }
import ../src/ids { Span }
import ../src/update { Update }

// Returns an update in which the last edit is replaced by what `forge` makes of it.
pub fn forged(real: List<u8>, forge: fn(Edit) -> Edit) -> List<u8> {
  var update = Update.decode(real) else panic("an update decodes")
  last = update.edits.pop() else panic("the update has an edit")
  update.edits.push(forge(last))
  update.encode()
}

// Returns a deletion or a comment that's on other characters.
pub fn with_selection(real: Edit, spans: [Span]) -> Edit {
  Edit {
    ..real,
    change: if real.change is :comment(note) {
      :comment(Note { ..note, spans })
    } else {
      :delete(copy spans)
    },
  }
}
