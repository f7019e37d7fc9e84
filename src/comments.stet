// Works out where a comment's characters are now.

import ./anchors { Note }
import ./ids { EditId }
import ./sequence { Sequence }

// The characters from `start` up to, but not including, `end`.
pub data Range { start: Int, end: Int }

pub data Comment {
  // `id.author` is the participant who made the comment.
  id: EditId,
  body: Text,

  // Where the first of its characters is, or was before it was deleted.
  position: Int,

  // Where its characters that haven't been deleted are, in order. Text that was typed among them
  // leaves a gap between two ranges.
  ranges: List<Range>,

  // The text in those ranges.
  quote: Text,
}

pub fn place(id: EditId, note: Note, sequence: Sequence) -> Comment {
  var ranges = List<Range>(), quote = ""
  for span in note.spans {
    for stretch in sequence.visible_in(span) {
      quote.add(stretch.text)
      if edit ranges.last() is some(last) and last.end == stretch.start {
        last.end = stretch.end
      } else {
        ranges.push(Range { start: stretch.start, end: stretch.end })
      }
    }
  }

  Comment { id, body: note.body, position: sequence.position_of(note.anchor()), ranges, quote }
}
