// Works out where a comment's characters are now.

import ./anchors { Note }
import ./ids { EditId }
import ./sequence { Sequence }

// The characters from `start` up to, but not including, `end`.
pub data Range { start: Int, end: Int }

pub data Comment {
  // `id.author` is the participant who made the comment.
  id: EditId,
  body: Text,

  // Where the first of its characters is, or was before it was deleted.
  position: Int,

  // Where its characters that haven't been deleted are, in order. Text that was typed among them
  // leaves a gap between two ranges.
  ranges: List<Range>,

  // The text in those ranges.
  quote: Text,
}

pub fn place(id: EditId, note: Note, sequence: Sequence) -> Comment {
  var ranges = List<Range>(), quote = ""
  for span in note.spans {
    sequence.each_visible(span, (start, length, text) => {
      quote.add(text)
      if edit ranges.last() is some(last) and last.end == start {
        last.end += length
      } else {
        ranges.push(Range { start, end: start + length })
      }
    })
  }

  Comment { id, body: note.body, position: sequence.position_of(note.anchor()), ranges, quote }
}
