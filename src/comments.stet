// Works out where a comment's characters are now.

import ./anchors { Note }
import ./cells { Letter, chars_of, covers, position_in }
import ./ids { EditId, Span }
import ./sequence { Sequence, Stretch }

// The characters from `start` up to, but not including, `end`.
pub data Range { start: Int, end: Int }

pub data Comment {
  // `id.author` is the participant who made the comment.
  id: EditId,
  body: Text,

  // Where the first of its characters is, or was before it was deleted.
  position: Int,

  // Where its characters that haven't been deleted are, in order. Text that was typed among them
  // leaves a gap between two ranges.
  ranges: List<Range>,

  // The text in those ranges.
  quote: Text,
}

// A comment is shown on just those of its note's characters that are still visible.
pub spec fn shows(comment: Comment, note: Note, sequence: Sequence) -> Bool {
  comment.body == note.body
    and comment.position == position_in(sequence.cells(), note.spans[0].first)
    and comment.quotes(sequence.letters())
    and every at, letter in sequence.letters() {
      is_in(comment.ranges, at) == covers(note.spans, letter.id)
    }
}

spec fn Comment.quotes(self, letters: [Letter]) -> Bool {
  every range in @ranges { 0 <= range.start < range.end <= letters.size }
    and utf8_chars(@quote) == @ranges.flat_map(range => chars_in(letters, range))
}

pub spec fn is_in(ranges: [Range], at: Int) -> Bool {
  any range in ranges { range.start <= at < range.end }
}

spec fn chars_in(letters: [Letter], range: Range) -> [Int] {
  if 0 <= range.start <= range.end <= letters.size {
    chars_of(letters[range.start..range.end])
  } else {
    []
  }
}

pub fn place(id: EditId, note: Note, sequence: Sequence) -> Comment {
  proved require sequence.holds(note.anchor())
  proved require every span in note.spans { span.length <= Size.largest() - span.first.time }
  claim result.id == id and shows(result, note, sequence)

  position = sequence.position_of(note.anchor())
  var comment = Comment { id, body: note.body, position, ranges: [], quote: "" }
  for done, span in note.spans {
    // The ranges so far have just the visible characters of the spans so far.
    invariant every at, letter in sequence.letters() {
      is_in(comment.ranges, at) == covers(note.spans[..done], letter.id)
    }

    comment.add_span(span, sequence)
  }

  comment
}

fn Comment.add_span(edit self, span: Span, sequence: Sequence) {
  proved require @quotes(sequence.letters()) and span.length <= Size.largest() - span.first.time
  claim @id == old @id and @body == old @body and @position == old @position
  claim @quotes(sequence.letters())
  claim every at, letter in sequence.letters() {
    is_in(@ranges, at) == (is_in(old @ranges, at) or span.has(letter.id))
  }

  stretches = sequence.visible_in(span)
  for done, stretch in stretches {
    invariant every at: Int {
      is_in(@ranges, at)
        == (is_in(old @ranges, at) or any each in stretches[..done] { each.start <= at < each.end })
    }

    @add_stretch(stretch, proof_only(sequence.letters()))
  }
}

fn Comment.add_stretch(edit self, stretch: Stretch, letters: ProofOnly<List<Letter>>) {
  proved require @quotes(letters) and stretch.start < stretch.end <= letters.size
  proved require utf8_chars(stretch.text) == chars_of(letters[stretch.start..stretch.end])
  claim @id == old @id and @body == old @body and @position == old @position and @quotes(letters)
  claim every at: Int {
    is_in(@ranges, at) == (is_in(old @ranges, at) or stretch.start <= at < stretch.end)
  }

  proof utf8_chars_join(@quote, stretch.text)
  @quote.add(stretch.text)
  if edit @ranges.last() is some(last) and last.end == stretch.start {
    prove chars_in(letters, Range { ..last, end: stretch.end })
      == chars_in(letters, last) + utf8_chars(stretch.text)
    last.end = stretch.end
  } else {
    @ranges.push(Range { start: stretch.start, end: stretch.end })
  }
}
