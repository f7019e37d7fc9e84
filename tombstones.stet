// Collaboratively edited text that removes its deleted characters once no late edit, cursor or
// comment can refer to them.
//
// Positions and lengths count Unicode characters, and not bytes.

pub module

import xxh
import ./src/edits { Change, Edit, Insertion }
import ./src/ids
import ./src/ids { CharId }
import ./src/ledger { Ledger }
import ./src/sequence { Sequence }

// Identifies one copy of a document. A person with two laptops is two participants.
pub type Participant = ids.Participant

// One participant's copy of a document. It's unique because two copies that edited as the same
// participant would give different edits the same id.
pub unique type Document {
  ledger: Ledger,
  sequence: Sequence = Sequence.new(),

  // The time of the latest character that this copy has ever had.
  clock: Size = 0,
}

// Why one of this participant's own edits was refused. A refused edit changes nothing.
pub type EditError = out_of_range

pub EditError is Shown {
  fn text(self) -> Text {
    match self {
      :out_of_range => "the position is outside the text, or the range runs backward"
    }
  }
}

// Starts an empty document, with one participant. The key tells this document from all others, so
// use something like a UUID.
pub fn Document.new(key: Str, founder_name: Str) -> Document {
  Document { ledger: Ledger.new(Participant(xxh.xxh64(key)), founder_name) }
}

// Returns the participant whose copy this is.
pub fn Document.me(self) -> Participant { @ledger.me }

pub fn Document.text(self) -> Text { @sequence.text() }

pub fn Document.length(self) -> Int { @sequence.length() }

// Returns the number of deleted characters that this copy still keeps.
pub fn Document.tombstone_count(self) -> Int { @sequence.tombstone_count }

// Inserts text before the character at a position, or at the end if that's `length()`.
pub fn Document.insert(edit self, position: Int, text: Str) fails EditError {
  @check_edit(position, position)
  if text.is_empty() { return }
  @make(:insert(Insertion { after: @left_of(position), time: @clock + 1, text }))
}

// Deletes the characters from `start` up to, but not including, `end`.
pub fn Document.delete(edit self, start: Int, end: Int) fails EditError {
  @check_edit(start, end)
  if start < end { @make(:delete(@sequence.spans(start, end))) }
}

fn Document.check_edit(self, start: Int, end: Int) fails EditError {
  if not 0 <= start <= end <= @length() { fail :out_of_range }
}

fn Document.left_of(self, position: Int) -> CharId? {
  if position == 0 { none } else { @sequence.id_at(position - 1) }
}

// Makes an edit of this participant's own.
fn Document.make(edit self, take change: Change) {
  id = @ledger.applied.next_id(@me())
  @apply(Edit { id, dependencies: @ledger.dependencies(), change })
}

// Every edit takes this path, whoever made it.
fn Document.apply(edit self, take next: Edit) {
  author = next.id.author
  @ledger.record(next.id, next.dependencies)
  match next.change {
    :insert(insertion) => {
      @sequence.insert(insertion.after, CharId { time: insertion.time, author }, insertion.text)
      @clock = max(@clock, insertion.time + insertion.text.char_count() - 1)
    }
    :delete(spans) => for span in spans { @sequence.delete(span, next.id) }
  }
}
