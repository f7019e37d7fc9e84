// A digest stands for all of one author's edits up to some point, so that two copies can compare
// those after they've forgotten them. It's no defense against a forger.
//
// Each edit's parts are hashed one by one, since encoding it first would slow down typing.

import xxh
import ./anchors { Cursor, Note }
import ./edits { Edit, Insertion }
import ./ids { CharId, EditId, Participant, Span }

pub type Digest = distinct u64

// The digest of no edits.
pub const empty = Digest(0)

// The digest of an author's first `count` edits.
pub data Checkpoint { author: Participant, count: Size, digest: Digest }

// Returns the id of the last of those edits.
pub fn Checkpoint.id(self) -> EditId { EditId { author: @author, number: @count } }

// Returns the digest of an edit and its author's earlier ones, with all that they were made
// knowing.
pub fn through(made: Edit) -> Digest {
  var hash = Hash { state: u64(made.previous) }
  hash.add_count(made.dependencies.size)
  for dependency in made.dependencies {
    hash.add_edit(dependency.id())
    hash.add(u64(dependency.digest))
  }

  match made.change {
    :insert(Insertion { after, time, text }) => {
      hash.add(0)
      if after is some(neighbor) { hash.add_char(neighbor) }
      hash.add_count(time)
      hash.add_text(text)
    }
    :delete(spans) => {
      hash.add(1)
      hash.add_spans(spans)
    }
    :invite(name) => {
      hash.add(2)
      hash.add_text(name)
    }
    :leave => hash.add(3)
    :set_cursor(none) => hash.add(4)
    :set_cursor(some(Cursor { after })) => {
      hash.add(5)
      if after is some(left) { hash.add_char(left) }
    }
    :comment(Note { spans, body }) => {
      hash.add(6)
      hash.add_spans(spans)
      hash.add_text(body)
    }
    :resolve(comment) => {
      hash.add(7)
      hash.add_edit(comment)
    }
    :expel(member) => {
      hash.add(8)
      hash.add(u64(member))
    }
  }

  Digest(hash.state)
}

type Hash { state: u64 }

fn Hash.add(edit self, word: u64) { @state = xxh.xxh64(word.le_bytes(), @state) }

fn Hash.add_count(edit self, count: Size) { @add(u64(count)) }

fn Hash.add_text(edit self, text: Str) {
  @add_count(text.size)
  @state = xxh.xxh64(text, @state)
}

fn Hash.add_edit(edit self, id: EditId) {
  @add(u64(id.author))
  @add_count(id.number)
}

fn Hash.add_char(edit self, id: CharId) {
  @add(u64(id.author))
  @add_count(id.time)
}

fn Hash.add_spans(edit self, spans: [Span]) {
  @add_count(spans.size)
  for span in spans {
    @add_char(span.first)
    @add_count(span.length)
  }
}
