// The names that mean the same thing on every copy of a document.

// A save that counts more edits or characters than this is refused, which leaves as many again
// before a Size overflows. At a million a second, a real copy would take a thousand years to get
// here.
pub const max_saved_count = 1 << 55

// Only a participant's own edits can call this, and only once they've gone as far again.
pub fn count_is_full() -> never {
  panic("a document can't count past 2^56 edits or characters")
}

// One copy of a document. A person with two laptops is two participants.
pub type Participant = distinct u64

// Each participant's edits are numbered from 1.
pub data EditId { author: Participant, number: Size }

// The edit that added a participant. After a restore, one with the same id can add someone else.
pub data Invitation { id: EditId, guest: Participant }

// The time is a Lamport clock: a character's is later than that of every character that its author
// had seen. The order of ids decides between insertions at the same place.
pub data CharId { time: Size, author: Participant }

pub CharId is Ordered

// Returns the id of the character that the same author inserted `count` ticks later.
pub fn CharId.plus(self, count: Int) -> CharId {
  require 0 <= count <= Size.largest() - @time

  CharId { time: @time + count, author: @author }
}

// Just left of a character, whether it's visible or deleted, or else past them all.
pub type Place = before(CharId) | end

// Characters with the same author and consecutive times.
pub data Span { first: CharId, length: Size } where length > 0

// Returns the id that would follow the span's last.
pub fn Span.end(self) -> CharId {
  require @length <= Size.largest() - @first.time

  @first.plus(@length)
}

pub spec fn Span.has(self, id: CharId) -> Bool {
  id.author == @first.author and @first.time <= id.time < @first.time + @length
}

pub spec fn names_each_once(spans: [Span]) -> Bool {
  every id: CharId { spans.count(span => span.has(id)) <= 1 }
}

// Returns true unless two spans share a character.
pub fn are_apart(spans: [Span]) -> Bool {
  claim not result or names_each_once(spans)

  if spans.size <= 1 { return true }

  ordered = spans.sorted_by(span => (span.first.author, span.first.time))
  for at in 1..ordered.size {
    invariant names_each_once(ordered[..at])
    invariant every span in ordered[..at - 1] { span.precedes(ordered[at - 1]) }

    if not ordered[at - 1].precedes(ordered[at]) { return false }
  }

  true
}

// Returns true if a span ends before another starts, going by author and then by time.
fn Span.precedes(self, other: Span) -> Bool {
  (@first.author, @first.time + @length) <= (other.first.author, other.first.time)
}
