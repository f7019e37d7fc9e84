// The clock that gives characters their times. It outlives the characters themselves, so that a new
// one is also later than every one that was collected.

import bytes { Bytes }
import ./ids { CharId, Participant, Span }

pub type Lamport { pub readonly now: Size = 0, latest: Map<Participant, Size> = Map() }
  claim every _, time in @latest { time <= @now }

pub Lamport is Bytes

pub fn Lamport.new() -> Lamport { Lamport {} }

pub fn Lamport.next(self) -> Size {
  require @now < Size.largest()
  claim every author: Participant { result > @latest_of(author) }

  @now + 1
}

// Returns the time of an author's latest character, or 0 if they've inserted none.
pub fn Lamport.latest_of(self, author: Participant) -> Size { @latest.get(author) else 0 }

pub spec fn Lamport.has_given(self, id: CharId) -> Bool { id.time <= @latest_of(id.author) }

// Returns true if all of a span's times have been given out, so that no new character can get one.
pub fn Lamport.has_passed(self, span: Span) -> Bool {
  span.first.time + span.length - 1 <= @latest_of(span.first.author)
}

// Returns true if an insertion could start with this id. Its author had no character that this copy
// hasn't had, so their clock can't have been ahead.
pub fn Lamport.allows(self, first: CharId) -> Bool {
  @latest_of(first.author) < first.time <= @now + 1
}

pub fn Lamport.observe(edit self, inserted: Span) {
  require inserted.length <= Size.largest() - inserted.first.time
  spec latest = inserted.first.time + inserted.length - 1
  claim @now == max(old @now, latest)
  claim every author: Participant {
    @latest_of(author)
      == if author == inserted.first.author { latest } else { (old self).latest_of(author) }
  }

  last = inserted.end().time - 1
  @latest[inserted.first.author] = last
  @now = max(@now, last)
}
