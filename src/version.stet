// A set of edits, kept as a version vector. Each author's edits are applied in order, so a count
// for each author says which ones a copy has.

import bytes { Bytes }
import ./digest { Checkpoint }
import ./ids { EditId, Participant, count_is_full }

pub type Version { counts: Map<Participant, Size> }

pub Version is Bytes

pub fn Version.new() -> Version { Version { counts: Map() } }

pub fn Version.count(self, author: Participant) -> Size { @counts.get(author) else 0 }

pub fn Version.has(self, id: EditId) -> Bool { id.number <= @count(id.author) }

pub fn Version.is_empty(self) -> Bool { @counts.is_empty() }

pub fn Version.has_all(self, other: Version) -> Bool {
  claim result == every author: Participant { other.count(author) <= @count(author) }

  other.counts.all((author, number) => number <= @count(author))
}

pub fn Version.authors(self) -> List<Participant> {
  claim every author: Participant { @count(author) == 0 or result.has(author) }

  @counts.keys()
}

// Returns true if no author has more than this many edits.
pub fn Version.is_within(self, limit: Int) -> Bool { @counts.all((_, number) => number <= limit) }

pub fn Version.next_id(self, author: Participant) -> EditId {
  EditId { author, number: Size.of(@count(author) + 1) else count_is_full() }
}

// Adds an edit, and its author's earlier ones.
pub fn Version.add(edit self, id: EditId) {
  claim every author: Participant {
    @count(author) == max((old self).count(author), if author == id.author { id.number } else { 0 })
  }

  if not @has(id) { @counts[id.author] = id.number }
}

pub fn Version.add_each(edit self, heads: [Checkpoint]) {
  claim every author: Participant { @count(author) >= (old self).count(author) }
  claim every head in heads { @has(head.id()) }
  claim every author: Participant {
    @count(author) == (old self).count(author)
      or any head in heads { head.author == author and head.count == @count(author) }
  }

  for head in heads { @add(head.id()) }
}

pub fn Version.add_all(edit self, other: Version) {
  claim every author: Participant {
    @count(author) == max((old self).count(author), other.count(author))
  }

  for author, number in other.counts { @add(EditId { author, number }) }
}

// Removes the edits that `other` doesn't have.
pub fn Version.keep_common(edit self, other: Version) {
  claim every author: Participant {
    @count(author) == min((old self).count(author), other.count(author))
  }

  for author, edit number in @counts { number = min(number, other.count(author)) }
}

// Returns each author's latest edit, leaving out those that `other` has too.
pub fn Version.beyond(self, other: Version) -> List<EditId> {
  claim every id in result { @has(id) }
  claim every author: Participant {
    @count(author) <= other.count(author) or result.has(EditId { author, number: @count(author) })
  }

  var ids = List<EditId>()
  for author, number in @counts {
    if number > other.count(author) { ids.push(EditId { author, number }) }
  }

  ids
}
