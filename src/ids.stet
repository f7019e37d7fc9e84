// The names that mean the same thing on every copy of a document.

// One copy of a document. A person with two laptops is two participants.
pub type Participant = distinct u64

// Each participant's edits are numbered from 1.
pub data EditId { author: Participant, number: Size }

// The time is a Lamport clock: a character's is later than that of every character that its author
// had seen. The order of ids decides between insertions at the same place.
pub data CharId { time: Size, author: Participant }

pub CharId is Ordered

// Returns the id of the character that the same author inserted `count` ticks later.
pub fn CharId.plus(self, count: Int) -> CharId { CharId { time: @time + count, author: @author } }

// Characters with the same author and consecutive times.
pub data Span { first: CharId, length: Size }

// Returns the id that would follow the span's last.
pub fn Span.end(self) -> CharId { @first.plus(@length) }
