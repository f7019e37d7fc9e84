// Finds what an old copy's participant wrote that never reached a current copy.

part of tombstones

// Characters that are next to each other in the old copy, starting at `position`.
pub data LostText { position: Int, text: Text }

spec fn LostText.end(self) -> Int { @position + utf8_chars(@text).size }

// It has the text that's at its position, and all of those characters are in a span.
spec fn LostText.is_from(self, sequence: Sequence, span: Span) -> Bool {
  0 <= @position < @end() <= sequence.letters().size
    and utf8_chars(@text) == chars_of(sequence.letters()[@position..@end()])
    and every at in @position..@end() { span.has(sequence.letters()[at].id) }
}

spec fn is_listed(texts: [LostText], at: Int) -> Bool {
  any lost in texts { lost.position <= at < lost.end() }
}

// Both lists are in the order of their positions in the old copy.
pub data LostWork { texts: List<LostText>, comments: List<Comment> }

// Returns the number of this participant's first edits that another copy is sure to have had. Once
// either copy has forgotten the place where they part, it can't be sure of any.
fn Document.shared_count(self, other: Document) -> Size {
  claim result == 0
    or (@mailbox.digest_at(@me(), result, @ledger.applied) is some(own)
      and other.mailbox.digest_at(@me(), result, other.ledger.applied) == own)

  me = @me()
  for count in reverse 1..=min(@ledger.applied.count(me), other.ledger.applied.count(me)) {
    own = @mailbox.digest_at(me, count, @ledger.applied) else break
    theirs = other.mailbox.digest_at(me, count, other.ledger.applied) else break
    if own == theirs { return count }
  }

  0
}

// Returns the ids of the characters that this participant typed after their first `count` edits.
// Unless that's 0, all of their later edits have to be remembered.
fn Document.typed_after(self, count: Size) -> Span? {
  if count == @ledger.applied.count(@me()) { return none }

  var time: Size = 1
  if count > 0 {
    first = try @mailbox.edits_after(@me(), count).first_where(made => made.change is :insert(_))
    if first.change is :insert(insertion) { time = insertion.time }
  }

  last = @draft.clock.latest_of(@me())
  if time > last { return none }
  Span { first: CharId { time, author: @me() }, length: last - time + 1 }
}

// Returns each unbroken stretch of a span's visible characters.
fn texts_in(sequence: Sequence, span: Span) -> List<LostText> {
  require span.length <= Size.largest() - span.first.time
  claim every lost in result { lost.is_from(sequence, span) }
  claim every at, letter in sequence.letters() { not span.has(letter.id) or is_listed(result, at) }

  var texts = List<LostText>(), end = 0
  stretches = sequence.visible_in(span).sorted_by(stretch => stretch.start)
  for done, stretch in stretches {
    invariant if texts.last() is some(last) { last.end() == end }
    invariant every at: Int {
      not any each in stretches[..done] { each.start <= at < each.end } or is_listed(texts, at)
    }

    if edit texts.last() is some(last) and end == stretch.start {
      last.text.add(stretch.text)
    } else {
      texts.push(LostText { position: stretch.start, text: stretch.text })
    }

    end = stretch.end
  }

  texts
}
