// Updates with an edit that no correct copy could have made, though their checksums are right.

import tombstones { Document, Participant }
import ../src/anchors { Cursor, Note }
import ../src/digest
import ../src/edits { Change, Edit, Insertion }
import ../src/ids { CharId, EditId, Span }
import ../src/update { Update }
import ./forgery { forged, with_selection }
import ./helpers { pair, send }

// Returns the span from one position up to another, in the first text that a founder typed.
fn span_of(founder: Document, start: Size, end: Size) -> Span {
  Span { first: CharId { time: start + 1, author: founder.me() }, length: end - start }
}

// Each test that calls this also runs with an update that doesn't say who sent it.
fn maybe_anonymous(sealed: [u8]) -> List<u8> {
  var update = Update.decode(sealed) else panic("an update decodes")
  if each(false, true) {
    update.acknowledgements.clear()
    update.heads.clear()
  }

  update.encode()
}

test "an edit that no correct copy could have made is refused, and changes nothing" {
  var (ann, bo) = pair("abc")
  bo.insert(0, "d")
  ann.merge(bo.take_news())
  ann.insert(0, "e")
  latest = CharId { time: 5, author: ann.me() }
  here = CharId { time: 1, author: ann.me() }
  missing = CharId { time: 4, author: ann.me() }
  too_long = [Span { first: here, length: 1 }, Span { first: here, length: 4 }]
  changes: List<Change> = [
    :insert(Insertion { after: missing, time: 5, text: "x" }),
    :insert(Insertion { after: here, time: 4, text: "a used time" }),
    :insert(Insertion { after: here, time: 7, text: "a future time" }),
    :insert(Insertion { after: latest, time: 5, text: "no later than its neighbor" }),
    :insert(Insertion { after: here, time: 5, text: "" }),
    :delete(copy too_long),
    :comment(Note { spans: copy too_long, body: "" }),
    :set_cursor(Cursor { after: missing }),
    :expel(ann.me()),
    :expel(bo.me()),
    :expel(Participant(7)),
  ]

  change = changes[each(0..changes.size)]
  bo.move_cursor(0)
  update = forged(bo.take_news(), last => Edit { ..last, change })
  before = ann.save()
  expect ann.merge(maybe_anonymous(update)) fails :invalid_edit
  expect ann.save() == before
}

test "an edit that follows its author's leaving is refused" {
  var (ann, bo) = pair("")
  bo.leave()
  farewell = bo.take_news()
  ann.merge(farewell)
  update = forged(farewell, leaving => Edit {
    id: EditId { ..leaving.id, number: leaving.id.number + 1 },
    previous: digest.through(leaving),
    dependencies: [],
    change: :invite("Cy"),
  })

  expect ann.merge(maybe_anonymous(update)) fails :invalid_edit
}

test "so is a deletion or a comment that runs past the characters which were typed" {
  var (ann, bo) = pair("abc")
  if each(false, true) { bo.add_comment(0, 3, "Why?") } else { bo.delete(0, 3) }
  update = forged(bo.take_news(), last => with_selection(last, [span_of(ann, 0, 4)]))
  before = ann.save()
  expect ann.merge(update) fails :invalid_edit
  expect ann.save() == before
}

// It could make a merge go over the same characters again and again.
test "a deletion or a comment that names a character twice is refused" {
  var (ann, bo) = pair("x".repeat(100))
  for at in 0..50 { ann.delete(at + 1, at + 2) }
  is_comment = each(false, true)
  if is_comment { bo.add_comment(0, 100, "Why?") } else { bo.delete(0, 100) }

  spans: List<Span> = each(
    List.filled(5000, span_of(ann, 0, 100)),
    [span_of(ann, 0, 51), span_of(ann, 50, 100)],
    [span_of(ann, 50, 100), span_of(ann, 0, 10), span_of(ann, 10, 51)],
  )

  before = ann.save()
  update = forged(bo.update_for(ann.me()), last => with_selection(last, spans))
  expect ann.merge(update) fails :invalid_edit
  expect ann.save() == before and ann.length() == 50

  send(bo, edit ann)
  expect if is_comment { ann.comments()[0].quote.size == 50 } else { ann.length() == 0 }
}

test "it isn't held either" {
  var (ann, bo) = pair("abc")
  bo.move_cursor(0)
  _ = bo.take_news()
  bo.delete(0, 3)
  update = forged(bo.take_news(), last => with_selection(last, List.filled(2, span_of(ann, 0, 3))))
  expect ann.merge(update) fails :invalid_edit
  expect ann.early_edit_count() == 0
}

// Ann's and Cy's characters have the same times.
test "any selection is refused just if it names a character twice" (picks: List<(Bool, u8, u8)>) {
  var (ann, bo) = pair("")
  var cy = ann.invite("Cy")
  ann.insert(0, "a".repeat(40))
  cy.insert(0, "c".repeat(40))
  send(cy, edit ann)
  send(ann, edit bo)
  bo.delete(0, 80)

  spans = picks.first_items(8).map(((is_ann, start, size)) => Span {
    first: CharId { time: 1 + Int(start) % 32, author: if is_ann { ann.me() } else { cy.me() } },
    length: 1 + Int(size) % 8,
  })

  named = spans.flat_map(span => List.filled_by(span.length, at => span.first.plus(at)))
  update = forged(bo.update_for(ann.me()), last => with_selection(last, spans))
  if Set.of(named).size < named.size {
    expect ann.merge(update) fails :invalid_edit
  } else {
    ann.merge(update)
    expect ann.length() == 80 - named.size
  }
}
