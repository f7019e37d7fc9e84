// A forged deletion or comment could make a merge go over the same characters again and again.

import tombstones { Document }
import ../src/anchors { Note }
import ../src/edits { Update }
import ../src/ids { CharId, Span }
import ./helpers { pair, send }

// Returns an update whose last edit, which is a deletion or a comment, is on other characters.
fn reselected(real: [u8], take spans: List<Span>) -> List<u8> {
  var update = Update.decode(real) else panic("an update decodes")
  edit last = update.edits[update.edits.size - 1]
  last.change = if last.change is :comment(note) {
    :comment(Note { ..note, spans })
  } else {
    :delete(spans)
  }

  update.encode()
}

// Returns the span from one position up to another, in the first text that a founder typed.
fn span_of(founder: Document, start: Size, end: Size) -> Span {
  Span { first: CharId { time: start + 1, author: founder.me() }, length: end - start }
}

test "a deletion or a comment that names a character twice is refused" {
  var (ann, bo) = pair("x".repeat(100))
  for at in 0..50 { ann.delete(at + 1, at + 2) }
  is_comment = each(false, true)
  if is_comment { bo.add_comment(0, 100, "Why?") } else { bo.delete(0, 100) }

  spans: List<Span> = each(
    List.filled(5000, span_of(ann, 0, 100)),
    [span_of(ann, 0, 51), span_of(ann, 50, 100)],
    [span_of(ann, 50, 100), span_of(ann, 0, 10), span_of(ann, 10, 51)],
  )

  before = ann.save()
  expect ann.merge(reselected(bo.update_for(ann.me()), spans)) fails :invalid_edit
  expect ann.save() == before and ann.length() == 50

  send(bo, edit ann)
  expect if is_comment { ann.comments()[0].quote.size == 50 } else { ann.length() == 0 }
}

test "it isn't held either" {
  var (ann, bo) = pair("abc")
  bo.move_cursor(0)
  _ = bo.take_news()
  bo.delete(0, 3)
  expect ann.merge(
    reselected(bo.take_news(), List.filled(2, span_of(ann, 0, 3)))
  ) fails :invalid_edit
  expect ann.early_edit_count() == 0
}

// Ann's and Cy's characters have the same times.
test "any selection is refused just if it names a character twice" (picks: List<(Bool, u8, u8)>) {
  var (ann, bo) = pair("")
  var cy = ann.invite("Cy")
  ann.insert(0, "a".repeat(40))
  cy.insert(0, "c".repeat(40))
  send(cy, edit ann)
  send(ann, edit bo)
  bo.delete(0, 80)

  spans = picks.first_items(8).map(((is_ann, start, size)) => Span {
    first: CharId { time: 1 + Int(start) % 32, author: if is_ann { ann.me() } else { cy.me() } },
    length: 1 + Int(size) % 8,
  })

  named = spans.flat_map(span => List.filled_by(span.length, at => span.first.plus(at)))
  update = reselected(bo.update_for(ann.me()), spans)
  if Set.of(named).size < named.size {
    expect ann.merge(update) fails :invalid_edit
  } else {
    ann.merge(update)
    expect ann.length() == 80 - named.size
  }
}
