// Saves that no correct copy could have written, though their checksums are right.

import tombstones { DamagedSave, Document, Participant }
import ../src/anchors { Cursor, Note }
import ../src/edits { Edit }
import ../src/ids { CharId, EditId, Span }
import ../src/run_codec { PackedRun }
import ../src/saved { Saved }
import ./helpers { busy_pair, parts_of }

fn load_parts(parts: Saved) -> Document { Document.load(parts.encode()) }

fn latest_edit(document: Document) -> Edit {
  parts_of(document).mailbox.edits_by(document.me()).last() else panic("it has made an edit")
}

test "a save whose counts are about to overflow is refused" {
  (ann, bo) = busy_pair()
  var parts = parts_of(ann)
  author = each(ann.me(), bo.me())
  match each(0..2) {
    0 => parts.clock.observe(Span { first: CharId { time: Size.largest() - 1, author }, length: 1 })
    else => parts.ledger.record(EditId { author, number: Size.largest() }, [])
  }

  expect load_parts(parts) fails DamagedSave {}
}

test "a save whose authors' characters add up to an overflow is refused" {
  var ann = Document.new("plan", "Ann"), bo = ann.invite("Bo"), parts = parts_of(ann)
  deletion = EditId { author: ann.me(), number: 1 }
  length = Size.largest() / 2
  for at, author in [ann.me(), bo.me()] {
    parts.clock.observe(Span { first: CharId { time: 1, author }, length })
    parts.sequence.authors.push(author)
    parts.sequence.runs.push(PackedRun { author: at, time: 1, length, deletion, is_fence: false })
  }

  expect load_parts(parts) fails DamagedSave {}
}

// Such a comment would slip to whatever was typed next, or overflow when it was shown.
test "a save with a comment on characters that nobody has typed yet is refused" {
  (ann, _) = busy_pair()
  var parts = parts_of(ann)
  first = CharId { time: each(parts.clock.next(), Size.largest()), author: ann.me() }
  for _, edit note in parts.anchors.comments {
    note = Note { ..note, spans: note.spans + [Span { first, length: 1 }] }
  }

  expect load_parts(parts) fails DamagedSave {}
}

test "a save with a comment or a held edit that names a character twice is refused" {
  var (ann, bo) = busy_pair()
  var parts = parts_of(ann)
  spans = List.filled(2, parts.anchors.comments.values()[0].spans[0])
  if each(true, false) {
    for _, edit note in parts.anchors.comments { note = Note { ..note, spans } }
  } else {
    bo.delete(0, 1)
    parts.mailbox.hold(Edit { ..latest_edit(bo), change: :delete(spans) })
  }

  expect load_parts(parts) fails DamagedSave {}
}

test "a save that has lost an edit which someone still needs is refused" {
  (ann, bo) = busy_pair()
  var parts = parts_of(ann)
  match each(0..3) {
    0 => parts.mailbox.forget(parts.ledger.applied)
    1 => parts.mailbox = parts_of(bo).mailbox
    else => parts.mailbox.remember(parts.mailbox.edits_by(ann.me())[0])
  }

  expect load_parts(parts) fails DamagedSave {}
}

test "a save with an acknowledgement that would never come to count is refused" {
  var ann = Document.new("plan", "Ann"), bo = ann.invite("Bo")
  bo.insert(0, "late")
  late = latest_edit(bo)
  var parts = parts_of(ann)
  parts.ledger.acknowledge(parts_of(bo).ledger.acknowledgement())
  expect load_parts(parts) succeeds

  parts.ledger.record(late.id, late.dependencies)
  parts.mailbox.remember(late)
  expect load_parts(parts) fails DamagedSave {}
}

// The edit that did come to have that id would replace it.
test "a save with a comment that no edit has made is refused" {
  (ann, _) = busy_pair()
  var parts = parts_of(ann)
  unmade = parts.ledger.applied.next_id(ann.me())
  parts.anchors.comments[unmade] = parts.anchors.comments.values()[0]
  expect load_parts(parts) fails DamagedSave {}
}

test "a save with a tombstone that's kept for nobody is refused" {
  var ann = Document.new("plan", "Ann")
  ann.insert(0, "a")
  ann.delete(0, 1)
  var parts = parts_of(ann)
  stranger = Participant(7)
  first = CharId { time: 1, author: ann.me() }
  note = Note { spans: [Span { first, length: 1 }], body: "Why?" }
  match each(0..3) {
    0 => parts.sequence.runs[0].deletion = EditId { author: stranger, number: 1 }
    1 => parts.anchors.cursors[stranger] = Cursor { after: first }
    else => parts.anchors.comments[EditId { author: stranger, number: 0 }] = note
  }

  expect load_parts(parts) fails DamagedSave {}
}

// Its participant's next insertion would be behind the horizon.
test "a save that has collected a character which nobody has typed yet is refused" {
  (ann, _) = busy_pair()
  var parts = parts_of(ann)
  parts.horizon = parts.clock.next()
  expect load_parts(parts) fails DamagedSave {}
}

// That edit would be left out of the news.
test "a save that says an edit was announced before it was made is refused" {
  (ann, _) = busy_pair()
  var parts = parts_of(ann)
  parts.announced = parts.ledger.applied.count(ann.me()) + 1
  expect load_parts(parts) fails DamagedSave {}
}

test "a save in which an expelled member has a cursor is refused" {
  var (ann, bo) = busy_pair()
  ann.expel(bo.me())
  var parts = parts_of(ann)
  parts.anchors.cursors[bo.me()] = Cursor { after: none }
  expect load_parts(parts) fails DamagedSave {}
}

test "a save that waits for an expelled member on nobody's account is refused" {
  var (ann, bo) = busy_pair()
  var parts = parts_of(ann)
  parts.ledger.expel(bo.me(), EditId { author: ann.me(), number: 1 })
  expect load_parts(parts) fails DamagedSave {}
}

test "a copy with no edits has no lost work, even if its save gives it characters" {
  var ann = Document.new("plan", "Ann")
  var parts = parts_of(ann)
  ann.insert(0, "mn")
  parts.clock = parts_of(ann).clock
  parts.sequence = parts_of(ann).sequence
  forgery = load_parts(parts)
  expect forgery.text() == "mn" and forgery.lost_work(forgery).texts.is_empty()
}

test "a copy that has left makes no edit, even if its save gives it a cursor" {
  var (ann, _) = busy_pair()
  cursors = parts_of(ann).anchors.cursors
  ann.leave()
  var parts = parts_of(ann)
  parts.anchors.cursors = cursors
  ann = load_parts(parts)
  before = ann.save()
  ann.hide_cursor()
  expect ann.save() == before
}

test "an invitation passes over an id that a member already has" {
  var ann = Document.new("plan", "Ann"), bo = ann.invite("Bo"), parts = parts_of(ann)
  var twin = load_parts(parts)
  taken = twin.invite("Cy").me()
  parts.ledger.admit(taken, "squatter", ann.me())
  ann = load_parts(parts)

  var cy = ann.invite("Cy")
  cy.insert(0, "hello")
  bo.merge(cy.update_for(bo.me()))
  expect cy.me() != taken and bo.text() == "hello"
}
