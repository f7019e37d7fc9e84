// A restore can give new characters the ids of lost ones. A comment or a deletion still mustn't
// land on any that its author didn't select.

import tombstones { Document, LostText }
import ./helpers { expect_refusal, send, sync, sync_three, trio }

// Each test that calls this runs once with a comment, and once with a deletion.
fn act(edit document: Document, start: Int, end: Int) {
  if each(true, false) {
    document.add_comment(start, end, "I agree")
  } else {
    document.delete(start, end)
  }
}

fn is_untouched(document: Document, text: Str) -> Bool {
  document.text() == text and document.comments().is_empty()
}

test "news is refused if it's about replaced text, even once its typist has made a later edit" {
  var (ann, bo, cy) = trio("Vote ")
  var restored = Document.load(bo.save())
  bo.insert(5, "yes")
  send(bo, edit ann)
  restored.insert(5, "no!")
  send(restored, edit cy)
  act(edit cy, 5, 8)
  restored.move_cursor(0)
  send(restored, edit cy)
  expect ann.merge(cy.take_news()) fails :invalid_edit
  expect is_untouched(ann, "Vote yes")
}

test "a held edit is dropped if other text arrives in the place of what it was about" {
  var (ann, bo, cy) = trio("Vote ")
  var restored = Document.load(bo.save())
  bo.insert(5, "no!")
  send(bo, edit cy)
  act(edit cy, 5, 8)
  ann.merge(cy.take_news())
  expect ann.early_edit_count() == 1

  if each(false, true) { ann = Document.load(ann.save()) }
  restored.insert(5, "yes")
  for _ in 0..2 { send(restored, edit ann) }
  expect is_untouched(ann, "Vote yes") and ann.early_edit_count() == 0
  expect_refusal(cy, edit ann, :diverged(bo.me()))
}

test "an edit is refused if what would tell its text from this copy's has been collected" {
  var (ann, bo, cy) = trio("Vote ")
  var restored_bo = Document.load(bo.save()), restored_cy = Document.load(cy.save())
  bo.insert(5, "yes")
  bo.move_cursor(0)
  sync_three(edit ann, edit bo, edit cy)
  ann.collect()
  restored_bo.insert(5, "no!")
  send(restored_bo, edit restored_cy)
  act(edit restored_cy, 5, 8)
  expect_refusal(restored_cy, edit ann, :invalid_edit)
  expect is_untouched(ann, "Vote yes")
}

test "typing from a backup is merged, though what its author has forgotten was collected" {
  var (ann, bo, cy) = trio("Vote ")
  var restored = Document.load(bo.save())
  ann.insert(5, "yes")
  sync_three(edit ann, edit bo, edit cy)
  ann.collect()
  restored.insert(0, "Do ")
  send(restored, edit ann)
  expect ann.text() == "Do Vote yes"
}

test "the same words in another place are different characters" {
  var (ann, bo, cy) = trio("Vote ")
  var restored = Document.load(bo.save())
  bo.insert(0, "yes")
  send(bo, edit cy)
  act(edit cy, 0, 3)
  ann.merge(cy.take_news())
  restored.insert(5, "yes")
  send(restored, edit ann)
  expect is_untouched(ann, "Vote yes")
}

// Both of Cy's insertions have the same time and text, and name the same id on their left.
test "so are the same words typed next to different characters" {
  var (ann, bo, cy) = trio("Vote ")
  var restored_bo = Document.load(bo.save()), restored_cy = Document.load(cy.save())
  bo.insert(5, "yes")
  send(bo, edit cy)
  cy.insert(8, "!")
  send(cy, edit ann)

  restored_bo.insert(0, "No ")
  send(restored_bo, edit restored_cy)
  restored_cy.insert(3, "!")
  _ = restored_cy.take_news()
  act(edit restored_cy, 3, 4)
  expect ann.merge(restored_cy.take_news()) fails :diverged(_)
  expect is_untouched(ann, "Vote yes!")
}

test "a backup can delete its own typing, but not text that this copy can't be sure of" {
  var (ann, bo, cy) = trio("Vote ")
  var restored = Document.load(bo.save())
  ann.insert(5, "yes")
  sync_three(edit ann, edit bo, edit cy)
  ann.collect()
  restored.insert(0, "Doo ")
  restored.delete(2, 3)
  act(edit restored, 3, 4)
  expect send(restored, edit ann) fails :invalid_edit
  expect is_untouched(ann, "Do Vote yes")
}

test "typing waits behind a deletion that this copy can't be sure of, until someone brings both" {
  var (ann, bo, cy) = trio("Vote ")
  var restored = Document.load(bo.save())
  ann.insert(5, "yes")
  sync_three(edit ann, edit bo, edit cy)
  ann.collect()
  restored.delete(0, 1)
  restored.insert(0, "N")
  expect send(restored, edit ann) fails :invalid_edit
  expect ann.text() == "Vote yes" and ann.early_edit_count() == 1
  expect restored.lost_work(ann).texts == [LostText { position: 0, text: "N" }]

  send(restored, edit cy)
  send(cy, edit ann)
  expect ann.text() == "Note yes" and ann.early_edit_count() == 0
}

// Otherwise Ann would refuse Cy for good, though nobody's edits clash and neither has restored.
test "a backup's edit is merged from someone who could still make sure of it" {
  var (ann, bo, cy) = trio("Vote ")
  var restored = Document.load(bo.save())
  ann.insert(5, "yes")
  sync_three(edit ann, edit bo, edit cy)
  ann.collect()
  act(edit restored, 0, 1)
  expect_refusal(restored, edit ann, :invalid_edit)

  send(restored, edit cy)
  cy.insert(cy.length(), "!")
  if each(false, true) { ann.insert(5, "for ") }
  sync(edit cy, edit ann)
  expect ann.text() == cy.text() and ann.text().ends_with("yes!")
  expect ann.comments() == cy.comments()
}

test "that's so even if the sender has more of the typist's edits" {
  var (ann, bo, cy) = trio("Vote ")
  cy.insert(5, "yes")
  sync_three(edit ann, edit bo, edit cy)
  var restored = Document.load(bo.save())
  cy.insert(8, " to")
  sync_three(edit ann, edit bo, edit cy)
  ann.collect()
  act(edit restored, 5, 8)
  send(restored, edit cy)
  cy.insert(cy.length(), " it")
  send(cy, edit ann)
  expect ann.text() == cy.text() and ann.comments() == cy.comments()
}

test "a sender's word doesn't cover an edit that someone else left to be held" {
  var (ann, bo, cy) = trio("Vote ")
  var di = ann.invite("Di")
  sync_three(edit ann, edit bo, edit cy)
  var restored_bo = Document.load(bo.save()), restored_cy = Document.load(cy.save())
  bo.insert(5, "yes")
  bo.move_cursor(0)
  for _ in 0..2 { sync_three(edit ann, edit bo, edit cy) }
  var quiet_di = Document.load(di.save())
  sync(edit ann, edit di)
  ann.collect()

  // Cy's edit waits for Di's, which doesn't clash with anything.
  restored_bo.insert(5, "no!")
  send(restored_bo, edit restored_cy)
  quiet_di.insert(0, "Do ")
  send(quiet_di, edit restored_cy)
  act(edit restored_cy, 8, 11)
  ann.merge(restored_cy.take_news())
  expect ann.early_edit_count() == 1

  send(quiet_di, edit bo)
  bo.move_cursor(1)
  send(bo, edit ann)
  expect is_untouched(ann, "Do Vote yes") and ann.early_edit_count() == 0
}
