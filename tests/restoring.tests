// What happens when someone goes back to an old save.

import tombstones { Document }
import ./helpers { pair, send }

// Returns the copies of Ann, who has collected a "b" after the "a" of "aZc!", and Cy, who hasn't.
// Bo had acknowledged its deletion, but has since gone back to a save with just "ac".
fn after_lost_acknowledgement() -> (Document, Document, Document) {
  var (ann, bo) = pair("ac")
  var cy = ann.invite("Cy")
  send(ann, edit bo)
  backup = bo.save()

  ann.insert(2, "!")
  ann.insert(1, "bZ")
  ann.delete(1, 2)
  send(ann, edit bo)
  send(bo, edit ann)
  send(ann, edit cy)
  send(cy, edit ann)
  expect ann.collect() == 1
  (ann, Document.load(backup), cy)
}

test "an insertion is refused if a collected tombstone could have decided its place" {
  var (ann, bo, cy) = after_lost_acknowledgement()
  if each(false, true) { ann = Document.load(ann.save()) }
  bo.insert(1, "X")
  send(bo, edit cy)
  expect cy.text() == "aZXc!"

  expect send(bo, edit ann) fails :invalid_edit
  expect send(cy, edit ann) fails :invalid_edit
  expect ann.text() == "aZc!"
}
