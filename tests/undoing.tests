import tombstones { Document, LostText, Range }
import ./helpers { pair, send, sync, sync_three, trio }

fn bus_lane() -> (Document, Document) {
  var (ann, bo) = pair("a bus lane")
  sync(edit ann, edit bo)
  (ann, bo)
}

// Collecting mustn't change what an undo does, so these tests run both with and without it.
fn maybe_collect(edit document: Document) {
  if each(false, true) { document.collect() }
}

test "a deletion can be undone once, and its tombstones are still collected" {
  var (ann, bo) = bus_lane()
  ann.delete(2, 6)
  expect ann.undo() == 2 and ann.text() == "a bus lane"
  expect ann.undo() fails :nothing_to_undo
  sync(edit ann, edit bo)
  expect ann.text() == "a bus lane" and bo.text() == "a bus lane"
  expect ann.collect() == 4 and bo.collect() == 4
}

test "only the deleter can undo, and the place moves with later edits" {
  var (ann, bo) = bus_lane()
  ann.delete(2, 6)
  sync(edit ann, edit bo)
  maybe_collect(edit ann)
  maybe_collect(edit bo)
  bo.insert(0, "Add ")
  sync(edit ann, edit bo)
  expect bo.undo() fails :nothing_to_undo
  expect ann.undo() == 6
  sync(edit ann, edit bo)
  expect ann.text() == "Add a bus lane" and bo.text() == "Add a bus lane"
}

test "the text goes after what its deleter has typed at that spot" {
  var (ann, _) = bus_lane()
  ann.delete(2, 6)
  ann.insert(2, "bike ")
  expect ann.undo() == 7 and ann.text() == "a bike bus lane"
}

test "the text comes back in one piece, though someone typed inside it" {
  var (ann, bo) = bus_lane()
  ann.delete(2, 6)
  bo.insert(5, "y")
  sync(edit ann, edit bo)
  expect ann.text() == "a ylane" and bo.text() == "a ylane"
  maybe_collect(edit ann)
  expect ann.undo() == 2 and ann.text() == "a bus ylane"
}

test "only the latest deletion is undone, and an empty or refused one doesn't count" {
  var (ann, _) = bus_lane()
  ann.delete(0, 2)
  ann.delete(4, 8)
  expect ann.text() == "bus "
  ann.delete(1, 1)
  expect ann.delete(0, 99) fails :out_of_range
  expect ann.undo() == 4 and ann.text() == "bus lane"
  expect ann.undo() fails :nothing_to_undo
}

test "the text is new to comments and cursors" {
  var (ann, bo) = bus_lane()
  bo.add_comment(2, 10, "Where?")
  bo.move_cursor(2)
  sync(edit ann, edit bo)
  ann.delete(2, 6)
  ann.undo()
  sync(edit ann, edit bo)
  for document in [ann, bo] {
    comment = document.comments()[0]
    expect comment.quote == "lane" and comment.ranges == [Range { start: 6, end: 10 }]
    expect document.cursor(document.members()[1].participant) == 2
  }
}

test "text that two people deleted comes back twice if they both undo" {
  var (ann, bo) = bus_lane()
  ann.delete(2, 6)
  bo.delete(2, 6)
  sync(edit ann, edit bo)
  maybe_collect(edit ann)
  maybe_collect(edit bo)
  expect ann.undo() == 2
  sync(edit ann, edit bo)
  expect ann.text() == "a bus lane" and bo.text() == "a bus lane"
  expect bo.undo() == 6 and bo.text() == "a bus bus lane"
}

test "a newcomer, a restarted copy and a leaver can't undo, and trying changes nothing" {
  var (ann, bo) = bus_lane()
  ann.delete(2, 6)
  var cy = ann.invite("Cy")
  ann = Document.load(ann.save())
  bo.delete(2, 6)
  bo.leave()

  before = [ann.save(), bo.save(), cy.save()]
  expect cy.undo() fails :nothing_to_undo
  expect ann.undo() fails :nothing_to_undo
  expect bo.undo() fails :has_left
  expect [ann.save(), bo.save(), cy.save()] == before
  expect ann.text() == "a lane" and bo.text() == "a lane" and cy.text() == "a lane"
}

test "a leaver with nothing to undo is told that they've left" {
  var (_, bo) = bus_lane()
  bo.leave()
  expect bo.undo() fails :has_left
}

test "a deletion that can be undone keeps no tombstone, and isn't in the save" {
  var (ann, bo) = bus_lane()
  ann.delete(2, 6)
  sync(edit ann, edit bo)
  expect ann.report().holdups.is_empty() and ann.collect() == 4
  expect not ann.save().contains("bus")

  bo.insert(2, "bike ")
  send(bo, edit ann)
  expect ann.undo() == 7 and ann.text() == "a bike bus lane"
}

test "the place outlasts all the text around it" {
  var (ann, bo) = bus_lane()
  ann.delete(2, 6)
  sync(edit ann, edit bo)
  maybe_collect(edit ann)
  bo.delete(0, 6)
  sync(edit ann, edit bo)
  maybe_collect(edit ann)
  bo.insert(0, "no ")
  send(bo, edit ann)
  expect ann.undo() == 3 and ann.text() == "no bus "
}

// The place has to move to the tombstone of "c", and not past it to the next visible character.
test "the text stays before a late edit that follows a later deletion's tombstone" {
  var (ann, bo, cy) = trio("abc")
  ann.delete(1, 2)
  sync_three(edit ann, edit bo, edit cy)
  cy.insert(2, "!")
  bo.delete(1, 2)
  send(bo, edit ann)
  expect ann.collect() == 1
  send(cy, edit ann)
  expect ann.undo() == 1 and ann.text() == "ab!"
}

test "text by several authors comes back as the undoer's own work, without older deletions" {
  var (ann, bo) = pair("café lane")
  bo.insert(5, "🚲 ")
  bo.delete(1, 2)
  sync(edit ann, edit bo)
  bo.delete(1, 7)
  expect bo.undo() == 1 and bo.text() == "cfé 🚲 lane"
  expect bo.lost_work(ann).texts == [LostText { position: 1, text: "fé 🚲 l" }]
}

test "the text may pass typing at its spot that hasn't arrived, but not typing that has" {
  var (ann, bo) = bus_lane()
  bo.insert(2, "mini")
  ann.insert(10, "!")
  ann.delete(2, 6)
  has_arrived = each(false, true)
  if has_arrived { sync(edit ann, edit bo) }
  ann.undo()
  sync(edit ann, edit bo)
  expect ann.text() == if has_arrived { "a minibus lane!" } else { "a bus minilane!" }
  expect bo.text() == ann.text()
}

test "two undos can swap words" {
  var (ann, bo) = bus_lane()
  ann.delete(2, 6)
  bo.delete(6, 10)
  sync(edit ann, edit bo)
  expect bo.undo() == 2
  sync(edit ann, edit bo)
  expect ann.undo() == 6
  sync(edit ann, edit bo)
  expect ann.text() == "a lanebus " and bo.text() == "a lanebus "
}
