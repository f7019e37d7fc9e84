import tombstones { Document, LostText }
import ./helpers { expect_refusal, pair, send, sync, sync_three, trio }

test "someone who has left holds up nothing, once all their edits have arrived" {
  var (ann, bo) = pair("abc")
  ann.delete(1, 2)
  bo.insert(2, "!")
  bo.move_cursor(2)
  last_edits = bo.take_news()
  bo.leave()
  ann.merge(bo.take_news())
  expect ann.collect() == 0

  ann.merge(last_edits)
  expect ann.collect() == 1 and ann.text() == "a!c" and ann.cursor(bo.me()) is none
  expect ann.members().map(member => (member.name, member.has_left))
    == [("Ann", false), ("Bo", true)]
}

test "a copy no longer changes once its participant has left" {
  var (ann, bo) = pair("abc")
  id = bo.add_comment(0, 1, "Bye")
  bo.leave()
  bo.leave()
  bo.hide_cursor()
  expect bo.insert(0, "x") fails :has_left
  expect bo.delete(0, 1) fails :has_left
  expect bo.move_cursor(0) fails :has_left
  expect bo.add_comment(0, 1, "One more") fails :has_left
  expect bo.resolve_comment(id) fails :has_left
  expect bo.invite("Cy") fails :has_left
  expect bo.merge(ann.take_news()) fails :has_left

  send(bo, edit ann)
  expect ann.text() == "abc" and ann.comments().size == 1
}

test "a document stays small after many people have come and gone" {
  var (ann, bo) = pair("")
  for _ in 0..300 {
    var guest = ann.invite("guest")
    guest.insert(0, "x")
    guest.leave()
    ann.merge(guest.take_news())
  }

  sync(edit ann, edit bo)
  ann.collect()
  expect ann.save().size < 40_000
  expect ann.update_for(bo.me()).size < 10_000 + 300 * 20
}

test "a leaver whose edits clash is refused, whatever has been collected" {
  var (ann, bo) = pair("a bus lane")
  sync(edit ann, edit bo)
  var restored = Document.load(bo.save())
  for text in [" on", " Elm", " St"] { bo.insert(bo.length(), text) }
  sync(edit ann, edit bo)
  if each(false, true) {
    bo.leave()
    send(bo, edit ann)
  }

  if each(true, false) { ann.collect() }
  restored.insert(0, "Not ")
  restored.leave()
  for _ in 0..2 {
    expect_refusal(restored, edit ann, :diverged(bo.me()))
    expect_refusal(ann, edit restored, :has_left)
  }

  expect ann.text() == "a bus lane on Elm St"
  expect restored.lost_work(ann).texts == [LostText { position: 0, text: "Not " }]
}

test "a leaver is the one who's named, if someone else's edits clash too" {
  var (ann, bo, cy) = trio("abc")
  var restored_bo = Document.load(bo.save()), restored_cy = Document.load(cy.save())
  bo.insert(0, "1")
  cy.insert(0, "2")
  sync_three(edit ann, edit bo, edit cy)
  restored_bo.insert(0, "X")
  send(restored_bo, edit restored_cy)
  restored_cy.leave()
  expect_refusal(restored_cy, edit ann, :diverged(cy.me()))
}

// Bo's second edit is what would show Cy that his first isn't the one that she has.
test "a leaver who has collected what would show a clash is refused for someone else's clash" {
  var (ann, bo) = pair("abc")
  var restored_ann = Document.load(ann.save()), restored_bo = Document.load(bo.save())
  bo.insert(0, "1")
  send(bo, edit ann)
  var cy = ann.invite("Cy")

  // Both go back to before Cy's invitation, so neither keeps any edits for her.
  restored_ann.insert(0, "A")
  for text in ["X", "Y"] { restored_bo.insert(0, text) }
  sync(edit restored_bo, edit restored_ann)
  has_collected = each(true, false)
  if has_collected { restored_bo.collect() }
  restored_bo.leave()
  expect_refusal(restored_bo, edit cy, :diverged(if has_collected { ann.me() } else { bo.me() }))
}

test "with no other clash, the receiver is taken for an old backup, unless they're expelled" {
  var (ann, bo, cy) = trio("abc")
  var restored_bo = Document.load(bo.save()), restored_cy = Document.load(cy.save())
  bo.insert(0, "1")
  send(bo, edit cy)

  // In the other history, Cy has acknowledged Bo's second edit, so he doesn't keep it for her.
  for text in ["X", "Y"] { restored_bo.insert(0, text) }
  sync_three(edit ann, edit restored_bo, edit restored_cy)
  restored_bo.collect()
  is_expelled = each(false, true)
  if is_expelled { restored_bo.expel(cy.me()) }
  restored_bo.leave()
  expect_refusal(restored_bo, edit cy, if is_expelled { :expelled(cy.me()) } else { :old_backup })
}

test "a receiver whose own edits clash as well is an old backup, whatever a leaver has collected" {
  var (ann, bo) = pair("abc")
  var restored_ann = Document.load(ann.save()), restored_bo = Document.load(bo.save())
  bo.insert(0, "1")
  send(bo, edit ann)
  ann.insert(0, "2")

  restored_ann.insert(0, "A")
  for text in ["X", "Y"] { restored_bo.insert(0, text) }
  sync(edit restored_bo, edit restored_ann)
  if each(true, false) { restored_bo.collect() }
  restored_bo.leave()
  expect_refusal(restored_bo, edit ann, :old_backup)
}

// Cy's text follows an edit by Di, whose invitation Ann has another edit in the place of.
test "a leaver is refused if their edits can only be held" {
  var (ann, bo, cy) = trio("abc")
  var restored_bo = Document.load(bo.save()), restored_cy = Document.load(cy.save())
  for _ in 0..2 { bo.insert(0, "1") }
  sync_three(edit ann, edit bo, edit cy)
  ann.collect()

  var di = restored_bo.invite("Di")
  di.insert(0, "D")
  send(di, edit restored_cy)
  restored_cy.insert(0, "C")
  restored_cy.leave()
  for _ in 0..2 { expect send(restored_cy, edit ann) fails :invalid_edit }
  expect ann.text() == "11abc"
}

test "an honest leaver's updates are merged, however late, repeated or misdirected" {
  var (ann, bo, cy) = trio("abc")
  bo.insert(0, "1")
  early = bo.update_for(ann.me())
  sync(edit bo, edit cy)
  bo.insert(0, "2")
  bo.leave()
  ann.merge(bo.update_for(cy.me()))
  expect ann.text() == "abc"

  last = bo.update_for(ann.me())
  ann.merge(last)
  sync(edit ann, edit cy)
  ann.collect()
  for update in [early, last, bo.take_news()] { ann.merge(update) }
  expect ann.text() == "21abc" and ann.members()[1].has_left
}
