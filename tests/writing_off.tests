// When a copy stops waiting for the expelled, and whom its report names until then.

import tombstones { Document }
import ./helpers { expect_refusal, holdups, pair, send, sync, sync_three, trio }

// Returns the copies of Ann, Bo, Cy and Di, who all know that they all have "abc".
fn quartet() -> (Document, Document, Document, Document) {
  var (ann, bo, cy) = trio("abc")
  var di = ann.invite("Di")
  sync_three(edit ann, edit bo, edit cy)
  sync_three(edit di, edit ann, edit bo)
  sync_three(edit ann, edit cy, edit di)
  (ann, bo, cy, di)
}

test "a tombstone is kept for the expelled until the others have acknowledged the expulsion" {
  var (ann, bo, cy) = trio("abc")
  bo.move_cursor(2)
  sync_three(edit ann, edit bo, edit cy)
  ann.delete(1, 2)
  sync(edit ann, edit cy)
  ann.expel(bo.me())
  expect ann.members()[1].is_expelled and ann.cursor(bo.me()) is none
  expect ann.collect() == 0 and holdups(ann) == ["Cy: 1 unacknowledged"]

  ann = Document.load(ann.save())
  expect ann.collect() == 0
  sync(edit ann, edit cy)
  expect ann.collect() == 1 and ann.text() == "ac" and holdups(ann).is_empty()
  expect cy.collect() == 1 and cy.text() == "ac" and holdups(cy).is_empty()
}

test "and until the edits of theirs that the others had by then have arrived" {
  var (ann, bo, cy) = trio("abc")
  bo.insert(2, "X")
  bo.move_cursor(2)
  send(bo, edit cy)
  ann.delete(1, 2)
  ann.expel(bo.me())
  send(ann, edit cy)
  ann.merge(cy.take_news())
  expect ann.collect() == 0 and holdups(ann) == ["Cy: 1 in_transit"]

  send(cy, edit ann)
  expect ann.text() == "aXc" and ann.collect() == 1 and ann.cursor(bo.me()) is none
}

test "what the expelled had acknowledged is collected at once, unless they've commented on it" {
  var (ann, bo, cy) = trio("abc")
  bo.move_cursor(1)
  bo.add_comment(1, 2, "Why?")
  ann.delete(0, 3)
  sync_three(edit ann, edit bo, edit cy)
  ann.expel(bo.me())
  expect ann.collect() == 2 and holdups(ann) == ["Bo: 1 comments"]
}

test "nothing waits for what the expelled wrote unheard, and they're refused after a collection" {
  var (ann, bo, cy) = trio("abc")
  bo.insert(2, "X")
  ann.delete(1, 2)
  ann.expel(bo.me())
  sync(edit ann, edit cy)
  expect ann.collect() == 1
  ann = Document.load(ann.save())
  expect_refusal(bo, edit ann, :expelled(bo.me()))
  expect_refusal(ann, edit bo, :expelled(bo.me()))
}

test "an expelled member's guest is only waited for if someone has the invitation" {
  var (ann, bo, cy) = trio("abc")
  var di = bo.invite("Di")
  is_known = each(true, false)
  if is_known { send(bo, edit cy) }
  ann.delete(1, 2)
  ann.expel(bo.me())
  sync(edit ann, edit cy)
  expect holdups(ann) == if is_known { ["Di: 1 unacknowledged"] } else { List<Text>() }

  if is_known { sync(edit ann, edit di) }
  expect ann.collect() == 1
}

test "a second lost laptop is named, and its expulsion has to be acknowledged too" {
  var (ann, bo, cy, di) = quartet()
  ann.delete(1, 2)
  ann.expel(bo.me())
  sync(edit ann, edit cy)
  expect ann.collect() == 0 and holdups(ann) == ["Di: 1 unacknowledged"]

  ann.expel(di.me())
  expect ann.collect() == 0 and holdups(ann) == ["Cy: 1 unacknowledged"]
  sync(edit ann, edit cy)
  expect ann.collect() == 1
}

test "a later expulsion doesn't bring back the wait for an earlier one" {
  var (ann, bo, cy, di) = quartet()
  ann.delete(1, 2)
  ann.expel(bo.me())
  sync_three(edit ann, edit cy, edit di)
  ann.expel(di.me())
  expect ann.collect() == 1
}

test "two members who expel each other can both end up out" {
  var (ann, bo, cy, di) = quartet()
  ann.expel(bo.me())
  bo.expel(ann.me())
  expect_refusal(bo, edit ann, :expelled(bo.me()))
  send(ann, edit cy)
  send(bo, edit di)
  sync(edit cy, edit di)
  expect cy.members().map(member => member.is_expelled) == [true, true, false, false]
  expect di.members() == cy.members()

  cy.delete(1, 2)
  sync(edit cy, edit di)
  expect cy.collect() == 1
}

// Bo's second edit would name a tombstone that Ann has collected.
test "an edit by the expelled that one member passed on is dropped when that member is expelled" {
  var (ann, bo, cy, di) = quartet()
  bo.insert(0, "1")
  send(bo, edit ann)
  bo.insert(3, "X")
  send(bo, edit cy)
  ann.expel(bo.me())
  send(ann, edit cy)
  var eve = di.invite("Eve")
  di.expel(bo.me())
  di.merge(cy.update_for(ann.me()))
  expect di.early_edit_count() == 1

  di.expel(cy.me())
  ann.delete(2, 3)
  sync_three(edit ann, edit di, edit eve)
  expect ann.collect() == 1 and ann.text() == "1ac" and di.text() == "1ac"
}

test "someone who was written off can't come back through a restored backup" {
  var (ann, bo, cy) = trio("abc")
  var restored = Document.load(cy.save())
  ann.expel(bo.me())
  sync(edit ann, edit cy)
  bo.insert(0, "X")
  send(bo, edit restored)
  expect send(restored, edit ann) fails :invalid_edit
  expect_refusal(ann, edit restored, :old_backup)
  expect ann.text() == "abc"
}

// Returns the sizes of Ann's save, update and news after 300 guests have each typed once and gone.
fn sizes_after_visits(are_expelled: Bool) -> [Int; 3] {
  var (ann, bo) = pair("")
  for _ in 0..300 {
    var guest = ann.invite("guest")
    guest.insert(0, "x")
    if not are_expelled { guest.leave() }
    ann.merge(guest.take_news())
    ann.expel(guest.me())
  }

  sync(edit ann, edit bo)
  ann.collect()
  [ann.save().size, ann.update_for(bo.me()).size, ann.take_news().size]
}

test "an expelled member costs about as much as one who left" {
  expelled = sizes_after_visits(true)
  left = sizes_after_visits(false)
  expect expelled[0] <= left[0] + 300 * 10 and expelled[1] <= left[1] + 300 * 10
  expect expelled[2] <= left[2] + 10
}
