// What expelling a member does, and whose updates are then refused.

import tombstones { Document, Member, MergeError, Participant }
import ./helpers { expect_refusal, pair, send, sync, sync_three, trio }

fn expelled_names(document: Document) -> List<Text> {
  document.members().filter(member => member.is_expelled).map(member => member.name)
}

test "an expulsion travels like any edit, and takes a member's cursor but not what they wrote" {
  var (ann, bo, cy) = trio("abc")
  bo.insert(0, "1")
  bo.add_comment(0, 2, "Why?")
  bo.move_cursor(2)
  sync_three(edit ann, edit bo, edit cy)
  ann.expel(bo.me())
  expect expelled_names(cy).is_empty() and cy.cursor(bo.me()) == 2

  cy.merge(if each(true, false) { ann.take_news() } else { ann.update_for(cy.me()) })
  for saved in [ann.save(), cy.save()] {
    document = Document.load(saved)
    expect expelled_names(document) == ["Bo"] and document.cursor(bo.me()) is none
    expect document.text() == "1abc" and document.comments()[0].quote == "1a"
  }
}

test "a cursor that's moved before an expulsion, and arrives after it, stays gone" {
  var (ann, bo, cy) = trio("abc")
  bo.move_cursor(2)
  send(bo, edit cy)
  ann.expel(bo.me())
  sync(edit ann, edit cy)
  expect ann.cursor(bo.me()) is none and cy.cursor(bo.me()) is none
}

test "expelling yourself or a stranger is an error, and so is expelling anyone after leaving" {
  var (ann, bo, cy) = trio("abc")
  di = bo.invite("Di")
  before = ann.save()
  expect ann.expel(ann.me()) fails :expelling_self
  expect ann.expel(each(di.me(), Participant(7))) fails :no_such_member
  expect ann.save() == before

  cy.leave()
  expect cy.expel(bo.me()) fails :has_left
}

test "expelling someone who has left or is already expelled does nothing" {
  var (ann, bo, cy) = trio("abc")
  cy.leave()
  send(cy, edit ann)
  ann.expel(bo.me())
  before = ann.save()
  ann.expel(each(bo.me(), cy.me()))
  expect ann.save() == before and expelled_names(ann) == ["Bo"]
}

test "someone who leaves while they're being expelled is listed as both, in either order" {
  var (ann, bo, cy) = trio("abc")
  bo.leave()
  send(bo, edit cy)
  ann.expel(bo.me())
  sync(edit ann, edit cy)
  expect ann.members() == cy.members()
  expect ann.members()[1].has_left and ann.members()[1].is_expelled
}

test "an expelled member and anyone who knows refuse each other, news included" {
  var (ann, bo, cy) = trio("abc")
  bo.insert(0, "1")
  ann.expel(bo.me())
  news = ann.take_news()
  cy.merge(news)
  expect_refusal(bo, edit ann, :expelled(bo.me()))
  expect_refusal(bo, edit cy, :expelled(bo.me()))
  expect_refusal(ann, edit bo, :expelled(bo.me()))
  expect_refusal(cy, edit bo, :expelled(bo.me()))
  expect cy.merge(bo.take_news()) fails :expelled(_)
  expect bo.merge(news) fails :expelled(_)
  expect cy.text() == "abc" and expelled_names(bo).is_empty()
}

// Bo types "1" and then "2". Cy has the first, and Ann is holding the second.
fn with_held_edit() -> (Document, Document, Document) {
  var (ann, bo, cy) = trio("abc")
  bo.insert(0, "1")
  cy.merge(bo.take_news())
  bo.insert(0, "2")
  ann.merge(bo.take_news())
  expect ann.early_edit_count() == 1
  (ann, bo, cy)
}

test "an expelled member's held edit is dropped, and one that another member has is merged" {
  var (ann, bo, cy) = with_held_edit()
  if each(true, false) { ann.expel(bo.me()) } else { cy.expel(bo.me()) }
  send(cy, edit ann)
  expect ann.text() == "1abc" and ann.early_edit_count() == 0
}

test "an expulsion does nothing while it's only held" {
  var (ann, bo, cy) = with_held_edit()
  cy.expel(bo.me())
  ann.merge(cy.take_news())
  expect expelled_names(ann).is_empty() and ann.early_edit_count() == 2

  send(bo, edit ann)
  expect expelled_names(ann) == ["Bo"] and ann.text() == "21abc"
  expect_refusal(bo, edit ann, :expelled(bo.me()))
}

test "the sender is given if both are out" {
  var (ann, bo, _) = trio("abc")
  ann.expel(bo.me())
  bo.expel(ann.me())
  expect_refusal(bo, edit ann, :expelled(bo.me()))
  expect_refusal(ann, edit bo, :expelled(ann.me()))
}

test "an expulsion is reported before a clash" {
  var (ann, bo, _) = trio("abc")
  var restored = Document.load(bo.save())
  bo.insert(0, "1")
  send(bo, edit ann)
  restored.insert(3, "X")
  expect_refusal(restored, edit ann, :diverged(bo.me()))
  expect_refusal(ann, edit restored, :old_backup)

  ann.expel(bo.me())
  expect_refusal(restored, edit ann, :expelled(bo.me()))
  expect_refusal(ann, edit restored, :expelled(bo.me()))
}

// Returns the copies of Ann, Bo, Cy and Bo's guest Di, who has typed a "D". Only Bo knows of her.
fn with_guest() -> (Document, Document, Document, Document) {
  var (ann, bo, cy) = trio("abc")
  var di = bo.invite("Di")
  di.insert(0, "D")
  (ann, bo, cy, di)
}

test "an expelled member's guest is refused until another member brings the invitation" {
  var (ann, bo, cy, di) = with_guest()
  send(bo, edit cy)
  ann.expel(bo.me())
  stale = ann.update_for(di.me())
  expect_refusal(di, edit ann, :expelled(di.me()))
  expect_refusal(ann, edit di, :expelled(di.me()))

  send(cy, edit ann)
  sync(edit di, edit ann)
  di.merge(stale)
  expect ann.text() == "Dabc" and expelled_names(ann) == ["Bo"] and expelled_names(di) == ["Bo"]
}

test "a guest whose invitation nobody has is refused every time, and so are their own guests" {
  var (ann, bo, cy, di) = with_guest()
  var guest = if each(true, false) { di } else { di.invite("Eve") }
  ann.expel(bo.me())
  news = ann.take_news()
  cy.merge(news)
  expect_refusal(bo, edit cy, :expelled(bo.me()))
  expect guest.merge(news) fails :expelled(_)
  for _ in 0..2 {
    guest.insert(0, "more")
    expect ann.merge(guest.take_news()) fails :expelled(_)
    expect_refusal(guest, edit ann, :expelled(guest.me()))
    expect_refusal(guest, edit cy, :expelled(guest.me()))
    expect_refusal(cy, edit guest, :expelled(guest.me()))
    sync(edit ann, edit cy)
    ann.collect()
    cy.collect()
  }
}

test "an expulsion drops the held edits of that member's guests, and not of anyone else's" {
  var (ann, bo, cy, di) = with_guest()
  var eve = cy.invite("Eve")
  eve.insert(3, "E")
  ann.merge(di.take_news())
  ann.merge(eve.take_news())
  ann = Document.load(ann.save())
  ann.expel(bo.me())
  expect ann.early_edit_count() == 1

  ann.merge(cy.take_news())
  expect ann.text() == "abcE" and ann.early_edit_count() == 0
}

test "the guest of an expelled member's guest is out only while the first invitation is missing" {
  var (ann, bo, _, di) = with_guest()
  var eve = di.invite("Eve")
  send(bo, edit ann)
  ann.merge(eve.take_news())
  ann.expel(bo.me())
  sync(edit eve, edit ann)
  expect ann.text() == "Dabc" and ann.members().size == 5
}

test "a guest is out if their invitation clashes with an edit of the expelled" {
  var (ann, bo, _) = trio("abc")
  var restored = Document.load(bo.save())
  bo.insert(0, "1")
  send(bo, edit ann)
  var di = restored.invite("Di")
  ann.expel(bo.me())
  expect_refusal(di, edit ann, :expelled(di.me()))
  expect_refusal(ann, edit di, :expelled(di.me()))
}

test "a guest isn't taken for an old backup by someone who has lost their invitation" {
  var (ann, bo) = pair("abc")
  var restored = Document.load(bo.save()), cy = ann.invite("Cy")
  sync_three(edit ann, edit bo, edit cy)
  restored.expel(ann.me())
  restored.collect()
  expect_refusal(restored, edit cy, :expelled(cy.me()))
}

test "a guest from after their inviter's restore isn't taken for one from before it" {
  var (ann, bo) = pair("a bus lane")
  sync(edit ann, edit bo)
  var restored = Document.load(bo.save()), di = bo.invite("Di")
  sync_three(edit ann, edit bo, edit di)
  var ed = restored.invite("Ed")
  expect_refusal(restored, edit ann, :diverged(bo.me()))
  ann.expel(bo.me())
  sync(edit ann, edit di)

  match each(0..3) {
    0 => ed.delete(2, 6)
    1 => ed.leave()
    else => expect ann.expel(ed.me()) fails :no_such_member
  }

  expect ann.merge(ed.take_news()) fails MergeError.expelled(who) and who == ed.me()
  expect ed.me() != di.me() and ann.text() == "a bus lane"
  expect ann.members()[2] == Member { participant: di.me(), name: "Di", has_left: false }
  sync(edit ann, edit di)
}
