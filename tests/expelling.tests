// What expelling a member does, and whose updates are then refused.

import tombstones { Document, Participant }
import ./helpers { send, sync, sync_three, trio }

fn expelled_names(document: Document) -> List<Text> {
  document.members().filter(member => member.is_expelled).map(member => member.name)
}

test "an expulsion travels like any edit, and takes a member's cursor but not what they wrote" {
  var (ann, bo, cy) = trio()
  bo.insert(0, "1")
  bo.add_comment(0, 2, "Why?")
  bo.move_cursor(2)
  sync_three(edit ann, edit bo, edit cy)
  ann.expel(bo.me())
  expect expelled_names(cy).is_empty() and cy.cursor(bo.me()) == 2

  cy.merge(if each(true, false) { ann.take_news() } else { ann.update_for(cy.me()) })
  for saved in [ann.save(), cy.save()] {
    document = Document.load(saved)
    expect expelled_names(document) == ["Bo"] and document.cursor(bo.me()) is none
    expect document.text() == "1abc" and document.comments()[0].quote == "1a"
  }
}

test "a cursor that's moved before an expulsion, and arrives after it, stays gone" {
  var (ann, bo, cy) = trio()
  bo.move_cursor(2)
  send(bo, edit cy)
  ann.expel(bo.me())
  sync(edit ann, edit cy)
  expect ann.cursor(bo.me()) is none and cy.cursor(bo.me()) is none
}

test "expelling yourself or a stranger is an error, and so is expelling anyone after leaving" {
  var (ann, bo, cy) = trio()
  di = bo.invite("Di")
  before = ann.save()
  expect ann.expel(ann.me()) fails :expelling_self
  expect ann.expel(each(di.me(), Participant(7))) fails :no_such_member
  expect ann.save() == before

  cy.leave()
  expect cy.expel(bo.me()) fails :has_left
}

test "expelling someone who has left or is already expelled does nothing" {
  var (ann, bo, cy) = trio()
  cy.leave()
  send(cy, edit ann)
  ann.expel(bo.me())
  before = ann.save()
  ann.expel(each(bo.me(), cy.me()))
  expect ann.save() == before and expelled_names(ann) == ["Bo"]
}

test "someone who leaves while they're being expelled is listed as both, in either order" {
  var (ann, bo, cy) = trio()
  bo.leave()
  send(bo, edit cy)
  ann.expel(bo.me())
  sync(edit ann, edit cy)
  expect ann.members() == cy.members()
  expect ann.members()[1].has_left and ann.members()[1].is_expelled
}
