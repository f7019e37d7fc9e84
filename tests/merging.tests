import tombstones { Document }
import ./helpers { pair, send, sync }

test "edits that were made offline are merged" {
  var (ann, bo) = pair("a bus lane")
  ann.delete(2, 5)
  ann.insert(2, "bike")
  bo.insert(10, " on Elm")
  sync(edit ann, edit bo)
  expect ann.text() == "a bike lane on Elm" and bo.text() == ann.text()
}

test "an edit is held until the one before it arrives, and a repeated one is applied once" {
  var (ann, bo) = pair("")
  bo.insert(0, "a")
  first = bo.take_news()
  bo.insert(1, "b")
  second = bo.take_news()

  ann.merge(second)
  ann.merge(second)
  expect ann.text() == "" and ann.early_edit_count() == 1
  ann.merge(first)
  ann.merge(first)
  expect ann.text() == "ab" and ann.early_edit_count() == 0
}

test "edits are passed on between participants who never meet" {
  var (ann, bo) = pair("")
  var cy = bo.invite("Cy")
  cy.insert(0, "from Cy")
  send(cy, edit bo)
  send(bo, edit ann)
  expect ann.text() == "from Cy"
}

test "two offline invitations with one name add two participants" {
  var (ann, bo) = pair("")
  expect ann.invite("Cy").me() != bo.invite("Cy").me()
}

test "an update that's cut short or has a changed byte is refused" {
  var (ann, bo) = pair("")
  bo.insert(0, "text")
  update = bo.take_news()
  for at in 0..update.size {
    var changed = copy update
    changed[at] ^= 1
    expect ann.merge(changed) fails :damaged
    expect ann.merge(update[..at]) fails :damaged
  }

  expect ann.text() == ""
}

test "an update for another document is refused" {
  var ann = Document.new("plan", "Ann"), other = Document.new("budget", "Ann")
  other.insert(0, "text")
  expect ann.merge(other.take_news()) fails :other_document
}

test "a copy refuses edits of its own that it doesn't remember" {
  var (ann, bo) = pair("text")
  var twin = Document.new("plan", "Ann")
  expect twin.merge(ann.take_news()) fails :old_backup
  expect twin.text() == "" and bo.text() == "text"
}

test "an update leaves out what its recipient has acknowledged" {
  var (ann, bo) = pair("")
  ann.insert(0, "x".repeat(1000))
  send(ann, edit bo)
  expect ann.update_for(bo.me()).size > 1000
  ann.merge(bo.take_news())
  expect ann.update_for(bo.me()).size < 200
}
