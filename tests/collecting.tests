import tombstones
import ./helpers { pair, send, sync }

test "a participant who works alone can collect at once" {
  var ann = tombstones.Document.new("plan", "Ann")
  ann.insert(0, "a bus lane")
  ann.delete(1, 5)
  expect ann.collect() == 4 and ann.tombstone_count() == 0 and ann.text() == "a lane"
}

test "a tombstone stays for an offline participant's insertion" {
  var (ann, bo) = pair("a bus lane")
  ann.delete(2, 5)
  bo.insert(4, "!")
  expect ann.collect() == 0

  // Having all of Bo's edits isn't enough, since he can still make more without knowing.
  send(bo, edit ann)
  expect ann.collect() == 0

  sync(edit ann, edit bo)
  expect ann.collect() == 3 and bo.collect() == 3
  expect ann.text() == "a ! lane" and bo.text() == ann.text()
}

test "a tombstone stays if an acknowledgement overtakes an edit" {
  var (ann, bo) = pair("abc")
  ann.delete(1, 2)
  bo.insert(2, "!")
  delayed = bo.take_news()
  send(ann, edit bo)
  ann.merge(bo.take_news())
  expect ann.collect() == 0

  ann.merge(delayed)
  expect ann.collect() == 1 and ann.text() == "a!c"
}

test "a tombstone stays for someone who was invited without knowledge of its deletion" {
  var (ann, bo) = pair("abc")
  ann.delete(1, 2)
  var cy = bo.invite("Cy")
  invitation = bo.take_news()
  send(ann, edit bo)
  acknowledgement = bo.take_news()
  for update in each([invitation, acknowledgement], [acknowledgement, invitation]) {
    ann.merge(update)
    expect ann.collect() == 0
  }

  cy.insert(2, "!")
  send(cy, edit ann)
  expect ann.text() == "a!c"
}

// Without a fence, Cy's "!" would pass Bo's "B", which has a later id, once the tombstone was gone.
test "removing a tombstone doesn't change where a later insertion lands" {
  var (ann, bo) = pair("aT")
  var cy = ann.invite("Cy")
  bo.insert(0, "----")
  bo.insert(6, "B")
  ann.delete(1, 2)
  send(ann, edit bo)
  sync(edit ann, edit cy)
  send(bo, edit ann)
  expect ann.collect() == 1

  cy.insert(1, "!")
  send(cy, edit ann)
  sync(edit ann, edit cy)
  expect ann.text() == "----a!B" and cy.text() == ann.text()
}

test "acknowledgements are passed on between participants who never meet" {
  var (ann, bo) = pair("abc")
  var cy = bo.invite("Cy")
  ann.delete(0, 3)
  sync(edit ann, edit bo)
  sync(edit bo, edit cy)
  expect ann.collect() == 0
  send(bo, edit ann)
  expect ann.collect() == 3
}

test "an update that's repeated after a collection changes nothing" {
  var (ann, bo) = pair("")
  bo.insert(0, "abc")
  bo.delete(1, 2)
  update = bo.take_news()
  ann.merge(update)
  expect ann.collect() == 1
  ann.merge(update)
  expect ann.text() == "ac" and ann.tombstone_count() == 0
}

test "an acknowledgement that counts is passed on, even if a newer one doesn't count yet" {
  var (ann, bo) = pair("abc")
  var cy = ann.invite("Cy")
  ann.delete(1, 2)
  sync(edit ann, edit bo)

  // Bo's last edit is lost, but the acknowledgement that follows it isn't.
  bo.insert(0, "!")
  _ = bo.take_news()
  ann.merge(bo.take_news())

  sync(edit ann, edit cy)
  expect ann.collect() == 1
  expect cy.collect() == 1
}
