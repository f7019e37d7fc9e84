import tombstones { Document, Holdup, Report }
import ./helpers { holdups, pair, send, sync, trio }

test "whoever holds up the most comes first, and is only blamed for deletions they haven't seen" {
  var (ann, bo) = pair("0123456789")
  var cy = ann.invite("Cy")
  ann.delete(7, 10)
  sync(edit ann, edit bo)
  ann.delete(0, 2)
  expect holdups(ann) == ["Cy: 5 unacknowledged", "Bo: 2 unacknowledged"]

  sync(edit ann, edit cy)
  bo_holdup = Holdup {
    participant: bo.me(),
    name: "Bo",
    unacknowledged: 2,
    in_transit: 0,
    cursor: 0,
    comments: 0,
  }

  expect ann.report()
    == Report { collectible: 3, awaiting_edits: 2, pinned: 0, holdups: [bo_holdup] }

  sync(edit ann, edit bo)
  expect ann.report() == Report { collectible: 5, awaiting_edits: 0, pinned: 0, holdups: [] }
}

test "edits that are still on their way are reported as that" {
  var (ann, bo) = pair("abc")
  ann.delete(0, 2)
  bo.insert(1, "!")
  _ = bo.take_news()
  send(ann, edit bo)
  ann.merge(bo.take_news())
  expect holdups(ann) == ["Bo: 2 in_transit"]
}

test "a pinned tombstone is counted once, and charged to each of its holders" {
  var (ann, bo) = pair("abc")
  ann.move_cursor(1)
  bo.add_comment(0, 2, "One")
  bo.add_comment(0, 1, "Two")
  bo.add_comment(2, 3, "This one's text stays")
  ann.delete(0, 2)
  sync(edit ann, edit bo)
  expect holdups(ann) == ["Ann: 1 cursor", "Bo: 1 comments"]
  expect ann.report() is Report { collectible: 1, awaiting_edits: 0, pinned: 1, .. }
}

test "those who hold up as much as each other are listed by name" {
  var ann = Document.new("plan", "Ann")
  ann.insert(0, "abc")
  var guests = ["Zoe", "Cy", "Bo"].map(name => ann.invite(name))
  for _ in 0..2 {
    for edit guest in guests { sync(edit ann, edit guest) }
  }

  ann.delete(0, 2)
  expect holdups(ann) == ["Bo: 2 unacknowledged", "Cy: 2 unacknowledged", "Zoe: 2 unacknowledged"]
}

test "edits are reported as on their way even if it's someone else who has heard of them" {
  var (ann, bo, cy) = trio("abc")
  ann.delete(1, 2)
  send(ann, edit cy)
  bo.insert(3, "!")
  delayed = bo.take_news()
  send(ann, edit bo)
  ann.merge(bo.take_news())
  send(ann, edit cy)
  expect holdups(cy) == ["Bo: 1 in_transit"] and cy.collect() == 0

  cy.merge(delayed)
  expect cy.collect() == 1 and cy.text() == "ac!"
}
