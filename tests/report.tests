import tombstones { Holdup, Report }
import ./helpers { holdups, pair, send, sync }

test "whoever holds up the most comes first, and is only blamed for deletions they haven't seen" {
  var (ann, bo) = pair("0123456789")
  var cy = ann.invite("Cy")
  ann.delete(7, 10)
  sync(edit ann, edit bo)
  ann.delete(0, 2)
  expect holdups(ann) == ["Cy: 5 unacknowledged", "Bo: 2 unacknowledged"]

  sync(edit ann, edit cy)
  bo_holdup = Holdup {
    participant: bo.me(),
    name: "Bo",
    unacknowledged: 2,
    in_transit: 0,
    cursor: 0,
    comments: 0,
  }

  expect ann.report()
    == Report { collectible: 3, awaiting_edits: 2, pinned: 0, holdups: [bo_holdup] }

  sync(edit ann, edit bo)
  expect ann.report() == Report { collectible: 5, awaiting_edits: 0, pinned: 0, holdups: [] }
}

test "edits that are still on their way are reported as that" {
  var (ann, bo) = pair("abc")
  ann.delete(0, 2)
  bo.insert(1, "!")
  _ = bo.take_news()
  send(ann, edit bo)
  ann.merge(bo.take_news())
  expect holdups(ann) == ["Bo: 2 in_transit"]
}

test "a pinned tombstone is counted once, and charged to each of its holders" {
  var (ann, bo) = pair("abc")
  ann.move_cursor(1)
  bo.add_comment(0, 2, "One")
  bo.add_comment(0, 1, "Two")
  bo.add_comment(2, 3, "This one's text stays")
  ann.delete(0, 2)
  sync(edit ann, edit bo)
  expect holdups(ann) == ["Ann: 1 cursor", "Bo: 1 comments"]
  expect ann.report() is Report { collectible: 1, awaiting_edits: 0, pinned: 1, .. }
}
