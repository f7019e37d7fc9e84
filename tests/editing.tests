import tombstones { Document }

test "positions count characters, and deleted ones become tombstones" {
  var ann = Document.new("plan", "Ann")
  ann.insert(0, "café 🚲 lane")
  ann.delete(3, 6)
  ann.insert(3, "e")
  expect ann.text() == "cafe lane" and ann.length() == 9 and ann.tombstone_count() == 3
}

test "an edit outside the text is refused, and changes nothing" {
  var ann = Document.new("plan", "Ann")
  ann.insert(0, "né")
  outside = each(-1, 3, Int.min_value(), Int.max_value())
  expect ann.insert(outside, "x") fails :out_of_range
  expect ann.delete(0, outside) fails :out_of_range
  expect ann.delete(outside, 2) fails :out_of_range
  expect ann.delete(2, 1) fails :out_of_range
  expect ann.text() == "né"
}

test "an empty insertion or deletion does nothing" {
  var ann = Document.new("plan", "Ann")
  ann.insert(0, "")
  ann.delete(0, 0)
  expect ann.text() == "" and ann.tombstone_count() == 0
}
