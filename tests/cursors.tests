import ./helpers { pair, send, sync }

test "a cursor follows the character on its left" {
  var (ann, bo) = pair("bike lane")
  expect ann.cursor(bo.me()) is none
  bo.move_cursor(4)
  ann.insert(4, "s'")
  ann.insert(0, "a ")
  sync(edit ann, edit bo)
  expect ann.cursor(bo.me()) == 6 and bo.cursor(bo.me()) == 6
  expect bo.move_cursor(99) fails :out_of_range
}

test "a cursor keeps one tombstone, until it's moved or hidden" {
  var (ann, bo) = pair("a bus lane")
  ann.delete(2, 6)
  bo.move_cursor(4)
  sync(edit ann, edit bo)
  expect ann.collect() == 3 and ann.cursor(bo.me()) == 2

  if each(true, false) { bo.move_cursor(0) } else { bo.hide_cursor() }
  send(bo, edit ann)
  expect ann.collect() == 1 and ann.tombstone_count() == 0
}

test "typing at a cursor moves it, once the character on its left has been deleted" {
  var (ann, bo) = pair("abc")
  sync(edit ann, edit bo)
  bo.move_cursor(2)
  send(bo, edit ann)
  ann.delete(1, 2)
  sync(edit ann, edit bo)
  expect ann.cursor(bo.me()) == 1

  if each(false, true) { expect ann.collect() == 0 }
  ann.insert(1, "XY")
  expect ann.text() == "aXYc" and ann.cursor(bo.me()) == 3
}
