import ./helpers { pair, send, sync }

test "someone who has left holds up nothing, once all their edits have arrived" {
  var (ann, bo) = pair("abc")
  ann.delete(1, 2)
  bo.insert(2, "!")
  bo.move_cursor(2)
  last_edits = bo.take_news()
  bo.leave()
  ann.merge(bo.take_news())
  expect ann.collect() == 0

  ann.merge(last_edits)
  expect ann.collect() == 1 and ann.text() == "a!c" and ann.cursor(bo.me()) is none
  expect ann.members().map(member => (member.name, member.has_left))
    == [("Ann", false), ("Bo", true)]
}

test "a copy no longer changes once its participant has left" {
  var (ann, bo) = pair("abc")
  id = bo.add_comment(0, 1, "Bye")
  bo.leave()
  bo.leave()
  bo.hide_cursor()
  expect bo.insert(0, "x") fails :has_left
  expect bo.delete(0, 1) fails :has_left
  expect bo.move_cursor(0) fails :has_left
  expect bo.add_comment(0, 1, "One more") fails :has_left
  expect bo.resolve_comment(id) fails :has_left
  expect bo.invite("Cy") fails :has_left
  expect bo.merge(ann.take_news()) fails :has_left

  send(bo, edit ann)
  expect ann.text() == "abc" and ann.comments().size == 1
}

test "a document stays small after many people have come and gone" {
  var (ann, bo) = pair("")
  for _ in 0..300 {
    var guest = ann.invite("guest")
    guest.insert(0, "x")
    guest.leave()
    ann.merge(guest.take_news())
  }

  sync(edit ann, edit bo)
  ann.collect()
  expect ann.save().size < 40_000
  expect ann.update_for(bo.me()).size < 10_000 + 300 * 20
}
