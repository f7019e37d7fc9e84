import tombstones { Range }
import ./helpers { pair, send, sync }

test "a comment stays on its own characters, as others are typed around and among them" {
  var (ann, bo) = pair("a bus lane")
  bo.add_comment(2, 10, "Where?")
  ann.insert(10, "s")
  ann.insert(6, "and bike ")
  ann.insert(2, "new ")
  sync(edit ann, edit bo)

  [comment] = ann.comments() else panic("there's one comment")
  expect comment.id.author == bo.me() and comment.body == "Where?" and comment.quote == "bus lane"
  expect comment.ranges == [Range { start: 6, end: 10 }, Range { start: 19, end: 23 }]
}

test "a late comment on replaced text keeps its place, and doesn't slip to the replacement" {
  var (ann, bo) = pair("a bus lane")
  ann.insert(3, "tram")
  ann.delete(7, 9)
  ann.delete(2, 3)
  id = bo.add_comment(2, 5, "Which route?")
  expect ann.collect() == 0
  sync(edit ann, edit bo)
  expect ann.collect() == 2 and ann.text() == "a tram lane"

  [comment] = ann.comments() else panic("there's one comment")
  expect comment.position == 2 and comment.ranges.is_empty() and comment.quote == ""

  ann.resolve_comment(id)
  expect ann.collect() == 1
}

test "a comment survives the collection of its middle" {
  var (ann, bo) = pair("très très long")
  ann.add_comment(0, 14, "Wordy")
  ann.delete(4, 9)
  sync(edit ann, edit bo)
  expect bo.collect() == 5
  expect bo.comments()[0].ranges == [Range { start: 0, end: 9 }]
  expect bo.comments()[0].quote == "très long"
}

test "two participants can resolve a comment at once, but one can't do so twice" {
  var (ann, bo) = pair("text")
  id = ann.add_comment(0, 4, "Typo?")
  send(ann, edit bo)
  ann.resolve_comment(id)
  bo.resolve_comment(id)
  sync(edit ann, edit bo)
  expect ann.comments().is_empty() and bo.comments().is_empty()
  expect ann.resolve_comment(id) fails :no_such_comment
}

test "a comment needs some text" {
  var (ann, _) = pair("text")
  expect ann.add_comment(2, 2, "Here") fails :nothing_selected
  expect ann.add_comment(2, 5, "There") fails :out_of_range
}
