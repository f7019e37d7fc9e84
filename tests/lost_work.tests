// What the owner of an expelled copy can rescue from it.

import tombstones { Document, LostText, LostWork, OtherDocument }
import ./helpers { expect_refusal, pair, send, sync, sync_three, trio }

fn lost_texts(old_copy: Document, current: Document) -> List<Text> {
  old_copy.lost_work(current).texts.map(lost => "{lost.text} at {lost.position}")
}

test "what was written unheard is lost, but not what the others had and deleted" {
  var (ann, bo, cy) = trio("abc")
  bo.insert(0, "Q")
  sync_three(edit ann, edit bo, edit cy)
  bo.insert(3, "XY")
  bo.delete(4, 5)
  bo.insert(5, "!")
  bo.add_comment(1, 2, "why?")
  ann.delete(0, 1)
  ann.delete(1, 2)
  ann.expel(bo.me())
  sync(edit ann, edit cy)
  expect ann.collect() == 2
  expect_refusal(bo, edit ann, :expelled(bo.me()))
  expect_refusal(ann, edit bo, :expelled(bo.me()))
  expect ann.text() == "ac" and bo.text() == "QabXc!"

  again = ann.invite("Bo")
  expect lost_texts(bo, again) == ["X at 3", "! at 5"]
  expect bo.lost_work(again).comments.map(each => "{each.body} on {each.quote}") == ["why? on a"]
}

test "an edit that was only held is lost" {
  var (ann, bo, cy) = trio("abc")
  bo.insert(0, "1")
  cy.merge(bo.take_news())
  bo.insert(0, "2")
  ann.merge(bo.take_news())
  ann.expel(bo.me())
  send(cy, edit ann)
  expect ann.text() == "1abc" and ann.early_edit_count() == 0
  expect lost_texts(bo, ann) == ["2 at 0"]
}

test "a restored backup's work is listed, even if the current copy has other text with its ids" {
  var (ann, bo, cy) = trio("abc")
  saved = bo.save()
  bo.insert(0, "1")
  sync_three(edit ann, edit bo, edit cy)
  bo = Document.load(saved)
  bo.insert(3, "X")
  expect_refusal(bo, edit ann, :diverged(bo.me()))
  ann.expel(bo.me())
  expect_refusal(bo, edit ann, :expelled(bo.me()))
  ann.delete(2, 3)
  sync(edit ann, edit cy)
  expect ann.collect() == 1 and ann.text() == "1ac"
  expect lost_texts(bo, ann) == ["X at 3"]
}

test "work from before a clash is only listed once the place where they part has been forgotten" {
  var (ann, bo) = pair("abc")
  bo.insert(0, "old ")
  var restored = Document.load(bo.save())
  bo.insert(0, "1")
  sync(edit bo, edit ann)
  restored.insert(7, "X")
  expect lost_texts(restored, ann) == ["X at 7"]

  ann.collect()
  expect lost_texts(restored, ann) == ["old  at 0", "X at 7"]
}

test "a stretch is unbroken however it was typed, and leaves out what others wrote" {
  var (ann, bo) = pair("abc")
  var cy = bo.invite("Cy")
  bo.add_comment(0, 1, "Heard")
  send(bo, edit ann)
  bo.insert(1, "é-ñ")
  bo.insert(1, "🚲")
  bo.delete(3, 4)
  bo.resolve_comment(bo.add_comment(0, 1, "Resolved"))
  bo.insert(5, "z")
  bo.delete(4, 5)
  cy.insert(3, "C")
  cy.add_comment(0, 1, "Cy's")
  send(cy, edit bo)
  expect bo.text() == "a🚲éñzcC" and lost_texts(bo, ann) == ["🚲éñz at 1"]
  expect bo.lost_work(ann).comments.is_empty()
}

test "copies of different documents have no lost work to list" {
  (ann, _) = pair("abc")
  expect ann.lost_work(Document.new("budget", "Ann")) fails OtherDocument {}
}

test "lost work has no deletions, so replaced text is still there once it's put back" {
  var (ann, bo) = pair("a bus lane")
  sync(edit ann, edit bo)
  bo.delete(2, 6)
  bo.insert(2, "tram ")
  ann.expel(bo.me())
  var again = ann.invite("Bo")
  lost = bo.lost_work(again)
  expect lost == LostWork { texts: [LostText { position: 2, text: "tram " }], comments: [] }

  for piece in lost.texts { again.insert(piece.position, piece.text) }
  expect again.text() == "a tram bus lane"
}
