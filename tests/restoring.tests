// What happens when someone goes back to an old save.

import tombstones { Document }
import ./helpers { expect_refusal, pair, send, sync, sync_three, trio }

// Returns Ann's and Bo's copies of "abc", and a backup of Bo's.
fn backed_up_pair() -> (Document, Document, Document) {
  (ann, bo) = pair("abc")
  backup = Document.load(bo.save())
  (ann, bo, backup)
}

test "copies with different edits in the same place refuse each other at every sync" {
  var (ann, bo, restored) = backed_up_pair()
  bo.insert(0, "1")
  send(bo, edit ann)
  restored.insert(3, "X")
  for _ in 0..2 {
    expect_refusal(restored, edit ann, :diverged(bo.me()))
    expect_refusal(ann, edit restored, :old_backup)
  }

  expect ann.text() == "1abc" and restored.text() == "abcX"
}

test "a longer history is refused, even once the edit that it clashes with has been collected" {
  var (ann, bo, restored) = backed_up_pair()
  bo.insert(0, "1")
  sync(edit bo, edit ann)
  ann.collect()
  ann = Document.load(ann.save())
  restored.insert(3, "X")
  restored.insert(4, "Y")
  expect_refusal(restored, edit ann, :diverged(bo.me()))
  expect ann.merge(restored.take_news()) fails :diverged(_)
  expect ann.text() == "1abc"
}

test "bystanders who each heard one of two clashing edits refuse each other" {
  var (ann, bo, restored) = backed_up_pair()
  var cy = ann.invite("Cy")
  bo.insert(0, "1")
  send(bo, edit ann)
  restored.insert(3, "X")
  send(restored, edit cy)
  expect_refusal(cy, edit ann, :diverged(bo.me()))
  expect_refusal(ann, edit cy, :diverged(bo.me()))
  expect ann.text() == "1abc" and cy.text() == "abcX"
}

test "edits of every kind clash" {
  var (ann, bo, restored) = backed_up_pair()
  bo.move_cursor(1)
  send(bo, edit ann)
  match each(0..6) {
    0 => restored.insert(3, " and more")
    1 => restored.leave()
    2 => restored.move_cursor(2)
    3 => restored.delete(0, 1)
    4 => restored.add_comment(0, 1, "Why?")
    else => _ = restored.invite("Cy")
  }

  expect_refusal(restored, edit ann, :diverged(bo.me()))
}

test "a shorter history is found out by the backup, once the other copy has collected" {
  var (ann, bo, restored) = backed_up_pair()
  for _ in 0..2 { bo.insert(0, "1") }
  sync(edit bo, edit ann)
  ann.collect()
  restored.insert(3, "X")

  // To Ann, this looks like an update that Bo sent long ago.
  send(restored, edit ann)
  expect_refusal(ann, edit restored, :old_backup)
  expect ann.text() == "11abc"
}

test "a guest whose invitation clashes with a collected edit names the inviter" {
  var (ann, bo, restored) = backed_up_pair()
  bo.insert(0, "1")

  // The guest lacks this edit, whether it's in the inviter's history or another.
  if each(true, false) { bo.insert(0, "2") } else { ann.insert(0, "2") }
  sync(edit bo, edit ann)
  ann.collect()
  var guest = restored.invite("Cy")
  if each(false, true) { guest = guest.invite("Di") }
  guest = Document.load(guest.save())
  expect_refusal(ann, edit guest, :diverged(bo.me()))
  expect_refusal(guest, edit ann, :diverged(bo.me()))
}

test "guests from before and after their inviter's restore both name the inviter" {
  var ann = Document.new("plan", "Ann"), restored = Document.load(ann.save())
  var bo = ann.invite("Bo")
  bo.insert(0, "1")
  sync(edit bo, edit ann)
  bo.collect()

  for _ in 0..2 { restored.insert(0, "X") }
  restored.collect()
  var cy = restored.invite("Cy")
  expect_refusal(bo, edit cy, :diverged(ann.me()))
  expect_refusal(cy, edit bo, :diverged(ann.me()))
  expect_refusal(bo, edit restored, :old_backup)
}

test "a guest whose invitation was only lost refuses a copy that has collected without them" {
  var (ann, bo, restored) = backed_up_pair()
  var cy = bo.invite("Cy")
  ann.delete(0, 1)
  sync(edit ann, edit restored)
  ann.collect()
  expect_refusal(ann, edit cy, :old_backup)
}

test "a guest isn't taken for an old backup of one whose invitation clashes" {
  var (ann, bo, restored) = backed_up_pair()
  var cy = bo.invite("Cy"), di = restored.invite("Di")
  cy.insert(0, "1")
  send(cy, edit ann)
  expect_refusal(ann, edit di, :diverged(bo.me()))
}

test "a clash in a copy's own edits is the one that's reported" {
  var (ann, bo, restored) = backed_up_pair()
  var cy = ann.invite("Cy"), restored_cy = Document.load(cy.save())
  cy.insert(0, "C")
  send(cy, edit ann)
  for _ in 0..each(1, 2) { bo.insert(0, "1") }
  send(bo, edit ann)

  restored_cy.insert(0, "Y")
  send(restored_cy, edit restored)
  restored.insert(0, "X")
  expect_refusal(ann, edit restored, :old_backup)
}

test "news is refused if its edits were made on top of a clashing one" {
  var (ann, bo, restored) = backed_up_pair()
  var cy = ann.invite("Cy")
  bo.insert(0, "1")
  send(bo, edit ann)
  restored.insert(3, "X")
  send(restored, edit cy)
  cy.delete(3, 4)
  expect ann.merge(cy.take_news()) fails :diverged(_)
  expect ann.text() == "1abc"
}

test "a held edit is dropped if the one that it was waiting for has been replaced" {
  var (ann, bo, restored) = backed_up_pair()
  bo.insert(0, "1")
  _ = bo.take_news()
  bo.insert(1, "2")
  ann.merge(bo.take_news())
  restored.insert(3, "X")
  expect send(restored, edit ann) fails :invalid_edit
  expect ann.text() == "abcX" and ann.early_edit_count() == 0
}

test "a restore that loses only what was never sent does no harm" {
  var (ann, bo, restored) = backed_up_pair()
  bo.insert(0, "1")
  restored.insert(3, "X")
  sync(edit restored, edit ann)
  expect ann.text() == "abcX" and restored.text() == "abcX"
}

test "an old backup is found out by news that only acknowledges its lost edit" {
  var (ann, bo, restored) = backed_up_pair()
  bo.insert(0, "1")
  send(bo, edit ann)
  expect restored.merge(ann.take_news()) fails :old_backup
  expect restored.text() == "abc"
}

test "old news isn't taken for a clash once its edits have been collected" {
  var (ann, bo) = pair("abc")
  bo.insert(0, "1")
  news = bo.take_news()
  bo.insert(0, "2")
  sync(edit bo, edit ann)
  ann.collect()
  bo.collect()
  for _ in 0..2 { ann.merge(news) }
  expect ann.text() == "21abc"
}

// Returns the copies of Ann, who has collected a "b" after the "a" of "aZc!", and Cy, who hasn't.
// Bo had acknowledged its deletion, but has since gone back to a save with just "ac".
fn after_lost_acknowledgement() -> (Document, Document, Document) {
  var (ann, bo) = pair("ac")
  var cy = ann.invite("Cy")
  send(ann, edit bo)
  backup = bo.save()

  ann.insert(2, "!")
  ann.insert(1, "bZ")
  ann.delete(1, 2)
  send(ann, edit bo)
  send(bo, edit ann)
  send(ann, edit cy)
  send(cy, edit ann)
  expect ann.collect() == 1
  (ann, Document.load(backup), cy)
}

test "an insertion is refused if a collected tombstone could have decided its place" {
  var (ann, bo, cy) = after_lost_acknowledgement()
  if each(false, true) { ann = Document.load(ann.save()) }
  bo.insert(1, "X")
  send(bo, edit cy)
  expect cy.text() == "aZXc!"

  expect send(bo, edit ann) fails :invalid_edit
  expect send(cy, edit ann) fails :invalid_edit
  expect ann.text() == "aZc!"
}

test "one edit after a restore can make a member refuse another who didn't restore, for good" {
  var (ann, bo, cy) = trio("a bus lane")
  var restored = Document.load(bo.save())
  ann.delete(2, 6)
  sync_three(edit ann, edit bo, edit cy)
  ann.collect()
  restored.move_cursor(4)
  send(restored, edit cy)
  cy.insert(0, "x")
  expect send(cy, edit ann) fails :invalid_edit

  ann.expel(bo.me())
  send(ann, edit cy)
  expect send(cy, edit ann) fails :invalid_edit
  expect ann.text() == "a lane" and cy.text() == "xa lane"
}

test "resolving a comment can land on the other history before a sync is refused" {
  var (ann, bo, cy) = trio("Vote ")
  var restored = Document.load(bo.save())
  why = bo.add_comment(0, 4, "Why?")
  send(bo, edit cy)
  cy.resolve_comment(why)
  ann.merge(cy.take_news())
  expect ann.early_edit_count() == 1

  restored.add_comment(0, 4, "When?")
  send(restored, edit ann)
  expect ann.comments().is_empty()
  expect_refusal(cy, edit ann, :diverged(bo.me()))
}
