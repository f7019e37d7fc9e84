// Runs sizes that are too large for the ordinary tests, where a slow path would show as a hang.

import random
import tombstones { Document }
import ../tests/forgery { forged, with_selection }

fn insist(holds: Bool, what: Str) {
  if not holds { panic("this should hold: {what}") }
}

// Backspacing through one long paste that isn't ASCII mustn't scan the paste for each key.
fn long_paste() {
  var ann = Document.new("large", "Ann")
  ann.insert(0, "é🚲".repeat(2_500_000))
  var bo = ann.invite("Bo")
  ann.add_comment(0, ann.length(), "Too long")
  for _ in 0..100_000 { ann.delete(ann.length() - 1, ann.length()) }
  ann.delete(0, ann.length() - 2)
  bo.insert(2_500_000, "late")

  bo.merge(ann.update_for(bo.me()))
  ann.merge(bo.update_for(ann.me()))
  insist(ann.collect() == 4_999_997, "all but the comment's first character is collected")
  insist(ann.text() == "lateé🚲" and bo.text() == ann.text(), "the late edit is kept")
  insist(ann.comments()[0].quote == "é🚲", "the comment is on what's left of its text")
  insist(ann.save().size < 500, "the document shrinks to its visible size")
}

// Every update but the last has to wait for an earlier one.
fn backward_delivery() {
  var ann = Document.new("large", "Ann"), bo = ann.invite("Bo"), updates = List<List<u8>>()
  for number in 0..100_000 {
    bo.insert(0, "{number % 10}")
    updates.push(bo.take_news())
  }

  for update in reverse updates { ann.merge(update) }
  insist(ann.text() == bo.text() and ann.early_edit_count() == 0, "every edit is applied")
}

fn many_participants() {
  var founder = Document.new("large", "founder")
  founder.insert(0, "x".repeat(300))
  var laptops = List.filled_by(300, number => founder.invite("member {number}"))
  for number, edit laptop in laptops {
    laptop.delete(number, number + 1)
    founder.merge(laptop.take_news())
  }

  insist(founder.report().holdups.size == 300, "everyone is waited for")
  for edit laptop in laptops {
    laptop.merge(founder.update_for(laptop.me()))
    founder.merge(laptop.take_news())
  }

  insist(founder.collect() == 300, "everything is collected")
}

// The two histories differ only in the first of half a million edits, which has been forgotten.
fn long_clash() {
  var ann = Document.new("large", "Ann"), bo = ann.invite("Bo"), restored = Document.load(bo.save())
  for number in 0..500_000 {
    bo.insert(number, "x")
    restored.insert(number, if number == 0 { "y" } else { "x" })
  }

  ann.merge(bo.take_news())
  ann.collect()
  var is_refused = false
  ann.merge(restored.update_for(ann.me())) catch :diverged(author) {
    is_refused = author == bo.me()
  }

  insist(is_refused and ann.text() == bo.text(), "the clash is found")
}

// Bo's laptop is lost while everyone makes a great many edits, and turns up after his expulsion.
fn lost_laptop() {
  var rng = random.new(1), ann = Document.new("large", "Ann")
  ann.insert(0, "a".repeat(21_000))
  var bo = ann.invite("Bo"), cy = ann.invite("Cy")
  for _ in 0..200_000 {
    ann.insert(10_000, "x")
    ann.delete(10_000, 10_001)
    bo.insert(rng.below(bo.length() + 1), "b")
  }

  cy.merge(ann.update_for(cy.me()))
  ann.expel(bo.me())
  insist(ann.collect() == 0, "Cy is waited for")
  cy.merge(ann.update_for(cy.me()))
  ann.merge(cy.update_for(ann.me()))
  insist(ann.collect() == 200_000 and ann.save().size < 22_000, "the document shrinks")

  texts = bo.lost_work(ann.invite("Bo")).texts
  insist(texts.sum(lost => lost.text.size) == 200_000, "all of Bo's work is listed")
  insist(texts.size <= 21_001, "its stretches are unbroken")
}

// Half of the members are expelled at once, and the last of the rest is slow to acknowledge that.
fn many_expulsions() {
  var founder = Document.new("large", "founder")
  founder.insert(0, "x")
  var laptops = List.filled_by(300, number => founder.invite("member {number}"))
  founder.delete(0, 1)
  for laptop in laptops[..150] { founder.expel(laptop.me()) }
  for edit laptop in laptops[150..] {
    insist(founder.collect() == 0, "everyone who remains is waited for")
    laptop.merge(founder.update_for(laptop.me()))
    founder.merge(laptop.take_news())
  }

  insist(founder.collect() == 1, "the expelled aren't")
}

// A long paste with much scattered typing in it is deleted and collected, and then comes back.
fn long_undo() {
  var rng = random.new(1), ann = Document.new("large", "Ann")
  ann.insert(0, "é🚲".repeat(2_500_000))
  var bo = ann.invite("Bo")
  for _ in 0..100_000 { bo.insert(rng.below(bo.length() + 1), "b") }
  bo.insert(0, "[")
  bo.insert(bo.length(), "]")
  ann.merge(bo.update_for(ann.me()))

  text = ann.text()
  ann.delete(1, ann.length() - 1)
  bo.merge(ann.update_for(bo.me()))
  ann.merge(bo.update_for(ann.me()))
  insist(ann.collect() == 5_100_000 and ann.save().size < 500, "the undo keeps no tombstone")
  insist(ann.undo() == 1 and ann.text() == text, "all of the text comes back")
  bo.merge(ann.update_for(bo.me()))
  insist(bo.text() == text, "it comes back for everyone")
}

// Neither deleting nor undoing may take time in proportion to the document.
fn many_undos() {
  var rng = random.new(1), ann = Document.new("large", "Ann")
  text = "a bus lane".repeat(500_000)
  ann.insert(0, text)
  for _ in 0..200_000 {
    start = rng.below(ann.length() - 4)
    ann.delete(start, start + 4)
    insist(ann.undo() == start, "the text comes back where it was")
  }

  insist(ann.text() == text and ann.collect() == 800_000, "nothing has changed")
}

// An edit is forged to list its one range 5,000 times, and that range has 100,000 stretches.
fn repeated_range(is_comment: Bool) {
  var ann = Document.new("large", "Ann")
  ann.insert(0, "x".repeat(100_000))
  var bo = ann.invite("Bo")
  for at in 0..50_000 { ann.delete(at + 1, at + 2) }
  if is_comment { bo.add_comment(0, 100_000, "Why?") } else { bo.delete(0, 100_000) }

  real = bo.update_for(ann.me())
  forgery =
    forged(real, last => with_selection(last, List.filled(5000, last.change.selection()[0])))
  var is_refused = false
  start = Clock.monotonic()
  ann.merge(forgery) catch :invalid_edit { is_refused = true }
  insist(is_refused and Clock.monotonic() - start < 3s, "the forgery is refused promptly")
  insist(ann.length() == 50_000 and ann.comments().is_empty(), "it changes nothing")

  ann.merge(real)
  insist(
    if is_comment { ann.comments().size == 1 } else { ann.length() == 0 },
    "the real edit is merged",
  )
}

// A real deletion names 200,000 stretches, by 100 typists.
fn scattered_selection() {
  var rng = random.new(1), founder = Document.new("large", "founder")
  founder.insert(0, "x".repeat(100_000))
  var laptops = List.filled_by(100, number => founder.invite("member {number}"))
  for edit laptop in laptops {
    for _ in 0..1500 { laptop.insert(rng.below(laptop.length() + 1), "y") }
    founder.merge(laptop.take_news())
  }

  var guest = founder.invite("guest")
  guest.delete(0, guest.length())
  founder.merge(guest.take_news())
  insist(founder.length() == 0, "all of it is deleted")
}

fn main() {
  long_paste()
  backward_delivery()
  many_participants()
  long_clash()
  lost_laptop()
  many_expulsions()
  long_undo()
  many_undos()
  repeated_range(is_comment: false)
  repeated_range(is_comment: true)
  scattered_selection()
}
