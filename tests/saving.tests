import random
import tombstones { DamagedSave, Document }
import ./helpers { pair, send, sync }

test "a restart keeps unsent edits, held edits, tombstones, cursors and comments" {
  var (ann, bo) = pair("a bus lane")
  ann.add_comment(2, 10, "Where?")
  ann.move_cursor(4)
  ann.delete(2, 6)
  bo.insert(10, " on")
  delayed = bo.take_news()
  bo.insert(13, " Elm")
  ann.merge(bo.take_news())

  var restarted = Document.load(ann.save())
  expect restarted.report() == ann.report() and restarted.comments() == ann.comments()
  expect restarted.cursor(ann.me()) == 2
  restarted.merge(delayed)
  bo.merge(restarted.take_news())
  expect restarted.text() == "a lane on Elm" and bo.text() == restarted.text()
}

test "a save that's cut short, has a changed byte or is really an update is refused" {
  var (ann, _) = pair("text")
  saved = ann.save()
  for at in 0..saved.size {
    var changed = copy saved
    changed[at] ^= 1
    expect Document.load(changed) fails DamagedSave {}
    expect Document.load(saved[..at]) fails DamagedSave {}
  }

  expect Document.load(ann.take_news()) fails DamagedSave {}
  expect ann.merge(saved) fails :damaged
}

test "an old backup is found out, if the copy has since edited or acknowledged anything" {
  var (ann, bo) = pair("text")
  var backup = Document.load(bo.save())
  if each(true, false) { bo.delete(0, 1) } else { ann.delete(0, 1) }
  sync(edit ann, edit bo)
  expect send(ann, edit backup) fails :old_backup
  expect backup.text() == "text"
}

test "a paragraph that's rewritten a thousand times stays small, and keeps no deleted text" {
  var (ann, bo) = pair("Minutes: ")
  for draft in 0..1000 {
    ann.delete(9, ann.length())
    ann.insert(9, "draft {draft} of the proposal")
  }

  sync(edit ann, edit bo)
  expect ann.save().size > 50_000
  ann.collect()
  expect ann.save().size < 400 and not ann.save().contains("draft 998")
}

// The guest makes edits of any kind, and may bring a guest of their own.
fn visit(edit host: Document, edit rng: random.Rng) {
  var guest = host.invite("guest")
  guest.insert(0, "a visit")
  for _ in 0..rng.below(6) {
    at = rng.below(2)
    match rng.below(5) {
      0 => guest.delete(at, at + 1)
      1 => guest.move_cursor(at)
      2 => guest.add_comment(at, at + 1, "Why?")
      3 => sync(edit host, edit guest)
      else => {
        var friend = guest.invite("friend")
        friend.leave()
        send(friend, edit guest)
      }
    }
  }

  guest.leave()
  send(guest, edit host)
}

// What's left of them is a name, the time of their last character, a digest of their edits, and a
// count of those in each acknowledgement of those who remain.
test "someone who has left costs a fixed number of bytes, whatever they did" (seed: u64) {
  var rng = random.new(seed)
  var (ann, bo) = pair("")
  for _ in 0..rng.below(30) {
    if rng.chance(0.5) { visit(edit ann, edit rng) } else { visit(edit bo, edit rng) }
    if rng.chance(0.3) { sync(edit ann, edit bo) }
    if rng.chance(0.3) { ann.collect() }
  }

  sync(edit ann, edit bo)
  for comment in ann.comments() { ann.resolve_comment(comment.id) }
  ann.delete(0, ann.length())
  sync(edit ann, edit bo)

  leavers = ann.members().count(member => member.has_left)
  expect ann.update_for(bo.me()).size <= 200 + 45 * leavers
  ann.collect()
  expect ann.save().size <= 400 + 100 * leavers
}
