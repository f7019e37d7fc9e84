import codec
import random
import tombstones { DamagedSave, Document }
import ./helpers { pair, send, sync }

test "a restart keeps unsent edits, early edits, tombstones, cursors and comments" {
  var (ann, bo) = pair("a bus lane")
  ann.add_comment(2, 10, "Where?")
  ann.move_cursor(4)
  ann.delete(2, 6)
  bo.insert(10, " on")
  delayed = bo.take_news()
  bo.insert(13, " Elm")
  ann.merge(bo.take_news())

  var restarted = Document.load(ann.save())
  expect restarted.report() == ann.report() and restarted.comments() == ann.comments()
  expect restarted.cursor(ann.me()) == 2
  restarted.merge(delayed)
  bo.merge(restarted.take_news())
  expect restarted.text() == "a lane on Elm" and bo.text() == restarted.text()
}

test "a save that's cut short, has a changed byte or is really an update is refused" {
  var (ann, _) = pair("text")
  saved = ann.save()
  for at in 0..saved.size {
    var changed = copy saved
    changed[at] ^= 1
    expect Document.load(changed) fails DamagedSave {}
    expect Document.load(saved[..at]) fails DamagedSave {}
  }

  expect Document.load(ann.take_news()) fails DamagedSave {}
  expect ann.merge(saved) fails :damaged
}

// Such a save doesn't say what its copy has collected.
test "a save in the first format is refused" {
  hex = "871314f91abbaae0c22bd3f0f2fdf3826553518a606082360346b2600082ac63aecb60601f099477af8c5a58"
    + "06830c4bd8f309f7404040838942f27f50e11f099477af8c5a5806621f099477af8c5a580684df30c667856d"
    + "83e643416e6e817ae26000817ae260817ae2600025bf2ae3"
  expect Document.load(codec.from_hex(hex) else panic("it's hex")) fails DamagedSave {}
}

// Its edits don't say which characters their authors had, though its fields would all decode.
test "a save from before edits had their dependencies' digests is refused" {
  hex = "891314f91af321929abbaae0c22bd3f0f2fdf3826553518a606082360346b2621f099477af8c5a5806030360"
    + "0083d802ac63aecb621f099477af8c5a58061f292991a2e090dbfa60621f099477af8c5a5806a3047311d85d"
    + "20735df80082766b2cf5011f099477af8c5a5806c18b5083a766d8c6d8f3e00143616263601f52af8429e261"
    + "ad7982766b2cf5021f099477af8c5a5806c1961242426f601f2b9f8ec4bcdc7f5d82766b2cf5031f099477af"
    + "8c5a5806c18823a102c090c5b582d8c62cf5021f099477af8c5a580601601f099477af8c5a5806830c4bd8f3"
    + "09f7eb01099477af8c5a58064261635008020c0089a8defbcad196ac06030800838942f27f50e11f099477af"
    + "8c5a5806641f099477af8c5a580684df30c667856d83e643416e6e817ae2621f099477af8c5a58060300817a"
    + "e2601f9d2982e85d8c93a984df30c667856d83e642426f817ae2621f099477af8c5a58060200817ae260817a"
    + "e2621f099477af8c5a58060300af9c170d"
  expect Document.load(codec.from_hex(hex) else panic("it's hex")) fails DamagedSave {}
}

test "an old backup is found out, if the copy has since edited or acknowledged anything" {
  var (ann, bo) = pair("text")
  var backup = Document.load(bo.save())
  if each(true, false) { bo.delete(0, 1) } else { ann.delete(0, 1) }
  sync(edit ann, edit bo)
  expect send(ann, edit backup) fails :old_backup
  expect backup.text() == "text"
}

test "a paragraph that's rewritten a thousand times stays small, and keeps no deleted text" {
  var (ann, bo) = pair("Minutes: ")
  for draft in 0..1000 {
    ann.delete(9, ann.length())
    ann.insert(9, "draft {draft} of the proposal")
  }

  sync(edit ann, edit bo)
  expect ann.save().size > 50_000
  ann.collect()
  expect ann.save().size < 400 and not ann.save().contains("draft 998")
}

// The guest makes edits of any kind, and may bring a guest of their own.
fn visit(edit host: Document, edit rng: random.Rng) {
  var guest = host.invite("guest")
  guest.insert(0, "a visit")
  for _ in 0..rng.below(6) {
    at = rng.below(2)
    match rng.below(5) {
      0 => guest.delete(at, at + 1)
      1 => guest.move_cursor(at)
      2 => guest.add_comment(at, at + 1, "Why?")
      3 => sync(edit host, edit guest)
      else => {
        var friend = guest.invite("friend")
        friend.leave()
        send(friend, edit guest)
      }
    }
  }

  guest.leave()
  send(guest, edit host)
}

// What's left of them is a name, the time of their last character, a digest of their edits, and a
// count of those in each acknowledgement of those who remain.
test "someone who has left costs a fixed number of bytes, whatever they did" (seed: u64) {
  var rng = random.new(seed)
  var (ann, bo) = pair("")
  for _ in 0..rng.below(30) {
    if rng.chance(0.5) { visit(edit ann, edit rng) } else { visit(edit bo, edit rng) }
    if rng.chance(0.3) { sync(edit ann, edit bo) }
    if rng.chance(0.3) { ann.collect() }
  }

  sync(edit ann, edit bo)
  for comment in ann.comments() { ann.resolve_comment(comment.id) }
  ann.delete(0, ann.length())
  sync(edit ann, edit bo)

  leavers = ann.members().count(member => member.has_left)
  expect ann.update_for(bo.me()).size <= 200 + 45 * leavers
  ann.collect()
  expect ann.save().size <= 400 + 100 * leavers
}
