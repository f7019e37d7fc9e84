// Damages saves and updates as a faulty or hostile peer might. The checksum is mended, and most
// changes keep to the binary format, so that they get past the decoder to the code behind it.

import random
import tombstones { DamagedSave, Document, LostWork, busy_copies }
import ../src/checksum
import ../src/ids { max_saved_count }
import ./helpers { busy_pair, parts_of }

test "an update with any one byte changed is refused, or leaves a copy that works" {
  (ann, bo) = busy_pair()
  saved = bo.save()
  update = ann.update_for(bo.me())
  for at in 0..update.size - 4 {
    for byte in replacements(update[at]) {
      var document = Document.load(saved)

      // A refusal may follow some good edits.
      document.merge(tampered(update, at, byte)) catch _ {}
      exercise(edit document)
    }
  }
}

test "a save with any one byte changed is refused, or gives a copy that works" {
  (ann, bo) = busy_pair()
  saved = ann.save()
  update = bo.update_for(ann.me())
  for at in 0..saved.size - 4 {
    for byte in replacements(saved[at]) {
      var document = Document.load(tampered(saved, at, byte)) catch _ { continue }
      document.merge(update) catch _ {}
      if not document.has_left() { document.insert(document.length(), "more") }
      exercise(edit document)
    }
  }
}

test "an update with several changes is refused, or leaves a copy that works" (seed: u64) {
  set_time_limit(120s)
  var rng = random.new(seed)
  copies = busy_copies(edit rng)
  for _ in 0..20 {
    var document = Document.load(copies[rng.below(copies.size)].save())
    for _ in 0..4 {
      update = copies[rng.below(copies.size)].update_for(document.me())
      document.merge(garbled(update, edit rng)) catch _ {}
    }

    work_on(edit document, edit rng)
    exercise(edit document)
  }
}

test "a save with several changes is refused, or gives a copy that works" (seed: u64) {
  set_time_limit(120s)
  var rng = random.new(seed)
  copies = busy_copies(edit rng)
  for _ in 0..50 {
    saved = copies[rng.below(copies.size)].save()
    var document = Document.load(garbled(saved, edit rng)) catch _ { continue }
    exercise(edit document)
    for peer in copies {
      _ = document.lost_work(peer) catch _ {}
      document.merge(peer.update_for(document.me())) catch _ {}
    }

    work_on(edit document, edit rng)
    exercise(edit document)
  }
}

// Calls everything that reads the whole of a document, none of which may panic.
fn exercise(edit document: Document) {
  text = document.text()
  comments = document.comments()
  cursors = document.members().map(member => document.cursor(member.participant))
  report = document.report()
  _ = document.lost_work(Document.new("plan", "Ann")) catch _ {}
  expect document.lost_work(document) == LostWork { texts: [], comments: [] }
  expect document.collect() == report.collectible

  // Someone is named for each tombstone that stays.
  expect report.awaiting_edits <= report.holdups.sum(each => each.unacknowledged + each.in_transit)
  expect report.pinned <= report.holdups.sum(each => each.cursor + each.comments)

  parts = parts_of(document)
  if max(parts.clock.now, document.length() + document.tombstone_count()) > max_saved_count
      or not parts.ledger.applied.is_within(max_saved_count) {
    // A forged save was just under the limit, and later edits have taken it over.
    expect Document.load(document.save()) fails DamagedSave {}
    return
  }

  document = Document.load(document.save())
  expect document.text() == text and document.comments() == comments
  expect document.members().map(member => document.cursor(member.participant)) == cursors
}

// Makes an edit of each kind.
fn work_on(edit document: Document, edit rng: random.Rng) {
  if document.has_left() { return }

  position = rng.below(document.length() + 1)
  document.insert(position, "môre")
  document.add_comment(0, document.length(), "All of it")
  document.move_cursor(position + 1)
  document.delete(position, position + 2)
  document.collect()
  expect document.undo() == position
  document.delete(position, document.length())
  document.resolve_comment(document.comments()[0].id)
  var guest = document.invite("guest")
  guest.leave()
  document.merge(guest.take_news()) catch _ {}
  document.expel(document.invite("lost").me())
}

// Returns a save or an update with one byte replaced.
fn tampered(sealed: [u8], at: Int, byte: u8) -> List<u8> {
  var body = copy sealed[..sealed.size - 4]
  body[at] = byte
  checksum.append(body)
}

fn replacements(byte: u8) -> [u8; 5] { [0, 23, byte +% 1, byte -% 1, byte ^ 4] }

// A number in the binary format, which takes the bytes from `start` up to `end`.
data Number { start: Int, end: Int, value: u64 }

fn number_at(body: [u8], start: Int) -> Number {
  small = body[start] & 31
  if small < 24 { return Number { start, end: start + 1, value: small } }

  end = start + Int(small) - 22
  var value: u64 = 0
  for byte in reverse body[start + 1..end] { value = (value << 8) | byte }
  Number { start, end, value }
}

fn encoded(value: u64) -> List<u8> {
  if value < 24 { return [u8(value)] }

  var digits = copy value.le_bytes()[..]
  while digits.last() == 0 { digits.truncate(digits.size - 1) }
  concat([[u8(23 + digits.size)], digits])
}

// Returns the integers in a value's bytes. `stet doc BYTES.binary` has the format.
fn integers_in(body: [u8]) -> List<Number> {
  var integers = List<Number>(), at = 0
  while at < body.size {
    kind = body[at] >> 5
    head = number_at(body, at)
    at = head.end
    match kind {
      0 => integers.push(head)
      2 => at += Int(head.value)
      4 => at += 2 * Int(head.value)
      5 => at += 1 + 2 * Int(body[at])
      6 => at += 2
      7 if head.value != 0 => at += 1 + (Int(body[at]) << (head.value - 8))
      else => {}
    }
  }

  integers
}

// Returns a number that's near this one, is at or near a limit, or is used elsewhere in the bytes.
fn other_value(value: u64, integers: [Number], edit rng: random.Rng) -> u64 {
  nudge = u64(rng.below(3))
  match rng.below(8) {
    0 => value +% nudge +% 1
    1 => value -% nudge -% 1
    2 => nudge
    3 => u64(Size.largest()) - nudge
    4 => u64(Size.largest()) / 2 + 1 - nudge
    else => integers[rng.below(integers.size)].value
  }
}

// Changes one number, or each one that has some value, so that they still agree with each other.
fn change_number(edit body: List<u8>, edit rng: random.Rng) {
  integers = integers_in(body)
  chosen = integers[rng.below(integers.size)]
  replacement = encoded(other_value(chosen.value, integers, edit rng))
  is_everywhere = rng.chance(0.3)
  for number in reverse integers {
    if number == chosen or (is_everywhere and number.value == chosen.value) {
      body.replace_range(number.start, number.end, replacement)
    }
  }
}

// Changes a byte, or copies a stretch of bytes over another that may not be as long.
fn change_bytes(edit body: List<u8>, edit rng: random.Rng) {
  at = rng.below(body.size)
  if rng.chance(0.7) {
    body[at] ^= 1 << rng.below(8)
  } else {
    stretch = copy body[rng.below(body.size)..].first_items(1 + rng.below(12))
    body.replace_range(at, min(at + rng.below(13), body.size), stretch)
  }
}

// Returns a save or an update with up to six changes.
fn garbled(sealed: [u8], edit rng: random.Rng) -> List<u8> {
  var body = copy sealed[..sealed.size - 4]
  for _ in 0..=rng.below(4) { change_number(edit body, edit rng) }
  byte_changes = if rng.chance(0.25) { 1 + rng.below(2) } else { 0 }
  for _ in 0..byte_changes { change_bytes(edit body, edit rng) }
  checksum.append(body)
}
