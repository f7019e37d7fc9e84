// Damages saves and updates as a faulty or hostile peer might. The checksum is mended, and most
// changes keep to the binary format, so that they get past the decoder to the code behind it.

import random
import ../src/checksum

// A number in the binary format, which takes the bytes from `start` up to `end`.
data Number { start: Int, end: Int, value: u64 }

fn number_at(body: [u8], start: Int) -> Number {
  small = body[start] & 31
  if small < 24 { return Number { start, end: start + 1, value: small } }

  end = start + Int(small) - 22
  var value: u64 = 0
  for byte in reverse body[start + 1..end] { value = (value << 8) | byte }
  Number { start, end, value }
}

fn encoded(value: u64) -> List<u8> {
  if value < 24 { return [u8(value)] }

  var digits = copy value.le_bytes()[..]
  while digits.last() == 0 { digits.truncate(digits.size - 1) }
  concat([[u8(23 + digits.size)], digits])
}

// Returns the integers in a value's bytes. `stet doc BYTES.binary` has the format.
fn integers_in(body: [u8]) -> List<Number> {
  var integers = List<Number>(), at = 0
  while at < body.size {
    kind = body[at] >> 5
    head = number_at(body, at)
    at = head.end
    match kind {
      0 => integers.push(head)
      2 => at += Int(head.value)
      4 => at += 2 * Int(head.value)
      5 => at += 1 + 2 * Int(body[at])
      6 => at += 2
      7 if head.value != 0 => at += 1 + (Int(body[at]) << (head.value - 8))
      else => {}
    }
  }

  integers
}

// Returns a number that's near this one, is at or near a limit, or is used elsewhere in the bytes.
fn other_value(value: u64, integers: [Number], edit rng: random.Rng) -> u64 {
  nudge = u64(rng.below(3))
  match rng.below(8) {
    0 => value +% nudge +% 1
    1 => value -% nudge -% 1
    2 => nudge
    3 => u64(Size.largest()) - nudge
    4 => u64(Size.largest()) / 2 + 1 - nudge
    else => integers[rng.below(integers.size)].value
  }
}

// Changes one number, or each one that has some value, so that they still agree with each other.
fn change_number(edit body: List<u8>, edit rng: random.Rng) {
  integers = integers_in(body)
  chosen = integers[rng.below(integers.size)]
  replacement = encoded(other_value(chosen.value, integers, edit rng))
  is_everywhere = rng.chance(0.3)
  for number in reverse integers {
    if number == chosen or (is_everywhere and number.value == chosen.value) {
      body.replace_range(number.start, number.end, replacement)
    }
  }
}

// Changes a byte, or copies a stretch of bytes over another that may not be as long.
fn change_bytes(edit body: List<u8>, edit rng: random.Rng) {
  at = rng.below(body.size)
  if rng.chance(0.7) {
    body[at] ^= 1 << rng.below(8)
  } else {
    stretch = copy body[rng.below(body.size)..].first_items(1 + rng.below(12))
    body.replace_range(at, min(at + rng.below(13), body.size), stretch)
  }
}

// Returns a save or an update with up to six changes.
pub fn garbled(sealed: [u8], edit rng: random.Rng) -> List<u8> {
  var body = copy sealed[..sealed.size - 4]
  for _ in 0..=rng.below(4) { change_number(edit body, edit rng) }
  byte_changes = if rng.chance(0.25) { 1 + rng.below(2) } else { 0 }
  for _ in 0..byte_changes { change_bytes(edit body, edit rng) }
  checksum.append(body)
}
