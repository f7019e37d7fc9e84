import random

const ann = Participant(1)
const bo = Participant(2)
const deletion = EditId { author: ann, number: 1 }

fn id(time: Size, author: Participant) -> CharId { CharId { time, author } }

test "insertions at one place have the same order, whichever arrives first" {
  var sequence = Sequence.new()
  sequence.insert(none, id(1, ann), "[]")
  is_ann_first = each(true, false)
  if is_ann_first { sequence.insert(id(1, ann), id(3, ann), "ann") }
  sequence.insert(id(1, ann), id(3, bo), "bo")
  if not is_ann_first { sequence.insert(id(1, ann), id(3, ann), "ann") }
  expect sequence.text() == "[boann]"
}

test "an insertion can name a tombstone as its neighbor" {
  var sequence = Sequence.new()
  sequence.insert(none, id(1, ann), "añb")
  sequence.delete(Span { first: id(2, ann), length: 1 }, deletion)
  sequence.insert(id(2, ann), id(4, bo), "é")
  expect sequence.text() == "aéb" and sequence.tombstone_count == 1
  expect sequence.has(Span { first: id(1, ann), length: 3 })
  expect not sequence.has(Span { first: id(1, ann), length: 4 })
}

test "steady typing makes one run" {
  var sequence = Sequence.new()
  sequence.insert(none, id(1, ann), "a")
  for time in 1..500 { sequence.insert(id(time, ann), id(time + 1, ann), "a") }
  expect sequence.pages.size == 1 and sequence.pages[0].size == 1
}

test "a sequence of many pages agrees with a plain list of characters" {
  var rng = random.new(each(0..3))
  var sequence = Sequence.new(), plain = List<Char>(), clock = 1, deleted = 0
  for _ in 0..1500 {
    start = rng.below(plain.size + 1)
    if rng.chance(0.6) {
      text = "a€𝄞bé".first_chars(1 + rng.below(5)).repeat(if rng.chance(0.01) { 400 } else { 1 })
      after: CharId? = if start == 0 { none } else { sequence.id_at(start - 1) }
      sequence.insert(after, id(clock, if rng.chance(0.5) { ann } else { bo }), text)
      plain.replace_range(start, start, text.char_list())
      clock += text.char_count()
    } else {
      end = min(start + rng.below(9), plain.size)
      (spans, text) = sequence.carve_range(start, end)
      expect spans == sequence.spans(start, end) and text.char_list() == plain[start..end]
      for span in spans { sequence.delete(span, deletion) }
      plain.remove_range(start, end)
      deleted += end - start
    }

    expect sequence.length() == plain.size and sequence.tombstone_count == deleted
  }

  expect sequence.pages.size > 20
  expect sequence.text().char_list() == plain
  expect sequence.carve_range(0, plain.size).1 == sequence.text()
}

test "a sweep frees the deleted text, and joins the run that it had split" {
  var sequence = Sequence.new(), stable = Version.new()
  sequence.insert(none, id(1, ann), "ab")
  sequence.insert(id(1, ann), id(3, bo), "typo")
  sequence.delete(Span { first: id(3, bo), length: 4 }, deletion)
  stable.add(deletion)
  var place = Place.before(id(4, bo))
  sequence.sweep(stable, Set(), edit place)
  expect sequence.store == "ab" and sequence.pages[0].size == 1
  expect place == :before(id(2, ann))
}

test "packed runs that don't add up are refused" {
  var sequence = Sequence.new(), clock = Lamport.new(), applied = Version.new()
  sequence.insert(none, id(1, ann), "abc")
  sequence.delete(Span { first: id(2, ann), length: 1 }, deletion)
  clock.observe(Span { first: id(1, ann), length: 3 })
  applied.add(deletion)
  var packed = sequence.pack()
  expect Sequence.unpack(packed, clock, applied)?.text() == "ac"

  match each(0..7) {
    0 => packed.text = "a"
    1 => packed.text = "acd"
    2 => packed.runs[0].author = 1
    3 => packed.runs[1].length = 0
    4 => packed.runs[1].length = 2
    5 => packed.runs[0].time = 3
    else => packed.runs[2].time = 4
  }

  expect Sequence.unpack(packed, clock, applied) is none
}

// The insertions' times are shuffled, as those of many offline laptops are. Each only has to be
// later than its neighbor, and than every character that has been swept away.
test "a large sequence that's swept shows the same text as one that never is" {
  var rng = random.new(each(0..3)), stable = Version.new()
  var swept = Sequence.new(), kept = Sequence.new(), floor = 0
  var place = Place.end, kept_place = Place.end
  stable.add(deletion)
  for step in 1..4000 {
    start = rng.below(kept.length() + 1)
    if rng.chance(0.8) {
      after: CharId? = if start == 0 { none } else { kept.id_at(start - 1) }
      first = id(max(floor, after?.time else 0) + 1 + rng.below(20), Participant(u64(step)))
      swept.insert(after, first, "{step}é")
      kept.insert(after, first, "{step}é")
    } else {
      if step % 100 < 50 and start < kept.length() {
        place = :before(kept.id_at(start))
        kept_place = place
      }

      for span in kept.spans(start, min(start + rng.below(9), kept.length())) {
        swept.delete(span, deletion)
        kept.delete(span, deletion)
        floor = max(floor, span.end().time)
      }
    }

    if step % 100 == 0 {
      swept.sweep(stable, Set(), edit place)
      expect swept.tombstone_count == 0 and swept.text() == kept.text()
    }

    expect swept.position_of_place(place) == kept.position_of_place(kept_place)
  }

  expect swept.pages.size > 100
}

// Fences only matter where edits crowd together, so this keeps the text to a few characters.
test "a tiny sequence that's swept and reloaded shows the same text as one that never is" {
  var rng = random.new(each(0..300)), stable = Version.new(), clock = Lamport.new()
  var swept = Sequence.new(), kept = Sequence.new(), floor = 0
  var place = Place.end, kept_place = Place.end
  stable.add(deletion)
  for author in [ann, bo] { clock.observe(Span { first: id(1, author), length: 1000 }) }
  for step in 0..80 {
    if rng.below(8) >= kept.length() {
      start = rng.below(kept.length() + 1)
      after: CharId? = if start == 0 { none } else { kept.id_at(start - 1) }
      time = max(floor, after?.time else 0) + 1 + rng.below(3)
      first = id(time, if rng.chance(0.5) { ann } else { bo })
      if kept.has(Span { first, length: 1 }) { continue }
      swept.insert(after, first, "{Char(u8('0' + step))}")
      kept.insert(after, first, "{Char(u8('0' + step))}")
    } else {
      span = Span { first: kept.id_at(rng.below(kept.length())), length: 1 }
      if step % 4 == 0 {
        place = :before(span.first)
        kept_place = place
      }

      swept.delete(span, deletion)
      kept.delete(span, deletion)
      floor = max(floor, span.first.time)
      swept.sweep(stable, Set(), edit place)
      swept = Sequence.unpack(swept.pack(), clock, stable) else panic("a packed sequence unpacks")
    }

    expect swept.text() == kept.text()
    expect swept.position_of_place(place) == kept.position_of_place(kept_place)
  }
}
