// Times the package on a million edits of each of three kinds.

import random
import tombstones { Document }

const edit_count = 1_000_000

fn timed<E>(label: Str, work: fn() fails E) fails E {
  start = Clock.monotonic()
  work()
  Console.print("  {label.pad_end(8)} {(Clock.monotonic() - start).ms()} ms")
}

// Types or backspaces one character at a time, and now and then jumps to a random place.
fn type_keys(edit document: Document, count: Int, jump_chance: F64, edit rng: random.Rng) {
  var position = rng.below(document.length() + 1)
  for _ in 0..count {
    if rng.chance(jump_chance) { position = rng.below(document.length() + 1) }
    if position > 0 and rng.chance(0.3) {
      document.delete(position - 1, position)
      position -= 1
    } else {
      document.insert(position, "e")
      position += 1
    }
  }
}

fn print_size(label: Str, document: Document) {
  saved = document.save().size.with_commas()
  tombstones = document.tombstone_count().with_commas()
  Console.print(
    "  {label}: {document.length().with_commas()} characters, {tombstones} tombstones, {saved} bytes saved"
  )
}

fn one_typist(jump_chance: F64) {
  var rng = random.new(1), ann = Document.new("bench", "Ann"), bo = ann.invite("Bo")
  timed("edit", () => type_keys(edit ann, edit_count, jump_chance, edit rng))
  timed("merge", () => bo.merge(ann.update_for(bo.me())))
  timed("report", () => { _ = ann.report() })
  print_size("before", ann)
  ann.merge(bo.take_news())
  timed("collect", () => { ann.collect() })
  print_size("after", ann)
  saved = ann.save()
  timed("load", () => { ann = Document.load(saved) })
  if ann.text() != bo.text() { panic("the copy that collected shows different text") }
}

// Each day everyone types offline, and then syncs with the founder. All but the first guest
// collect, and that one's text is the check.
fn collective(size: Int, days: Int) {
  var rng = random.new(2), founder = Document.new("bench", "founder")
  var laptops = List.filled_by(size, number => founder.invite("member {number}"))
  timed(
    "all",
    () => for _ in 0..days {
      for edit laptop in laptops {
        type_keys(edit laptop, edit_count / days / size, 0.02, edit rng)
      }

      for laptop in laptops { founder.merge(laptop.update_for(founder.me())) }
      for edit laptop in laptops { laptop.merge(founder.update_for(laptop.me())) }
      for edit laptop in laptops { founder.merge(laptop.take_news()) }
      founder.collect()
      for edit laptop in laptops[1..] { laptop.collect() }
    },
  )

  print_size("after", founder)
  text = founder.text()
  if laptops.any(laptop => laptop.text() != text) { panic("two copies show different text") }
}

fn main() {
  Console.print("One typist")
  one_typist(0.02)
  Console.print("Every edit at a random place")
  one_typist(1.0)
  Console.print("Ten laptops for a hundred days, each of which merges every edit")
  collective(10, 100)
}
