// A document's characters in order, both visible and deleted. It's a replicated growable array
// (RGA): an insertion names the character on its left, and passes any later ids that follow that.
//
// Characters are kept in runs, and runs on pages. The outline finds a page by position, and the
// directory finds one by id.

part packing, pages, proofs/sequence

import ./cells {
  Cell, Letter, are_unique, belongs_between, chars_of, covers, has_id, has_passed, has_place,
  is_inserted, is_visible, latest_garbage, left_of, letters_in, position_in, spells, swept,
  with_deleted,
}
import ./cells as plain
import ./directory { Directory }
import ./ids { CharId, EditId, Participant, Place, Span }
import ./lamport { Lamport }
import ./outline { Outline }
import ./run_codec
import ./run_codec { PackedRun }
import ./runs { Content, Run, keep, max_run_bytes }
import ./version { Version }

pub type Sequence {
  pages: List<List<Run>> = [[]],
  outline: Outline = Outline.new(),
  directory: Directory = Directory.new(),

  // The page that was edited last, where the next edit is likely to be too.
  recent_page: Int = 0,

  // The text of the runs, in the order that it arrived.
  store: Text = "",
  pub readonly tombstone_count: Size = 0,
}
  claim 0 <= @recent_page < @pages.size == @outline.order.size
  claim every page, runs in @pages { @outline.weights.get(page) == width_of(runs) }
  claim every runs in @pages {
    every run in runs { run.is_in(@store) }
  }
  claim is_listed(@pages, @directory)
  claim are_unique(@cells())
  claim @outline.total + @tombstone_count == @cells().size <= Size.largest()

// Every character in order, whether it's visible or deleted.
pub spec fn Sequence.cells(self) -> [Cell] { cells_on(@pages, @outline.order) }

pub spec fn Sequence.letters(self) -> [Letter] { letters_in(@cells()) }

pub spec fn Sequence.holds(self, id: CharId) -> Bool { has_id(@cells(), id) }

pub fn Sequence.new() -> Sequence {
  claim result.cells() == []

  Sequence {}
}

// Returns the number of visible characters.
pub fn Sequence.length(self) -> Size {
  claim result == @letters().size
  claim result + @tombstone_count == @cells().size

  proof @adds_up()
  @outline.total
}

// Returns true unless this many more characters would overflow a count.
pub fn Sequence.has_room(self, count: Size) -> Bool {
  claim result == (@cells().size + count <= Size.largest())

  @outline.total + @tombstone_count + count <= Size.largest()
}

pub fn Sequence.text(self) -> Text {
  claim utf8_chars(result) == chars_of(@letters())

  var text = "", gap = @start()
  while @next_run(edit gap) is some(run) {
    invariant @is_gap(gap) and utf8_chars(text) == chars_of(letters_in(@left(gap)))

    proof run.letters_are_its_text(@store)

    if run.content is :visible(extent) {
      piece = extent.text(@store)
      text.add(piece)
    }
  }

  text
}

// Returns the id of the visible character at a position.
pub fn Sequence.id_at(self, position: Int) -> CharId {
  require 0 <= position < @length()
  claim result == @letters()[position].id

  spot = @locate(position)
  proof @letters_at(spot.gap)
  @run_at(spot).span.first.plus(spot.offset)
}

// Returns the ids of the visible characters from `start` up to `end`, in order.
pub fn Sequence.spans(self, start: Int, end: Int) -> List<Span> {
  require 0 <= start <= end <= @length()
  claim result.is_empty() == (start == end)
  claim every id: CharId {
    covers(result, id) == any at in start..end { @letters()[at].id == id }
  }

  claim every span in result { span.length <= Size.largest() - span.first.time }

  var spans = List<Span>(), position = start
  while position < end {
    invariant start <= position <= end and spans.is_empty() == (position == start)

    // The spans so far have just the characters that have been passed.
    invariant every id: CharId {
      covers(spans, id) == any at in start..position { @letters()[at].id == id }
    }

    (_, span) = @first_span(position, end)
    add_span(edit spans, span)
    position += span.length
  }

  spans
}

// Returns the same ids as `spans`, and their text. It splits them off into runs of their own, which
// deleting them would have to do anyway, so that no run is scanned twice for the place to cut it.
pub fn Sequence.carve_range(edit self, start: Int, end: Int) -> (List<Span>, Text) {
  require 0 <= start <= end <= @length()
  spec letters = (old self).letters()
  claim @cells() == (old self).cells() and utf8_chars(result.1) == chars_of(letters[start..end])
  claim start == end or result.0.first()?.first == letters[start].id
  claim every id: CharId {
    covers(result.0, id) == any at in start..end { letters[at].id == id }
  }

  claim every span in result.0 { span.length <= Size.largest() - span.first.time }

  var spans = List<Span>(), text = "", position = start
  while position < end {
    invariant start <= position <= end and @cells() == (old self).cells()
    invariant utf8_chars(text) == chars_of(letters[start..position])
    invariant if position == start {
      spans.is_empty()
    } else {
      spans.first()?.first == letters[start].id
    }

    invariant every id: CharId {
      covers(spans, id) == any at in start..position { letters[at].id == id }
    }

    (spot, span) = @first_span(position, end)
    gap = @carve(spot, span.length)
    run = @pages[gap.page][gap.slot]
    :visible(extent) = run.content else never
    proof {
      @letters_at(gap)
      @has_unique_letters()
      prove extent.chars == chars_of(letters[position..position + span.length])
      utf8_chars_join(text, extent.text(@store))
    }

    add_span(edit spans, run.span)
    text.add(extent.text(@store))
    _ = @balance(gap)
    position += span.length
  }

  (spans, text)
}

// Finds the visible character at `start`, and the ids from there to `end` or the end of its run.
inline fn Sequence.first_span(self, start: Int, end: Int) -> (Spot, Span) {
  proved require 0 <= start < end <= @length()
  spec spot = result.0
  spec span = result.1
  claim @is_spot(spot) and @run_at(spot).content is :visible(_)
  claim span.length <= min(@run_at(spot).span.length - spot.offset, end - start)
  claim span.first == @run_at(spot).span.first.plus(spot.offset) == @letters()[start].id
  claim every id: CharId {
    span.has(id) == any at in start..start + span.length { @letters()[at].id == id }
  } by {
    if span.has(id) { prove @letters()[start + id.time - span.first.time].id == id }
  }

  found = @locate(start)
  proof @letters_at(found.gap)
  whole = @run_at(found).span
  length = min(whole.length - found.offset, end - start)
  (found, Span { first: whole.first.plus(found.offset), length })
}

fn add_span(edit spans: List<Span>, span: Span) {
  proved require every each in spans + [span] { each.length <= Size.largest() - each.first.time }
  claim not spans.is_empty()
    and every each in spans { each.length <= Size.largest() - each.first.time }
  claim every id: CharId { covers(spans, id) == (covers(old spans, id) or span.has(id)) }
  claim spans[0].first == ((old spans).first()?.first else span.first)

  if edit spans.last() is some(last) and last.end() == span.first {
    last.length += span.length
  } else {
    spans.push(span)
  }
}

// Returns true if all of a span's characters are here, whether they're visible or deleted.
pub fn Sequence.has(self, span: Span) -> Bool {
  claim result
    == (span.length <= Size.largest() - span.first.time
      and every id: CharId { not span.has(id) or @holds(id) })

  var id = span.first
  while id.time - span.first.time < span.length {
    invariant id.author == span.first.author and id.time >= span.first.time
    decreases span.first.time + span.length - id.time

    spot = @find(id) else return false
    proof @holds_run(spot.gap)
    id = @run_at(spot).span.end()
  }

  true
}

pub fn Sequence.has_char(self, id: CharId) -> Bool {
  claim result == @holds(id)

  @find(id) is not none
}

// Returns the number of visible characters before one that's here.
pub fn Sequence.position_of(self, id: CharId) -> Size {
  proved require @holds(id)
  claim result == position_in(@cells(), id) <= @letters().size

  spot = @spot_of(id)
  proof @cell_at(spot)

  @position_at(spot)
}

// Returns the number of visible characters before a place.
pub fn Sequence.position_of_place(self, place: Place) -> Size {
  proved require has_place(@cells(), place)
  claim result == letters_in(left_of(@cells(), place)).size <= @letters().size

  if place is :before(id) { @position_of(id) } else { @length() }
}

// Returns the edit that deleted a character that's here, or none if it's visible.
pub fn Sequence.deletion_of(self, id: CharId) -> EditId? {
  proved require @holds(id)
  claim every cell in @cells() {
    cell.id != id
      or if result is some(deletion) {
        cell.state == :deleted(deletion)
      } else {
        cell.state is :visible(_)
      }
  }

  spot = @spot_of(id)
  proof @cell_at(spot)

  if @run_at(spot).content is :deleted(deletion) { deletion } else { none }
}

// Visible characters that are next to each other, from `start` up to `end`.
pub data Stretch { start: Size, end: Size, text: Str }

// Returns the stretches of a span that are still visible. The rest of it may have been collected.
pub fn Sequence.visible_in(self, span: Span) -> List<Stretch> {
  require span.length <= Size.largest() - span.first.time
  claim every stretch in result { @shows(stretch, span) }
  claim every at, letter in @letters() {
    not span.has(letter.id) or any stretch in result { stretch.start <= at < stretch.end }
  }

  end = span.end()
  var stretches = List<Stretch>(), id = span.first
  while id.time < end.time {
    invariant id.author == span.first.author and id.time >= span.first.time
    invariant every at, letter in @letters() {
      not span.has(letter.id)
        or letter.id.time >= id.time
        or any stretch in stretches { stretch.start <= at < stretch.end }
    }

    spot = @find(id) else {
      proof plain.letters_are(@cells())
      id = @next_held(id) else break
      continue
    }

    length = min(@run_at(spot).span.end().time, end.time) - id.time
    if @stretch_at(spot, length) is some(stretch) { stretches.push(stretch) }
    id = id.plus(length)
  }

  stretches
}

// A stretch has the text that's at its positions, and all of those characters are in a span.
pub spec fn Sequence.shows(self, stretch: Stretch, span: Span) -> Bool {
  stretch.start < stretch.end <= @letters().size
    and utf8_chars(stretch.text) == chars_of(@letters()[stretch.start..stretch.end])
    and every at in stretch.start..stretch.end { span.has(@letters()[at].id) }
}

// Returns `length` characters of one run, or none if they've been deleted.
fn Sequence.stretch_at(self, spot: Spot, length: Int) -> Stretch? {
  proved require @is_spot(spot) and 0 < length <= @run_at(spot).span.length - spot.offset
  spec span = Span { first: @run_at(spot).span.first.plus(spot.offset), length }
  claim if result is some(stretch) { @shows(stretch, span) }
  claim every at, letter in @letters() {
    not span.has(letter.id) or (result is some(stretch) and stretch.start <= at < stretch.end)
  }

  run = @run_at(spot)
  proof {
    @letters_at(spot.gap)
    @letters_elsewhere(spot.gap)
  }

  :visible(extent) = run.content else return none
  (_, rest) = extent.cut(@store, run.span.length, spot.offset)
  (part, _) = rest.cut(@store, run.span.length - spot.offset, length)
  start = @position_at(spot)
  Stretch { start, end: start + length, text: part.text(@store) }
}

// Inserts text to the right of a character, or of the document's start if `after` is none.
pub fn Sequence.insert(edit self, after: CharId?, first: CharId, text: Str) {
  proved require text.char_count() > 0
    and text.char_count() <= Size.largest() - max(first.time, @cells().size)
  proved require if after is some(neighbor) { @holds(neighbor) }
  proved require every cell in @cells() {
    cell.id.author != first.author
      or not first.time <= cell.id.time < first.time + text.char_count()
  }

  claim is_inserted(@cells(), (old self).cells(), after, first, utf8_chars(text))

  var gap = @open_gap(after, first), id = first, rest = text
  spec left = @left(gap)
  spec right = @right(gap)
  spec chars = utf8_chars(text)
  proof { @is_cut_at(gap) }

  spec var added: [Cell] = []
  while not rest.is_empty() {
    // `added` has the cells so far, and `id` is that of the first character in `rest`.
    invariant added.size <= chars.size and spells(added, first, chars[..added.size])
    invariant id.author == first.author and id.time == first.time + added.size
    invariant utf8_chars(rest) == chars[added.size..]
    invariant @is_gap(gap) and @left(gap) == left + added and @right(gap) == right
    decreases rest.size

    piece = rest.first_bytes(max_run_bytes)
    proof {
      utf8_chars_cut(rest, piece.size)
      @is_cut_at(gap)
    }

    span = Span { first: id, length: piece.char_count() }
    run = Run { span, content: @keep(piece) }
    spec added = added + run.cells()
    gap = @place(gap, run)
    id = span.end()
    rest = rest[piece.size..]
  }

  proof {
    @is_cut_at(gap)
    prove chars[..added.size] == chars and @cells()[left.size..left.size + chars.size] == added
  }
}

// Turns a span's characters into tombstones. One that's already deleted keeps its first deletion.
pub fn Sequence.delete(edit self, span: Span, deletion: EditId) {
  proved require span.length <= Size.largest() - span.first.time
  proved require every id: CharId { not span.has(id) or @holds(id) }
  claim @cells() == with_deleted((old self).cells(), [span], deletion)

  end = span.end()
  var id = span.first
  while id.time < end.time {
    invariant id.author == span.first.author and span.first.time <= id.time <= end.time
    invariant is_buried(
      @cells(),
      (old self).cells(),
      span.first,
      id.time - span.first.time,
      deletion,
    )
    decreases end.time - id.time

    spot = @spot_of(id)
    length = min(@run_at(spot).span.end().time, end.time) - id.time
    @bury(spot, length, deletion)
    id = id.plus(length)
  }
}

// Returns the number of tombstones whose deletions are stable.
pub fn Sequence.stable_count(self, stable: Version) -> Size {
  claim result == @cells().count(cell => cell.is_stable(stable))

  var count: Size = 0, gap = @start()
  while @next_run(edit gap) is some(run) {
    invariant @is_gap(gap) and count == @left(gap).count(cell => cell.is_stable(stable))

    is_stable = run.content is :deleted(deletion) and stable.has(deletion)
    proof {
      @is_cut_at(gap)
      prove run.cells().count(cell => cell.is_stable(stable))
        == if is_stable { run.span.length } else { 0 }
    }

    if is_stable { count += run.span.length }
  }

  count
}

// Visits each run of tombstones, with the edit that deleted it.
pub fn Sequence.each_tombstone(self, visit: fn(Span, EditId)) {
  var gap = @start()
  while @next_run(edit gap) is some(run) {
    if run.content is :deleted(deletion) { visit(run.span, deletion) }
  }
}

// Splices out the tombstones that aren't pinned and whose deletions are stable, by copying the rest
// to a new sequence. That also frees the deleted text, and joins runs that are now neighbors.
// Returns the latest character that it removed. A place that's at a removed character moves on to
// the next one that stays.
pub fn Sequence.sweep(
  edit self,
  stable: Version,
  pinned: Set<CharId>,
  edit place: Place,
) -> ignorable CharId? {
  proved require has_place(@cells(), place) and every id in pinned { @holds(id) }
  claim @cells() == swept((old self).cells(), stable, pinned)
  claim has_place(@cells(), place)
    and left_of(@cells(), place) == swept(left_of((old self).cells(), old place), stable, pinned)
  claim result == latest_garbage((old self).cells(), stable, pinned)

  for id in pinned {
    invariant @cells() == (old self).cells()
    invariant every done in pinned { _rest.has(done) or is_isolated(@pages, done) }

    @isolate(id)
  }

  var kept = Sequence.new(), latest_removed: CharId? = none, follows_removal = false
  var gap = @start()

  // This is none from when the place's character is removed until the next run that stays.
  var carried: Place? = place
  spec var done: [Cell] = []
  while @next_run(edit gap) is some(run) {
    invariant @is_gap(gap) and done == @left(gap) and kept.cells() == swept(done, stable, pinned)
    invariant latest_removed == latest_garbage(done, stable, pinned)
    invariant follows_removal == (done.last() is some(cell) and cell.is_garbage(stable, pinned))
    invariant is_carried(done, place, carried, stable, pinned)

    spec before = done
    spec done = done + run.cells()
    proof {
      @is_cut_at(gap)
      plain.unique_join(done, @right(gap))
    }

    if run.content is :deleted(deletion)
        and stable.has(deletion)
        and not pinned.has(run.span.first) {
      proof {
        sweeps_garbage(before, run, run.span.length, stable, pinned)
        carries_over(before, run, place, carried, stable, pinned)
      }

      last = run.span.first.plus(run.span.length - 1)
      latest_removed = max(latest_removed else last, last)
      follows_removal = true
      if carried is some(:before(id))
          and id.author == last.author
          and run.span.first <= id <= last {
        carried = none
      }

      continue
    }

    // Every insertion still to come is later than every removed character, so a run that's earlier
    // than one of those stops it with no fence.
    is_early = latest_removed is some(removed) and run.span.first < removed
    is_fence = (run.is_fence or follows_removal) and not is_early
    content = if run.content is :visible(extent) {
      kept.keep(extent.text(@store))
    } else {
      run.content
    }

    copied = Run { span: run.span, content, is_fence }
    proof {
      sweeps_past(before, run, copied, run.span.length, stable, pinned)
      carries_past(before, run, copied, place, carried, stable, pinned)
      plain.sweep_keeps(before, stable, pinned)
      prove every id: CharId {
        not run.span.has(id) or run.cells()[id.time - run.span.first.time].id == id
      }
    }

    kept.append(copied)
    follows_removal = false
    if carried is none { carried = :before(run.span.first) }
  }

  place = carried else :end
  kept.store.shrink_to_fit()
  self = kept
  latest_removed
}
