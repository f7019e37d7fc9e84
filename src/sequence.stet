// A document's characters in order, both visible and deleted. It's a replicated growable array
// (RGA): an insertion names the character on its left, and passes any later ids that follow that.
//
// Characters are kept in runs, and runs on pages. The outline finds a page by position, and the
// directory finds one by id.

part packing

import ./directory { Directory }
import ./ids { CharId, EditId, Participant, Span }
import ./lamport { Lamport }
import ./outline { Outline }
import ./run_codec
import ./run_codec { PackedRun }
import ./version { Version }

const max_page_runs = 32

// This bounds the scan for a character in a run that isn't ASCII. Longer text takes several runs.
const max_run_bytes = 1024

// A range of bytes in the sequence's text.
data Extent { start: Int, end: Int }

type Content = visible(Extent) | deleted(EditId)

// Neighboring characters with consecutive ids, which are all visible or were all deleted together.
data Run {
  span: Span,
  content: Content,

  // Stands in for tombstones that were removed from this run's left. They'd have stopped any later
  // insertion, so this run has to as well, even if its own id is later than the insertion's.
  is_fence: Bool = false,
}

// A character of a run.
data Spot { page: Int, slot: Int, offset: Int }

// A place between runs, just before `slot`.
data Gap { page: Int, slot: Int }

pub type Sequence {
  pages: List<List<Run>> = [[]],
  outline: Outline = Outline.new(),
  directory: Directory = Directory.new(),

  // The page that was edited last, where the next edit is likely to be too.
  recent_page: Int = 0,

  // The text of the runs, in the order that it arrived.
  store: Text = "",
  pub readonly tombstone_count: Int = 0,
}

pub fn Sequence.new() -> Sequence { Sequence {} }

// Returns the number of visible characters.
pub fn Sequence.length(self) -> Int { @outline.total }

pub fn Sequence.text(self) -> Text {
  var text = ""
  @each_run(run => if run.content is :visible(extent) { text.add(@text_of(extent)) })
  text
}

// Returns the id of the visible character at a position.
pub fn Sequence.id_at(self, position: Int) -> CharId {
  require 0 <= position < @length()

  spot = @locate(position)
  @run_at(spot).span.first.plus(spot.offset)
}

// Returns the ids of the visible characters from `start` up to `end`, in order.
pub fn Sequence.spans(self, start: Int, end: Int) -> List<Span> {
  require 0 <= start <= end <= @length()

  var spans = List<Span>(), position = start
  while position < end {
    spot = @locate(position)
    whole = @run_at(spot).span
    length = min(whole.length - spot.offset, end - position)
    first = whole.first.plus(spot.offset)
    if edit spans.last() is some(last) and last.end() == first {
      last.length += length
    } else {
      spans.push(Span { first, length })
    }

    position += length
  }

  spans
}

// Returns true if all of a span's characters are here, whether they're visible or deleted.
pub fn Sequence.has(self, span: Span) -> Bool {
  var id = span.first
  while id.time - span.first.time < span.length {
    id = @run_at(@find(id) else return false).span.end()
  }

  true
}

// Returns the number of visible characters before one that's here.
pub fn Sequence.position_of(self, id: CharId) -> Int { @position_at(@spot_of(id)) }

// Returns the edit that deleted a character that's here, or none if it's visible.
pub fn Sequence.deletion_of(self, id: CharId) -> EditId? {
  if @run_at(@spot_of(id)).content is :deleted(deletion) { deletion } else { none }
}

// Visits the stretches of a span that are still visible, each with its position, length and text.
// The rest of the span may have been collected.
pub fn Sequence.each_visible(self, span: Span, visit: fn(Int, Int, Str)) {
  end = span.end()
  var id = span.first
  while id.time < end.time {
    spot = @find(id) else {
      id = @directory.next_after(id) else return
      continue
    }

    run = @run_at(spot)
    length = min(run.span.end().time, end.time) - id.time
    if run.content is :visible(extent) {
      start = @byte_at(extent, run.span.length, spot.offset)
      stop = @byte_at(extent, run.span.length, spot.offset + length)
      visit(@position_at(spot), length, @store[start..stop])
    }

    id = id.plus(length)
  }
}

// Inserts text to the right of a character, or of the document's start if `after` is none. That
// character has to be here, and `first` has to be new, and later than it.
pub fn Sequence.insert(edit self, after: CharId?, first: CharId, text: Str) {
  var gap = @open_gap(after, first), id = first, rest = text
  while not rest.is_empty() {
    piece = rest.first_bytes(max_run_bytes)
    span = Span { first: id, length: piece.char_count() }
    gap = @place(gap, Run { span, content: @keep(piece) })
    id = span.end()
    rest = rest[piece.size..]
  }
}

// Turns a span's characters into tombstones. One that's already deleted keeps its first deletion.
pub fn Sequence.delete(edit self, span: Span, deletion: EditId) {
  end = span.end()
  var id = span.first
  while id.time < end.time {
    spot = @spot_of(id)
    length = min(@run_at(spot).span.end().time, end.time) - id.time
    if @run_at(spot).content is :visible(_) { @bury(spot, length, deletion) }
    id = id.plus(length)
  }
}

// Visits each run of tombstones, with the edit that deleted it.
pub fn Sequence.each_tombstone(self, visit: fn(Span, EditId)) {
  @each_run(run => if run.content is :deleted(deletion) { visit(run.span, deletion) })
}

// Splices out the tombstones that aren't pinned and whose deletions are stable, by copying the rest
// to a new sequence. That also frees the deleted text, and joins runs that are now neighbors.
pub fn Sequence.sweep(edit self, stable: Version, pinned: Set<CharId>) {
  for id in pinned { @isolate(id) }

  var swept = Sequence.new(), latest_removed: CharId? = none, follows_removal = false
  @each_run(run => {
    if run.content is :deleted(deletion)
        and stable.has(deletion)
        and not pinned.has(run.span.first) {
      last = run.span.first.plus(run.span.length - 1)
      latest_removed = max(latest_removed else last, last)
      follows_removal = true
      return
    }

    // Every insertion still to come is later than every removed character, so a run that's earlier
    // than one of those stops it with no fence.
    is_early = latest_removed is some(removed) and run.span.first < removed
    is_fence = (run.is_fence or follows_removal) and not is_early
    content = if run.content is :visible(extent) {
      swept.keep(@text_of(extent))
    } else {
      run.content
    }

    swept.append(Run { span: run.span, content, is_fence })
    follows_removal = false
  })

  swept.store.shrink_to_fit()
  self = swept
}

fn Run.width(self) -> Int {
  if @content is :visible(_) { @span.length } else { 0 }
}

// Whether a new character that arrives just left of this run goes on to its right.
fn Run.outranks(self, id: CharId) -> Bool { @span.first > id and not @is_fence }

// Lengthens this run by the next, if one run can stand for both.
fn Run.absorb(edit self, next: Run) -> Bool {
  if @span.end() != next.span.first or next.is_fence { return false }

  match (@content, next.content) {
    (:visible(left), :visible(right)) => {
      if left.end != right.start or right.end - left.start > max_run_bytes { return false }
      @content = :visible(Extent { start: left.start, end: right.end })
    }
    (:deleted(left), :deleted(right)) if left == right => {}
    else => return false
  }

  @span.length += next.span.length
  true
}

fn Sequence.run_at(self, spot: Spot) -> read Run { @pages[spot.page][spot.slot] }

fn Sequence.text_of(self, extent: Extent) -> Str { @store[extent.start..extent.end] }

fn Sequence.each_run(self, visit: fn(Run)) {
  var page = 0
  loop {
    for run in @pages[page] { visit(run) }
    page = @outline.next(page) else return
  }
}

fn Sequence.locate(self, position: Int) -> Spot {
  (page, skipped) = @outline.locate(position)
  var offset = skipped
  for slot, run in @pages[page] {
    if offset < run.width() { return Spot { page, slot, offset } }
    offset -= run.width()
  }

  panic("the outline has each page's number of visible characters")
}

fn Sequence.position_at(self, spot: Spot) -> Int {
  within = min(spot.offset, @run_at(spot).width())
  @outline.start_of(spot.page) + @pages[spot.page][..spot.slot].sum(run => run.width()) + within
}

fn Sequence.spot_of(self, id: CharId) -> Spot {
  @find(id) else panic("an edit's characters are checked first, and pinned ones are never removed")
}

fn Sequence.find(self, id: CharId) -> Spot? {
  if @find_on(@recent_page, id) is some(spot) { return spot }

  @find_on(try @directory.page_near(id), id)
}

fn Sequence.find_on(self, page: Int, id: CharId) -> Spot? {
  for slot, run in @pages[page] {
    offset = id.time - run.span.first.time
    if (0 <= offset) & (offset < run.span.length) and run.span.first.author == id.author {
      return Spot { page, slot, offset }
    }
  }

  none
}

// Finds where a new character belongs, and splits the run there if that's inside one.
fn Sequence.open_gap(edit self, after: CharId?, id: CharId) -> Gap {
  var gap = Gap { page: 0, slot: 0 }
  if after is some(neighbor) {
    spot = @spot_of(neighbor)
    gap = Gap { page: spot.page, slot: spot.slot + 1 }

    // Ids rise along a run, so the new character passes either all the rest of it or none.
    if neighbor.plus(1) < id { @split_run(spot.page, spot.slot, spot.offset + 1) }
  }

  loop {
    var next = gap
    if gap.slot == @pages[gap.page].size {
      next = Gap { page: @outline.next(gap.page) else return gap, slot: 0 }
    }

    if not @pages[next.page][next.slot].outranks(id) { return gap }
    gap = Gap { page: next.page, slot: next.slot + 1 }
  }
}

fn Sequence.keep(edit self, text: Str) -> Content {
  start = @store.size
  @store.add(text)
  :visible(Extent { start, end: @store.size })
}

// Puts a run in a gap, and returns the gap that follows it.
fn Sequence.place(edit self, gap: Gap, run: Run) -> Gap {
  @outline.adjust(gap.page, run.width())
  @tombstone_count += run.span.length - run.width()

  var slot = gap.slot
  if slot == 0 or not @pages[gap.page][slot - 1].absorb(run) {
    @pages[gap.page].insert(slot, run)
    @directory.put(run.span.first, gap.page)
    slot += 1
  }

  @balance(Gap { page: gap.page, slot })
}

// Adds a run to the end of a sequence that's only been appended to, and fills each page.
fn Sequence.append(edit self, run: Run) {
  var page = @pages.size - 1
  if @pages[page].size == max_page_runs {
    page = @outline.add_page_after(page)
    @pages.push([])
  }

  _ = @place(Gap { page, slot: @pages[page].size }, run)
}

// Gives a character a run of its own.
fn Sequence.isolate(edit self, id: CharId) {
  spot = @spot_of(id)
  _ = @balance(Gap { page: spot.page, slot: @carve(spot, 1) })
}

// Splits `length` characters off from the rest of their run, and returns the slot that has them.
fn Sequence.carve(edit self, spot: Spot, length: Int) -> Int {
  @split_run(spot.page, spot.slot, spot.offset + length)
  @split_run(spot.page, spot.slot, spot.offset)
  if spot.offset == 0 { spot.slot } else { spot.slot + 1 }
}

// Turns `length` characters of one visible run into tombstones.
fn Sequence.bury(edit self, spot: Spot, length: Int, deletion: EditId) {
  slot = @carve(spot, length)
  @pages[spot.page][slot].content = :deleted(deletion)
  @outline.adjust(spot.page, -length)
  @tombstone_count += length
  _ = @balance(Gap { page: spot.page, slot })
}

// Splits a run after `count` characters, unless that's at one of its ends.
fn Sequence.split_run(edit self, page: Int, slot: Int, count: Int) {
  run = @pages[page][slot]
  if count == 0 or count == run.span.length { return }

  var left = Run { ..run, span: Span { first: run.span.first, length: count } }
  var right = Run {
    span: Span { first: left.span.end(), length: run.span.length - count },
    content: run.content,
  }

  if run.content is :visible(extent) {
    middle = @byte_at(extent, run.span.length, count)
    left.content = :visible(Extent { start: extent.start, end: middle })
    right.content = :visible(Extent { start: middle, end: extent.end })
  }

  @pages[page][slot] = left
  @pages[page].insert(slot + 1, right)
  @directory.put(right.span.first, page)
}

// Returns where the store has the character at an offset in a run of `length` characters.
fn Sequence.byte_at(self, extent: Extent, length: Int, offset: Int) -> Int {
  is_ascii = extent.end - extent.start == length
  extent.start + if is_ascii { offset } else { @text_of(extent).first_chars(offset).size }
}

// Ends an edit to a page, and splits the page if it's now too full. Returns where the gap then is.
fn Sequence.balance(edit self, gap: Gap) -> Gap {
  @recent_page = gap.page
  if @pages[gap.page].size <= max_page_runs { return gap }

  kept = max_page_runs / 2
  moved = @pages[gap.page].split_off(kept)
  page = @outline.add_page_after(gap.page)
  weight = moved.sum(run => run.width())
  @outline.adjust(gap.page, -weight)
  @outline.adjust(page, weight)
  for run in moved { @directory.put(run.span.first, page) }
  @pages.push(moved)
  if gap.slot <= kept { gap } else { Gap { page, slot: gap.slot - kept } }
}
