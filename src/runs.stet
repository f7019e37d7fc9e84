// Neighboring characters that a sequence keeps as one. Their text is in the sequence's store.

import ./cells { Cell, State, are_unique, chars_of, has_id, letters_in }
import ./ids { CharId, EditId, Span }

// This bounds the scan for a character in a run that isn't ASCII. Longer text takes several runs.
pub const max_run_bytes = 1024

// A range of bytes in the store, and the characters that are there.
pub data Extent { start: Size, end: Size, chars: ProofOnly<List<Int>> }

pub type Content = visible(Extent) | deleted(EditId)

// Characters with consecutive ids, which are all visible or were all deleted together.
pub data Run {
  span: Span,
  content: Content,

  // Stands in for tombstones that were removed from this run's left. They'd have stopped any later
  // insertion, so this run has to as well, even if its own id is later than the insertion's.
  is_fence: Bool = false,
} where span.length <= Size.largest() - span.first.time

pub spec fn Extent.is_in(self, store: [u8]) -> Bool {
  opaque

  claim if result {
    @start <= @end <= store.size and store.is_boundary(@start) and store.is_boundary(@end)
  }

  @start <= @end <= store.size
    and store.is_boundary(@start)
    and store.is_boundary(@end)
    and is_utf8(store[@start..@end])
    and utf8_chars(store[@start..@end]) == @chars
}

pub spec fn Run.is_in(self, store: [u8]) -> Bool {
  @content is not :visible(_)
    or (@content is :visible(extent) and extent.is_in(store) and extent.chars.size == @span.length)
}

pub spec fn Run.state_at(self, offset: Int) -> State {
  match @content {
    :visible(extent) => :visible(extent.chars.get(offset) else 0)
    :deleted(deletion) => :deleted(deletion)
  }
}

pub spec fn Run.cells(self) -> [Cell] {
  opaque

  claim result.size == @span.length
  claim every at, cell in result {
    cell.id.author == @span.first.author
      and cell.id.time == @span.first.time + at
      and cell.state == @state_at(at)
      and cell.is_fence == (@is_fence and at == 0)
  }

  range_list(0, @span.length).map(at => Cell {
    id: CharId { time: @span.first.time + at, author: @span.first.author },
    state: @state_at(at),
    is_fence: @is_fence and at == 0,
  })
}

// Adds text to the end of a store, and returns where it is.
pub fn keep(edit store: Text, text: Str) -> Extent {
  claim result.is_in(store) and result.chars == utf8_chars(text)
  claim result.chars.size == text.char_count()
  claim every run: Run { not run.is_in(old store) or run.is_in(store) }

  start = store.size
  store.add(text)
  proof chars_are_small(text)

  Extent { start, end: store.size, chars: proof_only(utf8_chars(text)) }
}

proof fn chars_are_small(text: [u8]) {
  claim every char in utf8_chars(text) { 0 <= char < 1 << 32 }
  decreases text.size

  if text.size > 0 and utf8_whole(text, 0) { chars_are_small(text[utf8_width(text[0])..]) }
}

pub fn Extent.text(self, store: Str) -> Str {
  proved require @is_in(store)
  claim utf8_chars(result) == @chars and result.char_count() == @chars.size

  store[@start..@end]
}

// Cuts an extent of `length` characters in two, after `count` of them.
pub fn Extent.cut(self, store: Str, length: Int, count: Int) -> (Extent, Extent) {
  proved require @is_in(store) and 0 <= count <= length == @chars.size
  claim result.0.is_in(store) and result.0.chars == @chars[..count]
  claim result.1.is_in(store) and result.1.chars == @chars[count..]

  spec text = store[@start..@end]

  is_ascii = @end - @start == length
  proof if is_ascii { ascii_prefix(text, count) }
  size = if is_ascii { count } else { @text(store).first_chars(count).size }
  proof utf8_chars_cut(text, size)

  left = Extent { start: @start, end: @start + size, chars: proof_only(@chars[..count]) }
  (left, Extent { start: left.end, end: @end, chars: proof_only(@chars[count..]) })
}

proof fn ascii_prefix(text: [u8], count: Int) {
  require text.char_count() == text.size, 0 <= count <= text.size
  claim text.is_boundary(count) and text[..count].char_count() == count
  decreases text.size

  if count < text.size { ascii_prefix(text[..text.size - 1], count) }
}

pub fn Run.width(self) -> Size {
  if @content is :visible(_) { @span.length } else { 0 }
}

// Whether a new character that arrives just left of this run goes on to its right.
pub fn Run.outranks(self, id: CharId) -> Bool { @span.first > id and not @is_fence }

pub fn Run.split(self, store: Str, count: Int) -> (Run, Run) {
  proved require @is_in(store) and 0 < count < @span.length
  claim result.0.cells() + result.1.cells() == @cells()
  claim result.0.is_in(store) and result.1.is_in(store)
  claim result.0.span == Span { first: @span.first, length: count }
  claim result.1.span == Span { first: @span.first.plus(count), length: @span.length - count }
  claim result.0.width() == min(count, @width()) and result.1.width() == @width() - result.0.width()

  var left = Run { ..self, span: Span { first: @span.first, length: count } }
  var right = Run {
    span: Span { first: left.span.end(), length: @span.length - count },
    content: @content,
  }

  if @content is :visible(extent) {
    (head, tail) = extent.cut(store, @span.length, count)
    left.content = :visible(head)
    right.content = :visible(tail)
  }

  (left, right)
}

// Lengthens this run by the next, if one run can stand for both.
pub fn Run.absorb(edit self, next: Run, store: Str) -> Bool {
  proved require @is_in(store) and next.is_in(store)
  claim result or self == old self
  claim if result {
    @cells() == (old self).cells() + next.cells()
      and @is_in(store)
      and @span.first == old @span.first
      and @span.length == old @span.length + next.span.length
      and (old @span).end() == next.span.first
      and @width() == (old self).width() + next.width()
  }

  if @span.end() != next.span.first or next.is_fence { return false }

  match (@content, next.content) {
    (:visible(left), :visible(right)) => {
      if left.end != right.start or right.end - left.start > max_run_bytes { return false }
      proof {
        prove store[left.start..right.end]
          == store[left.start..left.end] + store[right.start..right.end]
      }

      @content =
        :visible(Extent { ..left, end: right.end, chars: proof_only(left.chars + right.chars) })
    }
    (:deleted(left), :deleted(right)) if left == right => {}
    else => return false
  }

  @span.length += next.span.length
  true
}

// The visible characters among a run's first few.
pub proof fn Run.letters_up_to(self, count: Int) {
  require 0 <= count <= @span.length

  spec letters = letters_in(@cells()[..count])
  claim letters.size == min(count, @width())
  claim every at, letter in letters {
    letter.id == @cells()[at].id and @state_at(at) == :visible(letter.char)
  }

  decreases count

  if count > 0 { @letters_up_to(count - 1) }
}

pub proof fn Run.letters_are_its_text(self, store: [u8]) {
  require @is_in(store)
  claim chars_of(letters_in(@cells()))
    == if @content is :visible(extent) { extent.chars } else { [] }
}

pub proof fn Run.has_its_ids(self) {
  claim every id: CharId { has_id(@cells(), id) == @span.has(id) } by {
    if @span.has(id) { prove @cells()[id.time - @span.first.time].id == id }
  }
}

pub proof fn Run.is_unique(self) { claim are_unique(@cells()) }
