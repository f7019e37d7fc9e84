// The compact form in which a sequence is saved. It has no deleted text, pages or indexes.

part of sequence

// Each visible run takes the next `length` characters of `text`.
pub data Packed { authors: List<Participant>, runs: List<PackedRun>, text: Text }

pub data PackedBytes { authors: List<Participant>, runs: List<u8>, text: Text }

pub Packed is StandIn {
  fn stand_in(self) -> PackedBytes {
    PackedBytes { authors: @authors, runs: run_codec.encode(@runs), text: @text }
  }

  fn from_stand_in(take saved: PackedBytes) -> Packed? {
    Packed { authors: saved.authors, runs: try run_codec.decode(saved.runs), text: saved.text }
  }
}

pub fn Sequence.pack(self) -> Packed {
  var authors = Map<Participant, ()>(), runs = List<PackedRun>()
  var gap = @start()
  while @next_run(edit gap) is some(run) {
    runs.push(PackedRun {
      author: authors.position_or_insert(run.span.first.author, ()),
      time: run.span.first.time,
      length: run.span.length,
      deletion: if run.content is :deleted(deletion) { deletion } else { none },
      is_fence: run.is_fence,
    })
  }

  Packed { authors: authors.keys(), runs, text: @text() }
}

// Returns none if the runs don't fit the text, share an id, or have one that the clock never gave,
// or if one was deleted by an edit that hasn't been applied.
pub fn Sequence.unpack(packed: Packed, clock: Lamport, applied: Version) -> Sequence? {
  claim if result is some(sequence) {
    every cell in sequence.cells() { cell.id.time <= clock.latest_of(cell.id.author) }
      and every cell in sequence.cells() { cell.state is :visible(_) or cell.is_stable(applied) }
  }

  var sequence = Sequence.new(), rest = packed.text[..]
  for run in packed.runs {
    invariant every cell in sequence.cells() { cell.id.time <= clock.latest_of(cell.id.author) }
    invariant every cell in sequence.cells() {
      cell.state is :visible(_) or cell.is_stable(applied)
    }

    first = CharId { time: run.time, author: try packed.authors.get(run.author) }
    if not 0 < run.length <= Size.largest() - run.time { return none }
    if not sequence.has_room(run.length) { return none }

    span = Span { first, length: run.length }
    if not clock.has_passed(span) or sequence.overlaps(span) { return none }

    content: Content = if run.deletion is some(deletion) {
      if not applied.has(deletion) { return none }
      :deleted(deletion)
    } else {
      text = rest.first_chars(run.length)
      if text.char_count() != run.length or text.size > max_run_bytes { return none }
      rest = rest[text.size..]
      sequence.keep(text)
    }

    sequence.append(Run { span, content, is_fence: run.is_fence })
  }

  if rest.is_empty() { sequence } else { none }
}

fn Sequence.overlaps(self, span: Span) -> Bool {
  claim result or every cell in @cells() { not span.has(cell.id) }

  @find(span.first) is not none
    or (@next_held(span.first) is some(next) and next.time - span.first.time < span.length)
}
