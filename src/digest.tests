import ./edits { Change }

fn edit_with(
  take change: Change,
  take dependencies: List<Checkpoint> = [],
  previous: Digest = empty,
) -> Edit {
  Edit { id: EditId { author: Participant(1), number: 1 }, previous, dependencies, change }
}

// Returns edits of every kind, among which each part of an edit differs on its own.
fn near_misses() -> List<Edit> {
  var chars = List<CharId>(), ids = List<EditId>()
  for author in [Participant(1), Participant(2)] {
    for count in 1..=2 {
      chars.push(CharId { time: count, author })
      ids.push(EditId { author, number: count })
    }
  }

  places: List<CharId?> = [none] + chars.map(char => some(char))
  spans = chars.flat_map(first => [Span { first, length: 1 }, Span { first, length: 2 }])
  selections = spans.map(span => copy [span][..]) + spans.map(span => copy [spans[0], span][..])
  var changes: List<Change> = [:leave, :set_cursor(none)]
  changes.extend([:expel(Participant(1)), :expel(Participant(2))])
  changes.extend(ids.map(id => Change.resolve(id)))
  changes.extend(places.map(after => Change.set_cursor(Cursor { after })))
  changes.extend(selections.map(selected => Change.delete(selected)))
  for text in ["a", "b", "ab"] {
    changes.push(:invite(text))
    for selected in selections { changes.push(:comment(Note { spans: selected, body: text })) }
    for after in places {
      for time in 1..=2 { changes.push(:insert(Insertion { after, time, text })) }
    }
  }

  heads = ids.flat_map(id => List.filled_by(2, digest => Checkpoint {
    author: id.author,
    count: id.number,
    digest: Digest(u64(digest)),
  }))

  changes.map(change => edit_with(change))
    + heads.map(head => edit_with(:leave, [head]))
    + [edit_with(:leave, previous: Digest(1))]
}

test "edits that differ in any part have different digests" {
  edits = near_misses()
  expect Set.of(edits.map(through)).size == edits.size
}
