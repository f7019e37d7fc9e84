// A slow, plain model of shared text, which calls nothing in the package and never collects.
//
// It lists every edit that anyone has made. What a copy shows is a function of the set of those
// that it has, so the order in which they came can't matter.

pub data Mark { time: Int, author: u64 }

// Letters form a tree, in which each is a child of the one that it was typed after.
pub data Letter { mark: Mark, parent: Mark?, char: Char }

pub type Action =
  | typed(List<Letter>)
  | deleted(List<Mark>)
  | invited(u64)
  | left
  | expelled(u64)
  | pointed(Mark?)
  | unpointed
  | commented(List<Mark>)
  | resolved(Int)

// A set of positions in the model's list of events.
pub type Known = Set<Int>

pub data Event { author: u64, knew: Known, action: Action }
pub data Model { events: List<Event> = [] }

// Returns the events that can be applied, out of those that were received.
pub fn Model.applicable(self, received: Known) -> Known {
  received.filter(at => received.has_all(@events[at].knew))
}

pub fn Model.expelled(self, known: Known) -> Set<u64> {
  Set.of(known.keys()
    .filter_map(at => if @events[at].action is :expelled(who) { who } else { none }))
}

// Returns true if someone who knows these events treats a participant as expelled, going by the
// expulsions of just those who are given.
pub fn Model.is_out(self, known: Known, expelled: Set<u64>, participant: u64) -> Bool {
  var who = participant
  while @events.find_where(event => event.action == :invited(who)) is some(at)
      and not known.has(at) {
    who = @events[at].author
  }

  expelled.has(who)
}

// Returns all the letters, with the deleted ones, by a walk that visits newer children first.
pub fn Model.letters(self, known: Known) -> List<Letter> {
  var typed = List<Letter>()
  for at in known {
    if @events[at].action is :typed(letters) { typed.extend(letters) }
  }

  typed.sort_by(letter => (letter.mark.time, letter.mark.author))
  var ordered = List<Letter>(), stack = typed.filter(letter => letter.parent is none)
  while stack.pop() is some(next) {
    ordered.push(next)
    stack.extend(typed.filter(letter => letter.parent == next.mark))
  }

  ordered
}

pub fn Model.deleted(self, known: Known) -> Set<Mark> {
  var deleted = Set<Mark>()
  for at in known {
    if @events[at].action is :deleted(marks) { deleted.extend(marks) }
  }

  deleted
}

// Returns the letters that a copy has to keep, since some `possible` edit that it lacks was made
// without knowledge of their deletion, or still could be by someone who only knows `knowledge`.
pub fn Model.exposed(self, known: Known, possible: Known, knowledge: [Known]) -> Set<Mark> {
  var safe = @deleted(known)
  for other in knowledge { safe = safe.intersection(@deleted(other)) }
  for at in possible {
    if not known.has(at) { safe = safe.intersection(@deleted(@events[at].knew)) }
  }

  Set.of(@letters(known).map(letter => letter.mark)).difference(safe)
}

pub fn Model.visible(self, known: Known) -> List<Letter> {
  deleted = @deleted(known)
  @letters(known).filter(letter => not deleted.has(letter.mark))
}

pub fn Model.typing(self, known: Known, author: u64, position: Int, text: Str) -> Action {
  var time = @letters(known).map(letter => letter.mark.time).max() else 0
  var parent = @visible(known).get(position - 1)?.mark
  var letters = List<Letter>()
  for char in text.chars {
    time += 1
    letters.push(Letter { mark: Mark { time, author }, parent, char })
    parent = Mark { time, author }
  }

  :typed(letters)
}

pub fn Model.marks(self, known: Known, start: Int, end: Int) -> List<Mark> {
  @visible(known)[start..end].map(letter => letter.mark)
}

// Returns where a deletion's letters come back if it's undone, and what they say.
pub fn Model.undoing(self, known: Known, marks: [Mark]) -> (Int, Text) {
  (
    @count_before(known, marks[0]),
    text_of(@letters(known).filter(letter => marks.has(letter.mark))),
  )
}

// Returns none if an author has no cursor, and otherwise the letter that it follows, if any.
fn Model.cursor_mark(self, known: Known, author: u64) -> Mark?? {
  if @expelled(known).has(author) { return none }

  for at, event in reverse @events {
    if not known.has(at) or event.author != author { continue }
    if event.action is :pointed(mark) { return some(mark) }
    if event.action is :unpointed | :left { return none }
  }

  none
}

pub fn Model.cursor(self, known: Known, author: u64) -> Int? {
  mark = (try @cursor_mark(known, author)) else return 0
  @count_before(known, mark) + Int(not @deleted(known).has(mark))
}

// Returns the number of visible letters before one.
fn Model.count_before(self, known: Known, mark: Mark) -> Int {
  letters = @letters(known)
  deleted = @deleted(known)
  at = letters.find_where(letter => letter.mark == mark) else panic("an event names a known letter")
  letters[..at].count(letter => not deleted.has(letter.mark))
}

// What a comment shows: where it starts, and where its surviving letters are and what they say.
pub data Remark { start: Int, positions: List<Int>, quote: Text }

// Returns the letters of each comment that's still open, by the event that made it.
pub fn Model.open_comments(self, known: Known) -> Map<Int, List<Mark>> {
  var open = Map<Int, List<Mark>>()
  for at in known {
    is_resolved = known.any(other => @events[other].action == :resolved(at))
    if @events[at].action is :commented(marks) and not is_resolved { open[at] = marks }
  }

  open
}

pub fn Model.remark(self, known: Known, marks: [Mark]) -> Remark {
  visible = @visible(known)
  Remark {
    start: @count_before(known, marks[0]),
    positions: marks.filter_map(mark => visible.find_where(letter => letter.mark == mark)),
    quote: text_of(visible.filter(letter => marks.has(letter.mark))),
  }
}

// Returns the deleted letters that something is attached to.
pub fn Model.pinned(self, known: Known) -> Set<Mark> {
  var pinned = Set<Mark>()
  for event in @events {
    if @cursor_mark(known, event.author) is some(some(mark)) { pinned.add(mark) }
  }

  for _, marks in @open_comments(known) { pinned.add(marks[0]) }
  pinned.intersection(@deleted(known))
}

pub fn text_of(letters: [Letter]) -> Text {
  var text = ""
  for letter in letters { text.push_char(letter.char) }
  text
}
