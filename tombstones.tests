// Runs several laptops over a network that loses, repeats and reorders updates, and compares each
// with the model after every step. The tests in tests/ have the worked examples.

import random
import ./tests/model { Action, Event, Known, Mark, Model, Remark, text_of }

const max_laptops = 5

// A step's numbers are reduced to whatever there is to choose from, such as a laptop or a position.
type Step =
  | insert(u8, u8)
  | delete(u8, u8)
  | undo
  | invite
  | leave
  | expel(u8)
  | move_cursor(u8)
  | hide_cursor
  | comment(u8, u8)
  | resolve(u8)
  | post_news
  | post_update(u8)
  | deliver(u8)
  | hear_from(u8)
  | collect
  | restart

type Laptop {
  document: Document,
  received: Known,
  unannounced: Known = Set(),
  undoable: List<Mark>? = none,
}

// An update, and the model's events that its recipient should have once it's merged.
data Parcel { update: List<u8>, events: Known, from: Int, sender_knew: Known, is_news: Bool }

type Session {
  laptops: List<Laptop>,
  model: Model = Model {},

  // Each parcel comes with the laptop that it's for, if it isn't for everyone.
  network: List<(Parcel, Int?)> = [],
}

fn Session.new() -> Session {
  Session { laptops: [Laptop { document: Document.new("plan", "founder"), received: Set() }] }
}

fn Session.known(self, at: Int) -> Known { @model.applicable(@laptops[at].received) }

fn Session.has_left(self, at: Int) -> Bool { @laptops[at].document.has_left() }

fn Session.id(self, at: Int) -> u64 { u64(@laptops[at].document.me()) }

fn Session.is_out(self, known: Known, participant: u64) -> Bool {
  @model.is_out(known, @model.expelled(known), participant)
}

fn Session.refuses(self, at: Int, other: Int) -> Bool { @is_out(@known(at), @id(other)) }

fn Session.active(self) -> List<Int> {
  List.filled_by(@laptops.size, at => at).filter(at => not @has_left(at))
}

fn Session.step(edit self, laptop: u8, step: Step) {
  at = Int(laptop) % @laptops.size
  if @has_left(at) and step is not :undo | :post_news | :post_update(_) | :collect | :restart {
    return
  }

  match step {
    :insert(place, size) => @insert(at, place, size)
    :delete(place, size) => @delete(at, place, size)
    :undo => @undo(at)
    :invite => if @laptops.size < max_laptops { @invite(at) }
    :leave => if @active().size > 1 {
      @laptops[at].document.leave()
      @record(at, :left)
    }
    :expel(pick) => @expel(at, pick)
    :move_cursor(place) => @move_cursor(at, place)
    :hide_cursor => @hide_cursor(at)
    :comment(place, size) => @comment(at, place, size)
    :resolve(pick) => @resolve(at, pick)
    :post_news => {
      events = replace(edit @laptops[at].unannounced, Set())
      update = @laptops[at].document.take_news()
      parcel = Parcel { update, events, from: at, sender_knew: @known(at), is_news: true }
      @network.push((parcel, none))
    }
    :post_update(peer) => {
      to = Int(peer) % @laptops.size
      @network.push((@parcel(at, to), to))
    }
    :deliver(age) => if not @network.is_empty() {
      (parcel, to) = @network[@network.size - 1 - Int(age) % @network.size]
      @receive(to else at, parcel)
    }
    :hear_from(peer) => @hear_from(at, Int(peer) % @laptops.size)
    :collect => @collect(at)
    :restart => {
      @laptops[at].document = Document.load(@laptops[at].document.save())
      @laptops[at].undoable = none
      @check(at)
    }
  }
}

// Picks a range of up to six characters, which is empty only if the text is.
fn Session.range(self, at: Int, place: u8, size: u8) -> (Int, Int) {
  length = @laptops[at].document.length()
  start = Int(place) % max(length, 1)
  (start, min(start + 1 + Int(size) % 6, length))
}

fn Session.insert(edit self, at: Int, place: u8, size: u8) {
  edit document = @laptops[at].document
  position = Int(place) % (document.length() + 1)

  // Each insertion has its own letters, so that any change in their order shows.
  var text = ""
  for offset in 0..=Int(size) % 3 {
    text.push_char(Char.of(u32('a' + @model.events.size * 3 + offset)) else panic("too many steps"))
  }

  document.insert(position, text)
  author = u64(document.me())
  @record(at, @model.typing(@known(at), author, position, text))
}

fn Session.delete(edit self, at: Int, place: u8, size: u8) {
  (start, end) = @range(at, place, size)
  @laptops[at].document.delete(start, end)
  if start == end { return }

  marks = @model.marks(@known(at), start, end)
  @laptops[at].undoable = marks
  @record(at, :deleted(marks))
}

fn Session.undo(edit self, at: Int) {
  if @has_left(at) {
    expect @laptops[at].document.undo() fails :has_left
  } else if @laptops[at].undoable.take() is some(marks) {
    (position, text) = @model.undoing(@known(at), marks)
    expect @laptops[at].document.undo() == position
    @record(at, @model.typing(@known(at), @id(at), position, text))
  } else {
    expect @laptops[at].document.undo() fails :nothing_to_undo
  }
}

fn Session.invite(edit self, at: Int) {
  document = @laptops[at].document.invite("guest")
  @record(at, :invited(u64(document.me())))
  @laptops.push(Laptop { document, received: @laptops[at].received })
  @check(@laptops.size - 1)
}

fn Session.expel(edit self, at: Int, pick: u8) {
  members = @laptops[at].document.members()
  member = members[Int(pick) % members.size]
  if member.participant == @laptops[at].document.me() { return }

  @laptops[at].document.expel(member.participant)
  if member.has_left or member.is_expelled { return }
  @record(at, :expelled(u64(member.participant)))
}

// An expulsion drops the held edits of those who are out.
fn Session.drop_held(edit self, at: Int, expelled: Set<u64>) {
  known = @known(at)
  @laptops[at].received = @laptops[at].received.filter(
    event => known.has(event) or not @model.is_out(known, expelled, @model.events[event].author)
  )
}

fn Session.move_cursor(edit self, at: Int, place: u8) {
  position = Int(place) % (@laptops[at].document.length() + 1)
  @laptops[at].document.move_cursor(position)
  @record(at, :pointed(@model.visible(@known(at)).get(position - 1)?.mark))
}

fn Session.hide_cursor(edit self, at: Int) {
  edit document = @laptops[at].document
  had_cursor = document.cursor(document.me()) is not none
  document.hide_cursor()
  if had_cursor { @record(at, :unpointed) }
}

// A comment's body is the number of its event in the model.
fn Session.comment(edit self, at: Int, place: u8, size: u8) {
  (start, end) = @range(at, place, size)
  if start == end { return }
  @laptops[at].document.add_comment(start, end, "{@model.events.size}")
  @record(at, :commented(@model.marks(@known(at), start, end)))
}

fn event_of(comment: Comment) -> Int { comment.body.to_int() else panic("the body was changed") }

fn Session.resolve(edit self, at: Int, pick: u8) {
  open = @laptops[at].document.comments()
  if open.is_empty() { return }
  comment = open[Int(pick) % open.size]
  @laptops[at].document.resolve_comment(comment.id)
  @record(at, :resolved(event_of(comment)))
}

fn Session.collect(edit self, at: Int) {
  before = @laptops[at].document.tombstone_count()
  report = @laptops[at].document.report()
  @check_report(at, report)
  removed = @laptops[at].document.collect()
  expect removed == report.collectible
  document = @laptops[at].document
  expect document.tombstone_count() == before - removed

  var possible = Set<Int>(), knowledge = List<Known>()
  for other in @sources(at) {
    possible.add_all(if @has_left(other) { @known(other) } else { @laptops[other].received })
    if not @has_left(other) { knowledge.push(@known(other)) }
  }

  for mark in @model.exposed(@known(at), possible, knowledge) {
    expect document.draft.sequence.has_char(CharId {
      time: mark.time,
      author: Participant(mark.author),
    })
  }

  @check(at)
}

// Returns the laptops whose edits could still reach one, directly or through others.
fn Session.sources(self, at: Int) -> List<Int> {
  var sources: List<Int> = [at], done = 0
  while sources.get(done) is some(listener) {
    done += 1
    if listener != at and @has_left(listener) { continue }
    for other in 0..@laptops.size {
      if not @refuses(listener, other) { sources.push_unique(other) }
    }
  }

  sources
}

fn Session.record(edit self, at: Int, take action: Action) {
  event = Event { author: u64(@laptops[at].document.me()), knew: @known(at), action }
  @laptops[at].received.add(@model.events.size)
  @laptops[at].unannounced.add(@model.events.size)
  is_expulsion = event.action is :expelled(_)
  @model.events.push(event)
  if is_expulsion { @drop_held(at, @model.expelled(@known(at))) }
  @check(at)
}

fn Session.parcel(self, from: Int, to: Int) -> Parcel {
  update = @laptops[from].document.update_for(@laptops[to].document.me())
  Parcel { update, events: @known(from), from, sender_knew: @known(from), is_news: false }
}

// Returns the events that a laptop gets from a parcel. News leaves out the edits that have been
// forgotten, and only someone who is out can lack those.
fn Session.contents(self, at: Int, parcel: Parcel) -> Known {
  if not (parcel.is_news and @is_out(parcel.sender_knew, @id(at))) { return parcel.events }

  update = Update.decode(parcel.update) else panic("an update decodes")
  Set.of(parcel.events.keys().last_items(update.edits.size))
}

// Returns true if the parcel is merged.
fn Session.receive(edit self, at: Int, parcel: Parcel) -> ignorable Bool {
  if @has_left(at) {
    expect @laptops[at].document.merge(parcel.update) fails :has_left
    return false
  }

  events = @contents(at, parcel)
  announced = @model.expelled(events)
  is_sender_out = @refuses(at, parcel.from)
  is_told = @model.is_out(parcel.sender_knew, announced, @id(at))
  before = if is_sender_out or is_told { @laptops[at].document.save() } else { List<u8>() }
  @laptops[at].document.merge(parcel.update) catch :expelled(who) {
    expect (is_sender_out or is_told) and @laptops[at].document.save() == before
    expect u64(who) == @id(if is_sender_out { parcel.from } else { at })
    return false
  }

  // A guest may know that the sender has since had their invitation, or has left.
  expect not is_sender_out and not announced.has(@id(at))
  expect not is_told
    or @has_left(parcel.from)
    or not @model.is_out(@known(parcel.from), announced, @id(at))

  was_expelled = @model.expelled(@known(at))
  if not parcel.is_news {
    known = @known(at)
    newly = announced.difference(was_expelled)
    @laptops[at].received.retain(
      event => known.has(event) or not newly.has(@model.events[event].author)
    )
  }

  @laptops[at].received.add_all(events)
  expelled = @model.expelled(@known(at))
  if expelled != was_expelled { @drop_held(at, expelled) }
  @check(at)
  true
}

// Whatever deletions the sender could collect, so can a laptop that has just heard from them. But a
// later expulsion can keep it waiting for someone whom the sender had already written off.
fn Session.hear_from(edit self, at: Int, from: Int) {
  if not @receive(at, @parcel(from, at)) { return }

  ledger = @laptops[at].document.ledger
  sender = @laptops[from].document.ledger
  has_later_expulsion = not sender.expulsions.is_empty()
    or not @model.expelled(@known(at).difference(@known(from))).is_empty()
  expect ledger.stable().has_all(sender.stable())
    or (has_later_expulsion
      and ledger.expulsions.any((outcast, _) => sender.is_written_off(outcast)))
}

fn Session.check(self, at: Int) {
  laptop = @laptops[at]
  known = @known(at)
  expect laptop.document.text() == text_of(@model.visible(known))
  expect laptop.document.length() == laptop.document.text().char_count()
  expect laptop.document.early_edit_count() == laptop.received.size - known.size
  expelled = laptop.document.members().filter(member => member.is_expelled)
  expect Set.of(expelled.map(member => u64(member.participant))) == @model.expelled(known)
  for other in @laptops {
    owner = other.document.me()
    expect laptop.document.cursor(owner) == @model.cursor(known, u64(owner))
  }

  shown = laptop.document.comments()
  open = @model.open_comments(known)
  expect shown.map(comment => comment.position).is_sorted()
  expect shown.map(event_of).sorted() == open.keys().sorted()
  for comment in shown {
    positions = comment.ranges.flat_map(
      range => List.filled_by(range.end - range.start, offset => range.start + offset)
    )
    remark = Remark { start: comment.position, positions, quote: comment.quote }
    expect remark == @model.remark(known, open[event_of(comment)])
  }
}

// Everyone who could make a late edit is named, and nobody is blamed for what they can't be
// holding.
fn Session.check_report(self, at: Int, report: Report) {
  known = @known(at)
  deleted = @model.deleted(known)
  for other, laptop in @laptops {
    participant = laptop.document.me()
    member = @laptops[at].document.ledger.members.get(participant) else continue
    holdup = report.holdups.first_where(each => each.participant == participant)
    unseen = deleted.difference(@model.deleted(@known(other)))
    if other == at or member.has_left or @refuses(at, other) {
      expect (holdup?.unacknowledged else 0) + (holdup?.in_transit else 0) == 0
    } else {
      expect unseen.size <= (holdup?.unacknowledged else 0) <= report.awaiting_edits
    }
  }

  blamed = report.holdups.sum(holdup => holdup.unacknowledged + holdup.in_transit)
  pins = report.holdups.sum(holdup => holdup.cursor + holdup.comments)
  expect report.awaiting_edits <= blamed
  expect 0 <= report.pinned <= @model.pinned(known).size <= pins
}

// It's exact, unless the old copy has stopped waiting for the other and forgotten what that lacks.
fn Session.check_lost_work(self, old_at: Int, current_at: Int) {
  document = @laptops[old_at].document
  current = @laptops[current_at].document
  me = document.me()
  shared = current.ledger.applied.count(me)
  is_exact = document.mailbox.digest_at(me, shared, document.ledger.applied) is not none
  expect is_exact or @refuses(old_at, current_at) or @has_left(current_at)

  had = if is_exact { @known(current_at) } else { Set<Int>() }
  marks = Set.of(@model.letters(had).map(letter => letter.mark))
  var texts = List<LostText>(), follows_lost = false
  for position, letter in @model.visible(@known(old_at)) {
    is_lost = letter.mark.author == u64(me) and not marks.has(letter.mark)
    if is_lost and not follows_lost { texts.push(LostText { position, text: "" }) }
    if is_lost { texts[texts.size - 1].text.push_char(letter.char) }
    follows_lost = is_lost
  }

  open = document.comments().filter(each => each.id.author == me and not had.has(event_of(each)))
  expect document.lost_work(current) == LostWork { texts, comments: open }
}

// Brings everyone online, by way of one participant alone, after which only pins keep anything.
fn Session.finish(edit self) {
  for old_at in 0..@laptops.size {
    for current_at in 0..@laptops.size { @check_lost_work(old_at, current_at) }
  }

  if @model.events.any(event => event.action is :expelled(_)) {
    @finish_in_groups()
    return
  }

  hub = @active()[0]
  for _ in 0..2 {
    for at in 0..@laptops.size { @receive(hub, @parcel(at, hub)) }
    for at in 0..@laptops.size { @receive(at, @parcel(hub, at)) }
  }

  for at in @active() {
    expect @known(at).size == @model.events.size
    expect @laptops[at].document.comments() == @laptops[hub].document.comments()
    @check_keeps_only_pins(at)
  }
}

fn Session.check_keeps_only_pins(edit self, at: Int) {
  @collect(at)
  document = @laptops[at].document
  expect document.tombstone_count() == @model.pinned(@known(at)).size
  expect document.report().pinned == document.tombstone_count()
  expect document.mailbox.edits_beyond(Version.new()).is_empty()
}

// Everyone hears everyone until nothing is new. A laptop then has every edit of each one that it
// takes to remain, and waits for nobody, unless one of those takes it to be out.
fn Session.finish_in_groups(edit self) {
  everyone = List.filled_by(@laptops.size, at => at)
  loop {
    before = everyone.map(at => @known(at))
    for at in @active() {
      for from in everyone { @hear_from(at, from) }
    }

    if everyone.map(at => @known(at)) == before { break }
  }

  for at in @active() {
    remaining = everyone.filter(other => not @refuses(at, other))
    expect remaining.all(other => @refuses(other, at) or @known(at).has_all(@known(other)))
    if remaining.all(other => not @refuses(other, at)) { @check_keeps_only_pins(at) }
  }
}

fn random_step(edit rng: random.Rng) -> Step {
  a = u8(rng.below(256))
  b = u8(rng.below(256))
  match rng.below(100) {
    0..=24 => :insert(a, b)
    25..=34 => :delete(a, b)
    35..=36 => :invite
    37..=44 => :post_news
    45..=49 => :post_update(a)
    50..=64 => :deliver(a % 8)
    65..=74 => :collect
    75..=78 => :move_cursor(a)
    79 => :hide_cursor
    80..=83 => :comment(a, b)
    84..=85 => :resolve(a)
    86 if a < 128 => :leave
    87..=88 => :restart
    89..=91 => :undo
    else => :hear_from(a)
  }
}

test "any short session agrees with the model" (steps: List<(u8, Step)>) {
  var session = Session.new()
  session.step(0, :insert(0, 2))
  session.step(0, :invite)
  for (laptop, step) in steps { session.step(laptop, step) }
  session.finish()
}

// With so few characters, most edits are concurrent with another at the same place.
test "long sessions on a very short text agree with the model" {
  set_time_limit(120s)
  var rng = random.new(each(0..60)), session = Session.new()
  for _ in 0..2 { session.step(0, :invite) }
  for _ in 0..150 {
    laptop = u8(rng.below(3))
    is_long = session.laptops[laptop].document.length() > 3
    session.step(laptop, match rng.below(10) {
      0..=3 if is_long => :delete(u8(rng.below(256)), 0)
      0..=3 => :insert(u8(rng.below(256)), u8(rng.below(3)))
      else => :hear_from(u8(rng.below(3)))
    })

    session.step(laptop, :collect)
  }

  session.finish()
}

// Most of these undos come after the first deleted character has been collected, and often after
// its neighbors have been too.
test "late undos on a short text agree with the model" {
  set_time_limit(120s)
  var rng = random.new(each(0..60)), session = Session.new()
  for _ in 0..2 { session.step(0, :invite) }
  for _ in 0..150 {
    laptop = u8(rng.below(3))
    is_long = session.laptops[laptop].document.length() > 5
    is_waiting = laptop == 0 and session.laptops[0].undoable is not none
    session.step(laptop, match rng.below(20) {
      0 => :move_cursor(u8(rng.below(256)))
      1 => :undo
      2..=7 if is_long and not is_waiting => :delete(u8(rng.below(256)), u8(rng.below(3)))
      2..=7 => :insert(u8(rng.below(256)), u8(rng.below(2)))
      else => :hear_from(u8(rng.below(3)))
    })

    session.step(laptop, :collect)
  }

  for laptop in 0..3 { session.step(u8(laptop), :undo) }
  session.finish()
}

test "long sessions agree with the model" {
  set_time_limit(120s)
  var rng = random.new(each(0..30)), session = Session.new()
  for _ in 0..2 { session.step(0, :invite) }
  for _ in 0..200 { session.step(u8(rng.below(256)), random_step(edit rng)) }
  session.finish()
}

// Guests and expulsions are common here, and so are edits that reach only some of the others.
fn stormy_step(edit rng: random.Rng) -> Step {
  match rng.below(100) {
    0..=2 => :expel(u8(rng.below(256)))
    3..=5 => :invite
    6..=15 => :post_news
    16..=25 => :deliver(u8(rng.below(4)))
    else => random_step(edit rng)
  }
}

test "sessions in which anyone expels anyone agree with the model" {
  set_time_limit(120s)
  var rng = random.new(each(0..150)), session = Session.new()
  for _ in 0..2 + rng.below(2) { session.step(0, :invite) }
  for _ in 0..100 { session.step(u8(rng.below(256)), stormy_step(edit rng)) }
  session.finish()
}

// Returns the copies from a random session, caught with edits still on their way, for
// tests/tampering.tests to damage. Half end with enough scattered typing to fill several pages.
pub fn busy_copies(edit rng: random.Rng) -> List<Document>
    fails DamagedSave | EditError | MergeError {
  var session = Session.new()
  for _ in 0..2 { session.step(0, :invite) }
  is_stormy = rng.chance(0.5)
  for _ in 0..rng.below(60) {
    step = if is_stormy { stormy_step(edit rng) } else { random_step(edit rng) }
    session.step(u8(rng.below(256)), step)
  }

  var copies = session.laptops.map(laptop => Document.load(laptop.document.save()))
  edit typist = copies[session.active()[0]]
  for _ in 0..rng.below(2) * 50 { typist.insert(rng.below(typist.length() + 1), "é") }
  copies
}
