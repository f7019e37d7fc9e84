// Runs laptops that go back to any of their saves, on a network that loses, repeats, reorders and
// misdirects updates. Each one's edits are kept whole on the side, to say which copies really
// clash.

import random
import tombstones { Document, MergeError, Participant }
import ../src/edits { Edit }
import ../src/ids { CharId, Span }
import ../src/update { Update }

const max_laptops = 5

// Every edit that a copy has applied, by author.
type Histories = Map<Participant, List<Edit>>

fn clashing(one: Histories, other: Histories) -> List<Participant> {
  one.filter_map((author, mine) => {
    theirs = try other.get(author)
    shared = min(mine.size, theirs.size)
    if mine[..shared] == theirs[..shared] { none } else { author }
  })
}

// A deletion or a comment, and the insertions that typed the characters which it names in one copy.
data Selection { made: Edit, insertions: List<Edit> }

fn selection_in(histories: Histories, made: Edit) -> Selection? {
  spans = match made.change {
    :delete(deleted) => deleted
    :comment(note) => note.spans
    else => return none
  }

  insertions =
    spans.flat_map(span => histories[span.first.author].filter(each => has_typed(each, span)))
  Selection { made, insertions }
}

fn has_typed(made: Edit, span: Span) -> Bool {
  made.change is :insert(insertion)
    and insertion.time < span.end().time
    and span.first.time < insertion.time + insertion.text.char_count()
}

// A save or an update, and what its copy had applied.
data Snapshot { bytes: List<u8>, histories: Histories }

// An author's edits clash, and the update has what it takes to tell. If the sender has more of
// them, that's the first that the receiver lacks, which may have been collected if it has gone
// back.
fn shows_clash(update: Snapshot, author: Participant, receiver: Histories) -> Bool {
  if not clashing(receiver, update.histories).has(author) { return false }

  decoded = Update.decode(update.bytes) else panic("an update decodes")
  next = update.histories[author].get(receiver[author].size) else return true
  decoded.edits.has(next)
}

type Laptop {
  document: Document,
  histories: Histories = Map(),

  // Its own position in the list of laptops, its inviter's, and so on.
  lineage: List<Int>,

  // Its inviter's edits, up to and including the invitation.
  origin: List<Edit> = [],

  // Each backup comes with the number of things that had been sent by then.
  backups: List<(Snapshot, Int)> = [],
  sent_count: Int = 0,

  // It has gone back to a save from before it sent something.
  has_reneged: Bool = false,
}

// Records the edits that have just been applied, which an update for a stranger lists.
fn Laptop.note_edits(edit self) {
  update = Update.decode(@document.update_for(Participant(0))) else panic("an update decodes")
  for applied in update.edits {
    edit history = @histories.get_or_insert(applied.id.author, [])
    if applied.id.number > history.size { history.push(applied) }
  }
}

fn Laptop.back_up(edit self) {
  @backups.push((Snapshot { bytes: @document.save(), histories: @histories }, @sent_count))
}

fn Laptop.restore(edit self, pick: Int) {
  (backup, sent_count) = @backups[pick]
  @document = Document.load(backup.bytes)
  @histories = backup.histories
  if sent_count < @sent_count { @has_reneged = true }
}

// Returns an update for a peer, or the news if there's none.
fn Laptop.send(edit self, peer: Participant?) -> Snapshot {
  @sent_count += 1
  bytes = if peer is some(to) { @document.update_for(to) } else { @document.take_news() }
  Snapshot { bytes, histories: @histories }
}

fn Laptop.make_edit(edit self, edit rng: random.Rng) {
  if @document.has_left() { return }

  length = @document.length()
  at = rng.below(length + 1)
  match rng.below(20) {
    0..=6 if at < length => @document.delete(at, at + 1)
    7..=8 => @document.move_cursor(at)
    9 if at < length => @document.add_comment(at, length, "Why?")
    10 if rng.chance(0.5) => @document.leave()
    11..=13 => _ = @document.undo() catch :nothing_to_undo {}
    else => @document.insert(at, "{Char(u8('a' + rng.below(26)))}".repeat(1 + rng.below(2)))
  }

  @note_edits()
}

// Expels any other member, whether or not they've left or are expelled already.
fn Laptop.expel(edit self, edit rng: random.Rng) {
  others = @document.members().filter(member => member.participant != @document.me())
  if @document.has_left() or others.is_empty() { return }

  @document.expel(others[rng.below(others.size)].participant)
  @note_edits()
}

fn has_expulsion(histories: Histories) -> Bool {
  histories.any((_, edits) => edits.any(made => made.change is :expel(_)))
}

// All that this laptop's own edits wrote, from where they part from another's, is listed as lost.
fn Laptop.check_lost_work(self, current: Laptop) {
  me = @document.me()
  mine = @histories.get(me) else return
  theirs = current.histories.get(me) else List<Edit>()
  var shared = 0
  while shared < mine.size and theirs.get(shared) == mine[shared] { shared += 1 }

  work = @document.lost_work(current.document)
  var listed = work.texts.flat_map(lost => lost.text.char_list())
  for made in mine[shared..] {
    if made.change is :comment(_) { expect work.comments.any(comment => comment.id == made.id) }
    :insert(insertion) = made.change else continue
    for offset, char in insertion.text.char_list() {
      if @has_deleted(CharId { time: insertion.time + offset, author: me }) { continue }
      _ = listed.remove(listed.find(char) else panic("a lost character isn't listed"))
    }
  }
}

// Each deletion in these sessions is of one character.
fn Laptop.has_deleted(self, id: CharId) -> Bool {
  @histories.any(
    (_, edits) => edits.any(made => made.change is :delete(spans) and spans[0].first == id)
  )
}

type World {
  laptops: List<Laptop>,
  network: List<Snapshot> = [],

  // Each one as it was in its author's copy.
  selections: List<Selection> = [],
}

fn World.new() -> World {
  var founder = Laptop { document: Document.new("plan", "founder"), lineage: [0] }
  founder.document.insert(0, "AB")
  founder.note_edits()
  founder.back_up()
  World { laptops: [founder] }
}

fn World.make_edit(edit self, at: Int, edit rng: random.Rng) {
  @laptops[at].make_edit(edit rng)
  @note_selection(at)
}

// Records a laptop's latest edit, if that's a deletion or a comment.
fn World.note_selection(edit self, at: Int) {
  laptop = @laptops[at]
  made = laptop.histories.get(laptop.document.me())?.last() else return
  if selection_in(laptop.histories, made) is some(selection) { @selections.push(selection) }
}

// Each deletion and comment that a laptop has applied is on the characters that its author chose.
fn World.check_selections(self, at: Int) {
  histories = @laptops[at].histories
  for _, edits in histories {
    for made in edits {
      if selection_in(histories, made) is some(selection) { expect @selections.has(selection) }
    }
  }
}

fn World.invite(edit self, at: Int, name: Str) {
  if @laptops.size == max_laptops or @laptops[at].document.has_left() { return }

  lineage = @laptops[at].lineage + [@laptops.size]
  edit host = @laptops[at]
  document = host.document.invite(name)
  host.note_edits()
  host.sent_count += 1
  origin = copy host.histories[host.document.me()]
  var guest = Laptop { document, histories: host.histories, lineage, origin }
  for other in @laptops {
    expect (other.document.me() == guest.document.me()) == (other.origin == guest.origin)
  }

  guest.back_up()
  @laptops.push(guest)
}

// Merges an update, and returns the error if it's refused, which has to be for a true reason.
fn World.receive(edit self, at: Int, update: Snapshot) -> ignorable MergeError? {
  before = @laptops[at].document.save()
  var refusal: MergeError? = none
  @laptops[at].document.merge(update.bytes) catch error { refusal = error }
  @laptops[at].note_edits()
  @check_selections(at)

  laptop = @laptops[at]
  if refusal is some(error) {
    expect error is :invalid_edit or laptop.document.save() == before
    expect match error {
      :diverged(author) =>
        author != laptop.document.me() and clashing(laptop.histories, update.histories).has(author)
      :old_backup => laptop.lineage.any(each => @laptops[each].has_reneged)
      :invalid_edit => @laptops.any(each => each.has_reneged)
      :has_left => laptop.document.has_left()
      :expelled(who) =>
        has_expulsion(if who == laptop.document.me() { update.histories } else { laptop.histories })
      :damaged | :other_document => false
    }
  }

  for other in @laptops {
    expect other.histories != laptop.histories or other.document.text() == laptop.document.text()
  }

  refusal
}

fn World.hear(edit self, at: Int, from: Int) -> ignorable MergeError? {
  peer = @laptops[at].document.me()
  update = @laptops[from].send(peer)
  sender = @laptops[from].document.me()
  is_clash_shown = shows_clash(update, sender, @laptops[at].histories)
  refusal = @receive(at, update)

  // A leaver never hears a reply, so this one merge has to tell whether the handover worked.
  if @laptops[from].document.has_left() {
    expect refusal is not none or @laptops[at].histories.get(sender) == update.histories[sender]
    expect not is_clash_shown
      or refusal == :diverged(sender)
      or refusal is some(:has_left | :expelled(_) | :old_backup)
  }

  refusal
}

// Syncs both ways until a merge is refused, or neither copy has anything new.
fn World.sync(edit self, a: Int, b: Int) {
  loop {
    before = [@laptops[a].histories, @laptops[b].histories]
    refusals = [@hear(a, b), @hear(b, a)].filter_map(refusal => refusal)
    if not clashing(before[0], before[1]).is_empty() {
      expect refusals.any(error => error is :diverged(_) | :old_backup | :has_left | :expelled(_))
    }

    if not refusals.is_empty() { return }
    if before == [@laptops[a].histories, @laptops[b].histories] { break }
  }

  expect @laptops[a].histories == @laptops[b].histories
  expect @laptops[a].document.text() == @laptops[b].document.text()
}

fn World.step(edit self, edit rng: random.Rng, restore_chance: F64) {
  at = rng.below(@laptops.size)
  other = rng.below(@laptops.size)
  if rng.chance(restore_chance) {
    pick = rng.below(@laptops[at].backups.size)
    @laptops[at].restore(pick)
  }

  match rng.below(100) {
    0..=29 => @make_edit(at, edit rng)
    30..=33 => @invite(at, "guest {rng.below(4)}")
    34..=39 => @laptops[at].back_up()
    40..=42 => @laptops[at].document = Document.load(@laptops[at].document.save())
    43..=50 => {
      peer = if rng.chance(0.7) { none } else { @laptops[other].document.me() }
      @network.push(@laptops[at].send(peer))
    }
    51..=60 => if rng.choice(@network) is some(update) { @receive(at, update) }
    61..=66 => @hear(at, other)
    67..=81 => @laptops[at].document.collect()
    else => @sync(at, other)
  }
}

fn run(seed: Int, restore_chance: F64, expels: Bool = false) {
  var rng = random.new(seed), world = World.new()
  for _ in 0..rng.below(3) { world.invite(0, "guest") }
  for _ in 0..100 {
    world.step(edit rng, restore_chance)
    if expels and rng.chance(0.03) {
      at = rng.below(world.laptops.size)
      world.laptops[at].expel(edit rng)
    }
  }

  for laptop in world.laptops {
    for current in world.laptops { laptop.check_lost_work(current) }
  }

  for a in 0..world.laptops.size {
    for b in 0..a { world.sync(a, b) }
  }
}

test "copies that sync show the same text or refuse, whatever saves anyone goes back to" {
  set_time_limit(120s)
  run(each(0..150), each(0.02, 0.1))
}

test "nothing is refused if everyone goes on from their latest save" {
  set_time_limit(120s)
  run(each(0..100), 0.0)
}

test "the same holds when members are expelled, except that `expelled` may be the refusal" {
  set_time_limit(120s)
  run(each(0..100), each(0.0, 0.05), expels: true)
}

// The founder keeps going back to one save and typing, so many characters share an id. The others
// comment on those and delete them, and seldom sync both ways, so few clashes are found in time.
fn World.hasty_step(edit self, edit rng: random.Rng) {
  at = rng.below(@laptops.size)
  guest = 1 + rng.below(@laptops.size - 1)
  match rng.below(100) {
    0..=14 => {
      if rng.chance(0.5) or @laptops[0].document.has_left() { @laptops[0].restore(0) }
      @laptops[0].document.insert(0, "{Char(u8('a' + rng.below(26)))}")
      @laptops[0].note_edits()
    }
    15..=34 => @hear(guest, 0)
    35..=49 => @select(guest, edit rng)
    50..=55 => @make_edit(at, edit rng)
    56..=57 => {
      @laptops[guest].document.leave()
      @laptops[guest].note_edits()
    }
    58..=63 => @laptops[guest].restore(0)
    64..=73 => @network.push(@laptops[guest].send(none))
    74..=75 => @network.push(@laptops[guest].send(@laptops[at].document.me()))
    76..=88 => if rng.choice(@network.last_items(3)) is some(update) { @receive(at, update) }
    89..=95 => @hear(at, guest)
    else => @settle()
  }
}

// Comments on the first character, or deletes it.
fn World.select(edit self, at: Int, edit rng: random.Rng) {
  edit document = @laptops[at].document
  if document.has_left() or document.length() == 0 { return }

  if rng.chance(0.5) { document.add_comment(0, 1, "Why?") } else { document.delete(0, 1) }
  @laptops[at].note_edits()
  @note_selection(at)
}

// Everyone syncs with the founder, and collects.
fn World.settle(edit self) {
  for _ in 0..2 {
    for guest in 1..@laptops.size { @sync(0, guest) }
  }

  for edit laptop in @laptops { laptop.document.collect() }
}

fn run_hasty(seed: Int) {
  var rng = random.new(seed), world = World.new()
  for _ in 0..2 + rng.below(2) { world.invite(0, "guest") }
  world.settle()
  for edit laptop in world.laptops {
    laptop.backups.clear()
    laptop.back_up()
  }

  for _ in 0..60 { world.hasty_step(edit rng) }
}

test "edits only land on what their authors chose, whatever saves anyone goes back to" {
  set_time_limit(120s)
  run_hasty(each(0..2000))
}
