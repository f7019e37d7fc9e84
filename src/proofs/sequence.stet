// Why a sequence's pages agree with its plain list of cells.

part of sequence

spec fn cells_in(runs: [Run]) -> [Cell] { runs.flat_map(run => run.cells()) }

spec fn cells_on(pages: [List<Run>], order: [Int]) -> [Cell] {
  opaque
  order.flat_map(page => cells_in(pages.get(page) else []))
}

spec fn width_of(runs: [Run]) -> Int { runs.sum(run => run.width()) }

spec fn Sequence.is_gap(self, gap: Gap) -> Bool {
  0 <= gap.page < @pages.size and 0 <= gap.slot <= @pages[gap.page].size
}

spec fn Sequence.is_before_run(self, gap: Gap) -> Bool {
  @is_gap(gap) and gap.slot < @pages[gap.page].size
}

spec fn Sequence.is_spot(self, spot: Spot) -> Bool {
  @is_before_run(spot.gap) and 0 <= spot.offset < @pages[spot.gap.page][spot.gap.slot].span.length
}

spec fn Sequence.is_spot_of(self, spot: Spot, id: CharId) -> Bool {
  if not @is_spot(spot) { return false }

  first = @pages[spot.gap.page][spot.gap.slot].span.first
  id.author == first.author and id.time == first.time + spot.offset
}

// The cells on each side of a gap.
spec fn Sequence.left(self, gap: Gap) -> [Cell] {
  require @is_gap(gap)

  cells_on(@pages, @outline.order[..@outline.ranks[gap.page]])
    + cells_in(@pages[gap.page][..gap.slot])
}

spec fn Sequence.right(self, gap: Gap) -> [Cell] {
  require @is_gap(gap)

  cells_in(@pages[gap.page][gap.slot..])
    + cells_on(@pages, @outline.order[@outline.ranks[gap.page] + 1..])
}

spec fn Sequence.index_of(self, spot: Spot) -> Int {
  require @is_spot(spot)

  @left(spot.gap).size + spot.offset
}

// A run's text is in the store, its ids are new, and no count will overflow.
spec fn Sequence.can_take(self, run: Run) -> Bool {
  run.is_in(@store)
    and @cells().size + run.span.length <= Size.largest()
    and every cell in @cells() { not run.span.has(cell.id) }
}

spec fn is_on(pages: [List<Run>], id: CharId) -> Bool {
  any runs in pages {
    any run in runs { run.span.has(id) }
  }
}

spec fn is_isolated(pages: [List<Run>], id: CharId) -> Bool {
  every runs in pages {
    every run in runs { run.span.length == 1 or not run.span.has(id) }
  }
}

spec fn has_start(runs: [Run], id: CharId) -> Bool {
  any run in runs { run.span.first == id }
}

// The directory has each run's first id and nothing else, and no two runs share an id.
spec fn is_listed(pages: [List<Run>], directory: Directory) -> Bool {
  opaque
  every page, runs in pages {
    every slot, run in runs {
      directory.page_of(run.span.first) == page
        and every earlier in 0..slot { runs[earlier].span.first != run.span.first }
        and every id: CharId {
          not run.span.has(id) or id == run.span.first or directory.page_of(id) is none
        }
    }
  }
    and every id: CharId {
      if directory.page_of(id) is some(page) {
        0 <= page < pages.size and has_start(pages[page], id)
      }
    }
}

// The visible characters among `length` from `first` have been deleted, and nothing else changed.
spec fn is_buried(now: [Cell], was: [Cell], first: CharId, length: Int, deletion: EditId) -> Bool {
  now.size == was.size and every at, cell in was {
    is_hit = cell.id.author == first.author and first.time <= cell.id.time < first.time + length
    now[at]
      == if is_hit and cell.state is :visible(_) {
        Cell { ..cell, state: :deleted(deletion) }
      } else {
        cell
      }
  }
}

proof fn runs_cut(runs: [Run], at: Int) {
  require 0 <= at <= runs.size
  claim cells_in(runs) == cells_in(runs[..at]) + cells_in(runs[at..])
}

proof fn pages_around(pages: [List<Run>], order: [Int], rank: Int) {
  require 0 <= rank < order.size, 0 <= order[rank] < pages.size

  spec here = cells_in(pages[order[rank]])
  claim cells_on(pages, order[..rank + 1]) == cells_on(pages, order[..rank]) + here
  claim cells_on(pages, order[rank..]) == here + cells_on(pages, order[rank + 1..])
  claim cells_on(pages, order)
    == cells_on(pages, order[..rank]) + here + cells_on(pages, order[rank + 1..])
}

proof fn pages_same(was: [List<Run>], now: [List<Run>], order: [Int]) {
  require every page in order { was.get(page) == now.get(page) }
  claim cells_on(was, order) == cells_on(now, order)
}

proof fn Sequence.is_cut_at(self, gap: Gap) {
  require @is_gap(gap)
  claim @cells() == @left(gap) + @right(gap)

  runs_cut(@pages[gap.page], gap.slot)
}

proof fn Sequence.has_run_at(self, gap: Gap) {
  require @is_before_run(gap)

  spec run = @pages[gap.page][gap.slot]
  spec next = Gap { ..gap, slot: gap.slot + 1 }
  claim @left(next) == @left(gap) + run.cells() and @right(gap) == run.cells() + @right(next)
  claim @cells() == @left(gap) + run.cells() + @right(next)

  @is_cut_at(gap)
}

// The end of a page is the start of the next.
proof fn Sequence.turns_page(self, gap: Gap) {
  require @is_gap(gap), gap.slot == @pages[gap.page].size
  claim if @outline.order.get(@outline.ranks[gap.page] + 1) is some(page) {
    @left(Gap { page, slot: 0 }) == @left(gap) and @right(Gap { page, slot: 0 }) == @right(gap)
  } else {
    @right(gap) == []
  }

  rank = @outline.ranks[gap.page]
  pages_around(@pages, @outline.order, rank)
  if rank + 1 < @pages.size { pages_around(@pages, @outline.order, rank + 1) }
}

// Some runs of one page have been replaced.
proof fn Sequence.splices(self, now: [List<Run>], page: Int, start: Int, end: Int, runs: [Run]) {
  require 0 <= page < @pages.size == now.size, 0 <= start <= end <= @pages[page].size
  require every other in 0..now.size { other == page or now[other] == @pages[other] }
  require now[page] == @pages[page][..start] + runs + @pages[page][end..]

  spec rank = @outline.ranks[page]
  spec left = @left(Gap { page, slot: start }) + cells_in(runs)
  spec right = @right(Gap { page, slot: end })
  claim cells_on(now, @outline.order) == left + right
  claim cells_on(now, @outline.order[..rank]) + cells_in(now[page][..start + runs.size]) == left
  claim cells_in(now[page][start + runs.size..]) + cells_on(now, @outline.order[rank + 1..])
    == right
  claim width_of(now[page])
    == width_of(@pages[page]) + width_of(runs) - width_of(@pages[page][start..end])

  was = @pages[page]
  pages_same(@pages, now, @outline.order[..rank])
  pages_same(@pages, now, @outline.order[rank + 1..])
  pages_around(now, @outline.order, rank)
  runs_cut(now[page], start + runs.size)
  prove was == was[..start] + was[start..end] + was[end..]
}

// The runs of a page from `kept` on have moved to a new page, which follows it.
proof fn Sequence.divides(
  self,
  now: [List<Run>],
  outline: Outline,
  page: Int,
  kept: Int,
  slot: Int,
) {
  spec added = @pages.size
  spec rank = @outline.ranks[page]

  require @is_gap(Gap { page, slot }), 0 <= kept <= @pages[page].size, now.size == added + 1
  require outline.order == @outline.order[..rank + 1] + [added] + @outline.order[rank + 1..]
  require every other in 0..added { other == page or now[other] == @pages[other] }
  require now[page] == @pages[page][..kept], now[added] == @pages[page][kept..]

  claim outline.ranks[page] == rank and outline.ranks[added] == rank + 1
  claim cells_on(now, outline.order) == @cells()
  claim @left(Gap { page, slot })
    == if slot <= kept {
      cells_on(now, outline.order[..rank]) + cells_in(now[page][..slot])
    } else {
      cells_on(now, outline.order[..rank + 1]) + cells_in(now[added][..slot - kept])
    }

  prove outline.order[rank] == page and outline.order[rank + 1] == added
  pages_same(@pages, now, @outline.order[..rank])
  pages_same(@pages, now, @outline.order[rank + 1..])
  pages_around(@pages, @outline.order, rank)
  pages_around(now, outline.order, rank)
  runs_cut(@pages[page], kept)
}

proof fn runs_count(runs: [Run]) {
  claim letters_in(cells_in(runs)).size == width_of(runs)
  decreases runs.size

  if runs.last() is some(last) {
    runs_count(runs[..runs.size - 1])
    last.letters_up_to(last.span.length)
  }
}

proof fn Sequence.counts_pages(self, rank: Int) {
  require 0 <= rank <= @pages.size
  claim letters_in(cells_on(@pages, @outline.order[..rank])).size == @outline.weight_before(rank)
  decreases rank

  if rank == 0 {} else {
    runs = @pages[@outline.order[rank - 1]]
    @counts_pages(rank - 1)
    runs_count(runs)
  }
}

proof fn Sequence.adds_up(self) {
  claim @letters().size == @outline.total

  @counts_pages(@pages.size)
  @outline.adds_up()
}

pub proof fn Sequence.has_unique_letters(self) {
  claim every at, letter in @letters() {
    every earlier in 0..at { @letters()[earlier].id != letter.id }
  }

  plain.letters_are_unique(@cells())
}

pub proof fn Sequence.counts_add_up(self) {
  claim @letters().size + @tombstone_count == @cells().size

  @adds_up()
}

proof fn Sequence.counts_left(self, gap: Gap) {
  require @is_gap(gap)

  spec rank = @outline.ranks[gap.page]
  claim letters_in(@left(gap)).size
    == @outline.weight_before(rank) + width_of(@pages[gap.page][..gap.slot])

  @counts_pages(rank)
  runs_count(@pages[gap.page][..gap.slot])
}

proof fn Sequence.page_fits(self, page: Int, slot: Int) {
  require @is_gap(Gap { page, slot })
  claim width_of(@pages[page])
    == width_of(@pages[page][..slot]) + width_of(@pages[page][slot..])
    <= @outline.total

  end = Gap { page, slot: @pages[page].size }
  @counts_pages(@outline.ranks[page])
  @is_cut_at(end)
  @adds_up()
}

// Where the visible characters of the run that follows a gap are in the text.
proof fn Sequence.letters_at(self, gap: Gap) {
  require @is_before_run(gap)

  spec run = @pages[gap.page][gap.slot]
  spec start = letters_in(@left(gap)).size
  claim start + run.width() <= @letters().size
  claim every at in start..start + run.width() {
    letter = @letters()[at]
    letter.id.author == run.span.first.author
      and letter.id.time == run.span.first.time + at - start
      and run.state_at(at - start) == :visible(letter.char)
  }

  @has_run_at(gap)
  run.letters_up_to(run.span.length)
  plain.letters_join(@left(gap), run.cells())
  plain.letters_join(@left(gap) + run.cells(), @right(Gap { ..gap, slot: gap.slot + 1 }))
}

// They aren't anywhere else.
proof fn Sequence.letters_elsewhere(self, gap: Gap) {
  require @is_before_run(gap)

  spec run = @pages[gap.page][gap.slot]
  spec start = letters_in(@left(gap)).size
  claim every at, letter in @letters() {
    not run.span.has(letter.id) or start <= at < start + run.width()
  }

  right = @right(Gap { ..gap, slot: gap.slot + 1 })
  @has_run_at(gap)
  @only_run_has(gap)
  run.letters_up_to(run.span.length)
  plain.letters_join(@left(gap) + run.cells(), right)
  plain.letters_are(@left(gap))
  plain.letters_are(right)
}

// No cell outside a run has one of its ids.
proof fn Sequence.only_run_has(self, gap: Gap) {
  require @is_before_run(gap)

  spec run = @pages[gap.page][gap.slot]
  spec right = @right(Gap { ..gap, slot: gap.slot + 1 })
  claim every cell in @left(gap) { not run.span.has(cell.id) }
  claim every cell in right { not run.span.has(cell.id) }
  claim every cell in @cells() { not run.span.has(cell.id) or run.cells().has(cell) }

  @has_run_at(gap)
  run.has_its_ids()
}

proof fn Sequence.cell_at(self, spot: Spot) {
  require @is_spot(spot)

  spec run = @pages[spot.gap.page][spot.gap.slot]
  spec at = @index_of(spot)
  claim at < @cells().size and @cells()[at] == run.cells()[spot.offset]
  claim letters_in(@cells()[..at]).size
    == letters_in(@left(spot.gap)).size + min(spot.offset, run.width())

  @has_run_at(spot.gap)
  prove @cells()[..at] == @left(spot.gap) + run.cells()[..spot.offset]
  run.letters_up_to(spot.offset)
}

proof fn Sequence.holds_run(self, gap: Gap) {
  require @is_before_run(gap)

  spec run = @pages[gap.page][gap.slot]
  claim every id: CharId { not run.span.has(id) or @holds(id) }

  @has_run_at(gap)
  run.has_its_ids()
}

proof fn runs_have(runs: [Run], id: CharId) {
  claim has_id(cells_in(runs), id) == any run in runs { run.span.has(id) }
  decreases runs.size

  if runs.last() is some(last) {
    runs_have(runs[..runs.size - 1], id)
    last.has_its_ids()
  }
}

proof fn pages_have(pages: [List<Run>], order: [Int], id: CharId) {
  require every page in order { 0 <= page < pages.size }
  claim has_id(cells_on(pages, order), id) == any page in order {
    any run in pages[page] { run.span.has(id) }
  }

  decreases order.size

  if order.last() is some(last) {
    pages_have(pages, order[..order.size - 1], id)
    runs_have(pages[last], id)
  }
}

proof fn Sequence.is_on_a_page(self, id: CharId) {
  claim @holds(id) == is_on(@pages, id)

  pages_have(@pages, @outline.order, id)
}

proof fn Sequence.is_apart_from(self, span: Span) {
  require every cell in @cells() { not span.has(cell.id) }
  claim every id: CharId { not span.has(id) or not is_on(@pages, id) } by { @is_on_a_page(id) }
}

proof fn lists_same(was: [List<Run>], now: [List<Run>], directory: Directory) {
  require is_listed(was, directory), now.size == was.size
  require every page, runs in was {
    now[page].size == runs.size and every slot, run in runs { now[page][slot].span == run.span }
  }

  claim is_listed(now, directory)
}

// A run has been lengthened by a span of new ids.
proof fn lists_longer(
  was: [List<Run>],
  now: [List<Run>],
  directory: Directory,
  page: Int,
  slot: Int,
  span: Span,
) {
  require is_listed(was, directory), 0 <= page < was.size == now.size
  require every other in 0..now.size { other == page or now[other] == was[other] }
  require 0 <= slot < was[page].size == now[page].size
  require every other, run in was[page] { other == slot or now[page][other] == run }
  require now[page][slot].span.first == was[page][slot].span.first
  require every id: CharId {
    not now[page][slot].span.has(id) or was[page][slot].span.has(id) or span.has(id)
  }

  require every id: CharId { not span.has(id) or not is_on(was, id) }
  claim is_listed(now, directory)
}

// A run of new ids has been added.
proof fn lists_new(
  was: [List<Run>],
  now: [List<Run>],
  before: Directory,
  after: Directory,
  page: Int,
  slot: Int,
) {
  require is_listed(was, before), 0 <= page < was.size == now.size
  require every other in 0..now.size { other == page or now[other] == was[other] }
  require 0 <= slot < now[page].size,
    now[page] == was[page][..slot] + [now[page][slot]] + was[page][slot..]

  spec span = now[page][slot].span

  require every id: CharId { not span.has(id) or not is_on(was, id) }
  require every id: CharId {
    after.page_of(id) == if id == span.first { some(page) } else { before.page_of(id) }
  }

  claim is_listed(now, after)
}

proof fn lists_split(
  was: [List<Run>],
  now: [List<Run>],
  before: Directory,
  after: Directory,
  page: Int,
  slot: Int,
  left: Run,
  right: Run,
) {
  require is_listed(was, before), 0 <= page < was.size == now.size
  require every other in 0..now.size { other == page or now[other] == was[other] }
  require 0 <= slot < was[page].size,
    now[page] == was[page][..slot] + [left, right] + was[page][slot + 1..]

  spec whole = was[page][slot].span

  require left.span.first == whole.first, left.span.length + right.span.length == whole.length
  require right.span.first.author == whole.first.author,
    right.span.first.time == whole.first.time + left.span.length
  require every id: CharId {
    after.page_of(id) == if id == right.span.first { some(page) } else { before.page_of(id) }
  }

  claim is_listed(now, after)

  prove every other, runs in was {
    every at, run in runs {
      (other == page and at == slot) or not run.span.has(right.span.first)
    }
  }

  prove every other, run in was[page] {
    now[page][other + Int(other > slot)].span.first == run.span.first
  }

  prove now[page][slot] == left and now[page][slot + 1] == right
}

proof fn lists_moved(
  was: [List<Run>],
  now: [List<Run>],
  before: Directory,
  after: Directory,
  page: Int,
  kept: Int,
) {
  spec added = was.size

  require is_listed(was, before),
    0 <= page < added,
    0 <= kept <= was[page].size,
    now.size == added + 1
  require every other in 0..added { other == page or now[other] == was[other] }
  require now[page] == was[page][..kept], now[added] == was[page][kept..]
  require every id: CharId {
    after.page_of(id) == if has_start(now[added], id) { some(added) } else { before.page_of(id) }
  }

  claim is_listed(now, after)

  prove every id: CharId { not has_start(now[added], id) or before.page_of(id) == page }
}

// Once a sweep has been through a place's cell, the place has what's left of the cells that were
// before it. It's none for as long as it waits for a cell that stays.
spec fn is_carried(
  done: [Cell],
  was: Place,
  now: Place?,
  stable: Version,
  pinned: Set<CharId>,
) -> Bool {
  opaque
  kept = swept(done, stable, pinned)
  if was is :before(id) and has_id(done, id) {
    left = swept(left_of(done, was), stable, pinned)
    place = now else return kept == left
    place is :before(_) and has_place(kept, place) and left_of(kept, place) == left
  } else {
    now == was
  }
}

// A sweep drops the first `count` cells of a run of garbage.
proof fn sweeps_garbage(
  before: [Cell],
  run: Run,
  count: Int,
  stable: Version,
  pinned: Set<CharId>,
) {
  require 0 < count <= run.span.length,
    every cell in run.cells() { cell.is_garbage(stable, pinned) }

  spec done = before + run.cells()[..count]
  spec last = run.cells()[count - 1].id
  claim swept(done, stable, pinned) == swept(before, stable, pinned)
  claim latest_garbage(done, stable, pinned)
    == max(latest_garbage(before, stable, pinned) else last, last)

  decreases count

  if count > 1 { sweeps_garbage(before, run, count - 1, stable, pinned) }
}

// A run has no garbage, and its copy differs only in having the fence that a sweep gives it.
spec fn is_copy(
  before: [Cell],
  run: Run,
  copied: Run,
  stable: Version,
  pinned: Set<CharId>,
) -> Bool {
  follows_garbage = before.last() is some(cell) and cell.is_garbage(stable, pinned)
  is_early = latest_garbage(before, stable, pinned) is some(latest) and run.span.first < latest
  every cell in run.cells() { not cell.is_garbage(stable, pinned) }
    and copied.span == run.span
    and every at in 0..run.span.length { copied.state_at(at) == run.state_at(at) }
    and copied.is_fence == ((run.is_fence or follows_garbage) and not is_early)
}

// A sweep keeps the first `count` cells of such a run.
proof fn sweeps_past(
  before: [Cell],
  run: Run,
  copied: Run,
  count: Int,
  stable: Version,
  pinned: Set<CharId>,
) {
  require 0 < count <= run.span.length, is_copy(before, run, copied, stable, pinned)

  spec done = before + run.cells()[..count]
  claim swept(done, stable, pinned) == swept(before, stable, pinned) + copied.cells()[..count]
  claim latest_garbage(done, stable, pinned) == latest_garbage(before, stable, pinned)

  decreases count

  if count > 1 { sweeps_past(before, run, copied, count - 1, stable, pinned) }
}

// The cells of a run that are left of a place.
proof fn cuts_run(run: Run, id: CharId) {
  claim has_id(run.cells(), id) == run.span.has(id)
  claim left_of(run.cells(), :before(id))
    == if run.span.has(id) { run.cells()[..id.time - run.span.first.time] } else { run.cells() }

  run.has_its_ids()
}

// A place that's in a run of garbage starts to wait.
proof fn carries_over(
  before: [Cell],
  run: Run,
  was: Place,
  now: Place?,
  stable: Version,
  pinned: Set<CharId>,
) {
  require is_carried(before, was, now, stable, pinned)
  require every cell in run.cells() {
    cell.is_garbage(stable, pinned) and not has_id(before, cell.id)
  }

  spec is_removed = now is some(:before(id)) and run.span.has(id)
  claim is_carried(before + run.cells(), was, if is_removed { none } else { now }, stable, pinned)

  sweeps_garbage(before, run, run.span.length, stable, pinned)
  plain.sweep_keeps(before, stable, pinned)
  plain.left_of_join(before, run.cells(), was)
  run.has_its_ids()
  if was is :before(id) {
    cuts_run(run, id)
    offset = id.time - run.span.first.time
    if run.span.has(id) and offset > 0 { sweeps_garbage(before, run, offset, stable, pinned) }
  }
}

// It stops waiting at the start of any other run.
proof fn carries_past(
  before: [Cell],
  run: Run,
  copied: Run,
  was: Place,
  now: Place?,
  stable: Version,
  pinned: Set<CharId>,
) {
  require is_carried(before, was, now, stable, pinned)
  require every cell in run.cells() { not has_id(before, cell.id) }
  require is_copy(before, run, copied, stable, pinned)

  spec next = now else Place.before(run.span.first)
  claim is_carried(before + run.cells(), was, next, stable, pinned)

  sweeps_past(before, run, copied, run.span.length, stable, pinned)
  plain.sweep_keeps(before, stable, pinned)
  plain.left_of_join(before, run.cells(), was)
  plain.left_of_join(swept(before, stable, pinned), copied.cells(), next)
  if next is :before(id) { cuts_run(copied, id) }
  if was is :before(id) {
    cuts_run(run, id)
    offset = id.time - run.span.first.time
    if run.span.has(id) and offset > 0 { sweeps_past(before, run, copied, offset, stable, pinned) }
  }
}
