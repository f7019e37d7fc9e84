// How a sequence finds, adds and splits the runs on its pages.

part of sequence

const max_page_runs = 32

// A place between runs, just before `slot`.
data Gap { page: Int, slot: Int }

// A character of the run that follows a gap.
data Spot { gap: Gap, offset: Int }

fn Sequence.start(self) -> Gap {
  claim @is_gap(result) and @left(result) == []

  Gap { page: 0, slot: 0 }
}

fn Sequence.run_at(self, spot: Spot) -> read Run {
  proved require @is_before_run(spot.gap)

  @pages[spot.gap.page][spot.gap.slot]
}

// Returns the run that follows a gap, and moves the gap past it.
fn Sequence.next_run(self, edit gap: Gap) -> Run? {
  proved require @is_gap(gap)
  claim @is_gap(gap)
  claim if result is some(run) {
    gap.slot > 0
      and @pages[gap.page][gap.slot - 1] == run
      and @left(gap) == @left(old gap) + run.cells()
      and @right(old gap) == run.cells() + @right(gap)
  } else {
    @left(gap) == @left(old gap) == @cells() and @right(old gap) == []
  }

  while gap.slot == @pages[gap.page].size {
    invariant @is_gap(gap) and @left(gap) == @left(old gap) and @right(gap) == @right(old gap)
    decreases @pages.size - @outline.ranks[gap.page]

    proof {
      @turns_page(gap)
      @is_cut_at(gap)
    }

    gap = Gap { page: @outline.next(gap.page) else return none, slot: 0 }
  }

  gap = Gap { ..gap, slot: gap.slot + 1 }
  @pages[gap.page][gap.slot - 1]
}

fn Sequence.locate(self, position: Int) -> Spot {
  proved require 0 <= position < @outline.total
  claim @is_spot(result) and @run_at(result).content is :visible(_)
  claim letters_in(@left(result.gap)).size + result.offset == position

  (page, skipped) = @outline.locate(position)
  var offset = skipped
  for slot, run in @pages[page] {
    proof @counts_left(Gap { page, slot })
    if offset < run.width() { return Spot { gap: Gap { page, slot }, offset } }
    offset -= run.width()
  }

  never
}

fn Sequence.position_at(self, spot: Spot) -> Size {
  proved require @is_spot(spot)
  claim result == letters_in(@left(spot.gap)).size + min(spot.offset, @run_at(spot).width())
  claim result <= @letters().size

  proof {
    @counts_left(spot.gap)
    @letters_at(spot.gap)
    @adds_up()
  }

  start = @outline.start_of(spot.gap.page)
  start
    + total_width(@pages[spot.gap.page][..spot.gap.slot])
    + min(spot.offset, @run_at(spot).width())
}

fn total_width(runs: [Run]) -> Size {
  proved require width_of(runs) <= Size.largest()
  claim result == width_of(runs)

  var total = 0
  for run in runs { total += run.width() }

  total
}

fn Sequence.spot_of(self, id: CharId) -> Spot {
  proved require @holds(id)
  claim @is_spot_of(result, id)

  @find(id) else never
}

fn Sequence.find(self, id: CharId) -> Spot? {
  claim if result is some(spot) { @is_spot_of(spot, id) }
  claim (result is not none) == @holds(id)

  proof {
    @is_on_a_page(id)
    unfold is_listed(@pages, @directory)
  }

  @find_on(@recent_page, id) else @find_on(try @directory.page_near(id), id)
}

fn Sequence.find_on(self, page: Int, id: CharId) -> Spot? {
  proved require 0 <= page < @pages.size
  claim if result is some(spot) { @is_spot_of(spot, id) }
  claim (result is not none) == any run in @pages[page] { run.span.has(id) }

  for slot, run in @pages[page] {
    offset = id.time - run.span.first.time
    if (0 <= offset) & (offset < run.span.length) and run.span.first.author == id.author {
      return Spot { gap: Gap { page, slot }, offset }
    }
  }

  none
}

// Returns the same author's next character that's here, after one that isn't.
fn Sequence.next_held(self, id: CharId) -> CharId? {
  proved require not @holds(id)
  claim if result is some(next) { next.author == id.author and next.time > id.time }
  claim every later: CharId {
    if @holds(later) and later.author == id.author and later.time >= id.time {
      result is some(next) and next.time <= later.time
    }
  }

  proof @is_on_a_page(id)

  @directory.next_after(id)
}

// Finds where a new character belongs, and splits the run there if that's inside one.
fn Sequence.open_gap(edit self, after: CharId?, id: CharId) -> Gap {
  proved require not @holds(id) and if after is some(neighbor) { @holds(neighbor) }
  claim @cells() == (old self).cells()
  claim @is_gap(result) and belongs_between(@left(result), @right(result), after, id)

  var gap = if after is some(neighbor) { @gap_after(neighbor, id) } else { @start() }
  loop {
    // Everything between the neighbor and the gap outranks the new character.
    invariant @is_gap(gap) and has_passed(@left(gap), after, id)
    decreases @right(gap).size

    var next = gap
    run = @next_run(edit next) else return gap
    if not run.outranks(id) { return gap }
    proof plain.passes_all(@left(gap), run.cells(), after, id)
    gap = next
  }
}

fn Sequence.gap_after(edit self, neighbor: CharId, id: CharId) -> Gap {
  proved require not @holds(id) and @holds(neighbor)
  claim @cells() == (old self).cells()
  claim @is_gap(result) and has_passed(@left(result), neighbor, id)

  spot = @spot_of(neighbor)
  proof @holds_run(spot.gap)

  // Ids rise along a run, so the new character passes either all the rest of it or none.
  if neighbor.plus(1) < id { @split_run(spot.gap, spot.offset + 1) }
  proof {
    run = @run_at(spot).cells()
    reached = @left(spot.gap) + run[..spot.offset + 1]
    plain.passes_all(reached, run[spot.offset + 1..], neighbor, id)
  }

  Gap { ..spot.gap, slot: spot.gap.slot + 1 }
}

fn Sequence.keep(edit self, text: Str) -> Content {
  claim result is :visible(extent)
    and extent.is_in(@store)
    and extent.chars == utf8_chars(text)
    and extent.chars.size == text.char_count()
  claim identical(@pages, old @pages) and identical(@outline, old @outline)

  :visible(keep(edit @store, text))
}

// Puts a run in a gap, and returns the gap that follows it.
fn Sequence.place(edit self, gap: Gap, run: Run) -> Gap {
  proved require @is_gap(gap) and @can_take(run)
  claim @is_gap(result)
  claim @left(result) == (old self).left(gap) + run.cells()
    and @right(result) == (old self).right(gap)

  spec before = self
  proof {
    @is_cut_at(gap)
    @is_apart_from(run.span)
  }

  @outline.adjust(gap.page, run.width())
  @tombstone_count += run.span.length - run.width()

  var slot = gap.slot
  if slot > 0 and @pages[gap.page][slot - 1].absorb(run, @store) {
    proof {
      joined = @pages[gap.page][slot - 1]
      before.has_run_at(Gap { ..gap, slot: slot - 1 })
      before.splices(@pages, gap.page, slot - 1, slot, [joined])
      lists_longer(before.pages, @pages, @directory, gap.page, slot - 1, run.span)
    }
  } else {
    @pages[gap.page].insert(slot, run)
    @directory.put(run.span.first, gap.page)
    proof {
      before.splices(@pages, gap.page, slot, slot, [run])
      lists_new(before.pages, @pages, before.directory, @directory, gap.page, slot)
    }

    slot += 1
  }

  proof {
    prove @cells() == before.left(gap) + run.cells() + before.right(gap)
    run.is_unique()
    plain.unique_around(before.left(gap), run.cells(), before.right(gap))
  }

  @balance(Gap { page: gap.page, slot })
}

// Adds a run to the end of the sequence, and fills each page.
fn Sequence.append(edit self, run: Run) {
  proved require @can_take(run)
  claim @cells() == (old self).cells() + run.cells()

  var page = @outline.last
  if @pages[page].size == max_page_runs { page = @add_page_after(page) }

  end = Gap { page, slot: @pages[page].size }
  proof {
    @turns_page(end)
    @is_cut_at(end)
  }

  _after = @place(end, run)
  proof @is_cut_at(_after)
}

// Adds an empty page.
fn Sequence.add_page_after(edit self, page: Int) -> Int {
  proved require 0 <= page < @pages.size
  claim result == old @pages.size and @pages == old @pages + [[]] and @store == old @store
  claim @cells() == (old self).cells() and @outline.ranks[result] == (old @outline).ranks[page] + 1

  added = @outline.add_page_after(page)
  @pages.push([])
  proof {
    (old self).divides(@pages, @outline, page, (old @pages)[page].size, 0)
  }

  added
}

// Gives a character a run of its own.
fn Sequence.isolate(edit self, id: CharId) {
  proved require @holds(id)
  claim @cells() == (old self).cells() and is_isolated(@pages, id)
  claim every other: CharId {
    not is_isolated(old @pages, other) or is_isolated(@pages, other)
  }

  gap = @carve(@spot_of(id), 1)
  _ = @balance(gap)
}

// Splits `length` characters off from the rest of their run, and returns the gap before them.
fn Sequence.carve(edit self, spot: Spot, length: Int) -> Gap {
  proved require @is_spot(spot) and 0 < length <= @run_at(spot).span.length - spot.offset
  spec whole = (old self).run_at(spot)
  claim @cells() == (old self).cells() and @is_before_run(result)
  claim @pages[result.page][result.slot].span
    == Span { first: whole.span.first.plus(spot.offset), length }
  claim @pages[result.page][result.slot].width() == min(length, whole.width())
  claim every id: CharId { not is_isolated(old @pages, id) or is_isolated(@pages, id) }

  @split_run(spot.gap, spot.offset + length)
  @split_run(spot.gap, spot.offset)
  Gap { ..spot.gap, slot: spot.gap.slot + Int(spot.offset > 0) }
}

// Turns `length` characters of one run into tombstones, unless they are already.
fn Sequence.bury(edit self, spot: Spot, length: Int, deletion: EditId) {
  proved require @is_spot(spot) and 0 < length <= @run_at(spot).span.length - spot.offset
  spec first = (old self).run_at(spot).span.first.plus(spot.offset)
  claim is_buried(@cells(), (old self).cells(), first, length, deletion)

  proof @only_run_has(spot.gap)
  if @run_at(spot).content is :deleted(_) { return }

  gap = @carve(spot, length)
  spec before = self
  proof {
    @only_run_has(gap)
    @has_run_at(gap)
  }

  @pages[gap.page][gap.slot].content = :deleted(deletion)
  proof {
    before.splices(@pages, gap.page, gap.slot, gap.slot + 1, [@pages[gap.page][gap.slot]])
    lists_same(before.pages, @pages, @directory)
  }

  @outline.adjust(gap.page, -length)
  @tombstone_count += length
  proof {
    prove is_buried(@cells(), before.cells(), first, length, deletion)
  }

  _ = @balance(gap)
}

// Splits the run that follows a gap after `count` characters, unless that's at one of its ends.
fn Sequence.split_run(edit self, gap: Gap, count: Int) {
  proved require @is_before_run(gap) and 0 <= count <= @pages[gap.page][gap.slot].span.length
  spec whole = (old @pages)[gap.page][gap.slot]
  claim @cells() == (old self).cells() and @is_before_run(gap)
  claim if count == 0 or count == whole.span.length {
    identical(self, old self)
  } else {
    runs = @pages[gap.page]
    gap.slot + 1 < runs.size
      and runs[gap.slot].span == Span { first: whole.span.first, length: count }
      and runs[gap.slot + 1].span
        == Span { first: whole.span.first.plus(count), length: whole.span.length - count }
      and runs[gap.slot].width() == min(count, whole.width())
      and runs[gap.slot + 1].width() == whole.width() - runs[gap.slot].width()
  }

  claim every id: CharId { not is_isolated(old @pages, id) or is_isolated(@pages, id) }

  run = @pages[gap.page][gap.slot]
  if count == 0 or count == run.span.length { return }

  (left, right) = run.split(@store, count)
  @pages[gap.page][gap.slot] = left
  @pages[gap.page].insert(gap.slot + 1, right)
  @directory.put(right.span.first, gap.page)
  proof {
    (old self).has_run_at(gap)
    (old self).splices(@pages, gap.page, gap.slot, gap.slot + 1, [left, right])
    lists_split(old @pages, @pages, old @directory, @directory, gap.page, gap.slot, left, right)
  }
}

// Ends an edit to a page, and splits the page if it's now too full. Returns where the gap then is.
fn Sequence.balance(edit self, gap: Gap) -> Gap {
  proved require @is_gap(gap)
  claim @cells() == (old self).cells() and @is_gap(result)
  claim @left(result) == (old self).left(gap) and @right(result) == (old self).right(gap)
  claim every id: CharId { not is_isolated(old @pages, id) or is_isolated(@pages, id) }

  @recent_page = gap.page
  if @pages[gap.page].size <= max_page_runs { return gap }

  spec before = self
  kept = max_page_runs / 2
  proof @page_fits(gap.page, kept)
  moved = @pages[gap.page].split_off(kept)
  page = @outline.add_page_after(gap.page)
  weight = total_width(moved)
  @outline.adjust(gap.page, -weight)
  @outline.adjust(page, weight)
  relist(edit @directory, moved, page)
  @pages.push(moved)
  proof {
    before.divides(@pages, @outline, gap.page, kept, gap.slot)
    lists_moved(before.pages, @pages, before.directory, @directory, gap.page, kept)
  }

  same = if gap.slot <= kept { gap } else { Gap { page, slot: gap.slot - kept } }
  proof before.is_cut_at(gap)

  same
}

fn relist(edit directory: Directory, runs: [Run], page: Int) {
  claim every id: CharId {
    directory.page_of(id)
      == if has_start(runs, id) { some(page) } else { (old directory).page_of(id) }
  }

  for run in runs { directory.put(run.span.first, page) }
}
