// Why the outline's tree agrees with its plain lists.

part of outline

// The pages under a node, from `first` up to `stop`, which is none at the end of the document. A
// page is on level 0.
spec data Reach { level: Int, first: Int, stop: Int? }

// An outline's tree, which unlike an outline can be caught partway through a change.
spec data Tree {
  branches: List<Branch>,
  root: Int,
  seats: List<Seat>,
  successors: List<Int?>,
  weights: List<Int>,
  total: Int,
}

spec fn Outline.tree(self) -> Tree {
  Tree {
    branches: @branches,
    root: @root,
    seats: @seats,
    successors: @successors,
    weights: @weights,
    total: @total,
  }
}

spec fn Tree.is_sound(self) -> Bool { @is_linked() and @is_chained() and @is_summed() }

spec fn weight_of(children: [Child]) -> Int { children.sum(child => child.weight) }

spec fn Tree.is_seat(self, seat: Seat) -> Bool {
  0 <= seat.branch < @branches.size and 0 <= seat.slot < @branches[seat.branch].children.size
}

spec fn Tree.child_at(self, seat: Seat) -> Child {
  require @is_seat(seat)

  @branches[seat.branch].children[seat.slot]
}

spec fn Tree.reach_at(self, seat: Seat) -> Reach {
  require @is_seat(seat)

  @reach_of(@branches[seat.branch].is_lowest, @child_at(seat).node)
}

spec fn Tree.reach_of(self, is_page: Bool, node: Int) -> Reach {
  if not is_page and 0 <= node < @branches.size { return @branches[node].reach }
  Reach { level: 0, first: node, stop: @successors.get(node) else none }
}

spec fn Tree.weight_under(self, is_page: Bool, node: Int) -> Int {
  if not is_page and 0 <= node < @branches.size { return weight_of(@branches[node].children) }
  @weights.get(node) else 0
}

spec fn Tree.sits_at(self, is_page: Bool, node: Int, seat: Seat) -> Bool {
  @is_seat(seat) and @branches[seat.branch].is_lowest == is_page and @child_at(seat).node == node
}

// Each node but the root has a seat, and each branch's children know theirs.
spec fn Tree.is_linked(self) -> Bool {
  0 <= @root < @branches.size
    and @branches[@root].seat is none
    and every page, seat in @seats { @sits_at(true, page, seat) }
    and every at, branch in @branches {
      if branch.seat is some(seat) { @sits_at(false, at, seat) } else { at == @root }
    }
    and every at in 0..@branches.size {
      has_seated(@branches, @seats, at, @branches[at].children.size)
    }
}

// The first `count` children of a branch know their seats.
spec fn has_seated(branches: [Branch], seats: [Seat], at: Int, count: Int) -> Bool {
  require 0 <= at < branches.size

  every slot, child in branches[at].children {
    seat = if branches[at].is_lowest {
      seats.get(child.node)
    } else {
      branches.get(child.node)?.seat
    }

    slot >= count or (seat is some(own) and own.branch == at and own.slot == slot)
  }
}

// Each child starts where the last one stops, and the root reaches every page.
spec fn Tree.is_chained(self) -> Bool {
  0 <= @root < @branches.size
    and @branches[@root].reach.first == 0
    and @branches[@root].reach.stop is none
    and every branch in @branches { 1 <= branch.reach.level <= @branches[@root].reach.level }
    and every at in 0..@branches.size { @chains(@branches[at]) }
}

spec fn Tree.chains(self, branch: Branch) -> Bool {
  branch.children.size > 0
    and @reach_of(branch.is_lowest, branch.children[0].node).first == branch.reach.first
    and every slot, child in branch.children {
      reach = @reach_of(branch.is_lowest, child.node)
      stop = if slot + 1 < branch.children.size {
        some(@reach_of(branch.is_lowest, branch.children[slot + 1].node).first)
      } else {
        branch.reach.stop
      }

      reach.level == branch.reach.level - 1 and reach.stop == stop
    }
}

// Each child's weight is that of everything under it.
spec fn Tree.is_summed(self) -> Bool {
  @weight_under(false, @root) == @total and every at in 0..@branches.size { @sums(@branches[at]) }
}

spec fn Tree.sums(self, branch: Branch) -> Bool {
  every child in branch.children {
    0 <= child.weight == @weight_under(branch.is_lowest, child.node)
  }
}

// The same, except that a change has only been carried up as far as one seat.
spec fn Tree.is_summed_but(self, seat: Seat, change: Int) -> Bool {
  @weight_under(false, @root) + change == @total and every at, branch in @branches {
    every slot, child in branch.children {
      owed = if at == seat.branch and slot == seat.slot { change } else { 0 }
      0 <= child.weight and 0 <= child.weight + owed == @weight_under(branch.is_lowest, child.node)
    }
  }
}

spec fn can_seat(branches: [Branch], seats: [Seat], branch: Int) -> Bool {
  0 <= branch < branches.size and every slot, child in branches[branch].children {
    0 <= child.node < (if branches[branch].is_lowest { seats.size } else { branches.size })
      and every earlier in 0..slot { branches[branch].children[earlier].node != child.node }
  }
}

// The first `count` children of a branch have been told their seats, and nothing else has changed.
spec fn are_seated(
  branches: [Branch],
  seats: [Seat],
  old_branches: [Branch],
  old_seats: [Seat],
  branch: Int,
  count: Int,
) -> Bool {
  require 0 <= branch < old_branches.size

  parent = old_branches[branch]
  branches.size == old_branches.size
    and seats.size == old_seats.size
    and has_seated(branches, seats, branch, count)
    and every page, seat in seats {
      seat == old_seats[page]
        or (parent.is_lowest
          and seat.branch == branch
          and parent.children.get(seat.slot)?.node == page)
    }
    and every at, other in branches {
      other.is_lowest == old_branches[at].is_lowest
        and other.children == old_branches[at].children
        and other.reach == old_branches[at].reach
        and (other.seat == old_branches[at].seat
          or (not parent.is_lowest
            and other.seat is some(seat)
            and seat.branch == branch
            and parent.children.get(seat.slot)?.node == at))
    }
}

// The number of visible characters before a page, or in all if that's none.
spec fn Outline.start(self, page: Int?) -> Int {
  @weight_before(if page is some(number) and @has(number) { @ranks[number] } else { @order.size })
}

// At most how many splits a branch needs. A new root has room, so they end there.
spec fn Outline.splits_left(self, at: Int) -> Int {
  if not 0 <= at < @branches.size or @branches[at].children.size <= max_children { return 0 }
  @branches[@root].reach.level - @branches[at].reach.level + 1
}

proof fn Outline.child_starts(self, at: Int, slot: Int) {
  require 0 <= at < @branches.size, 0 <= slot < @branches[at].children.size

  spec branch = @branches[at]
  spec reach = @tree().reach_of(branch.is_lowest, branch.children[slot].node)
  claim @start(reach.first) == @start(branch.reach.first) + weight_of(branch.children[..slot])
  claim @start(reach.stop) == @start(reach.first) + branch.children[slot].weight

  decreases (branch.reach.level, slot)

  if slot > 0 { @child_starts(at, slot - 1) }
  node = branch.children[slot].node
  if not branch.is_lowest { @child_starts(node, @branches[node].children.size - 1) }
}

proof fn Outline.fits_in_total(self, seat: Seat) {
  require @tree().is_seat(seat)

  spec children = @branches[seat.branch].children
  claim 0 <= weight_of(children[..seat.slot])
    and 0 <= children[seat.slot].weight <= weight_of(children[seat.slot..])
  claim weight_of(children[..seat.slot]) + weight_of(children[seat.slot..])
    == weight_of(children)
    <= @total

  decreases @branches[@root].reach.level - @branches[seat.branch].reach.level

  if @branches[seat.branch].seat is some(above) {
    prove @tree().sums(@branches[above.branch]) and @tree().chains(@branches[above.branch])
    @fits_in_total(above)
  }
}

pub proof fn Outline.adds_up(self) {
  claim @total == @weight_before(@order.size)

  @child_starts(@root, @branches[@root].children.size - 1)
}

// A change has been added to one more child's weight.
proof fn carries_up(before: Tree, after: Tree, seat: Seat, change: Int) {
  require before.is_linked(),
    before.is_chained(),
    before.is_seat(seat),
    before.is_summed_but(seat, change)
  require after == Tree { ..before, branches: after.branches },
    after.branches.size == before.branches.size
  require every at, was in before.branches {
    now = after.branches[at]
    now.seat == was.seat
      and now.is_lowest == was.is_lowest
      and now.reach == was.reach
      and (at == seat.branch or now.children == was.children)
  }

  spec was = before.branches[seat.branch]
  spec now = after.branches[seat.branch]

  require now.children.size == was.children.size,
    weight_of(now.children) == weight_of(was.children) + change
  require every slot, child in was.children {
    now.children[slot].node == child.node
      and now.children[slot].weight == child.weight + if slot == seat.slot { change } else { 0 }
  }

  claim after.is_linked() and after.is_chained()
  claim if was.seat is some(above) {
    after.is_seat(above)
      and after.is_summed_but(above, change)
      and after.branches[above.branch].reach.level == was.reach.level + 1
  } else {
    after.is_summed()
  }

  prove every at in 0..after.branches.size {
    has_seated(after.branches, after.seats, at, after.branches[at].children.size)
  }

  prove every at in 0..after.branches.size { after.chains(after.branches[at]) } by {
    prove before.chains(before.branches[at])
  }

  prove every child in now.children { child.weight >= 0 }
}

// The second half of a branch's children have moved to a new branch, which sits just after it.
spec fn Tree.is_split_from(self, before: Tree, at: Int, seat: Seat) -> Bool {
  require before.is_seat(seat), 0 <= at < before.branches.size
  require before.branches[at].children.size > max_children

  half = max_children / 2
  sibling = before.branches.size
  whole = before.branches[at]
  middle = before.reach_of(whole.is_lowest, whole.children[half].node).first
  peers = before.branches[seat.branch].children
  @root == before.root
    and @total == before.total
    and @successors == before.successors
    and @weights == before.weights
    and @seats.size == before.seats.size
    and @branches.size == sibling + 1
    and @branches[at].children == whole.children[..half]
    and @branches[at].reach == Reach { ..whole.reach, stop: middle }
    and @branches[sibling].children == whole.children[half..]
    and @branches[sibling].reach == Reach { ..whole.reach, first: middle }
    and @branches[sibling].is_lowest == whole.is_lowest
    and @branches[seat.branch].children.size == peers.size + 1
    and every slot, child in @branches[seat.branch].children {
      if slot == seat.slot {
        child.node == at and child.weight == weight_of(whole.children[..half])
      } else if slot == seat.slot + 1 {
        child.node == sibling and child.weight == weight_of(whole.children[half..])
      } else {
        child == peers[slot - Int(slot > seat.slot)]
      }
    }
    and weight_of(@branches[seat.branch].children) == weight_of(peers)
    and every other, was in before.branches {
      @branches[other].is_lowest == was.is_lowest
        and (other == at or @branches[other].reach == was.reach)
        and (other == at or other == seat.branch or @branches[other].children == was.children)
    }
    and has_seated(@branches, @seats, sibling, whole.children.size - half)
    and has_seated(@branches, @seats, seat.branch, peers.size + 1)
    and every page, own in @seats {
      own == before.seats[page] or (own.branch == sibling and @sits_at(true, page, own))
    }
    and every other, was in before.branches {
      @branches[other].seat == was.seat
        or (@branches[other].seat is some(own)
          and (own.branch == sibling or own.branch == seat.branch)
          and @sits_at(false, other, own))
    }
}

proof fn split_is_sound(before: Tree, after: Tree, at: Int, seat: Seat) {
  require before.is_sound(), 0 <= at < before.branches.size, before.branches[at].seat == seat
  require before.branches[at].children.size > max_children, after.is_split_from(before, at, seat)
  claim after.is_sound()

  sibling = before.branches.size
  parent = seat.branch
  prove parent != at and before.sits_at(false, at, seat)
  prove every other in 0..sibling + 1 {
    has_seated(after.branches, after.seats, other, after.branches[other].children.size)
  }

  prove every other in 0..sibling {
    if after.branches[other].seat is some(own) {
      after.sits_at(false, other, own)
    } else {
      other == after.root
    }
  } by {
    if before.branches[other].seat is some(was) {
      if was.branch == parent {
        prove after.branches[parent].children[was.slot + Int(was.slot > seat.slot)].node == other
      }
    }
  }

  prove after.branches[parent].children[seat.slot + 1].node == sibling
  prove after.is_linked()
  prove every other in 0..sibling {
    other == parent or every child in before.branches[other].children {
      is_page = before.branches[other].is_lowest
      after.reach_of(is_page, child.node) == before.reach_of(is_page, child.node)
        and after.weight_under(is_page, child.node) == before.weight_under(is_page, child.node)
    }
  }

  prove every slot, child in before.branches[parent].children {
    after.reach_of(false, child.node).first == before.reach_of(false, child.node).first
      and (slot == seat.slot
        or (after.reach_of(false, child.node) == before.reach_of(false, child.node)
          and after.weight_under(false, child.node) == before.weight_under(false, child.node)))
  }

  prove before.chains(before.branches[at]) and before.sums(before.branches[at])
  prove before.chains(before.branches[parent]) and before.sums(before.branches[parent])
  prove after.chains(after.branches[at]) and after.sums(after.branches[at])
  prove after.chains(after.branches[sibling]) and after.sums(after.branches[sibling])
  prove after.chains(after.branches[parent])
  prove after.sums(after.branches[parent])
  prove every other in 0..sibling {
    other == at
      or other == parent
      or (after.chains(after.branches[other]) and after.sums(after.branches[other]))
  } by {
    prove before.chains(before.branches[other]) and before.sums(before.branches[other])
  }
}
