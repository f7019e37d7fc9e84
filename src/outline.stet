// Keeps a document's pages in order, with the number of visible characters on each, so that a
// position and a page can be found from each other in logarithmic time.
//
// It's a B-tree that only grows, since a collection builds a new one. Pages are numbered as they're
// added, and page 0 is always the first.

must not panic

part proofs/outline

const max_children = 16

// Where a page or a branch sits in its parent.
data Seat { branch: Int, slot: Int }

// A child's node is a page if its branch is on the lowest level, and otherwise another branch.
data Child { node: Int, weight: Int }
data Branch { seat: Seat?, is_lowest: Bool, children: List<Child>, reach: ProofOnly<Reach> }

pub type Outline {
  branches: List<Branch>,
  root: Int,
  seats: List<Seat>,
  successors: List<Int?>,
  pub readonly total: Size,
  pub readonly last: Int,

  // The plain lists that the tree stands for: the pages in order, and by a page's number, its place
  // in that order and its visible characters.
  pub readonly order: ProofOnly<List<Int>>,
  pub readonly ranks: ProofOnly<List<Int>>,
  pub readonly weights: ProofOnly<List<Int>>,
}
  claim @order.size == @ranks.size == @weights.size == @successors.size == @seats.size
  claim @order.first() == 0 and @order.last() == @last
  claim every rank, page in @order { @ranks.get(page) == rank }
  claim every page, rank in @ranks { @order.get(rank) == page }
  claim every page, rank in @ranks { @successors.get(page) == some(@order.get(rank + 1)) }
  claim @tree().is_sound()

pub spec fn Outline.has(self, page: Int) -> Bool { 0 <= page < @order.size }

// The number of visible characters on the first few pages.
pub spec fn Outline.weight_before(self, rank: Int) -> Int {
  require 0 <= rank <= @order.size

  @order[..rank].sum(page => @weights.get(page) else 0)
}

// Returns an outline with one empty page.
pub fn Outline.new() -> Outline {
  claim result.order == [0] and result.weights == [0] and result.total == 0

  root = Branch {
    seat: none,
    is_lowest: true,
    children: [Child { node: 0, weight: 0 }],
    reach: proof_only(Reach { level: 1, first: 0, stop: none }),
  }

  Outline {
    branches: [root],
    root: 0,
    seats: [Seat { branch: 0, slot: 0 }],
    successors: [none],
    total: 0,
    last: 0,
    order: proof_only([0]),
    ranks: proof_only([0]),
    weights: proof_only([0]),
  }
}

pub fn Outline.next(self, page: Int) -> Int? {
  proved require @has(page)
  claim result == @order.get(@ranks[page] + 1)

  @successors[page]
}

// Returns the page that has the character at a position, and how many come before it on that page.
pub fn Outline.locate(self, position: Int) -> (Int, Int) {
  require 0 <= position < @total
  claim @has(result.0) and 0 <= result.1 < @weights[result.0]
  claim @weight_before(@ranks[result.0]) + result.1 == position

  var node = @root, rest = position
  loop {
    invariant 0 <= node < @branches.size and 0 <= rest < weight_of(@branches[node].children)
    invariant @start(@branches[node].reach.first) + rest == position
    decreases @branches[node].reach.level

    branch = @branches[node]
    var slot = 0
    while rest >= branch.children[slot].weight {
      invariant 0 <= slot < branch.children.size and 0 <= rest < weight_of(branch.children[slot..])
      invariant @start(branch.reach.first) + weight_of(branch.children[..slot]) + rest == position

      rest -= branch.children[slot].weight
      slot += 1
    }

    proof @child_starts(node, slot)
    node = branch.children[slot].node
    if branch.is_lowest { return (node, rest) }
  }
}

// Returns the number of visible characters on the pages before this one.
pub fn Outline.start_of(self, page: Int) -> Int {
  proved require @has(page)
  claim result == @weight_before(@ranks[page])
  claim 0 <= result <= @total

  var seat = @seats[page], start = 0
  loop {
    invariant @tree().is_seat(seat) and 0 <= start <= @tree().child_at(seat).weight
    invariant @start(@tree().reach_at(seat).first) + start == @start(page)
    decreases @branches[@root].reach.level - @branches[seat.branch].reach.level

    proof {
      @child_starts(seat.branch, seat.slot)
      @fits_in_total(seat)
    }

    branch = @branches[seat.branch]
    prove weight_of(branch.children[..seat.slot]) + start <= weight_of(branch.children)
    start += total_weight(branch.children[..seat.slot])
    seat = branch.seat else return start
  }
}

// Records that a page has gained visible characters, or lost some if `change` is negative.
pub fn Outline.adjust(edit self, page: Int, change: Int) {
  proved require @has(page) and 0 <= @weights[page] + change and @total + change <= Size.largest()
  claim @order == old @order and @ranks == old @ranks and @total == old @total + change
  claim @weights == (old @weights).with_item_at(page, old @weights[page] + change)

  prove every at, branch in @branches {
    every slot, child in branch.children { child.weight <= @total }
  } by {
    @fits_in_total(Seat { branch: at, slot })
  }

  prove @weights[page] == @tree().child_at(@seats[page]).weight
  @total += change
  @weights = proof_only(@weights.with_item_at(page, @weights[page] + change))
  var seat = @seats[page]
  loop {
    invariant @tree().is_linked() and @tree().is_chained()
    invariant @tree().is_seat(seat) and @tree().is_summed_but(seat, change)
    invariant @branches.size == old @branches.size and every at, branch in @branches {
      branch.reach.level < @branches[seat.branch].reach.level or branch == old @branches[at]
    }

    decreases @branches[@root].reach.level - @branches[seat.branch].reach.level

    spec before = @tree()
    @branches[seat.branch].children[seat.slot].weight += change
    proof carries_up(before, @tree(), seat, change)
    seat = @branches[seat.branch].seat else return
  }
}

// Adds an empty page right after this one, and returns its number.
pub fn Outline.add_page_after(edit self, page: Int) -> Int {
  proved require @has(page)
  spec rank = (old @ranks)[page] + 1
  claim result == old @order.size and @weights == old @weights + [0] and @total == old @total
  claim @order == (old @order)[..rank] + [result] + (old @order)[rank..]

  added = @seats.size
  seat = @seats[page]
  if page == @last { @last = added }
  @seats.push(seat)
  @successors.push(replace(edit @successors[page], added))
  @order = proof_only(@order[..rank] + [added] + @order[rank..])
  @ranks = proof_only(@ranks.map(other => other + Int(other >= rank)) + [rank])
  @weights = proof_only(@weights + [0])
  @branches[seat.branch].children.insert(seat.slot + 1, Child { node: added, weight: 0 })
  seat_children(edit @branches, edit @seats, seat.branch)
  proof {
    prove every other, was in old @seats { @tree().sits_at(true, other, @seats[other]) }

    prove @branches[seat.branch].children[seat.slot + 1].node == added

    prove @tree().is_linked()
    prove every at in 0..@branches.size {
      @tree().weight_under(false, at) == (old self).tree().weight_under(false, at)
    }

    prove every at in 0..@branches.size {
      @tree().chains(@branches[at]) and @tree().sums(@branches[at])
    } by {
      prove (old self).tree().chains(old @branches[at])
        and (old self).tree().sums(old @branches[at])
    }
  }

  var branch = seat.branch
  while @branches[branch].children.size > max_children {
    decreases @splits_left(branch)

    branch = @split(branch)
  }

  added
}

// Moves half of a branch's children to a new sibling, and returns the parent of the two.
fn Outline.split(edit self, branch: Int) -> Int {
  proved require 0 <= branch < @branches.size and @branches[branch].children.size > max_children
  claim 0 <= result < @branches.size and @splits_left(result) < (old self).splits_left(branch)
  claim @order == old @order and @weights == old @weights and @total == old @total

  seat = @branches[branch].seat else { @add_root() }
  spec before = @tree()
  spec whole = @branches[branch].reach
  spec middle = @tree().reach_at(Seat { branch, slot: max_children / 2 }).first
  proof @fits_in_total(Seat { branch, slot: max_children / 2 })

  children = @branches[branch].children.split_off(max_children / 2)
  weight = total_weight(children)
  sibling = @branches.size
  @branches[branch].reach = proof_only(Reach { ..whole, stop: middle })
  @branches.push(Branch {
    seat,
    is_lowest: @branches[branch].is_lowest,
    children,
    reach: proof_only(Reach { ..whole, first: middle }),
  })

  seat_children(edit @branches, edit @seats, sibling)

  @branches[seat.branch].children[seat.slot].weight -= weight
  @branches[seat.branch].children.insert(seat.slot + 1, Child { node: sibling, weight })
  seat_children(edit @branches, edit @seats, seat.branch)
  proof split_is_sound(before, @tree(), branch, seat)
  seat.branch
}

// Puts a new root above the old one, and returns the old one's seat.
fn Outline.add_root(edit self) -> Seat {
  claim @order == old @order and @weights == old @weights and @total == old @total
  claim @branches.size == old @branches.size + 1 and @branches[result.branch].children.size == 1
  claim @branches[old @root] == Branch { ..old @branches[@root], seat: result }

  seat = Seat { branch: @branches.size, slot: 0 }
  spec below = @branches[@root].reach
  @branches.push(Branch {
    seat: none,
    is_lowest: false,
    children: [Child { node: @root, weight: @total }],
    reach: proof_only(Reach { ..below, level: below.level + 1 }),
  })

  @branches[@root].seat = seat
  @root = seat.branch
  seat
}

fn total_weight(children: [Child]) -> Int {
  proved require every child in children { child.weight >= 0 }
  proved require weight_of(children) <= Size.largest()
  claim result == weight_of(children)

  var total = 0
  for child in children { total += child.weight }

  total
}

// Tells each child of a branch where it now sits.
fn seat_children(edit branches: List<Branch>, edit seats: List<Seat>, branch: Int) {
  proved require can_seat(branches, seats, branch)
  claim are_seated(
    branches,
    seats,
    old branches,
    old seats,
    branch,
    (old branches)[branch].children.size,
  )

  for slot in 0..branches[branch].children.size {
    node = branches[branch].children[slot].node
    seat = Seat { branch, slot }
    if branches[branch].is_lowest { seats[node] = seat } else { branches[node].seat = seat }
  }
}
