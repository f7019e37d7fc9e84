// Keeps a document's pages in order, with the number of visible characters on each, so that a
// position and a page can be found from each other in logarithmic time.
//
// It's a B-tree that only grows, since a collection builds a new one. Pages are numbered as they're
// added, and page 0 is always the first.

const max_children = 16

// Where a page or a branch sits in its parent.
data Seat { branch: Int, slot: Int }

// A child's node is a page if its branch is on the lowest level, and otherwise another branch.
data Child { node: Int, weight: Int }
data Branch { seat: Seat?, is_lowest: Bool, children: List<Child> }

pub type Outline {
  branches: List<Branch>,
  root: Int,
  seats: List<Seat>,
  successors: List<Int?>,
  pub readonly total: Int,
}

// Returns an outline with one empty page.
pub fn Outline.new() -> Outline {
  Outline {
    branches: [Branch { seat: none, is_lowest: true, children: [Child { node: 0, weight: 0 }] }],
    root: 0,
    seats: [Seat { branch: 0, slot: 0 }],
    successors: [none],
    total: 0,
  }
}

pub fn Outline.next(self, page: Int) -> Int? { @successors[page] }

// Returns the page that has the character at a position, and how many come before it on that page.
pub fn Outline.locate(self, position: Int) -> (Int, Int) {
  require 0 <= position < @total

  var node = @root, rest = position
  loop {
    branch = @branches[node]
    var slot = 0
    while rest >= branch.children[slot].weight {
      rest -= branch.children[slot].weight
      slot += 1
    }

    node = branch.children[slot].node
    if branch.is_lowest { return (node, rest) }
  }
}

// Returns the number of visible characters on the pages before this one.
pub fn Outline.start_of(self, page: Int) -> Int {
  var seat = @seats[page], start = 0
  loop {
    branch = @branches[seat.branch]
    start += branch.children[..seat.slot].sum(child => child.weight)
    seat = branch.seat else return start
  }
}

// Records that a page has gained visible characters, or lost some if `change` is negative.
pub fn Outline.adjust(edit self, page: Int, change: Int) {
  @total += change
  var seat = @seats[page]
  loop {
    edit branch = @branches[seat.branch]
    branch.children[seat.slot].weight += change
    seat = branch.seat else return
  }
}

// Adds an empty page right after this one, and returns its number.
pub fn Outline.add_page_after(edit self, page: Int) -> Int {
  added = @seats.size
  seat = @seats[page]
  @seats.push(seat)
  @successors.push(replace(edit @successors[page], added))
  @insert_after(seat, Child { node: added, weight: 0 })

  var branch = seat.branch
  while @branches[branch].children.size > max_children { branch = @split(branch) }
  added
}

fn Outline.insert_after(edit self, seat: Seat, child: Child) {
  @branches[seat.branch].children.insert(seat.slot + 1, child)
  @seat_children(seat.branch)
}

// Moves half of a branch's children to a new sibling, and returns the parent of the two.
fn Outline.split(edit self, branch: Int) -> Int {
  seat = @branches[branch].seat else { @add_root() }
  children = @branches[branch].children.split_off(max_children / 2)
  weight = children.sum(child => child.weight)
  sibling = @branches.size
  @branches.push(Branch { seat, is_lowest: @branches[branch].is_lowest, children })
  @seat_children(sibling)

  @branches[seat.branch].children[seat.slot].weight -= weight
  @insert_after(seat, Child { node: sibling, weight })
  seat.branch
}

// Puts a new root above the old one, and returns the old one's seat.
fn Outline.add_root(edit self) -> Seat {
  child = Child { node: @root, weight: @total }
  @root = @branches.size
  @branches.push(Branch { seat: none, is_lowest: false, children: [child] })
  @seat_children(@root)
  Seat { branch: @root, slot: 0 }
}

// Tells each child of a branch where it now sits.
fn Outline.seat_children(edit self, branch: Int) {
  for slot in 0..@branches[branch].children.size {
    node = @branches[branch].children[slot].node
    seat = Seat { branch, slot }
    if @branches[branch].is_lowest { @seats[node] = seat } else { @branches[node].seat = seat }
  }
}
