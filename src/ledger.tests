import ./digest { Digest }

const ann = Participant(1)
const bo = Participant(2)

fn id(author: Participant, number: Size) -> EditId { EditId { author, number } }

// A ledger doesn't look at digests.
fn head(author: Participant, count: Size) -> Checkpoint {
  Checkpoint { author, count, digest: Digest(0) }
}

// Returns Ann's ledger, just after her first edit has invited Bo.
fn ledger_of_two() -> Ledger {
  var ledger = Ledger.new(ann, "Ann")
  ledger.record(id(ann, 1), [])
  ledger.admit(bo, "Bo", ann)
  ledger
}

test "an edit waits for its author's invitation, their earlier edits and its dependencies" {
  ledger = ledger_of_two()
  expect ledger.is_ready(id(bo, 1), [head(ann, 1)])
  expect not ledger.is_ready(id(Participant(3), 1), [])
  expect not ledger.is_ready(id(bo, 2), [])
  expect not ledger.is_ready(id(bo, 1), [head(ann, 2)])
  expect not ledger.is_ready(id(ann, 1), [])
}

test "only what has arrived since this copy's last edit is new" {
  var ledger = ledger_of_two()
  expect ledger.new_arrivals().is_empty()
  ledger.record(id(bo, 1), [])
  ledger.record(id(bo, 2), [])
  expect ledger.new_arrivals() == [id(bo, 2)]
  ledger.record(id(ann, 2), [head(bo, 2)])
  expect ledger.new_arrivals().is_empty()
}

test "a newcomer starts with what the inviter had, and not with what this copy has" {
  var ledger = ledger_of_two()
  ledger.record(id(ann, 2), [])
  ledger.record(id(bo, 1), [])
  ledger.admit(Participant(3), "Cy", bo)
  settled = ledger.members[Participant(3)].settled
  expect settled.count(ann) == 1 and settled.count(bo) == 1
}

fn from_bo(had: [EditId]) -> Acknowledgement {
  var version = Version.new()
  for latest in had { version.add(latest) }
  Acknowledgement { participant: bo, had: version }
}

test "an edit is stable once everyone has acknowledged it, and an older word changes nothing" {
  var ledger = ledger_of_two()
  ledger.record(id(ann, 2), [])
  expect not ledger.stable().has(id(ann, 2))
  ledger.acknowledge(from_bo([id(ann, 2)]))
  ledger.acknowledge(from_bo([id(ann, 1)]))
  expect ledger.stable().has(id(ann, 2))
}

test "an acknowledgement doesn't count until its sender's earlier edits have arrived" {
  var ledger = ledger_of_two()
  ledger.record(id(ann, 2), [])
  ledger.acknowledge(from_bo([id(ann, 2), id(bo, 2)]))
  expect ledger.members[bo].acknowledged().has(id(ann, 2))
  for number in 1..=2 {
    expect not ledger.stable().has(id(ann, 2))
    ledger.record(id(bo, number), [])
    ledger.settle(bo)
  }

  expect ledger.stable().has(id(ann, 2))
}
