// Who takes part in a document, which edits this copy has applied, and which ones each participant
// is known to have.

import ./ids { EditId, Participant }
import ./version { Version }

pub type Member {
  pub readonly name: Text,

  // Every edit of theirs that hasn't been applied here was made knowing of these edits.
  pub readonly settled: Version,
}

pub type Ledger {
  pub readonly me: Participant,
  pub readonly applied: Version,
  pub readonly members: Map<Participant, Member>,
}

pub fn Ledger.new(founder: Participant, name: Str) -> Ledger {
  member = Member { name, settled: Version.new() }
  Ledger { me: founder, applied: Version.new(), members: Map.of_pairs([(founder, member)]) }
}

// Returns the ledger that a participant whom this copy has just invited starts with.
pub fn Ledger.for_newcomer(self, newcomer: Participant) -> Ledger {
  require @members.has(newcomer)

  Ledger { ..self, me: newcomer }
}

// Returns what this copy's next edit depends on. Whatever its last edit depended on is left out,
// since that one is always applied first, so the list is empty while someone types alone.
pub fn Ledger.dependencies(self) -> List<EditId> { @applied.beyond(@members[@me].settled) }

// Returns true if an edit is its author's next, and all that they knew when they made it is here.
pub fn Ledger.is_ready(self, id: EditId, dependencies: [EditId]) -> Bool {
  @members.has(id.author)
    and id.number == @applied.count(id.author) + 1
    and dependencies.all(dependency => @applied.has(dependency))
}

// Records that an edit has been applied. An edit also shows what its author had when they made it.
pub fn Ledger.record(edit self, id: EditId, dependencies: [EditId]) {
  require @members.has(id.author)

  @applied.add(id)
  edit author = @members[id.author]
  author.settled.add(id)
  for dependency in dependencies { author.settled.add(dependency) }
}

// Adds a participant, whose invitation has to be the edit that was recorded last. They start with a
// copy of all that their inviter had then.
pub fn Ledger.admit(edit self, newcomer: Participant, name: Str, inviter: Participant) {
  require @members.has(inviter), not @members.has(newcomer)

  @members[newcomer] = Member { name, settled: @members[inviter].settled }
}
