// The edits that this copy keeps whole: those that came too early to apply, and those that it has
// applied and may have to pass on.

import bytes { Bytes }
import ./edits { Edit }
import ./ids { EditId, Participant }
import ./ledger { Ledger }
import ./version { Version }

pub type Mailbox {
  early: Map<EditId, Edit> = Map(),

  // Each author's edits, with consecutive numbers up to the last that was applied.
  history: Map<Participant, List<Edit>> = Map(),
}

pub Mailbox is Bytes

pub fn Mailbox.new() -> Mailbox { Mailbox {} }

pub fn Mailbox.early_count(self) -> Int { @early.size }

pub fn Mailbox.hold(edit self, take arrived: Edit) { @early.put(arrived.id, arrived) }

// Removes and returns an edit that can now be applied, if one is being held.
pub fn Mailbox.take_ready(edit self, ledger: Ledger) -> Edit? {
  if @early.is_empty() { return none }

  for author, _ in ledger.members {
    id = ledger.applied.next_id(author)
    if @early.get(id) is some(held) and ledger.is_ready(held.id, held.dependencies) {
      return @early.swap_remove(id)
    }
  }

  none
}

pub fn Mailbox.remember(edit self, take applied: Edit) {
  @history.get_or_insert(applied.id.author, []).push(applied)
}

// Returns the remembered edits of an author that come after their first `count`.
pub fn Mailbox.edits_after(self, author: Participant, count: Int) -> [Edit] {
  edits = @history.get(author) else return []
  edits[edits.partition_point(kept => kept.id.number <= count)..]
}

// Returns the remembered edits that aren't in a version.
pub fn Mailbox.edits_beyond(self, version: Version) -> List<Edit> {
  var edits = List<Edit>()
  for author, _ in @history { edits.extend(@edits_after(author, version.count(author))) }
  edits
}

// Drops the stable edits, which everyone has, and frees their memory.
pub fn Mailbox.forget(edit self, stable: Version) {
  for author, edit edits in @history {
    count = edits.partition_point(kept => kept.id.number <= stable.count(author))
    if count == 0 { continue }
    edits.remove_range(0, count)
    edits.shrink_to_fit()
  }

  @early.shrink_to_fit()
}
