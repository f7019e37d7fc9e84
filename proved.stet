// This file is only here for its proof, and the package's users can't import it.
//
// It takes any deletion, and any late edit that a member made without knowledge of it. Whatever the
// ledger then hears, and in whatever order, the deletion isn't stable until that edit has arrived.

import ./src/ids { EditId, Participant }
import ./src/ledger { Acknowledgement, Ledger }

// There's a case for each call that changes a ledger.
pub type Event =
  | record(EditId, List<EditId>)
  | acknowledge(Acknowledgement)
  | settle(Participant)
  | admit(Participant, Participant)
  | retire(EditId)

pub fn hear_all(edit ledger: Ledger, events: [Event], deletion: EditId, late: EditId) {
  proved require late.author != ledger.me and is_waiting(ledger, deletion, late)
  proved require every event in events { is_truthful(event, deletion, late) }

  claim if ledger.stable().has(deletion) { ledger.applied.has(late) }

  for event in events {
    invariant late.author != ledger.me and is_waiting(ledger, deletion, late)

    match event {
      :record(id, dependencies) => ledger.record(id, dependencies)
      :acknowledge(heard) => ledger.acknowledge(heard)
      :settle(participant) => ledger.settle(participant)
      :admit(newcomer, inviter) => ledger.admit(newcomer, "", inviter)
      :retire(last) => {
        ledger.record(last, [])
        ledger.retire(last.author)
      }
    }
  }
}

// What it means for the late edit to have been made without knowledge of the deletion: nothing that
// its author did before it shows that knowledge, and they hadn't left.
spec fn is_truthful(event: Event, deletion: EditId, late: EditId) -> Bool {
  match event {
    :record(id, dependencies) => if id.author == late.author and not covers(id, late) {
      not covers(id, deletion)
        and every dependency in dependencies { not covers(dependency, deletion) }
    } else {
      true
    }
    :acknowledge(heard) =>
      heard.participant != late.author or heard.had.has(late) or not heard.had.has(deletion)
    :retire(last) => last.author != late.author or covers(last, late)
    :settle(_) | :admit(_, _) => true
  }
}

// Whether having one edit implies having another.
spec fn covers(id: EditId, other: EditId) -> Bool {
  id.author == other.author and id.number >= other.number
}

// The late edit has arrived, or the ledger still knows to wait for it. That's so of any member who
// hasn't left and hasn't been heard to have the deletion.
spec fn is_waiting(ledger: Ledger, deletion: EditId, late: EditId) -> Bool {
  ledger.applied.has(late)
    or (ledger.members.get(late.author) is some(member)
      and not member.has_left
      and not member.settled.has(deletion)
      and (member.pending.has(late) or not member.pending.has(deletion)))
}
