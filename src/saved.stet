// What a save holds, and the checks that its parts have to pass when it's read.

import bytes
import bytes { Bytes }
import ./anchors { Anchors }
import ./checksum
import ./formats { Format }
import ./ids { Invitation, are_apart, max_saved_count }
import ./lamport { Lamport }
import ./ledger { Ledger }
import ./mailbox { Mailbox }
import ./sequence { Packed }

pub data Saved {
  format: Format,
  key_hash: u64,
  ledger: Ledger,
  mailbox: Mailbox,
  clock: Lamport,
  sequence: Packed,
  anchors: Anchors,
  horizon: Size,
  invitations: List<Invitation>,
  announced: Size,
}

pub Saved is Bytes

pub fn Saved.encode(self) -> List<u8> { checksum.append(bytes.encode(self)) }

// Returns none if the bytes are damaged, or no correct copy could have had their ledger. The draft
// is checked as it's unpacked.
pub fn Saved.decode(sealed: [u8]) -> Saved? {
  claim never panics

  saved = try bytes.try_decode<Saved>(try checksum.strip(sealed))
  ledger = saved.ledger
  is_possible = ledger.is_settled()
    and not ledger.can_write_off()
    and ledger.applied.is_within(max_saved_count)
    and saved.announced <= ledger.applied.count(ledger.me)
    and saved.mailbox.fits(ledger)
    and not saved.mailbox.holds_repetition()
    and saved.anchors.cursors.all((owner, _) => ledger.members.has(owner))
    and saved.anchors.cursors.all((owner, _) => not ledger.expelled.has(owner))
    and saved.anchors.comments.all((id, _) => ledger.members.has(id.author))
    and saved.anchors.comments.all((id, _) => ledger.applied.has(id))
    and saved.anchors.comments.all((_, note) => are_apart(note.spans))
  if is_possible { saved } else { none }
}
