// What one copy sends to another. It's of one of two kinds:
//
//                     News, from `take_news`               Complete, from `update_for`
//   edits             the sender's latest                  all that the peer may lack
//   acknowledgements  the sender's                         also those of all whom it waits for
//   heads             those that the edits rest on         everyone's
//   expelled          those whom the edits expel           everyone whom the sender lists
//
// An entry means the same in either kind, but only a complete update shows anything by what it
// leaves out.

import bytes
import bytes { Bytes }
import ./checksum
import ./digest { Checkpoint }
import ./edits { Edit }
import ./formats { Format, format }
import ./ids { EditId, Invitation, Participant }
import ./ledger { Acknowledgement, Ledger }
import ./version { Version }

// The fields' names are part of the format. The private ones are packed to keep news small, and
// are read through `is_complete` and `invitations`.
pub type Update {
  format: Format,
  is_news: Bool,

  // The number and the guest of each of the sender's invitations. Their authors follow from those.
  lineage: List<(Size, Participant)>,

  // A hash of the document's key.
  pub document: u64,
  pub edits: List<Edit>,

  // The first is the one that `sender` returns.
  pub acknowledgements: List<Acknowledgement>,
  pub heads: List<Checkpoint>,
  pub expelled: List<Participant>,

  // The edits that the sender can no longer send. Only a complete update has these, and only for a
  // peer who isn't waited for, since anyone else's acknowledgement is here and has them all.
  pub forgotten: Version,

  // Only a complete update has this, and only once the sender has left.
  pub handover: Handover? = none,
}

pub Update is Bytes

// `last` stands for all that a leaver ever did, which `peer` has to end up with.
pub data Handover { peer: Participant, last: Checkpoint }

// The copy that's making an update, and the invitations that led from the founder to it.
pub data Origin { document: u64, ledger: read Ledger, invitations: [Invitation] }

fn Origin.lineage(self) -> List<(Size, Participant)> {
  @invitations.map(invitation => (invitation.id.number, invitation.guest))
}

pub fn Update.news(origin: Origin, take edits: List<Edit>, take heads: List<Checkpoint>) -> Update {
  expelled = edits.filter_map(made => if made.change is :expel(outcast) { outcast } else { none })
  Update {
    format,
    is_news: true,
    lineage: origin.lineage(),
    document: origin.document,
    edits,
    acknowledgements: [origin.ledger.acknowledgement()],
    heads,
    expelled,
    forgotten: Version.new(),
  }
}

pub fn Update.complete(
  origin: Origin,
  take edits: List<Edit>,
  take heads: List<Checkpoint>,
  take forgotten: Version,
  handover: Handover?,
) -> Update {
  Update {
    format,
    is_news: false,
    lineage: origin.lineage(),
    document: origin.document,
    edits,
    acknowledgements: origin.ledger.acknowledgements(),
    heads,
    expelled: origin.ledger.expelled.keys(),
    forgotten,
    handover,
  }
}

pub fn Update.is_complete(self) -> Bool { not @is_news }

// Returns who sent this, and which edits they had. Only a forged update doesn't say.
pub fn Update.sender(self) -> read Acknowledgement? { @acknowledgements.first() }

// Returns the invitations that led from the founder to the sender.
pub fn Update.invitations(self) -> List<Invitation> {
  claim result.size == @lineage.size and every at, invitation in result {
    (invitation.id.number, invitation.guest) == @lineage[at]
      and invitation.id.author
        == if at == 0 { Participant(@document) } else { result[at - 1].guest }
  }

  var invitations = List<Invitation>(), author = Participant(@document)
  for (number, guest) in @lineage {
    invitations.push(Invitation { id: EditId { author, number }, guest })
    author = guest
  }

  invitations
}

// Returns true if the sender has an edit with an invitation's id, but has never heard of its guest.
// Only a complete update can say so, since it mentions every member.
pub fn Update.rules_out(self, invitation: Invitation) -> Bool {
  Invitation { id, guest } = invitation
  @is_complete()
    and @heads.any(head => head.author == id.author and head.count >= id.number)
    and not @heads.any(head => head.author == guest)
    and not @acknowledgements.any(heard => heard.participant == guest)
    and not @expelled.has(guest)
}

pub fn Update.encode(self) -> List<u8> {
  claim if Update.decode(result) returns decoded { identical(decoded, some(self)) }

  proof maps_go_by_entries()
  checksum.append(bytes.encode(self))
}

// Returns none if the bytes are damaged.
pub fn Update.decode(sealed: [u8]) -> Update? {
  claim never panics
  claim every update: Update {
    if checksum.strip(sealed) is some(body) and bytes.spells(body, update) {
      bytes.is_copy(result, update)
    }
  }

  bytes.try_decode<Update>(try checksum.strip(sealed))
}
