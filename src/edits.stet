// What participants do to a document, in the form that every copy applies.

import bytes
import bytes { Bytes }
import xxh
import ./anchors { Cursor, Note }
import ./cells { covers }
import ./checksum
import ./digest
import ./digest { Checkpoint, Digest }
import ./formats { Format }
import ./ids { CharId, EditId, Invitation, Participant, Span, are_apart }
import ./ledger { Acknowledgement }
import ./version { Version }

pub data Edit {
  id: EditId,

  // The digest of the author's earlier edits.
  previous: Digest,

  // All that the author had applied of some others' edits: those with one that had arrived since
  // their own last, and those who typed the characters that this one selects.
  dependencies: List<Checkpoint>,
  change: Change,
}

// Returns the participant that this edit adds, if it's an invitation. Two people who are offline
// can't agree on a number for their guests, and a restore can use an edit's id again. So it's a
// hash of all of the inviter's edits so far.
pub fn Edit.invitee(self) -> Participant {
  Participant(xxh.xxh64(u64(digest.through(self)).le_bytes(), u64(@id.author)))
}

// An edit only ever names characters that its author could see. Collection depends on that: someone
// who knows of a deletion will never refer to its tombstones.
pub type Change =
  | insert(Insertion)
  | delete(List<Span>)
  | invite(Text)
  | leave
  | expel(Participant)
  | set_cursor(Cursor?)
  | comment(Note)
  | resolve(EditId)

pub spec fn Change.names(self, id: CharId) -> Bool {
  match self {
    :insert(insertion) => insertion.after == id
    :delete(spans) => covers(spans, id)
    :set_cursor(cursor) => cursor?.after == id
    :comment(note) => covers(note.spans, id)
    :invite(_) | :leave | :expel(_) | :resolve(_) => false
  }
}

// Returns the characters that a deletion or a comment is on. Other changes select none.
pub fn Change.selection(self) -> [Span] {
  match self {
    :delete(spans) => spans
    :comment(note) => note.spans
    :insert(_) | :invite(_) | :leave | :expel(_) | :set_cursor(_) | :resolve(_) => []
  }
}

// Returns true if a change names a character twice, which only a forged one does. It could make a
// copy go over all of its text once for every few bytes.
pub fn Change.repeats_itself(self) -> Bool { not are_apart(@selection()) }

// `after` is the character on the left, and `time` is that of the text's first character.
pub data Insertion { after: CharId?, time: Size, text: Text }

// What one copy sends to another. `document` is a hash of the document's key.
pub data Update {
  format: Format,
  document: u64,
  is_news: Bool,
  edits: List<Edit>,

  // The sender's own comes first.
  acknowledgements: List<Acknowledgement>,

  // Digests of all that the sender has applied of some authors' edits, or of everyone's.
  heads: List<Checkpoint>,

  // The edits that the sender can no longer send. It's empty in news, and for a peer whose
  // acknowledgement is in the update, since that has them all.
  forgotten: Version,

  // The number and the guest of each invitation that led from the founder to the sender. Their
  // authors follow from those, and would add to the cost of sending each keystroke.
  lineage: List<(Size, Participant)>,

  // Everyone whom the sender lists as expelled. News only has those whom its own edits expel.
  expelled: List<Participant>,

  // Only `update_for` has this, and only once the sender has left.
  handover: Handover? = none,
}

// `last` stands for all that a leaver ever did, which `peer` has to end up with.
pub data Handover { peer: Participant, last: Checkpoint }

pub Update is Bytes

// Returns the invitations that led from the founder to the sender.
pub fn Update.invitations(self) -> List<Invitation> {
  claim result.size == @lineage.size and every at, invitation in result {
    (invitation.id.number, invitation.guest) == @lineage[at]
      and invitation.id.author
        == if at == 0 { Participant(@document) } else { result[at - 1].guest }
  }

  var invitations = List<Invitation>(), author = Participant(@document)
  for (number, guest) in @lineage {
    invitations.push(Invitation { id: EditId { author, number }, guest })
    author = guest
  }

  invitations
}

// Returns true if the sender has an edit with an invitation's id, but has never heard of its guest.
// Only an update from `update_for` can say so, since it mentions every member.
pub fn Update.rules_out(self, invitation: Invitation) -> Bool {
  Invitation { id, guest } = invitation
  not @is_news
    and @heads.any(head => head.author == id.author and head.count >= id.number)
    and not @heads.any(head => head.author == guest)
    and not @acknowledgements.any(heard => heard.participant == guest)
    and not @expelled.has(guest)
}

pub fn Update.encode(self) -> List<u8> {
  claim if Update.decode(result) returns decoded { identical(decoded, some(self)) }

  proof maps_go_by_entries()
  checksum.append(bytes.encode(self))
}

// Returns none if the bytes are damaged.
pub fn Update.decode(sealed: [u8]) -> Update? {
  claim never panics
  claim every update: Update {
    if checksum.strip(sealed) is some(body) and bytes.spells(body, update) {
      bytes.is_copy(result, update)
    }
  }

  bytes.try_decode<Update>(try checksum.strip(sealed))
}
