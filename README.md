# tombstones
Shared text for laptops that are often offline, with a collector for its deleted characters.

A deleted character stays as a hidden *tombstone*, since someone's delayed edit may name it. This
package merges edits, tracks what each participant has acknowledged, removes the tombstones that no
late edit, cursor or comment can need, and reports who is holding up the rest. It does no input or
output: updates and saves are bytes, for you to send and store.

Add it with `stet add DIR civic/tombstones`, where DIR is this folder, and then:

```stet
import civic/tombstones { Document }

fn main() {
  var ann = Document.new("a key that no other document has", "Ann")
  ann.insert(0, "a bus lane")
  var bo = ann.invite("Bo")

  ann.delete(2, 6)
  bo.insert(10, " on Elm")
  Console.print(ann.report().holdups[0].name)  // Bo

  // On real laptops, store `save()` before sending each update.
  bo.merge(ann.update_for(bo.me()))
  ann.merge(bo.update_for(ann.me()))
  Console.print("{ann.collect()} removed: {ann.text()}")  // 4 removed: a lane on Elm
}
```
demo/main.stet is a longer example. Build it with `stet build demo/main.stet -o tmp/demo`.

| To | Call |
|-|-|
| Start, join and stop | `Document.new`, `invite` (which returns the newcomer's copy), `leave`, `members`, `me` |
| Go on without a lost laptop, and rescue its work | `expel`, `lost_work` |
| Edit, by positions that count Unicode characters | `insert`, `delete`, `text`, `length` |
| Take back your latest deletion | `undo` |
| Share a cursor | `move_cursor`, `hide_cursor`, `cursor` |
| Comment | `add_comment`, `resolve_comment`, `comments` |
| Send a peer all that they lack, whoever made it | `update_for` |
| Broadcast your latest edits, while online | `take_news` |
| Take in either kind of update, in any order and any number of times | `merge` |
| Collect, and see who is holding that up | `collect`, `report`, `tombstone_count` |
| Survive a restart | `save`, `Document.load` |

## What you have to do
- **Save before you send** an update or an invited copy, and only ever go on from the latest save.
  The others collect on the strength of what a copy has told them. Going back to an older save is
  only harmless if nothing was sent after it.
- **Sync both ways by `update_for` before you rely on the text,** until neither copy has anything
  new. They then show the same text, or else a merge has been refused, whatever saves anyone has
  gone back to. Show each refusal to a person.
- **Give each laptop its own invitation.** Everyone who is invited is waited for until they `leave`
  or are expelled.
- **Keep a leaver's copy until the handover has worked.** See below.
- **Exchange updates only with people you trust.** They have a checksum, but no signature.
- **Have everyone use the same version of this package.** Saves and updates in an older format are
  refused as damaged, so copy a document's text out before you upgrade, and start a new one with it.

## Leaving
After `leave`, make a new `update_for` a member who is staying. **The handover has worked once that
member has merged it with no error,** and has saved. They then have every edit of the leaver's own
that the leaver's copy has. Nothing else shows it: news, or an update that was made for someone
else, may only be held, and the leaver gets `has_left` from every merge whether it worked or not.

If the member gets `diverged`, giving the leaver, the two have different edits of the leaver's.
After that or any other error, keep the leaver's copy, and put back its `lost_work`.

## Undoing a deletion
`undo` brings back the text of your own latest deletion, and returns the position where it now
starts. Whatever else you or others have done since makes no difference, and nor does collecting.

```stet
import civic/tombstones { Document }

fn main() {
  var ann = Document.new("a key that no other document has", "Ann")
  ann.insert(0, "a bus lane")
  ann.delete(2, 6)
  ann.insert(0, "Add ")
  ann.collect()

  position = ann.undo() catch :nothing_to_undo { return }
  Console.print("back at {position}: {ann.text()}")  // back at 6: Add a bus lane
}
```

- **It works once, for the latest deletion only.** After that it's `nothing_to_undo`, until you
  delete again. A deletion that was refused, or had an empty range, doesn't count.
- **It ends with a restart.** A copy that has just been loaded or invited has `nothing_to_undo`, and
  one that has left gets `has_left`. Neither error changes anything.
- **The text comes back in one piece,** where its first character was. It goes after typing at that
  spot which has reached you. Typing there that hasn't may land on either side, whether or not the
  typist had seen the deletion. If Bo types "mini" before "bus " while Ann deletes that and undoes,
  they may get "a bus minilane".
- **What others typed inside the deleted text ends up after it.** If Bo makes "we do want it" into
  "we do not want it" while Ann deletes it all and undoes, they get "we do want itnot ". So sync,
  and read the passage again.
- **It counts as typed just now, by you,** for cursors, comments and lost work too. So a comment
  doesn't get its deleted words back.
- **It comes back even if someone else deleted it as well,** and twice if you both undo.

## When a merge is refused
Someone who restores a backup and then edits gives new edits the places of their lost ones. Two
copies *clash* if they've applied different edits, of any kind, in the same place in one
participant's history. Each time that they sync both ways, at least one merge is refused.

| Error | What it means | What to do |
|-|-|-|
| `expelled` | The participant that it gives is out: the sender, or else this copy's own. It comes before the next two | Sync with the other members first, if it's a guest whose invitation one of them may have. Otherwise get that laptop a new invitation, and put back its lost work |
| `old_backup` | This copy's own edits clash with the sender's, or it lacks edits that it was known to have | Stop using this copy, and don't `leave` from it. Load its latest save if that still exists. Otherwise have it expelled, get a new invitation, and put back its lost work |
| `diverged` | The edits of the participant that it gives clash. Neither history is more right | Don't sign anything off. Compare the texts, and agree on one. Expel each copy that has the other, invite its owner again, and put back its lost work |
| `invalid_edit` | An edit doesn't fit. It may follow one that was replaced, or its author may have forgotten a deletion that this copy has collected. Or this copy can't be sure of a deletion's or a comment's characters, or can't apply all of a leaver's edits | Sync again, since the edit may be one that was being held, and is now dropped. If it's refused again, do as for `diverged` |
| `damaged` | The bytes were changed, or are in an older format | Ask for the update again, from the same version of this package |
| `other_document` | The update has another document's key | Merge it into that one |
| `has_left` | This copy no longer changes | Get a new invitation |

A refusal changes nothing, except that other edits may have been merged before an `invalid_edit`.
A copy that's been given up holds up collection until it's expelled.

**A restore never puts a comment or a deletion on other text.** A copy only applies one if it's sure
that it has the characters which the author selected. Otherwise it refuses the update, or drops the
edit if that was only being held. So a backup that deletes or comments on someone else's text may be
refused by a copy that has collected since, even with no clash, and its later edits then wait too.

**What a copy can't tell from one update**
- Whether a history that's shorter than what it has collected clashes, or was just sent long ago. It
  merges the update, and the other copy refuses the reply. A leaver's own history is the exception,
  since their `update_for` says where it ends.
- Whether it clashes with edits that it lacks and isn't sent. It gets `old_backup` either way, and
  so can a copy that was never restored itself, if whoever invited it was.
- Whether the sender of `take_news` clashes with it over someone else's edits. News only shows some
  such clashes, and only `update_for` covers everyone's.
- That the sender is an old backup, if it has only heard one of the two histories.

## Expelling a laptop
Any member can `expel` another. It's an edit like any other, and can't be undone. A copy that has
applied it lists that member as `is_expelled`, drops their cursor, keeps their text and comments,
and refuses their updates. It still takes their edits from other members, so nothing that anyone who
remains has applied is taken back. It also refuses their guests, and those guests' guests, until
another member brings the invitation.

A copy *writes off* the expelled, and so stops waiting for them, once every remaining member has
acknowledged all the expulsions that it knows of, and it has each edit by the expelled that those
members had. Until then, `report` names the members to sync with. If one of them is lost too, expel
them as well.

This is the whole recovery, for a lost laptop that turns up again or for a restored backup:

```stet
import civic/tombstones { Document }

fn main() {
  var ann = Document.new("a key that no other document has", "Ann")
  ann.insert(0, "a bus lane")
  var bo = ann.invite("Bo"), cy = ann.invite("Cy")
  bo.insert(10, " on Elm")  // Nobody hears of these.
  bo.add_comment(2, 5, "Or a tram?")

  // Expel, and then sync with everyone who remains, since they may have some of Bo's work.
  ann.expel(bo.me())
  cy.merge(ann.update_for(cy.me()))
  ann.merge(cy.update_for(ann.me()))

  // Invite again, and compare the old copy with the new one.
  var again = ann.invite("Bo")
  lost = bo.lost_work(again)

  // Put back the lost work. Its positions are in the old copy, which only fit here because nobody
  // else has edited. A real program has to let Bo say what to keep, and where it goes.
  for piece in lost.texts { again.insert(piece.position, piece.text) }
  for comment in lost.comments {
    if comment.ranges.first() is some(range) {
      again.add_comment(range.start, range.end, comment.body)
    }
  }

  ann.merge(again.update_for(ann.me()))
  Console.print("{ann.text()}: {ann.comments()[0].body}")  // a bus lane on Elm: Or a tram?
}
```

`lost_work` lists too much if the participant's edits may clash between the two copies, which is so
if they do clash, or if one copy has collected the edits that it would take to compare them. It then
lists all that they wrote since the last point where the copies are known to agree, or else all that
they ever wrote, as far as the old copy still shows it. So don't `collect` the old copy first.

**There's no vote.** Two members who expel each other both end up out, if the others pass on both
expulsions. Someone who remains then invites them again. If each side also expels the other's
supporters, or there's nobody else, the group splits into two that refuse each other for good. So
agree on an expulsion first, and let one person make it. After a split, choose the side that goes
on. It expels whoever it still lists from the other side, and invites them all again, and each of
them puts back their lost work.

## What's proved
The proofs are about one running copy, or two side by side. They leave out three things, which are
only tested:
- An edit is sent with its contents unchanged, and changes the text of the copy that merges it. The
  rules about sending and merging only follow an edit by its id.
- An invited copy starts with its inviter's record of the members and their expulsions.
- `save` and then `load` gives back the same copy.

An edit is *stable* when this copy has it, and has recorded that every other participant does too,
apart from those who have left or been written off.

**Collecting** (`collect`, src/collector.stet)
- It leaves the text the same, and moves no cursor or comment.
- It keeps every visible character, every tombstone that marks a cursor's or a comment's place, and
  every tombstone whose deletion isn't stable. It removes all the others, and returns how many.

**A copy that collects shows the same text as one that never does** (proved.stet), with its cursors
and comments in the same places.
- That's for any mix of edits and collections, if both accept the same edits in the same order,
  whatever their authors knew or had forgotten.
- It accepts every edit that the other does, if that was made knowing of the deletions that were
  collected. By the next rule, each edit that's still to come was. It's also proved that a copy
  which has had a deletion never again names its characters, or gives a new one an earlier time. No
  single claim joins these steps across a network of copies.

**A tombstone stays until every edit made without knowledge of its deletion has arrived**
(`collect`, `merge`, src/hindsight.stet), even one by a participant whose invitation hasn't. The
only exceptions are edits by someone who has been written off, and by guests whose invitations are
among those missing edits.
- That's for updates in any order and any number of times, if they tell the truth about who had
  which edits. A copy's own updates are proved to, as long as those that it has merged did.
- It isn't too slow either. A `merge` that succeeds applies every edit that isn't waiting for
  another or dropped by an expulsion, except a held deletion or comment whose typists' digests it
  can't match. A member's acknowledgement counts at once, unless it arrives ahead of edits that they
  had made by then. Such acknowledgements count together, once all of those edits have been applied.
  `update_for` passes on every acknowledgement that counts here.

**Expelling** (`expel`, `merge`, src/expelling.stet, src/ledger.stet)
- `expel` changes no character or comment, and no call takes back an applied edit or an expulsion.
  An expelled member never has a cursor.
- `merge` refuses as `expelled`, and changes nothing, if the sender is expelled here or the update
  lists this participant as expelled. Just after someone new is expelled, no edit by the expelled
  is still held.
- A copy writes off the expelled as soon as its record shows that every remaining member has
  acknowledged the expulsions, and that it has each edit by the expelled that they had. It does so
  no earlier, and then applies no further edit by the expelled. That no other remaining member can
  apply one either is only tested.

**An undo brings back exactly the text that `delete` was asked to remove, and removes nothing**
(`delete`, `undo`, `insert`). That `delete` does remove that text, and no other, is only tested.
- `delete` remembers just the text in its range, and the place of the first character, unless it's
  refused or empty. Only another deletion or an undo replaces that text, and a loaded or invited
  copy has none.
- `undo` adds that text in one piece, at that place, and returns the position. Every other character
  stays, in order. It fails just if the participant has left or nothing is remembered, and then
  changes nothing.
- After any mix of edits and collections, the place has the position that the first character has in
  a copy that never collects (proved.stet). That the text goes after typing which has already
  arrived at that spot is only tested.

**Lost text** (src/rescue.stet). Given the ids of the lost characters, the list has every one that's
still visible, and no other, at its position. Finding those ids is only tested.

**A sync compares every author's edits** (src/clashes.stet). If two copies would each merge the
other's `update_for`, they have the same *digest*, or hash, for as many of each author's edits as
both have, whatever either has collected. That different edits give different digests is only
tested. Nothing is merged from an update that acknowledges more of this participant's edits than
this copy has.

**A handover is checked on every call** (`update_for`, `merge`). If a copy merges a leaver's
`update_for` that was made for it with no error, it has as many of their edits as they do, with the
same digest. That a clash gives `diverged`, and an honest handover succeeds, is only tested.

**A comment never slips within one copy** (`add_comment`, `comments`, `comment_never_slips`). It's
made on exactly the characters that were selected. While it's open, it's shown on just those that
are still visible, at their positions, and quotes the text of its ranges. No call changes a
character or gives its id to another. That a comment or a deletion is on the same characters in
every other copy, even after a restore, is only tested.

**Nothing is merged from an update with a deletion or a comment that names a character twice**
(`merge`). That it's refused promptly, as `invalid_edit`, and that no other selection is taken for
one, is only tested.

**No edit is forgotten until it's stable,** and `update_for` sends a participant who hasn't left or
been written off every edit applied here that they haven't acknowledged. One whose invitation hasn't
arrived is sent every applied edit that isn't stable. `take_news` sends this copy's acknowledgement,
and each of its own edits that's neither stable nor recorded as already announced.

**`merge` and `load` end, and this package's code in them doesn't panic,** whatever bytes they're
given. Nor does the decoder that they call. Every index, sum and lookup in the package is proved,
and a loaded copy meets all that the other calls rely on. Besides running out of memory, these are
left:
- An edit of your own panics once a count reaches 2^56, and `report` would if its tallies
  overflowed. A loaded copy has room for at least 2^54 more characters and edits.
- The `sorted` library, which finds characters by id, isn't proved not to panic. It says that it
  does so only at 2^48 entries.

A program that adds this package proves some of that again, which takes about a minute the first
time.

## What's only tested
Besides the gaps that are named above:
- That copies which get the same edits in *different* orders show the same text.
- That no update is refused as `invalid_edit`, `old_backup` or `diverged` if everyone goes on from
  their latest save, whoever is expelled.
- That an update lists those whom its sender has expelled, and when a guest is treated as expelled.
- That the remaining members all end up with each edit that any of them has applied.
- That lost work is never too little, is in unbroken stretches and in order, and has the right
  comments.
- That copies which clash have different digests, and which error each gets. A digest has 64 bits,
  so it could miss a clash by a very rare chance.
- That copies which sync both ways show the same text or refuse, whatever saves anyone goes back to.
- That two guests only share an identity if their inviter's edits, up to and including the
  invitation, are the same. An identity is a hash of 64 bits too.
- That `move_cursor` acts at the position that it's given, and that a comment stays open until it's
  resolved.
- That everyone shows the same text after an undo, once they've synced, and that a save doesn't keep
  the text for one.
- That a comment's ranges are in order and don't overlap.
- That only `take_news` records an edit as announced.
- That a collected document is small.
- The report: its counts, and who it names.

Random sessions of up to five laptops, on a network that loses, repeats and reorders updates, and
with undos, restarts and expulsions, are compared after each step with a plain model that never
collects. They check that:
- every copy shows the model's text, cursors and comments, and refuses just those who are out
- each undo gives the model's position, or its error
- no tombstone is removed while an edit made without knowledge of its deletion can still arrive
- the report names everyone who hasn't seen a deletion
- whatever is stable for a laptop is also stable for one that has just had its `update_for`, unless
  a later expulsion keeps that one waiting
- once everyone has synced, only the tombstones of cursors and comments remain, and no old edits,
  on each laptop that no remaining member takes to be out
- the lost work between any two laptops is the model's

In other random sessions, laptops go back to any of their saves (tests/backups.tests). Those check
that each sync ends in the same text or a refusal, that each clash is refused, that `diverged`
names someone whose edits do clash, and that lost work leaves nothing out. They also check that each
deletion and comment lands on the characters that its author chose, that a handover is complete or
refused, and who shares an identity.

Checks at run time refuse damaged bytes, edits that name a missing character or reuse an id, and the
saves that NOTES.md lists. They don't catch every forgery: a forged comment can quote its characters
out of order, for one.

The tests change up to six numbers or bytes at once in the saves and updates of random sessions, and
mend the checksum. Each has to be refused, or leave a copy that can still edit, collect and restart.

## Speed and size
bench/main.stet makes a million single-character edits, of which 30% are backspaces. They leave
400,000 characters. These figures are from one core of a shared machine.

| | Typing, with a jump every 50 keys | Every edit at a random place |
|-|-|-|
| An edit | 0.3 µs | 1.1 µs |
| Sending and merging an edit | 0.7 µs | 1.8 µs |
| The collection | 50 ms | 180 ms |
| Saved size, before and after it | 65 MB, 0.75 MB | 67 MB, 2 MB |
| Memory, before and after it | 176 MB, 12 MB | 198 MB, 34 MB |

Each edit is kept whole, with any text that it inserted, until everyone has it. After that, a
document costs its visible text, plus about 2 to 4 saved bytes and 90 bytes of memory for each
stretch that was typed without a break. Besides that:
- Each participant who is waited for has an acknowledgement, in every save and `update_for`. It
  takes about 10 bytes for each person who has ever edited. Someone who has left adds about 50 saved
  bytes to that. Someone who has been written off adds 10 more, to each save and `update_for`.
- Each person who has ever edited has a digest, which takes about 20 bytes in every save and
  `update_for`. Each invitation that led from the founder to this copy takes about 25 more saved
  bytes, and about 11 in every update.
- Until everyone has it, an edit has a digest for each person whose edits had arrived since its
  author's last, or whose text it deletes or comments on.
- An open comment saves about 18 bytes for each stretch that it was made on, even a deleted one.
- The text of your latest deletion stays in memory while you can undo it, even after a collection.
  Copying it there adds about half a millisecond to a deletion for each megabyte.

Insertions that two laptops make at exactly the same place, unknown to each other, take quadratic
time to merge: about a second for 40,000 on each side.

**Merging and loading always end, but a small update can be slow.** Each deletion or comment takes
time in proportion to the stretches of text that it covers, deleted or not. So 5,000 comments, each
on all of 100,000 characters of which every second one is deleted, take about a minute to merge,
though they fit in half a megabyte.
