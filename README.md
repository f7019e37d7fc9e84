# tombstones
This package lets a group edit one text on laptops that are often offline. Each laptop has its own
*copy* of the document, and is a *member*, or *participant*, with its own identity. Copies catch up
by sending each other *updates*. The package does no input or output: updates and saves are bytes,
for you to send and store.

A deleted character stays as a hidden *tombstone*, since someone's delayed edit may refer to it.
*Collecting* removes the tombstones that no late edit, cursor or comment can need, which keeps a
document close to its visible size. That takes everyone's *acknowledgement*, which is the part of an
update that says which edits its sender has.

## Edit, sync and collect
Add the package with `stet add DIR civic/tombstones`, where DIR is this folder.

```stet
import civic/tombstones { Document }

fn main() {
  var ann = Document.new("a key that no other document has", "Ann")
  ann.insert(0, "a bus lane")
  var bo = ann.invite("Bo")  // This is the copy for Bo's laptop.

  // They edit offline. Ann can't collect yet, since Bo hasn't seen her deletion.
  ann.delete(2, 6)
  bo.insert(10, " on Elm")
  for holdup in ann.report().holdups {
    Console.print("{holdup.name} holds up {holdup.unacknowledged}")  // Bo holds up 4
  }

  // They sync. On real laptops, store `save()` before sending each update.
  bo.merge(ann.update_for(bo.me()))
  ann.merge(bo.update_for(ann.me()))
  Console.print("{ann.collect()} removed: {ann.text()}")  // 4 removed: a lane on Elm
}
```

To *sync*, two copies merge each other's `update_for` until neither has anything new. Updates may
come in any order and any number of times. An edit that arrives before one that it depends on is
*held* until that comes.

The report names each participant who is holding up tombstones, and counts those by the reason:
- `unacknowledged` and `in_transit` mean that you need to sync with them. They aren't known to have
  seen the deletion, or they have, but edits that they made first are still on their way.
- `cursor` and `comments` mean that a tombstone marks the place of their cursor or comment.

| To | Call |
|-|-|
| Start, join and stop | `Document.new`, `invite`, `leave`, `members`, `me` |
| Edit, by positions that count Unicode characters | `insert`, `delete`, `undo`, `text`, `length` |
| Share a cursor | `move_cursor`, `hide_cursor`, `cursor` |
| Comment | `add_comment`, `resolve_comment`, `comments` |
| Send a peer all that they lack, whoever made it | `update_for` |
| Broadcast *news*, an update with just your latest edits | `take_news` |
| Take in either kind of update | `merge` |
| Collect, and see who is holding that up | `collect`, `report`, `tombstone_count` |
| Survive a restart | `save`, `Document.load` |

demo/main.stet is a longer example, which `stet run demo/main.stet` runs.

## What you have to do
- **Save before you send** an update or an invited copy, and only ever go on from the latest save.
  The others collect on the strength of what a copy has told them.
- **Sync before you rely on the text,** and show any refused merge to a person. Read the text again
  too, since two people's offline typing at one spot can be shuffled together.
- **Give each laptop its own invitation.** Collection waits for everyone who has been invited.
- **Keep a leaver's copy until the handover has worked.** After `leave`, make a new `update_for` a
  member who is staying. The *handover* has worked once they've merged it with no error, and have
  saved. Nothing else shows that, since any other update may only be held.
- **Exchange updates only with people you trust.** They have a checksum, but no signature, and not
  every forgery is caught. A forged comment can quote its characters out of order, for one.
- **Have everyone use the same version of this package.** Older formats are refused, so copy a
  document's text out before you upgrade, and start a new one with it.

## Undoing a deletion
`undo` types the text of your latest deletion again, in one piece, where its first character was,
and returns that position. Later edits and collections don't prevent it, and a refused or empty
deletion doesn't count. It works once. After that, after a restart, or in a newly invited copy, it
fails with `nothing_to_undo`.
- The text counts as typed just now, by you, so a comment doesn't get its words back.
- It goes after typing at that spot which has reached you. Typing there that hasn't may land on
  either side, and what others typed inside the deleted text ends up after it.
- It comes back even if someone else deleted it as well, and twice if you both undo.
- Two undos can swap words. If Ann deletes "bus " from "a bus lane" while Bo deletes "lane", and he
  undoes first, they get "a lanebus ".

## Going on without a laptop
A lost laptop holds up collection until someone *expels* it. Any member can `expel` another, and it
can't be undone. A copy that knows of the expulsion marks them `is_expelled`, drops their cursor and
keeps their text and comments. It refuses their updates, but takes their edits from other members.
It also refuses anyone whom they invited, and those guests' guests, until another member brings the
invitation.

A copy *writes off* the expelled, and so stops waiting for them, once every remaining member has
acknowledged the expulsions, and it has each edit by the expelled that those members had. Until
then, the report names the members to sync with. If one of them is lost too, expel them as well.

If the laptop turns up, its *lost work* is the text and the unresolved comments that its owner wrote
and that never reached the group. This is the whole *recovery*:

```stet
import civic/tombstones { Document }

fn main() {
  var ann = Document.new("a key that no other document has", "Ann")
  ann.insert(0, "a bus lane")
  var bo = ann.invite("Bo"), cy = ann.invite("Cy")
  bo.insert(10, " on Elm")  // Nobody hears of this.

  // Expel, and then sync with everyone who remains, since they may have some of Bo's work.
  ann.expel(bo.me())
  cy.merge(ann.update_for(cy.me()))
  ann.merge(cy.update_for(ann.me()))

  // Invite again, and put back the lost texts, and likewise any comments. Their positions are in
  // the old copy, so a real program has to let Bo say what to keep, and where it goes.
  var again = ann.invite("Bo")
  for piece in bo.lost_work(again).texts { again.insert(piece.position, piece.text) }
  ann.merge(again.update_for(ann.me()))
  Console.print(ann.text())  // a bus lane on Elm
}
```

- **Lost work has no deletions,** so text that was replaced is still there beside its replacement.
  It also leaves out what the old copy alone has from someone else.
- **It can list too much,** if the owner's edits differ between the two copies, or one has collected
  what it would take to compare them. It then lists all since they're last known to agree, or else
  everything, and doesn't say so. Putting it all back can double text. Don't `collect` the old copy
  first.
- **There's no vote,** so agree on an expulsion, and let one person make it. Two members who expel
  each other can both end up out, or split the group into two that refuse each other for good. Those
  who go on then have to do the recovery for everyone else.

## Restored backups and refused merges
Someone who *restores* a backup, which is any older save, and then edits gives new edits the places
of their lost ones. That's only harmless if nothing was sent after that save. Two copies *clash* if
they've applied different edits in the same place in one participant's history, and then each sync
between them has a refusal. A refused merge changes nothing, except that other edits may have been
merged before the last error in this table.

| Error | What it means | What to do |
|-|-|-|
| `damaged` | The bytes were changed, or are in an older format | Ask for the update again |
| `other_document` | The update has another document's key | Merge it into that one |
| `has_left` | This copy has left, and no longer changes | Get a new invitation |
| `expelled` | The participant that it gives is out: the sender, or else this copy's own. It comes before the next two | If it's a guest, sync with members who may have the invitation. Otherwise do the recovery |
| `old_backup` | This copy's own edits clash with the sender's, or it lacks edits that it was known to have | Stop using it, and don't `leave` from it. Load its latest save, or else do the recovery |
| `diverged` | The edits of the participant that it gives clash. Neither history is more right | Compare the texts, agree on one, and do the recovery for each copy that has the other |
| `invalid_edit` | An edit doesn't fit, this copy can't be sure which characters it's on, or a leaver's edits can't all be applied | Sync again, since it may have been a held edit, which is now dropped. If it's refused again, do as for `diverged` |

If a handover gets any error, put back the leaver's lost work.

A restore never puts a comment or a deletion on other text, since a copy only applies one if it's
sure of the characters. But a restore can do other harm:
- A backup that deletes or comments on someone else's text may be refused by a copy that has
  collected since, even with no clash. Its later edits then wait too.
- One edit after a restore can make a member refuse another for good, though neither restored.
- After a clashing restore, typing, a cursor or the resolving of a comment can land on the other
  history before a sync is refused.
- One update may not show a clash. News only shows some. A copy that has heard just one history
  can't tell that it's a backup's. A history that's shorter than what a copy has collected looks
  like one that was sent long ago, so unless it's a leaver's, only the reply is refused.
- A copy that lacks edits which it isn't sent gets `old_backup`, whether or not it clashes with
  them. So can one that never restored, if whoever invited it did.

## What's proved
The proofs are about one running copy, or two side by side, and no single claim joins them across a
network. An edit is *stable* when a copy has it, and has recorded that every other member does too,
apart from those who have left or been written off. A *digest* is a hash of one author's edits.

- **Collecting** changes no text, and moves no cursor or comment. It removes just the tombstones
  whose deletions are stable and that mark no cursor's or comment's place, and returns how many.
- **A copy that collects shows the same text as one that never does,** with the same places for
  cursors, comments and an undo, if both accept the same edits in the same order. It accepts every
  edit that the other does, if that was made knowing of the collected deletions.
- **A tombstone stays until every edit made without knowledge of its deletion has arrived,** except
  edits by the written off, and by guests whose invitations are among those. That's for updates in
  any order, if they tell the truth about who had which edits. A copy's own do, as long as those
  that it merged did.
- **A merge that succeeds applies every edit that isn't waiting for another,** except those that an
  expulsion drops, and a held deletion or comment whose typists' digests it can't match. A member's
  acknowledgements count once the edits that they had made by the latest have been applied.
- **No edit is forgotten until it's stable.** `update_for` sends anyone who is waited for each edit
  that they haven't acknowledged, and passes on each acknowledgement that counts. News has the
  sender's acknowledgement, and each edit of theirs that's neither stable nor marked as sent.
- **A comment never slips within one copy.** It's made on exactly the selected characters, and is
  shown on, and quotes, just those that are still visible.
- **An undo adds exactly the text that `delete` was last asked to remove,** at the place of its
  first character, and removes nothing. It only fails if the participant has left or there's nothing
  to undo, and then changes nothing.
- **Expelling** changes no character or comment, and no call takes back an applied edit or an
  expulsion. The expelled have no cursor, and a new expulsion drops their held edits. Nothing is
  merged from them, or by a copy that an update lists as one. A copy writes them off just when its
  record meets the conditions above, and then applies no further edit of theirs.
- **Lost text** has every character that's still visible, out of those found to be lost, and no
  other, at its position.
- **Two copies that would each merge the other's `update_for`** have the same digest for as many of
  each author's edits as both have, whatever either has collected.
- **Every merge checks** that the update acknowledges no more of this participant's edits than this
  copy has, and that no deletion or comment names a character twice. It checks that a handover
  leaves this copy with as many of the leaver's edits as they have, and the same digest.
- **`merge` and `load` end,** whatever bytes they're given, and neither this package's code nor the
  decoder panics in them. A loaded copy meets all that the other calls rely on. That leaves out
  running out of memory, and the `sorted` library, which says that it only panics at 2^48 entries.
  Your own edit panics once a count reaches 2^56, which is at least 2^54 away after a load, and
  `report` would if its tallies overflowed.

A program that adds this package proves some of that again, which takes about a minute the first
time.

## What's only tested
- **Syncing.** An edit is sent unchanged and changes the receiver's text, since the proofs follow
  only its id. Copies that get the same edits in different orders show the same text. Honest updates
  and handovers aren't refused as `invalid_edit`, `old_backup` or `diverged` unless someone has
  restored. Only `take_news` marks an edit as sent.
- **Saving and inviting.** `load` gives back the copy that was saved, without the text for an undo.
  An invited copy starts with its inviter's record of the members and their expulsions.
- **Editing.** `delete` removes its range and nothing else, `move_cursor` acts at its position, and
  undone text goes after typing that has arrived. A comment stays until it's resolved, and its
  ranges are in order and don't overlap.
- **The report** has the right counts and names, and a collected document is small.
- **Expelling.** An update lists those whom its sender has expelled, and the right guests are
  refused. The remaining members all get each edit that any of them has applied, and none can apply
  a further one by someone who has been written off.
- **Lost work** is found in full, in unbroken stretches and in order, with the right comments.
- **Restores.** Copies that sync show the same text or refuse, with the right error. A comment or a
  deletion is on the same characters in every copy. Different edits give different digests, and
  different invitations give different identities, though two 64-bit hashes can very rarely match.
- **Forgeries.** An edit that names a missing character or reuses an id gets `invalid_edit`. So does
  one that names a character twice, promptly, and no other is taken for that. NOTES.md lists the
  saves that are refused.

Besides worked examples, the tests run random sessions of up to five laptops, on a network that
loses, repeats and reorders updates. Some compare each step with a plain model that never collects,
some restore backups, and some damage the bytes of saves and updates.

## Speed and size
bench/main.stet makes a million single-character edits, which leave 400,000 characters. These
figures are from one core of a shared machine.

| | Typing, with a jump every 50 keys | Every edit at a random place |
|-|-|-|
| An edit | 0.3 µs | 1.1 µs |
| Sending and merging an edit | 0.7 µs | 1.8 µs |
| The collection | 50 ms | 180 ms |
| Saved size, before and after it | 65 MB, 0.75 MB | 67 MB, 2 MB |
| Memory, before and after it | 176 MB, 12 MB | 198 MB, 34 MB |

Each edit is kept whole, with a digest for each person whose edits it depends on, until it's stable.
After a collection, a document costs its visible text, plus these, roughly:

| For each | It costs |
|-|-|
| Stretch that was typed without a break | 2 to 4 saved bytes, and 90 of memory |
| Stretch that an unresolved comment was made on, even a deleted one | 18 saved bytes |
| Person who has ever edited | 20 bytes, and 10 per member who is waited for, in every save and `update_for` |
| Person who has left | 50 more saved bytes |
| Person who has been written off | That, and 10 more in every save and `update_for` |
| Invitation that led from the first member to this copy | 25 saved bytes, and 11 in every update |
| Megabyte of a deletion that can still be undone | That much memory, and half a millisecond as it's deleted |

Some things get large or slow:
- News grows with each former member who has edited, to about 10 KB after 1,000.
- Catching up slows sharply as the group grows: 100,000 edits took 0.05 s from 10 members, and 1.1 s
  from 100.
- Insertions that two laptops make at exactly the same place, unknown to each other, take quadratic
  time to merge: about a second for 40,000 on each side.
- A deletion or a comment takes time for each stretch that it covers, deleted or not. So 5,000
  comments, each on 100,000 characters of which every second one is deleted, take about a minute to
  merge, though they fit in half a megabyte.
