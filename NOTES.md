# Notes
There are no open questions about the spec. README.md explains the terms that are used here.

## Rules that must always hold
1. A copy that collects shows exactly the same text as one that received the same edits and never
   collects. Collecting moves no comment or cursor, nor the place where an undo puts its text.
2. Copies that have the same edits, undos included, show the same text, in whatever order and
   however often those edits arrived.
3. A tombstone stays until every edit made without knowledge of its deletion has arrived, or can
   never be applied by any remaining member. If someone forgets a deletion by going back to an old
   save, a copy that can no longer be sure where their edit belongs refuses it.
4. A comment is only ever shown on, and a deletion only ever removes, characters that its author
   selected, whatever saves anyone has gone back to and however updates arrive.
5. A tombstone that nothing needs is removed, and for each one that stays, the report names someone
   who is holding it up.
6. No edit is forgotten while a participant may still need to be sent it. Those who have been
   written off need none.
7. No bytes that are given to `merge` or `load` make it panic, or leave a copy that will. Merging
   and loading always end, though they may be slow. Beyond that, a dishonest participant needn't be
   withstood.
8. Copies that sync both ways until neither has anything new show the same text, or else a merge is
   refused, whatever saves anyone has gone back to. If they clash, one is refused at every sync.
9. If everyone goes on from their latest save, no update is refused as `old_backup`, `diverged` or
   `invalid_edit`, however late or often it comes, and whoever is expelled.
10. Expelling never takes back an edit that a remaining member has applied. Once they've all synced
    they all have it, whoever expelled whom, in whatever order.
11. Lost work never leaves out text or an unresolved comment that the old copy's participant wrote,
    that it still shows, and that the current copy has never applied.
12. An undo brings back exactly the text of its participant's latest deletion, once, at the place
    where its first character was, and removes nothing. Being able to undo keeps no tombstone, and
    adds nothing to a save or an update.
13. Whoever merges a leaver's new `update_for`, made for them, with no error has every edit of the
    leaver's own that the sending copy has.
14. Two guests only share an identity if their inviter's edits, up to and including the invitation,
    are exactly the same.

## Other rules
### Editing
- Text that's inserted at the same place at the same time isn't ordered by name or by the wall
  clock.
- Text that's typed inside a commented passage isn't part of the comment.
- A comment whose text is all deleted stays in its place with an empty quote, until someone resolves
  it. Anyone may resolve any comment.
- A cursor stays just right of the character on its left. Once that's deleted, whatever is then
  typed at the cursor goes before it, and so moves the cursor on.
- Undone text counts as newly typed for cursors and lost work, as it does for comments.

### Collecting
- Nothing is collected until `collect` is called.
- A cursor or a comment keeps one tombstone at most: the character left of the cursor, or the
  comment's first.
- If two participants delete the same character, a copy waits for everyone to acknowledge the
  deletion that reached it first.
- An acknowledgement counts at once, unless it arrives ahead of edits that its sender had made by
  then. If several of theirs are waiting, they all wait as long as the latest. One from a
  participant whose invitation hasn't arrived is dropped.
- A held edit isn't passed on until it's been checked and applied.

### Leaving and expelling
- Leaving removes a participant's cursor, but not their comments. Their copy then gives `has_left`
  for an edit, an undo or a merge, whether or not the handover worked.
- Leaving and expelling free a cursor's tombstone at once, if everyone who is waited for, even an
  expelled owner, has acknowledged the deletion.
- Someone who leaves and is expelled, each unknown to the other, is listed as both.
- A guest is told `expelled` by someone who has expelled their inviter and lacks the invitation,
  even if it may still get through. The exception is a guest who knows that the sender has had the
  invitation since, or has left, if the update shows no clash.
- News only tells an expelled copy that it's out if it has the expulsion itself.
- An expulsion does nothing while it's only held. A merge that brings what it was waiting for also
  applies all else that's ready, even the expelled member's own edits. So does news that has it.
- Expelling someone new drops the held edits of everyone who has been expelled so far. It also drops
  those of someone whose invitation hasn't arrived, unless they've sent an update themselves which
  shows that they're no guest of the expelled.
- Once a copy has written someone off, a later expulsion doesn't make it wait for them again. It
  refuses any further edit of theirs as `invalid_edit`, which only a restored backup can lead to.

### Restores
- An edit that's made again after a restore doesn't clash if it's exactly the same, and was made
  knowing of the same edits. So making the very same invitation again gives two laptops one
  identity, and each is then like an old backup of the other.
- If several participants' edits clash, a copy gets `old_backup` if its own are or may be among
  them. Otherwise `diverged` gives the sender, if they're one and have left, or else any one.
- A copy that lacks edits which the sender has collected, or thinks it has, gets `old_backup`, even
  if the clash is in someone else's edits. So a leaver's clash that the update can't show is refused
  either as `old_backup`, or as `diverged` giving someone else who clashes.
- A leaver's `update_for` gives `invalid_edit` if their edits can only be held, behind a clash in
  someone else's that the update can't show.
- A copy refuses an insertion, as `invalid_edit`, if it has collected a character that's as recent
  by the document's clock, anywhere in the text. Only a restored backup can lead to that.
- A copy that can't be sure of a deletion's or a comment's characters still merges whatever doesn't
  depend on it. Its author's later typing waits behind it, and is in their lost work meanwhile. If
  the edit was only being held, it's dropped with no error, unless it also doesn't fit.
- A copy that has collected what it would take to be sure of those characters takes the word of a
  sender who has applied the edit, and is shown to have the same edits by their typists.

### Forgeries
- An update with a deletion or a comment that names a character twice is refused whole, as
  `invalid_edit`, even if that edit would only be held.
- A save is refused as damaged if its characters don't fit its text or its clock, if it has lost an
  edit that someone still needs, or if it has:
  - more than 2^55 characters, or that many edits by one participant
  - a deletion, a comment or an announced edit that it hasn't applied
  - collected a character that nobody has typed
  - a cursor or a comment that isn't a member's, has lost its place, or is on untyped characters
  - a comment or a held edit that names a character twice
  - an acknowledgement that would never come to count
  - its own participant expelled, a cursor of someone who is, or a wait for the expelled that no
    remaining member is holding up
