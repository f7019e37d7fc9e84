# Notes

## Open questions
- **What should happen when a laptop is lost for good?** SPEC.md says that a tombstone stays until
  every edit made without knowledge of its deletion has arrived, and nobody can know that of a
  silent laptop. So there's no way to expel one: it holds up collection, and is reported as doing
  so.
- **Should a laptop be able to recover from an old backup?** It's found out, but can't recover. Its
  `leave` can clash like any other edit, and then it holds up collection like a lost laptop.
  Recovering needs a way to expel the old participant.
- **Should a clash that a copy can't see for itself have an error of its own?** A copy that lacks
  edits which the sender has collected, or thinks it has, can't compare them. We give it
  `old_backup`, even if the clash is in someone else's edits and it was its inviter who restored.

## Rules that must always hold
1. A copy that collects shows exactly the same text as one that received the same edits and never
   collects.
2. Copies that have the same edits show the same text, in whatever order and however often those
   edits arrived.
3. A tombstone stays until every edit made without knowledge of its deletion has arrived. If someone
   forgets a deletion by going back to an old save, a copy that can no longer be sure where their
   edit belongs refuses it.
4. A comment never slips to different text, and collecting moves no comment or cursor.
5. A tombstone that nothing needs is removed, and for each one that stays, the report names someone
   who is holding it up.
6. No edit is forgotten while a participant may still need to be sent it.
7. No bytes that are given to `merge` or `load` make it panic or hang, or leave a copy that will.
8. Copies that sync both ways until neither has anything new show the same text, or else a merge is
   refused, whatever saves anyone has gone back to. If they clash, one is refused at every sync.
9. If everyone goes on from their latest save, no update is refused as `old_backup`, `diverged` or
   `invalid_edit`, however late or often it comes.

## Other rules
- Text that's inserted at the same place at the same time isn't ordered by name or by the wall
  clock, but every copy orders it the same way.
- Text that's typed inside a commented passage isn't part of the comment.
- A cursor or a comment keeps one tombstone at most: the character left of the cursor, or the
  comment's first.
- A comment whose text is all deleted stays in its place with an empty quote, until someone resolves
  it. Anyone may resolve any comment.
- Leaving removes a participant's cursor, but not their comments. Their copy then refuses edits and
  updates, and they need a new invitation to come back.
- If two participants delete the same character, a copy waits for everyone to acknowledge the
  deletion that reached it first.
- An acknowledgement counts only once the edits that its sender had made by then have arrived. Those
  that can't count yet may be merged or dropped: if several of theirs are waiting, they all wait as
  long as the latest, and one from a participant whose invitation hasn't arrived is dropped.
- A dishonest participant needn't be withstood, beyond rule 7.
- An edit that's made again after a restore doesn't clash if it's exactly the same, and was made
  knowing of the same edits. So inviting the same name again can give two laptops one identity, and
  each is then like an old backup of the other.
- If several participants' edits clash, a copy gets `old_backup` if its own are or may be among
  them. Otherwise `diverged` gives any one of those participants.
- An edit that's being held for an earlier one isn't passed on until it's been checked and applied.
- A copy refuses an insertion, as `invalid_edit`, if it has collected a character that's as recent
  by the document's clock, anywhere in the text. Only a restored backup can lead to that.
- A save that counts more than 2^55 characters, or that many edits by one participant, is refused as
  damaged. Only a forged one can come near that.
- A save is also refused as damaged if its characters don't fit its text or its clock, if it has
  lost an edit that someone still needs, or if it has:
  - a deletion, a comment or an announced edit that it hasn't applied
  - collected a character that nobody has typed
  - a cursor or a comment that isn't a member's, has lost its place, or is on untyped characters
  - an acknowledgement that would never come to count
- Nothing is collected until `collect` is called.
