# Reviews

## 2027-01-09, of e1f96e3
One small bug. I found no lost edit, no panic, and no copies that differ after a sync.

**What I tried,** from a separate program that adds the package (it proves there, in 45 s):
- 10,000 random sessions of 500 steps and up to 12 laptops, with undos, restarts, leaving,
  expulsions, and late, repeated and misdirected updates. The text had emoji, NUL, CR LF and pastes
  of over a kilobyte. Each copy matched a twin that never collects or restarts.
- Undos that meet other edits, each cut of a save and an update, one given as the other, extreme
  positions, and the three programs in README.md.
- A million edits with up to 1,000 former members, 10,000 comments, and many ties.

Below, Ann writes "a bus lane" under the key "plan" and invites Bo, and they sync.

### Bug: undone text jumps ahead of an offline edit that was typed just before it
- **Input.** Bo, offline, types "mini" at 2, and shows "a minibus lane". Ann types "!" at 10,
  deletes from 2 up to 6, and undoes. They sync.
- **Right answer.** "a minibus lane!". NOTES.md says "Undone text goes after what someone who hadn't
  seen the deletion typed just before its first character", with no exception. The exception in
  README.md and in the open question is for someone who *had* seen the deletion.
- **What it did.** It shows "a bus minilane!", with each of four keys. If they sync between the
  deletion and the undo, it's "a minibus lane!". Nothing is lost, and the owner may prefer to narrow
  the rule, along with the first point below.

### For the owner to decide
These follow the documents or are gaps that they name, but each could hurt a user.
1. **An undo can pass typing by someone who had seen the deletion** (the open question). Ann deletes
   "bus ", and they sync. Bo types "bike " at 2, while Ann types "!" at the end and undoes. A sync
   gives "a bus bike lane!", where the ticket's rule gives "a bike bus lane!".
2. **Deleting and undoing at once still moves others' offline edits.** In "we do want it", Bo types
   "not " at 6, while Ann deletes everything and undoes. A sync gives "we do want itnot ". Ann's
   text looked as it had before, so she has no reason to check.
3. **Two undos can swap words.** Ann deletes "bus " while Bo deletes "lane". If Bo undoes and then
   Ann, with a sync before each, it's "a lanebus ". The ticket asks for that, since his undo counts
   as typing at her spot.
4. **Putting back lost work can double the text.** Start empty, and let Bo write "a bus lane", back
   up and add " on Elm". They sync, and Ann collects. Bo restores, and types nothing. The recovery
   in README.md then gives "a bus lanea bus lane on Elm", and `lost_work` doesn't say that it had to
   list everything. A lost deletion and undo of the whole text doubles it too.
5. **Lost work has no deletions,** and README.md doesn't warn of that. If Bo had replaced "bus " by
   "tram ", the recovery gives "a tram bus lane".
6. **Typing at a cursor moves it if the character on its left is deleted.** In "abc", put the cursor
   at 2, delete "b", and type "XY" at 1. It goes from 1 to 3. The comment on `move_cursor` says that
   typing at the cursor doesn't move it.
7. **News alone can hide a clash.** Bo sends "yes" to Ann, restores a backup, and sends "no!" to Cy.
   Ann and Cy merge each other's news with no error, and differ until an `update_for` is refused.
8. **Two who expel each other refuse each other for good,** and inviting one name before and after a
   restore gives two laptops one identity. Both end in refusals, as documented.
9. **Anyone who carries an update can change it.** With its checksum mended, Bo's "100 pounds" is
   merged as "900 pounds". At the next sync it's Bo who is told `old_backup`.
10. **Former members slow every edit, and README.md doesn't say so.** After 1,000 guests have typed
    and left, a million edits take 6 s to make and 16 s to send and merge, against 0.6 s and 1.6 s.
    One keystroke's news grows from 165 bytes to 10 KB. The documented cost of ties was 2.4 s here,
    for 40,000 on each side.

### What's called proved
`stet prove` still passed after each of these slips, in a scratch copy. The tests caught all three.
README.md now says that they're only tested.
- `delete` remembers its range for `undo`, but removes nothing.
- `update_for` sends each insertion with the wrong text.
- An invited copy at once stops waiting for everyone who has been expelled.
