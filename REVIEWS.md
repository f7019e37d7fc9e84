# Reviews

## 2027-01-09, of e1f96e3
One small bug. I found no lost edit, no panic, and no copies that differ after a sync.

**What I tried,** from a separate program that adds the package (it proves there, in 45 s):
- 10,000 random sessions of 500 steps and up to 12 laptops, with undos, restarts, leaving,
  expulsions, and late, repeated and misdirected updates. The text had emoji, NUL, CR LF and pastes
  of over a kilobyte. Each copy matched a twin that never collects or restarts.
- Undos that meet other edits, each cut of a save and an update, one given as the other, extreme
  positions, and the three programs in README.md.
- A million edits with up to 1,000 former members, 10,000 comments, and many ties.

Below, Ann writes "a bus lane" under the key "plan" and invites Bo, and they sync.

### Bug: undone text jumps ahead of an offline edit that was typed just before it
- **Input.** Bo, offline, types "mini" at 2, and shows "a minibus lane". Ann types "!" at 10,
  deletes from 2 up to 6, and undoes. They sync.
- **Right answer.** "a minibus lane!". NOTES.md says "Undone text goes after what someone who hadn't
  seen the deletion typed just before its first character", with no exception. The exception in
  README.md and in the open question is for someone who *had* seen the deletion.
- **What it did.** It shows "a bus minilane!", with each of four keys. If they sync between the
  deletion and the undo, it's "a minibus lane!". Nothing is lost, and the owner may prefer to narrow
  the rule, along with the first point below.

### For the owner to decide
These follow the documents or are gaps that they name, but each could hurt a user.
1. **An undo can pass typing by someone who had seen the deletion** (the open question). Ann deletes
   "bus ", and they sync. Bo types "bike " at 2, while Ann types "!" at the end and undoes. A sync
   gives "a bus bike lane!", where the ticket's rule gives "a bike bus lane!".
2. **Deleting and undoing at once still moves others' offline edits.** In "we do want it", Bo types
   "not " at 6, while Ann deletes everything and undoes. A sync gives "we do want itnot ". Ann's
   text looked as it had before, so she has no reason to check.
3. **Two undos can swap words.** Ann deletes "bus " while Bo deletes "lane". If Bo undoes and then
   Ann, with a sync before each, it's "a lanebus ". The ticket asks for that, since his undo counts
   as typing at her spot.
4. **Putting back lost work can double the text.** Start empty, and let Bo write "a bus lane", back
   up and add " on Elm". They sync, and Ann collects. Bo restores, and types nothing. The recovery
   in README.md then gives "a bus lanea bus lane on Elm", and `lost_work` doesn't say that it had to
   list everything. A lost deletion and undo of the whole text doubles it too.
5. **Lost work has no deletions,** and README.md doesn't warn of that. If Bo had replaced "bus " by
   "tram ", the recovery gives "a tram bus lane".
6. **Typing at a cursor moves it if the character on its left is deleted.** In "abc", put the cursor
   at 2, delete "b", and type "XY" at 1. It goes from 1 to 3. The comment on `move_cursor` says that
   typing at the cursor doesn't move it.
7. **News alone can hide a clash.** Bo sends "yes" to Ann, restores a backup, and sends "no!" to Cy.
   Ann and Cy merge each other's news with no error, and differ until an `update_for` is refused.
8. **Two who expel each other refuse each other for good,** and inviting one name before and after a
   restore gives two laptops one identity. Both end in refusals, as documented.
9. **Anyone who carries an update can change it.** With its checksum mended, Bo's "100 pounds" is
   merged as "900 pounds". At the next sync it's Bo who is told `old_backup`.
10. **Former members slow every edit, and README.md doesn't say so.** After 1,000 guests have typed
    and left, a million edits take 6 s to make and 16 s to send and merge, against 0.6 s and 1.6 s.
    One keystroke's news grows from 165 bytes to 10 KB. The documented cost of ties was 2.4 s here,
    for 40,000 on each side.

### What's called proved
`stet prove` still passed after each of these slips, in a scratch copy. The tests caught all three.
README.md now says that they're only tested.
- `delete` remembers its range for `undo`, but removes nothing.
- `update_for` sends each insertion with the wrong text.
- An invited copy at once stops waiting for everyone who has been expelled.

## 2027-01-09, of 9d9c09b
Four bugs. Three follow a restored backup, and the last takes a forged update. I found none where
everyone is honest and goes on from their latest save. The code is the same as in the review above,
so its bug and its points still stand.

**What I tried,** in a scratch clone, where that review had looked least:
- 40,000 random sessions of 250 steps and up to 8 laptops, of which 30,000 had restores. Each new
  character was different, so that a comment on the wrong text would show. Every save loaded, the
  report's counts added up, and copies that synced had the same text, comments, cursors and members.
- Restores that meet news, invitations, leaving and README.md's recovery.
- 100 members who all edit, a forged deletion, merging a copy's own updates, and U+FEFF, U+10FFFF,
  combining marks and a document's own save as its text.

To *hear* someone is to merge a new `update_for` of theirs. Bugs 1 to 3 were the same with each of
three keys, of which "plan" was one.

### Bug 1: after a restore, news puts a comment or a deletion on different text, for good
- **Input.** Ann writes "Vote ", invites Bo and Cy, and syncs with each. Bo saves and types "yes" at
  5, and Ann hears him. He loads that save and types "no!" at 5, and Cy hears him. Cy comments
  "I agree" from 5 up to 8. Bo moves his cursor to 0, and Cy hears him again. Ann merges Cy's
  `take_news`.
- **Right answer.** `diverged`, giving Bo, as it is if Bo doesn't move his cursor. At the least, the
  comment mustn't be shown on "yes". Rule 4 says that a comment never slips to different text. And
  README.md says that news hides a clash "unless the news has the sender's first edit since those",
  which this news has.
- **What it did.** The merge succeeds, and Ann shows Cy's "I agree" on "yes". If Cy deletes "no!"
  instead, Ann's "yes" is deleted. The next `update_for` is refused, but that's too late. After Ann
  expels Bo and Cy and invites Cy again, the comment is still on "yes", or the "yes" is still gone,
  and Cy's `lost_work` is empty.
- A comment also slipped in 5 of 10,000 random sessions with restores and news, and in 1 of 10,000
  with restores and late or misdirected `update_for` but no news. I didn't reduce those, so refusing
  this news may not be the whole cure.

### Bug 2: someone who restores, types and leaves loses that text, and nobody is told
- **Input.** Ann writes "a bus lane" and invites Bo, they sync, and Bo saves. He adds " on", " Elm"
  and " St" as three edits, they sync, and Ann collects. Bo loads his save, types "Not " at 0, and
  leaves. They hear each other, twice.
- **Right answer.** One of them is told of the clash. README.md gives `old_backup` when a copy's own
  edits clash with the sender's, and Bo does get that if he hasn't left.
- **What it did.** Ann's merges succeed, and Bo's give `has_left`. Those are just the answers of a
  handover that worked, so he has no reason to keep his copy. Ann shows "a bus lane on Elm St", with
  no "Not ", and still lists him as a member who hasn't left. Rule 8 is met only in its letter.

### Bug 3: guests with different names get one identity, so expelling one puts out the other
- **Input.** Ann writes "a bus lane" and invites Bo, they sync, and Bo saves. He invites Di, and Ann
  syncs with both. He loads his save, and invites Ed. Ann hears him and gets `diverged`, so she
  expels him, and syncs with Di. Then, each from that state:
  - (a) Ed deletes from 2 up to 6, and Ann merges his `take_news`.
  - (b) Ed leaves, and Ann merges his `take_news`.
  - (c) Ann calls `expel(ed.me())`, as README.md says to for each copy with the other history.
- **Right answer.** Ed's news is refused, since README.md says that the guests of the expelled are
  until a member brings the invitation, and Ann has never had Ed's. Di stays a member. NOTES.md only
  allows a shared identity for an invitation that's exactly the same, with the same name.
- **What it did.** `ed.me() == di.me()`, and every call succeeds. In (a) Ann shows "a lane", and Di,
  who never restored and has the history that was kept, is told `old_backup` when she hears Ann. In
  (b) Ann lists Di as having left. In (c) Di is expelled, which can't be undone.

### Bug 4: a forged update of 95 KB keeps `merge` busy for over two minutes
- **Input.** Ann types 100,000 characters, deletes every second one, and invites Bo without
  collecting. Take Bo's update with one deletion, and replace its spans by 5,000 copies of the span
  of all 100,000 characters. Empty its `heads`, and encode it with `Update.encode`. Ann merges that.
- **Right answer.** It's refused or merged within seconds. Rule 7 says that no bytes make `merge`
  hang, and it's the one rule that NOTES.md keeps against a dishonest participant.
- **What it did.** It took 142 s, and succeeded. 100 copies take 3 s, so a megabyte would take about
  25 minutes. It does end, as is proved, and the owner may prefer to have rule 7 say just that.

### For the owner to decide
1. **One cursor move after a restore can force out a bystander.** Ann writes "a bus lane", and
   invites Bo and Cy. Bo saves. Ann deletes "bus ", syncs with both, and collects. Bo loads his save
   and moves his cursor to 4. He and Cy hear each other with no error, and Cy types. From then on,
   Ann refuses each of Cy's updates as `invalid_edit`, even once she has expelled Bo and his cursor
   is gone. README.md's way out is to expel Ann or Cy, though neither restored.
2. **Lost work leaves out what a copy alone has from a laptop that's gone.** Bo types " on Elm",
   only Cy hears him, and Bo's laptop is lost. Ann expels both. Cy's old copy has the only " on Elm"
   left, and its `lost_work` is empty. That's as specified, but the recovery doesn't warn of it.
3. **Two people's offline sentences can be shuffled together.** In an empty document, Ann types
   "bus lane. " at 0 and then "Add a " at 0. Bo does so with "car park. " and "Close the ". A sync
   gives "Close the Add a car park. bus lane. ". NOTES.md only promises that all copies agree.
4. **Catching up is slow in a large group, and README.md doesn't say so.** 100 members make a
   million edits between them, sync, and each type one more key. A laptop that was away merges all
   that in 17 s, against 1.3 s if it gets the two rounds apart, or 0.9 s with 10 members. Going from
   50 members to 100 made a smaller case five times slower.
