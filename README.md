# tombstones
Shared text for laptops that are often offline, with a collector for its deleted characters.

A deleted character stays as a hidden *tombstone*, since someone's delayed edit may name it. This
package merges edits, tracks what each participant has acknowledged, removes the tombstones that no
late edit, cursor or comment can need, and reports who is holding up the rest. It does no input or
output: updates and saves are bytes, for you to send and store.

Add it with `stet add DIR civic/tombstones`, where DIR is this folder, and then:

```stet
import civic/tombstones { Document }

fn main() {
  var ann = Document.new("a key that no other document has", "Ann")
  ann.insert(0, "a bus lane")
  var bo = ann.invite("Bo")

  ann.delete(2, 6)
  bo.insert(10, " on Elm")
  Console.print(ann.report().holdups[0].name)  // Bo

  // On real laptops, store `save()` before sending each update.
  bo.merge(ann.update_for(bo.me()))
  ann.merge(bo.update_for(ann.me()))
  Console.print("{ann.collect()} removed: {ann.text()}")  // 4 removed: a lane on Elm
}
```
demo/main.stet is a longer example. Build it with `stet build demo/main.stet -o tmp/demo`.

| To | Call |
|-|-|
| Start, join and stop | `Document.new`, `invite` (which returns the newcomer's copy), `leave`, `members`, `me` |
| Edit, by positions that count Unicode characters | `insert`, `delete`, `text`, `length` |
| Share a cursor | `move_cursor`, `hide_cursor`, `cursor` |
| Comment | `add_comment`, `resolve_comment`, `comments` |
| Send a peer all that they lack, whoever made it | `update_for` |
| Broadcast your latest edits, while online | `take_news` |
| Take in either kind of update, in any order and any number of times | `merge` |
| Collect, and see who is holding that up | `collect`, `report`, `tombstone_count` |
| Survive a restart | `save`, `Document.load` |

## What you have to do
- **Save before you send** an update or an invited copy, and only ever go on from the latest save.
  The others collect on the strength of what a copy has told them. Going back to an older save is
  only harmless if nothing was sent after it.
- **Sync both ways by `update_for` before you rely on the text,** until neither copy has anything
  new. They then show the same text, or else a merge has been refused, whatever saves anyone has
  gone back to. Show each refusal to a person.
- **Give each laptop its own invitation.** Everyone who is invited is waited for until they `leave`.
- **Exchange updates only with people you trust.** They have a checksum, but no signature.

## When a merge is refused
Someone who restores a backup and then edits gives new edits the places of their lost ones. Two
copies *clash* if they've applied different edits, of any kind, in the same place in one
participant's history. Each time that they sync both ways, at least one merge is refused.

| Error | What it means | What to do |
|-|-|-|
| `old_backup` | This copy's own edits clash with the sender's, or it lacks edits that it was known to have | Stop using this copy, and don't `leave` from it. Load its latest save if that still exists. Otherwise get a new invitation, and type in again what's missing |
| `diverged` | The edits of the participant that it gives clash. Neither history is more right | Don't sign anything off. Compare the texts, and agree on one. Replace each copy that has the other with a new invitation, and type in again what's missing |
| `invalid_edit` | An edit doesn't fit. It may follow one that was replaced, or its author may have forgotten a deletion that this copy has collected | Sync again, since the edit may be one that was being held, and is now dropped. If it's refused again, do as for `diverged` |
| `damaged` | The bytes were changed, or are in an older format | Ask for the update again, from the same version of this package |
| `other_document` | The update has another document's key | Merge it into that one |
| `has_left` | This copy no longer changes | Get a new invitation |

A refusal changes nothing, except that other edits may have been merged before an `invalid_edit`.
A copy that's been given up holds up collection for good. To be rid of it, start a new document with
the agreed text and a new key.

**What a copy can't tell from one update**
- Whether a history that's shorter than what it has collected clashes, or was just sent long ago. It
  merges the update, and the other copy refuses the reply.
- Whether it clashes with edits that it lacks and isn't sent. It gets `old_backup` either way, and
  so can a copy that was never restored itself, if whoever invited it was.
- Whether the sender of `take_news` clashes with it over someone else's edits, unless the news has
  the sender's first edit since those. Only `update_for` covers everyone's.
- That the sender is an old backup, if it has only heard one of the two histories.

## What's proved
**Collecting** (`collect`, src/collector.stet)
- It leaves the text the same, and moves no cursor or comment.
- It keeps every visible character, every tombstone that marks a cursor's or a comment's place, and
  every tombstone whose deletion isn't *stable*. It removes all the others, and returns how many.
- An edit is stable exactly when this copy has it, and by this copy's record, so does every other
  participant who hasn't left.

**A copy that collects shows the same text as one that never does** (proved.stet), with its cursors
and comments in the same places.
- That's for any mix of edits and collections, if both accept the same edits in the same order,
  whatever their authors knew or had forgotten.
- It accepts every edit that the other does, if that was made knowing of the deletions that were
  collected. The next rule gives that condition. It's also proved that a copy which has had a
  deletion never again names its characters, or gives a new one an earlier time. No single claim
  joins these steps across a network of copies.

**A tombstone stays until every edit made without knowledge of its deletion has arrived**
(`collect`, `merge`, src/hindsight.stet), even one by a participant whose invitation hasn't.
- That's for truthful updates, in any order and any number of times. The acknowledgements that a
  copy sends or passes on are proved to be truthful, and its own edits to depend only on what it has
  had.
- It isn't too slow either. A `merge` that succeeds applies every edit that isn't waiting for
  another, and counts a member's acknowledgement at once unless it overtook some of their edits.
  Those that did are counted together, once all the edits that they overtook have been applied.
  `update_for` passes on every acknowledgement that counts here.

**A sync compares every author's edits** (src/clashes.stet). If two copies would each merge the
other's `update_for`, they have the same digest for as many of each author's edits as both have,
whatever either has collected. That a digest stands for those edits is only tested. Nothing is
merged from an update that acknowledges more of this participant's edits than this copy has.

**A comment never slips** (`add_comment`, `comments`, `comment_never_slips`). It starts on exactly
the characters that were selected. While it's open, it's shown on just those that are still visible,
at their positions, and quotes the text of its ranges. No call changes a character or gives its id
to another.

**No edit is forgotten until it's stable,** and `update_for` sends a participant who hasn't left
every edit applied here that they haven't acknowledged. One whose invitation hasn't arrived is sent
every applied edit that isn't stable. `take_news` sends this copy's acknowledgement, and each of its
own edits that's neither stable nor recorded as already announced.

**`merge` and `load` end, and this package's code in them doesn't panic,** whatever bytes they're
given. Nor does the decoder that they call. Every index, sum and lookup in the package is proved,
and a loaded copy meets all that the other calls rely on. Besides running out of memory, these are
left:
- An edit of your own panics once a count reaches 2^56, and `report` would if its tallies
  overflowed. A loaded copy has room for at least 2^54 more characters and edits.
- The `sorted` library, which finds characters by id, isn't proved not to panic. It says that it
  does so only at 2^48 entries.

A program that adds this package proves some of that again, which takes about a minute the first
time.

## What's only tested
- That copies which get the same edits in *different* orders show the same text.
- That `save` and then `load` gives back the same copy. The proofs above don't reach across a
  restart.
- That no update is refused as `invalid_edit`, `old_backup` or `diverged` if everyone goes on from
  their latest save.
- That copies which clash have different digests, and which error each gets. A digest has 64 bits,
  so it could miss a clash by a very rare chance.
- That copies which sync both ways show the same text or refuse, whatever saves anyone goes back to.
- That `insert`, `delete` and `move_cursor` act at the positions that they're given, that each edit
  that's merged is passed on to the text, and that a comment stays open until it's resolved.
- That a comment's ranges are in order and don't overlap.
- That only `take_news` records an edit as announced.
- That a collected document is small.
- The report: its counts, and who it names.

Random sessions of up to five laptops, on a network that loses, repeats and reorders updates, and
with restarts, are compared after each step with a plain model that never collects. They check that:
- every copy shows the model's text, cursors and comments
- no tombstone is removed while an edit made without knowledge of its deletion can still arrive
- the report names everyone who hasn't seen a deletion
- whatever is stable for a laptop is also stable for one that has just had its `update_for`
- once everyone has synced, only the tombstones of cursors and comments remain, and no old edits

In other random sessions, laptops go back to any of their saves (tests/backups.tests). Those check
that each sync ends in the same text or a refusal, that each clash is refused, and that `diverged`
names someone whose edits do clash.

Checks at run time refuse damaged bytes, edits that name a missing character or reuse an id, and the
saves that NOTES.md lists. They don't catch every forgery: a forged comment can quote its characters
twice or out of order, for one.

The tests change up to six numbers or bytes at once in the saves and updates of random sessions, and
mend the checksum. Each has to be refused, or leave a copy that can still edit, collect and restart.

## Speed and size
bench/main.stet makes a million single-character edits, of which 30% are backspaces. They leave
400,000 characters. These figures are from one core of a shared machine.

| | Typing, with a jump every 50 keys | Every edit at a random place |
|-|-|-|
| An edit | 0.3 µs | 1.1 µs |
| Sending and merging an edit | 0.7 µs | 1.8 µs |
| The collection | 50 ms | 180 ms |
| Saved size, before and after it | 65 MB, 0.75 MB | 67 MB, 2 MB |
| Memory, before and after it | 176 MB, 12 MB | 198 MB, 34 MB |

Each edit is kept whole, with any text that it inserted, until everyone has it. After that, a
document costs its visible text, plus about 2 to 4 saved bytes and 90 bytes of memory for each
stretch that was typed without a break. Besides that:
- Each participant who hasn't left has an acknowledgement, in every save and `update_for`. It takes
  about 10 bytes for each person who has ever edited. Someone who has left adds about 50 saved bytes
  to that.
- Each person who has ever edited has a digest, which takes about 20 bytes in every save and
  `update_for`. Each invitation that led from the founder to this copy takes about 10 more.
- An open comment saves about 18 bytes for each stretch that it was made on, even a deleted one.

Insertions that two laptops make at exactly the same place, unknown to each other, take quadratic
time to merge: about a second for 40,000 on each side.
