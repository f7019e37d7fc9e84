# tombstones
Shared text for laptops that are often offline, with a collector for its deleted characters.

A deleted character stays as a hidden *tombstone*, since someone's delayed edit may name it. This
package merges edits, tracks what each participant has acknowledged, removes the tombstones that no
late edit, cursor or comment can need, and reports who is holding up the rest. It does no input or
output: updates and saves are bytes, for you to send and store.

Add it with `stet add DIR civic/tombstones`, where DIR is this folder, and then:

```stet
import civic/tombstones { Document }

fn main() {
  var ann = Document.new("a key that no other document has", "Ann")
  ann.insert(0, "a bus lane")
  var bo = ann.invite("Bo")

  ann.delete(2, 6)
  bo.insert(10, " on Elm")
  Console.print(ann.report().holdups[0].name)  // Bo

  // On real laptops, store `save()` before sending each update.
  bo.merge(ann.update_for(bo.me()))
  ann.merge(bo.update_for(ann.me()))
  Console.print("{ann.collect()} removed: {ann.text()}")  // 4 removed: a lane on Elm
}
```
demo/main.stet is a longer example. Build it with `stet build demo/main.stet -o tmp/demo`.

| To | Call |
|-|-|
| Start, join and stop | `Document.new`, `invite` (which returns the newcomer's copy), `leave`, `members`, `me` |
| Edit, by positions that count Unicode characters | `insert`, `delete`, `text`, `length` |
| Share a cursor | `move_cursor`, `hide_cursor`, `cursor` |
| Comment | `add_comment`, `resolve_comment`, `comments` |
| Send a peer all that they lack, whoever made it | `update_for` |
| Broadcast your latest edits, while online | `take_news` |
| Take in either kind of update, in any order and any number of times | `merge` |
| Collect, and see who is holding that up | `collect`, `report`, `tombstone_count` |
| Survive a restart | `save`, `Document.load` |

## What you have to do
- **Save before you send** an update or an invited copy, and only ever go on from the latest save.
  The others collect on the strength of what a copy has told them. `merge` refuses an update that
  shows this copy to be an old backup, but it can't always tell. An old backup that edits before it
  syncs can show different text from the others for good, with no error.
- **Give each laptop its own invitation.** Everyone who is invited is waited for until they `leave`.
- **Exchange updates only with people you trust.** They have a checksum, but no signature.

## What's proved
**Collecting** (`collect`, src/collector.stet)
- It leaves the text the same, and moves no cursor or comment.
- It keeps every visible character, every tombstone that marks a cursor's or a comment's place, and
  every tombstone whose deletion isn't *stable*. It removes all the others, and returns how many.
- An edit is stable exactly when this copy has it, and by this copy's record, so does every other
  participant who hasn't left.

**A copy that collects shows the same text as one that never does** (proved.stet), with its cursors
and comments in the same places, and it can take every edit that the other can.
- That's for any mix of edits and collections, if both get the same edits in the same order, and
  each edit that follows a collection was made knowing of the deletions that were collected.
- The next rule gives that condition. It's also proved that a copy which has had a deletion never
  again names its characters, or gives a new one an earlier time. No single claim joins these steps
  across a network of copies.

**A tombstone stays until every edit made without knowledge of its deletion has arrived**
(`collect`, `merge`, src/hindsight.stet), even one by a participant whose invitation hasn't.
- That's for truthful updates, in any order and any number of times. The acknowledgements that a
  copy sends or passes on are proved to be truthful, and its own edits to depend only on what it has
  had.
- It isn't too slow either. A `merge` that succeeds applies every edit that isn't waiting for
  another, and counts a member's acknowledgement at once unless it overtook some of their edits.
  Those that did are counted together, once all the edits that they overtook have been applied.
  `update_for` passes on every acknowledgement that counts here.

**A comment never slips** (`add_comment`, `comments`, `comment_never_slips`). It starts on exactly
the characters that were selected. While it's open, it's shown on just those that are still visible,
at their positions, and quotes the text of its ranges. No call changes a character or gives its id
to another.

**No edit is forgotten until it's stable,** and `update_for` sends a participant who hasn't left
every edit applied here that they haven't acknowledged. One whose invitation hasn't arrived is sent
every applied edit that isn't stable. `take_news` sends this copy's acknowledgement, and each of its
own edits that's neither stable nor recorded as already announced.

**`merge` and `load` end, and this package's code in them doesn't panic,** whatever bytes they're
given. Nor does the decoder that they call. Every index, sum and lookup in the package is proved,
and a loaded copy meets all that the other calls rely on. Besides running out of memory, these are
left:
- An edit of your own panics once a count reaches 2^56, and `report` would if its tallies
  overflowed. A loaded copy has room for at least 2^54 more characters and edits.
- The `sorted` library, which finds characters by id, isn't proved not to panic. It says that it
  does so only at 2^48 entries.

A program that adds this package proves some of that again, which takes about a minute the first
time.

## What's only tested
- That copies which get the same edits in *different* orders show the same text.
- That `save` and then `load` gives back the same copy. The proofs above don't reach across a
  restart.
- That an honest update is never refused as `invalid_edit` or `old_backup`.
- That `insert`, `delete` and `move_cursor` act at the positions that they're given, that each edit
  that's merged is passed on to the text, and that a comment stays open until it's resolved.
- That a comment's ranges are in order and don't overlap.
- That only `take_news` records an edit as announced.
- That a collected document is small.
- The report: its counts, and who it names.

Random sessions of up to five laptops, on a network that loses, repeats and reorders updates, and
with restarts, are compared after each step with a plain model that never collects. They check that:
- every copy shows the model's text, cursors and comments
- no tombstone is removed while an edit made without knowledge of its deletion can still arrive
- the report names everyone who hasn't seen a deletion
- whatever is stable for a laptop is also stable for one that has just had its `update_for`
- once everyone has synced, only the tombstones of cursors and comments remain, and no old edits

Checks at run time refuse damaged bytes, edits that name a missing character or reuse an id, and the
saves that NOTES.md lists. They don't catch every forgery: a forged comment can quote its characters
twice or out of order, for one.

The tests change up to six numbers or bytes at once in the saves and updates of random sessions, and
mend the checksum. Each has to be refused, or leave a copy that can still edit, collect and restart.

## Speed and size
bench/main.stet makes a million single-character edits, of which 30% are backspaces. They leave
400,000 characters. These figures are from one core of a shared machine.

| | Typing, with a jump every 50 keys | Every edit at a random place |
|-|-|-|
| An edit | 0.4 µs | 1.5 µs |
| Sending and merging an edit | 0.8 µs | 2 µs |
| The collection | 60 ms | 200 ms |
| Saved size, before and after it | 56 MB, 0.75 MB | 58 MB, 2 MB |
| Memory, before and after it | 168 MB, 12 MB | 190 MB, 34 MB |

Each edit is kept whole, with any text that it inserted, until everyone has it. After that, a
document costs its visible text, plus about 2 to 4 saved bytes and 90 bytes of memory for each
stretch that was typed without a break. Besides that:
- Each participant who hasn't left has an acknowledgement, in every save and `update_for`. It takes
  about 10 bytes for each person who has ever edited. Someone who has left adds about 50 saved bytes
  to that.
- An open comment saves about 18 bytes for each stretch that it was made on, even a deleted one.

Insertions that two laptops make at exactly the same place, unknown to each other, take quadratic
time to merge: about a second for 40,000 on each side.
