# tombstones
Shared text for laptops that are often offline, with a collector for its deleted characters.

A deleted character stays as a hidden *tombstone*, since someone's delayed edit may name it. This
package merges edits, tracks what each participant has acknowledged, removes the tombstones that no
late edit, cursor or comment can need, and reports who is holding up the rest. It does no input or
output: updates and saves are bytes, for you to send and store.

Add it with `stet add DIR civic/tombstones`, where DIR is this folder, and then:

```stet
import civic/tombstones { Document }

fn main() {
  var ann = Document.new("a key that no other document has", "Ann")
  ann.insert(0, "a bus lane")
  var bo = ann.invite("Bo")

  ann.delete(2, 6)
  bo.insert(10, " on Elm")
  Console.print(ann.report().holdups[0].name)  // Bo

  // On real laptops, store `save()` before sending each update.
  bo.merge(ann.update_for(bo.me()))
  ann.merge(bo.update_for(ann.me()))
  Console.print("{ann.collect()} removed: {ann.text()}")  // 4 removed: a lane on Elm
}
```
demo/main.stet is a longer example. Build it with `stet build demo/main.stet -o tmp/demo`.

| To | Call |
|-|-|
| Start, join and stop | `Document.new`, `invite` (which returns the newcomer's copy), `leave`, `members`, `me` |
| Edit, by positions that count Unicode characters | `insert`, `delete`, `text`, `length` |
| Share a cursor | `move_cursor`, `hide_cursor`, `cursor` |
| Comment | `add_comment`, `resolve_comment`, `comments` |
| Send a peer all that they lack, whoever made it | `update_for` |
| Broadcast your latest edits, while online | `take_news` |
| Take in either kind of update, in any order and any number of times | `merge` |
| Collect, and see who is holding that up | `collect`, `report`, `tombstone_count` |
| Survive a restart | `save`, `Document.load` |

## What you have to do
- **Save before you send** an update or an invited copy, and only ever go on from the latest save.
  The others collect on the strength of what a copy has told them. `merge` refuses an update that
  shows this copy to be an old backup, but it can't always tell.
- **Give each laptop its own invitation.** Everyone who is invited is waited for until they `leave`.
- **Exchange updates only with people you trust.** They have a checksum, but no signature.

## What's proved
- An edit counts as *stable* exactly when this copy has it, and so does every other participant who
  hasn't left, by the record that the copy keeps of them.
- A deletion doesn't become stable until every edit made without knowledge of it has arrived, even
  from a participant whose invitation hasn't, whatever truthful updates are merged.
- `merge` applies each edit that isn't waiting for another, and counts each acknowledgement.
- No edit is forgotten until it's stable, and `update_for` sends a peer each edit that they may lack.
- The clock that numbers characters always offers a time later than each author's latest.
- Decoding a save's runs of characters never panics.

It's only tested that only the tombstones of stable deletions are removed.

## What's only tested
Random sessions of up to five laptops, on a network that loses, repeats and reorders updates, are
compared after each step with a plain model that never collects. They check that:
- every copy shows the model's text, cursors and comments, so no comment slips to other text
- no tombstone is removed while an edit made without knowledge of its deletion can still arrive
- the report names everyone who hasn't seen a deletion
- once everyone has synced, only the tombstones of cursors and comments remain, and no old edits

Damaged bytes and impossible edits are refused by checks at run time, which are tested too.

## Speed and size
bench/main.stet makes a million single-character edits, of which 30% are backspaces. They leave
400,000 characters. These figures are from one core of a shared machine.

| | Typing, with a jump every 50 keys | Every edit at a random place |
|-|-|-|
| An edit | 0.4 µs | 1.5 µs |
| Sending and merging an edit | 0.8 µs | 2 µs |
| The collection | 60 ms | 200 ms |
| Saved size, before and after it | 56 MB, 0.75 MB | 58 MB, 2 MB |
| Memory, before and after it | 168 MB, 12 MB | 190 MB, 34 MB |

Each edit is kept whole, with any text that it inserted, until everyone has it. After that, a
document costs its visible text, plus about 2 to 4 saved bytes and 90 bytes of memory for each
stretch that was typed without a break.
