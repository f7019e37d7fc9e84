import bytes
import tombstones { Document, Holdup, MergeError }
import ../src/saved { Saved }

// Returns the copies of Ann and Bo, which both show this text.
pub fn pair(text: Str) -> (Document, Document) {
  var ann = Document.new("plan", "Ann")
  ann.insert(0, text)
  bo = ann.invite("Bo")
  (ann, bo)
}

pub fn send(from: Document, edit to: Document) { to.merge(from.update_for(to.me())) }

// Gives each copy all that the other has, and tells each that the other now has it.
pub fn sync(edit a: Document, edit b: Document) {
  send(a, edit b)
  send(b, edit a)
  send(a, edit b)
}

// Returns the copies of Ann, Bo and Cy, who all know that they all have this text.
pub fn trio(text: Str) -> (Document, Document, Document) {
  var (ann, bo) = pair(text)
  var cy = ann.invite("Cy")
  sync_three(edit ann, edit bo, edit cy)
  (ann, bo, cy)
}

pub fn sync_three(edit a: Document, edit b: Document, edit c: Document) {
  sync(edit a, edit b)
  sync(edit a, edit c)
  sync(edit a, edit b)
  sync(edit a, edit c)
}

pub fn expect_refusal(from: Document, edit to: Document, error: MergeError) {
  before = to.save()
  send(from, edit to) catch found {
    expect found == error and to.save() == before
    return
  }

  panic("the update was merged")
}

// Describes each holdup by its counts that aren't 0, as in "Bo: 2 in_transit, 1 cursor".
pub fn holdups(document: Document) -> List<Text> { document.report().holdups.map(describe) }

fn describe(holdup: Holdup) -> Text {
  counts = [
    (holdup.unacknowledged, "unacknowledged"),
    (holdup.in_transit, "in_transit"),
    (holdup.cursor, "cursor"),
    (holdup.comments, "comments"),
  ]

  reasons = counts.filter(((count, _)) => count != 0).map(((count, field)) => "{count} {field}")
  "{holdup.name}: {reasons.join(", ")}"
}

// Returns Ann's and Bo's copies of a document that has something of every kind in it.
pub fn busy_pair() -> (Document, Document) {
  var ann = Document.new("plan", "Ann")
  ann.insert(0, "añbcdef")
  ann.delete(5, 6)
  ann.collect()
  var bo = ann.invite("Bo")
  ann.add_comment(1, 4, "Why?")
  ann.move_cursor(2)
  ann.delete(1, 2)
  bo.insert(0, "lost")
  _ = bo.take_news()
  bo.insert(0, "early")
  ann.merge(bo.take_news())
  (ann, bo)
}

// Returns the parts of a copy's save, for a test to look into or to spoil.
pub fn parts_of(document: Document) -> Saved {
  saved = document.save()
  bytes.try_decode<Saved>(saved[..saved.size - 4]) else panic("a save decodes")
}
