import tombstones { Document }

// Returns the copies of Ann and Bo, which both show this text.
pub fn pair(text: Str) -> (Document, Document) {
  var ann = Document.new("plan", "Ann")
  ann.insert(0, text)
  bo = ann.invite("Bo")
  (ann, bo)
}

pub fn send(from: Document, edit to: Document) { to.merge(from.update_for(to.me())) }

// Gives each copy all that the other has, and tells each that the other now has it.
pub fn sync(edit a: Document, edit b: Document) {
  send(a, edit b)
  send(b, edit a)
  send(a, edit b)
}
