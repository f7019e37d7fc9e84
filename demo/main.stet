// Three people edit a proposal. Cy's laptop is offline while Ann deletes the words that Cy is
// commenting on.

import tombstones { Document }

// An update is just bytes. A real program has to store `from.save()` before it sends them, so
// that a crash can't make the laptop forget what it has told the others.
fn send(from: Document, edit to: Document) { to.merge(from.update_for(to.me())) }

// The third update tells the host that the guest has merged the second.
fn meet(edit host: Document, edit guest: Document) {
  send(guest, edit host)
  send(host, edit guest)
  send(guest, edit host)
}

fn collect_and_print(heading: Str, edit document: Document) {
  removed = document.collect()
  Console.print("{heading}\n  {document.text()}")
  Console.print("  tombstones: {removed} removed, {document.tombstone_count()} kept")
  for holdup in document.report().holdups {
    reasons = [
      (holdup.unacknowledged, "by not having seen their deletion"),
      (holdup.in_transit, "with edits that haven't arrived"),
      (holdup.cursor, "with a cursor"),
      (holdup.comments, "with comments"),
    ]

    for (count, reason) in reasons {
      if count > 0 { Console.print("  {holdup.name} holds up {count} {reason}") }
    }
  }
}

fn main() {
  var ann = Document.new("elm-street-proposal", "Ann")
  ann.insert(0, "Add a very costly bus lane.")
  var bo = ann.invite("Bo"), cy = ann.invite("Cy")

  ann.delete(6, 18)
  bo.insert(26, " on Elm")
  cy.insert(11, "very ")
  comment = cy.add_comment(16, 22, "Says who?")
  meet(edit ann, edit bo)
  collect_and_print("Ann meets Bo, while Cy is offline:", edit ann)

  meet(edit ann, edit cy)
  collect_and_print("Cy comes back, with a late edit and a comment:", edit ann)

  ann.resolve_comment(comment)
  collect_and_print("Ann resolves the comment:", edit ann)
}
