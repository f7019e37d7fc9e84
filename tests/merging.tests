import codec
import tombstones { Document }
import ./helpers { pair, send, sync }

test "edits that were made offline are merged" {
  var (ann, bo) = pair("a bus lane")
  ann.delete(2, 5)
  ann.insert(2, "bike")
  bo.insert(10, " on Elm")
  sync(edit ann, edit bo)
  expect ann.text() == "a bike lane on Elm" and bo.text() == ann.text()
}

test "an early edit is held, and a repeated one is applied once" {
  var (ann, bo) = pair("")
  bo.insert(0, "a")
  first = bo.take_news()
  bo.insert(1, "b")
  second = bo.take_news()

  ann.merge(second)
  ann.merge(second)
  expect ann.text() == "" and ann.early_edit_count() == 1
  ann.merge(first)
  ann.merge(first)
  expect ann.text() == "ab" and ann.early_edit_count() == 0
}

test "edits are passed on between participants who never meet" {
  var (ann, bo) = pair("")
  var cy = bo.invite("Cy")
  cy.insert(0, "from Cy")
  send(cy, edit bo)
  send(bo, edit ann)
  expect ann.text() == "from Cy"
}

test "two offline invitations with one name add two participants" {
  var (ann, bo) = pair("")
  expect ann.invite("Cy").me() != bo.invite("Cy").me()
}

test "an update that's cut short or has a changed byte is refused" {
  var (ann, bo) = pair("")
  bo.insert(0, "text")
  update = bo.take_news()
  for at in 0..update.size {
    var changed = copy update
    changed[at] ^= 1
    expect ann.merge(changed) fails :damaged
    expect ann.merge(update[..at]) fails :damaged
  }

  expect ann.text() == ""
}

// Such an update has no digests, so a clash couldn't be told from it.
test "an update in the first format is refused" {
  var ann = Document.new("plan", "Ann")
  no_edits = "83333d44c3f7dd60a1022c1cc58b817ae2601f099477af8c5a58061f099477af8c5a58068d594ad5"
  one_edit =
    "83333d44c3f7dda103d85d20735df882766b2cf5011f099477af8c5a5806c18b5083a766d8c6d8f3e0014161"
      + "60a1022c1cc58b817ae2621f099477af8c5a5806011f099477af8c5a58061f099477af8c5a580608939f04"
  update = codec.from_hex(each(no_edits, one_edit)) else panic("it's hex")
  expect ann.merge(update) fails :damaged
}

test "an update from before edits had their dependencies' digests is refused" {
  var ann = Document.new("plan", "Ann")
  hex = "88670dd22d333df5ab44c336cb62cbf7dd40a103f9ac45e42cf51f9c6d6252585f5503021f099477af8c5a58"
    + "06a2047311d85d20735df80082766b2cf5011f099477af8c5a5806c1961242426f601fe98d8fd4d9ba9b9c82"
    + "766b2cf5021f099477af8c5a5806c18b5083a766d8c6d8f3e00141616001a1022c1cc58b817ae2621f099477"
    + "af8c5a5806021f099477af8c5a5806817ae260401f099477af8c5a5806e9696de9"
  expect ann.merge(codec.from_hex(hex) else panic("it's hex")) fails :damaged
}

test "an update for another document is refused" {
  var ann = Document.new("plan", "Ann"), other = Document.new("budget", "Ann")
  other.insert(0, "text")
  expect ann.merge(other.take_news()) fails :other_document
}

test "a copy refuses edits of its own that it doesn't remember" {
  var (ann, bo) = pair("text")
  var twin = Document.new("plan", "Ann")
  expect twin.merge(ann.take_news()) fails :old_backup
  expect twin.text() == "" and bo.text() == "text"
}

test "an update leaves out what its recipient has acknowledged" {
  var (ann, bo) = pair("")
  ann.insert(0, "x".repeat(1000))
  send(ann, edit bo)
  expect ann.update_for(bo.me()).size > 1000
  ann.merge(bo.take_news())
  expect ann.update_for(bo.me()).size < 200
}
