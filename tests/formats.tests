// The bytes of saves and updates: today's stay as they are, and older formats' are refused.

import codec
import tombstones { DamagedSave, Document }
import xxh
import ./helpers { send, trio }

fn from_hex(hex: Str) -> List<u8> { codec.from_hex(hex) else panic("it's hex") }

// If one of these changes, other laptops may misread the bytes, so consider raising `format`.
test "a save, news and a leaver's update have the bytes that this format has always had" {
  var (ann, bo, cy) = trio("añbc")
  var di = cy.invite("Di")
  di.insert(0, "held")
  bo.merge(di.take_news())
  bo.collect()
  bo.add_comment(0, 2, "Why?")
  bo.move_cursor(2)
  bo.delete(1, 3)
  send(bo, edit ann)
  bo.expel(ann.me())
  saved = bo.save()
  news = bo.take_news()
  bo.leave()
  hashes = [saved, news, bo.update_for(cy.me()), bo.update_for(di.me())].map(all => xxh.xxh64(all))
  expect hashes
    == [8190043089499064593, 10473417541052568022, 15222313208736082825, 2215913822981448656]
}

// Such a save doesn't say what its copy has collected.
test "a save in the first format is refused" {
  hex = "871314f91abbaae0c22bd3f0f2fdf3826553518a606082360346b2600082ac63aecb60601f099477af8c5a58"
    + "06830c4bd8f309f7404040838942f27f50e11f099477af8c5a5806621f099477af8c5a580684df30c667856d"
    + "83e643416e6e817ae26000817ae260817ae2600025bf2ae3"
  expect Document.load(from_hex(hex)) fails DamagedSave {}
}

// Its edits don't say which characters their authors had, though its fields would all decode.
test "a save from before edits had their dependencies' digests is refused" {
  hex = "891314f91af321929abbaae0c22bd3f0f2fdf3826553518a606082360346b2621f099477af8c5a5806030360"
    + "0083d802ac63aecb621f099477af8c5a58061f292991a2e090dbfa60621f099477af8c5a5806a3047311d85d"
    + "20735df80082766b2cf5011f099477af8c5a5806c18b5083a766d8c6d8f3e00143616263601f52af8429e261"
    + "ad7982766b2cf5021f099477af8c5a5806c1961242426f601f2b9f8ec4bcdc7f5d82766b2cf5031f099477af"
    + "8c5a5806c18823a102c090c5b582d8c62cf5021f099477af8c5a580601601f099477af8c5a5806830c4bd8f3"
    + "09f7eb01099477af8c5a58064261635008020c0089a8defbcad196ac06030800838942f27f50e11f099477af"
    + "8c5a5806641f099477af8c5a580684df30c667856d83e643416e6e817ae2621f099477af8c5a58060300817a"
    + "e2601f9d2982e85d8c93a984df30c667856d83e642426f817ae2621f099477af8c5a58060200817ae260817a"
    + "e2621f099477af8c5a58060300af9c170d"
  expect Document.load(from_hex(hex)) fails DamagedSave {}
}

// Such an update has no digests, so a clash couldn't be told from it.
test "an update in the first format is refused" {
  var ann = Document.new("plan", "Ann")
  no_edits = "83333d44c3f7dd60a1022c1cc58b817ae2601f099477af8c5a58061f099477af8c5a58068d594ad5"
  one_edit =
    "83333d44c3f7dda103d85d20735df882766b2cf5011f099477af8c5a5806c18b5083a766d8c6d8f3e0014161"
      + "60a1022c1cc58b817ae2621f099477af8c5a5806011f099477af8c5a58061f099477af8c5a580608939f04"
  expect ann.merge(from_hex(each(no_edits, one_edit))) fails :damaged
}

test "an update from before edits had their dependencies' digests is refused" {
  var ann = Document.new("plan", "Ann")
  hex = "88670dd22d333df5ab44c336cb62cbf7dd40a103f9ac45e42cf51f9c6d6252585f5503021f099477af8c5a58"
    + "06a2047311d85d20735df80082766b2cf5011f099477af8c5a5806c1961242426f601fe98d8fd4d9ba9b9c82"
    + "766b2cf5021f099477af8c5a5806c18b5083a766d8c6d8f3e00141616001a1022c1cc58b817ae2621f099477"
    + "af8c5a5806021f099477af8c5a5806817ae260401f099477af8c5a5806e9696de9"
  expect ann.merge(from_hex(hex)) fails :damaged
}
