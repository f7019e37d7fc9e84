import random

data PlainPage { number: Int, weight: Int }

test "an outline of several levels agrees with a plain list of pages" {
  var rng = random.new(each(0..4))
  var outline = Outline.new(), plain: List<PlainPage> = [PlainPage { number: 0, weight: 0 }]
  for _ in 0..each(0, 16, 3000) {
    at = rng.below(plain.size)
    plain.insert(at + 1, PlainPage { number: outline.add_page_after(plain[at].number), weight: 0 })

    edit page = plain[rng.below(plain.size)]
    weight = rng.below(4)
    outline.adjust(page.number, weight - page.weight)
    page.weight = weight
  }

  var start = 0
  for at, page in plain {
    expect outline.start_of(page.number) == start
    expect outline.next(page.number) == plain.get(at + 1)?.number
    for offset in 0..page.weight {
      expect outline.locate(start + offset) == (page.number, offset)
    }

    start += page.weight
  }

  expect outline.total == start
}
