// Finds a run's page by the id of its first character.

import sorted { SortedMap }
import ./ids { CharId, Participant }

pub type Directory { pages: Map<Participant, SortedMap<Size, Int>> = Map() }
  claim every _, by_time in @pages { by_time.is_valid() }

pub fn Directory.new() -> Directory {
  claim every id: CharId { result.page_of(id) is none }

  Directory {}
}

pub spec fn Directory.page_of(self, first: CharId) -> Int? {
  (try @pages.get(first.author)).get(first.time)
}

pub fn Directory.put(edit self, first: CharId, page: Int) {
  claim every id: CharId {
    @page_of(id) == if id == first { some(page) } else { (old self).page_of(id) }
  }

  _ = @pages.get_or_insert_by(first.author, () => SortedMap.new()).put(first.time, page)
}

// Returns the page of the same author's last run that starts no later than this id.
pub fn Directory.page_near(self, id: CharId) -> Int? {
  claim if result is not none {
    any first: CharId { @page_of(first) == result }
  }

  claim every first: CharId {
    if @page_of(first) is not none and first.author == id.author and first.time <= id.time {
      result == @page_of(first) or any later: CharId {
        @page_of(later) is not none
          and later.author == id.author
          and first.time < later.time <= id.time
      }
    }
  }

  var runs = (try @pages.get(id.author)).iter().at_most(id.time).descending()
  entry = try runs.next()
  prove @page_of(CharId { time: entry.key, author: id.author }) == entry.value
  entry.value
}

// Returns the first id of the same author's next run after this id, by time.
pub fn Directory.next_after(self, id: CharId) -> CharId? {
  claim if result is some(next) {
    @page_of(next) is not none and next.author == id.author and next.time > id.time
  }

  claim every first: CharId {
    if @page_of(first) is not none and first.author == id.author and first.time > id.time {
      result is some(next) and next.time <= first.time
    }
  }

  var runs = (try @pages.get(id.author)).iter().greater_than(id.time)
  CharId { time: (try runs.next()).key, author: id.author }
}
