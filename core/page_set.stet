// Keeps some pages in order, so that a walk can skip from one to the next. A page goes by any of
// its words.
import sorted { SortedMap }
import ./findings { Word }
import ./pages { page_of, page_size }

// Each page is kept as its first word. Unlike a SortedSet, a SortedMap has claims to build on.
pub type PageSet { firsts: SortedMap<Word, ()> = SortedMap.new() }
  claim @firsts.is_valid() and every entry in @firsts.entries() { entry.key % page_size == 0 }

pub spec fn PageSet.has(self, word: Word) -> Bool {
  opaque
  @firsts.has(first_in_page(word))
}

pub fn PageSet.new() -> PageSet {
  claim every word: Word { not result.has(word) }

  PageSet {}
}

pub fn PageSet.add(edit self, word: Word) {
  claim every other: Word {
    @has(other) == ((old self).has(other) or page_of(other) == page_of(word))
  }

  _ = @firsts.put(first_in_page(word), ())
}

pub fn PageSet.remove(edit self, word: Word) {
  claim every other: Word {
    @has(other) == ((old self).has(other) and page_of(other) != page_of(word))
  }

  _ = @firsts.remove(first_in_page(word))
}

// Returns the first word from this one on whose page is in the set.
pub fn PageSet.next_from(self, word: Word) -> Word? {
  claim if result is some(found) { found >= word and @has(found) }
  claim every other: Word {
    if other >= word and @has(other) { result is some(found) and found <= other }
  }

  var rest = @firsts.iter().at_least(first_in_page(word))
  max(word, (try rest.next()).key)
}

fn first_in_page(word: Word) -> Word { page_of(word) * page_size }
