// Keeps some pages in order, so that a walk can skip from one to the next. A page goes by any of
// its words.
import sorted { SortedMap }
import ./findings { Word }
import ./pages { page_of, page_size }

// Each page is kept as its first word. Unlike a SortedSet, a SortedMap has claims to build on.
pub type PageSet { firsts: SortedMap<Word, ()> = SortedMap.new() }

pub fn PageSet.new() -> PageSet { PageSet {} }

pub fn PageSet.add(edit self, word: Word) { _ = @firsts.put(first_in_page(word), ()) }

pub fn PageSet.remove(edit self, word: Word) { _ = @firsts.remove(first_in_page(word)) }

// Returns the first word from this one on whose page is in the set.
pub fn PageSet.next_from(self, word: Word) -> Word? {
  var rest = @firsts.iter().at_least(first_in_page(word))
  max(word, (try rest.next()).key)
}

fn first_in_page(word: Word) -> Word { page_of(word) * page_size }
