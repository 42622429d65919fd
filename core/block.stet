// The words that a free hands back.
import ./findings { Word }
import ./pages { page_size, word_in_page }

// Both ends are in it, so that it can end at the last word.
pub data Block { first: Word, last: Word } where first <= last

// The part of a block that's in one page.
pub type Span { pub readonly first: Word, pub readonly size: Int }

// Returns the block's words from this one to the end of its page, or none if it's past the block.
pub fn Block.span_from(self, word: Word) -> Span? {
  if word > @last { return none }
  rest_of_page = Word(page_size - 1 - word_in_page(word))
  Span { first: word, size: Int(min(@last - word, rest_of_page)) + 1 }
}

pub fn Span.word(self, n: Int) -> Word { @first + Word(n) }

pub fn Span.last(self) -> Word { @word(@size - 1) }

pub fn Span.is_whole_page(self) -> Bool { @size == page_size }
