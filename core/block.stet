// The words that a free hands back, and the thread that frees them.
import ./clock { Clock, Stamp }
import ./findings { Word }
import ./marks { Mark, Marks }
import ./pages { page_of, page_size, word_in_page }
import ./threads { Thread }

// Both ends are in it, so that it can end at the last word.
pub data Block { first: Word, last: Word } where first <= last

// The part of a block that's in one page.
pub type Span { pub readonly first: Word, pub readonly size: Int }
  claim @size > 0 and word_in_page(@first) + @size <= page_size

// The thread that makes a free. `since` is its first stamp, which tells its accesses from those of
// the earlier threads in its slot.
pub data Freer { clock: read Clock, since: Stamp, thread: ProofOnly<Thread> }

// A free of the words from `first` up to `end`, by the thread whose clock is given.
pub spec data Free { first: Int, end: Int, clock: Clock, marks: Marks }

pub spec fn Free.has(self, word: Word) -> Bool { @first <= word < @end }

// Whether a word has to forget this mark.
pub spec fn Free.ends(self, word: Word, mark: Mark) -> Bool {
  @has(word) and @clock.covers(@marks.stamp_in(mark))
}

pub spec fn free_of(word: Word, clock: Clock, marks: Marks) -> Free {
  Free { first: Int(word), end: Int(word) + 1, clock, marks }
}

pub spec fn Span.has(self, word: Word) -> Bool { @first <= word < @first + @size }

// A free of the span's first `count` words.
pub spec fn Span.free(self, count: Int, clock: Clock, marks: Marks) -> Free {
  Free { first: Int(@first), end: Int(@first) + count, clock, marks }
}

// Returns the block's words from this one to the end of its page, or none if it's past the block.
pub fn Block.span_from(self, word: Word) -> Span? {
  claim (result is none) == (word > @last)
  claim if result is some(span) { span.first == word and word + span.size - 1 <= @last }

  if word > @last { return none }
  rest_of_page = Word(page_size - 1 - word_in_page(word))
  Span { first: word, size: Int(min(@last - word, rest_of_page)) + 1 }
}

pub fn Span.word(self, n: Int) -> Word { @first + Word(n) }

pub fn Span.last(self) -> Word { @word(@size - 1) }

pub fn Span.is_whole_page(self) -> Bool {
  claim if result {
    every word: Word { @has(word) == (page_of(word) == page_of(@first)) }
  }

  @size == page_size
}
