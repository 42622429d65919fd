// A set of one page's words, with a bit for each.
import ./findings { Word }
import ./pages { page_size, word_in_page }

pub type WordSet { bits: [u64; page_size / 64] = [0; page_size / 64] }

pub fn WordSet.new() -> WordSet { WordSet {} }

pub fn WordSet.has(self, word: Word) -> Bool {
  (@bits[word_in_page(word) / 64] >> (word % 64)) & 1 != 0
}

pub fn WordSet.add(edit self, word: Word) {
  claim every other: Word {
    @has(other) == ((old self).has(other) or word_in_page(other) == word_in_page(word))
  }

  @bits[word_in_page(word) / 64] |= u64(1) << (word % 64)
}

pub fn WordSet.remove(edit self, word: Word) {
  claim every other: Word {
    @has(other) == ((old self).has(other) and word_in_page(other) != word_in_page(word))
  }

  @bits[word_in_page(word) / 64] &= ~(u64(1) << (word % 64))
}

pub fn WordSet.count(self) -> Int { @bits.sum(chunk => chunk.count_ones()) }

pub fn WordSet.is_empty(self) -> Bool {
  claim if result {
    every word: Word { not @has(word) }
  }

  @bits.all(chunk => chunk == 0)
}
