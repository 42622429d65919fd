test "each page has an entry of its own" (words: List<Word>) {
  var pages = PageTable<Int>.new(0), model = Map<u64, Int>()
  for word in words + words {
    pages.set(word, pages.entry(word) + 1)
    model.increment(word / page_size)
  }

  for word in words { expect pages.entry(word) == model[word / page_size] }
}

test "neighbors, the last page and regions that share a cache entry are kept apart" {
  var rival: u64 = 1
  while cache_position(rival) != cache_position(0) { rival += 1 }
  region_size: Word = 1 << region_bits
  words: List<Word> = [0, page_size, region_size - 1, rival * region_size, Word.max_value()]
  var pages = PageTable<Int>.new(-1)
  for i, word in words { pages.set(word, i) }

  for i, word in words { expect pages.entry(word) == i }
  expect pages.entry(page_size - 1) == 0 and pages.entry(2 * page_size) == -1
  expect pages.entries.size == 3 * pages_per_region
}
