test "each word has a cell of its own" (words: List<Word>) {
  var pages = Pages<Int>.new(0), model = Map<Word, Int>()
  for word in words + words {
    pages.cell(word) += 1
    model.increment(word)
  }

  for word, count in model { expect pages.cell(word) == count }
}

test "neighbors, the last word and pages that share a cache entry are kept apart" {
  words: List<Word> = [0, page_size - 1, page_size, page_size * cache_size, Word.max_value()]
  var pages = Pages<Int>.new(-1)
  for i, word in words { pages.cell(word) = i }

  for i, word in words { expect pages.cell(word) == i }
  expect pages.cell(1) == -1
  expect pages.cells.size == 4 * page_size
}
