test "a walk skips to the first word of the next page in the set" (words: List<Word>, from: Word) {
  var pages = PageSet.new()
  for word in words { pages.add(word) }

  for word in words { expect pages.next_from(word) == word }
  starts = words.map(word => word - word % page_size).filter(start => start > from)
  is_in_set = words.any(word => word / page_size == from / page_size)
  expect pages.next_from(from) == if is_in_set { from } else { starts.min() }
}
