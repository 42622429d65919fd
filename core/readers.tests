test "a list has the last load from each slot, in order" (visits: List<(u8, Mark)>) {
  var readers = Readers.new(), latest = Map<Slot, Mark>(), found = List<Mark>()
  list = readers.add_list()
  for (choice, mark) in visits {
    slot = Slot(choice % 8)
    readers.put(list, slot, Trace { mark })
    latest[slot] = mark
  }

  readers.each_in(list, trace => found.push(trace.mark))
  expect found == latest.keys().sorted().map(slot => latest[slot])
}

test "a list that's removed is used again" {
  var readers = Readers.new()
  readers.remove_list(readers.add_list())
  _ = readers.add_list()

  expect readers.lists.size == 1
}
