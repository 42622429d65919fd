import ./clock { first_stamp, next_stamp }
import ./sheet_policy {
  ample_sheets, few_readers, min_listed_for_sheet, min_listed_if_dealt, min_listed_to_keep,
  min_loads_in_round, min_shared_words,
}

const crowd: CrowdId = 0

fn clock_in(slot: Slot) -> Clock { Clock.starting_at(first_stamp(slot)) }

// Returns Readers with one crowd, whose first words are shared.
fn sharing(count: Int, stored: Stamp = before_all) -> Readers {
  var readers = Readers.new()
  _ = readers.add_crowd(0)
  for word in 0..count { readers.share(crowd, Word(word), stored) }
  readers
}

fn Readers.keep_loading(edit self, clock: Clock) {
  for _ in 0..min_loads_in_round { @count_load(crowd, clock) }
}

// Stores to a word from a slot that comes after none of its loads, and returns those.
fn Readers.store(edit self, word: Word, list: ListId?, marks: Marks) -> List<Trace> {
  var rivals = List<Rival>()
  @unshare(crowd, word, list, clock_in(999), marks, edit rivals)
  rivals.map(rival => rival.trace)
}

fn Readers.is_quick(edit self, word: Word, slot: Slot) -> Bool {
  @try_quickly(crowd, word, slot, Marks.new().trace(first_stamp(slot), no_locks, 1).mark)
}

test "a word has the last load from each slot, in order" (loads: List<(u8, Bool, u8)>) {
  var readers = sharing(min_shared_words), marks = Marks.new(), list: ListId? = none
  var latest = Map<Slot, Trace>()
  one_lock = marks.sites.toggle(no_locks, 7)
  for (choice, has_lock, instruction) in loads {
    slot = Slot(choice % 4) * 50
    if instruction % 4 == 0 { readers.keep_loading(clock_in(slot)) }
    trace = marks.trace(first_stamp(slot), if has_lock { one_lock } else { no_locks }, instruction)
    list = readers.put(crowd, 0, list, slot, trace)
    latest[slot] = trace
  }

  expect readers.store(0, list, marks) == latest.keys().sorted().map(slot => latest[slot])
  expect readers.sheets.all(mark => mark == blank)
}

test "a list that's removed is used again" {
  var readers = sharing(2)
  for word in [Word(0), 1] {
    _ = readers.store(word, readers.put(crowd, word, none, 1, Trace { mark: blank }), Marks.new())
  }

  expect readers.lists.size == 1
}

test "a page with few shared words gets no sheets" {
  count = each(min_shared_words - 1, min_shared_words)
  var readers = sharing(count)
  readers.keep_loading(clock_in(1))

  expect readers.is_quick(0, 1) == (count == min_shared_words)
}

test "a store to a shared word starts the count toward a sheet again" {
  is_stored = each(false, true)
  var readers = sharing(min_shared_words + 1)
  for _ in 1..min_loads_in_round { readers.count_load(crowd, clock_in(1)) }
  if is_stored { _ = readers.store(1, none, Marks.new()) }
  readers.count_load(crowd, clock_in(1))

  expect readers.is_quick(0, 1) == not is_stored
}

test "the shortcut is only for shared words whose stores a slot comes after" {
  stored = first_stamp(5)
  var readers = sharing(min_shared_words, stored), follower = clock_in(1)
  follower.absorb(clock_in(5))
  for clock in [follower, clock_in(2), clock_in(5)] { readers.keep_loading(clock) }
  expect readers.is_quick(0, 1) and not readers.is_quick(100, 1)
  expect not readers.is_quick(0, 2) and not readers.is_quick(0, 5)

  readers.share(crowd, 100, first_stamp(6))
  _ = readers.store(1, none, Marks.new())
  expect readers.is_quick(0, 1) and not readers.is_quick(100, 1) and not readers.is_quick(1, 1)

  readers.share(crowd, 101, next_stamp(stored))
  readers.keep_loading(follower)
  expect not readers.is_quick(101, 1)
}

fn Readers.list_loads(edit self, slot: Slot, words: Int) -> List<ListId?> {
  trace = Marks.new().trace(first_stamp(slot), no_locks, 1)
  List.filled_by(words, word => @put(crowd, Word(word), none, slot, trace))
}

// Gives out enough sheets, on other pages, that the next ones have to be paid for.
fn Readers.use_ample_sheets(edit self) {
  for page in 1..=ample_sheets {
    id = @add_crowd(Word(page * page_size))
    for n in 0..min_shared_words { @share(id, Word(page * page_size + n), before_all) }
    for _ in 0..min_loads_in_round { @count_load(id, clock_in(1)) }
  }
}

test "once there are many sheets, a slot only gets one if it has many of the page's loads" {
  others = each(few_readers - 1, few_readers)
  price = if others < few_readers { min_listed_if_dealt } else { min_listed_for_sheet }
  count = each(price - 1, price)
  var readers = sharing(page_size)
  readers.use_ample_sheets()
  for other in 0..others { _ = readers.list_loads(Slot(10 + other), page_size) }
  _ = readers.list_loads(1, count)
  for slot in [Slot(1), 2] { readers.keep_loading(clock_in(slot)) }

  expect readers.is_quick(0, 1) == (count == price) and not readers.is_quick(0, 2)
}

test "a page's sheets are wasted once it has no shared words, and the next sheet is one of them" {
  var readers = sharing(min_shared_words)
  readers.keep_loading(clock_in(1))
  for word in 0..min_shared_words {
    expect not readers.has_wasted_sheets(crowd)
    _ = readers.store(Word(word), none, Marks.new())
  }

  expect readers.has_wasted_sheets(crowd)
  readers.drop_sheets(crowd, 0)
  for word in 0..min_shared_words { readers.share(crowd, Word(word), before_all) }
  readers.keep_loading(clock_in(2))
  expect readers.is_quick(0, 2) and not readers.is_quick(0, 1)
  expect readers.sheets.size == 2 * page_size
}

test "once there are many sheets, one is wasted when its slot has few of the page's loads left" {
  var readers = sharing(page_size)
  readers.use_ample_sheets()
  lists = readers.list_loads(1, min_listed_if_dealt)
  readers.keep_loading(clock_in(1))
  for word, list in lists {
    expect readers.has_wasted_sheets(crowd) == (lists.size - word < min_listed_to_keep)
    _ = readers.store(Word(word), list, Marks.new())
  }
}
