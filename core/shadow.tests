import ./block { Block }
import ./clock { Slot, first_stamp }
import ./sites { no_locks }

fn clock_in(slot: Slot) -> Clock { Clock.starting_at(first_stamp(slot)) }

type Rig { shadow: Shadow = Shadow.new(), marks: Marks = Marks.new() }

// Accesses word 0 from the given instruction, and returns its rivals' kinds and instructions.
fn Rig.access(edit self, kind: Kind, clock: Clock, instruction: u64) -> List<(Kind, u64)> {
  var rivals = List<Rival>()
  trace = @marks.trace(clock.now, no_locks, instruction)
  match kind {
    :load => @shadow.load(0, trace, clock, @marks, edit rivals)
    :store => @shadow.store(0, trace, clock, @marks, edit rivals)
    :atomic_load | :atomic_store | :atomic_update => {
      @shadow.check_atomic(kind, 0, clock, @marks, edit rivals)
    }
  }

  rivals.map(rival => (rival.kind, @marks.instruction(rival.trace.mark)))
}

test "two accesses race if they're unordered and one is a store" {
  first = each(Kind.load, Kind.store)
  second = each(Kind.all)
  is_ordered = each(true, false)
  var rig = Rig {}, clock = clock_in(1)
  if is_ordered { clock.absorb(clock_in(0)) }

  expect rig.access(first, clock_in(0), 10).is_empty()
  rivals = rig.access(second, clock, 11)
  if is_ordered or (first == :load and not second.writes) {
    expect rivals.is_empty()
  } else {
    expect rivals == [(first, 10)]
  }
}

test "ordered loads need no list" {
  var rig = Rig {}, clock = clock_in(1)
  clock.absorb(clock_in(0))
  _ = rig.access(:load, clock_in(0), 10)
  _ = rig.access(:load, clock, 11)

  expect rig.shadow.shared_word_count() == 0
}

test "a store races with each shared load that it doesn't follow, and ends the sharing" {
  var rig = Rig {}, writer = clock_in(9)
  for slot in [3, 1, 4, 2, 1] { _ = rig.access(:load, clock_in(Slot(slot)), u64(slot)) }
  expect rig.shadow.shared_word_count() == 1

  writer.absorb(clock_in(2))
  expect rig.access(:store, writer, 9) == [(:load, 1), (:load, 3), (:load, 4)]
  expect rig.shadow.shared_word_count() == 0
}

test "a list that's used again has none of its old loads" {
  var rig = Rig {}, writer = clock_in(9)
  for slot in [1, 2] { _ = rig.access(:load, clock_in(Slot(slot)), u64(slot)) }
  _ = rig.access(:store, writer, 9)
  for slot in [3, 4] { _ = rig.access(:load, clock_in(Slot(slot)), u64(slot)) }

  expect rig.access(:store, writer, 9) == [(:load, 3), (:load, 4)]
}

fn Rig.is_quick(edit self, clock: Clock) -> Bool {
  mark = @marks.trace(clock.now, no_locks, 99).mark
  @shadow.try_quickly(:load, 1, slot_of(clock.now), mark, proof_only(clock), proof_only(@marks))
}

test "a page's first user owns it until another comes" {
  var rig = Rig {}
  _ = rig.access(:store, clock_in(1), 10)
  expect rig.is_quick(clock_in(1)) and not rig.is_quick(clock_in(2))
  expect rig.shadow.recent.start(0, 1) == 0
  expect rig.shadow.recent.start(1 << 40, 1) is none

  expect rig.access(:store, clock_in(2), 11) == [(:store, 10)]
  expect not rig.is_quick(clock_in(1)) and not rig.is_quick(clock_in(2))
}

test "a page passes to a thread that keeps using it, if that comes after all of its marks" {
  is_ordered = each(true, false)
  var rig = Rig {}, heir = clock_in(2)
  _ = rig.access(:store, clock_in(1), 10)
  if is_ordered { heir.absorb(clock_in(1)) }
  for _ in 0..2 * min_patience { _ = rig.access(:load, heir, 11) }

  expect rig.is_quick(heir) == is_ordered
}

test "a page that has had an atomic access is never owned again, and the next page still can be" {
  var rig = Rig {}
  _ = rig.access(:store, clock_in(1), 10)
  _ = rig.access(:atomic_load, clock_in(1), 11)
  for _ in 0..2 * min_patience { _ = rig.access(:load, clock_in(1), 12) }
  expect not rig.is_quick(clock_in(1))

  var rivals = List<Rival>()
  trace = rig.marks.trace(clock_in(1).now, no_locks, 13)
  rig.shadow.store(page_size, trace, clock_in(1), rig.marks, edit rivals)
  expect rig.shadow.entries.entry(page_size).is_owned_by(1)
}

test "a store that follows another thread's load isn't taken for a repeat" {
  var rig = Rig {}, writer = clock_in(1)
  _ = rig.access(:store, writer, 10)
  _ = rig.access(:load, clock_in(2), 11)
  writer.absorb(clock_in(2))
  for _ in 0..2 * min_patience { _ = rig.access(:load, writer, 12) }
  _ = rig.access(:store, writer, 13)

  expect rig.access(:load, clock_in(3), 14) == [(:store, 13)]
}

fn Rig.store(edit self, word: Word, clock: Clock) {
  var rivals = List<Rival>()
  @shadow.store(word, @marks.trace(clock.now, no_locks, 1), clock, @marks, edit rivals)
}

test "a search finds the pages in use, whether they're from before its first or after" {
  var rig = Rig {}
  far: Word = 1 << 50
  for word in [Word.max_value(), far + 5] { rig.store(word, clock_in(1)) }
  expect rig.shadow.next_in_use(far + 9, proof_only(rig.marks)) == far + 9
    and rig.shadow.in_use is none
  expect rig.shadow.next_in_use(0, proof_only(rig.marks)) == far
  expect rig.shadow.next_in_use(far + page_size, proof_only(rig.marks))
    == Word.max_value() - (page_size - 1)

  rig.store(3 * page_size + 1, clock_in(1))
  expect rig.shadow.next_in_use(1, proof_only(rig.marks)) == 3 * page_size
}

test "a retired page is skipped, until its next user owns it and has its old cells" {
  var rig = Rig {}
  _ = rig.access(each(Kind.store, Kind.atomic_store), clock_in(1), 10)
  _ = rig.is_quick(clock_in(1))
  expect rig.shadow.next_in_use(page_size, proof_only(rig.marks)) is none
  span = Block { first: 0, last: page_size - 1 }.span_from(0) else panic("0 is in the block")
  expect rig.shadow.free(span, clock_in(1), rig.marks)
  rig.shadow.retire(0, proof_only(rig.marks))
  expect rig.shadow.next_in_use(0, proof_only(rig.marks)) is none and not rig.is_quick(clock_in(1))

  expect rig.access(:store, clock_in(2), 11).is_empty()
  expect rig.is_quick(clock_in(2)) and rig.shadow.pages.size == 1
}

test "a page gives up its crowd with its last shared word, whether that's stored to or freed" {
  var rig = Rig {}, writer = clock_in(9)
  for slot in [1, 2] {
    _ = rig.access(:load, clock_in(Slot(slot)), 1)
    writer.absorb(clock_in(Slot(slot)))
  }

  expect rig.shadow.pages[0].crowd == 0
  if each(true, false) {
    rig.store(0, writer)
  } else {
    span = Block { first: 0, last: 0 }.span_from(0) else panic("0 is in the block")
    expect rig.shadow.free(span, writer, rig.marks)
  }

  expect rig.shadow.pages[0].crowd is none and rig.shadow.entries.entry(0) == Entry.unowned(0)
  expect rig.shadow.readers.add_crowd(page_size) == 0
}
