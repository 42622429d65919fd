import random
import ./findings { Access }
import /tests/twins

const x: Word = 0x100
const y: Word = 0x101
const red: Lock = 0xa
const blue: Lock = 0xb

// Returns a detector, and two threads that nothing orders.
fn with_two_threads() -> (Detector, Thread, Thread) {
  var detector = Detector.new()
  ann = detector.start(main_thread)
  bob = detector.start(main_thread)
  (detector, ann, bob)
}

fn Detector.pairs(self) -> List<(Instruction, Instruction)> {
  @races().map(race => (race.earlier.instruction, race.later.instruction))
}

fn Detector.access(edit self, kind: Kind, thread: Thread, word: Word, instruction: Instruction) {
  match kind {
    :load => @load(thread, word, instruction)
    :store => @store(thread, word, instruction)
    :atomic_load => @atomic_load(thread, word, instruction, :relaxed)
    :atomic_store => @atomic_store(thread, word, instruction, :relaxed)
    :atomic_update => @atomic_update(thread, word, instruction, :relaxed)
  }
}

test "a report names both accesses" {
  var (detector, ann, bob) = with_two_threads()
  last = u64.max_value()
  detector.store(ann, last, last)
  detector.load(bob, last, 0)

  earlier = Access { thread: ann, kind: :store, instruction: last, locks: [] }
  later = Access { thread: bob, kind: :load, instruction: 0, locks: [] }
  expect detector.races() == [Race { word: last, earlier, later }]
}

test "two loads, and stores to different words, aren't races" {
  var (detector, ann, bob) = with_two_threads()
  detector.load(ann, x, 1)
  detector.load(bob, x, 2)
  detector.store(ann, y, 3)
  detector.store(bob, y + 1, 4)

  expect detector.races().is_empty() and detector.first_race(x) is none
}

test "a start and a join order what's outside them, and not what's between" {
  var detector = Detector.new()
  detector.store(main_thread, x, 1)
  child = detector.start(main_thread)
  detector.store(main_thread, y, 2)
  detector.store(child, x, 3)
  detector.load(child, y, 4)
  detector.join(main_thread, child)
  detector.store(main_thread, x, 5)

  expect detector.pairs() == [(2, 4)]
}

test "a store races with a load that a later load has overtaken" {
  var (detector, ann, bob) = with_two_threads()
  detector.load(ann, x, 1)
  detector.load(bob, x, 2)
  expect detector.shared_word_count() == 1

  detector.join(main_thread, bob)
  detector.store(main_thread, x, 3)
  expect detector.pairs() == [(1, 3)]
  expect detector.shared_word_count() == 0
}

test "a loop that races on many words is listed once, and each word has its race" {
  var (detector, ann, bob) = with_two_threads()
  words = List.filled_by(1000, i => Word(i))
  for word in words {
    detector.store(ann, word, 1)
    detector.store(bob, word, 2)
    detector.store(ann, word, 1)
  }

  expect detector.pairs() == [(1, 2)]
  expect detector.racy_words() == words
  for word in words {
    expect detector.first_race(word) is some(race)
      and race.word == word
      and race.later.thread == bob
  }
}

test "a joined thread's accesses are refused, and leave no trace" {
  var (detector, ann, bob) = with_two_threads()
  detector.join(main_thread, ann)
  expect detector.store(ann, x, 1) fails Refusal.not_running(ann)
  expect detector.load(ann, x, 2) fails Refusal.not_running(ann)
  detector.store(bob, x, 3)

  expect detector.races().is_empty()
}

test "a lock orders what comes before its release, and not what comes after" {
  var (detector, ann, bob) = with_two_threads()
  detector.store(ann, x, 1)
  detector.acquire(ann, red)
  detector.release(ann, red)
  detector.store(ann, y, 2)
  detector.acquire(bob, red)
  detector.store(bob, x, 3)
  detector.store(bob, y, 4)

  expect detector.pairs() == [(2, 4)]
}

test "a report has the locks that were held at each access, and not those held later" {
  var (detector, ann, bob) = with_two_threads()
  detector.acquire(ann, blue)
  detector.acquire(ann, red)
  detector.store(ann, x, 1)
  detector.release(ann, blue)
  detector.store(ann, y, 2)
  detector.release(ann, red)
  detector.acquire(bob, 0xc)
  detector.load(bob, x, 3)
  detector.release(bob, 0xc)
  detector.load(bob, y, 4)

  expect detector.races().map(race => race.earlier.locks) == [[blue, red], [red]]
  expect detector.races().map(race => race.later.locks) == [[0xc], []]
}

test "a lock that's acquired twice is held until its second release" {
  var (detector, ann, bob) = with_two_threads()
  detector.acquire(ann, red)
  detector.acquire(ann, red)
  detector.release(ann, red)
  detector.store(ann, x, 1)
  detector.load(main_thread, x, 2)
  expect detector.acquire(bob, red) fails Refusal.held_by_other(red, ann)

  detector.release(ann, red)
  detector.acquire(bob, red)
  detector.load(bob, x, 3)
  expect detector.pairs() == [(1, 2)]
  expect detector.races()[0].earlier.locks == [red]
}

test "only a lock's holder can release it" {
  var (detector, ann, bob) = with_two_threads()
  expect detector.release(ann, red) fails Refusal.not_held(red, ann)
  detector.acquire(ann, red)
  expect detector.release(bob, red) fails Refusal.not_held(red, bob)
  detector.release(ann, red)
  expect detector.release(ann, red) fails Refusal.not_held(red, ann)
}

test "old accesses and held locks are still named after a collection" {
  var (detector, ann, bob) = with_two_threads()
  shared_word = y + 1
  detector.acquire(ann, red)
  detector.store(ann, x, 1)
  detector.load(ann, y, 2)
  detector.load(ann, shared_word, 3)
  detector.load(bob, shared_word, 4)
  detector.release(ann, red)
  detector.acquire(main_thread, blue)

  // The new sites take over whichever nodes the collection has freed.
  detector.collect_sites()
  for n in 10..100 { detector.store(bob, Word(n), Instruction(n)) }
  for word in [x, y, shared_word] { detector.store(main_thread, word, 5) }

  expect detector.pairs() == [(1, 5), (2, 5), (3, 5), (4, 5)]
  expect detector.races().map(race => race.earlier.locks) == [[red], [red], [red], []]
  expect detector.races().all(race => race.later.locks == [blue])
}

// Collects, and then has new names take over whichever nodes that has freed.
fn Detector.recycle_names(edit self) {
  @collect_sites()
  for lock in 100..110 {
    @acquire(main_thread, Lock(lock))
    @release(main_thread, Lock(lock))
  }
}

test "a collection keeps a name that only a free lock has" {
  var (detector, ann, bob) = with_two_threads()
  detector.acquire(ann, red)
  detector.release(ann, red)
  detector.recycle_names()
  detector.store(bob, x, 1)
  detector.acquire(ann, red)
  detector.store(ann, x, 2)

  expect detector.races().map(race => race.later.locks) == [[red]]
}

test "a collection keeps a name that only a running thread has" {
  var (detector, ann, bob) = with_two_threads()
  for lock in [red, blue] { detector.acquire(ann, lock) }
  detector.store(bob, x, 1)
  detector.recycle_names()
  detector.store(ann, x, 2)

  expect detector.races().map(race => race.later.locks) == [[red, blue]]
}

test "a collection keeps a name that only a shared load has" {
  var (detector, ann, bob) = with_two_threads()
  detector.load(bob, x, 1)
  for lock in [red, blue] { detector.acquire(ann, lock) }
  detector.load(ann, x, 2)
  for lock in [red, blue] { detector.release(ann, lock) }
  detector.recycle_names()
  detector.store(bob, x, 3)

  expect detector.races().map(race => race.earlier.locks) == [[red, blue]]
}

test "a collection keeps a name that only an atomic access has" {
  var (detector, ann, bob) = with_two_threads()

  // Past 1,024 slots a mark is spilled, and its site has the name.
  for _ in 0..each(0, 1_024) { ann = detector.start(main_thread) }
  for lock in [red, blue] { detector.acquire(ann, lock) }
  detector.access(:atomic_update, ann, x, 1)
  for lock in [red, blue] { detector.release(ann, lock) }
  detector.recycle_names()
  detector.load(bob, x, 2)

  expect detector.races().map(race => race.earlier)
    == [Access { thread: ann, kind: :atomic_update, instruction: 1, locks: [red, blue] }]
}

test "a word's first race keeps its locks when nothing else has their names" {
  var (detector, ann, bob) = with_two_threads()
  for (thread, locks) in [(ann, [red, blue]), (bob, [Lock(1), 2])] {
    for lock in locks { detector.acquire(thread, lock) }
    detector.store(thread, x, 1)
    for lock in locks { detector.release(thread, lock) }
  }

  // This replaces the name that's kept beside the word's mark.
  detector.acquire(main_thread, 3)
  detector.store(main_thread, x, 1)
  detector.release(main_thread, 3)
  detector.recycle_names()

  expect detector.first_race(x).map(race => (race.earlier.locks, race.later.locks))
    == ([red, blue], [1, 2])
}

test "a site from before a collection isn't handed out after it" {
  var (detector, ann, bob) = with_two_threads()
  detector.acquire(ann, red)
  detector.release(ann, red)
  detector.collect_sites()
  detector.store(bob, y, 1)
  detector.acquire(ann, red)
  detector.store(ann, y, 2)

  expect detector.races().map(race => race.later.locks) == [[red]]
}

test "no event leaves a collection overdue" {
  set_time_limit(120s)
  var detector = Detector.new()
  event = each(0..3)
  for n in 0..70_000 {
    match event {
      0 => detector.load(main_thread, Word(n), Instruction(n))
      1 => detector.store(main_thread, Word(n), Instruction(n))
      else => detector.acquire(main_thread, Lock(n))
    }

    expect not detector.marks.sites.is_collection_due()
  }
}

test "a collection at every step changes no answer" {
  set_time_limit(120s)
  var rng = random.new(each(0..12))
  shape = match each(0..3) {
    0 => twins.any_shape(edit rng)
    1 => twins.any_atomic_shape(edit rng)
    else => twins.any_freeing_shape(edit rng)
  }

  expect twins.compare(
    Detector.new(),
    shape,
    rng,
    steps: 150,
    (edit detector) => detector.collect_sites(),
  ) succeeds
}

test "a lock is held from the moment that it's acquired, whatever comes next" {
  var (detector, ann, bob) = with_two_threads()
  detector.acquire(ann, red)
  if each(true, false) { detector.join(main_thread, ann) }

  expect detector.acquire(bob, red) fails Refusal.held_by_other(red, ann)
}

test "a thread that's started under a lock comes after the lock's last release" {
  var (detector, ann, bob) = with_two_threads()
  detector.acquire(ann, red)
  detector.store(ann, x, 1)
  detector.release(ann, red)
  detector.acquire(bob, red)
  detector.store(detector.start(bob), x, 2)

  expect detector.races().is_empty()
}

// Ann makes a spilled access to x, and then enough plain ones for its page to be hers. Her repeat
// mustn't replace the first access, though the queue can't tell that a spilled mark has its epoch.
test "the first of a thread's repeated accesses is named, even if its mark is spilled" {
  set_time_limit(120s)
  var (detector, ann, bob) = with_two_threads()
  for n in 0..=65_536 { detector.store(ann, 1000, Instruction(n) << 32) }
  far: Instruction = 7 << 50
  kind = each(Kind.load, Kind.store)

  // The page is either new, or hers already.
  if each(true, false) { detector.store(ann, y, 1) }
  detector.access(kind, ann, x, far)
  for _ in 0..100 { detector.store(ann, y, 1) }
  detector.access(kind, ann, x, 2)
  detector.store(bob, x, 3)

  expect detector.pairs() == [(far, 3)]
}

test "the main thread can be joined, and is then refused like any other" {
  var (detector, ann, bob) = with_two_threads()
  detector.store(main_thread, x, 1)
  detector.join(ann, main_thread)
  expect detector.store(main_thread, x, 2) fails Refusal.not_running(main_thread)

  detector.store(detector.start(ann), x, 3)
  detector.load(bob, x, 4)
  expect detector.pairs() == [(3, 4)]
}

// The claims don't cover the locks that a report names, so this looks at those.
test "a refused event leaves a reserved lock with its thread" {
  var (detector, ann, bob) = with_two_threads()
  gone = detector.start(main_thread)
  detector.join(main_thread, gone)
  detector.acquire(ann, red)
  expect not detector.reserved.is_empty()

  match each(0..7) {
    0 => expect detector.acquire(bob, red) fails Refusal.held_by_other(red, ann)
    1 => expect detector.acquire(gone, blue) fails Refusal.not_running(gone)
    2 => expect detector.release(bob, red) fails Refusal.not_held(red, bob)
    3 => expect detector.release(ann, blue) fails Refusal.not_held(blue, ann)
    4 => expect detector.store(gone, x, 9) fails Refusal.not_running(gone)
    5 => expect detector.start(gone) fails Refusal.not_running(gone)
    else => expect detector.join(ann, ann) fails Refusal.joins_itself(ann)
  }

  detector.store(ann, x, 1)
  detector.acquire(bob, blue)
  detector.store(bob, x, 2)
  expect detector.races().map(race => (race.earlier.locks, race.later.locks)) == [([red], [blue])]
}

// Ann changes her locks and stores to a new word, over and over. Each word's race is then brought
// out, so the locks of every moment are checked after all the later changes.
test "a report lists the right locks, in whatever order many are acquired and released" (
  seed: u32,
) {
  var (detector, ann, bob) = with_two_threads(), rng = random.new(seed)
  var holds = List<Lock>(), expected = List<List<Lock>>()
  most_held = rng.between(1, 24)
  for word in 0..150 {
    if holds.is_empty() or (holds.size < most_held and rng.below(3) != 0) {
      lock = Lock(rng.below(2 * most_held))
      detector.acquire(ann, lock)
      holds.push(lock)
    } else {
      lock = holds[[0, holds.size - 1, rng.below(holds.size)][rng.below(3)]]
      detector.release(ann, lock)
      _ = holds.remove(holds.find_last_where(held => held == lock) else panic("it's held"))
    }

    detector.store(ann, Word(word), 1)
    expected.push(Set.of(holds).keys())
    if rng.below(50) == 0 { detector.collect_sites() }
  }

  for word, locks in expected {
    detector.load(bob, Word(word), 2)
    expect detector.first_race(Word(word))?.earlier.locks == locks
  }
}
