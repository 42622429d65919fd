import random
import ./findings { Access }
import /tests/helpers { access }
import /tests/program { begin, d, e }
import /tests/twins

const red: Lock = 0xa
const blue: Lock = 0xb

fn Detector.pairs(self) -> List<(Instruction, Instruction)> {
  @races().map(race => (race.earlier.instruction, race.later.instruction))
}

// Starts a thread whose slot doesn't fit in a packed mark, so that each of its accesses has a site.
fn Detector.start_spilling(edit self) -> Thread {
  for _ in 0..1_024 { _ = @start(main_thread) }
  @start(main_thread)
}

test "a report names both accesses" {
  var (program, a, b) = begin()
  edit detector = program.detector
  last = u64.max_value()
  detector.store(a, last, last)
  detector.load(b, last, 0)

  earlier = Access { thread: a, kind: :store, instruction: last, locks: [] }
  later = Access { thread: b, kind: :load, instruction: 0, locks: [] }
  expect detector.races() == [Race { word: last, earlier, later }]
}

test "two loads, and stores to different words, aren't races" {
  var (program, a, b) = begin()
  edit detector = program.detector
  detector.load(a, d, 1)
  detector.load(b, d, 2)
  detector.store(a, e, 3)
  detector.store(b, e + 1, 4)

  expect detector.races().is_empty() and detector.first_race(d) is none
}

test "a start and a join order what's outside them, and not what's between" {
  var detector = Detector.new()
  detector.store(main_thread, d, 1)
  child = detector.start(main_thread)
  detector.store(main_thread, e, 2)
  detector.store(child, d, 3)
  detector.load(child, e, 4)
  detector.join(main_thread, child)
  detector.store(main_thread, d, 5)

  expect detector.pairs() == [(2, 4)]
}

test "a store races with a load that a later load has overtaken" {
  var (program, a, b) = begin()
  edit detector = program.detector
  detector.load(a, d, 1)
  detector.load(b, d, 2)
  expect detector.shared_word_count() == 1

  detector.join(main_thread, b)
  detector.store(main_thread, d, 3)
  expect detector.pairs() == [(1, 3)]
  expect detector.shared_word_count() == 0
}

test "a loop that races on many words is listed once, and each word has its race" {
  var (program, a, b) = begin()
  edit detector = program.detector
  words = List.filled_by(1000, i => Word(i))
  for word in words {
    detector.store(a, word, 1)
    detector.store(b, word, 2)
    detector.store(a, word, 1)
  }

  expect detector.pairs() == [(1, 2)]
  expect detector.racy_words() == words
  for word in words {
    expect detector.first_race(word) is some(race) and race.word == word and race.later.thread == b
  }
}

test "a joined thread's accesses are refused, and leave no trace" {
  var (program, a, b) = begin()
  edit detector = program.detector
  detector.join(main_thread, a)
  expect detector.store(a, d, 1) fails Refusal.not_running(a)
  expect detector.load(a, d, 2) fails Refusal.not_running(a)
  detector.store(b, d, 3)

  expect detector.races().is_empty()
}

test "a lock orders what comes before its release, and not what comes after" {
  var (program, a, b) = begin()
  edit detector = program.detector
  detector.store(a, d, 1)
  detector.acquire(a, red)
  detector.release(a, red)
  detector.store(a, e, 2)
  detector.acquire(b, red)
  detector.store(b, d, 3)
  detector.store(b, e, 4)

  expect detector.pairs() == [(2, 4)]
}

test "a report has the locks that were held at each access, and not those held later" {
  var (program, a, b) = begin()
  edit detector = program.detector
  detector.acquire(a, blue)
  detector.acquire(a, red)
  detector.store(a, d, 1)
  detector.release(a, blue)
  detector.store(a, e, 2)
  detector.release(a, red)
  detector.acquire(b, 0xc)
  detector.load(b, d, 3)
  detector.release(b, 0xc)
  detector.load(b, e, 4)

  expect detector.races().map(race => race.earlier.locks) == [[blue, red], [red]]
  expect detector.races().map(race => race.later.locks) == [[0xc], []]
}

test "a lock that's acquired twice is held until its second release" {
  var (program, a, b) = begin()
  edit detector = program.detector
  detector.acquire(a, red)
  detector.acquire(a, red)
  detector.release(a, red)
  detector.store(a, d, 1)
  detector.load(main_thread, d, 2)
  expect detector.acquire(b, red) fails Refusal.held_by_other(red, a)

  detector.release(a, red)
  detector.acquire(b, red)
  detector.load(b, d, 3)
  expect detector.pairs() == [(1, 2)]
  expect detector.races()[0].earlier.locks == [red]
}

test "only a lock's holder can release it" {
  var (program, a, b) = begin()
  edit detector = program.detector
  expect detector.release(a, red) fails Refusal.not_held(red, a)
  detector.acquire(a, red)
  expect detector.release(b, red) fails Refusal.not_held(red, b)
  detector.release(a, red)
  expect detector.release(a, red) fails Refusal.not_held(red, a)
}

// Collects, and then has new names take over whichever nodes that has freed.
fn Detector.recycle_names(edit self) {
  @collect_sites()
  for lock in 100..110 {
    @acquire(main_thread, Lock(lock))
    @release(main_thread, Lock(lock))
  }
}

test "old accesses and held locks are still named after a collection" {
  var (program, a, b) = begin()
  edit detector = program.detector
  if each(false, true) {
    (a, b) = (detector.start_spilling(), detector.start_spilling())
  }

  shared_word = e + 1
  detector.acquire(a, red)
  detector.store(a, d, 1)
  detector.load(a, e, 2)
  detector.load(a, shared_word, 3)
  detector.load(b, shared_word, 4)
  detector.release(a, red)
  detector.acquire(main_thread, blue)

  detector.recycle_names()
  for n in 10..100 { detector.store(b, Word(n), Instruction(n)) }
  for word in [d, e, shared_word] { detector.store(main_thread, word, 5) }

  expect detector.pairs() == [(1, 5), (2, 5), (3, 5), (4, 5)]
  expect detector.races().map(race => race.earlier.locks) == [[red], [red], [red], []]
  expect detector.races().all(race => race.later.locks == [blue])
}

test "a collection keeps a name that only a free lock has" {
  var (program, a, b) = begin()
  edit detector = program.detector
  detector.acquire(a, red)
  detector.release(a, red)
  detector.recycle_names()
  detector.store(b, d, 1)
  detector.acquire(a, red)
  detector.store(a, d, 2)

  expect detector.races().map(race => race.later.locks) == [[red]]
}

test "a collection keeps a name that only a running thread has" {
  var (program, a, b) = begin()
  edit detector = program.detector
  for lock in [red, blue] { detector.acquire(a, lock) }
  detector.store(b, d, 1)
  detector.recycle_names()
  detector.store(a, d, 2)

  expect detector.races().map(race => race.later.locks) == [[red, blue]]
}

test "a collection keeps a name that only a shared load has" {
  var (program, a, b) = begin()
  edit detector = program.detector
  detector.load(b, d, 1)
  for lock in [red, blue] { detector.acquire(a, lock) }
  detector.load(a, d, 2)
  for lock in [red, blue] { detector.release(a, lock) }
  detector.recycle_names()
  detector.store(b, d, 3)

  expect detector.races().map(race => race.earlier.locks) == [[red, blue]]
}

test "a collection keeps a name that only an atomic access has" {
  var (program, a, b) = begin()
  edit detector = program.detector

  // A spilled mark's site has the name.
  if each(false, true) { a = detector.start_spilling() }
  for lock in [red, blue] { detector.acquire(a, lock) }
  access(edit detector, a, :atomic_update, d, 1)
  for lock in [red, blue] { detector.release(a, lock) }
  detector.recycle_names()
  detector.load(b, d, 2)

  expect detector.races().map(race => race.earlier)
    == [Access { thread: a, kind: :atomic_update, instruction: 1, locks: [red, blue] }]
}

test "a word's first race keeps its locks when nothing else has their names" {
  var (program, a, b) = begin()
  edit detector = program.detector
  for (thread, locks) in [(a, [red, blue]), (b, [Lock(1), 2])] {
    for lock in locks { detector.acquire(thread, lock) }
    detector.store(thread, d, 1)
    for lock in locks { detector.release(thread, lock) }
  }

  // This replaces the name that's kept beside the word's mark.
  detector.acquire(main_thread, 3)
  detector.store(main_thread, d, 1)
  detector.release(main_thread, 3)
  detector.recycle_names()

  expect detector.first_race(d).map(race => (race.earlier.locks, race.later.locks))
    == ([red, blue], [1, 2])
}

test "a name from before a collection isn't handed out after it" {
  var (program, a, b) = begin()
  edit detector = program.detector
  detector.acquire(a, red)
  detector.release(a, red)
  detector.collect_sites()
  detector.store(b, e, 1)
  detector.acquire(a, red)
  detector.store(a, e, 2)

  expect detector.races().map(race => race.later.locks) == [[red]]
}

// This and the next make more names than are allowed between two collections.
test "no access leaves a collection overdue" {
  set_time_limit(120s)
  var detector = Detector.new()
  (thread, kind) = (detector.start_spilling(), each(Kind.all))
  for n in 0..70_000 {
    access(edit detector, thread, kind, Word(n), Instruction(n))
    expect not detector.marks.sites.is_collection_due()
  }

  expect detector.marks.sites.has_made_sites
}

test "no acquire leaves a collection overdue" {
  set_time_limit(120s)
  var detector = Detector.new()
  for n in 0..70_000 {
    detector.acquire(main_thread, Lock(n))
    expect not detector.marks.sites.is_collection_due()
  }
}

test "a collection at every step changes no answer" {
  set_time_limit(120s)
  var rng = random.new(each(0..12))
  shape = match each(0..3) {
    0 => twins.any_shape(edit rng)
    1 => twins.any_atomic_shape(edit rng)
    else => twins.any_freeing_shape(edit rng)
  }

  expect twins.compare(
    Detector.new(),
    shape,
    rng,
    steps: 150,
    (edit detector) => detector.collect_sites(),
  ) succeeds
}

test "a lock is held from the moment that it's acquired, whatever comes next" {
  var (program, a, b) = begin()
  edit detector = program.detector
  detector.acquire(a, red)
  if each(true, false) { detector.join(main_thread, a) }

  expect detector.acquire(b, red) fails Refusal.held_by_other(red, a)
}

test "a thread that's started under a lock comes after the lock's last release" {
  var (program, a, b) = begin()
  edit detector = program.detector
  detector.acquire(a, red)
  detector.store(a, d, 1)
  detector.release(a, red)
  detector.acquire(b, red)
  detector.store(detector.start(b), d, 2)

  expect detector.races().is_empty()
}

// Thread A makes a spilled access to D, and then enough packed ones to own its page. Its repeat
// mustn't replace the first access, though the queue can't tell that a spilled mark has its epoch.
test "the first of a thread's repeated accesses is named, even if its mark is spilled" {
  set_time_limit(120s)
  var (program, a, b) = begin()
  edit detector = program.detector
  for n in 0..=65_536 { detector.store(a, 1000, Instruction(n) << 32) }
  far: Instruction = 7 << 50
  kind = each(Kind.load, Kind.store)

  // The page is either new, or A's already.
  if each(true, false) { detector.store(a, e, 1) }
  access(edit detector, a, kind, d, far)
  for _ in 0..100 { detector.store(a, e, 1) }
  access(edit detector, a, kind, d, 2)
  detector.store(b, d, 3)

  expect detector.pairs() == [(far, 3)]
}

test "the main thread can be joined, and is then refused like any other" {
  var (program, a, b) = begin()
  edit detector = program.detector
  detector.store(main_thread, d, 1)
  detector.join(a, main_thread)
  expect detector.store(main_thread, d, 2) fails Refusal.not_running(main_thread)

  detector.store(detector.start(a), d, 3)
  detector.load(b, d, 4)
  expect detector.pairs() == [(3, 4)]
}

// The claims don't cover the locks that a report names, so this looks at those.
test "a refused event leaves a reserved lock with its thread" {
  var (program, a, b) = begin()
  edit detector = program.detector
  gone = detector.start(main_thread)
  detector.join(main_thread, gone)
  detector.acquire(a, red)
  expect not detector.reserved.is_empty()

  match each(0..7) {
    0 => expect detector.acquire(b, red) fails Refusal.held_by_other(red, a)
    1 => expect detector.acquire(gone, blue) fails Refusal.not_running(gone)
    2 => expect detector.release(b, red) fails Refusal.not_held(red, b)
    3 => expect detector.release(a, blue) fails Refusal.not_held(blue, a)
    4 => expect detector.store(gone, d, 9) fails Refusal.not_running(gone)
    5 => expect detector.start(gone) fails Refusal.not_running(gone)
    else => expect detector.join(a, a) fails Refusal.joins_itself(a)
  }

  detector.store(a, d, 1)
  detector.acquire(b, blue)
  detector.store(b, d, 2)
  expect detector.races().map(race => (race.earlier.locks, race.later.locks)) == [([red], [blue])]
}

// Thread A changes its locks and stores to a new word, over and over. Each word's race is then
// brought out, so the locks of every moment are checked after all the later changes.
test "a report lists the right locks, in whatever order many are acquired and released" (
  seed: u32,
) {
  var (program, a, b) = begin(), rng = random.new(seed)
  edit detector = program.detector
  var holds = List<Lock>(), expected = List<List<Lock>>()
  most_held = rng.between(1, 24)
  for word in 0..150 {
    if holds.is_empty() or (holds.size < most_held and rng.below(3) != 0) {
      lock = Lock(rng.below(2 * most_held))
      detector.acquire(a, lock)
      holds.push(lock)
    } else {
      lock = holds[[0, holds.size - 1, rng.below(holds.size)][rng.below(3)]]
      detector.release(a, lock)
      _ = holds.remove(holds.find_last_where(held => held == lock) else panic("it's held"))
    }

    detector.store(a, Word(word), 1)
    expected.push(Set.of(holds).keys())
    if rng.below(50) == 0 { detector.collect_sites() }
  }

  for word, locks in expected {
    detector.load(b, Word(word), 2)
    expect detector.first_race(Word(word))?.earlier.locks == locks
  }
}
