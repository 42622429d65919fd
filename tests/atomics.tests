// Small programs with atomics.
import racedetector { Kind, Ordering, Refusal, Word, main_thread }
import ./program { begin, d, e, f }

table races_with(first: Kind, second: Kind) -> Bool {
  :store                          | _                               => true
  _                               | :store                          => true
  :load                           | :atomic_store or :atomic_update => true
  :atomic_store or :atomic_update | :load                           => true
  _                               | _                               => false
}

test "two unordered accesses race if one writes and one is plain" {
  var (program, a, b) = begin()
  (first, second) = (each(Kind.all), each(Kind.all))
  is_joined = each(false, true)
  program.access(a, first, f)
  if is_joined { program.detector.join(b, a) }
  program.access(b, second, f)

  if races_with(first, second) and not is_joined {
    expect program.racing_kinds() == [(first, second)]
  } else {
    expect program.racing_kinds().is_empty()
  }
}

test "a later atomic access doesn't hide a race with an earlier access" {
  var (program, a, b) = begin()
  (first, between, last) = (each(Kind.all), each(Kind.all.filter(k => k.is_atomic)), each(Kind.all))
  thread = if races_with(first, between) { a } else { each(a, b) }
  program.access(a, first, f)
  program.access(thread, between, f)
  program.detector.join(main_thread, b)
  program.access(main_thread, last, f)

  has_race = races_with(first, last) or (thread == a and races_with(between, last))
  expect program.detector.racy_words() == if has_race { [f] } else { [] }
}

test "a report names an atomic store, with its locks" {
  var (program, a, b) = begin()
  edit detector = program.detector
  detector.acquire(a, 0xa)
  detector.atomic_store(a, 0x100, 0x40, :relaxed)
  detector.atomic_store(b, 0x100, 0x44, :relaxed)
  detector.join(main_thread, b)
  detector.load(main_thread, 0x100, 0x18)

  expect detector.races().map(race => ("{race.earlier}", "{race.later}")) == [
    (
      "atomic store by thread 1 at instruction 0x40, holding lock 0xa",
      "load by thread 0 at instruction 0x18, holding no locks",
    ),
  ]
}

test "a report names an atomic load and an atomic update" {
  var (program, a, b) = begin()
  program.access(a, :atomic_load, f)
  program.access(b, :atomic_update, f)
  program.access(main_thread, :store, f)

  expect program.detector.races().map(race => "{race.earlier}") == [
    "atomic load by thread 1 at instruction 0x1, holding no locks",
    "atomic update by thread 2 at instruction 0x2, holding no locks",
  ]
}

// B's accesses would make the page its own, or earn it quick loads, if it had no atomics.
test "a thread that keeps using a page still races with another's atomic store there" {
  var (program, a, b) = begin()
  warm_up = each(Kind.load, Kind.store)
  if warm_up == :load {
    for word in f + 1..f + 65 { program.access(a, :load, word) }
  }

  is_store_first = each(false, true)
  if is_store_first { program.access(a, :atomic_store, f) }
  for n in 0..2_000 { program.access(b, warm_up, f + 1 + Word(n % 64)) }
  if not is_store_first { program.access(a, :atomic_store, f) }
  if each(false, true) { program.detector.acquire(b, 0xa) }
  program.access(b, each(Kind.load, Kind.store), f)

  expect program.racing_words() == [f]
}

test "an atomic write races with each of a table's readers, every time" {
  var (program, a, b) = begin()
  for _ in 0..20 {
    for thread in [a, b] {
      for word in f..f + 64 {
        program.detector.load(thread, word, u64(100 + thread.number))
      }
    }
  }

  program.access(main_thread, :atomic_store, f)
  program.access(main_thread, :atomic_update, f)
  expect program.detector.races().map(race => race.earlier.thread) == [a, b, a, b]
}

test "a flag hands over what came before its store, if that releases and the load acquires" {
  var (program, a, b) = begin()
  (giving, taking) = (each(Ordering.release, :relaxed), each(Ordering.acquire, :relaxed))
  program.access(a, :store, d)
  program.access(a, :atomic_store, f, giving)
  program.access(a, :store, e)
  program.access(b, :atomic_load, f, taking)
  program.access(b, :load, d)
  program.access(b, :load, e)

  expect program.racing_words()
    == if giving == :release and taking == :acquire { [e] } else { [d, e] }
}

test "bumping one counter only orders two threads if the updates acquire and release" {
  var (program, a, b) = begin()
  ordering = each(Ordering.all)
  program.access(a, :store, d)
  program.access(a, :atomic_update, f, ordering)
  program.access(b, :atomic_update, f, ordering)
  program.access(b, :load, d)

  expect program.racing_words() == if ordering == :both { [] } else { [d] }
}

test "an update keeps what a word carries, and an atomic store replaces it" {
  var (program, a, b) = begin()
  kind = each(Kind.atomic_update, :atomic_store)
  program.access(a, :store, d)
  program.access(a, :atomic_store, f, :release)
  program.access(b, kind, f, each(Ordering.relaxed, :release))
  program.access(main_thread, :atomic_load, f, :acquire)
  program.access(main_thread, :load, d)

  expect program.racing_words() == if kind == :atomic_update { [] } else { [d] }
}

test "a load acquires before it's checked against the word's plain store" {
  var (program, a, b) = begin()
  ordering = each(Ordering.relaxed, :release)
  program.access(a, :store, f)
  program.access(a, :atomic_store, f, ordering)
  program.access(b, :atomic_load, f, :acquire)

  expect program.racing_kinds() == if ordering == :release { [] } else { [(:store, :atomic_load)] }
}

test "a release publishes its own access, and not the thread's next" {
  var (program, a, b) = begin()
  program.access(a, :atomic_store, f, :release)
  program.access(b, :atomic_load, f, :acquire)
  program.access(b, :load, f)
  expect program.racing_words().is_empty()

  program.access(a, :atomic_store, f)
  expect program.racing_kinds() == [(:load, :atomic_store)]
}

test "a plain store empties a word, and a joined thread's atomics are refused" {
  var (program, a, b) = begin()
  program.access(a, :store, d)
  program.access(a, :atomic_store, f, :release)
  program.access(a, :store, f)
  program.access(b, :atomic_load, f, :acquire)
  program.access(b, :load, d)
  expect program.racing_words() == [f, d]

  races = copy program.detector.races()
  program.detector.join(main_thread, a)
  expect program.access(a, :atomic_load, f, :acquire) fails Refusal.not_running(a)
  expect program.access(a, :atomic_store, d, :release) fails Refusal.not_running(a)
  expect program.access(a, :atomic_update, d, :both) fails Refusal.not_running(a)
  expect program.detector.fence(a, :both) fails Refusal.not_running(a)
  expect program.detector.races() == races
}

test "a load that releases, a store that acquires and a relaxed fence are refused" {
  var (program, a, b) = begin()
  program.access(a, :store, d)
  program.access(a, :atomic_store, f, :release)
  for word in [d, f] {
    for ordering in [Ordering.release, :both] {
      expect program.access(b, :atomic_load, word, ordering) fails Refusal.load_releases
    }

    for ordering in [Ordering.acquire, :both] {
      expect program.access(b, :atomic_store, word, ordering) fails Refusal.store_acquires
    }
  }

  program.access(b, :atomic_load, f)
  expect program.detector.fence(b, :relaxed) fails Refusal.relaxed_fence
  expect program.racing_words().is_empty()
  program.access(main_thread, :atomic_load, f, :acquire)
  program.access(main_thread, :load, d)
  program.access(b, :load, d)
  expect program.detector.races().map(race => race.later.thread) == [b]
}

test "the last owner of a counted object may free it, if its fence follows its update" {
  var (program, a, b) = begin()
  is_fence_early = each(false, true)
  program.access(a, :load, d)
  program.access(a, :atomic_update, f, :release)
  program.access(b, :load, d)
  if is_fence_early { program.detector.fence(b, :acquire) }
  program.access(b, :atomic_update, f, :release)
  if not is_fence_early { program.detector.fence(b, :acquire) }
  program.access(b, :store, d)

  expect program.detector.races().map(race => (race.word, race.earlier.thread, race.later.thread))
    == if is_fence_early { [(d, a, b)] } else { [] }
  if is_fence_early { expect program.racing_kinds() == [(:load, :store)] }
}

test "a relaxed store publishes its own thread's release fence, and not its parent's" {
  var (program, a, b) = begin()
  program.access(a, :store, d)
  program.detector.fence(a, :release)
  program.access(a, :store, e)
  publisher = if each(false, true) { program.detector.start(a) } else { a }
  program.access(publisher, :atomic_store, f)
  program.access(b, :atomic_load, f, :acquire)
  program.access(b, :load, d)
  program.access(b, :load, e)

  expect program.racing_words() == if publisher == a { [e] } else { [d, e] }
}

test "an acquire fence takes what the word carried at the load, and not what it carries now" {
  var (program, a, b) = begin()
  program.access(a, :store, d)
  program.access(a, :atomic_store, f, :release)
  program.access(b, :atomic_load, f)
  program.access(a, :store, e)
  program.access(a, :atomic_store, f, each(Ordering.relaxed, :release))
  program.detector.fence(b, :acquire)
  program.access(b, :load, d)
  program.access(b, :load, e)

  expect program.racing_words() == [e]
}

test "a fence that does both passes on what it acquires" {
  var (program, a, b) = begin()
  ordering = each(Ordering.acquire, :release, :both)
  program.access(a, :store, d)
  program.access(a, :atomic_store, e, :release)
  program.access(b, :atomic_load, e)
  program.detector.fence(b, ordering)
  program.access(b, :atomic_store, f)
  program.access(main_thread, :atomic_load, f, :acquire)
  program.access(main_thread, :load, d)

  expect program.racing_words() == if ordering == :both { [] } else { [d] }
}

// The second child has the first one's slot.
test "a joined thread's fences go neither to its waiter nor to the next thread in its slot" {
  var (program, a, b) = begin()
  program.access(a, :store, d)
  program.access(a, :atomic_store, f, :release)
  first = program.detector.start(main_thread)
  program.access(first, :store, e)
  program.detector.fence(first, :release)
  program.access(first, :atomic_load, f)
  program.detector.join(main_thread, first)

  heir = if each(false, true) { program.detector.start(main_thread) } else { main_thread }
  program.detector.fence(heir, :acquire)
  program.access(heir, :load, d)
  program.access(heir, :atomic_store, f)
  program.access(b, :atomic_load, f, :acquire)
  program.access(b, :load, e)
  expect program.racing_words() == [d, e]
}

test "a plain store empties a word even if it repeats one that its thread has just made" {
  var (program, a, b) = begin()
  program.access(a, :store, d)
  program.detector.fence(a, :release)
  if each(false, true) { program.detector.acquire(a, 0xa) }
  program.access(a, :store, f)
  program.access(a, :atomic_store, f)
  program.access(a, :store, f)
  program.access(b, :atomic_load, f, :acquire)
  program.access(b, :load, d)

  expect program.racing_words() == [f, d]
}

// The next three follow README's advice.
test "a semaphore orders a wait after another thread's post, and isn't listed as a lock" {
  var (program, a, b) = begin()
  program.access(a, :store, d)
  program.access(a, :atomic_update, f, :release)
  program.access(a, :store, e)
  program.access(b, :atomic_update, f, :acquire)
  program.access(b, :load, d)
  program.access(b, :load, e)

  expect program.detector.races().map(race => (race.word, race.later.locks.size)) == [(e, 0)]
}

test "a compare-and-swap that fails neither writes nor publishes" {
  var (program, a, b) = begin()
  program.access(a, :store, d)
  program.access(a, :atomic_load, f, :acquire)
  program.access(b, :atomic_update, f, :both)
  program.access(b, :load, f)
  program.access(b, :load, d)

  expect program.racing_words() == [d]
}

// In Dekker's pattern, each thread raises its flag and then looks at the other's.
test "sequentially consistent accesses only order threads through the words that they read" {
  var (program, a, b) = begin()
  program.access(a, :atomic_store, e, :release)
  program.access(a, :atomic_load, f, :acquire)
  program.access(a, :store, d)
  has_left = each(false, true)
  if has_left { program.access(a, :atomic_store, e, :release) }
  program.access(b, :atomic_store, f, :release)
  program.access(b, :atomic_load, e, :acquire)
  program.access(b, :store, d)

  expect program.racing_words() == if has_left { [] } else { [d] }
}
