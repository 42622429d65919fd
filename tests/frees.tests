// Small programs that free their memory.
import racedetector { Access, Kind, Race, Refusal, Word, main_thread }
import ./program { Program, begin, d, e, f }

const last_word = Word.max_value()

test "a free ends the accesses to its own words, and no others" {
  var (program, a, b) = begin()
  count = each(0..=2)
  for word in [d, e] { program.access(a, :store, word) }
  program.detector.free(a, d, u64(count))
  for word in [d, e] { program.access(b, :load, word) }

  expect program.racing_words() == [d, e][count..]
}

test "a block can begin and end in the middle of a page" {
  var (program, a, b) = begin()
  for word in 0xfe..=0x202 { program.access(a, :store, Word(word)) }
  program.detector.free(a, 0xff, 0x103)
  for word in 0xfe..=0x202 { program.access(b, :store, Word(word)) }

  expect program.racing_words() == [0xfe, 0x202]
}

test "a block can be freed twice, and its next users still race with each other" {
  var (program, a, b) = begin()
  program.access(a, :store, d)
  for _ in 0..2 { program.detector.free(a, d, 1) }
  program.access(b, :store, d)
  program.access(main_thread, :load, d)

  expect program.detector.races().map(race => (race.earlier.thread, race.later.thread))
    == [(b, main_thread)]
  expect program.racing_kinds() == [(:store, :load)]
}

test "a huge block is freed without a look at its untouched words" {
  var (program, a, b) = begin()
  words: List<Word> = [5, 1 << 39]
  for word in words { program.access(a, :store, word) }
  program.detector.free(a, 0, each(u64(1) << 40, u64.max_value()))
  for word in words { program.access(b, :store, word) }

  expect program.racing_words().is_empty()
}

test "a block can end at the last word, and can't go past it" {
  var (program, a, b) = begin()
  count = each(u64(1), 2, u64.max_value())
  program.access(a, :store, last_word)
  if count == 1 {
    program.detector.free(a, last_word, count)
  } else {
    expect program.detector.free(a, last_word, count) fails Refusal.past_last_word(last_word, count)
  }

  program.access(b, :store, last_word)
  expect program.racing_words() == if count == 1 { [] } else { [last_word] }
}

test "a block can have every word but the first" {
  var (program, a, b) = begin()
  (first, count) = (each(Word(1), 2), u64.max_value())
  for word in [0, last_word] { program.access(a, :store, word) }
  if first == 1 {
    program.detector.free(a, first, count)
  } else {
    expect program.detector.free(a, first, count) fails Refusal.past_last_word(first, count)
  }

  for word in [0, last_word] { program.access(b, :store, word) }
  expect program.detector.racy_words() == if first == 1 { [0] } else { [0, last_word] }
}

expect "{Refusal.past_last_word(last_word, 2)}"
  == "2 words from 0xffffffffffffffff go past the last word"

test "a free leaves locks alone, and a joined thread's is refused" {
  var (program, a, b) = begin()
  edit detector = program.detector
  detector.acquire(a, 0x100)
  detector.store(a, d, 1)
  detector.free(a, d, 1)
  expect detector.acquire(b, 0x100) fails Refusal.held_by_other(0x100, a)
  detector.release(a, 0x100)

  detector.store(a, e, 2)
  detector.join(main_thread, a)
  expect detector.free(a, e, each(u64(0), 1)) fails Refusal.not_running(a)
  detector.store(b, e, 3)
  expect detector.racy_words() == [e]
}

test "a lock that's named by its address keeps its order when its block is freed" {
  var (program, a, b) = begin()
  next_lock = each(d, 0x200)
  program.access(a, :store, e)
  program.detector.acquire(a, d)
  program.detector.release(a, d)
  program.detector.free(a, d, 1)
  program.detector.acquire(b, next_lock)
  program.access(b, :store, e)

  expect program.detector.races().map(race => (race.word, race.earlier.thread, race.later.thread))
    == if next_lock == d { [] } else { [(e, a, b)] }
}

test "a free ends another thread's access just if it comes after that" {
  var (program, a, b) = begin()
  (kind, is_ordered) = (each(Kind.all), each(false, true))
  program.detector.acquire(b, 0xa)
  program.access(b, kind, d)
  program.detector.release(b, 0xa)
  if is_ordered { program.detector.acquire(a, 0xa) }
  program.detector.free(a, d, 1)
  program.access(main_thread, :store, d)

  expect program.detector.races().map(race => (race.earlier.kind, race.earlier.locks))
    == if is_ordered { [] } else { [(kind, [0xa])] }
}

// With many rounds, the readers' loads are kept on sheets and not in lists.
test "a shared word keeps just the readers that its free doesn't come after" {
  var (program, a, b) = begin()
  edit detector = program.detector
  readers = List.filled_by(3, _ => detector.start(main_thread))
  for _ in 0..each(1, 20) {
    for reader in readers {
      for word in d..d + 64 { detector.load(reader, word, u64(reader.number)) }
    }
  }

  joined = each(0..=3)
  for reader in readers[..joined] { detector.join(a, reader) }
  detector.free(a, d, 63)
  expect detector.shared_word_count() == if joined < 2 { 64 } else { 1 }
  detector.store(b, d, 9)
  expect detector.races().map(race => race.earlier.thread) == readers[joined..]
}

test "a thread that uses a block again after its own free is named by its new access" {
  var (program, a, b) = begin()
  kind = each(Kind.all)
  program.access(a, each(Kind.all), d)
  program.detector.free(a, d, 1)
  program.access(a, kind, d)
  program.access(b, :store, d)

  expect program.detector.races().map(race => (race.earlier.kind, race.earlier.instruction))
    == [(kind, 2)]
}

test "a free keeps a word's first race, and the next user's race is listed too" {
  var (program, a, b) = begin()
  for thread in [a, b] { program.access(thread, :store, f) }
  first = program.detector.first_race(f)
  program.detector.free(b, f, 1)
  for thread in [main_thread, a] { program.access(thread, :store, f) }

  expect first is not none and program.detector.first_race(f) == first
  expect program.detector.races().map(race => (race.earlier.instruction, race.later.instruction))
    == [(1, 2), (3, 4)]
}

test "the last owner of a counted object frees it for whoever comes next" {
  var (program, a, b) = begin()
  for thread in [a, b] {
    program.access(thread, :load, d)
    program.access(thread, :atomic_update, f, :release)
  }

  program.detector.fence(b, :acquire)
  expect program.detector.shared_word_count() == 1
  program.detector.free(b, d, 3)
  expect program.detector.shared_word_count() == 0
  for word in [d, f] { program.access(main_thread, :store, word) }
  expect program.racing_words().is_empty()
}

test "a freed word carries nothing, whoever frees it, and its neighbor carries what it did" {
  var (program, a, b) = begin()
  freed = each(e, f, f + 1)
  program.access(a, :store, d)
  program.access(a, :atomic_store, f, :release)
  program.detector.free(each(a, main_thread), freed, 1)
  program.access(b, :atomic_load, f, :acquire)
  program.access(b, :load, d)

  expect program.racing_words() == if freed == f { [d] } else { [] }
}

test "what was read from a word before its free still awaits an acquire fence" {
  var (program, a, b) = begin()
  program.access(a, :store, d)
  program.access(a, :atomic_store, f, :release)
  program.access(b, :atomic_load, f)
  program.detector.free(b, f, 1)
  program.detector.fence(b, :acquire)
  program.access(b, :load, d)

  expect program.racing_words().is_empty()
}

test "a refused free leaves a word its atomic accesses, and what it carries" {
  var (program, a, b) = begin()
  program.access(a, :store, d)
  program.access(a, :atomic_store, f, :release)
  expect program.detector.free(a, f, u64.max_value()) fails :past_last_word(_, _)
  program.access(b, :atomic_load, f, :acquire)
  program.access(b, :load, d)
  program.access(main_thread, :load, f)

  expect program.racing_kinds() == [(:atomic_store, :load)]
}

test "a page that's freed whole still has an access that the free doesn't come after" {
  var (program, a, b) = begin()
  kind = each(Kind.all)
  program.access(b, kind, e)
  program.access(a, :store, d)
  for _ in 0..2 { program.detector.free(a, d, 0x100) }
  for word in [d, e] { program.access(main_thread, :store, word) }

  expect program.racing_kinds() == [(kind, :store)]
}

test "a huge block can be used and freed over and over" {
  var (program, a, b) = begin()
  for thread in [a, b, main_thread, a] {
    for word in [d, 1 << 39] { program.access(thread, :store, word) }
    program.access(thread, :atomic_update, 1 << 30, :release)
    program.detector.free(thread, 0, 1 << 40)
  }

  program.access(b, :store, 1 << 30)
  expect program.racing_words().is_empty()
}

test "README's recycled block has no race" {
  var (program, old_owner, new_owner) = begin()
  program.detector.store(old_owner, d, 0x10)
  program.detector.free(old_owner, first: d, count: 4)
  program.detector.store(new_owner, d, 0x20)

  expect program.racing_words().is_empty()
}

test "an object that's dropped through fences isn't reported against its block's next user" {
  var (program, a, b) = begin()
  has_fences = each(true, false)
  for thread in [a, b] {
    program.access(thread, :load, d)
    if has_fences { program.detector.fence(thread, :release) }
    program.access(thread, :atomic_load, f)
    program.access(thread, :atomic_update, f)
  }

  if has_fences { program.detector.fence(b, :acquire) }
  program.detector.free(b, d, 3)
  for word in [d, f] { program.access(main_thread, :store, word) }

  expect program.racing_words() == if has_fences { [] } else { [d] }
}

test "a flag that's set after a fence can be used again, if its reader frees it" {
  var (program, a, b) = begin()
  count = each(u64(3), 1)
  program.access(a, :store, d)
  program.detector.fence(a, :release)
  program.access(a, :atomic_store, f)
  program.access(b, :atomic_load, f)
  program.detector.fence(b, :acquire)
  program.access(b, :load, d)
  program.detector.free(b, d, count)
  program.access(b, :store, f)

  expect program.racing_words() == if count == 3 { [] } else { [f] }
}

test "a free doesn't end an update that its thread hasn't read since" {
  var (program, a, b) = begin()
  for thread in [b, a] { program.access(thread, :atomic_update, f) }
  program.detector.free(b, f, 1)
  program.access(main_thread, :store, f)

  expect program.detector.races().map(race => (race.earlier.thread, race.earlier.kind))
    == [(a, :atomic_update)]
}

test "a free doesn't end an atomic load whose thread wrote nothing" {
  var (program, a, b) = begin()
  program.access(a, :atomic_load, f)
  program.access(b, :atomic_update, f)
  program.detector.free(b, f, 1)
  program.access(main_thread, :store, f)

  expect program.detector.races().map(race => (race.earlier.thread, race.earlier.kind))
    == [(a, :atomic_load)]
}

test "reading one word of a block ends nothing on another" {
  var (program, a, b) = begin()
  for word in [e, f] { program.access(a, :atomic_update, word) }
  program.access(b, :atomic_load, f)
  program.detector.free(b, d, 3)
  for word in [e, f] { program.access(main_thread, :store, word) }

  expect program.racing_words() == [e]
}

fn named_instructions(program: Program) -> List<u64> {
  program.detector.races().map(race => race.earlier.instruction)
}

test "a load ends with its thread's next write, and what follows the read doesn't end" {
  var (program, a, b) = begin()
  program.access(a, :atomic_load, f)
  program.access(a, :atomic_store, f)
  program.access(b, :atomic_load, f)
  program.access(a, each(Kind.atomic_load, :atomic_store, :atomic_update), f)
  program.detector.free(b, f, 1)
  program.access(main_thread, :store, f)

  expect named_instructions(program) == [4]
}

test "a read counts whatever its thread does next, and even if another free has ended it" {
  var (program, a, b) = begin()
  program.access(a, :atomic_store, f)
  program.access(b, each(Kind.atomic_load, :atomic_update), f)
  program.access(b, :atomic_store, f)
  program.detector.free(program.detector.start(b), f, each(u64(0), 1))
  program.detector.free(b, f, 1)
  program.access(main_thread, :store, f)

  expect program.racing_words().is_empty()
}

test "a read only counts for its own thread's free, and only if it's atomic" {
  var (program, a, b) = begin()
  kind = each(Kind.atomic_load, :atomic_update, :atomic_store, :load)
  program.access(a, :atomic_store, f)
  program.access(b, kind, f)
  var freer = b
  if kind is :atomic_load | :atomic_update {
    // The new thread comes after the read, and has the reader's slot.
    program.detector.join(main_thread, b)
    freer = program.detector.start(main_thread)
  }

  program.detector.free(freer, f, 1)
  program.access(freer, :store, f)

  expect program.detector.races().last()?.later.kind == :store
  expect named_instructions(program).all(instruction => instruction == 1)
}

test "a write that has been read doesn't end the load of an earlier thread in its slot" {
  var (program, a, b) = begin()
  program.access(a, :atomic_load, f)
  program.detector.join(main_thread, a)
  heir = program.detector.start(main_thread)
  program.access(heir, each(Kind.atomic_load, :atomic_store), f)
  program.access(heir, :atomic_store, f)
  program.access(b, :atomic_load, f)
  program.detector.free(b, f, 1)
  program.access(b, :store, f)

  expect named_instructions(program) == [1]
}

test "a load that outlasts its slot's later ones is named with its own thread and locks" {
  var (program, a, b) = begin()
  program.detector.acquire(a, 0xa)
  program.access(a, :atomic_load, f)
  program.detector.release(a, 0xa)
  program.detector.join(main_thread, a)
  heir = program.detector.start(main_thread)
  for kind in [Kind.atomic_load, :atomic_store] { program.access(heir, kind, f) }
  program.access(b, :atomic_load, f)
  program.detector.free(b, f, 1)
  program.access(b, :store, f)

  earlier = Access { thread: a, kind: :atomic_load, instruction: 1, locks: [0xa] }
  later = Access { thread: b, kind: :store, instruction: 5, locks: [] }
  expect program.detector.races() == [Race { word: f, earlier, later }]
}

test "reading a word ends none of its plain accesses" {
  var (program, a, b) = begin()
  kind = each(Kind.load, :store)
  program.access(a, kind, f)
  program.access(a, :atomic_store, f)
  program.access(b, :atomic_load, f)
  program.detector.free(b, f, 1)
  program.access(main_thread, :store, f)

  expect program.racing_kinds().last() == (kind, :store)
}
