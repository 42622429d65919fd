// Gives the same events to the detector and to the model, and checks every rule after each one.
import racedetector { Access, Detector, Kind, Ordering, Race, Thread, main_thread }
import random
import ./helpers
import ./model { Model, Visit }

// With so few words, locks and instructions, steps often share them.
type Few = u8 where it < 4

type Action =
  | load(u8, Few)
  | store(u8, Few)
  | atomic_load(u8, Few, Ordering)
  | atomic_store(u8, Few, Ordering)
  | atomic_update(u8, Few, Ordering)
  | fence(Ordering)
  | acquire(Few)
  | release(Few)
  | start
  | join(u8)
  | free(u8, u64)

type Trial {
  detector: Detector = Detector.new(),
  model: Model = Model.new(),
  threads: List<Thread> = [main_thread],
  first_races: Map<u64, Race> = Map(),
}

// The detector has to refuse just what the model does. After a refusal the model is unchanged, so
// later steps would show any change that the detector had made.
fn Trial.perform(edit self, number: Int, action: Action) {
  thread = @threads[number]
  match action {
    :load(word, instruction) => @access(number, word, :load, instruction, :relaxed)
    :store(word, instruction) => @access(number, word, :store, instruction, :relaxed)
    :atomic_load(word, at, ordering) => @access(number, word, :atomic_load, at, ordering)
    :atomic_store(word, at, ordering) => @access(number, word, :atomic_store, at, ordering)
    :atomic_update(word, at, ordering) => @access(number, word, :atomic_update, at, ordering)
    :fence(ordering) => {
      expect is_accepted(() => @detector.fence(thread, ordering)) == @model.fence(number, ordering)
    }
    :acquire(lock) => {
      expect is_accepted(() => @detector.acquire(thread, lock)) == @model.acquire(number, lock)
    }
    :release(lock) => {
      expect is_accepted(() => @detector.release(thread, lock)) == @model.release(number, lock)
    }
    :start => {
      expect is_accepted(() => @threads.push(@detector.start(thread))) == @model.start(number)
    }
    :join(choice) => {
      other = Int(choice) % @threads.size
      expect is_accepted(() => @detector.join(thread, @threads[other]))
        == @model.join(number, other)
    }
    :free(first, count) => {
      expect is_accepted(() => @detector.free(thread, first, count))
        == @model.free(number, first, count)
    }
  }
}

fn Trial.access(
  edit self,
  number: Int,
  word: u64,
  kind: Kind,
  instruction: u64,
  ordering: Ordering,
) {
  listed_before = copy @detector.races()
  thread = @threads[number]
  was_accepted = is_accepted(() => {
    helpers.access(edit @detector, thread, kind, word, instruction, ordering)
  })

  expect was_accepted == @model.can_access(number, kind, ordering)
  if not was_accepted {
    expect @detector.races() == listed_before
    return
  }

  // Whatever is newly listed is a real race, and its pair of instructions is new.
  (visit, rivals) = @model.access(number, word, kind, instruction, ordering)
  listed = @detector.races()
  expect listed[..listed_before.size] == listed_before
  for race in listed[listed_before.size..] { expect_real(race, visit, rivals) }
  expect Set.of(listed.map(pair_of)).size == listed.size

  // A word's first race is found as it happens, and its pair is in the list.
  if not rivals.is_empty() and not @first_races.has(word) {
    race = @detector.first_race(word) else panic("the first race on word {word} was missed")
    expect_real(race, visit, rivals)
    expect listed.map(pair_of).has(pair_of(race))
    @first_races[word] = race
  }

  expect @detector.first_race(word) == @first_races.get(word)
  expect @detector.racy_words() == @first_races.keys()
}

fn expect_real(race: Race, visit: Visit, rivals: [Visit]) {
  expect as_visit(race.word, race.later) == visit
  expect rivals.has(as_visit(race.word, race.earlier))
}

fn as_visit(word: u64, access: Access) -> Visit {
  Visit {
    thread: access.thread.number,
    word,
    kind: access.kind,
    instruction: access.instruction,
    locks: access.locks,
  }
}

fn pair_of(race: Race) -> List<u64> { [race.earlier.instruction, race.later.instruction].sorted() }

fn is_accepted<E>(event: fn() fails E) -> Bool {
  event() catch _ { return false }
  true
}

test "any events at all agree with the model" (steps: List<(u8, Action)>) {
  var trial = Trial {}
  for _ in 0..2 { trial.perform(0, :start) }
  for (choice, action) in steps { trial.perform(Int(choice) % trial.threads.size, action) }
}

// Arbitrary events race at once, which hides what happens later. These programs mostly lock what
// they touch, so that words pass among threads, and are shared, before their first race.
test "mostly careful programs agree with the model" {
  set_time_limit(120s)
  var rng = random.new(each(0..150)), trial = Trial {}
  for _ in 0..60 {
    running = List.filled_by(trial.threads.size, n => n).filter(n => trial.model.is_running(n))
    thread = running[rng.below(running.size)]
    word = u8(rng.below(8))
    instruction = Few(rng.below(4))
    held = trial.model.holds(thread)
    match rng.below(16) {
      0..=1 => trial.perform(thread, :start)
      2 => if held.is_empty() {
        trial.perform(running[rng.below(running.size)], :join(u8(thread)))
      }
      3 => trial.perform(thread, :acquire(Few(rng.below(4))))
      4..=6 => if rng.choice(held) is some(lock) { trial.perform(thread, :release(Few(lock))) }
      7..=9 => trial.perform(thread, :load(word, instruction))
      else => {
        lock = Few(word % 4)
        trial.perform(thread, :acquire(lock))
        trial.perform(
          thread,
          if rng.below(2) == 0 { :load(word, instruction) } else { :store(word, instruction) },
        )
        trial.perform(thread, :release(lock))
      }
    }
  }
}

// These programs pass order through two flags. They only make a plain access to another word if
// the model says that it's safe, or else rarely, so each word stays free of races for a long time.
// Too little order then shows as a false report, and too much as a race that's missed.
test "programs that synchronize with atomics agree with the model" {
  set_time_limit(120s)
  var rng = random.new(each(0..200)), trial = Trial {}
  for _ in 0..2 { trial.perform(0, :start) }
  for _ in 0..80 {
    running = List.filled_by(trial.threads.size, n => n).filter(n => trial.model.is_running(n))
    thread = running[rng.below(running.size)]
    flag = u8(rng.below(2))
    at = Few(rng.below(4))
    ordering = Ordering.all[rng.below(4)]
    match rng.below(24) {
      0 => trial.perform(thread, :start)
      1 => trial.perform(thread, :join(u8(running[rng.below(running.size)])))
      2 => trial.perform(thread, if rng.below(2) == 0 { :acquire(0) } else { :release(0) })
      3..=5 => trial.perform(thread, :atomic_load(flag, at, ordering))
      6..=8 => trial.perform(thread, :atomic_store(flag, at, ordering))
      9..=11 => trial.perform(thread, :atomic_update(flag, at, ordering))
      12..=14 => trial.perform(thread, :fence(ordering))
      else => {
        word = u64(rng.below(8))
        kind = if rng.below(2) == 0 { Kind.load } else { Kind.store }
        var rehearsal = copy trial.model
        (_, rivals) = rehearsal.access(thread, word, kind, at, :relaxed)
        if rivals.is_empty() or rng.below(4) == 0 { trial.access(thread, word, kind, at, :relaxed) }
      }
    }
  }
}

// These programs recycle a few words, and mostly keep them free of races, as those above do. A free
// that forgets too little then shows as a false report, and one that forgets too much as a race
// that's missed.
test "programs that free their words agree with the model" {
  set_time_limit(120s)
  var rng = random.new(each(0..200)), trial = Trial {}
  for _ in 0..3 { trial.perform(0, :start) }
  for _ in 0..80 {
    thread = rng.below(4)
    word = u8(rng.below(6))
    match rng.below(12) {
      0..=2 => trial.perform(thread, :free(word, u64(rng.below(4))))
      3 => trial.perform(thread, :fence(Ordering.all[rng.below(4)]))
      4 => for action in [Action.acquire(0), :release(0)] { trial.perform(thread, action) }
      else => {
        kind = Kind.all[rng.below(5)]
        ordering = if kind.is_atomic { Ordering.all[rng.below(4)] } else { :relaxed }
        at = u64(rng.below(100))
        var rehearsal = copy trial.model
        (_, rivals) = rehearsal.access(thread, word, kind, at, ordering)
        if rivals.is_empty() or rng.below(8) == 0 { trial.access(thread, word, kind, at, ordering) }
      }
    }
  }
}

// These programs only use one word, and atomically, so they have no race of their own. Their
// threads come and go, and so share slots. After each free, every thread in turn tries a plain
// access on a copy, which shows whether the free has ended too little or too much.
test "what a free leaves of a word's atomic accesses agrees with the model" {
  set_time_limit(120s)
  var rng = random.new(each(0..400)), trial = Trial {}
  for _ in 0..2 { trial.perform(0, :start) }

  // The last is replaced now and then, and the main thread only starts and joins it.
  var workers = [1, 2]
  for at in 0..30 {
    thread = workers[rng.below(2)]
    match rng.below(12) {
      0..=1 => {
        trial.perform(0, :join(u8(workers[1])))
        workers[1] = trial.threads.size
        trial.perform(0, :start)
      }
      2 => for action in [Action.acquire(0), :release(0)] { trial.perform(thread, action) }
      3..=5 => trial.access(thread, 0, :atomic_load, u64(at), :relaxed)
      6..=7 => trial.access(thread, 0, :atomic_store, u64(at), :relaxed)
      8 => trial.access(thread, 0, :atomic_update, u64(at), :relaxed)
      else => {
        trial.perform(thread, :free(0, 1))
        for next_user in [0, workers[0], workers[1]] {
          for kind in [Kind.load, Kind.store] {
            var branch = copy trial
            branch.access(next_user, 0, kind, 99, :relaxed)
          }
        }
      }
    }
  }
}
