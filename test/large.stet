// Runs the detector at sizes that the other tests don't reach.
import racedetector { Detector, Instruction, Lock, Thread, Word, main_thread }
import /tests/helpers { ensure }

const max_threads = 65_536

// Every thread that there's room for reads one word, and all but the last are joined.
fn most_threads() {
  var detector = Detector.new(), readers = List<Thread>()
  for _ in 1..max_threads { readers.push(detector.start(main_thread)) }
  for reader in readers { detector.load(reader, 0, Instruction(reader.number)) }
  ensure(not can_start(edit detector), "one more thread is refused")

  last = readers[readers.size - 1]
  for reader in readers[..readers.size - 1] { detector.join(main_thread, reader) }
  ensure(can_start(edit detector), "a join makes room")

  detector.store(main_thread, 0, 0)
  ensure(detector.races().map(race => race.earlier.thread) == [last], "only the last reader races")
}

fn can_start(edit detector: Detector) -> Bool {
  _ = detector.start(main_thread) catch :too_many_threads { return false }
  true
}

// Each call starts two threads, which run the smaller calls to their ends, and then joins both.
fn fib(edit detector: Detector, thread: Thread, n: Int) {
  if n < 2 { return }
  children = [detector.start(thread), detector.start(thread)]

  // allow(may-not-terminate): n gets smaller in each call, and starts at no more than 23.
  fib(edit detector, children[0], n - 1)
  fib(edit detector, children[1], n - 2)
  for child in children { detector.join(thread, child) }
}

fn can_run_fib(n: Int) -> Bool {
  var detector = Detector.new()
  fib(edit detector, main_thread, n) catch :too_many_threads { return false }
  true
}

fn recursive_fork_and_join() {
  ensure(can_run_fib(22) and not can_run_fib(23), "the slots run out where README says")
}

// Each word is stored under a lock of its own, which makes enough names for several collections.
fn many_locks() {
  count = 300_000
  var detector = Detector.new()
  writer = detector.start(main_thread)
  for pass in 0..3 {
    for n in 0..count {
      detector.acquire(writer, Lock(n))
      detector.store(writer, Word(n), Instruction(pass))
      detector.release(writer, Lock(n))
    }
  }

  for n in 0..count {
    detector.load(main_thread, Word(n), 9)
    race = detector.first_race(Word(n)) else panic("word {n} has a race")
    ensure(race.earlier.instruction == 2, "the last store is named")
    ensure(race.earlier.locks == [Lock(n)], "the word's own lock is named")
  }

  ensure(detector.races().size == 1, "the pair is listed once")
}

fn main() {
  most_threads()
  recursive_fork_and_join()
  many_locks()
}
