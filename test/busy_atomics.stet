// Checks that a word's memory doesn't grow with its accesses, and runs atomics at the largest
// sizes.
import racedetector { Detector, Instruction, Lock, Word, main_thread }
import /tests/helpers { mebibyte, within_budget }

const rounds = 1_000_000
const max_threads = 65_536
const flag: Word = 0

// Eight threads do all that's atomic to one word, under ever new instructions and sets of locks.
// With over 1,024 idlers, their marks are spilled.
fn hammer(idlers: Int) {
  var detector = Detector.new()
  for _ in 0..idlers { _ = detector.start(main_thread) }
  workers = List.filled_by(8, _ => detector.start(main_thread))
  for n in 0..rounds {
    (worker, instruction) = (workers[n % 8], Instruction(n))
    locks = [Lock(n % 97), Lock(100 + n % 101)]
    for lock in locks { detector.acquire(worker, lock) }
    detector.atomic_load(worker, flag, instruction, :relaxed)
    detector.atomic_update(worker, flag, instruction, :release)
    detector.fence(worker, :both)
    if n % 100 == 0 { detector.atomic_store(worker, flag, instruction, :relaxed) }
    for lock in locks { detector.release(worker, lock) }
  }

  if not detector.races().is_empty() { panic("atomic accesses never race") }
}

// Each round has a new thread, and ends with a plain store that empties the word.
fn come_and_go() {
  var detector = Detector.new()
  for _ in 0..rounds {
    child = detector.start(main_thread)
    detector.fence(child, :release)
    detector.atomic_update(child, flag, 1, :relaxed)
    detector.atomic_load(child, flag, 2, :relaxed)
    detector.join(main_thread, child)
    detector.store(main_thread, flag, 3)
  }

  if not detector.races().is_empty() { panic("the joins order every access") }
}

// Each worker writes its own word, and all but the last then say that they're done, on one of
// `flag_count` flags. The main thread reads the flags, and then the words.
fn gather(worker_count: Size, flag_count: Int) {
  var detector = Detector.new()
  workers = List.filled_by(worker_count, _ => detector.start(main_thread))
  for n, worker in workers {
    detector.store(worker, Word(max_threads + n), 1)
    if n + 1 < worker_count {
      detector.atomic_update(worker, Word(n % flag_count), 2, :release)
    }
  }

  for n in 0..flag_count { detector.atomic_load(main_thread, Word(n), 3, :acquire) }
  for n in 0..worker_count { detector.load(main_thread, Word(max_threads + n), 4) }
  for n in 0..flag_count { detector.store(main_thread, Word(n), 5) }
  last = Word(max_threads + worker_count - 1)
  if detector.racy_words() != [last] { panic("only the last worker's word races") }
}

fn main() {
  within_budget("one busy word", cpu: 30s, bytes: 8 * mebibyte, () => hammer(0))
  within_budget(
    "one busy word with spilled marks",
    cpu: 30s,
    bytes: 12 * mebibyte,
    () => hammer(1_024),
  )
  within_budget("short threads", cpu: 30s, bytes: 32 * mebibyte, () => come_and_go())
  within_budget(
    "the most threads, with a flag each",
    cpu: 30s,
    bytes: 64 * mebibyte,
    () => gather(max_threads - 1, max_threads),
  )

  // Like threads that share a lock, these take memory by the square of their number.
  within_budget(
    "4,096 threads with one counter",
    cpu: 30s,
    bytes: 128 * mebibyte,
    () => gather(4_096, 1),
  )
}
