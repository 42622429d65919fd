// Limits the memory of programs whose threads read the same words.
import racedetector { Detector, Thread, Word, main_thread }
import /tests/helpers { pass_barrier, within_budget }

const cpu = 60s

fn start_threads(edit detector: Detector, count: Size) -> List<Thread> {
  List.filled_by(count, _ => detector.start(main_thread))
}

fn expect_no_races(detector: Detector, shared_words: Int) {
  if not detector.races().is_empty() { panic("a correct program has no races") }
  if detector.shared_word_count() != shared_words { panic("the wrong words are left shared") }
}

// 64 threads read each chunk of a million words, which is then overwritten or freed.
fn chunks(is_freed: Bool) {
  var detector = Detector.new()
  for first in 0..1 << 20 by 4_096 {
    readers = start_threads(edit detector, 64)
    for reader in readers {
      for word in first..first + 4_096 { detector.load(reader, Word(word), 1) }
    }

    for reader in readers { detector.join(main_thread, reader) }
    if is_freed {
      detector.free(main_thread, Word(first), 4_096)
    } else {
      for word in first..first + 4_096 { detector.store(main_thread, Word(word), 2) }
    }
  }

  expect_no_races(detector, shared_words: 0)
}

// Four million words are dealt out to some threads, which also read the word after each of theirs.
fn dealt_array(threads: Size, passes: Int) {
  var detector = Detector.new()
  size = 1 << 22
  readers = start_threads(edit detector, threads)
  for _ in 0..passes {
    for n, reader in readers {
      for word in n..size by threads {
        detector.load(reader, Word(word), 1)
        detector.load(reader, Word((word + 1) % size), 2)
      }
    }
  }

  expect_no_races(detector, shared_words: size)
  detector.store(main_thread, 5, 3)
  named = detector.races().map(race => (race.earlier.thread.number, race.earlier.instruction))
  if named != [(5, 2), (6, 1)] { panic("word 5 has the wrong readers") }
}

// In each round 256 threads read a word that's then overwritten, and two read one that isn't.
fn one_busy_word() {
  var detector = Detector.new()
  workers = start_threads(edit detector, 256)
  everyone = [main_thread] + workers
  for round in 0..30_000 {
    for worker in workers { detector.load(worker, 0, 1) }
    pass_barrier(edit detector, everyone)
    detector.store(main_thread, 0, 2)
    for worker in workers[..2] { detector.load(worker, Word(1_024 + 16 * round), 3) }
    pass_barrier(edit detector, everyone)
  }

  expect_no_races(detector, shared_words: 30_000)
}

fn main() {
  within_budget("overwritten chunks", cpu, bytes: 40_000_000, () => chunks(is_freed: false))
  within_budget("freed chunks", cpu, bytes: 40_000_000, () => chunks(is_freed: true))
  for (threads, passes) in [(64, 1), (8, 2), (16, 2)] {
    name = "an array that's dealt to {threads} threads"
    within_budget(name, cpu, bytes: 500_000_000, () => dealt_array(Size(threads), passes))
  }

  within_budget("one busy word", cpu, bytes: 30_000_000, () => one_busy_word())
}
