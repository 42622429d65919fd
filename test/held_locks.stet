// Checks that an event costs no more time or memory when its thread holds many locks.
import racedetector { Detector, Lock, Thread, Word, main_thread }
import random
import /tests/helpers { mebibyte, within_budget }

const row_count = 100_000

// Each program here needs about a fifth of a second, and about 100 MB at most.
const cpu = 5s
const bytes = 256 * mebibyte

// Which of its locks a thread releases next.
type Choice = newest | oldest | either_end | at_random

// When another thread reads the rows that are written.
type Scan = before | after

// A thread locks and writes each row, and never keeps more than `most_held` locks. At the end it
// releases the rest.
fn write_rows(edit detector: Detector, most_held: Int, choice: Choice) {
  var held = Deque<Lock>(), rng = random.new(1)
  for row in 0..row_count {
    if held.size == most_held {
      detector.release(main_thread, choose(edit held, choice, edit rng))
    }

    held.push_back(Lock(row))
    detector.acquire(main_thread, Lock(row))
    detector.store(main_thread, Word(row), 1)
  }

  while not held.is_empty() {
    detector.release(main_thread, choose(edit held, choice, edit rng))
  }
}

// Removes one of the locks, and returns it.
fn choose(edit held: Deque<Lock>, choice: Choice, edit rng: random.Rng) -> Lock {
  at = match choice {
    :newest => held.size - 1
    :oldest => 0
    :either_end => rng.below(2) * (held.size - 1)
    :at_random => rng.below(held.size)
  }

  lock = held[at]
  if at == held.size - 1 {
    _ = held.pop_back()
  } else {
    held[at] = held[0]
    _ = held.pop_front()
  }

  lock
}

// A thread that takes no locks reads every row, so each has a race. The locks belong to the earlier
// access or the later one.
fn write_and_scan(edit detector: Detector, most_held: Int, choice: Choice, scan: Scan) {
  reader = detector.start(main_thread)
  if scan == :before { read_rows(edit detector, reader) }
  write_rows(edit detector, most_held, choice)
  if scan == :after { read_rows(edit detector, reader) }

  if detector.racy_words().size != row_count { panic("every row has a race") }
  race = detector.first_race(Word(row_count - 1)) else panic("the last row has a race")
  write = if scan == :before { race.later } else { race.earlier }
  if write.locks.size != most_held { panic("the last write's locks are all named") }
}

fn read_rows(edit detector: Detector, reader: Thread) {
  for row in 0..row_count { detector.load(reader, Word(row), 2) }
}

fn main() {
  for most_held in [2, 30, 1_000, 30_000, row_count] {
    for choice in Choice.all {
      name = "holding {most_held} locks and releasing {choice.name}"
      within_budget(name, cpu, bytes, () => {
        var detector = Detector.new()
        write_rows(edit detector, most_held, choice)
      })

      for scan in Scan.all {
        within_budget("{name}, with a scan {scan.name}", cpu, bytes, () => {
          var detector = Detector.new()
          write_and_scan(edit detector, most_held, choice, scan)
        })
      }
    }
  }
}
