// Checks that an event costs no more time or memory when its thread holds many locks.
import racedetector { Detector, Lock, Refusal, Word, main_thread }
import random
import tasks

const row_count = 100_000

// Each program here needs about a tenth of a second and 30 MB.
const budget = tasks.Limits { cpu: :total(5s), memory: 256 << 20 }

// Which of its locks a thread releases next.
type Choice = newest | oldest | either_end | at_random

fn within_budget(name: Str, program: concurrent fn() fails Refusal) {
  tasks.isolated(limits: budget, program) catch tasks.StopReport(report) {
    panic("{name} was stopped: {report}")
  }
}

// A thread locks and writes each row, and never keeps more than `most_held` locks. At the end it
// releases the rest.
fn write_rows(edit detector: Detector, most_held: Int, choice: Choice) {
  var held = Deque<Lock>(), rng = random.new(1)
  for row in 0..row_count {
    if held.size == most_held {
      detector.release(main_thread, choose(edit held, choice, edit rng))
    }

    held.push_back(Lock(row))
    detector.acquire(main_thread, Lock(row))
    detector.store(main_thread, Word(row), 1)
  }

  while not held.is_empty() {
    detector.release(main_thread, choose(edit held, choice, edit rng))
  }
}

// Removes one of the locks, and returns it.
fn choose(edit held: Deque<Lock>, choice: Choice, edit rng: random.Rng) -> Lock {
  at = match choice {
    :newest => held.size - 1
    :oldest => 0
    :either_end => rng.below(2) * (held.size - 1)
    :at_random => rng.below(held.size)
  }

  lock = held[at]
  if at == held.size - 1 {
    _ = held.pop_back()
  } else {
    held[at] = held[0]
    _ = held.pop_front()
  }

  lock
}

// A transaction locks every row, and a thread that takes no locks then reads them all.
fn scan_without_locks() {
  var detector = Detector.new()
  reader = detector.start(main_thread)
  write_rows(edit detector, row_count, :newest)
  for row in 0..row_count { detector.load(reader, Word(row), 2) }
  if detector.racy_words().size != row_count { panic("every row has a race") }
}

fn main() {
  within_budget("a scan", scan_without_locks)
  for most_held in [2, 30, 1_000, 30_000, row_count] {
    for choice in Choice.all {
      within_budget("holding {most_held} locks and releasing {choice.name}", () => {
        var detector = Detector.new()
        write_rows(edit detector, most_held, choice)
      })
    }
  }
}
