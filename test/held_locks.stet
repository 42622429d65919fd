// Checks that an event costs no more time or memory when its thread holds many locks.
import racedetector { Detector, Lock, Refusal, Word, main_thread }
import tasks

const row_count = 100_000

// Each program here needs about a tenth of a second and 30 MB.
const budget = tasks.Limits { cpu: :total(5s), memory: 256 << 20 }

fn within_budget(name: Str, program: concurrent fn() fails Refusal) {
  tasks.isolated(limits: budget, program) catch tasks.StopReport(report) {
    panic("{name} was stopped: {report}")
  }
}

// A transaction locks each row that it writes, and at its commit releases them in the same order.
fn commit_oldest_first() {
  var detector = Detector.new()
  for row in 0..row_count {
    detector.acquire(main_thread, Lock(row))
    detector.store(main_thread, Word(row), 1)
  }

  for row in 0..row_count { detector.release(main_thread, Lock(row)) }
}

fn main() { within_budget("a commit", commit_oldest_first) }
