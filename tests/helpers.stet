// What several tests and scripts need. The model and the plain version use none of it.
import racedetector { Detector, Refusal, Thread }
import random
import tasks

pub const mebibyte = 1 << 20

// A script can't use `expect`, so it uses this.
pub fn ensure(is_true: Bool, what: Str) {
  if not is_true { panic("expected that {what}") }
}

// Runs a program, and panics if it takes more processor time or memory than it's given.
pub fn within_budget(
  name: Str,
  cpu: Duration,
  bytes: Size,
  program: concurrent fn() fails Refusal,
) {
  budget = tasks.Limits { cpu: :total(cpu), memory: bytes }
  tasks.isolated(limits: budget, program) catch tasks.StopReport(report) {
    panic("{name} was stopped: {report}")
  }
}

pub fn one_of<T: Copy>(edit rng: random.Rng, choices: [T]) -> T { choices[rng.below(choices.size)] }

// Orders each of the threads after all that the others have done, by passing lock 0 round twice.
pub fn pass_barrier(edit detector: Detector, threads: [Thread]) {
  for _ in 0..2 {
    for thread in threads {
      detector.acquire(thread, 0)
      detector.release(thread, 0)
    }
  }
}
