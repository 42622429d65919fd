// What several tests and scripts need. The model and the plain version use none of it.
import racedetector { Detector, Instruction, Kind, Ordering, Refusal, Thread, Word }
import random
import tasks

pub const mebibyte = 1 << 20

// A script can't use `expect`, so it uses this.
pub fn ensure(is_true: Bool, what: Str) {
  if not is_true { panic("expected that {what}") }
}

// Runs a program, and panics if it takes more processor time or memory than it's given.
pub fn within_budget(
  name: Str,
  cpu: Duration,
  bytes: Size,
  program: concurrent fn() fails Refusal,
) {
  budget = tasks.Limits { cpu: :total(cpu), memory: bytes }
  tasks.isolated(limits: budget, program) catch tasks.StopReport(report) {
    panic("{name} was stopped: {report}")
  }
}

pub fn one_of<T: Copy>(edit rng: random.Rng, choices: [T]) -> T { choices[rng.below(choices.size)] }

// Makes the detector's call for a kind of access. A plain one ignores `ordering`.
pub fn access(
  edit detector: Detector,
  thread: Thread,
  kind: Kind,
  word: Word,
  instruction: Instruction,
  ordering: Ordering = :relaxed,
) {
  match kind {
    :load => detector.load(thread, word, instruction)
    :store => detector.store(thread, word, instruction)
    :atomic_load => detector.atomic_load(thread, word, instruction, ordering)
    :atomic_store => detector.atomic_store(thread, word, instruction, ordering)
    :atomic_update => detector.atomic_update(thread, word, instruction, ordering)
  }
}

// Orders each of the threads after all that the others have done, by passing lock 0 round twice.
pub fn pass_barrier(edit detector: Detector, threads: [Thread]) {
  for _ in 0..2 {
    for thread in threads {
      detector.acquire(thread, 0)
      detector.release(thread, 0)
    }
  }
}
