// Times the detector on several kinds of program, and checks how many words it finds racy in each.
// With a workload's name as its argument, it runs just that one.
import racedetector { Detector, Instruction, Lock, Thread, Word, main_thread }
import random

table Workload    | racy_words: Int {
  private_arrays  | 0
  scattered       | 0
  shared_table    | 0
  one_lock        | 0
  bank            | 0
  short_threads   | 0
  many_threads    | 0
  all_racy        | million
  atomic_counter  | 0
  spinlock        | 0
  counted_objects | 0
  flags_nearby    | 0
  flags_apart     | 0
  small_blocks    | 0
  large_blocks    | 0
}

const million = 1 << 20

fn start_threads(edit detector: Detector, count: Size) -> List<Thread> {
  List.filled_by(count, _ => detector.start(main_thread))
}

// Each workload returns the number of events that it made, apart from starting its workers.

// Eight threads update their own arrays, and take a lock between passes.
fn private_arrays(edit detector: Detector) -> Int {
  workers = start_threads(edit detector, 8)
  size = million / 8
  for _ in 0..32 {
    for n, worker in workers {
      for word in n * size..(n + 1) * size {
        detector.load(worker, Word(word), 1)
        detector.store(worker, Word(word), 2)
      }

      detector.acquire(worker, 0)
      detector.release(worker, 0)
    }
  }

  32 * (2 * million + 2 * 8)
}

// Eight threads store at random among 16 million words, each to every eighth one.
fn scattered(edit detector: Detector) -> Int {
  workers = start_threads(edit detector, 8)
  var rng = random.new(1)
  for _ in 0..16 * million {
    word = rng.below(16 * million)
    detector.store(workers[word % 8], Word(word), Instruction(word % 100))
  }

  16 * million
}

// Sixteen threads read one table in turn.
fn shared_table(edit detector: Detector) -> Int {
  size = million / 16
  for word in 0..size { detector.store(main_thread, Word(word), 1) }
  workers = start_threads(edit detector, 16)
  for _ in 0..32 {
    for worker in workers {
      for word in 0..size { detector.load(worker, Word(word), 2) }
    }
  }

  size + 32 * million
}

fn one_lock(edit detector: Detector) -> Int { count_under_lock(edit detector, 8, million) }

fn many_threads(edit detector: Detector) -> Int { count_under_lock(edit detector, 4096, 16) }

// Threads take turns to update one counter.
fn count_under_lock(edit detector: Detector, threads: Size, rounds: Int) -> Int {
  workers = start_threads(edit detector, threads)
  for _ in 0..rounds {
    for worker in workers {
      detector.acquire(worker, 0)
      detector.load(worker, 0, 1)
      detector.store(worker, 0, 2)
      detector.release(worker, 0)
    }
  }

  4 * threads * rounds
}

// Transfers among accounts that have a lock each, so that the same two are seldom held twice.
fn bank(edit detector: Detector) -> Int {
  workers = start_threads(edit detector, 8)
  var rng = random.new(1)
  for n in 0..2 * million {
    worker = workers[n % 8]
    accounts = [rng.below(10_000), rng.below(10_000)]
    for account in accounts { detector.acquire(worker, Lock(account)) }
    for account in accounts {
      detector.load(worker, Word(account), 1)
      detector.store(worker, Word(account), 2)
    }

    for account in reverse accounts { detector.release(worker, Lock(account)) }
  }

  16 * million
}

// A million threads run, eight at a time.
fn short_threads(edit detector: Detector) -> Int {
  for _ in 0..million / 8 {
    workers = start_threads(edit detector, 8)
    for word, worker in workers { detector.store(worker, Word(word), 1) }
    for worker in workers { detector.join(main_thread, worker) }
  }

  3 * million
}

// Two threads fill the same array, with no lock.
fn all_racy(edit detector: Detector) -> Int {
  workers = start_threads(edit detector, 2)
  for pass in 0..8 {
    for word in 0..million { detector.store(workers[pass % 2], Word(word), 1) }
  }

  8 * million
}

// Eight threads bump one counter, which orders nothing.
fn atomic_counter(edit detector: Detector) -> Int {
  workers = start_threads(edit detector, 8)
  for _ in 0..million {
    for worker in workers { detector.atomic_update(worker, 0, 1, :relaxed) }
  }

  8 * million
}

// Eight threads take turns to update one counter, under a spinlock in the next word.
fn spinlock(edit detector: Detector) -> Int {
  workers = start_threads(edit detector, 8)
  for _ in 0..million / 2 {
    for worker in workers {
      detector.atomic_update(worker, 0, 1, :acquire)
      detector.load(worker, 1, 2)
      detector.store(worker, 1, 3)
      detector.atomic_store(worker, 0, 4, :release)
    }
  }

  16 * million
}

// Four threads read each of a million objects, and drop their references. The last then writes it.
fn counted_objects(edit detector: Detector) -> Int {
  workers = start_threads(edit detector, 4)
  for n, worker in workers {
    for count in 0..2 * million by 2 {
      detector.load(worker, Word(count + 1), 1)
      detector.atomic_update(worker, Word(count), 2, :release)
      if n < 3 { continue }
      detector.fence(worker, :acquire)
      detector.store(worker, Word(count + 1), 3)
    }
  }

  10 * million
}

// This is `private_arrays`, once 4,096 words from `first` on have been used as flags.
fn arrays_with_flags(edit detector: Detector, first: Word) -> Int {
  for n in 0..4096 {
    detector.atomic_store(main_thread, first + 256 * Word(n), 3, :release)
  }

  4096 + private_arrays(edit detector)
}

// Seven threads take turns to fill a block and free it, among a million words.
fn recycle(edit detector: Detector, size: Size) -> Int {
  workers = start_threads(edit detector, 7)
  rounds = 16 * million / size
  for n in 0..rounds {
    (worker, first) = (workers[n % 7], n * size % million)
    for word in first..first + size { detector.store(worker, Word(word), 1) }
    detector.free(worker, Word(first), u64(size))
  }

  rounds * (size + 1)
}

fn run(workload: Workload, edit detector: Detector) -> Int {
  match workload {
    :private_arrays => private_arrays(edit detector)
    :scattered => scattered(edit detector)
    :shared_table => shared_table(edit detector)
    :one_lock => one_lock(edit detector)
    :bank => bank(edit detector)
    :short_threads => short_threads(edit detector)
    :many_threads => many_threads(edit detector)
    :all_racy => all_racy(edit detector)
    :atomic_counter => atomic_counter(edit detector)
    :spinlock => spinlock(edit detector)
    :counted_objects => counted_objects(edit detector)
    :flags_nearby => arrays_with_flags(edit detector, 0)
    :flags_apart => arrays_with_flags(edit detector, million)
    :small_blocks => recycle(edit detector, 4)
    :large_blocks => recycle(edit detector, 4096)
  }
}

fn main() -> u8 {
  names = Env.args()
  chosen =
    Workload.all.filter(workload => names.is_empty() or names.any(name => name == workload.name))
  if chosen.size < names.size {
    Log.line("the workloads are {Workload.all.map(workload => workload.name).join(", ")}")
    return 2
  }

  for workload in chosen {
    var detector = Detector.new()
    began = Clock.monotonic()
    events = run(workload, edit detector)
    nanoseconds = F64((Clock.monotonic() - began).micros()) * 1000.0 / F64(events)
    Console.print(
      "{workload.name.pad_end(15)} {events.with_commas().pad_start(11)} events, {nanoseconds.to_fixed(1).pad_start(6)} ns each"
    )

    found = detector.racy_words().size
    if found != workload.racy_words {
      Log.line("found {found} racy words, and not {workload.racy_words}")
      return 1
    }
  }

  0
}
