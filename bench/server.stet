// Times the detector on a simulated server, and prints a digest of all that it reports, so that two
// builds can be compared. An argument gives the number of events, which is otherwise 300 million.
import racedetector { Detector, Instruction, Lock, Thread, Word, main_thread }
import random

const worker_count = 32
const stack_words = 512
const heap_words = 100_000
const table_words = 200_000
const record_count = 10_000
const record_words = 8

// Each array has a load and a store, and the store races with both, which makes a dozen pairs.
const counter_arrays = 6
const counters_per_array = 512

// These are the numbers of words, so the addresses of their bytes have 47 bits.
const stacks_start: Word = 0xfe0_0000_0000
const helper_stacks_start: Word = 0xfd0_0000_0000
const heaps_start: Word = 0xab0_0000_0123
const table_start: Word = 0x200_0000_0040
const records_start: Word = 0x500_0000_0000
const counters_start: Word = 0xc_0000

// The program's 5,000 instructions, by what they touch.
table Code | first: Int | count: Int {
  stack    | 0          | 2500
  heap     | 2500       | 1500
  lookup   | 4000       | 500
  record   | 4500       | 400
  helper   | 4900       | 87
  fill     | 4987       | 1
  racy     | 4988       | 12
}

inline fn Code.at(self, n: Int) -> Instruction { Instruction(0x40_0000 + 4 * (@first + n)) }

// One draw from the generator makes several choices, each from 20 bits of its own.
inline fn pick(bits: u64, choice: Int, count: Int) -> Int {
  (Int((bits >> (20 * choice)) & 0xf_ffff) * count) >> 20
}

type Worker { thread: Thread, stack: Word, helper_stack: Word, heap: Word }

type Server { detector: Detector = Detector.new(), rng: random.Rng = random.new(1) }

inline fn Server.access(
  edit self,
  thread: Thread,
  word: Word,
  instruction: Instruction,
  is_store: Bool,
) {
  if is_store {
    @detector.store(thread, word, instruction)
  } else {
    @detector.load(thread, word, instruction)
  }
}

// Each of the next five returns the number of events that it made.

inline fn Server.use_stack(edit self, worker: Worker) -> Int {
  bits = @rng.next()
  frame = worker.stack + Word(pick(bits, 0, stack_words - 8))
  code = Code.stack.at(pick(bits, 1, Code.stack.count - 3))
  @detector.load(worker.thread, frame + (bits >> 61), code)
  @access(worker.thread, frame, code + 4, is_store: bits & (1 << 60) != 0)
  @detector.store(worker.thread, frame + ((bits >> 40) & 7), code + 8)
  3
}

inline fn Server.use_heap(edit self, worker: Worker) -> Int {
  bits = @rng.next()
  size = 4 + pick(bits, 0, 9)
  first = worker.heap + Word(pick(bits, 1, heap_words - 12))
  code = Code.heap.at(pick(bits, 2, Code.heap.count))
  for n in 0..size {
    @access(worker.thread, first + Word(n), code, is_store: bits >> 61 < 3)
  }

  size
}

inline fn Server.look_up(edit self, thread: Thread) -> Int {
  bits = @rng.next()
  word = table_start + Word(pick(bits, 0, table_words))
  @detector.load(thread, word, Code.lookup.at(pick(bits, 1, Code.lookup.count)))
  1
}

fn Server.update_records(edit self, thread: Thread) -> Int {
  bits = @rng.next()
  records = [pick(bits, 0, record_count), pick(bits, 1, record_count)].map(
    n => records_start + Word(n * record_words)
  )
  locked = records[..1 + Int(bits >> 63)]
  size = 2 + Int((bits >> 62) & 1)
  code = Code.record.at(pick(bits, 2, Code.record.count - 6))
  for record in locked { @detector.acquire(thread, Lock(record)) }
  for record in locked {
    first = record + Word(@rng.below(record_words - 2))
    for n in 0..size {
      @detector.load(thread, first + Word(n), code + Instruction(8 * n))
      @detector.store(thread, first + Word(n), code + Instruction(8 * n + 4))
    }
  }

  for record in reverse locked { @detector.release(thread, Lock(record)) }
  locked.size * (2 + 2 * size)
}

// The helper reads some of its parent's heap and of the table, and leaves a result in the heap.
fn Server.run_helper(edit self, parent: Worker) -> Int {
  helper = @detector.start(parent.thread)
  job = parent.heap + Word(@rng.below(heap_words - 8))
  for n in 0..8 {
    code = Code.helper.at(@rng.below(Code.helper.count - 2))
    @detector.load(helper, job + Word(n), code)
    @detector.store(helper, parent.helper_stack + Word(n), code + 4)
  }

  for _ in 0..2 { _ = @look_up(helper) }
  @detector.store(helper, job, Code.helper.at(Code.helper.count - 1))
  @detector.join(parent.thread, helper)
  21
}

// Updates a counter that has no lock, or reads one.
fn Server.count_carelessly(edit self, thread: Thread) {
  array = @rng.below(counter_arrays)
  word = counters_start + Word(array * counters_per_array + @rng.below(counters_per_array))
  is_store = @rng.below(2) == 0
  @access(thread, word, Code.racy.at(2 * array + Int(is_store)), is_store)
}

// Runs a worker until it has made at least `size` events, and returns how many it made.
fn Server.run_slice(edit self, worker: Worker, size: Int) -> Int {
  var events = 0
  while events < size {
    // In 100,000 events there are about 31,600 of these steps.
    step = pick(@rng.next(), 0, 31_600)
    if step < 16_700 {
      events += @use_stack(worker)
    } else if step < 26_700 {
      events += @look_up(worker.thread)
    } else if step < 30_850 {
      events += @use_heap(worker)
    } else if step < 31_490 {
      events += @update_records(worker.thread)
    } else if step < 31_590 {
      @count_carelessly(worker.thread)
      events += 1
    } else {
      events += @run_helper(worker)
    }
  }

  events
}

fn Server.run(edit self, event_count: Int) {
  for n in 0..table_words {
    @detector.store(main_thread, table_start + Word(n), Code.fill.at(0))
  }

  workers = List.filled_by(worker_count, n => Worker {
    thread: @detector.start(main_thread),
    stack: stacks_start + Word(n << 20),
    helper_stack: helper_stacks_start + Word(n << 20),
    heap: heaps_start + Word(n << 27),
  })

  var events = table_words, turn = 0
  while events < event_count {
    events += @run_slice(workers[turn % worker_count], @rng.between(50, 500))
    turn += 1
  }

  for worker in workers { @detector.join(main_thread, worker.thread) }
}

// FNV-1a, over the text of each listed race and each word's first race.
fn digest(detector: Detector) -> u64 {
  var text = "", hash: u64 = 0xcbf2_9ce4_8422_2325
  for race in detector.races() { text.add("{race}") }
  for word in detector.racy_words() {
    text.add("{detector.first_race(word) else panic("a racy word has a first race")}")
  }

  for byte in text.bytes { hash = (hash ^ u64(byte)) *% 0x100_0000_01b3 }
  hash
}

fn main() -> u8 {
  event_count = match Env.args() {
    [] => 300_000_000
    [count] if count.to_int() is some(n) => n
    else => {
      Log.line("usage: server [EVENTS]")
      return 2
    }
  }

  var server = Server {}
  server.run(event_count)
  detector = server.detector
  Console.print("{detector.races().size} races on {detector.racy_words().size} words")
  Console.print("{detector.shared_word_count()} shared words")
  Console.print("digest {digest(detector).hex(16)}")
  0
}
