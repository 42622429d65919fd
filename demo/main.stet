// A tiny machine that's watched by a Detector. Two clerks each add to a balance and count their
// deposit, but only the balance is under the lock. On this schedule the totals come out right, so a
// test of them would pass, and the detector still finds the race.
import racedetector { Detector, Instruction, Lock, Thread, Word, main_thread }

// A core has one register. `start` runs a new core from an address, and `join` waits for a core.
type Op =
  | load(Word)
  | store(Word)
  | add(Int)
  | lock(Lock)
  | unlock(Lock)
  | start(Size)
  | join(Size)
  | halt

const balance: Word = 0x100
const deposits: Word = 0x101
const balance_lock: Lock = 0xa
const clerk = 0x7

const program: List<Op> = [
  :add(100),  // 0x0
  :store(balance),
  :start(clerk),
  :start(clerk),
  :join(1),
  :join(2),
  :halt,
  :lock(balance_lock),  // 0x7
  :load(balance),
  :add(25),
  :store(balance),
  :unlock(balance_lock),
  :load(deposits),  // 0xc
  :add(1),
  :store(deposits),  // 0xe
  :halt,
]

type Core { thread: Thread, next: Size, register: Int = 0 }

type Machine {
  cores: List<Core> = [Core { thread: main_thread, next: 0 }],
  memory: Map<Word, Int> = Map(),
  taken_locks: Set<Lock> = Set(),
  detector: Detector = Detector.new(),
}

fn Machine.has_halted(self, core: Size) -> Bool { program[@cores[core].next] is :halt }

// Runs a core's next instruction, unless it has to wait. The detector only hears of what's done.
fn Machine.step(edit self, core: Size) {
  thread = @cores[core].thread
  instruction = Instruction(@cores[core].next)
  match program[@cores[core].next] {
    :load(word) => {
      @cores[core].register = @memory.get(word) else 0
      @detector.load(thread, word, instruction)
    }
    :store(word) => {
      @memory[word] = @cores[core].register
      @detector.store(thread, word, instruction)
    }
    :add(amount) => @cores[core].register += amount
    :lock(lock) => {
      if not @taken_locks.add(lock) { return }
      @detector.acquire(thread, lock)
    }
    :unlock(lock) => {
      _ = @taken_locks.swap_remove(lock)
      @detector.release(thread, lock)
    }
    :start(next) => @cores.push(Core { thread: @detector.start(thread), next })
    :join(other) => {
      if not @has_halted(other) { return }
      @detector.join(thread, @cores[other].thread)
    }
    :halt => return
  }

  @cores[core].next += 1
}

fn main() {
  var machine = Machine {}
  while not machine.has_halted(0) {
    for core in 0..machine.cores.size { machine.step(core) }
  }

  Console.print("balance {machine.memory[balance]}, after {machine.memory[deposits]} deposits")
  for race in machine.detector.races() { Console.print("{race}") }
}
