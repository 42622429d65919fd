// Checks that a thread that locks hand over hand doesn't use ever more memory.
import racedetector { Detector, Lock, Word, main_thread }
import random
import /tests/helpers { mebibyte, within_budget }

const steps = 5_000_000
const node_count = 1_000

// Each walk needs under 8 MB. Keeping just 4 bytes for each step would be too much.
const bytes = 16 * mebibyte

// A thread walks round a ring, and locks a node ahead before it lets go of the one behind. So it
// never holds no locks, and never releases its newest. Its strides vary, so that its laps differ.
fn walk(most_held: Int, does_store: Bool) {
  var detector = Detector.new(), held = Deque<Lock>(), rng = random.new(1), node = 0
  reader = detector.start(main_thread)
  for _ in 0..steps {
    node = (node + 1 + rng.below(3)) % node_count
    detector.acquire(main_thread, Lock(node))
    held.push_back(Lock(node))
    if does_store { detector.store(main_thread, Word(node), 1) }
    if held.size == most_held and held.pop_front() is some(oldest) {
      detector.release(main_thread, oldest)
    }
  }

  detector.store(main_thread, node_count, 2)
  detector.load(reader, node_count, 3)
  if detector.races().map(race => race.earlier.locks) != [held.map(lock => lock)] {
    panic("the locks that are still held are named")
  }
}

fn main() {
  for most_held in [2, 3, 100] {
    for does_store in [false, true] {
      name = "a walk that holds {most_held} locks"
      within_budget(name, cpu: 30s, bytes, () => walk(most_held, does_store))
    }
  }
}
