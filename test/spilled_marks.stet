// Wears a detector until its marks no longer fit in 64 bits, and then compares it with the plain
// version, so that packed and spilled marks meet on the same pages and words. It also limits the
// memory that spilled marks take.
import racedetector { Detector, Instruction, Lock, Word, main_thread }
import random
import /tests/helpers { ensure, within_budget }
import /tests/twins { Shape }

const packed_counters = 1 << 27
const max_distant = 1 << 16

// No generated program uses these.
const spare_lock: Lock = 0x5_0000
const spare_word: Word = 0x5000_0000

fn tick(edit detector: Detector, times: Int) {
  for _ in 0..times {
    detector.acquire(main_thread, spare_lock)
    detector.release(main_thread, spare_lock)
  }
}

// The main thread stores in each of its last packed epochs and its first spilled ones. A child
// that's started among them races with just the stores that follow its start.
fn cross_the_limit(worn: Detector, stores_before_start: Int) {
  var detector = copy worn, child = main_thread
  for n in 0..8 {
    detector.store(main_thread, Word(n), Instruction(n))
    if n + 1 == stores_before_start {
      child = detector.start(main_thread)
    } else {
      tick(edit detector, 1)
    }
  }

  for n in 0..8 { detector.load(child, Word(n), 9) }
  named = detector.races().map(race => (race.earlier.thread, race.earlier.instruction))
  expected = List.filled_by(8, n => (main_thread, Instruction(n)))
  if named != expected[stores_before_start..] { panic("wrong races across the counter's limit") }
}

// Each program's main thread passes the limit after a different number of releases and starts.
fn with_a_high_counter() {
  var worn = Detector.new()
  tick(edit worn, packed_counters - 200)
  for seed in 0..195 {
    var rng = random.new(seed)
    twins.compare(copy worn, twins.any_shape(edit rng), rng, steps: 4_000, (edit _) => {})
    twins.compare(copy worn, twins.any_atomic_shape(edit rng), rng, steps: 2_000, (edit _) => {})
    twins.compare(copy worn, twins.any_freeing_shape(edit rng), rng, steps: 1_000, (edit _) => {})
    tick(edit worn, 1)
  }

  for count in 1..=8 { cross_the_limit(worn, count) }
}

// Each stray instruction makes a spilled mark, in an epoch that has packed ones too.
fn with_no_room_for_instructions() {
  var worn = Detector.new()
  for n in 0..=max_distant { worn.store(main_thread, spare_word, Instruction(n) << 32) }
  for seed in 0..200 {
    var rng = random.new(seed)
    shape = Shape { ..twins.any_shape(edit rng), stray_odds: [5, 50, 500][seed % 3] }
    twins.compare(copy worn, shape, rng, steps: 4_000, (edit _) => {})
    twins.compare(copy worn, Shape { ..shape, atomic_odds: 5 }, rng, steps: 2_000, (edit _) => {})
    freeing = Shape { ..shape, atomic_odds: 20, free_odds: 20 }
    twins.compare(copy worn, freeing, rng, steps: 1_000, (edit _) => {})
  }
}

// Past 1,024 slots every store makes a site, and only collections keep those from piling up.
fn with_a_high_slot() {
  word: Word = 0x100
  var detector = Detector.new()
  threads = List.filled_by(1_026, _ => detector.start(main_thread))
  (reader, writer) = (threads[0], threads[1_025])
  for n in 1..=5_000_000 { detector.store(writer, word, Instruction(n)) }
  detector.load(reader, word, 0)

  named = detector.races().map(race => (race.earlier.thread.number, race.earlier.instruction))
  ensure(named == [(1_026, 1)], "the only race is with the first store")
}

fn main() {
  within_budget("stores from a high slot", cpu: 30s, bytes: 20_000_000, () => with_a_high_slot())
  with_a_high_counter()
  with_no_room_for_instructions()
}
