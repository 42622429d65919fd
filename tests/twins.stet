// Makes up a program, gives its events to the detector and to the plain version, and panics if
// their answers ever differ.
import racedetector { Access, Detector, Race, Thread, main_thread }
import random
import ./plain { PlainDetector, PlainRace, Visit }

// What a program is like. Its threads mostly keep to their own arrays, load from a table, and lock
// the records that they update. One step in `care` breaks those rules.
pub data Shape {
  // Threads that only take up slots, so that the others get high ones.
  idlers: Int,
  workers: Int,
  care: Int,
  array_words: Int,

  // The distance between arrays, and that between instructions.
  word_stride: u64,
  instruction_stride: u64,
  instructions: Int,

  // If this isn't 0, one instruction in so many is anywhere at all.
  stray_odds: Int = 0,
}

pub fn any_shape(edit rng: random.Rng) -> Shape {
  Shape {
    idlers: one_of(edit rng, [0, 0, 0, 0, 124, 1020]),
    workers: one_of(edit rng, [1, 2, 3, 6]),
    care: one_of(edit rng, [10, 100, 1000]),
    array_words: one_of(edit rng, [8, 40, 600]),
    word_stride: one_of(edit rng, [u64(600), 0x1_00f0, 0x100_0000_0000, 0xffff_ffff_ffff_fc00]),
    instruction_stride: one_of(edit rng, [u64(1), 4, 0x10_0000, 0x9e37_79b9_7f4a_7c15]),
    instructions: one_of(edit rng, [5, 100, 1_000_000]),
  }
}

fn one_of<T: Copy>(edit rng: random.Rng, choices: [T]) -> T { choices[rng.below(choices.size)] }

const table_array = 0
const record_array = 1
const first_own_array = 2
const lock_count = 5

// `busy` has the numbers of the threads that take steps.
type Twins {
  shape: Shape,
  rng: random.Rng,
  detector: Detector,
  plain: PlainDetector = PlainDetector.new(),
  threads: List<Thread> = [main_thread],
  busy: List<Int> = [0],
}

// `prepare` is called on the detector before each step, and mustn't change its answers. Nor may
// anything that the detector has been used for already.
pub fn compare(
  take detector: Detector,
  shape: Shape,
  take rng: random.Rng,
  steps: Int,
  prepare: fn(edit Detector),
) {
  var twins = Twins { shape, rng, detector }
  stranger = twins.start(0)
  for n in 0..shape.array_words { twins.access(0, table_array, n, is_store: true) }
  for _ in 0..shape.idlers { _ = twins.start(0) }
  for _ in 0..shape.workers { twins.busy.push(twins.start(0)) }

  var thread = 0
  for _ in 0..steps {
    if twins.rng.below(12) == 0 { thread = one_of(edit twins.rng, twins.busy) }
    prepare(edit twins.detector)
    twins.step(thread)
  }

  // The stranger comes after nothing, so its stores bring out all that the words remember.
  for array in 0..first_own_array + shape.workers {
    for n in 0..shape.array_words { twins.access(stranger, array, n, is_store: true) }
  }

  twins.compare_reports()
}

fn Twins.step(edit self, thread: Int) {
  own_array = first_own_array + thread % @shape.workers
  if @rng.below(@shape.care) == 0 {
    @run_through(thread, @rng.below(first_own_array + @shape.workers))
    return
  }

  match @rng.below(32) {
    0..=11 => @run_through(thread, own_array)
    12..=23 => @access(thread, table_array, @rng.below(@shape.array_words), is_store: false)
    24..=26 => {
      record = @rng.below(@shape.array_words)
      lock = u64(record % lock_count)
      if not @try_acquire(thread, lock) { return }
      for _ in 0..2 {
        @access(thread, record_array, record, is_store: @rng.below(2) == 0)
      }

      @release(thread, lock)
    }
    27 => _ = @try_acquire(thread, u64(@rng.below(2 * lock_count)))
    28..=30 => if @rng.choice(@plain.holds(thread)) is some(lock) { @release(thread, lock) }
    else => {
      helper = @start(thread)
      @run_through(helper, own_array)
      if @rng.below(4) == 0 { @run_through(thread, own_array) }
      @access(helper, table_array, @rng.below(@shape.array_words), is_store: false)
      @detector.join(@threads[thread], @threads[helper])
      @plain.join(thread, helper)
    }
  }
}

fn Twins.run_through(edit self, thread: Int, array: Int) {
  first = @rng.below(@shape.array_words)
  for n in first..min(first + @rng.between(1, 8), @shape.array_words) {
    @access(thread, array, n, is_store: @rng.below(3) == 0)
  }
}

fn Twins.access(edit self, thread: Int, array: Int, n: Int, is_store: Bool) {
  word = u64(array) *% @shape.word_stride +% u64(n)
  instruction = @any_instruction()
  if is_store {
    @detector.store(@threads[thread], word, instruction)
  } else {
    @detector.load(@threads[thread], word, instruction)
  }

  @plain.access(thread, word, is_store, instruction)
  ensure(@detector.races().size == @plain.races.size, "the number of races")
  ensure(@detector.shared_word_count() == @plain.shared_word_count, "the number of shared words")
  ensure((@detector.first_race(word) is not none) == @plain.first_races.has(word), "a word's race")
}

fn Twins.any_instruction(edit self) -> u64 {
  is_stray = @shape.stray_odds != 0 and @rng.below(@shape.stray_odds) == 0
  if is_stray { return u64(@rng.below(1 << 62)) }
  u64(@rng.below(@shape.instructions)) *% @shape.instruction_stride
}

fn Twins.start(edit self, parent: Int) -> Int {
  @threads.push(@detector.start(@threads[parent]))
  @plain.start(parent)
  @threads.size - 1
}

fn Twins.try_acquire(edit self, thread: Int, lock: u64) -> Bool {
  is_free = @busy.all(other => other == thread or not @plain.holds(other).has(lock))
  @detector.acquire(@threads[thread], lock) catch :held_by_other(_, _) {
    ensure(not is_free, "whether a lock is free")
    return false
  }

  ensure(is_free, "whether a lock is free")
  @plain.acquire(thread, lock)
  true
}

fn Twins.release(edit self, thread: Int, lock: u64) {
  @detector.release(@threads[thread], lock)
  @plain.release(thread, lock)
}

fn Twins.compare_reports(self) {
  ensure(@detector.races().map(as_plain) == @plain.races, "the list of races")
  ensure(@detector.racy_words() == @plain.first_races.keys(), "the racy words")
  for word, race in @plain.first_races {
    ensure(@detector.first_race(word).map(as_plain) == race, "the first race on word {word}")
  }
}

fn as_plain(race: Race) -> PlainRace {
  PlainRace { earlier: as_visit(race.word, race.earlier), later: as_visit(race.word, race.later) }
}

fn as_visit(word: u64, access: Access) -> Visit {
  Visit {
    thread: access.thread.number,
    word,
    is_store: access.kind == :store,
    instruction: access.instruction,
    locks: access.locks,
  }
}

fn ensure(do_agree: Bool, what: Str) {
  if not do_agree { panic("the detector and the plain version differ in {what}") }
}
