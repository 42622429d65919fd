// Makes up a program, gives its events to the detector and to the plain version, and panics if
// their answers ever differ.
import racedetector { Access, Detector, Kind, Ordering, Race, Thread, main_thread }
import random
import ./helpers { ensure, one_of }
import ./plain { PlainDetector, PlainRace, Visit }

// What a program is like. Its threads mostly keep to their own arrays, load from a table, and lock
// the records that they update. One step in `care` breaks those rules.
pub data Shape {
  // Threads that only take up slots, so that the others get high ones.
  idlers: Int,
  workers: Int,
  care: Int,
  array_words: Int,

  // The distance between arrays, and that between instructions.
  word_stride: u64,
  instruction_stride: u64,
  instructions: Int,

  // If this isn't 0, one instruction in so many is anywhere at all.
  stray_odds: Int = 0,

  // If this isn't 0, one step in so many is an atomic access or a fence.
  atomic_odds: Int = 0,

  // If this isn't 0, one step in so many is a free.
  free_odds: Int = 0,

  // If this isn't 0, one step in so many reads much of the table, or overwrites part of it.
  sweep_odds: Int = 0,
}

pub fn any_shape(edit rng: random.Rng) -> Shape {
  Shape {
    idlers: one_of(edit rng, [0, 0, 0, 0, 124, 1020]),
    workers: one_of(edit rng, [1, 2, 3, 6]),
    care: one_of(edit rng, [10, 100, 1000]),
    array_words: one_of(edit rng, [8, 40, 600]),
    word_stride: one_of(edit rng, [u64(600), 0x1_00f0, 0x100_0000_0000, 0xffff_ffff_ffff_fc00]),
    instruction_stride: one_of(edit rng, [u64(1), 4, 0x10_0000, 0x9e37_79b9_7f4a_7c15]),
    instructions: one_of(edit rng, [5, 100, 1_000_000]),
  }
}

pub fn any_atomic_shape(edit rng: random.Rng) -> Shape {
  Shape { ..any_shape(edit rng), atomic_odds: one_of(edit rng, [2, 20, 500]) }
}

pub fn any_freeing_shape(edit rng: random.Rng) -> Shape {
  shape = if rng.below(2) == 0 { any_shape(edit rng) } else { any_atomic_shape(edit rng) }
  Shape { ..shape, free_odds: one_of(edit rng, [5, 50, 500]) }
}

// These read enough to earn sheets, and with many workers, so many that they have to pay for them.
pub fn any_sweeping_shape(edit rng: random.Rng, workers: Int) -> Shape {
  Shape {
    ..any_freeing_shape(edit rng),
    idlers: 0,
    workers,
    array_words: 1_500,
    word_stride: 0x1_00f0,
    sweep_odds: 15,
  }
}

const table_array = 0
const record_array = 1
const first_own_array = 2
const lock_count = 5

// `busy` has the numbers of the threads that take steps.
type Twins {
  shape: Shape,
  rng: random.Rng,
  detector: Detector,
  plain: PlainDetector = PlainDetector.new(),
  threads: List<Thread> = [main_thread],
  busy: List<Int> = [0],
}

// `prepare` is called on the detector before each step, and mustn't change its answers. Nor may
// anything that the detector has been used for already.
pub fn compare(
  take detector: Detector,
  shape: Shape,
  take rng: random.Rng,
  steps: Int,
  prepare: fn(edit Detector),
) {
  var twins = Twins { shape, rng, detector }
  stranger = twins.start(0)
  for n in 0..shape.array_words { twins.access(0, table_array, n, :store) }
  for _ in 0..shape.idlers { _ = twins.start(0) }
  for _ in 0..shape.workers { twins.busy.push(twins.start(0)) }

  var thread = 0
  for _ in 0..steps {
    if twins.rng.below(12) == 0 { thread = one_of(edit twins.rng, twins.busy) }
    prepare(edit twins.detector)
    twins.step(thread)
  }

  // The stranger comes after nothing, so its stores bring out all that the words remember.
  for array in 0..first_own_array + shape.workers {
    for n in 0..shape.array_words { twins.access(stranger, array, n, :store) }
  }

  twins.compare_reports()
}

fn Twins.step(edit self, thread: Int) {
  if @shape.atomic_odds != 0 and @rng.below(@shape.atomic_odds) == 0 {
    @step_atomically(thread)
    return
  }

  if @shape.sweep_odds != 0 and @rng.below(@shape.sweep_odds) == 0 {
    @sweep(thread)
    return
  }

  own_array = first_own_array + thread % @shape.workers
  if @shape.free_odds != 0 and @rng.below(@shape.free_odds) == 0 {
    @free(thread, one_of(edit @rng, [own_array, own_array, table_array, record_array]))
    return
  }

  if @rng.below(@shape.care) == 0 {
    @run_through(thread, @rng.below(first_own_array + @shape.workers))
    return
  }

  match @rng.below(32) {
    0..=11 => @run_through(thread, own_array)
    12..=23 => @access(thread, table_array, @rng.below(@shape.array_words), :load)
    24..=26 => {
      record = @rng.below(@shape.array_words)
      lock = u64(record % lock_count)
      if not @try_acquire(thread, lock) { return }
      for _ in 0..2 { @access(thread, record_array, record, @load_or_store(2)) }

      @release(thread, lock)
    }
    27 => _ = @try_acquire(thread, u64(@rng.below(2 * lock_count)))
    28..=30 => if @rng.choice(@plain.holds(thread)) is some(lock) { @release(thread, lock) }
    else => {
      helper = @start(thread)
      @run_through(helper, own_array)
      if @shape.atomic_odds != 0 and @rng.below(@shape.atomic_odds) == 0 {
        @step_atomically(helper)
      }

      if @rng.below(4) == 0 { @run_through(thread, own_array) }
      @access(helper, table_array, @rng.below(@shape.array_words), :load)
      @detector.join(@threads[thread], @threads[helper])
      @plain.join(thread, helper)
    }
  }
}

// Half of these accesses are to the first few records, and the rest are to any word at all.
fn Twins.step_atomically(edit self, thread: Int) {
  (array, n) = if @rng.below(2) == 0 {
    (record_array, @rng.below(3))
  } else {
    (@rng.below(first_own_array + @shape.workers), @rng.below(@shape.array_words))
  }

  match @rng.below(4) {
    0 => @access(thread, array, n, :atomic_load, one_of(edit @rng, [Ordering.relaxed, :acquire]))
    1 => @access(thread, array, n, :atomic_store, one_of(edit @rng, [Ordering.relaxed, :release]))
    2 => @access(thread, array, n, :atomic_update, one_of(edit @rng, Ordering.all))
    else => {
      ordering = one_of(edit @rng, [Ordering.acquire, :release, :both])
      @detector.fence(@threads[thread], ordering)
      @plain.fence(thread, ordering)
    }
  }
}

fn Twins.sweep(edit self, thread: Int) {
  first = @rng.below(@shape.array_words)
  if @rng.below(4) != 0 {
    for n in first..min(first + @rng.below(400), @shape.array_words) {
      @access(thread, table_array, n, :store)
    }

    return
  }

  gap = one_of(edit @rng, [3, 6, 20])
  for reader in copy @busy {
    for n in first % gap..@shape.array_words by gap { @access(reader, table_array, n, :load) }
  }
}

// The block is part of an array, or all of it, or reaches far past it.
fn Twins.free(edit self, thread: Int, array: Int) {
  first = @word_at(array, one_of(edit @rng, [0, @rng.below(@shape.array_words)]))
  wanted = one_of(edit @rng, [u64(@rng.below(8)), u64(@shape.array_words), 1024, 1 << 41])
  count = min(wanted, u64.max_value() - first)
  @detector.free(@threads[thread], first, count)
  @plain.free(thread, first, count)
  ensure(
    @detector.shared_word_count() == @plain.shared_word_count,
    "both have as many shared words",
  )
}

fn Twins.word_at(self, array: Int, n: Int) -> u64 { u64(array) *% @shape.word_stride +% u64(n) }

fn Twins.load_or_store(edit self, store_odds: Int) -> Kind {
  if @rng.below(store_odds) == 0 { :store } else { :load }
}

fn Twins.run_through(edit self, thread: Int, array: Int) {
  first = @rng.below(@shape.array_words)
  for n in first..min(first + @rng.between(1, 8), @shape.array_words) {
    @access(thread, array, n, @load_or_store(3))
  }
}

fn Twins.access(
  edit self,
  thread: Int,
  array: Int,
  n: Int,
  kind: Kind,
  ordering: Ordering = :relaxed,
) {
  word = @word_at(array, n)
  instruction = @any_instruction()
  helpers.access(edit @detector, @threads[thread], kind, word, instruction, ordering)
  @plain.access(thread, word, kind, instruction, ordering)
  ensure(@detector.races().size == @plain.races.size, "both have as many races")
  ensure(
    @detector.shared_word_count() == @plain.shared_word_count,
    "both have as many shared words",
  )
  ensure(
    (@detector.first_race(word) is not none) == @plain.first_races.has(word),
    "both agree on whether a word has raced",
  )
}

fn Twins.any_instruction(edit self) -> u64 {
  is_stray = @shape.stray_odds != 0 and @rng.below(@shape.stray_odds) == 0
  if is_stray { return u64(@rng.below(1 << 62)) }
  u64(@rng.below(@shape.instructions)) *% @shape.instruction_stride
}

fn Twins.start(edit self, parent: Int) -> Int {
  @threads.push(@detector.start(@threads[parent]))
  @plain.start(parent)
  @threads.size - 1
}

fn Twins.try_acquire(edit self, thread: Int, lock: u64) -> Bool {
  is_free = @busy.all(other => other == thread or not @plain.holds(other).has(lock))
  @detector.acquire(@threads[thread], lock) catch :held_by_other(_, _) {
    ensure(not is_free, "a free lock is granted")
    return false
  }

  ensure(is_free, "a held lock is refused")
  @plain.acquire(thread, lock)
  true
}

fn Twins.release(edit self, thread: Int, lock: u64) {
  @detector.release(@threads[thread], lock)
  @plain.release(thread, lock)
}

fn Twins.compare_reports(self) {
  ensure(@detector.races().map(as_plain) == @plain.races, "both list the same races")
  ensure(@detector.racy_words() == @plain.first_races.keys(), "both have the same racy words")
  for word, race in @plain.first_races {
    ensure(
      @detector.first_race(word).map(as_plain) == race,
      "both have the same first race on word {word}",
    )
  }
}

fn as_plain(race: Race) -> PlainRace {
  PlainRace { earlier: as_visit(race.word, race.earlier), later: as_visit(race.word, race.later) }
}

fn as_visit(word: u64, access: Access) -> Visit {
  Visit {
    thread: access.thread.number,
    word,
    kind: access.kind,
    instruction: access.instruction,
    locks: access.locks,
  }
}
