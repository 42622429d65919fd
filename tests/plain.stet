// FastTrack in its plainest form, with nothing packed, cached or put off. The model says which
// answers are allowed, and this says exactly which the detector gives. Threads go by their numbers,
// and every event has to be a possible one.
import racedetector { Kind, Ordering }

pub data Visit { thread: Int, word: u64, kind: Kind, instruction: u64, locks: List<u64> }

pub data PlainRace { earlier: Visit, later: Visit }

// A slot's counter is 0 if the clock has no entry for it.
type Clock = Map<Int, Int>

type Epoch { slot: Int, counter: Int }
type Mark { epoch: Epoch, visit: Visit, is_ended: Bool = false }

// `loads` has one for each slot, in their order. A word with more than one is shared. `atomics`
// has every atomic access since the last plain store, as they came.
type Cell { store: Mark? = none, loads: List<Mark> = [], atomics: List<Mark> = [] }

// A lock is in `holds` once for each time that it's been acquired.
type PlainThread {
  slot: Int,
  clock: Clock,
  holds: List<u64> = [],
  fenced: Clock = Map(),
  awaited: Clock = Map(),
}

pub type PlainDetector {
  pub readonly races: List<PlainRace> = [],
  pub readonly first_races: Map<u64, PlainRace> = Map(),
  pub readonly shared_word_count: Int = 0,
  pairs: Set<(u64, u64)> = Set(),
  threads: List<PlainThread> = [PlainThread { slot: 0, clock: Map.of_pairs([(0, 1)]) }],
  slot_count: Int = 1,
  vacated: List<Epoch> = [],
  released: Map<u64, Clock> = Map(),
  carried: Map<u64, Clock> = Map(),
  cells: Map<u64, Cell> = Map(),
}

pub fn PlainDetector.new() -> PlainDetector { PlainDetector {} }

pub fn PlainDetector.holds(self, thread: Int) -> [u64] { @threads[thread].holds }

pub fn PlainDetector.start(edit self, parent: Int) {
  var last = Epoch { slot: @slot_count, counter: 0 }
  if @vacated.find_last_where(epoch => @threads[parent].covers(epoch)) is some(at) {
    last = @vacated.swap_remove(at)
  } else {
    @slot_count += 1
  }

  var clock = copy @threads[parent].clock
  clock[last.slot] = last.counter + 1
  @threads.push(PlainThread { slot: last.slot, clock })
  @threads[parent].tick()
}

pub fn PlainDetector.join(edit self, waiter: Int, finished: Int) {
  @vacated.push(@threads[finished].now())
  clock = replace(edit @threads[finished].clock, Map())
  @threads[waiter].absorb(clock)
}

pub fn PlainDetector.acquire(edit self, thread: Int, lock: u64) {
  @threads[thread].holds.push(lock)
  if @released.get(lock) is some(clock) { @threads[thread].absorb(clock) }
}

pub fn PlainDetector.release(edit self, thread: Int, lock: u64) {
  edit state = @threads[thread]
  at = state.holds.find_last_where(held => held == lock) else panic("the lock is held")
  state.holds.remove(at)
  if state.holds.has(lock) { return }

  @released[lock] = state.clock
  state.tick()
}

pub fn PlainDetector.fence(edit self, thread: Int, ordering: Ordering) {
  edit state = @threads[thread]
  if ordering != :release { merge(edit state.clock, state.awaited) }
  if ordering != :acquire {
    state.fenced = state.clock
    state.tick()
  }
}

pub fn PlainDetector.free(edit self, thread: Int, first: u64, count: u64) {
  state = @threads[thread]
  for word, edit cell in @cells {
    if word < first or word - first >= count { continue }

    @shared_word_count -= Int(cell.loads.size > 1)
    if cell.store is some(store) and state.covers(store.epoch) { cell.store = none }
    cell.loads.retain(mark => not state.covers(mark.epoch))
    cell.free_atomics(thread, state)
    @shared_word_count += Int(cell.loads.size > 1)
    @carried.swap_remove(word)
  }
}

// A plain access counts as relaxed.
pub fn PlainDetector.access(
  edit self,
  thread: Int,
  word: u64,
  kind: Kind,
  instruction: u64,
  ordering: Ordering,
) {
  edit state = @threads[thread]
  edit carried = @carried.get_or_insert(word, Map())
  if kind is :store | :atomic_store { carried.clear() }
  if ordering is :acquire | :both {
    state.absorb(carried)
  } else if kind != :load {
    merge(edit state.awaited, carried)
  }

  visit = Visit { thread, word, kind, instruction, locks: Set.of(state.holds).keys() }
  edit cell = @cells.get_or_insert(word, Cell {})
  @shared_word_count -= Int(cell.loads.size > 1)
  rivals = if kind is :load | :store {
    cell.check(visit, state)
  } else {
    cell.check_atomic(visit, state)
  }

  @shared_word_count += Int(cell.loads.size > 1)

  if ordering is :release | :both {
    merge(edit carried, state.clock)
    state.tick()
  } else if kind is :atomic_store | :atomic_update {
    merge(edit carried, state.fenced)
  }

  for earlier in rivals { @report(PlainRace { earlier, later: copy visit }) }
}

// This and the next record an access, and return those that it races with.
fn Cell.check(edit self, visit: Visit, state: PlainThread) -> List<Visit> {
  is_store = visit.kind == :store
  atomic_rivals =
    state.unordered(@last_atomics()).filter(other => is_store or other.kind != :atomic_load)
  if is_store { @atomics.clear() }

  now = state.now()
  has_stored = @store?.epoch == now
  has_loaded = @loads is [load] and load.epoch == now
  is_repeat = if is_store { has_stored and @loads.is_empty() } else { has_stored or has_loaded }
  if is_repeat { return atomic_rivals }

  var rivals = List<Visit>()
  if @store is some(store) and not state.covers(store.epoch) { rivals.push(store.visit) }

  if is_store {
    rivals += state.unordered(@loads)
    self = Cell { store: Mark { epoch: now, visit } }
  } else {
    if @loads is [only] and state.covers(only.epoch) { @loads.clear() }
    @loads.retain(other => other.epoch.slot != now.slot)
    at = @loads.partition_point(other => other.epoch.slot < now.slot)
    @loads.insert(at, Mark { epoch: now, visit })
  }

  rivals + atomic_rivals
}

fn Cell.check_atomic(edit self, visit: Visit, state: PlainThread) -> List<Visit> {
  @atomics.push(Mark { epoch: state.now(), visit })

  var rivals = List<Visit>()
  if @store is some(store) and not state.covers(store.epoch) { rivals.push(store.visit) }
  if visit.kind != :atomic_load { rivals += state.unordered(@loads) }
  rivals
}

// Goes back from the last access, so that it knows what came after each.
fn Cell.free_atomics(edit self, thread: Int, state: PlainThread) {
  var has_read = false, writers = Set<Int>()
  for at in reverse 0..@atomics.size {
    edit mark = @atomics[at]
    if has_read and mark.visit.kind != :atomic_load { writers.add(mark.visit.thread) }
    if writers.has(mark.visit.thread) or state.covers(mark.epoch) { mark.is_ended = true }
    if mark.visit.thread == thread and mark.visit.kind != :atomic_store { has_read = true }
  }
}

// Returns each slot's last load and its last write, of those that haven't been ended.
fn Cell.last_atomics(self) -> List<Mark> {
  last = Map.of(@atomics.filter(mark => not mark.is_ended), mark => (mark.rank(), mark))
  last.values().sorted_by(mark => mark.rank())
}

fn Mark.rank(self) -> (Int, Bool) { (@epoch.slot, @visit.kind != :atomic_load) }

fn PlainDetector.report(edit self, race: PlainRace) {
  (a, b) = (race.earlier.instruction, race.later.instruction)
  if @pairs.add((min(a, b), max(a, b))) { @races.push(race) }
  if not @first_races.has(race.later.word) { @first_races[race.later.word] = race }
}

fn PlainThread.now(self) -> Epoch { Epoch { slot: @slot, counter: @clock[@slot] } }

fn PlainThread.covers(self, epoch: Epoch) -> Bool {
  epoch.counter <= (@clock.get(epoch.slot) else 0)
}

fn PlainThread.tick(edit self) { @clock.increment(@slot) }

fn PlainThread.unordered(self, marks: [Mark]) -> List<Visit> {
  marks.filter(mark => not @covers(mark.epoch)).map(mark => mark.visit)
}

fn PlainThread.absorb(edit self, other: Clock) { merge(edit @clock, other) }

fn merge(edit clock: Clock, other: Clock) {
  for slot, counter in other { clock[slot] = max(counter, clock.get(slot) else 0) }
}
