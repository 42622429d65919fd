// A plain detector, written from the spec's words. It has no clocks: it keeps every event, with the
// set of all those that are ordered before it. Threads go by their numbers.
import racedetector { Kind, Ordering }

pub data Visit { thread: Int, word: u64, kind: Kind, instruction: u64, locks: List<u64> }

// `is_ended` says that a free has ended the event's access.
type Event { before: Set<Int>, released: u64? = none, visit: Visit? = none, is_ended: Bool = false }

// `latest` is the thread's last event, or else the start that made it. A lock is in `holds` once
// for each time that it's been acquired. `awaited` has the events for its next acquire fence.
type ModelThread {
  latest: Int,
  holds: List<u64> = [],
  is_joined: Bool = false,
  release_fence: Int? = none,
  awaited: List<Int> = [],
}

// `carried` has the events that have been published on each word.
pub type Model {
  events: List<Event>,
  threads: List<ModelThread>,
  carried: Map<u64, List<Int>> = Map(),
}

pub fn Model.new() -> Model {
  Model { events: [Event { before: Set() }], threads: [ModelThread { latest: 0 }] }
}

pub fn Model.is_running(self, thread: Int) -> Bool { not @threads[thread].is_joined }

pub fn Model.holds(self, thread: Int) -> List<u64> { @threads[thread].holds }

// Each of the next six returns false, and does nothing, if the event is impossible.
pub fn Model.start(edit self, parent: Int) -> Bool {
  if not @is_running(parent) { return false }
  @threads.push(ModelThread { latest: @add_event(parent, []) })
  true
}

pub fn Model.join(edit self, waiter: Int, finished: Int) -> Bool {
  if waiter == finished or not @is_running(waiter) or not @is_running(finished) { return false }
  _ = @add_event(waiter, [@threads[finished].latest])
  @threads[finished].is_joined = true
  true
}

pub fn Model.acquire(edit self, thread: Int, lock: u64) -> Bool {
  if not @is_running(thread) { return false }
  for number, other in @threads {
    if number != thread and other.holds.has(lock) { return false }
  }

  var releases = List<Int>()
  for id, event in @events {
    if event.released == lock { releases.push(id) }
  }

  _ = @add_event(thread, releases)
  @threads[thread].holds.push(lock)
  true
}

pub fn Model.release(edit self, thread: Int, lock: u64) -> Bool {
  if not @is_running(thread) { return false }
  at = @threads[thread].holds.find_last_where(held => held == lock) else return false
  _ = @threads[thread].holds.remove(at)
  id = @add_event(thread, [])
  @events[id].released = lock
  true
}

pub fn Model.fence(edit self, thread: Int, ordering: Ordering) -> Bool {
  if not @is_running(thread) or ordering == :relaxed { return false }
  id = @add_event(thread, if ordering == :release { [] } else { @threads[thread].awaited })
  if ordering != :acquire { @threads[thread].release_fence = id }
  true
}

pub fn Model.free(edit self, thread: Int, first: u64, count: u64) -> Bool {
  block_end = i128(first) + i128(count)
  if not @is_running(thread) or block_end > 1 << 64 { return false }

  id = @add_event(thread, [])
  for earlier in 0..id {
    visit = @events[earlier].visit else continue
    if not (first <= visit.word < block_end) { continue }
    if @events[id].before.has(earlier) { @events[earlier].is_ended = true }
    if visit.kind is not :atomic_store | :atomic_update { continue }

    is_read = @events[earlier + 1..].any(event => {
      event.is_access(thread, visit.word, [:atomic_load, :atomic_update])
    })

    if not is_read { continue }
    @events[earlier].is_ended = true
    for edit event in @events[..earlier] {
      if event.is_access(visit.thread, visit.word, [:atomic_load]) { event.is_ended = true }
    }
  }

  @carried.retain((word, _) => not (first <= word < block_end))
  true
}

pub fn Model.can_access(self, thread: Int, kind: Kind, ordering: Ordering) -> Bool {
  @is_running(thread)
    and not (kind == :atomic_load and ordering is :release | :both)
    and not (kind == :atomic_store and ordering is :acquire | :both)
}

// Returns the access, and every earlier one that it races with. A plain access counts as relaxed.
pub fn Model.access(
  edit self,
  thread: Int,
  word: u64,
  kind: Kind,
  instruction: u64,
  ordering: Ordering,
) -> (Visit, List<Visit>) {
  locks = Set.of(@threads[thread].holds).keys()
  visit = Visit { thread, word, kind, instruction, locks }
  carried = copy (@carried.get(word) else [])
  acquires = ordering is :acquire | :both
  id = @add_event(thread, if acquires { carried } else { [] })
  if not acquires and kind is :atomic_load | :atomic_update {
    @threads[thread].awaited.extend(carried)
  }

  var published = List<Int>()
  if ordering is :release | :both {
    published.push(id)
  } else if @threads[thread].release_fence is some(fence) {
    published.push(fence)
  }

  match kind {
    :load | :atomic_load => {}
    :store => @carried[word] = []
    :atomic_store => @carried[word] = published
    :atomic_update => @carried[word] = carried + published
  }

  var rivals = List<Visit>()
  for other_id, event in @events {
    if event.is_ended { continue }
    other = event.visit else continue
    kinds = [other.kind, kind]
    is_conflict = other.word == word
      and kinds.any(one => one is :store | :atomic_store | :atomic_update)
      and kinds.any(one => one is :load | :store)
    if is_conflict and not @events[id].before.has(other_id) { rivals.push(other) }
  }

  @events[id].visit = visit
  (visit, rivals)
}

// Adds an event that follows its thread's last one and each of `causes`, and returns its position.
fn Model.add_event(edit self, thread: Int, causes: [Int]) -> Int {
  var before = Set<Int>()
  for cause in causes + [@threads[thread].latest] {
    before.add(cause)
    before.add_all(@events[cause].before)
  }

  @events.push(Event { before })
  @threads[thread].latest = @events.size - 1
  @events.size - 1
}

fn Event.is_access(self, thread: Int, word: u64, kinds: [Kind]) -> Bool {
  @visit is some(visit) and visit.thread == thread and visit.word == word and kinds.has(visit.kind)
}
