// The running threads, and the order that their starts and joins impose.
import ./clock { Clock, Slot, Stamp, before_all, first_stamp, next_stamp, slot_of }
import ./refusal { Refusal }
import ./sites { Held, no_locks }

// Threads are numbered in the order that they start. Use one only with the detector it came from.
pub type Thread { pub readonly number: Int, slot: Slot } where number >= 0

pub Thread is Equal

pub Thread is Shown {
  fn text(self) -> Text { "thread {@number}" }
}

// The thread that's running when a detector is made.
pub const main_thread = Thread { number: 0, slot: 0 }

// No thread has this number.
pub const nobody = -1

// `number` is that of the thread that's running in this slot, or `nobody`.
pub type ThreadState { number: Int, pub clock: Clock, pub held: Held = no_locks }

// A thread that has had a slot, and its first stamp there.
type Tenant { number: Int, since: Stamp }

// `tenants` has a list for each slot, oldest first. `vacated` has the last stamp of each slot whose
// thread has been joined.
pub type Threads {
  slots: List<ThreadState>,
  tenants: List<List<Tenant>>,
  vacated: List<Stamp> = [],
  started: Int = 1,
}

// This isn't a method, since the package's callers would then have it too.
pub fn slot_for(thread: Thread) -> Slot { thread.slot }

pub fn Threads.new() -> Threads {
  since = first_stamp(main_thread.slot)
  Threads {
    slots: [ThreadState { number: main_thread.number, clock: Clock.starting_at(since) }],
    tenants: [[Tenant { number: main_thread.number, since }]],
  }
}

pub fn Threads.running(self, thread: Thread) -> edit ThreadState fails Refusal {
  edit state = @slots.get(thread.slot) else fail Refusal.not_running(thread)
  if state.number != thread.number { fail Refusal.not_running(thread) }
  state
}

pub fn Threads.start(edit self, parent: Thread) -> Thread {
  _ = @running(parent)
  since = @reuse_slot(parent) else @add_slot()
  child = Thread { number: @started, slot: slot_of(since) }

  var clock = Clock.starting_at(since)
  clock.absorb(@slots[parent.slot].clock)
  @slots[parent.slot].clock.tick()
  @slots[child.slot] = ThreadState { number: child.number, clock }
  @tenants[child.slot].push(Tenant { number: child.number, since })
  @started += 1
  child
}

pub fn Threads.join(edit self, waiter: Thread, finished: Thread) {
  _ = @running(waiter)
  _ = @running(finished)
  if waiter == finished { fail Refusal.joins_itself(waiter) }

  last = replace(edit @slots[finished.slot], empty_slot())
  @slots[waiter.slot].clock.absorb(last.clock)
  @vacated.push(last.clock.now)
}

// Returns the thread that had this stamp, even if it has been joined since.
pub fn Threads.owner_of(self, stamp: Stamp) -> Thread {
  tenants = @tenants[slot_of(stamp)]
  at = tenants.partition_point(tenant => tenant.since <= stamp) - 1
  Thread { number: tenants[at].number, slot: slot_of(stamp) }
}

// Calls `visit` with the locks of each slot's thread.
pub fn Threads.each_held(self, visit: fn(Held)) {
  for state in @slots { visit(state.held) }
}

// Takes a vacant slot for a child of `parent`, and returns the child's first stamp. The parent has
// to come after the slot's last thread. Then so does the child, and to every clock the two look
// like one thread. With any other slot, the races between them would be missed.
fn Threads.reuse_slot(edit self, parent: Thread) -> Stamp? {
  at = try @vacated.find_last_where(last => @slots[parent.slot].clock.covers(last))
  next_stamp(@vacated.swap_remove(at))
}

// Makes an empty slot, and returns its first stamp.
fn Threads.add_slot(edit self) -> Stamp {
  slot = Slot.of(@slots.size) else fail Refusal.too_many_threads
  @slots.push(empty_slot())
  @tenants.push([])
  first_stamp(slot)
}

fn empty_slot() -> ThreadState {
  ThreadState { number: nobody, clock: Clock.starting_at(before_all) }
}
