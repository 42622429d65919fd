// The running threads, and the order that their starts and joins impose.
part proofs/threads

import ./clock { Clock, Slot, Stamp, before_all, first_stamp, next_stamp, slot_count, slot_of }
import ./holding { Holding }
import ./refusal { Refusal }
import ./sites { Held }

// Threads are numbered in the order that they start. Use one only with the detector it came from.
pub type Thread { pub readonly number: Int, slot: Slot } where number >= 0

pub Thread is Equal

pub Thread is Shown {
  fn text(self) -> Text { "thread {@number}" }
}

// The thread that's running when a detector is made.
pub const main_thread = Thread { number: 0, slot: 0 }

// No thread has this number.
pub const nobody = -1

// `number` is that of the thread that's running in this slot, or `nobody`. Then `parting` is the
// clock that its last thread ended with.
pub type ThreadState {
  pub readonly number: Int,
  pub clock: Clock,
  pub holding: Holding = Holding.new(),
  parting: ProofOnly<Clock> = proof_only(blank_clock),
}

const blank_clock = Clock.starting_at(before_all)

// A thread that has had a slot, and its first stamp there.
type Tenant { number: Int, since: Stamp }

// `tenants` has a list for each slot, oldest first. `vacated` has the last stamp of each slot whose
// thread has been joined.
pub type Threads {
  slots: List<ThreadState>,
  tenants: List<List<Tenant>>,
  vacated: List<Stamp> = [],
  pub readonly started: Int = 1,
}

// This isn't a method, since the package's callers would then have it too.
pub fn slot_for(thread: Thread) -> Slot { thread.slot }

// The thread that's in a slot, or `nobody`.
pub spec fn Threads.number_in(self, slot: Slot) -> Int {
  if slot < @slots.size { @slots[slot].number } else { nobody }
}

pub spec fn Threads.is_running(self, thread: Thread) -> Bool {
  @number_in(thread.slot) == thread.number
}

// The clock of the thread that's in a slot, or else of the last one that was.
pub spec fn Threads.clock_in(self, slot: Slot) -> Clock {
  if slot >= @slots.size { return blank_clock }
  if @slots[slot].number == nobody { @slots[slot].parting } else { @slots[slot].clock }
}

// Whether this stamp falls in the time that a thread has had its slot.
pub spec fn Threads.is_owner(self, thread: Thread, stamp: Stamp) -> Bool {
  tenants = @tenants.get(thread.slot) else return false
  slot_of(stamp) == thread.slot and any at, tenant in tenants {
    tenant.number == thread.number
      and tenant.since <= stamp
      and every next in at + 1..tenants.size { stamp < tenants[next].since }
  }
}

// Whether every stamp that had been used has the owner that it had.
pub spec fn Threads.keeps_owners(self, before: Threads) -> Bool {
  every thread: Thread {
    every stamp: Stamp {
      if before.is_owner(thread, stamp) and stamp <= before.clock_in(thread.slot).now {
        @is_owner(thread, stamp)
      }
    }
  }
}

// Whether there's a vacant slot whose last thread the parent comes after, or a new one.
pub spec fn Threads.has_room_for(self, parent: Thread) -> Bool {
  @slots.size < slot_count or any last in @vacated { @clock_in(parent.slot).covers(last) }
}

// Whether a slot has the thread and the clock that it had before.
pub spec fn Threads.is_same_in(self, slot: Slot, before: Threads) -> Bool {
  @number_in(slot) == before.number_in(slot) and @clock_in(slot) == before.clock_in(slot)
}

// Whether nothing has changed but the clock and the locks of the thread that's in this slot.
pub spec fn Threads.differs_only_in(self, slot: Slot, before: Threads) -> Bool {
  before.number_in(slot) != nobody
    and @number_in(slot) == before.number_in(slot)
    and (every other: Slot { other == slot or @is_same_in(other, before) })
    and @slots.size == before.slots.size
    and @tenants == before.tenants
    and @vacated == before.vacated
    and @started == before.started
}

pub fn Threads.new() -> Threads {
  claim result.is_valid() and result.admits(blank_clock)

  since = first_stamp(main_thread.slot)
  Threads {
    slots: [ThreadState { number: main_thread.number, clock: Clock.starting_at(since) }],
    tenants: [[Tenant { number: main_thread.number, since }]],
  }
}

pub fn Threads.running(self, thread: Thread) -> edit ThreadState fails Refusal {
  edit state = @slots.get(thread.slot) else fail Refusal.not_running(thread)
  if state.number != thread.number { fail Refusal.not_running(thread) }
  state
}

internal fn Threads.start(edit self, parent: Thread) -> Thread {
  proved require @is_valid()
  claim if fails { identical(self, old self) }
  claim if not (old self).is_running(parent) { fails }
  claim if (old self).is_running(parent) and (old self).has_room_for(parent) { succeeds }
  claim if succeeds {
    @has_started(old self, parent.slot, result.slot) and @is_running(result)
  }

  claim @is_tidy() and @keeps_owners(old self)

  // Numbers are never used again, so a joined thread stays joined.
  claim if succeeds {
    result.number == old @started and @started == old @started + 1
  }

  _ = @running(parent)
  since = @reuse_slot(parent) else @add_slot()
  child = Thread { number: @started, slot: slot_of(since) }

  var clock = Clock.starting_at(since)
  clock.absorb(@slots[parent.slot].clock)
  @slots[parent.slot].clock.tick()
  @slots[child.slot] = ThreadState { number: child.number, clock }
  @tenants[child.slot].push(Tenant { number: child.number, since })
  @started += 1
  child
}

internal fn Threads.join(edit self, waiter: Thread, finished: Thread) {
  proved require @is_valid()
  claim if fails { identical(self, old self) }
  claim succeeds
    == ((old self).is_running(waiter) and (old self).is_running(finished) and waiter != finished)
  claim if succeeds { @has_joined(old self, waiter.slot, finished.slot) }
  claim @is_tidy() and @keeps_owners(old self) and @started == old @started

  _ = @running(waiter)
  _ = @running(finished)
  if waiter == finished { fail Refusal.joins_itself(waiter) }

  last = replace(edit @slots[finished.slot], empty_slot())
  @slots[finished.slot].parting = proof_only(last.clock)
  @slots[waiter.slot].clock.absorb(last.clock)
  @vacated.push(last.clock.now)
}

// Returns the thread that had this stamp, even if it has been joined since.
internal fn Threads.owner_of(self, stamp: Stamp) -> Thread {
  proved require @is_tidy()
  claim every thread: Thread {
    if @is_owner(thread, stamp) { result == thread }
  }

  tenants = @tenants[slot_of(stamp)]
  at = tenants.partition_point(tenant => tenant.since <= stamp) - 1
  Thread { number: tenants[at].number, slot: slot_of(stamp) }
}

// Returns a running thread's first stamp. The earlier ones in its slot were other threads'.
internal inline fn Threads.first_stamp_of(self, thread: Thread) -> Stamp {
  proved require @is_tidy() and @is_running(thread)
  claim slot_of(result) == thread.slot and result <= @clock_in(thread.slot).now
  claim every owner: Thread {
    every stamp: Stamp {
      if @is_owner(owner, stamp) {
        (owner == thread) == (slot_of(stamp) == thread.slot and stamp >= result)
      }
    }
  }

  tenants = @tenants[thread.slot]
  tenants[tenants.size - 1].since
}

// Calls `action` with the locks of each slot's thread.
pub fn Threads.each_held(self, action: fn(Held)) {
  for state in @slots { action(state.holding.name) }
}

// Takes a vacant slot for a child of `parent`, and returns the child's first stamp. The parent has
// to come after the slot's last thread. Then so does the child, and to every clock the two look
// like one thread. With any other slot, the races between them would be missed.
fn Threads.reuse_slot(edit self, parent: Thread) -> Stamp? {
  at = try @vacated.find_last_where(last => @slots[parent.slot].clock.covers(last))
  next_stamp(@vacated.swap_remove(at))
}

// Makes an empty slot, and returns its first stamp.
fn Threads.add_slot(edit self) -> Stamp {
  slot = Slot.of(@slots.size) else fail Refusal.too_many_threads
  @slots.push(empty_slot())
  @tenants.push([])
  first_stamp(slot)
}

fn empty_slot() -> ThreadState {
  ThreadState { number: nobody, clock: Clock.starting_at(before_all) }
}

// What a start does. The child knows what its parent did and nothing else, even if its slot is an
// old one. The parent was already after all that was done there, so no race is hidden.
pub spec fn Threads.has_started(self, before: Threads, parent: Slot, child: Slot) -> Bool {
  was = before.clock_in(parent)
  before.number_in(parent) != nobody
    and before.number_in(child) == nobody
    and was.follows(before.clock_in(child))
    and @number_in(child) != nobody
    and slot_of(@clock_in(child).now) == child
    and @clock_in(child).now > was.latest(child)
    and (every slot: Slot {
      slot == child or @clock_in(child).latest(slot) == was.latest(slot)
    })
    and @number_in(parent) == before.number_in(parent)
    and @clock_in(parent).is_tick_of(was)
    and every slot: Slot { slot == parent or slot == child or @is_same_in(slot, before) }
}

// What a join does. The waiter alone learns all that the finished thread knew.
pub spec fn Threads.has_joined(self, before: Threads, waiter: Slot, finished: Slot) -> Bool {
  waiter != finished
    and before.number_in(waiter) != nobody
    and before.number_in(finished) != nobody
    and @number_in(finished) == nobody
    and @clock_in(finished) == before.clock_in(finished)
    and @number_in(waiter) == before.number_in(waiter)
    and @clock_in(waiter).is_merge_of(before.clock_in(waiter), before.clock_in(finished))
    and every slot: Slot {
      slot == waiter or slot == finished or @is_same_in(slot, before)
    }
}
