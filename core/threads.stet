// The running threads, and the order that their starts and joins impose.
import ./clock { Clock, Slot, Stamp, before_all, first_stamp, slot_of }
import ./refusal { Refusal }
import ./sites { Held, no_locks }

// Threads are numbered in the order that they start. Use one only with the detector it came from.
pub type Thread { pub readonly number: Int, slot: Slot }

pub Thread is Equal

pub Thread is Shown {
  fn text(self) -> Text { "thread {@number}" }
}

// The thread that's running when a detector is made.
pub const main_thread = Thread { number: 0, slot: 0 }

const nobody = -1

// `number` is that of the thread that's running in this slot, or `nobody`.
pub type ThreadState { number: Int, pub clock: Clock, pub held: Held = no_locks }

pub type Threads { slots: List<ThreadState>, started: Int }

pub fn Threads.new() -> Threads {
  clock = Clock.starting_at(first_stamp(main_thread.slot))
  Threads { slots: [ThreadState { number: main_thread.number, clock }], started: 1 }
}

pub fn Threads.running(self, thread: Thread) -> edit ThreadState fails Refusal {
  edit state = @slots.get(thread.slot) else fail Refusal.not_running(thread)
  if state.number != thread.number { fail Refusal.not_running(thread) }
  state
}

pub fn Threads.start(edit self, parent: Thread) -> Thread {
  _ = @running(parent)
  slot = Slot.of(@slots.size) else fail Refusal.too_many_threads
  child = Thread { number: @started, slot }

  var clock = Clock.starting_at(first_stamp(slot))
  clock.absorb(@slots[parent.slot].clock)
  @slots[parent.slot].clock.tick()
  @slots.push(ThreadState { number: child.number, clock })
  @started += 1
  child
}

pub fn Threads.join(edit self, waiter: Thread, finished: Thread) {
  _ = @running(waiter)
  _ = @running(finished)
  if waiter == finished { fail Refusal.joins_itself(waiter) }

  last_clock = replace(edit @slots[finished.slot].clock, Clock.starting_at(before_all))
  @slots[finished.slot].number = nobody
  @slots[waiter.slot].clock.absorb(last_clock)
}

// Returns the thread that had this stamp, even if it has been joined since.
pub fn Threads.owner_of(self, stamp: Stamp) -> Thread {
  Thread { number: slot_of(stamp), slot: slot_of(stamp) }
}
