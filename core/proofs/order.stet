// What holds between the threads' clocks, the locks' and the relay, and why each event keeps it so.
// This is only for proofs.
import ../clock { Clock, Past, Slot, Stamp, before_all, slot_of }
import ../findings { Lock }
import ../locks { Locks }
import ../relay { Place, Relay }
import ../threads { Thread, Threads, join_keeps_order, nobody, slot_for, start_keeps_order }

pub spec data Order { threads: Threads, locks: Locks, relay: Relay }

pub spec fn Order.released(self, lock: Lock) -> Clock { @locks.state_of(lock).released }

// No clock has a stamp before it's handed on, and one that has a stamp has all that came with it.
// That's why `Clock.absorb` can skip a clock whose own stamp it has.
pub spec fn Order.is_valid(self) -> Bool {
  @threads.is_valid()
    and @locks.is_valid()
    and (every lock: Lock {
      @threads.admits(@released(lock)) and @is_followed_by_holder(lock)
    })
    and (every a: Lock {
      every b: Lock { @released(a).heeds(@released(b)) }
    })
    and @admits(Past.new())
    and every place: Place { @admits(@relay.at(place)) }
}

spec fn Order.admits(self, past: Past) -> Bool {
  (every slot: Slot {
    @threads.has_handed_on(slot, past.latest(slot)) and past.heeds(@threads.clock_in(slot))
  }) and every lock: Lock { past.heeds(@released(lock)) }
}

spec fn Order.is_followed_by_holder(self, lock: Lock) -> Bool {
  state = @locks.state_of(lock)
  state.depth == 0 or @threads.clock_in(slot_for(state.holder)).follows(state.released)
}

// Whether a slot has got as far as this stamp.
pub spec fn Order.has_reached(self, stamp: Stamp) -> Bool {
  @threads.clock_in(slot_of(stamp)).knows(stamp)
}

// Whether whatever comes after `later` also comes after `earlier`.
pub spec fn Order.stands_for(self, later: Stamp, earlier: Stamp) -> Bool {
  later != before_all
    and @has_reached(later)
    and (every slot: Slot {
      if @threads.clock_in(slot).knows(later) { @threads.clock_in(slot).knows(earlier) }
    })
    and (every lock: Lock {
      if @released(lock).knows(later) { @released(lock).knows(earlier) }
    })
    and every place: Place {
      if @relay.at(place).knows(later) { @relay.at(place).knows(earlier) }
    }
}

// Whether no slot's clock has gone back, and each stamp has its owner and stands for all that it
// did.
pub spec fn Order.continues(self, before: Order) -> Bool {
  @threads.keeps_owners(before.threads)
    and (every slot: Slot {
      @threads.clock_in(slot).follows(before.threads.clock_in(slot))
    })
    and every later: Stamp {
      every earlier: Stamp {
        if before.stands_for(later, earlier) { @stands_for(later, earlier) }
      }
    }
}

// Whether the threads are the same, and only this running one's clock and this lock have changed.
pub spec fn Order.differs_only_for(self, slot: Slot, lock: Lock, before: Order) -> Bool {
  @threads.differs_only_in(slot, before.threads)
    and @locks.is_valid()
    and @locks.differs_only_for(lock, before.locks)
    and identical(@relay, before.relay)
}

pub proof fn start_continues(before: Order, after: Order, parent: Slot, child: Slot) {
  require before.is_valid(), identical(after.locks, before.locks)
  require identical(after.relay, before.relay)
  require after.threads.is_tidy(), after.threads.has_started(before.threads, parent, child)
  require after.threads.keeps_owners(before.threads)
  claim after.is_valid() and after.continues(before)

  start_keeps_order(before.threads, after.threads, parent, child)
}

pub proof fn join_continues(before: Order, after: Order, waiter: Slot, finished: Slot) {
  require before.is_valid(), identical(after.locks, before.locks)
  require identical(after.relay, before.relay)
  require after.threads.is_tidy(), after.threads.has_joined(before.threads, waiter, finished)
  require after.threads.keeps_owners(before.threads)
  claim after.is_valid() and after.continues(before)

  join_keeps_order(before.threads, after.threads, waiter, finished)
}

pub proof fn acquire_continues(before: Order, after: Order, slot: Slot, lock: Lock) {
  require before.is_valid(), after.differs_only_for(slot, lock, before)
  require after.threads.clock_in(slot)
    .is_merge_of(before.threads.clock_in(slot), before.released(lock))
  require after.released(lock) == before.released(lock)
  require slot_for(after.locks.state_of(lock).holder) == slot
  claim after.is_valid() and after.continues(before)

  // Without these, the proof takes a long search.
  prove after.threads.is_tidy()
  prove after.threads.is_in_order()
  prove every other: Lock { after.threads.admits(after.released(other)) }
}

pub proof fn release_continues(before: Order, after: Order, slot: Slot, lock: Lock) {
  require before.is_valid(), after.differs_only_for(slot, lock, before)
  require after.threads.clock_in(slot).is_tick_of(before.threads.clock_in(slot))
  require after.released(lock) == before.threads.clock_in(slot)
  require after.locks.state_of(lock).depth == 0
  claim after.is_valid() and after.continues(before)
}

// This is for a lock's inner acquisitions and releases, which change no clock.
pub proof fn recount_continues(before: Order, after: Order, slot: Slot, lock: Lock) {
  require before.is_valid(), after.differs_only_for(slot, lock, before)
  require after.threads.clock_in(slot) == before.threads.clock_in(slot)
  require after.released(lock) == before.released(lock)
  require before.locks.state_of(lock).depth != 0
  require after.locks.state_of(lock).holder == before.locks.state_of(lock).holder
  claim after.is_valid() and after.continues(before)
}

// Whether the locks and the threads are the same, but for this running one's clock.
pub spec fn Order.differs_only_in(self, slot: Slot, before: Order) -> Bool {
  @threads.differs_only_in(slot, before.threads) and identical(@locks, before.locks)
}

// A thread takes in what's at a place.
pub proof fn taking_continues(before: Order, after: Order, slot: Slot, source: Place) {
  require before.is_valid(),
    after.differs_only_in(slot, before),
    identical(after.relay, before.relay)
  require after.threads.clock_in(slot)
    .has_taken_in(before.relay.at(source), before.threads.clock_in(slot))
  claim after.is_valid() and after.continues(before)
}

// A thread adds its clock to what's at a place.
pub proof fn giving_continues(before: Order, after: Order, slot: Slot, target: Place) {
  require before.is_valid(), after.differs_only_in(slot, before)
  require after.threads.clock_in(slot).is_tick_of(before.threads.clock_in(slot))
  require after.relay.has_added(before.threads.clock_in(slot), target, before.relay)
  claim after.is_valid() and after.continues(before)
}

// A thread passes what's at one place to another, and doesn't come after it itself.
pub proof fn passing_continues(
  before: Order,
  after: Order,
  slot: Slot,
  source: Place,
  target: Place,
) {
  require before.is_valid(), after.differs_only_in(slot, before)
  require after.threads.clock_in(slot) == before.threads.clock_in(slot)
  require after.relay.has_passed(source, target, before.relay)
  claim after.is_valid() and after.continues(before)
}

pub proof fn emptying_continues(before: Order, after: Order) {
  require before.is_valid(), identical(after, Order { ..before, relay: after.relay })
  require every place: Place {
    after.relay.is_empty_at(place) or after.relay.at(place) == before.relay.at(place)
  }

  claim after.is_valid() and after.continues(before)
}

// Only a running thread has its own stamp, so that stamp stands for all that the thread knows.
pub proof fn now_is_new(order: Order, slot: Slot) {
  clock = order.threads.clock_in(slot)

  require order.is_valid(), order.threads.number_in(slot) != nobody

  claim slot_of(clock.now) == slot
  claim every thread: Thread {
    if slot_for(thread) == slot and order.threads.is_running(thread) {
      order.threads.is_owner(thread, clock.now)
    }
  }

  claim every other: Slot {
    order.threads.clock_in(other).knows(clock.now) == (other == slot)
  }

  claim every lock: Lock { not order.released(lock).knows(clock.now) }
  claim every place: Place { not order.relay.at(place).knows(clock.now) }
  claim every stamp: Stamp {
    if clock.knows(stamp) { order.stands_for(clock.now, stamp) }
  }
}
