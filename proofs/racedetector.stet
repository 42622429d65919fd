// What always holds inside a Detector, and why each event keeps it so.
part of racedetector

spec fn Detector.order(self) -> Order { Order { threads: @threads, locks: @locks } }

// Each reserved lock is free, is reserved once, and is for a thread that's running.
spec fn can_acquire(order: Order, reserved: [(Thread, Lock)]) -> Bool {
  every i, (thread, lock) in reserved {
    order.threads.is_running(thread)
      and order.locks.claimed.has(lock)
      and order.locks.state_of(lock).depth == 0
      and every j in 0..i { reserved[j].1 != lock }
  }
}

// Whether `after` is `before` once these threads have acquired these free locks.
spec fn has_acquired(after: Order, before: Order, done: [(Thread, Lock)]) -> Bool {
  after.threads.started == before.threads.started
    and (every slot: Slot {
      clock = after.threads.clock_in(slot)
      was = before.threads.clock_in(slot)
      after.threads.number_in(slot) == before.threads.number_in(slot)
        and clock.now == was.now
        and every stamp: Stamp {
          clock.knows(stamp)
            == (was.knows(stamp) or any (thread, lock) in done {
              slot_for(thread) == slot and before.released(lock).knows(stamp)
            })
        }
    })
    and (every (thread, lock) in done {
      after.locks.has_state(lock, thread, 1, before.released(lock))
    })
    and every lock: Lock {
      after.locks.is_same_for(lock, before.locks) or any (_, other) in done { other == lock }
    }
}
