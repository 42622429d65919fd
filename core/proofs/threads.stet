// What always holds of the threads' clocks, and why each event keeps it so.
part of threads

pub spec fn Threads.is_valid(self) -> Bool { @is_tidy() and @is_in_order() }

// Each clock is its slot's, and the vacant slots are listed once each with their last stamps.
pub spec fn Threads.is_tidy(self) -> Bool {
  @slots.size <= slot_count
    and @has_valid_tenants()
    and @started > 0
    and (every slot: Slot { @number_in(slot) < @started })
    and (every slot in 0..@slots.size {
      slot_of(@clock_in(Slot(slot)).now) == slot and @clock_in(Slot(slot)).now >= slot_count
    })
    and (every last in @vacated {
      slot_of(last) < @slots.size
        and @number_in(slot_of(last)) == nobody
        and @clock_in(slot_of(last)).now == last
    })
    and every i, last in @vacated {
      every j in 0..i { @vacated[j] != last }
    }
}

// A slot's tenants are in order, and the last is the thread that's running there, if any is.
spec fn Threads.has_valid_tenants(self) -> Bool {
  @tenants.size == @slots.size <= slot_count and every slot, tenants in @tenants {
    (every j, tenant in tenants {
      tenant.since <= @clock_in(Slot(slot)).now
        and slot_of(tenant.since) == slot
        and tenant.number < @started
        and every i in 0..j {
          tenants[i].since < tenant.since and tenants[i].number < tenant.number
        }
    }) and (@slots[slot].number == nobody or tenants.last()?.number == @slots[slot].number)
  }
}

// No clock has a stamp before it's handed on, and one that has a stamp has all that came with it.
pub spec fn Threads.is_in_order(self) -> Bool {
  every a: Slot {
    every b: Slot {
      if a != b {
        @has_handed_on(b, @clock_in(a).latest(b)) and @clock_in(a).heeds(@clock_in(b))
      }
    }
  }
}

// Whether a slot has moved on from this stamp, or has ended with it.
pub spec fn Threads.has_handed_on(self, slot: Slot, stamp: Stamp) -> Bool {
  now = @clock_in(slot).latest(slot)
  if @number_in(slot) == nobody { stamp <= now } else { stamp < now }
}

// Whether a clock that's kept elsewhere, as a lock's is, is in order with those of the threads.
pub spec fn Threads.admits(self, clock: Clock) -> Bool {
  every slot: Slot {
    @has_handed_on(slot, clock.latest(slot))
      and @clock_in(slot).heeds(clock)
      and clock.heeds(@clock_in(slot))
  }
}

pub proof fn start_keeps_order(before: Threads, after: Threads, parent: Slot, child: Slot) {
  require before.is_valid(), after.has_started(before, parent, child)
  claim after.is_in_order()
  claim every clock: Clock {
    if before.admits(clock) { after.admits(clock) }
  }
}

pub proof fn join_keeps_order(before: Threads, after: Threads, waiter: Slot, finished: Slot) {
  require before.is_valid(), after.has_joined(before, waiter, finished)
  claim after.is_in_order()
  claim every clock: Clock {
    if before.admits(clock) { after.admits(clock) }
  }
}
