// Timestamps, and the vector clocks that put them in order.

// A thread's position in every vector clock.
pub type Slot = u16

// A slot in the low 16 bits, and that slot's counter in the other 48. Two stamps of one slot
// therefore compare as their counters do, without being unpacked.
pub type Stamp = u64

const slot_bits = 16
pub const slot_count = 1 << slot_bits

// Counters start at 1, so this is before everything that happens.
pub const before_all: Stamp = 0

pub fn first_stamp(slot: Slot) -> Stamp {
  claim slot_of(result) == slot and result > before_all

  next_stamp(Stamp(slot))
}

pub fn next_stamp(stamp: Stamp) -> Stamp {
  claim slot_of(result) == slot_of(stamp) and result > stamp

  stamp + slot_count
}

pub fn slot_of(stamp: Stamp) -> Slot { Slot.wrap(stamp) }

pub fn counter_of(stamp: Stamp) -> u64 { stamp >> slot_bits }

pub fn stamp_of(slot: Slot, counter: u64) -> Stamp { (counter << slot_bits) | Stamp(slot) }

// What a thread comes after. `seen` has the latest stamp that has reached it from each other slot,
// and is only as long as it needs to be. The thread's own counter is apart, in `now`, so a thread
// that has heard from few others has a short vector, however high its own slot is.
pub type Clock { pub readonly now: Stamp = before_all, seen: List<Stamp> = [] }

pub fn Clock.starting_at(now: Stamp) -> Clock { Clock { now } }

// Whether what was done at `stamp` is ordered before what this clock's thread does next.
pub fn Clock.covers(self, stamp: Stamp) -> Bool {
  slot = slot_of(stamp)
  slot == slot_of(@now) or stamp <= (@seen.get(slot) else before_all)
}

// The last stamp of a slot that has reached this clock. In its own slot, that's `now`.
pub spec fn Clock.latest(self, slot: Slot) -> Stamp {
  if slot == slot_of(@now) { @now } else { @seen.get(slot) else before_all }
}

// This differs from `covers` only for the stamps that the clock's own slot hasn't got to yet.
pub spec fn Clock.knows(self, stamp: Stamp) -> Bool { stamp <= @latest(slot_of(stamp)) }

// Whether this clock knows all that `other` does.
pub spec fn Clock.follows(self, other: Clock) -> Bool {
  every slot: Slot { other.latest(slot) <= @latest(slot) }
}

// Whether this could be a clock from after `other`, since a slot's clock never goes back.
pub spec fn Clock.could_succeed(self, other: Clock) -> Bool {
  slot_of(@now) != slot_of(other.now) or @follows(other)
}

// Whether this clock has all of `other`, if it has that one's own stamp.
pub spec fn Clock.heeds(self, other: Clock) -> Bool {
  if @knows(other.now) { @follows(other) }
}

// Whether `absorb` would merge all of `other`, which has nothing from this slot's future.
pub spec fn Clock.can_merge(self, other: Clock) -> Bool {
  @heeds(other) and other.latest(slot_of(@now)) <= @now
}

// Whether this is `before`, with all that `other` knows and nothing more.
pub spec fn Clock.is_merge_of(self, before: Clock, other: Clock) -> Bool {
  @now == before.now and every slot: Slot {
    @latest(slot) == max(before.latest(slot), other.latest(slot))
  }
}

// Whether this is `before`, with a new stamp of its own and nothing more.
pub spec fn Clock.is_tick_of(self, before: Clock) -> Bool {
  @now > before.now and slot_of(@now) == slot_of(before.now) and every slot: Slot {
    slot == slot_of(@now) or @latest(slot) == before.latest(slot)
  }
}

// A thread has to tick whenever it has handed its clock on, so that the receiver doesn't cover
// what the thread does afterward.
pub fn Clock.tick(edit self) {
  claim @is_tick_of(old self)

  @now = next_stamp(@now)
}

// Orders this clock after all that `other` comes after, and after `other` itself.
pub fn Clock.absorb(edit self, other: Clock) {
  // No order is lost, and none is made up.
  claim @now == old @now and @covers(other.now)
  claim every stamp: Stamp {
    if (old self).covers(stamp) { @covers(stamp) }
  }

  claim every stamp: Stamp {
    if @covers(stamp) { (old self).covers(stamp) or other.covers(stamp) }
  }

  claim if (old self).can_merge(other) { @is_merge_of(old self, other) }

  // Each stamp is handed on once, so whoever has it already has the vector that came with it.
  if @covers(other.now) { return }

  slot = slot_of(other.now)
  @seen.grow_to(max(other.seen.size, Int(slot) + 1), before_all)
  raise_each(edit @seen[..other.seen.size], other.seen)
  @seen[slot] = other.now
}

// Starts to bring the vector into the processor's cache.
pub inline fn Clock.prefetch(self) {
  for slot in 0..min(@seen.size, 64) by 8 { @seen.prefetch(slot) }
}

// Does what an assignment would, but reuses this clock's memory.
pub fn Clock.assign(edit self, other: Clock) {
  claim self == other

  @now = other.now
  @seen.clear()
  @seen.reserve_exact(other.seen.size)
  @seen.extend(other.seen)
}

// All that some clocks came after, at the times when they were handed on. Unlike a clock it has no
// one stamp that stands for it all, so a merge is never skipped. Its first clock's slot is `home`,
// whose `stamp` is kept apart for the same reason as a clock's `now`.
pub type Past { home: Slot = 0, stamp: Stamp = before_all, seen: List<Stamp> = [] }

pub spec fn Past.latest(self, slot: Slot) -> Stamp {
  if slot == @home { @stamp } else { stamp_in(@seen, slot) }
}

pub spec fn Past.knows(self, stamp: Stamp) -> Bool { stamp <= @latest(slot_of(stamp)) }

// Whether this has all of a clock, if it has that one's own stamp.
pub spec fn Past.heeds(self, clock: Clock) -> Bool {
  if @knows(clock.now) {
    every slot: Slot { clock.latest(slot) <= @latest(slot) }
  }
}

// Whether this is `before`, with all that `other` knows and nothing more.
pub spec fn Past.is_merge_of(self, before: Past, other: Past) -> Bool {
  every slot: Slot {
    @latest(slot) == max(before.latest(slot), other.latest(slot))
  }
}

pub spec fn Past.has_added(self, clock: Clock, before: Past) -> Bool {
  every slot: Slot {
    @latest(slot) == max(before.latest(slot), clock.latest(slot))
  }
}

pub spec fn Clock.has_taken_in(self, past: Past, before: Clock) -> Bool {
  @now == before.now and every slot: Slot {
    slot == slot_of(@now) or @latest(slot) == max(before.latest(slot), past.latest(slot))
  }
}

spec fn stamp_in(seen: [Stamp], slot: Slot) -> Stamp { seen.get(slot) else before_all }

pub fn Past.new() -> Past { Past {} }

pub fn Past.is_empty(self) -> Bool { @stamp == before_all and @seen.is_empty() }

// Adds all that a clock comes after, and its own stamp. The clock then has to tick.
pub fn Past.add_clock(edit self, clock: Clock) {
  claim @has_added(clock, old self)

  @raise(slot_of(clock.now), clock.now, clock.seen)
}

pub fn Past.add_all(edit self, other: Past) {
  claim @is_merge_of(old self, other)

  @raise(other.home, other.stamp, other.seen)
}

// Orders this clock after all of `past`.
pub fn Clock.take_in(edit self, past: Past) {
  claim @has_taken_in(past, old self)

  raise_others(edit @seen, slot_of(@now), past.home, past.stamp, past.seen)
}

fn Past.raise(edit self, home: Slot, stamp: Stamp, seen: [Stamp]) {
  claim every slot: Slot {
    @latest(slot)
      == max((old self).latest(slot), if slot == home { stamp } else { stamp_in(seen, slot) })
  }

  if @is_empty() { @home = home }
  @stamp = max(@stamp, if home == @home { stamp } else { seen.get(@home) else before_all })
  raise_others(edit @seen, @home, home, stamp, seen)
}

// Raises every slot's stamp but `own`'s to its floor, which is `stamp` in the slot `home`.
fn raise_others(edit seen: List<Stamp>, own: Slot, home: Slot, stamp: Stamp, floors: [Stamp]) {
  claim every slot: Slot {
    floor = if slot == home { stamp } else { stamp_in(floors, slot) }
    slot == own or stamp_in(seen, slot) == max(stamp_in(old seen, slot), floor)
  }

  at_home = max(stamp, seen.get(home) else before_all)
  seen.grow_to(max(floors.size, if home == own { 0 } else { Int(home) + 1 }), before_all)
  raise_each(edit seen[..floors.size], floors)
  if home != own { seen[home] = at_home }
}

simd fn raise_each(edit stamps: [Stamp], floors: [Stamp]) {
  require stamps.size == floors.size
  claim every slot in 0..stamps.size { stamps[slot] == max(old stamps[slot], floors[slot]) }

  for slot in 0..stamps.size { stamps[slot] = max(stamps[slot], floors[slot]) }
}
