// Who holds each lock, and the order that its releases and acquisitions impose.
part proofs/locks

import ./clock { Clock, before_all }
import ./findings { Lock }
import ./refusal { Refusal }
import ./sites { Held, Sites, no_locks }
import ./threads { Thread, ThreadState, main_thread }

// `depth` counts the holder's acquisitions that it hasn't released. A free lock's is 0, and its
// `holder` means nothing. `released` is the clock that the lock
// was last freed with. `alone` names this lock with no others, once a thread has held it so.
pub type LockState {
  lock: Lock = 0,
  is_used: Bool = false,
  pub readonly holder: Thread = main_thread,
  pub readonly depth: Int = 0,
  alone: Held = no_locks,
  pub readonly released: Clock = Clock.starting_at(before_all),
}

const group_count = 256

// `states` is a hash table with linear probing, and its size is a power of two. Unlike a Map's, its
// items can be fetched ahead of time. Locks fall into groups by their hash, and `claims` counts
// those in each group that are held or reserved, which `claimed` lists.
pub type Locks {
  states: List<LockState> = List.filled(8, LockState {}),
  used: Int = 0,
  claims: [Int; group_count] = [0; group_count],
  pub readonly claimed: ProofOnly<List<Lock>> = proof_only([]),
}

// A lock's state, by a search of the whole table.
pub spec fn Locks.state_of(self, lock: Lock) -> LockState { find_state(@states, lock) }

// Whether a lock has the holder and the clock that it had before.
pub spec fn Locks.is_same_for(self, lock: Lock, before: Locks) -> Bool {
  @has_state(
    lock,
    before.state_of(lock).holder,
    before.state_of(lock).depth,
    before.state_of(lock).released,
  )
}

pub spec fn Locks.has_state(self, lock: Lock, holder: Thread, depth: Int, released: Clock) -> Bool {
  state = @state_of(lock)
  state.holder == holder and state.depth == depth and state.released == released
}

pub spec fn Locks.differs_only_for(self, lock: Lock, before: Locks) -> Bool {
  every other: Lock {
    other == lock
      or (@is_same_for(other, before) and @claimed.has(other) == before.claimed.has(other))
  }
}

pub fn Locks.new() -> Locks {
  claim result.is_valid()
  claim every lock: Lock { result.state_of(lock) == LockState {} }

  Locks {}
}

// Returns true if it's quick to see that a lock is free, and starts to fetch its state. The caller
// then has to call `acquire_reserved` before anything else but another `reserve`.
internal fn Locks.reserve(edit self, lock: Lock) -> Bool {
  proved require @is_valid()
  claim @is_valid() and @states == old @states
  claim if result {
    not (old @claimed).has(lock) and @claimed == old @claimed + [lock]
  } else {
    @claimed == old @claimed
  }

  if @claims[group_of(lock)] != 0 { return false }
  @claimed = proof_only(@claimed + [lock])
  @claims[group_of(lock)] = 1
  @states.prefetch(@home_of(lock))
  true
}

internal fn Locks.acquire_reserved(
  edit self,
  thread: Thread,
  lock: Lock,
  edit state: ThreadState,
  edit sites: Sites,
) {
  spec was = (old self).state_of(lock)

  proved require @is_valid() and @claimed.has(lock)
  proved require state.clock.can_merge(was.released)
  claim @is_valid() and @differs_only_for(lock, old self) and @claimed == old @claimed
  claim @has_state(lock, thread, 1, was.released) and sites.extends(old sites)
  claim state.clock.is_merge_of(old state.clock, was.released) and state.number == old state.number

  at = @find_or_add(lock)
  @states[at].give_to(thread, edit state, edit sites)
}

internal fn Locks.acquire(
  edit self,
  thread: Thread,
  lock: Lock,
  edit state: ThreadState,
  edit sites: Sites,
) {
  spec was = (old self).state_of(lock)

  proved require @is_valid() and state.clock.can_merge(was.released)
  claim @is_valid() and @differs_only_for(lock, old self) and state.number == old state.number
  claim sites.extends(old sites)
  claim fails == (was.depth != 0 and was.holder != thread)
  claim if fails {
    identical(self, old self) and identical(state, old state) and identical(sites, old sites)
  }

  claim if succeeds { @has_state(lock, thread, was.depth + 1, was.released) }
  claim if was.depth == 0 {
    state.clock.is_merge_of(old state.clock, was.released)
  } else {
    state.clock == old state.clock
  }

  at = @find_or_add(lock)
  edit found = @states[at]
  if found.depth == 0 {
    @claimed = proof_only(@claimed + [lock])
    @claims[group_of(lock)] += 1
    found.give_to(thread, edit state, edit sites)
  } else if found.holder == thread {
    found.depth += 1
  } else {
    fail Refusal.held_by_other(lock, found.holder)
  }
}

internal fn Locks.release(
  edit self,
  thread: Thread,
  lock: Lock,
  edit state: ThreadState,
  edit sites: Sites,
) {
  spec was = (old self).state_of(lock)

  proved require @is_valid()
  claim @is_valid() and @differs_only_for(lock, old self) and state.number == old state.number
  claim sites.extends(old sites)
  claim fails == (was.depth == 0 or was.holder != thread)
  claim if fails {
    identical(self, old self) and identical(state, old state) and identical(sites, old sites)
  }

  // The last release leaves the thread's clock with the lock.
  claim if succeeds and was.depth == 1 {
    @has_state(lock, thread, 0, old state.clock) and state.clock.is_tick_of(old state.clock)
  }

  claim if succeeds and was.depth != 1 {
    @has_state(lock, thread, was.depth - 1, was.released) and state.clock == old state.clock
  }

  edit found = @states[@position_for(lock)]
  if found.depth == 0 or found.holder != thread { fail Refusal.not_held(lock, thread) }

  found.depth -= 1
  if found.depth > 0 { return }

  @claimed = proof_only(@claimed.filter(other => other != lock))
  @claims[group_of(lock)] -= 1
  found.released.assign(state.clock)
  state.clock.tick()
  state.holding.remove(lock, edit sites)
}

pub fn Locks.each_held(self, action: fn(Held)) {
  for state in @states { action(state.alone) }
}

inline fn LockState.give_to(edit self, thread: Thread, edit state: ThreadState, edit sites: Sites) {
  // The release will write this clock, even if there's no need to read it now.
  @released.prefetch()
  (@holder, @depth) = (thread, 1)
  state.clock.absorb(@released)
  state.holding.add(@lock, edit @alone, edit sites)
}

inline fn Locks.find_or_add(edit self, lock: Lock) -> Size {
  proved require is_table(@states)
  claim is_table(@states) and is_at(@states, lock, result)
  claim every other: Lock { @is_same_for(other, old self) }
  claim @claims == old @claims and @claimed == old @claimed
  claim if (old self).state_of(lock).is_used { identical(self, old self) }

  at = @position_for(lock)
  if @states[at].is_used { at } else { @add(lock) }
}

fn Locks.add(edit self, lock: Lock) -> Size {
  proved require is_table(@states) and not @state_of(lock).is_used
  claim is_table(@states) and is_at(@states, lock, result)
  claim every other: Lock { @is_same_for(other, old self) }
  claim @claims == old @claims and @claimed == old @claimed

  @used += 1
  if 4 * @used > 3 * @states.size { @grow() }

  at = @position_for(lock)
  (@states[at].lock, @states[at].is_used) = (lock, true)
  at
}

fn Locks.grow(edit self) {
  proved require is_table(@states)
  claim is_table(@states)
  claim every lock: Lock { @state_of(lock) == (old self).state_of(lock) }
  claim @claims == old @claims and @claimed == old @claimed

  spec all = @states
  old_states = replace(edit @states, List.filled(2 * @states.size, LockState {}))
  for done, state in take old_states {
    invariant is_table(@states)
    invariant every lock: Lock { find_state(@states, lock) == find_state(all[..done], lock) }

    if state.is_used { @states[@position_for(state.lock)] = state }
  }
}

// Returns where a lock's state is, or where it belongs.
inline fn Locks.position_for(self, lock: Lock) -> Size {
  proved require is_table(@states)
  claim result < @states.size and is_reached(@states, lock, result)
  claim @states[result] == @state_of(lock)
  claim not @states[result].is_used or @states[result].lock == lock

  var at = @home_of(lock)
  while @states[at].lock != lock and @states[at].is_used {
    // The search has only passed other locks' states, so it stops at this lock's if there is one.
    invariant at < @states.size and is_reached(@states, lock, at)

    proof mask_wraps(at, @states.size)
    at = (at + 1) & (@states.size - 1)
  }

  at
}

fn Locks.home_of(self, lock: Lock) -> Size { home(lock, @states.size) }

fn home(lock: Lock, size: Size) -> Size { Int(hash(lock).mul_high(u64(size))) }

fn group_of(lock: Lock) -> u64 { hash(lock) >> 56 }

// Linear probing needs better mixing than one multiplication gives to some spacings of addresses.
fn hash(lock: Lock) -> u64 {
  mixed = lock *% 0x9e37_79b9_7f4a_7c15
  (mixed ^ (mixed >> 32)) *% 0xd6e8_feb8_6659_fd93
}
