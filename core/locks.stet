// Who holds each lock, and the order that its releases and acquisitions impose.
import ./clock { Clock, before_all }
import ./findings { Lock }
import ./refusal { Refusal }
import ./sites { Held, Sites, no_locks }
import ./threads { Thread, ThreadState, main_thread }

// `depth` counts the holder's acquisitions that it hasn't released. A free lock's is 0, and its
// `holder` means nothing. `released` is the clock that the lock
// was last freed with. `alone` names this lock with no others, once a thread has held it so.
type LockState {
  lock: Lock = 0,
  is_used: Bool = false,
  holder: Thread = main_thread,
  depth: Int = 0,
  alone: Held = no_locks,
  released: Clock = Clock.starting_at(before_all),
}

const group_count = 256

// `states` is a hash table with linear probing, and its size is a power of two. Unlike a Map's, its
// items can be fetched ahead of time. Locks fall into groups by their hash, and `claims` counts
// those in each group that are held or reserved.
pub type Locks {
  states: List<LockState> = List.filled(8, LockState {}),
  used: Int = 0,
  claims: [Int; group_count] = [0; group_count],
}

pub fn Locks.new() -> Locks { Locks {} }

// Returns true if it's quick to see that a lock is free, and starts to fetch its state. The caller
// then has to call `acquire_reserved` before anything else but another `reserve`.
pub fn Locks.reserve(edit self, lock: Lock) -> Bool {
  if @claims[group_of(lock)] != 0 { return false }
  @claims[group_of(lock)] = 1
  @states.prefetch(@home_of(lock))
  true
}

pub fn Locks.acquire_reserved(
  edit self,
  thread: Thread,
  lock: Lock,
  edit state: ThreadState,
  edit sites: Sites,
) {
  at = @find_or_add(lock)
  @states[at].give_to(thread, edit state, edit sites)
}

pub fn Locks.acquire(
  edit self,
  thread: Thread,
  lock: Lock,
  edit state: ThreadState,
  edit sites: Sites,
) {
  at = @find_or_add(lock)
  edit found = @states[at]
  if found.depth == 0 {
    @claims[group_of(lock)] += 1
    found.give_to(thread, edit state, edit sites)
  } else if found.holder == thread {
    found.depth += 1
  } else {
    fail Refusal.held_by_other(lock, found.holder)
  }
}

pub fn Locks.release(
  edit self,
  thread: Thread,
  lock: Lock,
  edit state: ThreadState,
  edit sites: Sites,
) {
  edit found = @states[@position_for(lock)]
  if found.depth == 0 or found.holder != thread { fail Refusal.not_held(lock, thread) }

  found.depth -= 1
  if found.depth > 0 { return }

  @claims[group_of(lock)] -= 1
  found.released.assign(state.clock)
  state.clock.tick()
  state.held = if state.held == found.alone {
    no_locks
  } else {
    sites.without_lock(state.held, lock)
  }
}

pub fn Locks.each_held(self, visit: fn(Held)) {
  for state in @states { visit(state.alone) }
}

inline fn LockState.give_to(edit self, thread: Thread, edit state: ThreadState, edit sites: Sites) {
  // The release will write this clock, even if there's no need to read it now.
  @released.prefetch()
  (@holder, @depth) = (thread, 1)
  state.clock.absorb(@released)
  if state.held != no_locks {
    state.held = sites.with_lock(state.held, @lock)
    return
  }

  if @alone == no_locks { @alone = sites.with_lock(no_locks, @lock) }
  state.held = @alone
}

inline fn Locks.find_or_add(edit self, lock: Lock) -> Size {
  at = @position_for(lock)
  if @states[at].is_used { at } else { @add(lock) }
}

fn Locks.add(edit self, lock: Lock) -> Size {
  @used += 1
  if 4 * @used > 3 * @states.size {
    old_states = replace(edit @states, List.filled(2 * @states.size, LockState {}))
    for state in take old_states {
      if state.is_used { @states[@position_for(state.lock)] = state }
    }
  }

  at = @position_for(lock)
  (@states[at].lock, @states[at].is_used) = (lock, true)
  at
}

// Returns where a lock's state is, or where it belongs.
inline fn Locks.position_for(self, lock: Lock) -> Size {
  var at = @home_of(lock)
  while @states[at].lock != lock and @states[at].is_used { at = (at + 1) & (@states.size - 1) }

  at
}

fn Locks.home_of(self, lock: Lock) -> Size { Int(hash(lock).mul_high(u64(@states.size))) }

fn group_of(lock: Lock) -> u64 { hash(lock) >> 56 }

// Linear probing needs better mixing than one multiplication gives to some spacings of addresses.
fn hash(lock: Lock) -> u64 {
  mixed = lock *% 0x9e37_79b9_7f4a_7c15
  (mixed ^ (mixed >> 32)) *% 0xd6e8_feb8_6659_fd93
}
