// What always holds of the table of locks.
part of locks

// A lock that's held is claimed, and a group's count includes each of its claimed locks.
pub spec fn Locks.is_valid(self) -> Bool {
  is_table(@states)
    and (every lock: Lock {
      @state_of(lock).depth >= 0 and (@state_of(lock).depth == 0 or @claimed.has(lock))
    })
    and every group in 0..group_count {
      @claimed.count(lock => group_of(lock) == group) <= @claims[group]
    }
}

// Each lock has at most one state, which a search from its home gets to.
spec fn is_table(states: [LockState]) -> Bool {
  0 < states.size <= 1 << 48
    and states.size & (states.size - 1) == 0
    and every at, state in states {
      if state.is_used {
        is_reached(states, state.lock, at) and find_position(states, state.lock) == at
      } else {
        state == LockState {}
      }
    }
}

// Whether a search for a lock passes only other locks' states on its way to this position.
spec fn is_reached(states: [LockState], lock: Lock, at: Int) -> Bool {
  require states.size <= 1 << 48

  first = home(lock, Size(states.size))
  every passed, state in states {
    is_on_the_way = if first <= at { first <= passed < at } else { passed >= first or passed < at }
    if is_on_the_way { state.is_used and state.lock != lock }
  }
}

spec fn is_at(states: [LockState], lock: Lock, at: Int) -> Bool {
  0 <= at < states.size and states[at].is_used and states[at].lock == lock
}

spec fn find_position(states: [LockState], lock: Lock) -> Int? {
  states.find_where(state => state.is_used and state.lock == lock)
}

spec fn find_state(states: [LockState], lock: Lock) -> LockState {
  if find_position(states, lock) is some(at) { states[at] } else { LockState {} }
}

proof fn mask_wraps(at: Size, size: Size) {
  require at < size, size & (size - 1) == 0
  claim (at + 1) & (size - 1) == if at + 1 == size { 0 } else { at + 1 } by bits
}
