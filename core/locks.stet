// Who holds each lock, and the order that its releases and acquisitions impose.
import ./clock { Clock, before_all }
import ./findings { Lock }
import ./refusal { Refusal }
import ./threads { Thread }

// `depth` counts the holder's acquisitions that it hasn't released. A free lock's is 0, and its
// `holder` means nothing. `released` is the clock that the lock was last freed with.
type LockState { holder: Thread, depth: Int = 0, released: Clock = Clock.starting_at(before_all) }

pub type Locks { states: Map<Lock, LockState> }

pub fn Locks.new() -> Locks { Locks { states: Map() } }

// Returns false if the thread held the lock already.
pub fn Locks.acquire(edit self, thread: Thread, lock: Lock, edit clock: Clock) -> Bool {
  edit state = @states.get_or_insert_by(lock, () => LockState { holder: thread })
  if state.depth > 0 and state.holder != thread { fail Refusal.held_by_other(lock, state.holder) }

  state.holder = thread
  state.depth += 1
  clock.absorb(state.released)
  state.depth == 1
}

// Returns false if the thread still holds the lock, having acquired it more than once.
pub fn Locks.release(edit self, thread: Thread, lock: Lock, edit clock: Clock) -> Bool {
  edit state = @states.get(lock) else fail Refusal.not_held(lock, thread)
  if state.depth == 0 or state.holder != thread { fail Refusal.not_held(lock, thread) }

  state.depth -= 1
  if state.depth > 0 { return false }

  state.released.assign(clock)
  clock.tick()
  true
}
