// Keeps a name for the locks that one thread holds, at a constant cost for each change.
//
// Releasing the newest lock goes back to the name from before it was acquired. Any other release is
// noted at the end of the path, since spelling out the newer locks again each time would take n²
// steps for n locks. That's only done once the path has a note for each lock that's still held.
import ./findings { Lock }
import ./sites { Held, Sites, no_locks }

// This spares a thread that locks hand over hand from a new spelling at every step.
const min_notes = 32

// `notes` counts the releases on the name's path.
pub type Holding { pub readonly name: Held = no_locks, count: u32 = 0, notes: u32 = 0 }

pub fn Holding.new() -> Holding { Holding {} }

// Adds a lock that isn't held. `alone` caches the name of that lock with no others.
pub inline fn Holding.add(edit self, lock: Lock, edit alone: Held, edit sites: Sites) {
  claim sites.extends(old sites)

  @count += 1
  if @count > 1 {
    @name = sites.toggle(@name, lock)
    return
  }

  if alone == no_locks { alone = sites.toggle(no_locks, lock) }
  @name = alone
}

// Removes a lock that's held.
pub inline fn Holding.remove(edit self, lock: Lock, edit sites: Sites) {
  claim sites.extends(old sites)

  if @count == 1 { self = Holding {} } else { @remove_among_others(lock, edit sites) }
}

fn Holding.remove_among_others(edit self, lock: Lock, edit sites: Sites) {
  claim sites.extends(old sites)

  @count -= 1
  if sites.before_last(@name, lock) is some(earlier) {
    @name = earlier
  } else {
    @name = sites.toggle(@name, lock)
    @notes += 1
  }

  if @notes < max(@count, min_notes) { return }
  locks = sites.locks(@name)
  (@name, @notes) = (no_locks, 0)
  for kept in locks { @name = sites.toggle(@name, kept) }
}
