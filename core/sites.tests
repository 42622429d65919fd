test "a site gives back its instruction and locks" (locks: List<Lock>, instruction: Instruction) {
  var sites = Sites {}, held = no_locks
  for lock in locks { held = sites.with_lock(held, lock) }
  site = sites.site(held, instruction)

  expect sites.instruction(site) == instruction
  expect sites.locks(site) == locks
  expect sites.site(held, instruction) == site
}

test "any lock can be dropped, and earlier sites still have it" {
  locks: List<Lock> = [0, 7, 3]
  var sites = Sites {}, held = no_locks
  for lock in locks { held = sites.with_lock(held, lock) }
  before = sites.site(held, 1)
  dropped = each(locks)
  held = sites.without_lock(held, dropped)
  after = sites.site(held, 1)

  expect sites.locks(after) == locks.filter(lock => lock != dropped)
  expect sites.locks(before) == locks
}

test "sites that share a cache entry aren't confused" {
  count = 2 << cache_bits
  var sites = Sites {}
  for n in 0..count {
    held = sites.with_lock(no_locks, Lock(n))
    site = sites.site(held, 5)
    expect sites.locks(site) == [Lock(n)] and sites.instruction(site) == 5
  }
}
