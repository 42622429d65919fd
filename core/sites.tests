const noon: Stamp = 0x12_0003

test "a site gives back its instruction and locks" (locks: List<Lock>, instruction: Instruction) {
  var sites = Sites {}, held = no_locks, expected = List<Lock>()
  for lock in locks {
    held = sites.toggle(held, lock)
    if expected.find(lock) is some(at) { _ = expected.remove(at) } else { expected.push(lock) }
  }

  site = sites.site(held, instruction, noon)

  expect sites.instruction(site) == instruction and sites.stamp(site) == noon
  expect sites.locks(sites.held(site)) == expected
  expect sites.site(held, instruction, noon) == site
}

test "any lock can be dropped, and earlier sites still have it" {
  locks: List<Lock> = [0, 7, 3]
  var sites = Sites {}, held = no_locks
  for lock in locks { held = sites.toggle(held, lock) }
  before = sites.site(held, 1, noon)
  dropped = each(locks)
  held = sites.toggle(held, dropped)
  after = sites.site(held, 1, noon)

  expect sites.locks(sites.held(after)) == locks.filter(lock => lock != dropped)
  expect sites.locks(sites.held(before)) == locks
}

test "sites that share a cache entry aren't confused" {
  count = 2 << cache_bits
  var sites = Sites {}
  for n in 0..count {
    held = sites.toggle(no_locks, Lock(n))
    site = sites.site(held, 5, noon)
    expect sites.locks(sites.held(site)) == [Lock(n)] and sites.instruction(site) == 5
  }
}

test "collections keep what's in use, and stop the tree from growing" {
  set_time_limit(120s)
  var sites = Sites {}
  kept_held = sites.toggle(no_locks, 7)
  kept_site = sites.site(sites.toggle(no_locks, 8), 9, noon)
  for n in 0..3 * min_allowance {
    _ = sites.toggle(kept_held, Lock(n))
    if not sites.is_collection_due() { continue }
    var survivors = sites.no_survivors()
    sites.keep_held(kept_held, edit survivors)
    sites.keep_site(kept_site, edit survivors)
    sites.sweep(survivors)
  }

  expect sites.nodes.size <= min_allowance + 5
  expect sites.locks(sites.held(kept_site)) == [8] and sites.instruction(kept_site) == 9
  new_site = sites.site(kept_held, 1, noon)
  expect sites.locks(sites.held(new_site)) == [7]
}

test "a node that two collections find unused is only handed out once" {
  var sites = Sites {}
  _ = sites.site(no_locks, 1, noon)
  for _ in 0..2 { sites.sweep(sites.no_survivors()) }
  first = sites.site(no_locks, 2, noon)
  second = sites.site(no_locks, 3, noon)

  expect sites.instruction(first) == 2 and sites.instruction(second) == 3
}

test "a node is marked as free from its collection until it's used again" {
  var sites = Sites {}
  held = sites.toggle(no_locks, 7)
  sites.sweep(sites.no_survivors())
  expect sites.nodes[NodeId(held)].is_free

  expect sites.toggle(no_locks, 8) == held
  expect not sites.nodes[NodeId(held)].is_free
}
