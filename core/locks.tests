import ./threads { Threads, main_thread }

test "every lock keeps its state as the table grows" (others: List<Lock>) {
  var locks = Locks.new(), threads = Threads.new(), sites = Sites.new()
  stranger = threads.start(main_thread)
  all_locks = Set.of([Lock(0), Lock.max_value()] + others).keys()
  for lock in all_locks {
    locks.acquire(main_thread, lock, edit threads.running(main_thread), edit sites)
  }

  expect sites.locks(threads.running(main_thread).holding.name) == all_locks
  for lock in reverse all_locks {
    expect not locks.reserve(lock)
    expect locks.acquire(
      stranger,
      lock,
      edit threads.running(stranger),
      edit sites,
    ) fails Refusal.held_by_other(lock, main_thread)
    locks.release(main_thread, lock, edit threads.running(main_thread), edit sites)
  }

  expect locks.claims.all(count => count == 0)
}
