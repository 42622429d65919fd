// Catches up on the acquisitions that were put off while their locks' states were fetched.
part of detector

// Brings every thread's state up to date, for an event that may change it.
inline fn Detector.settle(edit self) {
  claim @is_same_as(old self) and @reserved.is_empty() and @runner == Runner {}
  claim @order().continues((old self).order())

  @runner = Runner {}
  if not @reserved.is_empty() { @acquire_reserved() }
}

fn Detector.acquire_reserved(edit self) {
  proved require @runner.number == threads.nobody
  claim @is_same_as(old self) and @reserved.is_empty() and @runner == old @runner
  claim @order().continues((old self).order())

  spec first = @order()
  spec ledger = @ledger()
  for done, (thread, lock) in @reserved {
    spec before = Order { threads: @threads, locks: @locks, relay: @relay }

    // The clocks stay in order, which is what makes the next lock's merge a whole one.
    invariant before.is_valid() and before.continues(first)
    invariant can_acquire(before, @reserved[done..])
    invariant has_acquired(before, first, @reserved[..done])

    edit state = @threads.running(thread) catch _ { panic("a join settles first") }
    @locks.acquire_reserved(thread, lock, edit state, edit @marks.sites)
    proof order.acquire_continues(
      before,
      Order { threads: @threads, locks: @locks, relay: @relay },
      slot_for(thread),
      lock,
    )
  }

  @reserved.clear()
  proof ledger_continues(ledger, @ledger())
  @collect_sites_if_due()
}
