// The paths that an access can take, quickest first. A plain access tries `try_quickly`, then
// `try_under_lock`, and then the full `check`. An atomic one always gets the full check.
part of detector

// Records an access and returns true, if it's one of the many that clearly can't race.
inline fn Detector.try_quickly(
  edit self,
  kind: Kind,
  thread: Thread,
  word: Word,
  instruction: Instruction,
) -> Bool {
  spec was = old self

  proved require is_plain(kind)
  claim if result {
    was.is_running(thread) and @has_handled(kind, thread, word, instruction, was)
  } else {
    @is_same_as(was)
  }

  slot = slot_for(thread)
  if thread.number != @runner.number or slot != @runner.slot { return false }
  mark = @runner.stencil.mark(instruction) else return false
  spec visit = @visit(kind, thread, word, instruction)
  proof stencil_is_true(@marks, visit.stamp, @runner.stencil, instruction)
  proof check_is_ready(@ledger(), visit, mark)
  if not @shadow.try_quickly(
    kind,
    word,
    slot,
    mark,
    proof_only(@clock_of(thread)),
    proof_only(@marks),
  ) {
    proof ledger_continues(was.ledger(), @ledger())
    return false
  }

  @visits = proof_only(@visits + [visit])
  proof plain_access_records(was.ledger(), @ledger(), was.ledger().check_of(visit, mark))
  proof access_continues(was.ledger(), @ledger(), visit, mark)
  proof now_is_new(@order(), slot)
  true
}

// Each kind of access has its own copy of the slower paths, which all of its callers share.
fn Detector.check_load(edit self, thread: Thread, word: Word, instruction: Instruction) {
  claim succeeds == (old self).is_running(thread)
  claim if fails {
    @is_same_as(old self)
  } else {
    @has_handled(:load, thread, word, instruction, old self)
  }

  if not @try_under_lock(:load, thread, word, instruction) {
    @check(:load, thread, word, instruction)
  }
}

fn Detector.check_store(edit self, thread: Thread, word: Word, instruction: Instruction) {
  claim succeeds == (old self).is_running(thread)
  claim if fails {
    @is_same_as(old self)
  } else {
    @has_handled(:store, thread, word, instruction, old self)
  }

  if not @try_under_lock(:store, thread, word, instruction) {
    @empty(word)
    @check(:store, thread, word, instruction)
  }
}

// Records an access and returns true, if its thread holds a lock and it's quick to see that it
// doesn't race.
inline fn Detector.try_under_lock(
  edit self,
  kind: Kind,
  thread: Thread,
  word: Word,
  instruction: Instruction,
) -> Bool {
  spec was = old self

  proved require is_plain(kind)
  claim succeeds == was.is_running(thread)
  claim if succeeds and result {
    @has_handled(kind, thread, word, instruction, was)
  } else {
    @is_same_as(was) and @reserved.is_empty()
  }

  if not @reserved.is_empty() {
    // A lock and the word that it guards are both likely to be far away, so fetch them together.
    @shadow.prepare_for(word)
    @acquire_reserved()
  }

  spec settled = self
  state = @threads.running(thread)
  if state.holding.name == no_locks { return false }
  stencil = @marks.stencil(state.clock.now) else return false
  trace = locked_trace(stencil.mark(instruction) else return false, state.holding.name)
  spec visit = @visit(kind, thread, word, instruction)
  proof stencil_is_true(@marks, visit.stamp, stencil, instruction)
  proof check_is_ready(@ledger(), visit, trace.mark)
  if not @shadow.try_in_order(kind, word, trace, state.clock, proof_only(@marks)) { return false }

  @visits = proof_only(@visits + [visit])
  proof plain_access_records(
    settled.ledger(),
    @ledger(),
    settled.ledger().check_of(visit, trace.mark),
  )
  proof now_is_new(@order(), slot_for(thread))
  proof access_continues(settled.ledger(), @ledger(), visit, trace.mark)
  prove @has_handled(kind, thread, word, instruction, settled)
  true
}

// Takes in what the word carries, checks the access, and then publishes.
inline fn Detector.access_atomically(
  edit self,
  kind: Kind,
  thread: Thread,
  word: Word,
  instruction: Instruction,
  ordering: Ordering,
) {
  spec was = old self

  proved require not is_plain(kind)
  proved require (writes(kind) or not releases(ordering))
    and (kind != :atomic_store or not acquires(ordering))
  claim succeeds == was.is_running(thread)
  claim if fails {
    @is_same_as(was)
  } else {
    @has_handled_atomic(kind, thread, word, instruction, ordering, was)
  }

  _ = @threads.running(thread)
  @settle()
  if kind == :atomic_store { @empty(word) } else { @receive(thread, word, ordering) }
  @check(kind, thread, word, instruction)
  if kind.writes { @publish(thread, word, ordering) }
}

// Checks and records any access, once no lock is reserved. It's inline so that each kind only pays
// for its own branches.
inline fn Detector.check(
  edit self,
  kind: Kind,
  thread: Thread,
  word: Word,
  instruction: Instruction,
) {
  spec was = old self

  proved require @is_running(thread) and @reserved.is_empty()
  proved require is_plain(kind) or @is_settled_for(thread)
  claim succeeds and @has_checked(kind, thread, word, instruction, was)
  claim is_plain(kind) or (@is_settled_for(thread) and @shadow.is_watched(word))

  spec visit = @visit(kind, thread, word, instruction)
  state = @threads.running(thread)
  trace = @marks.trace(state.clock.now, state.holding.name, instruction)
  proof ledger_continues(was.ledger(), @ledger())
  prove @findings.is_spelled_by(@marks.sites)
  spec before = @ledger()
  spec check = before.check_of(visit, trace.mark)
  prove before.is_next(visit, trace.mark) and slot_of(visit.stamp) == slot_for(thread)
  if kind.is_atomic {
    since = @threads.first_stamp_of(thread)
    @shadow.check_atomic(kind, word, state.clock, @marks, edit @rivals)
    @atomics.record(kind, word, since, trace, @marks, proof_only(check), proof_only(visit))
  } else {
    proof check_is_ready(before, visit, trace.mark)
    if state.holding.name == no_locks and @marks.stencil(state.clock.now) is some(stencil) {
      @runner = Runner { number: thread.number, slot: slot_for(thread), stencil }
    }

    if kind == :load {
      @shadow.load(word, trace, state.clock, @marks, edit @rivals)
    } else {
      @shadow.store(word, trace, state.clock, @marks, edit @rivals)
    }

    if not @atomics.is_empty() {
      @atomics.check(kind, word, state.clock, @marks, edit @rivals)
    }
  }

  spec rivals = @rivals
  prove @shadow.keeps_watch(was.shadow)
  prove every rival in rivals { before.has_rival(check, rival.kind, rival.trace.mark) }
  prove if rivals.is_empty() { before.passes(check) }
  if not @rivals.is_empty() {
    report(edit @findings, word, Rival { kind, trace }, @rivals, @threads, @marks)
    @rivals.clear()
  }

  @visits = proof_only(@visits + [visit])
  proof if is_plain(kind) {
    plain_access_records(before, @ledger(), check)
  } else {
    atomic_access_records(before, @ledger(), check)
  }

  proof access_continues(before, @ledger(), visit, trace.mark)
  prove @findings.is_spelled_by(@marks.sites)
  proof access_is_judged(was, self, visit, trace, rivals)
  @collect_sites_if_due()
}
