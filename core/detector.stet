// Checks each event, and hands it to the threads, the locks or the words that it concerns.
//
// This is in core/ so that each function with a `proved require` can be `internal`. If one were
// `pub`, the first release of every program that imports the package would prove it all again.
part rules, proofs/detector, proofs/free

import ./atomics { Atomics, Time, is_running_since }
import ./block { Block, Free, Freer, Span }
import ./clock { Clock, Slot, Stamp, before_all, slot_of }
import ./findings {
  Clash, Findings, Instruction, Kind, Lock, Outline, Party, Race, Side, Word, is_between,
  outline_of,
}
import ./locks { Locks }
import ./marks { Mark, Marks, Stencil, Trace, blank_stencil, locked_trace, stencil_is_true }
import ./order { Order, now_is_new }
import ./refusal { Refusal }
import ./relay { Ordering, Place, Relay }
import ./shadow { Check, Rival, Shadow, same_marks_suit }
import ./sites { Held, held_on, no_locks }
import ./threads { Thread, Threads, main_thread, slot_for }

// The thread that made the last access, while it holds no locks and its stamp is the same. Its next
// accesses can then skip the table of threads.
type Runner { number: Int = threads.nobody, slot: Slot = 0, stencil: Stencil = blank_stencil }

pub type Detector {
  runner: Runner = Runner {},
  threads: Threads = Threads.new(),
  locks: Locks = Locks.new(),
  relay: Relay = Relay.new(),
  shadow: Shadow = Shadow.new(),
  atomics: Atomics = Atomics.new(),
  marks: Marks = Marks.new(),
  findings: Findings = Findings.new(),

  // Acquisitions that can't be refused, and are put off while their locks' states are fetched.
  // There is no runner while this has any.
  reserved: List<(Thread, Lock)> = [],

  // What the current access races with. This is empty between calls.
  rivals: List<Rival> = [],

  // Every access so far, but for those that a free has ended.
  visits: ProofOnly<List<Visit>> = proof_only([]),
}
  claim @ledger().is_valid()
  claim can_acquire(@order(), @reserved)
  claim @has_valid_runner()
  claim @has_valid_fences()
  claim @ledger().memory().watches_atomics()
  claim @rivals.is_empty()
  claim @findings.is_spelled_by(@marks.sites)

pub fn Detector.new() -> Detector {
  claim result.visits.is_empty()
    and result.races().is_empty()
    and every word: Word { result.first_on(word) is none }
  claim every thread: Thread { result.is_running(thread) == (thread == main_thread) }
  claim every thread: Thread {
    every lock: Lock { result.holds(thread, lock) == 0 }
  }

  Detector {}
}

// Records that a thread has read a word.
pub inline fn Detector.load(edit self, thread: Thread, word: Word, instruction: Instruction)
    fails Refusal {
  claim succeeds == (old self).is_running(thread)
  claim if fails {
    @is_same_as(old self)
  } else {
    @has_handled(:load, thread, word, instruction, old self)
  }

  if not @try_quickly(:load, thread, word, instruction) { @check_load(thread, word, instruction) }
}

// Records that a thread has written a word.
pub inline fn Detector.store(edit self, thread: Thread, word: Word, instruction: Instruction)
    fails Refusal {
  claim succeeds == (old self).is_running(thread)
  claim if fails {
    @is_same_as(old self)
  } else {
    @has_handled(:store, thread, word, instruction, old self)
  }

  if not @try_quickly(:store, thread, word, instruction) { @check_store(thread, word, instruction) }
}

// Records that a thread has read a word atomically. A load can't release.
pub fn Detector.atomic_load(
  edit self,
  thread: Thread,
  word: Word,
  instruction: Instruction,
  ordering: Ordering,
) fails Refusal {
  claim succeeds == ((old self).is_running(thread) and not releases(ordering))
  claim if fails {
    @is_same_as(old self)
  } else {
    @has_handled_atomic(:atomic_load, thread, word, instruction, ordering, old self)
  }

  if ordering.releases { fail Refusal.load_releases }
  @access_atomically(:atomic_load, thread, word, instruction, ordering)
}

// Records that a thread has written a word atomically. A store can't acquire.
pub fn Detector.atomic_store(
  edit self,
  thread: Thread,
  word: Word,
  instruction: Instruction,
  ordering: Ordering,
) fails Refusal {
  claim succeeds == ((old self).is_running(thread) and not acquires(ordering))
  claim if fails {
    @is_same_as(old self)
  } else {
    @has_handled_atomic(:atomic_store, thread, word, instruction, ordering, old self)
  }

  if ordering.acquires { fail Refusal.store_acquires }
  @access_atomically(:atomic_store, thread, word, instruction, ordering)
}

// Records that a thread has read a word and written it, in one atomic step.
pub fn Detector.atomic_update(
  edit self,
  thread: Thread,
  word: Word,
  instruction: Instruction,
  ordering: Ordering,
) fails Refusal {
  claim succeeds == (old self).is_running(thread)
  claim if fails {
    @is_same_as(old self)
  } else {
    @has_handled_atomic(:atomic_update, thread, word, instruction, ordering, old self)
  }

  @access_atomically(:atomic_update, thread, word, instruction, ordering)
}

// Records that a thread has passed a fence, which can't be relaxed.
pub fn Detector.fence(edit self, thread: Thread, ordering: Ordering) fails Refusal {
  spec was = old self

  claim succeeds == (was.is_running(thread) and ordering != :relaxed)
  claim if fails { @is_same_as(was) } else { @has_fenced(thread, ordering, was) }
  claim @keeps_locks(was) and @keeps_history(was)

  if ordering == :relaxed { fail Refusal.relaxed_fence }
  _ = @threads.running(thread)
  @settle()
  if ordering.acquires { @acquire_fence(thread) }
  if ordering.releases { @release_fence(thread) }
}

// Records that a thread has got a lock, which is when its wait ends and not when it begins. The
// holder may acquire a lock again, and then has to release it as many times.
pub fn Detector.acquire(edit self, thread: Thread, lock: Lock) fails Refusal {
  spec was = old self

  claim fails == (not was.is_running(thread) or was.is_held_by_other(thread, lock))
  claim if fails { @is_same_as(was) } else { @changes_holds(thread, lock, 1, was) }

  // The thread now comes after the lock's releases too.
  claim if succeeds {
    every visit in @visits {
      @is_after(thread, visit) == (was.is_after(thread, visit) or was.hands_on(lock, visit))
    }
  }

  claim every other: Thread { other == thread or @keeps_thread(other, was) }
  claim every other: Lock { @keeps_releases(other, was) }
  claim @is_running(thread) == was.is_running(thread) and @keeps_places(was) and @keeps_history(was)

  _ = @threads.running(thread)
  @runner = Runner {}
  if @locks.reserve(lock) {
    @reserved.push((thread, lock))
    prove @order().is_valid()
    prove can_acquire(@order(), @reserved)
    prove @order().continues(was.order())
    proof ledger_continues(was.ledger(), @ledger())
    prove not was.is_held_by_other(thread, lock)
    return
  }

  prove @is_same_as(was)
  @settle()
  prove @is_same_as(was)
  spec settled = self
  spec before = @order()
  prove before.is_valid() and before.threads.admits(before.released(lock))
  prove @clock_of(thread).can_merge(before.released(lock))
  spec holder = before.locks.state_of(lock).holder
  prove was.holds(holder, lock) == settled.holds(holder, lock) == before.locks.state_of(lock).depth
  prove was.is_held_by_other(thread, lock) == (was.holds(holder, lock) != 0 and holder != thread)
  @locks.acquire(thread, lock, edit @threads.running(thread), edit @marks.sites)
  proof if before.locks.state_of(lock).depth == 0 {
    order.acquire_continues(before, @order(), slot_for(thread), lock)
  } else {
    order.recount_continues(before, @order(), slot_for(thread), lock)
  }

  prove @order().is_valid() and @order().continues(before)
  prove @marks.extends(settled.marks)
  proof ledger_continues(settled.ledger(), @ledger())
  prove @changes_holds(thread, lock, 1, settled)
  prove every other: Lock { @keeps_releases(other, settled) }
  prove every other: Thread { other == thread or @keeps_thread(other, settled) }
  prove every visit in @visits {
    @is_after(thread, visit) == (settled.is_after(thread, visit) or settled.hands_on(lock, visit))
  }

  @collect_sites_if_due()
}

// Records that a thread has let go of a lock. It may release its locks in any order.
pub fn Detector.release(edit self, thread: Thread, lock: Lock) fails Refusal {
  spec was = old self

  claim fails == (not was.is_running(thread) or was.holds(thread, lock) == 0)
  claim if fails { @is_same_as(was) } else { @changes_holds(thread, lock, -1, was) }

  // The last release adds all that the thread comes after to what the lock hands on.
  claim if succeeds and was.holds(thread, lock) == 1 {
    every visit in @visits {
      @hands_on(lock, visit) == (was.hands_on(lock, visit) or was.is_after(thread, visit))
    }
  } else {
    @keeps_releases(lock, was)
  }

  claim every other: Lock { other == lock or @keeps_releases(other, was) }
  claim @keeps_threads(was) and @keeps_places(was) and @keeps_history(was)

  @settle()
  spec settled = self
  spec before = @order()
  @locks.release(thread, lock, edit @threads.running(thread), edit @marks.sites)
  proof if before.locks.state_of(lock).depth == 1 {
    order.release_continues(before, @order(), slot_for(thread), lock)
  } else {
    order.recount_continues(before, @order(), slot_for(thread), lock)
  }

  prove @marks.extends(settled.marks)
  proof ledger_continues(settled.ledger(), @ledger())
  prove was.holds(thread, lock) == settled.holds(thread, lock)
  prove was.holds(thread, lock) == before.locks.state_of(lock).depth
  prove @keeps_threads(settled)

  prove if was.holds(thread, lock) == 1 {
    every visit in @visits {
      @hands_on(lock, visit) == (settled.hands_on(lock, visit) or settled.is_after(thread, visit))
    }
  }

  @collect_sites_if_due()
}

// Records that `parent` has started a thread, and returns the new thread.
pub fn Detector.start(edit self, parent: Thread) -> Thread fails Refusal {
  spec was = old self

  claim if not was.is_running(parent) { fails }
  claim if was.is_running(parent) and was.threads.has_room_for(parent) { succeeds }
  claim if fails { @is_same_as(was) }

  // The child comes after what its parent does and no more, even if its slot has been used before.
  claim if succeeds {
    @is_running(result)
      and not was.is_running(result)
      and (every visit in @visits { @is_after(result, visit) == was.is_after(parent, visit) })
      and every other: Thread { other == result or @keeps_thread(other, was) }
  }

  // It has made no release fence, and nothing awaits its acquire fence.
  claim if succeeds {
    every visit in @visits {
      not @carries(released_by(result), visit) and not @carries(awaited_by(result), visit)
    }
  }

  claim @keeps_locks(was) and @keeps_places(was) and @keeps_history(was)

  @settle()
  spec settled = self
  spec before = @ledger()
  child = @threads.start(parent)
  proof order.start_continues(before.order, @order(), slot_for(parent), slot_for(child))
  proof ledger_continues(before, @ledger())

  // No access so far has one of the child's own stamps.
  prove every visit in @visits {
    @clock_of(child).knows(visit.stamp) == settled.clock_of(parent).knows(visit.stamp)
      and settled.is_after(parent, visit) == was.is_after(parent, visit)
  }

  child
}

// Records that `waiter` has waited for `finished` to end. A thread can be joined once, and can do
// nothing afterward.
pub fn Detector.join(edit self, waiter: Thread, finished: Thread) fails Refusal {
  spec was = old self

  claim succeeds == (was.is_running(waiter) and was.is_running(finished) and waiter != finished)
  claim if fails { @is_same_as(was) }

  // The waiter alone now comes after all that the finished thread did.
  claim if succeeds {
    @is_running(waiter)
      and not @is_running(finished)
      and (every visit in @visits {
        @is_after(waiter, visit) == (was.is_after(waiter, visit) or was.is_after(finished, visit))
      })
      and every other: Thread {
        other == waiter or other == finished or @keeps_thread(other, was)
      }
  }

  // The finished thread's fences go to nobody.
  claim every place: Place {
    place == released_by(finished)
      or place == awaited_by(finished)
      or every visit in @visits { @carries(place, visit) == was.carries(place, visit) }
  }

  claim @keeps_locks(was) and @keeps_history(was)

  @settle()
  spec before = @ledger()
  @threads.join(waiter, finished)
  spec joined = Ledger { ..before, order: Order { ..before.order, threads: @threads } }
  proof order.join_continues(before.order, joined.order, slot_for(waiter), slot_for(finished))
  proof ledger_continues(before, joined)
  @relay.vacate(slot_for(finished))
  proof order.emptying_continues(joined.order, @order())
  proof ledger_continues(joined, @ledger())
}

// Records that a thread has handed back `count` words, from `first` on. That ends the accesses to
// them that the thread comes after, and the atomic writes that it has since read, with their
// threads' earlier atomic loads. Any other can still race with the block's next user.
pub fn Detector.free(edit self, thread: Thread, first: Word, count: u64) fails Refusal {
  spec was = old self

  claim succeeds == (was.is_running(thread) and first + count <= 1 << 64)
  claim if fails { @is_same_as(was) } else { @has_freed(thread, first, count, was) }

  // Reports only name accesses that are in the history, so none can name the thread's old ones.
  claim if succeeds {
    every visit in @visits {
      visit.thread != thread or not is_in_block(visit.word, first, count)
    }
  }

  // It hides no race with a plain access, or with one that its thread had no way to know of.
  claim every visit in was.visits {
    @visits.has(visit)
      or was.is_after(thread, visit)
      or (not is_plain(visit.kind) and any read in was.atomics.log {
        reads(read, thread, visit.word) and read.time > visit.time
      })
  }

  _ = @threads.running(thread)
  if count == 0 { return }
  last = first.checked_add(count - 1) else fail Refusal.past_last_word(first, count)

  @settle()
  spec settled = self
  freer = Freer {
    clock: @threads.running(thread).clock,
    since: @threads.first_stamp_of(thread),
    thread: proof_only(thread),
  }

  spec free = Free {
    first: Int(first),
    end: Int(first) + Int(count),
    clock: freer.clock,
    marks: @marks,
  }

  free_block(Block { first, last }, freer, @marks, edit @shadow, edit @atomics, edit @relay)
  @visits = proof_only(@visits.filter(visit => not is_ended(visit, free, thread, @atomics.log)))
  proof free_continues(settled.ledger(), @ledger(), thread, free)
  prove every visit in was.visits {
    is_ended(visit, free, thread, @atomics.log)
      == (is_in_block(visit.word, first, count)
        and (was.is_after(thread, visit) or has_since_read(was.atomics.log, thread, visit)))
  }
}

// Returns one race for each pair of instructions, in the order that they were found.
pub fn Detector.races(self) -> [Race] { @findings.races }

// The list has no pair twice, and has the pair of each word's first race. These aren't claims of
// `races` itself, since they would then slow every proof that mentions it.
internal proof fn pairs_are_listed_once(detector: Detector) {
  races = detector.races()

  claim every i, race in races {
    every j in 0..i {
      not is_between(races[j], race.earlier.instruction, race.later.instruction)
    }
  }

  claim every word: Word {
    if detector.first_on(word) is some(clash) {
      any race in races {
        is_between(race, clash.earlier.instruction, clash.later.instruction)
      }
    }
  }
}

// Returns a word's first race, even if `races` lists its pair of instructions under another word.
pub fn Detector.first_race(self, word: Word) -> Race? {
  claim if @first_on(word) is some(clash) {
    result is some(race)
      and outline_of(race) == clash.outline()
      and race.earlier.locks == held_on(clash.earlier.path)
      and race.later.locks == held_on(clash.later.path)
  } else {
    result is none
  }

  @findings.first_by_word.get(word).map(clash => clash.race(@marks.sites))
}

// Every event claims to leave `first_on` as it was for a word that has had a race. So `first_race`
// goes on giving the same answer, with the same lists of locks.
internal proof fn first_race_never_changes(before: Detector, after: Detector, word: Word) {
  require after.first_on(word) == before.first_on(word)
  claim if before.first_race(word) returns first {
    if after.first_race(word) returns again { again == first }
  }
}

// Returns every word that has had a race, in the order of their first races.
pub fn Detector.racy_words(self) -> List<Word> {
  claim every word: Word { result.has(word) == (@first_on(word) is not none) }

  @findings.first_by_word.keys()
}

// Returns how many words are being read by unordered threads, and so keep a timestamp for each.
pub fn Detector.shared_word_count(self) -> Int { @shadow.shared_word_count() }

// Records an access and returns true, if it's one of the many that clearly can't race.
inline fn Detector.try_quickly(
  edit self,
  kind: Kind,
  thread: Thread,
  word: Word,
  instruction: Instruction,
) -> Bool {
  spec was = old self

  proved require is_plain(kind)
  claim if result {
    was.is_running(thread) and @has_handled(kind, thread, word, instruction, was)
  } else {
    @is_same_as(was)
  }

  slot = slot_for(thread)
  if thread.number != @runner.number or slot != @runner.slot { return false }
  mark = @runner.stencil.mark(instruction) else return false
  spec visit = @visit(kind, thread, word, instruction)
  proof stencil_is_true(@marks, visit.stamp, @runner.stencil, instruction)
  proof check_is_ready(@ledger(), visit, mark)
  if not @shadow.try_quickly(
    kind,
    word,
    slot,
    mark,
    proof_only(@clock_of(thread)),
    proof_only(@marks),
  ) {
    proof ledger_continues(was.ledger(), @ledger())
    return false
  }

  @visits = proof_only(@visits + [visit])
  proof plain_access_records(was.ledger(), @ledger(), was.ledger().check_of(visit, mark))
  proof access_continues(was.ledger(), @ledger(), visit, mark)
  proof now_is_new(@order(), slot)
  true
}

// Each kind of access has its own copy of `try_under_lock`, which all of its callers share.
fn Detector.check_load(edit self, thread: Thread, word: Word, instruction: Instruction) {
  claim succeeds == (old self).is_running(thread)
  claim if fails {
    @is_same_as(old self)
  } else {
    @has_handled(:load, thread, word, instruction, old self)
  }

  if not @try_under_lock(:load, thread, word, instruction) {
    @check(:load, thread, word, instruction)
  }
}

fn Detector.check_store(edit self, thread: Thread, word: Word, instruction: Instruction) {
  claim succeeds == (old self).is_running(thread)
  claim if fails {
    @is_same_as(old self)
  } else {
    @has_handled(:store, thread, word, instruction, old self)
  }

  if not @try_under_lock(:store, thread, word, instruction) {
    @empty(word)
    @check(:store, thread, word, instruction)
  }
}

// Records an access and returns true, if its thread holds a lock and it's quick to see that it
// doesn't race.
inline fn Detector.try_under_lock(
  edit self,
  kind: Kind,
  thread: Thread,
  word: Word,
  instruction: Instruction,
) -> Bool {
  spec was = old self

  proved require is_plain(kind)
  claim succeeds == was.is_running(thread)
  claim if succeeds and result {
    @has_handled(kind, thread, word, instruction, was)
  } else {
    @is_same_as(was) and @reserved.is_empty()
  }

  if not @reserved.is_empty() {
    // A lock and the word that it guards are both likely to be far away, so fetch them together.
    @shadow.prepare_for(word)
    @acquire_reserved()
  }

  spec settled = self
  state = @threads.running(thread)
  if state.holding.name == no_locks { return false }
  stencil = @marks.stencil(state.clock.now) else return false
  trace = locked_trace(stencil.mark(instruction) else return false, state.holding.name)
  spec visit = @visit(kind, thread, word, instruction)
  proof stencil_is_true(@marks, visit.stamp, stencil, instruction)
  proof check_is_ready(@ledger(), visit, trace.mark)
  if not @shadow.try_in_order(kind, word, trace, state.clock, proof_only(@marks)) { return false }

  @visits = proof_only(@visits + [visit])
  proof plain_access_records(
    settled.ledger(),
    @ledger(),
    settled.ledger().check_of(visit, trace.mark),
  )
  proof now_is_new(@order(), slot_for(thread))
  proof access_continues(settled.ledger(), @ledger(), visit, trace.mark)
  prove @has_handled(kind, thread, word, instruction, settled)
  true
}

fn Detector.access_atomically(
  edit self,
  kind: Kind,
  thread: Thread,
  word: Word,
  instruction: Instruction,
  ordering: Ordering,
) {
  spec was = old self

  proved require not is_plain(kind)
  proved require (writes(kind) or not releases(ordering))
    and (kind != :atomic_store or not acquires(ordering))
  claim succeeds == was.is_running(thread)
  claim if fails {
    @is_same_as(was)
  } else {
    @has_handled_atomic(kind, thread, word, instruction, ordering, was)
  }

  _ = @threads.running(thread)
  @settle()
  if kind == :atomic_store { @empty(word) } else { @receive(thread, word, ordering) }
  @check_atomic(kind, thread, word, instruction)
  if kind.writes { @publish(thread, word, ordering) }
}

// Does for an atomic access what `check` does for a plain one.
fn Detector.check_atomic(
  edit self,
  kind: Kind,
  thread: Thread,
  word: Word,
  instruction: Instruction,
) {
  spec was = old self

  proved require @is_settled_for(thread) and not is_plain(kind)
  claim succeeds and @has_checked(kind, thread, word, instruction, was)
  claim @is_settled_for(thread) and @shadow.is_watched(word)

  spec visit = @visit(kind, thread, word, instruction)
  state = @threads.running(thread)
  trace = @marks.trace(state.clock.now, state.holding.name, instruction)
  proof ledger_continues(was.ledger(), @ledger())
  spec before = @ledger()
  spec check = before.check_of(visit, trace.mark)
  prove before.is_next(visit, trace.mark) and slot_of(visit.stamp) == slot_for(thread)
  @shadow.check_atomic(kind, word, state.clock, @marks, edit @rivals)
  @atomics.record(
    kind,
    word,
    @threads.first_stamp_of(thread),
    trace,
    @marks,
    proof_only(check),
    proof_only(visit),
  )

  spec rivals = @rivals
  prove @shadow.keeps_watch(was.shadow)
  prove every rival in rivals { before.has_rival(check, rival.kind, rival.trace.mark) }
  prove if rivals.is_empty() { before.passes(check) }
  if not @rivals.is_empty() {
    report(edit @findings, word, Rival { kind, trace }, @rivals, @threads, @marks)
    @rivals.clear()
  }

  @visits = proof_only(@visits + [visit])
  proof atomic_access_records(before, @ledger(), check)
  proof access_continues(before, @ledger(), visit, trace.mark)
  prove @findings.is_spelled_by(@marks.sites)
  proof access_is_judged(was, self, visit, trace, rivals)
  @collect_sites_if_due()
}

// The next five each take one of the Relay's steps, and say what it does to the order.
inline fn Detector.empty(edit self, word: Word) {
  spec was = old self

  claim identical(self, Detector { ..was, relay: @relay })
  claim every place: Place {
    every visit in @visits {
      @carries(place, visit) == (was.carries(place, visit) and place != :word(word))
    }
  }

  @relay.empty(word)
  proof order.emptying_continues(was.order(), @order())
  proof ledger_continues(was.ledger(), @ledger())
}

fn Detector.receive(edit self, thread: Thread, word: Word, ordering: Ordering) {
  spec was = old self
  spec source = Place.word(word)

  proved require @is_settled_for(thread)
  claim succeeds and @only_reorders(thread, was)
  claim every visit in @visits {
    @is_after(thread, visit)
        == (was.is_after(thread, visit) or (acquires(ordering) and was.carries(source, visit)))
      and every place: Place {
        is_target = place == awaited_by(thread) and not acquires(ordering)
        @carries(place, visit)
          == (was.carries(place, visit) or (is_target and was.carries(source, visit)))
      }
  }

  @relay.receive(word, ordering, edit @threads.running(thread).clock)
  proof if ordering.acquires {
    order.taking_continues(was.order(), @order(), slot_for(thread), source)
  } else {
    order.passing_continues(was.order(), @order(), slot_for(thread), source, awaited_by(thread))
  }

  proof ledger_continues(was.ledger(), @ledger())
}

fn Detector.publish(edit self, thread: Thread, word: Word, ordering: Ordering) {
  spec was = old self
  spec target = Place.word(word)

  proved require @is_settled_for(thread) and @shadow.is_watched(word)
  claim succeeds and @only_reorders(thread, was) and @keeps_thread(thread, was)
  claim every place: Place {
    every visit in @visits {
      @carries(place, visit)
        == (was.carries(place, visit)
          or (place == target and was.publishes(thread, ordering, visit)))
    }
  }

  @relay.publish(word, ordering, edit @threads.running(thread).clock)
  proof if ordering.releases {
    order.giving_continues(was.order(), @order(), slot_for(thread), target)
  } else {
    order.passing_continues(was.order(), @order(), slot_for(thread), released_by(thread), target)
  }

  proof ledger_continues(was.ledger(), @ledger())
}

fn Detector.acquire_fence(edit self, thread: Thread) {
  spec was = old self

  proved require @is_settled_for(thread)
  claim succeeds and @only_reorders(thread, was) and @has_fenced(thread, :acquire, was)

  @relay.acquire_fence(edit @threads.running(thread).clock)
  spec taken = Ledger { ..was.ledger(), order: Order { ..was.order(), threads: @threads } }
  proof order.taking_continues(was.order(), taken.order, slot_for(thread), awaited_by(thread))
  proof ledger_continues(was.ledger(), taken)
  proof order.emptying_continues(taken.order, @order())
  proof ledger_continues(taken, @ledger())
}

fn Detector.release_fence(edit self, thread: Thread) {
  spec was = old self

  proved require @is_settled_for(thread)
  claim succeeds and @only_reorders(thread, was) and @has_fenced(thread, :release, was)

  @relay.release_fence(edit @threads.running(thread).clock)
  proof order.giving_continues(was.order(), @order(), slot_for(thread), released_by(thread))
  proof ledger_continues(was.ledger(), @ledger())
}

// Checks and records any plain access, once no lock is reserved.
fn Detector.check(edit self, kind: Kind, thread: Thread, word: Word, instruction: Instruction) {
  spec was = old self

  proved require @is_running(thread) and @reserved.is_empty() and is_plain(kind)
  claim succeeds and @has_checked(kind, thread, word, instruction, was)

  spec visit = @visit(kind, thread, word, instruction)
  state = @threads.running(thread)
  trace = @marks.trace(state.clock.now, state.holding.name, instruction)
  proof ledger_continues(was.ledger(), @ledger())
  prove @findings.is_spelled_by(@marks.sites)
  spec before = @ledger()
  spec check = before.check_of(visit, trace.mark)
  proof check_is_ready(before, visit, trace.mark)
  if state.holding.name == no_locks and @marks.stencil(state.clock.now) is some(stencil) {
    @runner = Runner { number: thread.number, slot: slot_for(thread), stencil }
  }

  if kind == :load {
    @shadow.load(word, trace, state.clock, @marks, edit @rivals)
  } else {
    @shadow.store(word, trace, state.clock, @marks, edit @rivals)
  }

  if not @atomics.is_empty() {
    @atomics.check(kind, word, state.clock, @marks, edit @rivals)
  }

  spec rivals = @rivals
  prove @shadow.keeps_watch(was.shadow)
  prove every rival in rivals { before.has_rival(check, rival.kind, rival.trace.mark) }
  prove if rivals.is_empty() { before.passes(check) }
  if not @rivals.is_empty() {
    report(edit @findings, word, Rival { kind, trace }, @rivals, @threads, @marks)
    @rivals.clear()
  }

  @visits = proof_only(@visits + [visit])
  proof plain_access_records(before, @ledger(), check)
  proof access_continues(before, @ledger(), visit, trace.mark)
  prove @findings.is_spelled_by(@marks.sites)
  proof access_is_judged(was, self, visit, trace, rivals)
  @collect_sites_if_due()
}

// Brings every thread's state up to date, for an event that may change it.
inline fn Detector.settle(edit self) {
  claim @is_same_as(old self) and @reserved.is_empty() and @runner == Runner {}
  claim @order().continues((old self).order())

  @runner = Runner {}
  if not @reserved.is_empty() { @acquire_reserved() }
}

fn Detector.acquire_reserved(edit self) {
  proved require @runner.number == threads.nobody
  claim @is_same_as(old self) and @reserved.is_empty() and @runner == old @runner
  claim @order().continues((old self).order())

  spec first = @order()
  spec ledger = @ledger()
  for done, (thread, lock) in @reserved {
    spec before = Order { threads: @threads, locks: @locks, relay: @relay }

    // The clocks stay in order, which is what makes the next lock's merge a whole one.
    invariant before.is_valid() and before.continues(first)
    invariant can_acquire(before, @reserved[done..])
    invariant has_acquired(before, first, @reserved[..done])

    edit state = @threads.running(thread) catch _ { panic("a join settles first") }
    @locks.acquire_reserved(thread, lock, edit state, edit @marks.sites)
    proof order.acquire_continues(
      before,
      Order { threads: @threads, locks: @locks, relay: @relay },
      slot_for(thread),
      lock,
    )
  }

  @reserved.clear()
  proof ledger_continues(ledger, @ledger())
  @collect_sites_if_due()
}

// Empties a block's words, and has them forget the accesses that its free ends. It skips unused
// pages.
fn free_block(
  block: Block,
  freer: Freer,
  marks: Marks,
  edit shadow: Shadow,
  edit atomics: Atomics,
  edit relay: Relay,
) {
  spec thread = freer.thread
  spec was = Memory { shadow: old shadow, atomics: old atomics, relay: old relay }
  spec free = Free { first: Int(block.first), end: Int(block.last) + 1, clock: freer.clock, marks }

  proved require Memory { shadow, atomics, relay }.is_valid(marks)
  proved require is_running_since(atomics.log, thread, freer.since)
  claim Memory { shadow, atomics, relay }.has_freed(free, thread, was)

  var next = block.first
  loop {
    // The words before `next` have been freed, and the rest are as they were.
    invariant block.first <= next <= block.last
      and Memory { shadow, atomics, relay }.has_freed(Free { ..free, end: Int(next) }, thread, was)

    spec before = Memory { shadow, atomics, relay }
    found = shadow.next_in_use(next, proof_only(marks))
    spec searched = Memory { shadow, atomics, relay }
    spec skipped = min(Int(found else block.last) + Int(found is none), free.end)
    proof unused_words_are_freed(
      before,
      searched,
      Free { ..free, first: Int(next), end: skipped },
      thread,
    )
    proof frees_add_up(was, before, searched, Free { ..free, end: skipped }, thread, Int(next))
    span = block.span_from(found else return) else return
    free_span(span, freer, marks, edit shadow, edit atomics, edit relay)
    proof frees_add_up(
      was,
      searched,
      Memory { shadow, atomics, relay },
      Free { ..free, end: skipped + span.size },
      thread,
      skipped,
    )
    if span.last() == block.last { return }
    next = span.last() + 1
  }
}

// Does the same in one page that's in use, and retires the page if that leaves nothing in it.
fn free_span(
  span: Span,
  freer: Freer,
  marks: Marks,
  edit shadow: Shadow,
  edit atomics: Atomics,
  edit relay: Relay,
) {
  spec thread = freer.thread
  spec was = Memory { shadow: old shadow, atomics: old atomics, relay: old relay }
  spec free = span.free(span.size, freer.clock, marks)

  proved require Memory { shadow, atomics, relay }.is_valid(marks) and shadow.is_in_use(span.first)
  proved require is_running_since(atomics.log, thread, freer.since)
  claim Memory { shadow, atomics, relay }.has_freed(free, thread, was)

  is_watched = shadow.watches(span.first)
  prove every word: Word {
    if span.has(word) { was.shadow.is_watched(word) == is_watched }
  }

  proof same_marks_suit(was.shadow, shadow, marks)
  var is_blank = shadow.free(span, freer.clock, marks)
  prove shadow.has_freed(free, was.shadow)
  if is_watched {
    if not atomics.free(span, freer, marks) { is_blank = false }
    relay.free(span)
  }

  prove atomics.has_freed(free, thread, was.atomics)
  prove relay.has_freed(free.first, free.end, was.relay)
  prove Memory { shadow, atomics, relay }.has_freed(free, thread, was)
  if is_blank and span.is_whole_page() { shadow.retire(span.first, proof_only(marks)) }
}

// Files a race between the current access and each of its rivals.
fn report(
  edit findings: Findings,
  word: Word,
  current: Rival,
  rivals: [Rival],
  threads: Threads,
  marks: Marks,
) {
  proved require threads.is_tidy()
  claim has_filed(findings, old findings, word, current, rivals, threads, marks)
  claim if (old findings).is_spelled_by(marks.sites) { findings.is_spelled_by(marks.sites) }

  instruction = marks.instruction(current.trace.mark)
  for done, rival in rivals {
    invariant has_filed(findings, old findings, word, current, rivals[..done], threads, marks)
    invariant if (old findings).is_spelled_by(marks.sites) { findings.is_spelled_by(marks.sites) }

    if not findings.lacks(word, marks.instruction(rival.trace.mark), instruction) { continue }
    earlier = describe(rival, threads, marks)
    findings.add(Clash { word, earlier, later: describe(current, threads, marks) }, marks.sites)
  }
}

fn describe(rival: Rival, threads: Threads, marks: Marks) -> Party {
  proved require threads.is_tidy()
  claim describes(result.side(), rival, threads, marks)
  claim marks.sites.spells(result.held, result.path)

  held = marks.held(rival.trace)
  marks.sites.check_name(held)
  Party {
    thread: threads.owner_of(marks.stamp(rival.trace.mark)),
    kind: rival.kind,
    instruction: marks.instruction(rival.trace.mark),
    held,
    path: proof_only(marks.sites.path_of(held)),
  }
}

// This has to be the last step of an event, when every name in use has been stored.
inline fn Detector.collect_sites_if_due(edit self) {
  claim identical(self, Detector { ..old self, marks: @marks })

  if @marks.sites.is_collection_due() { @collect_sites() }
}

fn Detector.collect_sites(edit self) {
  claim identical(self, Detector { ..old self, marks: @marks })

  spec before = @ledger()
  var survivors = @marks.sites.no_survivors()
  @each_held(held => @marks.sites.keep_held(held, edit survivors))

  // Most programs spill no marks, and so are spared a look at every word.
  if @marks.sites.has_made_sites {
    @shadow.keep_marks(@marks, edit survivors)
    @atomics.keep_marks(@marks, edit survivors)
  }

  @findings.keep_locks(@marks.sites, edit survivors)
  @marks.sites.sweep(survivors)
  proof ledger_continues(before, @ledger())
}

fn Detector.each_held(self, action: fn(Held)) {
  @shadow.each_held(action)
  @atomics.each_held(action)
  @locks.each_held(action)
  @threads.each_held(action)
}
