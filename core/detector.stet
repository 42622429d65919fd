// The Detector's calls, and the claims about them. Each checks its event, and hands it to the
// threads, the locks or the words that it concerns. The longer jobs are in detector/.
//
// This is in core/ so that each function with a `proved require` can be `internal`. If one were
// `pub`, the first release of every program that imports the package would prove it all again.
part detector/accesses, detector/relaying, detector/settling, detector/freeing
part detector/reporting, detector/collecting
part rules, proofs/detector, proofs/free

import ./atomics { Atomics, Time, is_running_since }
import ./block { Block, Free, Freer, Span }
import ./clock { Clock, Slot, Stamp, before_all, slot_of }
import ./findings {
  Clash, Findings, Instruction, Kind, Lock, Outline, Party, Race, Side, Word, is_between,
  outline_of,
}
import ./locks { Locks }
import ./marks { Mark, Marks, Stencil, Trace, blank_stencil, locked_trace, stencil_is_true }
import ./proofs/order { Order, now_is_new }
import ./refusal { Refusal }
import ./relay { Ordering, Place, Relay }
import ./shadow { Check, Rival, Shadow, same_marks_suit }
import ./sites { Held, held_on, no_locks }
import ./threads { Thread, Threads, main_thread, slot_for }

// The thread that made the last access, while it holds no locks and its stamp is the same. Its next
// accesses can then skip the table of threads.
type Runner { number: Int = threads.nobody, slot: Slot = 0, stencil: Stencil = blank_stencil }

pub type Detector {
  runner: Runner = Runner {},
  threads: Threads = Threads.new(),
  locks: Locks = Locks.new(),
  relay: Relay = Relay.new(),
  shadow: Shadow = Shadow.new(),
  atomics: Atomics = Atomics.new(),
  marks: Marks = Marks.new(),
  findings: Findings = Findings.new(),

  // Acquisitions that can't be refused, and are put off while their locks' states are fetched.
  // There is no runner while this has any.
  reserved: List<(Thread, Lock)> = [],

  // What the current access races with. This is empty between calls.
  rivals: List<Rival> = [],

  // Every access so far, but for those that a free has ended.
  visits: ProofOnly<List<Visit>> = proof_only([]),
}
  claim @ledger().is_valid()
  claim can_acquire(@order(), @reserved)
  claim @has_valid_runner()
  claim @has_valid_fences()
  claim @ledger().memory().watches_atomics()
  claim @rivals.is_empty()
  claim @findings.is_spelled_by(@marks.sites)

pub fn Detector.new() -> Detector {
  claim result.visits.is_empty()
    and result.races().is_empty()
    and every word: Word { result.first_on(word) is none }
  claim every thread: Thread { result.is_running(thread) == (thread == main_thread) }
  claim every thread: Thread {
    every lock: Lock { result.holds(thread, lock) == 0 }
  }

  Detector {}
}

// Records that a thread has read a word.
pub inline fn Detector.load(edit self, thread: Thread, word: Word, instruction: Instruction)
    fails Refusal {
  claim succeeds == (old self).is_running(thread)
  claim if fails {
    @is_same_as(old self)
  } else {
    @has_handled(:load, thread, word, instruction, old self)
  }

  if not @try_quickly(:load, thread, word, instruction) { @check_load(thread, word, instruction) }
}

// Records that a thread has written a word.
pub inline fn Detector.store(edit self, thread: Thread, word: Word, instruction: Instruction)
    fails Refusal {
  claim succeeds == (old self).is_running(thread)
  claim if fails {
    @is_same_as(old self)
  } else {
    @has_handled(:store, thread, word, instruction, old self)
  }

  if not @try_quickly(:store, thread, word, instruction) { @check_store(thread, word, instruction) }
}

// Records that a thread has read a word atomically. A load can't release.
pub fn Detector.atomic_load(
  edit self,
  thread: Thread,
  word: Word,
  instruction: Instruction,
  ordering: Ordering,
) fails Refusal {
  claim succeeds == ((old self).is_running(thread) and not releases(ordering))
  claim if fails {
    @is_same_as(old self)
  } else {
    @has_handled_atomic(:atomic_load, thread, word, instruction, ordering, old self)
  }

  if ordering.releases { fail Refusal.load_releases }
  @access_atomically(:atomic_load, thread, word, instruction, ordering)
}

// Records that a thread has written a word atomically. A store can't acquire.
pub fn Detector.atomic_store(
  edit self,
  thread: Thread,
  word: Word,
  instruction: Instruction,
  ordering: Ordering,
) fails Refusal {
  claim succeeds == ((old self).is_running(thread) and not acquires(ordering))
  claim if fails {
    @is_same_as(old self)
  } else {
    @has_handled_atomic(:atomic_store, thread, word, instruction, ordering, old self)
  }

  if ordering.acquires { fail Refusal.store_acquires }
  @access_atomically(:atomic_store, thread, word, instruction, ordering)
}

// Records that a thread has read a word and written it, in one atomic step.
pub fn Detector.atomic_update(
  edit self,
  thread: Thread,
  word: Word,
  instruction: Instruction,
  ordering: Ordering,
) fails Refusal {
  claim succeeds == (old self).is_running(thread)
  claim if fails {
    @is_same_as(old self)
  } else {
    @has_handled_atomic(:atomic_update, thread, word, instruction, ordering, old self)
  }

  @access_atomically(:atomic_update, thread, word, instruction, ordering)
}

// Records that a thread has passed a fence, which can't be relaxed.
pub fn Detector.fence(edit self, thread: Thread, ordering: Ordering) fails Refusal {
  spec was = old self

  claim succeeds == (was.is_running(thread) and ordering != :relaxed)
  claim if fails { @is_same_as(was) } else { @has_fenced(thread, ordering, was) }
  claim @keeps_locks(was) and @keeps_history(was)

  if ordering == :relaxed { fail Refusal.relaxed_fence }
  _ = @threads.running(thread)
  @settle()
  if ordering.acquires { @acquire_fence(thread) }
  if ordering.releases { @release_fence(thread) }
}

// Records that a thread has got a lock, which is when its wait ends and not when it begins. The
// holder may acquire a lock again, and then has to release it as many times.
pub fn Detector.acquire(edit self, thread: Thread, lock: Lock) fails Refusal {
  spec was = old self

  claim fails == (not was.is_running(thread) or was.is_held_by_other(thread, lock))
  claim if fails { @is_same_as(was) } else { @changes_holds(thread, lock, 1, was) }

  // The thread now comes after the lock's releases too.
  claim if succeeds {
    every visit in @visits {
      @is_after(thread, visit) == (was.is_after(thread, visit) or was.hands_on(lock, visit))
    }
  }

  claim every other: Thread { other == thread or @keeps_thread(other, was) }
  claim every other: Lock { @keeps_releases(other, was) }
  claim @is_running(thread) == was.is_running(thread) and @keeps_places(was) and @keeps_history(was)

  _ = @threads.running(thread)
  @runner = Runner {}
  if @locks.reserve(lock) {
    @reserved.push((thread, lock))
    prove @order().is_valid()
    prove can_acquire(@order(), @reserved)
    prove @order().continues(was.order())
    proof ledger_continues(was.ledger(), @ledger())
    prove not was.is_held_by_other(thread, lock)
    return
  }

  prove @is_same_as(was)
  @settle()
  prove @is_same_as(was)
  spec settled = self
  spec before = @order()
  prove before.is_valid() and before.threads.admits(before.released(lock))
  prove @clock_of(thread).can_merge(before.released(lock))
  spec holder = before.locks.state_of(lock).holder
  prove was.holds(holder, lock) == settled.holds(holder, lock) == before.locks.state_of(lock).depth
  prove was.is_held_by_other(thread, lock) == (was.holds(holder, lock) != 0 and holder != thread)
  @locks.acquire(thread, lock, edit @threads.running(thread), edit @marks.sites)
  proof if before.locks.state_of(lock).depth == 0 {
    order.acquire_continues(before, @order(), slot_for(thread), lock)
  } else {
    order.recount_continues(before, @order(), slot_for(thread), lock)
  }

  prove @order().is_valid() and @order().continues(before)
  prove @marks.extends(settled.marks)
  proof ledger_continues(settled.ledger(), @ledger())
  prove @changes_holds(thread, lock, 1, settled)
  prove every other: Lock { @keeps_releases(other, settled) }
  prove every other: Thread { other == thread or @keeps_thread(other, settled) }
  prove every visit in @visits {
    @is_after(thread, visit) == (settled.is_after(thread, visit) or settled.hands_on(lock, visit))
  }

  @collect_sites_if_due()
}

// Records that a thread has let go of a lock. It may release its locks in any order.
pub fn Detector.release(edit self, thread: Thread, lock: Lock) fails Refusal {
  spec was = old self

  claim fails == (not was.is_running(thread) or was.holds(thread, lock) == 0)
  claim if fails { @is_same_as(was) } else { @changes_holds(thread, lock, -1, was) }

  // The last release adds all that the thread comes after to what the lock hands on.
  claim if succeeds and was.holds(thread, lock) == 1 {
    every visit in @visits {
      @hands_on(lock, visit) == (was.hands_on(lock, visit) or was.is_after(thread, visit))
    }
  } else {
    @keeps_releases(lock, was)
  }

  claim every other: Lock { other == lock or @keeps_releases(other, was) }
  claim @keeps_threads(was) and @keeps_places(was) and @keeps_history(was)

  @settle()
  spec settled = self
  spec before = @order()
  @locks.release(thread, lock, edit @threads.running(thread), edit @marks.sites)
  proof if before.locks.state_of(lock).depth == 1 {
    order.release_continues(before, @order(), slot_for(thread), lock)
  } else {
    order.recount_continues(before, @order(), slot_for(thread), lock)
  }

  prove @marks.extends(settled.marks)
  proof ledger_continues(settled.ledger(), @ledger())
  prove was.holds(thread, lock) == settled.holds(thread, lock)
  prove was.holds(thread, lock) == before.locks.state_of(lock).depth
  prove @keeps_threads(settled)

  prove if was.holds(thread, lock) == 1 {
    every visit in @visits {
      @hands_on(lock, visit) == (settled.hands_on(lock, visit) or settled.is_after(thread, visit))
    }
  }

  @collect_sites_if_due()
}

// Records that `parent` has started a thread, and returns the new thread.
pub fn Detector.start(edit self, parent: Thread) -> Thread fails Refusal {
  spec was = old self

  claim if not was.is_running(parent) { fails }
  claim if was.is_running(parent) and was.threads.has_room_for(parent) { succeeds }
  claim if fails { @is_same_as(was) }

  // The child comes after what its parent does and no more, even if its slot has been used before.
  claim if succeeds {
    @is_running(result)
      and not was.is_running(result)
      and (every visit in @visits { @is_after(result, visit) == was.is_after(parent, visit) })
      and every other: Thread { other == result or @keeps_thread(other, was) }
  }

  // It has made no release fence, and nothing awaits its acquire fence.
  claim if succeeds {
    every visit in @visits {
      not @carries(released_by(result), visit) and not @carries(awaited_by(result), visit)
    }
  }

  claim @keeps_locks(was) and @keeps_places(was) and @keeps_history(was)

  @settle()
  spec settled = self
  spec before = @ledger()
  child = @threads.start(parent)
  proof order.start_continues(before.order, @order(), slot_for(parent), slot_for(child))
  proof ledger_continues(before, @ledger())

  // No access so far has one of the child's own stamps.
  prove every visit in @visits {
    @clock_of(child).knows(visit.stamp) == settled.clock_of(parent).knows(visit.stamp)
      and settled.is_after(parent, visit) == was.is_after(parent, visit)
  }

  child
}

// Records that `waiter` has waited for `finished` to end. A thread can be joined once, and can do
// nothing afterward.
pub fn Detector.join(edit self, waiter: Thread, finished: Thread) fails Refusal {
  spec was = old self

  claim succeeds == (was.is_running(waiter) and was.is_running(finished) and waiter != finished)
  claim if fails { @is_same_as(was) }

  // The waiter alone now comes after all that the finished thread did.
  claim if succeeds {
    @is_running(waiter)
      and not @is_running(finished)
      and (every visit in @visits {
        @is_after(waiter, visit) == (was.is_after(waiter, visit) or was.is_after(finished, visit))
      })
      and every other: Thread {
        other == waiter or other == finished or @keeps_thread(other, was)
      }
  }

  // The finished thread's fences go to nobody.
  claim every place: Place {
    place == released_by(finished)
      or place == awaited_by(finished)
      or every visit in @visits { @carries(place, visit) == was.carries(place, visit) }
  }

  claim @keeps_locks(was) and @keeps_history(was)

  @settle()
  spec before = @ledger()
  @threads.join(waiter, finished)
  spec joined = Ledger { ..before, order: Order { ..before.order, threads: @threads } }
  proof order.join_continues(before.order, joined.order, slot_for(waiter), slot_for(finished))
  proof ledger_continues(before, joined)
  @relay.vacate(slot_for(finished))
  proof order.emptying_continues(joined.order, @order())
  proof ledger_continues(joined, @ledger())
}

// Records that a thread has handed back `count` words, from `first` on. That ends the accesses to
// them that the thread comes after, and the atomic writes that it has since read, with their
// threads' earlier atomic loads. Any other can still race with the block's next user.
pub fn Detector.free(edit self, thread: Thread, first: Word, count: u64) fails Refusal {
  spec was = old self

  claim succeeds == (was.is_running(thread) and first + count <= 1 << 64)
  claim if fails { @is_same_as(was) } else { @has_freed(thread, first, count, was) }

  // Reports only name accesses that are in the history, so none can name the thread's old ones.
  claim if succeeds {
    every visit in @visits {
      visit.thread != thread or not is_in_block(visit.word, first, count)
    }
  }

  // It hides no race with a plain access, or with one that its thread had no way to know of.
  claim every visit in was.visits {
    @visits.has(visit)
      or was.is_after(thread, visit)
      or (not is_plain(visit.kind) and any read in was.atomics.log {
        reads(read, thread, visit.word) and read.time > visit.time
      })
  }

  _ = @threads.running(thread)
  if count == 0 { return }
  last = first.checked_add(count - 1) else fail Refusal.past_last_word(first, count)

  @settle()
  spec settled = self
  freer = Freer {
    clock: @threads.running(thread).clock,
    since: @threads.first_stamp_of(thread),
    thread: proof_only(thread),
  }

  spec free = Free {
    first: Int(first),
    end: Int(first) + Int(count),
    clock: freer.clock,
    marks: @marks,
  }

  free_block(Block { first, last }, freer, @marks, edit @shadow, edit @atomics, edit @relay)
  @visits = proof_only(@visits.filter(visit => not is_ended(visit, free, thread, @atomics.log)))
  proof free_continues(settled.ledger(), @ledger(), thread, free)
  prove every visit in was.visits {
    is_ended(visit, free, thread, @atomics.log)
      == (is_in_block(visit.word, first, count)
        and (was.is_after(thread, visit) or has_since_read(was.atomics.log, thread, visit)))
  }
}

// Returns one race for each pair of instructions, in the order that they were found.
pub fn Detector.races(self) -> [Race] { @findings.races }

// The list has no pair twice, and has the pair of each word's first race. These aren't claims of
// `races` itself, since they would then slow every proof that mentions it.
internal proof fn pairs_are_listed_once(detector: Detector) {
  races = detector.races()

  claim every i, race in races {
    every j in 0..i {
      not is_between(races[j], race.earlier.instruction, race.later.instruction)
    }
  }

  claim every word: Word {
    if detector.first_on(word) is some(clash) {
      any race in races {
        is_between(race, clash.earlier.instruction, clash.later.instruction)
      }
    }
  }
}

// Returns a word's first race, even if `races` lists its pair of instructions under another word.
pub fn Detector.first_race(self, word: Word) -> Race? {
  claim if @first_on(word) is some(clash) {
    result is some(race)
      and outline_of(race) == clash.outline()
      and race.earlier.locks == held_on(clash.earlier.path)
      and race.later.locks == held_on(clash.later.path)
  } else {
    result is none
  }

  @findings.first_by_word.get(word).map(clash => clash.race(@marks.sites))
}

// Every event claims to leave `first_on` as it was for a word that has had a race. So `first_race`
// goes on giving the same answer, with the same lists of locks.
internal proof fn first_race_never_changes(before: Detector, after: Detector, word: Word) {
  require after.first_on(word) == before.first_on(word)
  claim if before.first_race(word) returns first {
    if after.first_race(word) returns again { again == first }
  }
}

// Returns every word that has had a race, in the order of their first races.
pub fn Detector.racy_words(self) -> List<Word> {
  claim every word: Word { result.has(word) == (@first_on(word) is not none) }

  @findings.first_by_word.keys()
}

// Returns how many words are being read by unordered threads, and so keep a timestamp for each.
pub fn Detector.shared_word_count(self) -> Int { @shadow.shared_word_count() }
