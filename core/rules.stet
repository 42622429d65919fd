// The words that the Detector's claims are written in. None of this is in a built program.
//
// Those claims define order from scratch, with no clocks. A thread comes after its own accesses,
// and a start, a join, a release and an acquire each hand on all that one party comes after.
// Atomics and fences hand it on through places: a word, a thread's release fence, and its next
// acquire fence.
part of detector

// An access that has been made, after `time` atomic ones. The claims don't look at its stamp.
internal data Visit {
  thread: Thread,
  kind: Kind,
  word: Word,
  instruction: Instruction,
  time: Time,
  stamp: Stamp,
}

// What a plain load or store does. It orders nothing, and a store empties its word.
spec fn Detector.has_handled(
  self,
  kind: Kind,
  thread: Thread,
  word: Word,
  instruction: Instruction,
  before: Detector,
) -> Bool {
  @has_added(kind, thread, word, instruction, before)
    and @keeps_threads(before)
    and every place: Place {
      not @carries(place, @visits[before.visits.size]) and every visit in before.visits {
        @carries(place, visit)
          == (before.carries(place, visit) and not (kind == :store and place == :word(word)))
      }
    }
}

// What an atomic access does. It's judged once it has acquired.
spec fn Detector.has_handled_atomic(
  self,
  kind: Kind,
  thread: Thread,
  word: Word,
  instruction: Instruction,
  ordering: Ordering,
  before: Detector,
) -> Bool {
  @has_added(kind, thread, word, instruction, before)
    and (every other: Thread { other == thread or @keeps_thread(other, before) })
    and (every visit in before.visits {
      @is_after(thread, visit)
        == (before.is_after(thread, visit)
          or (acquires(ordering) and before.carries(:word(word), visit)))
    })
    and every place: Place {
      @carries(place, @visits[before.visits.size]) == (place == :word(word) and releases(ordering))
        and every visit in before.visits {
          was_carried = before.carries(place, visit)
          @carries(place, visit)
            == if place == :word(word) and writes(kind) {
              @publishes(thread, ordering, visit) or (kind == :atomic_update and was_carried)
            } else if place == awaited_by(thread)
                and kind != :atomic_store
                and not acquires(ordering) {
                  was_carried or before.carries(:word(word), visit)
                } else {
                  was_carried
                }
        }
    }
}

// Whether an access is among those that a thread's atomic store or update publishes.
spec fn Detector.publishes(self, thread: Thread, ordering: Ordering, visit: Visit) -> Bool {
  if releases(ordering) { @is_after(thread, visit) } else { @carries(released_by(thread), visit) }
}

// What a fence does. One that does both acquires first.
spec fn Detector.has_fenced(self, thread: Thread, ordering: Ordering, before: Detector) -> Bool {
  @is_running(thread)
    and (every other: Thread { other == thread or @keeps_thread(other, before) })
    and every visit in @visits {
      was_awaited = before.carries(awaited_by(thread), visit)
      @is_after(thread, visit)
          == (before.is_after(thread, visit) or (acquires(ordering) and was_awaited))
        and every place: Place {
          @carries(place, visit)
            == if place == released_by(thread) and releases(ordering) {
              @is_after(thread, visit)
            } else {
              before.carries(place, visit)
                and not (place == awaited_by(thread) and acquires(ordering))
            }
        }
    }
}

// What a free does. The history loses just the accesses to its block that its thread comes after
// or has since read, the block's words are emptied, and nothing else changes.
spec fn Detector.has_freed(
  self,
  thread: Thread,
  first: Word,
  count: u64,
  before: Detector,
) -> Bool {
  (every visit: Visit {
    is_ended = is_in_block(visit.word, first, count)
      and (before.is_after(thread, visit) or has_since_read(before.atomics.log, thread, visit))
    @visits.has(visit) == (before.visits.has(visit) and not is_ended)
  })
    and (every place: Place {
      is_freed = place is :word(word) and is_in_block(word, first, count)
      every visit in before.visits {
        @carries(place, visit) == (before.carries(place, visit) and not is_freed)
      }
    })
    and @keeps_threads(before)
    and @keeps_locks(before)
    and @atomics.log == before.atomics.log
    and identical(@findings, before.findings)
}

// Whether an access is an atomic write whose word a thread has since read, or an atomic load that
// its own thread followed with such a write. `log` has every atomic access so far.
internal spec fn has_since_read(log: [Visit], thread: Thread, visit: Visit) -> Bool {
  opaque
  not is_plain(visit.kind) and any write in log {
    is_write_from(write, visit)
      and any read in log { reads(read, thread, visit.word) and read.time > write.time }
  }
}

// Whether `write` is a write to an access's word by its thread, and is that access or a later one.
internal spec fn is_write_from(write: Visit, visit: Visit) -> Bool {
  writes(write.kind)
    and write.thread == visit.thread
    and write.word == visit.word
    and write.time >= visit.time
}

internal spec fn reads(visit: Visit, thread: Thread, word: Word) -> Bool {
  visit.kind is :atomic_load | :atomic_update and visit.thread == thread and visit.word == word
}

spec fn is_in_block(word: Word, first: Word, count: u64) -> Bool { first <= word < first + count }

// What every access does. The history has one more, which only its own thread comes after, and
// that's judged against all the earlier ones.
spec fn Detector.has_added(
  self,
  kind: Kind,
  thread: Thread,
  word: Word,
  instruction: Instruction,
  before: Detector,
) -> Bool {
  visit = @visits.last() else return false
  visit == Visit { ..visit, thread, kind, word, instruction }
    and @visits == before.visits + [visit]
    and visit.time == before.atomics.log.size
    and @atomics.log
      == (if is_plain(kind) { before.atomics.log } else { before.atomics.log + [visit] })
    and (every other: Thread { @is_after(other, visit) == (other == thread) })
    and (every lock: Lock { not @hands_on(lock, visit) })
    and @keeps_locks(before)
    and @has_judged(visit, before)
}

// A word gets its first race just when an access races with an earlier one, and keeps it. Each new
// report is of such a race.
spec fn Detector.has_judged(self, later: Visit, before: Detector) -> Bool {
  before.races().is_prefix_of(@races())
    and (every race in @races()[before.races().size..] {
      @is_true_of(outline_of(race), later, before)
    })
    and every word: Word {
      if word == later.word
          and before.first_on(word) is none
          and any earlier in before.visits { @is_race(earlier, later) } {
        @first_on(word) is some(clash) and @is_true_of(clash.outline(), later, before)
      } else {
        @first_on(word) == before.first_on(word)
      }
    }
}

// What's kept of a word's first race, which `first_race` gives back.
spec fn Detector.first_on(self, word: Word) -> Clash? { @findings.first_by_word.get(word) }

// Whether an access that has just been made races with an earlier one.
spec fn Detector.is_race(self, earlier: Visit, later: Visit) -> Bool {
  conflicts(earlier, later) and not @is_after(later.thread, earlier)
}

spec fn conflicts(a: Visit, b: Visit) -> Bool { a.word == b.word and can_race(a.kind, b.kind) }

spec fn can_race(a: Kind, b: Kind) -> Bool {
  (writes(a) or writes(b)) and (is_plain(a) or is_plain(b))
}

// These four don't read the tables' columns, so that the claims check those too.
internal spec fn writes(kind: Kind) -> Bool { kind is :store | :atomic_store | :atomic_update }

internal spec fn is_plain(kind: Kind) -> Bool { kind is :load | :store }

spec fn acquires(ordering: Ordering) -> Bool { ordering is :acquire | :both }

spec fn releases(ordering: Ordering) -> Bool { ordering is :release | :both }

// Whether a report names this access, and an earlier one that it races with.
spec fn Detector.is_true_of(self, race: Outline, later: Visit, before: Detector) -> Bool {
  race.word == later.word
    and names(race.later, later)
    and any earlier in before.visits { names(race.earlier, earlier) and @is_race(earlier, later) }
}

spec fn names(access: Side, visit: Visit) -> Bool {
  access.thread == visit.thread
    and access.kind == visit.kind
    and access.instruction == visit.instruction
}

spec fn Detector.is_running(self, thread: Thread) -> Bool { @threads.is_running(thread) }

// Whether an access is ordered before what a running thread does next. A lock that the thread has
// only reserved counts as acquired.
spec fn Detector.is_after(self, thread: Thread, visit: Visit) -> Bool {
  @is_running(thread)
    and (@clock_of(thread).knows(visit.stamp)
      or any (holder, lock) in @reserved { holder == thread and @hands_on(lock, visit) })
}

// Whether an access is ordered before one of a lock's releases.
spec fn Detector.hands_on(self, lock: Lock, visit: Visit) -> Bool {
  @locks.state_of(lock).released.knows(visit.stamp)
}

// Whether an access is ordered before whatever acquires from a place.
spec fn Detector.carries(self, place: Place, visit: Visit) -> Bool {
  @relay.at(place).knows(visit.stamp)
}

// The place that has what a thread came after at its latest release fence.
spec fn released_by(thread: Thread) -> Place { :released(slot_for(thread)) }

// The place that has what awaits a thread's next acquire fence.
spec fn awaited_by(thread: Thread) -> Place { :awaited(slot_for(thread)) }

// How many of a thread's acquisitions of a lock it hasn't released.
spec fn Detector.holds(self, thread: Thread, lock: Lock) -> Int {
  state = @locks.state_of(lock)
  if @reserved.has((thread, lock)) { 1 } else if state.holder == thread { state.depth } else { 0 }
}

spec fn Detector.is_held_by_other(self, thread: Thread, lock: Lock) -> Bool {
  any other: Thread { other != thread and @holds(other, lock) != 0 }
}

// Whether a thread is running if it was, and comes after the same ones of the accesses so far.
spec fn Detector.keeps_thread(self, thread: Thread, before: Detector) -> Bool {
  @is_running(thread) == before.is_running(thread)
    and every visit in before.visits { @is_after(thread, visit) == before.is_after(thread, visit) }
}

spec fn Detector.keeps_threads(self, before: Detector) -> Bool {
  every thread: Thread { @keeps_thread(thread, before) }
}

spec fn Detector.keeps_releases(self, lock: Lock, before: Detector) -> Bool {
  every visit in before.visits { @hands_on(lock, visit) == before.hands_on(lock, visit) }
}

spec fn Detector.keeps_locks(self, before: Detector) -> Bool {
  every lock: Lock {
    @keeps_releases(lock, before)
      and every thread: Thread { @holds(thread, lock) == before.holds(thread, lock) }
  }
}

// Whether one thread holds one lock `change` more times, and no other count has changed.
spec fn Detector.changes_holds(
  self,
  thread: Thread,
  lock: Lock,
  change: Int,
  before: Detector,
) -> Bool {
  every holder: Thread {
    every held: Lock {
      @holds(holder, held)
        == before.holds(holder, held) + if holder == thread and held == lock { change } else { 0 }
    }
  }
}

spec fn Detector.keeps_places(self, before: Detector) -> Bool { identical(@relay, before.relay) }

spec fn Detector.keeps_history(self, before: Detector) -> Bool {
  @visits == before.visits
    and @atomics.log == before.atomics.log
    and identical(@findings, before.findings)
}

// Whether all that the claims speak of is as it was. Work that was put off may have been done.
spec fn Detector.is_same_as(self, before: Detector) -> Bool {
  @keeps_threads(before)
    and @keeps_locks(before)
    and @keeps_places(before)
    and @keeps_history(before)
    and @threads.started == before.threads.started
}

spec fn Detector.clock_of(self, thread: Thread) -> Clock { @threads.clock_in(slot_for(thread)) }
