// What always holds inside a Detector, and why each event keeps it so.
part of detector

spec fn Detector.order(self) -> Order { Order { threads: @threads, locks: @locks, relay: @relay } }

// All that the answers rest on. A lemma can take one of these while a Detector is partly changed.
spec data Ledger {
  order: Order,
  shadow: Shadow,
  atomics: Atomics,
  marks: Marks,
  visits: [Visit],
  findings: Findings,
}

spec fn Detector.ledger(self) -> Ledger {
  Ledger {
    order: @order(),
    shadow: @shadow,
    atomics: @atomics,
    marks: @marks,
    visits: @visits,
    findings: @findings,
  }
}

spec fn Detector.visit(
  self,
  kind: Kind,
  thread: Thread,
  word: Word,
  instruction: Instruction,
) -> Visit {
  Visit { thread, kind, word, instruction, time: @atomics.now, stamp: @clock_of(thread).now }
}

spec fn Ledger.is_valid(self) -> Bool {
  @order.is_valid()
    and @shadow.is_valid(@marks)
    and @atomics.is_valid(@marks)
    and @has_fair_shortcuts()
    and @remembers_only_visits()
    and @has_valid_log()
    and every visit in @visits {
      visit.stamp != before_all
        and @order.has_reached(visit.stamp)
        and @order.threads.is_owner(visit.thread, visit.stamp)
        and (@findings.first_by_word.has(visit.word)
          or (@stands_in_for(visit) and @is_in_order(visit)))
    }
}

// Each slot comes after all that its shortcuts take for granted, and always will.
spec fn Ledger.has_fair_shortcuts(self) -> Bool {
  every clock: Clock {
    if clock.follows(@order.threads.clock_in(slot_of(clock.now))) { @shadow.suits(clock, @marks) }
  }
}

spec fn Ledger.remembers(self, word: Word, kind: Kind, mark: Mark) -> Bool {
  @shadow.remembers(word, kind, mark) or @atomics.remembers(word, kind, mark)
}

spec fn Ledger.remembers_only_visits(self) -> Bool {
  every word: Word {
    every kind: Kind {
      every mark: Mark {
        if @remembers(word, kind, mark) {
          any visit in @visits {
            visit.word == word
              and visit.kind == kind
              and @marks.is_mark_of(mark, visit.stamp, visit.instruction)
          }
        }
      }
    }
  }
}

// This is why FastTrack works. Until a word has a race, whatever would race with one of its
// accesses would race with one of the marks that it remembers.
spec fn Ledger.stands_in_for(self, visit: Visit) -> Bool {
  any kind: Kind {
    any mark: Mark {
      @remembers(visit.word, kind, mark)
        and can_stand_for(kind, visit.kind)
        and @order.stands_for(@marks.stamp_in(mark), visit.stamp)
    }
  }
}

// A free can end an atomic access that it doesn't come after, so such an access needs more than a
// mark that stands for it: a record that lasts as long as it does, or else a plain store.
spec fn Ledger.has_valid_log(self) -> Bool {
  opaque
  (every visit in @atomics.log {
    @order.has_reached(visit.stamp) and @order.threads.is_owner(visit.thread, visit.stamp)
  })
    and (every visit: Visit { not @atomics.keeps(visit) or @visits.has(visit) })
    and every visit in @visits {
      is_plain(visit.kind)
        or @findings.first_by_word.has(visit.word)
        or @atomics.stands_in_for(visit)
        or @is_stored_over(visit)
    }
}

spec fn Ledger.is_stored_over(self, visit: Visit) -> Bool {
  any mark: Mark {
    @shadow.remembers(visit.word, :store, mark)
      and @order.stands_for(@marks.stamp_in(mark), visit.stamp)
  }
}

// Whether every kind of access that can race with the second kind can race with the first.
spec fn can_stand_for(kind: Kind, other: Kind) -> Bool {
  kind == :store or kind == other or (not is_plain(kind) and not is_plain(other) and writes(kind))
}

spec fn Ledger.is_in_order(self, visit: Visit) -> Bool {
  every other in @visits {
    if conflicts(visit, other) {
      @order.stands_for(visit.stamp, other.stamp) or @order.stands_for(other.stamp, visit.stamp)
    }
  }
}

// All that's kept for each word.
spec data Memory { shadow: Shadow, atomics: Atomics, relay: Relay }

spec fn Ledger.memory(self) -> Memory {
  Memory { shadow: @shadow, atomics: @atomics, relay: @order.relay }
}

// The quick paths can ignore atomics, since they never take a word that has had any.
spec fn Memory.watches_atomics(self) -> Bool {
  every word: Word {
    @shadow.is_watched(word) or (not @atomics.has(word) and @relay.is_empty_at(:word(word)))
  }
}

// A vacant slot has no fences, and a running thread comes after all that its release fence does.
spec fn Detector.has_valid_fences(self) -> Bool {
  every slot: Slot {
    if @threads.number_in(slot) == threads.nobody {
      @relay.is_empty_at(:released(slot)) and @relay.is_empty_at(:awaited(slot))
    } else {
      every other: Slot {
        @relay.at(:released(slot)).latest(other) <= @threads.clock_in(slot).latest(other)
      }
    }
  }
}

spec fn Detector.has_valid_runner(self) -> Bool {
  @runner.number == threads.nobody
    or (@reserved.is_empty()
      and @threads.number_in(@runner.slot) == @runner.number
      and @marks.stencil(@threads.clock_in(@runner.slot).now) == @runner.stencil)
}

// Whether a thread is running, and nothing that's cached or put off depends on its clock.
spec fn Detector.is_settled_for(self, thread: Thread) -> Bool {
  @is_running(thread) and @reserved.is_empty() and @runner == Runner {}
}

// Whether nothing has changed but the places, and what this thread comes after.
spec fn Detector.only_reorders(self, thread: Thread, before: Detector) -> Bool {
  identical(self, Detector { ..before, threads: @threads, relay: @relay })
    and @is_running(thread)
    and every other: Thread { other == thread or @keeps_thread(other, before) }
}

// Whether an access has been added and judged, and has changed no order.
spec fn Detector.has_checked(
  self,
  kind: Kind,
  thread: Thread,
  word: Word,
  instruction: Instruction,
  before: Detector,
) -> Bool {
  @has_added(kind, thread, word, instruction, before)
    and @keeps_threads(before)
    and @keeps_places(before)
    and every place: Place { not @carries(place, @visits[before.visits.size]) }
}

// Each reserved lock is free, is reserved once, and is for a thread that's running.
spec fn can_acquire(order: Order, reserved: [(Thread, Lock)]) -> Bool {
  every i, (thread, lock) in reserved {
    order.threads.is_running(thread)
      and order.locks.claimed.has(lock)
      and order.locks.state_of(lock).depth == 0
      and every j in 0..i { reserved[j].1 != lock }
  }
}

// Whether `after` is `before` once these threads have acquired these free locks.
spec fn has_acquired(after: Order, before: Order, done: [(Thread, Lock)]) -> Bool {
  after.threads.started == before.threads.started
    and (every slot: Slot {
      clock = after.threads.clock_in(slot)
      was = before.threads.clock_in(slot)
      after.threads.number_in(slot) == before.threads.number_in(slot)
        and clock.now == was.now
        and every stamp: Stamp {
          clock.knows(stamp)
            == (was.knows(stamp) or any (thread, lock) in done {
              slot_for(thread) == slot and before.released(lock).knows(stamp)
            })
        }
    })
    and (every (thread, lock) in done {
      after.locks.has_state(lock, thread, 1, before.released(lock))
    })
    and every lock: Lock {
      after.locks.is_same_for(lock, before.locks) or any (_, other) in done { other == lock }
    }
}

spec fn describes(access: Side, rival: Rival, threads: Threads, marks: Marks) -> Bool {
  access.kind == rival.kind
    and access.instruction == marks.instruction_in(rival.trace.mark)
    and every thread: Thread {
      if threads.is_owner(thread, marks.stamp_in(rival.trace.mark)) { access.thread == thread }
    }
}

spec fn is_report(
  race: Outline,
  word: Word,
  current: Rival,
  rivals: [Rival],
  threads: Threads,
  marks: Marks,
) -> Bool {
  race.word == word
    and describes(race.later, current, threads, marks)
    and any rival in rivals { describes(race.earlier, rival, threads, marks) }
}

// Whether each rival's pair is listed, its word has a first race, and nothing else has been added.
spec fn has_filed(
  after: Findings,
  before: Findings,
  word: Word,
  current: Rival,
  rivals: [Rival],
  threads: Threads,
  marks: Marks,
) -> Bool {
  before.races.is_prefix_of(after.races)
    and (every race in after.races[before.races.size..] {
      is_report(outline_of(race), word, current, rivals, threads, marks)
    })
    and (every rival in rivals {
      after.lists(marks.instruction_in(rival.trace.mark), marks.instruction_in(current.trace.mark))
    })
    and every other: Word {
      if other == word and not before.first_by_word.has(word) and not rivals.is_empty() {
        after.first_by_word.get(word) is some(clash)
          and is_report(clash.outline(), word, current, rivals, threads, marks)
      } else {
        after.first_by_word.get(other) == before.first_by_word.get(other)
      }
    }
}

// Nothing but an access changes what the words remember, or what that means.
proof fn ledger_continues(before: Ledger, after: Ledger) {
  require before.is_valid(), after.order.is_valid(), after.order.continues(before.order)
  require after.visits == before.visits, identical(after.findings, before.findings)
  require after.shadow.is_valid(before.marks), after.shadow.is_same_as(before.shadow)
  require before.shadow.keeps_meaning(after.marks, before.marks)
  require identical(after.atomics, before.atomics),
    before.atomics.keeps_meaning(after.marks, before.marks)
  claim after.is_valid()

  shadow.same_marks_suit(before.shadow, after.shadow, before.marks)
  shadow.meaning_is_kept(after.shadow, before.marks, after.marks)
  prove after.has_fair_shortcuts()
  prove after.remembers_only_visits()
  prove every word: Word {
    every kind: Kind {
      every mark: Mark {
        if before.remembers(word, kind, mark) {
          after.remembers(word, kind, mark)
            and after.marks.stamp_in(mark) == before.marks.stamp_in(mark)
        }
      }
    }
  }

  prove every visit in before.visits {
    if before.stands_in_for(visit) { after.stands_in_for(visit) }
  }

  prove every visit in before.visits {
    if before.is_stored_over(visit) { after.is_stored_over(visit) }
  }

  prove after.has_valid_log()
}

spec fn Ledger.check_of(self, visit: Visit, mark: Mark) -> Check {
  Check {
    kind: visit.kind,
    word: visit.word,
    mark,
    clock: @order.threads.clock_in(slot_for(visit.thread)),
    marks: @marks,
  }
}

// Whether a running thread is about to make this access, and has made this mark for it.
spec fn Ledger.is_next(self, visit: Visit, mark: Mark) -> Bool {
  @is_valid()
    and @order.threads.is_running(visit.thread)
    and visit.stamp == @check_of(visit, mark).clock.now
    and @marks.is_mark_of(mark, visit.stamp, visit.instruction)
}

proof fn check_is_ready(ledger: Ledger, visit: Visit, mark: Mark) {
  require ledger.is_next(visit, mark), is_plain(visit.kind)
  claim ledger.shadow.is_ready_for(ledger.check_of(visit, mark))
  claim slot_of(visit.stamp) == slot_for(visit.thread)
}

// Whether the word's check has nothing to report.
spec fn Ledger.passes(self, check: Check) -> Bool {
  @atomics.has_no_rival(check)
    and (@shadow.has_no_rival(check) or (check.kind == :load and @shadow.has_epoch(check, :load)))
}

spec fn Ledger.has_rival(self, check: Check, kind: Kind, mark: Mark) -> Bool {
  @remembers(check.word, kind, mark)
    and can_race(kind, check.kind)
    and not check.clock.covers(check.marks.stamp_in(mark))
}

spec fn Ledger.has_no_rival(self, check: Check) -> Bool {
  every kind: Kind {
    every mark: Mark { not @has_rival(check, kind, mark) }
  }
}

// What any access does to the marks, as `Shadow.has_recorded` says of the plain ones alone.
spec fn Ledger.has_recorded(self, check: Check, before: Ledger) -> Bool {
  @shadow.is_valid(check.marks)
    and @atomics.is_valid(check.marks)
    and @shadow.continues(before.shadow, check)
    and (any kind: Kind {
      any mark: Mark {
        @remembers(check.word, kind, mark)
          and can_stand_for(kind, check.kind)
          and check.marks.stamp_in(mark) == check.clock.now
      }
    })
    and every word: Word {
      every kind: Kind {
        every mark: Mark {
          is_kept = @remembers(word, kind, mark)
          was_kept = before.remembers(word, kind, mark)
          (if is_kept and not was_kept {
            word == check.word and kind == check.kind and mark == check.mark
          })
            and if was_kept and not is_kept {
              word == check.word
                and can_stand_for(check.kind, kind)
                and (check.clock.covers(check.marks.stamp_in(mark))
                  or not before.has_no_rival(check))
            }
        }
      }
    }
}

proof fn plain_access_records(before: Ledger, after: Ledger, check: Check) {
  require is_plain(check.kind), before.atomics.is_valid(check.marks)
  require after.shadow.has_recorded(check, before.shadow),
    after.atomics.has_checked(check, before.atomics)
  claim after.has_recorded(check, before)

  prove if before.has_no_rival(check) { before.shadow.has_no_rival(check) }
}

proof fn atomic_access_records(before: Ledger, after: Ledger, check: Check) {
  require not is_plain(check.kind), before.atomics.is_valid(check.marks)
  require check.marks.stamp_in(check.mark) == check.clock.now
  require after.shadow.is_valid(check.marks), after.shadow.continues(before.shadow, check)
  require after.shadow.remembers_same_as(before.shadow),
    after.atomics.has_recorded(check, before.atomics)
  claim after.has_recorded(check, before)
}

// Each rival is an earlier access that this one races with.
proof fn rivals_are_races(ledger: Ledger, visit: Visit, mark: Mark, rivals: [Rival]) {
  check = ledger.check_of(visit, mark)

  require ledger.is_next(visit, mark)
  require every rival in rivals { ledger.has_rival(check, rival.kind, rival.trace.mark) }

  claim every rival in rivals {
    any earlier in ledger.visits {
      earlier.kind == rival.kind
        and ledger.marks.is_mark_of(rival.trace.mark, earlier.stamp, earlier.instruction)
        and conflicts(earlier, visit)
        and not check.clock.knows(earlier.stamp)
    }
  }
}

// An access that passes its check comes after all those that it could race with.
proof fn passing_is_safe(ledger: Ledger, visit: Visit, mark: Mark) {
  check = ledger.check_of(visit, mark)

  require ledger.is_next(visit, mark),
    ledger.passes(check),
    not ledger.findings.first_by_word.has(visit.word)

  claim ledger.has_no_rival(check)
  claim every earlier in ledger.visits {
    if conflicts(earlier, visit) { check.clock.knows(earlier.stamp) }
  }

  now_is_new(ledger.order, slot_for(visit.thread))
  prove every kind: Kind {
    every old_mark: Mark {
      if ledger.remembers(visit.word, kind, old_mark) {
        ledger.order.has_reached(ledger.marks.stamp_in(old_mark))
      }
    }
  }

  // A repeated load's word has had no store since, which the first load didn't come after.
  prove ledger.shadow.has_no_rival(check) by {
    if check.kind == :load and ledger.shadow.has_epoch(check, :load) {
      prove any first in ledger.visits {
        first.word == visit.word and first.kind == :load and first.stamp == visit.stamp
      }

      prove every earlier in ledger.visits {
        if earlier.word == visit.word and earlier.kind == :store {
          check.clock.covers(earlier.stamp)
        }
      }

      prove every stored: Mark {
        if ledger.remembers(visit.word, :store, stored) {
          check.clock.covers(ledger.marks.stamp_in(stored))
        }
      }
    }
  }

  prove every kind: Kind {
    every old_mark: Mark {
      if ledger.has_rival(check, kind, old_mark) {
        ledger.shadow.has_rival(check, kind, old_mark)
          or ledger.atomics.has_rival(check, kind, old_mark)
      }
    }
  }
}

proof fn access_continues(before: Ledger, after: Ledger, visit: Visit, mark: Mark) {
  check = before.check_of(visit, mark)
  is_racy = after.findings.first_by_word.has(visit.word)

  require before.is_next(visit, mark), after.has_recorded(check, before)
  require identical(after.order, before.order), identical(after.marks, before.marks)
  require after.visits == before.visits + [visit]
  require every word: Word {
    if before.findings.first_by_word.has(word) { after.findings.first_by_word.has(word) }
  }

  require is_racy or before.passes(check)
  require if is_plain(visit.kind) {
    after.atomics.has_checked(check, before.atomics)
  } else {
    after.atomics.has_logged(visit, before.atomics)
  }

  claim after.is_valid()
  claim is_racy or every earlier in before.visits {
    if conflicts(earlier, visit) { check.clock.knows(earlier.stamp) }
  }

  now_is_new(before.order, slot_for(visit.thread))
  if not is_racy { passing_is_safe(before, visit, mark) }
  prove after.has_fair_shortcuts()

  // The new mark stands for this access, and for all that the marks which it displaced stood for.
  prove is_racy or after.stands_in_for(visit)
  prove every earlier in before.visits {
    after.findings.first_by_word.has(earlier.word) or after.stands_in_for(earlier)
  } by {
    if not after.findings.first_by_word.has(earlier.word) {
      stand_in_continues(before, after, check, earlier)
    }
  }

  log_continues(before, after, visit, check)
}

proof fn log_continues(before: Ledger, after: Ledger, visit: Visit, check: Check) {
  require before.has_valid_log(),
    after.has_recorded(check, before),
    before.atomics.is_valid(check.marks)
  require identical(after.order, before.order), identical(after.marks, before.marks)
  require check.kind == visit.kind,
    check.word == visit.word,
    after.visits == before.visits + [visit]
  require before.order.has_reached(visit.stamp),
    before.order.threads.is_owner(visit.thread, visit.stamp)
  require every word: Word {
    if before.findings.first_by_word.has(word) { after.findings.first_by_word.has(word) }
  }

  require every earlier in before.visits {
    after.findings.first_by_word.has(earlier.word) or after.stands_in_for(earlier)
  }

  require if is_plain(visit.kind) {
    after.atomics.has_checked(check, before.atomics)
  } else {
    after.atomics.has_logged(visit, before.atomics)
  }

  claim after.has_valid_log()

  prove every other: Visit { not after.atomics.keeps(other) or after.visits.has(other) }
  prove every earlier in before.visits {
    if visit.kind == :store and earlier.word == visit.word {
      is_plain(earlier.kind)
        or after.findings.first_by_word.has(earlier.word)
        or after.is_stored_over(earlier)
    } else {
      (if before.is_stored_over(earlier) { after.is_stored_over(earlier) })
        and if before.atomics.stands_in_for(earlier) { after.atomics.stands_in_for(earlier) }
    }
  }
}

proof fn stand_in_continues(before: Ledger, after: Ledger, check: Check, earlier: Visit) {
  require before.stands_in_for(earlier), after.has_recorded(check, before)
  require identical(after.order, before.order), identical(after.marks, before.marks)
  require identical(check.marks, before.marks)
  require earlier.word != check.word or before.has_no_rival(check)
  require check.clock == before.order.threads.clock_in(slot_of(check.clock.now))
  require every stamp: Stamp {
    if check.clock.knows(stamp) { before.order.stands_for(check.clock.now, stamp) }
  }

  claim after.stands_in_for(earlier)

  // A displaced mark was before this access, and so was all that it stood for.
  prove every stamp: Stamp {
    if before.order.stands_for(stamp, earlier.stamp) and check.clock.covers(stamp) {
      before.order.stands_for(check.clock.now, earlier.stamp)
    }
  }
}

// An access whose rivals have been filed has been judged as the rules say.
proof fn access_is_judged(
  before: Detector,
  after: Detector,
  visit: Visit,
  trace: Trace,
  rivals: [Rival],
) {
  ledger = Ledger { ..before.ledger(), marks: after.marks }
  check = ledger.check_of(visit, trace.mark)
  current = Rival { kind: visit.kind, trace }

  require ledger.is_next(visit, trace.mark), identical(after.order(), before.order())
  require before.reserved.is_empty(), after.reserved.is_empty()
  require after.visits == before.visits + [visit], visit.time == before.atomics.log.size
  require after.atomics.log
    == if is_plain(visit.kind) { before.atomics.log } else { before.atomics.log + [visit] }
  require every rival in rivals { ledger.has_rival(check, rival.kind, rival.trace.mark) }
  require not rivals.is_empty() or ledger.passes(check)
  require has_filed(
    after.findings, before.findings, visit.word, current, rivals, after.threads, after.marks,
  )

  claim after.has_checked(visit.kind, visit.thread, visit.word, visit.instruction, before)

  now_is_new(ledger.order, slot_for(visit.thread))
  rivals_are_races(ledger, visit, trace.mark, rivals)
  if rivals.is_empty() and before.first_on(visit.word) is none {
    passing_is_safe(ledger, visit, trace.mark)
  }

  prove every race: Outline {
    if is_report(race, visit.word, current, rivals, after.threads, after.marks) {
      after.is_true_of(race, visit, before)
    }
  }

  prove after.has_judged(visit, before)
}
