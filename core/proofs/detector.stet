// What always holds inside a Detector, and why each event keeps it so.
part of detector

spec fn Detector.order(self) -> Order { Order { threads: @threads, locks: @locks } }

// All that the answers rest on. A lemma can take one of these while a Detector is partly changed.
spec data Ledger { order: Order, shadow: Shadow, marks: Marks, visits: [Visit], findings: Findings }

spec fn Detector.ledger(self) -> Ledger {
  Ledger { order: @order(), shadow: @shadow, marks: @marks, visits: @visits, findings: @findings }
}

spec fn Detector.visit(
  self,
  kind: Kind,
  thread: Thread,
  word: Word,
  instruction: Instruction,
) -> Visit {
  Visit { thread, kind, word, instruction, stamp: @clock_of(thread).now }
}

spec fn Ledger.is_valid(self) -> Bool {
  @order.is_valid()
    and @shadow.is_valid(@marks)
    and @has_fair_shortcuts()
    and @remembers_only_visits()
    and every visit in @visits {
      @order.has_reached(visit.stamp)
        and @order.threads.is_owner(visit.thread, visit.stamp)
        and (@findings.first_by_word.has(visit.word)
          or (@stands_in_for(visit) and @is_in_order(visit)))
    }
}

// Each slot comes after all that its shortcuts take for granted, and always will.
spec fn Ledger.has_fair_shortcuts(self) -> Bool {
  every clock: Clock {
    if clock.follows(@order.threads.clock_in(slot_of(clock.now))) { @shadow.suits(clock, @marks) }
  }
}

spec fn Ledger.remembers_only_visits(self) -> Bool {
  every word: Word {
    every kind: Kind {
      every mark: Mark {
        if @shadow.remembers(word, kind, mark) {
          any visit in @visits {
            visit.word == word
              and visit.kind == kind
              and @marks.is_mark_of(mark, visit.stamp, visit.instruction)
          }
        }
      }
    }
  }
}

// This is why FastTrack works. Until a word has a race, whatever would race with one of its
// accesses would race with one of the marks that it remembers.
spec fn Ledger.stands_in_for(self, visit: Visit) -> Bool {
  any kind: Kind {
    any mark: Mark {
      @shadow.remembers(visit.word, kind, mark)
        and (kind == :store or visit.kind == :load)
        and @order.stands_for(@marks.stamp_in(mark), visit.stamp)
    }
  }
}

spec fn Ledger.is_in_order(self, visit: Visit) -> Bool {
  every other in @visits {
    if conflicts(visit, other) {
      @order.stands_for(visit.stamp, other.stamp) or @order.stands_for(other.stamp, visit.stamp)
    }
  }
}

spec fn Detector.has_valid_runner(self) -> Bool {
  @runner.number == threads.nobody
    or (@reserved.is_empty()
      and @threads.number_in(@runner.slot) == @runner.number
      and @marks.stencil(@threads.clock_in(@runner.slot).now) == @runner.stencil)
}

// Each reserved lock is free, is reserved once, and is for a thread that's running.
spec fn can_acquire(order: Order, reserved: [(Thread, Lock)]) -> Bool {
  every i, (thread, lock) in reserved {
    order.threads.is_running(thread)
      and order.locks.claimed.has(lock)
      and order.locks.state_of(lock).depth == 0
      and every j in 0..i { reserved[j].1 != lock }
  }
}

// Whether `after` is `before` once these threads have acquired these free locks.
spec fn has_acquired(after: Order, before: Order, done: [(Thread, Lock)]) -> Bool {
  after.threads.started == before.threads.started
    and (every slot: Slot {
      clock = after.threads.clock_in(slot)
      was = before.threads.clock_in(slot)
      after.threads.number_in(slot) == before.threads.number_in(slot)
        and clock.now == was.now
        and every stamp: Stamp {
          clock.knows(stamp)
            == (was.knows(stamp) or any (thread, lock) in done {
              slot_for(thread) == slot and before.released(lock).knows(stamp)
            })
        }
    })
    and (every (thread, lock) in done {
      after.locks.has_state(lock, thread, 1, before.released(lock))
    })
    and every lock: Lock {
      after.locks.is_same_for(lock, before.locks) or any (_, other) in done { other == lock }
    }
}

spec fn describes(access: Side, rival: Rival, threads: Threads, marks: Marks) -> Bool {
  access.kind == rival.kind
    and access.instruction == marks.instruction_in(rival.trace.mark)
    and every thread: Thread {
      if threads.is_owner(thread, marks.stamp_in(rival.trace.mark)) { access.thread == thread }
    }
}

spec fn is_report(
  race: Outline,
  word: Word,
  current: Rival,
  rivals: [Rival],
  threads: Threads,
  marks: Marks,
) -> Bool {
  race.word == word
    and describes(race.later, current, threads, marks)
    and any rival in rivals { describes(race.earlier, rival, threads, marks) }
}

// Whether each rival's pair is listed, its word has a first race, and nothing else has been added.
spec fn has_filed(
  after: Findings,
  before: Findings,
  word: Word,
  current: Rival,
  rivals: [Rival],
  threads: Threads,
  marks: Marks,
) -> Bool {
  before.races.is_prefix_of(after.races)
    and (every race in after.races[before.races.size..] {
      is_report(outline_of(race), word, current, rivals, threads, marks)
    })
    and (every rival in rivals {
      after.lists(marks.instruction_in(rival.trace.mark), marks.instruction_in(current.trace.mark))
    })
    and every other: Word {
      if other == word and not before.first_by_word.has(word) and not rivals.is_empty() {
        after.first_by_word.get(word) is some(clash)
          and is_report(clash.outline(), word, current, rivals, threads, marks)
      } else {
        after.first_by_word.get(other) == before.first_by_word.get(other)
      }
    }
}

// Nothing but an access changes what the words remember, or what that means.
proof fn ledger_continues(before: Ledger, after: Ledger) {
  require before.is_valid(), after.order.is_valid(), after.order.continues(before.order)
  require after.visits == before.visits, identical(after.findings, before.findings)
  require after.shadow.is_valid(before.marks), after.shadow.is_same_as(before.shadow)
  require before.shadow.keeps_meaning(after.marks, before.marks)
  claim after.is_valid()

  shadow.same_marks_suit(before.shadow, after.shadow, before.marks)
  shadow.meaning_is_kept(after.shadow, before.marks, after.marks)
  prove after.has_fair_shortcuts()
  prove after.remembers_only_visits()
  prove every word: Word {
    every kind: Kind {
      every mark: Mark {
        if before.shadow.remembers(word, kind, mark) {
          after.shadow.remembers(word, kind, mark)
            and after.marks.stamp_in(mark) == before.marks.stamp_in(mark)
        }
      }
    }
  }

  prove every visit in before.visits {
    if before.stands_in_for(visit) { after.stands_in_for(visit) }
  }
}

spec fn Ledger.check_of(self, visit: Visit, mark: Mark) -> Check {
  Check {
    kind: visit.kind,
    word: visit.word,
    mark,
    clock: @order.threads.clock_in(slot_for(visit.thread)),
    marks: @marks,
  }
}

// Whether a running thread is about to make this access, and has made this mark for it.
spec fn Ledger.is_next(self, visit: Visit, mark: Mark) -> Bool {
  @is_valid()
    and @order.threads.is_running(visit.thread)
    and visit.stamp == @check_of(visit, mark).clock.now
    and @marks.is_mark_of(mark, visit.stamp, visit.instruction)
}

proof fn check_is_ready(ledger: Ledger, visit: Visit, mark: Mark) {
  require ledger.is_next(visit, mark)
  claim ledger.shadow.is_ready_for(ledger.check_of(visit, mark))
  claim slot_of(visit.stamp) == slot_for(visit.thread)
}

// Whether the word's check has nothing to report.
spec fn Ledger.passes(self, check: Check) -> Bool {
  @shadow.has_no_rival(check) or (check.kind == :load and @shadow.has_epoch(check, :load))
}

// Each rival is an earlier access that this one races with.
proof fn rivals_are_races(ledger: Ledger, visit: Visit, mark: Mark, rivals: [Rival]) {
  check = ledger.check_of(visit, mark)

  require ledger.is_next(visit, mark)
  require every rival in rivals { ledger.shadow.has_rival(check, rival.kind, rival.trace.mark) }

  claim every rival in rivals {
    any earlier in ledger.visits {
      earlier.kind == rival.kind
        and ledger.marks.is_mark_of(rival.trace.mark, earlier.stamp, earlier.instruction)
        and conflicts(earlier, visit)
        and not check.clock.knows(earlier.stamp)
    }
  }
}

// An access that passes its check comes after all those that it could race with.
proof fn passing_is_safe(ledger: Ledger, visit: Visit, mark: Mark) {
  check = ledger.check_of(visit, mark)

  require ledger.is_next(visit, mark),
    ledger.passes(check),
    not ledger.findings.first_by_word.has(visit.word)

  claim ledger.shadow.has_no_rival(check)
  claim every earlier in ledger.visits {
    if conflicts(earlier, visit) { check.clock.knows(earlier.stamp) }
  }

  now_is_new(ledger.order, slot_for(visit.thread))
  prove every kind: Kind {
    every old_mark: Mark {
      if ledger.shadow.remembers(visit.word, kind, old_mark) {
        ledger.order.has_reached(ledger.marks.stamp_in(old_mark))
      }
    }
  }
}

proof fn access_continues(before: Ledger, after: Ledger, visit: Visit, mark: Mark) {
  check = before.check_of(visit, mark)
  is_racy = after.findings.first_by_word.has(visit.word)

  require before.is_next(visit, mark), after.shadow.has_recorded(check, before.shadow)
  require identical(after.order, before.order), identical(after.marks, before.marks)
  require after.visits == before.visits + [visit]
  require every word: Word {
    if before.findings.first_by_word.has(word) { after.findings.first_by_word.has(word) }
  }

  require is_racy or before.passes(check)

  claim after.is_valid()
  claim is_racy or every earlier in before.visits {
    if conflicts(earlier, visit) { check.clock.knows(earlier.stamp) }
  }

  now_is_new(before.order, slot_for(visit.thread))
  if not is_racy { passing_is_safe(before, visit, mark) }
  prove after.has_fair_shortcuts()

  // The new mark stands for this access, and for all that the marks which it displaced stood for.
  prove is_racy or after.stands_in_for(visit)
  prove every earlier in before.visits {
    after.findings.first_by_word.has(earlier.word) or after.stands_in_for(earlier)
  }
}
