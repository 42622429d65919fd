// Why a free keeps all that always holds inside a Detector.
part of detector

spec fn Memory.is_valid(self, marks: Marks) -> Bool {
  @shadow.is_valid(marks) and @atomics.is_valid(marks) and @watches_atomics()
}

spec fn Memory.has_freed(self, free: Free, thread: Thread, before: Memory) -> Bool {
  @shadow.has_freed(free, before.shadow)
    and @atomics.has_freed(free, thread, before.atomics)
    and @relay.has_freed(free.first, free.end, before.relay)
    and @watches_atomics()
}

spec fn is_ended(visit: Visit, free: Free, thread: Thread, log: [Visit]) -> Bool {
  free.has(visit.word) and (free.clock.knows(visit.stamp) or has_since_read(log, thread, visit))
}

// A walk can skip the pages that aren't in use.
proof fn unused_words_are_freed(before: Memory, after: Memory, free: Free, thread: Thread) {
  require before.is_valid(free.marks), after.shadow.is_valid(free.marks)
  require identical(after, Memory { ..before, shadow: after.shadow })
  require after.shadow.is_same_as(before.shadow)
  require every word: Word { not (free.has(word) and after.shadow.is_in_use(word)) }
  claim after.has_freed(free, thread, before)

  same_marks_suit(before.shadow, after.shadow, free.marks)
}

// A block can be freed in two parts.
proof fn frees_add_up(
  first: Memory,
  between: Memory,
  last: Memory,
  free: Free,
  thread: Thread,
  middle: Int,
) {
  require free.first <= middle <= free.end
  require between.has_freed(Free { ..free, end: middle }, thread, first)
  require last.has_freed(Free { ..free, first: middle }, thread, between)
  claim last.has_freed(free, thread, first)
}

proof fn free_continues(before: Ledger, after: Ledger, thread: Thread, free: Free) {
  log = before.atomics.log

  require before.is_valid(), before.order.threads.is_running(thread)
  require free.clock == before.order.threads.clock_in(slot_for(thread))
  require identical(free.marks, before.marks), identical(after.marks, before.marks)
  require identical(after.findings, before.findings)
  require identical(after.order, Order { ..before.order, relay: after.order.relay })
  require after.memory().has_freed(free, thread, before.memory())
  require after.visits == before.visits.filter(visit => not is_ended(visit, free, thread, log))

  claim after.is_valid()
  claim every visit in before.visits { visit.thread != thread or free.clock.knows(visit.stamp) }

  order.emptying_continues(before.order, after.order)
  now_is_new(before.order, slot_for(thread))
  prove after.has_fair_shortcuts()

  prove every visit in after.visits {
    before.visits.has(visit) and not is_ended(visit, free, thread, log)
  }

  prove every visit in before.visits {
    free.clock.covers(visit.stamp) == free.clock.knows(visit.stamp)
  }

  prove every visit in before.visits {
    is_ended(visit, free, thread, log) or after.visits.has(visit)
  }

  prove every visit: Visit { not before.atomics.keeps(visit) or before.visits.has(visit) }
  prove every visit: Visit { not after.atomics.keeps(visit) or after.visits.has(visit) }
  marks_outlive_free(before, after, free)

  prove every visit in after.visits {
    after.findings.first_by_word.has(visit.word)
      or (after.stands_in_for(visit)
        and after.is_in_order(visit)
        and (is_plain(visit.kind)
          or after.atomics.stands_in_for(visit)
          or after.is_stored_over(visit)))
  } by {
    if not after.findings.first_by_word.has(visit.word) {
      visit_outlives_free(before, after, thread, free, visit)
    }
  }

  prove after.has_valid_log()
}

// A mark that's kept is that of an access that's kept.
proof fn marks_outlive_free(before: Ledger, after: Ledger, free: Free) {
  require before.remembers_only_visits(), after.shadow.has_freed(free, before.shadow)
  require identical(after.marks, before.marks), identical(free.marks, before.marks)
  require after.atomics.is_valid(after.marks)
  require every visit: Visit { not after.atomics.keeps(visit) or after.visits.has(visit) }
  require every visit in before.visits {
    not is_plain(visit.kind)
      or (free.has(visit.word) and free.clock.covers(visit.stamp))
      or after.visits.has(visit)
  }

  claim after.remembers_only_visits()

  prove every word: Word {
    every kind: Kind {
      every mark: Mark {
        if after.atomics.remembers(word, kind, mark) {
          any visit in after.visits {
            visit.word == word
              and visit.kind == kind
              and after.marks.is_mark_of(mark, visit.stamp, visit.instruction)
          }
        }
      }
    }
  } by {
    atomics.marks_are_kept(after.atomics, after.marks, word, kind, mark)
  }
}

// A mark that's ended only stood for accesses that are ended too, so the others keep theirs.
proof fn visit_outlives_free(
  before: Ledger,
  after: Ledger,
  thread: Thread,
  free: Free,
  visit: Visit,
) {
  slot = slot_for(thread)

  require before.stands_in_for(visit),
    before.is_in_order(visit),
    before.order.has_reached(visit.stamp)
  require not is_ended(visit, free, thread, before.atomics.log), visit.stamp != before_all
  require is_plain(visit.kind)
    or before.atomics.stands_in_for(visit)
    or before.is_stored_over(visit)
  require free.clock == before.order.threads.clock_in(slot), slot_of(free.clock.now) == slot
  require identical(after.marks, before.marks), identical(free.marks, before.marks)
  require before.atomics.is_valid(free.marks), after.remembers_only_visits()
  require after.shadow.has_freed(free, before.shadow),
    after.atomics.has_freed(free, thread, before.atomics)
  require after.order.continues(before.order)
  require every other in after.visits {
    before.visits.has(other) and after.order.has_reached(other.stamp)
  }

  claim after.stands_in_for(visit) and after.is_in_order(visit)
  claim is_plain(visit.kind) or after.atomics.stands_in_for(visit) or after.is_stored_over(visit)

  prove every stamp: Stamp {
    if before.order.stands_for(stamp, visit.stamp) {
      after.order.stands_for(stamp, visit.stamp)
        and not (free.has(visit.word) and free.clock.covers(stamp))
    }
  }

  if before.atomics.stands_in_for(visit) {
    atomics.stand_in_is_remembered(after.atomics, after.marks, visit)
    prove every kind: Kind {
      every mark: Mark {
        if after.remembers(visit.word, kind, mark)
            and slot_of(after.marks.stamp_in(mark)) == slot_of(visit.stamp)
            and after.marks.stamp_in(mark) >= visit.stamp {
          after.order.stands_for(after.marks.stamp_in(mark), visit.stamp)
        }
      }
    }
  }
}
