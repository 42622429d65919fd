// Why a free keeps all that always holds inside a Detector.
part of detector

spec fn Memory.is_valid(self, marks: Marks) -> Bool {
  @shadow.is_valid(marks) and @atomics.is_valid(marks) and @watches_atomics()
}

spec fn Memory.has_freed(self, free: Free, before: Memory) -> Bool {
  @shadow.has_freed(free, before.shadow)
    and @atomics.has_freed(free, before.atomics)
    and @relay.has_freed(free.first, free.end, before.relay)
    and @watches_atomics()
}

spec fn is_ended(visit: Visit, free: Free) -> Bool {
  free.has(visit.word) and free.clock.knows(visit.stamp)
}

// A walk can skip the pages that aren't in use.
proof fn unused_words_are_freed(before: Memory, after: Memory, free: Free) {
  require before.is_valid(free.marks), after.shadow.is_valid(free.marks)
  require identical(after, Memory { ..before, shadow: after.shadow })
  require after.shadow.is_same_as(before.shadow)
  require every word: Word { not (free.has(word) and after.shadow.is_in_use(word)) }
  claim after.has_freed(free, before)

  same_marks_suit(before.shadow, after.shadow, free.marks)
}

// A block can be freed in two parts.
proof fn frees_add_up(first: Memory, between: Memory, last: Memory, free: Free, middle: Int) {
  require free.first <= middle <= free.end
  require between.has_freed(Free { ..free, end: middle }, first)
  require last.has_freed(Free { ..free, first: middle }, between)
  claim last.has_freed(free, first)
}

proof fn free_continues(before: Ledger, after: Ledger, thread: Thread, free: Free) {
  require before.is_valid(), before.order.threads.is_running(thread)
  require free.clock == before.order.threads.clock_in(slot_for(thread))
  require identical(free.marks, before.marks), identical(after.marks, before.marks)
  require identical(after.findings, before.findings)
  require identical(after.order, Order { ..before.order, relay: after.order.relay })
  require after.memory().has_freed(free, before.memory())
  require after.visits == before.visits.filter(visit => not is_ended(visit, free))
  claim after.is_valid()
  claim every visit in before.visits { visit.thread != thread or free.clock.knows(visit.stamp) }

  order.emptying_continues(before.order, after.order)
  now_is_new(before.order, slot_for(thread))
  prove after.has_fair_shortcuts()

  prove every visit in after.visits { before.visits.has(visit) and not is_ended(visit, free) }
  marks_outlive_free(before, after, free)

  prove every visit in after.visits {
    after.findings.first_by_word.has(visit.word)
      or (after.stands_in_for(visit) and after.is_in_order(visit))
  } by {
    if not after.findings.first_by_word.has(visit.word) {
      visit_outlives_free(before, after, slot_for(thread), free, visit)
    }
  }
}

spec fn Ledger.has_forgotten(self, free: Free, before: Ledger) -> Bool {
  identical(@marks, before.marks) and identical(free.marks, before.marks) and every word: Word {
    every kind: Kind {
      every mark: Mark {
        @remembers(word, kind, mark)
          == (before.remembers(word, kind, mark) and not free.ends(word, mark))
      }
    }
  }
}

// A mark that's kept is that of an access that's kept.
proof fn marks_outlive_free(before: Ledger, after: Ledger, free: Free) {
  require before.remembers_only_visits(), after.has_forgotten(free, before)
  require every visit in before.visits {
    (free.has(visit.word) and free.clock.covers(visit.stamp)) or after.visits.has(visit)
  }

  claim after.remembers_only_visits()
}

// A mark that's ended only stood for accesses that are ended too, so the others keep theirs.
proof fn visit_outlives_free(before: Ledger, after: Ledger, slot: Slot, free: Free, visit: Visit) {
  require before.stands_in_for(visit), before.is_in_order(visit), not is_ended(visit, free)
  require free.clock == before.order.threads.clock_in(slot), slot_of(free.clock.now) == slot
  require after.has_forgotten(free, before), after.order.continues(before.order)
  require every other in after.visits { before.visits.has(other) }
  claim after.stands_in_for(visit) and after.is_in_order(visit)

  prove every stamp: Stamp {
    if before.order.stands_for(stamp, visit.stamp) {
      after.order.stands_for(stamp, visit.stamp)
        and not (free.has(visit.word) and free.clock.covers(stamp))
    }
  }
}
