// Each of these takes one of the Relay's steps, and says what it does to the order.
part of detector

inline fn Detector.empty(edit self, word: Word) {
  spec was = old self

  claim identical(self, Detector { ..was, relay: @relay })
  claim every place: Place {
    every visit in @visits {
      @carries(place, visit) == (was.carries(place, visit) and place != :word(word))
    }
  }

  @relay.empty(word)
  proof order.emptying_continues(was.order(), @order())
  proof ledger_continues(was.ledger(), @ledger())
}

fn Detector.receive(edit self, thread: Thread, word: Word, ordering: Ordering) {
  spec was = old self
  spec source = Place.word(word)

  proved require @is_settled_for(thread)
  claim succeeds and @only_reorders(thread, was)
  claim every visit in @visits {
    @is_after(thread, visit)
        == (was.is_after(thread, visit) or (acquires(ordering) and was.carries(source, visit)))
      and every place: Place {
        is_target = place == awaited_by(thread) and not acquires(ordering)
        @carries(place, visit)
          == (was.carries(place, visit) or (is_target and was.carries(source, visit)))
      }
  }

  @relay.receive(word, ordering, edit @threads.running(thread).clock)
  proof if ordering.acquires {
    order.taking_continues(was.order(), @order(), slot_for(thread), source)
  } else {
    order.passing_continues(was.order(), @order(), slot_for(thread), source, awaited_by(thread))
  }

  proof ledger_continues(was.ledger(), @ledger())
}

fn Detector.publish(edit self, thread: Thread, word: Word, ordering: Ordering) {
  spec was = old self
  spec target = Place.word(word)

  proved require @is_settled_for(thread) and @shadow.is_watched(word)
  claim succeeds and @only_reorders(thread, was) and @keeps_thread(thread, was)
  claim every place: Place {
    every visit in @visits {
      @carries(place, visit)
        == (was.carries(place, visit)
          or (place == target and was.publishes(thread, ordering, visit)))
    }
  }

  @relay.publish(word, ordering, edit @threads.running(thread).clock)
  proof if ordering.releases {
    order.giving_continues(was.order(), @order(), slot_for(thread), target)
  } else {
    order.passing_continues(was.order(), @order(), slot_for(thread), released_by(thread), target)
  }

  proof ledger_continues(was.ledger(), @ledger())
}

fn Detector.acquire_fence(edit self, thread: Thread) {
  spec was = old self

  proved require @is_settled_for(thread)
  claim succeeds and @only_reorders(thread, was) and @has_fenced(thread, :acquire, was)

  @relay.acquire_fence(edit @threads.running(thread).clock)
  spec taken = Ledger { ..was.ledger(), order: Order { ..was.order(), threads: @threads } }
  proof order.taking_continues(was.order(), taken.order, slot_for(thread), awaited_by(thread))
  proof ledger_continues(was.ledger(), taken)
  proof order.emptying_continues(taken.order, @order())
  proof ledger_continues(taken, @ledger())
}

fn Detector.release_fence(edit self, thread: Thread) {
  spec was = old self

  proved require @is_settled_for(thread)
  claim succeeds and @only_reorders(thread, was) and @has_fenced(thread, :release, was)

  @relay.release_fence(edit @threads.running(thread).clock)
  proof order.giving_continues(was.order(), @order(), slot_for(thread), released_by(thread))
  proof ledger_continues(was.ledger(), @ledger())
}
