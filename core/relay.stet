// The order that atomic accesses and fences impose, by what they publish on words and take from
// them.
import ./block { Span }
import ./clock { Clock, Past, Slot, slot_of }
import ./findings { Word }

pub table Ordering | acquires: Bool | releases: Bool {
  relaxed          | false          | false
  acquire          | true           | false
  release          | false          | true
  both             | true           | true
}

// What a thread came after at its latest release fence, and what awaits its next acquire fence.
type Fences { released: Past = Past.new(), awaited: Past = Past.new() }

// A word that carries nothing has no entry. `fences` goes by slot, and only grows when it's used.
pub type Relay { words: Map<Word, Past> = Map(), fences: List<Fences> = [] }

// Where a Past is kept: on a word, or as one of the two in a slot's Fences.
pub type Place = word(Word) | released(Slot) | awaited(Slot)

pub spec fn Relay.at(self, place: Place) -> Past {
  match place {
    :word(word) => @words.get(word) else Past.new()
    :released(slot) => if slot < @fences.size { @fences[slot].released } else { Past.new() }
    :awaited(slot) => if slot < @fences.size { @fences[slot].awaited } else { Past.new() }
  }
}

pub spec fn Relay.is_empty_at(self, place: Place) -> Bool { @at(place) == Past.new() }

pub spec fn Relay.differs_only_at(self, place: Place, before: Relay) -> Bool {
  every other: Place { other == place or @at(other) == before.at(other) }
}

pub spec fn Relay.has_emptied(self, place: Place, before: Relay) -> Bool {
  @differs_only_at(place, before) and @is_empty_at(place)
}

// Whether one place has gained all that another had.
pub spec fn Relay.has_passed(self, source: Place, target: Place, before: Relay) -> Bool {
  @differs_only_at(target, before) and @at(target).is_merge_of(before.at(target), before.at(source))
}

// Whether a place has gained all that a clock comes after.
pub spec fn Relay.has_added(self, clock: Clock, target: Place, before: Relay) -> Bool {
  @differs_only_at(target, before) and @at(target).has_added(clock, before.at(target))
}

// Whether the words from `first` up to `end` have been emptied, and nothing else has changed.
pub spec fn Relay.has_freed(self, first: Int, end: Int, before: Relay) -> Bool {
  every place: Place {
    is_freed = place is :word(word) and first <= word < end
    @at(place) == if is_freed { Past.new() } else { before.at(place) }
  }
}

pub fn Relay.new() -> Relay {
  claim every place: Place { result.is_empty_at(place) }

  Relay {}
}

// The reading half of a load or an update, by the thread whose clock is given.
pub fn Relay.receive(edit self, word: Word, ordering: Ordering, edit clock: Clock) {
  claim if ordering.acquires {
    identical(self, old self) and clock.has_taken_in(@at(:word(word)), old clock)
  } else {
    clock == old clock and @has_passed(:word(word), :awaited(slot_of(clock.now)), old self)
  }

  carried = @words.get(word) else return
  if ordering.acquires {
    clock.take_in(carried)
  } else {
    slot = slot_of(clock.now)
    @fences.grow_to(Int(slot) + 1, Fences {})
    @fences[slot].awaited.add_all(carried)
  }
}

// The writing half of a store or an update, which adds to what the word carries.
pub fn Relay.publish(edit self, word: Word, ordering: Ordering, edit clock: Clock) {
  claim if ordering.releases {
    clock.is_tick_of(old clock) and @has_added(old clock, :word(word), old self)
  } else {
    clock == old clock and @has_passed(:released(slot_of(clock.now)), :word(word), old self)
  }

  if ordering.releases {
    @words.get_or_insert(word, Past.new()).add_clock(clock)
    clock.tick()
  } else if @fences.get(slot_of(clock.now)) is some(fences) and not fences.released.is_empty() {
    @words.get_or_insert(word, Past.new()).add_all(fences.released)
  }
}

// A store does this first, whether it's plain or atomic.
pub inline fn Relay.empty(edit self, word: Word) {
  claim @has_emptied(:word(word), old self)

  if not @words.is_empty() { @words.swap_remove(word) }
}

// A free empties its words, whoever published on them.
pub fn Relay.free(edit self, span: Span) {
  claim @has_freed(Int(span.first), Int(span.first) + span.size, old self)

  for n in 0..span.size { @empty(span.word(n)) }
}

pub fn Relay.acquire_fence(edit self, edit clock: Clock) {
  spec awaited = Place.awaited(slot_of((old clock).now))

  claim clock.has_taken_in((old self).at(awaited), old clock) and @has_emptied(awaited, old self)

  edit fences = @fences.get(slot_of(clock.now)) else return
  clock.take_in(replace(edit fences.awaited, Past.new()))
}

pub fn Relay.release_fence(edit self, edit clock: Clock) {
  claim clock.is_tick_of(old clock)
    and @has_added(old clock, :released(slot_of(clock.now)), old self)

  slot = slot_of(clock.now)
  @fences.grow_to(Int(slot) + 1, Fences {})
  @fences[slot].released.add_clock(clock)
  clock.tick()
}

// Forgets a joined thread's fences, so that the next thread in its slot doesn't have them.
pub inline fn Relay.vacate(edit self, slot: Slot) {
  claim every place: Place {
    is_its_own = place == :released(slot) or place == :awaited(slot)
    @at(place) == if is_its_own { Past.new() } else { (old self).at(place) }
  }

  if slot < @fences.size { @fences[slot] = Fences {} }
}
