// The order that atomic accesses and fences impose, by what they publish on words and take from
// them.
import ./clock { Clock, Past, Slot, slot_of }
import ./findings { Word }

pub table Ordering | acquires: Bool | releases: Bool {
  relaxed          | false          | false
  acquire          | true           | false
  release          | false          | true
  both             | true           | true
}

// What a thread came after at its latest release fence, and what awaits its next acquire fence.
type Fences { released: Past = Past.new(), awaited: Past = Past.new() }

// A word that carries nothing has no entry. `fences` goes by slot, and only grows when it's used.
pub type Relay { words: Map<Word, Past> = Map(), fences: List<Fences> = [] }

pub fn Relay.new() -> Relay { Relay {} }

// The reading half of a load or an update, by the thread whose clock is given.
pub fn Relay.receive(edit self, word: Word, ordering: Ordering, edit clock: Clock) {
  carried = @words.get(word) else return
  if ordering.acquires {
    clock.take_in(carried)
  } else {
    slot = slot_of(clock.now)
    @fences.grow_to(Int(slot) + 1, Fences {})
    @fences[slot].awaited.add_all(carried)
  }
}

// The writing half of a store or an update, which adds to what the word carries.
pub fn Relay.publish(edit self, word: Word, ordering: Ordering, edit clock: Clock) {
  if ordering.releases {
    @words.get_or_insert(word, Past.new()).add_clock(clock)
    clock.tick()
  } else if @fences.get(slot_of(clock.now)) is some(fences) and not fences.released.is_empty() {
    @words.get_or_insert(word, Past.new()).add_all(fences.released)
  }
}

// A store does this first, whether it's plain or atomic.
pub inline fn Relay.empty(edit self, word: Word) {
  if not @words.is_empty() { @words.swap_remove(word) }
}

pub fn Relay.acquire_fence(edit self, edit clock: Clock) {
  edit fences = @fences.get(slot_of(clock.now)) else return
  clock.take_in(replace(edit fences.awaited, Past.new()))
}

pub fn Relay.release_fence(edit self, edit clock: Clock) {
  slot = slot_of(clock.now)
  @fences.grow_to(Int(slot) + 1, Fences {})
  @fences[slot].released.add_clock(clock)
  clock.tick()
}

// Forgets a joined thread's fences, so that the next thread in its slot doesn't have them.
pub inline fn Relay.vacate(edit self, slot: Slot) {
  if slot < @fences.size { @fences[slot] = Fences {} }
}
