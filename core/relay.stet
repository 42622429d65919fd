// The order that atomic accesses impose, by what they publish on a word and take from it.
import ./clock { Clock, Past }
import ./findings { Word }

pub table Ordering | acquires: Bool | releases: Bool {
  relaxed          | false          | false
  acquire          | true           | false
  release          | false          | true
  both             | true           | true
}

// A word that carries nothing has no entry.
pub type Relay { words: Map<Word, Past> = Map() }

pub fn Relay.new() -> Relay { Relay {} }

// The reading half of a load or an update, by the thread whose clock is given.
pub fn Relay.receive(edit self, word: Word, ordering: Ordering, edit clock: Clock) {
  carried = @words.get(word) else return
  if ordering.acquires { clock.take_in(carried) }
}

// The writing half of a store or an update, which adds to what the word carries.
pub fn Relay.publish(edit self, word: Word, ordering: Ordering, edit clock: Clock) {
  if ordering.releases {
    @words.get_or_insert(word, Past.new()).add_clock(clock)
    clock.tick()
  }
}

// A store does this first, whether it's plain or atomic.
pub inline fn Relay.empty(edit self, word: Word) {
  if not @words.is_empty() { @words.swap_remove(word) }
}
