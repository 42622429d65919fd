// The reasons to refuse an event. A refused event changes nothing.
import ./clock { slot_count }
import ./findings { Lock, Word }
import ./threads { Thread }

pub type Refusal =
  | not_running(Thread)
  | joins_itself(Thread)
  | held_by_other(Lock, Thread)
  | not_held(Lock, Thread)
  | too_many_threads
  | load_releases
  | store_acquires
  | relaxed_fence
  | past_last_word(Word, u64)

pub Refusal is Shown {
  fn text(self) -> Text {
    match self {
      :not_running(thread) => "{thread} has been joined, or belongs to another detector"
      :joins_itself(thread) => "{thread} can't join itself"
      :held_by_other(lock, holder) => "lock 0x{lock.hex(1)} is already held by {holder}"
      :not_held(lock, thread) => "lock 0x{lock.hex(1)} isn't held by {thread}"
      :too_many_threads => "all {slot_count} thread slots are taken, and one is only freed for a"
        + " parent that's ordered after its thread's join"
      :load_releases => "an atomic load can only be relaxed or acquire"
      :store_acquires => "an atomic store can only be relaxed or release"
      :relaxed_fence => "a fence has to acquire, release or do both"
      :past_last_word(first, count) => "{count} words from 0x{first.hex(1)} go past the last word"
    }
  }
}
