// Runs programs that free their memory at full size, and limits their time and memory.
import racedetector { Detector, Word, main_thread }
import random
import /tests/helpers { mebibyte, within_budget }

const object_words = 4

// Eight workers make and drop counted objects, in 1,000 blocks. An object's maker hands it to two
// readers, who may be anyone, and the last of those drops it. They release by their updates, or
// else by fences. Returns the number of racy words.
fn recycle(objects: Int, reports_frees: Bool, uses_fences: Bool) -> Int {
  var detector = Detector.new(), rng = random.new(1)
  workers = List.filled_by(8, _ => detector.start(main_thread))
  for _ in 0..objects {
    count = Word(rng.below(1_000) * object_words)
    maker = workers[rng.below(8)]
    for word in count..count + object_words { detector.store(maker, word, 1) }
    detector.atomic_store(maker, count, 2, :release)

    readers = [workers[rng.below(8)], workers[rng.below(8)]]
    for reader in readers {
      detector.atomic_load(reader, count, 3, :acquire)
      for word in count + 1..count + object_words { detector.load(reader, word, 4) }
    }

    for reader in readers {
      if uses_fences { detector.fence(reader, :release) }
      detector.atomic_update(reader, count, 5, if uses_fences { :relaxed } else { :release })
    }

    detector.fence(readers[1], :acquire)
    if reports_frees { detector.free(readers[1], count, object_words) }
  }

  detector.racy_words().size
}

fn counted_objects() {
  for uses_fences in [false, true] {
    if recycle(2_000_000, reports_frees: true, uses_fences) != 0 {
      panic("a correct program has no races")
    }

    if recycle(10_000, reports_frees: false, uses_fences) == 0 {
      panic("the program should need its frees")
    }
  }
}

// Two threads take turns on a stack of 2^40 words, which was once four million deep. There are
// 10,000 scattered words below it, and as many above.
fn huge_stack() {
  var detector = Detector.new()
  workers = List.filled_by(2, _ => detector.start(main_thread))
  (bottom, size) = (Word(1) << 40, u64(1) << 40)
  for n in 0..10_000 {
    for side in [0, bottom + size] { detector.store(workers[0], side + (Word(n) << 20), 1) }
  }

  top = bottom + size - 1
  for n in 0..1 << 22 { detector.store(workers[0], top - Word(n), 2) }
  for n in 0..200_000 {
    worker = workers[n % 2]
    detector.store(worker, top, 3)
    detector.atomic_store(worker, top - 1, 4, :release)
    detector.free(worker, bottom, size)
  }

  for word in [0, top, top - 1, top - 9_999, top + 1] { detector.store(main_thread, word, 5) }
  if detector.racy_words() != [0, top + 1] { panic("only the words outside the stack race") }
}

// A million blocks that nobody has touched are freed, large and small.
fn untouched_blocks() {
  var detector = Detector.new()
  detector.store(main_thread, 0, 1)
  for n in 1..=1_000_000 {
    detector.free(main_thread, Word(n) << 32, u64(1) << (n % 64))
  }
}

// Each free leaves a word two of its three readers, since it doesn't come after them.
fn unordered_frees() {
  var detector = Detector.new()
  readers = List.filled_by(3, _ => detector.start(main_thread))
  for n in 0..1_000_000 {
    for reader in readers { detector.load(reader, 0, 1) }
    detector.free(readers[n % 3], 0, 1)
  }

  if detector.shared_word_count() != 1 { panic("the word still has two readers") }
}

fn main() {
  within_budget("counted objects", cpu: 30s, bytes: 8 * mebibyte, () => counted_objects())
  within_budget("a huge stack", cpu: 30s, bytes: 400 * mebibyte, () => huge_stack())
  within_budget("untouched blocks", cpu: 30s, bytes: 2 * mebibyte, () => untouched_blocks())
  within_budget("unordered frees", cpu: 30s, bytes: 2 * mebibyte, () => unordered_frees())
}
