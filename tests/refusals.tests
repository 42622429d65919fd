// Events that no machine could produce, and what their refusals say.
import racedetector { Detector, Refusal, main_thread }
import ./program { begin, d }

fn refusal_of(event: fn() fails Refusal) -> Text? {
  event() catch refusal { return "{refusal}" }
  none
}

test "a refusal says what was wrong" {
  var (program, a, b) = begin()
  edit detector = program.detector
  detector.acquire(a, 0xa)

  expect refusal_of(() => detector.acquire(b, 0xa)) == "lock 0xa is already held by thread 1"
  expect refusal_of(() => detector.release(b, 0xa)) == "lock 0xa isn't held by thread 2"
  expect refusal_of(() => detector.join(b, b)) == "thread 2 can't join itself"
  expect refusal_of(() => detector.atomic_load(b, d, 1, :release))
    == "an atomic load can only be relaxed or acquire"
  expect refusal_of(() => detector.atomic_store(b, d, 2, :acquire))
    == "an atomic store can only be relaxed or release"
  expect refusal_of(() => detector.fence(b, :relaxed))
    == "a fence has to acquire, release or do both"
}

test "another detector's thread is refused if this one has none like it, and leaves no trace" {
  var (program, a, _) = begin(), other = Detector.new()
  strangers = List.filled_by(3, _ => other.start(main_thread))

  expect refusal_of(() => program.access(strangers[2], :store, d))
    == "thread 3 has been joined, or belongs to another detector"
  program.access(a, :store, d)
  expect program.racing_words().is_empty()
}
