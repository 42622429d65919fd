// A small program, as a user would report it. Each access has its own instruction.
import racedetector { Detector, Kind, Ordering, Thread, Word, main_thread }
import ./helpers

pub const d: Word = 0x100
pub const e: Word = 0x101
pub const f: Word = 0x102

pub type Program { pub detector: Detector, instruction: u64 = 0 }

// Returns a program whose main thread has started two others, which nothing orders.
pub fn begin() -> (Program, Thread, Thread) {
  var detector = Detector.new()
  a = detector.start(main_thread)
  b = detector.start(main_thread)
  (Program { detector }, a, b)
}

pub fn Program.access(
  edit self,
  thread: Thread,
  kind: Kind,
  word: Word,
  ordering: Ordering = :relaxed,
) {
  @instruction += 1
  helpers.access(edit @detector, thread, kind, word, @instruction, ordering)
}

pub fn Program.racing_words(self) -> List<Word> { @detector.races().map(race => race.word) }

pub fn Program.racing_kinds(self) -> List<(Kind, Kind)> {
  @detector.races().map(race => (race.earlier.kind, race.later.kind))
}
