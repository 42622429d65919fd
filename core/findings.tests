import ./sites { no_locks }
import ./threads { Threads, main_thread }

fn store_at(instruction: Instruction) -> Access {
  Access { thread: main_thread, kind: :store, instruction, locks: [] }
}

fn race_on(word: Word, earlier: Instruction, later: Instruction) -> Race {
  Race { word, earlier: store_at(earlier), later: store_at(later) }
}

fn clash_on(word: Word, earlier: Instruction, later: Instruction) -> Clash {
  party = Party { thread: main_thread, kind: :store, instruction: earlier, held: no_locks }
  Clash { word, earlier: party, later: Party { ..party, instruction: later } }
}

test "a pair is listed once in either order, and each word keeps its first race" {
  var findings = Findings {}
  for clash in [clash_on(1, 10, 20), clash_on(2, 20, 10), clash_on(1, 10, 10)] {
    findings.add(clash, Sites.new())
  }

  expect findings.races == [race_on(1, 10, 20), race_on(1, 10, 10)]
  expect findings.first_by_word.values().map(clash => clash.race(Sites.new()))
    == [race_on(1, 10, 20), race_on(2, 20, 10)]
  expect not findings.lacks(2, 10, 20)
  expect findings.lacks(3, 10, 20) and findings.lacks(2, 20, 20)
}

test "a race prints both accesses and their locks" {
  var threads = Threads.new()
  thread = threads.start(main_thread)
  later = Access { thread, kind: :load, instruction: 0x2c, locks: [0xb, 0xa] }
  race = Race { word: 0x100, earlier: store_at(0), later }

  expect "{race}" == """
    race on word 0x100
      earlier: store by thread 0 at instruction 0x0, holding no locks
      later:   load by thread 1 at instruction 0x2c, holding locks 0xb, 0xa
    """
}
