// The races that have been found: one for each pair of instructions, and the first on each word.
import ./sites { Held, Sites, Survivors, held_on }
import ./threads { Thread }

pub type Word = u64
pub type Instruction = u64
pub type Lock = u64

pub table Kind  | title: Str      | writes: Bool | is_atomic: Bool {
  load          | "load"          | false        | false
  store         | "store"         | true         | false
  atomic_load   | "atomic load"   | false        | true
  atomic_store  | "atomic store"  | true         | true
  atomic_update | "atomic update" | true         | true
}

// Whether two accesses of one word race, if nothing orders them.
pub inline fn kinds_conflict(a: Kind, b: Kind) -> Bool {
  (a.writes or b.writes) and not (a.is_atomic and b.is_atomic)
}

// `locks` are those that the thread held at the time, in the order that it acquired them.
pub data Access { thread: Thread, kind: Kind, instruction: Instruction, locks: List<Lock> }

// Two accesses with nothing to order them. `earlier` is the one that was observed first.
pub data Race { word: Word, earlier: Access, later: Access }

pub Access is Shown {
  fn text(self) -> Text {
    names = @locks.map(lock => "0x{lock.hex(1)}").join(", ")
    held = match @locks.size {
      0 => "no locks"
      1 => "lock {names}"
      else => "locks {names}"
    }

    "{@kind.title} by {@thread} at instruction 0x{@instruction.hex(1)}, holding {held}"
  }
}

pub Race is Shown {
  fn text(self) -> Text {
    "race on word 0x{@word.hex(1)}\n  earlier: {@earlier}\n  later:   {@later}"
  }
}

// A Race and its accesses, with a name in place of each list of locks. A million words can race
// under the same thousand locks, so the lists are only made for the races that are shown.
pub data Clash { word: Word, earlier: Party, later: Party }

// `path` is what `held` spelled when the race was found.
pub data Party {
  thread: Thread,
  kind: Kind,
  instruction: Instruction,
  held: Held,
  path: ProofOnly<List<Lock>> = proof_only([]),
}

pub fn Clash.race(self, sites: Sites) -> Race {
  claim outline_of(result) == @outline()
  claim if @is_spelled_by(sites) {
    result.earlier.locks == held_on(@earlier.path) and result.later.locks == held_on(@later.path)
  }

  Race { word: @word, earlier: @earlier.access(sites), later: @later.access(sites) }
}

fn Party.access(self, sites: Sites) -> Access {
  Access { thread: @thread, kind: @kind, instruction: @instruction, locks: sites.locks(@held) }
}

// Whether both names still stand for the locks that they did.
pub spec fn Clash.is_spelled_by(self, sites: Sites) -> Bool {
  sites.spells(@earlier.held, @earlier.path) and sites.spells(@later.held, @later.path)
}

// All that a report says but its locks.
pub spec data Outline { word: Word, earlier: Side, later: Side }

pub spec data Side { thread: Thread, kind: Kind, instruction: Instruction }

pub spec fn outline_of(race: Race) -> Outline {
  Outline { word: race.word, earlier: side_of(race.earlier), later: side_of(race.later) }
}

pub spec fn Clash.outline(self) -> Outline {
  Outline { word: @word, earlier: @earlier.side(), later: @later.side() }
}

spec fn side_of(access: Access) -> Side {
  Side { thread: access.thread, kind: access.kind, instruction: access.instruction }
}

pub spec fn Party.side(self) -> Side {
  Side { thread: @thread, kind: @kind, instruction: @instruction }
}

pub type Findings {
  pub readonly races: List<Race> = [],
  pub readonly first_by_word: Map<Word, Clash> = Map(),
  listed_pairs: Set<(Instruction, Instruction)> = Set(),
}
  // No pair of instructions is listed twice.
  claim every i, race in @races {
    every j in 0..i {
      not is_between(@races[j], race.earlier.instruction, race.later.instruction)
    }
  }

  // The set has just the pairs of the list.
  claim every race in @races {
    @listed_pairs.has(pair_of(race.earlier.instruction, race.later.instruction))
  }

  claim every pair in @listed_pairs {
    any race in @races { is_between(race, pair.0, pair.1) }
  }

  // Each word's first race is on that word, and its pair is in the list.
  claim every word, clash in @first_by_word {
    clash.word == word
      and @listed_pairs.has(pair_of(clash.earlier.instruction, clash.later.instruction))
  }

pub fn Findings.new() -> Findings { Findings {} }

// Whether `add` would keep such a race. It's much cheaper to ask than to describe the race.
pub fn Findings.lacks(self, word: Word, a: Instruction, b: Instruction) -> Bool {
  claim result == not (@first_by_word.has(word) and @lists(a, b))

  not @first_by_word.has(word) or not @listed_pairs.has(pair_of(a, b))
}

pub fn Findings.add(edit self, clash: Clash, sites: Sites) {
  spec is_repeat = (old self).lists(clash.earlier.instruction, clash.later.instruction)

  claim if is_repeat {
    @races == old @races
  } else {
    @races.last() is some(race)
      and @races == old @races + [race]
      and outline_of(race) == clash.outline()
  }

  // A word's first race is kept even if its pair is a repeat, and is never replaced.
  claim @first_by_word.get(clash.word) == ((old @first_by_word).get(clash.word) else clash)
  claim every word: Word {
    word == clash.word or @first_by_word.get(word) == (old @first_by_word).get(word)
  }

  if not @first_by_word.has(clash.word) { @first_by_word[clash.word] = clash }
  if @listed_pairs.add(pair_of(clash.earlier.instruction, clash.later.instruction)) {
    @races.push(clash.race(sites))
  }
}

// Saves the locks of both accesses of each word's first race from the next sweep.
internal fn Findings.keep_locks(self, sites: Sites, edit survivors: Survivors) {
  proved require sites.has_whole_paths(survivors)
  claim sites.has_whole_paths(survivors) and survivors.has_all(old survivors)
  claim every _, clash in @first_by_word {
    survivors.has_held(clash.earlier.held) and survivors.has_held(clash.later.held)
  }

  for _, clash in @first_by_word {
    sites.keep_held(clash.earlier.held, edit survivors)
    sites.keep_held(clash.later.held, edit survivors)
  }
}

pub spec fn Findings.is_spelled_by(self, sites: Sites) -> Bool {
  every _, clash in @first_by_word { clash.is_spelled_by(sites) }
}

fn pair_of(a: Instruction, b: Instruction) -> (Instruction, Instruction) { (min(a, b), max(a, b)) }

pub spec fn Findings.lists(self, a: Instruction, b: Instruction) -> Bool {
  any race in @races { is_between(race, a, b) }
}

pub spec fn is_between(race: Race, a: Instruction, b: Instruction) -> Bool {
  (race.earlier.instruction == a and race.later.instruction == b)
    or (race.earlier.instruction == b and race.later.instruction == a)
}
