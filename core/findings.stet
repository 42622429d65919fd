// The races that have been found: one for each pair of instructions, and the first on each word.
import ./threads { Thread }

pub type Word = u64
pub type Instruction = u64
pub type Lock = u64
pub type Kind = load | store

// `locks` are those that the thread held at the time, in the order that it acquired them.
pub data Access { thread: Thread, kind: Kind, instruction: Instruction, locks: List<Lock> }

// Two accesses with nothing to order them. `earlier` is the one that was observed first.
pub data Race { word: Word, earlier: Access, later: Access }

pub Access is Shown {
  fn text(self) -> Text {
    names = @locks.map(lock => "0x{lock.hex(1)}").join(", ")
    held = match @locks.size {
      0 => "no locks"
      1 => "lock {names}"
      else => "locks {names}"
    }

    "{@kind.name} by {@thread} at instruction 0x{@instruction.hex(1)}, holding {held}"
  }
}

pub Race is Shown {
  fn text(self) -> Text {
    "race on word 0x{@word.hex(1)}\n  earlier: {@earlier}\n  later:   {@later}"
  }
}

pub type Findings {
  pub readonly races: List<Race> = [],
  pub readonly first_by_word: Map<Word, Race> = Map(),
  listed_pairs: Set<(Instruction, Instruction)> = Set(),
}
  // No pair of instructions is listed twice.
  claim every i, race in @races {
    every j in 0..i {
      not is_between(@races[j], race.earlier.instruction, race.later.instruction)
    }
  }

  // The set has just the pairs of the list.
  claim every race in @races {
    @listed_pairs.has(pair_of(race.earlier.instruction, race.later.instruction))
  }

  claim every pair in @listed_pairs {
    any race in @races { is_between(race, pair.0, pair.1) }
  }

  // Each word's first race is on that word, and its pair is in the list.
  claim every word, race in @first_by_word {
    race.word == word
      and @listed_pairs.has(pair_of(race.earlier.instruction, race.later.instruction))
  }

pub fn Findings.new() -> Findings { Findings {} }

// Whether `add` would keep such a race. It's much cheaper to ask than to describe the race.
pub fn Findings.lacks(self, word: Word, a: Instruction, b: Instruction) -> Bool {
  claim result == not (@first_by_word.has(word) and @lists(a, b))

  not @first_by_word.has(word) or not @listed_pairs.has(pair_of(a, b))
}

pub fn Findings.add(edit self, race: Race) {
  spec is_repeat = (old self).lists(race.earlier.instruction, race.later.instruction)

  claim @races == if is_repeat { old @races } else { old @races + [race] }

  // A word's first race is kept even if its pair is a repeat, and is never replaced.
  claim @first_by_word.get(race.word) == ((old @first_by_word).get(race.word) else race)
  claim every word: Word {
    word == race.word or @first_by_word.get(word) == (old @first_by_word).get(word)
  }

  if not @first_by_word.has(race.word) { @first_by_word[race.word] = race }
  if @listed_pairs.add(pair_of(race.earlier.instruction, race.later.instruction)) {
    @races.push(race)
  }
}

fn pair_of(a: Instruction, b: Instruction) -> (Instruction, Instruction) { (min(a, b), max(a, b)) }

pub spec fn Findings.lists(self, a: Instruction, b: Instruction) -> Bool {
  any race in @races { is_between(race, a, b) }
}

spec fn is_between(race: Race, a: Instruction, b: Instruction) -> Bool {
  (race.earlier.instruction == a and race.later.instruction == b)
    or (race.earlier.instruction == b and race.later.instruction == a)
}
