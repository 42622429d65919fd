// Remembers enough of each word's atomic accesses to find its first race with a plain one.
//
// Atomic accesses needn't be in any order, so one only stands for those of its own slot. A word
// therefore keeps each slot's last load and its last write, until a plain store stands for them
// all.
import ./clock { Clock, Slot }
import ./findings { Kind, Word, kinds_conflict }
import ./marks { Mark, Marks, Trace }
import ./shadow { Rival }
import ./sites { Held, Survivors }

// With a Trace as a field, this would take 24 bytes and not 16.
type Record { mark: Mark, held: Held, slot: Slot, kind: Kind }

// Each word's records are sorted by their keys.
pub type Atomics { words: Map<Word, List<Record>> = Map() }

pub fn Atomics.new() -> Atomics { Atomics {} }

pub inline fn Atomics.is_empty(self) -> Bool { @words.is_empty() }

pub fn Atomics.record(edit self, kind: Kind, word: Word, slot: Slot, trace: Trace) {
  record = Record { mark: trace.mark, held: trace.held, slot, kind }
  put_record(edit @words.get_or_insert(word, []), record)
}

// Adds what a plain access races with to `rivals`, in the order of their slots.
pub fn Atomics.check(
  edit self,
  kind: Kind,
  word: Word,
  clock: Clock,
  marks: Marks,
  edit rivals: List<Rival>,
) {
  records = @words.get(word) else return
  for record in records {
    if kinds_conflict(record.kind, kind) and not clock.covers(marks.stamp(record.mark)) {
      rivals.push(Rival {
        kind: record.kind,
        trace: Trace { mark: record.mark, held: record.held },
      })
    }
  }

  if kind == :store { @words.swap_remove(word) }
}

// Saves every spilled mark's site from the next sweep.
internal fn Atomics.keep_marks(self, marks: Marks, edit survivors: Survivors) {
  for _, records in @words {
    for record in records { marks.keep(record.mark, edit survivors) }
  }
}

// Calls `visit` with the locks of every packed mark.
pub fn Atomics.each_held(self, visit: fn(Held)) {
  for _, records in @words {
    for record in records { visit(record.held) }
  }
}

// A record replaces the one that has its key.
fn Record.key(self) -> Int { 2 * Int(@slot) + Int(@kind.writes) }

fn put_record(edit records: List<Record>, record: Record) {
  at = records.partition_point(other => other.key() < record.key())
  if at < records.size and records[at].key() == record.key() {
    records[at] = record
  } else {
    records.insert(at, record)
  }
}
