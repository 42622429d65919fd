// Remembers enough of each word's atomic accesses to find its first race with a plain one.
//
// Atomic accesses needn't be in any order, so one only stands for those of its own slot. A word
// therefore keeps each slot's last load and its last write, until a plain store stands for them
// all.
//
// A free also ends the writes that its thread has since read, with their threads' earlier loads.
// That goes by thread and not by slot, so a word keeps one more load for a slot: the last by a
// thread that left the slot with no write after it. No later load is sure to last as long.
import ./block { Free, Span, free_of }
import ./clock { Clock, Slot, Stamp, slot_of }
import ./findings { Kind, Word, kinds_conflict }
import ./marks { Mark, Marks, Trace, blank, survives }
import ./shadow { Check, Rival }
import ./sites { Held, Survivors }

// The number of atomic accesses that came before one, on any word.
type Time = u64

const not_yet = Time.max_value()

type Role = stranded_load | last_load | last_write

// `kind` is none once a free has ended the access, whose thread has still read what it has.
// `written` is the time of that thread's first write to the word, from this access on. `read` is
// that of its last read in this role, or else 0. With a Trace as a field, this would take 40 bytes
// and not 32.
type Record {
  mark: Mark,
  held: Held,
  slot: Slot,
  role: Role,
  kind: Kind?,
  written: Time,
  read: Time,
}

pub type Atomics { words: Map<Word, List<Record>> = Map(), now: Time = 0 }
  // No key comes twice, so a word has at most three records for each slot.
  claim every _, records in @words { is_by_key(records) }

spec fn Atomics.records(self, word: Word) -> [Record] {
  if @words.get(word) is some(records) { records } else { [] }
}

pub spec fn Atomics.has(self, word: Word) -> Bool { @words.has(word) }

pub spec fn Atomics.remembers(self, word: Word, kind: Kind, mark: Mark) -> Bool {
  any record in @records(word) { record.kind == kind and record.mark == mark }
}

pub spec fn Atomics.is_valid(self, marks: Marks) -> Bool {
  every word: Word {
    every record in @records(word) {
      record.kind?.is_atomic != false
        and marks.can_read(record.mark)
        and slot_of(marks.stamp_in(record.mark)) == record.slot
    }
  }
}

// Whether an access races with this one of its word's marks.
pub spec fn Atomics.has_rival(self, check: Check, kind: Kind, mark: Mark) -> Bool {
  @remembers(check.word, kind, mark)
    and kinds_conflict(kind, check.kind)
    and not check.clock.covers(check.marks.stamp_in(mark))
}

pub spec fn Atomics.has_no_rival(self, check: Check) -> Bool {
  every kind: Kind {
    every mark: Mark { not @has_rival(check, kind, mark) }
  }
}

// What an atomic access does. Its mark only displaces one of its own slot's, which writes if it
// does.
pub spec fn Atomics.has_recorded(self, check: Check, before: Atomics) -> Bool {
  @is_valid(check.marks) and @remembers(check.word, check.kind, check.mark) and every word: Word {
    (word == check.word or @has(word) == before.has(word)) and every kind: Kind {
      every mark: Mark {
        is_kept = @remembers(word, kind, mark)
        was_kept = before.remembers(word, kind, mark)
        (if is_kept and not was_kept {
          word == check.word and kind == check.kind and mark == check.mark
        })
          and if was_kept and not is_kept {
            word == check.word
              and kind.writes == check.kind.writes
              and slot_of(check.marks.stamp_in(mark)) == slot_of(check.clock.now)
          }
      }
    }
  }
}

// What a plain access does. A store has its word forget every mark.
pub spec fn Atomics.has_checked(self, check: Check, before: Atomics) -> Bool {
  every word: Word {
    is_cleared = word == check.word and check.kind == :store
    @has(word) == (before.has(word) and not is_cleared)
      and @records(word) == if is_cleared { [] } else { before.records(word) }
  }
}

// What a free does. Each word keeps just the marks that it doesn't end.
pub spec fn Atomics.has_freed(self, free: Free, before: Atomics) -> Bool {
  @is_valid(free.marks) and every word: Word {
    (before.has(word) or not @has(word)) and every kind: Kind {
      every mark: Mark {
        @remembers(word, kind, mark)
          == (before.remembers(word, kind, mark) and not free.ends(word, mark))
      }
    }
  }
}

// Whether each mark that a word remembers means what it did.
pub spec fn Atomics.keeps_meaning(self, marks: Marks, before: Marks) -> Bool {
  every word: Word {
    every record in @records(word) {
      if before.can_read(record.mark) { marks.keeps(record.mark, before) }
    }
  }
}

pub fn Atomics.new() -> Atomics { Atomics {} }

pub inline fn Atomics.is_empty(self) -> Bool { @words.is_empty() }

// Records an access by the thread whose first stamp was `since`.
internal fn Atomics.record(
  edit self,
  kind: Kind,
  word: Word,
  since: Stamp,
  trace: Trace,
  marks: Marks,
  check: ProofOnly<Check>,
) {
  proved require check.kind == kind and check.word == word and check.mark == trace.mark
  proved require @is_valid(check.marks) and kind.is_atomic and check.marks.can_read(trace.mark)
  proved require check.marks.stamp_in(trace.mark) == check.clock.now
    and slot_of(check.clock.now) == slot_of(since)
  claim @has_recorded(check, old self)

  record = Record {
    mark: trace.mark,
    held: trace.held,
    slot: slot_of(since),
    role: if kind.writes { :last_write } else { :last_load },
    kind,
    written: if kind.writes { @now } else { not_yet },
    read: if kind == :atomic_store { 0 } else { @now },
  }

  @now += 1
  add_record(edit @words.get_or_insert(word, []), record, since, marks)
}

// Adds what a plain access races with to `rivals`, in the order of their slots.
pub fn Atomics.check(
  edit self,
  kind: Kind,
  word: Word,
  clock: Clock,
  marks: Marks,
  edit rivals: List<Rival>,
) {
  spec check = Check { kind, word, mark: blank, clock, marks }
  spec was = old self

  claim @has_checked(check, was) and (old rivals).is_prefix_of(rivals)
  claim every rival in rivals[(old rivals).size..] {
    was.has_rival(check, rival.kind, rival.trace.mark)
  }

  claim if rivals.is_empty() { was.has_no_rival(check) }

  records = @words.get(word) else return
  for done, record in records {
    invariant if rivals.is_empty() {
      every other in records[..done] { other.rival(kind, clock, marks) is none }
    }

    rival = record.rival(kind, clock, marks) else continue

    // Only a slot's last load is named, for as long as that hasn't been ended.
    if record.role == :stranded_load
        and find(records, record.slot, :last_load)?.rival(kind, clock, marks) is not none {
      continue
    }

    rivals.push(rival)
  }

  if kind == :store { @words.swap_remove(word) }
}

// Has some words forget the accesses that a free ends, by the thread whose clock and first stamp
// are given. Returns whether that was all of them.
internal fn Atomics.free(edit self, span: Span, clock: Clock, since: Stamp, marks: Marks) -> Bool {
  proved require @is_valid(marks)
  claim @has_freed(span.free(span.size, clock, marks), old self)
  claim if result {
    every word: Word { not (span.has(word) and @has(word)) }
  }

  var is_blank = true
  for n in 0..span.size {
    invariant @has_freed(span.free(n, clock, marks), old self)
    invariant if is_blank {
      every word: Word { not (span.first <= word < span.first + n and @has(word)) }
    }

    if not @free_word(span.word(n), clock, since, marks) { is_blank = false }
  }

  is_blank
}

// Saves every spilled mark's site from the next sweep.
internal fn Atomics.keep_marks(self, marks: Marks, edit survivors: Survivors) {
  proved require marks.sites.has_whole_paths(survivors)
  claim marks.sites.has_whole_paths(survivors) and survivors.has_all(old survivors)
  claim every _, records in @words {
    every record in records { survives(record.mark, survivors) }
  }

  for _, records in @words { keep_each(records, marks, edit survivors) }
}

// Calls `visit` with the locks of every packed mark.
pub fn Atomics.each_held(self, visit: fn(Held)) {
  for _, records in @words {
    for record in records { visit(record.held) }
  }
}

// Does for one word what `free` does.
inline fn Atomics.free_word(
  edit self,
  word: Word,
  clock: Clock,
  since: Stamp,
  marks: Marks,
) -> Bool {
  proved require @is_valid(marks)
  claim @has_freed(free_of(word, clock, marks), old self) and result == not @has(word)

  edit records = @words.get(word) else return true
  read =
    max(read_in(records, :last_load, since, marks), read_in(records, :last_write, since, marks))
  for edit record in records {
    if record.written < read or clock.covers(marks.stamp(record.mark)) { record.kind = none }
  }

  if records.any(record => record.kind is not none) { return false }

  @words.swap_remove(word)
  true
}

// A record replaces the one that has its key.
fn Record.key(self) -> Int { key_of(@slot, @role) }

fn key_of(slot: Slot, role: Role) -> Int { 3 * Int(slot) + Int(role) }

// Returns this access, if a plain one races with it.
inline fn Record.rival(self, plain: Kind, clock: Clock, marks: Marks) -> Rival? {
  kind = try @kind
  if not kinds_conflict(kind, plain) or clock.covers(marks.stamp(@mark)) { return none }
  Rival { kind, trace: Trace { mark: @mark, held: @held } }
}

// Whether this is an access by the running thread in its slot, whose first stamp was `since`.
inline fn Record.is_since(self, since: Stamp, marks: Marks) -> Bool { marks.stamp(@mark) >= since }

inline fn find(records: [Record], slot: Slot, role: Role) -> Record? {
  record = try records.get(position_for(records, key_of(slot, role)))
  if record.key() == key_of(slot, role) { record } else { none }
}

// Returns when a running thread last read the word in one role, or else 0.
inline fn read_in(records: [Record], role: Role, since: Stamp, marks: Marks) -> Time {
  record = find(records, slot_of(since), role) else return 0
  if record.is_since(since, marks) { record.read } else { 0 }
}

// Puts the record of a new access among its word's, and brings its slot's others up to date.
inline fn add_record(edit records: List<Record>, record: Record, since: Stamp, marks: Marks) {
  at = position_for(records, record.key())
  if edit records.get(at - 1) is some(load)
      and load.key() == key_of(record.slot, :last_load)
      and load.written == not_yet
      and load.is_since(since, marks) {
    load.written = record.written
  }

  last = put_at(edit records, at, record) else return
  if last.is_since(since, marks) {
    records[at].read = max(last.read, record.read)
  } else if last.written == not_yet {
    stranded = Record { ..last, role: :stranded_load }
    _ = put_at(edit records, position_for(records, stranded.key()), stranded)
  }
}

spec fn is_by_key(records: [Record]) -> Bool {
  every j in 0..records.size {
    every i in 0..j { records[i].key() < records[j].key() }
  }
}

fn keep_each(records: [Record], marks: Marks, edit survivors: Survivors) {
  proved require marks.sites.has_whole_paths(survivors)
  claim marks.sites.has_whole_paths(survivors) and survivors.has_all(old survivors)
  claim every record in records { survives(record.mark, survivors) }

  for record in records { marks.keep(record.mark, edit survivors) }
}

// Returns where the record with a key is, or where it belongs.
inline fn position_for(records: [Record], key: Int) -> Int {
  // Most words have few records, and then a scan is quicker than a search.
  if records.size <= 16 {
    return records.find_where(record => record.key() >= key) else records.size
  }

  records.partition_point(record => record.key() < key)
}

// Returns the record that this one replaces.
inline fn put_at(edit records: List<Record>, at: Int, record: Record) -> Record? {
  if at < records.size and records[at].key() == record.key() {
    return replace(edit records[at], record)
  }

  records.insert(at, record)
  none
}
