// Remembers enough of each word's atomic accesses to find its first race with a plain one.
//
// Atomic accesses needn't be in any order, so one only stands for those of its own slot. A word
// therefore keeps each slot's last load and its last write, until a plain store stands for them
// all.
//
// A free also ends the writes that its thread has since read, with their threads' earlier loads.
// That goes by thread and not by slot, so a word keeps one more load for a slot: the last by a
// thread that left the slot with no write after it. That load is stranded: no later one is sure to
// last as long.
part proofs/atomics

import ./block { Free, Freer, Span, free_of }
import ./clock { Clock, Slot, Stamp, slot_of }
import ./detector { Visit, has_since_read, is_plain, is_write_from, reads, writes }
import ./findings { Kind, Word, kinds_conflict }
import ./marks { Mark, Marks, Trace, blank, survives }
import ./shadow { Check, Rival }
import ./sites { Held, Survivors }
import ./threads { Thread, main_thread, slot_for }

// The number of atomic accesses that came before one, on any word.
pub type Time = u64

// Which of its slot's accesses a record is. A word's records are sorted by slot, and then in the
// order of these cases. So a slot's loads are reported before its write, and `add_record` finds its
// last load just before its last write.
type Role = stranded_load | last_load | last_write

// One atomic access to a word.
type Record {
  mark: Mark,
  held: Held,
  slot: Slot,
  role: Role,
  kind: Kind,

  // Whether a free has ended the access. It then races with nothing, but `last_read` still counts.
  is_ended: Bool = false,

  // When its thread first wrote the word, from this access on.
  first_write: Time?,

  // When its thread last read the word, by this access or by one of its own that this replaced.
  last_read: Time?,

  // For proofs, these are the access's own.
  time: ProofOnly<Time>,
  stamp: ProofOnly<Stamp>,
}

// `log` has every atomic access so far, even those that a free has ended.
pub type Atomics {
  words: Map<Word, List<Record>> = Map(),
  pub readonly now: Time = 0,
  pub readonly log: ProofOnly<List<Visit>> = proof_only([]),
}
  // No key comes twice, so a word has at most three records for each slot.
  claim every _, records in @words { is_by_key(records) }
  claim @now == @log.size and is_in_time(@log)
  claim every word: Word { is_true_to(@records(word), word, @log) }

spec fn Atomics.records(self, word: Word) -> [Record] {
  if @words.get(word) is some(records) { records } else { [] }
}

pub spec fn Atomics.has(self, word: Word) -> Bool { @words.has(word) }

pub spec fn Atomics.remembers(self, word: Word, kind: Kind, mark: Mark) -> Bool {
  any record in @records(word) {
    not record.is_ended and record.kind == kind and record.mark == mark
  }
}

pub spec fn Atomics.is_valid(self, marks: Marks) -> Bool {
  every word: Word {
    every record in @records(word) {
      record.kind.is_atomic
        and marks.can_read(record.mark)
        and slot_of(marks.stamp_in(record.mark)) == record.slot
        and marks.is_mark_of(record.mark, record.stamp, record.visit(@log).instruction)
    }
  }
}

// Whether an access has a record that no free has ended.
pub spec fn Atomics.keeps(self, visit: Visit) -> Bool {
  any record in @records(visit.word) { not record.is_ended and record.visit(@log) == visit }
}

pub spec fn Atomics.stands_in_for(self, visit: Visit) -> Bool {
  any record in @records(visit.word) { record.stands_for(visit, @log) }
}

// Whether a thread's accesses in the log are just those in its slot from this stamp on.
pub spec fn is_running_since(log: [Visit], thread: Thread, since: Stamp) -> Bool {
  slot_of(since) == slot_for(thread) and every visit in log {
    (visit.thread == thread) == (slot_of(visit.stamp) == slot_of(since) and visit.stamp >= since)
  }
}

pub spec fn is_latest(visit: Visit, log: [Visit]) -> Bool {
  every other in log {
    slot_of(other.stamp) != slot_of(visit.stamp) or other.stamp <= visit.stamp
  }
}

// Whether an access has been logged, and no other has lost its stand-in.
pub spec fn Atomics.has_logged(self, visit: Visit, before: Atomics) -> Bool {
  @log == before.log + [visit] and @stands_in_for(visit) and every other: Visit {
    (if @keeps(other) { other == visit or before.keeps(other) })
      and if before.stands_in_for(other) { @stands_in_for(other) }
  }
}

// Whether an access races with this one of its word's marks.
pub spec fn Atomics.has_rival(self, check: Check, kind: Kind, mark: Mark) -> Bool {
  @remembers(check.word, kind, mark)
    and kinds_conflict(kind, check.kind)
    and not check.clock.covers(check.marks.stamp_in(mark))
}

pub spec fn Atomics.has_no_rival(self, check: Check) -> Bool {
  every kind: Kind {
    every mark: Mark { not @has_rival(check, kind, mark) }
  }
}

// What an atomic access does. Its mark only displaces one of its own slot's, which writes if it
// does.
pub spec fn Atomics.has_recorded(self, check: Check, before: Atomics) -> Bool {
  @is_valid(check.marks) and @remembers(check.word, check.kind, check.mark) and every word: Word {
    (word == check.word or @has(word) == before.has(word)) and every kind: Kind {
      every mark: Mark {
        is_kept = @remembers(word, kind, mark)
        was_kept = before.remembers(word, kind, mark)
        (if is_kept and not was_kept {
          word == check.word and kind == check.kind and mark == check.mark
        })
          and if was_kept and not is_kept {
            word == check.word
              and kind.writes == check.kind.writes
              and slot_of(check.marks.stamp_in(mark)) == slot_of(check.clock.now)
          }
      }
    }
  }
}

// What a plain access does. A store has its word forget every mark.
pub spec fn Atomics.has_checked(self, check: Check, before: Atomics) -> Bool {
  @log == before.log and every word: Word {
    is_cleared = word == check.word and check.kind == :store
    @has(word) == (before.has(word) and not is_cleared)
      and @records(word) == if is_cleared { [] } else { before.records(word) }
  }
}

// What a thread's free does. No access that it ends is kept, and no other loses its stand-in.
pub spec fn Atomics.has_freed(self, free: Free, thread: Thread, before: Atomics) -> Bool {
  @is_valid(free.marks)
    and @log == before.log
    and (every word: Word { before.has(word) or not @has(word) })
    and every visit: Visit {
      is_ended = free.has(visit.word)
        and (free.clock.covers(visit.stamp) or has_since_read(@log, thread, visit))
      (if @keeps(visit) { before.keeps(visit) and not is_ended })
        and if before.stands_in_for(visit) and not is_ended { @stands_in_for(visit) }
    }
}

// Whether each mark that a word remembers means what it did.
pub spec fn Atomics.keeps_meaning(self, marks: Marks, before: Marks) -> Bool {
  every word: Word {
    every record in @records(word) {
      if before.can_read(record.mark) { marks.keeps(record.mark, before) }
    }
  }
}

pub fn Atomics.new() -> Atomics { Atomics {} }

pub inline fn Atomics.is_empty(self) -> Bool { @words.is_empty() }

// Records an access by the thread whose first stamp was `since`.
internal fn Atomics.record(
  edit self,
  kind: Kind,
  word: Word,
  since: Stamp,
  trace: Trace,
  marks: Marks,
  check: ProofOnly<Check>,
  visit: ProofOnly<Visit>,
) {
  proved require identical(marks, check.marks) and visit.kind == kind and visit.word == word
  proved require marks.is_mark_of(trace.mark, visit.stamp, visit.instruction)
  proved require visit.time == @log.size and is_latest(visit, @log)
  proved require is_running_since(@log + [visit], visit.thread, since)
  proved require check.kind == kind and check.word == word and check.mark == trace.mark
  proved require @is_valid(check.marks) and kind.is_atomic and check.marks.can_read(trace.mark)
  proved require check.marks.stamp_in(trace.mark) == check.clock.now
    and slot_of(check.clock.now) == slot_of(since)
  claim @has_recorded(check, old self) and @has_logged(visit, old self)

  record = Record {
    mark: trace.mark,
    held: trace.held,
    slot: slot_of(since),
    role: if kind.writes { :last_write } else { :last_load },
    kind,
    first_write: if kind.writes { @now } else { none },
    last_read: if kind == :atomic_store { none } else { @now },
    time: proof_only(visit.time),
    stamp: proof_only(visit.stamp),
  }

  spec was = self
  prove every last in @records(word) { last.is_true_to(word, @log) }
  @now += 1
  @log = proof_only(@log + [visit])
  add_record(edit @words.get_or_insert(word, []), record, since, marks)
  prove has_added(@records(word), was.records(word), record, since)
  prove every other: Word { other == word or @records(other) == was.records(other) }
  proof adding_continues(was.records(word), @records(word), was.log, visit, record, since)
  prove every other: Word { is_true_to(@records(other), other, @log) } by {
    if other != word {
      other_word_continues(was.records(other), other, was.log, visit)
    }
  }

  proof recording_logs(was, self, record, since, check, visit)
}

// Adds what a plain access races with to `rivals`, in the order of their slots.
pub fn Atomics.check(
  edit self,
  kind: Kind,
  word: Word,
  clock: Clock,
  marks: Marks,
  edit rivals: List<Rival>,
) {
  spec check = Check { kind, word, mark: blank, clock, marks }
  spec was = old self

  claim @has_checked(check, was) and (old rivals).is_prefix_of(rivals)
  claim every rival in rivals[(old rivals).size..] {
    was.has_rival(check, rival.kind, rival.trace.mark)
  }

  claim if rivals.is_empty() { was.has_no_rival(check) }

  records = @words.get(word) else return
  for done, record in records {
    invariant if rivals.is_empty() {
      every other in records[..done] {
        not other.is_rival(check)
          or any later in records[done..] { later.role == :last_load and later.is_rival(check) }
      }
    }

    rival = record.rival(kind, clock, marks) else continue

    // Only a slot's last load is named, for as long as that hasn't been ended.
    if record.role == :stranded_load
        and find(records, record.slot, :last_load)?.rival(kind, clock, marks) is not none {
      continue
    }

    rivals.push(rival)
  }

  if kind == :store { @words.swap_remove(word) }
}

// Has some words forget the accesses that a free ends. Returns whether that was all of them.
internal fn Atomics.free(edit self, span: Span, freer: Freer, marks: Marks) -> Bool {
  proved require @is_valid(marks) and is_running_since(@log, freer.thread, freer.since)
  claim @has_freed(span.free(span.size, freer.clock, marks), freer.thread, old self)
  claim if result {
    every word: Word { not (span.has(word) and @has(word)) }
  }

  var is_blank = true
  for n in 0..span.size {
    invariant if is_blank {
      every word: Word { not (span.first <= word < span.first + n and @has(word)) }
    }

    if not @free_word(span.word(n), freer, marks) { is_blank = false }
  }

  is_blank
}

// Saves every spilled mark's site from the next sweep.
internal fn Atomics.keep_marks(self, marks: Marks, edit survivors: Survivors) {
  proved require marks.sites.has_whole_paths(survivors)
  claim marks.sites.has_whole_paths(survivors) and survivors.has_all(old survivors)
  claim every _, records in @words {
    every record in records { survives(record.mark, survivors) }
  }

  for _, records in @words { keep_each(records, marks, edit survivors) }
}

// Calls `action` with the locks of every packed mark.
pub fn Atomics.each_held(self, action: fn(Held)) {
  for _, records in @words {
    for record in records { action(record.held) }
  }
}

// Does for one word what `free` does.
inline fn Atomics.free_word(edit self, word: Word, freer: Freer, marks: Marks) -> Bool {
  proved require @is_valid(marks) and is_running_since(@log, freer.thread, freer.since)
  claim @has_freed(free_of(word, freer.clock, marks), freer.thread, old self)
    and result == not @has(word)

  edit records = @words.get(word) else return true
  last_read = later_of(
    last_read_in(records, :last_load, freer.since, marks),
    last_read_in(records, :last_write, freer.since, marks),
  )

  spec before = records
  prove before == (old self).records(word)
  proof reads_are_known(before, word, (old self).log, freer.thread, freer.since, last_read)
  end_records(edit records, last_read, freer.clock, marks)
  proof ending_continues(before, records, word, (old self).log)
  if records.any(record => not record.is_ended) { return false }

  @words.swap_remove(word)
  true
}

// A record replaces the one that has its key.
fn Record.key(self) -> Int { key_of(@slot, @role) }

fn key_of(slot: Slot, role: Role) -> Int { Role.all.size * Int(slot) + Int(role) }

// Returns this access, if a plain one races with it.
inline fn Record.rival(self, plain: Kind, clock: Clock, marks: Marks) -> Rival? {
  claim (result is not none) == @is_rival(Check { kind: plain, word: 0, mark: blank, clock, marks })
  claim if result is some(rival) { @kind == rival.kind and rival.trace.mark == @mark }

  if @is_ended or not kinds_conflict(@kind, plain) or clock.covers(marks.stamp(@mark)) {
    return none
  }

  Rival { kind: @kind, trace: Trace { mark: @mark, held: @held } }
}

// Whether this is an access by the running thread in its slot, whose first stamp was `since`.
inline fn Record.is_since(self, since: Stamp, marks: Marks) -> Bool { marks.stamp(@mark) >= since }

// Whether this access is a write that came before a read, or its thread followed it with one.
inline fn Record.is_written_before(self, read: Time?) -> Bool {
  claim result == is_before(@first_write, read)

  @first_write is some(write_time) and read is some(read_time) and write_time < read_time
}

inline fn later_of(a: Time?, b: Time?) -> Time? { max(a else return b, b else return a) }

inline fn find(records: [Record], slot: Slot, role: Role) -> Record? {
  proved require is_by_key(records)
  claim if result is some(found) {
    records.has(found) and found.slot == slot and found.role == role
  }

  claim every record in records {
    record.slot != slot or record.role != role or result == record
  }

  record = try records.get(position_for(records, key_of(slot, role)))
  if record.key() == key_of(slot, role) { record } else { none }
}

// Returns when a running thread last read the word in one role.
inline fn last_read_in(records: [Record], role: Role, since: Stamp, marks: Marks) -> Time? {
  proved require is_by_key(records) and has_stamps(records, marks)
  claim every record in records {
    record.role != role or not record.is_own(since) or is_no_later(record.last_read, result)
  }

  claim result is none
    or any record in records { record.is_own(since) and record.last_read == result }

  record = try find(records, slot_of(since), role)
  if record.is_since(since, marks) { record.last_read } else { none }
}

// Puts the record of a new access among its word's, and brings its slot's others up to date.
inline fn add_record(edit records: List<Record>, record: Record, since: Stamp, marks: Marks) {
  proved require is_by_key(records) and has_stamps(records, marks)
  proved require record.slot == slot_of(since) and record.role != :stranded_load
  proved require record.role == :last_write or record.first_write is none
  proved require every last in records { last.first_write is not none or last.role != :last_write }
  claim is_by_key(records) and has_added(records, old records, record, since)

  at = position_for(records, record.key())
  if record.role == :last_write { note_write(edit records[..at], record, since, marks) }

  prove records.size == (old records).size
    and every n, last in old records { records[n] == last.after(record, since) }
  last = put_at(edit records, at, record) else return
  if last.is_since(since, marks) {
    records[at].last_read = later_of(last.last_read, record.last_read)
  } else if last.first_write is none and not last.is_ended {
    stranded = Record { ..last, role: :stranded_load }
    _ = put_at(edit records, position_for(records, stranded.key()), stranded)
  }
}

// Ends the accesses that a clock comes after, and those that were written before a read.
inline fn end_records(edit records: [Record], read: Time?, clock: Clock, marks: Marks) {
  proved require has_stamps(records, marks)
  claim records.size == (old records).size and every at, last in old records {
    is_ended = last.is_ended or is_before(last.first_write, read) or clock.covers(last.stamp)
    records[at] == Record { ..last, is_ended }
  }

  for edit record in records {
    if record.is_written_before(read) or clock.covers(marks.stamp(record.mark)) {
      record.is_ended = true
    }
  }
}

// Tells a thread's last load of the first write that follows it. `earlier` has the records that
// sort before the write's, so it ends with the slot's last load if there is one.
inline fn note_write(edit earlier: [Record], write: Record, since: Stamp, marks: Marks) {
  edit load = earlier.last() else return
  if load.key() == key_of(write.slot, :last_load)
      and load.first_write is none
      and load.is_since(since, marks) {
    load.first_write = write.first_write
  }
}

fn keep_each(records: [Record], marks: Marks, edit survivors: Survivors) {
  proved require marks.sites.has_whole_paths(survivors)
  claim marks.sites.has_whole_paths(survivors) and survivors.has_all(old survivors)
  claim every record in records { survives(record.mark, survivors) }

  for record in records { marks.keep(record.mark, edit survivors) }
}

// Returns where the record with a key is, or where it belongs.
inline fn position_for(records: [Record], key: Int) -> Int {
  proved require is_by_key(records)
  claim 0 <= result <= records.size
  claim every at, record in records { (at < result) == (record.key() < key) }

  // Most words have few records, and then a scan is quicker than a search.
  if records.size <= 16 {
    return records.find_where(record => record.key() >= key) else records.size
  }

  records.partition_point(record => record.key() < key)
}

// Returns the record that this one replaces.
inline fn put_at(edit records: List<Record>, at: Int, record: Record) -> Record? {
  if at < records.size and records[at].key() == record.key() {
    return replace(edit records[at], record)
  }

  records.insert(at, record)
  none
}
