// What always holds between a word's records and the log, and why each step keeps it so.
part of atomics

spec fn is_by_key(records: [Record]) -> Bool {
  every j in 0..records.size {
    every i in 0..j { records[i].key() < records[j].key() }
  }
}

spec fn is_in_time(log: [Visit]) -> Bool {
  every at, visit in log {
    visit.time == at and slot_of(visit.stamp) == slot_for(visit.thread)
  }
}

spec fn is_true_to(records: [Record], word: Word, log: [Visit]) -> Bool {
  opaque
  (every record in records { record.is_true_to(word, log) })
    and has_old_strays(records)
    and has_last_reads(records, word, log)
}

spec fn Record.is_true_to(self, word: Word, log: [Visit]) -> Bool {
  @time < log.size
    and @visit(log).word == word
    and @is_of(@visit(log))
    and @has_first_write(log)
    and (@read == 0
      or any read in log { reads(read, @visit(log).thread, word) and read.time == @read })
    and (@role != :stranded_load or (@written == not_yet and has_left(@visit(log), log)))
}

// The access that a record is of. No record's time is past the end of the log.
spec fn Record.visit(self, log: [Visit]) -> Visit {
  log.get(@time)
    else Visit { thread: main_thread, kind: :load, word: 0, instruction: 0, time: 0, stamp: 0 }
}

spec fn Record.is_of(self, visit: Visit) -> Bool {
  @time == visit.time
    and @stamp == visit.stamp
    and slot_of(@stamp) == @slot
    and not is_plain(visit.kind)
    and (@kind is none or @kind == visit.kind)
    and (@role == :last_write) == writes(visit.kind)
}

spec fn Record.has_first_write(self, log: [Visit]) -> Bool {
  (every write in log {
    not is_write_from(write, @visit(log)) or @written <= write.time
  })
    and (@written == not_yet
      or any write in log { is_write_from(write, @visit(log)) and write.time == @written })
}

// A stranded load is older than its slot's last.
spec fn has_old_strays(records: [Record]) -> Bool {
  every stray in records {
    every last in records {
      if stray.role == :stranded_load and last.role == :last_load and stray.slot == last.slot {
        stray.stamp <= last.stamp
      }
    }
  }
}

// Each read that could end a record is known to the records of its thread, until that has left.
spec fn has_last_reads(records: [Record], word: Word, log: [Visit]) -> Bool {
  every read in log {
    if reads(read, read.thread, word) and any record in records { record.time < read.time } {
      has_left(read, log) or any record in records { record.knows_of(read, log) }
    }
  }
}

spec fn Record.knows_of(self, read: Visit, log: [Visit]) -> Bool {
  @role != :stranded_load and @visit(log).thread == read.thread and @read >= read.time
}

// Whether another thread has taken over the slot of an access's own.
spec fn has_left(visit: Visit, log: [Visit]) -> Bool {
  any other in log {
    slot_of(other.stamp) == slot_of(visit.stamp)
      and other.stamp >= visit.stamp
      and other.thread != visit.thread
  }
}

// Whether whatever races with an access races with this record, and no free could end the record
// and not the access.
spec fn Record.stands_for(self, visit: Visit, log: [Visit]) -> Bool {
  @kind is not none
    and not is_plain(visit.kind)
    and writes(visit.kind) == writes(@visit(log).kind)
    and slot_of(visit.stamp) == @slot
    and visit.stamp <= @stamp
    and (@role == :stranded_load
      or (visit.thread == @visit(log).thread and visit.time <= @time)
      or any write in log { is_write_from(write, visit) and write.time < @time })
}

// Whether `records` is `before`, with the record of a new access by the thread whose first stamp
// was `since`.
spec fn has_added(records: [Record], before: [Record], new: Record, since: Stamp) -> Bool {
  (any record in records { record.is_made_from(new, before, since) })
    and (every last in before {
      if last.is_stranded_by(new, since) {
        records.has(Record { ..last, role: :stranded_load })
      } else {
        last.key() == new.key()
          or records.has(last.after(new, since))
          or (last.key() == new.key() - 1
            and any other in before { other.is_stranded_by(new, since) })
      }
    })
    and every record in records {
      record.is_made_from(new, before, since) or any last in before {
        if last.is_stranded_by(new, since) {
          record == Record { ..last, role: :stranded_load }
        } else {
          last.key() != new.key() and record == last.after(new, since)
        }
      }
    }
}

spec fn Record.is_own(self, since: Stamp) -> Bool { @slot == slot_of(since) and @stamp >= since }

// Whether this is `new`, with the later read of its own and of the record that it replaces.
spec fn Record.is_made_from(self, new: Record, before: [Record], since: Stamp) -> Bool {
  self == Record { ..new, read: @read }
    and @read >= new.read
    and (every last in before {
      last.key() != new.key() or not last.is_own(since) or @read >= last.read
    })
    and (@read == new.read or any last in before { last.is_own(since) and @read == last.read })
}

spec fn Record.is_stranded_by(self, new: Record, since: Stamp) -> Bool {
  @key() == new.key() and not @is_own(since) and @written == not_yet and @kind is not none
}

// What becomes of a record that `new` doesn't replace.
spec fn Record.after(self, new: Record, since: Stamp) -> Record {
  is_written = @is_own(since) and @role == :last_load and @written == not_yet
  if is_written { Record { ..self, written: new.written } } else { self }
}

proof fn adding_continues(
  before: [Record],
  after: [Record],
  log: [Visit],
  visit: Visit,
  new: Record,
  since: Stamp,
) {
  longer = log + [visit]

  require is_true_to(before, visit.word, log), is_in_time(longer), visit.time < not_yet
  require is_by_key(before), has_added(after, before, new, since)
  require is_running_since(longer, visit.thread, since), is_latest(visit, log)
  require new.is_of(visit), new.kind is not none, new.role != :stranded_load
  require new.written == if writes(visit.kind) { visit.time } else { not_yet }
  require new.read == if visit.kind == :atomic_store { 0 } else { visit.time }

  claim is_true_to(after, visit.word, longer)
  claim any record in after { record.stands_for(visit, longer) }
  claim every earlier: Visit {
    if earlier.word == visit.word and any last in before { last.stands_for(earlier, log) } {
      any record in after { record.stands_for(earlier, longer) }
    }
  }

  prove every last in before { last.is_true_to(visit.word, log) }
  prove every last in before {
    last.is_own(since) == (last.visit(log).thread == visit.thread)
  }

  prove every last in before { last.role != :stranded_load or not last.is_own(since) }
  prove every last in before { last.written != not_yet or last.role != :last_write }
  prove every last in before { last.after(new, since).is_true_to(visit.word, longer) }
  prove every last in before {
    if last.is_stranded_by(new, since) {
      Record { ..last, role: :stranded_load }.is_true_to(visit.word, longer)
    }
  }

  prove every record in after { record.is_true_to(visit.word, longer) }
}

proof fn other_word_continues(records: [Record], word: Word, log: [Visit], visit: Visit) {
  require is_true_to(records, word, log), visit.word != word
  claim is_true_to(records, word, log + [visit])
}

// The records tell a running thread just which of them it has since read.
proof fn reads_are_known(
  records: [Record],
  word: Word,
  log: [Visit],
  thread: Thread,
  since: Stamp,
  read: Time,
) {
  require is_true_to(records, word, log), is_in_time(log), is_running_since(log, thread, since)
  require every record in records {
    record.role == :stranded_load or not record.is_own(since) or record.read <= read
  }

  require read == 0 or any record in records { record.is_own(since) and record.read == read }

  claim every record in records {
    (record.written < read) == has_since_read(log, thread, record.visit(log))
  }

  claim every record in records {
    every visit: Visit {
      if visit.word == word and record.stands_for(visit, log) and record.written < read {
        has_since_read(log, thread, visit)
      }
    }
  }
}

proof fn ending_continues(before: [Record], after: [Record], word: Word, log: [Visit]) {
  require is_true_to(before, word, log), after.size == before.size
  require every at, last in before {
    after[at] == last or after[at] == Record { ..last, kind: none }
  }

  claim is_true_to(after, word, log)
}

spec fn has_stamps(records: [Record], marks: Marks) -> Bool {
  every record in records { marks.stamp_in(record.mark) == record.stamp }
}

spec fn Record.is_rival(self, check: Check) -> Bool {
  @kind is some(kind)
    and kinds_conflict(kind, check.kind)
    and not check.clock.covers(check.marks.stamp_in(@mark))
}

// What a word remembers is of an access that it keeps.
pub proof fn marks_are_kept(atomics: Atomics, marks: Marks, word: Word, kind: Kind, mark: Mark) {
  require atomics.is_valid(marks), atomics.remembers(word, kind, mark)
  claim any visit: Visit {
    atomics.keeps(visit)
      and visit.word == word
      and visit.kind == kind
      and marks.is_mark_of(mark, visit.stamp, visit.instruction)
  }

  prove every record in atomics.records(word) {
    record.kind is none or atomics.keeps(record.visit(atomics.log))
  }
}

// An access's stand-in has a mark of a later access in its slot, which writes if it does.
pub proof fn stand_in_is_remembered(atomics: Atomics, marks: Marks, visit: Visit) {
  require atomics.is_valid(marks), atomics.stands_in_for(visit)
  claim any kind: Kind {
    any mark: Mark {
      atomics.remembers(visit.word, kind, mark)
        and kind.is_atomic
        and not is_plain(visit.kind)
        and kind.writes == writes(visit.kind)
        and slot_of(marks.stamp_in(mark)) == slot_of(visit.stamp)
        and marks.stamp_in(mark) >= visit.stamp
    }
  }

  prove every record in atomics.records(visit.word) {
    record.kind is none
      or atomics.remembers(visit.word, record.visit(atomics.log).kind, record.mark)
  }
}

// What a word's new record means for all the words together.
proof fn recording_logs(
  before: Atomics,
  after: Atomics,
  new: Record,
  since: Stamp,
  check: Check,
  visit: Visit,
) {
  word = visit.word

  require before.is_valid(check.marks),
    after.log == before.log + [visit],
    visit.time == before.log.size
  require has_added(after.records(word), before.records(word), new, since)
  require every other: Word {
    other == word
      or (after.records(other) == before.records(other) and after.has(other) == before.has(other))
  }

  require check.word == word, check.kind == visit.kind, check.clock.now == visit.stamp
  require new.is_of(visit),
    new.kind == visit.kind,
    new.mark == check.mark,
    new.role != :stranded_load
  require check.marks.is_mark_of(new.mark, visit.stamp, visit.instruction)
  require any record in after.records(word) { record.stands_for(visit, after.log) }
  require every earlier: Visit {
    if earlier.word == word and before.stands_in_for(earlier) { after.stands_in_for(earlier) }
  }

  claim after.has_recorded(check, before) and after.has_logged(visit, before)

  prove every other: Word {
    every last in before.records(other) { last.is_true_to(other, before.log) }
  }

  prove every other: Word {
    every last in before.records(other) { last.visit(after.log) == last.visit(before.log) }
  }

  prove every record in after.records(word) {
    (record.kind == new.kind
        and record.mark == new.mark
        and record.time == new.time
        and record.stamp == new.stamp
        and record.slot == new.slot)
      or any last in before.records(word) {
        record.kind == last.kind
          and record.mark == last.mark
          and record.time == last.time
          and record.stamp == last.stamp
          and record.slot == last.slot
      }
  }

  prove every last in before.records(word) {
    (last.slot == new.slot and (last.role == :last_write) == (new.role == :last_write))
      or any record in after.records(word) { record.kind == last.kind and record.mark == last.mark }
  }

  prove after.is_valid(check.marks)
  prove after.remembers(word, check.kind, check.mark)
  prove every other: Visit {
    if after.keeps(other) { other == visit or before.keeps(other) }
  }
}
