// What always holds between a word's records and the log, and why each step keeps it so.
part of atomics

spec fn is_by_key(records: [Record]) -> Bool {
  every j in 0..records.size {
    every i in 0..j { records[i].key() < records[j].key() }
  }
}

// Whether two things both happened, and in this order.
spec fn is_before(a: Time?, b: Time?) -> Bool {
  a is some(first) and b is some(second) and first < second
}

// Whether something never happened, or happened no later than something else that did.
spec fn is_no_later(a: Time?, b: Time?) -> Bool {
  if a is some(first) { b is some(second) and first <= second }
}

spec fn is_in_time(log: [Visit]) -> Bool {
  every at, visit in log {
    visit.time == at and slot_of(visit.stamp) == slot_for(visit.thread)
  }
}

spec fn is_true_to(records: [Record], word: Word, log: [Visit]) -> Bool {
  opaque
  (every record in records { record.is_true_to(word, log) })
    and has_old_stranded_loads(records)
    and has_last_reads(records, word, log)
}

spec fn Record.is_true_to(self, word: Word, log: [Visit]) -> Bool {
  @time < log.size
    and @visit(log).word == word
    and @is_of(@visit(log))
    and @has_first_write(log)
    and (@last_read is none or any read in log {
      reads(read, @visit(log).thread, word) and read.time == @last_read
    })
    and (@role != :stranded_load or (@first_write is none and has_left(@visit(log), log)))
}

// The access that a record is of. No record's time is past the end of the log.
spec fn Record.visit(self, log: [Visit]) -> Visit {
  log.get(@time)
    else Visit { thread: main_thread, kind: :load, word: 0, instruction: 0, time: 0, stamp: 0 }
}

spec fn Record.is_of(self, visit: Visit) -> Bool {
  @time == visit.time
    and @stamp == visit.stamp
    and slot_of(@stamp) == @slot
    and not is_plain(visit.kind)
    and @kind == visit.kind
    and (@role == :last_write) == writes(visit.kind)
}

spec fn Record.has_first_write(self, log: [Visit]) -> Bool {
  (every write in log {
    not is_write_from(write, @visit(log)) or (@first_write is some(first) and first <= write.time)
  })
    and (@first_write is none or any write in log {
      is_write_from(write, @visit(log)) and write.time == @first_write
    })
}

// A stranded load is older than its slot's last.
spec fn has_old_stranded_loads(records: [Record]) -> Bool {
  every stranded in records {
    every last in records {
      if stranded.role == :stranded_load
          and last.role == :last_load
          and stranded.slot == last.slot {
        stranded.stamp <= last.stamp
      }
    }
  }
}

// Each read that could end a record is known to the records of its thread, until that has left.
spec fn has_last_reads(records: [Record], word: Word, log: [Visit]) -> Bool {
  every read in log {
    if reads(read, read.thread, word) and any record in records { record.time < read.time } {
      has_left(read, log) or any record in records { record.knows_of(read, log) }
    }
  }
}

spec fn Record.knows_of(self, read: Visit, log: [Visit]) -> Bool {
  @role != :stranded_load
    and @visit(log).thread == read.thread
    and is_no_later(read.time, @last_read)
}

// Whether another thread has taken over the slot of an access's own.
spec fn has_left(visit: Visit, log: [Visit]) -> Bool {
  any other in log {
    slot_of(other.stamp) == slot_of(visit.stamp)
      and other.stamp >= visit.stamp
      and other.thread != visit.thread
  }
}

// Whether whatever races with an access races with this record, and no free could end the record
// and not the access.
spec fn Record.stands_for(self, visit: Visit, log: [Visit]) -> Bool {
  not @is_ended
    and not is_plain(visit.kind)
    and writes(visit.kind) == writes(@visit(log).kind)
    and slot_of(visit.stamp) == @slot
    and visit.stamp <= @stamp
    and (@role == :stranded_load
      or (visit.thread == @visit(log).thread and visit.time <= @time)
      or any write in log { is_write_from(write, visit) and write.time < @time })
}

// Whether `records` is `before`, with the record of a new access by the thread whose first stamp
// was `since`.
spec fn has_added(records: [Record], before: [Record], new: Record, since: Stamp) -> Bool {
  (any record in records { record.is_made_from(new, before, since) })
    and (every last in before {
      if last.is_stranded_by(new, since) {
        records.has(Record { ..last, role: :stranded_load })
      } else {
        last.key() == new.key()
          or records.has(last.after(new, since))
          or (last.key() == key_of(new.slot, :stranded_load)
            and any other in before { other.is_stranded_by(new, since) })
      }
    })
    and every record in records {
      record.is_made_from(new, before, since) or any last in before {
        if last.is_stranded_by(new, since) {
          record == Record { ..last, role: :stranded_load }
        } else {
          last.key() != new.key() and record == last.after(new, since)
        }
      }
    }
}

spec fn Record.is_own(self, since: Stamp) -> Bool { @slot == slot_of(since) and @stamp >= since }

// Whether this is `new`, with the later read of its own and of the record that it replaces.
spec fn Record.is_made_from(self, new: Record, before: [Record], since: Stamp) -> Bool {
  self == Record { ..new, last_read: @last_read }
    and is_no_later(new.last_read, @last_read)
    and (every last in before {
      last.key() != new.key() or not last.is_own(since) or is_no_later(last.last_read, @last_read)
    })
    and (@last_read == new.last_read
      or any last in before { last.is_own(since) and @last_read == last.last_read })
}

spec fn Record.is_stranded_by(self, new: Record, since: Stamp) -> Bool {
  @key() == new.key() and not @is_own(since) and @first_write is none and not @is_ended
}

// What becomes of a record that `new` doesn't replace.
spec fn Record.after(self, new: Record, since: Stamp) -> Record {
  is_written = @is_own(since) and @role == :last_load and @first_write is none
  if is_written { Record { ..self, first_write: new.first_write } } else { self }
}

proof fn adding_continues(
  before: [Record],
  after: [Record],
  log: [Visit],
  visit: Visit,
  new: Record,
  since: Stamp,
) {
  longer = log + [visit]

  require is_true_to(before, visit.word, log), is_in_time(longer)
  require is_by_key(before), has_added(after, before, new, since)
  require is_running_since(longer, visit.thread, since), is_latest(visit, log)
  require new.is_of(visit), not new.is_ended, new.role != :stranded_load
  require new.first_write == if writes(visit.kind) { visit.time } else { none }
  require new.last_read == if visit.kind == :atomic_store { none } else { visit.time }

  claim is_true_to(after, visit.word, longer)
  claim any record in after { record.stands_for(visit, longer) }
  claim every earlier: Visit {
    if earlier.word == visit.word and any last in before { last.stands_for(earlier, log) } {
      any record in after { record.stands_for(earlier, longer) }
    }
  }

  prove every last in before { last.is_true_to(visit.word, log) }
  prove every last in before {
    last.is_own(since) == (last.visit(log).thread == visit.thread)
  }

  prove every last in before { last.role != :stranded_load or not last.is_own(since) }
  prove every last in before { last.first_write is not none or last.role != :last_write }
  prove every last in before { last.after(new, since).is_true_to(visit.word, longer) }

  prove every record in after { record.is_true_to(visit.word, longer) }

  // A record that's kept or stranded still stands for all that it did. If it's replaced, then the
  // record that takes its place does.
  prove every last in before {
    every earlier: Visit {
      if earlier.word == visit.word and last.stands_for(earlier, log) {
        last.after(new, since).stands_for(earlier, longer)
          and Record { ..last, role: :stranded_load }.stands_for(earlier, longer)
          and (if last.key() == new.key() and not last.is_stranded_by(new, since) {
            every record in after {
              if record.is_made_from(new, before, since) { record.stands_for(earlier, longer) }
            }
          })
          and every other in before {
            if last.key() == key_of(new.slot, :stranded_load) and other.is_stranded_by(new, since) {
              Record { ..other, role: :stranded_load }.stands_for(earlier, longer)
            }
          }
      }
    }
  }
}

proof fn other_word_continues(records: [Record], word: Word, log: [Visit], visit: Visit) {
  require is_true_to(records, word, log), visit.word != word
  claim is_true_to(records, word, log + [visit])
}

// The records tell a running thread just which of them it has since read.
proof fn reads_are_known(
  records: [Record],
  word: Word,
  log: [Visit],
  thread: Thread,
  since: Stamp,
  last_read: Time?,
) {
  require is_true_to(records, word, log), is_in_time(log), is_running_since(log, thread, since)
  require every record in records {
    record.role == :stranded_load
      or not record.is_own(since)
      or is_no_later(record.last_read, last_read)
  }

  require last_read is none
    or any record in records { record.is_own(since) and record.last_read == last_read }

  claim every record in records {
    is_before(record.first_write, last_read) == has_since_read(log, thread, record.visit(log))
  }

  claim every record in records {
    every visit: Visit {
      if visit.word == word
          and record.stands_for(visit, log)
          and is_before(record.first_write, last_read) {
        has_since_read(log, thread, visit)
      }
    }
  }
}

proof fn ending_continues(before: [Record], after: [Record], word: Word, log: [Visit]) {
  require is_true_to(before, word, log), after.size == before.size
  require every at, last in before {
    after[at] == last or after[at] == Record { ..last, is_ended: true }
  }

  claim is_true_to(after, word, log)
}

spec fn has_stamps(records: [Record], marks: Marks) -> Bool {
  every record in records { marks.stamp_in(record.mark) == record.stamp }
}

spec fn Record.is_rival(self, check: Check) -> Bool {
  not @is_ended
    and kinds_conflict(@kind, check.kind)
    and not check.clock.covers(check.marks.stamp_in(@mark))
}

// What a word remembers is of an access that it keeps.
pub proof fn marks_are_kept(atomics: Atomics, marks: Marks, word: Word, kind: Kind, mark: Mark) {
  require atomics.is_valid(marks), atomics.remembers(word, kind, mark)
  claim any visit: Visit {
    atomics.keeps(visit)
      and visit.word == word
      and visit.kind == kind
      and marks.is_mark_of(mark, visit.stamp, visit.instruction)
  }

  prove every record in atomics.records(word) {
    record.is_ended or atomics.keeps(record.visit(atomics.log))
  }
}

// An access's stand-in has a mark of a later access in its slot, which writes if it does.
pub proof fn stand_in_is_remembered(atomics: Atomics, marks: Marks, visit: Visit) {
  require atomics.is_valid(marks), atomics.stands_in_for(visit)
  claim any kind: Kind {
    any mark: Mark {
      atomics.remembers(visit.word, kind, mark)
        and kind.is_atomic
        and not is_plain(visit.kind)
        and kind.writes == writes(visit.kind)
        and slot_of(marks.stamp_in(mark)) == slot_of(visit.stamp)
        and marks.stamp_in(mark) >= visit.stamp
    }
  }

  prove every record in atomics.records(visit.word) {
    record.is_ended or atomics.remembers(visit.word, record.visit(atomics.log).kind, record.mark)
  }
}

// What a word's new record means for all the words together.
proof fn recording_logs(
  before: Atomics,
  after: Atomics,
  new: Record,
  since: Stamp,
  check: Check,
  visit: Visit,
) {
  word = visit.word

  require before.is_valid(check.marks),
    after.log == before.log + [visit],
    visit.time == before.log.size
  require has_added(after.records(word), before.records(word), new, since)
  require every other: Word {
    other == word
      or (after.records(other) == before.records(other) and after.has(other) == before.has(other))
  }

  require check.word == word, check.kind == visit.kind, check.clock.now == visit.stamp
  require new.is_of(visit), not new.is_ended, new.mark == check.mark, new.role != :stranded_load
  require check.marks.is_mark_of(new.mark, visit.stamp, visit.instruction)
  require any record in after.records(word) { record.stands_for(visit, after.log) }
  require every earlier: Visit {
    if earlier.word == word and before.stands_in_for(earlier) { after.stands_in_for(earlier) }
  }

  claim after.has_recorded(check, before) and after.has_logged(visit, before)

  prove every other: Word {
    every last in before.records(other) { last.is_true_to(other, before.log) }
  }

  prove every other: Word {
    every last in before.records(other) { last.visit(after.log) == last.visit(before.log) }
  }

  prove every record in after.records(word) {
    (record.kind == new.kind
        and not record.is_ended
        and record.mark == new.mark
        and record.time == new.time
        and record.stamp == new.stamp
        and record.slot == new.slot)
      or any last in before.records(word) {
        record.kind == last.kind
          and record.is_ended == last.is_ended
          and record.mark == last.mark
          and record.time == last.time
          and record.stamp == last.stamp
          and record.slot == last.slot
      }
  }

  prove every last in before.records(word) {
    (last.slot == new.slot and (last.role == :last_write) == (new.role == :last_write))
      or any record in after.records(word) {
        record.kind == last.kind and record.is_ended == last.is_ended and record.mark == last.mark
      }
  }

  prove after.is_valid(check.marks)
  prove after.remembers(word, check.kind, check.mark)
  prove every other: Visit {
    if after.keeps(other) { other == visit or before.keeps(other) }
  }
}
