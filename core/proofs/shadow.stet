// What always holds of the pages and their words, and why each path keeps it so.
part of shadow

pub spec fn Shadow.is_valid(self, marks: Marks) -> Bool {
  @readers.is_valid()
    and @has_valid_index()
    and @pages.size == @cells.page_count()
    and (every word: Word { @has_valid_page(word) })
    and (every word: Word { @has_valid_marks(word, marks) })
    and every word: Word {
      every slot: Slot {
        if @recent.start(word, slot) is some(start) {
          @entries.get(word).is_owned_by(slot) and start == start_of(@entries.get(word).id)
        }
      }
    }
}

spec fn Shadow.has_valid_index(self) -> Bool {
  not @entries.blank.is_in_use()
    and if @in_use is some(pages) {
      every word: Word { pages.has(word) == @is_in_use(word) }
    }
}

// A page has cells and a crowd of its own, and only an owner's accesses wait in the queue. A
// retired page's cells are blank.
spec fn Shadow.has_valid_page(self, word: Word) -> Bool {
  entry = @entries.get(word)
  if not entry.is_in_use() and entry.id == no_id { return true }
  entry.id < @pages.size
    and @pages[entry.id].number == page_of(word)
    and (entry.has_owner() or @cells.is_quiet(position(start_of(entry.id), word, :store)))
    and (entry.is_in_use()
      or (@cells.settled(position(start_of(entry.id), word, :store)) == blank
        and @cells.settled(position(start_of(entry.id), word, :load)) == blank))
    and (if entry.crowd() is some(crowd) { @readers.is_crowd_of(crowd, word) })
    and if @pages[entry.id].crowd is some(crowd) { @readers.is_crowd_of(crowd, word) }
}

// A word's marks can be read, and it's shared here just when it is among the readers.
spec fn Shadow.has_valid_marks(self, word: Word, marks: Marks) -> Bool {
  entry = @entries.get(word)
  (store, load) = (@cell(word, :store), @cell(word, :load))
  (store == blank or marks.can_read(store))
    and if is_shared(load) {
      entry.is_ownerless()
        and @pages.get(entry.id)?.crowd is some(crowd)
        and @readers.shares.get(word)
          == Share { crowd, list: list_of(load), stored: marks.stamp_in(store) }
        and every slot: Slot {
          mark = @readers.load_of(word, slot)
          mark == blank or (marks.can_read(mark) and slot_of(marks.stamp_in(mark)) == slot)
        }
    } else {
      not @readers.shares.has(word) and (load == blank or marks.can_read(load))
    }
}

spec fn Shadow.cell(self, word: Word, kind: Kind) -> Mark {
  entry = @entries.get(word)
  if not entry.is_in_use() {
    blank
  } else {
    @cells.settled(position(start_of(entry.id), word, kind))
  }
}

spec fn Shadow.has_same_marks(self, before: Shadow) -> Bool {
  identical(@readers, before.readers) and every word: Word {
    @cell(word, :store) == before.cell(word, :store)
      and @cell(word, :load) == before.cell(word, :load)
  }
}

spec fn Shadow.keeps_others(self, word: Word, before: Shadow) -> Bool {
  every other: Word {
    every kind: Kind {
      every mark: Mark {
        other == word or @remembers(other, kind, mark) == before.remembers(other, kind, mark)
      }
    }
  }
}

pub spec fn Shadow.remembers_same_as(self, before: Shadow) -> Bool {
  every word: Word {
    every kind: Kind {
      every mark: Mark {
        @remembers(word, kind, mark) == before.remembers(word, kind, mark)
      }
    }
  }
}

// Whether a word has no marks, in its cells or in the queue.
spec fn Shadow.is_blank(self, word: Word) -> Bool {
  @cell(word, :store) == blank
    and @cell(word, :load) == blank
    and @is_at_rest(word, @entries.get(word).id)
}

spec fn Shadow.is_covered(self, word: Word, clock: Clock, marks: Marks) -> Bool {
  clock.covers(marks.stamp_in(@cell(word, :store)))
    and clock.covers(marks.stamp_in(@cell(word, :load)))
}

// Whether a slot may read and write a word's cells without going through the queue.
spec fn Shadow.is_open_to(self, slot: Slot, word: Word, page: PageId) -> Bool {
  entry = @entries.get(word)
  entry.id == page
    and (entry.is_owned_by(slot) or entry.is_ownerless())
    and @cells.is_quiet(position(start_of(page), word, :store))
}

// Whether a word is in this page, which is in use, and has nothing in the queue.
spec fn Shadow.is_at_rest(self, word: Word, page: PageId) -> Bool {
  @is_in_use(word)
    and @entries.get(word).id == page
    and @cells.is_quiet(position(start_of(page), word, :store))
}

// Whether nothing has changed but the readers, and this word's cells.
spec fn Shadow.only_changes(self, word: Word, before: Shadow) -> Bool {
  store_at = position(start_of(@entries.get(word).id), word, :store)
  identical(self, Shadow { ..before, cells: @cells, readers: @readers })
    and @cells.page_count() == before.cells.page_count()
    and every at: Size {
      @cells.is_quiet(at) == before.cells.is_quiet(at)
        and (at == store_at or at == store_at + 1 or @cells.settled(at) == before.cells.settled(at))
    }
}

spec fn is_ownable(cells: Cells, page: PageId, word: Word, clock: Clock, marks: Marks) -> Bool {
  store = cells.settled(position(start_of(page), word, :store))
  load = cells.settled(position(start_of(page), word, :load))
  not is_shared(load) and clock.covers(marks.stamp_in(store)) and clock.covers(marks.stamp_in(load))
}

// The queue does for an owner's access what the full check would.
proof fn queueing_records(before: Shadow, after: Shadow, check: Check) {
  entry = before.entries.get(check.word)

  require before.is_ready_for(check),
    is_bare(check.mark),
    entry.is_owned_by(slot_of(check.clock.now))
  require identical(after, Shadow { ..before, cells: after.cells })
  require after.cells.has_enqueued(
    position(start_of(entry.id), check.word, check.kind),
    check.mark,
    before.cells,
  )

  claim after.has_recorded(check, before)

  prove every word: Word {
    word == check.word
      or (after.cell(word, :store) == before.cell(word, :store)
        and after.cell(word, :load) == before.cell(word, :load))
  }

  last = before.cell(check.word, check.kind)
  prove after.cell(check.word, check.kind)
    == if has_same_epoch(last, check.mark) { last } else { check.mark }
  prove check.marks.stamp_in(after.cell(check.word, check.kind)) == check.clock.now
  prove if check.kind == :load {
    after.cell(check.word, :store) == before.cell(check.word, :store)
  } else {
    after.cell(check.word, :load) == blank
  }

  prove after.is_valid(check.marks)
  prove after.continues(before, check)
  prove after.remembers(check.word, check.kind, after.cell(check.word, check.kind))
}

// A load that comes after its word's one load can take that one's place.
proof fn replacing_load_records(before: Shadow, after: Shadow, check: Check, page: PageId) {
  load_at = position(start_of(page), check.word, :load)
  last = before.cell(check.word, :load)

  require before.is_ready_for(check), check.kind == :load
  require before.is_open_to(slot_of(check.clock.now), check.word, page)
  require not is_shared(last)
  require check.clock.covers(check.marks.stamp_in(last)) or not before.has_no_rival(check)
  require identical(after, Shadow { ..before, cells: after.cells })
  require after.cells.page_count() == before.cells.page_count()
  require every at: Size {
    after.cells.settled(at) == (if at == load_at { check.mark } else { before.cells.settled(at) })
      and after.cells.is_quiet(at) == before.cells.is_quiet(at)
  }

  claim after.has_recorded(check, before)

  prove every word: Word {
    after.cell(word, :store) == before.cell(word, :store)
      and after.cell(word, :load)
        == if word == check.word { check.mark } else { before.cell(word, :load) }
  }

  prove after.is_valid(check.marks)
  prove after.continues(before, check)
  prove after.remembers(check.word, :load, check.mark)
}

// A word has been freed once it has just the marks that the clock doesn't come after.
proof fn word_is_freed(before: Shadow, after: Shadow, word: Word, clock: Clock, marks: Marks) {
  require before.is_valid(marks), before.is_in_use(word), after.only_changes(word, before)
  require after.readers.is_valid(), after.readers.continues(before.readers)
  require after.readers.keeps_others(word, before.readers), after.has_valid_marks(word, marks)
  require every kind: Kind {
    every mark: Mark {
      after.remembers(word, kind, mark)
        == (before.remembers(word, kind, mark) and not clock.covers(marks.stamp_in(mark)))
    }
  }

  claim after.has_freed(free_of(word, clock, marks), before)

  prove every other: Word {
    other == word
      or (after.cell(other, :store) == before.cell(other, :store)
        and after.cell(other, :load) == before.cell(other, :load))
  }

  prove every other: Word { after.has_valid_page(other) }
  prove every other: Word { after.has_valid_marks(other, marks) }
  prove after.keeps_others(word, before)
  prove after.cell(word, :store) == blank or after.remembers(word, :store, after.cell(word, :store))
  prove if before.entries.get(word).has_owner() {
    after.cell(word, :load) == blank or after.remembers(word, :load, after.cell(word, :load))
  }

  prove after.suits_as(before, marks)
}

// It makes no difference what was done to the caches before an access was recorded.
proof fn recording_continues(first: Shadow, before: Shadow, after: Shadow, check: Check) {
  require before.continues(first, check), before.remembers_same_as(first)
  require after.has_recorded(check, before)
  claim after.has_recorded(check, first)

  prove before.has_no_rival(check) == first.has_no_rival(check)
}

pub proof fn same_marks_suit(before: Shadow, after: Shadow, marks: Marks) {
  require after.is_same_as(before)
  claim every clock: Clock { after.suits(clock, marks) == before.suits(clock, marks) }
  claim every word: Word {
    every kind: Kind {
      every mark: Mark {
        after.remembers(word, kind, mark) == before.remembers(word, kind, mark)
      }
    }
  }
}

// Making marks and collecting sites keep a Shadow valid, so long as its own marks are left alone.
pub proof fn meaning_is_kept(shadow: Shadow, before: Marks, after: Marks) {
  require shadow.is_valid(before), shadow.keeps_meaning(after, before)
  claim shadow.is_valid(after)
  claim every clock: Clock {
    if shadow.suits(clock, before) { shadow.suits(clock, after) }
  }

  prove every word: Word {
    shadow.has_valid_marks(word, after) and every kind: Kind {
      after.stamp_in(shadow.cell(word, kind)) == before.stamp_in(shadow.cell(word, kind))
    }
  } by {
    (store, load) = (shadow.cell(word, :store), shadow.cell(word, :load))
    prove store == blank or shadow.remembers(word, :store, store)
  }
}

// Whether the words remember what they did, though their readers may be kept elsewhere.
spec fn Shadow.has_trimmed(self, before: Shadow, marks: Marks) -> Bool {
  @is_valid(marks)
    and @remembers_same_as(before)
    and @suits_as(before, marks)
    and @keeps_use(before)
    and (every at: Size { @cells.is_quiet(at) == before.cells.is_quiet(at) })
    and every word: Word {
      @entries.get(word).id == before.entries.get(word).id
        and (if before.is_blank(word) { @is_blank(word) })
    }
}

// It makes no difference which list a shared word has.
proof fn gathering_trims(before: Shadow, after: Shadow, word: Word, marks: Marks) {
  require before.is_valid(marks),
    is_shared(before.cell(word, :load)),
    after.only_changes(word, before)
  require after.readers.is_valid(),
    after.readers.continues(before.readers),
    after.readers.keeps_others(word, before.readers)
  require is_shared(after.cell(word, :load)), after.cell(word, :store) == before.cell(word, :store)
  require before.readers.shares.get(word) is some(share)
    and after.readers.shares.get(word) == Share { ..share, list: list_of(after.cell(word, :load)) }
  require every slot: Slot {
    after.readers.load_of(word, slot) == before.readers.load_of(word, slot)
  }

  claim after.has_trimmed(before, marks)

  prove every other: Word {
    other == word
      or (after.cell(other, :store) == before.cell(other, :store)
        and after.cell(other, :load) == before.cell(other, :load))
  }

  prove every other: Word { after.has_valid_page(other) }
  prove every other: Word { after.has_valid_marks(other, marks) }
  prove after.remembers_same_as(before)
  prove after.suits_as(before, marks)
}
