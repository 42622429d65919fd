// What always holds of the lists and the sheets.
part of readers

pub spec fn Readers.is_valid(self) -> Bool {
  @has_room()
    and @has_valid_sheets()
    and @has_valid_lists()
    and @has_valid_shares()
    and @has_valid_spare_sheets()
    and @has_valid_spare_crowds()
}

// A spare sheet is blank, and is nobody's.
spec fn Readers.has_valid_spare_sheets(self) -> Bool {
  is_unique(@spare_sheets) and every sheet in @spare_sheets {
    sheet != no_sheet
      and Int(sheet) * page_size < @sheets.size
      and (every at: Size { at / page_size != sheet or @settled(at) == blank })
      and every crowd: CrowdId {
        every slot: Slot { @sheet_of(crowd, slot) != sheet }
      }
  }
}

// A spare crowd has no page and no sheets.
spec fn Readers.has_valid_spare_crowds(self) -> Bool {
  is_unique(@spare_crowds) and every id in @spare_crowds {
    id < @crowds.size and @crowds[id].page is none and not @crowds[id].has_sheets
  }
}

spec fn is_unique(ids: [u32]) -> Bool {
  every j in 0..ids.size {
    every i in 0..j { ids[i] != ids[j] }
  }
}

// Each place on a page's sheets is that of one of its words.
proof fn sheets_are_blank(readers: Readers, id: CrowdId, word: Word) {
  require readers.is_valid(), readers.is_crowd_of(id, word)
  require every other: Word {
    page_of(other) != page_of(word)
      or not readers.shares.has(other)
      or readers.is_gathered(id, other)
  }

  claim every slot: Slot {
    every at: Size {
      if readers.sheet_of(id, slot) != no_sheet and at / page_size == readers.sheet_of(id, slot) {
        readers.settled(at) == blank
      }
    }
  } by {
    neighbor = Word(page_of(word) * page_size + at % page_size)
    prove readers.is_crowd_of(id, neighbor) and readers.on_sheet(id, slot, neighbor) == blank
  }
}

spec fn Readers.has_room(self) -> Bool {
  every (at, _) in @queue.pending { at < @sheets.size }
}

// No two slots or crowds have the same sheet, and a sheet only has bare marks.
spec fn Readers.has_valid_sheets(self) -> Bool {
  @sheets.size > 0
    and @sheets.size % page_size == 0
    and (every at: Size { @settled(at) == blank or is_bare(@settled(at)) })
    and every crowd: CrowdId {
      every slot: Slot {
        sheet = @sheet_of(crowd, slot)
        (@quick_sheet_at(crowd, slot) == no_sheet or @quick_sheet_at(crowd, slot) == sheet)
          and if sheet != no_sheet {
            @crowds[crowd].has_sheets
              and Int(sheet) * page_size < @sheets.size
              and every other_crowd: CrowdId {
                every other_slot: Slot {
                  if @sheet_of(other_crowd, other_slot) == sheet {
                    other_crowd == crowd and other_slot == slot
                  }
                }
              }
          }
      }
    }
}

// Each list is spare or is one word's.
spec fn Readers.has_valid_lists(self) -> Bool {
  (every loads in @lists { is_by_slot(loads) })
    and (every i, id in @spare_lists {
      id < @lists.size and @lists[id].is_empty() and every j in 0..i { @spare_lists[j] != id }
    })
    and every word: Word {
      if @shares.get(word)?.list is some(id) {
        id < @lists.size
          and not @spare_lists.has(id)
          and every other: Word { other == word or @shares.get(other)?.list != id }
      }
    }
}

// A word that isn't shared has nothing on the sheets, and a quick one's store is its crowd's.
spec fn Readers.has_valid_shares(self) -> Bool {
  @quick_words.size == @crowds.size
    and @crowds.size <= 1 << 32
    and (every word: Word {
      if @shares.get(word) is some(share) {
        @is_crowd_of(share.crowd, word) and @crowds[share.crowd].shared_words.has(word)
      }
    })
    and every crowd: CrowdId {
      every word: Word {
        if @is_crowd_of(crowd, word) {
          if @shares.get(word) is some(share) and share.crowd == crowd {
            not @quick_words[crowd].has(word) or is_no_later(share.stored, @crowds[crowd].stored)
          } else {
            not @quick_words[crowd].has(word)
              and every slot: Slot { @on_sheet(crowd, slot, word) == blank }
          }
        }
      }
    }
}

spec fn is_no_later(stamp: Stamp, limit: Stamp) -> Bool {
  stamp == before_all or (slot_of(stamp) == slot_of(limit) and stamp <= limit)
}

spec fn Readers.sheet_of(self, crowd: CrowdId, slot: Slot) -> u32 {
  if crowd < @crowds.size and slot < sheet_slots { @crowds[crowd].sheets[slot] } else { no_sheet }
}

spec fn Readers.quick_sheet_at(self, crowd: Int, slot: Slot) -> u32 {
  sheet_in(@quick_sheets, crowd, slot)
}

spec fn sheet_in(quick_sheets: [List<u32>], crowd: Int, slot: Slot) -> u32 {
  if slot < quick_sheets.size and 0 <= crowd < quick_sheets[slot].size {
    quick_sheets[slot][crowd]
  } else {
    no_sheet
  }
}

spec fn Readers.on_sheet(self, crowd: CrowdId, slot: Slot, word: Word) -> Mark {
  sheet = @sheet_of(crowd, slot)
  if sheet == no_sheet { blank } else { @settled(position(sheet, word)) }
}

// The mark that a position will have once the queue has been emptied.
spec fn Readers.settled(self, at: Size) -> Mark {
  replayed(@sheets.get(at) else blank, at, @queue.pending)
}

spec fn replayed(first: Mark, at: Size, writes: [(Size, Mark)]) -> Mark {
  claim if every (target, _) in writes { target != at } { result == first }

  (target, mark) = writes.last() else return first
  if target == at { mark } else { replayed(first, at, writes[..writes.size - 1]) }
}

spec fn is_by_slot(loads: [Load]) -> Bool {
  every j in 0..loads.size {
    every i in 0..j { loads[i].slot < loads[j].slot }
  }
}

spec fn mark_in(loads: [Load], slot: Slot) -> Mark {
  if loads.find_where(load => load.slot == slot) is some(at) { loads[at].mark } else { blank }
}
