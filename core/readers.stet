// Keeps each slot's last load of the words that unordered threads are loading.
//
// A few such loads go in a list for each word. But a slot that keeps loading a page's shared words
// gets a sheet, which has a mark for each word of that page. A sheet's mark is half the size, and
// can be written without reading anything that's likely to be out of the processor's cache.
// core/sheet_policy.stet decides who gets one.
//
// Lists, sheets and crowds are all given back as stores and frees clear their loads, so that their
// memory stays in proportion to the most loads that were ever kept at once.
part proofs/readers

import ./clock { Clock, Slot, Stamp, before_all, slot_of }
import ./findings { Word }
import ./marks { Mark, Marks, Trace, blank, is_bare, survives }
import ./pages { page_of, page_size, word_in_page }
import ./queue { Queue }
import ./shadow { Rival }
import ./sheet_policy { Listed, Round, earns_sheet, sheet_slots, wastes_sheets }
import ./sites { Held, Survivors, no_locks }
import ./word_set { WordSet }

// A page that has a shared word has a crowd.
pub type CrowdId = u32

pub type ListId = u32

// The first sheet in `sheets` is never used, so that 0 can mean none.
const no_sheet: u32 = 0

// One slot stored all of the crowd's quick words, no later than `stored`. A spare crowd has no
// page.
type Crowd {
  page: ProofOnly<u64?>,
  stored: Stamp = before_all,
  shared_words: WordSet = WordSet.new(),
  has_sheets: Bool = false,
  round: Round = Round.new(),
  sheets: [u32; sheet_slots] = [no_sheet; sheet_slots],
}

// A Trace and its slot. With a Trace as a field, this would take 24 bytes and not 16.
type Load { mark: Mark, held: Held, slot: Slot }

// What Shadow has said of a shared word. `stored` is the stamp of its last store.
pub data Share { crowd: CrowdId, list: ListId?, stored: Stamp }

// Each list is one word's, and is sorted by slot. `spare_lists` has the positions of those that no
// word is using, which are empty and have no memory. If a slot has a word's load both in a list and
// on a sheet, the sheet's is the later. Marks wait in `queue` while their places on the sheets are
// fetched.
pub type Readers {
  pub readonly word_count: Int = 0,
  lists: List<List<Load>> = [],
  spare_lists: List<ListId> = [],
  crowds: List<Crowd> = [],
  spare_crowds: List<CrowdId> = [],
  sheets: List<Mark> = List.filled(page_size, blank),
  spare_sheets: List<u32> = [],
  queue: Queue = Queue.new(),

  // Each crowd's counts. They change whenever a list does, so they're kept out of Crowd, and what
  // only changes the lists can then claim to leave `crowds` as it was.
  listed: List<Listed> = [],

  // These are all that a quick load reads, and are kept dense. Each crowd has a set of its shared
  // words. Each slot has its sheet for each crowd whose `stored` it's known to come after.
  quick_words: List<WordSet> = [],
  quick_sheets: List<List<u32>> = [],

  pub readonly shares: ProofOnly<SpecMap<Word, Share>> = proof_only(SpecMap<Word, Share>()),
}

// A slot's last load of a shared word, wherever it's kept, or else a blank.
pub spec fn Readers.load_of(self, word: Word, slot: Slot) -> Mark {
  share = @shares.get(word) else return blank
  on_sheet = @on_sheet(share.crowd, slot, word)
  if on_sheet != blank { return on_sheet }
  list = share.list else return blank
  mark_in(@lists.get(list) else [], slot)
}

pub spec fn Readers.is_shared_as(self, word: Word, crowd: CrowdId, list: ListId?) -> Bool {
  @shares.get(word) is some(share) and share.crowd == crowd and share.list == list
}

pub spec fn Readers.is_crowd_of(self, crowd: CrowdId, word: Word) -> Bool {
  crowd < @crowds.size and @crowds[crowd].page == page_of(word)
}

// Whether a clock comes after all the stores that its slot's quick loads take for granted.
pub spec fn Readers.suits(self, clock: Clock) -> Bool {
  every id, crowd in @crowds {
    @quick_sheet_at(id, slot_of(clock.now)) == no_sheet or clock.covers(crowd.stored)
  }
}

// Whether every crowd that had a page still has it, and every clock that suited still does.
pub spec fn Readers.continues(self, before: Readers) -> Bool {
  @keeps_crowds(before) and every clock: Clock {
    if before.suits(clock) { @suits(clock) }
  }
}

pub spec fn Readers.keeps_crowds(self, before: Readers) -> Bool {
  @crowds.size >= before.crowds.size
    and every id, crowd in before.crowds { crowd.page is none or @crowds[id].page == crowd.page }
}

// Whether nothing that a word's marks depend on has changed, though a crowd may have gone.
pub spec fn Readers.keeps_all_but(self, removed: CrowdId, before: Readers) -> Bool {
  (every word: Word {
    @keeps_word(word, before) and every id: CrowdId {
      if before.is_crowd_of(id, word) {
        if id == removed {
          not @shares.has(word) or @shares[word].crowd != id
        } else {
          @is_crowd_of(id, word)
        }
      }
    }
  })
    and every clock: Clock {
      if before.suits(clock) { @suits(clock) }
    }
}

// Whether none of a word's loads is on a crowd's sheets.
pub spec fn Readers.is_gathered(self, crowd: CrowdId, word: Word) -> Bool {
  every slot: Slot { @on_sheet(crowd, slot, word) == blank }
}

pub spec fn Readers.keeps_word(self, word: Word, before: Readers) -> Bool {
  @shares.get(word) == before.shares.get(word)
    and every slot: Slot { @load_of(word, slot) == before.load_of(word, slot) }
}

pub spec fn Readers.keeps_others(self, word: Word, before: Readers) -> Bool {
  every other: Word { other == word or @keeps_word(other, before) }
}

// Whether a word has this mark as one slot's load, and has the other slots' as they were.
pub spec fn Readers.has_put(self, word: Word, slot: Slot, mark: Mark, before: Readers) -> Bool {
  @keeps_others(word, before) and every other: Slot {
    @load_of(word, other) == if other == slot { mark } else { before.load_of(word, other) }
  }
}

// Whether `rivals` is `before`, with just those of a word's loads that the clock doesn't come
// after.
pub spec fn Readers.has_found(
  self,
  rivals: [Rival],
  before: [Rival],
  word: Word,
  clock: Clock,
  marks: Marks,
) -> Bool {
  (every rival in before { rivals.has(rival) })
    and (every rival in rivals {
      before.has(rival)
        or (rival.kind == :load
          and not clock.covers(marks.stamp_in(rival.trace.mark))
          and any slot: Slot { rival.trace.mark == @load_of(word, slot) })
    })
    and every slot: Slot {
      clock.covers(marks.stamp_in(@load_of(word, slot))) or any rival in rivals {
        rival.kind == :load and rival.trace.mark == @load_of(word, slot)
      }
    }
}

// Whether a word has each of these loads in its slot, and no others.
pub spec fn Readers.has_just(self, word: Word, loads: [Trace], marks: Marks) -> Bool {
  (every load in loads { @load_of(word, slot_in(load, marks)) == load.mark }) and every slot: Slot {
    @load_of(word, slot) == blank or any load in loads { slot_in(load, marks) == slot }
  }
}

pub spec fn slot_in(load: Trace, marks: Marks) -> Slot { slot_of(marks.stamp_in(load.mark)) }

pub fn Readers.new() -> Readers {
  claim result.is_valid() and every word: Word { not result.shares.has(word) }
  claim every clock: Clock { result.suits(clock) }

  Readers {}
}

// Adds a crowd for a word's page.
internal fn Readers.add_crowd(edit self, _word: Word) -> CrowdId {
  proved require @is_valid()
  claim @is_valid() and @continues(old self) and @is_crowd_of(result, _word)
  claim every word: Word { @keeps_word(word, old self) }

  crowd = Crowd { page: proof_only(page_of(_word)) }
  if @spare_crowds.pop() is some(id) {
    (@crowds[id], @quick_words[id]) = (crowd, WordSet.new())
    return id
  }

  @quick_words.push(WordSet.new())
  @listed.push(Listed.new())
  @crowds.push(crowd)
  CrowdId(@crowds.size - 1)
}

// Takes back a crowd and returns true, if it has no shared words and no sheets.
internal fn Readers.try_remove_crowd(edit self, id: CrowdId, _word: Word) -> Bool {
  proved require @is_valid() and @is_crowd_of(id, _word)
  claim @is_valid()
    and if result { @keeps_all_but(id, old self) } else { identical(self, old self) }

  edit crowd = @crowds[id]
  if crowd.has_sheets or not crowd.shared_words.is_empty() { return false }

  crowd.page = proof_only(none)
  @spare_crowds.push(id)
  true
}

// Records a load whose mark is bare, if its word is shared and it clearly can't race. Otherwise
// this returns false, and does nothing.
internal inline fn Readers.try_quickly(
  edit self,
  crowd: CrowdId,
  word: Word,
  slot: Slot,
  mark: Mark,
) -> Bool {
  proved require @is_valid() and @is_crowd_of(crowd, word) and is_bare(mark)
  claim @is_valid() and @continues(old self) and @shares == old @shares
  claim if result { @has_put(word, slot, mark, old self) } else { identical(self, old self) }

  // The load can't race with the word's last store.
  claim if result {
    @shares.get(word) is some(share) and every clock: Clock {
      if slot_of(clock.now) == slot and (old self).suits(clock) { clock.covers(share.stored) }
    }
  }

  sheet = @quick_sheet(crowd, slot)
  sheet != no_sheet
    and @quick_words[crowd].has(word)
    and @queue.try_push(@sheets, position(sheet, word), mark)
}

// Notes that a word has become shared. `stored` is the stamp of its last store.
internal fn Readers.share(edit self, id: CrowdId, word: Word, stored: Stamp) {
  proved require @is_valid() and @is_crowd_of(id, word) and not @shares.has(word)
  claim @is_valid() and @continues(old self) and @keeps_others(word, old self)
  claim @shares.get(word) == Share { crowd: id, list: none, stored }
  claim every slot: Slot { @load_of(word, slot) == blank }

  @shares = proof_only(@shares.with_entry(word, Share { crowd: id, list: none, stored }))
  @word_count += 1
  edit crowd = @crowds[id]
  crowd.shared_words.add(word)

  is_same_writer = slot_of(stored) == slot_of(crowd.stored)
  if stored != before_all and (not is_same_writer or stored > crowd.stored) {
    // A quick load takes one slot's stores for granted. If the quick words are another slot's, this
    // word is shared but isn't quick, so each of its loads is checked against its store.
    if not is_same_writer and crowd.stored != before_all and not @quick_words[id].is_empty() {
      return
    }

    // Each reader has to show again that it comes after the crowd's stores.
    crowd.stored = stored
    forget_crowd(edit @quick_sheets, id)
  }

  @quick_words[id].add(word)
}

// Records a slot's last load of a shared word, and returns the word's list if it has one.
internal inline fn Readers.put(
  edit self,
  crowd: CrowdId,
  word: Word,
  list: ListId?,
  slot: Slot,
  trace: Trace,
) -> ListId? {
  proved require @is_valid() and @is_shared_as(word, crowd, list)
  claim @is_valid() and @continues(old self) and @has_put(word, slot, trace.mark, old self)
  claim @is_shared_as(word, crowd, result) and @shares[word].stored == old @shares[word].stored

  if slot < sheet_slots and @crowds[crowd].sheets[slot] != no_sheet {
    @enqueue(
      @crowds[crowd].sheets[slot],
      word,
      if is_bare(trace.mark) { trace.mark } else { blank },
    )
    if is_bare(trace.mark) { return list }
  }

  id = list else @add_list(word)
  put_load(edit @lists[id], Load { mark: trace.mark, held: trace.held, slot }, edit @listed[crowd])
  id
}

// Counts a load of any word of the crowd's page. Its slot gets a sheet once it has earned one, and
// may use that quickly once it comes after the stores.
internal fn Readers.count_load(edit self, id: CrowdId, clock: Clock) {
  proved require @is_valid() and any word: Word { @is_crowd_of(id, word) }
  claim @is_valid() and @keeps_crowds(old self) and every word: Word { @keeps_word(word, old self) }
  claim every other: Clock {
    if (old self).suits(other) and other.could_succeed(clock) { @suits(other) }
  }

  slot = slot_of(clock.now)
  if slot >= sheet_slots or @quick_sheet(id, slot) != no_sheet { return }

  if not @crowds[id].has_sheets or @crowds[id].sheets[slot] == no_sheet {
    sheet_count = @sheet_count()
    edit crowd = @crowds[id]
    crowd.round.count_load(slot)
    if not earns_sheet(slot, crowd.round, @listed[id], crowd.shared_words, sheet_count) { return }
    @add_sheet(id, slot)
  }

  // In the epoch of its own store, a thread's load isn't recorded at all.
  crowd = @crowds[id]
  if clock.covers(crowd.stored) and clock.now != crowd.stored {
    @quick_sheets.grow_to(Int(slot) + 1, [])
    @quick_sheets[slot].grow_to(Int(id) + 1, no_sheet)
    @quick_sheets[slot][id] = crowd.sheets[slot]
  }
}

// Adds the loads of a shared word that the clock doesn't come after to `rivals`, in the order of
// their slots. Returns the word's list, which then has all of its loads.
internal inline fn Readers.find_rivals(
  edit self,
  crowd: CrowdId,
  word: Word,
  list: ListId?,
  clock: Clock,
  marks: Marks,
  edit rivals: List<Rival>,
) -> ListId {
  spec was = old self

  proved require @is_valid() and @is_shared_as(word, crowd, list)
  claim @is_valid() and @keeps_others(word, was)
  claim @shares.get(word) == Share { ..was.shares[word], list: result }
  claim @is_gathered(crowd, word)
    and every slot: Slot { @load_of(word, slot) == was.load_of(word, slot) }

  claim identical(self, Readers {
    ..was,
    lists: @lists,
    spare_lists: @spare_lists,
    shares: @shares,
    sheets: @sheets,
    queue: @queue,
    listed: @listed,
  })

  claim was.has_found(rivals, old rivals, word, clock, marks)

  id = @gather(crowd, word, list)
  prove every slot: Slot { was.load_of(word, slot) == mark_in(@lists[id], slot) }
  prove every load in @lists[id] { load.mark == was.load_of(word, load.slot) }
  add_rivals(@lists[id], clock, marks, edit rivals)
  id
}

// Takes a shared word's loads off the sheets, and returns its list, which then has them all.
internal inline fn Readers.gather(edit self, crowd: CrowdId, word: Word, list: ListId?) -> ListId {
  spec was = old self

  proved require @is_valid() and @is_shared_as(word, crowd, list)
  claim @is_valid() and @keeps_others(word, was)
  claim @shares.get(word) == Share { ..was.shares[word], list: result }
  claim @is_gathered(crowd, word)
    and every slot: Slot { @load_of(word, slot) == was.load_of(word, slot) }
  claim every other: Word {
    if was.is_gathered(crowd, other) { @is_gathered(crowd, other) }
  }

  claim identical(self, Readers {
    ..was,
    lists: @lists,
    spare_lists: @spare_lists,
    shares: @shares,
    sheets: @sheets,
    queue: @queue,
    listed: @listed,
  })

  id = list else @add_list(word)
  if @crowds[crowd].has_sheets { @move_to_list(crowd, word, id) }
  id
}

// Whether stores and frees have left a crowd with sheets that it shouldn't keep.
pub fn Readers.has_wasted_sheets(self, id: CrowdId) -> Bool {
  crowd = @crowds[id]
  crowd.has_sheets
    and wastes_sheets(
      @listed[id],
      crowd.shared_words,
      @sheet_count(),
      slot => crowd.sheets[slot] != no_sheet,
    )
}

// Takes back all of a crowd's sheets, once its words have been gathered.
internal fn Readers.drop_sheets(edit self, id: CrowdId, _word: Word) {
  spec was = old self

  proved require @is_valid() and @is_crowd_of(id, _word)
  proved require every word: Word {
    page_of(word) != page_of(_word) or not @shares.has(word) or @is_gathered(id, word)
  }

  claim @is_valid() and @continues(was) and every word: Word { @keeps_word(word, was) }

  proof sheets_are_blank(was, id, _word)
  edit crowd = @crowds[id]
  add_sheets(edit @spare_sheets, crowd.sheets)

  (crowd.sheets, crowd.has_sheets) = ([no_sheet; sheet_slots], false)
  forget_crowd(edit @quick_sheets, id)
}

// For a store. Does what `find_rivals` does, and forgets the word's loads.
internal fn Readers.unshare(
  edit self,
  crowd: CrowdId,
  word: Word,
  list: ListId?,
  clock: Clock,
  marks: Marks,
  edit rivals: List<Rival>,
) {
  spec was = old self

  proved require @is_valid() and @is_shared_as(word, crowd, list)
  claim @is_valid() and @continues(was) and @keeps_others(word, was) and not @shares.has(word)
  claim was.has_found(rivals, old rivals, word, clock, marks)

  id = @find_rivals(crowd, word, list, clock, marks, edit rivals)
  @forget(crowd, word, id)
}

// For a free. Forgets a shared word's loads, and returns those that remain because the clock
// doesn't come after them, in the order of their slots.
internal fn Readers.take_remaining(
  edit self,
  crowd: CrowdId,
  word: Word,
  list: ListId?,
  clock: Clock,
  marks: Marks,
) -> List<Trace> {
  spec was = old self

  proved require @is_valid() and @is_shared_as(word, crowd, list)
  claim @is_valid() and @continues(was) and @keeps_others(word, was) and not @shares.has(word)
  claim every load in result {
    not clock.covers(marks.stamp_in(load.mark))
      and any slot: Slot { load.mark == was.load_of(word, slot) }
  }

  claim every slot: Slot {
    mark = was.load_of(word, slot)
    clock.covers(marks.stamp_in(mark)) or any load in result { load.mark == mark }
  }

  id = @gather(crowd, word, list)
  prove every slot: Slot { was.load_of(word, slot) == mark_in(@lists[id], slot) }
  prove every load in @lists[id] { load.mark == was.load_of(word, load.slot) }
  remaining = uncovered(@lists[id], clock, marks)
  @forget(crowd, word, id)
  remaining
}

// Shares a word again, with the loads that `take_remaining` gave. Returns its list if it has one.
internal fn Readers.share_again(
  edit self,
  crowd: CrowdId,
  word: Word,
  stored: Stamp,
  loads: [Trace],
  marks: Marks,
) -> ListId? {
  proved require @is_valid() and @is_crowd_of(crowd, word) and not @shares.has(word)
  proved require every a in loads {
    every b in loads { slot_in(a, marks) != slot_in(b, marks) or a.mark == b.mark }
  }

  claim @is_valid() and @continues(old self) and @keeps_others(word, old self)
  claim @shares.get(word) == Share { crowd, list: result, stored }
  claim @has_just(word, loads, marks)

  @share(crowd, word, stored)
  var list: ListId? = none
  for done, load in loads {
    // The word has the loads that have been put so far.
    invariant @has_just(word, loads[..done], marks)

    list = @put(crowd, word, list, slot_of(marks.stamp(load.mark)), load)
  }

  list
}

// Saves every spilled mark's site from the next sweep.
internal fn Readers.keep_marks(self, marks: Marks, edit survivors: Survivors) {
  proved require @is_valid() and marks.sites.has_whole_paths(survivors)
  claim marks.sites.has_whole_paths(survivors) and survivors.has_all(old survivors)
  claim every word: Word {
    every slot: Slot { survives(@load_of(word, slot), survivors) }
  }

  for id, loads in @lists {
    invariant every done in @lists[..id] {
      every load in done { survives(load.mark, survivors) }
    }

    spec earlier = survivors
    for load in loads {
      invariant marks.sites.has_whole_paths(survivors) and survivors.has_all(earlier)

      marks.keep(load.mark, edit survivors)
    }
  }
}

// Calls `action` with every load that isn't on a sheet, which includes all that aren't bare.
pub fn Readers.each_listed(self, action: fn(Trace)) {
  for loads in @lists {
    for load in loads { action(load.trace()) }
  }
}

// Ends the sharing of a word whose loads are all in its list, and takes the list back.
inline fn Readers.forget(edit self, crowd: CrowdId, word: Word, list: ListId) {
  spec was = old self

  proved require @is_valid() and @is_shared_as(word, crowd, list) and @is_gathered(crowd, word)
  claim @is_valid() and @continues(was) and @keeps_others(word, was) and not @shares.has(word)

  @word_count -= 1
  @crowds[crowd].shared_words.remove(word)
  @quick_words[crowd].remove(word)

  // A page whose shared words are being cleared isn't a table, so its loads so far earn no sheet.
  @crowds[crowd].round.end()

  for load in @lists[list] { @listed[crowd].remove(load.slot) }
  @lists[list] = []
  @spare_lists.push(list)
  @shares = proof_only(@shares.without(word))
}

// Finds an empty list for a shared word that has none.
fn Readers.add_list(edit self, _word: Word) -> ListId {
  proved require @is_valid() and @shares.get(_word) is some(share) and share.list is none
  claim @is_valid() and @shares.get(_word) == Share { ..old @shares[_word], list: result }
  claim @keeps_others(_word, old self) and @lists[result].is_empty()
  claim identical(self, Readers {
    ..old self,
    lists: @lists,
    spare_lists: @spare_lists,
    shares: @shares,
  })

  id = @spare_lists.pop() else {
    @lists.push([])
    ListId(@lists.size - 1)
  }

  // Most shared words have two readers, and a list would start with room for four.
  @lists[id].reserve_exact(2)
  @shares = proof_only(@shares.with_entry(_word, Share { ..@shares[_word], list: id }))
  id
}

// Finds a blank sheet for a slot that has none.
fn Readers.add_sheet(edit self, id: CrowdId, slot: Slot) {
  spec was = old self

  proved require @is_valid()
    and id < @crowds.size
    and slot < sheet_slots
    and @sheet_of(id, slot) == no_sheet
  proved require @crowds[id].page is not none
  claim @is_valid() and @continues(was) and every word: Word { @keeps_word(word, was) }
  claim @quick_sheets == was.quick_sheets and @crowds.size == was.crowds.size
  claim every other, crowd in @crowds { crowd.stored == was.crowds[other].stored }

  sheet = @spare_sheets.pop() else {
    @sheets.grow_by(page_size, blank)
    u32(@sheets.size / page_size - 1)
  }

  edit crowd = @crowds[id]
  (crowd.sheets[slot], crowd.has_sheets) = (sheet, true)

  prove every other: CrowdId {
    every reader: Slot {
      every word: Word {
        @on_sheet(other, reader, word) == was.on_sheet(other, reader, word)
      }
    }
  }
}

// Returns how many sheets are in use.
fn Readers.sheet_count(self) -> Int { @sheets.size / page_size - 1 - @spare_sheets.size }

fn Readers.move_to_list(edit self, crowd: CrowdId, word: Word, list: ListId) {
  proved require @is_valid() and @is_shared_as(word, crowd, list)
  claim @is_valid() and every other: Word { @keeps_word(other, old self) }
  claim @is_gathered(crowd, word)
  claim every other: Word {
    if (old self).is_gathered(crowd, other) { @is_gathered(crowd, other) }
  }

  claim identical(self, Readers {
    ..old self,
    lists: @lists,
    sheets: @sheets,
    queue: @queue,
    listed: @listed,
  })

  @flush()
  for slot, sheet in @crowds[crowd].sheets {
    invariant @is_valid() and @queue.pending.is_empty()
    invariant every other: Word { @keeps_word(other, old self) }
    invariant every at: Size {
      @settled(at) == blank or @settled(at) == (old self).settled(at)
    }

    invariant every done: Slot {
      if done < slot { @on_sheet(crowd, done, word) == blank }
    }

    if sheet == no_sheet { continue }
    mark = replace(edit @sheets[position(sheet, word)], blank)
    if mark != blank {
      put_load(
        edit @lists[list],
        Load { mark, held: no_locks, slot: Slot(slot) },
        edit @listed[crowd],
      )
    }
  }
}

inline fn Readers.quick_sheet(self, crowd: CrowdId, slot: Slot) -> u32 {
  claim result == @quick_sheet_at(crowd, slot)

  sheets = @quick_sheets.get(slot) else return no_sheet
  sheets.get(crowd) else no_sheet
}

fn Readers.enqueue(edit self, sheet: u32, word: Word, mark: Mark) {
  proved require @has_room() and position(sheet, word) < @sheets.size
  claim @has_room() and @sheets.size == old @sheets.size
  claim every at: Size {
    @settled(at) == if at == position(sheet, word) { mark } else { (old self).settled(at) }
  }

  claim identical(self, Readers { ..old self, sheets: @sheets, queue: @queue })

  while not @queue.try_push(@sheets, position(sheet, word), mark) {
    invariant @has_room() and @sheets.size == old @sheets.size

    @flush()
  }
}

fn Readers.flush(edit self) {
  proved require @has_room()
  claim @queue.pending.is_empty() and @sheets.size == old @sheets.size
  claim every at: Size { @settled(at) == (old self).settled(at) }
  claim identical(self, Readers { ..old self, sheets: @sheets, queue: @queue })

  spec first = @sheets
  spec writes = @queue.pending
  spec var done = 0
  edit sheets = @sheets[..]
  @queue.drain((at, mark) => {
    invariant 0 <= done <= writes.size and sheets.size == first.size
    invariant every other, now in sheets { now == replayed(first[other], other, writes[..done]) }

    spec done += 1
    sheets[at] = mark
  })
}

fn add_sheets(edit spare: List<u32>, sheets: [u32]) {
  proved require is_unique(spare) and every slot, sheet in sheets {
    sheet == no_sheet
      or (not spare.has(sheet) and every other in 0..slot { sheets[other] != sheet })
  }

  claim is_unique(spare)
  claim every sheet in spare {
    (old spare).has(sheet) or (sheet != no_sheet and sheets.has(sheet))
  }

  for sheet in sheets {
    if sheet != no_sheet { spare.push(sheet) }
  }
}

fn forget_crowd(edit quick_sheets: List<List<u32>>, id: CrowdId) {
  claim every crowd: CrowdId {
    every slot: Slot {
      sheet_in(quick_sheets, crowd, slot)
        == if crowd == id { no_sheet } else { sheet_in(old quick_sheets, crowd, slot) }
    }
  }

  for edit sheets in quick_sheets {
    if id < sheets.size { sheets[id] = no_sheet }
  }
}

fn add_rivals(loads: [Load], clock: Clock, marks: Marks, edit rivals: List<Rival>) {
  claim rivals
    == old rivals
      + loads
        .filter(load => not clock.covers(marks.stamp_in(load.mark)))
        .map(load => Rival { kind: :load, trace: load.trace() })

  for load in loads {
    if not clock.covers(marks.stamp(load.mark)) {
      rivals.push(Rival { kind: :load, trace: load.trace() })
    }
  }
}

fn uncovered(loads: [Load], clock: Clock, marks: Marks) -> List<Trace> {
  claim result
    == loads.filter(load => not clock.covers(marks.stamp_in(load.mark))).map(load => load.trace())

  var traces = List<Trace>()
  for load in loads {
    if not clock.covers(marks.stamp(load.mark)) { traces.push(load.trace()) }
  }

  traces
}

fn position(sheet: u32, word: Word) -> Size { Int(sheet) * page_size + word_in_page(word) }

fn Load.trace(self) -> Trace { Trace { mark: @mark, held: @held } }

// Counts the load in `listed`, unless it replaces one.
fn put_load(edit loads: List<Load>, load: Load, edit listed: Listed) {
  proved require is_by_slot(loads)
  claim is_by_slot(loads)
  claim every slot: Slot {
    mark_in(loads, slot) == if slot == load.slot { load.mark } else { mark_in(old loads, slot) }
  }

  at = position_for(loads, load.slot)
  if loads.get(at)?.slot == load.slot {
    loads[at] = load
  } else {
    loads.insert(at, load)
    listed.add(load.slot)
  }
}

// Returns where a slot's load is, or where it belongs.
fn position_for(loads: [Load], slot: Slot) -> Int {
  proved require is_by_slot(loads)
  claim 0 <= result <= loads.size
  claim every at, load in loads { (at < result) == (load.slot < slot) }

  first = loads.first() else return 0

  // Workers that were started together have consecutive slots, so this usually saves the search.
  guess = Int(slot) - first.slot
  if loads.get(guess)?.slot == slot { return guess }

  loads.partition_point(load => load.slot < slot)
}
