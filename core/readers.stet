// Keeps each slot's last load of the words that unordered threads are loading.
//
// A few such loads go in a list for each word. But a slot that keeps loading a page's shared words
// gets a sheet, which has a mark for each word of that page. A sheet's mark is half the size, and
// can be written without reading anything that's likely to be out of the processor's cache.
import ./clock { Clock, Slot, Stamp, before_all, slot_of }
import ./findings { Word }
import ./marks { Mark, Trace, blank, is_plain }
import ./pages { page_size, word_in_page }
import ./queue { Queue }
import ./sites { Held, no_locks }

// A page that has had a shared word has a crowd.
pub type CrowdId = u32

pub type ListId = u32

// Higher slots only use the lists.
const sheet_slots = 128

// A sheet takes 2 KB, so a slot only gets one for a page with this many shared words, and only if
// it makes its share of a round of the page's loads, with no shared word stored to.
const min_shared_words = 32
const round_size = 1024
const min_loads_in_round = round_size / sheet_slots

// The first sheet in `sheets` is never used, so that 0 can mean none.
const no_sheet: u32 = 0

// Some of a page's words.
type WordSet { bits: [u64; page_size / 64] = [0; page_size / 64] }

// One slot stored all of the crowd's quick words, no later than `stored`. `loads` counts each
// slot's loads in this round.
type Crowd {
  stored: Stamp = before_all,
  shared_words: u16 = 0,
  round_loads: u16 = 0,
  has_sheets: Bool = false,
  loads: [u8; sheet_slots] = [0; sheet_slots],
  sheets: [u32; sheet_slots] = [no_sheet; sheet_slots],
}

// A Trace and its slot. With a Trace as a field, this would take 24 bytes and not 16.
type Load { mark: Mark, held: Held, slot: Slot }

// Each list is one word's, and is sorted by slot. `spare` has the positions of those that no word
// is using, which are empty. If a slot has a word's load both in a list and on a sheet, the sheet's
// is the later. Marks wait in `queue` while their places on the sheets are fetched.
pub type Readers {
  pub readonly word_count: Int = 0,
  lists: List<List<Load>> = [],
  spare: List<ListId> = [],
  crowds: List<Crowd> = [],
  sheets: List<Mark> = List.filled(page_size, blank),
  queue: Queue = Queue.new(),

  // These are all that a quick load reads, and are kept dense. Each crowd has a set of its shared
  // words. Each slot has its sheet for each crowd whose `stored` it's known to come after.
  quick_words: List<WordSet> = [],
  quick_sheets: List<List<u32>> = [],
}

pub fn Readers.new() -> Readers { Readers {} }

pub fn Readers.add_crowd(edit self) -> CrowdId {
  @quick_words.push(WordSet {})
  @crowds.push(Crowd {})
  CrowdId(@crowds.size - 1)
}

// Records a load whose mark is plain, if its word is shared and it plainly can't race. Otherwise
// this returns false, and does nothing.
pub inline fn Readers.try_quickly(
  edit self,
  crowd: CrowdId,
  word: Word,
  slot: Slot,
  mark: Mark,
) -> Bool {
  sheet = @quick_sheet(crowd, slot)
  sheet != no_sheet
    and @quick_words[crowd].has(word)
    and @queue.try_push(@sheets, position(sheet, word), mark)
}

// Notes that a word has become shared. `stored` is the stamp of its last store.
pub fn Readers.share(edit self, id: CrowdId, word: Word, stored: Stamp) {
  @word_count += 1
  edit crowd = @crowds[id]
  crowd.shared_words += 1

  is_same_writer = slot_of(stored) == slot_of(crowd.stored)
  if stored != before_all and (not is_same_writer or stored > crowd.stored) {
    if not is_same_writer and crowd.stored != before_all and not @quick_words[id].is_empty() {
      return
    }

    crowd.stored = stored
    for edit sheets in @quick_sheets {
      if id < sheets.size { sheets[id] = no_sheet }
    }
  }

  @quick_words[id].add(word)
}

// Records a slot's last load of a shared word, and returns the word's list if it has one.
pub fn Readers.put(
  edit self,
  crowd: CrowdId,
  word: Word,
  list: ListId?,
  slot: Slot,
  trace: Trace,
) -> ListId? {
  if slot < sheet_slots and @crowds[crowd].sheets[slot] != no_sheet {
    @enqueue(
      @crowds[crowd].sheets[slot],
      word,
      if is_plain(trace.mark) { trace.mark } else { blank },
    )
    if is_plain(trace.mark) { return list }
  }

  id = list else @add_list()
  put_load(edit @lists[id], Load { mark: trace.mark, held: trace.held, slot })
  id
}

// Counts a load of any word of the crowd's page. Its slot gets a sheet once it has earned one, and
// may use that quickly once it comes after the stores.
pub fn Readers.count_load(edit self, id: CrowdId, clock: Clock) {
  slot = slot_of(clock.now)
  if slot >= sheet_slots or @quick_sheet(id, slot) != no_sheet { return }

  edit crowd = @crowds[id]
  if not crowd.has_sheets or crowd.sheets[slot] == no_sheet {
    if not crowd.earns_sheet(slot) { return }
    (crowd.sheets[slot], crowd.has_sheets) = (u32(@sheets.size / page_size), true)
    @sheets.grow_by(page_size, blank)
  }

  // In the epoch of its own store, a thread's load isn't recorded at all.
  if clock.covers(crowd.stored) and clock.now != crowd.stored {
    @quick_sheets.grow_to(Int(slot) + 1, [])
    @quick_sheets[slot].grow_to(Int(id) + 1, no_sheet)
    @quick_sheets[slot][id] = crowd.sheets[slot]
  }
}

// Forgets a shared word's loads, and visits them in the order of their slots.
pub fn Readers.unshare(edit self, crowd: CrowdId, word: Word, list: ListId?, visit: fn(Trace)) {
  @word_count -= 1
  @crowds[crowd].shared_words -= 1
  @crowds[crowd].round_loads = round_size
  @quick_words[crowd].remove(word)

  id = list else @add_list()
  if @crowds[crowd].has_sheets { @move_to_list(crowd, word, id) }
  for load in @lists[id] { visit(load.trace()) }
  @lists[id].clear()
  @spare.push(id)
}

// Visits every load that isn't on a sheet, which includes all those that aren't plain.
pub fn Readers.each_listed(self, visit: fn(Trace)) {
  for loads in @lists {
    for load in loads { visit(load.trace()) }
  }
}

fn Readers.add_list(edit self) -> ListId {
  if @spare.pop() is some(list) { return list }
  @lists.push([])
  ListId(@lists.size - 1)
}

fn Readers.move_to_list(edit self, crowd: CrowdId, word: Word, list: ListId) {
  @flush()
  for slot, sheet in @crowds[crowd].sheets {
    if sheet == no_sheet { continue }
    mark = replace(edit @sheets[position(sheet, word)], blank)
    if mark != blank {
      put_load(edit @lists[list], Load { mark, held: no_locks, slot: Slot(slot) })
    }
  }
}

inline fn Readers.quick_sheet(self, crowd: CrowdId, slot: Slot) -> u32 {
  sheets = @quick_sheets.get(slot) else return no_sheet
  sheets.get(crowd) else no_sheet
}

fn Readers.enqueue(edit self, sheet: u32, word: Word, mark: Mark) {
  while not @queue.try_push(@sheets, position(sheet, word), mark) { @flush() }
}

fn Readers.flush(edit self) {
  edit sheets = @sheets[..]
  @queue.drain((at, mark) => { sheets[at] = mark })
}

// Counts a load by a slot that has no sheet.
fn Crowd.earns_sheet(edit self, slot: Slot) -> Bool {
  if @round_loads == round_size { (@round_loads, @loads) = (0, [0; sheet_slots]) }
  @round_loads += 1
  if @loads[slot] < min_loads_in_round { @loads[slot] += 1 }
  @loads[slot] == min_loads_in_round and @shared_words >= min_shared_words
}

fn position(sheet: u32, word: Word) -> Size { Int(sheet) * page_size + word_in_page(word) }

fn Load.trace(self) -> Trace { Trace { mark: @mark, held: @held } }

fn put_load(edit loads: List<Load>, load: Load) {
  at = position_for(loads, load.slot)
  if loads.get(at)?.slot == load.slot { loads[at] = load } else { loads.insert(at, load) }
}

// Returns where a slot's load is, or where it belongs.
fn position_for(loads: [Load], slot: Slot) -> Int {
  first = loads.first() else return 0

  // Workers that were started together have consecutive slots, so this usually saves the search.
  guess = Int(slot) - first.slot
  if loads.get(guess)?.slot == slot { return guess }

  loads.partition_point(load => load.slot < slot)
}

fn WordSet.has(self, word: Word) -> Bool {
  (@bits[word_in_page(word) / 64] >> (word % 64)) & 1 != 0
}

fn WordSet.add(edit self, word: Word) { @bits[word_in_page(word) / 64] |= u64(1) << (word % 64) }

fn WordSet.remove(edit self, word: Word) {
  @bits[word_in_page(word) / 64] &= ~(u64(1) << (word % 64))
}

fn WordSet.is_empty(self) -> Bool { @bits.all(chunk => chunk == 0) }
