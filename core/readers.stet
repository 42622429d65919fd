// Keeps each slot's last load of the words that unordered threads are loading.
//
// A few such loads go in a list for each word. But a slot that keeps loading a page's shared words
// gets a sheet, which has a mark for each word of that page. A sheet's mark is half the size, and
// can be written without reading anything that's likely to be out of the processor's cache.
import ./clock { Clock, Slot, Stamp, before_all, slot_of }
import ./findings { Word }
import ./marks { Mark, Trace, blank, is_plain }
import ./pages { page_size, word_in_page }
import ./sites { Held, no_locks }

// A page that has had a shared word has a crowd.
pub type CrowdId = u32

pub type ListId = u32

// Higher slots only use the lists.
const sheet_slots = 128

// A sheet takes 2 KB, so a slot only gets one for a page with this many shared words, and only if
// it makes its share of a round of the page's loads, with no shared word stored to.
const min_shared_words = 32
const round_size = 1024
const min_loads_in_round = round_size / sheet_slots

// The first sheet in `sheets` is never used, so that 0 can mean none.
const no_sheet: u32 = 0

const queue_size = 64

type Bits<n> { words: [u64; n] = [0; n] }

// A load of one of `quick_words` by one of `quick_slots` can't race, and goes on that slot's sheet.
// Those words are shared, and one slot stored them all, no later than `stored`. Those slots have
// sheets, and come after `stored`.
type Shortcut {
  quick_words: Bits<page_size / 64> = Bits {},
  quick_slots: Bits<sheet_slots / 64> = Bits {},
  stored: Stamp = before_all,
  shared_words: u16 = 0,
  round_loads: u16 = 0,
  has_sheets: Bool = false,
}

type Crowd {
  sheets: [u32; sheet_slots] = [no_sheet; sheet_slots],
  loads: [u8; sheet_slots] = [0; sheet_slots],
}

// A Trace and its slot. With a Trace as a field, this would take 24 bytes and not 16.
type Load { mark: Mark, held: Held, slot: Slot }

type Pending { at: Size = 0, mark: Mark = blank }

// Each list is one word's, and is sorted by slot. `spare` has the positions of those that no word
// is using, which are empty. If a slot has a word's load both in a list and on a sheet, the sheet's
// is the later. Marks wait in `queue` while their places on the sheets are fetched.
pub type Readers {
  pub readonly word_count: Int = 0,
  lists: List<List<Load>> = [],
  spare: List<ListId> = [],
  shortcuts: List<Shortcut> = [],
  crowds: List<Crowd> = [],
  sheets: List<Mark> = List.filled(page_size, blank),
  queued: Int where 0 <= it < queue_size = 0,
  queue: [Pending; queue_size] = [Pending {}; queue_size],
}

pub fn Readers.new() -> Readers { Readers {} }

pub fn Readers.add_crowd(edit self) -> CrowdId {
  @shortcuts.push(Shortcut {})
  @crowds.push(Crowd {})
  CrowdId(@crowds.size - 1)
}

// Records a load whose mark is plain, if the crowd's shortcut applies, and otherwise returns false.
pub inline fn Readers.try_quickly(
  edit self,
  crowd: CrowdId,
  word: Word,
  slot: Slot,
  mark: Mark,
) -> Bool {
  if slot >= sheet_slots { return false }
  shortcut = @shortcuts[crowd]
  if not shortcut.quick_slots.has(slot) or not shortcut.quick_words.has(word_in_page(word)) {
    return false
  }

  @enqueue(@crowds[crowd].sheets[slot], word, mark)
  true
}

// Notes that a word has become shared. `stored` is the stamp of its last store.
pub fn Readers.share(edit self, crowd: CrowdId, word: Word, stored: Stamp) {
  @word_count += 1
  edit shortcut = @shortcuts[crowd]
  shortcut.shared_words += 1

  is_same_writer = slot_of(stored) == slot_of(shortcut.stored)
  if stored != before_all and (not is_same_writer or stored > shortcut.stored) {
    if not is_same_writer
        and shortcut.stored != before_all
        and not shortcut.quick_words.is_empty() {
      return
    }

    shortcut.stored = stored
    shortcut.quick_slots = Bits {}
  }

  shortcut.quick_words.add(word_in_page(word))
}

// Records a slot's last load of a shared word, and returns the word's list if it has one.
pub fn Readers.put(
  edit self,
  crowd: CrowdId,
  word: Word,
  list: ListId?,
  slot: Slot,
  trace: Trace,
) -> ListId? {
  if slot < sheet_slots and @crowds[crowd].sheets[slot] != no_sheet {
    @enqueue(
      @crowds[crowd].sheets[slot],
      word,
      if is_plain(trace.mark) { trace.mark } else { blank },
    )
    if is_plain(trace.mark) { return list }
  }

  id = list else @add_list()
  put_load(edit @lists[id], Load { mark: trace.mark, held: trace.held, slot })
  id
}

// Counts a load of any word of the crowd's page, and gives its slot a sheet and the shortcut when
// it qualifies for them.
pub fn Readers.count_load(edit self, id: CrowdId, clock: Clock) {
  slot = slot_of(clock.now)
  edit shortcut = @shortcuts[id]
  if slot >= sheet_slots or shortcut.quick_slots.has(slot) { return }

  edit crowd = @crowds[id]
  if crowd.sheets[slot] == no_sheet {
    if shortcut.round_loads == round_size {
      (shortcut.round_loads, crowd.loads) = (0, [0; sheet_slots])
    }

    shortcut.round_loads += 1
    if crowd.loads[slot] < min_loads_in_round { crowd.loads[slot] += 1 }
    if crowd.loads[slot] < min_loads_in_round or shortcut.shared_words < min_shared_words { return }

    crowd.sheets[slot] = u32(@sheets.size / page_size)
    shortcut.has_sheets = true
    @sheets.grow_by(page_size, blank)
  }

  // In the epoch of its own store, a thread's load isn't recorded at all.
  if clock.covers(shortcut.stored) and clock.now != shortcut.stored {
    shortcut.quick_slots.add(slot)
  }
}

// Forgets a shared word's loads, and visits them in the order of their slots.
pub fn Readers.unshare(edit self, crowd: CrowdId, word: Word, list: ListId?, visit: fn(Trace)) {
  @word_count -= 1
  edit shortcut = @shortcuts[crowd]
  shortcut.shared_words -= 1
  shortcut.round_loads = round_size
  shortcut.quick_words.remove(word_in_page(word))

  id = list else @add_list()
  if @shortcuts[crowd].has_sheets { @move_to_list(crowd, word, id) }
  for load in @lists[id] { visit(load.trace()) }
  @lists[id].clear()
  @spare.push(id)
}

// Visits every load that isn't on a sheet, which includes all those that aren't plain.
pub fn Readers.each_listed(self, visit: fn(Trace)) {
  for loads in @lists {
    for load in loads { visit(load.trace()) }
  }
}

fn Readers.add_list(edit self) -> ListId {
  if @spare.pop() is some(list) { return list }
  @lists.push([])
  ListId(@lists.size - 1)
}

fn Readers.move_to_list(edit self, crowd: CrowdId, word: Word, list: ListId) {
  @write_queue(@queued)
  for slot, sheet in @crowds[crowd].sheets {
    if sheet == no_sheet { continue }
    mark = replace(edit @sheets[position(sheet, word)], blank)
    if mark != blank {
      put_load(edit @lists[list], Load { mark, held: no_locks, slot: Slot(slot) })
    }
  }
}

inline fn Readers.enqueue(edit self, sheet: u32, word: Word, mark: Mark) {
  at = position(sheet, word)
  @sheets.prefetch(at)
  @queue[@queued] = Pending { at, mark }
  if @queued == queue_size - 1 { @write_queue(queue_size) } else { @queued += 1 }
}

fn Readers.write_queue(edit self, count: Int) {
  edit sheets = @sheets[..]
  for pending in @queue[..count] { sheets[pending.at] = pending.mark }
  @queued = 0
}

fn position(sheet: u32, word: Word) -> Size { Int(sheet) * page_size + word_in_page(word) }

fn Load.trace(self) -> Trace { Trace { mark: @mark, held: @held } }

fn put_load(edit loads: List<Load>, load: Load) {
  at = position_for(loads, load.slot)
  if loads.get(at)?.slot == load.slot { loads[at] = load } else { loads.insert(at, load) }
}

// Returns where a slot's load is, or where it belongs.
fn position_for(loads: [Load], slot: Slot) -> Int {
  first = loads.first() else return 0

  // Workers that were started together have consecutive slots, so this usually saves the search.
  guess = Int(slot) - first.slot
  if loads.get(guess)?.slot == slot { return guess }

  loads.partition_point(load => load.slot < slot)
}

fn Bits.has(self, i: Size) -> Bool { (@words[i >> 6] >> (i & 63)) & 1 != 0 }

fn Bits.add(edit self, i: Size) { @words[i >> 6] |= u64(1) << (i & 63) }

fn Bits.remove(edit self, i: Size) { @words[i >> 6] &= ~(u64(1) << (i & 63)) }

fn Bits.is_empty(self) -> Bool { @words.all(word => word == 0) }
