// Decides which slots get a sheet for a page, and when the page loses them. Only time and memory
// depend on this, since core/readers.stet keeps the same loads whatever is decided.
//
// A sheet makes a slot's loads of a page quick, but takes 2 KB. So a slot gets one if:
// 1. It's one of the first `sheet_slots`.
// 2. The page is being read as a table. It has `min_shared_words`, and the slot has made its share
//    of a round of the page's loads, in which no shared word was stored to or freed.
// 3. The sheet is paid for. The first `ample_sheets` cost nothing. After those, the slot has to
//    have enough loads in the page's lists that the sheet doesn't take much more memory than they
//    do.
//
// A page loses all of its sheets once it has no shared words. If there are more than
// `ample_sheets`, it also loses them once one of their slots has too few loads left in its lists.
import ./clock { Slot }
import ./pages { page_size }
import ./word_set { WordSet }

pub const sheet_slots = 128

pub const min_shared_words = 32
const round_size = 1024
pub const min_loads_in_round = round_size / sheet_slots

// These take 1 MB.
pub const ample_sheets = 512

// At this price, a sheet starts at no more than 64 bytes for each listed load.
pub const min_listed_for_sheet = 32

// A page whose words average no more readers than this is more likely dealt out than read by all.
// There the listed loads have to take as much memory as the sheet would.
pub const few_readers = 3
pub const min_listed_if_dealt = page_size / 2

pub const min_listed_to_keep = min_listed_for_sheet / 2

// A page's latest loads by slots that have no sheet. Each slot's are only counted up to its share.
pub type Round { size: u16 = 0, loads: [u8; sheet_slots] = [0; sheet_slots] }

// How many loads each slot has in the lists of a page's words.
pub type Listed { counts: [u16; sheet_slots] = [0; sheet_slots] }

// Whether a slot should get a sheet, once its load has been counted in the round. `sheet_count` is
// how many are in use, on all pages.
pub inline fn earns_sheet(
  slot: Slot,
  round: Round,
  listed: Listed,
  shared_words: WordSet,
  sheet_count: Int,
) -> Bool {
  round.loads[slot] == min_loads_in_round
    and shared_words.count() >= min_shared_words
    and (sheet_count < ample_sheets or listed.pays_for_sheet(slot, shared_words))
}

// Whether stores and frees have left a page with sheets that it shouldn't keep.
pub inline fn wastes_sheets(
  listed: Listed,
  shared_words: WordSet,
  sheet_count: Int,
  has_sheet: fn(Int) -> Bool,
) -> Bool {
  if shared_words.is_empty() { return true }
  if sheet_count <= ample_sheets { return false }

  for slot, count in listed.counts {
    if has_sheet(slot) and count < min_listed_to_keep { return true }
  }

  false
}

pub fn Round.new() -> Round { Round {} }

pub inline fn Round.count_load(edit self, slot: Slot) {
  if @size == round_size { (@size, @loads) = (0, [0; sheet_slots]) }
  @size += 1
  if @loads[slot] < min_loads_in_round { @loads[slot] += 1 }
}

// Has the next load start a new round. This only marks the round as full, since a run of stores
// would otherwise clear the counts over and over.
pub inline fn Round.end(edit self) { @size = round_size }

pub fn Listed.new() -> Listed { Listed {} }

pub inline fn Listed.add(edit self, slot: Slot) {
  if slot < sheet_slots { @counts[slot] += 1 }
}

pub inline fn Listed.remove(edit self, slot: Slot) {
  if slot < sheet_slots { @counts[slot] -= 1 }
}

fn Listed.pays_for_sheet(self, slot: Slot, shared_words: WordSet) -> Bool {
  if @counts[slot] >= min_listed_if_dealt { return true }
  @counts[slot] >= min_listed_for_sheet
    and @counts.sum(count => Int(count)) > few_readers * shared_words.count()
}
