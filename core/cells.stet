// Holds two marks for each word of the pages in use: its last store, and its last load since then.
import ./findings { Word }
import ./marks { Mark, Trace, blank, is_locked }
import ./pages { page_size, word_in_page }
import ./sites { Held, no_locks }

// Pages are numbered in the order that they're first used.
pub type PageId = u32

const marks_per_page = 2 * page_size

// The pages lie end to end in `marks`. One that has had a locked mark also has a block of `locks`,
// with an item for each mark, and `lock_blocks` says which.
pub type Cells { marks: List<Mark> = [], locks: List<Held> = [], lock_blocks: List<u32?> = [] }

// Where a word's marks are.
pub fn store_position(page: PageId, word: Word) -> Size {
  Int(page) * marks_per_page + 2 * word_in_page(word)
}

pub fn load_position(page: PageId, word: Word) -> Size { store_position(page, word) + 1 }

pub fn Cells.new() -> Cells { Cells {} }

pub fn Cells.add_page(edit self) -> PageId {
  @marks.grow_by(marks_per_page, blank)
  @lock_blocks.push(none)
  PageId(@lock_blocks.size - 1)
}

pub fn Cells.mark(self, at: Size) -> Mark { @marks[at] }

pub fn Cells.trace(self, at: Size) -> Trace {
  mark = @marks[at]
  if not is_locked(mark) { return Trace { mark } }
  block = @lock_blocks[at / marks_per_page] else panic("a locked mark's page has a block")
  Trace { mark, held: @locks[lock_position(block, at)] }
}

pub inline fn Cells.put(edit self, at: Size, trace: Trace) {
  @marks[at] = trace.mark
  if not is_locked(trace.mark) { return }
  block = @lock_blocks[at / marks_per_page] else @add_lock_block(at / marks_per_page)
  @locks[lock_position(block, at)] = trace.held
}

pub fn Cells.each_mark(self, visit: fn(Mark)) {
  for mark in @marks { visit(mark) }
}

// This includes the locks of some marks that have been replaced.
pub fn Cells.each_held(self, visit: fn(Held)) {
  for held in @locks { visit(held) }
}

fn Cells.add_lock_block(edit self, page: Int) -> u32 {
  block = u32(@locks.size / marks_per_page)
  @locks.grow_by(marks_per_page, no_locks)
  @lock_blocks[page] = block
  block
}

fn lock_position(block: u32, at: Size) -> Int { Int(block) * marks_per_page + at % marks_per_page }
