// Holds two marks for each word of the pages in use: its last store, and its last load since then.
//
// Most of a large program's marks aren't in the processor's cache. So an access that's known not to
// race only asks for its mark to be fetched, and waits in a queue until many can be written at
// once.
import ./findings { Kind, Word }
import ./marks { Mark, Trace, blank, has_same_epoch, is_locked, is_packed }
import ./pages { page_size, word_in_page }
import ./queue { Queue }
import ./sites { Held, no_locks }

// Pages are numbered in the order that they're first used.
pub type PageId = u32

const marks_per_page = 2 * page_size

// The position of a page's first mark.
pub type PageStart = Int where 0 <= it < marks_per_page << 32

// The pages lie end to end in `marks`. One that has had a locked mark also has a block of `locks`,
// with an item for each mark, and `lock_blocks` says which.
pub type Cells {
  marks: List<Mark> = [],
  locks: List<Held> = [],
  lock_blocks: List<u32?> = [],
  queue: Queue = Queue.new(),
}

// Returns where a word's last load or store is. The load comes just after the store.
pub inline fn position(start: PageStart, word: Word, kind: Kind) -> Size {
  start + 2 * word_in_page(word) + Int(kind == :load)
}

// Returns where a word's last store is, and where its last load is.
pub inline fn positions(page: PageId, word: Word) -> (Size, Size) {
  (position(start_of(page), word, :store), position(start_of(page), word, :load))
}

pub inline fn start_of(page: PageId) -> PageStart { Int(page) * marks_per_page }

pub fn Cells.new() -> Cells { Cells {} }

pub fn Cells.add_page(edit self) -> PageId {
  @marks.grow_by(marks_per_page, blank)
  @lock_blocks.push(none)
  PageId(@lock_blocks.size - 1)
}

// Records an access whose mark is plain, and which comes after both of its word's marks. Nothing
// else may be done with that word until `flush` has been called. Returns false, and does nothing,
// if the queue is full.
pub inline fn Cells.try_enqueue(edit self, at: Size, mark: Mark) -> Bool {
  @queue.try_push(@marks, at, mark)
}

// Starts to fetch a mark, the next few and their locks.
pub inline fn Cells.prefetch(self, at: Size) {
  @marks.prefetch(at)
  @marks.prefetch(at + 7)
  if @lock_blocks[at / marks_per_page] is some(block) { @locks.prefetch(lock_position(block, at)) }
}

// Loads and stores take the same steps here, so that there's no branch to guess. Each clears the
// word's last load, which a load then writes again. Of an epoch's accesses the first is kept.
pub fn Cells.flush(edit self) {
  edit marks = @marks[..]
  @queue.drain((at, mark) => {
    last = marks[at]
    marks[at | 1] = blank
    marks[at] = if has_same_epoch(last, mark) { last } else { mark }
  })
}

pub fn Cells.mark(self, at: Size) -> Mark { @marks[at] }

// Returns a word's last store, and its last load since then.
pub inline fn Cells.word(self, store_at: Size) -> (Mark, Mark) {
  (store, load) = (@marks[store_at], @marks[store_at + 1])

  // A store stands for the loads that follow it in its epoch, but the queue writes them anyway.
  (store, if has_same_epoch(store, load) and is_packed(store) { blank } else { load })
}

pub fn Cells.trace(self, at: Size) -> Trace {
  mark = @marks[at]
  if not is_locked(mark) { return Trace { mark } }
  block = @lock_blocks[at / marks_per_page] else panic("a locked mark's page has a block")
  Trace { mark, held: @locks[lock_position(block, at)] }
}

pub inline fn Cells.put(edit self, at: Size, trace: Trace) {
  @marks[at] = trace.mark
  if not is_locked(trace.mark) { return }
  block = @lock_blocks[at / marks_per_page] else @add_lock_block(at / marks_per_page)
  @locks[lock_position(block, at)] = trace.held
}

pub fn Cells.each_mark(self, visit: fn(Mark)) {
  for mark in @marks { visit(mark) }
}

// This includes the locks of some marks that have been replaced.
pub fn Cells.each_held(self, visit: fn(Held)) {
  for held in @locks { visit(held) }
}

fn Cells.add_lock_block(edit self, page: Int) -> u32 {
  block = u32(@locks.size / marks_per_page)
  @locks.grow_by(marks_per_page, no_locks)
  @lock_blocks[page] = block
  block
}

fn lock_position(block: u32, at: Size) -> Int { Int(block) * marks_per_page + at % marks_per_page }
