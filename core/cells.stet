// Holds two marks for each word of the pages in use: its last store, and its last load since then.
//
// Most of a large program's marks aren't in the processor's cache. So an access that's known not to
// race only asks for its mark to be fetched, and waits in a queue until many can be written at
// once.
import ./findings { Kind, Word }
import ./marks {
  Mark, Marks, Trace, blank, has_same_epoch, is_bare, is_locked, is_packed, survives,
}
import ./pages { page_size, word_in_page }
import ./queue { Queue }
import ./sites { Held, Survivors, no_locks }

// Pages are numbered in the order that they're first used.
pub type PageId = u32

const marks_per_page = 2 * page_size

// The position of a page's first mark.
pub type PageStart = Int where 0 <= it < marks_per_page << 32

// The pages lie end to end in `marks`. One that has had a locked mark also has a block of `locks`,
// with an item for each mark, and `lock_blocks` says which.
pub type Cells {
  marks: List<Mark> = [],
  locks: List<Held> = [],
  lock_blocks: List<u32?> = [],
  queue: Queue = Queue.new(),
}
  claim @marks.size == @lock_blocks.size * marks_per_page
  claim every (at, mark) in @queue.pending { at < @marks.size and is_bare(mark) }

pub spec fn Cells.page_count(self) -> Int { @lock_blocks.size }

// The mark that a position will have once the queue has been emptied.
pub spec fn Cells.settled(self, at: Size) -> Mark {
  replayed(@marks.get(at) else blank, at, @queue.pending)
}

// Whether the queue has nothing for the word that this position belongs to.
pub spec fn Cells.is_quiet(self, at: Size) -> Bool {
  every (target, _) in @queue.pending { target / 2 != at / 2 }
}

pub spec fn Cells.has_enqueued(self, at: Size, mark: Mark, before: Cells) -> Bool {
  @page_count() == before.page_count() and every other: Size {
    @settled(other) == written(before.settled(other), other, at, mark)
      and (other / 2 == at / 2 or @is_quiet(other) == before.is_quiet(other))
  }
}

// What the mark at a position becomes when a queued access is written. A store clears its word's
// load, and of an epoch's accesses the first is kept.
pub spec fn written(last: Mark, at: Size, target: Size, mark: Mark) -> Mark {
  if at == target {
    return if has_same_epoch(last, mark) { last } else { mark }
  }

  if target % 2 == 0 and at == target + 1 { blank } else { last }
}

spec fn replayed(first: Mark, at: Size, writes: [(Size, Mark)]) -> Mark {
  claim if every (target, _) in writes { target / 2 != at / 2 } { result == first }
  claim if every (_, mark) in writes { is_bare(mark) } {
    result == first or result == blank or is_bare(result)
  }

  (target, mark) = writes.last() else return first
  written(replayed(first, at, writes[..writes.size - 1]), at, target, mark)
}

// Returns where a word's last load or store is. The load comes just after the store.
pub inline fn position(start: PageStart, word: Word, kind: Kind) -> Size {
  start + 2 * word_in_page(word) + Int(kind == :load)
}

// Returns where a word's last store is, and where its last load is.
pub inline fn positions(page: PageId, word: Word) -> (Size, Size) {
  (position(start_of(page), word, :store), position(start_of(page), word, :load))
}

pub inline fn start_of(page: PageId) -> PageStart { Int(page) * marks_per_page }

pub fn Cells.new() -> Cells {
  claim result.page_count() == 0

  Cells {}
}

pub fn Cells.add_page(edit self) -> PageId {
  claim result == (old self).page_count() and @page_count() == result + 1
  claim every at: Size {
    @settled(at) == (old self).settled(at) and @is_quiet(at) == (old self).is_quiet(at)
  }

  claim every at: Size {
    if at >= start_of(result) { @settled(at) == blank and @is_quiet(at) }
  }

  @marks.grow_by(marks_per_page, blank)
  @lock_blocks.push(none)
  PageId(@lock_blocks.size - 1)
}

// Records an access whose mark is bare, and which comes after both of its word's marks. Nothing
// else may be done with that word until `flush` has been called. Returns false, and does nothing,
// if the queue is full.
internal inline fn Cells.try_enqueue(edit self, at: Size, mark: Mark) -> Bool {
  proved require at < @page_count() * marks_per_page and is_bare(mark)
  claim if result { @has_enqueued(at, mark, old self) } else { identical(self, old self) }

  @queue.try_push(@marks, at, mark)
}

// Starts to fetch a mark, the next few and their locks.
pub inline fn Cells.prefetch(self, at: Size) {
  @marks.prefetch(at)
  @marks.prefetch(at + 7)
  if @lock_blocks[at / marks_per_page] is some(block) { @locks.prefetch(lock_position(block, at)) }
}

// Loads and stores take the same steps here, so that there's no branch to guess. Each clears the
// word's last load, which a load then writes again. Of an epoch's accesses the first is kept.
pub fn Cells.flush(edit self) {
  claim @page_count() == (old self).page_count()
  claim every at: Size { @settled(at) == (old self).settled(at) and @is_quiet(at) }

  spec first = @marks
  spec writes = @queue.pending
  spec var done = 0
  edit marks = @marks[..]
  @queue.drain((at, mark) => {
    invariant every other, now in marks { now == replayed(first[other], other, writes[..done]) }

    prove (at, mark) == writes[done]
    prove at | 1 == if at % 2 == 0 { at + 1 } else { at }
    spec done += 1
    last = marks[at]
    marks[at | 1] = blank
    marks[at] = if has_same_epoch(last, mark) { last } else { mark }
  })
}

pub fn Cells.mark(self, at: Size) -> Mark {
  claim if @is_quiet(at) { result == @settled(at) }

  @marks[at]
}

// Returns a word's last store, and its last load since then.
pub inline fn Cells.word(self, store_at: Size) -> (Mark, Mark) {
  claim if @is_quiet(store_at) and store_at % 2 == 0 {
    result.0 == @settled(store_at)
      and result.1
        == if has_same_epoch(result.0, @settled(store_at + 1)) and is_packed(result.0) {
          blank
        } else {
          @settled(store_at + 1)
        }
  }

  (store, load) = (@marks[store_at], @marks[store_at + 1])

  // A store stands for the loads that follow it in its epoch, but the queue writes them anyway.
  (store, if has_same_epoch(store, load) and is_packed(store) { blank } else { load })
}

pub fn Cells.trace(self, at: Size) -> Trace {
  claim if @is_quiet(at) { result.mark == @settled(at) }

  mark = @marks[at]
  if not is_locked(mark) { return Trace { mark } }
  block = @lock_blocks[at / marks_per_page] else panic("a locked mark's page has a block")
  Trace { mark, held: @locks[lock_position(block, at)] }
}

internal inline fn Cells.put(edit self, at: Size, trace: Trace) {
  proved require @is_quiet(at)
  claim @page_count() == (old self).page_count()
  claim every other: Size {
    @settled(other) == (if other == at { trace.mark } else { (old self).settled(other) })
      and @is_quiet(other) == (old self).is_quiet(other)
  }

  @marks[at] = trace.mark
  if not is_locked(trace.mark) { return }
  block = @lock_blocks[at / marks_per_page] else @add_lock_block(at / marks_per_page)
  @locks[lock_position(block, at)] = trace.held
}

// Saves every spilled mark's site from the next sweep.
internal fn Cells.keep_marks(self, marks: Marks, edit survivors: Survivors) {
  proved require marks.sites.has_whole_paths(survivors)
  claim marks.sites.has_whole_paths(survivors)
  claim every at: Size { survives(@settled(at), survivors) }

  for mark in @marks { marks.keep(mark, edit survivors) }
}

// This includes the locks of some marks that have been replaced.
pub fn Cells.each_held(self, action: fn(Held)) {
  for held in @locks { action(held) }
}

fn Cells.add_lock_block(edit self, page: Int) -> u32 {
  block = u32(@locks.size / marks_per_page)
  @locks.grow_by(marks_per_page, no_locks)
  @lock_blocks[page] = block
  block
}

fn lock_position(block: u32, at: Size) -> Int { Int(block) * marks_per_page + at % marks_per_page }
