// Remembers enough of each word's accesses to find its first race, by the rules of FastTrack
// (Flanagan and Freund, 2009).
//
// Until a word has a race, its stores are in a chain, so the last stands for them all: whatever
// races with an earlier one races with the last too. In the same way a store stands for the loads
// before it, and a load for those that it comes after. So a word only needs more than one load when
// threads load it with nothing to order them.
//
// Most pages are only used by one thread, which owns them. A page's owner comes after all of its
// marks, so the owner's accesses can't race, and are recorded without a look at the word.
import ./cells { Cells, PageId, position, positions, start_of }
import ./clock { Clock, Slot, slot_of }
import ./findings { Kind, Word }
import ./marks {
  Mark, Marks, Trace, blank, has_same_epoch, is_own_past, is_packed, is_plainly_before, is_plain,
  is_shared, list_of, shared_mark,
}
import ./pages { PageTable, page_size }
import ./readers { CrowdId, Readers }
import ./recent { RecentPages }
import ./sites { Held, Survivors }

// An earlier access that the current one races with.
pub data Rival { kind: Kind, trace: Trace }

// A page's role is its owner's slot, or one of these, or `first_crowd` more than its crowd.
const unused: u32 = 1 << 16
const unowned: u32 = unused + 1
const first_crowd: u32 = unused + 2

// What the quick path needs to know about a page. Its `id` means nothing while it's unused.
type Entry { id: PageId = 0, role: u32 = unused }

// A slot that has made `patience` accesses in a row to a page tries to own it. That takes a look at
// every word, so after a failure the next try has to wait longer.
type Streak { slot: Slot = 0, length: u16 = 0, patience: u16 = min_patience }

const min_patience = 24
const max_patience = 1024

// A page keeps its crowd even while it has an owner, and so no shared words.
type Page { streak: Streak = Streak {}, crowd: CrowdId? = none }

pub type Shadow {
  recent: RecentPages = RecentPages.new(),
  entries: PageTable<Entry> = PageTable.new(Entry {}),
  pages: List<Page> = [],
  cells: Cells = Cells.new(),
  readers: Readers = Readers.new(),
}

pub fn Shadow.new() -> Shadow { Shadow {} }

// Records an access whose mark is plain, if it's quick to see that it can't race. Otherwise this
// returns false, and does nothing.
pub inline fn Shadow.try_quickly(
  edit self,
  kind: Kind,
  word: Word,
  slot: Slot,
  mark: Mark,
) -> Bool {
  start = @recent.start(word, slot) else {
    entry = @entries.cached_entry(word) else return false
    if entry.role != slot {
      return kind == :load
        and entry.role >= first_crowd
        and @readers.try_quickly(entry.role - first_crowd, word, slot, mark)
    }

    @recent.remember(word, slot, start_of(entry.id))
    start_of(entry.id)
  }

  @cells.try_enqueue(position(start, word, kind), mark)
}

// Records an access whose mark is packed, if its page has no owner and the word's marks plainly
// come before it. Otherwise this returns false, and does nothing.
pub inline fn Shadow.try_in_order(
  edit self,
  kind: Kind,
  word: Word,
  trace: Trace,
  clock: Clock,
) -> Bool {
  entry = @entries.cached_entry(word) else return false
  if entry.role < unowned { return false }

  (store_at, load_at) = positions(entry.id, word)
  (store, load) = @cells.word(store_at)
  if not is_plainly_before(store, clock) or not is_plainly_before(load, clock) { return false }

  has_stored = has_same_epoch(store, trace.mark)
  if kind == :load {
    if not has_stored and not has_same_epoch(load, trace.mark) { @cells.put(load_at, trace) }
  } else if not has_stored or load != blank {
    @cells.put(store_at, trace)
    @cells.put(load_at, Trace { mark: blank })
  }

  true
}

// Starts to fetch a word's marks, and empties the queue in the meantime.
pub fn Shadow.prepare_for(edit self, word: Word) {
  if @entries.cached_entry(word) is some(entry) and entry.role != unused {
    @cells.prefetch(position(start_of(entry.id), word, :store))
  }

  @cells.flush()
}

// Records a load by the thread whose clock is given, and adds what it races with to `rivals`.
pub inline fn Shadow.load(
  edit self,
  word: Word,
  trace: Trace,
  clock: Clock,
  marks: Marks,
  edit rivals: List<Rival>,
) {
  // A load never races with a load, or with anything that's ordered before it.
  claim every rival in rivals {
    (old rivals).has(rival)
      or (rival.kind == :store and not clock.covers(marks.stamp(rival.trace.mark)))
  }

  page = @enter_page(:load, word, trace.mark, clock, marks) else return
  (store_at, load_at) = positions(page, word)
  (last_store, last_load) = @cells.word(store_at)
  if @pages[page].crowd is some(crowd) { @readers.count_load(crowd, clock) }
  stored = marks.stamp(last_store)

  // The thread hasn't handed its clock on since that access, so it stands for this one.
  if stored == clock.now { return }
  if not is_shared(last_load) and marks.stamp(last_load) == clock.now { return }

  if not clock.covers(stored) {
    rivals.push(Rival { kind: :store, trace: @cells.trace(store_at) })
  }

  if not is_shared(last_load) and clock.covers(marks.stamp(last_load)) {
    @cells.put(load_at, trace)
  } else {
    @add_shared_load(page, word, trace, marks)
  }
}

// Records a store, as `load` does a load.
pub inline fn Shadow.store(
  edit self,
  word: Word,
  trace: Trace,
  clock: Clock,
  marks: Marks,
  edit rivals: List<Rival>,
) {
  claim every rival in rivals {
    (old rivals).has(rival) or not clock.covers(marks.stamp(rival.trace.mark))
  }

  page = @enter_page(:store, word, trace.mark, clock, marks) else return
  (store_at, load_at) = positions(page, word)
  (last_store, last_load) = @cells.word(store_at)
  stored = marks.stamp(last_store)
  if stored == clock.now and last_load == blank { return }

  if not clock.covers(stored) {
    rivals.push(Rival { kind: :store, trace: @cells.trace(store_at) })
  }

  if is_shared(last_load) {
    crowd = @pages[page].crowd else panic("a shared word's page has a crowd")
    @readers.unshare(crowd, word, list_of(last_load), clock, marks, edit rivals)
  } else if not clock.covers(marks.stamp(last_load)) {
    rivals.push(Rival { kind: :load, trace: @cells.trace(load_at) })
  }

  @cells.put(store_at, trace)
  @cells.put(load_at, Trace { mark: blank })
}

// Saves every spilled mark's site from the next sweep.
pub fn Shadow.keep_marks(self, marks: Marks, edit survivors: Survivors) {
  proved require marks.sites.has_whole_paths(survivors)
  claim marks.sites.has_whole_paths(survivors)

  @cells.keep_marks(marks, edit survivors)
  @readers.keep_marks(marks, edit survivors)
}

// Calls `visit` with the locks of every packed mark that has any.
pub fn Shadow.each_held(self, visit: fn(Held)) {
  @cells.each_held(visit)
  @readers.each_listed(trace => visit(trace.held))
}

// Returns how many words need more than one timestamp for their loads.
pub fn Shadow.shared_word_count(self) -> Int { @readers.word_count }

// Settles who owns a word's page, and returns the page with none of its accesses in the queue. If
// this access could join the queue, it does, and the result is none.
inline fn Shadow.enter_page(
  edit self,
  kind: Kind,
  word: Word,
  mark: Mark,
  clock: Clock,
  marks: Marks,
) -> PageId? {
  slot = slot_of(clock.now)
  var entry = @entries.entry(word)
  if entry.role == unused {
    entry = Entry { id: @cells.add_page(), role: slot }
    @entries.set(word, entry)
    @pages.push(Page {})
  }

  if entry.role == slot and is_plain(mark) {
    while not @cells.try_enqueue(position(start_of(entry.id), word, kind), mark) { @cells.flush() }
    return none
  }

  if entry.role < unused {
    @cells.flush()
    if entry.role != slot or not is_packed(mark) {
      @recent.forget(word)
      role = if @pages[entry.id].crowd is some(crowd) { first_crowd + crowd } else { unowned }
      @entries.set(word, Entry { ..entry, role })
    }
  } else if is_plain(mark) and @pages[entry.id].streak.extend(slot) {
    if can_own(@cells, entry.id, mark, clock, marks) {
      @entries.set(word, Entry { ..entry, role: slot })
      @pages[entry.id].streak = Streak {}
    }
  }

  entry.id
}

// Records a load that the word's last load doesn't come before, or one of a word that's shared.
fn Shadow.add_shared_load(edit self, page: PageId, word: Word, trace: Trace, marks: Marks) {
  (store_at, load_at) = positions(page, word)
  (last_store, last_load) = @cells.word(store_at)
  crowd = @pages[page].crowd else @add_crowd(word)
  var list = if is_shared(last_load) {
    list_of(last_load)
  } else {
    @readers.share(crowd, word, marks.stamp(last_store))
    @readers.put(crowd, word, none, slot_of(marks.stamp(last_load)), @cells.trace(load_at))
  }

  list = @readers.put(crowd, word, list, slot_of(marks.stamp(trace.mark)), trace)
  @cells.put(load_at, Trace { mark: shared_mark(list) })
}

// Gives a crowd to a word's page, which can't have an owner, since two threads are loading the
// word.
fn Shadow.add_crowd(edit self, word: Word) -> CrowdId {
  crowd = @readers.add_crowd(word)
  entry = @entries.entry(word)
  @entries.set(word, Entry { ..entry, role: first_crowd + crowd })
  @pages[entry.id].crowd = crowd
  crowd
}

// Counts an access, and returns whether its slot should now try to own the page.
inline fn Streak.extend(edit self, slot: Slot) -> Bool {
  @length = if slot == @slot { @length + 1 } else { 1 }
  @slot = slot
  if @length < @patience { return false }

  (@length, @patience) = (0, min(2 * @patience, max_patience))
  true
}

// Whether the queue would do just what `load` and `store` do, for any access to the page by this
// clock's slot, now or later. `now` is a mark that the slot has just made.
fn can_own(cells: Cells, page: PageId, now: Mark, clock: Clock, marks: Marks) -> Bool {
  for n in 0..page_size {
    store_at = position(start_of(page), Word(n), :store)
    if is_own_past(cells.mark(store_at), now) & is_own_past(cells.mark(store_at + 1), now) {
      continue
    }

    (store, load) = cells.word(store_at)
    if is_shared(load) { return false }

    (stored, loaded) = (marks.stamp(store), marks.stamp(load))
    if not clock.covers(stored) or not clock.covers(loaded) { return false }

    // The queue only knows a repeat by its packed epoch, and takes every such store for one.
    if stored == clock.now and (load != blank or not is_packed(store)) { return false }
    if loaded == clock.now and not is_packed(load) { return false }
  }

  true
}
