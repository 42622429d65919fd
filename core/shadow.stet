// Remembers enough of each word's accesses to find its first race, by the rules of FastTrack
// (Flanagan and Freund, 2009).
//
// Until a word has a race, its stores are in a chain, so the last stands for them all: whatever
// races with an earlier one races with the last too. In the same way a store stands for the loads
// before it, and a load for those that it comes after. So a word only needs more than one load when
// threads load it with nothing to order them.
import ./cells { Cells, PageId, load_position, store_position }
import ./clock { Clock, slot_of }
import ./findings { Kind, Word }
import ./marks { Marks, Trace, blank, is_shared, list_of, shared_mark, spilled_site }
import ./pages { PageTable }
import ./readers { Readers }
import ./sites { Held, Site, no_site }

// An earlier access that the current one races with.
pub data Rival { kind: Kind, trace: Trace }

pub type Shadow {
  pages: PageTable<PageId?> = PageTable.new(none),
  cells: Cells = Cells.new(),
  readers: Readers = Readers.new(),
}

pub fn Shadow.new() -> Shadow { Shadow {} }

// Records a load by the thread whose clock is given, and adds what it races with to `rivals`.
pub fn Shadow.load(
  edit self,
  word: Word,
  trace: Trace,
  clock: Clock,
  marks: Marks,
  edit rivals: List<Rival>,
) {
  // A load never races with a load, or with anything that's ordered before it.
  tested claim every rival in rivals {
    (old rivals).has(rival)
      or (rival.kind == :store and not clock.covers(marks.stamp(rival.trace.mark)))
  }

  page = @page_of(word)
  (store_at, load_at) = (store_position(page, word), load_position(page, word))
  (stored, last_load) = (marks.stamp(@cells.mark(store_at)), @cells.mark(load_at))

  // The thread hasn't handed its clock on since that access, so it stands for this one.
  if stored == clock.now { return }
  if not is_shared(last_load) and marks.stamp(last_load) == clock.now { return }

  if not clock.covers(stored) {
    rivals.push(Rival { kind: :store, trace: @cells.trace(store_at) })
  }

  if is_shared(last_load) {
    @readers.put(list_of(last_load), slot_of(clock.now), trace)
  } else if clock.covers(marks.stamp(last_load)) {
    @cells.put(load_at, trace)
  } else {
    list = @readers.add_list()
    @readers.put(list, slot_of(marks.stamp(last_load)), @cells.trace(load_at))
    @readers.put(list, slot_of(clock.now), trace)
    @cells.put(load_at, Trace { mark: shared_mark(list) })
  }
}

// Records a store, as `load` does a load.
pub fn Shadow.store(
  edit self,
  word: Word,
  trace: Trace,
  clock: Clock,
  marks: Marks,
  edit rivals: List<Rival>,
) {
  tested claim every rival in rivals {
    (old rivals).has(rival) or not clock.covers(marks.stamp(rival.trace.mark))
  }

  page = @page_of(word)
  (store_at, load_at) = (store_position(page, word), load_position(page, word))
  (stored, last_load) = (marks.stamp(@cells.mark(store_at)), @cells.mark(load_at))
  if stored == clock.now and last_load == blank { return }

  if not clock.covers(stored) {
    rivals.push(Rival { kind: :store, trace: @cells.trace(store_at) })
  }

  if is_shared(last_load) {
    @readers.each_in(list_of(last_load), load => {
      if not clock.covers(marks.stamp(load.mark)) {
        rivals.push(Rival { kind: :load, trace: load })
      }
    })

    @readers.remove_list(list_of(last_load))
  } else if not clock.covers(marks.stamp(last_load)) {
    rivals.push(Rival { kind: :load, trace: @cells.trace(load_at) })
  }

  @cells.put(store_at, trace)
  @cells.put(load_at, Trace { mark: blank })
}

// Calls `visit` with the site of every spilled mark, and with `no_site` for each of the others.
pub fn Shadow.each_site(self, visit: fn(Site)) {
  @cells.each_mark(mark => visit(spilled_site(mark) else no_site))
  @readers.each_trace(trace => visit(spilled_site(trace.mark) else no_site))
}

// Calls `visit` with the locks of every packed mark that has any.
pub fn Shadow.each_held(self, visit: fn(Held)) {
  @cells.each_held(visit)
  @readers.each_trace(trace => visit(trace.held))
}

// Returns how many words need more than one timestamp for their loads.
pub fn Shadow.shared_word_count(self) -> Int { @readers.list_count() }

inline fn Shadow.page_of(edit self, word: Word) -> PageId {
  edit entry = @pages.entry(word)
  page = entry else @cells.add_page()
  entry = page
  page
}
