// Remembers enough of each word's accesses to find its first race, by the rules of FastTrack
// (Flanagan and Freund, 2009).
//
// Until a word has a race, its stores are in a chain, so the last stands for them all: whatever
// races with an earlier one races with the last too. In the same way a store stands for the loads
// before it, and a load for those that it comes after. So a word only needs more than one load when
// threads load it with nothing to order them.
import ./clock { Clock, Slot, Stamp, before_all, slot_of }
import ./findings { Kind, Word }
import ./pages { Pages }
import ./sites { Site, no_site }

// When and where an access happened.
pub data Mark { stamp: Stamp, site: Site }

// An earlier access that the current one races with.
pub data Rival { kind: Kind, mark: Mark }

// A word's last store, and its last load since then. Two Marks would take 32 bytes, and this takes
// 24. While the loads are shared, `loaded` is `shared_loads`, and `load_site` holds the position of
// their list.
type Cell {
  stored: Stamp = before_all,
  loaded: Stamp = before_all,
  store_site: Site = no_site,
  load_site: Site = no_site,
}

// No access has this stamp, since its counter is 0.
const shared_loads: Stamp = 1

// Each of `load_lists` has a word's last load from each slot that has loaded it, sorted by slot.
// `spare_lists` has the positions of those that no word is using, which are empty.
pub type Shadow {
  pages: Pages<Cell> = Pages.new(Cell {}),
  load_lists: List<List<Mark>> = [],
  spare_lists: List<u32> = [],
}

pub fn Shadow.new() -> Shadow { Shadow {} }

// Records a load by the thread whose clock is given, and adds what it races with to `rivals`.
// `site` is only called if the load has to be remembered.
pub fn Shadow.load(
  edit self,
  word: Word,
  clock: Clock,
  site: fn() -> Site,
  edit rivals: List<Rival>,
) {
  // A load never races with a load, or with anything that's ordered before it.
  claim every rival in rivals {
    (old rivals).has(rival) or (rival.kind == :store and not clock.covers(rival.mark.stamp))
  }

  edit cell = @pages.cell(word)

  // The thread hasn't handed its clock on since that access, so it stands for this one.
  if cell.loaded == clock.now or cell.stored == clock.now { return }

  if not clock.covers(cell.stored) { rivals.push(cell.last_store()) }
  mark = Mark { stamp: clock.now, site: site() }
  if cell.loaded == shared_loads {
    put_load(edit @load_lists[cell.load_list()], mark)
  } else if clock.covers(cell.loaded) {
    (cell.loaded, cell.load_site) = (mark.stamp, mark.site)
  } else {
    list = @spare_lists.pop() else add_list(edit @load_lists)
    put_load(edit @load_lists[list], cell.last_load().mark)
    put_load(edit @load_lists[list], mark)
    (cell.loaded, cell.load_site) = (shared_loads, Site(list))
  }
}

// Records a store, as `load` does a load.
pub fn Shadow.store(
  edit self,
  word: Word,
  clock: Clock,
  site: fn() -> Site,
  edit rivals: List<Rival>,
) {
  claim every rival in rivals {
    (old rivals).has(rival) or not clock.covers(rival.mark.stamp)
  }

  edit cell = @pages.cell(word)
  if cell.stored == clock.now and cell.loaded == before_all { return }

  if not clock.covers(cell.stored) { rivals.push(cell.last_store()) }
  if cell.loaded == shared_loads {
    edit loads = @load_lists[cell.load_list()]
    for mark in loads {
      if not clock.covers(mark.stamp) { rivals.push(Rival { kind: :load, mark }) }
    }

    loads.clear()
    @spare_lists.push(cell.load_list())
  } else if not clock.covers(cell.loaded) {
    rivals.push(cell.last_load())
  }

  cell = Cell { stored: clock.now, store_site: site() }
}

// Calls `visit` with every site that a word remembers, and with `no_site` for each that it lacks.
pub fn Shadow.each_site(self, visit: fn(Site)) {
  for cell in @pages.cells {
    visit(cell.store_site)
    if cell.loaded != shared_loads { visit(cell.load_site) }
  }

  for loads in @load_lists {
    for mark in loads { visit(mark.site) }
  }
}

// Returns how many words need more than one timestamp for their loads.
pub fn Shadow.shared_word_count(self) -> Int { @load_lists.size - @spare_lists.size }

fn Cell.last_store(self) -> Rival {
  Rival { kind: :store, mark: Mark { stamp: @stored, site: @store_site } }
}

fn Cell.last_load(self) -> Rival {
  require @loaded != shared_loads

  Rival { kind: :load, mark: Mark { stamp: @loaded, site: @load_site } }
}

fn Cell.load_list(self) -> u32 {
  require @loaded == shared_loads

  u32(@load_site)
}

fn add_list(edit lists: List<List<Mark>>) -> u32 {
  lists.push([])
  u32(lists.size - 1)
}

fn put_load(edit loads: List<Mark>, mark: Mark) {
  slot = slot_of(mark.stamp)
  at = position_for(loads, slot)
  if at < loads.size and slot_of(loads[at].stamp) == slot {
    loads[at] = mark
  } else {
    loads.insert(at, mark)
  }
}

// Returns where a slot's load is, or where it belongs.
fn position_for(loads: [Mark], slot: Slot) -> Int {
  first = loads.first() else return 0

  // Workers that were started together have consecutive slots, so this usually saves the search.
  guess = Int(slot) - slot_of(first.stamp)
  if loads.get(guess) is some(load) and slot_of(load.stamp) == slot { return guess }

  loads.partition_point(load => slot_of(load.stamp) < slot)
}
