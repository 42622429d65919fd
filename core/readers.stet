// Keeps each slot's last load of the words that unordered threads are loading.
import ./clock { Slot }
import ./marks { Mark, Trace }
import ./sites { Held }

// A Trace and its slot. With a Trace as a field, this would take 24 bytes and not 16.
type Load { mark: Mark, held: Held, slot: Slot }

// Each list is one word's, and is sorted by slot. `spare` has the positions of those that no word
// is using, which are empty.
pub type Readers { lists: List<List<Load>> = [], spare: List<u32> = [] }

pub fn Readers.new() -> Readers { Readers {} }

pub fn Readers.add_list(edit self) -> u32 {
  if @spare.pop() is some(list) { return list }
  @lists.push([])
  u32(@lists.size - 1)
}

pub fn Readers.remove_list(edit self, list: u32) {
  @lists[list].clear()
  @spare.push(list)
}

pub fn Readers.list_count(self) -> Int { @lists.size - @spare.size }

pub fn Readers.put(edit self, list: u32, slot: Slot, trace: Trace) {
  edit loads = @lists[list]
  load = Load { mark: trace.mark, held: trace.held, slot }
  at = position_for(loads, slot)
  if at < loads.size and loads[at].slot == slot { loads[at] = load } else { loads.insert(at, load) }
}

// Visits a list's loads in the order of their slots.
pub fn Readers.each_in(self, list: u32, visit: fn(Trace)) {
  for load in @lists[list] { visit(Trace { mark: load.mark, held: load.held }) }
}

pub fn Readers.each_trace(self, visit: fn(Trace)) {
  for list in 0..@lists.size { @each_in(u32(list), visit) }
}

// Returns where a slot's load is, or where it belongs.
fn position_for(loads: [Load], slot: Slot) -> Int {
  first = loads.first() else return 0

  // Workers that were started together have consecutive slots, so this usually saves the search.
  guess = Int(slot) - first.slot
  if loads.get(guess)?.slot == slot { return guess }

  loads.partition_point(load => load.slot < slot)
}
