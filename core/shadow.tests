import ./clock { Slot, first_stamp }

fn clock_in(slot: Slot) -> Clock { Clock.starting_at(first_stamp(slot)) }

// Accesses word 0 from the site with the given number, and returns its rivals' kinds and sites.
fn Shadow.access(edit self, kind: Kind, clock: Clock, site: u32) -> List<(Kind, u32)> {
  var rivals = List<Rival>()
  match kind {
    :load => @load(0, clock, () => Site(site), edit rivals)
    :store => @store(0, clock, () => Site(site), edit rivals)
  }

  rivals.map(rival => (rival.kind, u32(rival.mark.site)))
}

test "two accesses race if they're unordered and one is a store" {
  first = each(Kind.all)
  second = each(Kind.all)
  is_ordered = each(true, false)
  var shadow = Shadow {}, clock = clock_in(1)
  if is_ordered { clock.absorb(clock_in(0)) }

  expect shadow.access(first, clock_in(0), 10).is_empty()
  rivals = shadow.access(second, clock, 11)
  if is_ordered or (first == :load and second == :load) {
    expect rivals.is_empty()
  } else {
    expect rivals == [(first, 10)]
  }
}

test "ordered loads need no list" {
  var shadow = Shadow {}, clock = clock_in(1)
  clock.absorb(clock_in(0))
  _ = shadow.access(:load, clock_in(0), 10)
  _ = shadow.access(:load, clock, 11)

  expect shadow.shared_word_count() == 0
}

test "a store races with each shared load that it doesn't follow, and ends the sharing" {
  var shadow = Shadow {}, writer = clock_in(9)
  for slot in [3, 1, 4, 2, 1] { _ = shadow.access(:load, clock_in(Slot(slot)), u32(slot)) }
  expect shadow.shared_word_count() == 1

  writer.absorb(clock_in(2))
  expect shadow.access(:store, writer, 9) == [(:load, 1), (:load, 3), (:load, 4)]
  expect shadow.shared_word_count() == 0
}

test "a list that's used again has none of its old loads" {
  var shadow = Shadow {}, writer = clock_in(9)
  for slot in [1, 2] { _ = shadow.access(:load, clock_in(Slot(slot)), u32(slot)) }
  _ = shadow.access(:store, writer, 9)
  for slot in [3, 4] { _ = shadow.access(:load, clock_in(Slot(slot)), u32(slot)) }

  expect shadow.load_lists.size == 1
  expect shadow.access(:store, writer, 9) == [(:load, 3), (:load, 4)]
}

test "a list has the last load from each slot, in order" (visits: List<(u8, u32)>) {
  var loads = List<Mark>(), latest = Map<Slot, Mark>()
  for (choice, site) in visits {
    slot = Slot(choice % 8)
    mark = Mark { stamp: first_stamp(slot), site: Site(site) }
    put_load(edit loads, mark)
    latest[slot] = mark
  }

  expect loads == latest.keys().sorted().map(slot => latest[slot])
}
