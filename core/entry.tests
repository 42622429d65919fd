test "each state is told from the others" {
  (slot, crowd) = (each(Slot(0), Slot.max_value()), each(CrowdId(0), 7))
  entries = [
    Entry.unused(1),
    Entry.owned(1, slot),
    Entry.unowned(1),
    Entry.crowded(1, crowd),
    Entry.watched(1),
  ]

  expect entries.map(entry => entry.is_in_use()) == [false, true, true, true, true]
  expect entries.map(entry => entry.has_owner()) == [false, true, false, false, false]
  expect entries.map(entry => entry.is_owned_by(slot)) == [false, true, false, false, false]
  expect entries.map(entry => entry.is_ownerless()) == [false, false, true, true, true]
  expect entries.map(entry => entry.crowd()) == [none, none, none, crowd, none]
  expect entries.map(entry => entry.is_watched()) == [false, false, false, false, true]
  expect not entries.any(entry => entry.is_owned_by(5))
}
