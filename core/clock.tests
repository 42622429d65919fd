test "a new clock covers nothing that another slot has done" (own: Slot, other: Slot) {
  clock = Clock.starting_at(first_stamp(own))
  expect clock.covers(before_all)
  expect clock.covers(first_stamp(other)) == (own == other)
}

test "a clock covers what was handed to it, and nothing later" {
  var giver = Clock.starting_at(first_stamp(each(0, 1, 65_535)))
  var receiver = Clock.starting_at(first_stamp(7))
  early = giver.now
  giver.tick()
  handed = giver.now
  receiver.absorb(giver)
  giver.tick()

  expect receiver.covers(early) and receiver.covers(handed)
  expect not receiver.covers(giver.now)
  expect not giver.covers(receiver.now)
}

test "order passes along a chain, and an older clock takes none away" {
  var first = Clock.starting_at(first_stamp(5))
  var second = Clock.starting_at(first_stamp(1))
  var third = Clock.starting_at(first_stamp(2))
  var stale = Clock.starting_at(first_stamp(3))
  stale.absorb(first)
  first.tick()
  second.absorb(first)
  third.absorb(second)
  third.absorb(stale)

  expect third.covers(first.now) and third.covers(second.now) and third.covers(stale.now)
}
