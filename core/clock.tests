test "a new clock covers nothing that another slot has done" (own: Slot, other: Slot) {
  clock = Clock.starting_at(first_stamp(own))
  expect clock.covers(before_all)
  expect clock.covers(first_stamp(other)) == (own == other)
}

test "a clock covers what was handed to it, and nothing later" {
  var giver = Clock.starting_at(first_stamp(each(0, 1, 65_535)))
  var receiver = Clock.starting_at(first_stamp(7))
  early = giver.now
  giver.tick()
  handed = giver.now
  receiver.absorb(giver)
  giver.tick()

  expect receiver.covers(early) and receiver.covers(handed)
  expect not receiver.covers(giver.now)
  expect not giver.covers(receiver.now)
}

test "order passes along a chain, and an older clock takes none away" {
  var first = Clock.starting_at(first_stamp(5))
  var second = Clock.starting_at(first_stamp(1))
  var third = Clock.starting_at(first_stamp(2))
  var stale = Clock.starting_at(first_stamp(3))
  stale.absorb(first)
  first.tick()
  second.absorb(first)
  third.absorb(second)
  third.absorb(stale)

  expect third.covers(first.now) and third.covers(second.now) and third.covers(stale.now)
}

test "a past has all of each clock that's added, and nothing later" {
  var early = Clock.starting_at(first_stamp(each(0, 3, 65_535)))
  var late = Clock.starting_at(first_stamp(each(1, 9)))
  var past = Past.new(), receiver = Clock.starting_at(first_stamp(5))
  past.add_clock(early)
  early.tick()
  late.absorb(early)
  past.add_clock(late)

  // Having one of a past's stamps is no reason to skip the rest.
  if each(false, true) { receiver.absorb(early) }
  receiver.take_in(past)
  expect receiver.covers(early.now) and receiver.covers(late.now)
  expect not receiver.covers(next_stamp(early.now)) and not receiver.covers(next_stamp(late.now))
}

test "a high slot that only hears from itself needs no vector" {
  var clock = Clock.starting_at(first_stamp(65_535)), past = Past.new()
  past.add_clock(clock)
  clock.tick()
  clock.take_in(past)

  expect past.seen.is_empty() and clock.seen.is_empty()
}
