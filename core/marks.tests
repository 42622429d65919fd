import ./clock { Slot, before_all }

fn Marks.expect_round_trip(edit self, stamp: Stamp, held: Held, instruction: Instruction) -> Mark {
  trace = @trace(stamp, held, instruction)
  kept = if is_locked(trace.mark) { trace } else { Trace { mark: trace.mark } }

  expect @stamp(kept.mark) == stamp and @instruction(kept.mark) == instruction
  expect @held(kept) == held
  expect trace.mark != blank and not is_shared(trace.mark)
  trace.mark
}

test "a trace gives back what it was made from" (accesses: List<(Slot, u32, Bool, Instruction)>) {
  var marks = Marks.new()
  one_lock = marks.sites.toggle(no_locks, 7)
  for (slot, count, has_lock, instruction) in accesses {
    held = if has_lock { one_lock } else { no_locks }
    _ = marks.expect_round_trip(stamp_of(slot, u64(count) + 1), held, instruction)
  }
}

test "a stamp is spilled just when it doesn't fit" {
  slot = each(0, packed_slots - 1, packed_slots, 65_535)
  counter = each(1, packed_counters - 1, packed_counters, (1 << 48) - 1)
  var marks = Marks.new()
  mark = marks.expect_round_trip(stamp_of(Slot(slot), u64(counter)), no_locks, 5)

  expect is_packed(mark) == (slot < packed_slots and counter < packed_counters)
}

test "instructions on both sides of the window's edges are kept" {
  first = each(Instruction(0), 0x40_0000, Instruction.max_value())
  half = window_size / 2
  var marks = Marks.new()
  for instruction in [first, first -% half, first -% half -% 1, first +% half -% 1, first +% half] {
    expect is_packed(marks.expect_round_trip(stamp_of(0, 1), no_locks, instruction))
  }

  expect marks.distant.size == 2
}

test "instructions are spilled once the table of distant ones is full" {
  set_time_limit(120s)
  var marks = Marks.new()
  for n in 0..=max_distant + 1 {
    mark = marks.expect_round_trip(stamp_of(0, 1), no_locks, Instruction(n) * window_size)
    expect is_packed(mark) == (n <= max_distant)
  }
}

expect Marks.new().stamp(blank) == before_all
