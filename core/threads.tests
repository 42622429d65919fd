import ./clock { Stamp, slot_count }

fn Threads.now(self, thread: Thread) -> Stamp { @running(thread).clock.now }

fn Threads.sees(self, thread: Thread, stamp: Stamp) -> Bool { @running(thread).clock.covers(stamp) }

test "a child comes after what its parent did before the start, and no more" {
  var threads = Threads.new()
  before = threads.now(main_thread)
  child = threads.start(main_thread)

  expect child.number == 1
  expect threads.sees(child, before)
  expect not threads.sees(child, threads.now(main_thread))
  expect not threads.sees(main_thread, threads.now(child))
}

test "a join orders the waiter alone after the finished thread" {
  var threads = Threads.new()
  finished = threads.start(main_thread)
  waiter = threads.start(main_thread)
  last = threads.now(finished)
  threads.join(waiter, finished)

  expect threads.sees(waiter, last)
  expect not threads.sees(main_thread, last)
}

test "a joined thread can do nothing more, and no thread joins itself" {
  var threads = Threads.new()
  child = threads.start(main_thread)
  expect threads.join(child, child) fails Refusal.joins_itself(child)
  threads.join(main_thread, child)

  expect threads.start(child) fails Refusal.not_running(child)
  expect threads.join(main_thread, child) fails Refusal.not_running(child)
  expect threads.join(child, main_thread) fails Refusal.not_running(child)
}

test "a start is refused once every slot is taken" {
  var threads = Threads.new()
  for _ in 1..slot_count { _ = threads.start(main_thread) }
  before = threads.now(main_thread)

  expect threads.start(main_thread) fails Refusal.too_many_threads
  expect threads.now(main_thread) == before
}

test "a join only makes room for a parent that comes after it, and the refusal says so" {
  var threads = Threads.new()
  reaper = threads.start(main_thread)
  workers = List.filled_by(slot_count - 2, _ => threads.start(main_thread))
  threads.join(reaper, workers[0])

  expect threads.start(main_thread) fails Refusal.too_many_threads
  expect "{Refusal.too_many_threads}"
    == "all 65536 thread slots are taken, and one is only freed for a parent that's ordered after"
      + " its thread's join"
  expect threads.start(reaper).slot == workers[0].slot
}

test "threads that run one after another share a slot, and keep their own names" {
  var threads = Threads.new(), stamps = List<(Stamp, Thread)>()
  for _ in 0..=slot_count {
    child = threads.start(main_thread)
    stamps.push((threads.now(child), child))
    threads.join(main_thread, child)
  }

  expect threads.slots.size == 2
  for (stamp, child) in stamps { expect threads.owner_of(stamp) == child }
}

test "a slot isn't reused by a parent that doesn't come after its last thread" {
  var threads = Threads.new()
  finished = threads.start(main_thread)
  stranger = threads.start(main_thread)
  last = threads.now(finished)
  threads.join(main_thread, finished)
  child = threads.start(stranger)

  expect not threads.sees(child, last)
}

test "a joined thread stays refused when another has its slot" {
  var threads = Threads.new()
  first = threads.start(main_thread)
  threads.join(main_thread, first)
  second = threads.start(main_thread)

  expect second.slot == first.slot
  expect threads.start(first) fails Refusal.not_running(first)
}
