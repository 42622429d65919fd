// Finds data races among the threads of a simulated machine.
//
// Tell a Detector of each load, store, lock, start and join, in the order that the machine performs
// them, and then read its races. An event that no machine could produce fails with a Refusal, and
// changes nothing.

pub module

import ./core/clock { Slot }
import ./core/findings { Findings }
import ./core/locks { Locks }
import ./core/marks { Marks, Stencil, Trace, blank_stencil, locked_trace }
import ./core/refusal
import ./core/shadow { Rival, Shadow }
import ./core/sites { no_locks }
import ./core/threads { Threads }

// The number of a word. If the machine addresses bytes, divide an address by the size of a word.
pub type Word = findings.Word

// Any number that tells an instruction from the others, such as its address.
pub type Instruction = findings.Instruction

// Any number that tells a lock from the others, such as its address.
pub type Lock = findings.Lock

pub type Thread = threads.Thread
pub type Kind = findings.Kind
pub type Access = findings.Access
pub type Race = findings.Race
pub type Refusal = refusal.Refusal

// The thread that's running when a detector is made. Its number is 0.
pub const main_thread: Thread = threads.main_thread

// The thread that made the last access, while it holds no locks and its stamp is the same. Its next
// accesses can then skip the table of threads.
type Runner { number: Int = threads.nobody, slot: Slot = 0, stencil: Stencil = blank_stencil }

pub type Detector {
  runner: Runner = Runner {},
  threads: Threads = Threads.new(),
  locks: Locks = Locks.new(),
  shadow: Shadow = Shadow.new(),
  marks: Marks = Marks.new(),
  findings: Findings = Findings.new(),

  // Acquisitions that can't be refused, and are put off while their locks' states are fetched.
  // There is no runner while this has any.
  reserved: List<(Thread, Lock)> = [],

  // What the current access races with. This is empty between calls.
  rivals: List<Rival> = [],
}

pub fn Detector.new() -> Detector { Detector {} }

// Records that a thread has read a word.
pub inline fn Detector.load(edit self, thread: Thread, word: Word, instruction: Instruction)
    fails Refusal {
  if not @try_quickly(:load, thread, word, instruction) { @check_load(thread, word, instruction) }
}

// Records that a thread has written a word.
pub inline fn Detector.store(edit self, thread: Thread, word: Word, instruction: Instruction)
    fails Refusal {
  if not @try_quickly(:store, thread, word, instruction) { @check_store(thread, word, instruction) }
}

// Records that a thread has got a lock, which is when its wait ends and not when it begins. The
// holder may acquire a lock again, and then has to release it as many times.
pub fn Detector.acquire(edit self, thread: Thread, lock: Lock) fails Refusal {
  _ = @threads.running(thread)
  @runner = Runner {}
  if @locks.reserve(lock) {
    @reserved.push((thread, lock))
    return
  }

  @settle()
  @locks.acquire(thread, lock, edit @threads.running(thread), edit @marks.sites)
  @collect_sites_if_due()
}

// Records that a thread has let go of a lock. It may release its locks in any order.
pub fn Detector.release(edit self, thread: Thread, lock: Lock) fails Refusal {
  @settle()
  @locks.release(thread, lock, edit @threads.running(thread), edit @marks.sites)
  @collect_sites_if_due()
}

// Records that `parent` has started a thread, and returns the new thread.
pub fn Detector.start(edit self, parent: Thread) -> Thread fails Refusal {
  @settle()
  @threads.start(parent)
}

// Records that `waiter` has waited for `finished` to end. A thread can be joined once, and can do
// nothing afterward.
pub fn Detector.join(edit self, waiter: Thread, finished: Thread) fails Refusal {
  @settle()
  @threads.join(waiter, finished)
}

// Returns one race for each pair of instructions, in the order that they were found.
pub fn Detector.races(self) -> [Race] { @findings.races }

// Returns a word's first race, even if `races` lists its pair of instructions under another word.
pub fn Detector.first_race(self, word: Word) -> read Race? { @findings.first_by_word.get(word) }

// Returns every word that has had a race, in the order of their first races.
pub fn Detector.racy_words(self) -> List<Word> { @findings.first_by_word.keys() }

// Returns how many words are being read by unordered threads, and so keep a timestamp for each.
pub fn Detector.shared_word_count(self) -> Int { @shadow.shared_word_count() }

// Records an access and returns true, if it's one of the many that plainly can't race.
inline fn Detector.try_quickly(
  edit self,
  kind: Kind,
  thread: Thread,
  word: Word,
  instruction: Instruction,
) -> Bool {
  slot = threads.slot_for(thread)
  if thread.number != @runner.number or slot != @runner.slot { return false }
  mark = @runner.stencil.mark(instruction) else return false
  @shadow.try_quickly(kind, word, slot, mark)
}

// Each kind of access has its own copy of `try_under_lock`, which all of its callers share.
fn Detector.check_load(edit self, thread: Thread, word: Word, instruction: Instruction) {
  if not @try_under_lock(:load, thread, word, instruction) {
    @check(:load, thread, word, instruction)
  }
}

fn Detector.check_store(edit self, thread: Thread, word: Word, instruction: Instruction) {
  if not @try_under_lock(:store, thread, word, instruction) {
    @check(:store, thread, word, instruction)
  }
}

// Records an access and returns true, if its thread holds a lock and it's quick to see that it
// doesn't race.
inline fn Detector.try_under_lock(
  edit self,
  kind: Kind,
  thread: Thread,
  word: Word,
  instruction: Instruction,
) -> Bool {
  if not @reserved.is_empty() {
    // A lock and the word that it guards are both likely to be far away, so fetch them together.
    @shadow.prepare_for(word)
    @acquire_reserved()
  }

  state = @threads.running(thread)
  if state.held == no_locks { return false }
  mark = @marks.stencil(state.clock.now)?.mark(instruction) else return false
  @shadow.try_in_order(kind, word, locked_trace(mark, state.held), state.clock)
}

// Checks and records any access, once no lock is reserved.
fn Detector.check(edit self, kind: Kind, thread: Thread, word: Word, instruction: Instruction) {
  state = @threads.running(thread)
  trace = @marks.trace(state.clock.now, state.held, instruction)
  if state.held == no_locks and @marks.stencil(state.clock.now) is some(stencil) {
    @runner = Runner { number: thread.number, slot: threads.slot_for(thread), stencil }
  }

  match kind {
    :load => @shadow.load(word, trace, state.clock, @marks, edit @rivals)
    :store => @shadow.store(word, trace, state.clock, @marks, edit @rivals)
  }

  if not @rivals.is_empty() { @report(kind, word, trace) }
  @collect_sites_if_due()
}

// Brings every thread's state up to date, for an event that may change it.
inline fn Detector.settle(edit self) {
  @runner = Runner {}
  if not @reserved.is_empty() { @acquire_reserved() }
}

fn Detector.acquire_reserved(edit self) {
  for (thread, lock) in @reserved {
    edit state = @threads.running(thread) catch _ { panic("a join settles first") }
    @locks.acquire_reserved(thread, lock, edit state, edit @marks.sites)
  }

  @reserved.clear()
  @collect_sites_if_due()
}

// Files a race between the current access and each of its rivals.
fn Detector.report(edit self, kind: Kind, word: Word, trace: Trace) {
  instruction = @marks.instruction(trace.mark)
  for rival in @rivals {
    if not @findings.lacks(word, @marks.instruction(rival.trace.mark), instruction) { continue }
    earlier = @describe(rival.kind, rival.trace)
    @findings.add(Race { word, earlier, later: @describe(kind, trace) })
  }

  @rivals.clear()
}

fn Detector.describe(self, kind: Kind, trace: Trace) -> Access {
  Access {
    thread: @threads.owner_of(@marks.stamp(trace.mark)),
    kind,
    instruction: @marks.instruction(trace.mark),
    locks: @marks.sites.locks(@marks.held(trace)),
  }
}

// This has to be the last step of an event, when every name in use has been stored.
inline fn Detector.collect_sites_if_due(edit self) {
  if @marks.sites.is_collection_due() { @collect_sites() }
}

fn Detector.collect_sites(edit self) {
  var survivors = @marks.sites.no_survivors()
  @shadow.each_held(held => @marks.sites.keep_held(held, edit survivors))
  @locks.each_held(held => @marks.sites.keep_held(held, edit survivors))
  @threads.each_held(held => @marks.sites.keep_held(held, edit survivors))

  // Most programs spill no marks, and so are spared a look at every word.
  if @marks.sites.has_made_sites {
    @shadow.each_site(site => @marks.sites.keep_site(site, edit survivors))
  }

  @marks.sites.sweep(survivors)
}
