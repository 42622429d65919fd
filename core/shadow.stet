// Remembers enough of each word's accesses to find its first race, by the rules of FastTrack
// (Flanagan and Freund, 2009).
//
// Until a word has a race, its stores are in a chain, so the last stands for them all: whatever
// races with an earlier one races with the last too. In the same way a store stands for the loads
// before it, and a load for those that it comes after. So a word only needs more than one load when
// threads load it with nothing to order them.
//
// Most pages are only used by one thread, which owns them. A page's owner comes after all of its
// marks, so the owner's accesses can't race, and are recorded without a look at the word.
//
// Only plain accesses are remembered here. A page that has had an atomic one is watched from then
// on: it has no owner and no quick paths, so the Detector sees each of its accesses.
//
// A page that's freed whole, and remembers nothing, is retired. It's then unused again, so later
// frees skip it and its next user owns it, but it keeps its cells.
part proofs/shadow

import ./block { Free, Span, free_of }
import ./cells { Cells, PageId, PageStart, position, positions, start_of }
import ./clock { Clock, Slot, before_all, slot_of }
import ./entry { Entry, no_id }
import ./findings { Kind, Word }
import ./marks {
  Mark, Marks, Trace, blank, has_same_epoch, is_bare, is_own_past, is_packed, is_packed_before,
  is_shared, list_of, shared_mark, survives,
}
import ./page_set { PageSet }
import ./pages { PageTable, page_of, page_size, word_in_page }
import ./readers { CrowdId, Readers, Share }
import ./recent { RecentPages }
import ./sites { Held, Survivors }

// An earlier access that the current one races with.
pub data Rival { kind: Kind, trace: Trace }

// A slot that has made `patience` accesses in a row to a page tries to own it. That takes a look at
// every word, so after a failure the next try has to wait longer.
type Streak { slot: Slot = 0, length: u16 = 0, patience: u16 = min_patience }

const min_patience = 24
const max_patience = 1024

// A page only has a crowd while it has shared words.
type Page { number: ProofOnly<u64>, streak: Streak = Streak {}, crowd: CrowdId? = none }

pub type Shadow {
  recent: RecentPages = RecentPages.new(),
  entries: PageTable<Entry> = PageTable.new(Entry.unused(no_id)),
  pages: List<Page> = [],
  cells: Cells = Cells.new(),
  readers: Readers = Readers.new(),

  // The pages that aren't unused. This isn't kept until a search needs it, so most runs don't pay.
  in_use: PageSet? = none,
}

// An access that's being checked, and what it takes to read its word's marks.
pub spec data Check { kind: Kind, word: Word, mark: Mark, clock: Clock, marks: Marks }

// Whether a word has this as its last store, or among its loads since then. It makes no difference
// whether the mark is still in a queue.
pub spec fn Shadow.remembers(self, word: Word, kind: Kind, mark: Mark) -> Bool {
  if mark == blank or kind.is_atomic { return false }
  if kind == :load and is_shared(@cell(word, :load)) {
    any slot: Slot { @readers.load_of(word, slot) == mark }
  } else {
    @cell(word, kind) == mark
  }
}

// Whether an access races with this one of its word's marks.
pub spec fn Shadow.has_rival(self, check: Check, kind: Kind, mark: Mark) -> Bool {
  @remembers(check.word, kind, mark)
    and (kind == :store or check.kind.writes)
    and not check.clock.covers(check.marks.stamp_in(mark))
}

pub spec fn Shadow.has_no_rival(self, check: Check) -> Bool {
  every kind: Kind {
    every mark: Mark { not @has_rival(check, kind, mark) }
  }
}

// Whether the word has a mark of this kind from the access's own epoch.
pub spec fn Shadow.has_epoch(self, check: Check, kind: Kind) -> Bool {
  any mark: Mark {
    @remembers(check.word, kind, mark) and check.marks.stamp_in(mark) == check.clock.now
  }
}

// What every path does with an access. Its word gets a mark that stands for it, and no other new
// one. Unless it races, the word only forgets marks that the new one stands for too.
pub spec fn Shadow.has_recorded(self, check: Check, before: Shadow) -> Bool {
  @is_valid(check.marks)
    and @continues(before, check)
    and (@has_epoch(check, :store) or @has_epoch(check, check.kind))
    and every word: Word {
      every kind: Kind {
        every mark: Mark {
          is_kept = @remembers(word, kind, mark)
          was_kept = before.remembers(word, kind, mark)
          (if is_kept and not was_kept {
            word == check.word and kind == check.kind and mark == check.mark
          })
            and if was_kept and not is_kept {
              word == check.word
                and (kind == :load or check.kind == :store)
                and (check.clock.covers(check.marks.stamp_in(mark))
                  or not before.has_no_rival(check))
            }
        }
      }
    }
}

// Whether a clock comes after all the marks of the pages that its slot owns, and after the stores
// that its quick loads take for granted.
pub spec fn Shadow.suits(self, clock: Clock, marks: Marks) -> Bool {
  @readers.suits(clock) and every word: Word {
    if @entries.get(word).is_owned_by(slot_of(clock.now)) { @is_covered(word, clock, marks) }
  }
}

pub spec fn Shadow.is_ready_for(self, check: Check) -> Bool {
  @is_valid(check.marks)
    and @suits(check.clock, check.marks)
    and check.marks.can_read(check.mark)
    and check.marks.stamp_in(check.mark) == check.clock.now
    and check.clock.now != before_all
    and not check.kind.is_atomic
}

// Whether each clock that suited still does, unless it's older than the one that made this access.
pub spec fn Shadow.continues(self, before: Shadow, check: Check) -> Bool {
  @keeps_watch(before) and every clock: Clock {
    if before.suits(clock, check.marks) and clock.could_succeed(check.clock) {
      @suits(clock, check.marks)
    }
  }
}

// What a free does. Each word keeps just the marks that it doesn't end.
pub spec fn Shadow.has_freed(self, free: Free, before: Shadow) -> Bool {
  @is_valid(free.marks) and @suits_as(before, free.marks) and every word: Word {
    every kind: Kind {
      every mark: Mark {
        @remembers(word, kind, mark)
          == (before.remembers(word, kind, mark) and not free.ends(word, mark))
      }
    }
  }
}

// Whether each clock that suited still does.
pub spec fn Shadow.suits_as(self, before: Shadow, marks: Marks) -> Bool {
  every clock: Clock {
    if before.suits(clock, marks) { @suits(clock, marks) }
  }
}

pub spec fn Shadow.is_in_use(self, word: Word) -> Bool { @entries.get(word).is_in_use() }

pub spec fn Shadow.keeps_pages(self, before: Shadow) -> Bool {
  every word: Word { @entries.get(word) == before.entries.get(word) }
}

// Whether the same pages are in use, and the same ones are watched.
pub spec fn Shadow.keeps_use(self, before: Shadow) -> Bool {
  every word: Word {
    @is_in_use(word) == before.is_in_use(word) and @is_watched(word) == before.is_watched(word)
  }
}

pub spec fn Shadow.is_watched(self, word: Word) -> Bool { @entries.get(word).is_watched() }

pub spec fn Shadow.keeps_watch(self, before: Shadow) -> Bool {
  every word: Word {
    if before.is_watched(word) { @is_watched(word) }
  }
}

// Whether only caches and queues differ.
pub spec fn Shadow.is_same_as(self, before: Shadow) -> Bool {
  @has_same_marks(before) and @keeps_pages(before)
}

// Whether each mark that a word remembers means what it did.
pub spec fn Shadow.keeps_meaning(self, marks: Marks, before: Marks) -> Bool {
  every word: Word {
    every kind: Kind {
      every mark: Mark {
        if @remembers(word, kind, mark) and before.can_read(mark) { marks.keeps(mark, before) }
      }
    }
  }
}

pub fn Shadow.new() -> Shadow {
  claim every marks: Marks {
    result.is_valid(marks) and every clock: Clock { result.suits(clock, marks) }
  }

  claim every word: Word {
    every kind: Kind {
      every mark: Mark { not result.remembers(word, kind, mark) }
    }
  }

  Shadow {}
}

// Records an access whose mark is bare, if it's quick to see that it can't race. Otherwise this
// returns false, and does nothing.
internal inline fn Shadow.try_quickly(
  edit self,
  kind: Kind,
  word: Word,
  slot: Slot,
  mark: Mark,
  clock: ProofOnly<Clock>,
  marks: ProofOnly<Marks>,
) -> Bool {
  spec check = Check { kind, word, mark, clock, marks }

  proved require @is_ready_for(check) and slot == slot_of(clock.now) and is_bare(mark)
  claim if result {
    (old self).has_no_rival(check) and @has_recorded(check, old self)
  }

  claim if not result { @is_valid(marks) and @is_same_as(old self) }
  claim if (old self).is_watched(word) { not result }

  start = @recent.start(word, slot) else {
    entry = @entries.cached_entry(word) else return false
    if not entry.is_owned_by(slot) {
      return kind == :load
        and entry.crowd() is some(crowd)
        and @readers.try_quickly(crowd, word, slot, mark)
    }

    @recent.remember(word, slot, start_of(entry.id))
    start_of(entry.id)
  }

  @try_enqueue(start, word, kind, mark, proof_only(check))
}

// Records an access whose mark is packed, if its page has no owner and the word's marks clearly
// come before it. Otherwise this returns false, and does nothing.
internal inline fn Shadow.try_in_order(
  edit self,
  kind: Kind,
  word: Word,
  trace: Trace,
  clock: Clock,
  marks: ProofOnly<Marks>,
) -> Bool {
  spec check = Check { kind, word, mark: trace.mark, clock, marks }

  proved require @is_ready_for(check) and is_packed(trace.mark)
  claim if (old self).is_watched(word) { not result }
  claim if result {
    (old self).has_no_rival(check) and @has_recorded(check, old self)
  }

  claim if not result { identical(self, old self) }

  entry = @entries.cached_entry(word) else return false
  if not entry.is_ownerless() or entry.is_watched() { return false }

  (store_at, load_at) = positions(entry.id, word)
  (store, load) = @cells.word(store_at)
  if not is_packed_before(store, clock) or not is_packed_before(load, clock) { return false }

  has_stored = has_same_epoch(store, trace.mark)
  if kind == :load {
    if not has_stored and not has_same_epoch(load, trace.mark) { @cells.put(load_at, trace) }
  } else if not has_stored or load != blank {
    @cells.put(store_at, trace)
    @cells.put(load_at, Trace { mark: blank })
  }

  true
}

// Starts to fetch a word's marks, and empties the queue in the meantime.
pub fn Shadow.prepare_for(edit self, word: Word) {
  claim @is_same_as(old self) and every marks: Marks {
    if (old self).is_valid(marks) { @is_valid(marks) }
  }

  if @entries.cached_entry(word) is some(entry) and entry.is_in_use() {
    @cells.prefetch(position(start_of(entry.id), word, :store))
  }

  @cells.flush()
}

// Records a load by the thread whose clock is given, and adds what it races with to `rivals`.
internal inline fn Shadow.load(
  edit self,
  word: Word,
  trace: Trace,
  clock: Clock,
  marks: Marks,
  edit rivals: List<Rival>,
) {
  spec check = Check { kind: :load, word, mark: trace.mark, clock, marks }

  proved require @is_ready_for(check) and rivals.is_empty()
  claim @has_recorded(check, old self)

  // A load never races with a load, or with anything that's ordered before it.
  claim every rival in rivals {
    rival.kind == :store and (old self).has_rival(check, :store, rival.trace.mark)
  }

  // A race that's there is found, unless this repeats a load that was checked before.
  claim if rivals.is_empty() {
    (old self).has_no_rival(check) or (old self).has_epoch(check, :load)
  }

  page = @enter_page(:load, word, trace.mark, clock, marks) else return
  (store_at, load_at) = positions(page, word)
  (last_store, last_load) = @cells.word(store_at)
  if @pages[page].crowd is some(crowd) { @readers.count_load(crowd, clock) }
  prove @is_ready_for(check) and @continues(old self, check) and @remembers_same_as(old self)
  stored = marks.stamp(last_store)
  prove last_store == @cell(word, :store)
  prove if stored == clock.now { @has_epoch(check, :store) and @has_no_rival(check) }
  prove if not is_shared(last_load) and marks.stamp_in(last_load) == clock.now {
    @has_epoch(check, :load)
  }

  // The thread hasn't handed its clock on since that access, so it stands for this one.
  if stored == clock.now { return }
  if not is_shared(last_load) and marks.stamp(last_load) == clock.now { return }

  if not clock.covers(stored) {
    rivals.push(Rival { kind: :store, trace: @cells.trace(store_at) })
  }

  spec entered = self
  prove clock.covers(stored) or @has_rival(check, :store, last_store)
  prove clock.covers(stored) == @has_no_rival(check)
  prove every rival in rivals { rival.kind == :store and rival.trace.mark == last_store }
  if not is_shared(last_load) and clock.covers(marks.stamp(last_load)) {
    @cells.put(load_at, trace)
    proof replacing_load_records(entered, self, check, page)
  } else {
    @add_shared_load(page, word, trace, marks, proof_only(clock))
  }

  proof recording_continues(old self, entered, self, check)
}

// Records a store, as `load` does a load.
internal inline fn Shadow.store(
  edit self,
  word: Word,
  trace: Trace,
  clock: Clock,
  marks: Marks,
  edit rivals: List<Rival>,
) {
  spec check = Check { kind: :store, word, mark: trace.mark, clock, marks }

  proved require @is_ready_for(check) and rivals.is_empty()
  claim @has_recorded(check, old self)
  claim every rival in rivals { (old self).has_rival(check, rival.kind, rival.trace.mark) }
  claim if rivals.is_empty() { (old self).has_no_rival(check) }

  page = @enter_page(:store, word, trace.mark, clock, marks) else return
  (store_at, load_at) = positions(page, word)
  (last_store, last_load) = @cells.word(store_at)
  stored = marks.stamp(last_store)
  if stored == clock.now and last_load == blank { return }

  if not clock.covers(stored) {
    rivals.push(Rival { kind: :store, trace: @cells.trace(store_at) })
  }

  if is_shared(last_load) {
    spec entered = self
    prove @is_ready_for(check) and @continues(old self, check) and @remembers_same_as(old self)
    prove every rival in rivals { entered.has_rival(check, rival.kind, rival.trace.mark) }
    @store_to_shared_word(page, word, trace, clock, marks, edit rivals)
    proof recording_continues(old self, entered, self, check)
    return
  }

  if not clock.covers(marks.stamp(last_load)) {
    rivals.push(Rival { kind: :load, trace: @cells.trace(load_at) })
  }

  @cells.put(store_at, trace)
  @cells.put(load_at, Trace { mark: blank })
}

// Watches the page of an atomic access, and adds the plain ones that it races with to `rivals`. The
// word forgets none of them, since an atomic access can't stand for a plain one.
internal inline fn Shadow.check_atomic(
  edit self,
  kind: Kind,
  word: Word,
  clock: Clock,
  marks: Marks,
  edit rivals: List<Rival>,
) {
  spec check = Check { kind, word, mark: blank, clock, marks }

  proved require @is_valid(marks) and rivals.is_empty()
  claim @is_valid(marks) and @continues(old self, check) and @is_watched(word)
  claim @remembers_same_as(old self)
  claim every rival in rivals { (old self).has_rival(check, rival.kind, rival.trace.mark) }
  claim if rivals.is_empty() { (old self).has_no_rival(check) }

  page = @watch(word, proof_only(marks))
  (store_at, load_at) = positions(page, word)
  (last_store, last_load) = @cells.word(store_at)
  if not clock.covers(marks.stamp(last_store)) {
    rivals.push(Rival { kind: :store, trace: @cells.trace(store_at) })
  }

  if not kind.writes { return }
  if is_shared(last_load) {
    crowd = @pages[page].crowd else panic("a shared word's page has a crowd")
    list = @readers.find_rivals(crowd, word, list_of(last_load), clock, marks, edit rivals)
    @cells.put(load_at, Trace { mark: shared_mark(list) })
  } else if not clock.covers(marks.stamp(last_load)) {
    rivals.push(Rival { kind: :load, trace: @cells.trace(load_at) })
  }
}

// Returns the first word from this one on whose page is in use.
internal fn Shadow.next_in_use(edit self, word: Word, marks: ProofOnly<Marks>) -> Word? {
  proved require @is_valid(marks)
  claim @is_valid(marks) and identical(self, Shadow { ..old self, in_use: @in_use })
  claim if result is some(found) { found >= word and @is_in_use(found) }
  claim every other: Word {
    if other >= word and @is_in_use(other) { result is some(found) and found <= other }
  }

  if @entries.cached_entry(word) is some(entry) and entry.is_in_use() { return word }

  if @in_use is none { @in_use = @entries.pages_where(entry => entry.is_in_use()) }

  (try @in_use).next_from(word)
}

// Whether a word's page is watched, so that its words may have had atomic accesses.
pub fn Shadow.watches(edit self, word: Word) -> Bool {
  claim result == @is_watched(word) and @is_same_as(old self)
  claim every marks: Marks {
    if (old self).is_valid(marks) { @is_valid(marks) }
  }

  @entries.entry(word).is_watched()
}

// Has some words of a page that's in use forget the marks that a clock comes after. Returns
// whether that was all of them.
internal fn Shadow.free(edit self, span: Span, clock: Clock, marks: Marks) -> Bool {
  proved require @is_valid(marks) and @is_in_use(span.first)
  claim @has_freed(span.free(span.size, clock, marks), old self) and @keeps_use(old self)
  claim if result {
    every word: Word { not span.has(word) or @is_blank(word) }
  }

  entry = @entries.entry(span.first)
  if entry.has_owner() { @cells.flush() }
  prove every word: Word {
    page_of(word) != page_of(span.first) or @is_at_rest(word, entry.id)
  }

  var is_blank = true
  for n in 0..span.size {
    invariant @has_freed(span.free(n, clock, marks), old self) and @keeps_pages(old self)
    invariant every word: Word {
      page_of(word) != page_of(span.first) or @is_at_rest(word, entry.id)
    }

    invariant if is_blank {
      every word: Word { not (span.first <= word < span.first + n) or @is_blank(word) }
    }

    if not @free_word(entry.id, span.word(n), clock, marks) { is_blank = false }
  }

  @trim_crowd(span.first, entry.id, proof_only(marks))
  is_blank
}

// Makes a word's page unused. None of its words may remember anything.
internal fn Shadow.retire(edit self, word: Word, marks: ProofOnly<Marks>) {
  proved require @is_valid(marks) and @is_in_use(word)
  proved require every other: Word { page_of(other) != page_of(word) or @is_blank(other) }
  claim @is_valid(marks) and @remembers_same_as(old self) and @suits_as(old self, marks)
  claim every other: Word {
    page_of(other) == page_of(word) or @is_watched(other) == (old self).is_watched(other)
  }

  @recent.forget(word)
  @entries.set(word, Entry.unused(@entries.entry(word).id))
  if edit @in_use is some(pages) { pages.remove(word) }
}

// Saves every spilled mark's site from the next sweep.
internal fn Shadow.keep_marks(self, marks: Marks, edit survivors: Survivors) {
  proved require @is_valid(marks) and marks.sites.has_whole_paths(survivors)
  claim marks.sites.has_whole_paths(survivors)
  claim every word: Word {
    every kind: Kind {
      every mark: Mark {
        if @remembers(word, kind, mark) { survives(mark, survivors) }
      }
    }
  }

  @cells.keep_marks(marks, edit survivors)
  @readers.keep_marks(marks, edit survivors)
}

// Calls `action` with the locks of every packed mark that has any.
pub fn Shadow.each_held(self, action: fn(Held)) {
  @cells.each_held(action)
  @readers.each_listed(trace => action(trace.held))
}

// Returns how many words need more than one timestamp for their loads.
pub fn Shadow.shared_word_count(self) -> Int { @readers.word_count }

// Settles who owns a word's page, and returns the page with none of its accesses in the queue. If
// this access could join the queue, it does, and the result is none.
inline fn Shadow.enter_page(
  edit self,
  kind: Kind,
  word: Word,
  mark: Mark,
  clock: Clock,
  marks: Marks,
) -> PageId? {
  spec check = Check { kind, word, mark, clock, marks }

  proved require @is_ready_for(check)
  claim if result is some(page) {
    @is_ready_for(check)
      and @continues(old self, check)
      and @has_same_marks(old self)
      and @is_open_to(slot_of(clock.now), word, page)
  } else {
    (old self).has_no_rival(check) and @has_recorded(check, old self)
  }

  slot = slot_of(clock.now)
  var entry = @entries.entry(word)
  if not entry.is_in_use() { entry = @add_page(word, slot, proof_only(marks)) }

  if entry.is_owned_by(slot) and is_bare(mark) {
    spec owned = self
    while not @try_enqueue(start_of(entry.id), word, kind, mark, proof_only(check)) {
      invariant @is_ready_for(check) and @is_same_as(owned)

      @cells.flush()
    }

    return none
  }

  if entry.has_owner() {
    @cells.flush()
    if not entry.is_owned_by(slot) or not is_packed(mark) {
      @disown(word, entry.id, proof_only(marks))
    }
  } else if not entry.is_watched() and is_bare(mark) and @pages[entry.id].streak.extend(slot) {
    @try_to_own(word, entry.id, mark, clock, marks)
  }

  entry.id
}

// Queues an access by its page's owner. Returns false, and does nothing, if the queue is full.
inline fn Shadow.try_enqueue(
  edit self,
  start: PageStart,
  word: Word,
  kind: Kind,
  mark: Mark,
  check: ProofOnly<Check>,
) -> Bool {
  proved require check.word == word and check.kind == kind and check.mark == mark and is_bare(mark)
  proved require @is_ready_for(check) and @entries.get(word).is_owned_by(slot_of(check.clock.now))
  proved require start == start_of(@entries.get(word).id)
  claim (old self).has_no_rival(check)
  claim if result { @has_recorded(check, old self) } else { identical(self, old self) }

  spec before = self
  is_queued = @cells.try_enqueue(position(start, word, kind), mark)
  proof if is_queued { queueing_records(before, self, check) }
  is_queued
}

// Gives a word's page its first user as its owner, and its cells unless it has had some.
fn Shadow.add_page(edit self, word: Word, owner: Slot, marks: ProofOnly<Marks>) -> Entry {
  proved require @is_valid(marks) and not @entries.get(word).is_in_use()
  claim @is_valid(marks) and @has_same_marks(old self)
  claim @entries.get(word) == result and result.is_owned_by(owner) and @keeps_watch(old self)
  claim every clock: Clock {
    if (old self).suits(clock, marks) { @suits(clock, marks) }
  }

  var id = @entries.entry(word).id
  if id == no_id {
    id = @cells.add_page()
    @pages.push(Page { number: proof_only(page_of(word)) })
  }

  entry = Entry.owned(id, owner)
  @entries.set(word, entry)
  if edit @in_use is some(pages) { pages.add(word) }
  entry
}

fn Shadow.disown(edit self, word: Word, page: PageId, marks: ProofOnly<Marks>) {
  proved require @is_valid(marks)
    and @entries.get(word).has_owner()
    and @entries.get(word).id == page
  proved require every at: Size { @cells.is_quiet(at) }
  claim @is_valid(marks) and @has_same_marks(old self) and @keeps_watch(old self)
  claim @entries.get(word).id == page and @entries.get(word).is_ownerless()
  claim every clock: Clock {
    if (old self).suits(clock, marks) { @suits(clock, marks) }
  }

  @recent.forget(word)
  @entries.set(word, Entry.unowned(page))
}

// Returns a word's page, which is watched until it's retired.
fn Shadow.watch(edit self, word: Word, marks: ProofOnly<Marks>) -> PageId {
  proved require @is_valid(marks)
  claim @is_valid(marks) and @has_same_marks(old self) and @keeps_watch(old self)
  claim @entries.get(word).id == result and @is_watched(word)
  claim every clock: Clock {
    if (old self).suits(clock, marks) { @suits(clock, marks) }
  }

  var entry = @entries.entry(word)
  if entry.is_watched() { return entry.id }

  if not entry.is_in_use() { entry = @add_page(word, 0, marks) }
  if entry.has_owner() {
    @cells.flush()
    @disown(word, entry.id, marks)
  }

  @entries.set(word, Entry.watched(entry.id))
  entry.id
}

// Gives an unowned page to the clock's slot, if that comes after all of the page's marks.
fn Shadow.try_to_own(edit self, word: Word, page: PageId, now: Mark, clock: Clock, marks: Marks) {
  spec check = Check { kind: :load, word, mark: now, clock, marks }

  proved require @is_ready_for(check) and is_packed(now) and not @is_watched(word)
  proved require @entries.get(word).is_ownerless() and @entries.get(word).id == page
  claim @is_ready_for(check) and @continues(old self, check) and @has_same_marks(old self)
  claim @is_open_to(slot_of(clock.now), word, page)

  prove every n in 0..page_size { @cells.is_quiet(position(start_of(page), Word(n), :store)) } by {
    neighbor = Word(page_of(word) * page_size + n)
    prove @has_valid_page(neighbor)
  }

  if not can_own(@cells, page, now, clock, marks) { return }
  prove every other: Word {
    if page_of(other) == page_of(word) { is_ownable(@cells, page, other, clock, marks) }
  } by {
    prove is_ownable(@cells, page, Word(word_in_page(other)), clock, marks)
  }

  @entries.set(word, Entry.owned(page, slot_of(clock.now)))
  @pages[page].streak = Streak {}
}

// Records a load that the word's last load doesn't come before, or one of a word that's shared.
fn Shadow.add_shared_load(
  edit self,
  page: PageId,
  word: Word,
  trace: Trace,
  marks: Marks,
  clock: ProofOnly<Clock>,
) {
  spec check = Check { kind: :load, word, mark: trace.mark, clock, marks }

  proved require @is_ready_for(check) and @is_open_to(slot_of(clock.now), word, page)
  proved require is_shared(@cell(word, :load))
    or not clock.covers(marks.stamp_in(@cell(word, :load)))
  proved require not (is_packed(@cell(word, :store))
    and has_same_epoch(@cell(word, :store), @cell(word, :load)))
  claim @has_recorded(check, old self)

  (store_at, load_at) = positions(page, word)
  (last_store, last_load) = @cells.word(store_at)
  crowd = @pages[page].crowd else @add_crowd(word, proof_only(marks))
  spec before = self
  prove last_store == @cell(word, :store) and last_load == @cell(word, :load)
  prove @is_ready_for(check) and @entries.get(word).is_ownerless()
  prove @remembers_same_as(old self) and @continues(old self, check)
  var list = if is_shared(last_load) {
    list_of(last_load)
  } else {
    @readers.share(crowd, word, marks.stamp(last_store))
    @readers.put(crowd, word, none, slot_of(marks.stamp(last_load)), @cells.trace(load_at))
  }

  list = @readers.put(crowd, word, list, slot_of(marks.stamp(trace.mark)), trace)
  @cells.put(load_at, Trace { mark: shared_mark(list) })

  // Only this word's loads have changed.
  prove every other: Word {
    @cell(other, :store) == before.cell(other, :store)
      and (other == word or @cell(other, :load) == before.cell(other, :load))
  }

  prove @readers.keeps_others(word, before.readers) and @readers.continues(before.readers)
  prove @has_valid_marks(word, marks)
  prove @is_valid(marks)
  prove @continues(before, check)

  // This slot has the new load, and every other slot has the one that it had.
  prove @readers.load_of(word, slot_of(clock.now)) == trace.mark
    and @remembers(word, :load, trace.mark)
  prove every slot: Slot {
    slot == slot_of(clock.now)
      or @readers.load_of(word, slot)
        == if is_shared(last_load) {
          before.readers.load_of(word, slot)
        } else if slot == slot_of(marks.stamp_in(last_load)) {
          last_load
        } else {
          blank
        }
  }

  prove if not is_shared(last_load) {
    @readers.load_of(word, slot_of(marks.stamp_in(last_load))) == last_load
  }

  prove @keeps_others(word, before)
  prove every mark: Mark {
    if before.remembers(word, :load, mark) {
      @remembers(word, :load, mark) or clock.covers(marks.stamp_in(mark))
    }
  }

  // Adding a crowd changed no marks.
  prove @has_recorded(check, before)
  proof recording_continues(old self, before, self, check)
}

// Records a store to a shared word, and adds the loads that it races with to `rivals`.
fn Shadow.store_to_shared_word(
  edit self,
  page: PageId,
  word: Word,
  trace: Trace,
  clock: Clock,
  marks: Marks,
  edit rivals: List<Rival>,
) {
  spec was = old self
  spec check = Check { kind: :store, word, mark: trace.mark, clock, marks }

  proved require @is_ready_for(check) and @is_open_to(slot_of(clock.now), word, page)
  proved require is_shared(@cell(word, :load))
  claim @has_recorded(check, was) and every rival in old rivals { rivals.has(rival) }
  claim every rival in rivals {
    (old rivals).has(rival) or was.has_rival(check, rival.kind, rival.trace.mark)
  }

  claim if rivals.is_empty() {
    every mark: Mark { not was.has_rival(check, :load, mark) }
  }

  (store_at, load_at) = positions(page, word)
  crowd = @pages[page].crowd else panic("a shared word's page has a crowd")
  @readers.unshare(crowd, word, list_of(@cells.mark(load_at)), clock, marks, edit rivals)

  prove if rivals.is_empty() {
    every mark: Mark { not was.has_rival(check, :load, mark) }
  }

  @cells.put(store_at, trace)
  @cells.put(load_at, Trace { mark: blank })

  prove every other: Word {
    other == word
      or (@cell(other, :store) == was.cell(other, :store)
        and @cell(other, :load) == was.cell(other, :load))
  }

  prove @cell(word, :store) == trace.mark and @cell(word, :load) == blank
  prove every other: Word { @has_valid_page(other) }
  prove every other: Word { @has_valid_marks(other, marks) }
  prove @keeps_others(word, was)
  prove @continues(was, check)
  prove @remembers(word, :store, trace.mark)
  prove @has_recorded(check, was)
  @trim_crowd(word, page, proof_only(marks))
}

// Does for one word what `free` does.
inline fn Shadow.free_word(
  edit self,
  page: PageId,
  word: Word,
  clock: Clock,
  marks: Marks,
) -> Bool {
  proved require @is_valid(marks) and @is_at_rest(word, page)
  claim @has_freed(free_of(word, clock, marks), old self) and @only_changes(word, old self)
  claim if result { @is_blank(word) }

  (store_at, load_at) = positions(page, word)
  (store, load) = (@cells.mark(store_at), @cells.mark(load_at))
  if store == blank and load == blank { return true }

  if is_shared(load) {
    @free_shared_word(page, word, clock, marks)
  } else {
    if clock.covers(marks.stamp(store)) { @cells.put(store_at, Trace { mark: blank }) }
    if clock.covers(marks.stamp(load)) { @cells.put(load_at, Trace { mark: blank }) }
    prove @only_changes(word, old self)
    proof word_is_freed(old self, self, word, clock, marks)
  }

  @cells.mark(store_at) == blank and @cells.mark(load_at) == blank
}

// The word only stays shared if the clock doesn't come after several of its loads.
fn Shadow.free_shared_word(edit self, page: PageId, word: Word, clock: Clock, marks: Marks) {
  spec was = old self

  proved require @is_valid(marks) and @is_at_rest(word, page) and is_shared(@cell(word, :load))
  claim @has_freed(free_of(word, clock, marks), was) and @only_changes(word, was)

  (store_at, load_at) = positions(page, word)
  if clock.covers(marks.stamp(@cells.mark(store_at))) {
    @cells.put(store_at, Trace { mark: blank })
  }

  crowd = @pages[page].crowd else panic("a shared word's page has a crowd")
  loads = @readers.take_remaining(crowd, word, list_of(@cells.mark(load_at)), clock, marks)
  prove every load in loads {
    mark = load.mark
    marks.can_read(mark)
      and not is_shared(mark)
      and not clock.covers(marks.stamp_in(mark))
      and was.readers.load_of(word, slot_of(marks.stamp_in(mark))) == mark
  }

  prove every mark: Mark {
    (was.remembers(word, :load, mark) and not clock.covers(marks.stamp_in(mark)))
      == any load in loads { load.mark == mark }
  }

  if loads.size > 1 {
    list = @readers.share_again(crowd, word, marks.stamp(@cells.mark(store_at)), loads, marks)
    @cells.put(load_at, Trace { mark: shared_mark(list) })
  } else {
    @cells.put(load_at, loads.first() else Trace { mark: blank })
  }

  prove @only_changes(word, was)
  prove @has_valid_marks(word, marks)
  prove every mark: Mark {
    @remembers(word, :load, mark) == any load in loads { load.mark == mark }
  }

  proof word_is_freed(was, self, word, clock, marks)
}

// Gives a crowd to a word's page, which can't have an owner, since two threads are loading the
// word.
fn Shadow.add_crowd(edit self, word: Word, marks: ProofOnly<Marks>) -> CrowdId {
  spec page = (old @entries).get(word).id

  proved require @is_valid(marks)
    and @entries.get(word).is_ownerless()
    and @pages[page].crowd is none
  claim @is_valid(marks) and identical(@cells, old @cells) and @pages[page].crowd == result
  claim @entries.get(word).id == page
    and @entries.get(word).is_ownerless()
    and @keeps_watch(old self)
  claim every other: Word {
    @cell(other, :store) == (old self).cell(other, :store)
      and @cell(other, :load) == (old self).cell(other, :load)
      and @readers.keeps_word(other, old @readers)
  }

  claim every clock: Clock {
    if (old self).suits(clock, marks) { @suits(clock, marks) }
  }

  crowd = @readers.add_crowd(word)
  entry = @entries.entry(word)
  if not entry.is_watched() { @entries.set(word, Entry.crowded(entry.id, crowd)) }

  @pages[entry.id].crowd = crowd
  crowd
}

// Gives back what a word's page no longer needs for its readers, once some have been cleared.
inline fn Shadow.trim_crowd(edit self, word: Word, page: PageId, marks: ProofOnly<Marks>) {
  proved require @is_valid(marks) and @is_in_use(word) and @entries.get(word).id == page
  proved require every other: Word { page_of(other) != page_of(word) or @is_at_rest(other, page) }
  claim @has_trimmed(old self, marks)

  crowd = @pages[page].crowd else return
  if @readers.has_wasted_sheets(crowd) { @drop_sheets(word, page, crowd, marks) }
  spec before = self
  if not @readers.try_remove_crowd(crowd, word) { return }

  @pages[page].crowd = none
  if @entries.entry(word).crowd() is not none { @entries.set(word, Entry.unowned(page)) }

  prove every other: Word {
    @cell(other, :store) == before.cell(other, :store)
      and @cell(other, :load) == before.cell(other, :load)
  }

  prove every other: Word { @has_valid_page(other) }
  prove every other: Word { @has_valid_marks(other, marks) }
  prove @has_trimmed(before, marks)
}

// Moves every load on the sheets of a word's page to a list, and gives the sheets back.
fn Shadow.drop_sheets(
  edit self,
  word: Word,
  page: PageId,
  crowd: CrowdId,
  marks: ProofOnly<Marks>,
) {
  spec was = old self

  proved require @is_valid(marks) and @pages.get(page)?.crowd == crowd
  proved require every other: Word { page_of(other) != page_of(word) or @is_at_rest(other, page) }
  claim @has_trimmed(was, marks)
    and identical(self, Shadow { ..was, cells: @cells, readers: @readers })

  for n in 0..page_size {
    invariant @has_trimmed(was, marks)
      and identical(self, Shadow { ..was, cells: @cells, readers: @readers })
    invariant every other: Word {
      if page_of(other) == page_of(word)
          and word_in_page(other) < n
          and @readers.shares.has(other) {
        @readers.is_gathered(crowd, other)
      }
    }

    spec before = self
    neighbor = page_of(word) * page_size + Word(n)
    prove page_of(neighbor) == page_of(word) and word_in_page(neighbor) == n
    prove @is_at_rest(neighbor, page) and @has_valid_marks(neighbor, marks)
    load_at = position(start_of(page), neighbor, :load)
    if not is_shared(@cells.mark(load_at)) { continue }
    list = @readers.gather(crowd, neighbor, list_of(@cells.mark(load_at)))
    @cells.put(load_at, Trace { mark: shared_mark(list) })
    proof gathering_trims(before, self, neighbor, marks)
  }

  spec gathered = self
  prove @has_valid_page(word)
  @readers.drop_sheets(crowd, word)
  prove every other: Word { @has_valid_page(other) }
  prove every other: Word { @has_valid_marks(other, marks) }
  prove @has_trimmed(gathered, marks)
}

// Counts an access, and returns whether its slot should now try to own the page.
inline fn Streak.extend(edit self, slot: Slot) -> Bool {
  @length = if slot == @slot { @length + 1 } else { 1 }
  @slot = slot
  if @length < @patience { return false }

  (@length, @patience) = (0, min(2 * @patience, max_patience))
  true
}

// Whether the queue would do just what `load` and `store` do, for any access to the page by this
// clock's slot, now or later. `now` is a mark that the slot has just made.
fn can_own(cells: Cells, page: PageId, now: Mark, clock: Clock, marks: Marks) -> Bool {
  proved require every n in 0..page_size {
    cells.is_quiet(position(start_of(page), Word(n), :store))
  }

  proved require is_packed(now) and marks.stamp_in(now) == clock.now
  claim if result {
    every n in 0..page_size { is_ownable(cells, page, Word(n), clock, marks) }
  }

  for n in 0..page_size {
    invariant every done in 0..n { is_ownable(cells, page, Word(done), clock, marks) }

    store_at = position(start_of(page), Word(n), :store)
    if is_own_past(cells.mark(store_at), now) & is_own_past(cells.mark(store_at + 1), now) {
      continue
    }

    (store, load) = cells.word(store_at)
    if is_shared(load) { return false }

    (stored, loaded) = (marks.stamp(store), marks.stamp(load))
    if not clock.covers(stored) or not clock.covers(loaded) { return false }

    // The queue only knows a repeat by its packed epoch, and takes every such store for one.
    if stored == clock.now and (load != blank or not is_packed(store)) { return false }
    if loaded == clock.now and not is_packed(load) { return false }
  }

  true
}
