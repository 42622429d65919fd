# racedetector
A Stet package that finds data races among the threads of a simulated machine. Two accesses race if they touch the same word, at least one writes, at least one is plain and not atomic, and no lock, start, join, atomic or fence puts them in order, and no free has ended the first. The detector finds that even in a run whose results came out right.

Add it to a program with `stet add PATH/TO/THIS/FOLDER local/racedetector`. Then tell it of each event, in the order that your machine performs them:

```stet
import local/racedetector { Detector, main_thread }

fn main() {
  var detector = Detector.new()
  worker = detector.start(main_thread)

  detector.acquire(worker, lock: 0xa)
  detector.store(worker, word: 0x100, instruction: 0x40)
  detector.release(worker, lock: 0xa)
  detector.load(main_thread, word: 0x100, instruction: 0x18)  // This doesn't take the lock.

  for race in detector.races() { Console.print("{race}") }
}
```
```text
race on word 0x100
  earlier: store by thread 1 at instruction 0x40, holding lock 0xa
  later:   load by thread 0 at instruction 0x18, holding no locks
```

demo/main.stet connects it to a tiny machine. Build that with `stet build demo/main.stet -o tmp/demo`, and run `tmp/demo`.

| Call | What it does |
|-|-|
| `load(thread, word, instruction)`, `store(…)` | Checks a plain access, and records it. |
| `atomic_load(thread, word, instruction, ordering)`, `atomic_store(…)`, `atomic_update(…)` | Does the same for an atomic access. An update is any read-modify-write. |
| `fence(thread, ordering)` | Records a fence. |
| `acquire(thread, lock)`, `release(thread, lock)` | Records that a thread has got a lock, or let it go. The holder may acquire it again, and may release its locks in any order. |
| `start(parent)` | Returns a new thread. Its `number` counts up from `main_thread`'s 0. |
| `join(waiter, finished)` | Records that one thread has waited for another to end. A thread can be joined once. |
| `free(thread, first, count)` | Records that a thread has handed back `count` words, from `first` on. |
| `races()` | Returns one `Race` for each pair of instructions. A Race has a `word`, and an `earlier` and a `later` access, each with its `thread`, `kind`, `instruction` and `locks`. |
| `first_race(word)`, `racy_words()` | Return a word's first race, and all the words that have one, even where `races()` lists the pair under another word. |
| `shared_word_count()` | Says how many words are keeping a timestamp for each of several plain readers. |

Words, instructions and locks are any `u64`s that you choose. If your machine addresses bytes, divide an address by the size of a word. An impossible event, such as the release of a lock that isn't held, fails with a `Refusal` and changes nothing.

**Use a `Thread` only with the detector that started it.** One from another detector may be taken for a local thread without warning, which can hide a race. It's only refused if no running thread has its number and slot.

Only the observed run is judged, so another schedule may have other races. After a word's first race, its later ones are real when they're reported, but some may go unreported.

## Atomics and fences
An `Ordering` is `:relaxed`, `:acquire`, `:release` or `:both`. A load that releases, a store that acquires and a relaxed fence are refused. Atomic and plain accesses share their words, and reports call the new kinds "atomic load", "atomic store" and "atomic update".

A store or update that releases publishes all that its thread comes after on the word, and a load or update that acquires comes after all that the word carries. An atomic store replaces what's there, an update adds to it, and a plain store empties it. Fences do the same through accesses that don't release or acquire themselves. NOTES.md has the exact rules. So this hand-off has no race:

```stet
detector.store(producer, message, 0x10)
detector.atomic_store(producer, flag, 0x14, :release)
detector.atomic_load(consumer, flag, 0x20, :acquire)
detector.load(consumer, message, 0x24)
```

| To report | Call |
|-|-|
| A semaphore's post | `atomic_update(thread, semaphore, instruction, :release)`, where `semaphore` is a word of its own. |
| A semaphore's wait | `atomic_update(thread, semaphore, instruction, :acquire)`, when the wait ends. It then comes after every post so far, and not just the one that woke it. |
| A compare-and-swap that succeeds | `atomic_update`, with its ordering for success. |
| A compare-and-swap that fails | `atomic_load`, with its ordering for failure, which is `:relaxed` or `:acquire`. It wrote nothing, so as an update it could give false reports and hide real ones. |
| A sequentially consistent access | `atomic_load` with `:acquire`, `atomic_store` with `:release`, or `atomic_update` with `:both`. Such a fence is `:both` too. |

A load is taken to read the word's latest store, in the order that you report them.

## Freeing memory
An allocator hands a freed block to whichever thread asks next. If your machine doesn't report the allocator's own locking, report each free, before the block can be handed out again. This has no race:

```stet
detector.store(old_owner, block, 0x10)
detector.free(old_owner, first: block, count: 4)
detector.store(new_owner, block, 0x20)
```

A free ends every access to its block that its thread comes after, whether plain or atomic, and those are never reported against the next user.

It also ends an atomic store or update of a word in its block if its thread has since read that word, by an atomic load or update. The writer's earlier atomic loads of that word end with it. So an object can be dropped by a release fence and a relaxed update. This orders nothing, and ends no plain access. **Any later read by the freeing thread itself counts, whatever has happened since, and no other thread's does.** So it makes no difference if the word was written again or freed in between, and a read by a thread that it has joined doesn't count.

The block's words also stop carrying what was published on them. A free orders nothing on other words, leaves locks alone, and keeps the races that have been found. Its block may be empty, untouched, freed already or huge, as a stack is. It's refused if its thread isn't running, or if the block goes past word 2^64 - 1.

- **No allocation is reported, so any access after a free counts as the next user's.** A use after free isn't found as such, and nor is a double free.
- **Any other access that isn't ordered before the free isn't ended.** It's reported if the next user races with it, since it could as well have come after the free. So the last owner of a counted object has to acquire before it frees, and the others have to release, by their updates or by fences before them. The free itself is never named in a report.

## Size and speed
The method is FastTrack's. A word keeps 64 bits for its last store and 64 for its last load, each with a timestamp and an instruction, so it takes 16 bytes. Words are kept in pages of 256, and a page that's accessed under a lock takes 8 bytes more for each word. A word that's far from all others takes 6 KB, so use addresses or a count as words, and not hashes.

Once unordered threads read a word it's shared, and keeps a timestamp for each of them until its next store, or a free that ends them.
- **A shared word takes 24 bytes more, and 16 for each reader.** Its list doubles as it grows, so two readers take 56 bytes and five take 152. Four million words with two readers each take 320 MB in all.
- **A page takes 1 to 1.5 KB more** while it has any shared word.
- **A thread that has read 32 of a page's shared words may get 2 KB for that page,** which holds the rest of its loads there and makes them quick. It needs 128 if those words average three readers or fewer, as in an array that's dealt out. That comes to about 12 bytes a reader if many threads read the whole page, and 64 more than above for one that only reads 32. It's taken back once stores and frees leave the thread under 16 of them. The first 1 MB of these goes to threads that have read fewer.

So a reader usually takes 12 to 45 bytes, and at worst about 165, besides its page. What stores and frees clear is used again, so the total goes by the readers of the run's busiest moment. A million words that 64 threads read 4,096 at a time, with each chunk then overwritten or freed, take 22 MB.

Two kinds of access are quickest, since they can't race and so needn't wait for memory: those to a page that only their thread is using, and loads from a table that many threads read, once their thread has that page's 2 KB. They're slower while their thread holds a lock, and table loads are slower past 128 thread slots. An access also takes longer, with the same answers, if it doesn't fit in 64 bits. That happens past 1,024 slots, past 2^27 releases and starts in one slot, or past 65,536 instructions that are over 2^24 away from the first one.

A timestamp has room for 65,536 thread slots, and for 2^48 releases and starts in each. A joined thread's slot is used again by a parent that's ordered after the join, so a run can have millions of short threads if their parents join them as they go. Threads that are never joined, or whose parent never hears of the join, each use up a slot for good.

**Recursive fork and join runs out of slots at about 65,000 threads in all,** however few run at once, and even if each is joined by its own parent. A call starts its threads before it has heard of any join, so each takes a new slot. Take a fib(n) whose calls each start two threads and then join both. fib(22) starts 57,312 and is accepted. fib(23) would start 92,734, and its 65,536th start is refused with `too_many_threads`.

A clock takes 8 bytes for each slot up to the highest that it has heard from. Each running thread has one, as does each lock that was ever released. Passing a lock, a start and a join take time in proportion. So n threads that all share a lock take about 10n² bytes, which is 4 GB for 20,000, and so do n threads whose parent has joined n others. With 1,000 threads that have heard from each other, 100,000 locks take 800 MB.

A thread may hold many locks at once, and release them in any order, at about the same cost for each. The locks of an access are only listed for the reports in `races()`, and each time that you call `first_race`.

A word that has had an atomic access takes about 100 bytes more, and 40 for each further slot's last atomic load or last atomic write, until its next plain store or a free that ends them all. A slot that has had several threads may keep one more load. If it carries anything, that takes about 70 bytes and a clock. None of that grows with the number of accesses. Publishing and acquiring take time in proportion to the clock, and a plain access to such a word looks at each slot's atomic accesses. A thread keeps a clock for its release fence, and one for what awaits its acquire fence. So n threads that all release-update one word and make fences take up to 16n² bytes, which is 3.5 GB for 15,000.

A page that has had an atomic access loses the quick paths until it's freed whole, so its plain accesses take about five times as long. Other pages keep them.

A free skips the pages that aren't in use, however many there are. In the others it takes about 8 ns for each word of its block, or up to 60 ns in a page that has had an atomic access, and more for a word with several readers. A page that's freed whole is no longer in use, unless it has an access that wasn't ended. Its memory is kept for that page's next user, and isn't given back. The first free that has to search for a page sorts those in use, which takes up to 1 µs for each, and they're then kept in order.

bench/server.stet builds as the demo does, and simulates a server with 32 workers. Its 300 million events take about 8 s and 150 MB, and making them up is 2 s of that. bench/main.stet has the workloads below. All these are rough times on one core of a shared x86-64 machine, where a cache miss costs 140 ns.

| Workload | An event | Peak memory |
|-|-:|-:|
| 8 threads update their own arrays, a million words in all | 8 ns | 19 MB |
| 16 threads read one table | 12 ns | 20 MB |
| 8 threads count under one lock | 27 ns | 0.5 MB |
| Transfers among 10,000 accounts with a lock each | 43 ns | 4 MB |
| A million short threads | 45 ns | 17 MB |
| Every access races, on a million words | 125 ns | 115 MB |
| Random stores among 16 million words | 200 ns | 270 MB |
| 4,096 threads count under one lock | 1,600 ns | 170 MB |
| 8 threads bump a relaxed counter | 45 ns | 0.5 MB |
| 8 threads count under a spinlock | 45 ns | 0.5 MB |
| 4 threads drop their references to a million objects | 130 ns | 500 MB |
| The first workload, with a flag in every page of the arrays | 25 ns | 20 MB |
| The same, with the 4,096 flags in other pages | 5 ns | 36 MB |
| 7 threads fill and free blocks of 4 words, a million words in all | 30 ns | 19 MB |
| The same, with blocks of 4,096 words | 14 ns | 19 MB |

## What's proved
These hold for any run of events. The claims are on the Detector's calls in core/detector.stet, in words that core/rules.stet defines.

- **Only the events order accesses.** A thread comes after its own accesses. A start hands on all that the parent comes after, a join all that the finished thread came after, and an acquire all that the lock's earlier holders came after when they released it. Atomic accesses and fences hand on just what NOTES.md's rules say. Nothing else orders two accesses.
- **Every report is a real race.** It names two accesses that happened, with their word, threads, kinds and instructions. At least one writes, at least one is plain, nothing orders them, and no free has ended the first. So ordered accesses, pairs of loads and pairs of atomic accesses are never reported.
- **Each word's first race is found,** at the access that makes it. That's the word's first race in the whole run, and a free doesn't start the count again.
- **A word's first race never changes,** and nor do its lists of locks.
- **No pair of instructions is listed twice,** in either order. The pair of each word's first race is listed, and a report stays in the list for good.
- **A free ends just the accesses to its block that its thread comes after, and the atomic writes there that it has since read,** with their writers' earlier atomic loads of the same word. That includes all of the thread's own accesses, and no plain access that it doesn't come after. None that's ended is reported against a later access. The block's words stop carrying what was published on them. Other words, the reports, the order, the fences and who holds each lock stay as they were.
- **Just the impossible events are refused.** Those are any event of a thread that isn't running, a join of such a thread or of oneself, an acquire of a lock that another thread holds, a release of one that the thread doesn't hold, an atomic load that releases, an atomic store that acquires, a relaxed fence, and a free that goes past the last word. A start can also be refused, but only once all 65,536 thread slots have been used.
- **A refused event changes nothing that these rules speak of:** the accesses so far, the reports, the order, the running threads, who holds each lock, what each word carries, and the fences.

## What's only tested
- **That a report lists the right locks** for each access.
- **Which races are listed after a word's first.** That includes finding a race in a recycled block, on a word that raced in an earlier use.
- **Which earlier access is named,** when several race with the later one. NOTES.md has the rules.
- **That no call panics or loops forever.** The proofs are about calls that return. Indexes and sums are checked at run time, so a counter that ran out would panic and not wrap.
- That a joined thread's slot is used again, by a parent that's ordered after the join.
- Which `Refusal` an event fails with, the threads' numbers, the order of `racy_words()`, `shared_word_count()`, and how a race prints.
- Time and memory, including that the quick paths are taken, that a word's memory doesn't grow with its accesses, that the readers' memory stays in proportion to them, and that a free skips the pages that aren't in use.

The tests check each event of generated programs against a model with no clocks, which keeps every event and all that came before it (tests/). They also compare the detector's exact answers with those of a plain FastTrack, tests/plain.stet, as test/long_programs.stet does on longer programs. test/spilled_marks.stet does so while a thread's counter passes 2^27, and with the table of distant instructions full. test/large.stet runs 65,536 threads, 300,000 locks, and fib(22) and fib(23). test/held_locks.stet limits the time and memory of programs that hold up to 100,000 locks at once, test/hand_over_hand.stet those of a thread that locks hand over hand, test/busy_atomics.stet those of a word with millions of atomic accesses, and test/recycled_blocks.stet those of two million counted objects and of a huge stack that's freed over and over. test/shared_reading.stet limits the memory of three programs whose threads read the same words, and test/reader_memory.stet that of 120 made-up ones.
