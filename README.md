# racedetector
This Stet package finds data races among the threads of a simulated machine. Your machine tells it of each load, store, lock, thread start and join, and it reports the accesses that race, with the locks that were held at each. It finds a race even in a run whose results came out right.

Two accesses race if they touch the same word, at least one writes, at least one is plain, and nothing puts them in order. A plain access is one that isn't atomic. Locks, starts, joins, atomics and fences can all put accesses in order. A free can also end an access, which then races with nothing later.

## Using it
In your program's folder, run `stet add PATH/TO/THIS/FOLDER local/racedetector`. Then tell a `Detector` of each event, in the order that your machine performs them. Save this as src/main.stet, and run it with `stet run src/main.stet`:

```stet
import local/racedetector { Detector, main_thread }

fn main() {
  var detector = Detector.new()
  worker = detector.start(main_thread)

  detector.acquire(worker, lock: 0xa)
  detector.store(worker, word: 0x100, instruction: 0x40)
  detector.release(worker, lock: 0xa)
  detector.load(main_thread, word: 0x100, instruction: 0x18)  // This doesn't take the lock.

  for race in detector.races() { Console.print("{race}") }
}
```

It prints:

```text
race on word 0x100
  earlier: store by thread 1 at instruction 0x40, holding lock 0xa
  later:   load by thread 0 at instruction 0x18, holding no locks
```

For a larger example, demo/main.stet connects it to a tiny machine. In this folder, build that with `stet build demo/main.stet -o tmp/demo`, and run `tmp/demo`.

A `Detector` has these calls:

| Call | What it does |
|-|-|
| `load(thread, word, instruction)`, `store(…)` | Checks a plain access, and records it. |
| `atomic_load(thread, word, instruction, ordering)`, `atomic_store(…)`, `atomic_update(…)` | Does the same for an atomic access. An update is any read-modify-write. |
| `fence(thread, ordering)` | Records a fence. |
| `acquire(thread, lock)`, `release(thread, lock)` | Records that a thread has got a lock, or let it go. The holder may acquire it again, and may release its locks in any order. |
| `start(parent)` | Returns a new thread. Its `number` counts up from `main_thread`'s 0. |
| `join(waiter, finished)` | Records that one thread has waited for another to end. A thread can be joined once. |
| `free(thread, first, count)` | Records that a thread has handed back `count` words, from `first` on. |
| `races()` | Returns one `Race` for each pair of instructions. A Race has a `word`, and an `earlier` and a `later` access, each with its `thread`, `kind`, `instruction` and `locks`. |
| `first_race(word)`, `racy_words()` | Return a word's first race, and all the words that have one, even where `races()` lists the pair under another word. |
| `shared_word_count()` | Says how many words are keeping a timestamp for each of several plain readers. |

Words, instructions and locks are any `u64`s that you choose. If your machine addresses bytes, divide an address by the size of a word. An impossible event, such as the release of a lock that isn't held, fails with a `Refusal` and changes nothing.

## Limits to plan for
### Races that it can miss
- **Only the observed run is judged,** so another schedule may have other races. After a word's first race, its later ones are real when they're reported, but some may go unreported.
- **A lock that's named by its address keeps its order when its block is freed.** If the block's next object has a lock at the same address, whoever acquires that comes after the old lock's holders, which can hide a race on other words. To avoid that, give each new lock a number of its own.
- **A use after free isn't found as such,** and nor is a double free. No allocation is reported, so any access after a free counts as the next user's.
- **A `Thread` only works with the detector that started it.** One from another detector may be taken for a local thread without warning, which can hide a race. It's only refused if no running thread has its number and slot.

### The number of threads
Each running thread takes one of 65,536 slots, and a start is refused with `too_many_threads` if it can't get one. A joined thread's slot is used again by a parent that's ordered after the join, so a run can have millions of short threads if their parents join them as they go.

- **A thread that's never joined uses up its slot for good.** So does one whose join no later parent hears of.
- **Recursive fork and join runs out of slots at about 65,000 threads in all,** however few run at once, and even if each is joined by its own parent. A call starts its threads before it has heard of any join, so each takes a new slot. Take a fib(n) whose calls each start two threads and then join both. fib(22) starts 57,312 and is accepted. fib(23) would start 92,734, and its 65,536th start is refused.

### Time and memory
Most events take from 5 to 200 ns, and a word usually takes 16 bytes. These cases cost much more, and the last section has the details.

- **Words that are far apart take 6 KB each,** so use addresses or a count as words, and not hashes. Freed memory is kept for the next user of the same addresses, and isn't given back.
- **Threads that all synchronize take memory by the square of their number.** 20,000 threads that share a lock take 4 GB.
- **A burst of threads goes on slowing locks, starts and joins after they've all been joined.** Two million stores under one lock take about 0.1 s, but 13 s if 10,000 threads were first started and then joined.
- **An atomic write looks at all of its word's plain readers since the last plain store or free,** even those that have been joined. A million updates take about 0.05 s after 8 readers, and 7 s after 4,096.
- **Locking hand over hand takes memory for the words that it touches,** since each word remembers the locks of its last access. A million descents that store to each node of a tree 20 levels deep take about 500 MB, and half of that if each lock is released before the next is acquired.

## What's proved
The compiler proves that these hold for any run of events. The claims are on the Detector's calls in core/detector.stet, in words that core/rules.stet defines.

- **Only the events order accesses.** A thread comes after its own accesses. A start hands on all that the parent comes after, a join all that the finished thread came after, and an acquire all that the lock's earlier holders came after when they released it. Atomic accesses and fences hand on just what NOTES.md's rules say. Nothing else orders two accesses.
- **Every report is a real race.** It names two accesses that happened, with their word, threads, kinds and instructions. At least one writes, at least one is plain, nothing orders them, and no free has ended the first. So ordered accesses, pairs of loads and pairs of atomic accesses are never reported.
- **Each word's first race is found,** at the access that makes it. That's the word's first race in the whole run, and a free doesn't start the count again.
- **A word's first race never changes,** and nor do its lists of locks.
- **No pair of instructions is listed twice,** in either order. The pair of each word's first race is listed, and a report stays in the list for good.
- **A free ends just the accesses to its block that its thread comes after, and the atomic writes there that it has since read,** with their writers' earlier atomic loads of the same word. That includes all of the thread's own accesses, and no plain access that it doesn't come after. None that's ended is reported against a later access. The block's words stop carrying what was published on them. Other words, the reports, the order, the fences and who holds each lock stay as they were.
- **Just the impossible events are refused.** Those are any event of a thread that isn't running, a join of such a thread or of oneself, an acquire of a lock that another thread holds, a release of one that the thread doesn't hold, an atomic load that releases, an atomic store that acquires, a relaxed fence, and a free that goes past the last word. A start can also be refused, but only once all 65,536 thread slots have been used.
- **A refused event changes nothing that these rules speak of:** the accesses so far, the reports, the order, the running threads, who holds each lock, what each word carries, and the fences.

## What's only tested
These are tested, and have no proof.

- **Each report lists the right locks** for both of its accesses.
- **Races after a word's first are listed** as NOTES.md says. That includes a race in a recycled block, on a word that raced in an earlier use.
- **The earlier access that's named** is the one that NOTES.md gives, when several race with the later one.
- **No call panics or loops forever.** The proofs are about calls that return. Indexes and sums are checked at run time, so a counter that ran out would panic and not wrap.
- **A joined thread's slot is used again,** by a parent that's ordered after the join.
- **The smaller answers are right.** Those are which `Refusal` an event fails with, the threads' numbers, the order of `racy_words()`, `shared_word_count()`, and how races and refusals print.
- **Time and memory stay within bounds.** The quick paths are taken, a word's memory doesn't grow with its accesses, the readers' memory stays in proportion to them, and a free skips the pages that aren't in use. The exact figures on this page were measured by hand.

The tests check each event of generated programs against a model with no clocks, which keeps every event and all that came before it. They also compare the detector's exact answers with those of a plain version of the same method. The scripts in test/ do that for longer programs, and hold large ones to limits on time and memory. They run up to 65,536 threads, 300,000 locks, and millions of accesses and frees.

To check all of this yourself, run `stet prove --thorough` and then `stet test --thorough --scripts`. AGENTS.md says where the code and the tests are.

## Atomics and fences
An `Ordering` is `:relaxed`, `:acquire`, `:release` or `:both`. A load that releases, a store that acquires and a relaxed fence are refused. Atomic and plain accesses share their words, and reports call the new kinds "atomic load", "atomic store" and "atomic update".

A store or update that releases publishes all that its thread comes after on the word, and a load or update that acquires comes after all that the word carries. An atomic store replaces what's there, an update adds to it, and a plain store empties it. Fences do the same through accesses that don't release or acquire themselves. NOTES.md has the exact rules. So this hand-off has no race:

```stet
detector.store(producer, message, 0x10)
detector.atomic_store(producer, flag, 0x14, :release)
detector.atomic_load(consumer, flag, 0x20, :acquire)
detector.load(consumer, message, 0x24)
```

| To report | Call |
|-|-|
| A semaphore's post | `atomic_update(thread, semaphore, instruction, :release)`, where `semaphore` is a word of its own. |
| A semaphore's wait | `atomic_update(thread, semaphore, instruction, :acquire)`, when the wait ends. It then comes after every post so far, and not just the one that woke it. |
| A compare-and-swap that succeeds | `atomic_update`, with its ordering for success. |
| A compare-and-swap that fails | `atomic_load`, with its ordering for failure, which is `:relaxed` or `:acquire`. It wrote nothing, so as an update it could give false reports and hide real ones. |
| A sequentially consistent access | `atomic_load` with `:acquire`, `atomic_store` with `:release`, or `atomic_update` with `:both`. Such a fence is `:both` too. |

A load is taken to read the word's latest store, in the order that you report them.

## Freeing memory
An allocator hands a freed block to whichever thread asks next. If your machine doesn't report the allocator's own locking, report each free, before the block can be handed out again. This has no race:

```stet
detector.store(old_owner, block, 0x10)
detector.free(old_owner, first: block, count: 4)
detector.store(new_owner, block, 0x20)
```

A free ends every access to its block that its thread comes after, whether plain or atomic, and those are never reported against the next user.

It also ends an atomic store or update of a word in its block if its thread has since read that word, by an atomic load or update. The writer's earlier atomic loads of that word end with it. So an object can be dropped by a release fence and a relaxed update. This orders nothing, and ends no plain access. **Any later read by the freeing thread itself counts, whatever has happened since, and no other thread's does.** So it makes no difference if the word was written again or freed in between, and a read by a thread that it has joined doesn't count.

The block's words also stop carrying what was published on them. A free orders nothing on other words, leaves locks alone, and keeps the races that have been found. Its block may be empty, untouched, freed already or huge, as a stack is. It's refused if its thread isn't running, or if the block goes past word 2^64 - 1.

**An access that a free doesn't end can still race.** It's reported if the next user races with it, since it could as well have come after the free. So the last owner of a counted object has to acquire before it frees, and the others have to release, by their updates or by fences before them. The free itself is never named in a report.

## The finer costs
### Words and their readers
The method is FastTrack's. A word keeps 64 bits for its last store and 64 for its last load, each with a timestamp and an instruction, so it takes 16 bytes. Words are kept in pages of 256, and a page that's accessed under a lock takes 8 bytes more for each word. A word that's far from all others takes 6 KB.

Once unordered threads read a word it's shared, and keeps a timestamp for each of them until its next store, or a free that ends them.
- **A shared word takes 24 bytes more, and 16 for each reader.** Its list doubles as it grows, so two readers take 56 bytes and five take 152. Four million words with two readers each take 320 MB in all.
- **A page takes 1 to 1.5 KB more** while it has any shared word.
- **A thread that has read 32 of a page's shared words may get 2 KB for that page,** which holds the rest of its loads there and makes them quick. It needs 128 if those words average three readers or fewer, as in an array that's dealt out. That comes to about 12 bytes a reader if many threads read the whole page, and 64 more than above for one that only reads 32. It's taken back once stores and frees leave the thread under 16 of them. The first 1 MB of these goes to threads that have read fewer. core/sheet_policy.stet has the exact rules.

So a reader usually takes 12 to 45 bytes, and at worst about 165, besides its page. What stores and frees clear is used again, so the total goes by the readers of the run's busiest moment. A million words that 64 threads read 4,096 at a time, with each chunk then overwritten or freed, take 22 MB.

### The quick paths
Two kinds of access are quickest, since they can't race and so needn't wait for memory: those to a page that only their thread is using, and loads from a table that many threads read, once their thread has that page's 2 KB. They're slower while their thread holds a lock, and table loads are slower past 128 thread slots. An access also takes longer, with the same answers, if it doesn't fit in 64 bits. That happens past 1,024 slots, past 2^27 releases and starts in one slot, or past 65,536 instructions that are over 2^24 away from the first one.

### Threads and locks
A timestamp has room for 65,536 thread slots, and for 2^48 releases and starts in each. A clock takes 8 bytes for each slot up to the highest that it has heard from. Each running thread has one, as does each lock that was ever released. Passing a lock, a start and a join take time in proportion. So n threads that all share a lock take about 10n² bytes, which is 4 GB for 20,000, and so do n threads whose parent has joined n others. With 1,000 threads that have heard from each other, 100,000 locks take 800 MB.

A thread may hold many locks at once, and release them in any order, at about the same cost for each. The locks of an access are only listed for the reports in `races()`, and each time that you call `first_race`.

### Atomics
A word that has had an atomic access takes about 100 bytes more, and 40 for each further slot's last atomic load or last atomic write, until its next plain store or a free that ends them all. A slot that has had several threads may keep one more load. If it carries anything, that takes about 70 bytes and a clock. None of that grows with the number of accesses. Publishing and acquiring take time in proportion to the clock, and a plain access to such a word looks at each slot's atomic accesses. A thread keeps a clock for its release fence, and one for what awaits its acquire fence. So n threads that all release-update one word and make fences take up to 16n² bytes, which is 3.5 GB for 15,000.

A page that has had an atomic access loses the quick paths until it's freed whole, so its plain accesses take about five times as long. Other pages keep them.

### Frees
A free skips the pages that aren't in use, however many there are. In the others it takes about 8 ns for each word of its block, or up to 60 ns in a page that has had an atomic access, and more for a word with several readers. A page that's freed whole is no longer in use, unless it has an access that wasn't ended. Its memory is kept for that page's next user, and isn't given back. The first free that has to search for a page sorts those in use, which takes up to 1 µs for each, and they're then kept in order.

### Benchmarks
bench/server.stet builds as the demo does, and simulates a server with 32 workers. Its 300 million events take about 8 s and 150 MB, and making them up is 2 s of that. bench/main.stet has the workloads below. All these are rough times on one core of a shared x86-64 machine, where a cache miss costs 140 ns.

| Workload | An event | Peak memory |
|-|-:|-:|
| 8 threads update their own arrays, a million words in all | 8 ns | 19 MB |
| 16 threads read one table | 12 ns | 20 MB |
| 8 threads count under one lock | 27 ns | 0.5 MB |
| Transfers among 10,000 accounts with a lock each | 43 ns | 4 MB |
| A million short threads | 45 ns | 17 MB |
| Every access races, on a million words | 125 ns | 115 MB |
| Random stores among 16 million words | 200 ns | 270 MB |
| 4,096 threads count under one lock | 1,600 ns | 170 MB |
| 8 threads bump a relaxed counter | 45 ns | 0.5 MB |
| 8 threads count under a spinlock | 45 ns | 0.5 MB |
| 4 threads drop their references to a million objects | 130 ns | 500 MB |
| The first workload, with a flag in every page of the arrays | 25 ns | 20 MB |
| The same, with the 4,096 flags in other pages | 5 ns | 36 MB |
| 7 threads fill and free blocks of 4 words, a million words in all | 30 ns | 19 MB |
| The same, with blocks of 4,096 words | 14 ns | 19 MB |
