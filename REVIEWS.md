# Reviews

## 2027-01-07, after frees were added (e02edec)
**No bug was found.** All of this was tried from a separate program that imports the package.

- 400 random programs, 34 million events in all, were checked against a separate model that keeps every access. They mixed frees, atomics, fences, joins, refused events, a million possible locks, over 1,024 threads, distant instructions and the last word. All 750,000 reports were real races with the right locks, and each word's first race was found. So was the first race of each later use of a word that had been wholly freed, which isn't proved.
- Frees of no words, of 2^64 - 1 words, up to and past the last word, and by a joined thread were accepted or refused as they should be.
- Two million objects in 1,000 recycled blocks took from 0.1 to 3 s, with blocks of 4 to 100,000 words. Storing to 400,000 scattered pages and then freeing all of memory 1,000 times took 1.4 s.
- README's first example prints what README shows, and the demo runs.

### Gaps for the owner to decide
README.md or NOTES.md gives each of these, so none is counted as a bug. Those likeliest to hurt come first. A and B are threads that nothing else orders.

1. **Code that orders by fences still gets reports on recycled blocks.** A stores D, makes a release fence, and relaxed-stores F. B relaxed-loads F, makes an acquire fence, loads D, and frees both. If B itself, or anyone else, then stores F as the next user, that's reported against A's atomic store. A count that's dropped by a release fence and a relaxed update does the same: two million such objects in 1,000 blocks gave one report and 1,000 racy words, where release updates gave none. By the rules it's a race, since a fence doesn't publish the access after it. But such code is common, and the ticket says that the next user starts clean, "whether that was plain or atomic". This is NOTES.md's first open question.
2. **A free that races with an access is silent, and so is a use after free.** A loads D, and B frees it: no report. A stores D and frees it, and B loads it through a stale pointer: no report, though there would be one if the free weren't reported. The ticket asks for the second, and the first is NOTES.md's second open question.
3. **A lock in a recycled block can hide a race elsewhere.** A stores X, acquires and releases lock 0x100, and frees the block at 0x100. B acquires and releases the new object's lock 0x100, and stores X. Nothing is reported, but X races if B's lock has a new number. The ticket says that a free leaves locks alone, so a caller who names locks by address gets this with no warning.
4. **A thread from another detector can hide a race.** Two detectors each start one thread. Both threads store one word in the first detector. Neither store is refused, and there's no report.
5. **Threads that are never joined run out.** Starts were refused once there had been 65,536 threads, though each did one store and a free. The same happens if they're all joined by a thread that their parent never hears from. A server that detaches a thread for each request would reach this.
6. **Freed memory isn't given back.** Storing to and then freeing 500,000 blocks of 256 words, each at a new address, took 2 GB with nothing live.
7. **A recycled word keeps its old first race.** If a later use of the word races too, that's in `races()` if its pair is new, but `first_race` still gives the old object's. And if A and B race on D, B frees it, and the main thread stores it, that store isn't reported against A's, which the free didn't end.

One cost isn't in README: each atomic write looks at all of its word's plain readers since the last plain store or free, even those that have been joined. A million relaxed updates took 0.05 s after 8 readers, and 7 s after 4,096.

## 2027-01-07, a second look at the same code (71685f6)
**Three bugs were found, all in the memory that shared reading takes. No answer was wrong.** This review looked at what the last one left: NOTES.md's "Other rules", and the costs of ordinary parallel programs. All of it was tried from a separate program that imports the package. Memory is the peak resident size.

- 600 generated programs, 73 million events in all, ran in phases of private work, table reading, atomics and frees, with barriers between most. They agreed with a separate model on which earlier access is named, each report's locks, `shared_word_count()` after every event, the order of `racy_words()`, the threads' numbers and the text of each refusal. A copy of the detector that was made halfway, and given the rest of the events, ended with the same reports.
- Locks, instructions and atomic words that were spaced by 2^12, 2^32 and 2^44 caused no slowdown beyond README's cost for far words.
- The 15 workloads in README's table, and bench/server.stet, met its figures for time and memory.

### Bugs
None of these programs has a race, and none was reported.

1. **The memory for a word's readers is kept after its next store, so a program that works through an array in chunks takes gigabytes.**
   - Input: for each of 1,024 chunks of 4,096 words, laid end to end from word 0, the main thread starts 64 threads. Each loads the whole chunk in turn. The main thread joins them all, and then stores every word of the chunk.
   - Right: under 100 MB. README says that a word takes 16 bytes, and "Only while unordered threads are reading a word does it keep a timestamp for each of them, until its next store." SPEC.md asks for "one small timestamp per word until shared reading demands more". That's 67 MB for the words, and 4 MB for one chunk's readers.
   - Seen: **2.2 GB**, though `shared_word_count()` never passed 4,096 and ended at 0. It grows with every chunk, and 256 chunks took 550 MB. With 8 readers it took 320 MB, and with 16 readers and 4,096 chunks 2.3 GB, where README gives 270 MB. A pool of threads with barriers does the same, whether each chunk is then stored or freed. If the main thread first starts 128 threads that do nothing, the same program takes 89 MB.
2. **An array that's dealt out to threads word by word takes memory for every thread, and not just for each word's readers.**
   - Input: the main thread starts 64 threads. For each word w of the 4,194,304 from 0 that has w mod 64 = i, thread i loads w and w + 1, which wraps at the end. Each thread finishes before the next begins. So every word has exactly two readers.
   - Right: README says "8 bytes a reader in a table that's read often, and otherwise 16", which comes to 200 MB with the words.
   - Seen: **2.3 GB**, or 265 bytes a reader, and 1.2 GB with 32 threads. It's 460 MB if 128 idle threads are started first, and 490 MB if each word's two readers are dealt out in 64 solid blocks. Even those are over twice README's figure.
3. **A word with two readers can take as much memory as another word's hundreds.**
   - Input: the main thread starts 256 threads, which do 100,000 rounds. In round r, all load word 0 and pass a barrier. The main thread stores word 0. The first two threads load word 1,024 + 16r, and all pass a barrier. A barrier is every thread acquiring and releasing lock 0 in turn, until each has heard from all.
   - Right: about 30 MB by README's figures, since word 0's readers are only kept until its store.
   - Seen: **450 MB**, or 4 KB for each word that has two readers. If the store of word 0 comes just after the two loads, it's 45 MB.

### Gaps for the owner to decide
The last review's seven still stand. These add to them.

8. **Recursive fork and join runs out of threads, though every thread is joined by its own parent.** In fib(n), a call with n ≥ 2 starts two threads, each runs its call to the end, and the caller joins both. fib(22) finished, with 57,313 threads in 4 s. In fib(23) a start was refused after 65,535 threads, with never more than 45 running at once. It follows the rule for slots, since a thread hasn't heard of the joins under its sibling. But README says that "a run can have millions of short threads", and a reader wouldn't see this program in its two exceptions.
9. **One burst of threads slows the rest of the run.** Eight workers made two million stores under one lock in 0.1 s. After the main thread had first started and joined 10,000 threads, that took 12 s. A million short threads went from 0.05 s to 9 s. README's size for a clock implies this, but it doesn't say that the cost outlasts the threads.

One more cost isn't in README: locking hand over hand takes memory for the words that it touches. A million descents of a tree 20 levels deep took 980 MB, and 610 MB if each lock was released before the next was acquired.
