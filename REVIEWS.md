# Reviews

## 2027-01-07, after frees were added (e02edec)
**No bug was found.** All of this was tried from a separate program that imports the package.

- 400 random programs, 34 million events in all, were checked against a separate model that keeps every access. They mixed frees, atomics, fences, joins, refused events, a million possible locks, over 1,024 threads, distant instructions and the last word. All 750,000 reports were real races with the right locks, and each word's first race was found. So was the first race of each later use of a word that had been wholly freed, which isn't proved.
- Frees of no words, of 2^64 - 1 words, up to and past the last word, and by a joined thread were accepted or refused as they should be.
- Two million objects in 1,000 recycled blocks took from 0.1 to 3 s, with blocks of 4 to 100,000 words. Storing to 400,000 scattered pages and then freeing all of memory 1,000 times took 1.4 s.
- README's first example prints what README shows, and the demo runs.

### Gaps for the owner to decide
README.md or NOTES.md gives each of these, so none is counted as a bug. Those likeliest to hurt come first. A and B are threads that nothing else orders.

1. **Code that orders by fences still gets reports on recycled blocks.** A stores D, makes a release fence, and relaxed-stores F. B relaxed-loads F, makes an acquire fence, loads D, and frees both. If B itself, or anyone else, then stores F as the next user, that's reported against A's atomic store. A count that's dropped by a release fence and a relaxed update does the same: two million such objects in 1,000 blocks gave one report and 1,000 racy words, where release updates gave none. By the rules it's a race, since a fence doesn't publish the access after it. But such code is common, and the ticket says that the next user starts clean, "whether that was plain or atomic". This is NOTES.md's first open question.
2. **A free that races with an access is silent, and so is a use after free.** A loads D, and B frees it: no report. A stores D and frees it, and B loads it through a stale pointer: no report, though there would be one if the free weren't reported. The ticket asks for the second, and the first is NOTES.md's second open question.
3. **A lock in a recycled block can hide a race elsewhere.** A stores X, acquires and releases lock 0x100, and frees the block at 0x100. B acquires and releases the new object's lock 0x100, and stores X. Nothing is reported, but X races if B's lock has a new number. The ticket says that a free leaves locks alone, so a caller who names locks by address gets this with no warning.
4. **A thread from another detector can hide a race.** Two detectors each start one thread. Both threads store one word in the first detector. Neither store is refused, and there's no report.
5. **Threads that are never joined run out.** Starts were refused once there had been 65,536 threads, though each did one store and a free. The same happens if they're all joined by a thread that their parent never hears from. A server that detaches a thread for each request would reach this.
6. **Freed memory isn't given back.** Storing to and then freeing 500,000 blocks of 256 words, each at a new address, took 2 GB with nothing live.
7. **A recycled word keeps its old first race.** If a later use of the word races too, that's in `races()` if its pair is new, but `first_race` still gives the old object's. And if A and B race on D, B frees it, and the main thread stores it, that store isn't reported against A's, which the free didn't end.

One cost isn't in README: each atomic write looks at all of its word's plain readers since the last plain store or free, even those that have been joined. A million relaxed updates took 0.05 s after 8 readers, and 7 s after 4,096.
