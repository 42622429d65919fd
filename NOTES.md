# Notes

## Open questions about the spec
None.

## Rules that must always hold
1. Two accesses that locks, starts, joins, atomics and fences put in order are never reported, however long the chain between them.
2. Two accesses are never reported if neither writes, or if both are atomic.
3. If a word has a race in the observed run, its first race is found. Atomics order nothing more than the rules below say, and a later atomic access never hides that race.
4. No pair of instructions is listed twice, in either order, and no pair that was found is left out.
5. A report names two accesses that really happened, each with the locks that its thread held at that moment. An atomic is never listed as a lock.
6. An event that no machine could produce is refused, and changes nothing. That includes a load that releases, a store that acquires and a relaxed fence.
7. A word's first race never changes, and nor do its lists of locks.
8. A word's memory doesn't grow with the number of accesses to it, and a thread's doesn't grow as it locks hand over hand.

Each word carries what has been published on it, which is nothing at first.
- A store or update that releases publishes itself and all that its thread comes after. Any other atomic store or update publishes what its thread came after at its latest release fence, if it has made one.
- An atomic store replaces what the word carries, an update adds to it, and a plain store empties it.
- A load or update that acquires comes after all that the word carries, and only then is checked for races. Any other leaves what the word carried at that moment for its thread's next acquire fence.
- An update or a fence that does both acquires first.
- A start or a join hands on only what the thread comes after, and not its release fence or what awaits its acquire fence.

## Other rules
- A report's earlier access is one of those that the later one races with, and not always the latest. If a thread repeats a plain access with no release or start in between, the first is the one that's named. A release fence and an atomic access that releases count as releases. The exceptions are a load of a word that unordered threads are loading, and a repeat that follows another thread's racing access to the word, where it can be the later one.
- Of a thread's atomic accesses to a word, only its last load and its last store or update can be named, and only until the word's next plain store.
- Not every racing pair is listed. If a thread stores to a word from two instructions and another thread then races with both, one pair is listed, and the other only shows up in a run after that's mended.
- An access that races with those of several threads makes a report for each new pair of instructions.
- An instruction can race with itself, in two threads.
- A report lists each lock once, in the order that they were acquired.
- Locks and words are numbered apart, so lock 5 has nothing to do with word 5.
- A thread that's joined while it holds a lock keeps it for good.
