# Notes

## Rules that must always hold
1. Two accesses are only reported if at least one writes, at least one is plain, and nothing puts them in order. Locks, starts, joins, atomics and fences all do that, however long the chain between the two.
2. A report names two accesses that really happened, each with the locks that its thread held at that moment. An atomic is never listed as a lock.
3. If a word has a race in the observed run, its first race is found, and a later atomic access never hides it. Nor does a free hide a race with an access that it didn't end. Once found, a word's first race and its lists of locks never change, even if the word is freed.
4. No pair of instructions is listed twice, in either order, and no pair that was found is left out.
5. An event that no machine could produce is refused, and changes nothing. That includes a load that releases, a store that acquires, a relaxed fence and a free that goes past the last word.
6. A free ends each access to its block that its thread comes after, plain or atomic, which includes all of that thread's own. It also ends an atomic store or update of a word in its block if its thread has since read that word, by an atomic load or update, and with it the writer's earlier atomic loads of that word. It ends nothing else. An access that has been ended is never reported against a later one, and a free is never named in a report.
7. A free changes no word outside its block, no lock, nothing that a thread comes after, and nothing that awaits a thread's acquire fence. It takes no time or memory for each untouched word.
8. A word's memory doesn't grow with the number of accesses to it, and a thread's doesn't grow as it locks hand over hand. What's kept for readers stays in proportion to the sum of every word's readers at the run's busiest moment, whatever the order or spacing of the loads, and doesn't grow with readers that stores or frees have since cleared.
9. Atomics and fences order nothing more than the rules below say.

Each word carries what has been published on it, which is nothing at first.
- A store or update that releases publishes itself and all that its thread comes after. Any other atomic store or update publishes what its thread came after at its latest release fence, if it has made one.
- An atomic store replaces what the word carries, an update adds to it, and a plain store or a free empties it.
- A load or update that acquires comes after all that the word carries, and only then is checked for races. Any other leaves what the word carried at that moment for its thread's next acquire fence.
- An update or a fence that does both acquires first.
- A start or a join hands on only what the thread comes after, and not its release fence or what awaits its acquire fence.

## Other rules
- A report's earlier access is one of those that the later one races with, and not always the latest. If a thread repeats a plain access with no release, start or free of the word in between, the first is the one that's named. A release fence and an atomic access that releases count as releases. The exceptions are a load of a word that unordered threads are loading, and a repeat that follows another thread's racing access to the word, where it can be the later one.
- Of a thread's atomic accesses to a word, only its last load and its last store or update can be named, and only until the word's next plain store.
- Not every racing pair is listed. If a thread stores to a word from two instructions and another thread then races with both, one pair is listed, and the other only shows up in a run after that's mended.
- An access that races with those of several threads makes a report for each new pair of instructions.
- An instruction can race with itself, in two threads.
- A report lists each lock once, in the order that they were acquired.
- Locks and words are numbered apart, so lock 5 has nothing to do with word 5.
- A thread that's joined while it holds a lock keeps it for good.
