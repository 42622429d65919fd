# Notes

## Open questions about the spec
- **"The first race on each word is always found", but "each pair of instructions is listed once".** One loop can race on a thousand words with one pair of instructions. The list then has one report, and each word's own first race is kept beside the list, where a caller can ask for it.
- **"A single packed timestamp" for most words.** A word that was stored to and then loaded needs the time of both, or a race with one of them would be missed. So this is read as one timestamp for the last store and one for the last load, in place of a vector clock for each. Only a word with unordered loads keeps more.

## Rules that must always hold
1. Two accesses that a lock, a start or a join puts in order are never reported, however long the chain between them.
2. Two loads are never reported.
3. If a word has a race in the observed run, its first race is found.
4. No pair of instructions is listed twice, in either order, and no pair that was found is left out.
5. A report names two accesses that really happened, each with the locks that its thread held at that moment.
6. An event that no machine could produce is refused, and changes nothing.

## Other rules
- A report's earlier access is one of those that the later one races with, and not always the latest. If a thread repeats an access with no release or start in between, the first is the one that's named. The exceptions are a load of a word that unordered threads are loading, and an access that another thread's has displaced, where it's the later one.
- A store that races with the loads of several threads makes a report for each new pair of instructions.
- An instruction can race with itself, in two threads.
- A report lists each lock once, in the order that they were acquired.
- Locks and words are numbered apart, so lock 5 has nothing to do with word 5.
- A thread that's joined while it holds a lock keeps it, so nobody can acquire that lock again.
- A Thread from another detector is only refused if this one has no running thread with its number and slot.
