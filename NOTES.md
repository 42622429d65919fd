# Notes

## Open questions about the spec
- **"The first race on each word is always found", but "each pair of instructions is listed once".** One loop can race on a thousand words with one pair of instructions. The list then has one report, and each word's own first race is kept beside the list, where a caller can ask for it.
- **"A single packed timestamp" for most words.** A word that was stored to and then loaded needs the time of both, or a race with one of them would be missed. So this is read as one timestamp for the last store and one for the last load, in place of a vector clock for each. Only a word with unordered loads keeps more.
- **Should every racing pair be listed?** The spec only promises each word's first race, so a word remembers just its last store and loads. If a thread stores to a word from two instructions and another thread then races with both, one pair is listed, and the other only shows up in a run after that's mended. Listing them all would take a history for each word.
- **Is a limit of 65,536 threads enough, where slots can't be reused?** A slot is only reused by a parent that's ordered after its thread's join. So a server whose threads are never joined, or are joined by a reaper that the parent never hears from, has its starts refused after about 65,000, however few threads are running. Wider slots would raise the limit, but clocks grow with each slot, so memory would soon be the limit instead.
- **May a lock be released by a thread that doesn't hold it?** That's refused, and a thread that's joined while it holds a lock keeps it for good. So a machine with semaphores, or with locks that are recovered from a dead thread, can't report them as locks. Allowing them would mean that a mistaken release was no longer caught.
- **Should a Thread from another detector always be refused?** It's only refused if this one has no running thread with its number and slot. Otherwise it's taken for that thread without warning, so a handle left over from an earlier run can hide a race. To tell them apart, each detector would need an id from its caller, and `main_thread` couldn't be a constant.

## Rules that must always hold
1. Two accesses that a lock, a start or a join puts in order are never reported, however long the chain between them.
2. Two loads are never reported.
3. If a word has a race in the observed run, its first race is found.
4. No pair of instructions is listed twice, in either order, and no pair that was found is left out.
5. A report names two accesses that really happened, each with the locks that its thread held at that moment.
6. An event that no machine could produce is refused, and changes nothing.

## Other rules
- A report's earlier access is one of those that the later one races with, and not always the latest. If a thread repeats an access with no release or start in between, the first is the one that's named. The exceptions are a load of a word that unordered threads are loading, and a repeat that follows another thread's racing access to the word, where it can be the later one.
- A store that races with the loads of several threads makes a report for each new pair of instructions.
- An instruction can race with itself, in two threads.
- A report lists each lock once, in the order that they were acquired.
- Locks and words are numbered apart, so lock 5 has nothing to do with word 5.
