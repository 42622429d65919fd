// Remembers the owners of the pages that were used lately, as a TLB does. It answers in half
// the instructions that the page table takes.
import ./cells { PageStart }
import ./clock { Slot }
import ./findings { Word }
import ./pages { page_of }

const capacity = 256

// No word has this page number, since one has lost its low bits.
const no_page: u64 = 0xffff_ffff_ffff_ffff

// Three arrays are quicker to index than an array of records.
pub type RecentPages {
  pages: [u64; capacity] = [no_page; capacity],
  owners: [Slot; capacity] = [0; capacity],
  starts: [PageStart; capacity] = [0; capacity],
}

pub fn RecentPages.new() -> RecentPages {
  claim every word: Word {
    every slot: Slot { result.start(word, slot) is none }
  }

  RecentPages {}
}

// Returns where the marks of a word's page start, if the slot is remembered as its owner.
pub inline fn RecentPages.start(self, word: Word, slot: Slot) -> PageStart? {
  at = page_of(word) % capacity
  if @pages[at] == page_of(word) and @owners[at] == slot { @starts[at] } else { none }
}

pub inline fn RecentPages.remember(edit self, word: Word, owner: Slot, start: PageStart) {
  claim every other: Word {
    every slot: Slot {
      if @start(other, slot) is some(found) {
        if page_of(other) == page_of(word) {
          slot == owner and found == start
        } else {
          (old self).start(other, slot) == found
        }
      }
    }
  }

  at = page_of(word) % capacity
  (@pages[at], @owners[at], @starts[at]) = (page_of(word), owner, start)
}

// This has to be called when a word's page loses its owner.
pub fn RecentPages.forget(edit self, word: Word) {
  claim every other: Word {
    every slot: Slot {
      if @start(other, slot) is some(found) {
        page_of(other) != page_of(word) and (old self).start(other, slot) == found
      }
    }
  }

  @pages[page_of(word) % capacity] = no_page
}
