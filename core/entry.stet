// What the quick paths need to know about a page, in 8 bytes.
//
// A page is in one of five states:
// - Unused: it has had no access, or has been retired since.
// - Owned: one slot comes after all of its marks.
// - Unowned: no slot is known to.
// - Crowded: it's unowned, and has a crowd for its shared words.
// - Watched: it has had an atomic access, so it has no owner and no quick paths. It may have a
//   crowd too, but its entry doesn't say.
import ./cells { PageId }
import ./clock { Slot, slot_count }
import ./readers { CrowdId }

// A state is its owner's slot, or one of the first three, or `first_crowd` more than its crowd. A
// variant would make an Entry 12 bytes, and fewer of them would fit in the processor's cache.
const unused: u32 = slot_count
const unowned: u32 = unused + 1
const watched: u32 = unused + 2
const first_crowd: u32 = unused + 3

// The id of a page that has never been used.
pub const no_id = PageId.max_value()

pub type Entry { pub readonly id: PageId, state: u32 }

pub Entry is Equal

pub inline fn Entry.unused(id: PageId) -> Entry { Entry { id, state: unused } }

pub inline fn Entry.owned(id: PageId, owner: Slot) -> Entry { Entry { id, state: owner } }

pub inline fn Entry.unowned(id: PageId) -> Entry { Entry { id, state: unowned } }

pub inline fn Entry.crowded(id: PageId, crowd: CrowdId) -> Entry {
  Entry { id, state: first_crowd + crowd }
}

pub inline fn Entry.watched(id: PageId) -> Entry { Entry { id, state: watched } }

pub inline fn Entry.is_in_use(self) -> Bool { @state != unused }

pub inline fn Entry.has_owner(self) -> Bool { @state < unused }

pub inline fn Entry.is_owned_by(self, slot: Slot) -> Bool { @state == slot }

// Whether the page is in use and has no owner, so that it's unowned, crowded or watched.
pub inline fn Entry.is_ownerless(self) -> Bool { @state >= unowned }

pub inline fn Entry.is_watched(self) -> Bool { @state == watched }

// Returns the crowd of a page that's crowded.
pub inline fn Entry.crowd(self) -> CrowdId? {
  if @state >= first_crowd { @state - first_crowd } else { none }
}
