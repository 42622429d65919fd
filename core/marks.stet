// Packs when and where an access happened into 64 bits.
//
// From its high bits down, a packed mark has its stamp's counter and slot, which together are its
// epoch, a flag that's set if locks were held, and a code for its instruction. The locks are kept
// beside the mark, since most accesses hold none, and a packed mark with no flag is bare. An access
// that doesn't fit is spilled: its mark is the name of a site that has everything.
part proofs/marks

import ./clock { Clock, Stamp, counter_of, slot_count, slot_of, stamp_of }
import ./findings { Instruction }
import ./sites { Held, Site, Sites, Survivors, no_locks, no_site }

pub type Mark = u64

// A mark, and the locks that were held if it's flagged.
pub data Trace { mark: Mark, held: Held = no_locks }

const code_bits = 26
const locked_flag: Mark = 1 << code_bits
const slot_shift = code_bits + 1
const counter_shift = slot_shift + 10
const packed_slots = 1 << (counter_shift - slot_shift)
const packed_counters = 1 << (64 - counter_shift)

// Counters start at 1, so the marks with a counter of 0 are free for other uses. This one stands
// for no access, and its stamp is `before_all`.
pub const blank: Mark = 0

// The first two have a 32-bit number below their tag.
const spilled_tag: Mark = 1 << 32
const listed_tag: Mark = 2 << 32
const unlisted_tag: Mark = 3 << 32

// An instruction in a window around the first one has its offset there as its code. Others are
// numbered as they come, up to a count that keeps their table small.
const window_size: u64 = 1 << (code_bits - 1)
const max_distant = 1 << 16

pub type Marks {
  pub sites: Sites = Sites.new(),
  window_start: Instruction? = none,
  distant: List<Instruction> = [],
  distant_codes: Map<Instruction, u64> = Map(),
}
  claim @distant.size <= max_distant
  claim every instruction, code in @distant_codes {
    code >= window_size and @distant.get(code - window_size) == instruction
  }

// Makes one thread's marks in a few instructions, for as long as its stamp stays the same.
pub type Stencil { epoch: Mark, window_start: Instruction }

pub const blank_stencil = Stencil { epoch: blank, window_start: 0 }

// Whether a mark stands for an access with this stamp and this instruction.
pub spec fn Marks.is_mark_of(self, mark: Mark, stamp: Stamp, instruction: Instruction) -> Bool {
  @can_read(mark) and @stamp_in(mark) == stamp and @instruction_in(mark) == instruction
}

// Whether a mark is that of an access, and all that it names is there.
pub spec fn Marks.can_read(self, mark: Mark) -> Bool {
  if spilled_site(mark) is some(site) { return @sites.has_site(site) }
  is_packed(mark) and @window_start is not none and mark % locked_flag < window_size + @distant.size
}

// These are what `stamp`, `instruction` and `held` return, but have a value for every mark.
pub spec fn Marks.stamp_in(self, mark: Mark) -> Stamp {
  if spilled_site(mark) is some(site) { @sites.stamp_at(site) } else { packed_stamp(mark) }
}

pub spec fn Marks.instruction_in(self, mark: Mark) -> Instruction {
  if spilled_site(mark) is some(site) { return @sites.instruction_at(site) }
  code = mark % locked_flag
  if code >= window_size { return @distant.get(code - window_size) else 0 }
  (@window_start else 0) +% code
}

pub spec fn Marks.held_in(self, trace: Trace) -> Held {
  if spilled_site(trace.mark) is some(site) { @sites.held_at(site) } else { trace.held }
}

// Whether a mark means what it did.
pub spec fn Marks.keeps(self, mark: Mark, before: Marks) -> Bool {
  @is_mark_of(mark, before.stamp_in(mark), before.instruction_in(mark))
}

// Whether every mark and stencil that had been made means what it did.
pub spec fn Marks.extends(self, before: Marks) -> Bool {
  @keeps_stencils(before) and every mark: Mark {
    if before.can_read(mark) { @keeps(mark, before) }
  }
}

pub spec fn Marks.keeps_stencils(self, before: Marks) -> Bool {
  before.window_start is none or @window_start == before.window_start
}

pub fn Marks.new() -> Marks { Marks {} }

internal inline fn Marks.trace(
  edit self,
  stamp: Stamp,
  held: Held,
  instruction: Instruction,
) -> Trace {
  proved require stamp >= slot_count
  claim @is_mark_of(result.mark, stamp, instruction) and @held_in(result) == held
  claim @extends(old self) and @sites.extends(old @sites)

  // A mark that isn't flagged needs nothing beside it.
  claim is_locked(result.mark) or result.held == no_locks

  if epoch_of(stamp) is some(epoch) and @code_of(instruction) is some(code) {
    return Trace { mark: epoch | (if held == no_locks { 0 } else { locked_flag }) | code, held }
  }

  Trace { mark: spilled_tag | u64(u32(@sites.site(held, instruction, stamp))) }
}

// Returns what makes bare marks with this stamp, if they can be packed.
pub inline fn Marks.stencil(self, stamp: Stamp) -> Stencil? {
  Stencil { epoch: try epoch_of(stamp), window_start: try @window_start }
}

pub inline fn Stencil.mark(self, instruction: Instruction) -> Mark? {
  code = instruction -% @window_start
  if code < window_size { @epoch | code } else { none }
}

// This and the next two don't apply to a mark that `is_shared`.
pub inline fn Marks.stamp(self, mark: Mark) -> Stamp {
  claim result == @stamp_in(mark)

  if spilled_site(mark) is some(site) { return @sites.stamp(site) }
  packed_stamp(mark)
}

pub fn Marks.instruction(self, mark: Mark) -> Instruction {
  claim result == @instruction_in(mark)

  if spilled_site(mark) is some(site) { return @sites.instruction(site) }
  code = mark % locked_flag
  if code >= window_size { return @distant[code - window_size] }
  (@window_start else panic("the first mark places the window")) +% code
}

pub fn Marks.held(self, trace: Trace) -> Held {
  claim result == @held_in(trace)

  if spilled_site(trace.mark) is some(site) { @sites.held(site) } else { trace.held }
}

// Saves a mark's site from the next sweep, if it has one.
internal fn Marks.keep(self, mark: Mark, edit survivors: Survivors) {
  proved require @sites.has_whole_paths(survivors)
  claim @sites.has_whole_paths(survivors) and survivors.has_all(old survivors)
  claim survives(mark, survivors)

  @sites.keep_site(spilled_site(mark) else no_site, edit survivors)
}

pub spec fn survives(mark: Mark, survivors: Survivors) -> Bool {
  if spilled_site(mark) is some(site) { survivors.has_site(site) }
}

pub fn locked_trace(bare: Mark, held: Held) -> Trace { Trace { mark: bare | locked_flag, held } }

// Whether a mark is blank, or is packed and comes before what the clock's thread does next.
pub inline fn is_packed_before(mark: Mark, clock: Clock) -> Bool {
  claim every marks: Marks {
    if result { not is_shared(mark) and clock.covers(marks.stamp_in(mark)) }
  }

  (is_packed(mark) or mark == blank) and clock.covers(packed_stamp(mark))
}

// Whether the mark needs its locks to be kept beside it.
pub fn is_locked(mark: Mark) -> Bool { mark & locked_flag != 0 and is_packed(mark) }

// A bare mark is packed and holds no locks, so it needs nothing beside it.
pub fn is_bare(mark: Mark) -> Bool { mark & locked_flag == 0 and is_packed(mark) }

// Whether a mark is blank, or is from an earlier epoch of the same slot as the packed mark `now`.
// This has no branches, since a page's blank marks are hard to guess.
pub inline fn is_own_past(mark: Mark, now: Mark) -> Bool {
  claim if result and is_packed(now) {
    mark == blank or (is_packed(mark) and slot_of(packed_stamp(mark)) == slot_of(packed_stamp(now)))
  } by bits

  is_same_slot = ((mark ^ now) >> slot_shift) % packed_slots == 0
  (mark == blank) | (is_packed(mark) & is_same_slot & (not has_same_epoch(mark, now)))
}

// Whether two marks have the same stamp, given that one of them is packed.
pub fn has_same_epoch(a: Mark, b: Mark) -> Bool {
  claim if is_packed(a) or is_packed(b) {
    result == (is_packed(a) and is_packed(b) and packed_stamp(a) == packed_stamp(b))
  } by bits

  a ^ b < 1 << slot_shift
}

pub fn spilled_site(mark: Mark) -> Site? {
  if mark >> 32 == spilled_tag >> 32 { Site(u32.wrap(mark)) } else { none }
}

// A word with unordered loads has this in place of its last load, with its list if it has one.
pub fn shared_mark(list: u32?) -> Mark {
  claim is_shared(result) and list_of(result) == list

  if list is some(id) { listed_tag | u64(id) } else { unlisted_tag }
}

pub fn is_shared(mark: Mark) -> Bool { listed_tag <= mark <= unlisted_tag }

pub fn list_of(mark: Mark) -> u32? {
  require is_shared(mark)

  if mark == unlisted_tag { none } else { u32.wrap(mark) }
}

pub fn is_packed(mark: Mark) -> Bool { mark >> counter_shift != 0 }

inline fn packed_stamp(mark: Mark) -> Stamp {
  stamp_of(u16((mark >> slot_shift) % packed_slots), mark >> counter_shift)
}

fn epoch_of(stamp: Stamp) -> Mark? {
  (slot, counter) = (u64(slot_of(stamp)), counter_of(stamp))
  if slot >= packed_slots or counter >= packed_counters { return none }
  (counter << counter_shift) | (slot << slot_shift)
}

spec fn Marks.is_code_of(self, code: u64, instruction: Instruction) -> Bool {
  start = @window_start else return false
  if code < window_size {
    start +% code == instruction
  } else {
    @distant.get(code - window_size) == instruction
  }
}

// Offsets wrap, so that the window can lie across either end of the address space.
inline fn Marks.code_of(edit self, instruction: Instruction) -> u64? {
  claim if result is some(code) { code < locked_flag and @is_code_of(code, instruction) }
  claim @keeps_stencils(old self) and (old @distant).is_prefix_of(@distant)
  claim identical(@sites, old @sites)

  if @window_start is some(start) and instruction -% start < window_size {
    return instruction -% start
  }

  @unusual_code_of(instruction)
}

fn Marks.unusual_code_of(edit self, instruction: Instruction) -> u64? {
  if @window_start is none {
    @window_start = instruction -% window_size / 2
    return window_size / 2
  }

  if @distant_codes.get(instruction) is some(code) { return code }
  if @distant.size == max_distant { return none }

  code = window_size + u64(@distant.size)
  @distant.push(instruction)
  @distant_codes[instruction] = code
  code
}
