// Facts about the bits of a mark.
part of marks

proof fn packing_is_undone(stamp: Stamp, epoch: Mark, code: u64) {
  require stamp >= slot_count, epoch_of(stamp) == epoch, code < locked_flag

  bare = epoch | code
  locked = epoch | locked_flag | code
  claim is_bare(bare) and packed_stamp(bare) == stamp and bare % locked_flag == code by bits
  claim is_locked(locked) and packed_stamp(locked) == stamp and locked % locked_flag == code by bits
  claim bare | locked_flag == locked and epoch | 0 == epoch by bits
}

// The marks that a stencil makes give back their stamp and their instruction too.
pub proof fn stencil_is_true(
  marks: Marks,
  stamp: Stamp,
  stencil: Stencil,
  instruction: Instruction,
) {
  require stamp >= slot_count, marks.stencil(stamp) == stencil
  claim if stencil.mark(instruction) is some(mark) {
    locked = locked_trace(mark, no_locks).mark
    is_bare(mark)
      and marks.is_mark_of(mark, stamp, instruction)
      and is_locked(locked)
      and marks.is_mark_of(locked, stamp, instruction)
  }

  if instruction -% stencil.window_start < window_size {
    packing_is_undone(stamp, stencil.epoch, instruction -% stencil.window_start)
  }
}
