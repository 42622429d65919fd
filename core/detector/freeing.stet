// The walk over a freed block, a page at a time.
part of detector

// Empties a block's words, and has them forget the accesses that its free ends. It skips unused
// pages.
fn free_block(
  block: Block,
  freer: Freer,
  marks: Marks,
  edit shadow: Shadow,
  edit atomics: Atomics,
  edit relay: Relay,
) {
  spec thread = freer.thread
  spec was = Memory { shadow: old shadow, atomics: old atomics, relay: old relay }
  spec free = Free { first: Int(block.first), end: Int(block.last) + 1, clock: freer.clock, marks }

  proved require Memory { shadow, atomics, relay }.is_valid(marks)
  proved require is_running_since(atomics.log, thread, freer.since)
  claim Memory { shadow, atomics, relay }.has_freed(free, thread, was)

  var next = block.first
  loop {
    // The words before `next` have been freed, and the rest are as they were.
    invariant block.first <= next <= block.last
      and Memory { shadow, atomics, relay }.has_freed(Free { ..free, end: Int(next) }, thread, was)

    spec before = Memory { shadow, atomics, relay }
    found = shadow.next_in_use(next, proof_only(marks))
    spec searched = Memory { shadow, atomics, relay }
    spec skipped = min(Int(found else block.last) + Int(found is none), free.end)
    proof unused_words_are_freed(
      before,
      searched,
      Free { ..free, first: Int(next), end: skipped },
      thread,
    )
    proof frees_add_up(was, before, searched, Free { ..free, end: skipped }, thread, Int(next))
    span = block.span_from(found else return) else return
    free_span(span, freer, marks, edit shadow, edit atomics, edit relay)
    proof frees_add_up(
      was,
      searched,
      Memory { shadow, atomics, relay },
      Free { ..free, end: skipped + span.size },
      thread,
      skipped,
    )
    if span.last() == block.last { return }
    next = span.last() + 1
  }
}

// Does the same in one page that's in use, and retires the page if that leaves nothing in it.
fn free_span(
  span: Span,
  freer: Freer,
  marks: Marks,
  edit shadow: Shadow,
  edit atomics: Atomics,
  edit relay: Relay,
) {
  spec thread = freer.thread
  spec was = Memory { shadow: old shadow, atomics: old atomics, relay: old relay }
  spec free = span.free(span.size, freer.clock, marks)

  proved require Memory { shadow, atomics, relay }.is_valid(marks) and shadow.is_in_use(span.first)
  proved require is_running_since(atomics.log, thread, freer.since)
  claim Memory { shadow, atomics, relay }.has_freed(free, thread, was)

  is_watched = shadow.watches(span.first)
  prove every word: Word {
    if span.has(word) { was.shadow.is_watched(word) == is_watched }
  }

  proof same_marks_suit(was.shadow, shadow, marks)
  var is_blank = shadow.free(span, freer.clock, marks)
  prove shadow.has_freed(free, was.shadow)
  if is_watched {
    if not atomics.free(span, freer, marks) { is_blank = false }
    relay.free(span)
  }

  prove atomics.has_freed(free, thread, was.atomics)
  prove relay.has_freed(free.first, free.end, was.relay)
  prove Memory { shadow, atomics, relay }.has_freed(free, thread, was)
  if is_blank and span.is_whole_page() { shadow.retire(span.first, proof_only(marks)) }
}
