// Holds marks while the places that they'll be written to are fetched into the processor's cache.
import ./marks { Mark, blank }

const capacity = 256

pub type Queue {
  size: Int where 0 <= it <= capacity = 0,
  positions: [Size; capacity] = [0; capacity],
  marks: [Mark; capacity] = [blank; capacity],
  pub readonly pending: ProofOnly<List<(Size, Mark)>> = proof_only([]),
}
  claim @pending.size == @size
  claim every n, write in @pending { write == (@positions[n], @marks[n]) }

pub fn Queue.new() -> Queue { Queue {} }

// Returns false if the queue is full. Emptying it is left to the caller's slow path, so that the
// loop isn't copied into each of the package's callers.
pub inline fn Queue.try_push(edit self, places: [Mark], at: Size, mark: Mark) -> Bool {
  claim if result { @pending == old @pending + [(at, mark)] } else { identical(self, old self) }

  size = @size
  if size == capacity { return false }

  places.prefetch(at)
  (@positions[size], @marks[size], @size) = (at, mark, size + 1)
  @pending = proof_only(@pending + [(at, mark)])
  true
}

// Calls `write` with the marks in the order that they came, and forgets them.
pub inline fn Queue.drain(edit self, write: fn(Size, Mark)) {
  for n in 0..@size { write(@positions[n], @marks[n]) }
  (@size, @pending) = (0, proof_only([]))
}
