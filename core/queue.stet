// Holds marks while the places that they'll be written to are fetched into the processor's cache.
import ./marks { Mark, blank }

const capacity = 256

pub type Queue {
  size: Int where 0 <= it <= capacity = 0,
  positions: [Size; capacity] = [0; capacity],
  marks: [Mark; capacity] = [blank; capacity],
}

pub fn Queue.new() -> Queue { Queue {} }

// Returns false if the queue is full. Emptying it is left to the caller's slow path, so that the
// loop isn't copied into each of the package's callers.
pub inline fn Queue.try_push(edit self, places: [Mark], at: Size, mark: Mark) -> Bool {
  size = @size
  if size == capacity { return false }

  places.prefetch(at)
  (@positions[size], @marks[size], @size) = (at, mark, size + 1)
  true
}

// Visits the marks in the order that they came, and forgets them.
pub inline fn Queue.drain(edit self, write: fn(Size, Mark)) {
  for n in 0..@size { write(@positions[n], @marks[n]) }
  @size = 0
}
