// Gives a 32-bit name to an instruction together with the locks that were held as it ran, so that a
// word can remember both beside a timestamp.
//
// The names are those of nodes in a tree. A path from the root spells out some locks, in the order
// that they were acquired, and may end with an instruction.
import ./findings { Instruction, Lock }

type NodeId = u32

// A path of locks alone.
pub type Held = distinct u32

// A path that ends with an instruction.
pub type Site = distinct u32

const root: NodeId = 0
pub const no_locks = Held(root)
pub const no_site = Site(root)

const cache_bits = 12

type Node { value: u64, parent: NodeId }

// An entry whose id is the root's is empty.
type CacheEntry { value: u64 = 0, parent: NodeId = root, id: NodeId = root }

// The cache finds a node that was made lately. A miss only costs a duplicate node.
pub type Sites {
  nodes: List<Node> = [Node { value: 0, parent: root }],
  cache: Box<[CacheEntry; 1 << cache_bits]> = Box.of([CacheEntry {}; 1 << cache_bits]),
}

pub fn Sites.new() -> Sites { Sites {} }

pub fn Sites.site(edit self, held: Held, instruction: Instruction) -> Site {
  Site(@child(NodeId(held), instruction))
}

pub fn Sites.instruction(self, site: Site) -> Instruction { @nodes[NodeId(site)].value }

// Lists the locks in the order that they were acquired.
pub fn Sites.locks(self, site: Site) -> List<Lock> {
  var locks = List<Lock>(), id = @nodes[NodeId(site)].parent
  while id != root {
    locks.push(@nodes[id].value)
    id = @nodes[id].parent
  }

  locks.reverse()
  locks
}

pub fn Sites.with_lock(edit self, held: Held, lock: Lock) -> Held {
  Held(@child(NodeId(held), lock))
}

// `lock` has to be among those held. The ones that were acquired after it are put on a new branch.
pub fn Sites.without_lock(edit self, held: Held, lock: Lock) -> Held {
  var newer = List<Lock>(), id = NodeId(held)
  while id != root and @nodes[id].value != lock {
    newer.push(@nodes[id].value)
    id = @nodes[id].parent
  }

  if id == root { panic("only a lock that's held is released") }
  id = @nodes[id].parent
  for kept in reverse newer { id = @child(id, kept) }
  Held(id)
}

fn Sites.child(edit self, parent: NodeId, value: u64) -> NodeId {
  at = cache_position(parent, value)
  entry = @cache.value[at]
  if entry.value == value and entry.parent == parent and entry.id != root { return entry.id }

  id = NodeId(@nodes.size)
  @nodes.push(Node { value, parent })
  @cache.value[at] = CacheEntry { value, parent, id }
  id
}

// Fibonacci hashing, which spreads out runs of addresses.
fn cache_position(parent: NodeId, value: u64) -> u64 {
  ((value ^ (u64(parent) << 32)) *% 0x9e37_79b9_7f4a_7c15) >> (64 - cache_bits)
}
