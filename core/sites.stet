// Gives a 32-bit name to the locks that a thread holds, so that a word can remember them, and to
// all that's known of an access that's too large for a packed mark.
//
// The names are those of nodes in a tree. A path from the root spells out some locks, in the order
// that they were acquired, and may end with an instruction and a stamp. A lock that appears again
// was released at that point, so those that are held appear an odd number of times.
//
// A program with many locks keeps making new paths, so the nodes that nothing names any longer are
// collected from time to time, by marking and sweeping.
import ./clock { Stamp }
import ./findings { Instruction, Lock }

type NodeId = u32

// A path of locks alone.
pub type Held = distinct u32

// A path that ends with an instruction and a stamp.
pub type Site = distinct u32

const root: NodeId = 0
pub const no_locks = Held(root)
pub const no_site = Site(root)

const cache_bits = 12

// The fewest nodes to make between two collections.
const min_allowance = 1 << 16

// `is_free` takes no room, and catches a name that's used after it was collected. `path` has the
// values from this node back to the root.
type Node {
  value: u64,
  parent: NodeId,
  is_free: Bool = false,
  path: ProofOnly<List<u64>> = proof_only([]),
}

// An entry whose id is the root's is empty.
type CacheEntry { value: u64 = 0, parent: NodeId = root, id: NodeId = root }

// The cache finds a node that was made lately. A miss only costs a duplicate node. `allowance` is
// how many more nodes may be made before a collection is due.
pub type Sites {
  pub readonly has_made_sites: Bool = false,
  nodes: List<Node> = [Node { value: 0, parent: root }],
  unused: List<NodeId> = [],
  allowance: Int = min_allowance,
  cache: Box<[CacheEntry; 1 << cache_bits]> = Box.of([CacheEntry {}; 1 << cache_bits]),
}
  // The root is never freed.
  claim 0 < @nodes.size <= 1 << 32 and @nodes[root].parent == root and not @unused.has(root)

  // No node is handed out twice, and the cache only has nodes that are in use.
  claim every i, id in @unused {
    id < @nodes.size and every j in 0..i { @unused[j] != id }
  }
  claim every entry in @cache.value {
    entry.id == root
      or (entry.id < @nodes.size
        and not @unused.has(entry.id)
        and @nodes[entry.id].value == entry.value
        and @nodes[entry.id].parent == entry.parent)
  }

  // A node that's in use has its whole path.
  claim every id, node in @nodes { node.is_free == @unused.has(NodeId.wrap(id)) }
  claim has_paths(@nodes)

// The nodes that a collection has been told to keep, and how many names it has been shown.
pub type Survivors { is_kept: List<Bool>, names_seen: Int = 0 }
  claim @is_kept.size > 0 and @is_kept[root]

// Whether a site's nodes are in use, and so won't be handed out again.
pub spec fn Sites.has_site(self, site: Site) -> Bool {
  @has_made_sites and @is_in_use(NodeId(site)) and @is_in_use(@node(NodeId(site)).parent)
}

pub spec fn Sites.stamp_at(self, site: Site) -> Stamp { @node(NodeId(site)).value }

pub spec fn Sites.instruction_at(self, site: Site) -> Instruction {
  @node(@node(NodeId(site)).parent).value
}

pub spec fn Sites.held_at(self, site: Site) -> Held {
  Held(@node(@node(NodeId(site)).parent).parent)
}

// Whether a name is in use, and has this path.
pub spec fn Sites.spells(self, held: Held, path: [Lock]) -> Bool {
  @is_in_use(NodeId(held)) and @path_of(held) == path
}

pub spec fn Sites.path_of(self, held: Held) -> [Lock] { @node(NodeId(held)).path }

spec fn has_paths(nodes: [Node]) -> Bool {
  every id, node in nodes {
    if id == root {
      node.path.is_empty()
    } else if not node.is_free {
      node.parent < nodes.size
        and not nodes[node.parent].is_free
        and node.path == [node.value] + nodes[node.parent].path
    } else {
      true
    }
  }
}

// Whether a site is still there, and means what it did.
pub spec fn Sites.keeps(self, site: Site, before: Sites) -> Bool {
  @has_site(site)
    and @stamp_at(site) == before.stamp_at(site)
    and @instruction_at(site) == before.instruction_at(site)
}

// Whether every node that was in use still is, and is unchanged.
pub spec fn Sites.extends(self, before: Sites) -> Bool {
  (@has_made_sites or not before.has_made_sites) and every id: NodeId {
    if before.is_in_use(id) { @is_in_use(id) and @node(id) == before.node(id) }
  }
}

// Whether the survivors include the parent of each.
pub spec fn Sites.has_whole_paths(self, survivors: Survivors) -> Bool {
  survivors.is_kept.size == @nodes.size and every id: NodeId {
    if survivors.has(id) { survivors.has(@node(id).parent) }
  }
}

pub spec fn Survivors.has_site(self, site: Site) -> Bool { @has(NodeId(site)) }

pub spec fn Survivors.has_held(self, held: Held) -> Bool { @has(NodeId(held)) }

pub spec fn Survivors.has_all(self, others: Survivors) -> Bool {
  every id: NodeId {
    if others.has(id) { @has(id) }
  }
}

spec fn Survivors.has(self, id: NodeId) -> Bool { id < @is_kept.size and @is_kept[id] }

spec fn Sites.is_in_use(self, id: NodeId) -> Bool { id < @nodes.size and not @unused.has(id) }

spec fn Sites.node(self, id: NodeId) -> Node { @nodes.get(id) else Node { value: 0, parent: root } }

pub fn Sites.new() -> Sites { Sites {} }

pub fn Sites.site(edit self, held: Held, instruction: Instruction, stamp: Stamp) -> Site {
  claim @has_site(result) and @extends(old self)
  claim @stamp_at(result) == stamp and @instruction_at(result) == instruction
  claim @held_at(result) == held

  @has_made_sites = true
  Site(@child(@child(NodeId(held), instruction), stamp))
}

pub fn Sites.stamp(self, site: Site) -> Stamp { @nodes[NodeId(site)].value }

pub fn Sites.instruction(self, site: Site) -> Instruction { @parent_of(site).value }

pub fn Sites.held(self, site: Site) -> Held {
  claim result == @held_at(site)

  Held(@parent_of(site).parent)
}

// Lists the locks that are held, in the order that they were acquired.
pub fn Sites.locks(self, held: Held) -> List<Lock> {
  claim if @spells(held, @path_of(held)) { result == held_on(@path_of(held)) }

  var path = List<Lock>(), id = NodeId(held)
  while id != root {
    invariant if @is_in_use(NodeId(held)) {
      @is_in_use(id) and path + @node(id).path == @path_of(held)
    }

    path.push(@nodes[id].value)
    id = @nodes[id].parent
  }

  held_on(path)
}

// Lists the locks that a path leaves held. The path has its newest step first.
pub fn held_on(take path: List<Lock>) -> List<Lock> {
  var locks = path, unreleased = Set<Lock>()
  for lock in locks {
    if not unreleased.add(lock) { unreleased.swap_remove(lock) }
  }

  // A lock that was acquired again belongs where that last happened, which comes first here.
  locks.retain(lock => unreleased.swap_remove(lock))
  locks.reverse()
  locks
}

// Panics if a name has been collected, since it could then come to stand for other locks.
pub fn Sites.check_name(self, held: Held) {
  claim @spells(held, @path_of(held))

  if @nodes[NodeId(held)].is_free { panic("a collection keeps every name that's in use") }
}

// Adds a lock to a path, which acquires it if it isn't held there, and otherwise releases it.
pub fn Sites.toggle(edit self, held: Held, lock: Lock) -> Held {
  claim @extends(old self)

  Held(@child(NodeId(held), lock))
}

// Returns the rest of a path, if it ends with this lock.
pub fn Sites.before_last(self, held: Held, lock: Lock) -> Held? {
  last = @nodes[NodeId(held)]
  if held != no_locks and last.value == lock { Held(last.parent) } else { none }
}

pub fn Sites.is_collection_due(self) -> Bool { @allowance <= 0 }

// To collect, call this, then `keep_site` and `keep_held` with every name in use, and then `sweep`.
pub fn Sites.no_survivors(self) -> Survivors {
  claim @has_whole_paths(result)

  var is_kept = List.filled(@nodes.size, false)
  is_kept[root] = true
  Survivors { is_kept }
}

internal fn Sites.keep_site(self, site: Site, edit survivors: Survivors) {
  proved require @has_whole_paths(survivors)
  claim @has_whole_paths(survivors)
    and survivors.has_site(site)
    and survivors.has_all(old survivors)

  @keep(NodeId(site), edit survivors)
}

internal fn Sites.keep_held(self, held: Held, edit survivors: Survivors) {
  proved require @has_whole_paths(survivors)
  claim @has_whole_paths(survivors)
    and survivors.has_held(held)
    and survivors.has_all(old survivors)

  @keep(NodeId(held), edit survivors)
}

internal fn Sites.sweep(edit self, survivors: Survivors) {
  require survivors.is_kept.size == @nodes.size
  proved require @has_whole_paths(survivors)
  claim every site: Site {
    if (old self).has_site(site) and survivors.has_site(site) { @keeps(site, old self) }
  }

  claim every held: Held {
    path = (old self).path_of(held)
    if (old self).spells(held, path) and survivors.has_held(held) { @spells(held, path) }
  }

  spec first = @nodes
  @unused.clear()
  for id, is_kept in reverse survivors.is_kept {
    invariant every i, free in @unused {
      id <= free < @nodes.size and every j in 0..i { @unused[j] > free }
    }

    invariant @nodes.size == first.size and every at, node in @nodes {
      node == Node {
        ..first[at],
        is_free: first[at].is_free or (at >= id and not survivors.is_kept[at]),
      } and (at < id or node.is_free == @unused.has(NodeId.wrap(at)))
    }

    if not is_kept { @nodes[id].is_free = true }
    if @nodes[id].is_free { @unused.push(NodeId(id)) }
  }

  @cache.value.fill(CacheEntry {})

  // A collection takes time for each name and node, so the next waits in proportion to both.
  @allowance = max(min_allowance, max(survivors.names_seen / 8, @nodes.size / 2))
}

fn Sites.parent_of(self, site: Site) -> Node { @nodes[@nodes[NodeId(site)].parent] }

fn Sites.keep(self, leaf: NodeId, edit survivors: Survivors) {
  proved require @has_whole_paths(survivors)
  claim @has_whole_paths(survivors) and survivors.has(leaf) and survivors.has_all(old survivors)

  survivors.names_seen += 1
  var id = leaf
  while not survivors.is_kept[id] {
    invariant id == leaf or survivors.has(leaf)
    invariant every kept: NodeId {
      if survivors.has(kept) {
        survivors.has(@node(kept).parent) or @node(kept).parent == id
      }
    }

    survivors.is_kept[id] = true
    id = @nodes[id].parent
  }
}

fn Sites.child(edit self, parent: NodeId, value: u64) -> NodeId {
  claim @is_in_use(result) and @node(result).value == value and @node(result).parent == parent
  claim @extends(old self)

  at = cache_position(parent, value)
  entry = @cache.value[at]
  if entry.value == value and entry.parent == parent and entry.id != root { return entry.id }

  @check_name(Held(parent))
  node = Node { value, parent, path: proof_only([value] + @nodes[parent].path) }
  id = @unused.pop() else NodeId(@nodes.size)
  if id < @nodes.size { @nodes[id] = node } else { @nodes.push(node) }

  @allowance -= 1
  @cache.value[at] = CacheEntry { value, parent, id }
  id
}

// Fibonacci hashing, which spreads out runs of addresses.
fn cache_position(parent: NodeId, value: u64) -> u64 {
  ((value ^ (u64(parent) << 32)) *% 0x9e37_79b9_7f4a_7c15) >> (64 - cache_bits)
}
