// Makes up programs that read and clear their words in many orders and spacings, and holds each to
// memory that's in proportion to the readers of its busiest moment.
import racedetector { Detector, Word, main_thread }
import random
import /tests/helpers { one_of, pass_barrier, within_budget }

const page_size = 256
const max_pages = 4_096
const max_loads = 3_000_000

// The limit also counts the room that a list has kept for growth.
const fixed_bytes = 3_000_000
const bytes_per_page = 4_200
const bytes_per_shared_page = 1_700
const bytes_per_reader = 100

type Clearing = stores | frees

// The threads read one page after another, in every `stride`th word, and the main thread then
// clears all but every `kept_every`th of those. A word's readers are consecutive threads, and the
// next word's begin one thread later.
data Plan {
  threads: Int,
  stride: Int,
  kept_every: Int?,
  readers_if_kept: Int,
  readers_if_cleared: Int,
  passes: Int,
  is_interleaved: Bool,
  clearing: Clearing,
}

fn any_plan(edit rng: random.Rng) -> Plan {
  threads = one_of(edit rng, [4, 8, 16, 64, 127, 200])
  Plan {
    threads,
    stride: one_of(edit rng, [1, 1, 1, 2, 7, 16, page_size]),
    kept_every: if rng.below(4) == 0 { none } else { one_of(edit rng, [1, 2, 8, page_size]) },
    readers_if_kept: one_of(edit rng, [2, 2, 3, threads]),
    readers_if_cleared: one_of(edit rng, [2, threads / 2, threads]),
    passes: one_of(edit rng, [1, 2, 9]),
    is_interleaved: rng.below(2) == 0,
    clearing: one_of(edit rng, Clearing.all),
  }
}

// These count the words of a page that are read, from 0.
fn Plan.words(self) -> Int { page_size.ceil_div(@stride) }

fn Plan.is_kept(self, n: Int) -> Bool { @kept_every is some(gap) and n % gap == gap - 1 }

fn Plan.readers(self, n: Int) -> Int {
  if @is_kept(n) { @readers_if_kept } else { @readers_if_cleared }
}

// Returns one pass's loads of a page, each as a thread and a word.
fn Plan.loads(self) -> List<(Int, Int)> {
  var loads = List<(Int, Int)>()
  for n in 0..@words() {
    for reader in n..n + @readers(n) { loads.push((reader % @threads, n)) }
  }

  if @is_interleaved { loads } else { loads.sorted() }
}

// This is a power of two, so that the list of all the words is full.
fn Plan.pages(self) -> Int {
  var pages = max_pages
  loads_per_page = @passes * @loads().size
  while pages * loads_per_page > max_loads { pages /= 2 }
  pages
}

// The busiest moment is when the last page has been read.
fn Plan.budget(self) -> Int {
  loads = @loads()
  kept = loads.count(((_, n)) => @is_kept(n))
  fixed_bytes
    + loads.size * 16  // This is for the program's own list.
    + bytes_per_page * @pages()
    + bytes_per_shared_page * (if kept == 0 { 1 } else { @pages() })
    + bytes_per_reader * (kept * (@pages() - 1) + loads.size)
}

fn Plan.run(self) {
  var detector = Detector.new()
  workers = List.filled_by(@threads, _ => detector.start(main_thread))
  (everyone, loads) = ([main_thread] + workers, @loads())
  for first in 0..@pages() * page_size by page_size {
    for _ in 0..@passes {
      for (reader, n) in loads { detector.load(workers[reader], Word(first + n * @stride), 1) }
    }

    pass_barrier(edit detector, everyone)
    for n in 0..@words() {
      if @is_kept(n) { continue }
      word = Word(first + n * @stride)
      match @clearing {
        :stores => detector.store(main_thread, word, 2)
        :frees => detector.free(main_thread, word, 1)
      }
    }
  }

  if not detector.races().is_empty() { panic("a correct program has no races") }
}

fn main() {
  for seed in 0..120 {
    var rng = random.new(seed)
    plan = any_plan(edit rng)
    bytes = plan.budget()
    within_budget("seed {seed}, with {bytes} bytes for {plan},", cpu: 30s, bytes, () => plan.run())
  }
}
