// Keeps a cell for each word of a 64-bit address space, with memory only for the pages in use.
import ./findings { Word }

const page_bits = 8
const page_size = 1 << page_bits
const cache_size = 256

// No word has this page number, since one has lost its low bits.
const no_page: u64 = 0xffff_ffff_ffff_ffff

type CacheEntry { page: u64 = no_page, start: Size = 0 }

// The pages lie end to end in `cells`, and `starts` says where each begins. The cache saves most
// lookups in `starts`, as a TLB does.
pub type Pages<Cell: Plain> {
  pub readonly cells: List<Cell>,
  blank: Cell,
  starts: Map<u64, Size>,
  cache: [CacheEntry; cache_size],
}

// Every word's cell starts as `blank`.
pub fn Pages.new(blank: Cell) -> Pages<Cell> {
  Pages { cells: [], blank, starts: Map(), cache: [CacheEntry {}; cache_size] }
}

pub fn Pages.cell(edit self, word: Word) -> edit Cell {
  page = word >> page_bits
  at = page % cache_size
  if @cache[at].page != page { @cache[at] = CacheEntry { page, start: @find_or_add(page) } }
  @cells[@cache[at].start + Int(word % page_size)]
}

fn Pages.find_or_add(edit self, page: u64) -> Size {
  start = @starts.get_or_insert(page, @cells.size)
  if start == @cells.size { @cells.grow_by(page_size, @blank) }
  start
}
