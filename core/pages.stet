// Keeps an entry for each page of a 64-bit address space, with memory only for the regions in use.
//
// A region's entries lie side by side, so those of a large program still fit in the processor's
// cache, as the entries of a hash table wouldn't.
import ./findings { Word }
import ./page_set { PageSet }

const page_bits = 8
pub const page_size = 1 << page_bits

const region_bits = 16
const pages_per_region = 1 << (region_bits - page_bits)
const cache_bits = 10

// No word has this region number, since one has lost its low bits.
const no_region: u64 = 0xffff_ffff_ffff_ffff

type CacheEntry { region: u64 = no_region, start: Size = 0 }

// The regions lie end to end in `entries`, and `starts` says where each begins. The cache saves
// most lookups in `starts`, as a TLB does.
pub type PageTable<Entry: Plain> {
  entries: List<Entry>,
  pub readonly blank: Entry,
  starts: Map<u64, Size>,
  cache: [CacheEntry; 1 << cache_bits],
}
  // No two regions overlap, and the cache is never stale.
  claim every region, start in @starts {
    start + pages_per_region <= @entries.size and every other, other_start in @starts {
      other == region
        or start + pages_per_region <= other_start
        or other_start + pages_per_region <= start
    }
  }

  claim every cached in @cache {
    cached.region == no_region or @starts.get(cached.region) == cached.start
  }

// The entry of the page that a word is in.
pub spec fn PageTable.get(self, word: Word) -> Entry {
  start = @starts.get(word >> region_bits) else return @blank
  @entries[start + page_in_region(word)]
}

// Every page's entry starts as `blank`.
pub fn PageTable.new(blank: Entry) -> PageTable<Entry> {
  claim identical(result.blank, blank) and every word: Word { identical(result.get(word), blank) }

  PageTable { entries: [], blank, starts: Map(), cache: [CacheEntry {}; 1 << cache_bits] }
}

// Returns the entry of the page that a word is in.
pub inline fn PageTable.entry(edit self, word: Word) -> Entry {
  claim identical(result, @get(word))
  claim every other: Word { identical(@get(other), (old self).get(other)) }

  @entries[@position_for(word)]
}

pub inline fn PageTable.set(edit self, word: Word, entry: Entry) {
  claim every other: Word {
    identical(
      @get(other),
      if page_of(other) == page_of(word) { entry } else { (old self).get(other) },
    )
  }

  at = @position_for(word)
  @entries[at] = entry
}

// Returns a page's entry, or none if it would take a search.
pub inline fn PageTable.cached_entry(self, word: Word) -> Entry? {
  claim if result is some(entry) { identical(entry, @get(word)) }

  region = word >> region_bits
  cached = @cache[cache_position(region)]
  if cached.region != region { return none }
  @entries[cached.start + page_in_region(word)]
}

// Returns the pages whose entries pass a test. It only looks in the regions that have been used.
pub fn PageTable.pages_where(self, test: pure fn(Entry) -> Bool) -> PageSet {
  claim if not test(@blank) {
    every word: Word { result.has(word) == test(@get(word)) }
  }

  var pages = PageSet.new()
  for region, start in @starts {
    invariant every word: Word {
      is_done = @starts.has(word >> region_bits) and not _rest.has(word >> region_bits)
      pages.has(word) == (is_done and test(@get(word)))
    }

    spec earlier = pages
    for n in 0..pages_per_region {
      invariant every word: Word {
        is_done = word >> region_bits == region and page_in_region(word) < n
        pages.has(word) == (earlier.has(word) or (is_done and test(@get(word))))
      }

      if test(@entries[start + n]) { pages.add((region << region_bits) + Word(n * page_size)) }
    }
  }

  pages
}

pub fn page_of(word: Word) -> u64 { word >> page_bits }

pub fn word_in_page(word: Word) -> Int { Int(word % page_size) }

fn page_in_region(word: Word) -> Int { Int(page_of(word) % pages_per_region) }

inline fn PageTable.position_for(edit self, word: Word) -> Int {
  claim @starts.get(word >> region_bits) is some(start) and result == start + page_in_region(word)
  claim every other: Word { identical(@get(other), (old self).get(other)) }

  region = word >> region_bits
  at = cache_position(region)
  if @cache[at].region != region {
    @cache[at] = CacheEntry { region, start: @find_or_add(region) }
  }

  @cache[at].start + page_in_region(word)
}

fn PageTable.find_or_add(edit self, region: u64) -> Size {
  start = @starts.get_or_insert(region, @entries.size)
  if start == @entries.size { @entries.grow_by(pages_per_region, @blank) }
  start
}

// Fibonacci hashing, which spreads out regions that are evenly spaced.
fn cache_position(region: u64) -> u64 { (region *% 0x9e37_79b9_7f4a_7c15) >> (64 - cache_bits) }
