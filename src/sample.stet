// A sample of the failing pages, small enough for the search to visit at every step.
//
// It's stored by columns, with a bit set for each bit of the page number. Finding a pattern's
// members then takes one AND for each fixed bit and each 64 pages.
import ./bit_tricks { each_bit, select_bit }
import ./pattern { Page, PageBit, Pattern, page_bits }

const word_count = 32
pub const capacity = 64 * word_count

type Position = Int where 0 <= it < capacity

// Some of a sample's pages, by their positions in it.
pub type Subset { words: [u64; word_count] }

pub inline fn Subset.new() -> Subset { Subset { words: [0; word_count] } }

inline fn Subset.combined(self, other: Subset, operation: fn(u64, u64) -> u64) -> Subset {
  var subset = Subset()
  for k in 0..word_count { subset.words[k] = operation(@words[k], other.words[k]) }
  subset
}

pub inline fn Subset.union(self, other: Subset) -> Subset { @combined(other, (a, b) => a | b) }

pub inline fn Subset.shared(self, other: Subset) -> Subset { @combined(other, (a, b) => a & b) }

pub inline fn Subset.without(self, other: Subset) -> Subset { @combined(other, (a, b) => a & ~b) }

pub simd fn Subset.count(self) -> Size { @words.sum(word => word.count_ones()) }

fn Subset.add(edit self, at: Position) { @words[at / 64] |= u64(1) << (at % 64) }

pub fn Subset.remove(edit self, at: Position) { @words[at / 64] &= ~(u64(1) << (at % 64)) }

// Returns the position that has `rank` others before it.
pub simd fn Subset.select(self, rank: Size) -> Position {
  var left = rank
  for k, word in @words {
    if left < word.count_ones() { return 64 * k + select_bit(word, left) }
    left -= word.count_ones()
  }

  panic("the rank is past the end of the subset")
}

pub type Sample {
  pub readonly pages: List<Page>,
  pub readonly everything: Subset,
  pub readonly span: Pattern,  // This is the smallest pattern that covers all the pages.
  columns: List<Subset>,       // columns[bit] has the pages in which that bit is 1.
}

pub fn Sample.new(pages: [Page]) -> Sample {
  require 1 <= pages.size <= capacity

  var sample = Sample {
    pages: [],
    everything: Subset(),
    span: Pattern.only(pages[0]),
    columns: List.filled(page_bits, Subset()),
  }

  for page in pages { sample.add(page) }
  sample
}

pub fn Sample.add(edit self, page: Page) {
  require @pages.size < capacity

  at = @pages.size
  @pages.push(page)
  @everything.add(at)
  @span = @span.merged(Pattern.only(page))
  each_bit(page, bit => @columns[bit].add(at))
}

pub simd fn Sample.members(self, pattern: Pattern) -> Subset {
  if not pattern.overlaps(@span) { return Subset() }

  var members = @everything
  each_bit(@span.wildcards() & ~pattern.wildcards(), bit => {
    wanted = spread_bit(pattern.first, bit)
    members = members.combined(@columns[bit], (kept, column) => kept & ~(column ^ wanted))
  })

  members
}

// Returns the smallest pattern that covers the subset, or none if it's empty. `within` has to cover
// it already, and saves testing the bits that it fixes.
pub simd fn Sample.enclose(self, subset: Subset, within: Pattern) -> Pattern? {
  var occupied: u64 = 0
  for k in 0..word_count {
    occupied |= if subset.words[k] != 0 { u64(1) << k } else { 0 }
  }

  if occupied == 0 { return none }

  // One page from each word usually shows most of the wildcards, and the columns settle the rest.
  var found = @first_in_word(subset, occupied.trailing_zeros())
  while occupied != 0 and found != within {
    found = found.merged(@first_in_word(subset, occupied.trailing_zeros()))
    occupied &= occupied - 1
  }

  var wildcards: Page = 0
  each_bit(within.wildcards() & ~found.wildcards(), bit => {
    seen = spread_bit(found.first, bit)
    var differing: u64 = 0
    for k in 0..word_count {
      differing |= subset.words[k] & (@columns[bit].words[k] ^ seen)
    }

    if differing != 0 { wildcards |= u64(1) << bit }
  })

  found.widened(wildcards)
}

// Splits the subset by one of `within`'s wildcards, and encloses each part. Returns none if either
// is empty.
pub simd fn Sample.enclose_halves(
  self,
  subset: Subset,
  within: Pattern,
  bit: PageBit,
) -> (Pattern, Pattern)? {
  (zeros, ones) = @divide(subset, bit)
  (low, high) = within.halves(bit)
  (try @enclose(zeros, low), try @enclose(ones, high))
}

// Returns the subset's pages in which the bit is 0, and those in which it's 1.
pub inline fn Sample.divide(self, subset: Subset, bit: PageBit) -> (Subset, Subset) {
  (subset.without(@columns[bit]), subset.shared(@columns[bit]))
}

// Counts the subset's pages in which the bit is 1.
pub simd fn Sample.count_ones(self, subset: Subset, bit: PageBit) -> Size {
  subset.shared(@columns[bit]).count()
}

inline fn Sample.first_in_word(self, subset: Subset, k: Int) -> Pattern {
  Pattern.only(@pages[64 * k + subset.words[k].trailing_zeros()])
}

// Copies one bit of the page's number to every bit of a word.
inline fn spread_bit(page: Page, bit: Int) -> u64 { 0 -% ((page >> bit) & 1) }
