// A pattern is a page number with some of its bits marked as wildcards.
part proofs/pattern

pub const offset_bits = 12
pub const page_bits = 64 - offset_bits

// The number of pages in a 64-bit address space.
pub const all_pages = 1 << page_bits

pub type Page = u64 where it < all_pages
pub type PageBit = Int where 0 <= it < page_bits

pub fn page_of(address: u64) -> Page { address >> offset_bits }

// A pattern is stored as its first and last pages, in which the wildcards are all 0 and all 1. That
// makes a merge or an intersection one AND and one OR.
pub data Pattern { first: Page, last: Page } where first & ~last == 0

// Patterns go in order of address. Of two with the same address, the larger mask comes first.
pub Pattern is Ordered

pub fn Pattern.only(page: Page) -> Pattern { Pattern { first: page, last: page } }

pub fn Pattern.wildcards(self) -> Page { @first ^ @last }

pub fn Pattern.page_count(self) -> Int {
  claim 1 <= result <= all_pages

  1 << @wildcards().count_ones()
}

pub fn Pattern.has(self, page: u64) -> Bool { page & ~@wildcards() == @first }

// The boot setting avoids each address for which `address & mask() == address()`.
pub fn Pattern.address(self) -> u64 { @first << offset_bits }

pub fn Pattern.mask(self) -> u64 {
  claim every address: u64 { (address & result == @address()) == @has(page_of(address)) }

  ~@wildcards() <<% offset_bits
}

// Returns none if no pattern has this address and mask.
pub fn Pattern.from_pair(address: u64, mask: u64) -> Pattern? {
  claim (result is none) == (mask % 4096 != 0 or address & mask != address)
  claim if result is some(pattern) { pattern.address() == address and pattern.mask() == mask }

  if mask.trailing_zeros() < offset_bits or address & ~mask != 0 { return none }
  Pattern.only(page_of(address)).widened(page_of(~mask))
}

// Returns the smallest pattern that covers both. Each bit in which they differ becomes a wildcard.
pub fn Pattern.merged(self, other: Pattern) -> Pattern {
  claim every page: u64 {
    if @has(page) or other.has(page) { result.has(page) }
  }

  Pattern { first: @first & other.first, last: @last | other.last }
}

pub fn Pattern.widened(self, wildcards: Page) -> Pattern {
  Pattern { first: @first & ~wildcards, last: @last | wildcards }
}

pub fn Pattern.overlaps(self, other: Pattern) -> Bool {
  claim every page: u64 {
    if @has(page) and other.has(page) { result }
  }

  (@first | other.first) & ~(@last & other.last) == 0
}

pub fn Pattern.intersection(self, other: Pattern) -> Pattern {
  require @overlaps(other)
  claim every page: u64 { result.has(page) == (@has(page) and other.has(page)) }

  Pattern { first: @first | other.first, last: @last & other.last }
}

// Splits the pattern by fixing one of its wildcards, first as 0 and then as 1.
pub fn Pattern.halves(self, bit: PageBit) -> (Pattern, Pattern) {
  require (@wildcards() >> bit) & 1 == 1
  claim every page: u64 { @has(page) == (result.0.has(page) or result.1.has(page)) }
  claim not result.0.overlaps(result.1)

  flag = u64(1) << bit
  (Pattern { first: @first, last: @last & ~flag }, Pattern { first: @first | flag, last: @last })
}

// Returns the lowest of the pattern's pages that isn't below `start`.
pub fn Pattern.first_from(self, start: Page) -> Page? {
  claim if result is some(next) { @has(next) and next >= start }
  claim every page: u64 {
    if @has(page) and page >= start { result is some(next) and next <= page }
  }

  if start > @last { return none }
  wrong_bits = (start ^ @first) & ~@wildcards()
  if wrong_bits == 0 { return start }

  // The highest wrong bit decides. From there down, the answer has the first page's bits.
  low_bits = u64.max_value() >> wrong_bits.leading_zeros()
  proof no_page_is_skipped(self, start, wrong_bits, low_bits)
  if @first & wrong_bits > start & wrong_bits { return (start & ~low_bits) | @first }

  // That bit has to drop to 0, so the wildcards above it count up by one. Setting all the other
  // bits lets the carry run through them.
  (((start | low_bits | ~@wildcards()) + 1) & @wildcards()) | @first
}
