part of pattern

// Neither of `first_from`'s two jumps passes over one of the pattern's pages.
proof fn no_page_is_skipped(pattern: Pattern, start: Page, wrong_bits: u64, low_bits: u64) {
  require start <= pattern.last
  require wrong_bits == (start ^ pattern.first) & ~pattern.wildcards(), wrong_bits != 0
  require low_bits == u64.max_value() >> wrong_bits.leading_zeros()
  claim every page: u64 {
    if pattern.has(page) and page >= start {
      jump(pattern.first, pattern.wildcards(), start, wrong_bits, low_bits) <= page
    }
  } by {
    reaches_top_bit(wrong_bits, low_bits)
    if pattern.has(page) and page >= start {
      jump_is_least(pattern.first, pattern.wildcards(), start, wrong_bits, low_bits, page)
    }
  }
}

spec fn jump(first: u64, wildcards: u64, start: u64, wrong_bits: u64, low_bits: u64) -> u64 {
  if first & wrong_bits > start & wrong_bits { return (start & ~low_bits) | first }
  (((start | low_bits | ~wildcards) +% 1) & wildcards) | first
}

proof fn reaches_top_bit(word: u64, low_bits: u64) {
  require word != 0, low_bits == u64.max_value() >> word.leading_zeros()
  claim low_bits & (low_bits +% 1) == 0 by bits
  claim low_bits >> 1 < word <= low_bits by bits
}

proof fn jump_is_least(
  first: u64,
  wildcards: u64,
  start: u64,
  wrong_bits: u64,
  low_bits: u64,
  page: u64,
) {
  require page & ~wildcards == first, page >= start
  require wrong_bits == (start ^ first) & ~wildcards
  require low_bits & (low_bits +% 1) == 0, low_bits >> 1 < wrong_bits <= low_bits
  claim jump(first, wildcards, start, wrong_bits, low_bits) <= page by bits
}
