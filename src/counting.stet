// Counts the pages that overlapping patterns cover, without visiting the pages.
import ./blocks { Blocks, are_blocks, is_among }
import ./memory { Memory }
import ./pattern { Page, Pattern, all_pages, page_of }

part proofs/counting

// A number of pages, or the number of the page that follows the last one in memory.
pub type PageCount = Int where 0 <= it <= all_pages

// A pattern that's within this many bits of covering a region is removed by halving the region.
pub const max_bits_to_halve = 2

// Visiting a region takes about as long as this many comparisons.
pub const work_per_region = 16

// A map's index is much quicker, but it's only tested. So it's for the search, and not the report.
pub type Method = plain | indexed

// Without a map there's no index, so both methods are proved.
pub spec fn Method.is_proved_for(self, memory: Memory) -> Bool {
  self is :plain or memory is not :mapped(_)
}

// The meaning of the count: try every page below `end`, and add one if it's usable and covered.
pub spec fn covered_below(patterns: [Pattern], memory: Memory, end: PageCount) -> Int {
  claim if patterns.is_empty() { result == 0 }

  if end == 0 { return 0 }
  page = u64(end - 1)
  covered_below(patterns, memory, end - 1)
    + Int(memory.is_usable(page) and is_covered(patterns, page))
}

// This counts the pages that the patterns lose on top of the kept ones' pages.
pub spec fn added_loss(kept: [Pattern], patterns: [Pattern], memory: Memory) -> Int {
  covered_below(kept + patterns, memory, all_pages) - covered_below(kept, memory, all_pages)
}

pub spec fn is_covered(patterns: [Pattern], page: u64) -> Bool {
  any pattern in patterns { pattern.has(page) }
}

pub spec fn usable_below(memory: Memory, end: PageCount) -> Int {
  if end == 0 { return 0 }
  usable_below(memory, end - 1) + Int(memory.is_usable(u64(end - 1)))
}

pub fn all_usable_pages(memory: Memory) -> PageCount {
  claim result == usable_below(memory, all_pages)

  usable_pages(Pattern { first: 0, last: all_pages - 1 }, memory)
}

// Counts the usable pages that any of the patterns covers.
pub fn lost_pages(patterns: [Pattern], memory: Memory) -> PageCount {
  claim result == covered_below(patterns, memory, all_pages)

  var work = 0
  metered_lost_pages(patterns, [], memory, :plain, edit work)
}

// Counts the same pages, less those that the kept patterns cover. It adds to `work` about how many
// pairs of patterns it compared.
pub fn metered_lost_pages(
  patterns: [Pattern],
  kept: [Pattern],
  memory: Memory,
  method: Method,
  edit work: Int,
) -> PageCount {
  claim if method.is_proved_for(memory) { result == added_loss(kept, patterns, memory) }

  // This runs for each of the search's moves, so it only makes a list if it has to.
  all: [Pattern] = if kept.is_empty() { patterns } else { kept + patterns }
  var total: PageCount = 0
  for i in kept.size..all.size {
    invariant if method.is_proved_for(memory) {
      total == covered_below(all[..i], memory, all_pages) - covered_below(kept, memory, all_pages)
    }

    total += pages_outside(all[i], all[..i], memory, method, edit work)
  }

  total
}

// Counts the pattern's pages that are usable.
pub inline fn usable_pages(pattern: Pattern, memory: Memory, method: Method = :plain) -> PageCount {
  claim if method.is_proved_for(memory) { result == outside(pattern, [], memory, all_pages) }

  proof usable_by_kind(pattern, memory, all_pages)
  proof all_are_inside(pattern, all_pages)
  match memory {
    :mapped(map) if method is :indexed => map.usable_index.pages_in(pattern)
    :mapped(map) => pages_among(pattern, map.usable)
    :up_to(last_address) => pages_below(pattern, Int(page_of(last_address)) + 1)
    :unbounded => pattern.page_count()
  }
}

// What the merging and the moves take a pattern to cost. A map's holes are free, but they take no
// notice of a last address.
pub inline fn price(pattern: Pattern, memory: Memory) -> PageCount {
  match memory {
    :unbounded | :up_to(_) => pattern.page_count()
    :mapped(map) => map.usable_index.pages_in(pattern)
  }
}

fn pages_among(pattern: Pattern, blocks: Blocks) -> PageCount {
  claim result == among(pattern, blocks.list, all_pages)

  near = blocks.reached_by(pattern)
  proof only_near_blocks_matter(pattern, blocks.list, near, all_pages)
  var total = 0
  for at, block in near {
    invariant total == among(pattern, near[..at], all_pages)

    proof one_more_block(pattern, near, at, all_pages)
    proof if pattern.overlaps(block) { all_are_inside(pattern.intersection(block), all_pages) }
    if pattern.overlaps(block) { total += pattern.intersection(block).page_count() }
  }

  total
}

// Counts the pattern's pages that are below `end`.
fn pages_below(pattern: Pattern, end: PageCount) -> PageCount {
  claim result == inside(pattern, end)

  proof all_are_inside(pattern, end)
  if Int(pattern.last) < end { return pattern.page_count() }
  if Int(pattern.first) >= end { return 0 }

  // Split at the highest wildcard, only one half can have pages on both sides of the end.
  (low, high) = pattern.halves(pattern.wildcards().bit_width() - 1)
  proof inside_splits(pattern, low, high, end)
  pages_below(low, end) + pages_below(high, end)
}

// Counts the region's usable pages that none of the others covers.
//
// No method is quick on every input, so this chooses between two. Halving the region suits a few
// wide patterns, and inclusion and exclusion suits narrow ones, which seldom overlap each other.
fn pages_outside(
  region: Pattern,
  others: [Pattern],
  memory: Memory,
  method: Method,
  edit work: Int,
) -> PageCount {
  claim if method.is_proved_for(memory) { result == outside(region, others, memory, all_pages) }

  work += work_per_region + others.size
  near = others.filter(other => other.overlaps(region))
  proof only_near_matter(region, others, near, memory, all_pages)
  widest = near.min_by(other => cutting_bits(region, other).count_ones())
    else return usable_pages(region, memory, method)

  cuts = cutting_bits(region, widest)
  if cuts == 0 {
    proof none_is_outside(region, near, widest, memory, all_pages)
    return 0
  }

  if cuts.count_ones() <= max_bits_to_halve {
    (low, high) = region.halves(cuts.trailing_zeros())
    proof outside_splits(region, low, high, near, memory, all_pages)
    return pages_outside(low, near, memory, method, edit work)
      + pages_outside(high, near, memory, method, edit work)
  }

  var total = usable_pages(region, memory, method)
  for i, other in near {
    invariant if method.is_proved_for(memory) {
      total == outside(region, near[..i], memory, all_pages)
    }

    proof one_more_removes(region, near, i, region.intersection(other), memory, all_pages)
    total -= pages_outside(region.intersection(other), near[..i], memory, method, edit work)
  }

  total
}

// Returns the bits that are wildcards in the region and fixed in the other pattern.
fn cutting_bits(region: Pattern, other: Pattern) -> Page { region.wildcards() & ~other.wildcards() }
