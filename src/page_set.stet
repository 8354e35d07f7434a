// A set of pages, with one word of bits for each aligned group of 64 that has any.
import masks
import random { Rng }
import ./bit_tricks { each_bit, select_bit }
import ./blocks { Blocks, is_among }
import ./counting { PageCount, is_covered }
import ./memory { Memory }
import ./pattern { Page, Pattern, all_pages }

part proofs/page_set

// A page's group is its number without these low bits.
const place_bits = 6
const place_mask: u64 = 63

pub const all_groups = all_pages >> place_bits

pub type PageSet {
  pub readonly groups: List<u64>,
  pub readonly members: List<u64>,
  pub readonly size: Size,
} where groups.size == members.size
  claim every j in 0..@groups.size {
    every i in 0..j { @groups[i] < @groups[j] }
  }

  claim every group in @groups { group < all_groups }
  claim every places in @members { places != 0 }
  claim @size == @members.sum(places => places.count_ones())

// The pages have to be in order, but may be repeated.
pub fn PageSet.new(pages: [Page]) -> PageSet {
  claim every page: u64 {
    result.has(page) == any given in pages { given == page }
  }

  var set = PageSet { groups: [], members: [], size: 0 }
  for at, page in pages {
    invariant every other: u64 {
      set.has(other) == any given in pages[..at] { given == other }
    }

    set.add(page >> place_bits, u64(1) << Int(page & place_mask))
  }

  set
}

// Adds pages of the last group, or of a later one.
pub fn PageSet.add(edit self, group: u64, members: u64) {
  require members != 0, (@groups.last() else 0) <= group < all_groups
  claim every page: u64 {
    @has(page)
      == ((old self).has(page) or (page >> place_bits == group and has_place(members, page)))
  }

  if @groups.last() != group {
    @groups.push(group)
    @members.push(0)
  }

  at = @groups.size - 1
  @size += (members & ~@members[at]).count_ones()
  @members[at] |= members
}

pub inline fn page_at(group: u64, place: Int) -> Page { (group << place_bits) | u64(place) }

pub spec fn PageSet.has(self, page: u64) -> Bool {
  any at in 0..@groups.size {
    @groups[at] == page >> place_bits and has_place(@members[at], page)
  }
}

pub spec fn has_place(places: u64, page: u64) -> Bool {
  (places >> Int(page & place_mask)) & 1 == 1
}

// The meaning of the size: try every page below `end`, and add one if the set has it.
pub spec fn PageSet.count_below(self, end: PageCount) -> Int {
  if end == 0 { return 0 }
  @count_below(end - 1) + Int(@has(u64(end - 1)))
}

pub proof fn size_is_exact(set: PageSet) {
  claim set.size == set.count_below(all_pages)

  count_up_to_group(set, set.groups.size, all_pages)
}

pub spec fn PageSet.usable_below(self, memory: Memory, end: PageCount) -> Int {
  if end == 0 { return 0 }
  page = u64(end - 1)
  @usable_below(memory, end - 1) + Int(memory.is_usable(page) and @has(page))
}

// Counts the pages that are usable. Without a map, they all have to be.
pub fn PageSet.usable_size(self, memory: Memory) -> Size {
  claim if memory is :mapped(_) or every page: u64 {
    if @has(page) { memory.is_usable(page) }
  } {
    result == @usable_below(memory, all_pages)
  }

  :mapped(map) = memory else {
    proof size_counts_usable(self, self, memory, all_pages)
    return @size
  }

  usable = @among(map.usable)
  proof size_counts_usable(usable, self, memory, all_pages)
  usable.size
}

fn PageSet.among(self, blocks: Blocks) -> PageSet {
  claim every page: u64 {
    result.has(page) == (@has(page) and is_among(blocks.list, page))
  }

  var kept = PageSet([])
  for at, group in @groups {
    // The pages of the earlier groups are settled.
    invariant every page: u64 {
      kept.has(page)
        == (at > 0
          and page >> place_bits <= @groups[at - 1]
          and @has(page)
          and is_among(blocks.list, page))
    }

    members = places_among(group, @members[at], blocks)
    if members != 0 { kept.add(group, members) }
  }

  kept
}

fn places_among(group: u64, members: u64, blocks: Blocks) -> u64 {
  claim every page: u64 {
    if page >> place_bits == group {
      has_place(result, page) == (has_place(members, page) and is_among(blocks.list, page))
    }
  }

  masks.bitmask_x64(place => (members >> place) & 1 == 1 and blocks.has(page_at(group, place)))
}

pub fn PageSet.is_covered_by(self, patterns: [Pattern]) -> Bool {
  claim every page: u64 {
    if result and @has(page) {
      any pattern in patterns { pattern.has(page) }
    }
  }

  @places_outside(patterns).all(places => places == 0)
}

// Returns the pages that none of the patterns covers.
pub fn PageSet.without(self, patterns: [Pattern]) -> PageSet {
  claim every page: u64 {
    result.has(page) == (@has(page) and not is_covered(patterns, page))
  }

  var rest = PageSet([])
  for at, places in @places_outside(patterns) {
    invariant every page: u64 {
      rest.has(page)
        == (at > 0
          and page >> place_bits <= @groups[at - 1]
          and @has(page)
          and not is_covered(patterns, page))
    }

    if places != 0 { rest.add(@groups[at], places) }
  }

  rest
}

fn PageSet.places_outside(self, patterns: [Pattern]) -> List<u64> {
  var left = copy @members
  for i, pattern in patterns {
    invariant every at in 0..left.size {
      every page: u64 {
        if @groups[at] == page >> place_bits {
          has_place(left[at], page)
            == (has_place(@members[at], page) and not is_covered(patterns[..i], page))
        }
      }
    }

    remove_covered(edit left, @groups, pattern)
  }

  left
}

simd fn remove_covered(edit left: [u64], groups: [u64], pattern: Pattern) {
  require left.size == groups.size
  claim every at in 0..left.size {
    every page: u64 {
      if groups[at] == page >> place_bits {
        has_place(left[at], page) == (has_place((old left)[at], page) and not pattern.has(page))
      }
    }
  }

  stencil = Stencil(pattern)
  for at in 0..left.size { left[at] = stencil.removed_from(left[at], groups[at]) }
}

pub fn PageSet.list(self) -> List<Page> {
  var pages = List<Page>()
  for at, group in @groups {
    each_bit(@members[at], place => pages.push(page_at(group, place)))
  }

  pages
}

// Returns what `rng.sample` would draw from a list of the pages, without making that list.
pub simd fn PageSet.sample(self, count: Size, edit rng: Rng) -> List<Page> {
  var swapped = Map<Int, Int>(), draws = List<(Int, Int)>()
  for turn in 0..min(count, @size) {
    drawn = turn + rng.below(@size - turn)
    draws.push((swapped.get(drawn) else drawn, turn))
    swapped[drawn] = swapped.get(turn) else turn
  }

  draws.sort()
  var pages = List<Page>.filled(draws.size, 0), at = 0, passed = 0
  for (rank, turn) in draws {
    while passed + @members[at].count_ones() <= rank {
      passed += @members[at].count_ones()
      at += 1
    }

    pages[turn] = page_at(@groups[at], select_bit(@members[at], rank - passed))
  }

  pages
}

// Returns the bounds of the groups that lie between the pattern's first page and its last.
pub fn PageSet.reach(self, pattern: Pattern) -> (Size, Size) {
  (
    @groups.partition_point(group => group < pattern.first >> place_bits),
    @groups.partition_point(group => group <= pattern.last >> place_bits),
  )
}

// A pattern, in a form that tests a whole group at once.
pub data Stencil { first_group: u64, fixed_bits: u64, places: u64 }

spec fn Stencil.has(self, page: u64) -> Bool {
  (page >> place_bits) & @fixed_bits == @first_group and has_place(@places, page)
}

pub inline fn Stencil.new(pattern: Pattern) -> Stencil {
  claim every page: u64 { result.has(page) == pattern.has(page) }

  (first, fixed) = (u8(pattern.first & place_mask), u8(~pattern.wildcards() & place_mask))
  Stencil {
    first_group: pattern.first >> place_bits,
    fixed_bits: ~(pattern.wildcards() >> place_bits),
    places: masks.bitmask_x64(place => u8(place) & fixed == first),
  }
}

pub const blank_stencil = Stencil { first_group: 0, fixed_bits: 0, places: 0 }

// Says whether the pattern may have pages in a group that agrees with this one on the given bits.
pub inline fn Stencil.may_cover(self, group: u64, known_bits: u64) -> Bool {
  (group ^ @first_group) & @fixed_bits & known_bits == 0
}

// Returns a bit for each of the group's pages that the pattern covers.
pub inline fn Stencil.covered(self, group: u64) -> u64 {
  if group & @fixed_bits == @first_group { @places } else { 0 }
}

inline fn Stencil.removed_from(self, members: u64, group: u64) -> u64 {
  claim every page: u64 {
    if group == page >> place_bits {
      has_place(result, page) == (has_place(members, page) and not @has(page))
    }
  }

  members & ~@covered(group)
}

// Returns the smallest pattern that covers these pages of a group.
pub inline fn enclose(group: u64, members: u64) -> Pattern {
  require members != 0

  var first = group << place_bits, last = first
  for bit, having in places_with_bit {
    first |= u64(Int(members & ~having == 0)) << bit
    last |= u64(Int(members & having != 0)) << bit
  }

  Pattern { first, last }
}

const places_with_bit: [u64; place_bits] = [
  0xaaaa_aaaa_aaaa_aaaa, 0xcccc_cccc_cccc_cccc, 0xf0f0_f0f0_f0f0_f0f0,
  0xff00_ff00_ff00_ff00, 0xffff_0000_ffff_0000, 0xffff_ffff_0000_0000,
]
