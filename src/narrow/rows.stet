// This folder is for failures in the first 128 GiB, where a page's number and a position fit in one
// 32-bit lane. Its annealing, counting, cover, merging and sample give the same answers as the
// general modules of those names above it, which are their models. The others stand in for parts:
// - carving and splitting, for the general cover's `dense_pattern` and `split_one`
// - subset, for the general sample's Subset
// - fence, for Essential, and dice, for an Rng
// - this one, for a Pattern and a list of them
//
// A row is a small array that the processor works on all at once.
import masks
import /src/pattern { Pattern }

pub const narrow_bits = 25
pub const narrow_pages = 1 << narrow_bits

// A Pattern whose pages are all below `narrow_pages`.
pub data Narrow { first: u32, last: u32 }

pub spec fn Narrow.is_valid(self) -> Bool { @first & ~@last == 0 and @last < narrow_pages }

pub fn Narrow.of(pattern: Pattern) -> Narrow {
  require pattern.last < narrow_pages

  Narrow { first: u32(pattern.first), last: u32(pattern.last) }
}

pub inline fn Narrow.only(page: u32) -> Narrow { Narrow { first: page, last: page } }

pub inline fn Narrow.wide(self) -> Pattern { Pattern { first: @first, last: @last } }

pub inline fn Narrow.wildcards(self) -> u32 { @first ^ @last }

pub inline fn Narrow.page_count(self) -> u32 { pages_for(@wildcards()) }

pub inline fn pages_for(wildcards: u32) -> u32 { u32(1) << (wildcards.count_ones() % 32) }

pub inline fn Narrow.merged(self, other: Narrow) -> Narrow {
  claim if @is_valid() and other.is_valid() { result.is_valid() }

  Narrow { first: @first & other.first, last: @last | other.last }
}

pub inline fn Narrow.overlaps(self, other: Narrow) -> Bool {
  (@first | other.first) & ~(@last & other.last) == 0
}

// A list of up to n patterns. The lanes past its size hold leftovers.
pub data Patterns<n> { firsts: [u32; n], lasts: [u32; n], size: Int }

pub spec fn Patterns.are_valid<n>(self) -> Bool {
  0 <= @size <= n and every k in 0..n { Narrow { first: @firsts[k], last: @lasts[k] }.is_valid() }
}

pub inline fn no_patterns<n>() -> Patterns<n> {
  Patterns { firsts: [0; n], lasts: [0; n], size: 0 }
}

pub inline fn narrowed<n>(patterns: [Pattern]) -> Patterns<n> {
  claim result.are_valid() and result.size == patterns.size

  var row = no_patterns<n>()
  for at, pattern in patterns {
    narrow = Narrow.of(pattern)
    (row.firsts[at], row.lasts[at]) = (narrow.first, narrow.last)
  }

  row.size = patterns.size
  row
}

pub fn Patterns.list<n>(self) -> List<Pattern> { List.filled_by(@size, at => @get(at).wide()) }

pub inline fn Patterns.get<n>(self, at: Int) -> Narrow {
  Narrow { first: @firsts[at], last: @lasts[at] }
}

pub inline fn Patterns.set<n>(edit self, at: Int, pattern: Narrow) {
  claim @size == old @size
  claim if (old self).are_valid() and pattern.is_valid() { @are_valid() }

  set_lane(edit @firsts, at, pattern.first)
  set_lane(edit @lasts, at, pattern.last)
}

pub inline fn Patterns.swap_remove<n>(edit self, at: Int) {
  claim @size == old @size - 1
  claim if (old self).are_valid() { @are_valid() }

  @size -= 1
  @set(at, @get(@size))
}

// This writes the whole row, because reading one just after a single lane was written is slow.
pub inline fn set_lane<n>(edit row: [u32; n], at: Int, value: u32) {
  claim every k in 0..n {
    row[k] == if k == at { value } else { (old row)[k] }
  }

  lane = u32(at)
  for k in 0..n {
    row[k] = if u32(k) == lane { value } else { row[k] }
  }
}

pub inline fn least<n>(row: [u32; n]) -> u32 {
  claim every k in 0..n { result <= row[k] }

  var found = u32.max_value()
  for k in 0..n { found = min(found, row[k]) }
  found
}

pub inline fn wrapping_sum<n>(row: [u32; n]) -> u32 {
  var total: u32 = 0
  for k in 0..n { total +%= row[k] }
  total
}

// Returns a bit for each lane that passes the test.
pub inline fn lanes_where<n>(test: fn(Int) -> Bool) -> u64 {
  if n <= 16 { return masks.bitmask_x16(k => k < n and test(k)) }
  if n <= 32 { return masks.bitmask_x32(k => k < n and test(k)) }
  masks.bitmask_x64(k => k < n and test(k))
}

pub inline fn first_lanes(count: Int) -> u64 {
  if count == 64 { u64.max_value() } else { (u64(1) << count) - 1 }
}

pub inline fn has_bit(word: u32, bit: Int) -> Bool { word & (u32(1) << bit) != 0 }

pub const digit_bits = 5
pub const digit_values = 1 << digit_bits
pub const digit_count = narrow_bits / digit_bits

// A table with an entry for each value of each digit of a page's number.
pub type ByDigit<T> = [[T; digit_values]; digit_count]

pub inline fn digit(page: u32, place: Int) -> Int {
  Int((page >> (digit_bits * place)) % digit_values)
}

// Returns what's in the sets of bits for all the digits of the pattern's first and last pages.
pub inline fn look_up<w>(
  by_first: ByDigit<[u32; w]>,
  by_last: ByDigit<[u32; w]>,
  pattern: Narrow,
) -> [u32; w] {
  var found = [u32.max_value(); w]
  for place in 0..digit_count {
    (first, last) = (digit(pattern.first, place), digit(pattern.last, place))
    for k in 0..w {
      found[k] &= by_first[place][first][k] & by_last[place][last][k]
    }
  }

  found
}
