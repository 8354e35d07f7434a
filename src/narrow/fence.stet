// Tells by table whether narrow patterns cover an essential page.
//
// The essential ranges are cut into aligned blocks. For each digit of a pattern's first and last
// pages, a table has the set of blocks that the digit doesn't rule out. Any block in all of those
// sets overlaps the pattern.
import /src/essential { Essential }
import ./rows {
  ByDigit, Narrow, Patterns, digit, digit_count, digit_values, least, narrow_pages, set_lane,
}

const set_words = 8
const max_blocks = 32 * set_words

pub type Fence {
  by_first: ByDigit<[u32; set_words]>,
  by_last: ByDigit<[u32; set_words]>,

  // These repeat each set's first word, which has the 32 largest blocks, to test whole rows with.
  large_by_first: ByDigit<u32>,
  large_by_last: ByDigit<u32>,
  overflow: Essential?,  // This is only kept if some blocks didn't fit.
}

// No table has a block, so it allows every pattern.
pub spec fn Fence.is_open(self) -> Bool {
  @overflow is none and every value in 0..digit_values {
    every k in 0..set_words { @by_first[0][value][k] == 0 }
  }
}

pub fn Fence.new(essential: Essential) -> Fence {
  claim if essential.ranges.is_empty() { result.is_open() }

  blocks = aligned_blocks(essential).sorted_by(block => -Int(block.page_count()))
  var fence = Fence {
    by_first: [[[0; set_words]; digit_values]; digit_count],
    by_last: [[[0; set_words]; digit_values]; digit_count],
    large_by_first: [[0; digit_values]; digit_count],
    large_by_last: [[0; digit_values]; digit_count],
    overflow: if blocks.size > max_blocks { some(essential) } else { none },
  }

  for place in 0..digit_count {
    for value in 0..digit_values {
      for at, block in blocks.first_items(max_blocks) {
        flag = u32(1) << (at % 32)
        if value & ~digit(block.last, place) == 0 { fence.by_first[place][value][at / 32] |= flag }
        if digit(block.first, place) & ~value == 0 { fence.by_last[place][value][at / 32] |= flag }
      }

      fence.large_by_first[place][value] = fence.by_first[place][value][0]
      fence.large_by_last[place][value] = fence.by_last[place][value][0]
    }
  }

  fence
}

fn aligned_blocks(essential: Essential) -> List<Narrow> {
  claim if essential.ranges.is_empty() { result.is_empty() }

  var blocks = List<Narrow>()
  for range in essential.ranges {
    var first: u64 = range.first
    end = min(range.last + 1, narrow_pages)
    while first < end {
      size = u64(1) << min(first.trailing_zeros(), (end - first).bit_width() - 1)
      blocks.push(Narrow { first: u32(first), last: u32(first + size - 1) })
      first += size
    }
  }

  blocks
}

pub inline fn Fence.allows(self, pattern: Narrow) -> Bool {
  claim if @is_open() { result }

  hit = rows.look_up(@by_first, @by_last, pattern)
  var any_hit: u32 = 0
  for k in 0..set_words { any_hit |= hit[k] }
  if any_hit != 0 { return false }
  if @overflow is some(essential) { essential.allows(pattern.wide()) } else { true }
}

// A bid is a cost, followed by a lane's number in this many bits. The lowest bid wins.
pub const lane_bits = 6
pub const no_bid = u32.max_value()

pub inline fn lane_of(bid: u32) -> Int { Int(bid % (1 << lane_bits)) }

// Returns the lowest bid whose pattern may be merged with `other`.
pub inline fn Fence.lowest_allowed<n>(
  self,
  all_bids: [u32; n],
  patterns: Patterns<n>,
  other: Narrow,
) -> u32 {
  var hit = [u32.max_value(); n], bids = [u32(0); n]
  for place in 0..digit_count {
    var by_first = [u32(0); digit_values], by_last = [u32(0); digit_values]
    for k in 0..digit_values { by_first[k] = @large_by_first[place][k] }
    for k in 0..digit_values { by_last[k] = @large_by_last[place][k] }
    for k in 0..n {
      merged = patterns.get(k).merged(other)
      hit[k] &= by_first[digit(merged.first, place)] & by_last[digit(merged.last, place)]
    }
  }

  for k in 0..n {
    bids[k] = if hit[k] == 0 { all_bids[k] } else { no_bid }
  }

  loop {
    bid = least(bids)
    if bid == no_bid or @allows(patterns.get(lane_of(bid)).merged(other)) { return bid }
    set_lane(edit bids, lane_of(bid), no_bid)
  }
}
