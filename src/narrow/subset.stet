// Some of a sample's pages, by their positions in it. It has w words of 32 pages.
import /src/bit_tricks
import ./rows { lanes_where }

// This is a bare array, because a record around it would be copied through memory.
pub type Subset<w> = [u32; w]

pub inline fn empty<w>() -> Subset<w> { [0; w] }

inline fn combined<w>(
  pages: Subset<w>,
  other: Subset<w>,
  operation: fn(u32, u32) -> u32,
) -> Subset<w> {
  var words = [u32(0); w]
  for k in 0..w { words[k] = operation(pages[k], other[k]) }
  words
}

pub inline fn union<w>(pages: Subset<w>, other: Subset<w>) -> Subset<w> {
  combined(pages, other, (a, b) => a | b)
}

pub inline fn common<w>(pages: Subset<w>, other: Subset<w>) -> Subset<w> {
  combined(pages, other, (a, b) => a & b)
}

pub inline fn without<w>(pages: Subset<w>, other: Subset<w>) -> Subset<w> {
  combined(pages, other, (a, b) => a & ~b)
}

pub inline fn is_empty<w>(pages: Subset<w>) -> Bool {
  var folded = [u32(0); 16]
  for part in 0..w / 16 {
    for k in 0..16 { folded[k] |= pages[16 * part + k] }
  }

  lanes_where<16>(k => folded[k] != 0) == 0
}

pub inline fn are_equal<w>(pages: Subset<w>, other: Subset<w>) -> Bool {
  is_empty(combined(pages, other, (a, b) => a ^ b))
}

pub inline fn size_of<w>(pages: Subset<w>) -> Size {
  var counts = [u32(0); w]
  for k in 0..w { counts[k] = u32(pages[k].count_ones()) }
  rows.wrapping_sum(counts)
}

pub inline fn only<w>(position: Int) -> Subset<w> {
  var words = [u32(0); w]
  rows.set_lane(edit words, position / 32, u32(1) << (position % 32))
  words
}

// `choose_rank` is given the number of pages, and this returns the position that has that rank. The
// subset can't be empty.
pub inline fn pick<w>(pages: Subset<w>, choose_rank: fn(Int) -> Int) -> Int {
  var sums = [u16(0); w]
  for k in 0..w { sums[k] = u16(pages[k].count_ones()) }
  sums = plus_earlier<w, 1>(sums)
  sums = plus_earlier<w, 2>(sums)
  sums = plus_earlier<w, 4>(sums)
  sums = plus_earlier<w, 8>(sums)
  sums = plus_earlier<w, 16>(sums)
  sums = plus_earlier<w, 32>(sums)

  rank = u16(choose_rank(sums[w - 1]))
  at = lanes_where<w>(k => sums[k] <= rank).count_ones()
  word = pages[at]
  32 * at + select_bit(word, Int(rank) + word.count_ones() - sums[at])
}

inline fn plus_earlier<w, distance>(counts: [u16; w]) -> [u16; w] {
  var sums = [u16(0); w]
  for k in 0..w {
    sums[k] = counts[k] +% (if k >= distance { counts[k - distance] } else { 0 })
  }

  sums
}

// Returns the position of the set bit that has `rank` others below it, without a branch.
inline fn select_bit(word: u32, rank: Int) -> Int {
  shift = 8 * (
    Int((word & 0xff).count_ones() <= rank) + Int((word & 0xffff).count_ones() <= rank)
      + Int((word & 0xff_ffff).count_ones() <= rank)
  )
  passed = (word & ((u32(1) << shift) - 1)).count_ones()
  shift + bit_positions[Int((word >> shift) & 0xff)][rank - passed]
}

const bit_positions: [[u8; 8]; 256] = list_bit_positions()

fn list_bit_positions() -> [[u8; 8]; 256] {
  var positions = [[u8(0); 8]; 256]
  for byte in 0..256 {
    for rank in 0..byte.count_ones() {
      positions[byte][rank] = u8(bit_tricks.select_bit(u64(byte), rank))
    }
  }

  positions
}
