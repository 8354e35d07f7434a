// Chooses the bit at which to split some pages, so that the patterns around the halves are
// smallest.
import /src/bit_tricks { each_bit }
import ./dice { Dice }
import ./rows { has_bit, lanes_where, least, pages_for }
import ./sample { Sample }
import ./subset { Subset }

data Choices { wildcards: u32 = 0, best_bits: u32 = 0 }

const entry_bits = 7
const entry_count = 1 << entry_bits

// The search keeps coming back to the same subsets, so recent answers are remembered. A Splitter
// mustn't be used with more than one sample.
pub type Splitter<w> { subsets: [Subset<w>; entry_count], choices: [Choices; entry_count] }

pub inline fn new_splitter<w>() -> Splitter<w> {
  Splitter { subsets: [[0; w]; entry_count], choices: [Choices {}; entry_count] }
}

// Returns none if there are fewer than two pages.
pub inline fn Splitter.best_bit<w>(
  edit self,
  pages: Subset<w>,
  sample: Sample<w>,
  edit dice: Dice,
) -> Int? {
  entry = Int(hash(pages) >> (32 - entry_bits))
  if not subset.are_equal(@subsets[entry], pages) {
    @subsets[entry] = pages
    @choices[entry] = choices_for(@subsets[entry], sample)
  }

  Choices { wildcards, best_bits } = @choices[entry]
  if wildcards == 0 { return none }

  // Each wildcard gets a draw, which breaks ties.
  var best = best_bits.trailing_zeros(), best_draw = u64.max_value()
  each_bit(best_bits, bit => {
    draw = dice.peek((wildcards & ((u32(1) << bit) - 1)).count_ones())
    if draw < best_draw { (best, best_draw) = (bit, draw) }
  })

  dice.skip(wildcards.count_ones())
  best
}

inline fn hash<w>(pages: Subset<w>) -> u32 {
  var mixed = [u32(0); w]
  for k in 0..w { mixed[k] = pages[k] ^ (pages[k] >> 15) }
  rows.wrapping_sum(mixed) *% 0x9e37_79b1
}

// Tries every bit at once, each in a lane of its own.
simd fn choices_for<w>(pages: Subset<w>, sample: Sample<w>) -> Choices {
  occupied = lanes_where<w>(k => pages[k] != 0)
  if occupied == 0 { return Choices {} }

  // Pages are compared with the first. A bit's near half has those that agree with it on that bit.
  first =
    sample.pages[32 * occupied.trailing_zeros() + pages[occupied.trailing_zeros()].trailing_zeros()]
  var near_differ = [u32(0); 32], far_differ = [u32(0); 32], far_agree = [u32(0); 32]

  // Words go in pairs, since the end of each inner loop is hard to predict.
  each_bit((occupied | (occupied >> 1)) & 0x5555_5555_5555_5555, at => {
    each_bit(u64(pages[at]) | (u64(pages[at + 1]) << 32), place => {
      differing = sample.pages[32 * at + place] ^ first
      for bit in 0..32 {
        far = if has_bit(differing, bit) { u32.max_value() } else { 0 }
        near_differ[bit] |= differing & ~far
        far_differ[bit] |= differing & far
        far_agree[bit] |= ~differing & far
      }
    })
  })

  wildcards = u32(lanes_where<32>(bit => far_differ[bit] != 0))
  var sizes = [u32(0); 32]
  for bit in 0..32 {
    size = pages_for(near_differ[bit]) +% pages_for(far_differ[bit] & far_agree[bit])
    sizes[bit] = if far_differ[bit] != 0 { size } else { u32.max_value() }
  }

  smallest = least(sizes)
  Choices { wildcards, best_bits: u32(lanes_where<32>(bit => sizes[bit] == smallest)) }
}
