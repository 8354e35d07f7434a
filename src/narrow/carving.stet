// Finds where the failures are densest, as the general cover's `dense_pattern` does.
import /src/bit_tricks { each_bit }
import ./dice { Dice, rough_bits }
import ./fence { Fence }
import ./rows { Narrow, has_bit, lanes_where }
import ./sample { ByBit, Sample, capacity }
import ./subset { Subset, common, size_of }

// Starts from a pattern around all the pages, and keeps the fuller side of its most lopsided
// wildcard until the rest look like chance. Returns none if there are no pages.
pub simd fn dense_pattern<w>(
  pages: Subset<w>,
  sample: Sample<w>,
  fence: Fence,
  edit dice: Dice,
) -> Narrow? {
  threshold = 1.5 + 2.5 * dice.float()
  var left = pages, total = u32(size_of(pages))
  if total == 0 { return none }
  loop {
    ones = sample.count_ones(left)
    pattern = Narrow {
      first: u32(lanes_where<32>(bit => ones[bit] == total)),
      last: u32(lanes_where<32>(bit => ones[bit] != 0)),
    }

    if total == 1 { return pattern }
    (bit, bias) = most_lopsided(ones, total, pattern.wildcards(), threshold, edit dice)
    if bias < threshold and fence.allows(pattern) { return pattern }
    zeros = total - ones[bit]
    left = common(left, sample.having(bit, ones[bit] > zeros))
    total = max(ones[bit], zeros)
  }
}

// A rough bias is in fixed point. It's under 47, since a sample has at most 2,048 pages. Rounding
// the scale loses up to a unit for each page, and the bit's number replaces the low five bits, so
// two rough values that are this far apart are in the right order.
const one = F64(1 << rough_bits)
const margin = 4096

// Returns the wildcard with the highest bias after a random fraction is added to each. The bias
// that it returns is only exact enough to compare with the threshold.
inline fn most_lopsided(
  ones: ByBit,
  total: u32,
  wildcards: u32,
  threshold: F64,
  edit dice: Dice,
) -> (Int, F64) {
  scale = scales[total]
  fractions = dice.peek_rough()
  var biases = [u32(0); 32], highest: u32 = 0
  for bit in 0..32 {
    zeros = total -% ones[bit]
    excess = max(ones[bit], zeros) -% min(ones[bit], zeros)
    turn = (wildcards & ((u32(1) << bit) - 1)).count_ones() % 32
    bias = ((excess *% scale +% fractions[turn]) & ~31) | u32(bit)
    biases[bit] = if excess != total { bias } else { 0 }
  }

  for bit in 0..32 { highest = max(highest, biases[bit]) }
  rough = F64(highest) / one
  rivals = lanes_where<32>(bit => highest -% biases[bit] <= margin)
  if rivals.count_ones() > 1 or (rough - threshold).abs() <= F64(margin) / one {
    return exactly_most_lopsided(ones, total, wildcards, edit dice)
  }

  dice.skip(wildcards.count_ones())
  (Int(highest % 32), rough)
}

const scales: List<u32> = List.filled_by(capacity + 1, total => {
  u32((one / F64(max(total, 1)).sqrt()).to_int() else panic("a scale is finite"))
})

fn exactly_most_lopsided(ones: ByBit, total: u32, wildcards: u32, edit dice: Dice) -> (Int, F64) {
  var best_bit = 0, best_bias = 0.0
  each_bit(wildcards, bit => {
    bias = F64((2 * Int(ones[bit]) - total).abs()) / F64(total).sqrt() + dice.float()
    if bias >= best_bias { (best_bit, best_bias) = (bit, bias) }
  })

  (best_bit, best_bias)
}
