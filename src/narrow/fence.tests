import random
import /src/helpers { random_essential, random_pattern }

test "it allows what the ranges do, however many blocks they make" (seed: u16) {
  var rng = random.new(seed)
  bits = rng.between(1, rows.narrow_bits)
  essential = random_essential(bits + 1, rng.below(1 << rng.below(9)), edit rng)
  fence = Fence(essential)
  patterns = List.filled_by(16, _ => random_pattern(bits, edit rng))
  for pattern in patterns {
    expect fence.allows(Narrow.of(pattern)) == essential.allows(pattern)
  }

  for range in essential.ranges.filter(range => range.last < narrow_pages) {
    expect not fence.allows(Narrow.only(u32(range.first)))
    expect not fence.allows(Narrow.only(u32(range.last)))
  }

  var bids = [u32(0); 16]
  for k in 0..16 { bids[k] = u32((rng.below(4) << lane_bits) | k) }
  other = random_pattern(bits, edit rng)
  allowed = bids.filter(bid => essential.allows(patterns[lane_of(bid)].merged(other)))
  expect fence.lowest_allowed(bids, rows.narrowed<16>(patterns), Narrow.of(other))
    == (allowed.min() else no_bid)
}
