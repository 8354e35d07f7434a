import random
import ./pattern { page_of }

fn WordSet.addresses(self) -> List<u64> {
  var addresses = List<u64>()
  for region in @regions.keys().sorted() {
    addresses.append(@regions[region].map(word => address_of(region, word)))
  }

  addresses.dedup()
  addresses
}

test "it holds the words of all its batches, in whatever order they come" (seed: u16) {
  var rng = random.new(seed), set = WordSet([]), all = List<u64>()
  (spread, step) = (1 << rng.below(10), 1 << rng.below(16))
  for _ in 0..rng.below(5) {
    var batch = List.filled_by(rng.below(150), _ => u64(rng.below(spread) * step))
    if rng.chance(0.5) { batch = Set.of(batch).keys().sorted() }
    set.add(Batch(batch))
    all.append(batch)
  }

  expect set.addresses() == Set.of(all.map(address => address & ~7)).keys().sorted()
  expect set.pages() == PageSet(all.map(page_of).sorted())
  expect set.highest == (all.max() else 0)
}

test "it holds any addresses" (addresses: List<u64>) {
  expect WordSet(addresses).pages() == PageSet(addresses.map(page_of).sorted())
}

test "a region can be full" {
  var set = WordSet(List.filled_by(1 << 15, i => u64(16 * i)))
  set.add(Batch(List.filled_by(1 << 15, i => u64(16 * i + 8))))
  expect set.addresses() == List.filled_by(1 << 16, i => u64(8 * i))
}
