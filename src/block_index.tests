import random
import ./helpers { entry, random_pattern }
import ./memory { Memory }
import ./memory_map { MemoryMap }

test "it agrees with the proved count, for small maps and large" (seed: u16) {
  var rng = random.new(seed)
  (bits, line_count) = (rng.between(1, page_bits), [1, 3, 10, 40][rng.below(4)])
  ends = List.filled_by(2 * line_count, _ => rng.next() >> (page_bits - bits)).sorted()
  map = MemoryMap(ends.chunks(2).map(pair => entry(pair[0], pair[1], :usable)))
  (index, memory) = (BlockIndex(map.usable), Memory.mapped(map))
  for _ in 0..10 {
    pattern = random_pattern(min(bits + rng.below(2), page_bits), edit rng)
    expect index.pages_in(pattern) == counting.usable_pages(pattern, memory)
  }
}
