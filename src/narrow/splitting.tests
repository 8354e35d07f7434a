import random
import /src/essential { Essential }
import /src/helpers { around, random_failures, random_pattern }
import /src/pattern { Page }

fn plain_best_bit(pages: [Page], edit rng: random.Rng) -> Int? {
  var ranked = List<(Int, u64, Int)>()
  for bit in 0..rows.narrow_bits {
    low = around(pages.filter(page => (page >> bit) & 1 == 0)) else continue
    high = around(pages.filter(page => (page >> bit) & 1 == 1)) else continue
    ranked.push((low.page_count() + high.page_count(), rng.next(), bit))
  }

  ranked.min().map(best => best.2)
}

test "it picks the bit that a plain search does, whether or not it remembers the subset" (
  seed: u16,
) {
  var rng = random.new(seed), splitter = new_splitter<32>()
  bits = rng.between(1, rows.narrow_bits)
  pages = random_failures(bits, 1 << rng.below(9), Essential([]), edit rng)
  patterns =
    List.filled_by(6, _ => random_pattern(bits, edit rng).merged(random_pattern(bits, edit rng)))
  narrow = sample.of<32>(pages)
  var dice = Dice(rng)
  for pattern in patterns + patterns {
    expect splitter.best_bit(narrow.members(rows.Narrow.of(pattern)), narrow, edit dice)
      == plain_best_bit(pages.filter(page => pattern.has(page)), edit rng)
  }
}
