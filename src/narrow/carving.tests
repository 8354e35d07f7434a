import random
import /src/cover { Problem }
import /src/helpers { random_essential, random_failures }
import /src/sample as general
import /src/terms { Terms }

test "it finds the general version's pattern, with the same draws" (seed: u16) {
  var rng = random.new(seed)
  bits = rng.between(1, rows.narrow_bits)
  essential = random_essential(bits, rng.below(4), edit rng)
  pages = random_failures(bits, 1 << rng.below(10), essential, edit rng)
  if pages.is_empty() { return }

  (narrow, wide) = (sample.of<32>(pages), general.Sample(pages))
  problem = Problem { sample: wide, terms: Terms { essential, memory: :unbounded, limit: 1 } }
  var dice = Dice(rng)
  expect dense_pattern(narrow.everything, narrow, Fence(essential), edit dice)?.wide()
    == problem.dense_pattern(wide.everything, edit rng)
  expect dice.next() == rng.next()
}

test "rough biases decide as exact ones do, even in a near tie or right at the threshold" {
  var dice = Dice(random.new(1)), exact_dice = Dice(random.new(1)), ones = [u32(0); 32]
  wildcards = u32(rows.narrow_pages - 1)
  for turn in 0..5000 {
    total = u32(capacity - turn % 100)
    for bit in 0..rows.narrow_bits { ones[bit] = u32(1 + bit % 2) }
    (bit, bias) = exactly_most_lopsided(ones, total, wildcards, edit exact_dice)
    threshold = bias + [0.0, 1e-9, 0.001, -0.001][turn % 4]
    (rough_bit, rough_bias) = most_lopsided(ones, total, wildcards, threshold, edit dice)
    expect rough_bit == bit and (rough_bias < threshold) == (bias < threshold)
  }
}
