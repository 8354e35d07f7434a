import random
import /src/cover as general
import /src/helpers { random_essential, random_failures }
import /src/sample as general_sample
import /src/terms { Terms }

fn check_against_general<n, w>(seed: u16) {
  var rng = random.new(seed)
  bits = rng.between(1, rows.narrow_bits)
  essential = random_essential(bits, rng.below(1 << rng.below(6)), edit rng)
  pages = random_failures(bits, (32 * w) >> rng.below(10), essential, edit rng)
  if pages.is_empty() { return }

  limit = rng.between(1, n - max_extra)
  (narrow, wide, fence) = (sample.of<w>(pages), general_sample.Sample(pages), Fence(essential))
  problem = Problem { sample: narrow, fence, limit }
  general_problem = general.Problem {
    sample: wide,
    terms: Terms { essential, memory: :unbounded, limit },
  }

  var dice = Dice(rng), shelves = empty_shelves<w>()
  var current = of(rows.no_patterns<n>(), narrow, edit shelves)
  _ = current.repair(problem, edit shelves, edit dice)
  var expected = general.Cover(general_problem, [], edit rng)
  for turn in 0..12 {
    // Every other move is thrown away, as the search does with most.
    shelves.reserve_for(current)
    var next = copy current, next_expected = copy expected
    uncovered = next.apply(Move.all[dice.below(3)], problem, edit shelves, edit dice)
    next_expected.apply(Move.all[rng.below(3)], general_problem, edit rng)
    expect next.patterns.list() == next_expected.patterns()
    expect uncovered == next_expected.uncovered(wide).count()
    if turn % 2 == 0 { (current, expected) = (next, next_expected) }
  }
}

test "its moves are the general version's" (seed: u16) {
  check_against_general<16, 32>(seed)
  check_against_general<32, 64>(seed)
}
