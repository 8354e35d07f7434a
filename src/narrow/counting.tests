import random
import /src/counting as general
import /src/helpers { first_pages, random_pattern }
import /src/pattern { all_pages }

fn check_against_general<n>(seed: u16) {
  var rng = random.new(seed), work = 0, general_work = 0
  bits = rng.between(1, rows.narrow_bits)
  patterns = List.filled_by(rng.between(0, n), _ => random_pattern(bits, edit rng))
  end = if rng.chance(0.5) { all_pages } else { rng.between(1, 1 << bits) }
  memory = if end == all_pages { :unbounded } else { first_pages(end) }
  var counter = Counter(end)
  expect counter.lost_pages(rows.narrowed<n>(patterns), edit work)
    == general.metered_lost_pages(patterns, [], memory, :indexed, edit general_work)
  expect work == general_work
}

test "it gives the general version's count, and charges the same work" (seed: u16) {
  check_against_general<16>(seed)
  check_against_general<32>(seed)
}
