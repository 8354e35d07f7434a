import random
import /src/helpers { random_essential, random_pattern }
import /src/merging as general
import /src/pattern { Page, Pattern }

fn check_against_general<n>(seed: u16) {
  var rng = random.new(seed)
  bits = rng.between(1, if rng.chance(0.5) { 9 } else { rows.narrow_bits })
  essential = random_essential(bits, rng.below(4), edit rng)
  share_of_singles = rng.float() + 0.5
  patterns = List.filled_by(rng.between(0, n), _ => {
    if rng.chance(share_of_singles) {
      Pattern.only(Page(rng.below(1 << bits)))
    } else {
      random_pattern(bits, edit rng)
    }
  })

  limit = rng.between(1, n / 2)
  var row = rows.narrowed<n>(patterns)
  merge_down(edit row, limit, Fence(essential))
  expect row.list() == general.merge_down(patterns, limit, essential, :unbounded)
}

test "it makes the general version's merges" (seed: u16) {
  check_against_general<16>(seed)
  check_against_general<32>(seed)
  check_against_general<64>(seed)
}

test "a pattern that moves into a gap makes its offer before the one that was just merged" {
  check_against_general<64>(171)
}
