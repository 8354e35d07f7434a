import random
import /src/helpers { around, random_pattern }
import ./subset { common, is_empty, pick, size_of }

fn check_against_plain<w>(seed: u16) {
  var rng = random.new(seed)
  bits = min(rng.between(1, 30), rows.narrow_bits)
  size = if rng.chance(0.1) { 32 * w } else { rng.between(1, 100) }
  pages = List.filled_by(size, _ => Page(rng.below(1 << bits)))
  pattern = random_pattern(bits, edit rng).merged(random_pattern(bits, edit rng))
  inside = pages.filter(page => pattern.has(page))

  sample = of<w>(pages)
  members = sample.members(Narrow.of(pattern))
  expect is_empty(members) == inside.is_empty()
  expect List.filled_by(size_of(members), rank => pages[pick(members, _ => rank)]) == inside
  if inside.is_empty() { return }

  expect sample.enclose(members).wide() == around(inside)
  counts = sample.count_ones(members)
  for bit in 0..rows.narrow_bits {
    zeros = inside.filter(page => (page >> bit) & 1 == 0)
    ones = inside.filter(page => (page >> bit) & 1 == 1)
    expect counts[bit] == ones.size
    expect size_of(common(members, sample.having(bit, false))) == zeros.size
    expect size_of(common(members, sample.having(bit, true))) == ones.size
  }
}

test "it agrees with plain loops over the pages" (seed: u16) {
  check_against_plain<32>(seed)
  check_against_plain<64>(seed)
}
