import /src/helpers { first_pages, random_essential, random_failures }
import /src/sample as general_sample
import /src/terms { Terms }

fn check_against_general(bits: Int, count: Int, limit: Int, edit rng: Rng) {
  essential = random_essential(bits, rng.below(4), edit rng)
  pages = random_failures(bits, count, essential, edit rng)
  if pages.is_empty() { return }

  sampled = general_sample.Sample(pages.first_items(sample.capacity))
  memory = if rng.chance(0.5) { :unbounded } else { first_pages(Int(pages.max() else 0) + 1) }
  problem = general.Problem { sample: sampled, terms: Terms { essential, memory, limit } }
  budget = 10 * problem.work_per_move()
  var general_rng = copy rng, work = 0, general_work = 0, start = List<Pattern>()
  for temperature in [0.3, 0.01] {
    round = Round { problem, start, temperature, budget }
    found = anneal(round, Fence(essential), edit work, edit rng)
    expect found == round.anneal(edit general_work, edit general_rng)
    expect work == general_work and rng.next() == general_rng.next()
    start = found
  }
}

test "rounds end as the general version's do" (seed: u16) {
  var rng = random.new(seed)
  (bits, count) = (rng.between(1, rows.narrow_bits), 1 << rng.below(10))
  check_against_general(bits, count, rng.between(1, max_patterns), edit rng)
}

test "so do those with each size of row" {
  var rng = random.new(1)
  check_against_general(rows.narrow_bits, each(1000, 4000), each(14, 15, max_patterns), edit rng)
}
