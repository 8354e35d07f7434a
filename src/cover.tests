import random
import ./helpers { small_range }
import ./essential { Essential }

test "any run of moves keeps to the limit, avoids essential pages and knows what it covers" (
  failing: List<u8>,
  shapes: List<(u8, u8)>,
  moves: [Move; 6],
  seed: u8,
) {
  essential = Essential(shapes.map(small_range))
  pages =
    Set.of(failing).map(page => Page(page)).filter(page => essential.allows(Pattern.only(page)))
  if pages.is_empty() { return }

  sample = Sample(pages)
  problem = Problem {
    sample,
    terms: Terms { essential, memory: :unbounded, limit: Int(seed) % 4 + 1 },
  }

  var rng = random.new(seed), cover = Cover(problem, [], edit rng)
  for move in moves {
    cover.apply(move, problem, edit rng)
    patterns = cover.patterns()
    missed = pages.count(page => not patterns.any(pattern => pattern.has(page)))
    expect patterns.size <= problem.terms.limit
    expect patterns.all(pattern => essential.allows(pattern))
    expect cover.uncovered(sample).count() == missed
    if shapes.is_empty() { expect missed == 0 }
  }
}
