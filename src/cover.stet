// A set of patterns over a sample, and the moves that take it to a neighboring set. No move makes a
// pattern that covers an essential page, so one may have to leave some of the sample uncovered.
import random { Rng }
import ./bit_tricks { each_bit }
import ./counting { price }
import ./merging
import ./pattern { Page, Pattern }
import ./sample { Sample, Subset }
import ./terms { Terms }

// The most patterns that one move drops.
pub const max_dropped = 3

// A repair is abandoned once it has met this many pages that no pattern may grow over.
pub const max_refusals = 8

pub data Problem { sample: read Sample, terms: Terms }

// Estimates a move's time, in comparisons of two patterns. The numbers come from measurements.
pub fn Problem.work_per_move(self) -> Int {
  @terms.limit * (300 + 50 * @terms.essential.range_count().isqrt())
}

// A pattern, and the sample's pages that it covers.
data Slot { pattern: Pattern, members: Subset }

fn Problem.slot(self, pattern: Pattern) -> Slot {
  Slot { pattern, members: @sample.members(pattern) }
}

pub type Cover { slots: List<Slot> }

// Fits the patterns to the sample. There may be none to begin with.
pub fn Cover.new(problem: Problem, patterns: [Pattern], edit rng: Rng) -> Cover {
  var cover = Cover { slots: patterns.map(pattern => problem.slot(pattern)) }
  cover.repair(problem, edit rng)
  cover
}

pub fn Cover.patterns(self) -> List<Pattern> { @slots.map(slot => slot.pattern) }

pub simd fn Cover.uncovered(self, sample: Sample) -> Subset {
  var left = sample.everything
  for slot in @slots { left = left.without(slot.members) }
  left
}

pub type Move =
  | regrow   // Drop a few patterns, and grow new ones from single pages.
  | carve    // Drop a few patterns, and put new ones where the failures are densest.
  | remerge  // Split a pattern or two, and merge the cheapest pairs.

pub fn Cover.apply(edit self, move: Move, problem: Problem, edit rng: Rng) {
  match move {
    :regrow => @drop_some(edit rng)
    :carve => {
      @drop_some(edit rng)
      while @slots.size < problem.terms.limit {
        dense = problem.dense_pattern(@uncovered(problem.sample), edit rng) else break
        @slots.push(problem.slot(dense))
      }
    }
    :remerge => {
      for _ in 0..rng.between(1, 2) { @split_one(problem, edit rng) }
      var merged = problem.terms.merge_down(@patterns())
      while merged.size > problem.terms.limit { _ = merged.swap_remove(rng.below(merged.size)) }
      @slots = merged.map(pattern => problem.slot(pattern))
    }
  }

  @repair(problem, edit rng)
}

fn Cover.drop_some(edit self, edit rng: Rng) {
  for _ in 0..min(rng.between(1, max_dropped), @slots.size) {
    _ = @slots.swap_remove(rng.below(@slots.size))
  }
}

// Covers as much of the sample as it can, shrinks each pattern, and puts any spare ones to use.
fn Cover.repair(edit self, problem: Problem, edit rng: Rng) {
  terms = problem.terms
  var orphans = @uncovered(problem.sample), patterns = @patterns(), refusals = 0
  while refusals < max_refusals {
    page = take_random(edit orphans, problem.sample, edit rng) else break
    at = merging.absorb(edit patterns, page, terms.limit, terms.essential, terms.memory) else {
      refusals += 1
      continue
    }

    grown = problem.slot(patterns[at])
    if at == @slots.size { @slots.push(grown) } else { @slots[at] = grown }
    orphans = orphans.without(grown.members)
  }

  @tighten(problem)
  for _ in @slots.size..terms.limit { @split_one(problem, edit rng) }
}

// Shrinks each pattern in turn around the pages that no other covers, and drops it if it has none.
simd fn Cover.tighten(edit self, problem: Problem) {
  var later = List.filled(@slots.size, Subset())
  for at in reverse 1..@slots.size { later[at - 1] = later[at].union(@slots[at].members) }

  var earlier = Subset(), kept = 0
  for at in 0..@slots.size {
    own = @slots[at].members.without(earlier.union(later[at]))
    tight = problem.sample.enclose(own, @slots[at].pattern) else continue
    @slots[kept] = if tight == @slots[at].pattern { @slots[at] } else { problem.slot(tight) }
    earlier = earlier.union(@slots[kept].members)
    kept += 1
  }

  @slots.truncate(kept)
}

// Splits the larger of two random patterns at the wildcard that saves the most pages.
fn Cover.split_one(edit self, problem: Problem, edit rng: Rng) {
  (i, j) = (rng.below(@slots.size), rng.below(@slots.size))
  larger = if @slots[i].pattern.page_count() > @slots[j].pattern.page_count() { i } else { j }
  slot = @slots.swap_remove(larger)
  own = @uncovered(problem.sample).shared(slot.members)

  var best: (Pattern, Pattern)? = none, best_rank = (Int.max_value(), u64(0))
  each_bit(slot.pattern.wildcards(), bit => {
    if problem.sample.enclose_halves(own, slot.pattern, bit) is some((low, high)) {
      // Ties are broken at random.
      rank = (price(low, problem.terms.memory) + price(high, problem.terms.memory), rng.next())
      if rank < best_rank { (best, best_rank) = (some((low, high)), rank) }
    }
  })

  if best is some((low, high)) {
    @slots.push(problem.slot(low))
    @slots.push(problem.slot(high))
  } else {
    @slots.push(slot)
  }
}

// Starts from a pattern around all the pages, and keeps the fuller side of its most lopsided
// wildcard until the rest look like chance. That finds a fault whose failures are too far apart for
// merging to tell that they belong together. Returns none if there are no pages.
pub fn Problem.dense_pattern(self, pages: Subset, edit rng: Rng) -> Pattern? {
  threshold = 1.5 + 2.5 * rng.float()  // This and each bias are in standard deviations.
  var left = pages, pattern = try @sample.enclose(pages, @sample.span)
  loop {
    total = left.count()
    var best_bit = 0, best_bias = 0.0
    each_bit(pattern.wildcards(), bit => {
      ones = @sample.count_ones(left, bit)
      bias = F64((2 * ones - total).abs()) / F64(total).sqrt() + rng.float()
      if bias >= best_bias { (best_bit, best_bias) = (bit, bias) }
    })

    if best_bias < threshold and @terms.essential.allows(pattern) { return pattern }
    (zeros, ones) = @sample.divide(left, best_bit)
    left = if ones.count() > zeros.count() { ones } else { zeros }
    pattern = @sample.enclose(left, pattern) else panic("the fuller side is empty")
  }
}

fn take_random(edit subset: Subset, sample: Sample, edit rng: Rng) -> Page? {
  count = subset.count()
  if count == 0 { return none }
  at = subset.select(rng.below(count))
  subset.remove(at)
  sample.pages[at]
}
