// Improves the greedy answer by simulated annealing.
//
// The moves only look at a sample of the failing pages, so they cost the same however many there
// are. After each round, the result is tried on every page, and some that it missed join the
// sample. That's how a lone failure among a million is found.
//
// Spare patterns get spent on fitting the sample's accidents, and the result is then far off on the
// other pages. So a large limit is reached by a ladder of smaller ones, keeping the best set so
// far.
import parallel
import random { Rng }
import ./annealing { Round }
import ./counting { PageCount }
import ./cover { Problem }
import ./fitting
import ./merging
import ./narrow/annealing as narrow_annealing
import ./narrow/fence { Fence }
import ./narrow/rows { narrow_pages }
import ./page_set { PageSet, page_at }
import ./pattern { Page, Pattern, all_pages }
import ./sample { Sample, capacity }
import ./terms { Terms }

// The number of independent searches is fixed, so that every computer gives the same answer.
const chain_count = 4
const added_per_round = 48
const first_sample_size = capacity - Stint.full.rounds * added_per_round

// How long the chains run at one limit. A ladder's rung needs little once it has a set to start
// from.
//
// Time is measured in work and not by the clock, so that runs repeat. A unit is about one
// comparison of two patterns, and the table has the annealing's work for each round.
table Stint | rounds: Int | work_per_effort: Int {
  full      | 32          | 100_000
  medium    | 16          | 25_000
  short     | 8           | 12_500
}

// The ladder starts at this limit. Each flight then has a rung at every `stride`, up to its `top`.
const first_rung = 20
const last_rung = 128

data Flight { top: Int, stride: Int }

const flights = [
  Flight { top: 32, stride: 1 },
  Flight { top: 64, stride: 4 },
  Flight { top: last_rung, stride: 8 },
]

// In a full stint, half of the chains start afresh this often, which helps most when there are few
// patterns.
const rounds_per_restart = 4

// Rounds take turns with these. Each is about how much a move may add to the loss, as a share of an
// average pattern's.
const temperatures = [0.3, 0.1, 0.03, 0.003]

// A stint ends early once it has done this much work for each of its rounds. That only happens with
// so many patterns that counting or fitting them costs far more than the annealing does.
const max_work_per_effort = 4 * Stint.full.work_per_effort

// None of the pages is essential, or covered by a kept pair.
pub data Goal { pages: read PageSet, terms: Terms }

// These patterns cover all the goal's pages.
data Solution { patterns: List<Pattern>, lost: PageCount }

// One of the independent searches, with what it has learned so far.
data Chain { number: Size, rng: Rng, sample: Sample, patterns: List<Pattern> = [] }

// Returns the best set that it finds. The time is proportional to `effort`, and at 0 it only
// merges.
pub fn find(goal: Goal, effort: u32) -> List<Pattern>? {
  claim if goal.terms.limit >= 1
      and (goal.terms.essential.ranges.is_empty() or goal.pages.size <= goal.terms.limit) {
    result is not none
  }

  var chains = List<Chain>()
  needs_ladder = goal.is_sampled() and first_rung < goal.terms.limit < goal.pages.size
  climbed = if needs_ladder { goal.climb(edit chains, effort) } else { none }
  if needs_ladder and goal.terms.limit <= last_rung { return climbed?.patterns }
  goal.improved(better(climbed, goal.merged()), edit chains, :full, effort)?.patterns
}

// The limit only decides where this stops, and how far the set that it ends with is merged down. So
// up to the last rung, a larger limit never does worse.
fn Goal.climb(self, edit chains: List<Chain>, effort: u32) -> Solution? {
  require @terms.limit > first_rung
  claim if @terms.essential.ranges.is_empty() { result is not none }

  var rung = @limited_to(first_rung)
  var best = rung.improved(rung.merged(), edit chains, :full, effort)
  for flight in flights {
    if rung.terms.limit >= @terms.limit { break }
    merged = @limited_to(flight.top).merged()
    while rung.terms.limit < min(flight.top, @terms.limit) {
      rung = @limited_to(rung.terms.limit + flight.stride)
      start = better(best, rung.merged_down(merged))
      stint: Stint = if start is none { :medium } else { :short }
      best = better(best, @merged_down(rung.improved(start, edit chains, stint, effort)))
    }
  }

  best
}

fn Goal.limited_to(self, limit: Int) -> Goal { Goal { ..self, terms: Terms { ..@terms, limit } } }

// The first wins a tie.
fn better(take first: Solution?, take second: Solution?) -> Solution? {
  claim (result is none) == (first is none and second is none)

  if first is some(held) and held.lost <= (second?.lost else all_pages) { first } else { second }
}

// Returns none if essential pages keep the set over the limit.
fn Goal.merged_down(self, wider: Solution?) -> Solution? {
  patterns = @terms.merge_down((try wider).patterns)
  if patterns.size <= @terms.limit { @solution(patterns) } else { none }
}

fn Goal.merged(self) -> Solution? {
  claim if @terms.limit >= 1
      and (@terms.essential.ranges.is_empty() or @pages.size <= @terms.limit) {
    result is not none
  }

  @solution(try merging.condense(@pages, @terms.limit, @terms.essential, @terms.memory))
}

// The chains go on from where they were, and are started if there are none yet.
fn Goal.improved(
  self,
  take start: Solution?,
  edit chains: List<Chain>,
  stint: Stint,
  effort: u32,
) -> Solution? {
  claim if start is not none { result is not none }

  is_best_possible = @terms.limit == 1 or start?.lost == @pages.usable_size(@terms.memory)
  if effort == 0 or is_best_possible { return start }

  runs = parallel.filled_by(chain_count, number => {
    var chain = chains.get(number) else @new_chain(number)
    found = @run_chain(edit chain, start, stint, effort)
    (chain, found)
  })

  chains = runs.map(run => run.0)
  best = try runs.filter_map(run => run.1).min_by(found => (found.lost, found.patterns.size))

  // The moves use every pattern that they may, so join those that gain nothing by being apart.
  @solution(@terms.merge_down(best.patterns))
}

fn Goal.solution(self, take patterns: List<Pattern>) -> Solution {
  claim if @terms.memory is not :mapped(_) {
    result.lost == counting.added_loss(@terms.kept, result.patterns, @terms.memory)
  }

  var work = 0
  lost = @terms.lost_pages(patterns, edit work)
  Solution { patterns, lost }
}

// The vector code knows nothing of holes or kept pairs.
fn Goal.is_narrow(self) -> Bool {
  @terms.memory is not :mapped(_)
    and @terms.kept.is_empty()
    and @terms.limit <= narrow_annealing.max_patterns
    and page_at(@pages.groups.last() else 0, 0) < narrow_pages
}

// With a large map, a unit of work takes up to this many times as long.
fn Goal.slowdown(self) -> Int {
  if @terms.memory is :mapped(map) { max(map.usable_index.panel_count(), 1) } else { 1 }
}

fn Goal.is_sampled(self) -> Bool { @pages.size > capacity }

fn Goal.new_chain(self, number: Size) -> Chain {
  var rng = random.new(number)
  pages = if @is_sampled() { @pages.sample(first_sample_size, edit rng) } else { @pages.list() }
  Chain { number, rng, sample: Sample(pages) }
}

fn Goal.run_chain(
  self,
  edit chain: Chain,
  start: Solution?,
  stint: Stint,
  effort: u32,
) -> Solution? {
  claim if start is not none { result is not none }

  if start is some(given) { chain.patterns = given.patterns }
  var best = start, work = 0
  fence = if @is_narrow() { some(Fence(@terms.essential)) } else { none }
  budget = Int(effort) * stint.work_per_effort
  restarts = stint is :full and chain.number % 2 == 1
  for number in 0..stint.rounds {
    if work > stint.rounds * Int(effort) * max_work_per_effort { break }
    if restarts and number % rounds_per_restart == 0 { chain.patterns.clear() }
    round = Round {
      problem: Problem { sample: chain.sample, terms: @terms },
      start: chain.patterns,
      temperature: temperatures[number % temperatures.size] / F64(@terms.limit),
      budget: budget / @slowdown(),
    }

    chain.patterns = if fence is some(tables) {
      narrow_annealing.anneal(round, tables, edit work, edit chain.rng)
    } else {
      round.anneal(edit work, edit chain.rng)
    }

    work += @pages.size * chain.patterns.size
    missed = fitting.missed_pages(@pages, chain.patterns)
    growth = fitting.grown(chain.patterns, missed, @terms.limit, @terms.essential, @terms.memory)
    if growth.patterns is some(complete) {
      found = @solution(fitting.tightened(@pages, complete))
      if found.lost < (best?.lost else Int.max_value()) { best = found }
    }

    if @is_sampled() {
      chain.learn(pages_to_add(missed, growth.outliers, edit chain.rng))
    }
  }

  best
}

// A sample that's full forgets some pages at random. Any that matter will be missed, and come back.
fn Chain.learn(edit self, pages: [Page]) {
  if @sample.pages.size + pages.size > capacity {
    @sample = Sample(@rng.sample(@sample.pages, capacity - Stint.short.rounds * added_per_round))
  }

  for page in pages { @sample.add(page) }
}

// The outliers go first. Patterns that fit the sample too closely miss thousands of a wide fault's
// pages, and a lone failure would seldom be drawn from among those.
fn pages_to_add(missed: PageSet, outliers: PageSet, edit rng: Rng) -> List<Page> {
  var pages = outliers.sample(added_per_round, edit rng)
  for page in missed.sample(added_per_round, edit rng) { pages.push_unique(page) }
  pages.truncate(added_per_round)
  pages
}
