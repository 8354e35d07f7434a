// Improves a set by several independent searches, each of which is a chain of rounds of annealing.
//
// The moves only look at a sample of the failing pages, so they cost the same however many there
// are. After each round, the result is tried on every page, and some that it missed join the
// sample. That's how a lone failure among a million is found.
import parallel
import random { Rng }
import ./annealing { Round }
import ./cover { Problem }
import ./fitting
import ./goal { Goal, Solution, better }
import ./memory { Memory }
import ./narrow/annealing as narrow_annealing
import ./narrow/fence { Fence }
import ./narrow/rows { narrow_pages }
import ./page_set { PageSet, page_at }
import ./pattern { Page, Pattern }
import ./sample { Sample, capacity }
import ./terms { Terms }

// How long the chains run at one limit.
//
// Time is measured in work and not by the clock, so that runs repeat. A unit is about one
// comparison of two patterns, and the table has the annealing's work for each round.
pub table Stint | rounds: Int | work_per_effort: Int {
  full          | 32          | 100_000
  medium        | 16          | 25_000
  short         | 8           | 12_500
}

// The number of chains is fixed, so that every computer gives the same answer.
const chain_count = 4

// The list is empty until the first stint.
pub type Chains { effort: u32, list: List<Chain> = [] }

// One of the independent searches, with what it has learned so far.
data Chain { number: Size, rng: Rng, sample: Sample, patterns: List<Pattern> = [] }

pub fn Chains.new(effort: u32) -> Chains { Chains { effort } }

// Each chain goes on from where its last stint ended.
pub fn Chains.improve(edit self, goal: Goal, take start: Solution?, stint: Stint) -> Solution? {
  claim if start is not none { result is not none }

  is_best_possible =
    goal.terms.limit == 1 or start?.lost == goal.pages.usable_size(goal.terms.memory)
  if @effort == 0 or is_best_possible { return start }

  runs = parallel.filled_by(chain_count, number => {
    var chain = @list.get(number) else Chain(number, goal)
    found = chain.run(goal, start, stint, @effort)
    (chain, found)
  })

  @list = runs.map(run => run.0)
  best = try runs.filter_map(run => run.1).min_by(found => (found.lost, found.patterns.size))

  // The moves use every pattern that they may, so join those that gain nothing by being apart.
  goal.solution(goal.terms.merge_down(best.patterns))
}

// A new sample has room for all the pages that a full stint can add.
const added_per_round = 48
const first_sample_size = capacity - Stint.full.rounds * added_per_round

fn Chain.new(number: Size, goal: Goal) -> Chain {
  var rng = random.new(number)
  pages = if goal.is_sampled() {
    goal.pages.sample(first_sample_size, edit rng)
  } else {
    goal.pages.list()
  }

  Chain { number, rng, sample: Sample(pages) }
}

// A stint ends early once it has done this much work for each of its rounds. That only happens with
// so many patterns that counting or fitting them costs far more than the annealing does.
const max_work_per_effort = 4 * Stint.full.work_per_effort

fn Chain.run(edit self, goal: Goal, start: Solution?, stint: Stint, effort: u32) -> Solution? {
  claim if start is not none { result is not none }

  if start is some(given) { @patterns = given.patterns }
  var best = start, work = 0
  fence = if is_narrow(goal) { some(Fence(goal.terms.essential)) } else { none }
  budget = Int(effort) * stint.work_per_effort / slowdown(goal.terms.memory)
  for round_number in 0..stint.rounds {
    if work > stint.rounds * Int(effort) * max_work_per_effort { break }
    if @restarts_at(round_number, stint) { @patterns.clear() }
    @anneal(goal.terms, fence, round_number, budget, edit work)
    trial = Trial(@patterns, goal, edit work)
    if goal.is_sampled() { @learn(trial) }
    best = better(best, trial.solution)
  }

  best
}

const rounds_per_restart = 4

// In a full stint, half of the chains keep starting afresh, which helps most with few patterns.
fn Chain.restarts_at(self, round_number: Int, stint: Stint) -> Bool {
  stint is :full and @number % 2 == 1 and round_number % rounds_per_restart == 0
}

// Rounds take turns with these. Each is about how much a move may add to the loss, as a share of an
// average pattern's.
const temperatures = [0.3, 0.1, 0.03, 0.003]

// It uses the vector code if it's given a fence.
fn Chain.anneal(
  edit self,
  terms: Terms,
  fence: Fence?,
  round_number: Size,
  budget: Int,
  edit work: Int,
) {
  round = Round {
    problem: Problem { sample: @sample, terms },
    start: @patterns,
    temperature: temperatures[round_number % temperatures.size] / F64(terms.limit),
    budget,
  }

  @patterns = if fence is some(tables) {
    narrow_annealing.anneal(round, tables, edit work, edit @rng)
  } else {
    round.anneal(edit work, edit @rng)
  }
}

// The vector code knows nothing of holes or kept pairs.
fn is_narrow(goal: Goal) -> Bool {
  goal.terms.memory is not :mapped(_)
    and goal.terms.kept.is_empty()
    and goal.terms.limit <= narrow_annealing.max_patterns
    and page_at(goal.pages.groups.last() else 0, 0) < narrow_pages
}

// With a large map, a unit of work takes up to this many times as long.
fn slowdown(memory: Memory) -> Int {
  if memory is :mapped(map) { max(map.usable_index.panel_count(), 1) } else { 1 }
}

// How patterns that were fitted to a sample do on every page.
data Trial {
  missed: PageSet,
  outliers: PageSet,
  solution: Solution?,  // This is none if they couldn't be grown over the missed pages.
}

fn Trial.new(patterns: [Pattern], goal: Goal, edit work: Int) -> Trial {
  terms = goal.terms
  work += goal.pages.size * patterns.size
  missed = fitting.missed_pages(goal.pages, patterns)
  growth = fitting.grown(patterns, missed, terms.limit, terms.essential, terms.memory)
  solution = growth.patterns.map(complete => goal.solution(fitting.tightened(goal.pages, complete)))
  Trial { missed, outliers: growth.outliers, solution }
}

// A sample can only fill up after the first stint, and so on the ladder, where most stints are
// short. Making room for one of those means that it's rebuilt about once a rung, and not each
// round.
const thinned_sample_size = capacity - Stint.short.rounds * added_per_round

// A sample that's full forgets some pages at random. Any that matter will be missed, and come back.
fn Chain.learn(edit self, trial: Trial) {
  pages = trial.pages_to_learn(edit @rng)
  if @sample.pages.size + pages.size > capacity {
    @sample = Sample(@rng.sample(@sample.pages, thinned_sample_size))
  }

  for page in pages { @sample.add(page) }
}

// The outliers go first. Patterns that fit the sample too closely miss thousands of a wide fault's
// pages, and a lone failure would seldom be drawn from among those.
fn Trial.pages_to_learn(self, edit rng: Rng) -> List<Page> {
  var pages = @outliers.sample(added_per_round, edit rng)
  for page in @missed.sample(added_per_round, edit rng) { pages.push_unique(page) }
  pages.truncate(added_per_round)
  pages
}
