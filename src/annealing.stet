// One round of simulated annealing, on a sample of the failing pages.
import random { Rng }
import ./counting { PageCount }
import ./cover { Cover, Move, Problem }
import ./pattern { Pattern }

// Covering the sample comes first, so the fields' order matters.
pub data Score { uncovered: Size, lost: PageCount }

Score is Ordered

// The temperature is the one that it starts at, and the budget is in units of work.
pub data Round { problem: Problem, start: [Pattern], temperature: F64, budget: Int }

pub inline fn Round.temperature_at(self, work_left: Int) -> F64 {
  @temperature * F64(work_left) / F64(@budget)
}

// Makes random moves while the temperature falls to 0, and returns the best set that it saw.
pub fn Round.anneal(self, edit work: Int, edit rng: Rng) -> List<Pattern> {
  problem = @problem
  var current = Cover(problem, @start, edit rng), score = @score(current, edit work)
  var best = current.patterns(), best_score = score
  deadline = work + @budget
  while work < deadline {
    cooled = @temperature_at(deadline - work)
    work += problem.work_per_move()
    var next = copy current
    next.apply(Move.all[rng.below(Move.all.size)], problem, edit rng)
    next_score = @score(next, edit work)
    if not is_accepted(next_score, score, cooled, () => rng.float()) { continue }

    (current, score) = (next, next_score)
    if score <= best_score { (best, best_score) = (current.patterns(), score) }
  }

  best
}

fn Round.score(self, cover: Cover, edit work: Int) -> Score {
  spec terms = @problem.terms
  claim if terms.memory is not :mapped(_) {
    result.lost == counting.added_loss(terms.kept, cover.patterns(), terms.memory)
  }

  Score {
    uncovered: cover.uncovered(@problem.sample).count(),
    lost: @problem.terms.lost_pages(cover.patterns(), edit work),
  }
}

pub inline fn is_accepted(
  next: Score,
  current: Score,
  temperature: F64,
  draw: fn() -> F64,
) -> Bool {
  if next.uncovered != current.uncovered { return next.uncovered < current.uncovered }
  chance = draw()
  if next.lost <= current.lost { return true }
  tolerance = temperature * -(1.0 - chance).ln()
  F64(next.lost) <= F64(current.lost) * (1.0 + tolerance)
}
