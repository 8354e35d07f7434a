// One round of simulated annealing, with rows that are as short as the problem allows.
import random { Rng }
import /src/annealing { Round, Score, is_accepted }
import /src/cover as general
import /src/pattern { Pattern, all_pages, page_of }
import ./counting { Counter }
import ./cover { Problem, max_extra }
import ./dice { Dice }
import ./fence { Fence }
import ./rows
import ./sample

pub const max_patterns = 32 - max_extra

pub fn anneal(round: Round, fence: Fence, edit work: Int, edit rng: Rng) -> List<Pattern> {
  require round.problem.terms.limit <= max_patterns

  match (round.problem.terms.limit + max_extra <= 16, round.problem.sample.pages.size <= 32 * 32) {
    (true, true) => anneal_in<16, 32>(round, fence, edit work, edit rng)
    (true, false) => anneal_in<16, 64>(round, fence, edit work, edit rng)
    (false, true) => anneal_in<32, 32>(round, fence, edit work, edit rng)
    (false, false) => anneal_in<32, 64>(round, fence, edit work, edit rng)
  }
}

simd fn anneal_in<n, w>(
  round: Round,
  fence: Fence,
  edit work: Int,
  edit rng: Rng,
) -> List<Pattern> {
  end = match round.problem.terms.memory {
    :unbounded => all_pages
    :up_to(last_address) => Int(page_of(last_address)) + 1
    :mapped(_) => panic("a map needs the general search")
  }

  pages = sample.of<w>(round.problem.sample.pages)
  problem = Problem { sample: pages, fence, limit: round.problem.terms.limit }
  var dice = Dice(rng), counter = Counter(end), shelves = cover.empty_shelves<w>()
  var current = cover.of(rows.narrowed<n>(round.start), pages, edit shelves)
  var score = Score {
    uncovered: current.repair(problem, edit shelves, edit dice),
    lost: counter.lost_pages(current.patterns, edit work),
  }

  var best = current.patterns, best_score = score
  (deadline, work_per_move) = (work + round.budget, round.problem.work_per_move())
  while work < deadline {
    temperature = round.temperature_at(deadline - work)
    work += work_per_move
    shelves.reserve_for(current)
    var next = copy current
    move = general.Move.all[dice.below(general.Move.all.size)]
    next_score = Score {
      uncovered: next.apply(move, problem, edit shelves, edit dice),
      lost: counter.lost_pages(next.patterns, edit work),
    }

    if not is_accepted(next_score, score, temperature, () => dice.float()) { continue }

    (current, score) = (next, next_score)
    if score <= best_score { (best, best_score) = (current.patterns, score) }
  }

  rng = dice.rng()
  best.list()
}
