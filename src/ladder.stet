// Reaches a large limit by a ladder of smaller ones, keeping the best set so far. Otherwise spare
// patterns get spent on fitting the sample's accidents, and the result is far off on the other
// pages.
import ./chains { Chains, Stint }
import ./goal { Goal, Solution, better }

// The ladder starts at this limit. Each flight then has a rung at every `stride`, up to its `top`.
pub const first_rung = 20
pub const last_rung = 128

data Flight { top: Int, stride: Int }

const flights = [
  Flight { top: 32, stride: 1 },
  Flight { top: 64, stride: 4 },
  Flight { top: last_rung, stride: 8 },
]

pub fn is_needed(goal: Goal) -> Bool {
  goal.is_sampled() and first_rung < goal.terms.limit < goal.pages.size
}

// Up to the last rung, the limit only decides where this stops, and how far the set that it ends
// with is merged down, so a larger one never does worse. A limit past that gets one more search.
pub fn climb(goal: Goal, edit chains: Chains) -> Solution? {
  require goal.terms.limit > first_rung
  claim if goal.terms.essential.ranges.is_empty() { result is not none }

  (limit, bottom) = (goal.terms.limit, goal.limited_to(first_rung))
  var rung = first_rung, best = chains.improve(bottom, bottom.merged(), :full)
  for flight in flights {
    if rung >= limit { break }
    greedy = goal.limited_to(flight.top).merged()
    while rung < min(flight.top, limit) {
      rung += flight.stride
      start = better(best, merged_down_to(rung, greedy, goal))

      // A rung needs little time once it has a set to start from.
      stint: Stint = if start is none { :medium } else { :short }
      found = chains.improve(goal.limited_to(rung), start, stint)

      // The last stride may have gone past the limit.
      best = better(best, merged_down_to(limit, found, goal))
    }
  }

  if limit <= last_rung { return best }
  chains.improve(goal, better(best, goal.merged()), :full)
}

// Returns none if essential pages keep the set over the limit.
fn merged_down_to(limit: Int, wider: Solution?, goal: Goal) -> Solution? {
  patterns = goal.limited_to(limit).terms.merge_down((try wider).patterns)
  if patterns.size <= limit { goal.solution(patterns) } else { none }
}
