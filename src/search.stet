// Finds a set of patterns. Greedy merging gives a first one, and the chains improve it, either at
// the goal's limit or on a ladder that leads up to it.
import ./chains { Chains }
import ./goal { Goal }
import ./ladder
import ./pattern { Pattern }

// Returns the best set that it finds. The time is proportional to `effort`, and at 0 it only
// merges.
pub fn find(goal: Goal, effort: u32) -> List<Pattern>? {
  spec terms = goal.terms
  claim if terms.limit >= 1
      and (terms.essential.ranges.is_empty() or goal.pages.size <= terms.limit) {
    result is not none
  }

  var chains = Chains(effort)
  if ladder.is_needed(goal) { return ladder.climb(goal, edit chains)?.patterns }
  chains.improve(goal, goal.merged(), :full)?.patterns
}
