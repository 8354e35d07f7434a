// What the search has to cover, and the sets that cover it.
import ./counting { PageCount }
import ./merging
import ./page_set { PageSet }
import ./pattern { Pattern, all_pages }
import ./sample { capacity }
import ./terms { Terms }

// None of the pages is essential, or covered by a kept pair.
pub data Goal { pages: read PageSet, terms: Terms }

// These patterns cover all the goal's pages.
pub data Solution { patterns: List<Pattern>, lost: PageCount }

pub fn Goal.is_sampled(self) -> Bool { @pages.size > capacity }

pub fn Goal.limited_to(self, limit: Int) -> Goal {
  Goal { ..self, terms: Terms { ..@terms, limit } }
}

pub fn Goal.solution(self, take patterns: List<Pattern>) -> Solution {
  claim if @terms.memory is not :mapped(_) {
    result.lost == counting.added_loss(@terms.kept, result.patterns, @terms.memory)
  }

  var work = 0
  lost = @terms.lost_pages(patterns, edit work)
  Solution { patterns, lost }
}

// Returns the set that greedy merging gives.
pub fn Goal.merged(self) -> Solution? {
  claim if @terms.limit >= 1
      and (@terms.essential.ranges.is_empty() or @pages.size <= @terms.limit) {
    result is not none
  }

  @solution(try merging.condense(@pages, @terms.limit, @terms.essential, @terms.memory))
}

// The first wins a tie.
pub fn better(take first: Solution?, take second: Solution?) -> Solution? {
  claim (result is none) == (first is none and second is none)

  if first is some(held) and held.lost <= (second?.lost else all_pages) { first } else { second }
}
