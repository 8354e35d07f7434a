// Turns a request into a set of patterns. The heuristics only propose a set, which is checked here.
import ./counting { PageCount }
import ./essential { Essential, PageRange }
import ./misplaced { Misplaced }
import ./page_set { PageSet }
import ./pattern { Pattern, page_of }
import ./search { Goal }

pub type PatternLimit = Int where it >= 1

pub data Request {
  failing: PageSet,
  misplaced: Misplaced,
  essential: List<PageRange> = [],
  max_patterns: PatternLimit,
  last_address: u64? = none,
  effort: u32 = 0,
}

pub data Plan { patterns: List<Pattern>, failing_pages: Size, lost_pages: PageCount }

pub type NoPlan =
  | past_the_end(address: u64)
  | essential_page_fails(address: u64)
  | not_found  // A set may still exist.

// This is the startup code's test, on the two numbers that are printed for each pattern.
spec fn is_avoided(patterns: [Pattern], address: u64) -> Bool {
  any pattern in patterns { address & pattern.mask() == pattern.address() }
}

spec fn is_essential(request: Request, address: u64) -> Bool {
  any range in request.essential { range.first <= address / 4096 <= range.last }
}

pub fn make(request: Request) -> Plan {
  claim if succeeds { result.patterns.size <= request.max_patterns }
  claim if succeeds {
    every address: u64 {
      if request.failing.has(address / 4096) { is_avoided(result.patterns, address) }
    }
  }

  claim if succeeds {
    every address: u64 {
      if is_essential(request, address) { not is_avoided(result.patterns, address) }
    }
  }

  claim if succeeds {
    result.lost_pages == counting.covered_below(
      result.patterns,
      Int((request.last_address else u64.max_value()) / 4096) + 1,
    )
  }

  if request.misplaced.past_the_end is some(address) { fail NoPlan.past_the_end(address) }
  if request.misplaced.in_essential_page is some(address) {
    fail NoPlan.essential_page_fails(address)
  }

  essential = Essential(request.essential)
  end = Int(page_of(request.last_address else u64.max_value())) + 1
  goal = Goal { pages: request.failing, essential, limit: request.max_patterns, end }
  var patterns = search.find(goal, request.effort) else fail NoPlan.not_found
  patterns.sort_by(pattern => (pattern.first, pattern.last))
  if not is_safe(request, patterns) { panic("the patterns that were found break a rule") }

  Plan {
    patterns,
    failing_pages: request.failing.size,
    lost_pages: counting.lost_pages(patterns, end),
  }
}

// This reads the essential ranges as they were given, and not the copies that the heuristics use.
fn is_safe(request: Request, patterns: [Pattern]) -> Bool {
  patterns.size <= request.max_patterns
    and request.failing.is_covered_by(patterns)
    and patterns.all(pattern => not request.essential.any(range => range.overlaps(pattern)))
}
