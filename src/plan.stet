// Turns a request into a set of patterns. The heuristics only propose a set, which is checked here.
import ./counting { PageCount }
import ./essential { Essential, PageRange }
import ./memory { Memory }
import ./misplaced { Misplaced }
import ./page_set { PageSet }
import ./pattern { Pattern, all_pages, page_of }
import ./search { Goal }
import ./tester_log { TesterLog }
import ./word_set

part proofs/plan

pub type PatternLimit = Int where it >= 1

pub type Request {
  pub readonly addresses: ProofOnly<List<u64>>,  // These are the failures as the log lists them.
  failing: PageSet,
  misplaced: Misplaced,
  pub readonly essential: List<PageRange>,
  pub readonly max_patterns: PatternLimit,
  pub readonly last_address: u64,
  effort: u32,
}
  claim every page: u64 { @failing.has(page) == is_failing(@addresses, page) }
  claim @misplaced.describes(@addresses, @last_address, @essential)

pub fn Request.new(
  log: TesterLog,
  essential: [PageRange],
  max_patterns: PatternLimit,
  last_address: u64,
  effort: u32,
) -> Request {
  proved require log.misplaced.describes(log.addresses, last_address, essential)
  claim result.addresses == log.addresses and result.essential == essential
  claim result.max_patterns == max_patterns and result.last_address == last_address

  proof word_set.same_pages(log.failures, log.addresses)
  Request {
    addresses: proof_only(log.addresses),
    failing: log.failures.pages(),
    misplaced: log.misplaced,
    essential,
    max_patterns,
    last_address,
    effort,
  }
}

pub data Plan { patterns: List<Pattern>, failing_pages: Size, lost_pages: PageCount }

pub type NoPlan =
  | past_the_end(address: u64)
  | essential_page_fails(address: u64)
  | not_found  // A set may still exist.

// This is the startup code's test, on the two numbers that are printed for each pattern.
pub spec fn is_avoided(patterns: [Pattern], address: u64) -> Bool {
  any pattern in patterns { address & pattern.mask() == pattern.address() }
}

spec fn is_essential(request: Request, address: u64) -> Bool {
  any range in request.essential { range.first <= address / 4096 <= range.last }
}

spec fn is_failing(addresses: [u64], page: u64) -> Bool {
  any address in addresses { address / 4096 == page }
}

// The meaning of the failing count: try every page below `end`, and add one if it has a failure.
spec fn failing_below(addresses: [u64], end: PageCount) -> Int {
  if end == 0 { return 0 }
  failing_below(addresses, end - 1) + Int(is_failing(addresses, u64(end - 1)))
}

// This counts the pages that are covered though they have no failure.
spec fn good_below(patterns: [Pattern], addresses: [u64], end: PageCount) -> Int {
  claim result >= 0

  if end == 0 { return 0 }
  page = u64(end - 1)
  good_below(patterns, addresses, end - 1)
    + Int(counting.is_covered(patterns, page) and not is_failing(addresses, page))
}

pub fn make(request: Request) -> Plan {
  claim if succeeds { result.patterns.size <= request.max_patterns }
  claim if succeeds {
    every address in request.addresses { is_avoided(result.patterns, address) }
  }

  // The rest of each failing page is avoided too.
  claim if succeeds {
    every address: u64 {
      if is_failing(request.addresses, address / 4096) { is_avoided(result.patterns, address) }
    }
  }

  claim if succeeds {
    every address: u64 {
      if is_essential(request, address) { not is_avoided(result.patterns, address) }
    }
  }

  claim if succeeds {
    result.lost_pages
      == counting.covered_below(result.patterns, :up_to(request.last_address), all_pages)
  }

  claim if succeeds {
    result.failing_pages == failing_below(request.addresses, all_pages)
  }

  // The rest of the loss is good memory.
  claim if succeeds {
    result.lost_pages - result.failing_pages
      == good_below(result.patterns, request.addresses, Int(request.last_address / 4096) + 1)
  }

  claim if succeeds {
    every k in 1..result.patterns.size {
      result.patterns[k - 1].address() <= result.patterns[k].address()
    }
  }

  // It refuses a misplaced failure just when there is one, and names the first.
  spec past = request.addresses.first_where(address => address > request.last_address)
  spec in_essential = request.addresses.first_where(address => is_essential(request, address))
  claim if past is some(address) {
    fails :past_the_end(named) and named == address
  } else {
    never fails :past_the_end(_)
  }

  claim if past is none and in_essential is some(address) {
    fails :essential_page_fails(named) and named == address
  } else {
    never fails :essential_page_fails(_)
  }

  // It only gives up if some pages are essential, and too many fail for each to have a pattern.
  claim if fails :not_found {
    not request.essential.is_empty()
      and failing_below(request.addresses, all_pages) > request.max_patterns
  }

  claim if request.essential.is_empty() and past is none { succeeds }

  proof size_counts_failing(request)
  if request.misplaced.past_the_end is some(address) { fail NoPlan.past_the_end(address) }
  if request.misplaced.in_essential_page is some(address) {
    fail NoPlan.essential_page_fails(address)
  }

  essential = Essential(request.essential)
  end = Int(page_of(request.last_address)) + 1
  memory = Memory.up_to(request.last_address)
  goal = Goal { pages: request.failing, essential, memory, limit: request.max_patterns }
  var patterns = search.find(goal, request.effort) else fail NoPlan.not_found
  patterns.sort_by(pattern => (pattern.first, pattern.last))
  if not is_safe(request, patterns) { panic("the patterns that were found break a rule") }
  prove every address in request.addresses { request.failing.has(address / 4096) }
  proof none_fails_past(request.addresses, end, all_pages)
  proof loss_splits(patterns, request.addresses, end)

  Plan {
    patterns,
    failing_pages: request.failing.size,
    lost_pages: counting.lost_pages(patterns, memory),
  }
}

// This reads the essential ranges as they were given, and not the copies that the heuristics use.
fn is_safe(request: Request, patterns: [Pattern]) -> Bool {
  patterns.size <= request.max_patterns
    and request.failing.is_covered_by(patterns)
    and patterns.all(pattern => not request.essential.any(range => range.overlaps(pattern)))
}
