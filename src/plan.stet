// Turns a request into a set of patterns. The heuristics only propose a set, which is checked here.
import ./counting { PageCount, is_covered }
import ./essential { Essential, PageRange }
import ./goal { Goal }
import ./memory { Memory }
import ./misplaced { Misplaced }
import ./need { Need }
import ./page_set { PageSet }
import ./pattern { Pattern, all_pages }
import ./search
import ./terms { Terms }
import ./tester_log { TesterLog }
import ./word_set

part proofs/plan

pub type PatternLimit = Int where it >= 1

pub type Request {
  pub readonly addresses: ProofOnly<List<u64>>,  // These are the failures as the log lists them.
  failing: PageSet,
  misplaced: Misplaced,
  pub readonly essential: List<PageRange>,
  pub readonly kept: List<Pattern>,
  pub readonly max_patterns: PatternLimit,  // This includes the kept ones.
  pub readonly memory: Memory,
  pub readonly need: Need,
  effort: u32,
}
  claim every page: u64 { @failing.has(page) == is_failing(@addresses, page) }
  claim @misplaced.describes(@addresses, @memory, @essential)
  claim @kept.strictly_sorted((a, b) => a < b)

pub fn Request.new(
  log: TesterLog,
  essential: [PageRange],
  kept: [Pattern],
  max_patterns: PatternLimit,
  memory: Memory,
  need: Need,
  effort: u32,
) -> Request {
  proved require log.misplaced.describes(log.addresses, memory, essential)
  claim result.addresses == log.addresses and result.essential == essential
  claim result.max_patterns == max_patterns and result.memory == memory and result.need == need
  claim every pair: Pattern { result.kept.has(pair) == kept.has(pair) }

  var distinct = kept.sorted()
  distinct.dedup()
  proof word_set.same_pages(log.failures, log.addresses)
  Request {
    addresses: proof_only(log.addresses),
    failing: log.failures.pages(),
    misplaced: log.misplaced,
    essential,
    kept: distinct,
    max_patterns,
    memory,
    need,
    effort,
  }
}

// The counts are of usable pages.
pub data Plan {
  patterns: List<Pattern>,
  failing_pages: Size,
  lost_pages: PageCount,
  left_pages: PageCount? = none,  // This is only known with a map.
}

pub type NoPlan =
  | outside_memory(address: u64)
  | essential_page_fails(address: u64)
  | too_few_healthy(pages: PageCount)  // Only this many usable pages are free of failures.
  | kept_covers_essential(pair: Pattern)
  | too_many_kept
  | no_room  // The kept pairs miss a failure, and no more patterns are allowed.
  | not_found  // A set may still exist.
  | too_few_left(pages: PageCount)  // Another set may leave more.
  | nothing_left  // Another set may leave some.

// This is the startup code's test, on the two numbers that are printed for each pattern.
pub spec fn is_avoided(patterns: [Pattern], address: u64) -> Bool {
  any pattern in patterns { address & pattern.mask() == pattern.address() }
}

spec fn is_essential(request: Request, address: u64) -> Bool {
  any range in request.essential { range.first <= address / 4096 <= range.last }
}

spec fn takes_essential(request: Request, pair: Pattern) -> Bool {
  any address: u64 {
    is_essential(request, address) and address & pair.mask() == pair.address()
  }
}

spec fn is_failing(addresses: [u64], page: u64) -> Bool {
  any address in addresses { address / 4096 == page }
}

// The meaning of the failing count: try every usable page below `end`, and add one if it fails.
spec fn failing_below(addresses: [u64], memory: Memory, end: PageCount) -> Int {
  if end == 0 { return 0 }
  page = u64(end - 1)
  failing_below(addresses, memory, end - 1)
    + Int(memory.is_usable(page) and is_failing(addresses, page))
}

// This counts the usable pages that are covered though they have no failure.
spec fn good_below(patterns: [Pattern], addresses: [u64], memory: Memory, end: PageCount) -> Int {
  claim result >= 0

  if end == 0 { return 0 }
  page = u64(end - 1)
  good_below(patterns, addresses, memory, end - 1)
    + Int(memory.is_usable(page) and is_covered(patterns, page) and not is_failing(addresses, page))
}

// This counts the failing pages that no kept pair covers, whether or not they're usable.
spec fn missed_below(request: Request, end: PageCount) -> Int {
  claim result == 0
    or any address in request.addresses { not is_covered(request.kept, address / 4096) }

  if end == 0 { return 0 }
  page = u64(end - 1)
  missed_below(request, end - 1)
    + Int(is_failing(request.addresses, page) and not is_covered(request.kept, page))
}

// This counts the usable pages that aren't covered.
pub spec fn left_below(patterns: [Pattern], memory: Memory, end: PageCount) -> Int {
  if end == 0 { return 0 }
  page = u64(end - 1)
  left_below(patterns, memory, end - 1)
    + Int(memory.is_usable(page) and not is_covered(patterns, page))
}

// The patterns avoid the whole of each failing page, and nothing in an essential one.
spec fn avoid_the_right_pages(patterns: [Pattern], request: Request) -> Bool {
  (every address: u64 {
    if is_failing(request.addresses, address / 4096) { is_avoided(patterns, address) }
  })
    and every address: u64 {
      if is_essential(request, address) { not is_avoided(patterns, address) }
    }
}

// Even if nothing is needed, a computer can't start without memory.
spec fn leave_enough(patterns: [Pattern], request: Request) -> Bool {
  left_below(patterns, request.memory, all_pages) >= request.need.pages.value()
    and any address: u64 {
      request.memory.is_usable(address / 4096) and not is_avoided(patterns, address)
    }
}

// The patterns go by address, and of two with the same address, the larger mask comes first.
spec fn are_in_order(patterns: [Pattern]) -> Bool {
  every k in 1..patterns.size {
    (earlier, later) = (patterns[k - 1], patterns[k])
    earlier.address() < later.address()
      or (earlier.address() == later.address() and earlier.mask() >= later.mask())
  }
}

// What's lost and doesn't fail is good memory. With a map, every usable page is lost or left.
spec fn has_exact_counts(plan: Plan, request: Request) -> Bool {
  memory = request.memory
  plan.lost_pages == counting.covered_below(plan.patterns, memory, all_pages)
    and plan.failing_pages == failing_below(request.addresses, memory, all_pages)
    and plan.lost_pages - plan.failing_pages
      == good_below(plan.patterns, request.addresses, memory, all_pages)
    and if memory is :mapped(_) {
      plan.left_pages is some(left)
        and left == left_below(plan.patterns, memory, all_pages)
        and plan.lost_pages + left == counting.usable_below(memory, all_pages)
    } else {
      plan.left_pages is none
    }
}

pub fn make(request: Request) -> Plan {
  // These claims are on a plan.
  claim if succeeds { result.patterns.size <= request.max_patterns }
  claim if succeeds { avoid_the_right_pages(result.patterns, request) }
  claim if succeeds { leave_enough(result.patterns, request) }
  claim if succeeds { are_in_order(result.patterns) }
  claim if succeeds { has_exact_counts(result, request) }
  claim if succeeds {
    every pair in request.kept { result.patterns.has(pair) }
  }

  // The rest are on refusals, in the order of NoPlan. It refuses a misplaced failure just when
  // there is one, and names the first.
  spec outside = request.addresses.first_where(address => not request.memory.includes(address))
  spec in_essential = request.addresses.first_where(address => is_essential(request, address))
  claim if outside is some(address) {
    fails :outside_memory(named) and named == address
  } else {
    never fails :outside_memory(_)
  }

  claim if outside is none and in_essential is some(address) {
    fails :essential_page_fails(named) and named == address
  } else {
    never fails :essential_page_fails(_)
  }

  // It only says that no set could leave enough if too few pages are healthy.
  spec needed = request.need.pages.value()
  spec healthy = counting.usable_below(request.memory, all_pages)
    - failing_below(request.addresses, request.memory, all_pages)
  claim if outside is none and in_essential is none and healthy < needed {
    fails :too_few_healthy(pages) and pages == healthy
  } else {
    never fails :too_few_healthy(_)
  }

  // Kept pairs are only refused if no set that has them could keep the other rules.
  spec room = request.max_patterns - request.kept.size
  spec is_all_kept = every address in request.addresses { is_avoided(request.kept, address) }
  claim if fails :kept_covers_essential(pair) {
    request.kept.has(pair) and takes_essential(request, pair)
  }

  claim if fails :too_many_kept { room < 0 }
  claim if fails :no_room { room == 0 and not is_all_kept }

  // It only gives up if some pages are essential, and too many fail for each to have a pattern.
  claim if fails :not_found {
    not request.essential.is_empty() and missed_below(request, all_pages) > room
  }

  // The set that it finds may leave too little.
  claim if fails :too_few_left(pages) { pages < needed <= healthy }
  claim if fails :nothing_left {
    needed == 0
      and last is_safe(_, found) returned true
      and left_below(found, request.memory, all_pages) == 0
  }

  // With nothing in the way, it always finds a set.
  spec has_room = room > 0 or (room == 0 and is_all_kept)
  claim if request.essential.is_empty() and outside is none and needed == 0 and has_room {
    succeeds or fails :nothing_left
  }

  proof size_counts_failing(request)
  if request.misplaced.outside_memory is some(address) { fail NoPlan.outside_memory(address) }
  if request.misplaced.in_essential_page is some(address) {
    fail NoPlan.essential_page_fails(address)
  }

  memory = request.memory
  usable_pages = counting.all_usable_pages(memory)
  failing_pages = request.failing.usable_size(memory)
  healthy_pages = usable_pages - failing_pages
  if not request.need.is_met_by(healthy_pages) { fail NoPlan.too_few_healthy(healthy_pages) }

  if request.kept.first_where(pair => request.covers_essential(pair)) is some(pair) {
    fail NoPlan.kept_covers_essential(pair)
  }

  patterns = (request.kept + new_patterns(request)).sorted()
  proof larger_masks_come_first(patterns)
  if not is_safe(request, patterns) { panic("the patterns that were found break a rule") }
  prove every address in request.addresses { request.failing.has(address / 4096) }
  proof memory_splits(patterns, request.addresses, memory, all_pages)

  lost_pages = counting.lost_pages(patterns, memory)
  left = usable_pages - lost_pages
  if not request.need.is_met_by(left) { fail NoPlan.too_few_left(left) }
  if left == 0 { fail NoPlan.nothing_left }
  proof some_page_is_left(patterns, memory, all_pages)
  Plan {
    patterns,
    failing_pages,
    lost_pages,
    left_pages: if memory is :mapped(_) { some(left) } else { none },
  }
}

// Covers the failing pages that no kept pair does.
fn new_patterns(request: Request) -> List<Pattern> {
  claim if fails :not_found {
    not request.essential.is_empty()
      and request.kept.size + missed_below(request, all_pages) > request.max_patterns
  }

  claim if fails :no_room {
    any address in request.addresses { not is_avoided(request.kept, address) }
  }

  kept = request.kept
  limit = request.max_patterns - kept.size
  if limit < 0 { fail NoPlan.too_many_kept }

  // Without kept pairs, this saves a copy of all the failing pages.
  pages = if kept.is_empty() { request.failing } else { request.failing.without(kept) }
  if pages.size == 0 { return [] }
  proof size_counts_missed(request, pages, all_pages)
  if limit == 0 { fail NoPlan.no_room }

  essential = Essential(request.essential)
  terms = Terms { essential, memory: request.memory, limit, kept }
  search.find(Goal { pages, terms }, request.effort) else fail NoPlan.not_found
}

fn is_safe(request: Request, patterns: [Pattern]) -> Bool {
  patterns.size <= request.max_patterns
    and request.failing.is_covered_by(patterns)
    and patterns.all(pattern => not request.covers_essential(pattern))
}

// This reads the essential ranges as they were given, and not the copies that the heuristics use.
fn Request.covers_essential(self, pattern: Pattern) -> Bool {
  claim if result { takes_essential(self, pattern) }

  @essential.any(range => range.overlaps(pattern))
}
