import ./helpers { drawn, entry, is_masked, masked_pages, small_range }
import ./memory_map { MemoryMap }
import ./pattern { page_of }
import ./tester_log { Piece }

const second_page = PageRange { first: 1, last: 1 }

// A request with its failures as the log lists them.
data Case {
  failures: List<u64>,
  essential: List<PageRange> = [],
  kept: List<Pattern> = [],
  max_patterns: PatternLimit,
  memory: Memory = :unbounded,
  effort: u32 = 0,
}

fn Case.as_read(self) -> Request {
  text = @failures.map(address => "{address.hex(1)}\n").join("")
  var log = TesterLog()
  log.add(Piece(text, true, @memory, Essential(@essential))) catch _ { panic("a line is bad") }
  Request(log, @essential, @kept, @max_patterns, @memory, need.no_need, @effort)
}

fn plan_for(case: Case) -> Plan { make(case.as_read()) }

test "no failures need no patterns" {
  expect plan_for(Case { failures: [], max_patterns: 1 })
    == Plan { patterns: [], failing_pages: 0, lost_pages: 0 }
}

test "failures may be repeated, out of order, or in the same page" {
  expect plan_for(Case { failures: [0x3008, 0x0fff, 0x3008, 0x3000], max_patterns: 1 })
    == Plan { patterns: [drawn("xx")], failing_pages: 2, lost_pages: 4 }
}

test "the two ends of the address space merge into all of it, which leaves nothing" {
  expect plan_for(Case { failures: [0, u64.max_value()], max_patterns: 1 }) fails :nothing_left
  expect plan_for(Case { failures: [0, u64.max_value() / 2], max_patterns: 1 }).lost_pages
    == 1 << 51
}

test "each kind of refusal has its own reason" {
  request = Case { failures: [0x0000, 0x3000], essential: [second_page], max_patterns: 1 }
  expect plan_for(request) fails :not_found
  expect plan_for(Case { ..request, max_patterns: 2 }).lost_pages == 2
  expect plan_for(Case { ..request, failures: [0x1fff] }) fails :essential_page_fails(0x1fff)
  expect plan_for(Case { ..request, memory: :up_to(0x2fff) }) fails :outside_memory(0x3000)
}

test "the check rejects a set that breaks any one rule" {
  request = Case { failures: [0x0000, 0x3000], essential: [second_page], max_patterns: 2 }
  expect is_safe(request.as_read(), [drawn("00"), drawn("1x")])
  expect not is_safe(request.as_read(), [drawn("00"), drawn("10")])
  expect not is_safe(request.as_read(), [drawn("00"), drawn("10"), drawn("11")])
  expect not is_safe(request.as_read(), [drawn("00"), drawn("x1")])
}

test "a plan keeps the rules, and one is found if each failing page can have a pattern" (
  places: List<(u8, u8)>,
  shapes: List<(u8, u8)>,
  limit: u8,
  searches: Bool,
) {
  essential = shapes.map(small_range)
  failures = places
    .filter(((page, _)) => not essential.any(range => range.has(page)))
    .map(((page, offset)) => u64(page) * 4096 + u64(offset) * 16)
  max_patterns = Int(limit) % 8 + 1
  last_address = failures.max() else 0
  request = Case {
    failures,
    essential,
    max_patterns,
    memory: :up_to(last_address),
    effort: u32(Int(searches)),
  }

  end = Int(last_address / 4096) + 1
  plan = plan_for(request) catch reason {
    if reason is :nothing_left {
      // Merging takes no notice of the last address, and the search only improves on its set.
      merged = plan_for(Case { ..request, memory: :unbounded, effort: 0 }) catch :not_found {
        expect searches
        return
      }

      expect masked_pages(merged.patterns, end).size == end
    } else {
      expect reason is :not_found
      expect not essential.is_empty() and Set.of(failures.map(page_of)).size > max_patterns
    }

    return
  }

  expect failures.all(address => is_masked(plan.patterns, address))
  expect plan.patterns.size <= max_patterns
  expect not masked_pages(plan.patterns, 512).any(page => essential.any(range => range.has(page)))
  expect plan.lost_pages == masked_pages(plan.patterns, end).size < end
}

test "the order of the failures doesn't change what the search finds" {
  failures = List.filled_by(40, i => u64(i * i * 7_654_321 % (1 << 32)))
  request = Case { failures, max_patterns: 5, effort: 1 }
  expect plan_for(request) == plan_for(Case { ..request, failures: failures.reversed() + failures })
}

test "a failure in a page that isn't usable is covered, and isn't counted" {
  map = MemoryMap([
    entry(0, 7, each(:usable, :reserved, :unusable)),
    entry(0x2000, 0x8fff, :usable),
  ])
  request = Case { failures: [0x0ff8, 0x3000], max_patterns: 1, memory: :mapped(map) }
  expect plan_for(request)
    == Plan { patterns: [drawn("xx")], failing_pages: 1, lost_pages: 2, left_pages: 5 }
  expect plan_for(Case { ..request, failures: [0x0ff8] })
    == Plan { patterns: [drawn("0")], failing_pages: 0, lost_pages: 0, left_pages: 7 }
  expect plan_for(Case { ..request, failures: [0x3000, 0x1000] }) fails :outside_memory(0x1000)
}
