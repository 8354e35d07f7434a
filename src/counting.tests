import random
import ./helpers {
  drawn, entry, first_pages, is_plainly_usable, masked_pages, random_entries, small_pattern,
}
import ./memory_map { MemoryMap }

test "a page that two patterns cover is counted once" {
  expect lost_pages([drawn("1xx"), drawn("x1x")], :unbounded) == 6
  expect lost_pages([drawn("1xx"), drawn("1xx"), drawn("101")], :unbounded) == 4
  expect lost_pages([], :unbounded) == 0
}

test "pages past the end of memory aren't lost" {
  expect lost_pages([drawn("xx1")], first_pages(6)) == 3
  expect lost_pages([drawn("xx1")], first_pages(5)) == 2
}

test "it agrees with trying every page" (ends: List<(u8, u8)>, last_page: u8) {
  patterns = ends.map(small_pattern)
  end = Int(last_page) + 1
  expect lost_pages(patterns, first_pages(end)) == masked_pages(patterns, end).size
}

test "it agrees with trying every page when many narrow patterns cross" {
  var rng = random.new(each(0..20))
  patterns = List.filled_by(24, _ => {
    var pattern = Pattern.only(Page(rng.below(4096)))
    for _ in 0..2 {
      pattern = pattern.merged(Pattern.only(Page(rng.below(4096))))
    }

    pattern
  })

  end = 3000 + rng.below(1097)
  expect lost_pages(patterns, first_pages(end)) == masked_pages(patterns, end).size
}

test "52 halves of the address space, which all overlap, leave one page" {
  halves = List.filled_by(52, bit => Pattern { first: u64(1) << bit, last: all_pages - 1 })
  expect lost_pages(halves, :unbounded) == all_pages - 1
}

test "with a map, it agrees with trying every page" (ends: List<(u8, u8)>, seed: u16) {
  var rng = random.new(seed)
  (patterns, entries) = (ends.map(small_pattern), random_entries(256, edit rng))
  expect lost_pages(patterns, :mapped(MemoryMap(entries)))
    == masked_pages(patterns).count(page => is_plainly_usable(entries, page))
}

test "a map may hold nearly all of the address space" {
  map = MemoryMap([entry(1, u64.max_value() - 1, :usable)])
  odd_pages = Pattern { first: 1, last: all_pages - 1 }
  expect lost_pages([odd_pages], :mapped(map)) == all_pages / 2 - 1
}
