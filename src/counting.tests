import random
import ./helpers { drawn, masked_pages, small_pattern }

test "a page that two patterns cover is counted once" {
  expect lost_pages([drawn("1xx"), drawn("x1x")], all_pages) == 6
  expect lost_pages([drawn("1xx"), drawn("1xx"), drawn("101")], all_pages) == 4
  expect lost_pages([], all_pages) == 0
}

test "pages past the end of memory aren't lost" {
  expect lost_pages([drawn("xx1")], 6) == 3
  expect lost_pages([drawn("xx1")], 5) == 2
}

test "it agrees with trying every page" (ends: List<(u8, u8)>, last_page: u8) {
  patterns = ends.map(small_pattern)
  end = Int(last_page) + 1
  expect lost_pages(patterns, end) == masked_pages(patterns, end).size
}

test "it agrees with trying every page when many narrow patterns cross" {
  var rng = random.new(each(0..20))
  patterns = List.filled_by(24, _ => {
    var pattern = Pattern.only(Page(rng.below(4096)))
    for _ in 0..2 {
      pattern = pattern.merged(Pattern.only(Page(rng.below(4096))))
    }

    pattern
  })

  end = 3000 + rng.below(1097)
  expect lost_pages(patterns, end) == masked_pages(patterns, end).size
}

test "52 halves of the address space, which all overlap, leave one page" {
  halves = List.filled_by(52, bit => Pattern { first: u64(1) << bit, last: all_pages - 1 })
  expect lost_pages(halves, all_pages) == all_pages - 1
}
