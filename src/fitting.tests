import ./helpers { drawn, is_masked, masked_pages, small_pattern }

test "a pattern gives up what others cover, and one that isn't needed is dropped" {
  pages: List<Page> = [0b000, 0b001, 0b010, 0b011, 0b111]
  expect tightened(pages, [drawn("xxx"), drawn("0xx"), drawn("100")])
    == [drawn("111"), drawn("0xx")]
}

test "tightening keeps the same failures covered, and covers no new page" (
  failing: List<u8>,
  ends: List<(u8, u8)>,
) {
  pages = Set.of(failing).map(page => Page(page)).sorted()
  patterns = ends.map(small_pattern)
  tight = tightened(pages, patterns)
  missed = pages.filter(page => not is_masked(patterns, page * 4096))
  expect missed_pages(pages, patterns) == missed
  expect missed_pages(pages, tight) == missed
  expect Set.of(masked_pages(patterns)).has_all(Set.of(masked_pages(tight)))
}
