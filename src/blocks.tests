import ./helpers { drawn, masked_pages, small_range }

test "a run is cut into as few blocks as it can be" {
  around = [PageRange { first: 0, last: 2 }, PageRange { first: 18, last: all_pages - 1 }]
  expect Blocks.outside(around).list == ["11", "1xx", "1xxx", "1000x"].map(drawn)
  expect Blocks.outside([]).list == [Pattern { first: 0, last: all_pages - 1 }]
}

test "it agrees with trying every page" (shapes: List<(u8, u8)>) {
  ranges = shapes.map(small_range)
  pages = List.filled_by(300, page => Page(page))
  expected = pages.filter(page => not ranges.any(range => range.has(page)))
  blocks = Blocks.outside(ranges)
  expect masked_pages(blocks.list, 300) == expected
  expect pages.filter(page => blocks.has(page)) == expected
}
