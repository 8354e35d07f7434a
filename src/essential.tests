import ./helpers { drawn, masked_pages, small_pattern, small_range }

test "a pattern may have pages on both sides of an essential range" {
  essential = Essential([PageRange { first: 1, last: 3 }])
  expect essential.allows(drawn("x00"))
  expect not essential.allows(drawn("xx0"))
}

test "ranges may be out of order, touch or lie inside each other" {
  marked = [(20, 21), (0, 9), (2, 3), (10, 12)].map(((first, last)) => {
    PageRange { first: u64(first), last: u64(last) }
  })

  expect Essential(marked).ranges
    == [PageRange { first: 0, last: 12 }, PageRange { first: 20, last: 21 }]
}

test "it agrees with trying every page" (ends: (u8, u8), shapes: List<(u8, u8)>) {
  pattern = small_pattern(ends)
  marked = shapes.map(small_range)
  is_hit = masked_pages([pattern]).any(page => marked.any(range => range.has(page)))
  expect Essential(marked).allows(pattern) == not is_hit
  expect marked.any(range => range.overlaps(pattern)) == is_hit
}
