import ./helpers { drawn, masked_pages, small_pattern }

test "a merge makes wildcards of just the bits that differ" {
  expect drawn("1001").merged(drawn("1100")) == drawn("1x0x")
  expect drawn("10xx").merged(drawn("1001")) == drawn("10xx")
}

test "a mask has a 0 for each wildcard, and for each bit inside a page" {
  expect drawn("1x01").address() == 0x9000
  expect drawn("1x01").mask() == 0xffff_ffff_ffff_b000
}

test "one pattern can cover all 64-bit addresses" {
  everything = drawn("x".repeat(52))
  expect everything.mask() == 0 and everything.page_count() == 1 << 52
  expect everything.has(page_of(u64.max_value()))
}

test "a pattern counts the pages that its mask matches" (ends: (u8, u8)) {
  expect small_pattern(ends).page_count() == masked_pages([small_pattern(ends)]).size
}

test "patterns overlap unless a fixed bit differs" {
  expect drawn("1xx0").intersection(drawn("x1x0")) == drawn("11x0")
  expect not drawn("1xx0").overlaps(drawn("xxx1"))
}

expect drawn("x1x").halves(2) == (drawn("01x"), drawn("11x"))

test "the next page is the one that a scan finds" (ends: (u8, u8), start: u8) {
  pattern = small_pattern(ends)
  expect pattern.first_from(start) == masked_pages([pattern]).filter(page => page >= start).min()
}
