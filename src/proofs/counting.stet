part of counting

// Counts the region's pages below `end`, one at a time.
spec fn inside(region: Pattern, end: PageCount) -> Int {
  if end == 0 { return 0 }
  inside(region, end - 1) + Int(region.has(u64(end - 1)))
}

// Counts those of them that are usable, and that none of the others covers.
spec fn outside(region: Pattern, others: [Pattern], memory: Memory, end: PageCount) -> Int {
  if end == 0 { return 0 }
  page = u64(end - 1)
  outside(region, others, memory, end - 1)
    + Int(region.has(page) and memory.is_usable(page) and not is_covered(others, page))
}

spec fn is_split(whole: Pattern, low: Pattern, high: Pattern) -> Bool {
  every page: u64 {
    Int(whole.has(page)) == Int(low.has(page)) + Int(high.has(page))
  }
}

proof fn inside_splits(whole: Pattern, low: Pattern, high: Pattern, end: PageCount) {
  require is_split(whole, low, high)
  claim inside(whole, end) == inside(low, end) + inside(high, end)

  if end > 0 { inside_splits(whole, low, high, end - 1) }
}

proof fn one_is_inside(region: Pattern, end: PageCount) {
  require region.wildcards() == 0
  claim inside(region, end) == Int(Int(region.first) < end)

  if end > 0 { one_is_inside(region, end - 1) }
}

proof fn one_bit_fewer(word: u64, fewer: u64) {
  require word != 0, fewer == word & (word -% 1)
  claim fewer.count_ones() == word.count_ones() - 1
}

// Each wildcard doubles the number of pages.
proof fn all_are_inside(region: Pattern, end: PageCount) {
  decreases region.wildcards().count_ones()
  claim if Int(region.last) < end { inside(region, end) == region.page_count() }

  if region.wildcards() == 0 {
    one_is_inside(region, end)
  } else {
    bit = region.wildcards().trailing_zeros()
    (low, high) = region.halves(bit)
    one_bit_fewer(region.wildcards(), low.wildcards())
    one_bit_fewer(region.wildcards(), high.wildcards())
    inside_splits(region, low, high, end)
    all_are_inside(low, end)
    all_are_inside(high, end)
  }
}

proof fn outside_splits(
  whole: Pattern,
  low: Pattern,
  high: Pattern,
  others: [Pattern],
  memory: Memory,
  end: PageCount,
) {
  require is_split(whole, low, high)
  claim outside(whole, others, memory, end)
    == outside(low, others, memory, end) + outside(high, others, memory, end)

  if end > 0 { outside_splits(whole, low, high, others, memory, end - 1) }
}

proof fn only_near_matter(
  region: Pattern,
  others: [Pattern],
  near: [Pattern],
  memory: Memory,
  end: PageCount,
) {
  require every other in near { others.has(other) }
  require every other in others {
    if other.overlaps(region) { near.has(other) }
  }

  claim outside(region, others, memory, end) == outside(region, near, memory, end)

  if end > 0 { only_near_matter(region, others, near, memory, end - 1) }
}

proof fn none_is_outside(
  region: Pattern,
  others: [Pattern],
  wider: Pattern,
  memory: Memory,
  end: PageCount,
) {
  require others.has(wider), wider.overlaps(region), cutting_bits(region, wider) == 0
  claim outside(region, others, memory, end) == 0

  if end > 0 {
    none_is_outside(region, others, wider, memory, end - 1)
    prove if region.has(u64(end - 1)) { wider.has(u64(end - 1)) }
  }
}

proof fn one_more_removes(
  region: Pattern,
  others: [Pattern],
  i: Size,
  both: Pattern,
  memory: Memory,
  end: PageCount,
) {
  require i < others.size
  require every page: u64 { both.has(page) == (region.has(page) and others[i].has(page)) }
  claim outside(region, others[..i + 1], memory, end)
    == outside(region, others[..i], memory, end) - outside(both, others[..i], memory, end)

  if end > 0 { one_more_removes(region, others, i, both, memory, end - 1) }
}

// Counts the region's pages below `end` that are in any of the blocks.
spec fn among(region: Pattern, list: [Pattern], end: PageCount) -> Int {
  claim if list.is_empty() { result == 0 }

  if end == 0 { return 0 }
  page = u64(end - 1)
  among(region, list, end - 1) + Int(region.has(page) and is_among(list, page))
}

proof fn only_near_blocks_matter(
  region: Pattern,
  list: [Pattern],
  near: [Pattern],
  end: PageCount,
) {
  require every page in region.first..=region.last { is_among(near, page) == is_among(list, page) }
  claim among(region, list, end) == among(region, near, end)

  if end > 0 { only_near_blocks_matter(region, list, near, end - 1) }
}

proof fn one_more_block(region: Pattern, list: [Pattern], at: Size, end: PageCount) {
  require at < list.size, are_blocks(list)
  claim among(region, list[..at + 1], end) - among(region, list[..at], end)
    == if region.overlaps(list[at]) { inside(region.intersection(list[at]), end) } else { 0 }

  if end > 0 {
    block_has_no_gap(list[at], u64(end - 1))
    one_more_block(region, list, at, end - 1)
  }
}

proof fn block_has_no_gap(block: Pattern, page: u64) {
  require blocks.is_block(block)
  claim block.has(page) == (block.first <= page <= block.last)
}

proof fn usable_by_kind(region: Pattern, memory: Memory, end: PageCount) {
  claim outside(region, [], memory, end) == match memory {
    :unbounded => inside(region, end)
    :up_to(last_address) => inside(region, min(end, Int(page_of(last_address)) + 1))
    :mapped(map) => among(region, map.usable.list, end)
  }

  if end > 0 { usable_by_kind(region, memory, end - 1) }
}
