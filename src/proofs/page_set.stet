part of page_set

// Before the group at `at`, the set has only the pages of the earlier ones.
proof fn count_up_to_group(set: PageSet, at: Size, end: PageCount) {
  require at <= set.groups.size
  require at == 0 or 64 * set.groups[at - 1] + 64 <= end
  require at == set.groups.size or end <= 64 * set.groups[at]
  decreases end
  claim set.count_below(end) == set.members[..at].sum(places => places.count_ones())

  if at > 0 and end == 64 * set.groups[at - 1] + 64 {
    count_in_group(set, at - 1, 64)
    count_up_to_group(set, at - 1, end - 64)
  } else if end > 0 {
    count_up_to_group(set, at, end - 1)
  }
}

spec fn low_places(places: u64, count: Int) -> u64 {
  if 0 <= count < 64 { places & ((u64(1) << count) - 1) } else { places }
}

proof fn count_in_group(set: PageSet, at: Size, count: Size) {
  require at < set.groups.size, count <= 64
  claim set.count_below(64 * set.groups[at] + count)
    == set.count_below(64 * set.groups[at]) + low_places(set.members[at], count).count_ones()

  if count > 0 {
    one_more_place(set.members[at], count - 1)
    count_in_group(set, at, count - 1)
  }
}

proof fn one_more_place(places: u64, place: Size) {
  require place < 64
  claim low_places(places, place + 1).count_ones()
    == low_places(places, place).count_ones() + Int((places >> place) & 1 == 1)
}

proof fn size_counts_usable(usable: PageSet, set: PageSet, memory: Memory, end: PageCount) {
  claim if every page: Page {
    usable.has(page) == (memory.is_usable(page) and set.has(page))
  } {
    usable.count_below(end) == set.usable_below(memory, end)
  }

  claim usable.size == usable.count_below(all_pages)

  size_is_exact(usable)
  if end > 0 { size_counts_usable(usable, set, memory, end - 1) }
}
