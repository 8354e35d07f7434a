part of plan

proof fn size_counts_failing(request: Request) {
  claim request.failing.size == failing_below(request.addresses, :unbounded, all_pages)

  page_set.size_is_exact(request.failing)
}

proof fn memory_splits(patterns: [Pattern], addresses: [u64], memory: Memory, end: PageCount) {
  require every address in addresses { is_covered(patterns, address / 4096) }
  claim counting.covered_below(patterns, memory, end)
    == failing_below(addresses, memory, end) + good_below(patterns, addresses, memory, end)
  claim counting.usable_below(memory, end)
    == counting.covered_below(patterns, memory, end) + left_below(patterns, memory, end)

  if end > 0 { memory_splits(patterns, addresses, memory, end - 1) }
}

proof fn some_page_is_left(patterns: [Pattern], memory: Memory, end: PageCount) {
  require left_below(patterns, memory, end) != 0
  claim any address: u64 {
    memory.is_usable(address / 4096) and not is_avoided(patterns, address)
  }

  page = u64(end - 1)
  if memory.is_usable(page) and not is_covered(patterns, page) {
    prove memory.is_usable(page * 4096 / 4096) and not is_avoided(patterns, page * 4096)
  } else {
    some_page_is_left(patterns, memory, end - 1)
  }
}

proof fn size_counts_missed(request: Request, missed: PageSet, end: PageCount) {
  require every page: u64 {
    missed.has(page) == (request.failing.has(page) and not is_covered(request.kept, page))
  }

  claim missed.count_below(end) == missed_below(request, end)
  claim missed.size == missed.count_below(all_pages)

  page_set.size_is_exact(missed)
  if end > 0 { size_counts_missed(request, missed, end - 1) }
}

proof fn larger_masks_come_first(patterns: [Pattern]) {
  require every k in 1..patterns.size { patterns[k - 1] <= patterns[k] }
  claim are_in_order(patterns)
}
