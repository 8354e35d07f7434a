part of plan

proof fn size_counts_failing(request: Request) {
  claim request.failing.size == failing_below(request.addresses, unbounded, all_pages)

  page_set.size_is_exact(request.failing)
}

proof fn memory_splits(patterns: [Pattern], addresses: [u64], memory: Memory, end: PageCount) {
  require every address in addresses { is_covered(patterns, address / 4096) }
  claim counting.covered_below(patterns, memory, end)
    == failing_below(addresses, memory, end) + good_below(patterns, addresses, memory, end)
  claim counting.usable_below(memory, end)
    == counting.covered_below(patterns, memory, end) + left_below(patterns, memory, end)

  if end > 0 { memory_splits(patterns, addresses, memory, end - 1) }
}
