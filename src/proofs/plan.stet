part of plan

proof fn size_counts_failing(request: Request) {
  claim request.failing.size == failing_below(request.addresses, all_pages)

  page_set.size_is_exact(request.failing)
}

proof fn none_fails_past(addresses: [u64], end: PageCount, later: PageCount) {
  require end <= later, every address in addresses { address / 4096 < end }
  decreases later
  claim failing_below(addresses, later) == failing_below(addresses, end)

  if later > end { none_fails_past(addresses, end, later - 1) }
}

proof fn loss_splits(patterns: [Pattern], addresses: [u64], end: PageCount) {
  require every address in addresses { counting.is_covered(patterns, address / 4096) }
  claim counting.covered_below(patterns, memory.unbounded, end)
    == failing_below(addresses, end) + good_below(patterns, addresses, end)

  if end > 0 { loss_splits(patterns, addresses, end - 1) }
}
