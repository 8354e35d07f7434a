part of merging

// So the cost of a merge never wraps around to look impossible.
proof fn merge_is_no_smaller(a: Narrow, b: Narrow) {
  require a.is_valid(), b.is_valid()

  spec in_both = if a.overlaps(b) { pages_for(a.wildcards() & b.wildcards()) } else { 0 }
  claim a.page_count() + b.page_count() <= a.merged(b).page_count() + in_both
  claim a.merged(b).page_count() <= rows.narrow_pages and in_both <= a.page_count()

  whole = a.merged(b).wildcards()
  fewer_pages(a.wildcards(), whole)
  fewer_pages(b.wildcards(), whole)
  fewer_pages(a.wildcards() & b.wildcards(), a.wildcards())
  prove if whole == a.wildcards() {
    a.overlaps(b) and a.wildcards() & b.wildcards() == b.wildcards()
  }

  prove if whole == b.wildcards() {
    a.overlaps(b) and a.wildcards() & b.wildcards() == a.wildcards()
  }
}

proof fn fewer_pages(some_bits: u32, all_bits: u32) {
  require some_bits & ~all_bits == 0, all_bits < rows.narrow_pages
  claim some_bits == all_bits or 2 * pages_for(some_bits) <= pages_for(all_bits)
  claim pages_for(all_bits) <= rows.narrow_pages
}
