// The pages that no pattern may cover.
import ./pattern { Page, Pattern }

// A run of pages, which includes both of its ends.
pub data PageRange { first: Page, last: Page } where first <= last

pub fn PageRange.has(self, page: u64) -> Bool { @first <= page <= @last }

pub fn PageRange.overlaps(self, pattern: Pattern) -> Bool {
  claim every page: u64 {
    if @has(page) and pattern.has(page) { result }
  }

  claim if result {
    any address: u64 {
      @has(address / 4096) and address & pattern.mask() == pattern.address()
    }
  }

  prove if pattern.first_from(@first) is some(page) {
    (page * 4096) & pattern.mask() == pattern.address() and page * 4096 / 4096 == page
  }

  pattern.first_from(@first) is some(next) and next <= @last
}

pub spec fn is_marked(ranges: [PageRange], page: u64) -> Bool {
  any range in ranges { range.first <= page <= range.last }
}

pub type Essential { pub readonly ranges: List<PageRange> }
  claim are_apart(@ranges)

// The ranges are in order, with a gap between each and the next.
spec fn are_apart(ranges: [PageRange]) -> Bool {
  every j in 0..ranges.size {
    every i in 0..j { ranges[i].last + 1 < ranges[j].first }
  }
}

pub fn Essential.new(marked: [PageRange]) -> Essential {
  claim every page: u64 { is_marked(result.ranges, page) == is_marked(marked, page) }
  claim result.ranges.size <= marked.size

  var ranges = List<PageRange>()
  in_order = marked.sorted_by(range => range.first)
  for at, range in in_order {
    // The ranges so far are apart, so the next can only join the last of them.
    invariant are_apart(ranges) and ranges.size <= at
    invariant ranges.is_empty() or ranges[ranges.size - 1].first <= in_order[at - 1].first
    invariant every page: u64 { is_marked(ranges, page) == is_marked(in_order[..at], page) }

    if ranges.last() is some(previous) and range.first <= previous.last + 1 {
      ranges[ranges.size - 1] = PageRange { ..previous, last: max(previous.last, range.last) }
    } else {
      ranges.push(range)
    }
  }

  Essential { ranges }
}

pub fn Essential.range_count(self) -> Size { @ranges.size }

// Says whether any page from `first` to `last` is essential.
pub fn Essential.has_any(self, first: Page, last: Page) -> Bool {
  claim every page in first..=last {
    if is_marked(@ranges, page) { result }
  }

  claim if result and first == last { is_marked(@ranges, first) }

  @ranges.get(@ranges.partition_point(range => range.last < first)) is some(next)
    and next.first <= last
}

// Says whether the pattern is clear of every essential page. It skips by turns to the next range
// and to the pattern's next page, so it's quick if there are few of either.
pub fn Essential.allows(self, pattern: Pattern) -> Bool {
  claim if @ranges.is_empty() { result }

  var page = pattern.first, at = 0
  loop {
    at += @ranges[at..].partition_point(range => range.last < page)
    range = @ranges.get(at) else return true
    page = pattern.first_from(max(page, range.first)) else return true
    if page <= range.last { return false }
  }
}
