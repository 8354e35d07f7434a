// The plain version of fitting.stet, which visits each page of a sorted list.
import ./essential { Essential }
import ./fitting { Growth }
import ./memory { Memory }
import ./merging
import ./page_set { PageSet }
import ./pattern { Page, Pattern, all_pages }

pub fn missed_pages(pages: [Page], patterns: [Pattern]) -> List<Page> {
  var missed = List<Page>()
  for at, depth in depths(pages, patterns) {
    if depth == 0 { missed.push(pages[at]) }
  }

  missed
}

// Grows the patterns over the pages that they miss.
pub fn grown(
  patterns: [Pattern],
  missed: [Page],
  limit: Int,
  essential: Essential,
  memory: Memory,
) -> Growth {
  var larger = copy patterns, outliers = List<Page>()
  for page in missed {
    if not larger.any(pattern => pattern.has(page)) { outliers.push(page) }
    if merging.absorb(edit larger, page, limit, essential, memory) is none {
      return Growth { patterns: none, outliers: PageSet(outliers) }
    }
  }

  Growth { patterns: larger, outliers: PageSet(outliers) }
}

// Shrinks each pattern around the pages that no other covers, and drops it if it has none. The
// largest go first, since they have the most to give back.
pub fn tightened(pages: [Page], patterns: [Pattern]) -> List<Pattern> {
  var depth = depths(pages, patterns), kept = List<Pattern>()
  for pattern in patterns.sorted_by(pattern => -pattern.page_count()) {
    (from, to) = reach(pages, pattern)
    var first: u64 = all_pages - 1, last: u64 = 0
    for at in from..to {
      is_own = pattern.has(pages[at]) & (depth[at] == 1)
      first &= if is_own { pages[at] } else { u64.max_value() }
      last |= if is_own { pages[at] } else { 0 }
    }

    if first > last {
      for at in from..to { depth[at] -= Int(pattern.has(pages[at])) }
      continue
    }

    tight = Pattern { first, last }
    kept.push(tight)
    if tight != pattern {
      for at in from..to {
        depth[at] -= Int(pattern.has(pages[at]) != tight.has(pages[at]))
      }
    }
  }

  kept
}

// Counts the patterns that cover each page.
fn depths(pages: [Page], patterns: [Pattern]) -> List<Int> {
  var depth = List.filled(pages.size, 0)
  for pattern in patterns {
    (from, to) = reach(pages, pattern)
    for at in from..to { depth[at] += Int(pattern.has(pages[at])) }
  }

  depth
}

// Returns the bounds of the pages that lie between the pattern's first and last.
fn reach(pages: [Page], pattern: Pattern) -> (Size, Size) {
  (
    pages.partition_point(page => page < pattern.first),
    pages.partition_point(page => page <= pattern.last),
  )
}
