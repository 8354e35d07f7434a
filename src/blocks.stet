// A set of pages that lie in long runs. The runs are cut into aligned blocks, since a block is a
// pattern, and it's quick to count the pages that two patterns share.
import ./counting { PageCount }
import ./essential { PageRange, is_marked }
import ./pattern { Page, Pattern, all_pages }

pub type Blocks { pub readonly list: List<Pattern> }
  claim are_blocks(@list)

// Its wildcards are its lowest bits, so it has every page from its first to its last.
pub spec fn is_block(pattern: Pattern) -> Bool {
  pattern.first <= pattern.last and pattern.wildcards() & (pattern.wildcards() + 1) == 0
}

// Each ends before the next one begins.
pub spec fn are_blocks(list: [Pattern]) -> Bool {
  every j, block in list {
    is_block(block) and every i in 0..j { list[i].last < block.first }
  }
}

pub spec fn is_among(list: [Pattern], page: u64) -> Bool {
  any block in list { block.first <= page <= block.last }
}

// Returns the pages that are in none of the ranges.
pub fn Blocks.outside(ranges: [PageRange]) -> Blocks {
  claim every page: Page { is_among(result.list, page) == not is_marked(ranges, page) }

  var list = List<Pattern>(), next: PageCount = 0
  in_order = ranges.sorted_by(range => range.first)
  for at, range in in_order {
    // The pages below `next` are settled, and no range so far has any of the others.
    invariant are_blocks(list) and every block in list { block.last < next }
    invariant every earlier in in_order[..at] { earlier.last < next }
    invariant every page: Page {
      is_among(list, page) == (page < next and not is_marked(in_order, page))
    }

    add_run(edit list, next, Int(range.first))
    next = max(next, Int(range.last) + 1)
  }

  add_run(edit list, next, all_pages)
  Blocks { list }
}

// Adds any pages in `start..end`.
fn add_run(edit list: List<Pattern>, start: PageCount, end: PageCount) {
  proved require are_blocks(list) and every block in list { block.last < start }
  claim are_blocks(list) and every block in list { block.last < max(start, end) }
  claim every page: Page {
    is_among(list, page) == (is_among(old list, page) or start <= page < end)
  }

  var next = start
  while next < end {
    invariant start <= next <= max(start, end)
    invariant are_blocks(list) and every earlier in list { earlier.last < next }

    block = largest_block(Page(next), Page(end - 1))
    list.push(block)
    next = Int(block.last) + 1
  }
}

// Returns the largest block that begins at `first` and doesn't go past `last`.
fn largest_block(first: Page, last: Page) -> Pattern {
  require first <= last
  claim is_block(result) and result.first == first and first <= result.last <= last

  size = u64(1) << min(first.trailing_zeros(), (last - first + 1).bit_width() - 1)
  Pattern { first, last: first | (size - 1) }
}

pub fn Blocks.has(self, page: u64) -> Bool {
  claim result == is_among(@list, page)

  @list.get(@list.partition_point(block => block.last < page)) is some(next) and next.first <= page
}

// Returns the blocks that have any pages from the pattern's first to its last.
pub inline fn Blocks.reached_by(self, pattern: Pattern) -> [Pattern] {
  claim are_blocks(result)
  claim every page in pattern.first..=pattern.last {
    is_among(result, page) == is_among(@list, page)
  }

  later = @list[@list.partition_point(block => block.last < pattern.first)..]
  later[..later.partition_point(block => block.first <= pattern.last)]
}
