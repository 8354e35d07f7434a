import random
import ./essential { PageRange }
import ./helpers {
  drawn, is_plainly_usable, masked_pages, random_entries, random_essential, small_pattern,
  small_range,
}
import ./memory_map { MemoryMap }

test "the pages that differ in the fewest bits are merged first" {
  patterns = condense(PageSet([0b000000, 0b011110, 0b100001]), 2, Essential([]), :unbounded) else []
  expect Set.of(patterns) == Set.of([drawn("x0000x"), drawn("011110")])
}

test "a failing row or column takes one pattern, even if more are allowed" {
  row = List.filled_by(256, i => Page(512 + i))
  column = List.filled_by(256, i => Page(8 * i + 5))
  expect condense(PageSet(row), 5, Essential([]), :unbounded) == some([drawn("10xxxxxxxx")])
  expect condense(PageSet(column), 5, Essential([]), :unbounded) == some([drawn("xxxxxxxx101")])
}

test "a block that's large enough for two cores gives the same answer" {
  pages = List.filled_by(min_parallel_pages, i => Page(2 * i))
  expect condense(PageSet(pages), 5, Essential([]), :unbounded) == some([drawn("xxxxxxxxxxxx0")])
}

test "a merge that would cover an essential page is passed over" {
  essential = Essential([PageRange { first: 1, last: 1 }])
  expect condense(PageSet([0b0000, 0b0011]), 1, essential, :unbounded) is none
  patterns = condense(PageSet([0b00000, 0b00011, 0b11100]), 2, essential, :unbounded) else []
  expect Set.of(patterns) == Set.of([drawn("xxx00"), drawn("00011")])
}

test "a block that can't be merged at all gives no set, unless each page may have a pattern" {
  all = List.filled_by(128, page => Page(page))
  pages = PageSet(all.filter(page => page.count_ones() % 2 == 0))
  others = all.filter(page => page.count_ones() % 2 == 1)
  essential = Essential(others.map(page => PageRange { first: page, last: page }))
  expect condense(pages, 63, essential, :unbounded) is none
  expect (condense(pages, 64, essential, :unbounded) else []).size == 64
}

test "a merge costs the pages that it adds" (left: (u8, u8), right: (u8, u8)) {
  (a, b) = (small_pattern(left), small_pattern(right))
  expect added_pages(a, price(a, :unbounded), b, :unbounded)
    == masked_pages([a.merged(b)]).size - masked_pages([a, b]).size
}

test "with a map, it costs the usable ones" (left: (u8, u8), right: (u8, u8), seed: u16) {
  var rng = random.new(seed)
  (a, b, entries) = (small_pattern(left), small_pattern(right), random_entries(256, edit rng))
  added = masked_pages([a.merged(b)]).filter(page => not a.has(page) and not b.has(page))
  memory = Memory.mapped(MemoryMap(entries))
  expect added_pages(a, price(a, memory), b, memory)
    == added.count(page => is_plainly_usable(entries, page))
}

test "merging drops no page, and stops short only if no merge is allowed" (
  ends: List<(u8, u8)>,
  shapes: List<(u8, u8)>,
) {
  limit = each(1, 3)
  essential = Essential(shapes.map(small_range))
  before = ends.map(small_pattern).filter(pattern => essential.allows(pattern))
  after = merge_down(before, limit, essential, :unbounded)
  expect Set.of(masked_pages(after)).has_all(Set.of(masked_pages(before)))
  expect after.all(pattern => essential.allows(pattern))
  if after.size > limit {
    expect after.all(a => after.all(b => a == b or not essential.allows(a.merged(b))))
  }
}

// The plain version halves a sorted list of pages, and only merges by the general code.
fn plain_block(pages: [Page], limit: Int, essential: Essential) -> List<Pattern>? {
  if pages.size <= min_kept { return pages.map(Pattern.only) }

  top_bit = (pages[0] ^ pages[pages.size - 1]).bit_width() - 1
  middle = pages.partition_point(page => (page >> top_bit) & 1 == 0)
  low = try plain_block(pages[..middle], limit, essential)
  high = try plain_block(pages[middle..], limit, essential)
  patterns = merge_down(low + high, limit, essential, :unbounded)
  if patterns.size <= limit { patterns } else { none }
}

test "a block condenses as a plain list does, on both sides of the last narrow page" (seed: u16) {
  var rng = random.new(seed)
  bits = rng.between(6, 12)
  base = if rng.chance(0.8) { 0 } else { rows.narrow_pages - (1 << bits) / 2 }
  essential = random_essential(bits, rng.below(3), edit rng)
  pages = PageSet(List.filled_by(rng.below(250), _ => Page(base + rng.below(1 << bits))).sorted())
  limit = min_kept + rng.below(2)
  expect condense_block(pages.groups, pages.members, limit, essential, Fence(essential))
    == plain_block(pages.list(), limit, essential)
}
