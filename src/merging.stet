// Greedy merging: always join the two patterns whose merge adds the fewest pages.
import parallel
import ./counting { PageCount, price }
import ./essential { Essential }
import ./memory { Memory }
import ./narrow/fence { Fence }
import ./narrow/merging as narrow_merging
import ./narrow/rows
import ./page_set { PageSet, page_at }
import ./pattern { Page, Pattern }

// Each block of memory keeps at least this many patterns, so that costly merges are put off until
// the whole picture is known. The time per failing page is proportional to it.
const min_kept = 32

// Blocks with fewer failing pages than this aren't worth handing to another core.
const min_parallel_pages = 4096

// Covers the pages with at most `limit` patterns. Returns none if essential pages stop it from
// merging that far.
pub fn condense(
  pages: PageSet,
  limit: Int,
  essential: Essential,
  memory: Memory,
) -> List<Pattern>? {
  claim if limit >= 1 and (essential.ranges.is_empty() or pages.size <= limit) {
    result is not none
  }

  kept = try condense_block(
    pages.groups,
    pages.members,
    max(limit, min_kept),
    essential,
    Fence(essential),
  )
  patterns = merge_down(kept, limit, essential, memory)
  if patterns.size <= limit { patterns } else { none }
}

// Comparing every pair of a million pages would take too long, so this condenses each half of an
// aligned block of memory, and then merges the two results. The block is a part of a PageSet.
//
// These merges take no notice of holes, which would make them twenty times slower.
simd fn condense_block(
  groups: [u64],
  members: [u64],
  limit: Int,
  essential: Essential,
  fence: Fence,
) -> List<Pattern>? {
  require groups.size == members.size, limit >= min_kept
  spec failing = members.sum(word => word.count_ones())
  claim if (essential.ranges.is_empty() and fence.is_open()) or failing <= limit {
    result is not none
  }

  claim if result is some(patterns) { patterns.size <= failing }

  page_count = members.sum(word => word.count_ones())
  if page_count <= min_kept { return singles(groups, members) }

  // Each half of a group is too small to condense.
  unmerged = if groups.size == 1 {
    singles(groups, members)
  } else {
    top_bit = (groups[0] ^ groups[groups.size - 1]).bit_width() - 1
    middle = groups.partition_point(group => (group >> top_bit) & 1 == 0)
    (low, high) = if page_count < min_parallel_pages {
      (
        condense_block(groups[..middle], members[..middle], limit, essential, fence),
        condense_block(groups[middle..], members[middle..], limit, essential, fence),
      )
    } else {
      parallel.both_complete(
        () => condense_block(groups[..middle], members[..middle], limit, essential, fence),
        () => condense_block(groups[middle..], members[middle..], limit, essential, fence),
      )
    }

    (try low) + (try high)
  }

  is_narrow = page_at(groups[groups.size - 1], 0) < rows.narrow_pages
  patterns = if is_narrow and unmerged.size <= 64 {
    var row = rows.narrowed<64>(unmerged)
    narrow_merging.merge_down(edit row, limit, fence)
    row.list()
  } else {
    merge_down(unmerged, limit, essential, :unbounded)
  }

  if patterns.size <= limit { patterns } else { none }
}

inline fn singles(groups: [u64], members: [u64]) -> List<Pattern> {
  require groups.size == members.size
  claim result.size == members.sum(word => word.count_ones())

  var patterns = List<Pattern>()
  patterns.reserve(2 * min_kept)
  for at, group in groups {
    invariant patterns.size == members[..at].sum(word => word.count_ones())

    var rest = members[at]
    while rest != 0 {
      invariant patterns.size + rest.count_ones()
        == members[..at + 1].sum(word => word.count_ones())

      patterns.push(Pattern.only(page_at(group, rest.trailing_zeros())))
      rest &= rest - 1
    }
  }

  patterns
}

// Merges until at most `limit` patterns are left, and then for as long as that adds no page. More
// are left if every merge would cover an essential page.
pub simd fn merge_down(
  take patterns: List<Pattern>,
  limit: Int,
  essential: Essential,
  memory: Memory,
) -> List<Pattern> {
  claim result.size <= (old patterns).size
  claim if essential.ranges.is_empty() and limit >= 1 { result.size <= limit }

  var offers = List.filled(patterns.size, Offer {})
  while offers.find_min_by(offer => offer.cost) is some(at) {
    invariant offers.size == patterns.size <= (old patterns).size
    invariant if essential.ranges.is_empty() and patterns.size >= 2 {
      every offer in offers { offer.cost < impossible }
    }

    cost = offers[at].cost
    if cost == impossible or (cost > 0 and patterns.size <= limit) { break }
    partner = offers[at].partner else {
      offers[at] = best_offer(patterns, at, essential, memory)
      continue
    }

    patterns[at] = patterns[at].merged(patterns[partner])
    offers[at] = Offer {}
    _ = patterns.swap_remove(partner)
    _ = offers.swap_remove(partner)
    for edit offer in offers {
      if offer.partner == at or offer.partner == partner {
        offer.partner = none
      } else if offer.partner == patterns.size {
        offer.partner = partner  // The last pattern has moved into the gap.
      }
    }
  }

  patterns
}

// A pattern's cheapest merge. An offer whose partner has changed keeps its cost as a lower bound,
// and is only worked out again once that's the lowest of all.
data Offer { cost: Int = 0, partner: Size? = none }

const impossible = Int.max_value()

inline fn best_offer(patterns: [Pattern], at: Size, essential: Essential, memory: Memory) -> Offer {
  claim if essential.ranges.is_empty() and patterns.size >= 2 { result.cost < impossible }

  own = patterns[at]
  own_price = price(own, memory)
  var best = Offer { cost: impossible }
  for partner, other in patterns {
    invariant if essential.ranges.is_empty() and partner > Int(at == 0) { best.cost < impossible }

    cost = added_pages(own, own_price, other, memory)
    if cost < best.cost and partner != at and essential.allows(own.merged(other)) {
      best = Offer { cost, partner }
    }
  }

  best
}

// Counts the pages that the merge of two patterns covers, and neither does alone. With a map, only
// usable ones count. The caller has the first one's price, which it needs for every partner.
inline fn added_pages(a: Pattern, a_price: PageCount, b: Pattern, memory: Memory) -> Int {
  claim result < impossible

  in_both = if a.overlaps(b) { price(a.intersection(b), memory) } else { 0 }
  price(a.merged(b), memory) - a_price - price(b, memory) + in_both
}

// Covers one more page, with a new pattern if the limit has room, or else by growing the one that
// gains the fewest pages. Returns the pattern's position, or none if essential pages block them
// all.
pub simd fn absorb(
  edit patterns: List<Pattern>,
  page: Page,
  limit: Int,
  essential: Essential,
  memory: Memory,
) -> Size? {
  if patterns.find_where(pattern => pattern.has(page)) is some(at) { return at }

  single = Pattern.only(page)
  if patterns.size < limit {
    patterns.push(single)
    return patterns.size - 1
  }

  var best = Offer { cost: impossible }
  for partner, pattern in patterns {
    grown = pattern.merged(single)
    cost = price(grown, memory) - price(pattern, memory)
    if cost < best.cost and essential.allows(grown) { best = Offer { cost, partner } }
  }

  chosen = try best.partner
  patterns[chosen] = patterns[chosen].merged(single)
  chosen
}
