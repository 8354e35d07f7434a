// Fits patterns that were made for a sample to all of the failing pages.
import masks
import cpu/simd512
import ./bit_tricks { each_bit }
import ./essential { Essential }
import ./merging
import ./page_set { PageSet, Stencil, covered, page_at }
import ./pattern { Pattern }

// This many groups of pages stay in registers while every pattern is tried on them.
const batch_size = 32

pub simd fn missed_pages(pages: PageSet, patterns: [Pattern]) -> PageSet {
  simd512.enable()
  stencils = patterns.map(pattern => Stencil(pattern))
  var missed = PageSet([]), at: Size = 0
  while at + batch_size <= pages.groups.size {
    var groups = [u64(0); batch_size], left = [u64(0); batch_size]
    for k in 0..batch_size { groups[k] = pages.groups[at + k] }
    for k in 0..batch_size { left[k] = pages.members[at + k] }

    // The batch's groups all have the same bits here, which rules out most patterns.
    shared_bits = u64.max_value() <<% (groups[0] ^ groups[batch_size - 1]).bit_width()
    for stencil in stencils {
      if (groups[0] ^ stencil.first_group) & stencil.fixed_bits & shared_bits != 0 { continue }
      for k in 0..batch_size { left[k] &= ~stencil.covered(groups[k]) }
    }

    if masks.bitmask_x32(k => left[k] != 0) != 0 {
      for k, members in left {
        if members != 0 { missed.add(pages.groups[at + k], members) }
      }
    }

    at += batch_size
  }

  for k in at..pages.groups.size {
    left = pages.members[k] & ~covered(stencils, pages.groups[k])
    if left != 0 { missed.add(pages.groups[k], left) }
  }

  missed
}

// Grows the patterns over the pages that they miss. Returns none if essential pages prevent that.
pub simd fn grown(
  patterns: [Pattern],
  missed: PageSet,
  limit: Int,
  essential: Essential,
) -> List<Pattern>? {
  var larger = copy patterns, stencils = patterns.map(pattern => Stencil(pattern))
  for k, group in missed.groups {
    var left = missed.members[k] & ~covered(stencils, group)
    while left != 0 {
      at = try merging.absorb(edit larger, page_at(group, left.trailing_zeros()), limit, essential)
      stencil = Stencil(larger[at])
      if at == stencils.size { stencils.push(stencil) } else { stencils[at] = stencil }
      left &= ~stencil.covered(group)
    }
  }

  larger
}

// Shrinks each pattern around the pages that no other covers, and drops it if it has none. The
// largest go first, since they have the most to give back.
pub simd fn tightened(pages: PageSet, patterns: [Pattern]) -> List<Pattern> {
  var kept = patterns.sorted_by(pattern => -pattern.page_count()), at = 0
  while at < kept.size {
    var others = List<Stencil>()
    for k, other in kept {
      if k != at and other.overlaps(kept[at]) { others.push(Stencil(other)) }
    }

    if around_own_pages(pages, kept[at], others) is some(tight) {
      kept[at] = tight
      at += 1
    } else {
      kept.remove(at)
    }
  }

  kept
}

// Returns the smallest pattern around the pages that this one covers and the others don't.
simd fn around_own_pages(pages: PageSet, pattern: Pattern, others: [Stencil]) -> Pattern? {
  simd512.enable()
  (from, to) = pages.reach(pattern)
  whole = Stencil(pattern)
  var tight: Pattern? = none, found = Stencil { ..whole, places: 0 }
  for start in from..to by batch_size {
    end = min(start + batch_size, to)
    (groups, members) = (pages.groups[start..end], pages.members[start..end])

    // Only a page outside what's been found can widen it, and few groups have one.
    candidates = if groups.size < batch_size {
      (u64(1) << groups.size) - 1
    } else {
      u64(masks.bitmask_x32(k => {
        members[k] & whole.covered(groups[k]) & ~found.covered(groups[k]) != 0
      }))
    }

    each_bit(candidates, k => {
      group = groups[k]
      own = members[k] & whole.covered(group) & ~found.covered(group) & ~covered(others, group)
      if own != 0 {
        here = page_set.enclose(group, own)
        wider = here.merged(tight else here)
        (tight, found) = (some(wider), Stencil(wider))
      }
    })

    if tight == pattern { break }
  }

  tight
}
