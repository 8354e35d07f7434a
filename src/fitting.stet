// Fits patterns that were made for a sample to all of the failing pages.
import masks
import ./bit_tricks { each_bit }
import ./essential { Essential }
import ./memory { Memory }
import ./merging
import ./page_set { PageSet, Stencil, page_at }
import ./pattern { Pattern, all_pages }

// This many groups of pages stay in registers while every pattern is tried on them.
const batch_size = 32

type Row = [u64; batch_size]

// Reads a batch's part of the list. The last one is filled out with zeros.
inline fn row_at(words: [u64], start: Size) -> Row {
  var row = [u64(0); batch_size]
  if start + batch_size > words.size { return last_row(words[start..]) }
  for k in 0..batch_size { row[k] = words[start + k] }
  row
}

fn last_row(words: [u64]) -> Row {
  var row = [u64(0); batch_size]
  row[..words.size].copy_from(words)
  row
}

inline fn is_empty(row: Row) -> Bool {
  var all: u64 = 0
  for k in 0..batch_size { all |= row[k] }
  all == 0
}

// Passes on the pages that `wanted` has and the others don't cover, a group at a time. `visit`
// returns a pattern whose pages it no longer needs to be told of.
inline fn each_uncovered(
  pages: PageSet,
  wanted: Pattern,
  others: [Stencil],
  visit: fn(u64, u64) -> Stencil,
) {
  (from, to) = pages.reach(wanted)
  whole = Stencil(wanted)
  var skipped = page_set.blank_stencil
  for start in from..to by batch_size {
    // The batch's groups all have the same bits here, which rules out most patterns.
    lowest = pages.groups[start]
    shared_bits =
      u64.max_value() <<% (lowest ^ pages.groups[min(start + batch_size, to) - 1]).bit_width()
    if not whole.may_cover(lowest, shared_bits) { continue }

    groups = row_at(pages.groups, start)
    var left = row_at(pages.members, start)
    for k in 0..batch_size {
      left[k] &= whole.covered(groups[k]) & ~skipped.covered(groups[k])
    }

    if is_empty(left) { continue }

    for other in others {
      if not other.may_cover(lowest, shared_bits) { continue }
      for k in 0..batch_size { left[k] &= ~other.covered(groups[k]) }
    }

    if is_empty(left) { continue }
    each_bit(masks.bitmask_x32(k => left[k] != 0), k => {
      skipped = visit(pages.groups[start + k], left[k])
    })
  }
}

pub simd fn missed_pages(pages: PageSet, patterns: [Pattern]) -> PageSet {
  var missed = PageSet([])
  everything = Pattern { first: 0, last: all_pages - 1 }
  each_uncovered(pages, everything, patterns.map(pattern => Stencil(pattern)), (group, members) => {
    missed.add(group, members)
    page_set.blank_stencil
  })

  missed
}

pub data Growth {
  patterns: List<Pattern>?,  // This is none if essential pages stopped it.
  outliers: PageSet,         // Each of these made a pattern grow, or is where it stopped.
}

// Grows the patterns over the pages that they miss.
pub simd fn grown(
  patterns: [Pattern],
  missed: PageSet,
  limit: Int,
  essential: Essential,
  memory: Memory,
) -> Growth {
  var larger = copy patterns, stencils = patterns.map(pattern => Stencil(pattern))
  var outliers = PageSet([])
  for k, group in missed.groups {
    var left = missed.members[k] & ~covered(stencils, group)
    while left != 0 {
      place = left.trailing_zeros()
      outliers.add(group, u64(1) << place)
      at = merging.absorb(edit larger, page_at(group, place), limit, essential, memory)
        else return Growth { patterns: none, outliers }

      stencil = Stencil(larger[at])
      if at == stencils.size { stencils.push(stencil) } else { stencils[at] = stencil }
      left &= ~stencil.covered(group)
    }
  }

  Growth { patterns: larger, outliers }
}

inline fn covered(stencils: [Stencil], group: u64) -> u64 {
  var places: u64 = 0
  for stencil in stencils { places |= stencil.covered(group) }
  places
}

// Shrinks each pattern around the pages that no other covers, and drops it if it has none. The
// largest go first, since they have the most to give back.
pub simd fn tightened(pages: PageSet, patterns: [Pattern]) -> List<Pattern> {
  var kept = patterns.sorted_by(pattern => -pattern.page_count()), at = 0
  while at < kept.size {
    var others = List<Stencil>()
    for k, other in kept {
      if k != at and other.overlaps(kept[at]) { others.push(Stencil(other)) }
    }

    if around_own_pages(pages, kept[at], others) is some(tight) {
      kept[at] = tight
      at += 1
    } else {
      kept.remove(at)
    }
  }

  kept
}

// Returns the smallest pattern around the pages that this one covers and the others don't.
simd fn around_own_pages(pages: PageSet, pattern: Pattern, others: [Stencil]) -> Pattern? {
  var tight: Pattern? = none, found = page_set.blank_stencil
  each_uncovered(pages, pattern, others, (group, own) => {
    if own & ~found.covered(group) != 0 {
      here = page_set.enclose(group, own)
      wider = here.merged(tight else here)
      (tight, found) = (some(wider), Stencil(wider))
    }

    found
  })

  tight
}
