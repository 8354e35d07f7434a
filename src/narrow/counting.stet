// Counts the pages that narrow patterns cover. It visits the same regions as the general version
// and charges the same work, which decides how long the search goes on.
//
// Patterns that overlap in pairs all share a page. So once the pairs are known, finding the
// patterns that are near a region takes one AND.
import /src/bit_tricks { each_bit }
import /src/counting { PageCount, max_bits_to_halve, work_per_region }
import ./fence { lane_bits, lane_of, no_bid }
import ./rows {
  Narrow, Patterns, first_lanes, has_bit, lanes_where, least, narrow_pages, pages_for,
}

// A region whose covered pages are still to be added to the total or taken from it. `near` has a
// bit for each pattern that covers some.
data Task { region: Narrow, near: u32, is_added: Bool }

// The tasks are only kept here to reuse their memory.
pub type Counter { end: u32, tasks: List<Task> }

pub fn Counter.new(end: PageCount) -> Counter {
  Counter { end: u32(min(end, narrow_pages)), tasks: [] }
}

// A count in progress. Its sums wrap, since a lane may hold a negative part of a total that fits.
data Count<n> {
  patterns: Patterns<n>,
  earlier: [u32; n],  // Each pattern has a bit for every earlier one that overlaps it.
  end: u32?,          // This is none if no pattern reaches the end of memory.
  pages: [u32; n],
  work: Int,
}

pub simd fn Counter.lost_pages<n>(edit self, patterns: Patterns<n>, edit work: Int) -> Int {
  all = first_lanes(patterns.size)
  end = if lanes_where<n>(k => patterns.lasts[k] >= @end) & all != 0 { some(@end) } else { none }
  var count = Count { patterns, earlier: earlier_overlaps(patterns), end, pages: [0; n], work }
  everywhere = Narrow { first: 0, last: narrow_pages - 1 }
  count.include_and_exclude(
    Task { region: everywhere, near: u32(all), is_added: true },
    edit @tasks,
  )
  while @tasks.pop() is some(task) {
    var bids = [u32(0); n]
    for k in 0..n {
      cuts = task.region.wildcards() & ~patterns.get(k).wildcards()
      bid = (u32(cuts.count_ones()) << lane_bits) | u32(k)
      bids[k] = if has_bit(task.near, k) { bid } else { no_bid }
    }

    if lanes_where<n>(k => bids[k] < (max_bits_to_halve + 1) << lane_bits) == 0 {
      count.include_and_exclude(task, edit @tasks)
    } else {
      count.halve(task, patterns.get(lane_of(least(bids))), edit @tasks)
    }
  }

  work = count.work
  Int(rows.wrapping_sum(count.pages))
}

inline fn earlier_overlaps<n>(patterns: Patterns<n>) -> [u32; n] {
  var found = [u32(0); n]
  for at in 0..patterns.size - 1 {
    (other, flag) = (patterns.get(at), u32(1) << at)
    for k in 0..n {
      found[k] |= if patterns.get(k).overlaps(other) { flag } else { 0 }
    }
  }

  for k in 0..n { found[k] &= (u32(1) << k) - 1 }
  found
}

// Counts each near pattern's part of the region, less what the earlier ones cover of that part.
inline fn Count.include_and_exclude<n>(edit self, task: Task, edit tasks: List<Task>) {
  var parts = rows.no_patterns<n>(), rivals = [u32(0); n], rival_counts = [u32(0); n]
  for k in 0..n {
    parts.firsts[k] = @patterns.firsts[k] | task.region.first
    parts.lasts[k] = @patterns.lasts[k] & task.region.last
    rivals[k] = if has_bit(task.near, k) { @earlier[k] & task.near } else { 0 }
    rival_counts[k] = u32(rivals[k].count_ones())
  }

  each_bit(lanes_where<n>(k => rival_counts[k] > 1), k => {
    tasks.push(Task { region: parts.get(k), near: rivals[k], is_added: not task.is_added })
  })

  // A part with just one rival is settled on the spot.
  var shared = rows.no_patterns<n>(), charges = [u32(0); n]
  for k in 0..n {
    rival = (rivals[k] -% 1).count_ones() % n
    shared.firsts[k] = parts.firsts[k] | parts.firsts[rival]
    shared.lasts[k] = parts.lasts[k] & parts.lasts[rival]
  }

  for k in 0..n {
    cuts = u32((parts.get(k).wildcards() ^ shared.get(k).wildcards()).count_ones())
    charge = if cuts <= max_bits_to_halve {
      cuts * 2 * (work_per_region + 1)
    } else {
      work_per_region
    }

    charges[k] = if rival_counts[k] == 1 { charge } else { 0 }
  }

  near_count = task.near.count_ones()
  @work += near_count * work_per_region + near_count * (near_count - 1) / 2
  @work += rows.wrapping_sum(charges)

  (whole, twice) = (pages_below(parts, @end), pages_below(shared, @end))
  for k in 0..n {
    own = whole[k] -% (if rival_counts[k] == 1 { twice[k] } else { 0 })
    @pages[k] +%= if has_bit(task.near, k) { task.signed(own) } else { 0 }
  }
}

// Halves the region at a bit that the widest near pattern fixes, unless that covers all of it.
inline fn Count.halve<n>(edit self, task: Task, widest: Narrow, edit tasks: List<Task>) {
  Narrow { first, last } = task.region
  cuts = task.region.wildcards() & ~widest.wildcards()
  if cuts == 0 {
    whole = pages_below(Patterns { firsts: [first; n], lasts: [last; n], size: 1 }, @end)
    for k in 0..n {
      @pages[k] +%= if k == 0 { task.signed(whole[k]) } else { 0 }
    }

    return
  }

  @work += 2 * (work_per_region + task.near.count_ones())
  flag = cuts & (0 -% cuts)
  low = task.near & u32(lanes_where<n>(k => @patterns.firsts[k] & flag == 0))
  high = task.near & u32(lanes_where<n>(k => @patterns.lasts[k] & flag != 0))
  if low != 0 {
    tasks.push(Task { ..task, region: Narrow { first, last: last ^ flag }, near: low })
  }

  if high != 0 {
    tasks.push(Task { ..task, region: Narrow { first: first | flag, last }, near: high })
  }
}

inline fn Task.signed(self, pages: u32) -> u32 {
  flip = u32(Int(@is_added)) -% 1
  (pages ^ flip) -% flip
}

// With an end, this adds up each pattern's pages in each aligned block below it.
inline fn pages_below<n>(patterns: Patterns<n>, end: u32?) -> [u32; n] {
  var pages = [u32(0); n]
  var rest = end else {
    for k in 0..n { pages[k] = patterns.get(k).page_count() }
    return pages
  }

  while rest != 0 {
    block = Narrow { first: rest & (rest - 1), last: rest - 1 }
    for k in 0..n {
      inside = pages_for(patterns.get(k).wildcards() & block.wildcards())
      pages[k] +%= if patterns.get(k).overlaps(block) { inside } else { 0 }
    }

    rest = block.first
  }

  pages
}
