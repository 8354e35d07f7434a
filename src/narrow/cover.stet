// A set of up to n patterns over a sample, and the moves that take it to a neighboring set. They
// draw the same random numbers as the general version's, in the same order.
import /src/bit_tricks { each_bit }
import /src/cover { Move, max_dropped, max_refusals }
import ./carving
import ./dice { Dice }
import ./fence { Fence, lane_bits, lane_of, no_bid }
import ./merging
import ./rows { Narrow, Patterns, first_lanes, lanes_where }
import ./sample { Sample }
import ./splitting { Splitter }
import ./subset { Subset, common, is_empty, pick, size_of, union, without }

// A move may have this many patterns over the limit before it merges them.
pub const max_extra = 2

pub data Problem<w> { sample: read Sample<w>, fence: read Fence, limit: Int }

// A pattern's subsets are kept on a shelf, so that a move doesn't have to copy them. There are
// enough shelves for two covers.
pub type Shelves<w> {
  members: [Subset<w>; 64],

  // A pattern is the smallest one around its witnesses, so it can't shrink while they're its own.
  witnesses: [Subset<w>; 64],
  later: [Subset<w>; 32],  // This is scratch space for `tighten`.
  witnessed: u64,
  reserved: u64,
  splitter: Splitter<w>,
}

pub inline fn empty_shelves<w>() -> Shelves<w> {
  nothing = subset.empty<w>()
  Shelves {
    members: [nothing; 64],
    witnesses: [nothing; 64],
    later: [nothing; 32],
    witnessed: 0,
    reserved: 0,
    splitter: splitting.new_splitter<w>(),
  }
}

// Keeps this cover's shelves as they are, while moves are tried on copies of it.
pub inline fn Shelves.reserve_for<w, n>(edit self, cover: Cover<n>) { @reserved = cover.used }

pub type Cover<n> { pub readonly patterns: Patterns<n>, shelf_of: [u8; n], used: u64 }

pub inline fn of<n, w>(
  patterns: Patterns<n>,
  sample: Sample<w>,
  edit shelves: Shelves<w>,
) -> Cover<n> {
  var cover = Cover { patterns: rows.no_patterns<n>(), shelf_of: [0; n], used: 0 }
  for at in 0..patterns.size { _ = cover.push(patterns.get(at), sample, edit shelves) }
  cover
}

// Puts a pattern at a position that has no shelf, and returns its members.
inline fn Cover.put<n, w>(
  edit self,
  at: Int,
  pattern: Narrow,
  sample: Sample<w>,
  edit shelves: Shelves<w>,
) -> Subset<w> {
  shelf = (~(@used | shelves.reserved)).trailing_zeros()
  members = sample.members(pattern)
  @patterns.set(at, pattern)
  @shelf_of[at] = u8(shelf)
  @used |= u64(1) << shelf
  shelves.witnessed &= ~(u64(1) << shelf)
  shelves.members[shelf] = members
  members
}

inline fn Cover.push<n, w>(
  edit self,
  pattern: Narrow,
  sample: Sample<w>,
  edit shelves: Shelves<w>,
) -> Subset<w> {
  @patterns.size += 1
  @put(@patterns.size - 1, pattern, sample, edit shelves)
}

inline fn Cover.release<n>(edit self, at: Int) { @used &= ~(u64(1) << Int(@shelf_of[at])) }

inline fn Cover.swap_remove<n>(edit self, at: Int) {
  @release(at)
  @patterns.swap_remove(at)
  @shelf_of[at] = @shelf_of[@patterns.size]
}

inline fn Cover.uncovered<n, w>(self, pages: Subset<w>, shelves: Shelves<w>) -> Subset<w> {
  var left = pages
  for at in 0..@patterns.size { left = without(left, shelves.members[@shelf_of[at]]) }
  left
}

// Returns the number of the sample's pages that are left uncovered.
pub simd fn Cover.apply<n, w>(
  edit self,
  move: Move,
  problem: Problem<w>,
  edit shelves: Shelves<w>,
  edit dice: Dice,
) -> Size {
  match move {
    :regrow => @drop_some(edit dice)
    :carve => {
      @drop_some(edit dice)
      var left = @uncovered(problem.sample.everything, shelves)
      while @patterns.size < problem.limit {
        dense = carving.dense_pattern(left, problem.sample, problem.fence, edit dice) else break
        left = without(left, @push(dense, problem.sample, edit shelves))
      }
    }
    :remerge => {
      for _ in 0..1 + dice.below(max_extra) { @split_one(problem.sample, edit shelves, edit dice) }
      var merged = copy @patterns
      merging.merge_down(edit merged, problem.limit, problem.fence)
      while merged.size > problem.limit { merged.swap_remove(dice.below(merged.size)) }
      @replace_all(merged, problem.sample, edit shelves)
    }
  }

  @repair(problem, edit shelves, edit dice)
}

inline fn Cover.drop_some<n>(edit self, edit dice: Dice) {
  for _ in 0..min(1 + dice.below(max_dropped), @patterns.size) {
    @swap_remove(dice.below(@patterns.size))
  }
}

// There can't be more patterns than before. Those that haven't moved keep their shelves.
inline fn Cover.replace_all<n, w>(
  edit self,
  patterns: Patterns<n>,
  sample: Sample<w>,
  edit shelves: Shelves<w>,
) {
  kept = first_lanes(patterns.size)
  changed = lanes_where<n>(
    k => (patterns.firsts[k] != @patterns.firsts[k]) | (patterns.lasts[k] != @patterns.lasts[k])
  )
  each_bit((changed | ~kept) & first_lanes(@patterns.size), at => @release(at))
  each_bit(changed & kept, at => { _ = @put(at, patterns.get(at), sample, edit shelves) })
  @patterns.size = patterns.size
}

// Covers as much of the sample as it can, shrinks each pattern, and puts any spare ones to use.
// Returns the number of pages that it couldn't cover.
pub simd fn Cover.repair<n, w>(
  edit self,
  problem: Problem<w>,
  edit shelves: Shelves<w>,
  edit dice: Dice,
) -> Size {
  sample = problem.sample
  var orphans = @uncovered(sample.everything, shelves), refusals = 0
  while refusals < max_refusals and not is_empty(orphans) {
    position = pick(orphans, count => dice.below(count))
    single = Narrow.only(sample.pages[position])
    if @patterns.size < problem.limit {
      orphans = without(orphans, @push(single, sample, edit shelves))
      continue
    }

    var bids = [u32(0); n]
    size = u32(@patterns.size)
    for k in 0..n {
      gain = @patterns.get(k).merged(single).page_count() -% @patterns.get(k).page_count()
      bids[k] = if u32(k) < size { (gain <<% lane_bits) | u32(k) } else { no_bid }
    }

    bid = problem.fence.lowest_allowed(bids, @patterns, single)
    if bid == no_bid {
      refusals += 1
      orphans = without(orphans, subset.only<w>(position))
      continue
    }

    at = lane_of(bid)
    @release(at)
    orphans = without(orphans, @put(at, @patterns.get(at).merged(single), sample, edit shelves))
  }

  @tighten(sample, edit shelves)
  for _ in @patterns.size..problem.limit { @split_one(sample, edit shelves, edit dice) }
  if refusals == 0 { 0 } else { size_of(@uncovered(sample.everything, shelves)) }
}

// Shrinks each pattern in turn around the pages that no other covers, and drops it if it has none.
simd fn Cover.tighten<n, w>(edit self, sample: Sample<w>, edit shelves: Shelves<w>) {
  var later = subset.empty<w>(), earlier = subset.empty<w>(), kept = 0
  for at in reverse 0..@patterns.size {
    shelves.later[at] = later
    later = union(later, shelves.members[@shelf_of[at]])
  }

  for at in 0..@patterns.size {
    shelf = Int(@shelf_of[at])
    if kept != at {
      @patterns.set(kept, @patterns.get(at))
      @shelf_of[kept] = @shelf_of[at]
    }

    others = union(earlier, shelves.later[at])
    if (shelves.witnessed >> shelf) & 1 == 0
        or not is_empty(common(shelves.witnesses[shelf], others)) {
      own = without(shelves.members[shelf], others)
      if is_empty(own) {
        @release(kept)
        continue
      }

      tight = sample.enclose(own)
      if tight != @patterns.get(kept) {
        @release(kept)
        _ = @put(kept, tight, sample, edit shelves)
      }

      shelves.witnesses[@shelf_of[kept]] = own
      shelves.witnessed |= u64(1) << Int(@shelf_of[kept])
    }

    earlier = union(earlier, shelves.members[@shelf_of[kept]])
    kept += 1
  }

  @patterns.size = kept
}

// Splits the larger of two random patterns at the wildcard that saves the most pages.
simd fn Cover.split_one<n, w>(
  edit self,
  sample: Sample<w>,
  edit shelves: Shelves<w>,
  edit dice: Dice,
) {
  (i, j) = (dice.below(@patterns.size), dice.below(@patterns.size))
  larger = if @patterns.get(i).page_count() > @patterns.get(j).page_count() { i } else { j }
  (whole, shelf) = (@patterns.get(larger), @shelf_of[larger])
  @swap_remove(larger)
  own = @uncovered(shelves.members[shelf], shelves)
  bit = shelves.splitter.best_bit(own, sample, edit dice) else {
    _ = @push(whole, sample, edit shelves)
    return
  }

  low = sample.enclose(common(own, sample.having(bit, false)))
  high = sample.enclose(common(own, sample.having(bit, true)))
  _ = @push(low, sample, edit shelves)
  _ = @push(high, sample, edit shelves)
}
