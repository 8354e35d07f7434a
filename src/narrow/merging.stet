// Greedy merging, which prices a pattern's merge with every other at once.
import /src/bit_tricks { has_bit }
import ./fence { Fence, lane_bits, lane_of, no_bid }
import ./rows { Narrow, Patterns, first_lanes, lanes_where, least, pages_for }

part proofs/merging

const impossible = no_bid >> lane_bits
const no_partner = u8.max_value()

// This makes the same merges as the general version, in the same order. In place of a search for
// the cheapest offer at each step, it works through all those that tie at one level of cost.
pub simd fn merge_down<n>(edit patterns: Patterns<n>, limit: Int, fence: Fence) {
  claim patterns.size <= old patterns.size
  claim if fence.is_open() and (old patterns).are_valid() and limit >= 1 { patterns.size <= limit }

  spec is_free = fence.is_open() and patterns.are_valid() and limit >= 1
  if patterns.size == 0 { return }
  var span = patterns.get(0)
  for at in 0..patterns.size { span = span.merged(patterns.get(at)) }
  is_fenced = not fence.allows(span)

  var costs = [impossible; n], partners = [no_partner; 64]
  var level: u32 = 0, tied = first_lanes(patterns.size), just_merged: Int? = none
  loop {
    // With nothing in the way, each pattern has a possible offer, or is waiting to make one.
    invariant if is_free and patterns.size > limit { patterns.are_valid() and level < impossible }
    invariant if is_free and patterns.size > limit {
      every k in 0..patterns.size {
        costs[k] < impossible or (has_bit(tied, k) and partners[k] == no_partner)
      }
    }

    if just_merged is none {
      if tied == 0 {
        level = least(costs)
        tied = lanes_where<n>(k => costs[k] == level)
      }

      if level == impossible or (level > 0 and patterns.size <= limit) { return }
    }

    at = just_merged else tied.trailing_zeros()
    is_out_of_turn = just_merged.take() is not none
    tied &= ~(u64(1) << at)
    var partner = Int(partners[at])
    if partner == no_partner {
      bid = best_bid(patterns, at, is_fenced, fence)
      cost = bid >> lane_bits
      partner = lane_of(bid)
      (costs[at], partners[at]) = (cost, u8(partner))
      if cost > level { continue }
      if cost > 0 and patterns.size <= limit { return }
      if cost == level and is_out_of_turn {
        tied |= u64(1) << at
        continue
      }
    }

    patterns.set(at, patterns.get(at).merged(patterns.get(partner)))
    patterns.swap_remove(partner)

    // The last pattern has moved into the gap.
    last = patterns.size
    partners[at] = no_partner
    (costs[partner], partners[partner]) = (costs[last], partners[last])
    costs[last] = impossible
    tied = moved_bit(tied, last, partner)
    (grown, gap, moved) = (u8(at), u8(partner), u8(last))
    for k in 0..64 {
      other = partners[k]
      partners[k] = if (other == grown) | (other == gap) {
        no_partner
      } else if other == moved {
        gap
      } else {
        other
      }
    }

    // The new pattern's offer counts as 0 until it's worked out, so it goes before any higher
    // level.
    merged_at = if at == last { partner } else { at }
    if level == 0 { tied |= u64(1) << merged_at } else { just_merged = merged_at }
  }
}

// Moves the last lane's bit into the gap.
inline fn moved_bit(lanes: u64, last: Int, gap: Int) -> u64 {
  claim every k in 0..last {
    if has_bit(lanes, if k == gap { last } else { k }) { has_bit(result, k) }
  }

  ((lanes & ~(u64(1) << gap)) | ((lanes >> last) << gap)) & first_lanes(last)
}

inline fn best_bid<n>(patterns: Patterns<n>, at: Int, is_fenced: Bool, fence: Fence) -> u32 {
  claim if not is_fenced and patterns.are_valid() and patterns.size >= 2 {
    result >> lane_bits < impossible
  }

  (own, own_lane, size) = (patterns.get(at), u32(at), u32(patterns.size))
  var bids = [u32(0); n]
  for k in 0..n {
    bid = (added_pages(own, patterns.get(k)) <<% lane_bits) | u32(k)
    bids[k] = if (u32(k) < size) & (u32(k) != own_lane) { bid } else { no_bid }
  }

  spec other = if at == 0 { 1 } else { 0 }
  prove if patterns.are_valid() and patterns.size >= 2 { bids[other] >> lane_bits < impossible }
  if is_fenced { fence.lowest_allowed(bids, patterns, own) } else { least(bids) }
}

// The sum is never negative, though it may be on the way.
inline fn added_pages(a: Narrow, b: Narrow) -> u32 {
  claim if a.is_valid() and b.is_valid() { result <= rows.narrow_pages }

  proof if a.is_valid() and b.is_valid() { merge_is_no_smaller(a, b) }
  in_both = if a.overlaps(b) { pages_for(a.wildcards() & b.wildcards()) } else { 0 }
  a.merged(b).page_count() -% a.page_count() -% b.page_count() +% in_both
}
