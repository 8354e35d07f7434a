// Looks for address bits that have the same value in nearly all failures.
//
// The failures in one bad row agree on all their high bits too, so it isn't failures that vote.
// Each block of memory that has any gets one vote.

pub data StuckBit { bit: Int, value: u64 }

// Testers report whole 8-byte words, so the bits below this one say nothing.
const lowest_bit = 3

// A bit's blocks are the runs of addresses over which it doesn't change. Those are cut to 16 MiB,
// so that even the highest bits have enough voters.
const max_block_bits = 24

// With these, fewer than one in 20,000 healthy bits is named if the failures are random.
const min_votes = 16
const min_percent = 95

// Memory is taken to end at the highest failure, unless `last_address` is known.
pub fn likely_bits(failures: [u64], last_address: u64?) -> List<StuckBit> {
  sorted = failures.sorted()
  last = last_address else sorted.last() else return []

  var found = List<StuckBit>()
  for bit in lowest_bit..last.bit_width() {
    votes = count_votes(sorted, bit, last)
    total = votes[0] + votes[1]
    for value, count in votes {
      if total >= min_votes and 100 * count >= min_percent * total {
        found.push(StuckBit { bit, value: u64(value) })
      }
    }
  }

  found
}

// Counts the failing blocks in which the bit is 0, and those in which it's 1.
fn count_votes(sorted: [u64], bit: Int, last_address: u64) -> [Int; 2] {
  block_size = u64(1) << min(bit, max_block_bits)
  var votes = [0, 0], previous: u64? = none
  for address in sorted {
    block = address & ~(block_size - 1)
    if previous == block { continue }
    previous = block

    // If flipping the bit would lead out of memory, it had no choice.
    if block ^ (u64(1) << bit) <= last_address { votes[Int((block >> bit) & 1)] += 1 }
  }

  votes
}
