// Looks for address bits that have the same value in nearly all failures.
//
// The failures in one bad row agree on all their high bits too, so it isn't failures that vote.
// Each block of memory that has any gets one vote.
import masks
import ./counting
import ./memory { Memory }
import ./pattern { Pattern, offset_bits, page_of }
import ./word_set { WordSet, address_of, byte_bits, region_bits }

pub data StuckBit { bit: Int, value: u64 }

// Testers report whole 8-byte words, so the bits below this one say nothing.
const lowest_bit = 3

// Some only report 64-byte cache lines, or pages.
const cache_line_bits = 6

// A bit's blocks are the runs of addresses over which it doesn't change. Those are cut to 16 MiB,
// so that even the highest bits have enough voters.
const max_block_bits = 24

// With these, fewer than one in 20,000 healthy bits is named if the failures are random.
const min_votes = 16
const min_percent = 95

// The number of blocks in which a bit is 0, and the number in which it's 1.
type Votes = [Int; 2]

const word_bits = region_bits - byte_bits

// Words are counted about this many at a time.
const batch_size = 2048

// Memory is taken to end at the highest failure, unless more is known.
pub fn likely_bits(failures: WordSet, described: Memory) -> List<StuckBit> {
  // If the tester may only report cache lines or pages, no bit within one is blamed.
  claim every named in result {
    (named.bit >= 6 or any address: u64 { failures.has(address) and address % 64 >= 8 })
      and (named.bit >= 12 or any address: u64 { failures.has(address) and address % 4096 >= 8 })
  }

  memory = if described is :unbounded { Memory.up_to(failures.highest) } else { described }
  votes = all_votes(failures, memory)

  var found = List<StuckBit>()
  for bit in lowest_reported_bit(failures)..address_bits(memory) {
    total = votes[bit][0] + votes[bit][1]
    for value, count in votes[bit] {
      if total >= min_votes and 100 * count >= min_percent * total {
        found.push(StuckBit { bit, value: u64(value) })
      }
    }
  }

  found
}

// No block has a say on any higher bit.
fn address_bits(memory: Memory) -> Int {
  match memory {
    :up_to(last_address) => last_address.bit_width()
    :unbounded | :mapped(_) => 64
  }
}

fn lowest_reported_bit(failures: WordSet) -> Int {
  if failures.is_aligned(offset_bits) { return offset_bits }
  if failures.is_aligned(cache_line_bits) { cache_line_bits } else { lowest_bit }
}

simd fn all_votes(failures: WordSet, memory: Memory) -> [Votes; 64] {
  var votes = [[0, 0]; 64], words = List<u16>(), previous = List<u16>()
  for region, own in failures.regions {
    // Only here can flipping one of a word's bits lead out of memory.
    if not is_well_inside(region, memory) {
      addresses = own.map(word => address_of(region, word))
      for bit in lowest_bit..region_bits { add_votes(edit votes[bit], addresses, bit, memory) }

      continue
    }

    words.extend(own)
    previous.push(~own[0])  // A region's first word starts a block for every bit.
    previous.extend(own[..own.size - 1])
    if words.size >= batch_size {
      add_word_votes(edit votes, words, previous)
      words.clear()
      previous.clear()
    }
  }

  add_word_votes(edit votes, words, previous)
  starts = failures.regions.map((region, _) => address_of(region, 0)).sorted()
  for bit in region_bits..address_bits(memory) { add_votes(edit votes[bit], starts, bit, memory) }

  votes
}

// A word starts one of a bit's blocks if it differs from the previous word there or higher up.
simd fn add_word_votes(edit votes: [Votes; 64], words: [u16], previous: [u16]) {
  require previous.size == words.size, words.size % 32 == 0

  for bit in 0..word_bits {
    flag = u16(1) << bit
    var total = 0, ones = 0, at: Size = 0
    while at + 32 <= words.size {
      voters = masks.bitmask_x32(k => words[at + k] ^ previous[at + k] >= flag)
      total += voters.count_ones()
      ones += (voters & masks.bitmask_x32(k => words[at + k] & flag != 0)).count_ones()
      at += 32
    }

    votes[byte_bits + bit][0] += total - ones
    votes[byte_bits + bit][1] += ones
  }
}

fn add_votes(edit votes: Votes, sorted: [u64], bit: Int, memory: Memory) {
  block_size = u64(1) << min(bit, max_block_bits)
  var previous: u64? = none
  for address in sorted {
    block = address & ~(block_size - 1)
    if previous == block { continue }
    previous = block

    // If flipping the bit would lead out of memory, it had no choice.
    if is_in_memory(block ^ (u64(1) << bit), block_size, memory) {
      votes[Int((block >> bit) & 1)] += 1
    }
  }
}

// Says whether any of a block's addresses is in memory. With a map, that's in a usable page.
inline fn is_in_memory(block: u64, size: u64, memory: Memory) -> Bool {
  match memory {
    :unbounded => true
    :up_to(last_address) => block <= last_address
    :mapped(map) => not map.usable.reached_by(pages_of(block, size)).is_empty()
  }
}

// If this is true, each of the region's addresses is in memory.
inline fn is_well_inside(region: u64, memory: Memory) -> Bool {
  match memory {
    :unbounded => true
    :up_to(last_address) => region < last_address >> region_bits
    :mapped(_) => {
      pages = pages_of(address_of(region, 0), 1 << region_bits)
      counting.usable_pages(pages, memory) == pages.page_count()
    }
  }
}

fn pages_of(block: u64, size: u64) -> Pattern {
  Pattern { first: page_of(block), last: page_of(block | (size - 1)) }
}
