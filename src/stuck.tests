import random
import ./helpers { entry }
import ./memory_map { Entry, MemoryMap }

fn likely_in(failures: [u64], last_address: u64?) -> List<StuckBit> {
  likely_bits(WordSet(failures), if last_address is some(last) { :up_to(last) } else { :unbounded })
}

fn scattered(count: Size, end: Int) -> List<u64> {
  var rng = random.new(count)
  List.filled_by(count, _ => u64(rng.below(end / 8) * 8))
}

test "it names a bit that's stuck at either value, from the lowest to the highest" {
  (bit, value) = (each(3, 11, 12, 24, 31), u64(each(0, 1)))
  failures = scattered(200, 1 << 32).map(address => (address & ~(u64(1) << bit)) | (value << bit))
  expect likely_in(failures, 0xffff_ffff) == [StuckBit { bit, value }]
}

test "a few unrelated failures don't hide stuck bits" {
  failures = scattered(500, 1 << 32).map(address => (address | 0x2_0000) & ~0x40)
  expect likely_in(failures + scattered(10, 1 << 32), none)
    == [StuckBit { bit: 6, value: 0 }, StuckBit { bit: 17, value: 1 }]
}

test "random failures have none, even if little of the memory has its top bit set" {
  expect likely_in(scattered(each(0, 1, 20, 3000), each(1 << 32, 0x1_0800_0000)), none) == []
}

test "one bad row, or one address that keeps failing, has none" {
  expect likely_in(List.filled_by(1024, i => u64(0x7654_2000 + 8 * i)), 0xffff_ffff) == []
  expect likely_in(List.filled(100, u64(0x1238)), 0xffff_ffff) == []
}

test "it takes 16 blocks, of which 95% agree" {
  odd_words = List.filled_by(19, i => u64(16 * i + 8))
  expect likely_in(odd_words[..15], none) == []
  expect likely_in(odd_words[..16], none) == [StuckBit { bit: 3, value: 1 }]
  expect likely_in(odd_words[..18] + [0], none) == []
  expect likely_in(odd_words + [0], none) == [StuckBit { bit: 3, value: 1 }]
}

test "one failure inside a cache line or a page puts its bits back in the vote" {
  pages = scattered(200, 1 << 32).map(address => address & ~0xfff)
  (offset, lowest) = each((0, 12), (7, 12), (0x40, 6), (0x800, 6), (8, 3), (0x20, 3))
  other = u64(each(0, 0x7654_3000, 0xffff_f000) + offset)
  expect likely_in(pages + [other], 0xffff_ffff)
    == List.filled_by(12 - lowest, k => StuckBit { bit: lowest + k, value: 0 })
}

test "a tester that reports words, cache lines or pages gets just the stuck bits that it can see" (
  seed: u16,
) {
  var rng = random.new(seed), faulty = List<StuckBit>()
  for _ in 0..rng.below(3) {
    bit = rng.between(3, 16)
    if not faulty.any(other => other.bit == bit) {
      faulty.push(StuckBit { bit, value: u64(rng.below(2)) })
    }
  }

  unit_bits = each(3, 6, 12)
  reported = List.filled_by(rng.between(100, 300), _ => {
    var address = rng.next() >> 32
    for fault in faulty {
      address = (address & ~(u64(1) << fault.bit)) | (fault.value << fault.bit)
    }

    (address >> unit_bits) << unit_bits
  })

  expect likely_in(reported, 0xffff_ffff)
    == faulty.filter(fault => fault.bit >= unit_bits).sorted_by(fault => fault.bit)
}

// Counts the failing blocks in which the bit is 0, and those in which it's 1.
fn plain_votes(sorted: [u64], bit: Int, has_memory: fn(u64, u64) -> Bool) -> [Int; 2] {
  block_size = u64(1) << min(bit, max_block_bits)
  var votes = [0, 0], previous: u64? = none
  for address in sorted {
    block = address & ~(block_size - 1)
    if previous == block { continue }
    previous = block

    // If flipping the bit would lead out of memory, it had no choice.
    flipped = block ^ (u64(1) << bit)
    if has_memory(flipped, flipped + (block_size - 1)) { votes[Int((block >> bit) & 1)] += 1 }
  }

  votes
}

test "the votes are those of a plain count over the addresses" (seed: u16) {
  var rng = random.new(seed)
  wildcards = (rng.next() | rng.next()) >> rng.between(38, 56)
  base = rng.next() >> rng.below(64)
  failures = List.filled_by(rng.below(300), _ => base ^ (rng.next() & wildcards)).sorted()
  last = (failures.last() else 0) | (rng.next() >> rng.between(32, 63))
  votes = all_votes(WordSet(failures), :up_to(last))
  for bit in lowest_bit..last.bit_width() {
    expect votes[bit] == plain_votes(failures, bit, (first, _) => first <= last)
  }
}

fn likely_with(failures: [u64], entries: [Entry]) -> List<StuckBit> {
  likely_bits(WordSet(failures), Memory.mapped(MemoryMap(entries)))
}

test "a hole gets no healthy bit named, and hides no stuck one" {
  failures = scattered(200, 1 << 32).map(address => address + (address & (1 << 31)))
  ram = [entry(0, 0x7fff_ffff, :usable), entry(0x1_0000_0000, 0x1_7fff_ffff, :usable)]
  expect likely_in(failures, 0x1_7fff_ffff) == [StuckBit { bit: 31, value: 0 }]
  expect likely_with(failures, ram) == []
  expect likely_with(failures, ram + [entry(0x8000_0000, 0xffff_ffff, :reserved)]) == []
  expect likely_with(failures.map(address => address | (1 << 32)), ram)
    == [StuckBit { bit: 32, value: 1 }]
}

test "with a map, the votes are those of a plain count too" (seed: u16) {
  var rng = random.new(seed)
  shift = rng.between(30, 50)
  base = rng.next() >> rng.below(64)
  entries = List.filled_by(rng.between(1, 5), _ => {
    first = (base ^ (rng.next() >> shift)) & ~0xfff
    entry(first, first | (rng.next() >> (shift + rng.below(8))) | 0xfff, :usable)
  })

  failures = List.filled_by(rng.below(60), _ => base ^ (rng.next() >> shift)).sorted()
  votes = all_votes(WordSet(failures), :mapped(MemoryMap(entries)))
  for bit in lowest_bit..64 {
    expect votes[bit] == plain_votes(failures, bit, (first, last) => {
      entries.any(given => given.range.first <= last and first <= given.range.last)
    })
  }
}
