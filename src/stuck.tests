import random

fn scattered(count: Size, end: Int) -> List<u64> {
  var rng = random.new(count)
  List.filled_by(count, _ => u64(rng.below(end / 8) * 8))
}

test "it names a bit that's stuck at either value, from the lowest to the highest" {
  (bit, value) = (each(3, 11, 12, 24, 31), u64(each(0, 1)))
  failures = scattered(200, 1 << 32).map(address => (address & ~(u64(1) << bit)) | (value << bit))
  expect likely_bits(failures, 0xffff_ffff) == [StuckBit { bit, value }]
}

test "a few unrelated failures don't hide stuck bits" {
  failures = scattered(500, 1 << 32).map(address => (address | 0x2_0000) & ~0x40)
  expect likely_bits(failures + scattered(10, 1 << 32), none)
    == [StuckBit { bit: 6, value: 0 }, StuckBit { bit: 17, value: 1 }]
}

test "random failures have none, even if little of the memory has its top bit set" {
  expect likely_bits(scattered(each(0, 1, 20, 3000), each(1 << 32, 0x1_0800_0000)), none) == []
}

test "one bad row, or one address that keeps failing, has none" {
  expect likely_bits(List.filled_by(1024, i => u64(0x7654_2000 + 8 * i)), 0xffff_ffff) == []
  expect likely_bits(List.filled(100, u64(0x1238)), 0xffff_ffff) == []
}

test "it takes 16 blocks, of which 95% agree" {
  odd_words = List.filled_by(19, i => u64(16 * i + 8))
  expect likely_bits(odd_words[..15], none) == []
  expect likely_bits(odd_words[..16], none) == [StuckBit { bit: 3, value: 1 }]
  expect likely_bits(odd_words[..18] + [0], none) == []
  expect likely_bits(odd_words + [0], none) == [StuckBit { bit: 3, value: 1 }]
}
