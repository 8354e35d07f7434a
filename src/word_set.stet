// The failing words of memory. Each takes about two bytes, however often it's listed.
import masks
import sorted/numbers
import ./page_set { PageSet }
import ./pattern { offset_bits }

// An address is the number of a 512 KiB region, then that of a word in it, and then a byte's.
pub const byte_bits = 3
pub const region_bits = byte_bits + 16

const page_shift = offset_bits - byte_bits  // This turns a word into one of its region's 128 pages.

pub fn address_of(region: u64, word: u16) -> u64 {
  (region << region_bits) | (u64(word) << byte_bits)
}

// Some addresses, in the form that's quickest to add to a set.
pub type Batch {
  words: List<u16>,
  regions: List<(u64, Size)>,  // Each has the end of its words, which are in rising order.
  highest: u64,
}

pub simd fn Batch.new(addresses: [u64]) -> Batch {
  var out_of_order = 0
  for at in 1..addresses.size {
    out_of_order |= Int(addresses[at - 1] >> byte_bits >= addresses[at] >> byte_bits)
  }

  if out_of_order == 0 { return rising_batch(addresses) }

  var rising = copy addresses
  numbers.sort_u64s(edit rising)
  highest = rising[rising.size - 1]
  rising.dedup_by(address => address >> byte_bits)
  Batch { ..rising_batch(rising), highest }
}

simd fn rising_batch(addresses: [u64]) -> Batch {
  var regions = List<(u64, Size)>(), at: Size = 0
  while at < addresses.size {
    region = addresses[at] >> region_bits
    while at + 32 <= addresses.size {
      count = masks.bitmask_x32(k => addresses[at + k] >> region_bits == region).count_ones()
      at += count
      if count < 32 { break }
    }

    while at < addresses.size and addresses[at] >> region_bits == region { at += 1 }
    regions.push((region, at))
  }

  words = addresses.map(address => u16.wrap(address >> byte_bits))
  Batch { words, regions, highest: addresses.last() else 0 }
}

// A region's words are in rising order, and the last is repeated to fill whole rows of this size.
const row_size = 32

pub type WordSet {
  pub readonly regions: Map<u64, List<u16>>,
  pub readonly highest: u64,  // This is the highest address that was added, or 0 if none was.
}

pub fn WordSet.new(addresses: [u64]) -> WordSet {
  var set = WordSet { regions: Map(), highest: 0 }
  set.add(Batch(addresses))
  set
}

pub simd fn WordSet.add(edit self, batch: Batch) {
  @highest = max(@highest, batch.highest)
  var start: Size = 0, unknown = List<u16>()
  for (region, end) in batch.regions {
    words = batch.words[start..end]
    start = end
    edit known = @regions.get_or_insert(region, [])
    if known.is_empty() {
      insert(edit known, words)
    } else {
      find_unknown(known, words, edit unknown)
      if not unknown.is_empty() { insert(edit known, unknown) }
    }
  }
}

// After a tester's first pass, nearly all words are known, so most of the time is spent here.
inline fn find_unknown(known: [u16], words: [u16], edit unknown: List<u16>) {
  unknown.clear()
  var at: Size = 0
  for start in 0..known.size / row_size {
    var row = [u16(0); row_size]
    for k in 0..row_size { row[k] = known[start * row_size + k] }
    last = known[start * row_size + row_size - 1]
    while at < words.size and words[at] <= last {
      word = words[at]
      if masks.bitmask_x32(k => row[k] == word) == 0 { unknown.push(word) }
      at += 1
    }
  }

  if at < words.size { unknown.extend(words[at..]) }
}

fn insert(edit known: List<u16>, unknown: [u16]) {
  var end = known.size
  while end > 1 and known[end - 1] == known[end - 2] { end -= 1 }

  count = end + unknown.size
  known.reserve_exact(count.round_up(row_size) - known.size)
  known.grow_to(count.round_up(row_size), 0)

  // Merging from the back moves each known word at most once.
  var left = unknown.size
  while left > 0 and end > 0 {
    word = unknown[left - 1]
    place = known[..end].partition_point(other => other < word)
    known.copy_items(place, place + left, end - place)
    (end, left) = (place, left - 1)
    known[end + left] = word
  }

  known[..left].copy_from(unknown[..left])
  known[count..].fill(known[count - 1])
}

// Returns the pages that have any of the words.
pub simd fn WordSet.pages(self) -> PageSet {
  var pages = PageSet([])
  for region in @regions.keys().sorted() {
    var low: u64 = 0, high: u64 = 0
    for word in @regions[region] {
      page = u64(word) >> page_shift
      flag = u64(1) << Int(page % 64)
      low |= if page < 64 { flag } else { 0 }
      high |= if page < 64 { 0 } else { flag }
    }

    if low != 0 { pages.add(2 * region, low) }
    if high != 0 { pages.add(2 * region + 1, high) }
  }

  pages
}
