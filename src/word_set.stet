// The failing words of memory. Each takes about two bytes, however often it's listed.
import masks
import sorted/numbers
import ./bit_tricks { each_bit, has_bit }
import ./page_set { PageSet }
import ./pattern { offset_bits }

part proofs/word_set

// An address is the number of a 512 KiB region, then that of a word in it, and then a byte's.
pub const byte_bits = 3
pub const region_bits = byte_bits + 16
const all_regions = 1 << (64 - region_bits)

const page_shift = offset_bits - byte_bits  // This turns a word into one of its region's 128 pages.

pub fn address_of(region: u64, word: u16) -> u64 {
  (region << region_bits) | (u64(word) << byte_bits)
}

spec fn region_of(address: u64) -> u64 { address >> region_bits }

spec fn word_of(address: u64) -> u16 { u16.wrap(address >> byte_bits) }

// Says whether any of the addresses is in the same 8-byte word as this one.
pub spec fn lists_word(addresses: [u64], address: u64) -> Bool {
  any listed in addresses { listed >> byte_bits == address >> byte_bits }
}

// Some addresses, in the form that's quickest to add to a set.
pub type Batch {
  words: List<u16>,  // A spare row follows the last, so that a row can be read from anywhere.
  regions: List<(u64, Size)>,  // Each has the end of its words, which are in rising order.
  highest: u64,
  addresses: ProofOnly<List<u64>>,  // The words and regions are those of these addresses.
}
  claim @words.size == @addresses.size + row_size
  claim every k, address in @addresses { @words[k] == word_of(address) }
  claim are_runs(@regions, @addresses) and run_start(@regions, @regions.size) == @addresses.size

pub spec fn Batch.has(self, address: u64) -> Bool { lists_word(@addresses, address) }

spec fn run_start(regions: [(u64, Size)], run: Int) -> Int {
  if 0 < run <= regions.size { regions[run - 1].1 } else { 0 }
}

// Each region is that of all the addresses from the previous end to its own.
spec fn are_runs(regions: [(u64, Size)], addresses: [u64]) -> Bool {
  every run in 0..regions.size {
    run_start(regions, run) < regions[run].1 <= addresses.size
      and every k in run_start(regions, run)..regions[run].1 {
        region_of(addresses[k]) == regions[run].0
      }
  }
}

pub simd fn Batch.new(addresses: [u64]) -> Batch {
  claim every address: u64 { result.has(address) == lists_word(addresses, address) }

  var out_of_order = 0
  for at in 1..addresses.size {
    out_of_order |= Int(addresses[at - 1] >> byte_bits >= addresses[at] >> byte_bits)
  }

  if out_of_order == 0 { return rising_batch(addresses) }

  var rising = copy addresses
  numbers.sort_u64s(edit rising)
  highest = rising[rising.size - 1]
  rising.dedup_by(address => address >> byte_bits)
  Batch { ..rising_batch(rising), highest }
}

simd fn rising_batch(addresses: [u64]) -> Batch {
  claim result.addresses == addresses

  var regions = List<(u64, Size)>()
  var words = List<u16>.filled(addresses.size + row_size, 0)
  var at: Size = 0
  while at + 32 < addresses.size {
    invariant every k in 0..at { words[k] == word_of(addresses[k]) }

    // The run that `at` is in stays open.
    invariant has_runs_before(regions, addresses, at)

    var changes = [u16(0); 32]
    for k in 0..32 { words[at + k] = u16.wrap(addresses[at + k] >> byte_bits) }
    for k in 0..32 {
      changes[k] = region_change(addresses[at + k], addresses[at + k + 1])
    }

    end_runs(edit regions, addresses, at, masks.bitmask_x32(k => changes[k] != 0))
    at += 32
  }

  for k in at..addresses.size {
    invariant has_runs_before(regions, addresses, k)

    words[k] = u16.wrap(addresses[k] >> byte_bits)
    region = addresses[k] >> region_bits
    if k + 1 == addresses.size or addresses[k + 1] >> region_bits != region {
      regions.push((region, k + 1))
    }
  }

  Batch { words, regions, highest: addresses.last() else 0, addresses: proof_only(addresses) }
}

inline fn region_change(address: u64, next: u64) -> u16 {
  claim (result != 0) == (region_of(address) != region_of(next))

  u16(min((address ^ next) >> region_bits, 1))
}

// Lists the runs that end among 32 addresses. `ends` has a bit for the last address of each.
inline fn end_runs(edit regions: List<(u64, Size)>, addresses: [u64], at: Size, ends: u64) {
  proved require at + 32 < addresses.size, has_runs_before(regions, addresses, at)
  proved require every k in 0..64 {
    has_bit(ends, k)
      == (k < 32 and region_of(addresses[at + k]) != region_of(addresses[at + k + 1]))
  }

  claim has_runs_before(regions, addresses, at + 32)

  var rest = ends
  spec var done = 0
  while rest != 0 {
    invariant 0 <= done <= 32 and has_runs_before(regions, addresses, at + done)
    invariant every k in 0..64 { has_bit(rest, k) == (k >= done and has_bit(ends, k)) }

    k = rest.trailing_zeros()
    prove every i in done..k + 1 {
      region_of(addresses[at + i]) == region_of(addresses[at + done])
    }

    regions.push((addresses[at + k] >> region_bits, at + k + 1))
    rest &= rest - 1
    spec done = k + 1
  }

  prove every i in done..33 {
    region_of(addresses[at + i]) == region_of(addresses[at + done])
  }
}

// A region's words are in rising order, and the last is repeated to fill whole rows of this size.
const row_size = 32

pub type WordSet {
  pub readonly regions: Map<u64, List<u16>>,
  pub readonly highest: u64,  // This is the highest address that was added, or 0 if none was.
}
  claim every region, _ in @regions { region < all_regions }

pub spec fn WordSet.has(self, address: u64) -> Bool {
  @regions.get(region_of(address)) is some(words) and words.has(word_of(address))
}

pub fn WordSet.new(addresses: [u64]) -> WordSet {
  claim every address: u64 { result.has(address) == lists_word(addresses, address) }

  var set = WordSet { regions: Map(), highest: 0 }
  set.add(Batch(addresses))
  set
}

const prefetch_distance = 4  // This is in regions.

pub simd fn WordSet.add(edit self, batch: Batch) {
  claim every address: u64 {
    @has(address) == ((old self).has(address) or batch.has(address))
  }

  @highest = max(@highest, batch.highest)
  var start: Size = 0, at = 0, unknown = List<u16>()
  for run, (region, end) in batch.regions {
    invariant start == run_start(batch.regions, run) and start <= batch.addresses.size
    invariant every address: u64 {
      @has(address) == ((old self).has(address) or lists_word(batch.addresses[..start], address))
    }

    spec before = self

    // Each pass lists the regions in the same order, which usually saves looking this one up.
    if not (at < @regions.size and @regions.key_at(at) == region) {
      at = @regions.position_or_insert(region, [])
    }

    if at + prefetch_distance < @regions.size {
      coming = @regions.value_at(at + prefetch_distance)
      for row in 0..3 { coming.prefetch(row * row_size) }
    }

    edit known = @regions.value_at(at)
    find_unknown(known, batch.words, start, end, edit unknown)
    if not unknown.is_empty() { insert(edit known, unknown) }
    prove every other: u64 {
      if other != region { @regions.get(other) == before.regions.get(other) }
    }

    prove every word: u16 {
      @regions[region].has(word)
        == ((before.regions.get(region) is some(had) and had.has(word))
          or batch.words[start..end].has(word))
    }

    proof one_more_run(batch, run)
    (start, at) = (end, at + 1)
  }
}

// After a tester's first pass, nearly all words are known, so most of the time is spent here. It
// looks for a row of words in a row of known ones, by a binary search in each lane.
inline fn find_unknown(
  known: [u16],
  words: [u16],
  start: Size,
  end: Size,
  edit unknown: List<u16>,
) {
  proved require start <= end, end + row_size <= words.size
  claim every word in unknown { words[start..end].has(word) }
  claim every k in start..end { known.has(words[k]) or unknown.has(words[k]) }

  unknown.clear()
  var at = start, from: Size = 0
  while from + row_size <= known.size {
    invariant start <= at <= end
    invariant every k in start..at { known.has(words[k]) or unknown.has(words[k]) }

    var row = [u16(0); row_size], sought = [u16(0); row_size], places = [u16(0); row_size]
    for k in 0..row_size { row[k] = known[from + k] }
    ahead = words[at..at + row_size]
    for k in 0..row_size { sought[k] = ahead[k] }
    last = known[from + row_size - 1]
    count = min((~u64(masks.bitmask_x32(k => sought[k] <= last))).trailing_zeros(), end - at)

    advance(edit places, 16, row, sought)
    advance(edit places, 8, row, sought)
    advance(edit places, 4, row, sought)
    advance(edit places, 2, row, sought)
    advance(edit places, 1, row, sought)

    // A word only counts as known if it's found, so even a wrong search can't drop one.
    absent = u64(masks.bitmask_x32(k => row[places[k] % row_size] != sought[k]))
    push_chosen(edit unknown, ahead, absent, count)

    at += count
    if count < row_size or words[at] > last { from += row_size }
  }

  if at < end { unknown.extend(words[at..end]) }
}

// Pushes those of the first `count` words that have a bit in `chosen`.
inline fn push_chosen(edit list: List<u16>, words: [u16], chosen: u64, count: Int) {
  proved require 0 <= count <= words.size, count < 64
  claim every word in old list { list.has(word) }
  claim every k in 0..count {
    if has_bit(chosen, k) { list.has(words[k]) }
  }

  claim every word in list { (old list).has(word) or words[..count].has(word) }

  var rest = chosen & ((u64(1) << count) - 1)
  while rest != 0 {
    invariant rest >> count == 0
    invariant every k in 0..count {
      if has_bit(chosen, k) { has_bit(rest, k) or list.has(words[k]) }
    }

    list.push(words[rest.trailing_zeros()])
    rest &= rest - 1
  }
}

type Row = [u16; row_size]

inline fn advance(edit places: Row, step: u16, row: Row, sought: Row) {
  for k in 0..row_size {
    places[k] = if row[(places[k] | (step - 1)) % row_size] < sought[k] {
      places[k] | step
    } else {
      places[k]
    }
  }
}

fn insert(edit known: List<u16>, unknown: [u16]) {
  claim every word: u16 {
    known.has(word) == ((old known).has(word) or unknown.has(word))
  }

  var end = known.size
  while end > 1 and known[end - 1] == known[end - 2] { end -= 1 }

  count = end + unknown.size
  known.reserve_exact(count.round_up(row_size) - known.size)
  known.grow_to(count.round_up(row_size), 0)

  // Merging from the back moves each known word at most once.
  var left = unknown.size
  while left > 0 and end > 0 {
    invariant every word: u16 {
      (known[..end].has(word) or unknown[..left].has(word) or known[end + left..count].has(word))
        == ((old known).has(word) or unknown.has(word))
    }

    spec before = known
    spec (old_end, old_left) = (end, left)
    word = unknown[left - 1]
    place = known[..end].partition_point(other => other < word)
    known.copy_items(place, place + left, end - place)
    (end, left) = (place, left - 1)
    known[end + left] = word
    prove known[end + left..count]
      == [word] + before[end..old_end] + before[old_end + old_left..count]
  }

  known[..left].copy_from(unknown[..left])
  known[count..].fill(known[count - 1])
}

// Says whether each word is the first of a block of 2^`bits` bytes.
pub fn WordSet.is_aligned(self, bits: Int) -> Bool {
  require byte_bits <= bits <= offset_bits
  claim result or any address: u64 { @has(address) and address % (1 << bits) >= 8 }

  low_bits = (u16(1) << (bits - byte_bits)) - 1
  for region, words in @regions {
    if words.first_where(word => word & low_bits != 0) is some(word) {
      spec address = address_of(region, word)
      prove region_of(address) == region and word_of(address) == word
      prove @has(address) and address % (1 << bits) >= 8
      return false
    }
  }

  true
}

// Returns the pages that have any of the words.
pub simd fn WordSet.pages(self) -> PageSet {
  claim every page: u64 { result.has(page) == @has_page(page) }

  var pages = PageSet([])
  regions = @regions.keys().sorted()
  for at, region in regions {
    invariant every page: u64 {
      pages.has(page) == (regions[..at].has(page / 128) and @has_page(page))
    }

    (low, high) = page_flags(@regions[region])
    if low != 0 { pages.add(2 * region, low) }
    if high != 0 { pages.add(2 * region + 1, high) }
  }

  pages
}

pub spec fn WordSet.has_page(self, page: u64) -> Bool {
  @regions.get(page / 128) is some(words) and is_touched(words, page % 128)
}

pub proof fn same_pages(set: WordSet, addresses: [u64]) {
  require every address: u64 { set.has(address) == lists_word(addresses, address) }
  claim every page: u64 {
    set.has_page(page) == any address in addresses { address / 4096 == page }
  } by {
    if set.regions.get(page / 128) is some(words)
        and words.first_where(word => word >> page_shift == page % 128) is some(word) {
      address = u64(((page / 128) << region_bits) + (word << byte_bits))
      prove region_of(address) == page / 128 and word_of(address) == word and address / 4096 == page
    }
  }
}

spec fn is_touched(words: [u16], page: Int) -> Bool {
  any word in words { word >> page_shift == page }
}

// Returns a bit for each of a region's first 64 pages that has any of the words, and for its
// last 64.
inline fn page_flags(words: [u16]) -> (u64, u64) {
  claim every k in 0..64 { has_bit(result.0, k) == is_touched(words, k) }
  claim every k in 0..64 { has_bit(result.1, k) == is_touched(words, 64 + k) }

  var low: u64 = 0, high: u64 = 0
  for word in words {
    page = u64(word) >> page_shift
    flag = u64(1) << Int(page % 64)
    low |= if page < 64 { flag } else { 0 }
    high |= if page < 64 { 0 } else { flag }
  }

  (low, high)
}
