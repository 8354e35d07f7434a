import random { Rng }
import ./essential { Essential, PageRange }
import ./memory { Memory }
import ./memory_map { AddressRange, Entry, Kind }
import ./pattern { Page, Pattern }

// Reads a pattern that's drawn in binary, with an x for each wildcard, as in "10x1".
pub fn drawn(bits: Str) -> Pattern {
  Pattern { first: binary(bits.replace("x", "0")), last: binary(bits.replace("x", "1")) }
}

fn binary(digits: Str) -> Page {
  u64(digits.parse_digits(2) else panic("not a drawn pattern"))
}

// Makes a pattern within the first 256 pages from any two generated bytes.
pub fn small_pattern(ends: (u8, u8)) -> Pattern {
  Pattern { first: ends.0 & ends.1, last: ends.0 | ends.1 }
}

// Says whether the startup code would avoid an address, going by the two numbers that are printed.
pub fn is_masked(patterns: [Pattern], address: u64) -> Bool {
  patterns.any(pattern => address & pattern.mask() == pattern.address())
}

// Lists the pages below `end` that are masked, by trying each in turn.
pub fn masked_pages(patterns: [Pattern], end: Size = 256) -> List<Page> {
  List.filled_by(end, page => Page(page)).filter(page => is_masked(patterns, page * 4096))
}

// Makes a range of up to 8 pages from any two generated bytes.
pub fn small_range(shape: (u8, u8)) -> PageRange {
  PageRange { first: shape.0, last: u64(shape.0) + shape.1 % 8 }
}

// Merges up to four random pages, whose numbers have this many bits.
pub fn random_pattern(bits: Int, edit rng: Rng) -> Pattern {
  var pattern = Pattern.only(Page(rng.below(1 << bits)))
  for _ in 0..rng.below(4) {
    pattern = pattern.merged(Pattern.only(Page(rng.below(1 << bits))))
  }

  pattern
}

// Makes `count` ranges, which leave most of the pages whose numbers have this many bits.
pub fn random_essential(bits: Int, count: Int, edit rng: Rng) -> Essential {
  Essential(List.filled_by(count, _ => {
    first = rng.below(1 << bits)
    more = rng.below(1 << rng.below(bits)) / (4 * count)
    PageRange { first: u64(first), last: u64(first + more) }
  }))
}

// Draws up to `count` distinct pages from a few faults, and leaves out any that are essential.
pub fn random_failures(bits: Int, count: Int, essential: Essential, edit rng: Rng) -> List<Page> {
  faults = List.filled_by(rng.between(1, 40), _ => random_pattern(bits, edit rng))
  var pages = Set<Page>()
  for _ in 0..count {
    fault = faults[rng.below(faults.size)]
    pages.add(fault.first | (rng.next() & fault.wildcards()))
  }

  pages.keys().filter(page => essential.allows(Pattern.only(page)))
}

// Returns the smallest pattern that covers the pages.
pub fn around(pages: [Page]) -> Pattern? {
  var smallest = Pattern.only(try pages.first())
  for page in pages { smallest = smallest.merged(Pattern.only(page)) }
  smallest
}

pub fn entry(first: u64, last: u64, kind: Kind) -> Entry {
  Entry { range: AddressRange { first, last }, kind }
}

// Draws long usable ranges and short ones of any kind. Each is some quarters of the first pages.
pub fn random_entries(page_count: Int, edit rng: Rng) -> List<Entry> {
  List.filled_by(rng.between(1, 12), _ => {
    is_long = rng.chance(0.6)
    first = rng.below(4 * page_count)
    last = min(first + rng.below(if is_long { 2 * page_count } else { 12 }), 4 * page_count - 1)
    kind: Kind = if is_long { :usable } else { Kind.all[rng.below(Kind.all.size)] }
    entry(u64(first * 1024), u64(last * 1024 + 1023), kind)
  })
}

// Lists the kinds of the ranges that touch a page.
pub fn kinds_in(entries: [Entry], page: u64) -> List<Kind> {
  entries
    .filter(given => given.range.first < (page + 1) * 4096 and given.range.last >= page * 4096)
    .map(given => given.kind)
}

// Tries each quarter of the page, which is enough for the ranges of `random_entries`.
pub fn is_plainly_usable(entries: [Entry], page: u64) -> Bool {
  kinds_in(entries, page).all(kind => kind is :usable)
    and [u64(0), 1024, 2048, 3072].all(offset => {
      entries.any(given => given.range.first <= page * 4096 + offset <= given.range.last)
    })
}

pub fn first_pages(count: Int) -> Memory { :up_to(u64(count * 4096 - 1)) }
