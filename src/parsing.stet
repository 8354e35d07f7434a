// Reads addresses, ranges and pairs, which are always in hexadecimal, as memory testers print them.
import ./essential { PageRange }
import ./memory_map { AddressRange, Entry, Kind }
import ./pattern { Pattern }

// A line's content is what's left without its comment and the spaces at its ends. A line that looks
// like two is unreadable, in every kind of file, and gives none.
pub spec fn content_of(line: [u8]) -> [u8]? {
  if looks_like_two(line) { none } else { line[..line.find_or_end('#')].trim() }
}

// The line has text on both sides of a carriage return.
pub spec fn looks_like_two(line: [u8]) -> Bool {
  any at in 0..line.size {
    line[at] == '\r'
      and (any earlier in 0..at { not is_space(line[earlier]) })
      and any later in at..line.size { not is_space(line[later]) }
  }
}

pub spec fn is_space(byte: u8) -> Bool { byte is ' ' | '\t' | '\n' | '\r' | 12 }

pub fn content(line: [u8]) -> [u8]? {
  claim result == content_of(line)

  if line.trim().has('\r') { none } else { line[..line.find_or_end('#')].trim() }
}

pub spec fn has_prefix(text: [u8]) -> Bool {
  text.size >= 2 and text[0] == '0' and text[1] is 'x' | 'X'
}

// The meaning of an address: hexadecimal digits, with or without 0x, whose value fits in 64 bits.
pub spec fn address_in(text: [u8]) -> u64? {
  digits = if has_prefix(text) { text[2..] } else { text }
  value = value_of_digits(digits, 16)
  is_hex = digits.size > 0 and every digit in digits { digit_of(digit) < 16 }
  if is_hex and value <= u64.max_value() { u64(value) } else { none }
}

pub fn address(text: [u8]) -> u64? {
  claim result == address_in(text)

  digits = text.strip_prefix("0x") else text.strip_prefix("0X") else text
  prove digits == if has_prefix(text) { text[2..] } else { text }
  if digits.is_empty() { return none }

  var value: u64 = 0
  for at, digit in digits {
    invariant value == value_of_digits(digits[..at], 16)
    invariant every earlier in digits[..at] { digit_of(earlier) < 16 }

    proof valued_on(digits, 16, at + 1)
    value = (try value.checked_mul(16)) | u64(try digit.to_digit(16))
  }

  value
}

// The meaning of an essential range: every page that it touches.
pub spec fn essential_pages_in(text: [u8]) -> PageRange? {
  dash = text.find_or_end('-')
  first = try address_in(text[..dash].trim())
  last = if dash == text.size { first } else { try address_in(text[dash + 1..].trim()) }
  if first <= last {
    PageRange { first: u64(first / 4096), last: u64(last / 4096) }
  } else {
    none
  }
}

// Reads a range from --essential or an essential file.
pub fn essential_pages(text: [u8]) -> PageRange? {
  claim result == essential_pages_in(text)

  address_range(text)?.pages()
}

// Reads FIRST-LAST or a single address, as both an essential range and a map write them.
fn address_range(text: [u8]) -> AddressRange? {
  (before, after) = text.cut('-')
  first = try address(before.trim())
  last = try address((after else before).trim())
  if first > last { return none }
  AddressRange { first, last }
}

pub spec fn numbers_in(setting: [u8]) -> List<List<u8>> {
  (if setting.starts_with("badmem=") { setting[7..] } else { setting }).parts(',')
}

pub spec fn are_pairs(numbers: [List<u8>], patterns: [Pattern]) -> Bool {
  numbers.size == 2 * patterns.size and every k, pattern in patterns {
    address_in(numbers[2 * k]) == pattern.address()
      and address_in(numbers[2 * k + 1]) == pattern.mask()
  }
}

// Reads ADDRESS,MASK,... as the boot setting writes them, with or without `badmem=`.
pub fn pairs(setting: [u8]) -> List<Pattern>? {
  claim if result is some(patterns) { are_pairs(numbers_in(setting), patterns) }

  numbers = (setting.strip_prefix("badmem=") else setting).split(',').list()
  if numbers.size % 2 != 0 { return none }

  var patterns = List<Pattern>()
  for k in 0..numbers.size / 2 {
    (first, mask) = (try address(numbers[2 * k]), try address(numbers[2 * k + 1]))
    patterns.push(try Pattern.from_pair(first, mask))
  }

  patterns
}

// Reads `RANGE KIND`, or the kernel's `[TIME] BIOS-e820: [mem RANGE] KIND`.
pub fn map_entry(text: [u8]) -> Entry? {
  for kind in Kind.all {
    rest = before_word(text, kind.label) else continue
    return Entry { range: try address_range(kernel_range(rest) else rest), kind }
  }

  none
}

// Returns the RANGE of `[TIME] BIOS-e820: [mem RANGE]`, where the time is optional.
fn kernel_range(text: [u8]) -> [u8]? {
  bracketed = try after_word(after_time(text) else text, "BIOS-e820:")
  (try after_word(bracketed, "[mem")).strip_suffix("]")
}

// A time looks like `[    0.000000]`.
fn after_time(text: [u8]) -> [u8]? {
  (time, rest) = (try text.strip_prefix("[")).cut(']')
  (seconds, fraction) = time.trim_start().cut('.')
  if not is_decimal(seconds) or not is_decimal(try fraction) { return none }
  after_spaces(try rest)
}

fn is_decimal(text: [u8]) -> Bool { not text.is_empty() and text.all(byte => byte.is_digit()) }

fn before_word(text: [u8], word: [u8]) -> [u8]? {
  rest = try text.strip_suffix(word)
  if (try rest.last()).is_space() { rest.trim_end() } else { none }
}

fn after_word(text: [u8], word: [u8]) -> [u8]? { after_spaces(try text.strip_prefix(word)) }

fn after_spaces(text: [u8]) -> [u8]? {
  if (try text.first()).is_space() { text.trim_start() } else { none }
}
