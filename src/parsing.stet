// Reads addresses and ranges, which are always in hexadecimal, as memory testers print them.
import ./essential { PageRange }
import ./pattern { page_of }

// Drops a line's comment and the spaces around what's left.
pub fn without_comment(line: [u8]) -> [u8] { line.cut('#').0.trim() }

// Reads an address of up to 64 bits, with or without 0x.
pub fn address(text: [u8]) -> u64? {
  digits = text.strip_prefix("0x") else text.strip_prefix("0X") else text
  if digits.is_empty() { return none }

  var value: u64 = 0
  for digit in digits {
    value = (try value.checked_mul(16)) | u64(try digit.to_digit(16))
  }

  value
}

// Reads FIRST-LAST or a single address, and returns every page that it touches.
pub fn page_range(text: [u8]) -> PageRange? {
  (before, after) = text.cut('-')
  first = try address(before.trim())
  last = try address((after else before).trim())
  if first > last { return none }
  PageRange { first: page_of(first), last: page_of(last) }
}
