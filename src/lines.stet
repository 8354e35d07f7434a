// Reads many lines of addresses. A tester prints nearly all of them in the same layout, so those
// are read several at a time, and any other line is read by itself.
import masks
import ./bit_tricks { has_bit }
import ./parsing { address_in, content_of, has_prefix, is_space }

part proofs/layout, proofs/lines

// If a line is bad, this only goes as far as that one.
pub data Lines { addresses: List<u64> = [], count: Int = 0, has_bad_line: Bool = false }

// Each line ends at a line feed, which the last one needn't have.
pub spec fn lines_of(text: [u8]) -> List<List<u8>> {
  decreases text.size

  if text.is_empty() { return [] }
  end = text.find_or_end('\n')
  [text[..end]] + lines_of(text[min(end + 1, text.size)..])
}

pub spec fn addresses_on(lines: [List<u8>]) -> List<u64> {
  lines.flat_map(line => if address_on(line) is some(address) { [address] } else { [] })
}

pub spec fn are_good(lines: [List<u8>]) -> Bool {
  every line in lines { not is_bad(line) }
}

pub spec fn address_on(line: [u8]) -> u64? { address_in(try content_of(line)) }

pub spec fn is_bad(line: [u8]) -> Bool {
  text = content_of(line) else return true
  not text.is_empty() and address_in(text) is none
}

// Text on both sides of a carriage return makes a line unreadable, in every kind of file. So no
// comment hides what follows one.
pub proof fn no_line_is_hidden(line: [u8], earlier: Int, at: Int, later: Int) {
  require 0 <= earlier < at < later < line.size
  require not is_space(line[earlier]), line[at] == '\r', not is_space(line[later])
  claim parsing.looks_like_two(line) and content_of(line) is none and is_bad(line)
}

// Working out a layout costs about as much as reading this many lines one by one.
const lines_per_layout = 16

pub fn Lines.new(text: [u8]) -> Lines {
  spec all = lines_of(text)
  claim if result.has_bad_line {
    0 < result.count <= all.size
      and are_good(all[..result.count - 1])
      and is_bad(all[result.count - 1])
  } else {
    result.count == all.size and are_good(all) and result.addresses == addresses_on(all)
  }

  var lines = Lines {}, layout: Layout? = none, misfits = 0, at: Size = 0
  while at < text.size {
    invariant not lines.has_bad_line and is_read(text, at, lines.count, lines.addresses)

    // A layout only ever comes from a good line.
    invariant if layout is some(usual) { usual.is_sound() }

    line = text[at..at + lines.add_first(text[at..])]
    if lines.has_bad_line { break }
    at += line.size
    misfits += 1
    if layout is none or misfits % lines_per_layout == 0 { layout = Layout.of(line) }
    if layout is some(usual) {
      spec before = lines.addresses
      count = usual.read_run(text[at..], edit lines.addresses)
      proof reads_join(
        text,
        at,
        lines.count,
        before,
        count * usual.line_size,
        count,
        lines.addresses[before.size..],
      )
      lines.count += count
      at += count * usual.line_size
      if count > 1 { misfits = 0 }
    }
  }

  lines
}

// Reads the first line of the text, and returns its size with its ending.
fn Lines.add_first(edit self, text: [u8]) -> Size {
  spec first = text[..text.find_or_end('\n')]
  claim result == min(first.size + 1, text.size) and @count == old @count + 1
  claim @addresses == old @addresses + addresses_on([first])
  claim if not old @has_bad_line { @has_bad_line == is_bad(first) }

  end = text.find_or_end('\n')
  content = parsing.content(text[..end])
  @count += 1
  if content is some(written) and parsing.address(written) is some(address) {
    @addresses.push(address)
  } else {
    @has_bad_line = content is not some([])
  }

  min(end + 1, text.size)
}

const window_size = 64
const max_lines = 8  // This many addresses fill a window.

type Window = [u8; window_size]

// Describes a window of text that starts with lines which differ only in their digits.
type Layout {
  line_size: Int where 1 <= it <= window_size,
  line_count: Int where 1 <= it <= max_lines,
  model: Window = [0; window_size],
  digit_places: u64 = 0,
  other_places: u64 = 0,  // The text has to match the model here.

  // These give the places of the two digits for each byte of each address. A digit that the lines
  // don't have gets the place of a line feed, which counts as 0.
  low_digits: Window = [0; window_size],
  high_digits: Window = [0; window_size],
  shape: ProofOnly<Shape>,
}

// The layout is only sound if the line is a good one.
fn Layout.of(line: [u8]) -> Layout? {
  claim if is_good_line(line) and result is some(layout) { layout.is_sound() }

  if line.size > window_size or not line.ends_with("\n") { return none }
  end = line.cut('#').0.trim_end().size
  var start = end
  while start > max(end - 16, 0) and line[start - 1].to_digit(16) is not none { start -= 1 }
  if start == end { return none }

  spec shape = Shape { line, start, end }
  proof if is_good_line(line) { last_digits_are_the_address(shape) }
  var layout = Layout {
    line_size: line.size,
    line_count: min(window_size / line.size, max_lines),
    shape: proof_only(shape),
  }

  for number in 0..layout.line_count {
    offset = number * line.size
    for at, byte in line {
      invariant layout.has_places(offset + at) and layout.has_digits(number)

      layout.model[offset + at] = byte
      flag = u64(1) << (offset + at)
      if start <= at < end { layout.digit_places |= flag } else { layout.other_places |= flag }
    }

    for byte in 0..8 {
      (low, high) = (end - 2 * byte - 1, end - 2 * byte - 2)
      layout.low_digits[8 * number + byte] =
        u8(if low >= start { offset + low } else { line.size - 1 })
      layout.high_digits[8 * number + byte] =
        u8(if high >= start { offset + high } else { line.size - 1 })
    }
  }

  layout
}

// Reads lines until one has another layout or the text's last window is near, and counts them.
simd fn Layout.read_run(self, text: [u8], edit addresses: List<u64>) -> Size {
  proved require @is_sound()
  claim (old addresses).is_prefix_of(addresses)
  claim is_read(text, result * @line_size, result, addresses[old addresses.size..])

  var staged = [u64(0); 16 * max_lines], count: Size = 0, at: Size = 0
  before = addresses.size
  addresses.reserve(text.size / @line_size)
  spec var found = List<u64>()
  while at + window_size <= text.size {
    invariant count + max_lines <= staged.size
      and addresses + staged[..count] == old addresses + found
    invariant at == found.size * @line_size and is_read(text, at, found.size, found)

    var window = [u8(0); window_size], digits = [u8(0); window_size]
    for k in 0..window_size { window[k] = text[at + k] }
    for k in 0..window_size { digits[k] = digit_value(window[k]) }
    misfits = (@digit_places & masks.bitmask_x64(k => digits[k] == not_a_digit))
      | (@other_places & masks.bitmask_x64(k => window[k] != @model[k]))

    var bytes = [u8(0); window_size]
    for k in 0..window_size {
      bytes[k] = (digits[Int(@high_digits[k] % window_size)] <<% 4)
        | (digits[Int(@low_digits[k] % window_size)] % 16)
    }

    spec kept = staged[..count]
    for k in 0..max_lines { staged[count + k] = bytes.load_le64(8 * k) }

    // Of these, only the lines before the first misfit count.
    spec fitting = if misfits != 0 { misfits.trailing_zeros() / @line_size } else { @line_count }
    prove @has_decoded(window, digits, bytes) and @has_misfits(window, misfits)
    proof count_fitting_lines(self, window, misfits, fitting)
    spec more = staged[count..count + fitting]
    proof window_is_read(self, text[at..], window, digits, bytes, more)
    proof reads_join(text, at, found.size, found, fitting * @line_size, fitting, more)
    prove staged[..count + fitting] == kept + more
    spec found = found + more
    if misfits != 0 {
      count += misfits.trailing_zeros() / @line_size
      break
    }

    count += @line_count
    at += @line_count * @line_size
    if count + max_lines > staged.size {
      addresses.extend(staged[..count])
      count = 0
    }
  }

  addresses.extend(staged[..count])
  addresses.size - before
}

// Its low four bits are 0.
const not_a_digit = 16

inline fn digit_value(byte: u8) -> u8 {
  claim result == min(digit_of(byte), not_a_digit)

  (digit, letter) = (byte -% '0', (byte | 0x20) -% 'a')
  if digit < 10 { digit } else if letter < 6 { letter +% 10 } else { not_a_digit }
}
