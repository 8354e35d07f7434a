part of lines

// The text before `at` is `count` good lines, which have these addresses.
spec fn is_read(text: [u8], at: Int, count: Int, addresses: [u64]) -> Bool {
  all = lines_of(text)
  0 <= at <= text.size
    and 0 <= count <= all.size
    and all[count..] == lines_of(text[at..])
    and are_good(all[..count])
    and addresses == addresses_on(all[..count])
}

proof fn reads_join(
  text: [u8],
  at: Int,
  count: Int,
  addresses: [u64],
  size: Int,
  more_lines: Int,
  more: [u64],
) {
  require is_read(text, at, count, addresses), is_read(text[at..], size, more_lines, more)
  claim is_read(text, at + size, count + more_lines, addresses + more)
}

spec fn Layout.has_decoded(self, window: Window, digits: Window, bytes: Window) -> Bool {
  (every k in 0..window_size { digits[k] == min(digit_of(window[k]), not_a_digit) })
    and every k in 0..window_size {
      bytes[k]
        == (digits[Int(@high_digits[k] % window_size)] <<% 4)
          | (digits[Int(@low_digits[k] % window_size)] % 16)
    }
}

spec fn Layout.has_misfits(self, window: Window, misfits: u64) -> Bool {
  every k in 0..window_size {
    has_bit(misfits, k)
      == ((has_bit(@digit_places, k) and digit_of(window[k]) >= 16)
        or (has_bit(@other_places, k) and window[k] != @model[k]))
  }
}

// The window's first `count` lines fit the shape.
spec fn Layout.fits(self, window: Window, count: Int) -> Bool {
  0 <= count <= @line_count
    and count * @line_size <= window_size
    and every k in 0..count * @line_size {
      at = k % @line_size
      if @shape.start <= at < @shape.end {
        digit_of(window[k]) < 16
      } else {
        @shape.line.get(at) == window[k]
      }
    }
}

proof fn count_fitting_lines(layout: Layout, window: Window, misfits: u64, count: Int) {
  require layout.is_sound(), layout.has_misfits(window, misfits)
  require count
    == if misfits != 0 { misfits.trailing_zeros() / layout.line_size } else { layout.line_count }
  claim layout.fits(window, count)
}

proof fn window_is_read(
  layout: Layout,
  text: [u8],
  window: Window,
  digits: Window,
  bytes: Window,
  found: [u64],
) {
  require layout.is_sound(), text.size >= window_size and window == text[..window_size]
  require layout.has_decoded(window, digits, bytes), layout.fits(window, found.size)
  require every k in 0..found.size { found[k] == bytes.load_le64(8 * k) }
  decreases found.size
  claim is_read(text, found.size * layout.line_size, found.size, found)

  if found.size > 0 {
    (number, size) = (found.size - 1, layout.line_size)
    at = number * size
    window_is_read(layout, text, window, digits, bytes, found[..number])
    line = text[at..at + size]
    prove every k in 0..size { (at + k) % size == k and line[k] == window[at + k] }
    bytes_hold_digits(layout, window, digits, bytes, number, line, 0)
    loads_64(bytes, 8 * number)
  }
}

// An address's bytes, from the one at `byte` up, hold all but that many pairs of its digits.
proof fn bytes_hold_digits(
  layout: Layout,
  window: Window,
  digits: Window,
  bytes: Window,
  number: Int,
  line: [u8],
  byte: Int,
) {
  spec (start, end) = (layout.shape.start, layout.shape.end)

  require layout.shape.is_in_bounds(),
    layout.shape.line.size == layout.line_size,
    layout.shape.fits(line)
  require 0 <= number < max_lines, 0 <= byte <= 8, every b in 0..8 { layout.finds_byte(number, b) }
  require number * layout.line_size + line.size <= window_size
  require every k in 0..line.size { line[k] == window[number * layout.line_size + k] }
  require layout.has_decoded(window, digits, bytes), window[layout.line_size - 1] == '\n'
  decreases 8 - byte

  claim little_endian(bytes[8 * number + byte..8 * number + 8])
    == value_of_digits(line[start..max(end - 2 * byte, start)], 16)

  if byte < 8 {
    bytes_hold_digits(layout, window, digits, bytes, number, line, byte + 1)
  }
}
