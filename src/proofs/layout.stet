part of lines

// A line with its ending, and where its last digits are.
spec data Shape { line: List<u8>, start: Int, end: Int }

spec fn is_good_line(line: [u8]) -> Bool {
  end = line.find_or_end('\n')
  end + 1 >= line.size and not is_bad(line[..end])
}

spec fn Shape.is_in_bounds(self) -> Bool { 0 <= @start < @end < @line.size and @end - @start <= 16 }

// The other line differs from this one only in those digits.
spec fn Shape.fits(self, other: [u8]) -> Bool {
  other.size == @line.size and every k in 0..other.size {
    if @start <= k < @end { digit_of(other[k]) < 16 } else { other[k] == @line[k] }
  }
}

// Any line that fits is a whole one, and its address is the value of those digits.
spec fn Shape.is_sound(self) -> Bool {
  @is_in_bounds() and @line[@line.size - 1] == '\n' and every other: List<u8> {
    if @fits(other) { @gives_address(other) }
  }
}

spec fn Shape.gives_address(self, other: [u8]) -> Bool {
  @is_in_bounds()
    and other.size == @line.size
    and other.find_or_end('\n') == other.size - 1
    and address_on(other[..other.size - 1]) is some(address)
    and address == value_of_digits(other[@start..@end], 16)
}

spec fn Layout.is_sound(self) -> Bool {
  @shape.is_sound()
    and @shape.line.size == @line_size
    and @line_count * @line_size <= window_size
    and @has_places(@line_count * @line_size)
    and @has_digits(@line_count)
}

// The first `size` places of the window repeat the shape, and no later one is tested.
spec fn Layout.has_places(self, size: Int) -> Bool {
  every k in 0..window_size {
    at = k % @line_size
    is_digit = @shape.start <= at < @shape.end
    has_bit(@digit_places, k) == (k < size and is_digit)
      and has_bit(@other_places, k) == (k < size and not is_digit)
      and (k >= size or @shape.line.get(at) == @model[k])
  }
}

spec fn Layout.has_digits(self, count: Int) -> Bool {
  every number in 0..min(count, max_lines) {
    every byte in 0..8 { @finds_byte(number, byte) }
  }
}

spec fn Layout.finds_byte(self, number: Int, byte: Int) -> Bool {
  0 <= number < max_lines
    and 0 <= byte < 8
    and @low_digits[8 * number + byte] == @digit_place(number, @shape.end - 2 * byte - 1)
    and @high_digits[8 * number + byte] == @digit_place(number, @shape.end - 2 * byte - 2)
}

spec fn Layout.digit_place(self, number: Int, at: Int) -> Int {
  if at >= @shape.start { number * @line_size + at } else { @line_size - 1 }
}

// The line's content is at `from..to`, and its comment or its end is at `stop`.
spec fn has_content_at(line: [u8], from: Int, to: Int, stop: Int) -> Bool {
  0 <= from < to <= stop <= line.size
    and (stop == line.size or line[stop] == '#')
    and not parsing.looks_like_two(line)
    and (every k in 0..from { is_space(line[k]) })
    and (every k in from..to { digit_of(line[k]) < 36 })
    and (every k in to..stop { is_space(line[k]) })
}

proof fn content_is_at(line: [u8], from: Int, to: Int, stop: Int) {
  require has_content_at(line, from, to, stop)
  claim content_of(line) == line[from..to]
}

proof fn last_digits_are_the_address(shape: Shape) {
  spec line = shape.line

  require is_good_line(line), line.size > 0 and line[line.size - 1] == '\n'
  require shape.end == line[..line.find_or_end('#')].trim_end().size
  require 0 <= shape.start < shape.end <= shape.start + 16
  require every k in shape.start..shape.end { digit_of(line[k]) < 16 }
  require shape.start == 0 or shape.start == shape.end - 16 or digit_of(line[shape.start - 1]) >= 16

  claim shape.is_sound()

  prove line.find_or_end('\n') == line.size - 1
  body = line[..line.size - 1]
  stop = body.find_or_end('#')
  prove line.find_or_end('#') == if stop == body.size { line.size } else { stop }
  prove not parsing.looks_like_two(body)
  from = spaces_from(body[..stop], 0)
  prove from <= shape.start
  content = body[from..shape.end]
  first = if has_prefix(content) { from + 2 } else { from }
  prove every k in first..shape.end { digit_of(line[k]) < 16 }

  if first < shape.start { sixteen_digits_fill(line[first..shape.end]) }

  prove every other: List<u8> {
    if shape.fits(other) { shape.gives_address(other) }
  } by {
    fitting_line_reads(shape, other, from, first, stop)
  }
}

// The content starts at `from` and its digits at `first`. Any before the shape's own are zeros.
proof fn fitting_line_reads(shape: Shape, other: [u8], from: Int, first: Int, stop: Int) {
  spec line = shape.line

  require shape.is_in_bounds(), shape.fits(other), line.find_or_end('\n') == line.size - 1
  require has_content_at(line[..line.size - 1], from, shape.end, stop), from <= first <= shape.start
  require first == from or (first == from + 2 and has_prefix(line[from..shape.end]))
  require every k in first..shape.end { digit_of(line[k]) < 16 }
  require value_of_digits(line[first..shape.start], 16) == 0

  claim shape.gives_address(other)

  body = other[..other.size - 1]
  content_is_at(body, from, shape.end, stop)
  digits_join(line[first..shape.start], other[shape.start..shape.end])
  digits_are_bounded(other[shape.start..shape.end])
}

spec fn power_of_16(n: Int) -> Int {
  claim result >= 1
  claim if n <= 16 { result <= 1 << 64 } by {
    if 0 <= n <= 16 {
      cases n
      unfold power_of_16(n) 17
    }
  }

  if n <= 0 { 1 } else { 16 * power_of_16(n - 1) }
}

proof fn digits_join(high: [u8], low: [u8]) {
  decreases low.size
  claim value_of_digits(high + low, 16)
    == value_of_digits(high, 16) * power_of_16(low.size) + value_of_digits(low, 16)

  if low.size > 0 { digits_join(high, low[..low.size - 1]) }
}

proof fn digits_are_bounded(digits: [u8]) {
  require every digit in digits { digit_of(digit) < 16 }
  decreases digits.size
  claim value_of_digits(digits, 16) < power_of_16(digits.size)

  if digits.size > 0 { digits_are_bounded(digits[..digits.size - 1]) }
}

proof fn sixteen_digits_fill(digits: [u8]) {
  require digits.size >= 16, value_of_digits(digits, 16) <= u64.max_value()
  claim value_of_digits(digits[..digits.size - 16], 16) == 0
}
