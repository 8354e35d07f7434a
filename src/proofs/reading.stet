part of reading

spec fn is_line_start(text: [u8], at: Int) -> Bool {
  at == 0 or at == text.size or (0 < at < text.size and text[at - 1] == '\n')
}

// Where the first line that doesn't start before `at` starts, or else where the text ends.
spec fn line_start(text: [u8], at: Int) -> Int {
  decreases text.size - at
  claim min(at, text.size) <= result and 0 <= result <= text.size and is_line_start(text, result)
  claim every k in at..result { not is_line_start(text, k) }

  if at <= 0 { return 0 }
  if at >= text.size { return text.size }
  if text[at - 1] == '\n' { at } else { line_start(text, at + 1) }
}

spec fn text_between(text: [u8], start: Int, end: Int) -> [u8] {
  from = line_start(text, start)
  text[from..max(line_start(text, end), from)]
}

spec fn piece_lines(text: [u8], start: Int, piece_size: Int) -> List<List<u8>> {
  lines_in(text_between(text, start, min(start + piece_size, text.size)), start == 0)
}

spec fn is_whole_piece(text: [u8], start: Int, piece_size: Int) -> Bool {
  is_whole(text_between(text, start, min(start + piece_size, text.size)), start == 0)
}

proof fn pieces_join(text: [u8], starts: [Size], piece_size: Size) {
  require piece_size > 0, every k, start in starts { start == k * piece_size }
  decreases starts.size
  claim starts.flat_map(start => piece_lines(text, start, piece_size))
    == lines_in(text[..line_start(text, starts.size * piece_size)], true)
  claim if every start in starts { is_whole_piece(text, start, piece_size) } {
    is_whole(text[..line_start(text, starts.size * piece_size)], true)
  }

  if starts.last() is some(last) {
    pieces_join(text, starts[..starts.size - 1], piece_size)
    (from, to) = (line_start(text, last), line_start(text, last + piece_size))
    log_grows(text, from, to)
  }
}

proof fn log_grows(text: [u8], from: Int, to: Int) {
  require 0 <= from <= to <= text.size, is_line_start(text, from)
  claim lines_in(text[..to], true)
    == lines_in(text[..from], true) + lines_in(text[from..to], from == 0)
  claim if is_whole(text[..from], true) and is_whole(text[from..to], from == 0) {
    is_whole(text[..to], true)
  }

  if 0 < from < to {
    mark = if tester_log.byte_order_mark.is_prefix_of(text[..to]) { 3 } else { 0 }
    lines_join(text[..from][mark..], text[from..to])
  }
}

proof fn lines_join(before: [u8], after: [u8]) {
  require before.is_empty() or before[before.size - 1] == '\n'
  decreases before.size
  claim lines.lines_of(before + after) == lines.lines_of(before) + lines.lines_of(after)

  if not before.is_empty() {
    end = before.find_or_end('\n')
    prove end < before.size and (before + after).find_or_end('\n') == end
    lines_join(before[end + 1..], after)
  }
}

spec fn is_read_up_to(text: [u8], at: Int, read: [List<u8>]) -> Bool {
  is_line_start(text, at) and read == lines_in(text[..at], true) and is_whole(text[..at], true)
}

spec fn Stream.holds(self, contents: [u8]) -> Bool {
  @input.end == system.no_limit and io.holds(@input.name, contents)
}

// The piece has the lines that the text has from `start` to `end`, and ends as they do.
spec fn is_piece(text: [u8], start: Int, end: Int, piece: [u8]) -> Bool {
  is_line_start(text, start)
    and is_line_start(text, end)
    and lines_in(text[..end], true) == lines_in(text[..start], true) + lines_in(piece, start == 0)
    and if is_whole(text[..start], true) and is_whole(piece, start == 0) {
      is_whole(text[..end], true)
    }
}
