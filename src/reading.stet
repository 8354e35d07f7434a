// Reads a tester's log a piece at a time, on all cores.
import cores
import io
import streams
import system
import ./essential { Essential }
import ./lines
import ./tester_log { Piece, TesterLog, lines_in }

part proofs/reading

// Larger pieces are hardly faster, and past 64 KiB they take megabytes more.
const usual_piece_size = 60 * 1024

// This much more is read with each piece of a file, which usually finishes its last line.
const overhang = 128

// Reads standard input if there's no path.
pub fn read_log(
  path: Path?,
  last_address: u64,
  essential: Essential,
  piece_size: Size = usual_piece_size,
) -> TesterLog {
  claim if succeeds {
    result.misplaced.describes(result.addresses, last_address, essential.ranges)
  }

  opened = if path is some(named) { some(io.open(named)) } else { io.open_stdin() }
  file = take opened else return read_stream(io.stdin(), last_address, essential, piece_size)
  if file.stat().kind is not :file or file.size() <= piece_size {
    return read_stream(file.into_reader(), last_address, essential, piece_size)
  }

  read_file(file, last_address, essential, piece_size)
}

fn read_file(
  file: io.File,
  last_address: u64,
  essential: Essential,
  piece_size: Size,
) -> TesterLog {
  require piece_size > 0
  claim if succeeds {
    result.misplaced.describes(result.addresses, last_address, essential.ranges)
  }

  claim every contents: List<u8> {
    if succeeds and io.holds(file.name, contents) { result.lines == lines_in(contents, true) }
  }

  size = file.size()
  starts: List<Size> = List.filled_by(size.ceil_div(piece_size), k => k * piece_size)
  log = read_pieces(file, size, starts, last_address, essential, piece_size)
  prove every contents: List<u8> {
    if contents.size == size {
      starts.flat_map(start => piece_lines(contents, start, piece_size)) == lines_in(contents, true)
    }
  } by {
    pieces_join(contents, starts, piece_size)
  }

  log
}

fn read_pieces(
  file: io.File,
  size: Size,
  starts: [Size],
  last_address: u64,
  essential: Essential,
  piece_size: Size,
) -> TesterLog {
  claim if succeeds {
    result.misplaced.describes(result.addresses, last_address, essential.ranges)
  }

  claim every contents: List<u8> {
    if succeeds and contents.size == size and io.holds(file.name, contents) {
      result.lines == starts.flat_map(start => piece_lines(contents, start, piece_size))
    }
  }

  cores.fold(
    starts,
    :in_order,
    TesterLog(),
    start => read_piece(file, size, start, last_address, essential, piece_size),
    (edit log, take piece) => log.add(piece),
  )
}

fn read_piece(
  file: io.File,
  size: Size,
  start: Size,
  last_address: u64,
  essential: Essential,
  piece_size: Size,
) -> Piece {
  claim if succeeds {
    result.misplaced.describes(result.addresses, last_address, essential.ranges)
  }

  claim every contents: List<u8> {
    if succeeds and contents.size == size and io.holds(file.name, contents) {
      result.lines == piece_lines(contents, start, piece_size)
    }
  }

  (bytes, from) = lines_starting_in(file, size, start, min(start + piece_size, size))
  Piece(bytes[from..], start == 0, last_address, essential)
}

// Reads the whole lines that start in `start..end`, and says where in the bytes the first is.
fn lines_starting_in(file: io.File, file_size: Size, start: Size, end: Size) -> (List<u8>, Size) {
  require start < end <= file_size
  claim every contents: List<u8> {
    if succeeds and contents.size == file_size and io.holds(file.name, contents) {
      result.1 <= result.0.size and result.0[result.1..] == text_between(contents, start, end)
    }
  }

  offset = max(start - 1, 0)
  var bytes = read_range(file, offset, min(end + overhang, file_size))
  from = if start == 0 { 0 } else { bytes.find_or_end('\n') + 1 }
  if offset + from >= end {
    prove every contents: List<u8> {
      if contents.size == file_size and io.holds(file.name, contents) {
        line_start(contents, start) == line_start(contents, end)
      }
    }

    return ([], 0)
  }

  prove every contents: List<u8> {
    if contents.size == file_size and io.holds(file.name, contents) {
      line_start(contents, start) == offset + from
    }
  }

  var searched = end - 1 - offset
  loop {
    invariant end - 1 - offset <= searched <= bytes.size and offset + bytes.size <= file_size
    invariant every k in end - 1 - offset..searched { bytes[k] != '\n' }
    invariant every contents: List<u8> {
      if contents.size == file_size and io.holds(file.name, contents) {
        bytes == contents[offset..offset + bytes.size]
      }
    }

    searched += bytes[searched..].find_or_end('\n')
    if searched < bytes.size or offset + searched == file_size { break }
    bytes.append(read_range(file, offset + searched, min(offset + 2 * searched, file_size)))
  }

  prove every contents: List<u8> {
    if contents.size == file_size and io.holds(file.name, contents) {
      line_start(contents, end) == min(offset + searched + 1, file_size)
    }
  }

  bytes.truncate(searched + 1)
  (bytes, from)
}

// Like an io.Reader, this fails if the file has become shorter.
fn read_range(file: io.File, start: Size, end: Size) -> List<u8> {
  file.read_exact(start, end - start) else fail file.error(:busy)
}

type Stream { input: io.Reader, lines: streams.LineReader }

fn Stream.next(edit self) -> List<u8>? {
  has_more = @lines.next(() => @input.next()) catch streams.LineTooLong(_) {
    panic("a line's length has no limit")
  }

  if has_more { @lines.take_line_with_ending() } else { none }
}

fn read_stream(
  take input: io.Reader,
  last_address: u64,
  essential: Essential,
  piece_size: Size,
) -> TesterLog {
  claim if succeeds {
    result.misplaced.describes(result.addresses, last_address, essential.ranges)
  }

  var stream = Stream { input, lines: streams.LineReader.new_batching(system.no_limit, piece_size) }

  // A short log isn't worth starting the other cores for.
  var beginning = TesterLog(), size = 0
  while size <= piece_size {
    invariant beginning.misplaced.describes(beginning.addresses, last_address, essential.ranges)

    text = stream.next() else return beginning
    beginning.add(Piece(text, size == 0, last_address, essential))
    size += text.size
  }

  (whole, _) = cores.fold_stream(
    stream,
    Stream.next,
    :in_order,
    beginning,
    text => Piece(text, false, last_address, essential),
    (edit log, take piece) => log.add(piece),
  )

  whole
}
