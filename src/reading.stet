// Reads a tester's log a piece at a time, on all cores.
import cores
import io
import streams
import system
import ./essential { Essential }
import ./tester_log { Piece, TesterLog }

// Larger pieces are hardly faster, and past 64 KiB they take megabytes more.
const usual_piece_size = 60 * 1024

// This much more is read with each piece of a file, which usually finishes its last line.
const overhang = 128

// Reads standard input if there's no path.
pub fn read_log(
  path: Path?,
  last_address: u64,
  essential: Essential,
  piece_size: Size = usual_piece_size,
) -> TesterLog {
  claim if succeeds {
    result.misplaced.describes(result.addresses, last_address, essential.ranges)
  }

  opened = if path is some(named) { some(io.open(named)) } else { io.open_stdin() }
  file = take opened else return read_stream(io.stdin(), last_address, essential, piece_size)
  stat = file.stat()
  if stat.kind is not :file or stat.size <= piece_size {
    return read_stream(file.into_reader(), last_address, essential, piece_size)
  }

  cores.fold(
    List.filled_by(stat.size.ceil_div(piece_size), k => k * piece_size),
    :in_order,
    TesterLog(),
    start => {
      (bytes, from) = lines_starting_in(file, stat.size, start, min(start + piece_size, stat.size))
      Piece(bytes[from..], start == 0, last_address, essential)
    },
    (edit log, take piece) => log.add(piece),
  )
}

// Reads the whole lines that start in `start..end`, and says where in the bytes the first is.
fn lines_starting_in(file: io.File, file_size: Size, start: Size, end: Size) -> (List<u8>, Size) {
  offset = max(start - 1, 0)
  var bytes = read_range(file, offset, min(end + overhang, file_size))
  from = if start == 0 { 0 } else { bytes.find_or_end('\n') + 1 }
  if offset + from >= end { return ([], 0) }

  var searched = end - 1 - offset
  loop {
    searched += bytes[searched..].find_or_end('\n')
    if searched < bytes.size or offset + searched == file_size { break }
    bytes.append(read_range(file, offset + searched, min(offset + 2 * searched, file_size)))
  }

  bytes.truncate(searched + 1)
  (bytes, from)
}

// Like an io.Reader, this fails if the file has become shorter.
fn read_range(file: io.File, start: Size, end: Size) -> List<u8> {
  file.read_exact(start, end - start) else fail file.error(:busy)
}

type Stream { input: io.Reader, lines: streams.LineReader }

fn Stream.next(edit self) -> List<u8>? {
  has_more = @lines.next(() => @input.next()) catch streams.LineTooLong(_) {
    panic("a line's length has no limit")
  }

  if has_more { @lines.take_line_with_ending() } else { none }
}

fn read_stream(
  take input: io.Reader,
  last_address: u64,
  essential: Essential,
  piece_size: Size,
) -> TesterLog {
  claim if succeeds {
    result.misplaced.describes(result.addresses, last_address, essential.ranges)
  }

  var stream = Stream { input, lines: streams.LineReader.new_batching(system.no_limit, piece_size) }

  // A short log isn't worth starting the other cores for.
  var beginning = TesterLog(), size = 0
  while size <= piece_size {
    invariant beginning.misplaced.describes(beginning.addresses, last_address, essential.ranges)

    text = stream.next() else return beginning
    beginning.add(Piece(text, size == 0, last_address, essential))
    size += text.size
  }

  (whole, _) = cores.fold_stream(
    stream,
    Stream.next,
    :in_order,
    beginning,
    text => Piece(text, false, last_address, essential),
    (edit log, take piece) => log.add(piece),
  )

  whole
}
