// Reads a tester's log a piece at a time, on all cores.
import cores
import io
import system
import ./essential { Essential }
import ./lines
import ./memory { Memory }
import ./tester_log { Piece, TesterLog, is_whole, lines_in }

part proofs/reading

// Larger pieces are hardly faster, and past 64 KiB they take megabytes more.
const usual_piece_size = 60 * 1024

// This much more is read with each piece of a file, which usually finishes its last line.
const overhang = 128

// All that was read agrees with `contents`, as it does unless the log is changed meanwhile.
spec fn input_holds(path: Path?, contents: [u8]) -> Bool {
  if path is some(named) {
    io.holds(named.display(), contents)
  } else {
    (every io.open_stdin() returned opened {
      if opened is some(file) { io.holds(file.name, contents) }
    }) and every io.stdin() returned input { io.holds(input.name, contents) }
  }
}

// Reads standard input if there's no path.
pub fn read_log(
  path: Path?,
  memory: Memory,
  essential: Essential,
  piece_size: Size = usual_piece_size,
) -> TesterLog {
  claim if succeeds {
    result.misplaced.describes(result.addresses, memory, essential.ranges)
  }

  // No line is left out, and a TesterLog has no bad one.
  claim never uses files except [files.read]
  claim every contents: List<u8> {
    if succeeds and input_holds(path, contents) { result.lines == lines_in(contents, true) }
  }

  // A log that stops partway through a line is never accepted.
  claim every contents: List<u8> {
    if succeeds and input_holds(path, contents) { is_whole(contents, true) }
  }

  opened = if path is some(named) { some(io.open(named)) } else { io.open_stdin() }
  file = take opened else return read_stream(io.stdin(), memory, essential, piece_size)
  if file.stat().kind is not :file or file.size() <= piece_size {
    return read_stream(file.into_reader(), memory, essential, piece_size)
  }

  read_file(file, memory, essential, piece_size)
}

fn read_file(file: io.File, memory: Memory, essential: Essential, piece_size: Size) -> TesterLog {
  require piece_size > 0
  claim if succeeds {
    result.misplaced.describes(result.addresses, memory, essential.ranges)
  }

  claim every contents: List<u8> {
    if succeeds and io.holds(file.name, contents) {
      result.lines == lines_in(contents, true) and is_whole(contents, true)
    }
  }

  size = file.size()
  starts: List<Size> = List.filled_by(size.ceil_div(piece_size), k => k * piece_size)
  log = read_pieces(file, size, starts, memory, essential, piece_size)
  prove every contents: List<u8> {
    if contents.size == size {
      starts.flat_map(start => piece_lines(contents, start, piece_size)) == lines_in(contents, true)
        and if every start in starts { is_whole_piece(contents, start, piece_size) } {
          is_whole(contents, true)
        }
    }
  } by {
    pieces_join(contents, starts, piece_size)
  }

  log
}

fn read_pieces(
  file: io.File,
  size: Size,
  starts: [Size],
  memory: Memory,
  essential: Essential,
  piece_size: Size,
) -> TesterLog {
  claim if succeeds {
    result.misplaced.describes(result.addresses, memory, essential.ranges)
  }

  claim every contents: List<u8> {
    if succeeds and contents.size == size and io.holds(file.name, contents) {
      result.lines == starts.flat_map(start => piece_lines(contents, start, piece_size))
        and every start in starts { is_whole_piece(contents, start, piece_size) }
    }
  }

  cores.fold(
    starts,
    :in_order,
    TesterLog(),
    start => read_piece(file, size, start, memory, essential, piece_size),
    (edit log, take piece) => log.add(piece),
  )
}

fn read_piece(
  file: io.File,
  size: Size,
  start: Size,
  memory: Memory,
  essential: Essential,
  piece_size: Size,
) -> Piece {
  claim if succeeds {
    result.misplaced.describes(result.addresses, memory, essential.ranges)
  }

  claim every contents: List<u8> {
    if succeeds and contents.size == size and io.holds(file.name, contents) {
      result.lines == piece_lines(contents, start, piece_size)
        and (result.problem is not none or is_whole_piece(contents, start, piece_size))
    }
  }

  (bytes, from) = lines_starting_in(file, size, start, min(start + piece_size, size))
  Piece(bytes[from..], start == 0, memory, essential)
}

// Reads the whole lines that start in `start..end`, and says where in the bytes the first is.
fn lines_starting_in(file: io.File, file_size: Size, start: Size, end: Size) -> (List<u8>, Size) {
  require start < end <= file_size
  claim every contents: List<u8> {
    if succeeds and contents.size == file_size and io.holds(file.name, contents) {
      result.1 <= result.0.size and result.0[result.1..] == text_between(contents, start, end)
    }
  }

  offset = max(start - 1, 0)
  var bytes = read_range(file, offset, min(end + overhang, file_size))
  from = if start == 0 { 0 } else { bytes.find_or_end('\n') + 1 }
  if offset + from >= end { return ([], 0) }

  prove every contents: List<u8> {
    if contents.size == file_size and io.holds(file.name, contents) {
      line_start(contents, start) == offset + from
    }
  }

  var searched = end - 1 - offset
  loop {
    invariant end - 1 - offset <= searched <= bytes.size and offset + bytes.size <= file_size
    invariant every k in end - 1 - offset..searched { bytes[k] != '\n' }
    invariant every contents: List<u8> {
      if contents.size == file_size and io.holds(file.name, contents) {
        bytes == contents[offset..offset + bytes.size]
      }
    }

    searched += bytes[searched..].find_or_end('\n')
    if searched < bytes.size or offset + searched == file_size { break }
    bytes.append(read_range(file, offset + searched, min(offset + 2 * searched, file_size)))
  }

  prove every contents: List<u8> {
    if contents.size == file_size and io.holds(file.name, contents) {
      line_start(contents, end) == min(offset + searched + 1, file_size)
    }
  }

  bytes.truncate(searched + 1)
  (bytes, from)
}

// Like an io.Reader, this fails if the file has become shorter.
fn read_range(file: io.File, start: Size, end: Size) -> List<u8> {
  file.read_exact(start, end - start) else fail file.error(:busy)
}

type Stream { input: io.Reader, piece_size: Size }

// Takes about a piece of the whole lines that have arrived. Returns none at the end of the input.
fn Stream.next(edit self) -> List<u8>? {
  spec start = (old @input).position()
  claim @input.name == old @input.name
    and @input.end == old @input.end
    and @input.position() >= start
  claim every contents: List<u8> {
    if succeeds and @holds(contents) and is_line_start(contents, start) {
      if result is some(text) {
        is_piece(contents, start, @input.position(), text)
      } else {
        @input.position() == start == contents.size
      }
    }
  }

  var text = List<u8>()
  while @input.fill(1) > 0 {
    invariant @input.name == old @input.name and @input.end == old @input.end
    invariant @input.position() == start + text.size
    invariant every contents: List<u8> {
      if @holds(contents) and start <= contents.size { appears_at(contents, text, start) }
    }

    ahead = @input.buffered().first_items(@piece_size)
    last_ending = ahead.find_last('\n')
    size = if last_ending is some(at) { at + 1 } else { ahead.size }
    text.extend(ahead[..size])
    @input.skip(size)
    if last_ending is not none { break }
  }

  if text.is_empty() { return none }
  prove every contents: List<u8> {
    if @holds(contents) and is_line_start(contents, start) {
      is_piece(contents, start, start + text.size, text)
    }
  } by {
    prove text == contents[start..start + text.size]
    log_grows(contents, start, start + text.size)
  }

  text
}

fn read_stream(
  take input: io.Reader,
  memory: Memory,
  essential: Essential,
  piece_size: Size,
) -> TesterLog {
  require piece_size > 0
  proved require input.position() == 0 and input.end == system.no_limit
  claim if succeeds {
    result.misplaced.describes(result.addresses, memory, essential.ranges)
  }

  claim every contents: List<u8> {
    if succeeds and io.holds(old input.name, contents) {
      result.lines == lines_in(contents, true) and is_whole(contents, true)
    }
  }

  // A short log isn't worth starting the other cores for.
  var stream = Stream { input, piece_size }, beginning = TesterLog()
  while stream.input.position() <= piece_size {
    invariant every contents: List<u8> {
      if stream.holds(contents) {
        is_read_up_to(contents, stream.input.position(), beginning.lines)
      }
    }

    is_first = stream.input.position() == 0
    text = stream.next() else return beginning
    beginning.add(Piece(text, is_first, memory, essential))
  }

  (whole, _) = read_rest(stream, beginning, memory, essential)
  whole
}

// This returns the stream too, so that its claims can say how far the log has got.
fn read_rest(
  take stream: Stream,
  take beginning: TesterLog,
  memory: Memory,
  essential: Essential,
) -> (TesterLog, Stream) {
  spec start = (old stream).input.position()
  proved require stream.input.position() > 0 and stream.input.end == system.no_limit
  proved require beginning.misplaced.describes(beginning.addresses, memory, essential.ranges)
  claim if succeeds {
    result.0.misplaced.describes(result.0.addresses, memory, essential.ranges)
  }

  claim if succeeds {
    result.1.input.position() > 0
      and result.1.input.end == system.no_limit
      and result.1.input.name == old stream.input.name
  }

  claim every contents: List<u8> {
    if succeeds
        and io.holds(old stream.input.name, contents)
        and is_read_up_to(contents, start, old beginning.lines) {
      is_read_up_to(contents, result.1.input.position(), result.0.lines)
    }
  }

  claim every contents: List<u8> {
    if succeeds
        and io.holds(old stream.input.name, contents)
        and is_read_up_to(contents, start, old beginning.lines) {
      result.1.input.position() == contents.size
    }
  }

  cores.fold_stream(
    stream,
    Stream.next,
    :in_order,
    beginning,
    text => Piece(text, false, memory, essential),
    (edit log, take piece) => log.add(piece),
  )
}
